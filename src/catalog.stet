// The layout of an archive.
//
//   4 bytes   "RPA" and the format's version, "1"
//   8 bytes   the checksum of the original's file
//   varint    the number of versions, which is at least 1
//   and for each version, in the byte order of the names:
//     section   its name
//     varint    its base: 0 for the original, 1 for the first version, and so on
//     section   a whole difference file, with the base as its original
//   8 bytes   the checksum of everything above
//
// Varints, sections and checksums are as in container.stet.

must not panic

import cursor { Cursor }
import leb128
import xxh
import ./chains { Base }
import ./container { checksum }
import ./picture

const signature = "RPA1"
const original_checksum_at = 4
const count_at = 12
const checksum_size = 8

pub data Entry { name: [u8], base: Base, difference: [u8] }
pub data Catalog { original_checksum: u64, entries: List<Entry> }

// The framing is everything but the differences.
pub data Parsed { catalog: Catalog, framing_size: Size }

pub type Problem = not_an_archive | damaged

// Whether this could be the last part of a path, is UTF-8 and has no control character.
pub fn is_name(name: [u8]) -> Bool {
  name.utf8() is some(text) and not (text.is_empty() or text.has('/') or text.has_controls())
}

pub fn Catalog.bases(self) -> List<Base> { @entries.map(entry => entry.base) }

// Reads the version's size, without rebuilding it.
pub fn Entry.header(self) -> picture.Header? {
  parsed = container.parse(@difference) catch _ { return none }
  picture.parse_header(parsed.contents.header) catch _ { return none }
}

// Each of its three varints takes at most ten bytes.
pub spec fn Entry.max_size(self) -> Int { @name.size + @difference.size + 30 }

pub fn Catalog.to_file(self) -> List<u8> {
  // The signature, the two checksums and the count take at most 30 bytes.
  claim result.size <= 30 + @entries.sum(entry => entry.max_size())

  var file = copy signature.bytes
  file.put_le64(@original_checksum)
  leb128.put(edit file, u64(@entries.size))
  for at, entry in @entries {
    invariant file.size <= 22 + @entries[..at].sum(earlier => earlier.max_size())

    put_entry(edit file, entry)
  }

  file.put_le64(checksum(file))
  file
}

fn put_entry(edit file: List<u8>, entry: Entry) {
  claim file.size <= old file.size + entry.max_size()

  cursor.put_length_prefixed(edit file, entry.name)
  leb128.put(edit file, if entry.base is some(base) { u64(base + 1) } else { 0 })
  cursor.put_length_prefixed(edit file, entry.difference)
}

pub fn parse(file: [u8]) -> Parsed fails Problem {
  // The file's last eight bytes are the checksum of the rest, and the original's is where it
  // belongs.
  claim if succeeds {
    file.size >= 8 and file.le64(file.size - 8) == xxh.xxh64(file[..file.size - 8], 0)
  }

  claim if succeeds { file.le64(4) == result.catalog.original_checksum }

  claim if succeeds { result.catalog.entries.size > 0 }

  // Every byte is counted once.
  claim if succeeds {
    result.framing_size + result.catalog.entries.sum(entry => entry.difference.size) == file.size
  }

  if not file.starts_with(signature) { fail :not_an_archive }
  end = file.size - checksum_size
  if end < count_at or file.load_le64(end) != checksum(file[..end]) { fail :damaged }

  var rest = cursor.new(file[count_at..end])
  count = rest.varint_size() catch _ { fail :damaged }
  var framing_size: Size = end - rest.remaining() + checksum_size
  var entries = List<Entry>()
  while not rest.is_at_end() {
    invariant framing_size + entries.sum(entry => entry.difference.size) + rest.remaining()
      == file.size

    before = rest.remaining()
    entry = read_entry(edit rest) catch _ { fail :damaged }
    framing_size += before - rest.remaining() - entry.difference.size
    entries.push(entry)
  }

  catalog = Catalog { original_checksum: file.load_le64(original_checksum_at), entries }
  if catalog.entries.size != count or not catalog.is_sound() { fail :damaged }
  Parsed { catalog, framing_size }
}

inline fn read_entry(edit rest: Cursor) -> Entry {
  name = rest.length_prefixed()
  base = Size.of(rest.varint_size() - 1)
  Entry { name, base, difference: rest.length_prefixed() }
}

// A good checksum doesn't rule out a forgery.
fn Catalog.is_sound(self) -> Bool {
  for at, entry in @entries {
    if not is_name(entry.name) or entry.header() is none { return false }
    if at > 0 and entry.name <= @entries[at - 1].name { return false }
  }

  not @entries.is_empty() and chains.bases_first(@bases()) is not none
}
