// The layout of a difference file.
//
//   4 bytes   "RPD" and the format's version, "1"
//   8 bytes   the checksum of the original's file
//   8 bytes   the checksum of the finished picture's file
//   section   the finished picture's PPM header, which gives its size
//   1 byte    1 if there's a crop, and then its x and y as varints. Otherwise 0
//   section   the color adjustment (colors.stet)
//   sections  the bands, from the top down (bands.stet)
//   8 bytes   the checksum of everything above
//
// A varint is unsigned LEB128, and a section is a varint that gives its size and then its bytes. A
// checksum is XXH64 with a seed of 0, lowest byte first.

must not panic

import cursor { Cursor }
import leb128
import xxh
import ./crop { Crop }

const signature = "RPD1"
const original_checksum_at = 4
const finished_checksum_at = 12
const sections_at = 20
const checksum_size = 8

pub data Contents {
  original_checksum: u64,
  finished_checksum: u64,
  header: [u8],
  crop: Crop?,
  colors: [u8],
  bands: List<[u8]>,
}

// The framing is the signature, the checksums, the PPM header, the crop and the sections' sizes.
pub data Parsed { contents: Contents, framing_size: Size }

pub spec fn Parsed.size(self) -> Int {
  @framing_size + @contents.colors.size + @contents.bands.sum(band => band.size)
}

pub type Problem = not_a_difference | damaged

pub fn checksum(bytes: [u8]) -> u64 { xxh.xxh64(bytes, 0) }

pub fn Contents.to_file(self) -> List<u8> {
  var file = copy signature.bytes
  file.put_le64(@original_checksum)
  file.put_le64(@finished_checksum)
  cursor.put_length_prefixed(edit file, @header)
  file.push(u8(Int(@crop is not none)))
  if @crop is some(crop) {
    leb128.put(edit file, u64(crop.x))
    leb128.put(edit file, u64(crop.y))
  }

  cursor.put_length_prefixed(edit file, @colors)
  for band in @bands { cursor.put_length_prefixed(edit file, band) }
  file.put_le64(checksum(file))
  file
}

pub fn parse(file: [u8]) -> Parsed fails Problem {
  // The file's last eight bytes are the checksum of the rest, and the other two are where they
  // belong.
  claim if succeeds {
    file.size >= 8 and file.le64(file.size - 8) == xxh.xxh64(file[..file.size - 8], 0)
  }

  claim if succeeds { file.le64(4) == result.contents.original_checksum }
  claim if succeeds { file.le64(12) == result.contents.finished_checksum }

  // Every byte is counted once.
  claim if succeeds { result.size() == file.size }

  if not file.starts_with(signature) { fail :not_a_difference }
  end = file.size - checksum_size
  if end < sections_at or file.load_le64(end) != checksum(file[..end]) { fail :damaged }

  var rest = cursor.new(file[sections_at..end])
  header = rest.length_prefixed() catch _ { fail :damaged }
  crop = read_crop(edit rest) catch _ { fail :damaged }
  var framing_size: Size = end - rest.remaining() + checksum_size
  colors = section(edit rest, edit framing_size)
  var bands = List<[u8]>()
  while not rest.is_at_end() {
    invariant framing_size + colors.size + bands.sum(band => band.size) + rest.remaining()
      == file.size

    bands.push(section(edit rest, edit framing_size))
  }

  contents = Contents {
    original_checksum: file.load_le64(original_checksum_at),
    finished_checksum: file.load_le64(finished_checksum_at),
    header,
    crop,
    colors,
    bands,
  }

  Parsed { contents, framing_size }
}

// Reads a section, and counts the bytes that give its size.
inline fn section(edit rest: Cursor, edit framing_size: Size) -> [u8] fails Problem {
  before = rest.remaining()
  bytes = rest.length_prefixed() catch _ { fail :damaged }
  framing_size += before - rest.remaining() - bytes.size
  bytes
}

fn read_crop(edit rest: Cursor) -> Crop? {
  match rest.u8() {
    0 => none
    1 => Crop { x: rest.varint_size(), y: rest.varint_size() }
    else => fail Problem.damaged
  }
}
