// Keeps the versions of a sitting in one file, and gets them back from it.
import ./bases
import ./catalog { Catalog, Entry, Parsed }
import ./chains
import ./container
import ./difference
import ./listing
import ./picture

// A finished picture's file, and the name that it's kept under.
pub data Version { name: List<u8>, file: List<u8> }

// Why an input can't be used.
pub type Refusal =
  | bad_original(picture.Problem)
  | bad_version(name: List<u8>, picture.Problem)
  | bad_name(List<u8>)
  | repeated_name(List<u8>)
  | unknown_name(List<u8>)
  | not_an_archive
  | damaged
  | wrong_original

// Returns the archive's file.
pub fn make(original_file: [u8], take versions: List<Version>) -> List<u8> fails Refusal {
  require versions.size > 0

  var sorted = versions
  sorted.sort_with((first, second) => first.name < second.name)
  file = encode(original_file, sorted)

  // The versions may be deleted once they're archived, so a bug mustn't get as far as a file.
  restored = unpack(original_file, file) catch _ { panic("the new archive can't be unpacked") }
  if restored != sorted { panic("the new archive doesn't give its versions") }
  file
}

// Returns the file that `make` gives for an archive's versions and these together.
pub fn add(original_file: [u8], file: [u8], take later: List<Version>) -> List<u8> fails Refusal {
  var versions = unpack(original_file, file)
  versions.append(later)
  make(original_file, versions)
}

// The versions are in the order of their names.
fn encode(original_file: [u8], versions: [Version]) -> List<u8> fails Refusal {
  _ = picture.parse(original_file) catch problem { fail :bad_original(problem) }
  for at, version in versions {
    if not catalog.is_name(version.name) { fail :bad_name(version.name) }
    if at > 0 and version.name == versions[at - 1].name { fail :repeated_name(version.name) }
    _ = picture.parse(version.file) catch problem { fail :bad_version(version.name, problem) }
  }

  stored = bases.store(original_file, versions.map(version => version.file[..]))
  entries = List.filled_by(versions.size, at => {
    Entry { name: versions[at].name, base: stored[at].base, difference: stored[at].difference }
  })

  Catalog { original_checksum: container.checksum(original_file), entries }.to_file()
}

// Rebuilds every version once, and returns them in the order of their names.
pub fn unpack(original_file: [u8], file: [u8]) -> List<Version> fails Refusal {
  stored = open(original_file, file)
  order = chains.bases_first(stored.bases()) else fail :damaged
  var versions = stored.entries.map(entry => Version { name: entry.name, file: [] })
  for at in order {
    entry = stored.entries[at]
    base_file = if entry.base is some(base) { versions[base].file[..] } else { original_file }
    versions[at].file = rebuild(base_file, entry)
  }

  versions
}

// Rebuilds one version and its chain, and returns the version's file.
pub fn extract(original_file: [u8], file: [u8], name: [u8]) -> List<u8> fails Refusal {
  stored = open(original_file, file)
  wanted = stored.entries.find_where(entry => entry.name == name) else fail :unknown_name(name)
  chain = chains.leading_to(stored.bases(), wanted) else fail :damaged
  var rebuilt = rebuild(original_file, stored.entries[chain[0]])
  for at in chain[1..] { rebuilt = rebuild(rebuilt, stored.entries[at]) }
  rebuilt
}

pub fn list(file: [u8]) -> Text fails Refusal { listing.as_text(parse(file), file.size) }

// The original is known to be the right one, so any failure is the archive's.
fn rebuild(base_file: [u8], entry: Entry) -> List<u8> fails Refusal {
  unpacked = difference.unpack(base_file, entry.difference) catch _ { fail :damaged }
  unpacked.finished_file
}

fn open(original_file: [u8], file: [u8]) -> Catalog fails Refusal {
  stored = parse(file).catalog
  if container.checksum(original_file) != stored.original_checksum { fail :wrong_original }
  stored
}

fn parse(file: [u8]) -> Parsed fails Refusal {
  catalog.parse(file) catch problem {
    fail match problem {
      :not_an_archive => Refusal.not_an_archive
      :damaged => Refusal.damaged
    }
  }
}
