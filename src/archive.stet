// Keeps the versions of a sitting in one file, and gets them back from it.
import xxh
import ./bases
import ./catalog { Catalog, Entry }
import ./chains
import ./container
import ./difference
import ./listing
import ./picture

// A finished picture's file, and the name that it's kept under.
pub data Version { name: List<u8>, file: List<u8> }

// Why some versions can't be archived.
pub type WriteRefusal =
  | bad_original(picture.Problem)
  | bad_version(name: List<u8>, picture.Problem)
  | bad_name(List<u8>)
  | repeated_name(List<u8>)

// Why an archive doesn't give what's asked for.
pub type ReadRefusal = bad_archive(catalog.Problem) | wrong_original | unknown_name(List<u8>)

const damaged = ReadRefusal.bad_archive(:damaged)

// Returns the archive's file.
pub fn make(original_file: [u8], take versions: List<Version>) -> List<u8> fails WriteRefusal {
  require versions.size > 0

  // This holds because of the check below, and not because the coder is proved.
  claim if succeeds { is_permutation(unpack(original_file, result), versions) }

  var sorted = versions
  sorted.sort_with((first, second) => first.name < second.name)
  file = encode(original_file, sorted)

  // The versions may be deleted once they're archived, so a bug mustn't get as far as a file.
  restored = unpack(original_file, file) catch _ { panic("the new archive can't be unpacked") }
  if restored != sorted { panic("the new archive doesn't give its versions") }
  file
}

// Returns the file that `make` gives for an archive's versions and these together.
pub fn add(original_file: [u8], file: [u8], take later: List<Version>) -> List<u8>
    fails ReadRefusal | WriteRefusal {
  claim if succeeds {
    is_permutation(unpack(original_file, result), unpack(original_file, file) + later)
  }

  var versions = unpack(original_file, file)
  versions.append(later)
  make(original_file, versions)
}

// The versions are in the order of their names.
fn encode(original_file: [u8], versions: [Version]) -> List<u8> fails WriteRefusal {
  // It's never larger than the versions' own differences, plus their names and 64 bytes for each.
  claim if succeeds and versions.size > 0 {
    result.size <= versions.sum(
      version => difference.encode(original_file, version.file).size + version.name.size + 64
    )
  }

  _ = picture.parse(original_file) catch problem { fail :bad_original(problem) }
  for at, version in versions {
    if not catalog.is_name(version.name) { fail :bad_name(version.name) }
    if at > 0 and version.name == versions[at - 1].name { fail :repeated_name(version.name) }
    _ = picture.parse(version.file) catch problem { fail :bad_version(version.name, problem) }
  }

  stored = bases.store(original_file, versions.map(version => version.file[..]))
  entries = List.filled_by(versions.size, at => {
    Entry { name: versions[at].name, base: stored[at].base, difference: stored[at].difference }
  })

  spec allowances = versions.map(
    version => difference.encode(original_file, version.file).size + version.name.size + 64
  )
  prove every at, entry in entries { entry.max_size() + 30 <= allowances[at] }
  proof within_allowances(entries, allowances)

  Catalog { original_checksum: container.checksum(original_file), entries }.to_file()
}

// What the entries leave of their allowances covers the rest of the file.
proof fn within_allowances(entries: [Entry], allowances: [Int]) {
  require entries.size == allowances.size
  require every at, entry in entries { entry.max_size() + 30 <= allowances[at] }
  claim entries.sum(entry => entry.max_size()) + 30 * entries.size <= allowances.sum()

  if entries.size > 0 {
    within_allowances(entries[..entries.size - 1], allowances[..entries.size - 1])
  }
}

// Rebuilds every version once, and returns them in the order of their names.
pub fn unpack(original_file: [u8], file: [u8]) -> List<Version> fails ReadRefusal {
  claim if succeeds {
    is_intact(file) and file.le64(4) == xxh.xxh64(original_file, 0)
  }

  claim if succeeds {
    entries = catalog.parse(file).catalog.entries
    result.size == entries.size > 0 and every at, version in result {
      entries[at].name == version.name and has_checksum_of(entries[at], version.file)
    }
  }

  stored = open(original_file, file)
  order = chains.bases_first(stored.bases()) else fail damaged
  var versions = stored.entries.map(entry => Version { name: entry.name, file: [] })
  for step, at in order {
    invariant every done in order[..step] {
      has_checksum_of(stored.entries[done], versions[done].file)
    }

    entry = stored.entries[at]
    base_file = if entry.base is some(base) { versions[base].file[..] } else { original_file }
    versions[at].file = rebuild(base_file, entry)
  }

  versions
}

// Rebuilds one version and its chain, and returns the version's file.
pub fn extract(original_file: [u8], file: [u8], name: [u8]) -> List<u8> fails ReadRefusal {
  claim if succeeds {
    is_intact(file) and file.le64(4) == xxh.xxh64(original_file, 0)
  }

  claim if succeeds {
    any entry in catalog.parse(file).catalog.entries {
      entry.name == name and has_checksum_of(entry, result)
    }
  }

  stored = open(original_file, file)
  wanted = stored.entries.find_where(entry => entry.name == name) else fail :unknown_name(name)
  chain = chains.leading_to(stored.bases(), wanted) else fail damaged
  var rebuilt = List<u8>()
  for step, at in chain {
    invariant step == 0 or has_checksum_of(stored.entries[chain[step - 1]], rebuilt)

    rebuilt = rebuild(if step == 0 { original_file } else { rebuilt[..] }, stored.entries[at])
  }

  rebuilt
}

pub fn list(file: [u8]) -> Text fails catalog.Problem {
  claim if succeeds { is_intact(file) }

  listing.as_text(catalog.parse(file), file.size)
}

spec fn is_intact(file: [u8]) -> Bool {
  file.size >= 8 and file.le64(file.size - 8) == xxh.xxh64(file[..file.size - 8], 0)
}

spec fn has_checksum_of(entry: Entry, finished_file: [u8]) -> Bool {
  entry.difference.le64(12) == xxh.xxh64(finished_file, 0)
}

// The original is known to be the right one, so any failure is the archive's.
fn rebuild(base_file: [u8], entry: Entry) -> List<u8> fails ReadRefusal {
  claim if succeeds { has_checksum_of(entry, result) }

  unpacked = difference.unpack(base_file, entry.difference) catch _ { fail damaged }
  unpacked.finished_file
}

fn open(original_file: [u8], file: [u8]) -> Catalog fails ReadRefusal {
  stored = (catalog.parse(file) catch problem { fail :bad_archive(problem) }).catalog
  if container.checksum(original_file) != stored.original_checksum { fail :wrong_original }
  stored
}
