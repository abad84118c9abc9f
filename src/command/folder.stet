// Saves an archive's versions in a folder, each under its own name.
import cli
import io
import system
import /src/archive { Version }
import ./disk
import ./refuse { Saved }
import ./stop { Stop }

// Saves them in order, and stops at the first that can't be written. If one would replace an input,
// it saves none.
pub fn fill(folder: Path, versions: [Version], inputs: [cli.File]) fails Stop {
  found = disk.stat(folder) else fail stop.cannot_write(io.error(folder, :missing))
  if found.kind != :folder { fail stop.cannot_write(io.error(folder, :not_folder)) }

  // Any other trouble with a version waits for its turn to be saved.
  for version in versions {
    path = path_in(folder, version) else continue
    refuse.path_to_input(path, path.display(), inputs) catch io.Error(_) {}
  }

  var saved = List<Saved>()
  for at, version in versions {
    invariant at == 0 or io.save returned _
    invariant saved.size == at
    invariant every number, own in saved { is_named_for(own.path, folder, versions[number]) }

    saved.push(save_version(folder, version, inputs, saved))
  }

  // A later save can still undo an earlier one, as when it takes that for its own temporary file.
  for at, version in versions {
    invariant were_read_back(folder, versions[..at])

    read_back(saved[at].path, version.file)
  }
}

// Returns none if the name is `.` or `..`, which only a forged archive has.
fn path_in(folder: Path, version: Version) -> Path? {
  folder.inside(system.decode_file_name(version.name))
}

fn save_version(folder: Path, version: Version, inputs: [cli.File], earlier: [Saved]) -> Saved
    fails Stop {
  path = path_in(folder, version) else fail stop.output_lost(
    "{system.decode_file_name(version.name)}: a file can't have this name"
  )

  refuse.symbolic_link(path)
  refuse.path_to_input(path, path.display(), inputs) catch io.Error(e) { fail stop.cannot_write(e) }
  refuse.path_to_saved_version(path, earlier)
  disk.save(path, version.file)
  Saved { path, stat: disk.stat(path) else fail stop.cannot_write(io.error(path, :missing)) }
}

fn read_back(path: Path, expected: [u8]) fails Stop {
  claim if succeeds { io.read(path) returned expected }

  found = io.read(path) catch e { fail stop.cannot_write(e) }
  if found != expected { fail stop.cannot_write(io.error(path, :changed)) }
}

pub spec fn is_named_for(path: Path, folder: Path, version: Version) -> Bool {
  folder.inside(system.decode_file_name(version.name)) == path
}

pub spec fn were_read_back(folder: Path, versions: [Version]) -> Bool {
  every version in versions {
    any read_back(path, bytes) returned _ {
      is_named_for(path, folder, version) and bytes == version.file
    }
  }
}
