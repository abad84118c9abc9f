// Reads the files that the command line names, and saves and prints the results.
import cli
import io
import system
import /src/archive { Version }
import ./stop { Stop }

pub fn load(input: cli.File) -> List<u8> fails Stop {
  io.read(input.path()) catch e { fail stop.cannot_start(e.unquoted()) }
}

pub fn load_versions(finished: [cli.File]) -> List<Version> fails Stop {
  claim if succeeds { were_read(finished, result) }

  var versions = List<Version>()
  for input in finished {
    versions.push(Version { name: name_of(input), file: load(input) })
  }

  versions
}

// Returns the last part of the path, as it was typed.
pub fn name_of(input: cli.File) -> List<u8> {
  (first, last) = input.text().cut_last('/')
  system.raw_name_bytes(last else first)
}

pub spec fn was_read(input: cli.File, bytes: [u8]) -> Bool {
  any io.read(path, _) returned contents { path == input.path() and contents == bytes }
}

pub spec fn were_read(inputs: [cli.File], versions: [Version]) -> Bool {
  versions.size == inputs.size and every at, input in inputs {
    versions[at].name == name_of(input) and was_read(input, versions[at].file)
  }
}

pub fn stat(output: Path) -> io.Stat? fails Stop {
  io.stat(output) catch e { fail stop.cannot_write(e) }
}

pub fn save(path: Path, bytes: [u8]) fails Stop {
  io.save(path, bytes) catch e { fail stop.cannot_write(e) }
}

pub fn print(what: Str, text: Str) fails Stop {
  io.write_stdout(text) catch e {
    fail stop.output_lost("{what} wasn't printed: {e.unquoted()}")
  }
}
