// Each of these stops a command if it finds what its name says, and otherwise does nothing.
import cli
import file_details
import io
import ./disk
import ./stop { Stop }

// A path that leads to one of the inputs, under any name. The message calls it `shown`. If a file
// can't be looked at, the caller gets the error, since commands differ on what to do then.
pub fn path_to_input(path: Path, shown: Str, inputs: [cli.File]) fails Stop | io.Error {
  claim if succeeds { is_apart(path, inputs) }

  for input in inputs {
    if io.is_same_file(path, input.path()) {
      fail stop.cannot_start("{shown}: it's one of the inputs")
    }
  }
}

// The same, for the file that `-o` names.
pub fn input_as_output(output: cli.File, inputs: [cli.File]) fails Stop {
  claim if succeeds { is_output(output.path(), output, inputs) }

  path_to_input(output.path(), output.text(), inputs) catch io.Error(e) {
    fail stop.cannot_start(e.unquoted())
  }
}

pub spec fn is_apart(path: Path, inputs: [cli.File]) -> Bool {
  every input in inputs { io.is_same_file(path, input.path()) returned false }
}

pub spec fn is_output(path: Path, out: cli.File, inputs: [cli.File]) -> Bool {
  path == out.path() and is_apart(path, inputs)
}

// An empty file or a device will do.
pub fn nonempty_output(output: cli.File) fails Stop {
  if disk.stat(output.path()) is some(there) and there.kind == :file and there.size > 0 {
    fail stop.cannot_start("{output.text()}: it already exists")
  }
}

// The map would be printed after what's saved there, and spoil it.
pub fn standard_output(output: cli.File) fails Stop {
  is_printed_to = io.is_same_file(output.path(), "/dev/stdout") catch e {
    fail stop.cannot_start(e.unquoted())
  }

  if is_printed_to {
    fail stop.cannot_start("{output.text()}: the map is printed there")
  }
}

// The limits in package.stet let no link lead out of the folder that's being restored to. They deny
// even a look at such an input, as a folder that you may not enter does.
pub fn unreachable_input(input: cli.File) fails Stop {
  _ = io.stat(input.path()) catch e {
    var message = e.unquoted()
    if e.reason is :denied {
      message += ". If you named it through a symbolic link, give its real path"
    }

    fail stop.cannot_start(message)
  }
}

// Saving through it would change another file.
pub fn symbolic_link(path: Path) fails Stop {
  there = file_details.metadata(path, follow: false) catch e { fail stop.cannot_write(e) }
  if there?.kind == :link {
    fail stop.output_lost("{path.display()}: it's a symbolic link")
  }
}

// A version's file, as it was just after it was saved.
pub data Saved { path: Path, stat: io.Stat }

// On a Mac or a card, `a` can lead to `A`.
pub fn path_to_saved_version(path: Path, saved: [Saved]) fails Stop {
  there = disk.stat(path) else return
  for earlier in saved {
    // It looks again, since another run may have replaced that file and freed its identity.
    if earlier.stat.is_same_file(there) and disk.stat(earlier.path) == there {
      fail stop.output_lost("{path.display()}: this disk takes its name for another version's")
    }
  }
}
