// The command line. This is the only module that reads or writes files.
import cli
import io
import system
import ./difference { Refusal }

// Stores a finished portrait as a small, exact difference from its original. Pictures are binary
// PPM (P6) files.
type Command =
  | pack(original: cli.File, finished: cli.File, Pack)        // make a difference file
  | unpack(original: cli.File, difference: cli.File, Unpack)  // get the finished picture back

data Pack {
  out: cli.File,  // where to save the difference
}

data Unpack {
  out: cli.File,  // where to save the finished picture
}

Command is cli.Cli
Pack is cli.Cli { out as "-o --out" }
Unpack is cli.Cli { out as "-o --out" }

// Why a run ended early.
data Stop { exit_code: u8, message: Text }

const refused: u8 = 1
const cannot_start: u8 = 2
const output_lost: u8 = 3

fn main() -> u8 {
  command = cli.read<Command>("retouch") catch e { return cli.report(e) }
  run(command) catch stop {
    return io.report(stop.exit_code, "retouch: {system.unquoted_line(stop.message)}")
  }

  0
}

fn run(command: Command) fails Stop {
  match command {
    :pack(original, finished, options) => pack(original, finished, options)
    :unpack(original, packed, options) => unpack(original, packed, options)
  }
}

fn pack(original: cli.File, finished: cli.File, options: Pack) fails Stop {
  keep_apart(options.out, original, finished)
  (original_file, finished_file) = (load(original), load(finished))
  packed = difference.pack(original_file, finished_file) catch refusal {
    fail explain(refusal, original, finished)
  }

  save(options.out, packed.file)
  print(packed.ledger.summary())
}

fn unpack(original: cli.File, packed: cli.File, options: Unpack) fails Stop {
  keep_apart(options.out, original, packed)
  (original_file, packed_file) = (load(original), load(packed))
  unpacked = difference.unpack(original_file, packed_file) catch refusal {
    fail explain(refusal, original, packed)
  }

  save(options.out, unpacked.finished_file)
}

// `other` is the input that isn't the original.
fn explain(refusal: Refusal, original: cli.File, other: cli.File) -> Stop {
  (first, second) = (original.text(), other.text())
  message = match refusal {
    :bad_original(problem) => "{first}: {problem.message}"
    :bad_finished(problem) => "{second}: {problem.message}"
    :not_a_difference => "{second}: it isn't a difference file"
    :damaged => "{second}: the difference file is damaged"
    :wrong_original => "{first}: wrong checksum: this isn't the original of {second}"
  }

  Stop { exit_code: refused, message }
}

// Stops if saving the output would replace one of the two inputs, under any name.
fn keep_apart(output: cli.File, first: cli.File, second: cli.File) fails Stop {
  if is_same_file(output, first) or is_same_file(output, second) {
    fail Stop { exit_code: cannot_start, message: "{output.text()}: it's one of the inputs" }
  }
}

fn is_same_file(first: cli.File, second: cli.File) -> Bool fails Stop {
  io.is_same_file(first.path(), second.path()) catch e {
    fail Stop { exit_code: cannot_start, message: e.unquoted() }
  }
}

fn load(input: cli.File) -> List<u8> fails Stop {
  io.read(input.path()) catch e { fail Stop { exit_code: cannot_start, message: e.unquoted() } }
}

fn save(output: cli.File, bytes: [u8]) fails Stop {
  io.save(output.path(), bytes) catch e {
    fail Stop { exit_code: output_lost, message: e.unquoted() }
  }
}

fn print(text: Str) fails Stop {
  io.write_stdout(text) catch e {
    fail Stop { exit_code: output_lost, message: "the report was lost: {e.unquoted()}" }
  }
}
