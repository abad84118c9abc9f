// Puts the coder's refusals into words, calling each file what the command line did.
import cli
import system
import /src/archive { ReadRefusal, WriteRefusal }
import /src/catalog
import /src/difference
import ./disk
import ./stop { Stop }

// `other` is the input that isn't the original.
pub fn difference_refusal(
  refusal: difference.Refusal,
  original: cli.File,
  other: cli.File,
) -> Stop {
  match refusal {
    :bad_original(problem) => refused(original.text(), problem.message)
    :bad_finished(problem) => refused(other.text(), problem.message)
    :not_a_difference => refused(other.text(), "it isn't a difference file")
    :damaged => refused(other.text(), "the difference file is damaged")
    :wrong_original => wrong_original(original, other)
  }
}

pub fn write_refusal(refusal: WriteRefusal, original: cli.File, finished: [cli.File]) -> Stop {
  match refusal {
    :bad_original(problem) => refused(original.text(), problem.message)
    :bad_version(name, problem) => refused(path_of(name, finished), problem.message)
    :bad_name(name) =>
      refused(path_of(name, finished), "its name has a control character or isn't UTF-8")
    :repeated_name(name) => refused(system.decode_file_name(name), "two versions have this name")
  }
}

pub fn read_refusal(refusal: ReadRefusal, original: cli.File, kept: cli.File) -> Stop {
  match refusal {
    :bad_archive(problem) => bad_archive(problem, kept)
    :wrong_original => wrong_original(original, kept)
    :unknown_name(name) =>
      refused(system.decode_file_name(name), "{kept.text()} has no version of this name")
  }
}

pub fn bad_archive(problem: catalog.Problem, kept: cli.File) -> Stop {
  match problem {
    :not_an_archive => refused(kept.text(), "it isn't an archive")
    :damaged => refused(kept.text(), "the archive is damaged")
  }
}

fn wrong_original(original: cli.File, other: cli.File) -> Stop {
  refused(original.text(), "wrong checksum: this isn't the original of {other.text()}")
}

fn refused(subject: Str, reason: Str) -> Stop { stop.refused("{subject}: {reason}") }

// A version is called by its path, if the command line gives one.
fn path_of(name: [u8], finished: [cli.File]) -> Text {
  input = finished.first_where(given => disk.name_of(given) == name)
    else return system.decode_file_name(name)

  input.text()
}
