// The command line, what's claimed of it, and each command's steps. Only this module and those in
// command/ read or write files.
import cli
import io
import system
import ./archive { ReadRefusal, Version, WriteRefusal }
import ./byte_map
import ./command/disk { load, load_versions, print, save, was_read, were_read }
import ./command/explain
import ./command/folder { is_named_for, were_read_back }
import ./command/refuse { is_apart, is_output }
import ./command/stop { Stop }
import ./difference { Unpacked }
import ./ledger { Ledger }
import ./picture

// Stores a finished portrait as a small, exact difference from its original. Pictures are binary
// PPM (P6) files.
type Command =
  | pack(original: cli.File, finished: cli.File, Pack)  // make a difference file
  | unpack(original: cli.File, difference: cli.File, Unpack)  // get the finished picture back
  | map(original: cli.File, difference: cli.File, Mapping)  // show where a difference's bytes went
  | archive(original: cli.File, finished: Files, Archive)  // keep several versions in one file
  | add(original: cli.File, archive: cli.File, finished: Files, Archive)  // archive more versions
  | extract(original: cli.File, archive: cli.File, name: Text, Unpack)  // get one version back
  | restore(original: cli.File, archive: cli.File, Restore)  // get every version back, in a folder
  | verify(original: cli.File, archive: cli.File)  // rebuild and check every version
  | list(archive: cli.File)  // show an archive's versions, and what each takes

type Files = List<cli.File> where it.size > 0

data Pack {
  out: cli.File,  // where to save the difference
}

data Unpack {
  out: cli.File,  // where to save the finished picture
}

data Mapping {
  out: cli.File?,  // also save the map here, as a picture
}

data Archive {
  out: cli.File,  // where to save the new archive
}

data Restore {
  out: cli.File,  // the folder to save them in, which has to exist
}

Command is cli.Cli
Pack is cli.Cli { out as "-o --out" }
Unpack is cli.Cli { out as "-o --out" }
Mapping is cli.Cli { out as "-o --out" }
Archive is cli.Cli { out as "-o --out" }
Restore is cli.Cli { out as "-o --out FOLDER" }

// Files change only through `io.save`, which replaces all of a file or none of it.
claim never uses files except [files.read, io.save]
claim never uses io.save except [save]

// All that's ever saved is the coder's answer for the files that the command line names, each in
// its own role. It goes where `-o` says, once that's known to be none of them.
claim before io.save(path, bytes, _) {
  any cli.read<Command>(_, _, _, _, _) returned command {
    match command {
      :pack(original, finished, options) => is_output(path, options.out, [original, finished])
        and any difference.pack(first, second) returned packed {
          was_read(original, first) and was_read(finished, second) and bytes == packed.file
        }
      :unpack(original, packed, options) => is_output(path, options.out, [original, packed])
        and any difference.unpack(first, second) returned unpacked {
          was_read(original, first) and was_read(packed, second) and bytes == unpacked.finished_file
        }
      :map(original, packed, options) => options.out is some(out)
        and is_output(path, out, [original, packed])
        and any difference.unpack(first, second) returned unpacked {
          was_read(original, first)
            and was_read(packed, second)
            and any byte_map.as_picture(ledger, _) returned drawn {
              ledger == unpacked.ledger and bytes == drawn
            }
        }
      :archive(original, finished, options) => is_output(path, options.out, [original])
        and is_output(path, options.out, finished)
        and any archive.make(first, versions) returned made {
          was_read(original, first) and were_read(finished, versions) and bytes == made
        }
      :add(original, kept, finished, options) => is_output(path, options.out, [original, kept])
        and is_output(path, options.out, finished)
        and any archive.add(first, second, versions) returned made {
          was_read(original, first)
            and was_read(kept, second)
            and were_read(finished, versions)
            and bytes == made
        }
      :extract(original, kept, name, options) => is_output(path, options.out, [original, kept])
        and any archive.extract(first, second, wanted) returned rebuilt {
          was_read(original, first)
            and was_read(kept, second)
            and wanted == system.raw_name_bytes(name)
            and bytes == rebuilt
        }
      :restore(original, kept, options) => is_apart(path, [original, kept])
        and any archive.unpack(first, second) returned versions {
          was_read(original, first) and was_read(kept, second) and any version in versions {
            is_named_for(path, options.out.path(), version) and bytes == version.file
          }
        }
      :verify(_, _) | :list(_) => false
    }
  }
}

// `archive` and `add` save only where their latest look found no file with anything in it.
claim before io.save(path, _, _) {
  every cli.read<Command>(_, _, _, _, _) returned command {
    if command is :archive(_, _, _) | :add(_, _, _, _) {
      last io.stat(path) returned found
        and if found is some(there) and there.kind == :file { there.size <= 0 }
    }
  }
}

fn main() -> u8 {
  // An exit code of 0 means that the command succeeded, which `run` says more about.
  claim if result == 0 {
    after cli.read<Command>(_, _, _, _, _) returned asked { run(asked) returned _ }
  }

  command = cli.read<Command>("retouch") catch e { return cli.report(e) }
  run(command) catch reason {
    return io.report(reason.exit_code, "retouch: {system.unquoted_line(reason.message)}")
  }

  0
}

fn run(command: Command) fails Stop {
  // Success means that the output was saved, so the finished picture can then be deleted.
  claim if succeeds
      and (command is not :map(_, _, Mapping { out: none }) | :verify(_, _) | :list(_)) {
    io.save returned _
  }

  // For `verify`, it means that all of that archive was rebuilt from that original.
  claim if succeeds and command is :verify(original, kept) {
    any archive.unpack(first, second) returned _ {
      was_read(original, first) and was_read(kept, second)
    }
  }

  // For `restore`, it means that each of those versions was then read back from the folder.
  claim if succeeds and command is :restore(original, kept, options) {
    any archive.unpack(first, second) returned versions {
      was_read(original, first)
        and was_read(kept, second)
        and were_read_back(options.out.path(), versions)
    }
  }

  // Nothing is saved after that.
  claim before io.save(_, _, _) { folder.read_back never called }

  match command {
    :pack(original, finished, options) => pack(original, finished, options)
    :unpack(original, packed, options) => unpack(original, packed, options)
    :map(original, packed, options) => map(original, packed, options)
    :archive(original, finished, options) => make_archive(original, finished, options)
    :add(original, kept, finished, options) => add(original, kept, finished, options)
    :extract(original, kept, name, options) => extract(original, kept, name, options)
    :restore(original, kept, options) => restore(original, kept, options)
    :verify(original, kept) => verify(original, kept)
    :list(kept) => list(kept)
  }
}

fn pack(original: cli.File, finished: cli.File, options: Pack) fails Stop {
  // The map is of the file that was saved.
  claim before print_map(ledger) {
    any difference.pack(_, _) returned packed {
      ledger == packed.ledger and save(bytes: packed.file) returned _
    }
  }

  refuse.input_as_output(options.out, [original, finished])
  refuse.standard_output(options.out)
  (original_file, finished_file) = (load(original), load(finished))
  packed = difference.pack(original_file, finished_file) catch refusal {
    fail explain.difference_refusal(refusal, original, finished)
  }

  save(options.out.path(), packed.file)
  print_map(packed.ledger)
}

fn unpack(original: cli.File, packed: cli.File, options: Unpack) fails Stop {
  refuse.input_as_output(options.out, [original, packed])
  save(options.out.path(), rebuild(original, packed).finished_file)
}

fn map(original: cli.File, packed: cli.File, options: Mapping) fails Stop {
  claim before print_map(ledger) {
    any difference.unpack(first, second) returned unpacked {
      was_read(original, first) and was_read(packed, second) and ledger == unpacked.ledger
    }
  }

  unpacked = rebuild(original, packed)
  if options.out is some(out) {
    refuse.input_as_output(out, [original, packed])
    refuse.standard_output(out)
    finished = picture.parse(unpacked.finished_file) catch _ {
      panic("an unpacked file is a picture")
    }

    save(out.path(), byte_map.as_picture(unpacked.ledger, finished))
  }

  print_map(unpacked.ledger)
}

fn rebuild(original: cli.File, packed: cli.File) -> Unpacked fails Stop {
  (original_file, packed_file) = (load(original), load(packed))
  difference.unpack(original_file, packed_file) catch refusal {
    fail explain.difference_refusal(refusal, original, packed)
  }
}

fn make_archive(original: cli.File, finished: Files, options: Archive) fails Stop {
  refuse.input_as_output(options.out, [original])
  refuse.input_as_output(options.out, finished)
  refuse.nonempty_output(options.out)
  (original_file, versions) = (load(original), load_versions(finished))
  made = archive.make(original_file, versions) catch refusal {
    fail explain.write_refusal(refusal, original, finished)
  }

  save_archive(options, made)
}

fn add(original: cli.File, kept: cli.File, finished: Files, options: Archive) fails Stop {
  refuse.input_as_output(options.out, [original, kept])
  refuse.input_as_output(options.out, finished)
  refuse.nonempty_output(options.out)
  (original_file, kept_file, versions) = (load(original), load(kept), load_versions(finished))
  made = archive.add(original_file, kept_file, versions) catch e {
    fail match e {
      ReadRefusal(refusal) => explain.read_refusal(refusal, original, kept)
      WriteRefusal(refusal) => explain.write_refusal(refusal, original, finished)
    }
  }

  save_archive(options, made)
}

// Archiving can take minutes, so this looks again, in case another run has taken the name.
fn save_archive(options: Archive, bytes: [u8]) fails Stop {
  refuse.nonempty_output(options.out)
  save(options.out.path(), bytes)
}

fn extract(original: cli.File, kept: cli.File, name: Str, options: Unpack) fails Stop {
  refuse.input_as_output(options.out, [original, kept])
  (original_file, kept_file) = (load(original), load(kept))
  rebuilt = archive.extract(original_file, kept_file, system.raw_name_bytes(name)) catch refusal {
    fail explain.read_refusal(refusal, original, kept)
  }

  save(options.out.path(), rebuilt)
}

fn restore(original: cli.File, kept: cli.File, options: Restore) fails Stop {
  for input in [original, kept] { refuse.unreachable_input(input) }
  folder.fill(options.out.path(), rebuild_all(original, kept), [original, kept])
}

fn verify(original: cli.File, kept: cli.File) fails Stop {
  versions = rebuild_all(original, kept)
  print("the result", versions.map(version => "{version.name.utf8_lossy()}: ok\n").join(""))
}

fn rebuild_all(original: cli.File, kept: cli.File) -> List<Version> fails Stop {
  (original_file, kept_file) = (load(original), load(kept))
  archive.unpack(original_file, kept_file) catch refusal {
    fail explain.read_refusal(refusal, original, kept)
  }
}

fn list(kept: cli.File) fails Stop {
  kept_file = load(kept)
  text = archive.list(kept_file) catch problem { fail explain.bad_archive(problem, kept) }
  print("the list", text)
}

fn print_map(ledger: Ledger) fails Stop {
  print("the map", "{ledger.summary()}\n{byte_map.as_text(ledger)}")
}
