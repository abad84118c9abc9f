// The command line. This is the only module that reads or writes files.
import cli
import file_details
import io
import system
import ./archive { ReadRefusal, Version, WriteRefusal }
import ./byte_map
import ./command/disk
import ./command/explain
import ./command/stop { Stop }
import ./difference { Unpacked }
import ./ledger { Ledger }
import ./picture

// Stores a finished portrait as a small, exact difference from its original. Pictures are binary
// PPM (P6) files.
type Command =
  | pack(original: cli.File, finished: cli.File, Pack)  // make a difference file
  | unpack(original: cli.File, difference: cli.File, Unpack)  // get the finished picture back
  | map(original: cli.File, difference: cli.File, Mapping)  // show where a difference's bytes went
  | archive(original: cli.File, finished: Files, Archive)  // keep several versions in one file
  | add(original: cli.File, archive: cli.File, finished: Files, Archive)  // archive more versions
  | extract(original: cli.File, archive: cli.File, name: Text, Unpack)  // get one version back
  | restore(original: cli.File, archive: cli.File, Restore)  // get every version back, in a folder
  | verify(original: cli.File, archive: cli.File)  // rebuild and check every version
  | list(archive: cli.File)  // show an archive's versions, and what each takes

type Files = List<cli.File> where it.size > 0

data Pack {
  out: cli.File,  // where to save the difference
}

data Unpack {
  out: cli.File,  // where to save the finished picture
}

data Mapping {
  out: cli.File?,  // also save the map here, as a picture
}

data Archive {
  out: cli.File,  // where to save the new archive
}

data Restore {
  out: cli.File,  // the folder to save them in, which has to exist
}

Command is cli.Cli
Pack is cli.Cli { out as "-o --out" }
Unpack is cli.Cli { out as "-o --out" }
Mapping is cli.Cli { out as "-o --out" }
Archive is cli.Cli { out as "-o --out" }
Restore is cli.Cli { out as "-o --out FOLDER" }

// Files change only through `io.save`, which replaces all of a file or none of it.
claim never uses files except [files.read, io.save]
claim never uses io.save except [save]

// All that's ever saved is the coder's answer for the files that the command line names, each in
// its own role. It goes where `-o` says, once that's known to be none of them.
claim before io.save(path, bytes, _) {
  any cli.read<Command>(_, _, _, _, _) returned command {
    match command {
      :pack(original, finished, options) => is_output(path, options.out, [original, finished])
        and any difference.pack(first, second) returned packed {
          was_read(original, first) and was_read(finished, second) and bytes == packed.file
        }
      :unpack(original, packed, options) => is_output(path, options.out, [original, packed])
        and any difference.unpack(first, second) returned unpacked {
          was_read(original, first) and was_read(packed, second) and bytes == unpacked.finished_file
        }
      :map(original, packed, options) => options.out is some(out)
        and is_output(path, out, [original, packed])
        and any difference.unpack(first, second) returned unpacked {
          was_read(original, first)
            and was_read(packed, second)
            and any byte_map.as_picture(ledger, _) returned drawn {
              ledger == unpacked.ledger and bytes == drawn
            }
        }
      :archive(original, finished, options) => is_output(path, options.out, [original])
        and is_output(path, options.out, finished)
        and any archive.make(first, versions) returned made {
          was_read(original, first) and were_read(finished, versions) and bytes == made
        }
      :add(original, kept, finished, options) => is_output(path, options.out, [original, kept])
        and is_output(path, options.out, finished)
        and any archive.add(first, second, versions) returned made {
          was_read(original, first)
            and was_read(kept, second)
            and were_read(finished, versions)
            and bytes == made
        }
      :extract(original, kept, name, options) => is_output(path, options.out, [original, kept])
        and any archive.extract(first, second, wanted) returned rebuilt {
          was_read(original, first)
            and was_read(kept, second)
            and wanted == system.raw_name_bytes(name)
            and bytes == rebuilt
        }
      :restore(original, kept, options) => is_apart(path, [original, kept])
        and any archive.unpack(first, second) returned versions {
          was_read(original, first) and was_read(kept, second) and any version in versions {
            is_named_for(path, options.out, version) and bytes == version.file
          }
        }
      :verify(_, _) | :list(_) => false
    }
  }
}

// `archive` and `add` save only where their latest look found no file with anything in it.
claim before io.save(path, _, _) {
  every cli.read<Command>(_, _, _, _, _) returned command {
    if command is :archive(_, _, _) | :add(_, _, _, _) {
      last io.stat(path) returned found
        and if found is some(there) and there.kind == :file { there.size <= 0 }
    }
  }
}

spec fn was_read(input: cli.File, bytes: [u8]) -> Bool {
  any io.read(path, _) returned contents { path == input.path() and contents == bytes }
}

spec fn were_read(inputs: [cli.File], versions: [Version]) -> Bool {
  versions.size == inputs.size and every at, input in inputs {
    versions[at].name == disk.name_of(input) and was_read(input, versions[at].file)
  }
}

spec fn is_output(path: Path, out: cli.File, inputs: [cli.File]) -> Bool {
  path == out.path() and is_apart(path, inputs)
}

spec fn is_apart(path: Path, inputs: [cli.File]) -> Bool {
  every input in inputs { io.is_same_file(path, input.path()) returned false }
}

spec fn is_named_for(path: Path, folder: cli.File, version: Version) -> Bool {
  folder.path().inside(system.decode_file_name(version.name)) == path
}

spec fn were_read_back(folder: cli.File, versions: [Version]) -> Bool {
  every version in versions {
    any read_back(path, bytes) returned _ {
      is_named_for(path, folder, version) and bytes == version.file
    }
  }
}

fn main() -> u8 {
  // An exit code of 0 means that the command succeeded, which `run` says more about.
  claim if result == 0 {
    after cli.read<Command>(_, _, _, _, _) returned asked { run(asked) returned _ }
  }

  command = cli.read<Command>("retouch") catch e { return cli.report(e) }
  run(command) catch reason {
    return io.report(reason.exit_code, "retouch: {system.unquoted_line(reason.message)}")
  }

  0
}

fn run(command: Command) fails Stop {
  // Success means that the output was saved, so the finished picture can then be deleted.
  claim if succeeds
      and (command is not :map(_, _, Mapping { out: none }) | :verify(_, _) | :list(_)) {
    io.save returned _
  }

  // For `verify`, it means that all of that archive was rebuilt from that original.
  claim if succeeds and command is :verify(original, kept) {
    any archive.unpack(first, second) returned _ {
      was_read(original, first) and was_read(kept, second)
    }
  }

  // For `restore`, it means that each of those versions was then read back from the folder.
  claim if succeeds and command is :restore(original, kept, options) {
    any archive.unpack(first, second) returned versions {
      was_read(original, first) and was_read(kept, second) and were_read_back(options.out, versions)
    }
  }

  // Nothing is saved after that.
  claim before io.save(_, _, _) { read_back never called }

  match command {
    :pack(original, finished, options) => pack(original, finished, options)
    :unpack(original, packed, options) => unpack(original, packed, options)
    :map(original, packed, options) => map(original, packed, options)
    :archive(original, finished, options) => make_archive(original, finished, options)
    :add(original, kept, finished, options) => add(original, kept, finished, options)
    :extract(original, kept, name, options) => extract(original, kept, name, options)
    :restore(original, kept, options) => restore(original, kept, options)
    :verify(original, kept) => verify(original, kept)
    :list(kept) => list(kept)
  }
}

fn pack(original: cli.File, finished: cli.File, options: Pack) fails Stop {
  // The map is of the file that was saved.
  claim before print_map(ledger) {
    any difference.pack(_, _) returned packed {
      ledger == packed.ledger and save(bytes: packed.file) returned _
    }
  }

  keep_apart(options.out, [original, finished])
  keep_off_map(options.out)
  (original_file, finished_file) = (load(original), load(finished))
  packed = difference.pack(original_file, finished_file) catch refusal {
    fail explain.difference_refusal(refusal, original, finished)
  }

  save(options.out.path(), packed.file)
  print_map(packed.ledger)
}

fn unpack(original: cli.File, packed: cli.File, options: Unpack) fails Stop {
  keep_apart(options.out, [original, packed])
  save(options.out.path(), rebuild(original, packed).finished_file)
}

fn map(original: cli.File, packed: cli.File, options: Mapping) fails Stop {
  claim before print_map(ledger) {
    any difference.unpack(first, second) returned unpacked {
      was_read(original, first) and was_read(packed, second) and ledger == unpacked.ledger
    }
  }

  unpacked = rebuild(original, packed)
  if options.out is some(out) {
    keep_apart(out, [original, packed])
    keep_off_map(out)
    finished = picture.parse(unpacked.finished_file) catch _ {
      panic("an unpacked file is a picture")
    }

    save(out.path(), byte_map.as_picture(unpacked.ledger, finished))
  }

  print_map(unpacked.ledger)
}

fn rebuild(original: cli.File, packed: cli.File) -> Unpacked fails Stop {
  (original_file, packed_file) = (load(original), load(packed))
  difference.unpack(original_file, packed_file) catch refusal {
    fail explain.difference_refusal(refusal, original, packed)
  }
}

fn make_archive(original: cli.File, finished: Files, options: Archive) fails Stop {
  keep_apart(options.out, [original])
  keep_apart(options.out, finished)
  keep_off_existing(options.out)
  (original_file, versions) = (load(original), load_versions(finished))
  made = archive.make(original_file, versions) catch refusal {
    fail explain.write_refusal(refusal, original, finished)
  }

  save_archive(options, made)
}

fn add(original: cli.File, kept: cli.File, finished: Files, options: Archive) fails Stop {
  keep_apart(options.out, [original, kept])
  keep_apart(options.out, finished)
  keep_off_existing(options.out)
  (original_file, kept_file, versions) = (load(original), load(kept), load_versions(finished))
  made = archive.add(original_file, kept_file, versions) catch e {
    fail match e {
      ReadRefusal(refusal) => explain.read_refusal(refusal, original, kept)
      WriteRefusal(refusal) => explain.write_refusal(refusal, original, finished)
    }
  }

  save_archive(options, made)
}

// Archiving can take minutes, so this looks again, in case another run has taken the name.
fn save_archive(options: Archive, bytes: [u8]) fails Stop {
  keep_off_existing(options.out)
  save(options.out.path(), bytes)
}

fn extract(original: cli.File, kept: cli.File, name: Str, options: Unpack) fails Stop {
  keep_apart(options.out, [original, kept])
  (original_file, kept_file) = (load(original), load(kept))
  rebuilt = archive.extract(original_file, kept_file, system.raw_name_bytes(name)) catch refusal {
    fail explain.read_refusal(refusal, original, kept)
  }

  save(options.out.path(), rebuilt)
}

fn restore(original: cli.File, kept: cli.File, options: Restore) fails Stop {
  for input in [original, kept] { keep_in_reach(input) }
  versions = rebuild_all(original, kept)
  folder = options.out.path()
  found = stat(folder) else fail stop.cannot_write(io.error(folder, :missing))
  if found.kind != :folder { fail stop.cannot_write(io.error(folder, :not_folder)) }

  // A clash with an input stops it before anything is saved. Other trouble waits for its turn.
  for version in versions {
    _ = output_for(version, folder, [original, kept]) catch reason {
      if reason.exit_code != 3 { fail reason }
    }
  }

  var saved = List<(Path, io.Stat)>()
  for at, version in versions {
    invariant at == 0 or io.save returned _

    keep_off_link(output_for(version, folder, []))
    path = output_for(version, folder, [original, kept])
    keep_off_saved(path, saved)
    save(path, version.file)
    saved.push((path, stat(path) else fail stop.cannot_write(io.error(path, :missing))))
  }

  // A later save can still undo an earlier one, as when it takes that for its own temporary file.
  for at, version in versions {
    invariant were_read_back(options.out, versions[..at])

    read_back(output_for(version, folder, []), version.file)
  }
}

// The limits in package.stet let no link lead out of the folder that's being restored to. They deny
// even a look at such an input, as a folder that you may not enter does.
fn keep_in_reach(input: cli.File) fails Stop {
  _ = io.stat(input.path()) catch e {
    var message = e.unquoted()
    if e.reason is :denied {
      message += ". If you named it through a symbolic link, give its real path"
    }

    fail stop.cannot_start(message)
  }
}

// Stops at a symbolic link, since saving through it would change another file.
fn keep_off_link(path: Path) fails Stop {
  there = file_details.metadata(path, follow: false) catch e { fail stop.cannot_write(e) }
  if there?.kind == :link {
    fail stop.output_lost("{path.display()}: it's a symbolic link")
  }
}

// Stops if the path leads to a version that's just been saved, as `a` can to `A` on a Mac or a
// card.
fn keep_off_saved(path: Path, saved: [(Path, io.Stat)]) fails Stop {
  there = stat(path) else return
  for (earlier, as_saved) in saved {
    // It looks again, since another run may have replaced that file and freed its identity.
    if as_saved.is_same_file(there) and stat(earlier) == there {
      message = "{path.display()}: this disk takes its name for another version's"
      fail stop.output_lost(message)
    }
  }
}

fn read_back(path: Path, expected: [u8]) fails Stop {
  claim if succeeds { io.read(path) returned expected }

  found = io.read(path) catch e { fail stop.cannot_write(e) }
  if found != expected { fail stop.cannot_write(io.error(path, :changed)) }
}

// Returns where the version is to be saved, or stops if that would replace one of the inputs.
fn output_for(version: Version, folder: Path, inputs: [cli.File]) -> Path fails Stop {
  name = system.decode_file_name(version.name)
  path = folder.inside(name) else {  // It's `.` or `..`, which only a forged archive has.
    fail stop.output_lost("{name}: a file can't have this name")
  }

  for input in inputs {
    is_input = io.is_same_file(path, input.path()) catch e { fail stop.cannot_write(e) }
    if is_input {
      fail stop.cannot_start("{path.display()}: it's one of the inputs")
    }
  }

  path
}

fn verify(original: cli.File, kept: cli.File) fails Stop {
  versions = rebuild_all(original, kept)
  print("the result", versions.map(version => "{version.name.utf8_lossy()}: ok\n").join(""))
}

fn rebuild_all(original: cli.File, kept: cli.File) -> List<Version> fails Stop {
  (original_file, kept_file) = (load(original), load(kept))
  archive.unpack(original_file, kept_file) catch refusal {
    fail explain.read_refusal(refusal, original, kept)
  }
}

fn list(kept: cli.File) fails Stop {
  kept_file = load(kept)
  text = archive.list(kept_file) catch problem { fail explain.bad_archive(problem, kept) }
  print("the list", text)
}

fn load_versions(finished: [cli.File]) -> List<Version> fails Stop {
  claim if succeeds { were_read(finished, result) }

  var versions = List<Version>()
  for input in finished {
    versions.push(Version { name: disk.name_of(input), file: load(input) })
  }

  versions
}

// Stops if saving the output would replace one of the inputs, under any name.
fn keep_apart(output: cli.File, inputs: [cli.File]) fails Stop {
  claim if succeeds { is_output(output.path(), output, inputs) }

  for input in inputs {
    if is_same_file(output.path(), input.path()) {
      fail stop.cannot_start("{output.text()}: it's one of the inputs")
    }
  }
}

// Stops if the output leads to a file that has anything in it.
fn keep_off_existing(output: cli.File) fails Stop {
  if stat(output.path()) is some(there) and there.kind == :file and there.size > 0 {
    fail stop.cannot_start("{output.text()}: it already exists")
  }
}

// Stops if the output is standard output, where the map would be printed after it and spoil it.
fn keep_off_map(output: cli.File) fails Stop {
  if is_same_file(output.path(), "/dev/stdout") {
    fail stop.cannot_start("{output.text()}: the map is printed there")
  }
}

fn is_same_file(first: Path, second: Path) -> Bool fails Stop {
  io.is_same_file(first, second) catch e { fail stop.cannot_start(e.unquoted()) }
}

fn stat(output: Path) -> io.Stat? fails Stop {
  io.stat(output) catch e { fail stop.cannot_write(e) }
}

fn load(input: cli.File) -> List<u8> fails Stop {
  io.read(input.path()) catch e { fail stop.cannot_start(e.unquoted()) }
}

fn save(path: Path, bytes: [u8]) fails Stop {
  io.save(path, bytes) catch e { fail stop.cannot_write(e) }
}

fn print_map(ledger: Ledger) fails Stop {
  print("the map", "{ledger.summary()}\n{byte_map.as_text(ledger)}")
}

fn print(what: Str, text: Str) fails Stop {
  io.write_stdout(text) catch e {
    fail stop.output_lost("{what} wasn't printed: {e.unquoted()}")
  }
}
