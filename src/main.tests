// These tests run the real main on a simulated machine. After the set-ups that they share, they're
// grouped by the rule that they check.
import server/scenarios {
  CommandResult, check_all_or_nothing, check_concurrent, read_file, read_file_bytes, run_command,
  main_host, write_file,
}
import ./catalog { Catalog, Entry }
import ./container
import ./samples
import ./studio/canvas { Rectangle }
import ./studio/handwork { cut, duotone, shaded, with_curve }
import ./studio/sitting

const original_file = "P6 3 2 255\nabcdefghijklmnopqr"
const finished_file = "P6 # cropped\n2 2 255\ndefghimnoXYZ"
const logo_file = "P6 1 2 255\nschool"

// Packs `finished` against `original`, as `diff`. `notes` isn't a picture.
fn with_sitting(scene: fn()) {
  scenarios.run(
    main,
    autostart: false,
    files: [("original", original_file), ("finished", finished_file), ("notes", "hello")],
    () => {
      expect run_command("pack original finished -o diff").exit_code == 0
      scene()
    },
  )
}

// Also archives `finished`, as `kept`.
fn with_archive(scene: fn()) {
  with_sitting(() => {
    write_file("empty", "")
    write_file("done/notes", "hello")
    write_file("done/finished", original_file)
    expect run_command("archive original finished -o kept") == CommandResult {}
    scene()
  })
}

fn picture_for(name: Str) -> Text { "P6 # {name}\n1 1 255\nabc" }

// Archives a different picture under each name, as `kept`. The folder `lab` has one other file.
fn with_versions(names: [Str], scene: fn()) {
  with_sitting(() => {
    for at, name in names { write_file("done/{at}/{name}", picture_for(name)) }
    paths = List.filled_by(names.size, at => "'done/{at}/{names[at]}'").join(" ")
    expect run_command("archive original {paths} -o kept") == CommandResult {}
    write_file("lab/logo", "school")
    scene()
  })
}

fn has_versions(folder: Str, names: [Str]) -> Bool {
  names.all(name => read_file("{folder}/{name}") == picture_for(name))
}

// Its own checksum is good. Its first version is sound, and its second has this name and base.
fn write_forgery(name: Str, base: Size?) {
  packed = read_file_bytes("diff") else panic("the sitting has a difference")
  entries: List<Entry> = [
    Entry { name: "+", base: none, difference: packed },
    Entry { name, base, difference: packed },
  ]
  original_checksum = container.checksum(original_file)
  write_file("forged", Catalog { original_checksum, entries }.to_file())
}

// Has the owner's small original as o.ppm, and this as f.ppm.
fn with_finished(finished: Str, scene: fn()) {
  original = samples.small_original()
  scenarios.run(main, autostart: false, files: [("o.ppm", original), ("f.ppm", finished)], scene)
}

// Archives the owner's reorder as sitting.rpa. The folder `lab` has a stale copy and a logo.
fn with_reorder(scene: fn()) {
  reorder = samples.reorder()
  scenarios.run(main, autostart: false, () => {
    write_file("o.ppm", reorder.original)
    write_file("done/master.ppm", reorder.master)
    write_file("done/head.ppm", reorder.head)
    write_file("done/Wallet 2.ppm", reorder.wallet)
    write_file("lab/head.ppm", "P6 2 1 255\nstale!")
    write_file("lab/logo.ppm", logo_file)
    versions = "done/master.ppm done/head.ppm 'done/Wallet 2.ppm'"
    expect run_command("archive o.ppm {versions} -o sitting.rpa") == CommandResult {}
    scene()
  })
}

// Archives the owner's sitting with a new sky as s.rpa. One version's name starts with a dash, and
// another has the original's.
fn with_new_sky(scene: fn()) {
  new_sky = samples.new_sky()
  scenarios.run(main, autostart: false, () => {
    write_file("o.ppm", new_sky.original)
    write_file("done/master.ppm", new_sky.master)
    write_file("done/-head.ppm", new_sky.head)
    write_file("done/o.ppm", logo_file)
    versions = "done/master.ppm done/o.ppm done/-head.ppm"
    expect run_command("archive o.ppm {versions} -o s.rpa") == CommandResult {}
    scene()
  })
}

// Archives three everyday edits of a drawn original as old.rpa. new.ppm is a fourth version.
fn with_everyday_edits(scene: fn()) {
  original = sitting.photograph(28, 26)
  close = cut(original, Rectangle { x: 4, y: 3, width: 20, height: 20 })
  scenarios.run(main, autostart: false, () => {
    write_file("o.ppm", original)
    write_file("done/face.ppm", shaded(original, :light_box))
    write_file("done/corners.ppm", shaded(with_curve(original, :gamma), :dark_corners))
    write_file("done/duotone.ppm", duotone(close, [0.0, 0.0, 128.0], [255.0, 215.0, 0.0]))
    write_file("new.ppm", cut(original, Rectangle { x: 5, y: 2, width: 20, height: 22 }))
    versions = "done/face.ppm done/corners.ppm done/duotone.ppm"
    expect run_command("archive o.ppm {versions} -o old.rpa") == CommandResult {}
    scene()
  })
}

fn all_files() -> Map<Text, List<u8>> { main_host().edit_disk(disk => copy disk.files) }

fn stopped(exit_code: u8, message: Str) -> CommandResult {
  CommandResult { exit_code, stderr: "retouch: {message}\n" }
}

// ---- A difference or an archive gives each picture back ----

test "unpack gives back the file that was packed" with scenarios {
  with_sitting(() => {
    expect run_command("unpack original diff -o back") == CommandResult {}
    expect read_file("back") == finished_file
  })
}

test "a crop with a comment in its header comes back, and so does a border" with scenarios {
  finished = each(samples.cropped(), samples.bordered())
  with_finished(finished, () => {
    expect run_command("pack o.ppm f.ppm -o f.rpd").exit_code == 0
    expect run_command("unpack o.ppm f.rpd -o back.ppm") == CommandResult {}
    expect read_file("back.ppm") == finished
  })
}

test "add makes the file that archive would, and extract gives each version back" with scenarios {
  with_archive(() => {
    expect run_command("add original kept ./original -o later") == CommandResult {}
    expect run_command("archive original original finished -o both") == CommandResult {}
    expect read_file_bytes("later") == read_file_bytes("both")
    for name in ["original", "finished"] {
      expect run_command("extract original later {name} -o back") == CommandResult {}
      expect read_file("back") == read_file(name)
    }
  })
}

test "a name that starts with a dash is extracted after two dashes" with scenarios {
  with_new_sky(() => {
    expect run_command("extract o.ppm s.rpa -o back -- -head.ppm") == CommandResult {}
    expect read_file("back") == samples.new_sky().head
  })
}

test "everyday edits come back from an archive that's been added to" with scenarios {
  set_time_limit(120s)
  with_everyday_edits(() => {
    write_file("empty.rpa", "")
    expect run_command("add o.ppm old.rpa new.ppm -o empty.rpa") == CommandResult {}
    expect run_command("verify o.ppm empty.rpa").stdout
      == "corners.ppm: ok\nduotone.ppm: ok\nface.ppm: ok\nnew.ppm: ok\n"
    expect run_command("extract o.ppm empty.rpa duotone.ppm -o back") == CommandResult {}
    expect read_file_bytes("back") == read_file_bytes("done/duotone.ppm")
    expect run_command("extract o.ppm empty.rpa face.ppm -o done/face.ppm") == CommandResult {}
  })
}

// ---- The map and the list account for every byte ----

test "pack and map both say where the bytes went" with scenarios {
  with_sitting(() => {
    report = run_command("pack original finished -o diff").stdout
    size = (read_file_bytes("diff") else []).size
    expect report.starts_with("The finished picture is 2 x 2, cropped at (0, 0).")
    expect report.contains(" {size}  in all")
    expect run_command("map original diff") == CommandResult { stdout: report }
    expect run_command("map original diff -o picture") == CommandResult { stdout: report }
    expect (read_file_bytes("picture") else []).starts_with("P6\n2 2\n255\n")
  })
}

const cropped_report = """
  The finished picture is 20 x 20, cropped at (4, 3).

        bytes
            0  4 tiles predicted from the original (4 exactly)
            0  0 tiles predicted from neighboring pixels (0 exactly)
           64  tone tables and color mix
           58  header, checksums and padding
          122  in all, 10.17% of the raw pixels

  +--+
  |  |
  +--+
  bits per pixel       under 1/4   under 1   under 4   4 or more
  from the original    (blank)     .         +         #
  from the neighbors   -           ~         o         @

  """

const bordered_report = """
  The finished picture is 30 x 28, which doesn't fit inside the original.

        bytes
            0  0 tiles predicted from the original (0 exactly)
        1,897  4 tiles predicted from neighboring pixels (0 exactly)
           64  tone tables and color mix
           49  header, checksums and padding
        2,010  in all, 79.76% of the raw pixels

  +--+
  |@@|
  +--+
  bits per pixel       under 1/4   under 1   under 4   4 or more
  from the original    (blank)     .         +         #
  from the neighbors   -           ~         o         @

  """

test "a crop is free, and a picture with a border is stored by itself" with scenarios {
  (finished, report) =
    each((samples.cropped(), cropped_report), (samples.bordered(), bordered_report))
  with_finished(finished, () => {
    expect run_command("pack o.ppm f.ppm -o f.rpd") == CommandResult { stdout: report }
  })
}

const new_sky_report = """
  The finished picture is 48 x 32, cropped at (2, 3).

        bytes
          398  4 tiles predicted from the original (2 exactly)
          100  2 tiles predicted from neighboring pixels (0 exactly)
           64  tone tables and color mix
           50  header, checksums and padding
          612  in all, 13.28% of the raw pixels

  +---+
  | #o|
  +---+
  bits per pixel       under 1/4   under 1   under 4   4 or more
  from the original    (blank)     .         +         #
  from the neighbors   -           ~         o         @

  """

test "the map shows where the retouching and a new sky are" with scenarios {
  with_new_sky(() => {
    expect run_command("pack o.ppm done/master.ppm -o m.rpd")
      == CommandResult { stdout: new_sky_report }
    expect run_command("map o.ppm m.rpd") == CommandResult { stdout: new_sky_report }
  })
}

const new_sky_list = """
        bytes
          122  -head.ppm, 24 x 20, from master.ppm
          612  master.ppm, 48 x 32, from the original
          117  o.ppm, 1 x 2, from the original
           55  names and checksums
          906  in all

  """

test "the list shows each version's size and base" with scenarios {
  with_new_sky(() => {
    expect run_command("list s.rpa") == CommandResult { stdout: new_sky_list }
  })
}

test "verify and list go in the byte order of the names" with scenarios {
  with_archive(() => {
    write_file("done/Zoë 2", original_file)
    expect run_command("add original kept 'done/Zoë 2' -o later") == CommandResult {}
    expect run_command("verify original later")
      == CommandResult { stdout: "Zoë 2: ok\nfinished: ok\n" }

    expect run_command("pack original original -o same").exit_code == 0
    sizes = ["same", "diff", "later"].map(name => (read_file_bytes(name) else []).size)
    expect sizes[0] + sizes[1] + 41 == sizes[2]
    expect run_command("list later").stdout.lines().map(line => line.trim()) == [
      "bytes",
      "{sizes[0]}  Zoë 2, 3 x 2, from the original",
      "{sizes[1]}  finished, 2 x 2, from the original",
      "41  names and checksums",
      "{sizes[2]}  in all",
    ]
  })
}

// ---- A bad input is refused, and changes nothing ----

test "a bad input is named, and nothing is saved" with scenarios {
  with_sitting(() => {
    expect run_command("unpack finished diff -o out")
      == stopped(1, "finished: wrong checksum: this isn't the original of diff")
    expect run_command("map finished diff -o out").exit_code == 1
    expect run_command("unpack original notes -o out")
      == stopped(1, "notes: it isn't a difference file")
    expect run_command("pack notes finished -o out")
      == stopped(1, "notes: it isn't a binary PPM (P6) picture")
    expect run_command("pack original diff -o out")
      == stopped(1, "diff: it isn't a binary PPM (P6) picture")
    expect run_command("pack original lost -o out") == stopped(2, "lost: no such file or folder")
    expect run_command("pack original finished").exit_code == 2
    expect read_file("out") is none
  })
}

test "16-bit samples are refused" with scenarios {
  with_finished("P6 1 1 65535\naabbcc", () => {
    refused = run_command("pack o.ppm f.ppm -o f.rpd")
    expect refused.exit_code == 1 and refused.stdout == "" and refused.stderr.contains("16-bit")
    expect read_file("f.rpd") is none
  })
}

test "a finished picture isn't taken for its own original" with scenarios {
  with_finished(each(samples.cropped(), samples.bordered()), () => {
    expect run_command("pack o.ppm f.ppm -o f.rpd").exit_code == 0
    expect run_command("unpack f.ppm f.rpd -o never.ppm")
      == stopped(1, "f.ppm: wrong checksum: this isn't the original of f.rpd")
  })
}

test "a version's name isn't a file, and an archive isn't a difference" with scenarios {
  with_new_sky(() => {
    expect run_command("pack o.ppm master.ppm -o m.rpd")
      == stopped(2, "master.ppm: no such file or folder")
    expect run_command("map o.ppm s.rpa") == stopped(1, "s.rpa: it isn't a difference file")
  })
}

test "an archive's bad input or name is named, and nothing is saved" with scenarios {
  with_archive(() => {
    write_file("done/a\u{7f}b", finished_file)
    for command in ["archive original finished", "add original kept"] {
      expect run_command("{command} done/notes -o out")
        == stopped(1, "done/notes: it isn't a binary PPM (P6) picture")
      expect run_command("{command} done/finished -o out")
        == stopped(1, "finished: two versions have this name")
      expect run_command("{command} done/a\u{7f}b -o out")
        == stopped(1, `done/a\x7fb: its name has a control character or isn't UTF-8`)
      expect run_command("{command} lost -o out") == stopped(2, "lost: no such file or folder")
    }

    expect run_command("archive notes finished -o out")
      == stopped(1, "notes: it isn't a binary PPM (P6) picture")
    expect run_command("extract original kept ./finished -o out")
      == stopped(1, "./finished: kept has no version of this name")
    expect run_command("archive original -o out").exit_code == 2
    expect run_command("add original kept -o out").exit_code == 2
    expect read_file_bytes("out") is none
  })
}

test "every command refuses a wrong original, a damaged archive and any other file" with scenarios {
  with_archive(() => {
    write_file("cut", (read_file_bytes("kept") else [])[..50])
    for (command, rest) in [
      ("add", "original -o out"),
      ("extract", "finished -o out"),
      ("verify", ""),
      ("restore", "-o done"),
    ] {
      expect run_command("{command} finished kept {rest}")
        == stopped(1, "finished: wrong checksum: this isn't the original of kept")
      expect run_command("{command} original cut {rest}")
        == stopped(1, "cut: the archive is damaged")
      expect run_command("{command} original diff {rest}")
        == stopped(1, "diff: it isn't an archive")
    }

    expect run_command("list cut") == stopped(1, "cut: the archive is damaged")
    expect run_command("list diff") == stopped(1, "diff: it isn't an archive")
    expect read_file_bytes("out") is none and read_file("done/finished") == original_file
  })
}

test "a master isn't taken for its sitting's original" with scenarios {
  with_reorder(() => {
    before = all_files()
    expect run_command("restore done/master.ppm sitting.rpa -o lab")
      == stopped(1, "done/master.ppm: wrong checksum: this isn't the original of sitting.rpa")
    expect all_files() == before
  })
}

test "restore saves nothing if only the last version is damaged" with scenarios {
  with_versions(["a"], () => {
    write_forgery("last", 0)
    before = all_files()
    expect run_command("restore original forged -o lab")
      == stopped(1, "forged: the archive is damaged")
    expect all_files() == before
  })
}

// ---- A command never replaces its own inputs ----

test "an output can't replace an input" with scenarios {
  with_sitting(() => {
    for name in ["original", "./finished"] {
      expect run_command("pack original finished -o {name}")
        == stopped(2, "{name}: it's one of the inputs")
    }

    for name in ["./original", "diff"] {
      expect run_command("map original diff -o {name}")
        == stopped(2, "{name}: it's one of the inputs")
      expect run_command("unpack original diff -o {name}")
        == stopped(2, "{name}: it's one of the inputs")
    }

    expect read_file("original") == original_file and read_file("finished") == finished_file
  })
}

test "an archive's output can't replace any input" with scenarios {
  with_archive(() => {
    for (command, inputs) in [
      ("archive original finished notes", "original finished notes"),
      ("add original kept finished notes", "original kept finished notes"),
      ("extract original kept finished", "original kept"),
    ] {
      for name in inputs.words() {
        expect run_command("{command} -o ./{name}")
          == stopped(2, "./{name}: it's one of the inputs")
      }
    }

    // A NAME isn't an input.
    expect run_command("extract original kept finished -o finished") == CommandResult {}
  })
}

test "restore saves nothing if a version is named like an input in its folder" with scenarios {
  name = each("original", "kept")
  with_versions(["a", name], () => {
    before = all_files()
    expect run_command("restore original kept -o .")
      == stopped(2, "./{name}: it's one of the inputs")
    expect run_command("restore ./original ./kept -o lab/..")
      == stopped(2, "lab/../{name}: it's one of the inputs")
    expect all_files() == before

    expect run_command("restore original kept -o lab") == CommandResult {}
    expect has_versions("lab", ["a", name])
  })
}

test "restore saves nothing if its last version would replace the original" with scenarios {
  with_new_sky(() => {
    before = all_files()
    expect run_command("restore o.ppm s.rpa -o .") == stopped(2, "./o.ppm: it's one of the inputs")
    expect all_files() == before
  })
}

// ---- `archive` and `add` replace no file that has anything in it ----

test "archive and add refuse to replace a file that has anything in it" with scenarios {
  with_archive(() => {
    write_file("byte", "x")
    before = all_files()
    for (command, name) in [
      ("archive original done/finished -o kept", "kept"),          // in place of `add`
      ("archive original -o finished done/finished", "finished"),  // with the output left out
      ("add original kept original -o notes", "notes"),
      ("add original kept original -o done/../byte", "done/../byte"),
    ] {
      expect run_command(command) == stopped(2, "{name}: it already exists")
      expect all_files() == before
    }
  })
}

test "three slips with a sitting's own files destroy nothing" with scenarios {
  set_time_limit(120s)
  with_everyday_edits(() => {
    write_file("orders.txt", "two wallets\n")
    before = all_files()
    for (command, name) in [
      ("archive o.ppm new.ppm -o old.rpa", "old.rpa"),
      ("archive o.ppm -o new.ppm done/face.ppm", "new.ppm"),
      ("add o.ppm old.rpa new.ppm -o orders.txt", "orders.txt"),
    ] {
      expect run_command(command) == stopped(2, "{name}: it already exists")
    }

    expect all_files() == before
  })
}

test "archive and add fill an empty file" with scenarios {
  command = each("archive original original finished", "add original kept original")
  with_archive(() => {
    expect run_command("{command} -o empty") == CommandResult {}
    expect run_command("verify original empty").stdout == "finished: ok\noriginal: ok\n"
    expect run_command("{command} -o done") == stopped(3, "done: it's a folder")
  })
}

// ---- An output is saved whole, or not at all ----

test "an output that can't be saved is reported" with scenarios {
  with_sitting(() => {
    expect run_command("unpack original diff -o nowhere/back")
      == stopped(3, "nowhere/back: no such file or folder")
  })
}

test "whatever fails, an output is the old file or the whole new one" with scenarios {
  command = each("pack original original -o diff", "unpack original diff -o notes")
  with_sitting(() => check_all_or_nothing(command))
}

test "whatever fails, an archive's output is the old file or the whole new one" with scenarios {
  command = each(
    "archive original original -o later",
    "add original kept original -o empty",
    "extract original kept finished -o notes",
  )
  with_archive(() => check_all_or_nothing(command))
}

test "whatever fails, a restored file is the old one or the whole new one" with scenarios {
  with_versions(["logo"], () => check_all_or_nothing("restore original kept -o lab"))
}

test "unpacking while the difference is replaced gives one picture or the other" with scenarios {
  with_sitting(
    () => check_concurrent("pack original original -o diff", "unpack original diff -o out")
  )
}

test "extracting while an archive is made finds what was there, or all of it" with scenarios {
  name = each("kept", "empty", "later")
  with_archive(
    () => check_concurrent(
      "archive original done/finished -o {name}",
      "extract original {name} finished -o out",
    )
  )
}

test "two restores can share a folder" with scenarios {
  command = "restore original kept -o lab"
  with_versions(["a", "logo"], () => check_concurrent(command, command))
}

// ---- `restore` puts every version in the folder, or says why not ----

test "restore saves every version, replaces a stale copy and leaves the rest" with scenarios {
  names: List<Str> = ["b", "B", "Zoë 2", "-o", ".hidden", "a\\b"]
  folder = each("lab", "lab/", ".", "./lab/../lab/.")
  place = if folder == "." { "." } else { "lab" }
  with_versions(names, () => {
    write_file("{place}/b", "stale")
    before = all_files()
    expect run_command("restore original kept -o {folder}") == CommandResult {}
    expect has_versions(place, names)
    expect all_files().size == before.size + names.size - 1
    expect before.all((path, bytes) => bytes == "stale".bytes or all_files().get(path) == bytes)
  })
}

test "a reorder goes into a folder with a stale copy and a logo" with scenarios {
  with_reorder(() => {
    expect run_command("restore o.ppm sitting.rpa -o nowhere")
      == stopped(3, "nowhere: no such file or folder")
    unfinished = run_command("restore o.ppm sitting.rpa")
    expect unfinished.exit_code == 2 and unfinished.stdout == ""
    expect run_command("restore o.ppm sitting.rpa -o lab/") == CommandResult {}

    restored = "lab/master.ppm lab/head.ppm 'lab/Wallet 2.ppm' lab/logo.ppm"
    expect run_command("archive o.ppm {restored} -o lab.rpa") == CommandResult {}
    for (name, file) in [("head.ppm", samples.reorder().head), ("logo.ppm", logo_file)] {
      expect run_command("extract o.ppm lab.rpa {name} -o back") == CommandResult {}
      expect read_file("back") == file
    }
  })
}

test "restore needs a folder that exists" with scenarios {
  with_versions(["a"], () => {
    before = all_files()
    expect run_command("restore original kept -o nowhere")
      == stopped(3, "nowhere: no such file or folder")
    expect run_command("restore original kept -o notes") == stopped(3, "notes: it isn't a folder")
    expect run_command("restore original kept").exit_code == 2
    expect run_command("restore finished kept -o nowhere").exit_code == 1
    expect all_files() == before
  })
}

test "restore goes in byte order, and stops at a file that can't be written" with scenarios {
  is_denied = each(false, true)
  with_versions(["c", "b", "a", "Z"], () => {
    if is_denied {
      main_host().edit_disk(disk => disk.denied.push("lab/b"))
    } else {
      write_file("lab/b/inner", "hello")
    }

    expect run_command("restore original kept -o lab/")
      == stopped(3, if is_denied { "lab/b: access is denied" } else { "lab/b: it's a folder" })
    expect has_versions("lab", ["Z", "a"]) and read_file("lab/c") is none
  })
}

test "restore stops at a name that the disk takes for an earlier one" with scenarios {
  (first, second) = each(("A", "a"), ("e\u{308}", "ë"))
  with_versions([first, "b", second], () => {
    main_host().edit_disk(disk => { disk.ignores_case = true })
    for _ in 0..2 {
      expect run_command("restore original kept -o lab")
        == stopped(3, "lab/{second}: this disk takes its name for another version's")
      expect has_versions("lab", [first])
    }
  })
}

// A save removes the temporary file that a killed one left, which it knows by its name.
test "restore fails if a later save takes a version away" with scenarios {
  temporary = ".a.ppm.a2a62fb56bb947e1.saving~"
  with_versions([temporary, "a.ppm"], () => {
    expect run_command("restore original kept -o lab")
      == stopped(3, "lab/{temporary}: no such file or folder")
  })
}

test "a forged name can't lead out of the folder" with scenarios {
  with_versions(["a"], () => {
    for (name, expected) in [
      ("../notes", stopped(1, "forged: the archive is damaged")),
      ("..", stopped(3, "..: a file can't have this name")),
      (".", stopped(3, ".: a file can't have this name")),
    ] {
      write_forgery(name, none)
      expect run_command("restore original forged -o lab") == expected
    }

    expect read_file("notes") == "hello" and read_file("lab/+") == finished_file
  })
}
