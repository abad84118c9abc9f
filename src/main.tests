// These tests run the real main on a simulated machine.
import server/scenarios {
  CommandResult, check_all_or_nothing, check_concurrent, read_file, read_file_bytes, run_command,
  main_host, write_file,
}
import ./catalog { Catalog, Entry }
import ./container
import ./studio/handwork { cut, duotone, shaded, with_curve }
import ./studio/sitting { Order }

const original_file = "P6 3 2 255\nabcdefghijklmnopqr"
const finished_file = "P6 # cropped\n2 2 255\ndefghimnoXYZ"

fn with_sitting(scene: fn()) {
  scenarios.run(
    main,
    autostart: false,
    files: [("original", original_file), ("finished", finished_file), ("notes", "hello")],
    () => {
      expect run_command("pack original finished -o diff").exit_code == 0
      scene()
    },
  )
}

fn stopped(exit_code: u8, message: Str) -> CommandResult {
  CommandResult { exit_code, stderr: "retouch: {message}\n" }
}

test "unpack gives back the file that was packed" with scenarios {
  with_sitting(() => {
    expect run_command("unpack original diff -o back") == CommandResult {}
    expect read_file("back") == finished_file
  })
}

test "pack and map both say where the bytes went" with scenarios {
  with_sitting(() => {
    report = run_command("pack original finished -o diff").stdout
    size = (read_file_bytes("diff") else []).size
    expect report.starts_with("The finished picture is 2 x 2, cropped at (0, 0).")
    expect report.contains(" {size}  in all")
    expect run_command("map original diff") == CommandResult { stdout: report }
    expect run_command("map original diff -o picture") == CommandResult { stdout: report }
    expect (read_file_bytes("picture") else []).starts_with("P6\n2 2\n255\n")
  })
}

test "a bad input is named, and nothing is saved" with scenarios {
  with_sitting(() => {
    expect run_command("unpack finished diff -o out")
      == stopped(1, "finished: wrong checksum: this isn't the original of diff")
    expect run_command("map finished diff -o out").exit_code == 1
    expect run_command("unpack original notes -o out")
      == stopped(1, "notes: it isn't a difference file")
    expect run_command("pack notes finished -o out")
      == stopped(1, "notes: it isn't a binary PPM (P6) picture")
    expect run_command("pack original diff -o out")
      == stopped(1, "diff: it isn't a binary PPM (P6) picture")
    expect run_command("pack original lost -o out") == stopped(2, "lost: no such file or folder")
    expect run_command("pack original finished").exit_code == 2
    expect read_file("out") is none
  })
}

test "an output can't replace an input" with scenarios {
  with_sitting(() => {
    for name in ["original", "./finished"] {
      expect run_command("pack original finished -o {name}")
        == stopped(2, "{name}: it's one of the inputs")
    }

    for name in ["./original", "diff"] {
      expect run_command("map original diff -o {name}")
        == stopped(2, "{name}: it's one of the inputs")
      expect run_command("unpack original diff -o {name}")
        == stopped(2, "{name}: it's one of the inputs")
    }

    expect read_file("original") == original_file and read_file("finished") == finished_file
  })
}

test "an output that can't be saved is reported" with scenarios {
  with_sitting(() => {
    expect run_command("unpack original diff -o nowhere/back")
      == stopped(3, "nowhere/back: no such file or folder")
  })
}

test "whatever fails, an output is the old file or the whole new one" with scenarios {
  command = each("pack original original -o diff", "unpack original diff -o notes")
  with_sitting(() => check_all_or_nothing(command))
}

test "unpacking while the difference is replaced gives one picture or the other" with scenarios {
  with_sitting(
    () => check_concurrent("pack original original -o diff", "unpack original diff -o out")
  )
}

fn with_archive(scene: fn()) {
  with_sitting(() => {
    write_file("empty", "")
    write_file("done/notes", "hello")
    write_file("done/finished", original_file)
    expect run_command("archive original finished -o kept") == CommandResult {}
    scene()
  })
}

test "add makes the file that archive would, and extract gives each version back" with scenarios {
  with_archive(() => {
    expect run_command("add original kept ./original -o later") == CommandResult {}
    expect run_command("archive original original finished -o both") == CommandResult {}
    expect read_file_bytes("later") == read_file_bytes("both")
    for name in ["original", "finished"] {
      expect run_command("extract original later {name} -o back") == CommandResult {}
      expect read_file("back") == read_file(name)
    }
  })
}

test "verify and list go in the byte order of the names" with scenarios {
  with_archive(() => {
    write_file("done/Zoë 2", original_file)
    expect run_command("add original kept 'done/Zoë 2' -o later") == CommandResult {}
    expect run_command("verify original later")
      == CommandResult { stdout: "Zoë 2: ok\nfinished: ok\n" }

    expect run_command("pack original original -o same").exit_code == 0
    sizes = ["same", "diff", "later"].map(name => (read_file_bytes(name) else []).size)
    expect sizes[0] + sizes[1] + 41 == sizes[2]
    expect run_command("list later").stdout.lines().map(line => line.trim()) == [
      "bytes",
      "{sizes[0]}  Zoë 2, 3 x 2, from the original",
      "{sizes[1]}  finished, 2 x 2, from the original",
      "41  names and checksums",
      "{sizes[2]}  in all",
    ]
  })
}

test "an archive's bad input or name is named, and nothing is saved" with scenarios {
  with_archive(() => {
    write_file("done/a\u{7f}b", finished_file)
    for command in ["archive original finished", "add original kept"] {
      expect run_command("{command} done/notes -o out")
        == stopped(1, "done/notes: it isn't a binary PPM (P6) picture")
      expect run_command("{command} done/finished -o out")
        == stopped(1, "finished: two versions have this name")
      expect run_command("{command} done/a\u{7f}b -o out")
        == stopped(1, `done/a\x7fb: its name has a control character or isn't UTF-8`)
      expect run_command("{command} lost -o out") == stopped(2, "lost: no such file or folder")
    }

    expect run_command("archive notes finished -o out")
      == stopped(1, "notes: it isn't a binary PPM (P6) picture")
    expect run_command("extract original kept ./finished -o out")
      == stopped(1, "./finished: kept has no version of this name")
    expect run_command("archive original -o out").exit_code == 2
    expect run_command("add original kept -o out").exit_code == 2
    expect read_file_bytes("out") is none
  })
}

test "every command refuses a wrong original, a damaged archive and any other file" with scenarios {
  with_archive(() => {
    write_file("cut", (read_file_bytes("kept") else [])[..50])
    for (command, rest) in [
      ("add", "original -o out"),
      ("extract", "finished -o out"),
      ("verify", ""),
      ("restore", "-o done"),
    ] {
      expect run_command("{command} finished kept {rest}")
        == stopped(1, "finished: wrong checksum: this isn't the original of kept")
      expect run_command("{command} original cut {rest}")
        == stopped(1, "cut: the archive is damaged")
      expect run_command("{command} original diff {rest}")
        == stopped(1, "diff: it isn't an archive")
    }

    expect run_command("list cut") == stopped(1, "cut: the archive is damaged")
    expect run_command("list diff") == stopped(1, "diff: it isn't an archive")
    expect read_file_bytes("out") is none and read_file("done/finished") == original_file
  })
}

test "an archive's output can't replace any input" with scenarios {
  with_archive(() => {
    for (command, inputs) in [
      ("archive original finished notes", "original finished notes"),
      ("add original kept finished notes", "original kept finished notes"),
      ("extract original kept finished", "original kept"),
    ] {
      for name in inputs.words() {
        expect run_command("{command} -o ./{name}")
          == stopped(2, "./{name}: it's one of the inputs")
      }
    }

    // A NAME isn't an input.
    expect run_command("extract original kept finished -o finished") == CommandResult {}
  })
}

test "archive and add refuse to replace a file that has anything in it" with scenarios {
  with_archive(() => {
    write_file("byte", "x")
    before = all_files()
    for (command, name) in [
      ("archive original done/finished -o kept", "kept"),          // in place of `add`
      ("archive original -o finished done/finished", "finished"),  // with the output left out
      ("add original kept original -o notes", "notes"),
      ("add original kept original -o done/../byte", "done/../byte"),
    ] {
      expect run_command(command) == stopped(2, "{name}: it already exists")
      expect all_files() == before
    }
  })
}

test "archive and add fill an empty file" with scenarios {
  command = each("archive original original finished", "add original kept original")
  with_archive(() => {
    expect run_command("{command} -o empty") == CommandResult {}
    expect run_command("verify original empty").stdout == "finished: ok\noriginal: ok\n"
    expect run_command("{command} -o done") == stopped(3, "done: it's a folder")
  })
}

test "whatever fails, an archive's output is the old file or the whole new one" with scenarios {
  command = each(
    "archive original original -o later",
    "add original kept original -o empty",
    "extract original kept finished -o notes",
  )
  with_archive(() => check_all_or_nothing(command))
}

test "extracting while an archive is made finds what was there, or all of it" with scenarios {
  name = each("kept", "empty", "later")
  with_archive(
    () => check_concurrent(
      "archive original done/finished -o {name}",
      "extract original {name} finished -o out",
    )
  )
}

fn picture_for(name: Str) -> Text { "P6 # {name}\n1 1 255\nabc" }

// Archives a different picture under each name, as `kept`. The folder `lab` has one other file.
fn with_versions(names: [Str], scene: fn()) {
  with_sitting(() => {
    for at, name in names { write_file("done/{at}/{name}", picture_for(name)) }
    paths = List.filled_by(names.size, at => "'done/{at}/{names[at]}'").join(" ")
    expect run_command("archive original {paths} -o kept") == CommandResult {}
    write_file("lab/logo", "school")
    scene()
  })
}

fn has_versions(folder: Str, names: [Str]) -> Bool {
  names.all(name => read_file("{folder}/{name}") == picture_for(name))
}

fn all_files() -> Map<Text, List<u8>> { main_host().edit_disk(disk => copy disk.files) }

test "restore saves every version, replaces a stale copy and leaves the rest" with scenarios {
  names: List<Str> = ["b", "B", "Zoë 2", "-o", ".hidden", "a\\b"]
  folder = each("lab", "lab/", ".", "./lab/../lab/.")
  place = if folder == "." { "." } else { "lab" }
  with_versions(names, () => {
    write_file("{place}/b", "stale")
    before = all_files()
    expect run_command("restore original kept -o {folder}") == CommandResult {}
    expect has_versions(place, names)
    expect all_files().size == before.size + names.size - 1
    expect before.all((path, bytes) => bytes == "stale".bytes or all_files().get(path) == bytes)
  })
}

test "restore needs a folder that exists" with scenarios {
  with_versions(["a"], () => {
    before = all_files()
    expect run_command("restore original kept -o nowhere")
      == stopped(3, "nowhere: no such file or folder")
    expect run_command("restore original kept -o notes") == stopped(3, "notes: it isn't a folder")
    expect run_command("restore original kept").exit_code == 2
    expect run_command("restore finished kept -o nowhere").exit_code == 1
    expect all_files() == before
  })
}

test "restore goes in byte order, and stops at a file that can't be written" with scenarios {
  is_denied = each(false, true)
  with_versions(["c", "b", "a", "Z"], () => {
    if is_denied {
      main_host().edit_disk(disk => disk.denied.push("lab/b"))
    } else {
      write_file("lab/b/inner", "hello")
    }

    expect run_command("restore original kept -o lab/")
      == stopped(3, if is_denied { "lab/b: access is denied" } else { "lab/b: it's a folder" })
    expect has_versions("lab", ["Z", "a"]) and read_file("lab/c") is none
  })
}

test "restore saves nothing if a version is named like an input in its folder" with scenarios {
  name = each("original", "kept")
  with_versions(["a", name], () => {
    before = all_files()
    expect run_command("restore original kept -o .")
      == stopped(2, "./{name}: it's one of the inputs")
    expect run_command("restore ./original ./kept -o lab/..")
      == stopped(2, "lab/../{name}: it's one of the inputs")
    expect all_files() == before

    expect run_command("restore original kept -o lab") == CommandResult {}
    expect has_versions("lab", ["a", name])
  })
}

test "restore stops at a name that the disk takes for an earlier one" with scenarios {
  (first, second) = each(("A", "a"), ("e\u{308}", "ë"))
  with_versions([first, "b", second], () => {
    main_host().edit_disk(disk => { disk.ignores_case = true })
    for _ in 0..2 {
      expect run_command("restore original kept -o lab")
        == stopped(3, "lab/{second}: this disk takes its name for another version's")
      expect has_versions("lab", [first])
    }
  })
}

// A save removes the temporary file that a killed one left, which it knows by its name.
test "restore fails if a later save takes a version away" with scenarios {
  temporary = ".a.ppm.a2a62fb56bb947e1.saving~"
  with_versions([temporary, "a.ppm"], () => {
    expect run_command("restore original kept -o lab")
      == stopped(3, "lab/{temporary}: no such file or folder")
  })
}

// Its own checksum is good. Its first version is sound, and its second has this name and base.
fn write_forgery(name: Str, base: Size?) {
  packed = read_file_bytes("diff") else panic("the sitting has a difference")
  entries: List<Entry> = [
    Entry { name: "+", base: none, difference: packed },
    Entry { name, base, difference: packed },
  ]
  original_checksum = container.checksum(original_file)
  write_file("forged", Catalog { original_checksum, entries }.to_file())
}

test "restore saves nothing if only the last version is damaged" with scenarios {
  with_versions(["a"], () => {
    write_forgery("last", 0)
    before = all_files()
    expect run_command("restore original forged -o lab")
      == stopped(1, "forged: the archive is damaged")
    expect all_files() == before
  })
}

test "a forged name can't lead out of the folder" with scenarios {
  with_versions(["a"], () => {
    for (name, expected) in [
      ("../notes", stopped(1, "forged: the archive is damaged")),
      ("..", stopped(3, "..: a file can't have this name")),
      (".", stopped(3, ".: a file can't have this name")),
    ] {
      write_forgery(name, none)
      expect run_command("restore original forged -o lab") == expected
    }

    expect read_file("notes") == "hello" and read_file("lab/+") == finished_file
  })
}

test "whatever fails, a restored file is the old one or the whole new one" with scenarios {
  with_versions(["logo"], () => check_all_or_nothing("restore original kept -o lab"))
}

test "two restores can share a folder" with scenarios {
  command = "restore original kept -o lab"
  with_versions(["a", "logo"], () => check_concurrent(command, command))
}

// The rest are the owner's own examples, with their whole reports.
const example_rows: List<Text> = [
  "ptgUzEjfebzJ6sZWdoHIxrXl0gqn87b1PZqZrmktsO3U9224xf2MvQyGplpErf87038J1ta6sKT4t2",
  "WGmABMsBCkotq0ZcfcDOrHIPESvjRmeA6mOOCrlwBVLuOJm5ug1dTorWLN3phv7lsDbcwSf599sVR9",
  "ubusu9jXPA383NR0esNm5CsiqyM9kvKaxcDkxYZxsKgCnB6nhdddVkMRjMcIFLpuch1HsXAPmEmpCA",
  "FcoACpP4B1nFmccqqpHnXoA3qjud57uKhKz95PP3YTVcFyfBn73K587kvsQEZ5Pu0AHnPZRZrv7z9F",
  "e2r9OQmcz5NiX9rQ2d3kSODKEVz7ynZan7kaN4qhzZXYy4oJd48mkQMv05JXYE6HCbfcSMhFJ3qMXi",
  "cxfX4H5at1w0ef9IDynYtyoWF29zgeh6NZ4xGBA2TXCeO48mOt71EBhZJkx3klTjuF3vqI5aTkaPth",
  "IhFYTMEHeHpA2swoXl3OaRdN6uI66DY6Kt73GYCNNCzjqXMxQviBfMjRZNls58xmKYwRN4fezP75lv",
  "Pxult4bMbH8W1fZwZ09gklLFQK8eW79hlPER4VoNY1Qt27Sz4Mp5FTotxoVuIOHC5ZzGz0usCALaql",
  "5IDSJN0xz8yNbjGeD9O6wMYt6fWqEoO7E5MXej7peti8dkzYLRNJT9IqbHpkWgnc8ufhrd4PsN4OSl",
  "UjPA8i4TUfJxSaU4JjGAjn2tEGeykk34qGzIRt3zvkydBbr4Rbt9Yjfkh2M0aooJaE6TIl40CUT36R",
  "7Syv2l1HLmgEN56wt7P15AMVc0OnqL2ZQLtY5EO1vZ1f5p5u4gQScMuHE9w7flTcFHI0MTpcmRevYM",
  "6iSthG400G1ae2oNrN9b4UcaESjnxp4VVw0t2yOMzclAFeWG3GtJSsYnTTBulnbE4B7rvW6A8O71Au",
  "WNnqrGfbzqMsR6PiNWuf7YkNfSn77qQn4PFWhPvaDKnkfpH1ghZus3KLQj6VeQ2l5TVbWXZlRnqcLu",
  "OvVXM2xkkWnd9d8kR87dR5qT6QQ1Fg2mZizEMIFIuxBVz1cW6cljwospxK3m8NRwyxITh8omwlInbb",
  "hms0SUu8IF8c8tZUZzkiyNDwwaCSiCbVY7UTAnhvsMJd5fEkRHdl1NpMvMbUQbyBoZLiNcilMsoBVu",
  "IOxkUw7R1IQ9K7wqMv9IcIjxK32mFE1he4OMmkjJTiM1dI0w38fT8dY1MjIlqNdsE43rnPEWsHSW9d",
  "4is6AcawHM262xemBRfZBY6csm2R9m0lmT6V7ffa4a9sHHHBefHOvQkOmGSJdSdeiB9i5g9WHuGvQr",
  "iLLhLPNeM9akcXrIPBXtLw9WjHxIDpNCkEPLIbLJK9mq9LRKUM9SC8vktku9t2uTnIENsrx3Qkug3o",
  "Z5vO1mlCgtcHac38a4PRJlo6px9PzypOC8UBsGfvYcgldAazkBRVcJoxvGw4RiawxgWyKnFw7KBJUf",
  "zkfCyHnWbfsgiiDCVwW54AuzQt4Yz56UgZ6v4yG1eTFBTx4oK2Nk7BshvIcH4XO0RRpNlXEo4Hw7BC",
  "AI2QhF38a1SBWwE4VVrmjvxjqIT8K6QEXMYiF7yVEwNG0W8Y5cVZQBqLNSl4PIl2bD9R3Ktica0oXv",
  "ju0u1CKorYdQecChUVOpoEZIeINklma2mGYmo9aGEuwqKzKiTW66vQOShNqqgd3v5Td4XyenTpdFUy",
  "xe82WOT3f2jU50CTUBG0y6SgkjckODI37HE2Cx8KBp2OqrKarzSKv4SsY7TZhkGXm779kSXyQIiPlN",
  "ZmJ4eIVeZtbfGDRgPHarq0mXWmhZqLzrH6ragzxMZkVFM4Uv8TVm2F9pk8WkvUc7nmUID8HuiNk0xL",
]

const cropped_report = """
  The finished picture is 20 x 20, cropped at (4, 3).

        bytes
            0  4 tiles predicted from the original (4 exactly)
            0  0 tiles predicted from neighboring pixels (0 exactly)
           64  tone tables and color mix
           58  header, checksums and padding
          122  in all, 10.17% of the raw pixels

  +--+
  |  |
  +--+
  bits per pixel       under 1/4   under 1   under 4   4 or more
  from the original    (blank)     .         +         #
  from the neighbors   -           ~         o         @

  """

const bordered_report = """
  The finished picture is 30 x 28, which doesn't fit inside the original.

        bytes
            0  0 tiles predicted from the original (0 exactly)
        1,897  4 tiles predicted from neighboring pixels (0 exactly)
           64  tone tables and color mix
           49  header, checksums and padding
        2,010  in all, 79.76% of the raw pixels

  +--+
  |@@|
  +--+
  bits per pixel       under 1/4   under 1   under 4   4 or more
  from the original    (blank)     .         +         #
  from the neighbors   -           ~         o         @

  """

fn with_pictures(finished: Str, scene: fn()) {
  original = "P6 26 24 255\n" + example_rows.join("")
  scenarios.run(main, autostart: false, files: [("o.ppm", original), ("f.ppm", finished)], scene)
}

fn expect_round_trip(finished: Str, report: Str) {
  with_pictures(finished, () => {
    expect run_command("pack o.ppm f.ppm -o f.rpd") == CommandResult { stdout: report }
    expect run_command("unpack o.ppm f.rpd -o back.ppm") == CommandResult {}
    expect read_file("back.ppm") == finished

    refused = run_command("unpack f.ppm f.rpd -o never.ppm")
    expect refused.exit_code == 1 and refused.stdout == "" and refused.stderr.contains("checksum")
  })
}

test "a crop with a comment in its header" with scenarios {
  pixels = example_rows[3..23].map(row => row[12..72]).join("")
  expect_round_trip("P6\n# sRGB\n20 20\n255\n{pixels}", cropped_report)
}

test "a picture with a border is stored by itself" with scenarios {
  edge = "~".repeat(180)
  pixels = example_rows.map(row => "~~~~~~{row}~~~~~~").join("")
  expect_round_trip("P6 30 28 255\n{edge}{pixels}{edge}", bordered_report)
}

test "16-bit samples are refused" with scenarios {
  with_pictures("P6 1 1 65535\naabbcc", () => {
    refused = run_command("pack o.ppm f.ppm -o f.rpd")
    expect refused.exit_code == 1 and refused.stdout == "" and refused.stderr.contains("16-bit")
    expect read_file("f.rpd") is none
  })
}

const reorder_rows: List<Text> = [
  "gNSWPH8prVqsUeQCtDR3zzX6hqo35uwZqxZOOHjkJQQrkaPehMvbfrn2yzL7C5Mg3PR4hLLOOxl3gV3FGRmr",
  "CNnFZsGqgh0frrhbkVAhRHLfBERkIyDtFDBAM0gqEzpC3N8FeKjFTrKCb0Tz8BbwTKx8EqwtHmcOJEZqgygc",
  "mtbaLGsH7Zwqhc9jXmaoq3GqlpnMR6vsUW5xcJ6MV8YWkGP1mxFyp9yIJX6uF68NcpP7BEXvfqZgimdS7jnq",
  "FCiI5ydYgqTxIBAiCofjZUljbQ6oP3Q0w7MQ0JTcKADr9Eu7e3xdRP7PI0g63eB1h3d1P7keaYRtciy4Lja4",
  "CDY3FTHbsfrpsRLPGaJYpUa7w5h2hzyCswU7vbqis9KZXTt9nHL15Cb5PeCvKyYMBqRW9AmYby3TEpy0HhWo",
  "0pmq23epYfD3QJdbmRZRMPsXBDo5VeOeTTlTxDSmygMxEnWRwvFI1tdlNODi520rE5tIdjdHbRtFxOsxQ9Vl",
  "iZbnGXei4Lo53t2zLE0MZwlwp23JOwv0HBhact35rktmZYmhG2Vo7ysMChyXhCXMWZeT0I07pdLInIIWLymI",
  "fix3OE1hfXV8f3JLoo58giEJEuyGePQ44xh5Gv2rkDETXgOwcICuaWdIympIgwGSY77k6rBdlW9eBOvE0mJ4",
  "84S48BjW8JIWSAtTpZsnkS9PhqpGOdnjnzqhooamVRQXtc5rJpov9iodZr0laJ20AOGr8FCXpVdF4jDnTUPq",
  "977mGL6Pt7hFOzbEIuBusIu1IeZPavepk9mCqCF7TyWyazKp2TesfGMKnXQVHE88Z848ATZDvxy3KETVqyrx",
  "lbiUshF0U71P8FQdoE7bdiAP7W2lMm3Slycnsi71cuueG9n73bgUfJXaWoJAj4dvvKMZANA1NbOIEb52db9g",
  "TBmNMaZOigtubcIUm1DXQulps9r089EAm4FRVYnGlYNForEkcfRyvFllYLHBuP758sBXIvadwcIGYpbJb6dv",
  "eHWYkWvMFyVyKivzmhiZI5yz2mth35TwOeMtOG5rQJs9Cpc7V4MOChy4hyyvh8vfsPVot30n1guFTD6WdrJs",
  "Js8J6ivJ907StqREfgCE9WratP86yr3uTRjjfrMN4H3k7mWFM38mTRZIzryAu0gg7JGEuhoAk5zCb7KUZU3Q",
  "7Wq2ZWwMTtEBV9zr9qD0ZzlsUXnDAUyQJKCrl75c4EsigGoc8Xb9UkK81723hL7j0hJpFSnKkS3ncE3ui9bK",
  "ZSACKhkgFokVMmuEWvki5xqFq6GXoB2sWpqwHHQGecmCz2KseMbTJbQ06QZDFPE28UomexA5H7QaiuTzsL8s",
  "ZBX3cadycdCpcJjdKrDjqhjQrJguYp7s06ekMA2XzIXDasH4VKBQgKJZ4seUbkYNvTUMdCg0VA0eIjLj5XAe",
  "L91KQec85QoxJpo7iOe54poTnKlvsL8EnKlddTygz0684rUDhZzFCub6wWpH10cU0iwubAnHzbG8Xricdnpg",
  "g8WGomXuhqOCouNOVnSRL66WCfDEP0heU8vhagJaa2SbdEyLlET6M2aZzUky5XoqQkC1BwI9qZP6MhZE05gV",
  "0HuIdK2mBH6IwGuy7LnI3YJvD3asVKd83XHgKxyRJgfkZIStfGSF0ZPfbpQQuXlDx35FYnDd3yHWjLTi3QRk",
  "sMEWiApRek9UUQF7RYSVEzqmFWIjyFowLyPOoLihW4nUZ0XUJyWLYDl1hk8ietVKN8o4RWxPUWAt7cULSnkD",
  "XX73i67BoQHNZjRSyx5FkX0r1PhmyigqwKzfkNDI1DQZtSh1hc05qjJvmaStf7ECCEGJnaRW9MnMe6rjvV39",
  "c3ceIuDSnYRtzH9Yn3HligW9I4qVrGmQZotlqnzrrzoGRrdwtZqZ6qTK5g5OGNrlK1XN9UrUjFXWWUoMCmlc",
  "Dv5qzwh3sGGcJkGhT656YKxD2qRMJgSVQZbwnajvZVW7v12PfyVAJE6sXwFwsCnDxm1C1dPOQ1cuRCC9O14S",
  "CKW9ZEaNm4sweBUQsTdSPAzrEX1UnH7qSecH603HV7B83a4tCIZxAmdF2ox8VsqzkImP6fv70KJw91ng5c9R",
  "tvoZGYMCkJnW0f5GhcEnIholY6bbkFjeJa47OGj20OiK8Xda8n0R4QmGzmRcKVUecepQRViQ1ZqZTait6esh",
]

// What the master has in place of the original, from (8, 8).
const retouching: List<Text> = [
  "1UxyE4jbrDDQx5RJ38ZVuNCbXzHfBH",
  "8nqLSvw1OQWc4tZzG2LtRGWU7Lb9bZ",
  "9aPXgctFiGuEjYU0jkD0dizkquIPqV",
  "nww38yKkbVdxu4XqUmSmFzCEdVQxOr",
  "xIjOqLZHflMxXTVcxSREnEr7O7hsGe",
  "RDc7cWZ9YE9dhQ1SK2Jpl3xvmzbySz",
  "gJfMYe0fgcCQjLvODs7vDGTxmWk3D5",
  "slp5jC0yZwhPRCdeTeZNgQHqSuWoTd",
]

test "a reorder, into a folder with a stale copy and a logo" with scenarios {
  var rows = reorder_rows[1..25].map(row => copy row[3..81])
  for at, patch in retouching {
    rows[8 + at] = "{rows[8 + at][..24]}{patch}{rows[8 + at][54..]}"
  }

  head = "P6\n# head and shoulders\n20 20\n255\n" + rows[2..22].map(row => row[9..69]).join("")
  logo = "P6 1 2 255\nschool"
  scenarios.run(main, autostart: false, () => {
    write_file("o.ppm", "P6 28 26 255\n" + reorder_rows.join(""))
    write_file("done/master.ppm", "P6 26 24 255\n" + rows.join(""))
    write_file("done/head.ppm", head)
    write_file("done/Wallet 2.ppm", "P6 22 24 255\n" + rows.map(row => row[6..72]).join(""))
    write_file("lab/head.ppm", "P6 2 1 255\nstale!")
    write_file("lab/logo.ppm", logo)
    versions = "done/master.ppm done/head.ppm 'done/Wallet 2.ppm'"
    expect run_command("archive o.ppm {versions} -o sitting.rpa") == CommandResult {}

    expect run_command("restore done/master.ppm sitting.rpa -o lab")
      == stopped(1, "done/master.ppm: wrong checksum: this isn't the original of sitting.rpa")
    expect run_command("restore o.ppm sitting.rpa -o nowhere")
      == stopped(3, "nowhere: no such file or folder")
    unfinished = run_command("restore o.ppm sitting.rpa")
    expect unfinished.exit_code == 2 and unfinished.stdout == ""
    expect run_command("restore o.ppm sitting.rpa -o lab/") == CommandResult {}

    restored = "lab/master.ppm lab/head.ppm 'lab/Wallet 2.ppm' lab/logo.ppm"
    expect run_command("archive o.ppm {restored} -o lab.rpa") == CommandResult {}
    for (name, file) in [("head.ppm", head[..]), ("logo.ppm", logo)] {
      expect run_command("extract o.ppm lab.rpa {name} -o back") == CommandResult {}
      expect read_file("back") == file
    }
  })
}

test "everyday edits are archived, and three slips destroy nothing" with scenarios {
  set_time_limit(120s)
  original = "P6 28 26 255\n" + reorder_rows.join("")
  close = cut(original, Order { x: 4, y: 3, width: 20, height: 20 })
  toned = duotone(close, [0.0, 0.0, 128.0], [255.0, 215.0, 0.0])
  scenarios.run(main, autostart: false, () => {
    write_file("o.ppm", original)
    write_file("done/face.ppm", shaded(original, :light_box))
    write_file("done/corners.ppm", shaded(with_curve(original, :gamma), :dark_corners))
    write_file("done/duotone.ppm", toned)
    write_file("new.ppm", cut(original, Order { x: 5, y: 2, width: 20, height: 22 }))
    write_file("orders.txt", "two wallets\n")
    write_file("empty.rpa", "")
    versions = "done/face.ppm done/corners.ppm done/duotone.ppm"
    expect run_command("archive o.ppm {versions} -o old.rpa") == CommandResult {}

    before = all_files()
    for (command, name) in [
      ("archive o.ppm new.ppm -o old.rpa", "old.rpa"),
      ("archive o.ppm -o new.ppm done/face.ppm", "new.ppm"),
      ("add o.ppm old.rpa new.ppm -o orders.txt", "orders.txt"),
    ] {
      expect run_command(command) == stopped(2, "{name}: it already exists")
    }

    expect all_files() == before
    expect run_command("add o.ppm old.rpa new.ppm -o empty.rpa") == CommandResult {}
    expect run_command("verify o.ppm empty.rpa").stdout
      == "corners.ppm: ok\nduotone.ppm: ok\nface.ppm: ok\nnew.ppm: ok\n"
    expect run_command("extract o.ppm empty.rpa duotone.ppm -o back") == CommandResult {}
    expect read_file_bytes("back") == toned
    expect run_command("extract o.ppm empty.rpa face.ppm -o done/face.ppm") == CommandResult {}
  })
}
