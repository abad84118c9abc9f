// These tests run the real main on a simulated machine.
import server/scenarios {
  CommandResult, check_all_or_nothing, check_concurrent, read_file, read_file_bytes, run_command,
}

const original_file = "P6 3 2 255\nabcdefghijklmnopqr"
const finished_file = "P6 # cropped\n2 2 255\ndefghimnoXYZ"

fn with_sitting(scene: fn()) {
  scenarios.run(
    main,
    autostart: false,
    files: [("original", original_file), ("finished", finished_file), ("notes", "hello")],
    () => {
      expect run_command("pack original finished -o diff").exit_code == 0
      scene()
    },
  )
}

fn stopped(exit_code: u8, message: Str) -> CommandResult {
  CommandResult { exit_code, stderr: "retouch: {message}\n" }
}

test "unpack gives back the file that was packed" with scenarios {
  with_sitting(() => {
    expect run_command("unpack original diff -o back") == CommandResult {}
    expect read_file("back") == finished_file
  })
}

test "pack and map both say where the bytes went" with scenarios {
  with_sitting(() => {
    report = run_command("pack original finished -o diff").stdout
    size = (read_file_bytes("diff") else []).size
    expect report.starts_with("The finished picture is 2 x 2, cropped at (0, 0).")
    expect report.contains(" {size}  in all")
    expect run_command("map original diff") == CommandResult { stdout: report }
    expect run_command("map original diff -o picture") == CommandResult { stdout: report }
    expect (read_file_bytes("picture") else []).starts_with("P6\n2 2\n255\n")
  })
}

test "a bad input is named, and nothing is saved" with scenarios {
  with_sitting(() => {
    expect run_command("unpack finished diff -o out")
      == stopped(1, "finished: wrong checksum: this isn't the original of diff")
    expect run_command("map finished diff -o out").exit_code == 1
    expect run_command("unpack original notes -o out")
      == stopped(1, "notes: it isn't a difference file")
    expect run_command("pack notes finished -o out")
      == stopped(1, "notes: it isn't a binary PPM (P6) picture")
    expect run_command("pack original diff -o out")
      == stopped(1, "diff: it isn't a binary PPM (P6) picture")
    expect run_command("pack original lost -o out") == stopped(2, "lost: no such file or folder")
    expect run_command("pack original finished").exit_code == 2
    expect read_file("out") is none
  })
}

test "an output can't replace an input" with scenarios {
  with_sitting(() => {
    for name in ["original", "./finished"] {
      expect run_command("pack original finished -o {name}")
        == stopped(2, "{name}: it's one of the inputs")
    }

    for name in ["./original", "diff"] {
      expect run_command("map original diff -o {name}")
        == stopped(2, "{name}: it's one of the inputs")
      expect run_command("unpack original diff -o {name}")
        == stopped(2, "{name}: it's one of the inputs")
    }

    expect read_file("original") == original_file and read_file("finished") == finished_file
  })
}

test "an output that can't be saved is reported" with scenarios {
  with_sitting(() => {
    expect run_command("unpack original diff -o nowhere/back")
      == stopped(3, "nowhere/back: no such file or folder")
  })
}

test "whatever fails, an output is the old file or the whole new one" with scenarios {
  command = each("pack original original -o diff", "unpack original diff -o notes")
  with_sitting(() => check_all_or_nothing(command))
}

test "unpacking while the difference is replaced gives one picture or the other" with scenarios {
  with_sitting(
    () => check_concurrent("pack original original -o diff", "unpack original diff -o out")
  )
}
