// These tests run the real main on a simulated machine, whose shelf is the folder s.
import unicode
import server/scenarios { CommandResult, run_command, write_file }

fn with_shelf(paths: [Str], scene: fn()) {
  scenarios.run(main, autostart: false, () => {
    for path in paths { write_file("s/{path}", "advice") }
    scene()
  })
}

// Runs a command that has to succeed without a warning, and returns what it printed.
fn output(command: Str) -> Text {
  ran = run_command("s {command}")
  expect (ran.exit_code, ran.stderr) == (0, "")
  ran.stdout
}

test "names narrow in any order, however the folders are nested" with scenarios {
  with_shelf(["Huế/Thuế/a", "Thuế/2023/Huế/b", "Huế/Đất đai/c", "Thuế/d", "e"], () => {
    expect output("find Huế Thuế") == "s/Huế/Thuế/a\ns/Thuế/2023/Huế/b\n"
    expect output("find Thuế Huế") == output("find Huế Thuế")
    expect output("find").lines().size == 5
  })
}

test "either spelling finds both folders, and each path keeps its own bytes" with scenarios {
  decomposed = unicode.nfd("Huế")
  with_shelf(["Huế/a", "{decomposed}/b", "Huệ/c", "Hue/d"], () => {
    expect output("find {each("Huế", decomposed[..])}") == "s/{decomposed}/b\ns/Huế/a\n"
  })
}

test "hidden files and folders are left out" with scenarios {
  with_shelf(["Huế/a", "Huế/.DS_Store", ".git/Huế/b"], () => {
    expect output("find") == "s/Huế/a\n"
  })
}

test "a name can't forge a line, and --null keeps it exact" with scenarios {
  with_shelf(["a\nb"], () => {
    expect output("find") == "s/a\u{fffd}b\n"
    expect output("find -0") == "s/a\nb\0"
  })
}

test "a shelf that's missing is an error" with scenarios {
  with_shelf([], () => {
    expect run_command("s find")
      == CommandResult { exit_code: 2, stderr: "shelf: \"s\": no such file or folder\n" }
  })
}

test "a folder that can't be read makes the answer incomplete" with scenarios {
  with_shelf(["Huế/a", "locked/b"], () => {
    scenarios.main_host().edit_disk(disk => disk.denied = ["s/locked"])
    expect run_command("s find") == CommandResult {
      exit_code: 3,
      stdout: "s/Huế/a\n",
      stderr: "shelf: the answer is incomplete: \"locked\": access is denied\n",
    }
  })
}
