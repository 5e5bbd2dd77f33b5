// Searches of a shelf that can't all be read.
import file_details
import server/scenarios { CommandResult, run_command, write_file }
import ./harness { labels_path, output, with_shelf }
import ./sample_shelves { with_hotline }

const locked_warning = "shelf: the answer is incomplete: \"2023/locked\": access is denied\n"

fn lock_a_folder() {
  write_file("s/2023/locked/Đất đai/Vinh/a", "advice")
  scenarios.main_host().edit_disk(disk => disk.denied = ["s/2023/locked"])
}

test "a shelf that's missing is an error" with scenarios {
  with_shelf([], () => {
    expect run_command("s find")
      == CommandResult { exit_code: 2, stderr: "shelf: \"s\": no such file or folder\n" }
  })
}

test "a shelf or a labels file that can't be read isn't taken to be empty" with scenarios {
  with_hotline([], () => {
    denied: Text = each("s", "{labels_path}")
    scenarios.main_host().edit_disk(disk => disk.denied = [denied])
    ran = run_command(each("s survey", "s find", "s ignore Huế"))
    expect ran.exit_code == 2 and ran.stdout == "" and ran.stderr.contains("access is denied")
  })
}

test "a folder that can't be read makes the answer incomplete" with scenarios {
  with_shelf(["Huế/a", "locked/b"], () => {
    scenarios.main_host().edit_disk(disk => disk.denied = ["s/locked"])
    expect run_command("s find") == CommandResult {
      exit_code: 3,
      stdout: "s/Huế/a\n",
      stderr: "shelf: the answer is incomplete: \"locked\": access is denied\n",
    }
  })
}

test "a folder that can be seen but not listed isn't passed off as empty" with scenarios {
  with_hotline(["2023/locked/a"], () => {
    scenarios.main_host().run_function(() => file_details.chmod("s/2023/locked", 0))
    expect run_command("s browse locked")
      == CommandResult { exit_code: 3, stdout: "locked: 0 documents\n", stderr: locked_warning }
  })
}

test "a name that's only in the part that can't be read exits with 3, and not 1" with scenarios {
  with_hotline([], () => {
    lock_a_folder()
    expect run_command("s {each("find", "browse", "scattered")} Vinh")
      == CommandResult { exit_code: 3, stderr: "shelf: no folder is named Vinh\n{locked_warning}" }
  })
}

const queries_to_try: List<Str> = [
  "survey",
  "find -0 Huế",
  "browse",
  "browse 'Đất đai' --by năm --by tỉnh",
  "browse --for Huế",
  "scattered",
  "scattered 'Đất đai'",
]

test "every query answers from the part that can be read, and says so" with scenarios {
  with_hotline([], () => {
    query = each(queries_to_try)
    stdout = output(query)
    lock_a_folder()
    expect run_command("s {query}")
      == CommandResult { exit_code: 3, stdout, stderr: locked_warning }
  })
}

test "whichever disk call fails, a query gives the whole answer or says that it hasn't"
    with scenarios {
  with_shelf([], () => {
    // The shelf's own name may start with a dot, which mustn't hide a failure to list it.
    top = each("s", ".s")
    for path in ["Huế/Thuế/a", "Hue/b", "Thuế/Huế/c"] { write_file("{top}/{path}", "advice") }
    expect run_command("{top} join Huế Hue").exit_code == 0
    query = "{top} {each("survey", "find Huế")}"
    whole = run_command(query)
    expect whole.exit_code == 0

    var calls_before = 0
    loop {
      scenarios.main_host().edit_disk(disk => disk.failing_calls = [calls_before])
      ran = run_command(query)
      if not scenarios.main_host().edit_disk(disk => disk.failing_calls.is_empty()) { break }
      match ran.exit_code {
        2 => expect ran.stdout == "" and ran.stderr != ""
        3 => expect ran.stderr.contains("the answer is incomplete")
        else => expect ran == whole
      }

      calls_before += 1
    }

    expect calls_before > 10
  })
}
