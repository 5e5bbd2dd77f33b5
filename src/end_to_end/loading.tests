// Labels files that are old, edited by hand, damaged or links.
import server/scenarios { CommandResult, read_file, run_command, write_file }
import ./harness {
  labels_path, left_out, make_link, output, saved_labels, with_shelf, write_labels,
}

test "each label in an older file is its name's own" with scenarios {
  with_shelf(["Hà Nội/a", "Ha Noi/b"], () => {
    write_labels([
      `{"name":"Ha Noi","kind":"tỉnh","ignored":false,"joined_to":"Hà Nội"}`,
      `{"name":"Hà Nội","kind":"tỉnh","ignored":false}`,
    ])

    expect output("split 'Ha Noi' 'Hà Nội'", left_out("Ha Noi", ["Hà Nội"]))
      == "Ha Noi: labelled tỉnh\nHà Nội: labelled tỉnh\n"
  })
}

test "inference can't override the label of a name that's joined by hand" with scenarios {
  with_shelf(["Hue/a", "2023/b"], () => {
    write_labels([`{"name": "Hue", "kind": "tỉnh", "joined_to": "Huế"}`, `{"name": "Huế"}`])

    _ = output("label năm 2023")
    expect output("survey").ends_with("tỉnh\n  Huế  1  staff label; includes Hue\n")
  })
}

test "hand-edited joins that would override a label stop every command" with scenarios {
  with_shelf(["Huế/a"], () => {
    write_labels([
      `{"name": "Huế", "kind": "tỉnh", "joined_to": "Huệ"}`,
      `{"name": "Huệ", "ignored": true, "joined_to": "Huế"}`,
    ])

    cycle = saved_labels()
    expect run_command(each("s survey", "s label năm 2023")) == CommandResult {
      exit_code: 2,
      stderr: "shelf: .shelf-labels.json is damaged: "
        + "joining Huế to Huệ would override a staff label\n",
    }

    expect saved_labels() == cycle
  })
}

test "the labels file accepts the same names and kinds as the commands do" with scenarios {
  text = each("", " ", "\u{a0}", "/", "a/", "a", " a ", "\u{200b}")
  pairs: List<(Text, Text)> = [
    ("ignore '?'", `{"name": "?", "ignored": true}`),
    ("label '?' Huế", `{"name": "Huế", "kind": "?"}`),
    ("join '?' Huế", `{"name": "Huế", "joined_to": "?"}`),
    ("within '?' Huế", `{"name": "Huế", "within": ["?"]}`),
  ]

  (command, entry) = each(pairs)
  with_shelf(["Huế/a"], () => {
    typed = run_command("s {command.replace("?", text)}")
    write_labels([entry.replace("?", text)])
    expect run_command("s survey").exit_code == typed.exit_code
  })
}

test "a damaged labels file is reported and left as it is" with scenarios {
  with_shelf([".shelf-labels.json"], () => {
    ran = run_command(each("s find", "s label tỉnh Huế"))
    expect ran.exit_code == 2 and ran.stderr.contains(".shelf-labels.json is damaged")
    expect saved_labels() == "advice"
  })
}

test "a labels file with a loop is damaged" with scenarios {
  entries = each(
    `{"name": "a", "within": ["A"]}`,
    `{"name": "a", "within": ["x", "b"]}, {"name": "b", "within": ["a"]}`,
    `{"name": "a", "within": ["b"]}, {"name": "b", "joined_to": "a"}`,
  )

  with_shelf(["a/x"], () => {
    write_labels([entries])
    contents = saved_labels()
    ran = run_command(each("s find", "s detach a"))
    expect ran.exit_code == 2 and ran.stdout == ""
    expect ran.stderr.contains("is damaged") and ran.stderr.contains("within itself")
    expect saved_labels() == contents
  })
}

test "a labels file that links to an advice file isn't followed" with scenarios {
  with_shelf([], () => {
    write_file("s/Huế/list.json", `{"names": []}`)
    make_link("Huế/list.json", labels_path)
    expect run_command(each("s survey", "s label tỉnh Huế")) == CommandResult {
      exit_code: 2,
      stderr: "shelf: .shelf-labels.json is damaged: it's a link to another file on the shelf\n",
    }

    expect read_file("s/Huế/list.json") == `{"names": []}`
  })
}

test "a labels file that links to nothing isn't taken to be empty" with scenarios {
  with_shelf(["Huế/a"], () => {
    make_link("gone", labels_path)
    expect run_command(each("s survey", "s label tỉnh Huế")) == CommandResult {
      exit_code: 2,
      stderr: "shelf: .shelf-labels.json is damaged: it isn't a file, or a link to one\n",
    }

    expect read_file("s/gone") is none
  })
}

test "a labels file in which an ignored name has a kind is damaged" with scenarios {
  with_shelf(["Huế/a.txt"], () => {
    write_labels([`{"name": "Huế", "kind": "tỉnh", "ignored": true}`])
    ran = run_command("s survey")
    expect ran.exit_code == 2 and ran.stdout == "" and ran.stderr.contains("damaged")
  })
}
