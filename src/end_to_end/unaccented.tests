// Names and kinds that are typed without accents, and the warnings of look-alikes.
import server/scenarios { CommandResult, run_command }
import ./harness { left_out, output, saved_labels, with_shelf, write_labels }
import ./sample_shelves { with_regions }
import ./staff_model { Staff }

test "a search needs no accents, even for a joined name or an outer one" with scenarios {
  with_regions(() => {
    expect output("find 'dat dai' 'HA NOI'") == "s/Hà Nội/Đất đai/a.txt\ns/Đất đai/Ba Đình/b.txt\n"
    expect output("browse 'sai gon'") == output("browse 'Sài Gòn'")
    expect output("scattered ' mien bac '") == """
      Miền Bắc: 2 documents in 2 branches
        Hà Nội/           1  tỉnh
        Đất đai/Ba Đình/  1  chủ đề > quận

      """
  })
}

test "a caller's name needs no accents, even if it has no folder" with scenarios {
  with_regions(() => {
    expect output("find --for 'sai gon'") == output("find --for 'Sài Gòn'")
    expect output("browse 'Đất đai' --for 'tay ho'") == """
      Đất đai, for Tây Hồ: 2 documents

      Documents
        Hà Nội/Đất đai/a.txt  (general)
        Đất đai/f.txt  (general)

      Narrow by tỉnh
        Hà Nội     1
        (no tỉnh)  1

      """

    expect run_command("s find 'tay ho'")
      == CommandResult { exit_code: 1, stderr: "shelf: no folder is named tay ho\n" }
  })
}

test "a kind needs no accents, and counts once however it's typed" with scenarios {
  with_regions(() => {
    expect output("browse 'sai gon' --by 'chu de' {each("", "--by 'chủ đề'", "--by ' CHU DE'")}")
      == """
        Hồ Chí Minh: 2 documents

        Đất đai (1)
          Hồ Chí Minh/Đất đai/e.txt
        Lao động (1)
          Lao động/Sài Gòn/d.txt

        """

    expect run_command("s browse --by {each("'chu đe'", "chude")}").exit_code == 1
  })
}

test "every search answers as it does in full, and saves nothing" with scenarios {
  with_regions(() => {
    saved = saved_labels()
    search = each("find", "browse", "browse --by quan", "scattered", "find --for", "browse --for")
    for (bare, full) in [
      ("dat dai", "Đất đai"),
      ("BA DINH", "Ba Đình"),
      ("sai gon", "Sài Gòn"),
      ("mien bac", "Miền Bắc"),
    ] {
      expect run_command("s {search} '{bare}'") == run_command("s {search} '{full}'")
    }

    expect saved_labels() == saved
  })
}

test "a name with only some of its accents, or other spaces, finds nothing" with scenarios {
  with_regions(() => {
    (typed, full) =
      each(("Hà Noi", "Hà Nội"), ("hanoi", "Hà Nội"), ("ha  noi", "Hà Nội"), ("đat đai", "Đất đai"))
    expect run_command("s find '{typed}'") == CommandResult {
      exit_code: 1,
      stderr: "shelf: no folder is named {typed}. Did you mean {full}?\n",
    }
  })
}

test "a name without accents that could be two labels gets a suggestion" with scenarios {
  with_shelf(["Huế/a", "Huệ/b"], () => {
    hint = "no folder is named Hue. Did you mean Huế or Huệ?\n"
    expect run_command("s browse Hue") == CommandResult { exit_code: 1, stderr: "shelf: {hint}" }
    _ = output("label tỉnh Hue")
    expect output("survey").ends_with("Staff labels that match nothing\n  {hint}")
  })
}

test "a choice between labels names each one, and a join settles it" with scenarios {
  with_shelf(["Hòa/a", "Hoà/b", "Vinh/c"], () => {
    _ = output("join Vinh Hoà")
    expect run_command("s find hoa") == CommandResult {
      exit_code: 1,
      stderr: "shelf: no folder is named hoa. Did you mean Hoà or Hòa?\n",
    }

    _ = output("split Hoà")
    _ = output("join Hòa Hoà")
    expect output("find hoa") == "s/Hoà/b\ns/Hòa/a\n"
  })
}

test "only the names that could be typed in full there are in the running" with scenarios {
  with_shelf(["Huế/a", "b"], () => {
    _ = output("ignore Huế Hue", left_out("Hue", ["Huế"]))
    _ = output("label tỉnh Huệ")
    expect output("browse hue --for hue", left_out("hue", ["Huế"]))
      .starts_with("Huế, for Huệ: 1 document\n")
  })
}

test "a name is saved as it's typed, and doesn't hide an accented one" with scenarios {
  with_regions(() => {
    expect output("ignore 'Lao dong'", left_out("Lao dong", ["Lao động"])) == "Lao dong: ignored\n"
    expect output("browse {each("'Lao động'", "'lao dong'")} --by 'chủ đề'")
      == "Lao động: 1 document\n\nLao động (1)\n  Lao động/Sài Gòn/d.txt\n"
  })
}

test "a folder with no accents is still found apart from an accented one" with scenarios {
  with_shelf(["Vinh/a", "Vĩnh/b"], () => {
    expect output("find vinh", left_out("vinh", ["Vĩnh"])) == "s/Vinh/a\n"
    _ = output("join Vĩnh Vinh")
    expect output("find vinh") == "s/Vinh/a\ns/Vĩnh/b\n"
  })
}

test "a caller isn't taken to be from another province with the same letters" with scenarios {
  with_shelf(["Vinh/a", "Vĩnh/b", "Huế/c", "d"], () => {
    refusal = "shelf: --for needs a name with a kind, and"
    _ = output("label tỉnh Vĩnh Huế Huệ Hue", left_out("Hue", ["Huế", "Huệ"]))
    _ = output("ignore Vinh", left_out("Vinh", ["Vĩnh"]))
    expect run_command("s find --for vinh")
      == CommandResult { exit_code: 1, stderr: "{refusal} vinh has none\n" }
    expect output("find --for hue", left_out("hue", ["Huế", "Huệ"])) == "s/d\ns/Vinh/a\n"

    _ = output("unlabel Hue", left_out("Hue", ["Huế", "Huệ"]))
    expect run_command("s find --for hue") == CommandResult {
      exit_code: 1,
      stderr: "{refusal} hue has none: no folder is named hue. Did you mean Huế or Huệ?\n",
    }
  })
}

test "kinds with the same letters stay apart" with scenarios {
  with_shelf(["a/x", "b/y", "c/z"], () => {
    _ = output("label tỉnh a")
    _ = output("label tính b")
    expect run_command("s browse --by tinh") == CommandResult {
      exit_code: 1,
      stderr: "shelf: no kind is named tinh. The kinds are tính, tỉnh\n",
    }

    warnings = left_out("tinh", ["tính", "tỉnh"])
    expect output("label tinh c", warnings) == "c: labelled tinh\n"
    expect output("browse c --by tinh", warnings) == "c: 1 document\n\nc (1)\n  c/z\n"
  })
}

test "a stray folder or a slip without accents doesn't hide guidance in silence" with scenarios {
  paths: List<Str> = [
    "Hà Nội/Đất đai/a.txt",
    "Ha Noi/Đất đai/b.txt",
    "Đất đai/Ba Đình/c.txt",
    "Huế/Đất đai/d.txt",
  ]

  with_shelf(paths, () => {
    write_labels([
      `{"name": "Ba Đình", "kind": "quận", "within": ["Hà Nội"]}`,
      `{"name": "Ha Noi", "kind": "tỉnh"}`,
      `{"name": "Huế", "kind": "tỉnh"}`,
      `{"name": "Hà Nội", "kind": "tỉnh"}`,
      `{"name": "Đất đai", "kind": "chủ đề"}`,
    ])

    expect run_command("s find 'ha noi'") == CommandResult {
      stdout: "s/Ha Noi/Đất đai/b.txt\n",
      stderr: left_out("ha noi", ["Hà Nội"]),
    }

    expect run_command("s detach 'Ba Dinh'")
      == CommandResult { stdout: "Ba Dinh: detached\n", stderr: left_out("Ba Dinh", ["Ba Đình"]) }
    expect run_command("s label tinh Hue") == CommandResult {
      stdout: "Hue: labelled tinh\n",
      stderr: left_out("tinh", ["tỉnh"]) + left_out("Hue", ["Huế"]),
    }

    expect run_command("s browse Huế --by tinh") == CommandResult {
      stdout: "Huế: 1 document\n\n(no tinh) (1)\n  Huế/Đất đai/d.txt\n",
      stderr: left_out("tinh", ["tỉnh"]),
    }
  })
}

test "a caller's name that was labelled without accents warns of the accented one" with scenarios {
  with_shelf(["Hà Nội/Đất đai/a.txt", "Huế/Đất đai/d.txt", "Đất đai/g.txt"], () => {
    write_labels([
      `{"name": "Ha Noi", "kind": "tỉnh"}`,
      `{"name": "Huế", "kind": "tỉnh"}`,
      `{"name": "Hà Nội", "kind": "tỉnh"}`,
      `{"name": "Đất đai", "kind": "chủ đề"}`,
    ])

    expect run_command("s find --for 'ha noi'")
      == CommandResult { stdout: "s/Đất đai/g.txt\n", stderr: left_out("ha noi", ["Hà Nội"]) }
  })
}

test "a kind without accents names every other with its letters, in a save or a search"
    with scenarios {
  with_shelf(["a/x"], () => {
    others: List<Text> = ["tính", "tỉnh"].filter(_ => each(false, true)).map(kind => copy kind)
    for kind in others + ["tin", "tỉnh thành"] { _ = output("label '{kind}' '{kind} 1'") }
    _ = output("label tinh a", left_out("tinh", others))
    _ = output("browse --by tinh --by tinh", left_out("tinh", others))
    for kind in others { _ = output("browse --by {kind}") }
  })
}
