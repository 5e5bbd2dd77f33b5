// The commands `label`, `ignore`, `unlabel`, `join` and `split`.
import server/scenarios { CommandResult, run_command }
import ./harness { left_out, output, saved_labels, with_shelf, write_labels }
import ./sample_shelves { with_hotline, with_scattered_province }
import ./staff_model { Staff }

test "staff's word replaces a guess until they take it back" with scenarios {
  with_hotline([], () => {
    before = output("survey")
    _ = output("label khác 'Cần Thơ'")
    expect output("survey").contains("khác\n  Cần Thơ  1  staff label\n")
    _ = output("ignore 'Cần Thơ'")
    expect output("survey").contains("Ignored\n  Cần Thơ  1\n")
    _ = output("unlabel 'Cần Thơ'")
    expect output("survey") == before
  })
}

test "staff can correct the guess for a folder whose name is a space" with scenarios {
  with_shelf(["Huế/a", " /b"], () => {
    _ = output("label tỉnh Huế")
    _ = output("ignore ' '")
    expect output("browse --by tỉnh").ends_with("(no tỉnh) (1)\n   /b\n")
  })
}

test "staff can label any folder that the survey lists" with scenarios {
  pieces: List<Str> = [" ", "\t", "\u{a0}", "\u{200b}", "\u{301}", "-", "\\", "\"", "Ế"]
  name = "{each(pieces)}{each(pieces + [""])}"
  with_shelf(["Huế/a", "{name}/b"], () => {
    _ = output("label tỉnh Huế")
    _ = output("label năm -- '{name}'")
    expect output("browse --by năm").ends_with("/b\n(no năm) (1)\n  Huế/a\n")
  })
}

test "a name that no folder could have is refused" with scenarios {
  with_shelf(["a"], () => {
    expect run_command(each("s label tỉnh a/b", "s label ' ' a", "s label tỉnh")).exit_code == 2
    expect saved_labels() is none
  })
}

test "names with different accents are one label only while staff join them" with scenarios {
  with_shelf(["Hòa/a", "Hoà/b", "Hoa/c"], () => {
    expect output("label tỉnh Hòa") == "Hòa: labelled tỉnh\n"
    expect output("find Hòa") == "s/Hòa/a\n"
    expect output("join Hòa Hoà") == "Hòa: labelled tỉnh\nHoà: labelled tỉnh, listed under Hòa\n"
    expect output("find {each("Hòa", "Hoà")}") == "s/Hoà/b\ns/Hòa/a\n"
    expect output("split Hoà") == "Hoà: unlabelled\n"
    expect output("find Hòa") == "s/Hòa/a\n"
  })
}

test "a join that would override a staff label saves nothing" with scenarios {
  with_shelf(["Huế/a"], () => {
    _ = output("label tỉnh Huế")
    _ = output("ignore Huệ")
    before = saved_labels()
    expect run_command("s join Huế Hue Huệ") == CommandResult {
      exit_code: 2,
      stderr: "shelf: can't join Huế and Huệ: one is labelled tỉnh and the other is ignored. "
        + "Unlabel one first\n",
    }

    expect saved_labels() == before
    expect output("unlabel Huệ") == "Huệ: unlabelled\n"
    expect output("join Huế Huệ").contains("listed under Huế")
  })
}

test "splitting a mistaken join puts the survey back as it was" with scenarios {
  with_shelf(["Hà Nội/Đất đai/a", "Hà Nội/Thuế/b", "Huế/Đất đai/c", "Huế/Thuế/d"], () => {
    write_labels([`{"name": "Huế", "kind": "tỉnh"}`, `{"name": "Đất đai", "kind": "chủ đề"}`])

    expect output("join Thuế Huế") == "Thuế: labelled tỉnh\nHuế: labelled tỉnh, listed under Thuế\n"
    expect output("split Huế") == "Huế: labelled tỉnh\n"
    expect output("survey") == """
      4 documents in 6 folders

      chủ đề
        Đất đai  2  staff label
        Thuế     2  inferred: sits beside Đất đai

      tỉnh
        Hà Nội  2  inferred: sits beside Huế
        Huế     2  staff label

      """
  })
}

test "a borrowed label lasts until the last name with its own is split off" with scenarios {
  with_shelf(["Huế/a", "Huê/b"], () => {
    write_labels([
      `{"name": "Hue", "kind": "tỉnh", "joined_to": "Huế"}`,
      `{"name": "Huê", "kind": "tỉnh", "joined_to": "Huế"}`,
    ])

    expect output("split Hue", left_out("Hue", ["Huê (listed under Huế)", "Huế"]))
      == "Hue: labelled tỉnh\n"
    expect output("survey") == """
      2 documents in 2 folders

      tỉnh
        Huế  2  staff label; includes Huê

      Staff labels that match nothing
        no folder is named Hue. Did you mean Huế?

      """

    expect output("split Huê Huế") == "Huê: labelled tỉnh\nHuế: unlabelled\n"
  })
}

test "ignoring a joined name only lends that to the name that it's under" with scenarios {
  with_shelf(["Cũ/a", "Cu/b"], () => {
    write_labels([`{"name": "Cu", "joined_to": "Cũ"}`, `{"name": "Cũ"}`])

    expect output("ignore Cu") == "Cu: ignored, listed under Cũ\n"
    expect output("split Cu Cũ") == "Cu: ignored\nCũ: unlabelled\n"
  })
}

test "the survey shows a joined name's own label while another one counts" with scenarios {
  with_shelf(["Huế/a"], () => {
    write_labels([
      `{"name": "Hue", "kind": "tỉnh", "joined_to": "Huế"}`,
      `{"name": "Huế", "ignored": true}`,
    ])

    expect output("survey").ends_with("  Huế  1  includes Hue (labelled tỉnh if it's split off)\n")
    expect output("split Hue", left_out("Hue", ["Huế"])) == "Hue: labelled tỉnh\n"
  })
}

test "an ignored name can still be searched for, but isn't a caller or a province" with scenarios {
  with_scattered_province(() => {
    (command, exit_code, message) = each(
      ("find hue", 1, "Did you mean Huế or Huệ?"),
      ("find --for Huệ", 1, "needs a name with a kind"),
      ("join Huế Huệ", 2, "Unlabel one first"),
    )

    ran = run_command("s {command}")
    expect ran.exit_code == exit_code and ran.stdout == "" and ran.stderr.contains(message)
    expect output("find Huệ") == "s/Huệ/f.txt\n"
  })
}

test "unlabelling a joined name unlabels the one that it's under, and keeps the join"
    with scenarios {
  with_shelf(["Hà Nội/a.txt", "Ha Noi/b.txt"], () => {
    write_labels([
      `{"name": "Ha Noi", "joined_to": "Hà Nội"}`,
      `{"name": "Hà Nội", "kind": "tỉnh"}`,
    ])
    expect output("unlabel 'Ha Noi'") == "Ha Noi: unlabelled, listed under Hà Nội\n"
  })
}
