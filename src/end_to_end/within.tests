// The commands `within` and `detach`, and what they do to the answers.
import server/scenarios { CommandResult, run_command }
import ./harness { left_out, output, saved_labels, survey_rows, with_shelf }
import ./sample_shelves { with_districts, with_hotline, with_merged_provinces }
import ./staff_model { Staff }

test "what a name lies within is saved in its entry until it's detached" with scenarios {
  with_shelf(["Huế/a"], () => {
    expect output("within 'Hà Nội' 'Ba Đình' 'Cầu Giấy'")
      == "Ba Đình: within Hà Nội\nCầu Giấy: within Hà Nội\n"
    expect output("within 'Nội thành' 'Ba Đình'") == "Ba Đình: within Nội thành\n"
    expect output("detach 'Cầu Giấy' 'Hà Nội'") == "Cầu Giấy: detached\nHà Nội: detached\n"
    entry = `{"name":"Ba Đình","ignored":false,"within":["Hà Nội","Nội thành"]}`
    expect saved_labels() == "\{\"names\": [\n  {entry}\n]}\n"
  })
}

test "a command that would put a label within itself saves nothing" with scenarios {
  with_shelf(["a/x"], () => {
    expect run_command("s within a b A")
      == CommandResult { exit_code: 2, stderr: "shelf: a would lie within itself\n" }
    expect saved_labels() is none

    for command in ["within a b", "within b c", "join c d", "label tỉnh a", "label quận c"] {
      _ = output(command)
    }

    saved = saved_labels()
    ran = run_command(
      "s {each("within c e a", "within d c", "join a b", "join e d b", "join a c", "join c e a")}"
    )

    expect ran.exit_code == 2 and ran.stdout == "" and ran.stderr.contains("within itself")
    expect saved_labels() == saved
  })
}

test "a province's documents and branches include those of its districts" with scenarios {
  with_districts(() => {
    expect output("find 'Hà Nội' 'Đất đai'") == """
      s/Hà Nội/Cầu Giấy/Đất đai/c.txt
      s/Hà Nội/Đất đai/a.txt
      s/Đất đai/Ba Đình/b.txt

      """

    expect output("browse").ends_with("tỉnh\n  Hà Nội     4\n  Huế        2\n  (no tỉnh)  1\n")
    expect output("scattered").ends_with("tỉnh\n  Hà Nội  3 branches  4 documents\n")
    expect output("scattered 'Hà Nội'") == """
      Hà Nội: 4 documents in 3 branches
        Huế/Ba Đình/      1  tỉnh > quận
        Hà Nội/           2  tỉnh
        Đất đai/Ba Đình/  1  chủ đề > quận

      """
  })
}

test "an outer name is on the shelf if something within it is, and gets no guess" with scenarios {
  with_shelf(["Huế/a", "Vinh/b"], () => {
    _ = output("label tỉnh Huế Hue", left_out("Hue", ["Huế"]))
    _ = output("join Huế Huê")
    _ = output("within Trung Huê Vinh Hue", left_out("Hue", ["Huê (listed under Huế)", "Huế"]))
    for command in ["within 'Đất liền' Huế Trung", "within Trung Huế", "within Nam 'Cà Mau'"] {
      _ = output(command)
    }

    expect output("find 'Đất liền'") == "s/Huế/a\ns/Vinh/b\n"
    expect run_command("s find Nam").exit_code == 1
    expect output("survey") == """
      2 documents in 2 folders

      tỉnh
        Huế   1  staff label; includes Huê; within Đất liền, Trung
        Vinh  1  inferred: sits beside Huế; within Trung

      Not placed
        Đất liền  2
        Trung     2  within Đất liền

      Staff labels that match nothing
        no folder is named Hue. Did you mean Huế?
        no folder is named Cà Mau
        no folder is named Nam

      """
  })
}

test "the survey flags a district that's filed under another province" with scenarios {
  with_districts(() => {
    expect output("survey") == """
      6 documents in 9 folders

      chủ đề
        Đất đai  5  staff label

      quận
        Ba Đình   2  staff label; within Hà Nội
        Cầu Giấy  1  staff label; within Hà Nội

      tỉnh
        Hà Nội  4  staff label
        Huế     2  staff label

      Flagged, and listed under each name
        Huế/Ba Đình/  1  ! tỉnh: Huế + Hà Nội

      """
  })
}

test "a merged province is listed under both of its names, and isn't flagged" with scenarios {
  with_merged_provinces(() => {
    ran = run_command("s join 'Hồ Chí Minh' 'Vũng Tàu'")
    expect ran.exit_code == 2 and ran.stdout == "" and ran.stderr.contains("within itself")
    expect output("browse --by tỉnh") == """
      The whole shelf: 7 documents

      Bình Dương (3)
        Binh Duong/c.txt
        Bình Dương/a.txt
        Hồ Chí Minh/Bình Dương/e.txt
      Hà Nội (1)
        Hà Nội - Huế/d.txt  ! tỉnh: Hà Nội + Huế
      Hồ Chí Minh (5)
        Binh Duong/c.txt
        Bình Dương/a.txt
        Hồ Chí Minh/f.txt
        Hồ Chí Minh/Bình Dương/e.txt
        Vũng Tàu/b.txt
      Huế (1)
        Hà Nội - Huế/d.txt  ! tỉnh: Hà Nội + Huế
      Vũng Tàu (1)
        Vũng Tàu/b.txt
      (no tỉnh) (1)
        Toàn quốc/g.txt

      """

    expect output("detach 'Bình Dương' 'Hà Nội - Huế'")
      == "Bình Dương: detached\nHà Nội - Huế: detached\n"
    expect output("survey")
      .ends_with("each name\n  Hồ Chí Minh/Bình Dương/  1  ! tỉnh: Hồ Chí Minh + Bình Dương\n")
  })
}

test "putting names within others changes no kind or guess" with scenarios {
  with_hotline([], () => {
    reasons = survey_rows().map(row => [row[0], row[1], row[3]])
    _ = output("within 'Hà Nội' 'Hôn nhân' 'Cần Thơ'")
    _ = output("within 2024 'Lao động'")
    expect survey_rows()
        .filter(row => not row[0].starts_with("Flagged"))
        .map(row => [row[0], row[1], copy row[3].cut(';').0])
      == reasons
  })
}
