// What the survey says of each name, and which paths are flagged.
import server/scenarios
import ./harness { left_out, output, with_shelf, write_labels }
import ./sample_shelves { with_hotline }
import ./staff_model { Staff }

test "a survey sorts the names from one example of each kind" with scenarios {
  with_hotline([], () => {
    expect output("survey") == """
      7 documents in 16 folders

      chủ đề
        Đất đai   5  staff label
        Hôn nhân  1  inferred: sits in the same position as Đất đai
        Lao động  1  inferred: sits beside Đất đai

      năm
        2023  2  staff label
        2024  2  inferred: sits in the same position as 2023

      tỉnh
        Cần Thơ  1  inferred: sits beside Hà Nội
        Hà Nội   4  staff label
        Huế      2  inferred: sits in the same position as Hà Nội

      """
  })
}

test "a label is shown as most folders spell it, or as the name that staff kept" with scenarios {
  with_shelf(["a/HUẾ/x", "b/Huế/x", "c/Huế/x", "d/Ha Noi/x"], () => {
    _ = output("label tỉnh huế")
    _ = output("join 'Hà Nội' 'Ha Noi'")
    expect output("survey").contains("tỉnh\n  Huế  3  staff label\n")
    expect output("survey").contains("  Hà Nội  1  includes Ha Noi\n")
  })
}

test "a path with two provinces is flagged and listed under both" with scenarios {
  with_hotline(["Hà Nội/Huế/Đất đai/ranh giới"], () => {
    expect output("survey").ends_with("""
      Flagged, and listed under each name
        Hà Nội/Huế/          0  ! tỉnh: Hà Nội + Huế
        Hà Nội/Huế/Đất đai/  1  ! tỉnh: Hà Nội + Huế

      """)

    for chosen in ["'Hà Nội'", "Huế", "Huế 'Hà Nội'"] {
      expect output("find {chosen}").contains("s/Hà Nội/Huế/Đất đai/ranh giới\n")
    }
  })
}

test "a second province is flagged even if staff only labelled the first" with scenarios {
  with_shelf(["Hà Nội/Đất đai/a", "Huế/Thuế/b", "Vinh/Thuế/c", "Hà Nội/Huế/d"], () => {
    _ = output("label tỉnh 'Hà Nội'")
    expect output("browse --by tỉnh") == """
      The whole shelf: 4 documents

      Hà Nội (2)
        Hà Nội/Huế/d  ! tỉnh: Hà Nội + Huế
        Hà Nội/Đất đai/a
      Huế (2)
        Huế/Thuế/b
        Hà Nội/Huế/d  ! tỉnh: Hà Nội + Huế
      Vinh (1)
        Vinh/Thuế/c

      """
  })
}

test "one province spelled twice isn't flagged, and nor are two ignored names" with scenarios {
  with_shelf(["Huế/Hue\u{302}\u{301}/a", "Huế/Hue/b", "cũ/nháp/c"], () => {
    _ = output("ignore cũ nháp")
    _ = output("label tỉnh Huế Hue", left_out("Hue", ["Huế"]))
    expect output("survey").ends_with("each name\n  Huế/Hue/  1  ! tỉnh: Huế + Hue\n")
    _ = output("join Huế Hue")
    expect not output("survey").contains("Flagged")
    expect output("survey").contains("  Huế  2  staff label; includes Hue\n")
  })
}

test "names that are spelled alike are pointed out, but not merged" with scenarios {
  with_shelf(["Đà Nẵng/a", "da-nang/b", "Ðà Nẵng/c", "Huế/d"], () => {
    expect output("survey").ends_with("unless you join them\n  Ðà Nẵng, Đà Nẵng, da-nang\n")
    expect output("find 'Đà Nẵng'") == "s/Đà Nẵng/a\n"
    _ = output("join 'Đà Nẵng' da-nang 'Ðà Nẵng'")
    expect not output("survey").contains("Spelled alike")
  })
}

test "each label with no folder is listed, with the folders spelled like it" with scenarios {
  with_shelf(["Xã 1/a.txt", "Xa 2/b.txt", "Xa-2/c.txt"], () => {
    write_labels([
      `{"name": "Xa 2", "ignored": true}`,
      `{"name": "Xa-2", "ignored": true}`,
      `{"name": "Xã 1", "kind": "xã"}`,
      `{"name": "Xã 2", "kind": "xã"}`,
      `{"name": "Xã 3", "kind": "xã"}`,
    ])

    expect output("survey") == """
      3 documents in 3 folders

      xã
        Xã 1  1  staff label

      Ignored
        Xa 2  1
        Xa-2  1

      Spelled alike, and kept apart unless you join them
        Xa 2, Xa-2

      Staff labels that match nothing
        no folder is named Xã 2. Did you mean Xa 2 or Xa-2?
        no folder is named Xã 3

      """
  })
}
