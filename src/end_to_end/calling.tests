// What `--for` offers a caller.
import server/scenarios { CommandResult, run_command }
import ./harness { make_link, output, with_shelf, write_labels }
import ./sample_shelves { with_districts, with_merged_provinces, with_scattered_province }

test "a caller gets their district's guidance, and what's general" with scenarios {
  with_districts(() => {
    expect output("browse 'Đất đai' --for 'Ba Đình'") == """
      Đất đai, for Ba Đình: 3 documents

      Documents
        Hà Nội/Đất đai/a.txt  (general)
        Đất đai/d.txt  (general)
        Đất đai/Ba Đình/b.txt

      Narrow by quận
        Ba Đình    1
        (no quận)  2

      Narrow by tỉnh
        Hà Nội     2
        (no tỉnh)  1

      """
  })
}

test "a caller from a merged province gets the new one's guidance too" with scenarios {
  with_merged_provinces(() => {
    expect output("find --for 'Bình Dương'") == """
      s/Binh Duong/c.txt
      s/Bình Dương/a.txt
      s/Hồ Chí Minh/f.txt
      s/Hồ Chí Minh/Bình Dương/e.txt
      s/Toàn quốc/g.txt

      """
  })
}

test "a district's caller gets a two-province folder, though both are in the country"
    with scenarios {
  paths: List<Str> = [
    "Ba Đình/a.txt",
    "Ba Đình/Cầu Giấy/b.txt",
    "Cầu Giấy/c.txt",
    "Huế/d.txt",
    "Hà Nội/e.txt",
    "Hà Nội/Huế/f.txt",
    "Hà Nội/Sóc Sơn/g.txt",
    "Hà Nội - Huế/h.txt",
    "Hà Tây/i.txt",
    "Toàn quốc/j.txt",
  ]

  with_shelf(paths, () => {
    write_labels([
      `{"name": "Ba Đình", "kind": "quận", "within": ["Hà Nội"]}`,
      `{"name": "Cầu Giấy", "kind": "quận", "within": ["Hà Nội"]}`,
      `{"name": "Huế", "kind": "tỉnh", "within": ["Toàn quốc"]}`,
      `{"name": "Hà Nội", "kind": "tỉnh", "within": ["Toàn quốc"]}`,
      `{"name": "Hà Nội - Huế", "within": ["Huế", "Hà Nội"], "ignored": true}`,
      `{"name": "Hà Tây", "kind": "tỉnh", "within": ["Hà Nội"]}`,
      `{"name": "Kim Mã", "kind": "phường", "within": ["Ba Đình"]}`,
      `{"name": "Sóc Sơn", "kind": "huyện", "within": ["Hà Nội"]}`,
      `{"name": "Toàn quốc", "ignored": true}`,
    ])

    expect output("find --for 'Ba Đình'") == """
      s/Ba Đình/a.txt
      s/Ba Đình/Cầu Giấy/b.txt
      s/Hà Nội/e.txt
      s/Hà Nội/Huế/f.txt
      s/Hà Nội - Huế/h.txt
      s/Toàn quốc/j.txt

      """

    expect output("browse 'Cầu Giấy' --for 'Kim Mã' --by tỉnh") == """
      Cầu Giấy, for Kim Mã: 1 document

      Hà Nội (1)
        Ba Đình/Cầu Giấy/b.txt  (general)  ! quận: Ba Đình + Cầu Giấy

      """
  })
}

test "a document has to pass every --for, and is marked if it's general for any" with scenarios {
  with_shelf(["Huế/2024/a", "Huế/2023/b", "Huế/Vinh/c", "Vinh/2024/d"], () => {
    make_link("c", "s/Huế/Vinh/e")
    _ = output("label tỉnh Huế Vinh")
    _ = output("label năm 2023 2024")
    expect output("browse --for huế --for 2024 --by năm") == """
      The whole shelf, for Huế + 2024: 3 documents

      2024 (1)
        Huế/2024/a
      (no năm) (2)
        Huế/Vinh/c  (general)  ! tỉnh: Huế + Vinh
        Huế/Vinh/e  (link)  (general)  ! tỉnh: Huế + Vinh

      """
  })
}

test "a caller's name needs a kind, but no folder" with scenarios {
  with_shelf(["Huế/a", "b"], () => {
    refusal = "shelf: --for needs a name with a kind, and"
    verb = each("find", "browse")
    expect run_command("s {verb} --for {each("Huế", "Hue")}")
      == CommandResult { exit_code: 1, stderr: "{refusal} Huế has none\n" }
    expect run_command("s {verb} --for Huê") == CommandResult {
      exit_code: 1,
      stderr: "{refusal} Huê has none: no folder is named Huê. Did you mean Huế?\n",
    }

    _ = output("label tỉnh Huế Vinh")
    expect output("browse --for Vinh")
      == "The whole shelf, for Vinh: 1 document\n\nDocuments\n  b  (general)\n"
  })
}

test "what applies to a caller can be nested by several kinds" with scenarios {
  with_scattered_province(() => {
    expect output("browse --for Huế --for 2024 --by 'chủ đề' --by tỉnh") == """
      The whole shelf, for Huế + 2024: 4 documents

      Đất đai (1)
        Huế (1)
          2024/Huế/Đất đai/b.txt
      Lao động (2)
        Hà Nội (1)
          Hà Nội/Huế/Lao động/d.txt  (general)  ! tỉnh: Hà Nội + Huế
        Huế (1)
          Hà Nội/Huế/Lao động/d.txt  (general)  ! tỉnh: Hà Nội + Huế
        (no tỉnh) (1)
          Lao động/e.txt  (general)
      (no chủ đề) (1)
        (no tỉnh) (1)
          Huệ/f.txt  (general)

      """
  })
}
