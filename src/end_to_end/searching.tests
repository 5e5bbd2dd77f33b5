// What `find`, `browse` and `scattered` print.
import unicode
import server/scenarios { CommandResult, run_command }
import ./harness { output, with_shelf }
import ./sample_shelves { with_hotline, with_scattered_province }

test "names narrow in any order, however the folders are nested" with scenarios {
  with_shelf(["Huế/Thuế/a", "Thuế/2023/Huế/b", "Huế/Đất đai/c", "Thuế/d", "e"], () => {
    expect output("find Huế Thuế") == "s/Huế/Thuế/a\ns/Thuế/2023/Huế/b\n"
    expect output("find Thuế Huế") == output("find Huế Thuế")
    expect output("find").lines().size == 5
  })
}

test "either spelling finds both folders, and each path keeps its own bytes" with scenarios {
  decomposed = unicode.nfd("Huế")
  with_shelf(["Huế/a", "{decomposed}/b", "Huệ/c", "Hue/d"], () => {
    expect output("find {each("Huế", decomposed[..])}") == "s/{decomposed}/b\ns/Huế/a\n"
  })
}

test "hidden files and folders are left out" with scenarios {
  with_shelf(["Huế/a", "Huế/.DS_Store", ".git/Huế/b"], () => {
    expect output("find") == "s/Huế/a\n"
  })
}

test "a name can't forge a line, and --null keeps it exact" with scenarios {
  with_shelf(["a\nb"], () => {
    expect output("find") == "s/a\u{fffd}b\n"
    expect output("find -0") == "s/a\nb\0"
  })
}

test "a name that no folder has is an error, and not an empty answer" with scenarios {
  with_hotline([], () => {
    expect run_command("s find Huế Thuế")
      == CommandResult { exit_code: 1, stderr: "shelf: no folder is named Thuế\n" }
  })
}

test "browsing shows the documents, and what else they can be narrowed by" with scenarios {
  with_hotline(["2024/Cần Thơ/Huế/Lao động/lương"], () => {
    expect output("browse 'Hà Nội' 'Đất đai'") == """
      Hà Nội + Đất đai: 2 documents

      Documents
        Hà Nội/Đất đai/sổ đỏ
        Đất đai/Hà Nội/2024/tranh chấp

      Narrow by năm
        2024      1
        (no năm)  1

      """

    expect output("browse").starts_with("The whole shelf: 8 documents\n\nNarrow by chủ đề\n")
    expect output("browse 2023 2024") == "2023 + 2024: 0 documents\n"
  })
}

test "the shelf can be nested in any order, with a flagged path under both names" with scenarios {
  with_hotline(["2024/Cần Thơ/Huế/Lao động/lương"], () => {
    expect output("browse 'Lao động' --by NĂM --by tỉnh") == """
      Lao động: 2 documents

      2024 (1)
        Cần Thơ (1)
          2024/Cần Thơ/Huế/Lao động/lương  ! tỉnh: Cần Thơ + Huế
        Huế (1)
          2024/Cần Thơ/Huế/Lao động/lương  ! tỉnh: Cần Thơ + Huế
      (no năm) (1)
        Hà Nội (1)
          Hà Nội/Lao động/sa thải

      """

    expect run_command("s browse --by tình") == CommandResult {
      exit_code: 1,
      stderr: "shelf: no kind is named tình. The kinds are chủ đề, năm, tỉnh\n",
    }
  })
}

test "a subject's branches are shown with the order that each was filed in" with scenarios {
  with_hotline([], () => {
    expect output("scattered 'Đất đai'") == """
      Đất đai: 5 documents in 4 branches
        2024/Hue\u{302}\u{301}/Đất đai/  1  năm > tỉnh > chủ đề
        Huế/Đất đai/       1  tỉnh > chủ đề
        Hà Nội/Đất đai/    1  tỉnh > chủ đề
        Đất đai/           2  chủ đề

      """

    expect output("scattered 'Hà Nội' 'Đất đai'") == """
      Hà Nội + Đất đai: 2 documents in 2 branches
        Hà Nội/Đất đai/  1  tỉnh > chủ đề
        Đất đai/Hà Nội/  1  chủ đề > tỉnh

      """

    expect output("scattered 2023 2024") == "2023 + 2024: 0 documents in 0 branches\n"
  })
}

test "with no subject, the labels that have several branches are listed" with scenarios {
  with_hotline([], () => {
    expect output("scattered") == """
      chủ đề
        Đất đai  4 branches  5 documents

      năm
        2023  2 branches  2 documents
        2024  2 branches  2 documents

      tỉnh
        Hà Nội  3 branches  4 documents
        Huế     2 branches  2 documents

      """
  })
}

test "a province is found in each of its branches, and they're counted" with scenarios {
  with_scattered_province(() => {
    expect output("find -0 Huế")
      == "s/2024/Huế/Đất đai/b.txt\0s/Hà Nội/Huế/Lao động/d.txt\0s/Đất đai/Huế/2023/c.txt\0"
    expect output("scattered") == """
      chủ đề
        Đất đai   3 branches  3 documents
        Lao động  2 branches  2 documents

      tỉnh
        Huế  3 branches  3 documents

      """
  })
}
