// Labelled shelves that the tests of several topics use.
import ./harness { output, with_shelf, write_labels }

// One volunteer starts with the province, one with the year and one with the topic.
const hotline: List<Str> = [
  "Hà Nội/Đất đai/sổ đỏ",
  "Hà Nội/Lao động/sa thải",
  "Huế/Đất đai/thu hồi",
  "2023/Hà Nội/Hôn nhân/ly hôn",
  "2024/Hue\u{302}\u{301}/Đất đai/bồi thường",
  "Đất đai/Hà Nội/2024/tranh chấp",
  "Đất đai/Cần Thơ/2023/giá đất",
]

pub fn with_hotline(more: [Str], scene: fn()) {
  with_shelf(hotline + more, () => {
    for example in ["tỉnh 'Hà Nội'", "'chủ đề' 'Đất đai'", "năm 2023"] {
      _ = output("label {example}")
    }

    scene()
  })
}

pub fn with_districts(scene: fn()) {
  paths: List<Str> = [
    "Hà Nội/Đất đai/a.txt",
    "Đất đai/Ba Đình/b.txt",
    "Hà Nội/Cầu Giấy/Đất đai/c.txt",
    "Đất đai/d.txt",
    "Huế/Đất đai/e.txt",
    "Huế/Ba Đình/f.txt",
  ]

  with_shelf(paths, () => {
    _ = output("label quận 'Ba Đình' 'Cầu Giấy'")
    _ = output("label tỉnh Huế 'Hà Nội'")
    _ = output("label 'chủ đề' 'Đất đai'")
    _ = output("within 'Hà Nội' 'Ba Đình' 'Cầu Giấy'")
    scene()
  })
}

pub fn with_merged_provinces(scene: fn()) {
  paths: List<Str> = [
    "Bình Dương/a.txt",
    "Vũng Tàu/b.txt",
    "Binh Duong/c.txt",
    "Hà Nội - Huế/d.txt",
    "Hồ Chí Minh/Bình Dương/e.txt",
    "Hồ Chí Minh/f.txt",
    "Toàn quốc/g.txt",
  ]

  entries: List<Text> = [
    `{"name": "Binh Duong", "joined_to": "Bình Dương", "within": ["Hồ Chí Minh"]}`,
    `{"name": "Bình Dương", "kind": "tỉnh"}`,
    `{"name": "Huế", "kind": "tỉnh"}`,
    `{"name": "Hà Nội", "kind": "tỉnh"}`,
    `{"name": "Hà Nội - Huế", "ignored": true, "within": ["Huế", "Hà Nội"]}`,
    `{"name": "Hồ Chí Minh", "kind": "tỉnh"}`,
    `{"name": "Toàn quốc", "ignored": true}`,
    `{"name": "Vũng Tàu", "kind": "tỉnh", "within": ["Hồ Chí Minh"]}`,
  ]

  with_shelf(paths, () => {
    write_labels(entries)
    scene()
  })
}

pub fn with_regions(scene: fn()) {
  paths: List<Str> = [
    "Hà Nội/Đất đai/a.txt",
    "Đất đai/Ba Đình/b.txt",
    "Cần Thơ/Đất đai/c.txt",
    "Lao động/Sài Gòn/d.txt",
    "Hồ Chí Minh/Đất đai/e.txt",
    "Đất đai/f.txt",
  ]

  entries: List<Text> = [
    `{"name": "Ba Đình", "kind": "quận", "within": ["Hà Nội"]}`,
    `{"name": "Cần Thơ", "kind": "tỉnh"}`,
    `{"name": "Hà Nội", "kind": "tỉnh", "within": ["Miền Bắc"]}`,
    `{"name": "Hồ Chí Minh", "kind": "tỉnh"}`,
    `{"name": "Lao động", "kind": "chủ đề"}`,
    `{"name": "Sài Gòn", "joined_to": "Hồ Chí Minh"}`,
    `{"name": "Tây Hồ", "kind": "quận", "within": ["Hà Nội"]}`,
    `{"name": "Đất đai", "kind": "chủ đề"}`,
  ]

  with_shelf(paths, () => {
    write_labels(entries)
    scene()
  })
}

// Huế is filed in three orders, once inside Hà Nội, and its look-alike Huệ is ignored.
pub fn with_scattered_province(scene: fn()) {
  paths: List<Str> = [
    "Hà Nội/Đất đai/a.txt",
    "2024/Huế/Đất đai/b.txt",
    "Đất đai/Huế/2023/c.txt",
    "Hà Nội/Huế/Lao động/d.txt",
    "Lao động/e.txt",
    "Huệ/f.txt",
    "Đất đai/Huế/.nháp.txt",
  ]

  with_shelf(paths, () => {
    write_labels([
      `{"name": "Hà Nội", "kind": "tỉnh"}`,
      `{"name": "Huế", "kind": "tỉnh"}`,
      `{"name": "Đất đai", "kind": "chủ đề"}`,
      `{"name": "Lao động", "kind": "chủ đề"}`,
      `{"name": "2023", "kind": "năm"}`,
      `{"name": "2024", "kind": "năm"}`,
      `{"name": "Huệ", "ignored": true}`,
    ])

    scene()
  })
}
