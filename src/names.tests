import unicode

// Every Vietnamese vowel, bare and with each of the five tones, and the two forms of d.
const letters = "aàáảãạăằắẳẵặâầấẩẫậeèéẻẽẹêềếểễệiìíỉĩịoòóỏõọôồốổỗộơờớởỡợuùúủũụưừứửữựyỳýỷỹỵdđ"

test "a letter is the same name in each of its spellings, and differs from every other letter" {
  for a in letters.chars {
    for b in letters.chars {
      for spelling in ["{b}", unicode.nfd("{b}"), unicode.upper(unicode.nfd("{b}"))] {
        expect (id("H{a}") == id("H{spelling}")) == (a == b)
      }
    }
  }
}

test "half-composed letters and marks in either order are the same name" {
  for spelling in [
    "N\u{f4}\u{323}i",
    "N\u{1ecd}\u{302}i",
    "No\u{302}\u{323}i",
    "No\u{323}\u{302}i",
  ] {
    expect id(spelling) == id("N\u{1ed9}i")
  }
}

test "any text is the same name composed and decomposed" (text: Text) {
  expect id(unicode.nfc(text)) == id(text) and id(unicode.nfd(text)) == id(text)
}

expect id(" HÀ NỘI ") == id("Hà Nội")
expect id("Hòa Bình") != id("Hoà Bình")
expect id("Ha Noi") != id("Hà Nội")
