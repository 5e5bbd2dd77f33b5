import unicode

// Every Vietnamese vowel, bare and with each of the five tones, and the two forms of d.
const letters = "aàáảãạăằắẳẵặâầấẩẫậeèéẻẽẹêềếểễệiìíỉĩịoòóỏõọôồốổỗộơờớởỡợuùúủũụưừứửữựyỳýỷỹỵdđ"

test "a letter is the same name in each of its spellings, and differs from every other letter" {
  for a in letters.chars {
    for b in letters.chars {
      for spelling in ["{b}", unicode.nfd("{b}"), unicode.upper(unicode.nfd("{b}"))] {
        expect (id("H{a}") == id("H{spelling}")) == (a == b)
      }
    }
  }
}

test "half-composed letters and marks in either order are the same name" {
  for spelling in [
    "N\u{f4}\u{323}i",
    "N\u{1ecd}\u{302}i",
    "No\u{302}\u{323}i",
    "No\u{323}\u{302}i",
  ] {
    expect id(spelling) == id("N\u{1ed9}i")
  }
}

test "any text is the same name composed and decomposed" (text: Text) {
  expect id(unicode.nfc(text)) == id(text) and id(unicode.nfd(text)) == id(text)
}

expect id(" HÀ NỘI ") == id("Hà Nội")
expect id("Hòa Bình") != id("Hoà Bình")
expect id("Ha Noi") != id("Hà Nội")

test "each letter is typed without accents as its plain one" {
  plain = "a".repeat(18)
    + "e".repeat(12)
    + "i".repeat(6)
    + "o".repeat(18)
    + "u".repeat(12)
    + "y".repeat(6)
    + "dd"
  for at, letter in letters.char_list() {
    for spelling in ["{letter}", unicode.upper(unicode.nfd("{letter}"))] {
      expect id("H{spelling}").unaccented() == id("h{Char(plain[at])}")
    }
  }
}

test "a name without its accents has none left to drop" (text: Text) {
  expect id(text).unaccented().unaccented() == id(text).unaccented()
}

test "the quick check on a name's letters changes no answer" (text: Text, other: Text) {
  for name in [id(text), id("Đ{text}ế {other}1")] {
    expect name.is_typed_as(name.unaccented())
    expect name.is_typed_as(id(other)) == (name.unaccented() == id(other))
  }
}

expect id("Bà Rịa –\u{a0}Vũng  Tàu’").unaccented() == id("ba ria –\u{a0}vung  tau’")
expect id("Ðà Nẵng").unaccented() == id("Ða Nang")
