table Word   | spelling: Str {
  accented   | "Huế"
  decomposed | "Hue\u{302}\u{301}"
  bare       | "Hue"
  dotted     | "Huệ"
  quoted     | "\"a\"\n"
}

type Step =
  | label(Word, Word)
  | ignore(Word)
  | unlabel(Word)
  | join(Word, Word)
  | split(Word)
  | within(Word, Word)
  | detach(Word)

test "whatever staff do reads back the same" (steps: List<Step>) {
  var staff = Labels()
  for word in Word.all { _ = staff.spell(word.spelling) }
  for step in steps {
    before = copy staff
    match step {
      :label(name, kind) => staff.set_role(name.id(), :kind(names.kind(kind.spelling)))
      :ignore(name) => staff.set_role(name.id(), :ignored)
      :unlabel(name) => staff.set_role(name.id(), none)
      :join(name, other) => staff.join(name.id(), other.id()) catch _ {}
      :split(name) => staff.split(name.id())
      :within(outer, name) => staff.put_within(name.id(), outer.id())
      :detach(name) => staff.detach(name.id())
    }

    _ = Nesting(staff) catch _ {
      expect step is :within(_, _) | :join(_, _)
      expect encode(staff) fails nesting.Loop { .. }
      staff = before
    }

    reloaded = decode(encode(staff))
    expect reloaded.roles == staff.roles and reloaded.joins == staff.joins
    expect reloaded.borrowers == staff.borrowers and reloaded.within == staff.within
  }
}

fn Word.id(self) -> Id { names.id(@spelling) }

// The file has spellings and not ids, so this relies on how Unicode's tables treat each letter.
fn check_reads_back(spelling: Str) {
  var staff = Labels()
  name = staff.spell(spelling)
  staff.set_role(name, :kind(names.kind(spelling)))
  if KindSpelling.of(spelling) is none {
    expect decode(encode(staff)) fails Damaged { .. }
    if Spelling.of(spelling) is none { return }
    staff.set_role(name, :ignored)
  }

  expect decode(encode(staff)).roles == staff.roles
}

test "any text that staff may type reads back as the same name and the same kind" (text: Text) {
  check_reads_back(text)
}

test "a name with an odd case, mark or space, or a byte that isn't UTF-8, reads back the same" {
  letters = [
    "İ",
    "ẞ",
    "Σ",
    "ǰ",
    "ᾼ",
    "ΐ",
    "Ế",
    "\u{345}",
    "\u{323}",
    "\u{a0}",
    "\u{feff}",
    "\u{10fed5}",
  ]
  for first in letters {
    for second in letters {
      for third in letters { check_reads_back("{first}{second}{third}") }
    }
  }
}

test "a file that's damaged or contradicts itself is refused" {
  contents = each(
    "",
    `{"names": [`,
    `{"names": [{"name": "a", "kinds": "x"}]}`,
    `{"names": [{"name": "a", "kind": "x"}, {"name": "A", "kind": "y"}]}`,
    `{"names": [{"name": "a", "kind": "x", "ignored": true}]}`,
    `{"names": [{"name": "a", "within": "b"}]}`,
  )

  expect decode(contents) fails Damaged { .. }
}

// Reads a file whose entries are given as words. In "a=x>b", a is of kind x and is joined to b.
// In "~a=x", its kind is borrowed.
fn edited(words: Str) -> Labels {
  entries = words.words().map(word => {
    (own, joined_to) = word.cut('>')
    (name, kind) = own.cut('=')
    Entry { name: name.trim_prefix("~"), kind, borrowed: name.starts_with("~"), joined_to }
  })

  decode(json.encode(Saved { names: entries }))
}

fn kind_named(staff: Labels, name: Str) -> Text? {
  if staff.role_of(names.id(name)) is some(:kind(kind)) { kind.text } else { none }
}

test "a label survives a chain, a cycle, and a join to a name with no entry or no label" {
  staff = edited(
    each(
      "a=x>b b>c c",
      "c b>c a=x>b",
      "a>b b=x>c c",
      "a=x>b b>c",
      "a=x>b b>c c>a",
      "a=x>a b>a c>a",
      "a=x>c b>c",
      "b>c a=x>c",
      "a=x>c b>c c",
    )
  )

  for name in ["a", "b", "c"] {
    expect kind_named(staff, name) == "x"
    expect staff.label_of(names.id(name)) == staff.label_of(names.id("a"))
  }
}

test "such joins are refused if they would override a label" {
  words = each("a=x>b b>c c=y", "a=x>b b=y>c c", "a=x>b b=y>a", "a=x>c b=y>c", "a=x>c b=y>c c")
  expect edited(words) fails Damaged { .. }
}

test "a borrowed label ends if a hand edit leaves nobody to lend it" {
  staff = edited(each("~a=x", "~a=x b=x", "~a=x b>a", "~a=x ~b=x>a", "~a=x>b", "~a b>a"))
  expect kind_named(staff, "a") is none
}

test "a borrower that's joined to another name by hand passes the loan on" {
  var staff = edited("a=x>b ~b=x>c")
  expect kind_named(staff, "c") == "x"
  staff.split(names.id(each("a", "c")))
  expect ["a", "b", "c"].map(name => kind_named(staff, name) else "") == ["x", "", ""]
}

test "empty fields don't join names, or make a kind with no name" {
  expect edited(each("Huế> Huệ>", "Huế=")) fails Damaged { .. }
}

// The name d never has an entry.
const endings: List<Text> = ["", "=x", "=y"].flat_map(kind => {
  ["", ">a", ">b", ">c", ">d"].map(target => "{kind}{target}")
})

test "every file of three entries is read with all its labels and joins, or has two kinds" {
  set_time_limit(120s)
  for a in endings {
    for b in endings {
      for c in endings { check_edited("a{a} b{b} c{c}") }
    }
  }
}

fn check_edited(words: Str) {
  staff = edited(words) catch _ {
    expect words.contains("=x") and words.contains("=y")
    return
  }

  for word in words.words() {
    (own, target) = word.cut('>')
    (spelling, kind) = own.cut('=')
    name = names.id(spelling)
    expect staff.own_role(name) == kind.map(given => Role.kind(names.kind(given)))
    if target is some(other) {
      expect staff.label_of(name) == staff.label_of(names.id(other))
    }
  }

  saved_again = decode(encode(staff))
  expect saved_again.roles == staff.roles and saved_again.joins == staff.joins
  expect saved_again.borrowers == staff.borrowers
}
