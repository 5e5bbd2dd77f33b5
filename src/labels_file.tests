table Word   | spelling: Str {
  accented   | "Huế"
  decomposed | "Hue\u{302}\u{301}"
  bare       | "Hue"
  dotted     | "Huệ"
  quoted     | "\"a\"\n"
}

type Step = label(Word, Word) | ignore(Word) | unlabel(Word) | join(Word, Word) | split(Word)

test "whatever staff do reads back the same" (steps: List<Step>) {
  var staff = Labels()
  for word in Word.all { _ = staff.spell(word.spelling) }
  for step in steps {
    match step {
      :label(name, kind) => staff.set_role(name.id(), :kind(names.kind(kind.spelling)))
      :ignore(name) => staff.set_role(name.id(), :ignored)
      :unlabel(name) => staff.set_role(name.id(), none)
      :join(name, other) => staff.join(name.id(), other.id()) catch _ {}
      :split(name) => staff.split(name.id())
    }

    reloaded = decode(encode(staff))
    expect reloaded.roles == staff.roles and reloaded.joins == staff.joins
  }
}

fn Word.id(self) -> Id { names.id(@spelling) }

test "a file that's damaged or contradicts itself is refused" {
  contents = each(
    "",
    `{"names": [`,
    `{"names": [{"name": "a", "kinds": "x"}]}`,
    `{"names": [{"name": "a", "kind": "x"}, {"name": "A", "kind": "y"}]}`,
    `{"names": [{"name": "a", "kind": "x", "ignored": true}]}`,
  )

  expect decode(contents) fails Damaged { .. }
}
