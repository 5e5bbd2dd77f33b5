type Word = a | b | c | d | e

fn Word.id(self) -> Id { names.id(@name) }

// Follows the links one step at a time, as many times as a chain of these words could need.
fn reached(links: [(Word, Word)], start: Word) -> Set<Word> {
  var found = Set<Word>()
  for _ in Word.all {
    for (inner, outer) in links {
      if inner == start or found.has(inner) { found.add(outer) }
    }
  }

  found
}

test "a label lies within what its outer labels do, and only a loop is refused" (
  said: List<(Word, Word)>,
) {
  var staff = Labels(), links = List<(Word, Word)>()
  for (inner, outer) in said {
    var next = copy staff
    next.put_within(next.spell(inner.name), next.spell(outer.name))
    if inner == outer or reached(links, outer).has(inner) {
      expect Nesting(next) fails Loop { .. }
    } else {
      staff = next
      links.push((inner, outer))
    }
  }

  nesting = Nesting(staff)
  for inner in Word.all {
    for outer in Word.all {
      is_in = inner == outer or reached(links, inner).has(outer)
      expect nesting.around([inner.id()]).has(outer.id()) == is_in
      expect nesting.inside([outer.id()]).has(inner.id()) == is_in
    }
  }
}

test "what's said of a joined name holds for its label, until a split or a detach" {
  var staff = Labels()
  [a, b, c, d] = ["a", "b", "c", "d"].map(name => staff.spell(name)) else panic("four names")
  staff.join(a, b)
  staff.join(c, d)
  staff.put_within(b, d)
  expect Nesting(staff).directly_around(a) == [c]

  if each(false, true) {
    staff.split(a)
    staff.split(c)
    expect Nesting(staff).directly_around(a) == [] and Nesting(staff).directly_around(b) == [d]
  } else {
    staff.detach(c)
    expect Nesting(staff).directly_around(a) == [c]
    staff.detach(a)
    expect staff.within.is_empty()
  }
}
