fn role(kind: Str) -> Role { :kind(names.kind(kind)) }

test "joined names share a role, and a split gives each its own back" {
  var labels = Labels()
  hue = labels.spell("Huế")
  bare = labels.spell("Hue")
  labels.set_role(hue, role("tỉnh"))
  expect labels.role_of(bare) is none

  labels.join(hue, bare)
  expect labels.label_of(bare) == hue and labels.role_of(bare) == role("tỉnh")

  labels.split(each(bare, hue))
  expect labels.label_of(bare) == bare and labels.role_of(bare) is none
  expect labels.role_of(hue) == role("tỉnh")
}

test "names that staff gave different roles can't be joined" {
  var labels = Labels()
  labels.set_role(names.id("Huế"), role("tỉnh"))
  labels.set_role(names.id("Huệ"), each(role("người"), :ignored))
  expect labels.join(names.id("Huế"), names.id("Huệ")) fails Conflict { .. }
}

type Word = a | b | c | d

test "joins in any order make the same groups as merging sets does" (pairs: List<(Word, Word)>) {
  var labels = Labels(), groups = [0, 1, 2, 3]
  for (first, second) in pairs {
    labels.join(names.id(first.name), names.id(second.name))
    (kept, absorbed) = (groups[Int(first)], groups[Int(second)])
    for edit group in groups {
      if group == absorbed { group = kept }
    }
  }

  for word in Word.all {
    expect labels.label_of(names.id(word.name)) == names.id(Word.all[groups[Int(word)]].name)
  }
}
