// The commands with which staff say what names mean. Each saves its change for all the names or for
// none, and returns a line on where each now stands.
import ./labels { Labels, Role, role_text }
import ./labels_file { Changed }
import ./lookup
import ./names { Id }
import ./nesting { Nesting }
import ./report { Report }

// Does `label`, `ignore` or `unlabel`.
pub fn set_role(shelf: Path, role: Role?, spellings: [Text]) -> Report {
  changed = labels_file.change(shelf, staff => set_each_role(edit staff, role, spellings))
  var out = reply(changed, spellings, name => describe_role(changed.staff, name))
  if role is some(:kind(kind)) {
    out.warnings = lookup.saved_kind_warnings(changed.staff, kind) + out.warnings
  }

  out
}

fn set_each_role(edit staff: Labels, role: Role?, spellings: [Text]) {
  // Every name that's given gets the role, and every other label keeps the one that it had.
  claim every each in spellings { staff.role_of(names.id(each)) == role }
  claim every other: Id {
    if every each in spellings { staff.label_of(names.id(each)) != staff.label_of(other) } {
      staff.role_of(other) == (old staff).role_of(other)
    }
  }

  claim succeeds and identical(staff.joins, old staff.joins)
  claim identical(staff.within, old staff.within)

  for at, spelling in spellings {
    invariant every done in spellings[..at] { staff.role_of(names.id(done)) == role }

    name = staff.spell(spelling)
    staff.set_role(name, role)
  }
}

pub data JoinRefused { name: Text, other: Text, conflict: labels.Conflict }

pub JoinRefused is Shown {
  fn text(self) -> Text {
    roles = "one is {role_text(@conflict.first)} and the other is {role_text(@conflict.second)}"
    "can't join {@name} and {@other}: {roles}. Unlabel one first"
  }
}

pub fn join(shelf: Path, spellings: [Text]) -> Report {
  changed = labels_file.change(shelf, staff => {
    refuse_nested(staff, spellings)
    join_each(edit staff, spellings)
  })

  reply(changed, spellings, name => describe_role(changed.staff, name))
}

// Saving would refuse this join too. But nested names often differ in kind, and then the advice to
// unlabel one would come first, and be no help.
fn refuse_nested(staff: Labels, spellings: [Text]) {
  nested = Nesting(staff)
  joined = spellings.map(spelling => staff.label_of(names.id(spelling)))
  outers = nested.around(joined.flat_map(label => nested.directly_around(label)))
  if joined.first_where(label => outers.has(label)) is some(label) {
    fail nesting.Loop { name: staff.spelling_of(label) }
  }
}

fn join_each(edit staff: Labels, spellings: [Text]) {
  // All the names end up under the first one's label.
  claim if succeeds {
    every each in spellings {
      staff.label_of(names.id(each)) == (old staff).label_of(names.id(spellings[0]))
    }
  }

  // No name loses its role, and none gains or loses one of its own.
  claim every other: Id {
    if (old staff).role_of(other) is some(role) { staff.role_of(other) == role }
  }

  claim every other: Id { staff.own_role(other) == (old staff).own_role(other) }
  claim identical(staff.within, old staff.within)

  for at, spelling in spellings {
    invariant if spellings.first() is some(first) {
      kept = (old staff).label_of(names.id(first))
      staff.label_of(names.id(first)) == kept
        and every done in spellings[..at] { staff.label_of(names.id(done)) == kept }
    }

    name = staff.spell(spelling)
    staff.join(names.id(spellings[0]), name) catch conflict {
      fail JoinRefused { name: spellings[0], other: spelling, conflict }
    }
  }
}

pub fn split(shelf: Path, spellings: [Text]) -> Report {
  changed = labels_file.change(shelf, staff => split_each(edit staff, spellings))
  reply(changed, spellings, name => describe_role(changed.staff, name))
}

fn split_each(edit staff: Labels, spellings: [Text]) {
  // Each name that's given stands alone, and none gains or loses a role of its own.
  claim succeeds and every each in spellings { stands_alone(staff, names.id(each)) }
  claim every other: Id { staff.own_role(other) == (old staff).own_role(other) }
  claim identical(staff.within, old staff.within)

  for at, spelling in spellings {
    invariant every done in spellings[..at] { stands_alone(staff, names.id(done)) }

    name = staff.spell(spelling)
    staff.split(name)
  }
}

spec fn stands_alone(staff: Labels, name: Id) -> Bool {
  every joined, target in staff.joins { joined != name and target != name }
}

pub fn put_within(shelf: Path, outer: Str, spellings: [Text]) -> Report {
  changed = labels_file.change(shelf, staff => put_each_within(edit staff, outer, spellings))
  var out = reply(changed, spellings, _ => "within {changed.staff.spelling_of(names.id(outer))}")
  out.warnings = lookup.saved_name_warnings(changed.staff, [outer]) + out.warnings
  out
}

fn put_each_within(edit staff: Labels, outer: Str, spellings: [Text]) {
  // It adds a link from each name, and no other.
  claim every pair in (old staff).within { staff.within.has(pair) }
  claim every each in spellings { staff.within.has((names.id(each), names.id(outer))) }
  claim every pair in staff.within {
    (old staff).within.has(pair)
      or (pair.1 == names.id(outer) and any each in spellings { names.id(each) == pair.0 })
  }

  claim succeeds and has_same_roles_and_joins(staff, old staff)

  for spelling in spellings {
    name = staff.spell(spelling)
    staff.put_within(name, staff.spell(outer))
  }
}

pub fn detach(shelf: Path, spellings: [Text]) -> Report {
  changed = labels_file.change(shelf, staff => detach_each(edit staff, spellings))
  reply(changed, spellings, _ => "detached")
}

fn detach_each(edit staff: Labels, spellings: [Text]) {
  // It drops the links from those names' labels, and no others.
  claim every pair in staff.within {
    (old staff).within.has(pair) and not is_label_named(staff, spellings, pair.0)
  }

  claim every pair in (old staff).within {
    staff.within.has(pair) or is_label_named(staff, spellings, pair.0)
  }

  claim succeeds and has_same_roles_and_joins(staff, old staff)

  for at, spelling in spellings {
    invariant every pair in staff.within {
      (old staff).within.has(pair) and not is_label_named(staff, spellings[..at], pair.0)
    }

    invariant every pair in (old staff).within {
      staff.within.has(pair) or is_label_named(staff, spellings[..at], pair.0)
    }

    name = staff.spell(spelling)
    staff.detach(name)
  }
}

// One of the spellings is of this name, or of one that's joined with it.
spec fn is_label_named(staff: Labels, spellings: [Text], name: Id) -> Bool {
  any each in spellings { staff.label_of(names.id(each)) == staff.label_of(name) }
}

spec fn has_same_roles_and_joins(staff: Labels, before: Labels) -> Bool {
  identical(staff.roles, before.roles)
    and identical(staff.borrowers, before.borrowers)
    and identical(staff.joins, before.joins)
}

fn reply(changed: Changed, spellings: [Text], standing: fn(Id) -> Text) -> Report {
  var out = Report()
  for spelling in spellings {
    name = names.id(spelling)
    out.add("{changed.staff.spelling_of(name)}: {standing(name)}")
  }

  out.warnings = lookup.saved_name_warnings(changed.staff, spellings) + changed.warnings
  out
}

fn describe_role(staff: Labels, name: Id) -> Text {
  role = role_text(staff.role_of(name))
  target = staff.joins.get(name) else return role
  "{role}, listed under {staff.spelling_of(target)}"
}
