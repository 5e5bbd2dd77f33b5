// The commands with which staff say what names mean.
import ./labels { Labels, Role, role_text }
import ./labels_file
import ./lookup
import ./names { Id }
import ./nesting { Nesting }
import ./report { Report }

pub type Change = set_role(Role?) | join | split | put_within(outer: Text) | detach

pub data JoinRefused { name: Text, other: Text, conflict: labels.Conflict }

pub JoinRefused is Shown {
  fn text(self) -> Text {
    roles = "one is {role_text(@conflict.first)} and the other is {role_text(@conflict.second)}"
    "can't join {@name} and {@other}: {roles}. Unlabel one first"
  }
}

// Saves the change for all the names or for none, and returns a line on where each now stands.
pub fn teach(shelf: Path, change: Change, spellings: [Text]) -> Report {
  labels_file.Changed { staff, warnings } = labels_file.change(shelf, saved => {
    if change is :join { refuse_nested(saved, spellings) }
    apply(edit saved, change, spellings)
  })

  var out = Report()
  for spelling in spellings { out.add(describe(staff, change, names.id(spelling))) }
  if change is :set_role(some(:kind(kind))) {
    out.warnings += lookup.saved_kind_warnings(staff, kind)
  }

  if change is :put_within(outer) { out.warnings += lookup.saved_name_warnings(staff, [outer]) }
  out.warnings += lookup.saved_name_warnings(staff, spellings)
  out.warnings += warnings
  out
}

// Saving would refuse this join too. But nested names often differ in kind, and then the advice to
// unlabel one would come first, and be no help.
fn refuse_nested(staff: Labels, spellings: [Text]) {
  nested = Nesting(staff)
  joined = spellings.map(spelling => staff.label_of(names.id(spelling)))
  outers = nested.around(joined.flat_map(label => nested.directly_around(label)))
  if joined.first_where(label => outers.has(label)) is some(label) {
    fail nesting.Loop { name: staff.spelling_of(label) }
  }
}

fn apply(edit staff: Labels, change: Change, spellings: [Text]) {
  // Every name that's given gets the role, and every other label keeps the one that it had.
  claim if change is :set_role(role) {
    succeeds
      and identical(staff.joins, old staff.joins)
      and every each in spellings { staff.role_of(names.id(each)) == role }
  }

  claim every other: Id {
    if change is :set_role(_)
        and every each in spellings { staff.label_of(names.id(each)) != staff.label_of(other) } {
      staff.role_of(other) == (old staff).role_of(other)
    }
  }

  // A join puts all the names under the first one's label, and takes no name's role away.
  claim if change is :join and succeeds {
    every each in spellings {
      staff.label_of(names.id(each)) == (old staff).label_of(names.id(spellings[0]))
    }
  }

  claim every other: Id {
    if change is :join and (old staff).role_of(other) is some(role) { staff.role_of(other) == role }
  }

  // After a split, each name that's given stands alone.
  claim if change is :split {
    succeeds and every each in spellings { stands_alone(staff, names.id(each)) }
  }

  // Neither a join nor a split gives a name a role of its own, or takes one away.
  claim every other: Id {
    if change is :join | :split { staff.own_role(other) == (old staff).own_role(other) }
  }

  // `within` adds a link from each name, and no other.
  claim if change is :put_within(outer) {
    (every pair in (old staff).within { staff.within.has(pair) })
      and every each in spellings { staff.within.has((names.id(each), names.id(outer))) }
  }

  claim if change is :put_within(outer) {
    every pair in staff.within {
      (old staff).within.has(pair)
        or (pair.1 == names.id(outer) and any each in spellings { names.id(each) == pair.0 })
    }
  }

  // `detach` drops the links from those names' labels, and no others.
  claim if change is :detach {
    every pair in staff.within {
      (old staff).within.has(pair)
        and every each in spellings { staff.label_of(names.id(each)) != staff.label_of(pair.0) }
    }
  }

  claim if change is :detach {
    every pair in (old staff).within {
      staff.within.has(pair)
        or any each in spellings { staff.label_of(names.id(each)) == staff.label_of(pair.0) }
    }
  }

  // No other command changes a link, and neither of those changes a role or a join.
  claim if change is :set_role(_) | :join | :split { identical(staff.within, old staff.within) }
  claim if change is :put_within(_) | :detach {
    succeeds
      and identical(staff.roles, old staff.roles)
      and identical(staff.borrowers, old staff.borrowers)
      and identical(staff.joins, old staff.joins)
  }

  for at, spelling in spellings {
    invariant if change is :put_within(outer) {
      every pair in staff.within {
        (old staff).within.has(pair)
          or (pair.1 == names.id(outer)
            and any done in spellings[..at] { names.id(done) == pair.0 })
      }
    }

    invariant if change is :put_within(outer) {
      (every pair in (old staff).within { staff.within.has(pair) })
        and every done in spellings[..at] { staff.within.has((names.id(done), names.id(outer))) }
    }

    invariant if change is :detach {
      every pair in staff.within {
        (old staff).within.has(pair) and every done in spellings[..at] {
          staff.label_of(names.id(done)) != staff.label_of(pair.0)
        }
      }
    }

    invariant if change is :detach {
      every pair in (old staff).within {
        staff.within.has(pair) or any done in spellings[..at] {
          staff.label_of(names.id(done)) == staff.label_of(pair.0)
        }
      }
    }

    invariant if change is :put_within(_) | :detach { identical(staff.joins, old staff.joins) }

    invariant if change is :set_role(_) | :join | :split {
      identical(staff.within, old staff.within)
    }

    invariant if change is :set_role(role) {
      every done in spellings[..at] { staff.role_of(names.id(done)) == role }
    }

    invariant if change is :join and spellings.first() is some(first) {
      kept = (old staff).label_of(names.id(first))
      staff.label_of(names.id(first)) == kept
        and every done in spellings[..at] { staff.label_of(names.id(done)) == kept }
    }

    invariant if change is :split {
      every done in spellings[..at] { stands_alone(staff, names.id(done)) }
    }

    name = staff.spell(spelling)
    match change {
      :set_role(role) => staff.set_role(name, role)
      :split => staff.split(name)
      :put_within(outer) => staff.put_within(name, staff.spell(outer))
      :detach => staff.detach(name)
      :join => staff.join(names.id(spellings[0]), name) catch conflict {
        fail JoinRefused { name: spellings[0], other: spelling, conflict }
      }
    }
  }
}

spec fn stands_alone(staff: Labels, name: Id) -> Bool {
  every joined, target in staff.joins { joined != name and target != name }
}

fn describe(staff: Labels, change: Change, name: Id) -> Text {
  standing: Text = match change {
    :put_within(outer) => "within {staff.spelling_of(names.id(outer))}"
    :detach => "detached"
    :set_role(_) | :join | :split => describe_role(staff, name)
  }

  "{staff.spelling_of(name)}: {standing}"
}

fn describe_role(staff: Labels, name: Id) -> Text {
  role = role_text(staff.role_of(name))
  target = staff.joins.get(name) else return role
  "{role}, listed under {staff.spelling_of(target)}"
}
