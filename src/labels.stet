// What staff have said about names: which kind each is, which names are the same label, and which
// lie within others.
import ./names { Id, Kind }

pub type Role = kind(Kind) | ignored

pub fn role_text(role: Role?) -> Text {
  match role {
    some(:kind(kind)) => "labelled {kind.text}"
    some(:ignored) => "ignored"
    none => "unlabelled"
  }
}

// A name that's joined to another takes that one's role. Its own role is kept, and counts again if
// it's split off. If the name that they're listed under has none of its own, it borrows one.
pub type Labels {
  pub readonly roles: Map<Id, Role> = Map(),
  // The names whose entry in `roles` isn't their own.
  pub readonly borrowers: Set<Id> = Set(),
  // From each joined name to the name that it's listed under.
  pub readonly joins: Map<Id, Id> = Map(),
  // Each name that was put within another, and that other. These are names and not labels, so a
  // join or a split has nothing to change here.
  pub readonly within: Set<(Id, Id)> = Set(),
  // How staff last typed each name.
  spellings: Map<Id, Text> = Map(),
}
  // Joins never form a chain or a cycle, so one lookup finds a name's label.
  claim every _, target in @joins { not @joins.has(target) }
  // A name with a role is never listed under one that has none, and so left to inference.
  claim every name, target in @joins {
    if @roles.has(name) { @roles.has(target) }
  }
  // A borrowed role lasts only while a name that has its own is listed under the borrower.
  claim every name in @borrowers { @roles.has(name) and has_lender(name, @roles, @joins) }

spec fn has_lender(label: Id, roles: Map<Id, Role>, joins: Map<Id, Id>) -> Bool {
  any name, target in joins { target == label and roles.has(name) }
}

pub data Conflict { first: Role, second: Role }

// Two ways in which staff can give a name without saying anything about that name alone.
pub type Mention = in_join | as_outer

pub fn Labels.new() -> Labels { Labels {} }

// Returns the name that this one is listed under.
pub fn Labels.label_of(self, name: Id) -> Id { @joins.get(name) else name }

pub fn Labels.role_of(self, name: Id) -> Role? { @roles.get(@label_of(name)) }

// Returns the role that the name would have if it stood alone.
pub fn Labels.own_role(self, name: Id) -> Role? {
  if @borrowers.has(name) { none } else { @roles.get(name) }
}

pub fn Labels.spelling_of(self, name: Id) -> Text {
  @spellings.get(name) else panic("staff's names come from `spell`")
}

// Returns the names that staff gave, in any way but `apart_from`. Those with roles come first.
pub fn Labels.mentioned(self, apart_from: Mention? = none) -> Set<Id> {
  var found = Set.of(@roles.keys())
  if apart_from != :in_join {
    for joined, target in @joins { found.extend([joined, target]) }
  }

  for (inner, outer) in @within {
    found.add(inner)
    if apart_from != :as_outer { found.add(outer) }
  }

  found
}

// Notes how staff spell a name, and returns its id.
pub fn Labels.spell(edit self, spelling: Str) -> Id {
  name = names.id(spelling)
  @spellings[name] = names.tidy(spelling)
  name
}

// Gives a role to the name and all that's joined with it, or with none, leaves them to inference.
pub fn Labels.set_role(edit self, name: Id, role: Role?) {
  claim @role_of(name) == role
  claim identical(@joins, old @joins)
  claim every other: Id {
    if @label_of(other) != @label_of(name) { @role_of(other) == (old self).role_of(other) }
  }

  // Nor does a name under another label lose the role that it would have after a split.
  claim every other: Id {
    if @label_of(other) != @label_of(name) { @roles.get(other) == (old @roles).get(other) }
  }

  // Only the name that staff gave gains a role of its own.
  claim @own_role(name) == role
  claim every other: Id {
    if other != name and (old self).own_role(other) is none { @own_role(other) is none }
  }

  label = @label_of(name)
  if role is some(given) {
    if not @roles.has(label) { @borrowers.add(label) }
    _ = @borrowers.swap_remove(name)
    @roles[label] = given
    @roles[name] = given
  } else {
    _ = @borrowers.swap_remove(label)
    @roles.retain((each, _) => (@joins.get(each) else each) != label)
  }
}

// Lists `other`, and all that's joined with it, under `name`'s label. Fails if staff gave the two
// different roles, since one of those would be overridden.
pub fn Labels.join(edit self, name: Id, other: Id) {
  claim fails
    == ((old self).role_of(name) is some(a) and (old self).role_of(other) is some(b) and a != b)
  claim if fails { identical(self, old self) }

  // It joins those two labels, and no others.
  claim every each: Id {
    if succeeds {
      @label_of(each)
        == if (old self).label_of(each) == (old self).label_of(other) {
          (old self).label_of(name)
        } else {
          (old self).label_of(each)
        }
    }
  }

  // No name loses the role that staff gave it.
  claim every each: Id {
    if (old self).role_of(each) is some(role) { @role_of(each) == role }
  }

  // A role that's passed on is only borrowed, and reaches no other label.
  claim every each: Id { @own_role(each) == (old self).own_role(each) }
  claim every each: Id {
    if @label_of(each) != @label_of(name) { @roles.get(each) == (old @roles).get(each) }
  }

  kept = @label_of(name)
  absorbed = @label_of(other)
  if kept == absorbed { return }
  if @roles.get(absorbed) is some(second) {
    if @roles.get(kept) is some(first) and first != second { fail Conflict { first, second } }
    if not @roles.has(kept) { @borrowers.add(kept) }
    @roles[kept] = second
  }

  if @borrowers.swap_remove(absorbed) { _ = @roles.swap_remove(absorbed) }
  for _, edit target in @joins {
    if target == absorbed { target = kept }
  }

  @joins[absorbed] = kept
}

// Puts back the joins that were saved. Unlike `join`, it passes no role on. The roles of
// `borrowers` aren't their own, so each keeps its role only if it still has a lender.
pub fn Labels.restore_joins(edit self, take joins: Map<Id, Id>, borrowers: Set<Id>) {
  proved require every _, target in joins { not joins.has(target) }
  proved require every name, target in joins { @roles.has(target) or not @roles.has(name) }
  claim identical(@joins, old joins)
  claim every name: Id {
    @own_role(name) == if borrowers.has(name) { none } else { (old @roles).get(name) }
  }

  @borrowers = Set()
  for name, target in joins {
    invariant every label in @borrowers {
      borrowers.has(label) and any lender, under in joins {
        under == label and @roles.has(lender) and not borrowers.has(lender)
      }
    }

    invariant every done, label in joins {
      if not _rest.has(done) and @roles.has(done) and not borrowers.has(done) {
        @borrowers.has(label) == borrowers.has(label)
      }
    }

    if borrowers.has(target) and @roles.has(name) and not borrowers.has(name) {
      @borrowers.add(target)
    }
  }

  @roles.retain((name, _) => @borrowers.has(name) or not borrowers.has(name))
  @joins = joins
}

// Makes the name a label by itself. If others are listed under it, each of them becomes one too.
pub fn Labels.split(edit self, name: Id) {
  claim every each: Id { (@label_of(each) == name) == (each == name) }
  claim every each: Id {
    if each != name and (old self).label_of(each) != name {
      @label_of(each) == (old self).label_of(each)
    }
  }

  // No name gains or loses a role of its own.
  claim every each: Id { @own_role(each) == (old self).own_role(each) }

  // Names that stay joined keep their role, so long as one of them has its own.
  claim every each, target in @joins {
    if @own_role(each) is not none or @own_role(target) is not none {
      @role_of(each) == (old self).role_of(each)
    }
  }

  label = @label_of(name)
  @joins.retain((joined, target) => joined != name and target != name)
  if @borrowers.has(label)
      and not @joins.any((joined, target) => target == label and @roles.has(joined)) {
    _ = @borrowers.swap_remove(label)
    _ = @roles.swap_remove(label)
  }
}

// This may make a loop, as a join may. Labels that have one can't be made into a Nesting.
pub fn Labels.put_within(edit self, inner: Id, outer: Id) {
  claim every pair: (Id, Id) {
    @within.has(pair) == ((old @within).has(pair) or pair == (inner, outer))
  }

  @within.add((inner, outer))
}

// Takes the name, and all that's joined with it, out of everything that they were put within.
pub fn Labels.detach(edit self, name: Id) {
  claim every pair: (Id, Id) {
    @within.has(pair) == ((old @within).has(pair) and @label_of(pair.0) != @label_of(name))
  }

  label = @label_of(name)
  @within.retain(((inner, _)) => (@joins.get(inner) else inner) != label)
}

// Joining two names that were each alone, and then splitting either, changes no label or role.
pub proof fn split_undoes_join(before: Labels, first: Id, second: Id, freed: Id, name: Id) {
  require every joined, target in before.joins {
    joined != first and target != first and joined != second and target != second
  }

  require freed == first or freed == second
  claim joined_and_split(before, first, second, freed).label_of(name) == before.label_of(name)
  claim joined_and_split(before, first, second, freed).roles.get(name) == before.roles.get(name)
  claim joined_and_split(before, first, second, freed).own_role(name) == before.own_role(name)
}

fn joined_and_split(take staff: Labels, first: Id, second: Id, freed: Id) -> Labels {
  staff.join(first, second) catch _ {}
  staff.split(freed)
  staff
}
