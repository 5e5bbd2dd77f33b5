// What staff have said about names: which kind each is, and which names are the same label.
import ./names { Id, Kind }

pub type Role = kind(Kind) | ignored

pub fn role_text(role: Role?) -> Text {
  match role {
    some(:kind(kind)) => "labelled {kind.text}"
    some(:ignored) => "ignored"
    none => "unlabelled"
  }
}

// A name that's joined to another takes that one's role. Its own role is kept, and counts again if
// it's split off.
pub type Labels {
  pub readonly roles: Map<Id, Role> = Map(),
  // From each joined name to the name that it's listed under.
  pub readonly joins: Map<Id, Id> = Map(),
  // How staff last typed each name.
  spellings: Map<Id, Text> = Map(),
}
  // Joins never form a chain or a cycle, so one lookup finds a name's label.
  claim every _, target in @joins { not @joins.has(target) }
  // A name with a role is never listed under one that has none, and so left to inference.
  claim every name, target in @joins {
    if @roles.has(name) { @roles.has(target) }
  }

pub data Conflict { first: Role, second: Role }

pub fn Labels.new() -> Labels { Labels {} }

// Returns the name that this one is listed under.
pub fn Labels.label_of(self, name: Id) -> Id { @joins.get(name) else name }

pub fn Labels.role_of(self, name: Id) -> Role? { @roles.get(@label_of(name)) }

pub fn Labels.spelling_of(self, name: Id) -> Text {
  @spellings.get(name) else panic("staff's names come from `spell`")
}

// Notes how staff spell a name, and returns its id.
pub fn Labels.spell(edit self, spelling: Str) -> Id {
  name = names.id(spelling)
  @spellings[name] = names.tidy(spelling)
  name
}

// Gives a role to the name and all that's joined with it, or with none, leaves them to inference.
pub fn Labels.set_role(edit self, name: Id, role: Role?) {
  claim @role_of(name) == role
  claim identical(@joins, old @joins)
  claim every other: Id {
    if @label_of(other) != @label_of(name) { @role_of(other) == (old self).role_of(other) }
  }

  // Nor does a name under another label lose the role that it would have after a split.
  claim every other: Id {
    if @label_of(other) != @label_of(name) { @roles.get(other) == (old @roles).get(other) }
  }

  label = @label_of(name)
  if role is some(given) {
    @roles[label] = given
    @roles[name] = given
  } else {
    @roles.retain((each, _) => (@joins.get(each) else each) != label)
  }
}

// Lists `other`, and all that's joined with it, under `name`'s label. Fails if staff gave the two
// different roles, since one of those would be overridden.
pub fn Labels.join(edit self, name: Id, other: Id) {
  claim fails
    == ((old self).role_of(name) is some(a) and (old self).role_of(other) is some(b) and a != b)
  claim if fails { identical(self, old self) }

  // It joins those two labels, and no others.
  claim every each: Id {
    if succeeds {
      @label_of(each)
        == if (old self).label_of(each) == (old self).label_of(other) {
          (old self).label_of(name)
        } else {
          (old self).label_of(each)
        }
    }
  }

  // No name loses the role that staff gave it.
  claim every each: Id {
    if (old self).role_of(each) is some(role) { @role_of(each) == role }
  }

  claim every each: Id {
    if (old @roles).get(each) is some(own) { @roles.get(each) == own }
  }

  kept = @label_of(name)
  absorbed = @label_of(other)
  if kept == absorbed { return }
  if @roles.get(absorbed) is some(second) {
    if @roles.get(kept) is some(first) and first != second { fail Conflict { first, second } }
    @roles[kept] = second
  }

  for _, edit target in @joins {
    if target == absorbed { target = kept }
  }

  @joins[absorbed] = kept
}

// Puts back the joins that were saved. Unlike `join`, it passes no role on.
pub fn Labels.restore_joins(edit self, take joins: Map<Id, Id>) {
  proved require every _, target in joins { not joins.has(target) }
  proved require every name, target in joins { @roles.has(target) or not @roles.has(name) }

  @joins = joins
}

// Makes the name a label by itself. If others are listed under it, each of them becomes one too.
pub fn Labels.split(edit self, name: Id) {
  claim every each: Id { (@label_of(each) == name) == (each == name) }
  claim every each: Id {
    if each != name and (old self).label_of(each) != name {
      @label_of(each) == (old self).label_of(each)
    }
  }

  claim identical(@roles, old @roles)

  @joins.retain((joined, target) => joined != name and target != name)
}

// Joining two names that were each alone, and then splitting either, changes no label or role.
pub proof fn split_undoes_join(before: Labels, first: Id, second: Id, freed: Id, name: Id) {
  require every joined, target in before.joins {
    joined != first and target != first and joined != second and target != second
  }

  require freed == first or freed == second
  claim joined_and_split(before, first, second, freed).label_of(name) == before.label_of(name)
  claim joined_and_split(before, first, second, freed).roles.get(name) == before.roles.get(name)
}

fn joined_and_split(take staff: Labels, first: Id, second: Id, freed: Id) -> Labels {
  staff.join(first, second) catch _ {}
  staff.split(freed)
  staff
}
