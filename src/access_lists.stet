// An access list (a POSIX ACL): what it allows, and how Linux stores it.

pub table Right | bit: Int {
  reading       | 4
  writing       | 2
}

pub data Rights { reading: Bool, writing: Bool }

fn Rights.of(bits: Int) -> Rights {
  Rights { reading: (bits & Right.reading.bit) != 0, writing: (bits & Right.writing.bit) != 0 }
}

fn Rights.has(self, right: Right) -> Bool {
  match right {
    :reading => @reading
    :writing => @writing
  }
}

pub fn Rights.bits(self) -> Int {
  Right.all.sum(right => if @has(right) { right.bit } else { 0 })
}

// The mask is already applied, and the owning group is listed like any other, so that this means
// the same on a file with another owner and group.
pub data AccessList { users: Map<Int, Rights>, groups: Map<Int, Rights>, others: Rights }

// A user's own entry counts first, then those of all their groups, and only then the others'.
spec fn AccessList.allows(self, user: Int, member_of: [Int], right: Right) -> Bool {
  if @users.get(user) is some(own) { return own.has(right) }
  if every group in member_of { not @groups.has(group) } { return @others.has(right) }
  any group in member_of { @groups.get(group) is some(shared) and shared.has(right) }
}

// Returns the list that a plain mode stands for, apart from the owner's rights.
pub fn of_mode(mode: Int, group: Int) -> AccessList {
  AccessList {
    users: Map(),
    groups: Map.of_pairs([(group, Rights.of(mode >> 3))]),
    others: Rights.of(mode),
  }
}

// Lists the owner by name, with the rights that this mode gives them.
pub fn AccessList.add_owner(edit self, owner: Int, mode: Int) {
  @users[owner] = Rights.of(mode >> 6)
}

// A file's group has to have an entry. Returns false if that takes a right from its members, as it
// must if outsiders have one that some listed group doesn't.
pub fn AccessList.add_group(edit self, group: Int) -> Bool {
  claim @groups.has(group)
  claim result
    == ((old @groups).has(group) or every right: Right {
      if @others.has(right) {
        every _, rights in old @groups { rights.has(right) }
      }
    })

  // Nobody gains a right, and nobody loses one unless it says so.
  claim every user: Int, member_of: List<Int>, right: Right {
    if @allows(user, member_of, right) { (old self).allows(user, member_of, right) }
  }

  claim every user: Int, member_of: List<Int>, right: Right {
    if result and (old self).allows(user, member_of, right) { @allows(user, member_of, right) }
  }

  if @groups.has(group) { return true }
  rights = common(@others, @groups.values())
  @groups[group] = rights
  rights == @others
}

// Returns the rights that everyone has.
pub fn AccessList.least(self) -> Rights {
  claim every user: Int, member_of: List<Int>, right: Right {
    if result.has(right) { @allows(user, member_of, right) }
  }

  common(common(@others, @users.values()), @groups.values())
}

fn common(first: Rights, rest: [Rights]) -> Rights {
  Rights {
    reading: first.reading and rest.all(rights => rights.reading),
    writing: first.writing and rest.all(rights => rights.writing),
  }
}

// Linux keeps a list in an extended attribute, as this version and then entries in this order.
const version: u32 = 2
const no_id = 0xffff_ffff

table Tag      | code: u16 {
  owner        | 1
  user         | 2
  owning_group | 4
  group        | 8
  mask         | 16
  others       | 32
}

data Entry { tag: Tag, id: Int, bits: Int }

// Reads the list of something whose group is `group`. The owner's rights are left out.
pub fn decode(attribute: [u8], group: Int) -> AccessList? {
  if attribute.le32(0) != version { return none }
  var entries = List<Entry>()
  for bytes in attribute[4..].chunks(8) {
    tag = try Tag.all.first_where(each => each.code == bytes.le16(0))
    entries.push(Entry { tag, bits: try bytes.le16(2), id: try bytes.le32(4) })
  }

  mask = entries.first_where(entry => entry.tag is :mask)?.bits else 0o7
  others = try entries.first_where(entry => entry.tag is :others)
  var list = AccessList { users: Map(), groups: Map(), others: Rights.of(others.bits) }
  for entry in entries {
    if entry.tag is :user { list.users[entry.id] = Rights.of(entry.bits & mask) }
    if entry.tag is :owning_group | :group {
      // The owning group may be listed by name too.
      id = if entry.tag is :group { entry.id } else { group }
      list.groups[id] = Rights.of((entry.bits & mask) | (list.groups.get(id)?.bits() else 0))
    }
  }

  list
}

// Writes the list for a file whose group is `group`, and whose owner has just saved it.
pub fn AccessList.encode(self, group: Int) -> List<u8> {
  require @groups.has(group)

  entries = [Entry { tag: :owner, id: no_id, bits: 0o6 }]
    + @users.map((id, rights) => Entry { tag: :user, id, bits: rights.bits() })
    + @groups.map((id, rights) => {
      if id == group {
        return Entry { tag: :owning_group, id: no_id, bits: rights.bits() }
      }

      Entry { tag: :group, id, bits: rights.bits() }
    })
    + [
      Entry { tag: :mask, id: no_id, bits: 0o6 },
      Entry { tag: :others, id: no_id, bits: @others.bits() },
    ]

  var attribute = List<u8>()
  attribute.put_le32(version)
  for entry in entries.sorted_by(each => (each.tag.code, each.id)) {
    attribute.put_le16(entry.tag.code)
    attribute.put_le16(u16(entry.bits))
    attribute.put_le32(u32(entry.id))
  }

  attribute
}
