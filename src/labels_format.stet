// The labels file's JSON. Staff may edit it by hand, so all of it is checked as it's read.
import json { Json }
import ./labels { Labels, Role }
import ./names { Id, KindSpelling, Spelling }
import ./nesting { Nesting }
import ./saved_joins

// Names are saved as they're spelled and not by id, so people can read the file, and it doesn't
// depend on one version of Unicode's tables.
data Saved { names: List<Entry> }

data Entry {
  name: Text,
  kind: Text?,
  ignored: Bool = false,
  // True if the role isn't the name's own. Otherwise it's left out, as it is in older files.
  borrowed: Bool?,
  joined_to: Text?,
  // The names that it was put within. This too is left out if there are none.
  within: List<Text>? = none,
}

Saved is Json { is_saved = true }
Entry is Json

pub data Damaged { reason: Text }

pub Damaged is Shown {
  fn text(self) -> Text { ".shelf-labels.json is damaged: {@reason}" }
}

pub fn encode(staff: Labels) -> List<u8> {
  claim if succeeds { Nesting(staff) returns _ }

  _ = Nesting(staff)  // This refuses a loop, whichever command made it.
  outers = staff.within.keys().group_by(((inner, _)) => inner)

  // An outer name needs no entry, since it's saved in those of the names within it.
  entries = staff.mentioned(apart_from: :as_outer).map(name => Entry {
    name: staff.spelling_of(name),
    kind: if staff.roles.get(name) is some(:kind(kind)) { kind.text } else { none },
    ignored: staff.roles.get(name) is some(:ignored),
    borrowed: if staff.borrowers.has(name) { true } else { none },
    joined_to: staff.joins.get(name).map(target => staff.spelling_of(target)),
    within: outers.get(name).map(pairs => pairs.map(((_, outer)) => staff.spelling_of(outer))),
  })

  lines = entries.sorted_by(entry => entry.name[..]).map(entry => "\n  {json.encode(entry)}")
  "\{\"names\": [{lines.join(",")}\n]}\n".into_bytes()
}

pub fn decode(contents: [u8]) -> Labels {
  saved = json.decode_saved<Saved>(contents) catch e { fail Damaged { reason: "{e}" } }
  for entry in saved.names { entry.check_spellings() }
  var staff = read_roles(saved.names), joins = Map<Id, Id>(), borrowers = Set<Id>()
  for entry in saved.names {
    if entry.borrowed == true { borrowers.add(names.id(entry.name)) }
    if entry.joined_to is some(spelling) { joins[names.id(entry.name)] = staff.spell(spelling) }
  }

  saved_joins.restore(edit staff, joins, borrowers) catch refusal {
    fail Damaged {
      reason: "joining {refusal.name} to {refusal.target} would override a staff label",
    }
  }

  for entry in saved.names {
    for outer in entry.within else [] { staff.put_within(names.id(entry.name), staff.spell(outer)) }
  }

  _ = Nesting(staff) catch found { fail Damaged { reason: "{found}" } }
  staff
}

// Gives each name the role in its own entry, and joins none.
fn read_roles(entries: [Entry]) -> Labels {
  claim if succeeds {
    result.joins.is_empty()
      and every entry in entries { result.roles.get(names.id(entry.name)) == entry.role() }
  }

  var staff = Labels(), seen = Set<Id>()
  for at, entry in entries {
    invariant every done in entries[..at] {
      seen.has(names.id(done.name)) and staff.roles.get(names.id(done.name)) == done.role()
    }

    invariant every each, _ in staff.roles { seen.has(each) }

    name = staff.spell(entry.name)
    if not seen.add(name) { fail Damaged { reason: "{entry.name} is in it twice" } }
    if entry.ignored and entry.kind is not none {
      fail Damaged { reason: "{entry.name} is ignored, but has a kind" }
    }

    // Taking a role away goes through all the others, and there's none here to take.
    if entry.role() is some(role) { staff.set_role(name, role) }
  }

  staff
}

// Refuses what the commands would. An empty `joined_to` would otherwise join all that have one.
fn Entry.check_spellings(self) {
  if Spelling.of(@name) is none
      or (@joined_to is some(target) and Spelling.of(target) is none)
      or (@within is some(outers) and outers.any(outer => Spelling.of(outer) is none))
      or (@kind is some(kind) and KindSpelling.of(kind) is none) {
    fail Damaged { reason: "the entry for \"{@name}\" has an empty field or a slash" }
  }
}

fn Entry.role(self) -> Role? {
  if @kind is some(kind) { :kind(names.kind(kind)) } else if @ignored { :ignored } else { none }
}
