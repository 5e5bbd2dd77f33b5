// Saves staff's labels at the top of the shelf, where everyone who uses it shares them.
import io
import json { Json }
import ./labels { Labels, Role }
import ./names { Id }

// Names are saved as they're spelled and not by id, so people can read the file, and it doesn't
// depend on one version of Unicode's tables.
data Saved { names: List<Entry> }
data Entry { name: Text, kind: Text?, ignored: Bool = false, joined_to: Text? }

Saved is Json { is_saved = true }
Entry is Json

pub data Damaged { reason: Text }

pub Damaged is Shown {
  fn text(self) -> Text { ".shelf-labels.json is damaged: {@reason}" }
}

pub fn load(shelf: Path) -> Labels {
  decode(io.read("{shelf}/.shelf-labels.json") catch io.Error { reason: :missing, .. } {
    return Labels()
  })
}

// Changes the saved labels and returns them. Other runs wait their turn, and if `edit_labels` fails
// or the file is damaged, nothing is saved.
pub fn change<E>(shelf: Path, edit_labels: fn(edit Labels) fails E) -> Labels {
  var staff = Labels()
  io.update("{shelf}/.shelf-labels.json", contents => {
    staff = if contents is some(saved) { decode(saved) } else { Labels() }
    edit_labels(edit staff)
    encode(staff)
  })

  staff
}

fn encode(staff: Labels) -> List<u8> {
  var mentioned = Set.of(staff.roles.keys())
  for joined, target in staff.joins { mentioned.extend([target, joined]) }
  entries = mentioned.map(name => Entry {
    name: staff.spelling_of(name),
    kind: if staff.roles.get(name) is some(:kind(kind)) { kind.text } else { none },
    ignored: staff.roles.get(name) is some(:ignored),
    joined_to: staff.joins.get(name).map(target => staff.spelling_of(target)),
  })

  lines = entries.sorted_by(entry => entry.name[..]).map(entry => "\n  {json.encode(entry)}")
  "\{\"names\": [{lines.join(",")}\n]}\n".into_bytes()
}

fn decode(contents: [u8]) -> Labels {
  saved = json.decode_saved<Saved>(contents) catch e { fail Damaged { reason: "{e}" } }
  var staff = Labels(), seen = Set<Id>()
  for entry in saved.names {
    name = staff.spell(entry.name)
    if not seen.add(name) { fail Damaged { reason: "{entry.name} is in it twice" } }
    if entry.joined_to is some(spelling) {
      target = staff.spell(spelling)
      staff.join(target, name) catch _ { panic("no name has a role yet, so none can conflict") }
    }
  }

  // A joined name's role also goes to its label, so the labels' own roles have to come last.
  for entry in saved.names.sorted_by(each => each.joined_to is none) {
    staff.set_role(names.id(entry.name), entry.role())
  }

  staff
}

fn Entry.role(self) -> Role? {
  kind = @kind else return if @ignored { :ignored } else { none }
  if @ignored {
    fail Damaged { reason: "{@name} is ignored, but has a kind" }
  }

  :kind(names.kind(kind))
}
