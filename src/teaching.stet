// The commands with which staff say what names mean.
import ./labels { Labels, Role, role_text }
import ./labels_file
import ./names
import ./report { Report }

pub type Change = set_role(Role?) | join | split

pub data JoinRefused { name: Text, other: Text, conflict: labels.Conflict }

pub JoinRefused is Shown {
  fn text(self) -> Text {
    roles = "one is {role_text(@conflict.first)} and the other is {role_text(@conflict.second)}"
    "can't join {@name} and {@other}: {roles}. Unlabel one first"
  }
}

// Saves the change for all the names or for none, and returns a line on where each now stands.
pub fn teach(shelf: Path, change: Change, spellings: [Text]) -> Report {
  staff = labels_file.change(shelf, saved => apply(edit saved, change, spellings))
  var out = Report()
  for spelling in spellings { out.add(describe(staff, names.id(spelling))) }
  out
}

fn apply(edit staff: Labels, change: Change, spellings: [Text]) {
  for spelling in spellings {
    name = staff.spell(spelling)
    match change {
      :set_role(role) => staff.set_role(name, role)
      :split => staff.split(name)
      :join => staff.join(names.id(spellings[0]), name) catch conflict {
        fail JoinRefused { name: spellings[0], other: spelling, conflict }
      }
    }
  }
}

fn describe(staff: Labels, name: names.Id) -> Text {
  role = role_text(staff.role_of(name))
  target = staff.joins.get(name) else return "{staff.spelling_of(name)}: {role}"
  "{staff.spelling_of(name)}: {role}, listed under {staff.spelling_of(target)}"
}
