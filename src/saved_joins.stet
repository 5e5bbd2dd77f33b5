// Restores the joins in a labels file, and repairs those that were edited by hand into a chain or a
// cycle, or that lead to a name with no role.
import ./labels { Labels, Role }
import ./names { Id }

// The spellings of two names that can't be joined, since one's role would override the other's.
pub data Refusal { name: Text, target: Text }

// A join that a save could have written is restored as it is. Any other was made by hand, so it's
// done as the `join` command would do it, and can't override a role.
pub fn restore(edit staff: Labels, joins: Map<Id, Id>, borrowers: Set<Id>) {
  claim if succeeds {
    every name, target in joins { staff.label_of(name) == staff.label_of(target) }
  }

  // A name that's in no join stays a label by itself.
  claim every name, target in staff.joins {
    (joins.has(name) or joins.values().has(name))
      and (joins.has(target) or joins.values().has(target))
  }

  // Every name keeps its own role, and none gains one.
  claim every name: Id {
    staff.own_role(name) == if borrowers.has(name) { none } else { (old staff).roles.get(name) }
  }

  // That role counts too, unless the name is simply listed under another that has a role, as it is
  // after staff join the two and then relabel the other.
  claim every name: Id {
    if staff.own_role(name) is some(role) {
      staff.role_of(name) == role or simple_joins(joins, (old staff).roles).has(name)
    }
  }

  staff.restore_joins(simple_joins(joins, staff.roles), borrowers)
  for name, target in joins {
    staff.join(target, name) catch _ {
      fail Refusal { name: staff.spelling_of(name), target: staff.spelling_of(target) }
    }
  }
}

// Returns the joins that aren't part of a chain or a cycle, and that have no role to pass on.
fn simple_joins(joins: Map<Id, Id>, roles: Map<Id, Role>) -> Map<Id, Id> {
  claim every name, target in result {
    joins.get(name) == target
      and (roles.has(target) or not roles.has(name))
      and not joins.has(target)
      and not joins.values().has(name)
  }

  targets = Set.of(joins.values())
  var simple = copy joins
  simple.retain((name, target) => {
    (roles.has(target) or not roles.has(name)) and not joins.has(target) and not targets.has(name)
  })

  simple
}
