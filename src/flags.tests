import ./labels { Labels }
import ./listing { Listing }
import ./shelf_paths

// Letters are of kind x, and digits of kind y. A link such as "ab" puts a within b.
fn shelf_with(path: Str, links: [Text]) -> Catalog {
  var staff = Labels()
  for name in "a b c d e".words() { staff.set_role(staff.spell(name), :kind(names.kind("x"))) }
  for name in "1 2".words() { staff.set_role(staff.spell(name), :kind(names.kind("y"))) }
  for link in links {
    staff.put_within(staff.spell(link[..1]), staff.spell(link[1..]))
  }

  var found = Listing { folders: Map() }
  found.folders[""] = []
  for depth in 1..=shelf_paths.names_in(path).size {
    found.folders[shelf_paths.names_in(path)[..depth].join("/")] = []
  }

  Catalog(found, staff)
}

fn flag_of(path: Str, links: Str) -> Text? {
  shelf = shelf_with(path, links.words().map(link => copy link))
  flag(shelf, shelf.folders[shelf.folders.size - 1])
}

test "labels on one chain aren't flagged, in either order, or through another kind" {
  expect flag_of(each("a/c", "c/a", "a/b/c", "a"), each("ab bc", "a1 1b bc ac")) is none
}

test "a flag lists just the labels that clash, each name before its outer ones" {
  expect flag_of("e/d", "dc ca db ba ea") == "! x: e + d + b + c"
  expect flag_of("a", "ab bd bc de ce") == "! x: c + d"
  expect flag_of("1/a/e", "1e") == "! x: e + a"
  expect flag_of("a/1/2/c/d", "ca da") == "! y: 1 + 2; x: c + d"
}
