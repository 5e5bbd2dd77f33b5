// Finds the odd folder that's filed below one of its own kind, as Huế is in Hà Nội/Huế/Đất đai.
//
// Inference takes the names on a path to be of different kinds. If it saw such a folder, it would
// doubt both provinces and all their neighbors, and the path would never be flagged.
import ./outline { Outline, PlaceNumber }

// Volunteers who file in different orders nest far more paths than one in this many.
const paths_per_stray = 10

// Returns the places that are below a peer, or none of them if they're someone's way of filing.
// Two names are peers if neither is ignored, and their shallowest places are equally deep.
pub fn find(shape: Outline, ignored: [Bool]) -> Set<PlaceNumber> {
  depths = shallowest_depths(shape)
  folders = count_in_branches(shape, _ => true)
  ends = count_in_branches(shape, place => place.children.is_empty())
  var strays = Set<PlaceNumber>()

  // For each name, how many folders have it on their path, and how many of those have a peer too.
  var with_name = List.filled(shape.names.size, 0), with_peer = List.filled(shape.names.size, 0)
  for number, place in shape.places {
    with_name[place.name] += folders[number]
    if ignored[place.name] { continue }
    peer = shape.names_above(number).first_where(
      name => name != place.name and not ignored[name] and depths[name] == depths[place.name]
    ) else continue
    strays.add(number)
    for name in [place.name, peer] { with_peer[name] += folders[number] }
  }

  paths = shape.places.count(place => place.children.is_empty())
  are_few = strays.keys().sum(number => ends[number]) <= max(1, paths / paths_per_stray)
  is_habit = shape.places.any(place => 2 * with_peer[place.name] > with_name[place.name])
  if are_few and not is_habit { strays } else { Set() }
}

fn shallowest_depths(shape: Outline) -> List<Int> {
  var depths = List.filled(shape.names.size, Int.max_value())
  for place in shape.places { depths[place.name] = min(depths[place.name], place.depth) }
  depths
}

// For each place, counts those that pass the test among itself and all that's below it.
fn count_in_branches(shape: Outline, passes: fn(outline.Place) -> Bool) -> List<Int> {
  var counts = shape.places.map(place => if passes(place) { 1 } else { 0 })
  for number, place in reverse shape.places {
    if place.parent is some(parent) { counts[parent] += counts[number] }
  }

  counts
}
