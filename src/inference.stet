// Infers the kinds of names from where they occur, and never from how they're spelled.
//
// It works in rounds. Each place of an unknown name casts at most one vote, for the kind of a known
// name in a similar place. Only the names with the strongest sort of clue are settled in a round,
// since they're witnesses in the next, and a wrong guess would spread.
import ./labels { Labels }
import ./names { Id, Kind }
import ./outline { NameNumber, Outline, Place, PlaceNumber }
import ./strays

// How a name's place resembles a witness's. `wording` goes before the witness's name.
pub table Clue  | strength: Int | wording: Str {
  sibling       | 3             | "sits beside"
  cousin        | 3             | "sits in the same position as"
  same_contents | 2             | "is filed like"
  same_depth    | 1             | "is as deep and holds the same as"
  elimination   | 0             | "is filed with every other kind, like"
}

pub data Guess { kind: Kind, clue: Clue, witness: Id }

// A round goes over the whole shelf, and takes a kind just one step along a chain, such as weeks
// that each share a case with the next. So after this many, a round follows chains to their ends.
const short_rounds = 16

// A position in the list of the kinds that staff have used.
type KindNumber = Int

data Vote { kind: KindNumber, clue: Clue, witness: NameNumber }

// Places to compare with each other.
type Circle =
  | siblings(PlaceNumber?)
  // Places whose paths are the same once each known name is replaced by its kind.
  | cousins(pattern: Int)
  | level(depth: Int)
  // Places directly inside one kind, wherever that is. Those that end a path are kept apart.
  | inside(parent_kind: KindNumber, ends_path: Bool)

type PatternStep = known(KindNumber) | unknown(NameNumber)

// What the names that are known so far say about each place.
data Round {
  kinds: List<KindNumber?>,
  // The kind of most of the known folders directly inside it.
  contents: List<KindNumber?>,
  // For each kind and place, whether that kind is above the place, and whether it's below.
  is_above: List<List<Bool>>,
  is_below: List<List<Bool>>,
  patterns: List<Int>,
  // The names in each circle of siblings or cousins.
  members: Map<Circle, Set<NameNumber>> = Map(),
  // One known name of each kind in a circle. A key with contents covers only the places that have
  // those, and one without covers them all.
  witnesses: Map<(Circle, KindNumber?), Map<KindNumber, NameNumber>> = Map(),
  // The circles that show signs of holding several kinds.
  mixed: Set<Circle> = Set(),
}

// Returns a guess for each name that has no role from staff, if there's enough to go on.
pub fn infer(as_filed: Outline, staff: Labels) -> Map<Id, Guess> {
  shape = as_filed.without(strays.find(as_filed, ignored_names(as_filed, staff)))
  ignored = ignored_names(shape, staff)
  var kinds = Set<Kind>(), known = List<KindNumber?>(), open = Map<NameNumber, List<PlaceNumber>>()
  for label in shape.names {
    role = staff.role_of(label)
    if role is none { open[known.size] = [] }
    if role is some(:kind(kind)) {
      kinds.add(kind)
      known.push(kinds.position(kind))
    } else {
      known.push(none)
    }
  }

  for number, place in shape.places {
    if edit open.get(place.name) is some(places) { places.push(number) }
  }

  var guesses = Map<Id, Guess>(), rounds = 0
  loop {
    var round = Round(shape, known, ignored, kinds.size)
    elected =
      open.filter_map((name, places) => round.elect(shape, places).map(vote => (name, vote)))
    strongest = elected.map(((_, vote)) => vote.clue.strength).max() else return guesses
    var winners = Map.of_pairs(elected.filter(((_, vote)) => vote.clue.strength == strongest))
    rounds += 1
    if rounds > short_rounds { round.follow_chains(shape, open, edit winners) }
    for name, vote in winners {
      known[name] = vote.kind
      _ = open.swap_remove(name)
      guesses[shape.names.key_at(name)] = Guess {
        kind: kinds.key_at(vote.kind),
        clue: vote.clue,
        witness: shape.names.key_at(vote.witness),
      }
    }
  }
}

fn ignored_names(shape: Outline, staff: Labels) -> List<Bool> {
  shape.names.map(label => staff.role_of(label) is some(:ignored))
}

fn Round.new(shape: Outline, known: [KindNumber?], ignored: [Bool], kind_count: Int) -> Round {
  kinds = shape.places.map(place => known[place.name])
  var round = Round {
    contents: shape.places.map(place => majority(place.children.filter_map(child => kinds[child]))),
    is_above: List.filled_by(kind_count, kind => find_above(shape, kinds, kind)),
    is_below: List.filled_by(kind_count, kind => find_below(shape, kinds, kind)),
    patterns: number_patterns(shape, kinds),
    kinds,
  }

  for number, place in shape.places {
    // An ignored name says nothing about its neighbors, and nor does the second province on a path.
    if ignored[place.name] { continue }
    if kinds[number] is some(kind) and round.is_above[kind][number] { continue }
    siblings = Circle.siblings(place.parent)
    cousins = Circle.cousins(round.patterns[number])
    for circle in [siblings, cousins] { round.members.get_or_insert(circle, Set()).add(place.name) }

    kind = kinds[number] else continue
    for circle in [siblings, cousins, :level(place.depth), round.widest_circle(place)] {
      for contents in [none, round.contents[number]] {
        round.add_witness(circle, contents, kind, place.name)
      }
    }
  }

  for circle in round.members.keys() { round.note_if_mixed(shape, circle) }
  round
}

fn Round.add_witness(
  edit self,
  circle: Circle,
  contents: KindNumber?,
  kind: KindNumber,
  name: NameNumber,
) {
  _ = @witnesses.get_or_insert((circle, contents), Map()).get_or_insert(kind, name)
}

fn Round.note_if_mixed(edit self, shape: Outline, circle: Circle) {
  witnesses = @witnesses.get((circle, none)) else return
  if witnesses.size > 1 or shape.any_nested(@members[circle]) { @mixed.add(circle) }
}

fn find_above(shape: Outline, kinds: [KindNumber?], kind: KindNumber) -> List<Bool> {
  var is_above = List<Bool>()
  for place in shape.places {
    is_above.push(place.parent is some(parent) and (kinds[parent] == kind or is_above[parent]))
  }

  is_above
}

// At least half of a place's subfolders have to lead to the kind, so that a stray one doesn't
// count.
fn find_below(shape: Outline, kinds: [KindNumber?], kind: KindNumber) -> List<Bool> {
  var is_below = List.filled(shape.places.size, false)
  for number, place in reverse shape.places {
    leading = place.children.count(child => kinds[child] == kind or is_below[child])
    is_below[number] = leading > 0 and 2 * leading >= place.children.size
  }

  is_below
}

// A path seldom names a kind twice, so a place is unlikely to be of one that its paths already
// have.
fn Round.is_taken(self, kind: KindNumber, place: PlaceNumber) -> Bool {
  @is_above[kind][place] or @is_below[kind][place]
}

fn Round.widest_circle(self, place: Place) -> Circle {
  if place.parent is some(parent) and @kinds[parent] is some(kind) {
    return :inside(kind, place.children.is_empty())
  }

  :siblings(place.parent)
}

// Gives cousins the same number.
fn number_patterns(shape: Outline, kinds: [KindNumber?]) -> List<Int> {
  var patterns = List<Int>(), numbers = Map<(Int, PatternStep), Int>()
  for place in shape.places {
    parent = place.parent else {
      patterns.push(0)
      continue
    }

    step: PatternStep = if kinds[parent] is some(kind) {
      :known(kind)
    } else {
      :unknown(shape.places[parent].name)
    }

    next = numbers.size + 1
    patterns.push(numbers.get_or_insert((patterns[parent], step), next))
  }

  patterns
}

// Makes each winner a witness in its circles that had none, and adds the names that then win too.
// A name that shares a path with a winner is left for the next round, which will take that in.
fn Round.follow_chains(
  edit self,
  shape: Outline,
  open: Map<NameNumber, List<PlaceNumber>>,
  edit winners: Map<NameNumber, Vote>,
) {
  var waiting = winners.keys(), tried = Set.of(waiting)
  while not waiting.is_empty() {
    var reached = Set<Circle>()
    for name in waiting {
      for place in open[name] {
        tried.extend(shape.names_above(place))
        if is_under(shape, place, winners) or @is_above[winners[name].kind][place] { continue }
        for circle in [Circle.siblings(shape.places[place].parent), :cousins(@patterns[place])] {
          if @witnesses.has((circle, none)) and not reached.has(circle) { continue }
          reached.add(circle)
          @add_witness(circle, none, winners[name].kind, name)
        }
      }
    }

    waiting.clear()
    for circle in reached { @note_if_mixed(shape, circle) }
    for circle in reached {
      for name in @members[circle] {
        places = open.get(name) else continue
        if not tried.add(name) or places.any(place => is_under(shape, place, winners)) { continue }
        if @elect(shape, places) is some(vote) and vote.clue is :sibling | :cousin {
          winners[name] = vote
          waiting.push(name)
        }
      }
    }
  }
}

fn is_under(shape: Outline, place: PlaceNumber, winners: Map<NameNumber, Vote>) -> Bool {
  shape.names_above(place).any(name => winners.has(name))
}

// Returns the best vote for the kind that most of a name's votes agree on. There's none if more of
// its places speak against that kind than for it.
fn Round.elect(self, shape: Outline, places: [PlaceNumber]) -> Vote? {
  votes = places.filter_map(place => @vote(shape, place))
  kind = try majority(votes.map(vote => vote.kind))
  agreeing = votes.filter(vote => vote.kind == kind)
  if agreeing.size < places.count(place => @is_taken(kind, place)) { return none }
  try agreeing.max_by(vote => vote.clue.strength)
}

fn Round.vote(self, shape: Outline, number: PlaceNumber) -> Vote? {
  place = shape.places[number]
  @vote_among(:siblings(place.parent), number, :sibling)
    else @vote_among(:cousins(@patterns[number]), number, :cousin)
    else @vote_by_contents(:level(place.depth), number, :same_depth)
    else @vote_by_elimination(@widest_circle(place), number)
}

// Volunteers who share a folder put different kinds side by side in it. There, being a neighbor
// isn't enough, and a witness also has to hold the same kind of thing.
fn Round.vote_among(self, circle: Circle, place: PlaceNumber, clue: Clue) -> Vote? {
  if @mixed.has(circle) {
    @vote_by_contents(circle, place, :same_contents)
  } else {
    @sole_witness(circle, none, place, clue)
  }
}

fn Round.vote_by_contents(self, circle: Circle, place: PlaceNumber, clue: Clue) -> Vote? {
  @sole_witness(circle, try @contents[place], place, clue)
}

fn Round.vote_by_elimination(self, circle: Circle, place: PlaceNumber) -> Vote? {
  kind_count = @is_above.size
  taken_count = List.filled_by(kind_count, kind => @is_taken(kind, place)).count(taken => taken)
  if taken_count == 0 or taken_count < kind_count - 1 { return none }
  @sole_witness(circle, none, place, :elimination)
}

// Returns a vote if the witnesses leave exactly one kind that the place could be.
fn Round.sole_witness(
  self,
  circle: Circle,
  contents: KindNumber?,
  place: PlaceNumber,
  clue: Clue,
) -> Vote? {
  possible = (try @witnesses.get((circle, contents))).filter_map((kind, witness) => {
    if @is_taken(kind, place) { none } else { Vote { kind, clue, witness } }
  })

  [vote] = possible else return none
  vote
}

// Returns the item that makes up more than half of the list, so a tie has no winner.
fn majority(items: [KindNumber]) -> KindNumber? {
  middle = try items.sorted().get(items.size / 2)
  if 2 * items.count(item => item == middle) > items.size { middle } else { none }
}
