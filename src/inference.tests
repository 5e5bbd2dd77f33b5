import random

// Returns the guesses as sorted "name=kind" words. Paths and examples have spaces between them.
fn guessed(paths: Str, labelled: Str) -> Text {
  var staff = Labels()
  for example in labelled.words() {
    (name, kind) = example.cut('=')
    staff.set_role(
      names.id(name),
      if kind is some(text) { :kind(names.kind(text)) } else { :ignored },
    )
  }

  folders = paths.words().map(path => path.split('/').map(name => names.id(name)))
  guesses = infer(Outline(folders), staff)
  spellings = Set.of(paths.replace("/", " ").words().list()).keys().sorted()
  spellings.filter_map(name => "{name}={(try guesses.get(names.id(name))).kind.text}").join(" ")
}

// In these tests, p is a province, t a topic and y a year. The first of each is staff's example.
const examples = "p1=p t1=t y1=y"

test "a kind spreads to siblings, and from them to other branches" {
  expect guessed("a/p1 a/p2 b/p2 b/p3 c/x", examples) == "p2=p p3=p"
}

test "an only child takes the kind of its cousins" {
  expect guessed("p1/t1 p2/t2", examples) == "p2=p t2=t"
}

test "kinds that share the top folder are told apart by what they hold" {
  paths = "p1/t1 p1/t2 p2/t1 y1/p1/t3 y2/p3/t2 t1/p2/y1 t4/p4/y2"
  expect guessed(paths, examples) == "p2=p p3=p p4=p t2=t t3=t t4=t y2=y"
}

test "a kind with no example isn't mistaken for its neighbors" {
  expect guessed("p1/t1/y1 p2/t2/y2 y1/p1/t1 y2/p2/t1", "p1=p t1=t") == "p2=p t2=t"
}

test "volunteers' own folders get no kind" {
  expect guessed("lan/p1/t1 lan/p2/t2 minh/y1/p2 minh/y2/p1", examples) == "p2=p t2=t y2=y"
}

test "a province filed inside another is still a province, and so is the outer one" {
  paths = "a/p1/t1 a/p2/t1 a/p2/t2 a/p2/p3/t1 b/y1/p1 b/y1/p3"
  expect guessed(paths, examples) == "p2=p p3=p t2=t"
}

test "a few paths in another order aren't taken for second provinces" {
  usual = List.filled_by(20, n => "p{1 + n % 2}/t1/case{n}").join(" ")
  other = each("y1/p1/t1", "y1/p1/t1 y2/p2/t1", "t1/p2")
  expect guessed("{usual} {other}", "p1=p t1=t") == "p2=p"
}

test "a last folder doesn't become a province just because its path lacks one" {
  expect guessed("y1/p1/t1 t1/y1/case7 t1/y1/case8", examples) == ""
}

test "a tie is left open" { expect guessed("a/p1 a/x b/t1 b/x", examples) == "" }

test "one stray place doesn't outweigh the others" {
  expect guessed("a/p1/t1/x a/p2/t1/x a/x", examples) == "p2=p"
}

test "an ignored name gets no guess" { expect guessed("p1 p2 x", "p1=p x") == "p2=p" }

test "an ignored name at two levels doesn't unsettle its neighbors" {
  expect guessed("p1/old p2/old p3 old", "p1=p old") == "p2=p p3=p"
}

expect guessed("", examples) == ""
expect guessed("p1/t1 p2/t2", "") == ""

type Word = p1 | p2 | p3 | t1 | t2 | y1 | y2 | x

test "the order of folders and of examples makes no difference" (paths: List<List<Word>>) {
  texts = paths.map(path => path.map(word => word.name).join("/"))
  expect guessed(texts.join(" "), examples) == guessed(texts.reversed().join(" "), "y1=y t1=t p1=p")
}

// Three volunteers each file 100 documents in an order of their own, and one in twenty leaves a
// level out.
fn made_up_shelf(seed: Int, has_own_folders: Bool) -> Text {
  var rng = random.new(seed), paths = List<Text>()
  for volunteer in 0..3 {
    var order = [("p", 20), ("t", 10), ("y", 5)]
    rng.shuffle(edit order)
    for _ in 0..100 {
      var path = order.map(((kind, count)) => "{kind}{1 + rng.below(count)}")
      if rng.below(20) == 0 { _ = path.remove(rng.below(3)) }
      if has_own_folders { path.insert(0, "v{volunteer}") }
      paths.push(path.join("/"))
    }
  }

  paths.join(" ")
}

test "one example of each kind is enough for made-up shelves" {
  words = guessed(made_up_shelf(each(0..15), each(true, false)), examples).words().list()
  expect words.filter(word => word[0] != word[word.size - 1]) == []
  expect words.size == 19 + 9 + 4
}

type Number = Int where 1 <= it <= 6
type Filings = List<[Number; 3]> where it.size <= 12

test "where all file in one order, a path with a second province changes no guess" (more: Filings) {
  filings: List<[Number; 3]> = [[1, 1, 1], [2, 2, 2]]
  for order in ["p", "pt", "tp", "pty", "ypt", "typ"] {
    paths = (filings + more).map(numbers => {
      List.filled_by(order.size, level => "{Char(order[level])}{numbers[level]}")
    })

    shelf = paths.map(path => path.join("/")).join(" ")
    before = guessed(shelf, examples)
    for path in paths.filter(each => not each.has("p2")) {
      // The second province goes anywhere below the first, and may end the path.
      for at in 1..=path.size {
        if not order[..at].has('p') { continue }
        for rest in [path[at..], []] {
          expect guessed("{shelf} {(path[..at] + ["p2"] + rest).join("/")}", examples) == before
        }
      }
    }
  }
}

test "an ignored archive changes no guess, wherever it is" (more: Filings, picks: Filings) {
  filings: List<[Number; 3]> = [[1, 1, 1], [2, 2, 2]]
  paths = (filings + more).map(numbers => "p{numbers[0]}/t{numbers[1]}/y{numbers[2]}")
  archives = picks.map(numbers => {
    path = paths[numbers[0] % paths.size].split('/').list()
    (path[..numbers[1] % 4] + ["old"]).join("/")
  })

  for labelled in ["p1=p", "t1=t", examples] {
    for second_province in ["", "p1/p2"] {
      shelf = "{(paths + archives).join(" ")} {second_province}"
      expect guessed(shelf, "{labelled} old") == guessed(paths.join(" "), labelled)
    }
  }
}

// In each week, < is the case that it shares with the week before, and > with the week after.
test "a long chain is followed quickly, and only cases are taken for cases" {
  week = each("w/< w/>", "w/</forms w/>/forms", "w/y1/< w/y2/>", "w/< w/> w/old w/>/forms")
  paths = List.filled_by(10_000, n => {
    week.replace("w", "w{n}").replace("<", "c{n}").replace(">", "c{n + 1}")
  })

  cases = List.filled_by(10_000, n => "c{n + 1}").sorted().map(name => "{name}=c")
  expect guessed(paths.join(" "), "c0=c y1=y y2=y old") == cases.join(" ")
}

test "a chain stops at a name that's nested with it" {
  ending = each(
    "z/x z/x/end/a z/x/end/b",
    "z/x a/end/x b/end/x",
    "z/c38/end z/c38/x",
    "z/x/c30/a z/x/c30/b",
  )
  chain = List.filled_by(40, n => "w{n}/c{n} w{n}/c{n + 1}").join(" ")
  words = guessed("{chain} w39/end z/end {ending}", "c0=c t1=t").words().list()
  expect words.has("end=c") and not words.has("x=c")
}

test "two kinds that spread along one chain meet in a tie" {
  chain = List.filled_by(100, n => "w{n}/c{n} w{n}/c{n + 1}").join(" ")
  words = guessed(chain, "c0=a c100=b").words().list()
  expect words.size == 98 and words.has("c49=a") and words.has("c51=b")
}
