// Searches of a shelf that changes while it's read.
import io
import sim
import system
import tasks
import server/scenarios { CommandResult, run_command, write_file }
import ./harness { output, with_shelf }

fn move(from: Str, to: Str) {
  scenarios.main_host().run_function(() => io.rename(system.any_path(from), system.any_path(to)))
}

// Runs the search once for each of its file operations, with `change` just before that one, and
// `undo` once it has ended.
fn interrupt(search: Str, change: concurrent fn(), undo: fn()) -> List<CommandResult> {
  var results = List<CommandResult>()
  loop {
    (ran, changed) = sim.pause_at_file_operation(
      results.size + 1,
      1m,
      () => run_command("s {search}"),
      _ => change(),
    )
    if changed is none { break }
    results.push(ran)
    undo()
  }

  expect results.size > 10
  results
}

fn is_incomplete(ran: CommandResult) -> Bool {
  ran.exit_code == 3 and ran.stderr.contains("shelf: the answer is incomplete: ")
}

test "a folder that's renamed or moved during a search isn't left out in silence" with scenarios {
  (from, to) = each(("s/Yên Bái", "s/YÊN BÁI"), ("s/Yên Bái/Đất đai", "s/2023/Đất đai"))
  with_shelf(["2023/.keep", "Hà Nội/Đất đai/a", "Yên Bái/Đất đai/b"], () => {
    for ran in interrupt("find 'Đất đai'", () => move(from, to), () => move(to, from)) {
      expect is_incomplete(ran) or (ran.exit_code, ran.stdout.lines().size) == (0, 2)
    }
  })
}

test "a shelf that's renamed during a search isn't read without its labels" with scenarios {
  with_shelf(["Hà Nội/a", "Ba Đình/b"], () => {
    _ = output("within 'Hà Nội' 'Ba Đình'")
    whole = run_command("s find 'Hà Nội'")
    for ran in interrupt("find 'Hà Nội'", () => move("s", "t"), () => move("t", "s")) {
      expect ran == whole or (ran.exit_code, ran.stdout) == (2, "")
    }
  })
}

test "a document that keeps moving is listed once, or the search warns" with scenarios {
  with_shelf(["a/.keep", "b/x", "c/.keep"], () => {
    places = ["s/b/x", "s/a/x", "s/x", "s/c/x"]
    scenarios.wait(1m)
    (ran, _) = simulate(
      only: [],
      () => tasks.all(
        () => run_command("s find"),
        () => {
          var from = places[0]
          for _ in 0..12 {
            scenarios.wait(Duration.from_ms(Sim.below(3)))
            to = places[Sim.below(places.size)]
            move(from, to)
            from = to
          }
        },
      ),
    )

    expect is_incomplete(ran) or (ran.exit_code, ran.stdout.lines().size) == (0, 1)
  })
}

test "a colleague's labels, a hidden file or an edit is no reason to warn" with scenarios {
  with_shelf(["Huế/a", "Vinh/b"], () => {
    whole = run_command("s find")
    scenarios.wait(1m)
    (ran, _) = simulate(
      only: [],
      () => tasks.all(
        () => run_command("s find"),
        () => {
          write_file("s/Huế/.DS_Store", "")
          for round in 0..3 {
            write_file("s/Vinh/b", "draft {round}")
            _ = output("label kind{round} Huế")
          }
        },
      ),
    )

    expect ran == whole
  })
}

// Gives a folder or a document one of three names, in any folder. The numbers choose them.
data Move { item: u8, folder: u8, name: u8 }

type Moves = List<Move> where 1 <= it.size <= 4

// Makes those of the moves that can be made, and returns their paths.
fn make_moves(moves: [Move]) -> List<(Text, Text)> {
  moves.filter_map(choice => {
    entries = scenarios.main_host().run_function(() => io.walk("s", _ => true))
    items = entries.map(entry => "{entry.path}")
    folders =
      ["s"] + entries.filter(entry => entry.stat.kind is :folder).map(entry => "{entry.path}")
    from = items[choice.item % items.size]
    to = "{folders[choice.folder % folders.size]}/{["a", "b", "c"][choice.name % 3]}"
    if items.has(to) or to.starts_with("{from}/") { return none }
    move(from, to)
    (from, to)
  })
}

test "whatever moves, and whenever, a search shows the shelf before or after, or warns" (
  moves: Moves,
  is_survey: Bool,
  is_shelf_new: Bool,
) with scenarios {
  set_time_limit(120s)
  with_shelf(["0", "a/1", "a/b/2", "b/3"], () => {
    search: Str = if is_survey { "survey" } else { "find" }
    made = make_moves(moves)
    after = run_command("s {search}")
    for (from, to) in made.reversed() { move(to, from) }
    before = run_command("s {search}")
    expect before.exit_code == 0 and after.exit_code == 0

    age = if is_shelf_new { 0s } else { 1m }
    scenarios.wait(age)
    results = interrupt(
      search,
      () => for (from, to) in made { move(from, to) },
      () => {
        for (from, to) in made.reversed() { move(to, from) }
        scenarios.wait(age)
      },
    )

    for ran in results { expect ran == before or ran == after or is_incomplete(ran) }
  })
}
