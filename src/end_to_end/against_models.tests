// Compares the program with the two models, mostly on generated shelves and staff commands.
import server/scenarios { run_command, write_file }
import ./harness { cells, output, saved_labels, survey_rows, with_shelf }
import ./shelf_model { Shelf }
import ./staff_model { Staff }

type StaffCommands = List<staff_model.Command> where it.size <= 10

// Runs the command on both the program and the model, and compares what they say.
fn run_both(edit staff: Staff, command: staff_model.Command) {
  staff = staff.after(command) catch refusal {
    saved = saved_labels()
    ran = run_command("s {command.line()}")
    expect ran.exit_code == 2 and ran.stdout == "" and ran.stderr.contains(refusal.wording)
    expect saved_labels() == saved
    return
  }

  expect output(command.line(), staff.warnings_after(command)) == staff.reply(command)
}

fn check_staff_commands(commands: [staff_model.Command]) {
  with_shelf(["2023/Hue/Huế/Huệ/Thuế/a"], () => {
    var staff = Staff()
    for command in commands {
      run_both(edit staff, command)
      rows = survey_rows()
      for name in staff_model.Name.all {
        expect rows.count(row => row[1] == name.shown)
          == if staff.label(name) == name { 1 } else { 0 }
        row = rows.first_where(each => each[1] == name.shown) else continue
        remark = row[3..].join("")
        included = remark.split_text("; ").filter(part => part.starts_with("includes"))
        expect included.map(part => copy part).sorted() == staff.remarks(name).sorted()
        expect remark.ends_with(staff.within_remark(name) else "")
        expect remark.count("within") == if staff.within_remark(name) is none { 0 } else { 1 }
        match staff.role(name) {
          :labelled(kind) => expect row[0] == kind.shown and remark.starts_with("staff label")
          :ignored => expect row[0] == "Ignored"
          :unlabelled => expect row[0] == "Not placed" or remark.starts_with("inferred")
        }
      }
    }
  })
}

test "a run of staff commands is saved and read back as a model says" (commands: StaffCommands)
    with scenarios {
  set_time_limit(120s)

  // Splitting every name brings out the roles that a join was hiding.
  check_staff_commands(commands + [:split([:year, :bare, :composed]), :split([:dotted, :tax])])
}

test "a name's own label outlasts a join, a relabelling and a refusal" with scenarios {
  check_staff_commands([
    :label(:province, [:bare, :dotted]),
    :join(:decomposed, [:bare, :tax]),
    :label(:topic, [:composed]),
    :join(:year, [:tax, :dotted]),
    :unlabel([:tax]),
    :join(:year, [:tax, :dotted]),
    :split([:bare, :year]),
  ])
}

test "a borrowed label outlasts the name that it came from, and is never kept" with scenarios {
  check_staff_commands([
    :label(:province, [:bare]),
    :join(:composed, [:bare, :dotted]),
    :ignore([:dotted]),
    :split([:dotted]),
    :join(:tax, [:composed]),
    :label(:topic, [:tax]),
    :split([:tax, :composed, :bare]),
  ])
}

// A folder, and how many documents are directly in it.
data Filing { folder: List<staff_model.Word>, documents: Int }
  where folder.size <= 4 and 0 <= documents <= 2

type Filings = List<Filing> where it.size <= 8

// Makes the shelf and runs the staff commands, and returns the model of the result.
fn build_shelf(filings: [Filing], commands: [staff_model.Command]) -> Shelf {
  var shelf = Shelf { folders: [], documents: [], staff: Staff(), guesses: Map() }
  for filing in filings {
    path = "s/{staff_model.spelled(filing.folder, "/")}".trim_suffix("/")
    write_file("{path}/.keep", "")
    for depth in 1..=filing.folder.size { shelf.folders.push_unique(filing.folder[..depth]) }
    for _ in 0..filing.documents {
      // These names sort before those of all folders.
      document = shelf_model.Document {
        folder: filing.folder,
        name: shelf.documents.size.zero_pad(3),
      }

      write_file("s/{document.path()}", "advice")
      shelf.documents.push(document)
    }
  }

  shelf.folders.sort_by(folder => folder.map(word => word.spelling))
  shelf.documents.sort_by(document => document.folder.map(word => word.spelling))
  for command in commands { run_both(edit shelf.staff, command) }
  for row in survey_rows()
      .filter(row => row.last() is some(remark) and remark.starts_with("inferred")) {
    name = staff_model.Name.all.first_where(each => each.shown == row[1]) else panic("{row}")
    shelf.guesses[name] =
      staff_model.Kind.all.first_where(each => each.shown == row[0]) else panic("{row}")
  }

  shelf
}

// Returns the lines that aren't blank, without the padding between cells.
fn unpadded(command: Str, warnings: Str = "") -> List<Text> {
  output(command, warnings).lines().filter(line => not line.is_empty()).map(line => {
    " ".repeat(line.size - line.trim_start().size) + cells(line).join("  ")
  })
}

fn check_survey(shelf: Shelf) {
  documents = shelf.documents.size.with_noun("document", "documents")
  expect unpadded("survey")[0]
    == "{documents} in {shelf.folders.size.with_noun("folder", "folders")}"

  rows = survey_rows()
  for name in staff_model.Name.all {
    counts = rows.filter(row => row[1] == name.shown).map(row => row[2])
    expect counts == if shelf.has(name) { ["{shelf.under([name]).size}"] } else { [] }
  }

  unmatched = rows.filter(row => row[0].ends_with("match nothing")).map(row => row[1].cut('.').0)
  missing = shelf.staff.given().filter(name => not shelf.has(shelf.staff.label(name)))
  expect unmatched.map(remark => copy remark).sorted()
    == missing.map(name => "no folder is named {name.shown}").sorted()

  flagged = rows.filter(row => row[0].starts_with("Flagged")).map(row => row[1..].join(" "))
  expect flagged == shelf.folders.filter_map(folder => {
    count = shelf.documents.count(document => document.folder == folder)
    "{staff_model.spelled(folder, "/")}/ {count} {try shelf.flag(folder)}"
  })
}

fn check_queries(shelf: Shelf, words: [staff_model.Word], order: [staff_model.Kind]) {
  typed = staff_model.spelled(words, " ")
  chosen = words.filter_map(word => shelf.subject(word))
  if chosen.size < words.size {
    for verb in ["find", "browse", "scattered"] {
      expect run_command("s {verb} {typed}").exit_code == 1
    }

    return
  }

  warnings = shelf.warnings(words)
  expect unpadded("find {typed}", warnings)
    == shelf.under(chosen).map(document => "s/{document.path()}")
  expect unpadded("scattered {typed}", warnings) == shelf.scattered(chosen)
  expect unpadded("browse {typed}", warnings) == shelf.browse(chosen, [], [])

  known = order.filter(kind => shelf.kinds().has(kind))
  by = known.map(kind => " --by {kind.shown}").join("")
  expect unpadded("browse {typed}{by}", warnings) == shelf.browse(chosen, [], known)
  for kind in order.filter(each => not known.has(each)) {
    expect run_command("s browse {typed} --by {kind.shown}").exit_code == 1
  }
}

fn check_callers(
  shelf: Shelf,
  words: [staff_model.Word],
  caller_words: [staff_model.Word],
  kind: staff_model.Kind,
) {
  typed = staff_model.spelled(words, " ") + " --for " + staff_model.spelled(caller_words, " --for ")
  chosen = words.filter_map(word => shelf.subject(word))
  callers = caller_words.filter_map(word => shelf.caller(word))
  if chosen.size < words.size or callers.size < caller_words.size {
    for verb in ["find", "browse"] { expect run_command("s {verb} {typed}").exit_code == 1 }
    return
  }

  warnings = shelf.warnings(words, caller_words)
  expect unpadded("find {typed}", warnings)
    == shelf.under(chosen, callers).map(each => "s/{each.path()}")
  expect unpadded("browse {typed}", warnings) == shelf.browse(chosen, callers, [])
  if shelf.kinds().has(kind) {
    for by in [kind.shown, kind.unaccented] {
      expect unpadded("browse {typed} --by {by}", warnings) == shelf.browse(chosen, callers, [kind])
    }
  }
}

test "every list, count and flag matches a model, whatever staff have said" (
  filings: Filings,
  commands: StaffCommands,
  words: staff_model.Words,
  order: [staff_model.Kind; 3],
) with scenarios {
  set_time_limit(120s)
  with_shelf([".keep"], () => {
    // The examples come first so that most shelves have something to infer from.
    examples: List<staff_model.Command> = [:label(:province, [:composed]), :label(:topic, [:tax])]
    shelf = build_shelf(filings, examples + commands)
    check_survey(shelf)
    for size in 0..=words.size { check_queries(shelf, words[..size], order) }
  })
}

// Generated commands seldom leave both a join and two provinces, so this starts with them.
test "every answer matches the model where a name is joined and two are provinces" (
  filings: Filings,
  first: staff_model.Word,
  second: staff_model.Word,
) with scenarios {
  set_time_limit(120s)
  with_shelf([], () => {
    chosen = [first, second]
    shelf = build_shelf(filings + chosen.map(word => Filing { folder: [word], documents: 1 }), [
      :join(:composed, [:bare]),
      :label(:province, [:composed, :dotted]),
      :label(:topic, [:tax]),
    ])

    check_queries(shelf, [], [:province])
    check_queries(shelf, chosen, [:province])
  })
}

type Links = List<(staff_model.Word, staff_model.Word)> where it.size <= 8

test "every answer, and each caller's, matches the model where names have kinds and are nested" (
  filings: Filings,
  kinds: [staff_model.Kind?; 6],
  links: Links,
  words: staff_model.Words,
  kind: staff_model.Kind,
) with scenarios {
  set_time_limit(120s)
  with_shelf([".keep"], () => {
    var commands = List<staff_model.Command>()
    for at, word in staff_model.Word.all {
      if kinds[at] is some(given) { commands.push(:label(given, [word])) }
    }

    for (inner, outer) in links { commands.push(:within(outer, [inner])) }
    shelf = build_shelf(filings, commands)
    check_survey(shelf)
    for size in 0..=words.size { check_queries(shelf, words[..size], [kind]) }
    for word in staff_model.Word.all { check_callers(shelf, [], [word], kind) }
    for size in 0..words.size { check_callers(shelf, words[..size], words[size..], kind) }
  })
}

test "inferred kinds nest and flag as labelled ones do, in every order" with scenarios {
  with_shelf([], () => {
    shelf = build_shelf(
      [
        Filing { folder: [:year, :composed, :tax], documents: 2 },
        Filing { folder: [:year, :dotted, :tax], documents: 1 },
        Filing { folder: [:tax, :decomposed], documents: 1 },
        Filing { folder: [:tax, :dotted], documents: 0 },
        Filing { folder: [:dotted, :bare], documents: 2 },
        Filing { folder: [], documents: 1 },
      ],
      [
        :label(:province, [:composed]),
        :label(:topic, [:tax]),
        :label(:year, [:year]),
        :join(:composed, [:bare]),
      ],
    )

    expect shelf.guesses.get(:dotted) == :province
    expect shelf.flag([:dotted, :bare]) == "! tỉnh: Huệ + Huế"
    check_survey(shelf)
    order = List.filled_by(3, _ => each(staff_model.Kind.all))
    check_queries(shelf, [], order)
    check_queries(shelf, [:dotted], order)
  })
}

test "joining two lone names and splitting them changes no answer" (
  filings: Filings,
  commands: StaffCommands,
  first: staff_model.Word,
  second: staff_model.Word,
) with scenarios {
  set_time_limit(120s)
  with_shelf([".keep"], () => {
    // One of the two starts with a label, so that most joins have one to pass on.
    example: List<staff_model.Command> = [:label(:province, [each(first, second)])]
    var staff = build_shelf(filings, example + commands + [:split([first, second])]).staff
    both = "{first.spelling} {second.spelling}"
    questions: List<Text> = [
      "survey",
      "browse",
      "browse --by tỉnh",
      "scattered",
      "find {both}",
      "split {both}",
    ]
    before = questions.map(question => run_command("s {question}"))
    run_both(edit staff, :join(first, [second]))  // One that's refused mustn't change them either.
    run_both(edit staff, :split([each(first, second)]))
    expect questions.map(question => run_command("s {question}")) == before
  })
}
