// A plain model of what the commands that only read should print. It works a document at a time,
// and imports nothing from the program. Its tables have just two spaces between their cells.
import ./staff_model { Kind, Name, Staff, Word, spelled }

pub data Document { folder: List<Word>, name: Text }

pub fn Document.path(self) -> Text { (@folder.map(word => word.spelling) + [@name[..]]).join("/") }

pub data Shelf {
  // Both lists are in the order of a walk. The folders include those that only hold others.
  folders: List<List<Word>>,
  documents: List<Document>,
  staff: Staff,
  // The model doesn't infer. It's told the program's guesses, and holds every command to them.
  guesses: Map<Name, Kind>,
}

fn Shelf.labels(self, words: [Word]) -> List<Name> { words.map(word => @staff.label(word.means)) }

// Returns the labels that the path is under: each of its own, and then what that lies within.
fn Shelf.over(self, folder: [Word]) -> List<Name> {
  Set.of(@labels(folder).flat_map(label => [label] + @staff.outers(label))).keys()
}

pub fn Shelf.has(self, label: Name) -> Bool { @folders.any(folder => @over(folder).has(label)) }

// Returns the label that a word means as a search's subject, or none if it's refused.
pub fn Shelf.subject(self, word: Word) -> Name? {
  if @has(@staff.label(word.means)) { return @staff.label(word.means) }
  only(@accented(word).filter(label => @has(label)))
}

// Returns the same for a word after --for.
pub fn Shelf.caller(self, word: Word) -> Name? {
  own = @staff.label(word.means)
  if @kind(own) is not none { return own }
  if @has(own) {
    none
  } else {
    only(@accented(word).filter(label => @kind(label) is not none))
  }
}

// Returns what a search that answers for these subjects and callers warns of.
pub fn Shelf.warnings(self, subjects: [Word], callers: [Word] = []) -> Text {
  on_shelf = Name.all.filter(name => @has(@staff.label(name)))
  or_with_kind =
    Name.all.filter(name => on_shelf.has(name) or @kind(@staff.label(name)) is not none)
  lines = subjects.flat_map(
    word => @staff.warnings(word, @subject(word) else panic("refused"), on_shelf)
  )
    + callers.flat_map(
      word => @staff.warnings(word, @caller(word) else panic("refused"), or_with_kind)
    )
  Set.of(lines).keys().join("")
}

// Returns the labels of the names that are typed as this word when they lose their accents.
fn Shelf.accented(self, word: Word) -> List<Name> {
  Name.all.filter(name => name.unaccented == word.spelling).map(name => @staff.label(name))
}

fn only(labels: [Name]) -> Name? {
  if Set.of(labels).size == 1 { labels[0] } else { none }
}

pub fn Shelf.kinds(self) -> List<Kind> {
  Kind.all.filter(kind => Name.all.any(name => @staff.role(name) == :labelled(kind)))
}

fn Shelf.kind(self, label: Name) -> Kind? {
  match @staff.role(label) {
    :labelled(kind) => kind
    :ignored => none
    :unlabelled => try @guesses.get(label)
  }
}

fn Shelf.is_under(self, folder: [Word], chosen: [Name]) -> Bool {
  chosen.all(label => @over(folder).has(label))
}

pub fn Shelf.under(self, chosen: [Name], callers: [Name] = []) -> List<Document> {
  @documents.filter(document => {
    @is_under(document.folder, chosen) and callers.all(name => @passes(document.folder, name))
  })
}

fn Shelf.passes(self, folder: [Word], name: Name) -> Bool {
  if @is_under(folder, [name]) { return true }
  theirs = [name] + @staff.outers(name)
  is_elsewhere = @over(folder).any(label => {
    @kind(label) is not none
      and not theirs.has(label)
      and @staff.outers(label).any(outer => theirs.has(outer))
      and not theirs.any(own => {
        @is_under(folder, [own])
          and @kind(own) == @kind(label)
          and not @staff.outers(label).has(own)
      })
  })

  not is_elsewhere and theirs.filter_map(label => @kind(label)).all(kind => {
    filed = @labels_of_kind(folder, kind)
    filed.is_empty() or filed.any(label => theirs.has(label))
  })
}

fn Shelf.labels_of_kind(self, folder: [Word], kind: Kind) -> List<Name> {
  @over(folder).filter(label => @kind(label) == kind)
}

fn shown(labels: [Name]) -> Text { labels.map(label => label.shown).join(" + ") }

fn counted(documents: [Document]) -> Text { documents.size.with_noun("document", "documents") }

pub fn Shelf.flag(self, folder: [Word]) -> Text? {
  var parts = List<Text>()
  clashing = @over(folder).filter(label => {
    @kind(label) is some(kind) and @labels_of_kind(folder, kind).any(other => {
      other != label and not @staff.outers(label).has(other) and not @staff.outers(other).has(label)
    })
  })

  for kind in clashing.filter_map(label => @kind(label)) {
    parts.push_unique("{kind.shown}: {shown(clashing.filter(label => @kind(label) == kind))}")
  }

  if parts.is_empty() { none } else { "! {parts.join("; ")}" }
}

// Returns each heading that has any of these documents, with those that it has.
fn Shelf.groups(self, documents: [Document], kind: Kind) -> List<(Text, List<Document>)> {
  var groups = Name.all.map(label => {
    (copy label.shown, documents.filter(each => @labels_of_kind(each.folder, kind).has(label)))
  })

  rest = documents.filter(each => @labels_of_kind(each.folder, kind).is_empty())
  groups.push(("(no {kind.shown})", rest))
  groups.filter(((_, members)) => not members.is_empty())
}

fn Shelf.tree(self, documents: [Document], callers: [Name], order: [Kind]) -> List<Text> {
  kind = order.first() else return documents.map(document => {
    var cells: List<Text> = [document.path()]
    if not @is_under(document.folder, callers) { cells.push("(general)") }
    if @flag(document.folder) is some(flag) { cells.push(flag) }
    cells.join("  ")
  })

  @groups(documents, kind).flat_map(((heading, members)) => {
    ["{heading} ({members.size})"] + indented(@tree(members, callers, order[1..]))
  })
}

fn indented(lines: [Text]) -> List<Text> { lines.map(line => "  {line}") }

pub fn Shelf.browse(self, chosen: [Name], callers: [Name], order: [Kind]) -> List<Text> {
  documents = @under(chosen, callers)
  var subject: Text = if chosen.is_empty() { "The whole shelf" } else { shown(chosen) }
  if not callers.is_empty() { subject += ", for {shown(callers)}" }
  var lines: List<Text> = ["{subject}: {counted(documents)}"]
  if documents.is_empty() { return lines }
  if not order.is_empty() {
    return lines + @tree(documents, callers, Set.of(order).keys())
  }

  if chosen.size + callers.size > 0 {
    lines += ["Documents"] + indented(@tree(documents, callers, []))
  }

  for kind in Kind.all {
    choices = @groups(documents, kind)
      .filter(((heading, _)) => chosen.all(label => label.shown != heading))
      .map(((heading, members)) => "  {heading}  {members.size}")
    if choices.any(choice => not choice.starts_with("  (no")) {
      lines += ["Narrow by {kind.shown}"] + choices
    }
  }

  lines
}

// Returns the folders under the whole subject whose parents aren't, and have documents.
fn Shelf.branches(self, subject: [Name]) -> List<List<Word>> {
  @folders.filter(folder => {
    @is_under(folder, subject)
      and not @is_under(folder[..folder.size - 1], subject)
      and @count_below(folder) > 0
  })
}

fn Shelf.count_below(self, folder: [Word]) -> Int {
  @documents.count(document => document.folder.first_items(folder.size) == folder)
}

pub fn Shelf.scattered(self, subject: [Name]) -> List<Text> {
  if subject.is_empty() { return @overview() }
  rows = @branches(subject).map(folder => {
    order = @labels(folder).map(label => @kind(label)?.shown else "…").join(" > ")
    "  {spelled(folder, "/")}/  {@count_below(folder)}  {order}"
  })

  branches = rows.size.with_noun("branch", "branches")
  ["{shown(subject)}: {counted(@under(subject))} in {branches}"] + rows
}

fn Shelf.overview(self) -> List<Text> {
  var lines = List<Text>()
  for kind in Kind.all {
    rows = Name.all
      .filter(label => @kind(label) == kind and @branches([label]).size > 1)
      .sorted_by(label => -@branches([label]).size)
      .map(label => {
        "  {label.shown}  {@branches([label]).size} branches  {counted(@under([label]))}"
      })

    if not rows.is_empty() { lines += [copy kind.shown] + rows }
  }

  if lines.is_empty() { ["No label of a known kind is in more than one branch"] } else { lines }
}
