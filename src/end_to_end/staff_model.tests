// A plain model of the staff commands, written from NOTES.md. It imports nothing from the program.

// Names and kinds are in the order in which the program should sort them.
pub table Name | shown: Str | unaccented: Str {
  year         | "2023"     | "2023"
  bare         | "Hue"      | "Hue"
  acute        | "Huế"      | "Hue"
  dotted       | "Huệ"      | "Hue"
  tax          | "Thuế"     | "Thue"
}

pub table Kind | shown: Str | unaccented: Str {
  year         | "năm"      | "nam"
  province     | "tỉnh"     | "tinh"
  topic        | "topic"    | "topic"
}

// The model knows which spellings are one name from this table.
pub table Word | spelling: Str       | means: Name {
  year         | "2023"              | :year
  bare         | "Hue"               | :bare
  composed     | "Huế"               | :acute
  decomposed   | "Hue\u{302}\u{301}" | :acute
  dotted       | "Huệ"               | :dotted
  tax          | "Thuế"              | :tax
}

pub fn spelled(words: [Word], separator: Str) -> Text {
  words.map(word => word.spelling).join(separator)
}

pub type Words = List<Word> where 1 <= it.size <= 3

pub type Command =
  | label(Kind, Words)
  | ignore(Words)
  | unlabel(Words)
  | join(Word, Words)
  | split(Words)
  | within(Word, Words)
  | detach(Words)

pub fn Command.words(self) -> List<Word> {
  match self {
    :label(_, words) | :ignore(words) | :unlabel(words) | :split(words) | :detach(words) => words
    :join(first, others) | :within(first, others) => [first] + others
  }
}

pub fn Command.line(self) -> Text {
  verb: Text = match self {
    :label(kind, _) => "label {kind.shown}"
    :ignore(_) => "ignore"
    :unlabel(_) => "unlabel"
    :join(_, _) => "join"
    :split(_) => "split"
    :within(_, _) => "within"
    :detach(_) => "detach"
  }

  "{verb} {spelled(@words(), " ")}"
}

pub type Role = labelled(Kind) | ignored | unlabelled

pub type Staff {
  // Each name is in one group, which is listed under its first name.
  groups: List<List<Name>>,
  own: Map<Name, Role>,
  // The role that each group was last given, by its first name.
  latest: Map<Name, Role> = Map(),
  // The inner and outer names that were typed.
  links: List<(Name, Name)> = [],
}

pub fn Staff.new() -> Staff {
  Staff {
    groups: Name.all.map(name => List.filled(1, name)),
    own: Map.of(Name.all, name => (name, Role.unlabelled)),
  }
}

fn Staff.group(self, name: Name) -> List<Name> {
  @groups.first_where(group => group.has(name)) else panic("each name is in a group")
}

pub fn Staff.label(self, name: Name) -> Name { @group(name)[0] }

// A group has its first name's own role, or borrows one while any of its names has its own.
pub fn Staff.role(self, name: Name) -> Role {
  if @group(name).all(member => @own[member] is :unlabelled) { return :unlabelled }
  first = @label(name)
  if @own[first] is :unlabelled { @latest[first] } else { @own[first] }
}

// Returns the labels that this one is directly within, in alphabetical order.
fn Staff.direct_outers(self, label: Name) -> List<Name> {
  Name.all.filter(outer => @links.any(link => (@label(link.0), @label(link.1)) == (label, outer)))
}

// Returns all that the label lies within, in alphabetical order.
pub fn Staff.outers(self, label: Name) -> List<Name> {
  var found = @direct_outers(label)
  for _ in Name.all {
    further = found.flat_map(outer => @direct_outers(outer))
    found = Name.all.filter(name => found.has(name) or further.has(name))
  }

  found
}

// Each refusal comes with what its message has to say.
pub table Refusal | wording: Str {
  conflict        | "shelf: can't join"
  own_outer       | "within itself"
}

pub fn Staff.after(self, command: Command) -> Staff {
  var next = copy self, has_conflict = false
  for word in command.words() {
    match command {
      :label(kind, _) => next.give(word.means, :labelled(kind))
      :ignore(_) => next.give(word.means, :ignored)
      :unlabel(_) => next.give(word.means, :unlabelled)
      :join(first, _) => if not next.join(first.means, word.means) { has_conflict = true }
      :split(_) => next.split(word.means)
      :within(_, _) => {}
      :detach(_) => next.links.retain(link => @label(link.0) != @label(word.means))
    }
  }

  if command is :within(outer, words) { next.links += words.map(word => (word.means, outer.means)) }
  if Name.all.any(name => next.outers(name).has(name)) { fail Refusal.own_outer }
  if has_conflict { fail Refusal.conflict }
  next
}

fn Staff.give(edit self, name: Name, role: Role) {
  for member in @group(name) {
    is_relabelled = member == @label(name) and @own[member] is not :unlabelled
    if member == name or is_relabelled or role is :unlabelled { @own[member] = role }
  }

  @latest[@label(name)] = role
}

// Returns false if the two have different roles.
fn Staff.join(edit self, first: Name, other: Name) -> Bool {
  roles = Set.of([@role(first), @role(other)]).keys().filter(role => role != :unlabelled)
  merged = Set.of(@group(first) + @group(other)).keys()
  @groups.retain(group => not merged.has(group[0]))
  @groups.push(merged)
  @latest[merged[0]] = roles.first() else :unlabelled
  roles.size <= 1
}

fn Staff.split(edit self, name: Name) {
  freed: List<Name> = if @label(name) == name { @group(name) } else { [name] }
  for edit group in @groups { group.retain(member => not freed.has(member)) }
  @groups.retain(group => not group.is_empty())
  for member in freed { @groups.push([member]) }
}

fn Role.shown(self) -> Text {
  match self {
    :labelled(kind) => "labelled {kind.shown}"
    :ignored => "ignored"
    :unlabelled => "unlabelled"
  }
}

// Returns what the survey says of each name that's listed under this one.
pub fn Staff.remarks(self, label: Name) -> List<Text> {
  @group(label)[1..].map(name => {
    if @own[name] is :unlabelled or @own[name] == @role(label) { return "includes {name.shown}" }
    "includes {name.shown} ({@own[name].shown()} if it's split off)"
  })
}

pub fn Staff.within_remark(self, label: Name) -> Text? {
  outers = @direct_outers(label).map(outer => outer.shown)
  if outers.is_empty() { none } else { "within {outers.join(", ")}" }
}

// Returns the names that staff gave a role, or gave to `within`.
pub fn Staff.given(self) -> List<Name> {
  Name.all.filter(name => {
    @own[name] is not :unlabelled
      or (@label(name) == name and @role(name) is not :unlabelled)
      or @links.any(link => link.0 == name or link.1 == name)
  })
}

// Returns the warning of each other label's name that loses its accents to become the word.
pub fn Staff.warnings(self, word: Word, label: Name, known: [Name]) -> List<Text> {
  others = known.filter(name => name.unaccented == word.spelling and @label(name) != label)
  others.map(name => {
    under: Text = if @label(name) == name { "" } else { " (listed under {@label(name).shown})" }
    "shelf: {word.spelling} doesn't include {name.shown}{under}, which has the same letters\n"
  })
}

// Returns the warnings of the command that led to this state.
pub fn Staff.warnings_after(self, command: Command) -> Text {
  saved = Name.all.filter(name => @given().has(name) or @group(name).size > 1)
  Set.of(command.words().flat_map(word => @warnings(word, @label(word.means), saved)))
    .keys()
    .join("")
}

// Returns what the command that led to this state prints.
pub fn Staff.reply(self, command: Command) -> Text {
  lines: List<Text> = match command {
    :within(outer, words) => words.map(word => "{word.means.shown}: within {outer.means.shown}\n")
    :detach(words) => words.map(word => "{word.means.shown}: detached\n")
    else => command.words().map(word => @describe(word.means))
  }

  lines.join("")
}

fn Staff.describe(self, name: Name) -> Text {
  role = @role(name).shown()
  if @label(name) == name { return "{name.shown}: {role}\n" }
  "{name.shown}: {role}, listed under {@label(name).shown}\n"
}
