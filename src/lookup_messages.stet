// The words in which a typed name or kind is refused, and its look-alikes are pointed out.
part of lookup

// A name that the user asked for and that isn't on the shelf, or a caller's that has no kind.
pub data NotFound { message: Text }

pub NotFound is Shown {
  fn text(self) -> Text { @message }
}

fn no_such_label(shelf: Catalog, purpose: Purpose, spelling: Str) -> Text {
  match purpose {
    :subject => hints.no_such_name(shelf, spelling, meanings(shelf, :subject, names.id(spelling)))
    :caller => no_such_caller(shelf, spelling)
  }
}

fn no_such_caller(shelf: Catalog, spelling: Str) -> Text {
  typed = names.id(spelling)
  if shelf.has_name(typed) { return needs_kind(spelling) }
  rivals = meanings(shelf, :caller, typed)
  if rivals.is_empty() and label_meant(shelf, :subject, typed) is not none {
    return needs_kind(shelf.spelling_of(meanings(shelf, :subject, typed)[0]))
  }

  "{needs_kind(spelling)}: {hints.no_such_name(shelf, spelling, rivals)}"
}

fn needs_kind(spelling: Str) -> Text { "--for needs a name with a kind, and {spelling} has none" }

fn no_such_kind(known: [Kind], typed: Kind) -> Text {
  if known.is_empty() { return "no kind is named {typed.text}" }
  "no kind is named {typed.text}. The kinds are {known.map(kind => kind.text).join(", ")}"
}

fn lookalike_warnings(typed: Str, others: [Text]) -> List<Text> {
  others.sorted()
    .map(other => "{names.tidy(typed)} doesn't include {other}, which has the same letters")
}

fn describe(staff: Labels, name: Id, spelling: Str) -> Text {
  label = staff.joins.get(name) else return spelling
  "{spelling} (listed under {staff.spelling_of(label)})"
}
