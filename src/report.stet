// The lines that a command prints, and its warnings.
import printf
import unicode

pub type Report { pub readonly lines: List<Text> = [], pub warnings: List<Text> = [] }

pub fn Report.new() -> Report { Report {} }

// Folder names are other people's text, so none may move the cursor or start a line.
pub fn Report.add(edit self, line: Str) { @lines.push(printf.replace_control_chars(line)) }

pub fn Report.heading(edit self, title: Str) {
  if not @lines.is_empty() { @add("") }
  @add(title)
}

// Adds a heading and an indented table whose second column is a number, unless it has no rows.
pub fn Report.section(edit self, title: Str, rows: [List<Text>]) {
  if rows.is_empty() { return }
  @heading(title)
  for line in unicode.format_table(rows, [:left, :right]).lines() { @add("  {line}") }
}

pub fn documents(count: Int) -> Text { count.with_noun("document", "documents") }
