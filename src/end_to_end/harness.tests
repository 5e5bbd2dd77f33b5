// The tests in this folder run the real main on a simulated machine, whose shelf is the folder s.
// These are the helpers that they share.
import file_details
import server/scenarios { read_file, run_command, write_file }
import ../main

pub fn with_shelf(paths: [Str], scene: fn()) {
  scenarios.run(main.main, autostart: false, () => {
    for path in paths { write_file("s/{path}", "advice") }
    scene()
  })
}

pub fn make_link(target: Path, at: Path) {
  scenarios.main_host().run_function(() => file_details.make_symlink(target, at))
}

pub const labels_path: Path = "s/.shelf-labels.json"

pub fn saved_labels() -> Text? { read_file("{labels_path}") }

// Writes a labels file by hand, from the JSON of its entries.
pub fn write_labels(entries: [Text]) {
  write_file("{labels_path}", "\{\"names\": [{entries.join(", ")}]}\n")
}

// Runs a command that has to succeed with just these warnings, and returns what it printed.
pub fn output(command: Str, warnings: Str = "") -> Text {
  ran = run_command("s {command}")
  expect (ran.exit_code, ran.stderr) == (0, warnings)
  ran.stdout
}

// Returns what a command says of each look-alike that it leaves out.
pub fn left_out(typed: Str, others: [Text]) -> Text {
  others
    .map(other => "shelf: {typed} doesn't include {other}, which has the same letters\n")
    .join("")
}

// Returns the survey's rows, each as its heading and then its cells.
pub fn survey_rows() -> List<List<Text>> {
  var heading = "", rows = List<List<Text>>()
  for line in output("survey").lines() {
    if line.starts_with(" ") { rows.push([heading] + cells(line)) } else { heading = line }
  }

  rows
}

pub fn cells(line: Str) -> List<Text> {
  line.split_text("  ").filter(cell => not cell.is_blank()).map(cell => copy cell.trim())
}
