// The command line. Each command reads the shelf afresh, so no answer is stale.
import cli
import io
import printf
import system
import unicode
import ./catalog { Catalog }
import ./labels_file
import ./listing
import ./names
import ./teaching

// Finds the categories behind inconsistently nested advice folders, and browses by any of them.
data Options { shelf: cli.File, command: Command }

type Command =
  | find(names: List<Text>, Find)    // print the paths of the documents filed under all these names
  | label(kind: Name, names: Names)  // say that these folder names are of this kind
  | ignore(names: Names)             // say that these names are of no kind
  | unlabel(names: Names)            // leave these names to inference again
  | join(name: Name, others: Names)  // list the other names under the first
  | split(names: Names)              // undo the joins of these names

type Name = Text where is_name(it), "can't be blank or have a slash"
type Names = List<Name> where it.size > 0

data Find {
  null: Bool,  // print each path's exact bytes and then a NUL, for xargs -0
}

Options is cli.Cli { shelf as "SHELF", command as "COMMAND" }
Find is cli.Cli { null as "-0 --null" }

table Exit   | code: u8 {
  done       | 0
  failed     | 2
  incomplete | 3
}

fn is_name(text: Str) -> Bool { not unicode.trim(text).is_empty() and not text.has('/') }

fn warn(message: Str) {
  io.print_error("shelf: {printf.replace_control_chars(message)}")
}

// Folder names are other people's text, so none may move the cursor or start a line.
fn print(lines: [Text]) {
  io.with_stdout(add => for line in lines { add("{printf.replace_control_chars(line)}\n") })
}

fn find(shelf: Path, shelf_name: Str, chosen: [Text], options: Find) -> Exit {
  found = listing.read_shelf(shelf)
  staff = labels_file.load(shelf)
  labels = chosen.map(name => staff.label_of(names.id(name)))
  paths = catalog.narrow(Catalog(found, staff).folders, labels).flat_map(folder => {
    folder.documents.map(document => {
      "{shelf_name.trim_suffix("/")}/{listing.join_path(folder.path, document.name)}"
    })
  })

  if options.null {
    io.with_stdout(add => for path in paths { add(system.raw_name_bytes("{path}\0")) })
  } else {
    print(paths)
  }

  for problem in found.problems { warn("the answer is incomplete: {problem}") }
  if found.problems.is_empty() { :done } else { :incomplete }
}

fn teach(shelf: Path, change: teaching.Change, spellings: [Text]) -> Exit {
  print(teaching.teach(shelf, change, spellings))
  :done
}

fn run(shelf: Path, shelf_name: Str, command: Command) -> Exit {
  match command {
    :find(chosen, options) => find(shelf, shelf_name, chosen, options)
    :label(kind, spellings) => teach(shelf, :set_role(:kind(names.kind(kind))), spellings)
    :ignore(spellings) => teach(shelf, :set_role(:ignored), spellings)
    :unlabel(spellings) => teach(shelf, :set_role(none), spellings)
    :join(name, others) => teach(shelf, :join, [name] + others)
    :split(spellings) => teach(shelf, :split, spellings)
  }
}

fn main() -> u8 {
  options = cli.read<Options>("shelf") catch e { return cli.report(e) }
  exit = run(options.shelf.path(), options.shelf.text(), options.command) catch e {
    warn("{e}")
    Exit.failed
  }

  exit.code
}
