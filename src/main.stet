// The command line. Each command reads the shelf afresh, so no answer is stale.
import cli
import io
import printf
import system
import ./catalog { Catalog }
import ./listing
import ./names

// Finds the categories behind inconsistently nested advice folders, and browses by any of them.
data Options { shelf: cli.File, command: Command }

type Command =
  | find(names: List<Text>, Find)  // print the paths of the documents filed under all these names

data Find {
  null: Bool,  // print each path's exact bytes and then a NUL, for xargs -0
}

Options is cli.Cli { shelf as "SHELF", command as "COMMAND" }
Find is cli.Cli { null as "-0 --null" }

table Exit   | code: u8 {
  done       | 0
  failed     | 2
  incomplete | 3
}

fn warn(message: Str) {
  io.print_error("shelf: {printf.replace_control_chars(message)}")
}

fn find(shelf: Path, shelf_name: Str, chosen: [Text], options: Find) -> Exit {
  found = listing.read_shelf(shelf)
  folders = catalog.narrow(Catalog(found).folders, chosen.map(name => names.id(name)))
  io.with_stdout(add => {
    for folder in folders {
      for document in folder.documents {
        path = "{shelf_name.trim_suffix("/")}/{listing.join_path(folder.path, document.name)}"
        add(
          if options.null {
            system.raw_name_bytes("{path}\0")
          } else {
            "{printf.replace_control_chars(path)}\n".into_bytes()
          }
        )
      }
    }
  })

  for problem in found.problems { warn("the answer is incomplete: {problem}") }
  if found.problems.is_empty() { :done } else { :incomplete }
}

fn main() -> u8 {
  options = cli.read<Options>("shelf") catch e { return cli.report(e) }
  :find(chosen, find_options) = options.command
  exit = find(options.shelf.path(), options.shelf.text(), chosen, find_options) catch e {
    warn("{e}")
    Exit.failed
  }

  exit.code
}
