// The command line, and all that the program prints.
import cli
import file_changes
import file_details
import file_trees
import io
import printf
import system { Disk }
import unix { FileControl, FileInfo }
import ./browse
import ./catalog { Catalog }
import ./labels_file
import ./listing
import ./lookup { Search }
import ./names { KindSpelling, Spelling }
import ./queries
import ./report { Report }
import ./scattered
import ./survey
import ./teaching

// No advice file is opened, changed or moved. The program only lists folders and looks at names,
// apart from reading, creating and updating the labels file.
claim never uses files except [
  io.Folder.open_to_read,
  io.Folder.subfolder,
  file_trees.walk_in,
  file_trees.metadata_of,
  FileInfo.read_folder,
  file_details.metadata,
  file_details.metadata_in,
  io.stat,
  io.is_within,
  io.read,
  io.update,
  io.exists,
  file_details.with_parent,
  file_details.metadata_of,
  file_changes.with_uncommitted_file_in,
  file_changes.PendingFile.commit,
  FileInfo.stat_of,
  FileInfo.get_attribute,
  FileControl.set_attribute,
  FileControl.chown_in,
  FileControl.chmod_in,
  Disk.write_at,
  labels_file.update_in_own_group,
]

// Whatever is read or replaced is the top folder's labels file. `update_in_own_group` carries this
// on in its own claims.
claim before io.read(path) { last labels_file.locate returned located and path == located }
claim before io.update(path) { last labels_file.locate returned located and path == located }

claim before labels_file.update_in_own_group(path) {
  last labels_file.locate returned located and path == located
}

claim before file_details.with_parent(path) {
  last labels_file.locate returned located and path == located
}

// Creating it replaces nothing, and only an open file's permissions are set, never a named one's.
claim before file_changes.with_uncommitted_file_in(_, _, options) { options.overwrite is :nothing }
claim before FileControl.chown_in(_, name) { name.is_empty() }
claim before FileControl.chmod_in(_, name) { name.is_empty() }

// Finds the categories behind inconsistently nested advice folders, and browses by any of them.
data Options { shelf: cli.File, command: Command }

type Command =
  | survey  // show the kind of each folder name, and why
  | browse(names: List<Text>, Browse)  // narrow the catalog by these names, in any order
  | find(names: List<Text>, Find)  // print the paths of the documents filed under all these names
  | scattered(names: List<Text>)  // show the branches that a subject is spread over
  | label(kind: KindSpelling, names: Names)  // say that these folder names are of this kind
  | ignore(names: Names)  // say that these names are of no kind
  | unlabel(names: Names)  // leave these names to inference again
  | join(name: Spelling, others: Names)  // list the other names under the first
  | split(names: Names)  // undo the joins of these names
  | within(outer: Spelling, names: Names)  // say that the other names lie within the first
  | detach(names: Names)  // take these names out of all that they were put within

type Names = List<Spelling> where it.size > 0

data Browse {
  by: List<Text>,       // nest the documents by this kind; repeat it for each level
  callers: List<Text>,  // keep what's under this name, and what's general
}

data Find {
  null: Bool,           // print each path's exact bytes and then a NUL, for xargs -0
  callers: List<Text>,  // keep what's under this name, and what's general
}

Options is cli.Cli { shelf as "SHELF", command as "COMMAND" }
Browse is cli.Cli { by as "--by KIND", callers as "--for NAME" }
Find is cli.Cli { null as "-0 --null", callers as "--for NAME" }

table Exit   | code: u8 {
  done       | 0
  not_found  | 1
  failed     | 2
  incomplete | 3
}

fn warn(message: Str) {
  io.print_error("shelf: {printf.replace_control_chars(message)}")
}

// Call this before printing the answer, since a reader such as `head` can end the program.
fn warn_once_each(messages: [Text]) {
  for message in Set.of(messages) { warn(message) }
}

fn print(out: Report) {
  warn_once_each(out.warnings)
  io.with_stdout(add => for line in out.lines { add("{line}\n") })
}

fn print_paths(paths: [Text], options: Find) {
  io.with_stdout(
    add => for path in paths {
      if options.null {
        add(system.raw_name_bytes("{path}\0"))
      } else {
        add("{printf.replace_control_chars(path)}\n")
      }
    }
  )
}

// Reads the shelf, works out what the typed words mean there, and warns of their look-alikes.
fn start_search(
  top: Path,
  edit problems: List<Text>,
  subjects: [Text],
  callers: [Text] = [],
  kinds: [Text] = [],
) -> (Catalog, Search) {
  shelf = queries.open(top, edit problems)
  search = lookup.resolve(shelf, subjects, callers, kinds)
  warn_once_each(search.warnings)
  (shelf, search)
}

fn run(top: Path, top_name: Str, command: Command, edit problems: List<Text>) {
  // Searching never changes the saved labels. Of the calls allowed above, only these write.
  claim if command is :survey | :browse(_, _) | :find(_, _) | :scattered(_) {
    io.update never called
      and file_changes.with_uncommitted_file_in never called
      and file_changes.PendingFile.commit never called
      and Disk.write_at never called
      and labels_file.update_in_own_group never called
  }

  match command {
    :survey => print(survey.survey(queries.open(top, edit problems)))
    :browse(spellings, options) => {
      (shelf, search) = start_search(top, edit problems, spellings, options.callers, options.by)
      print(browse.browse(shelf, search.chosen, search.callers, search.order))
    }
    :find(spellings, options) => {
      (shelf, search) = start_search(top, edit problems, spellings, options.callers)
      print_paths(queries.find(shelf, search.chosen, search.callers, top_name), options)
    }
    :scattered(spellings) => {
      (shelf, search) = start_search(top, edit problems, spellings)
      print(scattered.scattered(shelf, search.chosen))
    }
    :label(kind, spellings) => print(teaching.set_role(top, :kind(names.kind(kind)), spellings))
    :ignore(spellings) => print(teaching.set_role(top, :ignored, spellings))
    :unlabel(spellings) => print(teaching.set_role(top, none, spellings))
    :join(name, others) => print(teaching.join(top, [name] + others))
    :split(spellings) => print(teaching.split(top, spellings))
    :within(outer, spellings) => print(teaching.put_within(top, outer, spellings))
    :detach(spellings) => print(teaching.detach(top, spellings))
  }
}

fn main() -> u8 {
  // A part of the shelf is never passed off as the whole, nor as proof that a name isn't there.
  claim every listing.read_shelf(_) returned found {
    found.problems.is_empty() or result == 2 or result == 3
  }

  options = cli.read<Options>("shelf") catch e { return cli.report(e) }
  var problems = List<Text>(), exit = Exit.done
  run(options.shelf.path(), options.shelf.text(), options.command, edit problems) catch e {
    warn("{e}")
    exit = if e is lookup.NotFound(_) { :not_found } else { :failed }
  }

  // A name that wasn't found may be in the part that couldn't be read.
  for problem in problems { warn("the answer is incomplete: {problem}") }
  if not problems.is_empty() and exit is not :failed { exit = :incomplete }
  exit.code
}
