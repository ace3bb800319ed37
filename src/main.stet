import cli
import io
import system
import ./blame { Priority }
import ./inside
import ./report
import ./scan
import ./statement
import ./survey { Invalid, Survey }
import ./survey_file { Unreadable }
import ./wording

// Explains where a disk's space went, by comparing surveys of a tree.
type Command =
  | survey(folder: cli.File, SurveyOptions)  // save a survey of a folder and all that's below it
  // explain the change between two surveys
  | compare(before: cli.File, after: cli.File, CompareOptions)

data SurveyOptions {
  out: cli.File,  // where to save it, which has to be a new file
}

data CompareOptions {
  lines: Lines = 5,      // how many changed folders to name at most, and how many moves and files
  folder: cli.AnyText?,  // look inside this folder, written as a statement prints it or in full
  growth_first: Bool,    // name what grew first, and give what shrank the lines that are left
}

type Lines = Int where 1 <= it <= 100

Command is cli.Cli

CompareOptions is cli.Cli {
  lines as "-n --lines N", folder as "--in FOLDER", growth_first as "--growth-first"
}

SurveyOptions is cli.Cli { out as "-o --out FILE" }

data Failure { message: Text }

const exit_partly_unreadable = 3

fn save_survey(top: Path, out: Path) -> u8 {
  // The past can't be surveyed again, so no file is replaced.
  claim never uses files except [files.read, io.save_new_private]

  // The save would refuse too, but only after a walk that may take minutes.
  if io.exists(out) { fail io.error(out, :exists) }

  seen = scan.take_survey(top) catch Invalid(_) {
    fail Failure { message: "the file system reports sizes that no disk could hold" }
  }

  io.save_new_private(out, survey_file.encode(seen))
  report_obstacles(seen)
  files = seen.items.count(item => item.kind is :file).with_noun("file", "files")
  folders = seen.folders.size.with_noun("folder", "folders")
  size = wording.size(seen.total_bytes())
  io.with_stdout(add => add("Surveyed {size} in {files} and {folders}.\n"))
  if seen.unreadable_count() > 0 { exit_partly_unreadable } else { 0 }
}

fn report_obstacles(seen: Survey) {
  for at, folder in seen.folders {
    obstacle = folder.obstacle else continue
    io.print_error(
      "spacewent: can't see {wording.path(seen.names_to(at))} ({obstacle.description})"
    )
  }
}

fn load_survey(file: cli.File) -> Survey {
  survey_file.load(file.path()) catch Unreadable(reason) {
    fail Failure { message: "\"{file.text()}\": {reason.message}" }
  }
}

fn comparison(before: Survey, after: Survey, options: CompareOptions) -> Text {
  max_lines = options.lines
  priority: Priority = if options.growth_first { :growth_first } else { :largest_first }
  written = options.folder?.text() else {
    whole = statement.compare(before, after, max_lines, priority)
    return report.render(before, after, whole, max_lines)
  }

  found = inside.compare(before, after, written, max_lines, priority)
    else fail Failure { message: "\"{written}\": neither survey has that folder" }

  report.render_inside(before, after, found, max_lines)
}

fn run(command: Command) -> u8 {
  match command {
    :survey(folder, options) => save_survey(folder.path(), options.out.path())
    :compare(before, after, options) => {
      text = comparison(load_survey(before), load_survey(after), options)
      io.with_stdout(add => add(text))
      0
    }
  }
}

fn main() -> u8 {
  command = cli.read<Command>("spacewent") catch e { return cli.report(e) }
  run(command) catch e {
    match e {
      Failure(failure) => io.report(1, "spacewent: {system.unquoted_line(failure.message)}")
      io.Error(failure) => io.report(1, "spacewent: {failure}")
    }
  }
}
