import cli
import io
import system
import ./scan
import ./survey { Invalid, Survey }
import ./survey_file
import ./wording

// Explains where a disk's space went, by comparing surveys of a tree.
type Command =
  | survey(folder: cli.File, SurveyOptions)  // save a survey of a folder and all that's below it

data SurveyOptions {
  out: cli.File,  // where to save it, which has to be a new file
}

Command is cli.Cli
SurveyOptions is cli.Cli { out as "-o --out FILE" }

data Failure { message: Text }

fn save_survey(top: Path, out: Path) {
  // The past can't be surveyed again, so no file is replaced.
  claim never uses files except [files.read, io.save_new_private]

  // The save would refuse too, but only after a walk that may take minutes.
  if io.exists(out) { fail io.error(out, :exists) }

  seen = scan.take_survey(top) catch Invalid(_) {
    fail Failure { message: "the file system reports sizes that no disk could hold" }
  }

  io.save_new_private(out, survey_file.encode(seen))
  report_obstacles(seen)
  files = seen.items.count(item => item.kind is :file).with_noun("file", "files")
  folders = seen.folders.size.with_noun("folder", "folders")
  Console.print("Surveyed {wording.size(seen.total_bytes())} in {files} and {folders}.")
}

fn report_obstacles(seen: Survey) {
  for at, folder in seen.folders {
    obstacle = folder.obstacle else continue
    io.print_error(
      "spacewent: can't see {wording.path(seen.names_to(at))} ({obstacle.description})"
    )
  }
}

fn run(command: Command) {
  match command {
    :survey(folder, options) => save_survey(folder.path(), options.out.path())
  }
}

fn main() -> u8 {
  command = cli.read<Command>("spacewent") catch e { return cli.report(e) }
  run(command) catch e {
    return match e {
      Failure(failure) => io.report(1, "spacewent: {system.unquoted_line(failure.message)}")
      io.Error(failure) => io.report(1, "spacewent: {failure}")
    }
  }

  0
}
