// The notes that end a statement, which warn of what its figures can't show.
import ./inside { Inside }
import ./obstruction { Obstruction }
import ./statement { Statement }
import ./survey { Survey }
import ./wording { obstructed_path, shortened }

// Returns the notes that apply, in the order that they're printed. If the statement is of one
// folder, `in_folder` has what else was found there.
pub fn list(
  before: Survey,
  after: Survey,
  found: Statement,
  max_lines: Size,
  in_folder: read Inside? = none,
) -> List<Text> {
  candidates = [
    if in_folder is none { none } else { on_file_names(before, after) },
    on_tops(before, after),
    on_order(before, after),
    on_unreadable_folders(before, after, found, in_folder, max_lines),
    on_mount_points(before, after, in_folder, max_lines),
    on_doubtful_moves(found),
    on_missed_growth(found),
  ]
  candidates.filter_map(note => copy note)
}

fn on_file_names(before: Survey, after: Survey) -> Text? {
  subject = match (before.file_names is none, after.file_names is none) {
    (false, false) => return none
    (true, false) => "The first survey"
    (false, true) => "The second survey"
    (true, true) => "Each survey"
  }

  "{subject} is from an older version and has no file names, so no files are listed."
}

fn on_tops(before: Survey, after: Survey) -> Text? {
  if before.heading.top != after.heading.top { return "The surveys are of different folders." }
  if not before.has_other_top_than(after) { return none }
  return """
    The top folder was replaced, or a disk was mounted or unmounted there.
    What looks freed may only be out of view.
    """
}

fn on_order(before: Survey, after: Survey) -> Text? {
  if before.heading.taken <= after.heading.taken { return none }
  "The second survey is the older one, so growth is shown as shrinkage."
}

fn on_unreadable_folders(
  before: Survey,
  after: Survey,
  found: Statement,
  in_folder: read Inside?,
  max_lines: Size,
) -> Text? {
  (earlier, later) = (before.unreadable_count(), after.unreadable_count())
  if earlier == 0 and later == 0 { return none }

  warning = """
    Unreadable folders: {earlier} before, {later} after. What changed in them is unknown,
    and a move into or out of one looks like shrinkage or growth.
    """
  var lines = obstruction_lines(found.unreadable, max_lines)
  elsewhere = in_folder?.unreadable_elsewhere else 0
  if elsewhere > 0 { lines.push("and {elsewhere.with_commas()} elsewhere") }
  with_list(warning, lines)
}

fn on_mount_points(
  before: Survey,
  after: Survey,
  in_folder: read Inside?,
  max_lines: Size,
) -> Text? {
  (earlier, later) = (before.mount_count(), after.mount_count())
  if earlier == 0 and later == 0 { return none }

  warning = """
    Mount points: {earlier} before, {later} after. What they cover is unknown,
    and a move to or from under one looks like shrinkage or growth.
    """
  found = in_folder else return warning
  with_list(warning, obstruction_lines(found.mounts, max_lines))
}

fn on_doubtful_moves(found: Statement) -> Text? {
  if found.doubtful_moves == 0 { return none }
  subject = found.doubtful_moves.with_noun("file or folder", "files or folders")
  return """
    {subject} with no birth time may have been moved and modified.
    That looks like shrinkage in one folder and growth in another.
    """
}

fn on_missed_growth(found: Statement) -> Text? {
  missed = try found.missed_growth
  (size, folder) = (wording.size(missed.bytes), wording.path(missed.folder))
  "{size} of growth is outside the Grew lines, most of it in {folder}."
}

fn with_list(warning: Text, lines: [Text]) -> Text { ([warning] + lines).join("\n  ") }

fn obstruction_lines(entries: [Obstruction], max_lines: Size) -> List<Text> {
  shortened(
    entries,
    max_lines,
    entry => obstructed_path(entry.names, entry.when, entry.obstacle),
    rest => "and {rest.size.with_commas()} more",
  )
}
