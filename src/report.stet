// A statement as text. Sizes are exact as well as rounded, so that a reader can add them up.
import time
import unicode
import ./blind_spots { BlindSpot }
import ./inside { Inside }
import ./labels { Change }
import ./large_files { FileChange }
import ./moves { Move }
import ./obstruction { Obstruction, When }
import ./statement { Statement }
import ./survey { Heading, Obstacle, Survey }
import ./wording

type Row = List<Text>

pub fn render(before: Survey, after: Survey, found: Statement, max_lines: Size) -> Text {
  total = after.total_bytes() - before.total_bytes()
  rows = statement_rows(found, [("Total change", total)], max_lines)
  unreadable_list = obstruction_lines(found.unreadable, max_lines)
  all_notes = notes(before, after, unreadable_list) + doubt_notes(found) + growth_notes(found)
  layout(before, after, [figures(rows)], all_notes)
}

pub fn render_inside(before: Survey, after: Survey, found: Inside, max_lines: Size) -> Text {
  total = after.total_bytes() - before.total_bytes()
  totals = [
    ("Total inside", found.total_bytes()),
    ("Elsewhere", total - found.total_bytes()),
    ("Total change", total),
  ]
  var rows = statement_rows(found.statement, totals, max_lines)
  if found.files is some(files) and files.grew.size + files.shrank.size > 0 {
    rows.push([])
    add_section(edit rows, "Files grew", files.grew.map(file_row))
    add_section(edit rows, "Files shrank", files.shrank.map(file_row))
  }

  var unreadable_list = obstruction_lines(found.statement.unreadable, max_lines)
  if found.unreadable_elsewhere > 0 {
    unreadable_list.push("and {found.unreadable_elsewhere.with_commas()} elsewhere")
  }

  layout(
    before,
    after,
    ["Inside  {wording.path(found.folder)}\n", figures(rows)],
    naming_notes(before, after)
      + notes(before, after, unreadable_list, obstruction_lines(found.mounts, max_lines))
      + doubt_notes(found.statement)
      + growth_notes(found.statement),
  )
}

// Puts the heading first and the notes last, with a blank line between each two parts.
fn layout(before: Survey, after: Survey, parts: [Text], all_notes: [Text]) -> Text {
  surveys = [survey_row("Before", before), survey_row("After", after)]
  heading = unicode.format_table(surveys, [:left, :left, :right])
  ([heading] + parts + all_notes.map(note => "Note: {note}\n")).join("\n")
}

fn figures(rows: [Row]) -> Text { unicode.format_table(rows, [:left, :right, :right]) }

// Each of the totals has a title and its bytes.
fn statement_rows(found: Statement, totals: [(Str, Int)], max_lines: Size) -> List<Row> {
  var rows = List<Row>()
  add_section(edit rows, "Grew", found.changes.filter(change => change.bytes >= 0).map(change_row))
  add_section(edit rows, "Shrank", found.changes.filter(change => change.bytes < 0).map(change_row))
  add_section(edit rows, "Lost from view", blind_spot_rows(found.lost, :now, max_lines))
  add_section(edit rows, "Came into view", blind_spot_rows(found.revealed, :before, max_lines))
  add_section(edit rows, "Remainder", [remainder_row(found)])
  for (title, bytes) in totals { add_section(edit rows, title, [signed_row(bytes, "")]) }
  if not found.moves.is_empty() { rows.push([]) }
  add_section(edit rows, "Moved", move_rows(found.moves, max_lines))
  rows
}

fn survey_row(label: Str, seen: Survey) -> Row {
  taken = time.format(seen.heading.taken)
  [
    label,
    "{taken[..10]} {taken[11..19]} UTC",
    wording.size(seen.total_bytes()),
    "in {wording.escaped(seen.heading.top)}",
    if percent_full(seen.heading) is some(percent) { "(disk {percent}% full)" } else { "" },
  ]
}

// Like df, this rounds up and leaves out the space that's reserved for root.
fn percent_full(heading: Heading) -> i128? {
  (used, available) = (i128(heading.disk_used_bytes), i128(heading.disk_available_bytes))
  if used < 0 or available < 0 or used + available == 0 { return none }
  (used * 100 + used + available - 1) / (used + available)
}

// The title goes beside the first row.
fn add_section(edit rows: List<Row>, title: Str, section: [Row]) {
  for i, row in section {
    rows.push([if i == 0 { "{title}" } else { "" }] + row)
  }
}

fn signed_row(bytes: Int, subject: Str) -> Row {
  sign = if bytes > 0 { "+" } else if bytes < 0 { "-" } else { "" }
  ["{sign}{wording.size(bytes.abs())}", "{sign}{bytes.abs().with_commas()}", subject]
}

fn change_row(change: Change) -> Row {
  extent = match change.extent {
    :whole => ""
    :own_files => "files directly in "
  }

  presence = match change.presence {
    :in_both | :unknown => ""
    :new => " (new)"
    :gone => " (gone)"
  }

  signed_row(change.bytes, "{extent}{wording.path(change.names)}{presence}")
}

fn file_row(file: FileChange) -> Row {
  fate = match file.fate {
    :resized => ""
    :earlier_name => " (earlier name)"
    :new => " (new)"
    :gone => " (gone)"
    :replaced => " (replaced)"
  }

  signed_row(file.bytes, "{wording.file_path(file.folder, file.name)}{fate}")
}

fn blind_spot_rows(spots: [BlindSpot], when: When, max_lines: Size) -> List<Row> {
  shortened(
    spots,
    max_lines,
    spot => signed_row(spot.bytes, obstructed_path(spot.names, when, spot.obstacle)),
    rest => signed_row(rest.sum(spot => spot.bytes), "in {rest.size.with_commas()} more folders"),
  )
}

fn obstruction_lines(entries: [Obstruction], max_lines: Size) -> List<Text> {
  shortened(
    entries,
    max_lines,
    entry => obstructed_path(entry.names, entry.when, entry.obstacle),
    rest => "and {rest.size.with_commas()} more",
  )
}

fn obstructed_path(names: [Text], when: When, obstacle: Obstacle) -> Text {
  "{wording.path(names)} ({when.name}: {obstacle.description})"
}

fn move_rows(moves: [Move], max_lines: Size) -> List<Row> {
  shortened(
    moves,
    max_lines,
    move => moved_row([move], "{wording.path(move.from)} -> {wording.path(move.to)}"),
    rest => moved_row(rest, "in {rest.size.with_commas()} more moves"),
  )
}

fn moved_row(moves: [Move], subject: Str) -> Row {
  bytes = moves.sum(move => move.bytes)
  files = moves.sum(move => move.files).with_noun("file", "files")
  [wording.size(bytes), bytes.with_commas(), "{subject} ({files})"]
}

// Gives the first entries a row each, and sums up the rest in one, if that saves a row.
fn shortened<T, R: Copy>(
  entries: [T],
  max_lines: Size,
  row_for: fn(T) -> R,
  row_for_rest: fn([T]) -> R,
) -> List<R> {
  if entries.size <= max_lines + 1 { return entries.map(row_for) }
  entries[..max_lines].map(row_for) + [row_for_rest(entries[max_lines..])]
}

fn remainder_row(found: Statement) -> Row {
  folders = found.remainder_folders.with_noun("other folder", "other folders")
  signed_row(found.remainder, if found.remainder_folders == 0 { "" } else { "in {folders}" })
}

fn naming_notes(before: Survey, after: Survey) -> List<Text> {
  subject = match (before.file_names is none, after.file_names is none) {
    (false, false) => return []
    (true, false) => "The first survey"
    (false, true) => "The second survey"
    (true, true) => "Each survey"
  }

  ["{subject} is from an older version and has no file names, so no files are listed."]
}

fn doubt_notes(found: Statement) -> List<Text> {
  if found.doubtful_moves == 0 { return [] }
  note = """
    {found.doubtful_moves.with_noun("file or folder", "files or folders")} with no birth time may have been moved and modified.
    That looks like shrinkage in one folder and growth in another.
    """
  [note]
}

fn growth_notes(found: Statement) -> List<Text> {
  missed = found.missed_growth else return []
  (size, folder) = (wording.size(missed.bytes), wording.path(missed.folder))
  ["{size} of growth is outside the Grew lines, most of it in {folder}."]
}

fn notes(
  before: Survey,
  after: Survey,
  unreadable_list: [Text],
  mount_list: [Text] = [],
) -> List<Text> {
  var found = List<Text>()
  if before.heading.top != after.heading.top {
    found.push("The surveys are of different folders.")
  } else if before.has_other_top_than(after) {
    found.push("""
      The top folder was replaced, or a disk was mounted or unmounted there.
      What looks freed may only be out of view.
      """)
  }

  if after.heading.taken < before.heading.taken {
    found.push("The second survey is the older one, so growth is shown as shrinkage.")
  }

  (unread_before, unread_after) = (before.unreadable_count(), after.unreadable_count())
  if unread_before > 0 or unread_after > 0 {
    warning = """
      Unreadable folders: {unread_before} before, {unread_after} after. What changed in them is unknown,
      and a move into or out of one looks like shrinkage or growth.
      """
    found.push(([warning] + unreadable_list).join("\n  "))
  }

  (mounts_before, mounts_after) = (before.mount_count(), after.mount_count())
  if mounts_before > 0 or mounts_after > 0 {
    warning = """
      Mount points: {mounts_before} before, {mounts_after} after. What they cover is unknown,
      and a move to or from under one looks like shrinkage or growth.
      """
    found.push(([warning] + mount_list).join("\n  "))
  }

  found
}
