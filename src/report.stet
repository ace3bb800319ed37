// A statement as text. Sizes are exact as well as rounded, so that a reader can add them up.
import time
import unicode
import ./blind_spots { BlindSpot }
import ./inside { Inside }
import ./labels { Change }
import ./large_files { FileChange }
import ./moves { Move }
import ./notes
import ./obstruction { When }
import ./statement { Statement }
import ./survey { Heading, Survey }
import ./wording { obstructed_path, shortened }

type Row = List<Text>

pub fn render(before: Survey, after: Survey, found: Statement, max_lines: Size) -> Text {
  total = after.total_bytes() - before.total_bytes()
  rows = statement_rows(found, [("Total change", total)], max_lines)
  layout(before, after, [figures(rows)], notes.list(before, after, found, max_lines))
}

pub fn render_inside(before: Survey, after: Survey, found: Inside, max_lines: Size) -> Text {
  total = after.total_bytes() - before.total_bytes()
  totals = [
    ("Total inside", found.total_bytes()),
    ("Elsewhere", total - found.total_bytes()),
    ("Total change", total),
  ]
  var rows = statement_rows(found.statement, totals, max_lines)
  if found.files is some(files) and files.grew.size + files.shrank.size > 0 {
    rows.push([])
    add_section(edit rows, "Files grew", files.grew.map(file_row))
    add_section(edit rows, "Files shrank", files.shrank.map(file_row))
  }

  parts = ["Inside  {wording.path(found.folder)}\n", figures(rows)]
  layout(before, after, parts, notes.list(before, after, found.statement, max_lines, found))
}

// Puts the heading first and the notes last, with a blank line between each two parts.
fn layout(before: Survey, after: Survey, parts: [Text], all_notes: [Text]) -> Text {
  surveys = [survey_row("Before", before), survey_row("After", after)]
  heading = unicode.format_table(surveys, [:left, :left, :right])
  ([heading] + parts + all_notes.map(note => "Note: {note}\n")).join("\n")
}

fn figures(rows: [Row]) -> Text { unicode.format_table(rows, [:left, :right, :right]) }

// Each of the totals has a title and its bytes.
fn statement_rows(found: Statement, totals: [(Str, Int)], max_lines: Size) -> List<Row> {
  var rows = List<Row>()
  add_section(edit rows, "Grew", found.changes.filter(change => change.bytes >= 0).map(change_row))
  add_section(edit rows, "Shrank", found.changes.filter(change => change.bytes < 0).map(change_row))
  add_section(edit rows, "Lost from view", blind_spot_rows(found.lost, :now, max_lines))
  add_section(edit rows, "Came into view", blind_spot_rows(found.revealed, :before, max_lines))
  add_section(edit rows, "Remainder", [remainder_row(found)])
  for (title, bytes) in totals { add_section(edit rows, title, [signed_row(bytes, "")]) }
  if not found.moves.is_empty() { rows.push([]) }
  add_section(edit rows, "Moved", move_rows(found.moves, max_lines))
  rows
}

fn survey_row(label: Str, seen: Survey) -> Row {
  taken = time.format(seen.heading.taken)
  [
    label,
    "{taken[..10]} {taken[11..19]} UTC",
    wording.size(seen.total_bytes()),
    "in {wording.escaped(seen.heading.top)}",
    if percent_full(seen.heading) is some(percent) { "(disk {percent}% full)" } else { "" },
  ]
}

// Like df, this rounds up and leaves out the space that's reserved for root.
fn percent_full(heading: Heading) -> i128? {
  (used, available) = (i128(heading.disk_used_bytes), i128(heading.disk_available_bytes))
  if used < 0 or available < 0 or used + available == 0 { return none }
  (used * 100 + used + available - 1) / (used + available)
}

// The title goes beside the first row.
fn add_section(edit rows: List<Row>, title: Str, section: [Row]) {
  for i, row in section {
    rows.push([if i == 0 { "{title}" } else { "" }] + row)
  }
}

fn signed_row(bytes: Int, subject: Str) -> Row {
  sign = if bytes > 0 { "+" } else if bytes < 0 { "-" } else { "" }
  ["{sign}{wording.size(bytes.abs())}", "{sign}{bytes.abs().with_commas()}", subject]
}

fn change_row(change: Change) -> Row {
  extent = match change.extent {
    :whole => ""
    :own_files => "files directly in "
  }

  presence = match change.presence {
    :in_both | :unknown => ""
    :new => " (new)"
    :gone => " (gone)"
  }

  signed_row(change.bytes, "{extent}{wording.path(change.names)}{presence}")
}

fn file_row(file: FileChange) -> Row {
  fate = match file.fate {
    :resized => ""
    :earlier_name => " (earlier name)"
    :new => " (new)"
    :gone => " (gone)"
    :replaced => " (replaced)"
  }

  signed_row(file.bytes, "{wording.file_path(file.folder, file.name)}{fate}")
}

fn blind_spot_rows(spots: [BlindSpot], when: When, max_lines: Size) -> List<Row> {
  shortened(
    spots,
    max_lines,
    spot => signed_row(spot.bytes, obstructed_path(spot.names, when, spot.obstacle)),
    rest => signed_row(rest.sum(spot => spot.bytes), "in {rest.size.with_commas()} more folders"),
  )
}

fn move_rows(moves: [Move], max_lines: Size) -> List<Row> {
  shortened(
    moves,
    max_lines,
    move => moved_row([move], "{wording.path(move.from)} -> {wording.path(move.to)}"),
    rest => moved_row(rest, "in {rest.size.with_commas()} more moves"),
  )
}

fn moved_row(moves: [Move], subject: Str) -> Row {
  bytes = moves.sum(move => move.bytes)
  files = moves.sum(move => move.files).with_noun("file", "files")
  [wording.size(bytes), bytes.with_commas(), "{subject} ({files})"]
}

fn remainder_row(found: Statement) -> Row {
  folders = found.remainder_folders.with_noun("other folder", "other folders")
  signed_row(found.remainder, if found.remainder_folders == 0 { "" } else { "in {folders}" })
}
