// Runs comparisons for tests, and reads back what they give.
import ./blame { Priority }
import ./inside { Inside }
import ./report
import ./samples { tree }
import ./statement { Statement }
import ./survey { Survey }
import ./wording

pub fn look(
  before: Survey,
  after: Survey,
  written: Str,
  max_lines: Size = 5,
  priority: Priority = :largest_first,
) -> Inside {
  inside.compare(before, after, written, max_lines, priority)
    else panic("there's no folder {written}")
}

// Returns the lines that add up to the total, for two sample trees that leave no remainder.
pub fn summary(before: Str, after: Str) -> Text {
  summed_lines(statement.compare(tree(before), tree(after), 5)).join(", ")
}

// The same for one folder, followed by its moves.
pub fn summary_inside(written: Str, before: Str, after: Str) -> Text {
  found = look(tree(before), tree(after), written).statement
  moves =
    found.moves.map(move => "{wording.path(move.from)} -> {wording.path(move.to)} {move.bytes}")
  (summed_lines(found) + moves).join(", ")
}

fn summed_lines(found: Statement) -> List<Text> {
  expect found.remainder == 0
  found.changes.map(change => "{wording.path(change.names)} {change.bytes}")
    + found.lost.map(spot => "lost {wording.path(spot.names)} {spot.bytes}")
    + found.revealed.map(spot => "revealed {wording.path(spot.names)} {spot.bytes}")
}

pub fn report_for(before: Survey, after: Survey, max_lines: Size = 5) -> Text {
  report.render(before, after, statement.compare(before, after, max_lines), max_lines)
}

// Returns what's below the heading.
pub fn inside_report(written: Str, before: Survey, after: Survey, max_lines: Size = 5) -> Text {
  found = look(before, after, written, max_lines)
  report.render_inside(before, after, found, max_lines).cut_text("\n\n").1 else ""
}

// Returns the list under the two lines of the note that starts with `title`, if there's such a
// note.
pub fn note_list(printed: Str, title: Str) -> List<Text>? {
  note = try printed.cut_text("Note: {title}").1
  note.cut_text("\n\n").0.lines()[2..].map(line => "{line.trim()}")
}

// Joins a note's list, with `a/ now` in place of `a/ (now: read error)`.
pub fn without_reasons(lines: [Text]) -> Text {
  lines.map(line => line.cut(':').0.replace("(", "")).join(", ")
}
