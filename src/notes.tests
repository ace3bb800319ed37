import ./model { true_growth, true_growth_in, true_growth_note, with_drawn_trees }
import ./outputs { inside_report, look, report_for }
import ./report { render, render_inside }
import ./samples { Seed, heading, tree }
import ./survey { Heading }

fn notes_on(before: Survey, after: Survey) -> List<Text> {
  list(before, after, statement.compare(before, after, 5), 5)
}

test "surveys that are out of order, or of different folders, get a note" {
  seen = tree("")
  later = Survey(Heading { ..heading, top: "/u", taken: heading.taken + 1s }, seen.folders, [])
  expect notes_on(seen, later) == ["The surveys are of different folders."]
  expect notes_on(later, seen).size == 2 and notes_on(later, seen)[1].contains("older")
}

test "another folder at the top's path gets a note" {
  before = tree("./ #2 @1, a/f 10")
  expect notes_on(before, tree("./ #2 @1")).is_empty()
  expect notes_on(before, tree(each("./ #3 @1", "./ #2 @5")))[0].contains("mounted or unmounted")
}

test "a folder that's renamed and then covered by a mount gets a note" {
  report = report_for(tree("a/ #1, a/f 10"), tree("b/ mount_point"))
  expect report.cut_text("\nNote: ").1 == """
    Mount points: 0 before, 1 after. What they cover is unknown,
    and a move to or from under one looks like shrinkage or growth.

    """
}

test "what may have moved gets a note, if there's no birth time to tell" {
  before = tree("a/f #1 @5 10")
  expect report_for(before, tree("b/f #1 @none 11")).cut_text("\nNote: ").1 == """
    1 file or folder with no birth time may have been moved and modified.
    That looks like shrinkage in one folder and growth in another.

    """

  after = each(
    "b/f #1 @6 11",
    "b/f #1 @none 10",
    "a/f #1 @none 11",
    "b/f #0 @none 11",
    "b/ #1 @none 4",
    "b/f #1 @none 0",
  )
  expect not report_for(before, tree(after)).contains("Note")
}

test "the note names the unreadable folders" {
  before = tree("home/ #1, vault/ #2 denied")
  after = tree("home/ #1, home/secret/ #3 4096 denied, vault/ #2 denied")
  expect report_for(before, after).cut_text("\n\n").1 == """
    Grew          +4.0 KiB  +4,096  home/secret/ (new)
    Remainder          0 B       0
    Total change  +4.0 KiB  +4,096

    Note: Unreadable folders: 1 before, 2 after. What changed in them is unknown,
    and a move into or out of one looks like shrinkage or growth.
      home/secret/ (now: permission denied)
      vault/ (still: permission denied)

    """
}

test "the count of unreadable folders elsewhere comes after that of the rest inside" {
  seen = tree("./ read_error, a/ #1, a/x/ denied, a/y/ denied, ab/ denied")
  expect inside_report("a", seen, seen, 1)
    .ends_with("growth.\n  ./ (still: read error)\n  and 2 more\n  and 1 elsewhere\n")
}

fn without_names(seen: Survey) -> Survey {
  Survey(seen.heading, seen.folders, seen.items) catch _ { panic("it was a survey") }
}

test "a note takes the place of the files if a survey has no names" {
  (was, now) = (tree("a/f 5M"), tree("a/g 7M"))
  (before, after, subject) = each(
    (without_names(was), copy now, "The first survey"),
    (copy was, without_names(now), "The second survey"),
    (without_names(was), without_names(now), "Each survey"),
  )
  expect inside_report("a", before, after)
    == inside_report("a", was, now).cut_text("Files grew").0
      + "Note: {subject} is from an older version and has no file names, so no files are listed.\n"
  expect report_for(before, after) == report_for(was, now)
}

// Returns the first two words of each note.
fn note_openings(report: Str) -> Text {
  first_lines = report.lines().filter(line => line.starts_with("Note: "))
  first_lines.map(line => line.words().list()[1..3].join(" ")).join(", ")
}

test "the notes come in one order, with or without a folder to look inside" {
  obstacles = "u/ denied, m/ mount_point"
  was = tree("{obstacles}, old/f 900, a/f #1 @none 1")
  after = tree("{obstacles}, x/f 50, y/f 40, b/f #1 @none 2")
  before =
    Survey(Heading { ..heading, top: "/u", taken: heading.taken + 1s }, was.folders, was.items)

  whole = statement.compare(before, after, 1, :growth_first)
  found = look(before, after, ".", 1, :growth_first)
  order = "The surveys, The second, Unreadable folders:, Mount points:, 1 file, 42 B"
  expect note_openings(render(before, after, whole, 1)) == order
  expect note_openings(render_inside(before, after, found, 1)) == "The first, {order}"
}

fn expect_growth_note(report: Str, due: [Text]) {
  expect report.count("outside the Grew lines") == due.size
  expect due.all(note => report.ends_with("\n\n{note}\n"))
}

test "growth first has nearly all growth in its lines, or says where the rest is" (seed: Seed) {
  with_drawn_trees(seed, (before, after, max_lines) => {
    (was, now) = (before.survey(), after.survey())
    expect_growth_note(report_for(was, now, max_lines), [])

    whole = statement.compare(was, now, max_lines, :growth_first)
    growth = true_growth(before, after)
    expect_growth_note(render(was, now, whole, max_lines), true_growth_note(whole.changes, growth))

    for folder in after.folders.map(id => after.world.path(id)) {
      written = wording.path(folder)
      expect_growth_note(inside_report(written, was, now, max_lines), [])

      found = look(was, now, written, max_lines, :growth_first)
      due = true_growth_note(found.statement.changes, true_growth_in(folder, before, after))
      expect_growth_note(render_inside(was, now, found, max_lines), due)
    }
  })
}
