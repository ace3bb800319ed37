import system
import ./model { with_drawn_trees }
import ./outputs { note_list, report_for, without_reasons }
import ./samples { Seed, tree }
import ./statement

fn listed(before: Str, after: Str, max_lines: Size = 9) -> Text {
  printed = report_for(tree(before), tree(after), max_lines)
  without_reasons(note_list(printed, "Unreadable") else panic("there's no such note"))
}

test "the note leaves out mount points, and what's lost from view even if that's summed up" {
  expect listed("a/, b/, c/", "a/ denied, b/ denied, c/ denied, d/ denied, e/ mount_point", 1)
    == "d/ now"
  expect listed("a/ read_error, a/f 1", "a/ read_error") == ""
  expect listed("a/", "a/ read_error, a/b/ denied") == "a/b/ now"
}

test "an unreadable folder is still so under another name, and its old name tells nothing" {
  expect listed("a/ #1 denied", "x/b/ #1 changed") == "x/b/ still"
  expect listed("a/ #1 denied", "a/ {each("#2", "")} denied, b/ #1 denied") == "a/ now, b/ still"
  expect listed("a/ #1 @1 denied", "a/ {each("#2", "#1 @2")} denied") == "a/ now"
}

test "a folder that couldn't be examined is known by its name in its parent" {
  (earlier, later) = each(("", ""), ("#2", ""), ("", "#2"))
  expect listed("a/ #1, a/x/ {earlier} denied", "b/ #1, b/x/ {later} denied") == "b/x/ still"
}

test "the earlier survey couldn't read what's in an unreadable folder, but skipped a mount" {
  expect listed("a/ #1 denied", "a/ #1, a/x/y/ #2 denied") == "a/x/y/ still"
  expect listed("a/ mount_point", "a/ #1 denied") == "a/ now"
  expect listed("a/ mount_point", "a/ #1, a/x/ #2 denied") == "a/x/ now"
}

test "the new ones come first, and each group is in byte order" {
  expect listed("B/ denied, a/ denied", "a/ denied, c/d/ denied, c-d/ denied, Z/ denied, B/ denied")
    == "Z/ now, c-d/ now, c/d/ now, B/ still, a/ still"
  expect listed("", "c/ denied, c-d/ denied") == "c-d/ now, c/ now"
  expect listed("./ changed, -/ changed, a/ changed", "./ changed, a/ changed, -/ changed")
    == "-/ still, ./ still, a/ still"

  (low, high) = (system.decode_file_name([0x80]), system.decode_file_name([0xff]))
  expect listed("", "{high}/ denied, é/ denied, {low}/ denied") == `\x80/ now, é/ now, \xff/ now`
}

test "a long list of unreadable folders is cut, if that saves a line" {
  after = "a/ denied, b/ denied, c/ denied, d/ denied"
  expect listed("a/ denied", after, 2) == "b/ now, c/ now, and 2 more"
  expect listed("a/ denied", after, 3) == "b/ now, c/ now, d/ now, a/ still"
}

test "each unreadable folder is lost from view or listed, as the model says" (seed: Seed) {
  with_drawn_trees(seed, (before, after, max_lines) => {
    found = statement.compare(before.survey(), after.survey(), max_lines)
    var expected = List<(Bool, Text, Text)>()
    for folder in after.folders {
      names = after.world.path(folder)
      if after.is_unreadable(folder) and not found.lost.any(spot => spot.names == names) {
        reason = after.world.nodes[folder].obstacle?.name else ""
        expected.push((after.was_unread_by(folder, before), wording.path(names), "{reason}"))
      }
    }

    expect expected.sorted() == found.unreadable.map(
      folder => (folder.when is :still, wording.path(folder.names), "{folder.obstacle.name}")
    )
  })
}

test "each unreadable folder is named in print, or counted in a line for the rest" (seed: Seed) {
  with_drawn_trees(seed, (before, after, max_lines) => {
    (was, now) = (before.survey(), after.survey())
    text = report_for(was, now, max_lines)
    unnamed = after.folders.count(folder => {
      path = wording.path(after.world.path(folder))
      after.is_unreadable(folder)
        and not ["now", "still"].any(when => text.contains("  {path} ({when}: "))
    })

    lost_section = text.cut_text("Came into view").0.cut_text("Remainder").0
    lost_rest = lost_section.cut_text(" more folders").0.cut_last(' ').1?.to_int()
    listed_rest = text.cut_text("\n  and ").1?.cut(' ').0.to_int()
    expect unnamed <= (lost_rest else 0) + (listed_rest else 0)
  })
}
