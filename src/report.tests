import ./samples { heading, tree }

fn report_for(before: Survey, after: Survey, max_lines: Size = 5) -> Text {
  render(before, after, statement.compare(before, after, max_lines), max_lines)
}

test "growth, shrinkage and a remainder" {
  before = tree("var/log/f 1000, tmp/build/f 3000000, etc/f 10, var/lib/f 10")
  after = tree("var/log/f 9000000, tmp/, etc/f 30, var/lib/f 5, films/f 5000000, big 2000000")
  expect report_for(before, after) == """
    Before  1970-01-01 00:00:00 UTC   2.9 MiB  in /t  (disk 50% full)
    After   1970-01-01 00:00:00 UTC  15.3 MiB  in /t  (disk 50% full)

    Grew           +8.6 MiB   +8,999,000  var/log/
                   +4.8 MiB   +5,000,000  films/ (new)
                   +1.9 MiB   +2,000,000  files directly in ./
    Shrank         -2.9 MiB   -3,000,000  tmp/build/ (gone)
    Remainder         +15 B          +15  in 2 other folders
    Total change  +12.4 MiB  +12,999,015

    """
}

test "no change" {
  expect report_for(tree("a/f 1"), tree("a/f 1")) == """
    Before  1970-01-01 00:00:00 UTC  1 B  in /t  (disk 50% full)
    After   1970-01-01 00:00:00 UTC  1 B  in /t  (disk 50% full)

    Remainder     0 B  0
    Total change  0 B  0

    """
}

test "surveys that are out of order, or of different folders, get a note" {
  seen = tree("")
  later = Survey(Heading { ..heading, top: "/u", taken: heading.taken + 1s }, seen.folders, [])
  expect notes(seen, later) == ["The surveys are of different folders."]
  expect notes(later, seen).size == 2 and notes(later, seen)[1].contains("older")
}

test "another folder at the top's path gets a note" {
  before = tree("./ #2 @1, a/f 10")
  expect notes(before, tree("./ #2 @1")).is_empty()
  expect notes(before, tree(each("./ #3 @1", "./ #2 @5")))[0].contains("mounted or unmounted")
}

test "a disk's fullness is rounded up, and may be unknown" {
  expect percent_full(Heading { ..heading, disk_used_bytes: 1, disk_available_bytes: 2 }) == 34
  expect percent_full(Heading { ..heading, disk_used_bytes: 0, disk_available_bytes: 0 }) is none
}

test "folders that one survey couldn't see into" {
  before = tree("private/f 3000, usb/f 200, opened/ denied")
  after = tree("private/ denied, usb/ mount_point, opened/f 10")
  expect report_for(before, after).cut_text("\n\n").1 == """
    Lost from view  -2.9 KiB  -3,000  private/ (now: permission denied)
                      -200 B    -200  usb/ (now: another file system)
    Came into view     +10 B     +10  opened/ (before: permission denied)
    Remainder            0 B       0
    Total change    -3.1 KiB  -3,190

    Note: Unreadable folders: 1 before, 1 after. What changed in them is unknown,
    and a move into or out of one looks like shrinkage or growth.

    """
}

test "moves stand apart from the sum, and long sections are summed up" {
  before = tree("a/f #1 30, b/f #2 20, c/f #3 10, p/f 3, q/f 2, r/f 1")
  after = tree("x/f #1 30, y/f #2 20, z/f #3 10, p/ mount_point, q/ mount_point, r/ mount_point")
  expect report_for(before, after, 1).cut_text("\n\n").1 == """
    Lost from view  -3 B  -3  p/ (now: another file system)
                    -3 B  -3  in 2 more folders
    Remainder        0 B   0
    Total change    -6 B  -6

    Moved           30 B  30  a/ -> x/ (1 file)
                    30 B  30  in 2 more moves (2 files)

    """
}
