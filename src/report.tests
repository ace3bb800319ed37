import ./model { with_drawn_trees }
import ./outputs { inside_report, look, report_for }
import ./samples { Seed, heading, tree }

test "growth, shrinkage and a remainder" {
  before = tree("var/log/f 1000, tmp/build/f 3000000, etc/f 10, var/lib/f 10")
  after = tree("var/log/f 9000000, tmp/, etc/f 30, var/lib/f 5, films/f 5000000, big 2000000")
  expect report_for(before, after) == """
    Before  1970-01-01 00:00:00 UTC   2.9 MiB  in /t  (disk 50% full)
    After   1970-01-01 00:00:00 UTC  15.3 MiB  in /t  (disk 50% full)

    Grew           +8.6 MiB   +8,999,000  var/log/
                   +4.8 MiB   +5,000,000  films/ (new)
                   +1.9 MiB   +2,000,000  files directly in ./
    Shrank         -2.9 MiB   -3,000,000  tmp/build/ (gone)
    Remainder         +15 B          +15  in 2 other folders
    Total change  +12.4 MiB  +12,999,015

    """
}

// Six folders each lose 60 MiB, while mail gains 50.
fn cleanup_report(parent: Str, max_lines: Size) -> Text {
  folders = List.filled_by(6, i => "{parent}c{i}/")
  before = tree(folders.map(folder => "{folder}f 60M, ").join("") + "mail/")
  after = tree(folders.join(", ") + ", mail/f 50M")
  found = statement.compare(before, after, max_lines, :growth_first)
  render(before, after, found, max_lines).cut_text("\n\n").1 else ""
}

test "growth comes before a larger cleanup" {
  expect cleanup_report("", 3) == """
    Grew           +50.0 MiB   +52,428,800  mail/
    Shrank         -60.0 MiB   -62,914,560  c0/
                   -60.0 MiB   -62,914,560  c1/
    Remainder     -240.0 MiB  -251,658,240  in 4 other folders
    Total change  -310.0 MiB  -325,058,560

    """
  expect cleanup_report("", 1) == """
    Grew           +50.0 MiB   +52,428,800  mail/
    Remainder     -360.0 MiB  -377,487,360  in 6 other folders
    Total change  -310.0 MiB  -325,058,560

    """
  expect cleanup_report("cache/", each(2, 3, 5)) == """
    Grew           +50.0 MiB   +52,428,800  mail/
    Shrank        -360.0 MiB  -377,487,360  cache/
    Remainder            0 B             0
    Total change  -310.0 MiB  -325,058,560

    """
}

test "growth that a cleanup in its folder keeps out of the lines gets a note" {
  var before = "mail/trash/f 60M", after = "mail/trash/"
  for i in 0..6 {
    before.add(", c{i}/f 60M")
    after.add(", c{i}/")
  }

  for i in 0..200 {
    before.add(", mail/u{i}/")
    after.add(", mail/u{i}/f {256 << 10}")
  }

  (was, now) = (tree(before), tree(after))
  report = render(was, now, statement.compare(was, now, 5, :growth_first), 5)
  expect report.cut_text("\n\n").1 == """
    Grew          +256.0 KiB      +262,144  mail/u0/
                  +256.0 KiB      +262,144  mail/u1/
                  +256.0 KiB      +262,144  mail/u2/
                  +256.0 KiB      +262,144  mail/u3/
                  +256.0 KiB      +262,144  mail/u4/
    Remainder     -371.3 MiB  -389,283,840  in 202 other folders
    Total change  -370.0 MiB  -387,973,120

    Note: 48.8 MiB of growth is outside the Grew lines, most of it in mail/.

    """
}

test "no change" {
  expect report_for(tree("a/f 1"), tree("a/f 1")) == """
    Before  1970-01-01 00:00:00 UTC  1 B  in /t  (disk 50% full)
    After   1970-01-01 00:00:00 UTC  1 B  in /t  (disk 50% full)

    Remainder     0 B  0
    Total change  0 B  0

    """
}

test "a disk's fullness is rounded up, and may be unknown" {
  expect percent_full(Heading { ..heading, disk_used_bytes: 1, disk_available_bytes: 2 }) == 34
  expect percent_full(Heading { ..heading, disk_used_bytes: 0, disk_available_bytes: 0 }) is none
}

test "folders that one survey couldn't see into" {
  before = tree("private/f 3000, usb/f 200, opened/ denied")
  after = tree("private/ denied, usb/ mount_point, opened/f 10")
  expect report_for(before, after).cut_text("\n\n").1 == """
    Lost from view  -2.9 KiB  -3,000  private/ (now: permission denied)
                      -200 B    -200  usb/ (now: another file system)
    Came into view     +10 B     +10  opened/ (before: permission denied)
    Remainder            0 B       0
    Total change    -3.1 KiB  -3,190

    Note: Unreadable folders: 1 before, 1 after. What changed in them is unknown,
    and a move into or out of one looks like shrinkage or growth.

    Note: Mount points: 0 before, 1 after. What they cover is unknown,
    and a move to or from under one looks like shrinkage or growth.

    """
}

test "a folder that came into view isn't called new" {
  before = tree("backup/ #1 denied, logs/x #3 2M")
  (after, line) = each(
    ("backup/old/x #3 9M, logs/x #3 9M", "Grew +7.0 MiB +7,340,032 backup/old/"),
    ("backup/old/x #3 1M, logs/", "Shrank -1.0 MiB -1,048,576 backup/old/"),
  )
  report = report_for(before, tree("backup/ #1, backup/old/ #2 4096, {after}"))
  expect report.lines()[3].words().list().join(" ") == line
}

test "a folder that's replaced by another and then locked is lost from view once" {
  before = tree("app/ #1 4096, app/f 3M, next/ #2 4096, next/f 2M")
  after = tree("app/ #2 4096 denied")
  for report in [report_for(before, after), inside_report("app", before, after)] {
    expect report.count("app/ (now") == 1
    expect report.contains("Lost from view  -5.0 MiB  -5,246,976  app/ (now: permission denied)\n")
  }
}

test "moves stand apart from the sum, and long sections are summed up" {
  before = tree("a/f #1 30, b/f #2 20, c/f #3 10, p/f 3, q/f 2, r/f 1")
  after = tree("x/f #1 30, y/f #2 20, z/f #3 10, p/ mount_point, q/ mount_point, r/ mount_point")
  expect report_for(before, after, 1).cut_text("\n\n").1 == """
    Lost from view  -3 B  -3  p/ (now: another file system)
                    -3 B  -3  in 2 more folders
    Remainder        0 B   0
    Total change    -6 B  -6

    Moved           30 B  30  a/ -> x/ (1 file)
                    30 B  30  in 2 more moves (2 files)

    Note: Mount points: 0 before, 3 after. What they cover is unknown,
    and a move to or from under one looks like shrinkage or growth.

    """
}

test "many folders that came into view are summed up" {
  before = tree("p/ mount_point, q/ mount_point, r/ mount_point")
  expect report_for(before, tree("p/f 4, q/f 2, r/f 1"), 1).cut_text("\n\n").1 == """
    Came into view  +4 B  +4  p/ (before: another file system)
                    +3 B  +3  in 2 more folders
    Remainder        0 B   0
    Total change    +7 B  +7

    Note: Mount points: 3 before, 0 after. What they cover is unknown,
    and a move to or from under one looks like shrinkage or growth.

    """
}

test "inside a folder, the rest of the tree is one line, and the notes stay" {
  before = tree("a/p/f 3000, a/m/f #1 50, b/q/f 100, c/ denied, a/s/ denied, d/f #2 @none 1")
  after =
    tree("a/p/ denied, a/n/f 20, b/f #1 50, b/q/ denied, c/ denied, a/s/ denied, e/f #2 @none 2")
  expect inside_report("a", before, after) == """
    Inside  a/

    Grew               +20 B     +20  a/n/ (new)
    Lost from view  -2.9 KiB  -3,000  a/p/ (now: permission denied)
    Remainder            0 B       0
    Total inside    -2.9 KiB  -2,980
    Elsewhere          -99 B     -99
    Total change    -3.0 KiB  -3,079

    Moved               50 B      50  a/m/ -> b/ (1 file)

    Note: Unreadable folders: 2 before, 4 after. What changed in them is unknown,
    and a move into or out of one looks like shrinkage or growth.
      a/s/ (still: permission denied)
      and 2 elsewhere

    Note: 1 file or folder with no birth time may have been moved and modified.
    That looks like shrinkage in one folder and growth in another.

    """
}

test "the line for the rest of the tree is printed even if it's zero" {
  expect inside_report(".", tree(""), tree("")) == """
    Inside  ./

    Remainder     0 B  0
    Total inside  0 B  0
    Elsewhere     0 B  0
    Total change  0 B  0

    """
}

test "one large download is found among many folders that grew a little" {
  var before = "var/f 20M", after = "var/, home/u7/dl/ #1 8192, home/u7/dl/iso 300M"
  for i in 0..60 {
    before.add(", home/u{i}/")
    after.add(", home/u{i}/f 3M")
  }

  expect inside_report("home", tree(before), tree(after), 1) == """
    Inside  home/

    Grew          +300.0 MiB  +314,580,992  home/u7/dl/ (new)
    Remainder     +180.0 MiB  +188,743,680  in 60 other folders
    Total inside  +480.0 MiB  +503,324,672
    Elsewhere      -20.0 MiB   -20,971,520
    Total change  +460.0 MiB  +482,353,152

    Files grew    +300.0 MiB  +314,572,800  home/u7/dl/iso (new)

    """
}

test "files come between the moves and the notes, with their names escaped" {
  before = tree("dump #1 500M, log 1M, a/f #2 9M, old 2M, m/ mount_point")
  after = tree("dump #3 510M, log 4M, b/g #2 10, b/\u{1b}\\ 1M, m/ mount_point")
  expect inside_report(".", before, after).cut_text("\n\nMoved").1?.trim_start() == """
    10 B           10  a/ -> b/ (1 file)

    Files grew    +10.0 MiB  +10,485,760  dump (replaced)
                   +3.0 MiB   +3,145,728  log
                   +1.0 MiB   +1,048,576  b/\\x1b\\\\ (new)
    Files shrank   -9.0 MiB   -9,437,174  b/f (earlier name)
                   -2.0 MiB   -2,097,152  old (gone)

    Note: Mount points: 1 before, 1 after. What they cover is unknown,
    and a move to or from under one looks like shrinkage or growth.
      m/ (still: another file system)

    """
  expect not report_for(before, after).contains("Files")
}

// Adds up the exact figures under each title, as a reader would.
fn printed_sums(report: Str) -> Map<Text, Int> {
  var sums = Map<Text, Int>(), title = ""
  for line in report.cut_text("\nNote:").0.lines()[3..] {
    words = line.words().list()
    unit = words.find_where(word => word.ends_with("B")) else continue
    if unit > 1 { title = words[..unit - 1].join(" ") }
    figure = words[unit + 1].replace(",", "").to_int() else panic("no figure in {line}")
    sums.get_or_insert(title, 0) += figure
  }

  sums
}

// Each list has a size for each folder that changed in that way.
data Week {
  grown: List<u32>,
  emptied: List<u32>,
  locked: List<u32>,
  unlocked: List<u32>,
  moved: List<u32>,
}

type FewLines = Int where 1 <= it <= 4

test "the printed figures add up, however few lines there are" (week: Week, max_lines: FewLines) {
  var before = "", after = ""
  for i, bytes in week.grown { after.add("g{i}/f {bytes},") }
  for i, bytes in week.emptied { before.add("e{i}/f {bytes},") }
  for i, bytes in week.locked {
    before.add("l{i}/f {bytes},")
    after.add("l{i}/ denied,")
  }

  for i, bytes in week.unlocked {
    before.add("u{i}/ denied,")
    after.add("u{i}/f {bytes},")
  }

  for i, bytes in week.moved {
    before.add("from{i}/f #{i} {bytes},")
    after.add("to{i}/f #{i} {bytes},")
  }

  sums = printed_sums(report_for(tree(before), tree(after), max_lines))
  growth = week.grown.sum(bytes => Int(bytes)) - week.emptied.sum(bytes => Int(bytes))
  lost = -week.locked.sum(bytes => Int(bytes))
  revealed = week.unlocked.sum(bytes => Int(bytes))
  expect ["Grew", "Shrank", "Remainder"].sum(title => sums.get(title) else 0) == growth
  expect (sums.get("Lost from view") else 0) == lost
  expect (sums.get("Came into view") else 0) == revealed
  expect sums.get("Total change") == growth + lost + revealed
  expect (sums.get("Moved") else 0) == week.moved.sum(bytes => Int(bytes))
}

test "inside a folder, the printed figures add up to both totals" (seed: Seed) {
  with_drawn_trees(seed, (before, after, max_lines) => {
    (was, now) = (before.survey(), after.survey())
    for folder in after.folders {
      written = wording.path(after.world.path(folder))
      found = look(was, now, written, max_lines)
      sums = printed_sums(render_inside(was, now, found, max_lines))
      above = ["Grew", "Shrank", "Lost from view", "Came into view", "Remainder"]
      expect above.sum(title => sums.get(title) else 0) == sums["Total inside"]
      expect sums["Total inside"] + sums["Elsewhere"] == sums["Total change"]
      expect sums["Total change"] == now.total_bytes() - was.total_bytes()
    }
  })
}
