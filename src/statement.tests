import random
import ./model {
  View, expect_growth_first, expect_presence, is_within, joined, line_covers, true_growth,
  true_moves, with_drawn_trees,
}
import ./outputs { summary }
import ./report
import ./samples { Seed, tree }
import ./survey { Obstacle }
import ./wording
import ./worlds

test "a folder that became unreadable is lost from view, with all that was below it" {
  obstacle = each(Obstacle.all).name
  expect summary("a/f 10, a/b/c/f 20, d/f 7", "a/ {obstacle}, d/") == "d/ -7, lost a/ -30"
  expect summary("a/f 10, f 1", "./ {obstacle}") == "lost ./ -11"
}

test "a folder that became readable isn't growth" {
  expect summary("a/ denied, d/", "a/f 10, a/b/c/f 20, d/f 7") == "d/ 7, revealed a/ 30"
}

test "an empty folder is listed when it becomes unreadable, and not when it stays so" {
  expect summary("a/b/", "a/ denied") == "lost a/ 0"
  expect summary("a/ denied", "a/ denied") == ""
}

test "a folder is followed if it's renamed and becomes unreadable" {
  expect summary("a/ #1, a/f 10", "x/b/ #1 denied") == "lost x/b/ -10"
  expect summary("a/ #1 denied", "x/b/ #1, x/b/f 10") == "revealed x/b/ 10"
}

test "a folder that left an unreadable parent has its own line, if it's unreadable too" {
  (open, shut) = ("a/ #1, a/g 1, a/x/ #2, a/x/y/f 90", "a/ #1 denied, b/x/ #2 denied")
  expect summary(open, shut) == "lost b/x/ -90, lost a/ -1"
  expect summary(shut, open) == "revealed a/x/ 90, revealed a/ 1"
}

test "a mount hides a folder whose parent was renamed" {
  expect summary("a/ #1, a/m/ #2 4, a/m/f 10", "b/ #1, b/m/ mount_point") == "lost b/m/ -14"
}

test "an unreadable folder that takes another's name may hold its files" {
  expect summary("a/ #1, a/f 10", "b/ #1, a/ #2 denied") == "lost a/ -10"
}

test "a deleted folder is freed, even if an unreadable one got its inode" {
  expect summary("a/ #1 @1, a/f 10", "b/ #1 @2 denied") == "a/ -10"
}

test "a folder that's made again on its own inode is freed, even beside an obstacle" {
  expect summary("b/ #1 @none read_error, b/c/f 10", "./ read_error, b/ #1 @none")
    == "b/c/ -10, lost ./ 0, revealed b/ 0"
}

test "what's still seen elsewhere isn't lost" {
  expect summary("a/f #1 10, a/g 5", "a/ denied, b/f #1 10") == "lost a/ -5"
}

test "a file isn't freed while one of its links is out of view" {
  expect summary("a/f #1 10, b/f #1 10", "a/, b/ denied") == "lost b/ -10"
  expect summary("a/f #1 10, b/f #1 10", "a/ denied, b/") == "lost a/ -10"
}

test "a file isn't growth if any one of its links came into view" {
  expect summary("a/, b/ denied", "a/f #1 10, b/f #1 10") == "revealed b/ 10"
  expect summary("a/ denied, b/", "a/f #1 10, b/f #1 10") == "revealed a/ 10"
  expect summary("a/, b/, c/ denied", "a/f #1 10, b/f #1 10, c/f #1 10") == "revealed c/ 10"
}

fn presences(before: Str, after: Str) -> Text {
  changes = compare(tree(before), tree(after), 5).changes
  changes.map(change => "{wording.path(change.names)} {change.presence.name}").join(", ")
}

test "a renamed folder isn't new, and one that's made under its old name is" {
  expect presences("a/ #1", "b/ #1, b/f 10") == "b/ in_both"
  expect presences("a/ #1", "b/ #1, a/ #2, a/f 10") == "a/ new"
  expect presences("a/ #1, a/x/f 10", "b/ #1") == "b/x/ gone"
}

test "a path where a hidden folder was isn't gone, though another folder there is" {
  expect presences("a/ #1, a/x/ #2, b/ #3, b/x/f 10", "c/ #1 denied, a/ #3") == "a/x/ unknown"
  expect presences("a/ #1, a/x/f 10, b/ #2, b/x/ #3", "a/ #2, b/ #4 denied") == "a/x/ unknown"
}

test "spare lines are used while much of the change is unexplained" {
  var before = "big/", after = "big/f {100 << 20}"
  for i in 0..500 {
    before.add(", {i}/")
    after.add(", {i}/f {900 << 10}")
  }

  (max_lines, remainder, folders) = each((100, 369_561_600, 401), (5, 457_113_600, 496))
  found = compare(tree(before), tree(after), max_lines)
  expect found.changes.size == max_lines and found.changes[0].names == ["big"]
  expect found.changes.all(change => change.extent is :whole)
  expect found.remainder == remainder and found.remainder_folders == folders
}

test "a little is still left in the remainder" {
  found = compare(tree("big/, small/"), tree("big/f {100 << 20}, small/f 4096"), 100)
  expect found.changes.size == 1 and found.remainder == 4096
}

// What follows checks a statement against model.tests.

test "each line of growth or shrinkage, and the remainder, agree with the model" (seed: Seed) {
  priority = each(Priority.all)
  with_drawn_trees(seed, (before, after, max_lines) => {
    found = compare(before.survey(), after.survey(), max_lines, priority)
    expect found.changes.size <= max_lines
    expect found.changes.map(change => -change.bytes.abs()).is_sorted()

    growth = true_growth(before, after)
    var unlisted = copy growth
    for change in found.changes {
      covered = growth.keys().filter(path => line_covers(change, path))
      expect change.bytes == covered.sum(path => growth[path])
      for path in covered { expect unlisted.swap_remove(path) is not none }
      expect_presence(change, before, after)
    }

    expect found.remainder == unlisted.values().sum()
    expect found.remainder_folders == unlisted.values().count(bytes => bytes != 0)
  })
}

// Takes the change in what's directly at each path.
fn expect_no_line_to_spare(found: Statement, max_lines: Size, growth: Map<List<Text>, Int>) {
  unexplained =
    growth.keys().filter(path => not found.changes.any(change => line_covers(change, path)))
  expect found.changes.size == max_lines
    or 100 * unexplained.sum(path => growth[path].abs())
      <= growth.values().sum(bytes => bytes.abs())
}

test "no line goes unused while more than 1% of the change is unexplained" (seed: Seed) {
  priority = each(Priority.all)
  with_drawn_trees(seed, (before, after, max_lines) => {
    found = compare(before.survey(), after.survey(), 3 * max_lines, priority)
    expect_no_line_to_spare(found, 3 * max_lines, true_growth(before, after))
  })
}

test "no line goes unused so, however unequal the changes are" (seed: Seed) {
  var rng = random.new(seed), paths: List<List<Text>> = [[]]
  for i in 0..rng.below(40) { paths.push(paths[rng.below(paths.size)] + ["{i}"]) }
  growth = Map.of(paths, path => (copy path, (rng.below(5) - 2) * (1 << rng.below(12))))

  var before = "", after = ""
  for path, bytes in growth {
    before.add("{wording.path(path)}f {max(-bytes, 0)},")
    after.add("{wording.path(path)}f {max(bytes, 0)},")
  }

  max_lines = 1 + rng.below(40)
  found = compare(tree(before), tree(after), max_lines, each(Priority.all))
  expect_no_line_to_spare(found, max_lines, growth)
}

test "growth first changes only which folders are named" (seed: Seed) {
  with_drawn_trees(seed, (before, after, max_lines) => {
    usual = compare(before.survey(), after.survey(), max_lines)
    found = compare(before.survey(), after.survey(), max_lines, :growth_first)
    expect_growth_first(found, usual, true_growth(before, after))
  })
}

fn spot_line(path: [Text], obstacle: Obstacle?, bytes: Int) -> Text {
  "{wording.path(path)} {obstacle?.name else "none"} {bytes}"
}

fn spot_lines(spots: [BlindSpot]) -> List<Text> {
  spots.map(spot => spot_line(spot.names, spot.obstacle, spot.bytes)).sorted()
}

test "each folder that's lost from view, or came into it, agrees with the model" (seed: Seed) {
  with_drawn_trees(seed, (before, after, max_lines) => {
    found = compare(before.survey(), after.survey(), max_lines)
    var lost_at = Map<List<Text>, Int>()
    for folder, bytes in before.surplus_over(after).hidden {
      lost_at.get_or_insert(before.blocked_path(folder, after), 0) -= bytes
    }

    lost = lost_at.map((path, bytes) => spot_line(path, after.obstacle_at(path), bytes))
    revealed = after.surplus_over(before).hidden.map((folder, bytes) => {
      obstacle = before.obstacle_at(after.blocked_path(folder, before))
      spot_line(after.world.path(folder), obstacle, bytes)
    })

    expect spot_lines(found.lost) == lost.sorted()
    expect spot_lines(found.revealed) == revealed.sorted()
  })
}

test "no file in an unreadable folder is freed or new, and none counts twice" (seed: Seed) {
  with_drawn_trees(seed, (before, after, max_lines) => {
    found = compare(before.survey(), after.survey(), max_lines)
    expect -found.lost.sum(spot => spot.bytes) >= before.bytes_locked_away_from(after)
    expect found.revealed.sum(spot => spot.bytes) >= after.bytes_locked_away_from(before)
    expect after.survey().total_bytes()
      == after.found_in.keys().sum(id => after.world.nodes[id].bytes)
  })
}

test "what changes in a folder that both walks read is never put down to an obstacle" (seed: Seed) {
  with_drawn_trees(seed, (before, after, max_lines) => {
    found = compare(before.survey(), after.survey(), max_lines)
    expect -found.lost.sum(spot => spot.bytes) <= before.bytes_that_could_hide_from(after)
    expect found.revealed.sum(spot => spot.bytes) <= after.bytes_that_could_hide_from(before)
  })
}

test "an unreadable folder's files are lost at the path that it really has" (seed: Seed) {
  with_drawn_trees(seed, (before, after, max_lines) => {
    lost = compare(before.survey(), after.survey(), max_lines).lost
    for id, links in before.found_in {
      (file, folder) = (before.world.nodes[id], links[0])
      is_locked = after.found_in.has(folder) and after.world.nodes[folder].obstacle is not none
      if file.kind is :file and is_locked and not after.found_in.has(id) {
        expect lost.any(
          spot => spot.names == after.world.path(folder) and -spot.bytes >= file.bytes
        )
      }
    }
  })
}

test "each unreadable folder is lost from view or listed, as the model says" (seed: Seed) {
  with_drawn_trees(seed, (before, after, max_lines) => {
    found = compare(before.survey(), after.survey(), max_lines)
    var expected = List<(Bool, Text, Text)>()
    for folder in after.folders {
      names = after.world.path(folder)
      if after.is_unreadable(folder) and not found.lost.any(spot => spot.names == names) {
        reason = after.world.nodes[folder].obstacle?.name else ""
        expected.push((after.was_unread_by(folder, before), wording.path(names), "{reason}"))
      }
    }

    expect expected.sorted() == found.unreadable.map(
      folder => (folder.when is :still, wording.path(folder.names), "{folder.obstacle.name}")
    )
  })
}

test "each unreadable folder is named in print, or counted in a line for the rest" (seed: Seed) {
  with_drawn_trees(seed, (before, after, max_lines) => {
    (was, now) = (before.survey(), after.survey())
    text = report.render(was, now, compare(was, now, max_lines), max_lines)
    unnamed = after.folders.count(folder => {
      path = wording.path(after.world.path(folder))
      after.is_unreadable(folder)
        and not ["now", "still"].any(when => text.contains("  {path} ({when}: "))
    })

    lost_section = text.cut_text("Came into view").0.cut_text("Remainder").0
    lost_rest = lost_section.cut_text(" more folders").0.cut_last(' ').1?.to_int()
    listed_rest = text.cut_text("\n  and ").1?.cut(' ').0.to_int()
    expect unnamed <= (lost_rest else 0) + (listed_rest else 0)
  })
}

test "the bytes and files that moved agree with the model" (seed: Seed) {
  with_drawn_trees(seed, (before, after, max_lines) => {
    lines = compare(before.survey(), after.survey(), max_lines).moves
    truth = true_moves(before, after)
    expect lines.sum(line => line.bytes) == truth.sum(move => move.bytes)
    expect lines.sum(line => line.files) == truth.sum(move => move.files)
  })
}

test "a move that's taken for growth is warned of" (seed: Seed) {
  with_drawn_trees(seed, (before, after, max_lines) => {
    var missed = 0
    for id, links in before.found_in {
      later_links = after.found_in.get(id) else continue
      to = later_links.map(folder => after.world.path(folder))
      has_moved = not links.any(folder => to.has(before.world.path(folder)))
      bytes = min(before.world.nodes[id].bytes, after.world.nodes[id].bytes)
      if has_moved and bytes > 0 and before.twin(id, after) is none { missed += 1 }
    }

    expect compare(before.survey(), after.survey(), max_lines).doubtful_moves >= missed
  })
}

test "what was there all along is never shown as freed or new without a warning" (seed: Seed) {
  with_drawn_trees(seed, (before, after, max_lines) => {
    found = compare(before.survey(), after.survey(), max_lines)
    if -found.lost.sum(spot => spot.bytes) < before.bytes_missed_by(after)
        or found.revealed.sum(spot => spot.bytes) < after.bytes_missed_by(before) {
      text = report.render(before.survey(), after.survey(), found, max_lines)
      expect text.contains("looks like shrinkage or growth")
    }
  })
}

fn Move.carries(self, move: Move) -> Bool {
  is_within(move.from, @from) and is_within(move.to, @to)
}

test "a move's two ends are the innermost folders that hold what it carries" (seed: Seed) {
  with_drawn_trees(seed, (before, after, max_lines) => {
    lines = compare(before.survey(), after.survey(), max_lines).moves
    truth = true_moves(before, after)
    expect truth.all(move => lines.any(line => line.carries(move)))
    for line in lines {
      carried = truth.filter(move => line.carries(move))
      expect line.from != line.to and not carried.is_empty()

      // Lines can overlap, so some of these may be counted in another.
      most = joined(carried)
      expect line.from == most.from and line.to == most.to
      expect line.bytes <= most.bytes and line.files <= most.files
    }
  })
}

test "given enough lines, only what could have moved with one folder shares a line" (seed: Seed) {
  with_drawn_trees(seed, (before, after, _) => {
    var by_rename = Map<(List<Text>, List<Text>), List<Move>>()
    for move in true_moves(before, after) {
      var from = copy move.from, to = copy move.to
      while not from.is_empty() and from.last() == to.last() {
        _ = from.pop()
        _ = to.pop()
      }

      by_rename.get_or_insert((from, to), []).push(move)
    }

    lines = compare(before.survey(), after.survey(), 100).moves
    expect lines.size == by_rename.size and by_rename.all((_, moved) => lines.has(joined(moved)))
  })
}

test "if only folders moved, each move is one that a folder made" (seed: Seed) {
  var rng = random.new(seed)
  (before, after) = worlds.draw_folder_moves(edit rng)
  for line in compare(View(before).survey(), View(after).survey(), 100).moves {
    expect View(before).folders.any(folder => {
      (from, to) = (before.path(folder), after.path(folder))
      is_within(from, line.from) and to == line.to + from[line.from.size..]
    })
  }
}
