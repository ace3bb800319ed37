import ./blind_spots { BlindSpot }
import ./labels { Change }
import ./model {
  View, expect_growth_first, expect_presence, expected_spots, is_within, line_covers, paths_in,
  true_growth_in, true_moves, with_drawn_trees,
}
import ./outputs { look, summary_inside }
import ./samples { Seed, tree }
import ./wording

test "a change that's small for the tree gets a line inside its folder" {
  expect summary_inside("a", "a/", "a/x/f 7, a/y/f 2, ab/f 90000") == "a/x/ 7, a/y/ 2"
}

test "only the growth in the folder has to come first" {
  (before, after) = (tree("a/old/f 900, b/"), tree("a/old/, a/new/f 7, b/f 90000"))
  expect look(before, after, "a", 1, :growth_first).statement.changes.map(line => line.bytes) == [7]
  expect look(before, after, "a", 2, :growth_first).statement.remainder == 0
}

test "the folder is never named as a whole" {
  changes = look(tree("a/"), tree("a/f 7"), "a").statement.changes
  expect changes == [Change { names: ["a"], extent: :own_files, presence: :in_both, bytes: 7 }]
}

test "a renamed folder's changes are under its new name" {
  (before, after) = ("a/ #1, a/f #2 10, a/x/f 5", "b/ #1, b/f #2 10")
  expect summary_inside("b", before, after) == "b/x/ -5, a/ -> b/ 10"
  expect summary_inside("b/x", before, after) == "b/x/ -5"
  expect summary_inside("a", before, after) == "a/ -> b/ 10"
}

test "a move in or out is no growth, and other moves are left out" {
  (before, after) = ("a/f #1 30, b/g #2 20, b/h #3 10", "b/f #1 31, a/g #2 22, c/h #3 10")
  expect summary_inside("a", before, after) == "a/ 2, a/ -> b/ 30, b/ -> a/ 20"
}

test "just the folder's part of a larger move is counted" {
  before = "a/ #1, a/f #2 10, a/x/f #3 5"
  expect summary_inside(each("a/x", "b/x"), before, before.replace("a/", "b/")) == "a/x/ -> b/x/ 5"
}

test "what left a folder before it was renamed was in it, but not in its new parent" {
  (before, after) = ("a/ #1, a/x/ #2, a/x/f #3 10", "p/b/ #1, c/x/ #2, c/x/f #3 10")
  expect summary_inside("p/b", before, after) == "a/x/ -> c/x/ 10, a/ -> p/b/ 0"
  expect summary_inside("p", before, after) == "a/ -> p/b/ 0"
}

test "an obstacle above the folder counts only what's in the folder" {
  (open, shut) = ("a/f 1, a/x/f 20, a/x/y/f 300, a/e/, b/f 4000", "a/ denied, b/ denied")
  expect summary_inside("a", open, shut) == "lost a/ -321"
  expect summary_inside("a/x", open, shut) == "lost a/ -320"
  expect summary_inside("a/e", open, shut) == "lost a/ 0"
  expect summary_inside("a/x", shut, open) == "revealed a/ 320"
  expect summary_inside("a/e", "a/ read_error, a/f 1, a/e/ #1", "a/ read_error, a/e/ #1")
    == "lost a/ 0"
}

test "what's lost from a renamed folder is on the side of its obstacle" {
  before = "a/ #1, a/x/f 10"
  expect summary_inside("b/x", before, "b/ #1 denied") == "lost b/ -10"
  expect summary_inside("a/x", before, "b/ #1 denied") == ""
  expect summary_inside("a/x", before, "b/ #1, a/ #2 denied") == "lost a/ -10"
  expect summary_inside("b/x", before, "b/ #1, a/ #2 denied") == ""
}

test "a file with several links is lost where its first hidden one was" {
  (open, shut) = ("a/f #1 10, b/x/f #1 10, b/y/f #1 10", "a/, b/ denied")
  expect summary_inside("a", open, shut) == "" and summary_inside("b/y", open, shut) == "lost b/ 0"
  expect summary_inside("b/x", open, shut) == "lost b/ -10"
  expect summary_inside("b/x", shut, open) == "revealed b/ 10"
}

// What follows checks each folder of a drawn tree against model.tests.

fn with_drawn_folders(seed: Seed, priority: Priority, check: fn(View, View, Size, Inside)) {
  with_drawn_trees(seed, (before, after, max_lines) => {
    (was, now) = (before.survey(), after.survey())
    for path in paths_in(before, after) {
      found = look(was, now, wording.path(path), max_lines, priority)
      expect found.folder == path
      check(before, after, max_lines, found)
    }
  })
}

test "inside the top, the statement is the usual one" (seed: Seed) {
  priority = each(Priority.all)
  with_drawn_trees(seed, (before, after, max_lines) => {
    (was, now) = (before.survey(), after.survey())
    found = look(was, now, ".", max_lines, priority)
    expect found.statement == statement.compare(was, now, max_lines, priority)
    expect found.unreadable_elsewhere == 0
  })
}

test "the lines and the remainder share out the folder's growth, with none to spare" (seed: Seed) {
  with_drawn_folders(seed, each(Priority.all), (before, after, max_lines, found) => {
    var left = true_growth_in(found.folder, before, after)
    all_change = left.values().sum(bytes => bytes.abs())
    for change in found.statement.changes {
      expect is_within(change.names, found.folder)
      covered = left.keys().filter(path => line_covers(change, path))
      expect change.bytes == covered.sum(path => left[path])
      for path in covered { _ = left.swap_remove(path) }
      expect_presence(change, before, after)
    }

    expect found.statement.remainder == left.values().sum()
    expect found.statement.remainder_folders == left.values().count(bytes => bytes != 0)
    expect found.statement.changes.size <= max_lines
    expect found.statement.changes.size == max_lines
      or 100 * left.values().sum(bytes => bytes.abs()) <= all_change
  })
}

test "growth first changes only which of the folder's parts are named" (seed: Seed) {
  with_drawn_trees(seed, (earlier, later, max_lines) => {
    (before, after) = (View(earlier.world.enlarged()), View(later.world.enlarged()))
    (was, now) = (before.survey(), after.survey())
    for folder in paths_in(before, after) {
      usual = look(was, now, wording.path(folder), max_lines)
      found = look(was, now, wording.path(folder), max_lines, :growth_first)
      growth = true_growth_in(folder, before, after)
      expect_growth_first(found.statement, usual.statement, growth)
      expect usual == Inside { ..found, statement: usual.statement }
    }
  })
}

fn expect_spots(spots: [BlindSpot], expected: [(List<Text>, Int)]) {
  expect spots.map(spot => (copy spot.names, spot.bytes)).sorted() == expected.sorted()
  expect spots.map(spot => -spot.bytes.abs()).is_sorted()
}

test "obstacles keep their lines, and one above counts just the folder's contents" (seed: Seed) {
  with_drawn_folders(seed, :largest_first, (before, after, max_lines, found) => {
    whole = statement.compare(before.survey(), after.survey(), max_lines)
    lost = expected_spots(
      whole.lost,
      found.folder,
      before,
      after,
      outer => before.blocked_path(outer, after),
      (at, line) => {
        later = before.path_in(at, after)
        is_within(if is_within(later, line) { later } else { before.world.path(at) }, found.folder)
      },
    )

    revealed = expected_spots(
      whole.revealed,
      found.folder,
      after,
      before,
      outer => after.world.path(outer),
      (at, _) => is_within(after.world.path(at), found.folder),
    )

    expect_spots(found.statement.lost, lost)
    expect_spots(found.statement.revealed, revealed)
  })
}

test "just what was or is in the folder counts as moved" (seed: Seed) {
  with_drawn_folders(seed, :largest_first, (before, after, _, found) => {
    old_names = before.folders
      .filter(folder => before.path_in(folder, after) == found.folder)
      .map(folder => before.world.path(folder))
    truth = true_moves(before, after).filter(move => {
      is_within(move.to, found.folder)
        or (old_names + [found.folder]).any(path => is_within(move.from, path))
    })

    expect found.statement.moves.sum(line => line.bytes) == truth.sum(move => move.bytes)
    expect found.statement.moves.sum(line => line.files) == truth.sum(move => move.files)
  })
}

test "each unreadable folder is lost from view, listed or counted as elsewhere" (seed: Seed) {
  with_drawn_folders(seed, :largest_first, (before, after, max_lines, found) => {
    is_near = Map.of(after.folders.filter(folder => after.is_unreadable(folder)), folder => {
      path = after.world.path(folder)
      (copy path, is_within(path, found.folder) or is_within(found.folder, path))
    })

    whole = statement.compare(before.survey(), after.survey(), max_lines)
    expect found.statement.unreadable == whole.unreadable.filter(entry => is_near[entry.names])
    expect found.unreadable_elsewhere == is_near.values().count(near => not near)
  })
}
