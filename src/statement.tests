import random
import ./model {
  View, expect_growth_first, expect_presence, is_within, joined, line_covers, true_growth,
  true_moves, with_drawn_trees,
}
import ./report
import ./samples { Seed, tree }
import ./survey { Obstacle }
import ./wording
import ./worlds

test "spare lines are used while much of the change is unexplained" {
  var before = "big/", after = "big/f {100 << 20}"
  for i in 0..500 {
    before.add(", {i}/")
    after.add(", {i}/f {900 << 10}")
  }

  (max_lines, remainder, folders) = each((100, 369_561_600, 401), (5, 457_113_600, 496))
  found = compare(tree(before), tree(after), max_lines)
  expect found.changes.size == max_lines and found.changes[0].names == ["big"]
  expect found.changes.all(change => change.extent is :whole)
  expect found.remainder == remainder and found.remainder_folders == folders
}

test "a little is still left in the remainder" {
  found = compare(tree("big/, small/"), tree("big/f {100 << 20}, small/f 4096"), 100)
  expect found.changes.size == 1 and found.remainder == 4096
}

// What follows checks a statement against model.tests.

test "each line of growth or shrinkage, and the remainder, agree with the model" (seed: Seed) {
  priority = each(Priority.all)
  with_drawn_trees(seed, (before, after, max_lines) => {
    found = compare(before.survey(), after.survey(), max_lines, priority)
    expect found.changes.size <= max_lines
    expect found.changes.map(change => -change.bytes.abs()).is_sorted()

    growth = true_growth(before, after)
    var unlisted = copy growth
    for change in found.changes {
      covered = growth.keys().filter(path => line_covers(change, path))
      expect change.bytes == covered.sum(path => growth[path])
      for path in covered { expect unlisted.swap_remove(path) is not none }
      expect_presence(change, before, after)
    }

    expect found.remainder == unlisted.values().sum()
    expect found.remainder_folders == unlisted.values().count(bytes => bytes != 0)
  })
}

// Takes the change in what's directly at each path.
fn expect_no_line_to_spare(found: Statement, max_lines: Size, growth: Map<List<Text>, Int>) {
  unexplained =
    growth.keys().filter(path => not found.changes.any(change => line_covers(change, path)))
  expect found.changes.size == max_lines
    or 100 * unexplained.sum(path => growth[path].abs())
      <= growth.values().sum(bytes => bytes.abs())
}

test "no line goes unused while more than 1% of the change is unexplained" (seed: Seed) {
  priority = each(Priority.all)
  with_drawn_trees(seed, (before, after, max_lines) => {
    found = compare(before.survey(), after.survey(), 3 * max_lines, priority)
    expect_no_line_to_spare(found, 3 * max_lines, true_growth(before, after))
  })
}

test "no line goes unused so, however unequal the changes are" (seed: Seed) {
  var rng = random.new(seed), paths: List<List<Text>> = [[]]
  for i in 0..rng.below(40) { paths.push(paths[rng.below(paths.size)] + ["{i}"]) }
  growth = Map.of(paths, path => (copy path, (rng.below(5) - 2) * (1 << rng.below(12))))

  var before = "", after = ""
  for path, bytes in growth {
    before.add("{wording.path(path)}f {max(-bytes, 0)},")
    after.add("{wording.path(path)}f {max(bytes, 0)},")
  }

  max_lines = 1 + rng.below(40)
  found = compare(tree(before), tree(after), max_lines, each(Priority.all))
  expect_no_line_to_spare(found, max_lines, growth)
}

test "growth first changes only which folders are named" (seed: Seed) {
  with_drawn_trees(seed, (before, after, max_lines) => {
    usual = compare(before.survey(), after.survey(), max_lines)
    found = compare(before.survey(), after.survey(), max_lines, :growth_first)
    expect_growth_first(found, usual, true_growth(before, after))
  })
}

fn spot_line(path: [Text], obstacle: Obstacle?, bytes: Int) -> Text {
  "{wording.path(path)} {obstacle?.name else "none"} {bytes}"
}

fn spot_lines(spots: [BlindSpot]) -> List<Text> {
  spots.map(spot => spot_line(spot.names, spot.obstacle, spot.bytes)).sorted()
}

test "each folder that's lost from view, or came into it, agrees with the model" (seed: Seed) {
  with_drawn_trees(seed, (before, after, max_lines) => {
    found = compare(before.survey(), after.survey(), max_lines)
    var lost_at = Map<List<Text>, Int>()
    for folder, bytes in before.surplus_over(after).hidden {
      lost_at.get_or_insert(before.blocked_path(folder, after), 0) -= bytes
    }

    lost = lost_at.map((path, bytes) => spot_line(path, after.obstacle_at(path), bytes))
    revealed = after.surplus_over(before).hidden.map((folder, bytes) => {
      obstacle = before.obstacle_at(after.blocked_path(folder, before))
      spot_line(after.world.path(folder), obstacle, bytes)
    })

    expect spot_lines(found.lost) == lost.sorted()
    expect spot_lines(found.revealed) == revealed.sorted()
  })
}

test "no file in an unreadable folder is freed or new, and none counts twice" (seed: Seed) {
  with_drawn_trees(seed, (before, after, max_lines) => {
    found = compare(before.survey(), after.survey(), max_lines)
    expect -found.lost.sum(spot => spot.bytes) >= before.bytes_locked_away_from(after)
    expect found.revealed.sum(spot => spot.bytes) >= after.bytes_locked_away_from(before)
    expect after.survey().total_bytes()
      == after.found_in.keys().sum(id => after.world.nodes[id].bytes)
  })
}

test "what changes in a folder that both walks read is never put down to an obstacle" (seed: Seed) {
  with_drawn_trees(seed, (before, after, max_lines) => {
    found = compare(before.survey(), after.survey(), max_lines)
    expect -found.lost.sum(spot => spot.bytes) <= before.bytes_that_could_hide_from(after)
    expect found.revealed.sum(spot => spot.bytes) <= after.bytes_that_could_hide_from(before)
  })
}

test "an unreadable folder's files are lost at the path that it really has" (seed: Seed) {
  with_drawn_trees(seed, (before, after, max_lines) => {
    lost = compare(before.survey(), after.survey(), max_lines).lost
    for id, links in before.found_in {
      (file, folder) = (before.world.nodes[id], links[0])
      is_locked = after.found_in.has(folder) and after.world.nodes[folder].obstacle is not none
      if file.kind is :file and is_locked and not after.found_in.has(id) {
        expect lost.any(
          spot => spot.names == after.world.path(folder) and -spot.bytes >= file.bytes
        )
      }
    }
  })
}

test "the bytes and files that moved agree with the model" (seed: Seed) {
  with_drawn_trees(seed, (before, after, max_lines) => {
    lines = compare(before.survey(), after.survey(), max_lines).moves
    truth = true_moves(before, after)
    expect lines.sum(line => line.bytes) == truth.sum(move => move.bytes)
    expect lines.sum(line => line.files) == truth.sum(move => move.files)
  })
}

test "a move that's taken for growth is warned of" (seed: Seed) {
  with_drawn_trees(seed, (before, after, max_lines) => {
    var missed = 0
    for id, links in before.found_in {
      later_links = after.found_in.get(id) else continue
      to = later_links.map(folder => after.world.path(folder))
      has_moved = not links.any(folder => to.has(before.world.path(folder)))
      bytes = min(before.world.nodes[id].bytes, after.world.nodes[id].bytes)
      if has_moved and bytes > 0 and before.twin(id, after) is none { missed += 1 }
    }

    expect compare(before.survey(), after.survey(), max_lines).doubtful_moves >= missed
  })
}

test "what was there all along is never shown as freed or new without a warning" (seed: Seed) {
  with_drawn_trees(seed, (before, after, max_lines) => {
    found = compare(before.survey(), after.survey(), max_lines)
    if -found.lost.sum(spot => spot.bytes) < before.bytes_missed_by(after)
        or found.revealed.sum(spot => spot.bytes) < after.bytes_missed_by(before) {
      text = report.render(before.survey(), after.survey(), found, max_lines)
      expect text.contains("looks like shrinkage or growth")
    }
  })
}

fn Move.carries(self, move: Move) -> Bool {
  is_within(move.from, @from) and is_within(move.to, @to)
}

test "a move's two ends are the innermost folders that hold what it carries" (seed: Seed) {
  with_drawn_trees(seed, (before, after, max_lines) => {
    lines = compare(before.survey(), after.survey(), max_lines).moves
    truth = true_moves(before, after)
    expect truth.all(move => lines.any(line => line.carries(move)))
    for line in lines {
      carried = truth.filter(move => line.carries(move))
      expect line.from != line.to and not carried.is_empty()

      // Lines can overlap, so some of these may be counted in another.
      most = joined(carried)
      expect line.from == most.from and line.to == most.to
      expect line.bytes <= most.bytes and line.files <= most.files
    }
  })
}

test "given enough lines, only what could have moved with one folder shares a line" (seed: Seed) {
  with_drawn_trees(seed, (before, after, _) => {
    var by_rename = Map<(List<Text>, List<Text>), List<Move>>()
    for move in true_moves(before, after) {
      var from = copy move.from, to = copy move.to
      while not from.is_empty() and from.last() == to.last() {
        _ = from.pop()
        _ = to.pop()
      }

      by_rename.get_or_insert((from, to), []).push(move)
    }

    lines = compare(before.survey(), after.survey(), 100).moves
    expect lines.size == by_rename.size and by_rename.all((_, moved) => lines.has(joined(moved)))
  })
}

test "if only folders moved, each move is one that a folder made" (seed: Seed) {
  var rng = random.new(seed)
  (before, after) = worlds.draw_folder_moves(edit rng)
  for line in compare(View(before).survey(), View(after).survey(), 100).moves {
    expect View(before).folders.any(folder => {
      (from, to) = (before.path(folder), after.path(folder))
      is_within(from, line.from) and to == line.to + from[line.from.size..]
    })
  }
}
