import crc
import random
import ./samples { Seed, spread }

fn drawn_growth(edit rng: random.Rng) -> (Places, List<Int>) {
  var tree = Places()
  for i in 0..rng.below(40) { _ = tree.child(rng.below(tree.all.size), "{i}") }
  growth = List.filled_by(tree.all.size, _ => (rng.below(5) - 2) * (1 << rng.below(12)))
  (tree, growth)
}

fn is_below(tree: Places, inner: Size, outer: Size) -> Bool {
  inner != top
    and (tree.all[inner].parent == outer or is_below(tree, tree.all[inner].parent, outer))
}

test "the best lines stay, and as few of the largest changes as it takes join them" (seed: Seed) {
  var rng = random.new(seed)
  (tree, growth) = drawn_growth(edit rng)
  max_lines = rng.below(40)
  var expected = assign(tree, growth, choice.choose(tree, growth, max_lines)).shares

  places = List.filled_by(growth.size, place => place)
  var left = places
    .filter(place => not expected.any(share => {
      place == share.place or (share.extent is :whole and is_below(tree, place, share.place))
    }))
    .sorted_by(place => -growth[place].abs())
  all_change = growth.sum(bytes => bytes.abs())
  while expected.size < max_lines and 100 * left.sum(place => growth[place].abs()) > all_change {
    place = left.remove(0)
    is_quiet_below = places.all(inner => growth[inner] == 0 or not is_below(tree, inner, place))
    extent: Extent = if place != top and is_quiet_below { :whole } else { :own_files }
    expected.push(Share { place, extent, bytes: growth[place] })
  }

  expect explain(tree, growth, max_lines).shares == expected.sorted_by(share => share.place)
}

test "exactly 1% may be left, whatever its sign" {
  var tree = Places()
  for name in ["a", "b", "c"] { _ = tree.child(top, name) }
  sign = each(1, -1)
  expect explain(tree, [0, 9900, 50, 50 * sign], 5).shares.size == 1
  expect explain(tree, [0, 9899, 50, 50 * sign], 5).shares.map(share => share.place) == [1, 2]
}

test "a folder's lines are those that it would have as the top" (seed: Seed) {
  var rng = random.new(seed)
  (alone, growth_alone) = drawn_growth(edit rng)
  max_lines = rng.below(12)

  // The same folders go deep in a larger tree, with others in between that didn't change.
  var tree = Places()
  outer = tree.child(top, "a")
  root = tree.child(outer, "b")
  var grafted: List<Size> = [root]
  for place in alone.all[1..] {
    _ = tree.child(outer, place.name)
    grafted.push(tree.child(grafted[place.parent], place.name))
  }

  var growth = List.filled(tree.all.size, 0)
  for place, bytes in growth_alone { growth[grafted[place]] = bytes }

  priority = each(Priority.all)
  expect explain(tree, growth, max_lines, root, priority).shares
    == explain(alone, growth_alone, max_lines, top, priority).shares
      .map(share => Share { ..share, place: grafted[share.place] })
}

// The checksum was taken before there was a --growth-first, and covers how ties are broken.
test "the usual lines stay as they were" {
  var rng = random.new(1), lines = ""
  for _ in 0..2000 {
    (tree, growth) = drawn_growth(edit rng)
    for share in explain(tree, growth, 1 + rng.below(12)).shares {
      lines.add("{share.place} {share.extent.name} {share.bytes}\n")
    }
  }

  expect crc.crc32(0, lines) == 3_296_367_791
}

// What follows is about growth first.

// Takes the change in each folder's own files. A `*` in the answer stands for a folder's own files.
fn growth_first(changes: [(Text, Int)], max_lines: Size = 5) -> Text {
  (tree, growth) = samples.changed_places(changes)
  explain(tree, growth, max_lines, top, :growth_first).shares
    .sorted_by(share => (share.bytes < 0, -share.bytes.abs()))
    .map(share => {
      mark = if share.extent is :whole { "" } else { "*" }
      "{tree.names_to(share.place).join("/")}{mark} {share.bytes}"
    })
    .join(", ")
}

test "growth may take every line, and shrinkage gets those that are left" {
  changes: List<(Text, Int)> = [("a", -900), ("b", -800), ("x", 2), ("y", 1)]
  expect growth_first(changes, 1) == "x 2"
  expect growth_first(changes, 2) == "x 2, y 1"
  expect growth_first(changes, 3) == "x 2, y 1, a -900"
  expect growth_first([("a", -1), ("x", 9000)]) == "x 9000, a -1"
}

test "shrinkage gets a line as soon as just 1% of the growth is left" {
  expect growth_first([("a", -7), ("x", 9900), ("y", 100)], 2) == "x 9900, a -7"
  expect growth_first([("a", -7), ("x", 9899), ("y", 100)], 2) == "x 9899, y 100"
}

test "growth and shrinkage that are spread out each go to their folder" {
  expect growth_first(spread("cache", 6, -60) + spread("home/mail", 25, 2), 3)
    == "home/mail 50, cache -360"
}

test "so does a change that's too small for the best lines" {
  sign = each(1, -1)
  changes = spread("s", 40, 2 * sign) + spread("t", 30, 2 * sign) + [("big", 10_000 * sign)]
  expect growth_first(changes + [("other", -7 * sign)])
    == if sign > 0 { "big 10000, s 80, other -7" } else { "other 7, big -10000, s -80" }
}

test "a cleanup around some growth doesn't take it in" {
  cleanup = spread("cache", 6, -60)
  expect growth_first(cleanup + [("cache/new", 50)], 2) == "cache/new 50, cache/0 -60"
  expect growth_first(cleanup + [("cache", 50)], 2) == "cache* 50, cache/0 -60"
  expect growth_first([("a", -60), ("a/x", 50)]) == "a/x 50, a* -60"
  expect growth_first([("a", 50), ("a/x", -60)]) == "a* 50, a/x -60"
}

test "a cleanup takes in growth that's too small to name" {
  expect growth_first(spread("cache", 6, -600) + [("cache", 5), ("mail", 500)])
    == "mail 500, cache -3595"
}

test "a line for spread growth has its folder's whole change" {
  growth = spread("mail", 25, 2) + [("tmp", -5)]
  expect growth_first(growth + [("mail/trash", -10)]) == "mail 40, tmp -5"
  expect growth_first(growth + [("mail/trash", each(-50, -90))], 2) == "mail/0 2, mail/1 2"
}

// Adds up the changes of that sign in the places that none of the lines takes in.
fn outside(shares: [Share], tree: Places, growth: [Int], sign: Int) -> Int {
  List
    .filled_by(growth.size, place => place)
    .filter(place => not shares.any(share => {
      place == share.place or (share.extent is :whole and is_below(tree, place, share.place))
    }))
    .sum(place => max(growth[place] * sign, 0))
}

test "each sign in turn gets lines until at most 1% of it is left, and no more" (seed: Seed) {
  var rng = random.new(seed)
  for _ in 0..10 {
    (tree, growth) = drawn_growth(edit rng)
    if growth.all(bytes => bytes >= 0) or growth.all(bytes => bytes <= 0) { continue }

    max_lines = 1 + rng.below(25)
    shares = explain(tree, growth, max_lines, top, :growth_first).shares
    expect shares.size <= max_lines and shares.all(share => share.bytes != 0)

    grew = shares.filter(share => share.bytes > 0)
    for (sign, lines) in [(1, copy grew), (-1, copy shares)] {
      all_of_it = outside([], tree, growth, sign)
      expect lines.size == max_lines or 100 * outside(lines, tree, growth, sign) <= all_of_it

      own = lines.filter(share => share.bytes.sign() == sign)
      expect own.is_empty() or own.any(last => {
        100 * outside(lines.filter(share => share != last), tree, growth, sign) > all_of_it
      })
    }
  }
}

test "if nothing shrank, or nothing grew, growth first changes nothing" (seed: Seed) {
  var rng = random.new(seed)
  (tree, mixed) = drawn_growth(edit rng)
  sign = each(1, 0, -1)
  growth = mixed.map(bytes => bytes.abs() * sign)
  max_lines = 1 + rng.below(12)
  expect explain(tree, growth, max_lines, top, :growth_first) == explain(tree, growth, max_lines)
}
