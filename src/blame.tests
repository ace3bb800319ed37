import crc
import random

fn drawn_growth(edit rng: random.Rng) -> (Places, List<Int>) {
  var tree = Places()
  for i in 0..rng.below(40) { _ = tree.child(rng.below(tree.all.size), "{i}") }
  growth = List.filled_by(tree.all.size, _ => (rng.below(5) - 2) * (1 << rng.below(12)))
  (tree, growth)
}

fn is_below(tree: Places, inner: Size, outer: Size) -> Bool {
  inner != top
    and (tree.all[inner].parent == outer or is_below(tree, tree.all[inner].parent, outer))
}

type Seed = Int where 0 <= it < 100_000

test "the best lines stay, and as few of the largest changes as it takes join them" (seed: Seed) {
  var rng = random.new(seed)
  (tree, growth) = drawn_growth(edit rng)
  max_lines = rng.below(40)
  var expected = assign(tree, growth, choice.choose(tree, growth, max_lines)).shares

  places = List.filled_by(growth.size, place => place)
  var left = places
    .filter(place => not expected.any(share => {
      place == share.place or (share.extent is :whole and is_below(tree, place, share.place))
    }))
    .sorted_by(place => -growth[place].abs())
  all_change = growth.sum(bytes => bytes.abs())
  while expected.size < max_lines and 100 * left.sum(place => growth[place].abs()) > all_change {
    place = left.remove(0)
    is_quiet_below = places.all(inner => growth[inner] == 0 or not is_below(tree, inner, place))
    extent: Extent = if place != top and is_quiet_below { :whole } else { :own_files }
    expected.push(Share { place, extent, bytes: growth[place] })
  }

  expect explain(tree, growth, max_lines).shares == expected.sorted_by(share => share.place)
}

test "exactly 1% may be left, whatever its sign" {
  var tree = Places()
  for name in ["a", "b", "c"] { _ = tree.child(top, name) }
  sign = each(1, -1)
  expect explain(tree, [0, 9900, 50, 50 * sign], 5).shares.size == 1
  expect explain(tree, [0, 9899, 50, 50 * sign], 5).shares.map(share => share.place) == [1, 2]
}

test "a folder's lines are those that it would have as the top" (seed: Seed) {
  var rng = random.new(seed)
  (alone, growth_alone) = drawn_growth(edit rng)
  max_lines = rng.below(12)

  // The same folders go deep in a larger tree, with others in between that didn't change.
  var tree = Places()
  outer = tree.child(top, "a")
  root = tree.child(outer, "b")
  var grafted: List<Size> = [root]
  for place in alone.all[1..] {
    _ = tree.child(outer, place.name)
    grafted.push(tree.child(grafted[place.parent], place.name))
  }

  var growth = List.filled(tree.all.size, 0)
  for place, bytes in growth_alone { growth[grafted[place]] = bytes }

  expect explain(tree, growth, max_lines, root).shares
    == explain(alone, growth_alone, max_lines).shares
      .map(share => Share { ..share, place: grafted[share.place] })
}

// The checksum was taken before there was a --growth-first, and covers how ties are broken.
test "the usual lines stay as they were" {
  var rng = random.new(1), lines = ""
  for _ in 0..2000 {
    (tree, growth) = drawn_growth(edit rng)
    for share in explain(tree, growth, 1 + rng.below(12)).shares {
      lines.add("{share.place} {share.extent.name} {share.bytes}\n")
    }
  }

  expect crc.crc32(0, lines) == 3_296_367_791
}
