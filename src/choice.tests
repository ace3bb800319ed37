import random
import ./samples { Seed, spread }

// Takes the change in each folder's own files. A `*` in the answer stands for a folder's own files.
fn chosen(changes: [(Text, Int)], max_lines: Size = 5, aim: Aim = :any_change) -> Text {
  (tree, growth) = samples.changed_places(changes)
  choose(tree, growth, max_lines, top, aim)
    .map(pick => tree.names_to(pick.place).join("/") + if pick.extent is :whole { "" } else { "*" })
    .sorted()
    .join(" ")
}

test "one culprit is named at its own depth, and noise is left out" {
  expect chosen([("var/log/app/old", 9000), ("var/log/cron", 20), ("var/tmp", -5)])
    == "var/log/app/old"
}

test "a change that's spread over many folders goes to the one that holds them" {
  expect chosen(spread("home/ann/cache", 40, 100) + [("home/bo", 1)]) == "home/ann/cache"
}

test "a culprit isn't hidden behind the spread beside it" {
  expect chosen(spread("home/cache", 40, 100) + [("home/films", 9000)]) == "home/cache home/films"
}

test "siblings are named one by one only if there's room" {
  changes: List<(Text, Int)> = [("a/x", 600), ("a/y", 500), ("b", 900)]
  expect chosen(changes, 3) == "a/x a/y b"
  expect chosen(changes, 2) == "a b"
  expect chosen(changes, 1) == "b"
}

test "growth and shrinkage that cancel are both named" {
  expect chosen([("a/x", 500), ("a/y", -500)]) == "a/x a/y"
}

test "a folder's own files can be named apart from its subfolders" {
  expect chosen([("a", 500), ("a/y", -500)]) == "a* a/y"
  expect chosen([("", 500)]) == "*"
}

test "the whole tree is never the answer, and no change has none" {
  expect chosen(spread("", 40, 100), 2).count(" ") == 1
  expect chosen([("a/b", 0)]) == "" and chosen([("a", 1)]) == "a"
}

test "lines for growth pass over what shrank, and the reverse" {
  changes = spread("cache", 6, -600) + [("mail", 500), ("a", 40), ("a/x", -90)]
  expect chosen(changes, 3, :growth) == "a* mail"
  expect chosen(changes, 3, :shrinkage) == "a/x cache"
}

test "spread growth goes to its folder only if that grew on balance" {
  growth = spread("mail", 40, 100)
  expect chosen(growth + [("mail/trash", -3000)], 5, :growth) == "mail"
  expect chosen(growth + [("mail/trash", each(-4000, -9000))], 5, :growth).count("mail/") == 5
}

// What follows works out the best worth by trying every set of lines.

fn is_within(tree: Places, inner: Size, outer: Size) -> Bool {
  inner == outer or (inner != top and is_within(tree, tree.all[inner].parent, outer))
}

fn counted(bytes: Int, aim: Aim) -> Int {
  if aim == (if bytes > 0 { :shrinkage } else { :growth }) { 0 } else { bytes.abs() }
}

fn plain_worth(tree: Places, growth: [Int], pick: Pick, aim: Aim) -> Int {
  var net = growth[pick.place], parts = Map<Size, Int>(), is_leaf = pick.place != top
  for child in 1..growth.size {
    if tree.all[child].parent != pick.place { continue }
    for place, bytes in growth {
      if not is_within(tree, place, child) or bytes == 0 { continue }
      parts.get_or_insert(child, 0) += bytes
      net += bytes
      is_leaf = false
    }
  }

  own = counted(growth[pick.place], aim)
  if is_leaf {
    return if pick.extent is :whole { own } else { 0 }
  }

  if pick.extent is :own_files { return own }
  if pick.place == top { return 0 }
  counted(net, aim) - max(own, parts.values().map(part => counted(part, aim)).max() else 0) / 2
}

fn overlaps(tree: Places, picks: [Pick]) -> Bool {
  picks.any(
    outer => picks.count(inner => {
      inner == outer or (outer.extent is :whole and is_within(tree, inner.place, outer.place))
    }) > 1
  )
}

fn best_total(tree: Places, offers: [(Pick, Int)], taken: List<Pick>, room: Size) -> Int {
  [(pick, value), ..] = offers else return 0
  without = best_total(tree, offers[1..], taken, room)
  if room == 0 or overlaps(tree, taken + [pick]) { return without }
  max(without, value + best_total(tree, offers[1..], taken + [pick], room - 1))
}

test "no set of lines is worth more than the chosen one" (seed: Seed) {
  var rng = random.new(seed), tree = Places()
  for i in 0..rng.below(9) { _ = tree.child(rng.below(tree.all.size), "{i}") }
  growth = List.filled_by(tree.all.size, _ => rng.below(3) * (rng.below(1500) - 400))
  max_lines = rng.below(5)
  aim = each(Aim.all)

  all_picks = List.filled_by(growth.size * 2, i => Pick { place: i / 2, extent: Extent.all[i % 2] })
  taken = List.filled_by(each(0..3), _ => all_picks[rng.below(all_picks.size)])
  free = all_picks.filter(pick => {
    taken.all(other => other.place != pick.place and not overlaps(tree, [pick, other]))
  })

  cost = (free.map(pick => plain_worth(tree, growth, pick, aim)).max() else 0) / 100
  offers = free.map(pick => (pick, plain_worth(tree, growth, pick, aim) - cost))

  picks = choose(tree, growth, max_lines, top, aim, taken)
  expect picks.size <= max_lines and not overlaps(tree, picks)
  expect picks.all(pick => free.has(pick))
  expect picks.sum(pick => plain_worth(tree, growth, pick, aim) - cost)
    == best_total(tree, offers, [], max_lines)
}
