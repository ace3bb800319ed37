// Shares the growth out between the chosen folders and a remainder, so that each byte goes to one.
part proofs/blame

import ./choice { Aim, Extent, Pick }
import ./places { Places, top }

pub data Share { place: Size, extent: Extent, bytes: Int }

pub data Blame {
  shares: List<Share>,
  remainder: Int,
  remainder_folders: Int,  // how many folders have a change in the remainder
  unexplained: List<Int>,  // for each place, its part of the remainder
}

// Which changes have the first claim on the lines.
pub type Priority = largest_first | growth_first

// A change is small enough to pass over if it's at most this fraction of all of its kind. That
// decides three things:
// - When lines may go unused, by all of the change.
// - With growth first, when growth has had enough lines, and then when shrinkage has.
// - Whether the growth outside the lines gets a note, in missed_growth.stet.
const unexplained_divisor = 100

pub fn max_unexplained(growth: [Int], aim: Aim) -> Int {
  claim result == growth.sum(bytes => aim.part_of(bytes)) / 100

  growth.sum(bytes => aim.amount(bytes)) / unexplained_divisor
}

pub spec fn takes_in(tree: Places, place: Int, extent: Extent, inner: Int) -> Bool {
  if extent is :whole { tree.is_within(inner, place) } else { inner == place }
}

// What a share at `place` is due from the first `count` places.
pub spec fn due(tree: Places, place: Int, extent: Extent, growth: [Int], count: Int) -> Int {
  range_list(0, count)
    .sum(at => if takes_in(tree, place, extent, at) { growth.get(at) else 0 } else { 0 })
}

pub proof fn own_files_are_due(tree: Places, place: Size, growth: [Int], count: Int) {
  require 0 <= count <= growth.size
  decreases count
  claim due(tree, place, :own_files, growth, count) == if place < count { growth[place] } else { 0 }

  if count > 0 { own_files_are_due(tree, place, growth, count - 1) }
}

// No folder has two shares, and none is inside a folder that's blamed as a whole.
pub spec fn are_apart(shares: [Share], tree: Places) -> Bool {
  every a, outer in shares {
    outer.place < tree.all.size and every b, inner in shares {
      if a != b {
        inner.place != outer.place
          and not (outer.extent is :whole and tree.is_within(inner.place, outer.place))
      }
    }
  }
}

pub spec fn is_explained(shares: [Share], tree: Places, at: Int) -> Bool {
  any share in shares { takes_in(tree, share.place, share.extent, at) }
}

pub spec fn Blame.lists_unexplained(self, tree: Places, growth: [Int]) -> Bool {
  @unexplained.size == growth.size and every at, bytes in growth {
    @unexplained[at] == if is_explained(@shares, tree, at) { 0 } else { bytes }
  }
}

// How much of one kind of change is in those of the first `count` places that no share takes in.
spec fn left_out(shares: [Share], tree: Places, growth: [Int], aim: Aim, count: Int) -> Int {
  range_list(0, count)
    .sum(at => if is_explained(shares, tree, at) { 0 } else { aim.part_of(growth.get(at) else 0) })
}

spec fn is_little_left(shares: [Share], tree: Places, growth: [Int], aim: Aim) -> Bool {
  100 * left_out(shares, tree, growth, aim, growth.size) <= growth.sum(bytes => aim.part_of(bytes))
}

// A place's growth, unless a share that grew takes it in.
pub spec fn growth_outside(shares: [Share], tree: Places, growth: [Int], at: Int) -> Int {
  is_inside = any share in shares {
    share.bytes > 0 and takes_in(tree, share.place, share.extent, at)
  }

  if is_inside { 0 } else { max(growth.get(at) else 0, 0) }
}

pub spec fn outside_grew(shares: [Share], tree: Places, growth: [Int]) -> Int {
  range_list(0, growth.size).sum(at => growth_outside(shares, tree, growth, at))
}

// No share shrinks while more than 1% of the growth is outside those that grew.
pub spec fn has_growth_first(shares: [Share], tree: Places, growth: [Int]) -> Bool {
  (every share in shares { share.bytes >= 0 })
    or 100 * outside_grew(shares, tree, growth) <= growth.sum(bytes => max(bytes, 0))
}

// Each byte goes to the one share that takes in its place, or else to the remainder.
pub spec fn Blame.shares_out(self, tree: Places, growth: [Int]) -> Bool {
  @shares.sum(share => share.bytes) + @remainder == growth.sum()
    and (if every bytes in growth { bytes >= 0 } {
      @remainder >= 0 and every share in @shares { share.bytes >= 0 }
    })
    and (if every bytes in growth { bytes <= 0 } {
      @remainder <= 0 and every share in @shares { share.bytes <= 0 }
    })
    and (every share in @shares {
      share.bytes == due(tree, share.place, share.extent, growth, growth.size)
    })
    and are_apart(@shares, tree)
    and @lists_unexplained(tree, growth)
}

// Lines go unused only if at most 1% of the change is in the remainder.
pub spec fn Blame.spares_no_line(self, growth: [Int], max_lines: Int) -> Bool {
  @shares.size >= max_lines
    or 100 * @unexplained.sum(bytes => max(bytes, -bytes))
      <= growth.sum(bytes => max(bytes, -bytes))
}

// Shares out `growth`, the change in what's directly in each place, between the best lines. All of
// the change has to be in or below `root`, which is treated as the top.
pub fn explain(
  tree: Places,
  growth: [Int],
  max_lines: Size,
  root: Size = top,
  priority: Priority = :largest_first,
) -> Blame {
  require growth.size == tree.all.size
  claim result.shares_out(tree, growth) and result.spares_no_line(growth, max_lines)
  claim if priority is :growth_first { has_growth_first(result.shares, tree, growth) }
  claim if priority is :growth_first and max_lines > 0 and any bytes in growth { bytes > 0 } {
    any share in result.shares { share.bytes >= 0 }
  }

  // If all of the change goes one way, there's nothing for growth to come before.
  is_mixed = growth.any(bytes => bytes > 0) and growth.any(bytes => bytes < 0)
  if priority is :growth_first and is_mixed {
    explain_growth_first(tree, growth, max_lines, root)
  } else {
    explain_largest_first(tree, growth, max_lines, root)
  }
}

// Takes the best lines for any change. While too much is left, each spare line then goes to the
// largest change that is.
fn explain_largest_first(tree: Places, growth: [Int], max_lines: Size, root: Size) -> Blame {
  require growth.size == tree.all.size
  claim result.shares_out(tree, growth) and result.spares_no_line(growth, max_lines)
  claim if max_lines > 0 and any bytes in growth { bytes > 0 } { result.shares.size > 0 }

  max_left = max_unexplained(growth, :any_change)
  own_picks = choice.own_picks(tree, growth, root)
  var picks = choice.choose(tree, growth, max_lines, root)
  loop {
    blamed = assign(tree, growth, picks)
    if blamed.shares.size >= max_lines or blamed.left_of(:any_change) <= max_left {
      prove if blamed.shares.size == 0 and any bytes in growth { bytes > 0 } {
        blamed.unexplained.sum(bytes => max(bytes, -bytes))
          == growth.sum(bytes => max(bytes, -bytes))
          > 0
      }

      return blamed
    }

    largest =
      blamed.unexplained.find_max_by(bytes => bytes.abs()) else panic("every tree has a top")
    picks.push(own_picks[largest])
  }
}

// Gives growth all the lines that it needs, and shrinkage those that are left.
fn explain_growth_first(tree: Places, growth: [Int], max_lines: Size, root: Size) -> Blame {
  proved require any bytes in growth { bytes > 0 }
  claim result.shares_out(tree, growth) and result.spares_no_line(growth, max_lines)
  claim has_growth_first(result.shares, tree, growth)
  claim if max_lines > 0 {
    any share in result.shares { share.bytes >= 0 }
  }

  grew = add_lines(tree, growth, [], :growth, max_lines, root)
  if grew.shares.size >= max_lines { return grew }

  both = add_lines(tree, growth, grew.shares, :shrinkage, max_lines, root)
  proof growth_stays_explained(grew.shares, both, tree, growth)
  both
}

// Adds the best lines for one kind of change to `kept`, largest first, until little of it is left.
// If they aren't enough, it chooses again for the rest. Giving spare lines to the largest changes
// would spend them all on the pieces of a small change that's spread out.
fn add_lines(
  tree: Places,
  growth: [Int],
  kept: [Share],
  aim: Aim,
  max_lines: Size,
  root: Size,
) -> Blame {
  proved require are_apart(kept, tree),
    every share in kept {
      share.bytes == due(tree, share.place, share.extent, growth, growth.size)
    }

  claim result.shares_out(tree, growth)
  claim every share in kept { result.shares.has(share) }
  claim every share in result.shares { kept.has(share) or aim.part_of(share.bytes) > 0 }
  claim result.shares.size >= max_lines or is_little_left(result.shares, tree, growth, aim)

  amounts = growth.map(bytes => aim.amount(bytes))
  max_left = max_unexplained(growth, aim)
  var picks = kept.map(share => share.pick()), offers = List<Share>()
  spec first = picks
  loop {
    invariant first.is_prefix_of(picks)
    invariant every at in first.size..picks.size { picks[at].fits(tree, growth, aim, first) }
    invariant every offer in offers { offer.pick().fits(tree, growth, aim, first) }

    blamed = assign(tree, growth, picks)
    prove every a, share in kept {
      picks[a] == share.pick() and is_outermost(picks[a], picks, tree)
    }

    prove every share in blamed.shares { kept.has(share) or aim.part_of(share.bytes) > 0 }
    proof remainder_is_left_out(blamed, tree, growth, aim, growth.size)
    if blamed.shares.size >= max_lines or blamed.left_of(aim) <= max_left { return blamed }

    if offers.is_empty() {
      best = choice.choose(tree, growth, max_lines - blamed.shares.size, root, aim, picks)
      offers = assign(tree, amounts, best).shares.sorted_by(offer => -offer.bytes)
    }

    picks.push(offers.remove(0).pick())
  }
}

fn Share.pick(self) -> Pick { Pick { place: @place, extent: @extent } }

// How much of one kind of change is in the remainder.
pub fn Blame.left_of(self, aim: Aim) -> Int {
  claim result == @unexplained.sum(bytes => aim.part_of(bytes))

  @unexplained.sum(bytes => aim.amount(bytes))
}

// Shares `growth` out again between just the shares that grew, so the rest is in the remainder.
pub fn keep_grown(shares: [Share], tree: Places, growth: [Int]) -> Blame {
  proved require are_apart(shares, tree)
  claim result.unexplained.sum(bytes => Aim.growth.part_of(bytes))
    == outside_grew(shares, tree, growth)

  picks = shares.filter(share => share.bytes > 0).map(share => share.pick())
  grown = assign(tree, growth, picks)

  // The shares were apart, so no pick is inside another and each gets its share again.
  prove every pick in picks { pick.place < growth.size and is_outermost(pick, picks, tree) }
  proof growth_left_is_outside(grown, shares, tree, growth)
  grown
}

spec fn is_outermost(pick: Pick, picks: [Pick], tree: Places) -> Bool {
  every other in picks {
    other == pick or not takes_in(tree, other.place, other.extent, pick.place)
  }
}

// A pick inside another gets no share.
fn assign(tree: Places, growth: [Int], picks: [Pick]) -> Blame {
  require growth.size == tree.all.size
  claim result.shares_out(tree, growth)
  claim every share in result.shares { picks.has(share.pick()) }
  claim every pick in picks {
    if pick.place < growth.size and is_outermost(pick, picks, tree) {
      any share in result.shares { share.pick() == pick }
    }
  }

  extents = Map.of(picks, pick => (pick.place, pick.extent))
  var shares = List<Share>(), remainder = 0, remainder_folders = 0
  var unexplained = List.filled(growth.size, 0)
  var covered_by = List<Size?>()  // for each place, the share of a whole folder that it's within
  for place, bytes in growth {
    invariant covered_by.size == place
    invariant shares.sum(share => share.bytes) + remainder == growth[..place].sum()
    invariant every a, share in shares {
      share.place < place and every b in 0..a { shares[b].place < share.place }
    }

    invariant every a, share in shares {
      every done in 0..place {
        (covered_by[done] == a) == (share.extent is :whole and tree.is_within(done, share.place))
      }
    }

    invariant every found in covered_by {
      if found is some(a) { a < shares.size }
    }

    invariant every share in shares {
      share.bytes == due(tree, share.place, share.extent, growth, place)
    }

    invariant unexplained.size == growth.size and every at, own in growth {
      unexplained[at] == if at >= place or is_explained(shares, tree, at) { 0 } else { own }
    }

    invariant every share in shares { picks.has(share.pick()) }
    invariant every pick in picks {
      if pick.place < place and is_outermost(pick, picks, tree) {
        any share in shares { share.pick() == pick }
      }
    }

    above = if place == top { none } else { covered_by[tree.all[place].parent] }
    if above is some(share) {
      shares[share].bytes += bytes
      covered_by.push(share)
    } else if extents.get(place) is some(extent) {
      shares.push(Share { place, extent, bytes })
      covered_by.push(if extent is :whole { shares.size - 1 } else { none })
    } else {
      remainder += bytes
      if bytes != 0 { remainder_folders += 1 }
      unexplained[place] = bytes
      covered_by.push(none)
    }
  }

  Blame { shares, remainder, remainder_folders, unexplained }
}

test "each change goes to the outermost pick that covers it, or else to the remainder" {
  var tree = Places()
  a = tree.child(top, "a")
  inside_a = tree.child(a, "x")
  b = tree.child(top, "b")
  _ = tree.child(b, "y")

  picks = [
    Pick { place: a, extent: :whole },
    Pick { place: inside_a, extent: :whole },
    Pick { place: b, extent: :own_files },
  ]
  expect assign(tree, [1, 20, 300, 4000, -50_000], picks) == Blame {
    shares: [
      Share { place: a, extent: :whole, bytes: 320 },
      Share { place: b, extent: :own_files, bytes: 4000 },
    ],
    remainder: -49_999,
    remainder_folders: 2,
    unexplained: [1, 0, 0, 0, -50_000],
  }
}
