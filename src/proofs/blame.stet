// Why the lines for growth still do their job once those for shrinkage have joined them.
part of blame

proof fn growth_stays_explained(grew: [Share], both: Blame, tree: Places, growth: [Int]) {
  require both.lists_unexplained(tree, growth), any bytes in growth { bytes > 0 }
  require every share in grew { share.bytes > 0 and both.shares.has(share) }
  require is_little_left(grew, tree, growth, :growth)
  claim has_growth_first(both.shares, tree, growth)
  claim any share in both.shares { share.bytes > 0 }
  claim if is_little_left(both.shares, tree, growth, :shrinkage) {
    100 * both.unexplained.sum(bytes => max(bytes, -bytes))
      <= growth.sum(bytes => max(bytes, -bytes))
  }

  more_lines_leave_less(grew, both.shares, tree, growth)
  signs_add_up(both, tree, growth, growth.size)
  prove growth.sum(bytes => Aim.growth.part_of(bytes)) == growth.sum(bytes => max(bytes, 0))
  prove growth.sum(bytes => Aim.growth.part_of(bytes))
      + growth.sum(bytes => Aim.shrinkage.part_of(bytes))
    == growth.sum(bytes => max(bytes, -bytes))
  no_lines_leave_all(grew, tree, growth)
  prove grew[0].bytes > 0 and both.shares.has(grew[0])
}

proof fn more_lines_leave_less(kept: [Share], shares: [Share], tree: Places, growth: [Int]) {
  require every share in kept { share.bytes > 0 and shares.has(share) }
  claim outside_grew(shares, tree, growth) <= left_out(kept, tree, growth, :growth, growth.size)
  claim left_out(shares, tree, growth, :growth, growth.size)
    <= left_out(kept, tree, growth, :growth, growth.size)
}

proof fn signs_add_up(blamed: Blame, tree: Places, growth: [Int], count: Int) {
  require blamed.lists_unexplained(tree, growth), 0 <= count <= growth.size
  decreases count
  claim blamed.unexplained[..count].sum(bytes => max(bytes, -bytes))
    == left_out(blamed.shares, tree, growth, :growth, count)
      + left_out(blamed.shares, tree, growth, :shrinkage, count)

  if count > 0 { signs_add_up(blamed, tree, growth, count - 1) }
}

proof fn remainder_is_left_out(blamed: Blame, tree: Places, growth: [Int], aim: Aim, count: Int) {
  require blamed.lists_unexplained(tree, growth), 0 <= count <= growth.size
  decreases count
  claim blamed.unexplained[..count].sum(bytes => aim.part_of(bytes))
    == left_out(blamed.shares, tree, growth, aim, count)

  if count > 0 { remainder_is_left_out(blamed, tree, growth, aim, count - 1) }
}

proof fn no_lines_leave_all(shares: [Share], tree: Places, growth: [Int]) {
  claim if shares.size == 0 and any bytes in growth { bytes > 0 } {
    100 * left_out(shares, tree, growth, :growth, growth.size) > growth.sum(bytes => max(bytes, 0))
  }
}

proof fn growth_left_is_outside(grown: Blame, shares: [Share], tree: Places, growth: [Int]) {
  require grown.lists_unexplained(tree, growth)
  require every kept in grown.shares {
    any share in shares { share.bytes > 0 and share.pick() == kept.pick() }
  }

  require every share in shares {
    if share.bytes > 0 {
      any kept in grown.shares { kept.pick() == share.pick() }
    }
  }

  claim grown.unexplained.sum(bytes => Aim.growth.part_of(bytes))
    == outside_grew(shares, tree, growth)
}
