// Why a folder's own books have the figures of the whole tree's.
part of statement

proof fn part_adds_up(own: [Int], growth: [Int], root: Int, tree: Places, count: Int) {
  require is_part(own, growth, root, tree), 0 <= count <= own.size
  decreases count
  claim own[..count].sum() == blame.due(tree, root, :whole, growth, count)

  if count > 0 { part_adds_up(own, growth, root, tree, count - 1) }
}

proof fn within_is_transitive(tree: Places, inner: Int, middle: Int, outer: Int) {
  decreases max(inner, 0)
  claim if tree.is_within(inner, middle) and tree.is_within(middle, outer) {
    tree.is_within(inner, outer)
  }

  if 0 < inner < tree.all.size {
    within_is_transitive(tree, tree.all[inner].parent, middle, outer)
  }
}

proof fn part_is_due(
  own: [Int],
  growth: [Int],
  root: Int,
  tree: Places,
  place: Int,
  extent: Extent,
  count: Int,
) {
  require is_part(own, growth, root, tree), 0 <= count <= own.size
  decreases count
  claim if tree.is_within(place, root) {
    blame.due(tree, place, extent, own, count) == blame.due(tree, place, extent, growth, count)
  }

  if count > 0 {
    within_is_transitive(tree, count - 1, place, root)
    part_is_due(own, growth, root, tree, place, extent, count - 1)
  }
}
