// Why `add_up` gives each folder the figure of a line for all of it.
part of choice

// `inner` is `outer`, or gets there by way of places that are all numbered `first` or higher.
spec fn reaches(tree: Places, inner: Int, outer: Int, first: Int) -> Bool {
  decreases max(inner, 0)
  claim if result { outer <= inner }

  inner == outer
    or (top < inner < tree.all.size
      and inner >= first
      and reaches(tree, tree.all[inner].parent, outer, first))
}

// What `outer` has from the first `count` places, once those from `first` on are added to their
// parents.
spec fn gathered(tree: Places, growth: [Int], outer: Int, first: Int, count: Int) -> Int {
  range_list(0, count)
    .sum(at => if reaches(tree, at, outer, first) { growth.get(at) else 0 } else { 0 })
}

proof fn reaches_further(tree: Places, inner: Int, outer: Int, next: Int) {
  require top < next < tree.all.size
  decreases max(inner, 0)
  claim reaches(tree, inner, outer, next)
    == (reaches(tree, inner, outer, next + 1)
      or (outer == tree.all[next].parent and reaches(tree, inner, next, next + 1)))
  claim not (outer < next
    and reaches(tree, inner, outer, next + 1)
    and reaches(tree, inner, next, next + 1))

  if top < inner < tree.all.size { reaches_further(tree, tree.all[inner].parent, outer, next) }
}

proof fn reaches_all_within(tree: Places, inner: Int, outer: Int) {
  decreases max(inner, 0)
  claim reaches(tree, inner, outer, 1) == tree.is_within(inner, outer)

  if top < inner < tree.all.size { reaches_all_within(tree, tree.all[inner].parent, outer) }
}

proof fn gathers_one_more(tree: Places, growth: [Int], outer: Int, next: Int, count: Int) {
  require top < next < tree.all.size, count >= 0
  decreases count
  claim gathered(tree, growth, outer, next, count)
    == gathered(tree, growth, outer, next + 1, count)
      + if outer == tree.all[next].parent {
        gathered(tree, growth, next, next + 1, count)
      } else {
        0
      }

  if count > 0 {
    reaches_further(tree, count - 1, outer, next)
    gathers_one_more(tree, growth, outer, next, count - 1)
  }
}

// A place starts with its own change, and ends with all that's within it.
proof fn gathers_all(tree: Places, growth: [Int], outer: Size, count: Int) {
  require 0 <= count <= growth.size == tree.all.size
  decreases count
  claim gathered(tree, growth, outer, growth.size, count)
    == if outer < count { growth[outer] } else { 0 }
  claim gathered(tree, growth, outer, 1, count) == due(tree, outer, :whole, growth, count)

  if count > 0 {
    reaches_all_within(tree, count - 1, outer)
    gathers_all(tree, growth, outer, count - 1)
  }
}
