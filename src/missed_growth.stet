// Finds the growth that the lines leave out, which a cleanup may hide in the remainder.
import ./blame { Priority, Share, outside_grew }
import ./places { Places }

// `folder` is the deepest that holds more than half of it.
pub data MissedGrowth { bytes: Int, folder: List<Text> }

// It has the growth outside the shares that grew, just if that's over 1% and something shrank.
pub spec fn is_told(missed: MissedGrowth?, shares: [Share], tree: Places, growth: [Int]) -> Bool {
  outside = outside_grew(shares, tree, growth)
  has_shrinkage = any bytes in growth { bytes < 0 }
  (missed is not none) == (has_shrinkage and 100 * outside > growth.sum(bytes => max(bytes, 0)))
    and if missed is some(told) { told.bytes == outside }
}

// `growth` has the change in what's directly in each place.
pub fn find(tree: Places, growth: [Int], shares: [Share], priority: Priority) -> MissedGrowth? {
  require growth.size == tree.all.size
  proved require blame.are_apart(shares, tree)
  claim if priority is :growth_first {
    is_told(result, shares, tree, growth)
  } else {
    result is none
  }

  if priority is not :growth_first or growth.all(bytes => bytes >= 0) { return none }

  grown = blame.keep_grown(shares, tree, growth)
  missed = grown.left_of(:growth)
  if missed <= blame.max_unexplained(growth, :growth) { return none }

  folder = deepest_with_most(tree, grown.unexplained.map(bytes => max(bytes, 0)))
  MissedGrowth { bytes: missed, folder: tree.names_to(folder) }
}

// Returns the deepest place that holds more than half of the amounts, counting those below it.
fn deepest_with_most(tree: Places, take amounts: List<Int>) -> Size {
  half = amounts.sum() / 2

  // Children come after their parents, so going backward finishes each place before its parent.
  for place in reverse 1..amounts.size {
    if amounts[place] > half { return place }
    amounts[tree.all[place].parent] += amounts[place]
  }

  places.top
}
