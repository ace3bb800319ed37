// Finds the growth that the lines leave out, which a cleanup may hide in the remainder.
import ./blame { Priority, Share, growth_outside, outside_grew, unexplained_divisor }
import ./places { Places }

// `folder` is the deepest that holds more than half of it.
pub data MissedGrowth { bytes: Int, folder: List<Text> }

// It has the growth outside the shares that grew, just if that's over 1% and something shrank.
pub spec fn is_told(missed: MissedGrowth?, shares: [Share], tree: Places, growth: [Int]) -> Bool {
  outside = outside_grew(shares, tree, growth)
  has_shrinkage = any bytes in growth { bytes < 0 }
  (missed is not none) == (has_shrinkage and 100 * outside > growth.sum(bytes => max(bytes, 0)))
    and if missed is some(told) { told.bytes == outside }
}

// `growth` has the change in what's directly in each place.
pub fn find(tree: Places, growth: [Int], shares: [Share], priority: Priority) -> MissedGrowth? {
  require growth.size == tree.all.size
  claim if priority is :growth_first {
    is_told(result, shares, tree, growth)
  } else {
    result is none
  }

  if priority is not :growth_first or growth.all(bytes => bytes >= 0) { return none }

  outside = outside_by_place(tree, growth, shares)
  missed = outside.sum()
  if missed <= growth.sum(bytes => max(bytes, 0)) / unexplained_divisor { return none }
  MissedGrowth { bytes: missed, folder: tree.names_to(deepest_with_most(tree, outside)) }
}

fn outside_by_place(tree: Places, growth: [Int], shares: [Share]) -> List<Int> {
  require growth.size == tree.all.size
  claim result.size == growth.size
  claim every at, bytes in result { bytes == growth_outside(shares, tree, growth, at) }

  grew = shares.filter(share => share.bytes > 0)
  whole_folders = grew.filter(share => share.extent is :whole).map(share => share.place)
  is_within_one = tree.mark_within(whole_folders)
  named = Set.of(grew.map(share => share.place))
  List.filled_by(growth.size, at => {
    if is_within_one[at] or named.has(at) { 0 } else { max(growth[at], 0) }
  })
}

// Returns the deepest place that holds more than half of the amounts, counting those below it.
fn deepest_with_most(tree: Places, take amounts: List<Int>) -> Size {
  half = amounts.sum() / 2

  // Children come after their parents, so going backward finishes each place before its parent.
  for place in reverse 1..amounts.size {
    if amounts[place] > half { return place }
    amounts[tree.all[place].parent] += amounts[place]
  }

  places.top
}
