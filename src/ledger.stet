// Books the change in each item to a folder, as growth or as a change in what can be seen.
part proofs/ledger

import ./alignment { Alignment }
import ./blame
import ./choice { Extent }
import ./harm
import ./pairing { Pair }
import ./places
import ./rules
import ./survey { Item, Survey }
import ./visibility { Cover, Covers, cover_of }

pub data Ledger {
  growth: List<Int>,    // for each place, the change in what's directly in it
  lost: List<Int>,      // for each earlier folder, the change from losing sight of it
  revealed: List<Int>,  // for each later folder, the change from gaining sight of it
}

// The item is missing from the later survey, which couldn't see into a folder that it was in.
spec fn is_out_of_sight(pair: Pair, covers: Covers) -> Bool {
  pair is :only_before(was) and has_hidden_link(was, covers.before)
}

// The item is missing from the earlier survey, which couldn't see into a folder that it's in.
spec fn came_into_view(pair: Pair, covers: Covers) -> Bool {
  pair is :only_after(now) and has_hidden_link(now, covers.after)
}

spec fn has_hidden_link(item: Item, covers: [Cover?]) -> Bool {
  is_hidden(item.folder, covers) or any folder in item.other_folders { is_hidden(folder, covers) }
}

spec fn is_hidden(folder: Int, covers: [Cover?]) -> Bool {
  0 <= folder < covers.size and covers[folder] is not none
}

// Where a pair's change counts as growth, if it does.
spec fn growth_place(pair: Pair, aligned: Alignment, covers: Covers) -> Size? {
  if is_out_of_sight(pair, covers) or came_into_view(pair, covers) { return none }
  match pair {
    :both(_, now) | :only_after(now) => aligned.after.place.get(now.folder)
    :only_before(was) => aligned.before.counterpart.get(was.folder)
  }
}

pub spec fn growth_at(place: Int, pair: Pair, aligned: Alignment, covers: Covers) -> Int {
  if growth_place(pair, aligned, covers) is some(own) and own == place { pair.change() } else { 0 }
}

pub spec fn is_booked(growth: [Int], pairs: [Pair], aligned: Alignment, covers: Covers) -> Bool {
  growth.size == aligned.places.all.size and every place, bytes in growth {
    bytes == pairs.sum(pair => growth_at(place, pair, aligned, covers))
  }
}

// Growth is booked where its folder is now. So a file that's replaced inside a renamed folder
// cancels out, as it would have without the rename.
pub fn book(pairs: [Pair], aligned: Alignment, covers: Covers) -> Ledger {
  claim is_booked(result.growth, pairs, aligned, covers)
  claim result.lost.size == covers.before.size
  claim result.growth.sum() + result.lost.sum() + result.revealed.sum()
    == pairs.sum(pair => pair.change())

  // Exactly what went out of sight is lost from view, and it makes no folder shrink.
  claim result.lost.sum()
    == pairs.sum(pair => if is_out_of_sight(pair, covers) { pair.change() } else { 0 })
  claim if every pair in pairs { pair.change() >= 0 or is_out_of_sight(pair, covers) } {
    every bytes in result.growth { bytes >= 0 }
  }

  // Likewise for what came into view, which makes no folder grow.
  claim result.revealed.sum()
    == pairs.sum(pair => if came_into_view(pair, covers) { pair.change() } else { 0 })
  claim if every pair in pairs { pair.change() <= 0 or came_into_view(pair, covers) } {
    every bytes in result.growth { bytes <= 0 }
  }

  var growth = List.filled(aligned.places.all.size, 0)
  var lost = List.filled(covers.before.size, 0), revealed = List.filled(covers.after.size, 0)
  for at, pair in pairs {
    invariant is_booked(growth, pairs[..at], aligned, covers)

    match pair {
      :both(_, now) => growth[aligned.after.place[now.folder]] += pair.change()
      :only_before(was) => if cover_of(was, covers.before) is some(cover) {
        lost[cover.folder] += pair.change()
      } else {
        growth[aligned.before.counterpart[was.folder]] += pair.change()
      }
      :only_after(now) => if cover_of(now, covers.after) is some(cover) {
        revealed[cover.folder] += pair.change()
      } else {
        growth[aligned.after.place[now.folder]] += pair.change()
      }
    }
  }

  Ledger { growth, lost, revealed }
}
