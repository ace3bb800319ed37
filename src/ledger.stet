// Books the change in each item to a folder, as growth or as a change in what can be seen.
import ./alignment { Alignment }
import ./pairing { Pair }
import ./visibility { Covers, cover_of }

pub data Ledger {
  growth: List<Int>,    // for each place, the change in what's directly in it
  lost: List<Int>,      // for each earlier folder, the change from losing sight of it
  revealed: List<Int>,  // for each later folder, the change from gaining sight of it
}

// Growth is booked where its folder is now. So a file that's replaced inside a renamed folder
// cancels out, as it would have without the rename.
pub fn book(pairs: [Pair], aligned: Alignment, covers: Covers) -> Ledger {
  claim result.growth.sum() + result.lost.sum() + result.revealed.sum()
    == pairs.sum(pair => pair.change())

  var growth = List.filled(aligned.places.all.size, 0)
  var lost = List.filled(covers.before.size, 0), revealed = List.filled(covers.after.size, 0)
  for pair in pairs {
    match pair {
      :both(_, now) => growth[aligned.after.place[now.folder]] += pair.change()
      :only_before(was) => if cover_of(was, covers.before) is some(cover) {
        lost[cover.folder] += pair.change()
      } else {
        growth[aligned.before.counterpart[was.folder]] += pair.change()
      }
      :only_after(now) => if cover_of(now, covers.after) is some(cover) {
        revealed[cover.folder] += pair.change()
      } else {
        growth[aligned.after.place[now.folder]] += pair.change()
      }
    }
  }

  Ledger { growth, lost, revealed }
}
