// Books the change in each item to a folder.
import ./alignment { Alignment }
import ./pairing { Pair }

pub data Ledger {
  growth: List<Int>,  // for each place, the change in what's directly in it
}

// Every change is booked where its folder is now. So a file that's replaced inside a renamed folder
// cancels out, as it would have without the rename.
pub fn book(pairs: [Pair], aligned: Alignment) -> Ledger {
  claim result.growth.sum() == pairs.sum(pair => pair.change())

  var growth = List.filled(aligned.places.all.size, 0)
  for pair in pairs {
    place = match pair {
      :both(_, now) | :only_after(now) => aligned.after.place[now.folder]
      :only_before(was) => aligned.before.counterpart[was.folder]
    }

    growth[place] += pair.change()
  }

  Ledger { growth }
}
