// Compares two surveys, and says where the space went inside one folder.
import ./alignment
import ./blame
import ./large_files { FileLists }
import ./ledger
import ./lookup
import ./moves
import ./pairing
import ./scope
import ./statement { BlindSpot, Statement }
import ./survey { Survey }
import ./unreadable
import ./visibility

pub data Inside {
  folder: List<Text>,
  statement: Statement,       // of just that folder, though its paths start from the real top
  unreadable_elsewhere: Int,  // the unreadable folders that the statement leaves out
  files: FileLists?,          // none if either survey has no file names
}

pub fn Inside.total_bytes(self) -> Int {
  @statement.changes.sum(change => change.bytes)
    + @statement.lost.sum(spot => spot.bytes)
    + @statement.revealed.sum(spot => spot.bytes)
    + @statement.remainder
}

// `written` is the folder's path as a person gave it. It's none if neither survey has that folder.
pub fn compare(before: Survey, after: Survey, written: Str, max_lines: Size) -> Inside? {
  pairs = pairing.pair_up(before, after)
  aligned = alignment.align(before, after, pairs)
  tree = aligned.places
  root = try lookup.find_folder(written, after.heading.top, aligned)
  folder = tree.names_to(root)

  covers = visibility.find_covers(before, after, aligned)
  whole_books = ledger.book(pairs, aligned, covers)
  own_pairs = scope.booked_within(root, pairs, aligned, covers)
  books = ledger.book(own_pairs, aligned, covers)
  blamed = blame.explain(tree, books.growth, max_lines, root)

  all_lost = statement.lost_spots(before, covers.before, whole_books.lost, tree, proof_only(after))
  all_revealed =
    statement.revealed_spots(after, covers.after, whole_books.revealed, tree, proof_only(before))
  lost = narrowed(all_lost, folder, books.lost)

  // These take in what's lost from view elsewhere, which has no line here.
  not_lost =
    unreadable.list(before, after, aligned, covers.after, lost.map(spot => copy spot.names))
  listed = not_lost.filter(entry => scope.is_in_line(entry.names, folder))
  Inside {
    folder,
    statement: Statement {
      changes: statement.changes_for(blamed.shares, aligned),
      lost,
      revealed: narrowed(all_revealed, folder, books.revealed),
      remainder: blamed.remainder,
      remainder_folders: blamed.remainder_folders,
      moves: moves.find(moves.to_or_from(root, pairs, aligned), aligned, max_lines),
      doubtful_moves: moves.count_doubtful(pairs, aligned),
      unreadable: listed,
    },
    unreadable_elsewhere: not_lost.size - listed.size,
    files: large_files.list(before, after, own_pairs, aligned, covers, max_lines),
  }
}

// Keeps the lines that are at, below or above a folder. `amounts` has the folder's part of each.
fn narrowed(spots: [BlindSpot], folder: [Text], amounts: [Int]) -> List<BlindSpot> {
  var kept = spots
    .filter(spot => scope.is_in_line(spot.names, folder))
    .map(spot => BlindSpot { ..spot, bytes: amounts[spot.folder] })
  kept.sort_by_int(spot => -spot.bytes.abs())
  kept
}
