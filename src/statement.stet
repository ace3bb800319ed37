// Compares two surveys, and says where the space went.
part proofs/statement, proofs/folder_books

import ./alignment { Alignment }
import ./blame { Blame, Priority, Share }
import ./blind_spots { BlindSpot, narrowed }
import ./choice { Extent }
import ./comparison { Comparison }
import ./harm
import ./labels { Change }
import ./ledger
import ./line_rules
import ./missed_growth { MissedGrowth }
import ./moves { Move }
import ./obstruction { Obstruction }
import ./places { Places, top }
import ./rules
import ./scope { Scope, is_part }
import ./survey { Survey }
import ./unreadable

// Each list of sizes has its largest entry first.
pub data Statement {
  changes: List<Change>,
  lost: List<BlindSpot>,
  revealed: List<BlindSpot>,
  remainder: Int,
  remainder_folders: Int,
  missed_growth: MissedGrowth?,  // only with growth first
  moves: List<Move>,             // These are no part of the sum.
  doubtful_moves: Int,           // items that are booked as deleted and new, but may have moved
  // The later survey's unreadable folders that aren't in `lost`.
  unreadable: List<Obstruction>,
}

pub fn compare(
  before: Survey,
  after: Survey,
  max_lines: Size,
  priority: Priority = :largest_first,
) -> Statement {
  // The listed changes and the remainder add up exactly to the change in total bytes.
  claim result.changes.sum(change => change.bytes)
      + result.lost.sum(spot => spot.bytes)
      + result.revealed.sum(spot => spot.bytes)
      + result.remainder
    == after.items.sum(item => item.bytes) - before.items.sum(item => item.bytes)

  // Each line has what was added there less what was freed there, whatever else moved or was
  // hidden.
  claim every change in result.changes {
    change.bytes == rules.growth(change.names, change.extent, before, after)
  }

  // A folder that was hidden from the other survey is never called new or gone.
  claim every change in result.changes { change.has_sure_label(before, after) }

  // If things were only moved, hidden, added or enlarged, no space is shown as freed.
  claim if harm.is_all_kept(before, after) {
    result.remainder >= 0 and every change in result.changes { change.bytes >= 0 }
  }

  // If they were only moved, uncovered, deleted or cut short, nothing is shown as growth.
  claim if harm.is_all_kept(after, before) {
    result.remainder <= 0 and every change in result.changes { change.bytes <= 0 }
  }

  // Exactly what went out of sight is lost from view.
  claim result.lost.sum(spot => spot.bytes)
    == -before.items.sum(was => rules.unseen_bytes(before, was, after))
  claim blind_spots.names_lost_folders(result.lost, before, after)
  claim blind_spots.follows_lost_folders(result.lost, before, after)

  // Each folder that's now unreadable is lost from view or else listed, and no other is listed.
  claim unreadable.lists_rest(result.unreadable, after, result.lost.map(spot => copy spot.names))

  // Exactly what the earlier survey couldn't have seen came into view.
  claim result.revealed.sum(spot => spot.bytes)
    == after.items.sum(now => rules.unseen_bytes(after, now, before))
  claim every spot in result.revealed { rules.has_hidden_folder(after, spot.names, before) }

  // No path is lost from view twice, or comes into it twice.
  claim blind_spots.has_no_path_twice(result.lost)
    and blind_spots.has_no_path_twice(result.revealed)

  // The moves add up to what's in both surveys and changed folders, so no new data is among them.
  claim result.moves.sum(move => move.bytes)
    == after.items.sum(now => rules.moved_bytes(after, now, before))

  // No folder is named twice, or inside one that's blamed as a whole.
  claim every a, outer in result.changes {
    every b, inner in result.changes {
      if a != b { not rules.blames(outer.names, outer.extent, inner.names) }
    }
  }

  // No line goes unused while more than 1% of the change is unexplained.
  claim result.changes.size >= max_lines or line_rules.explain_most(result.changes, before, after)

  // With growth first, nothing shrinks while more than 1% of the growth is outside what grew.
  claim if priority is :growth_first {
    line_rules.put_growth_first(result.changes, [], before, after)
  }

  // With growth first, and only then, growth that a cleanup may hide is in the lines or is told of.
  claim if priority is :growth_first {
    line_rules.tells_missed_growth(result.missed_growth, result.changes, [], before, after)
  } else {
    result.missed_growth is none
  }

  // However large a cleanup was, it doesn't take every line from a folder that grew.
  claim if priority is :growth_first and max_lines > 0 and line_rules.has_growth(before, after) {
    any change in result.changes { change.bytes >= 0 }
  }

  compared = Comparison(before, after)
  whole_tree = Scope { root: top, books: compared.books, move_candidates: compared.pairs }
  proof whole_tree_by_paths(compared)
  draw_up(compared, whole_tree, max_lines, priority)
}

// Makes every section of a statement, whether it's of the whole tree or of one folder.
pub fn draw_up(
  compared: Comparison,
  scope: Scope,
  max_lines: Size,
  priority: Priority,
) -> Statement {
  proved require scope.is_part_of(compared)
  claim result.changes.sum(change => change.bytes) + result.remainder == scope.books.growth.sum()
  claim every change in result.changes { change.has_sure_label(compared.before, compared.after) }
  claim blind_spots.has_no_path_twice(result.lost)
    and blind_spots.has_no_path_twice(result.revealed)
  claim line_rules.have_true_figures(result.changes, result.remainder, compared, scope)
  claim line_rules.leave_little_out(
    result.changes, result.missed_growth, compared, scope, max_lines, priority,
  )

  tree = compared.aligned.places
  folder = tree.names_to(scope.root)
  blamed = blame.explain(tree, scope.books.growth, max_lines, scope.root, priority)
  lost = narrowed(blind_spots.list_lost(compared), folder, scope.books.lost)
  lost_paths = lost.map(spot => copy spot.names)
  found = Statement {
    changes: labels.changes_for(blamed.shares, compared),
    lost,
    revealed: narrowed(blind_spots.list_revealed(compared), folder, scope.books.revealed),
    remainder: blamed.remainder,
    remainder_folders: blamed.remainder_folders,
    missed_growth: missed_growth.find(tree, scope.books.growth, blamed.shares, priority),
    moves: moves.find(scope.move_candidates, compared.aligned, max_lines),
    doubtful_moves: moves.count_doubtful(compared.pairs, compared.aligned),
    unreadable: unreadable.list(compared, folder, lost_paths),
  }

  proof figures_by_paths(found.changes, blamed, compared, scope)
  proof choice_by_paths(
    found.changes, found.missed_growth, blamed, compared, scope, max_lines, priority,
  )
  found
}
