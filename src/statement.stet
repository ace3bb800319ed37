// Compares two surveys, and says where the space went.
part proofs/statement

import ./alignment { Alignment }
import ./blame { Blame, Priority, Share }
import ./blind_spots { BlindSpot }
import ./harm
import ./labels { Change }
import ./ledger
import ./line_rules
import ./missed_growth { MissedGrowth }
import ./moves { Move }
import ./obstruction { Obstruction }
import ./pairing { Pair }
import ./places { Places }
import ./rules
import ./survey { Survey }
import ./unreadable
import ./visibility { Covers }

// Each list of sizes has its largest entry first.
pub data Statement {
  changes: List<Change>,
  lost: List<BlindSpot>,
  revealed: List<BlindSpot>,
  remainder: Int,
  remainder_folders: Int,
  missed_growth: MissedGrowth?,  // only with growth first
  moves: List<Move>,             // These are no part of the sum.
  doubtful_moves: Int,           // items that are booked as deleted and new, but may have moved
  // The later survey's unreadable folders that aren't in `lost`.
  unreadable: List<Obstruction>,
}

pub fn compare(
  before: Survey,
  after: Survey,
  max_lines: Size,
  priority: Priority = :largest_first,
) -> Statement {
  // The listed changes and the remainder add up exactly to the change in total bytes.
  claim result.changes.sum(change => change.bytes)
      + result.lost.sum(spot => spot.bytes)
      + result.revealed.sum(spot => spot.bytes)
      + result.remainder
    == after.items.sum(item => item.bytes) - before.items.sum(item => item.bytes)

  // Each line has what was added there less what was freed there, whatever else moved or was
  // hidden.
  claim every change in result.changes {
    change.bytes == rules.growth(change.names, change.extent, before, after)
  }

  // A folder that was hidden from the other survey is never called new or gone.
  claim every change in result.changes { change.has_sure_label(before, after) }

  // If things were only moved, hidden, added or enlarged, no space is shown as freed.
  claim if harm.is_all_kept(before, after) {
    result.remainder >= 0 and every change in result.changes { change.bytes >= 0 }
  }

  // If they were only moved, uncovered, deleted or cut short, nothing is shown as growth.
  claim if harm.is_all_kept(after, before) {
    result.remainder <= 0 and every change in result.changes { change.bytes <= 0 }
  }

  // Exactly what went out of sight is lost from view.
  claim result.lost.sum(spot => spot.bytes)
    == -before.items.sum(was => rules.unseen_bytes(before, was, after))
  claim blind_spots.names_lost_folders(result.lost, before, after)
  claim blind_spots.follows_lost_folders(result.lost, before, after)

  // Each folder that's now unreadable is lost from view or else listed, and no other is listed.
  claim unreadable.lists_rest(result.unreadable, after, result.lost.map(spot => copy spot.names))

  // Exactly what the earlier survey couldn't have seen came into view.
  claim result.revealed.sum(spot => spot.bytes)
    == after.items.sum(now => rules.unseen_bytes(after, now, before))
  claim every spot in result.revealed { rules.has_hidden_folder(after, spot.names, before) }

  // No path is lost from view twice, or comes into it twice.
  claim blind_spots.has_no_path_twice(result.lost)
    and blind_spots.has_no_path_twice(result.revealed)

  // The moves add up to what's in both surveys and changed folders, so no new data is among them.
  claim result.moves.sum(move => move.bytes)
    == after.items.sum(now => rules.moved_bytes(after, now, before))

  // No folder is named twice, or inside one that's blamed as a whole.
  claim every a, outer in result.changes {
    every b, inner in result.changes {
      if a != b { not rules.blames(outer.names, outer.extent, inner.names) }
    }
  }

  // No line goes unused while more than 1% of the change is unexplained.
  claim result.changes.size >= max_lines or line_rules.explain_most(result.changes, before, after)

  // With growth first, nothing shrinks while more than 1% of the growth is outside what grew.
  claim if priority is :growth_first {
    line_rules.put_growth_first(result.changes, [], before, after)
  }

  // With growth first, and only then, growth that a cleanup may hide is in the lines or is told of.
  claim if priority is :growth_first {
    line_rules.tells_missed_growth(result.missed_growth, result.changes, [], before, after)
  } else {
    result.missed_growth is none
  }

  // However large a cleanup was, it doesn't take every line from a folder that grew.
  claim if priority is :growth_first and max_lines > 0 and line_rules.has_growth(before, after) {
    any change in result.changes { change.bytes >= 0 }
  }

  pairs = pairing.pair_up(before, after)
  aligned = alignment.align(before, after, pairs)
  covers = visibility.find_covers(before, after, aligned)
  books = ledger.book(pairs, aligned, covers)

  // The books balance, and what follows only shares them out.
  prove books.growth.sum() + books.lost.sum() + books.revealed.sum()
    == after.items.sum(item => item.bytes) - before.items.sum(item => item.bytes)

  blamed = blame.explain(aligned.places, books.growth, max_lines, priority: priority)

  proof moves.moved_adds_up(pairs, aligned, before, after)
  proof ledger.kept_pairs_do_no_harm(pairs, aligned, covers, before, after)
  proof ledger.unseen_adds_up(pairs, aligned, covers, before, after)
  prove every share in blamed.shares {
    share.bytes == rules.growth(aligned.places.path(share.place), share.extent, before, after)
  } by {
    ledger.growth_adds_up(
      books.growth, share.place, share.extent, pairs, aligned, covers, before, after,
    )
  }

  changes =
    labels.changes_for(blamed.shares, aligned, covers, proof_only(before), proof_only(after))
  proof explained_by_paths(changes, blamed, books.growth, pairs, aligned, covers, before, after)
  proof books_by_paths(books.growth, pairs, aligned, covers, before, after)
  prove every at in 0..after.folders.size {
    books.growth[aligned.after.place[at]]
      == rules.growth(rules.path(after, at), :own_files, before, after)
  }

  missed = missed_growth.find(aligned.places, books.growth, blamed.shares, priority)
  proof growth_first_by_paths(
    changes,
    missed,
    blamed.shares,
    books.growth,
    [],
    aligned,
    before,
    after,
  )

  lost = blind_spots.list_lost(before, covers.before, books.lost, aligned.places, proof_only(after))
  lost_paths = lost.map(spot => copy spot.names)
  Statement {
    changes,
    lost,
    revealed: blind_spots.list_revealed(
      after,
      covers.after,
      books.revealed,
      aligned.places,
      proof_only(before),
    ),
    remainder: blamed.remainder,
    remainder_folders: blamed.remainder_folders,
    missed_growth: missed,
    moves: moves.find(pairs, aligned, max_lines),
    doubtful_moves: moves.count_doubtful(pairs, aligned),
    unreadable: unreadable.list(before, after, aligned, covers.after, lost_paths),
  }
}
