// Compares two surveys, and says where the space went inside one folder.
part proofs/inside

import ./alignment
import ./blame { Priority }
import ./blind_spots
import ./choice { Extent }
import ./harm
import ./labels
import ./large_files { FileLists }
import ./ledger
import ./line_rules
import ./lookup
import ./missed_growth
import ./mounts
import ./moves
import ./obstruction { Obstruction }
import ./pairing
import ./places { Places }
import ./rules
import ./scope
import ./statement { Statement }
import ./survey { Survey }
import ./unreadable
import ./visibility

pub data Inside {
  folder: List<Text>,
  statement: Statement,       // of just that folder, though its paths start from the real top
  unreadable_elsewhere: Int,  // the unreadable folders that the statement leaves out
  mounts: List<Obstruction>,
  files: FileLists?,  // none if either survey has no file names
}

pub fn Inside.total_bytes(self) -> Int {
  @statement.changes.sum(change => change.bytes)
    + @statement.lost.sum(spot => spot.bytes)
    + @statement.revealed.sum(spot => spot.bytes)
    + @statement.remainder
}

// `written` is the folder's path as a person gave it. It's none if neither survey has that folder.
pub fn compare(
  before: Survey,
  after: Survey,
  written: Str,
  max_lines: Size,
  priority: Priority = :largest_first,
) -> Inside? {
  // Growth, shrinkage and the remainder add up to the figure of a line for the whole folder.
  claim if result is some(found) {
    found.statement.changes.sum(change => change.bytes) + found.statement.remainder
      == rules.growth(found.folder, :whole, before, after)
  }

  // A line in the folder has the figure that it would have in a statement of the whole tree.
  claim if result is some(found) {
    every change in found.statement.changes {
      if found.folder.is_prefix_of(change.names) {
        change.bytes == rules.growth(change.names, change.extent, before, after)
      }
    }
  }

  // A folder that was hidden from the other survey is never called new or gone.
  claim if result is some(found) {
    every change in found.statement.changes { change.has_sure_label(before, after) }
  }

  // No path is lost from view twice, or comes into it twice.
  claim if result is some(found) {
    blind_spots.has_no_path_twice(found.statement.lost)
      and blind_spots.has_no_path_twice(found.statement.revealed)
  }

  // With growth first, nothing shrinks while more than 1% of the folder's growth is outside what
  // grew.
  claim if priority is :growth_first and result is some(found) {
    line_rules.put_growth_first(found.statement.changes, found.folder, before, after)
  }

  // With growth first, and only then, growth that a cleanup may hide is in the lines or is told of.
  claim if result is some(found) {
    missed = found.statement.missed_growth
    if priority is :growth_first {
      line_rules.tells_missed_growth(missed, found.statement.changes, found.folder, before, after)
    } else {
      missed is none
    }
  }

  // Each mount point at or below the folder is listed, with the surveys that it's one in.
  claim if result is some(found) { mounts.lists_all(found.mounts, found.folder, before, after) }

  // Each file is listed for what it added or freed, which leaves out what moved or was hidden.
  claim if result is some(found) and found.files is some(files) { files.are_true(before, after) }

  // If things were only moved, hidden, added or enlarged, nothing shrinks, even if it left the
  // folder.
  claim if harm.is_all_kept(before, after) and result is some(found) {
    found.statement.remainder >= 0
      and (every change in found.statement.changes { change.bytes >= 0 })
      and if found.files is some(files) { files.shrank.is_empty() }
  }

  // If they were only moved, uncovered, deleted or cut short, nothing grows, even if it came in.
  claim if harm.is_all_kept(after, before) and result is some(found) {
    found.statement.remainder <= 0
      and (every change in found.statement.changes { change.bytes <= 0 })
      and if found.files is some(files) { files.grew.is_empty() }
  }

  pairs = pairing.pair_up(before, after)
  aligned = alignment.align(before, after, pairs)
  tree = aligned.places
  root = try lookup.find_folder(written, after.heading.top, aligned)
  folder = tree.names_to(root)

  covers = visibility.find_covers(before, after, aligned)
  whole_books = ledger.book(pairs, aligned, covers)
  own_pairs = scope.booked_within(root, pairs, aligned, covers)
  books = ledger.book(own_pairs, aligned, covers)
  blamed = blame.explain(tree, books.growth, max_lines, root, priority)

  // The folder's books are a part of the whole tree's, so what's proved of those carries over.
  prove is_part(books.growth, whole_books.growth, root, tree)
  proof part_adds_up(books.growth, whole_books.growth, root, tree, tree.all.size)
  proof ledger.growth_adds_up(
    whole_books.growth, root, :whole, pairs, aligned, covers, before, after,
  )
  proof ledger.kept_pairs_do_no_harm(pairs, aligned, covers, before, after)
  prove every share in blamed.shares {
    if folder.is_prefix_of(tree.path(share.place)) {
      share.bytes == rules.growth(tree.path(share.place), share.extent, before, after)
    }
  } by {
    places.paths_nest(tree, share.place, root)
    part_is_due(
      books.growth, whole_books.growth, root, tree, share.place, share.extent, tree.all.size,
    )
    ledger.growth_adds_up(
      whole_books.growth, share.place, share.extent, pairs, aligned, covers, before, after,
    )
  }

  changes =
    labels.changes_for(blamed.shares, aligned, covers, proof_only(before), proof_only(after))
  proof statement.books_by_paths(whole_books.growth, pairs, aligned, covers, before, after)
  prove every at, bytes in books.growth {
    max(bytes, 0) == rules.own_growth(tree.path(at), folder, before, after)
      and (bytes < 0) == rules.has_shrunk(tree.path(at), folder, before, after)
  } by {
    places.paths_nest(tree, at, root)
  }

  missed = missed_growth.find(tree, books.growth, blamed.shares, priority)
  proof statement.growth_first_by_paths(
    changes, missed, blamed.shares, books.growth, folder, aligned, before, after,
  )

  all_lost = blind_spots.list_lost(before, covers.before, whole_books.lost, tree, proof_only(after))
  all_revealed =
    blind_spots.list_revealed(after, covers.after, whole_books.revealed, tree, proof_only(before))
  lost = blind_spots.narrowed(all_lost, folder, books.lost)

  proof ledger.pairs_agree_on_sight(pairs, aligned, covers, before, after)
  files = large_files.list(before, after, own_pairs, aligned, covers, max_lines)
  if files is some(lists) {
    proof large_files.kept_files_do_no_harm(lists, before, after)
  }

  // These take in what's lost from view elsewhere, which has no line here.
  not_lost =
    unreadable.list(before, after, aligned, covers.after, lost.map(spot => copy spot.names))
  listed = not_lost.filter(entry => scope.is_in_line(entry.names, folder))
  Inside {
    folder,
    statement: Statement {
      changes,
      lost,
      revealed: blind_spots.narrowed(all_revealed, folder, books.revealed),
      remainder: blamed.remainder,
      remainder_folders: blamed.remainder_folders,
      missed_growth: missed,
      moves: moves.find(moves.to_or_from(root, pairs, aligned), aligned, max_lines),
      doubtful_moves: moves.count_doubtful(pairs, aligned),
      unreadable: listed,
    },
    unreadable_elsewhere: not_lost.size - listed.size,
    mounts: mounts.list(root, before, after, aligned),
    files,
  }
}
