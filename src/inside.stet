// Compares two surveys, and says where the space went inside one folder.
import ./blame { Priority }
import ./blind_spots
import ./comparison { Comparison }
import ./harm
import ./large_files { FileLists }
import ./ledger
import ./line_rules
import ./lookup
import ./mounts
import ./moves
import ./obstruction { Obstruction }
import ./rules
import ./scope { Scope }
import ./statement { Statement }
import ./survey { Survey }
import ./unreadable

pub data Inside {
  folder: List<Text>,
  statement: Statement,       // of just that folder, though its paths start from the real top
  unreadable_elsewhere: Int,  // the unreadable folders that the statement leaves out
  mounts: List<Obstruction>,
  files: FileLists?,  // none if either survey has no file names
}

pub fn Inside.total_bytes(self) -> Int {
  @statement.changes.sum(change => change.bytes)
    + @statement.lost.sum(spot => spot.bytes)
    + @statement.revealed.sum(spot => spot.bytes)
    + @statement.remainder
}

// `written` is the folder's path as a person gave it. It's none if neither survey has that folder.
pub fn compare(
  before: Survey,
  after: Survey,
  written: Str,
  max_lines: Size,
  priority: Priority = :largest_first,
) -> Inside? {
  // Growth, shrinkage and the remainder add up to the figure of a line for the whole folder.
  claim if result is some(found) {
    found.statement.changes.sum(change => change.bytes) + found.statement.remainder
      == rules.growth(found.folder, :whole, before, after)
  }

  // A line in the folder has the figure that it would have in a statement of the whole tree.
  claim if result is some(found) {
    every change in found.statement.changes {
      if found.folder.is_prefix_of(change.names) {
        change.bytes == rules.growth(change.names, change.extent, before, after)
      }
    }
  }

  // A folder that was hidden from the other survey is never called new or gone.
  claim if result is some(found) {
    every change in found.statement.changes { change.has_sure_label(before, after) }
  }

  // No path is lost from view twice, or comes into it twice.
  claim if result is some(found) {
    blind_spots.has_no_path_twice(found.statement.lost)
      and blind_spots.has_no_path_twice(found.statement.revealed)
  }

  // With growth first, nothing shrinks while more than 1% of the folder's growth is outside what
  // grew.
  claim if priority is :growth_first and result is some(found) {
    line_rules.put_growth_first(found.statement.changes, found.folder, before, after)
  }

  // With growth first, and only then, growth that a cleanup may hide is in the lines or is told of.
  claim if result is some(found) {
    missed = found.statement.missed_growth
    if priority is :growth_first {
      line_rules.tells_missed_growth(missed, found.statement.changes, found.folder, before, after)
    } else {
      missed is none
    }
  }

  // Each mount point at or below the folder is listed, with the surveys that it's one in.
  claim if result is some(found) { mounts.lists_all(found.mounts, found.folder, before, after) }

  // Each file is listed for what it added or freed, which leaves out what moved or was hidden.
  claim if result is some(found) and found.files is some(files) { files.are_true(before, after) }

  // If things were only moved, hidden, added or enlarged, nothing shrinks, even if it left the
  // folder.
  claim if harm.is_all_kept(before, after) and result is some(found) {
    found.statement.remainder >= 0
      and (every change in found.statement.changes { change.bytes >= 0 })
      and if found.files is some(files) { files.shrank.is_empty() }
  }

  // If they were only moved, uncovered, deleted or cut short, nothing grows, even if it came in.
  claim if harm.is_all_kept(after, before) and result is some(found) {
    found.statement.remainder <= 0
      and (every change in found.statement.changes { change.bytes <= 0 })
      and if found.files is some(files) { files.grew.is_empty() }
  }

  compared = Comparison(before, after)
  Comparison { pairs, aligned, covers, .. } = compared
  root = try lookup.find_folder(written, after.heading.top, aligned)

  own_pairs = scope.booked_within(root, pairs, aligned, covers)
  books = ledger.book(own_pairs, aligned, covers)
  files = large_files.list(compared, own_pairs, max_lines)
  move_candidates = moves.to_or_from(root, pairs, aligned)
  Inside {
    folder: aligned.places.names_to(root),
    statement: statement.draw_up(
      compared,
      Scope { root, books, move_candidates },
      max_lines,
      priority,
    ),
    unreadable_elsewhere: unreadable.count_elsewhere(compared, root),
    mounts: mounts.list(root, before, after, aligned),
    files,
  }
}
