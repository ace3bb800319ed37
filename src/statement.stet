// Compares two surveys, and says where the space went.
part proofs/statement

import ./alignment { Alignment }
import ./blame { Blame, Priority, Share }
import ./choice { Extent }
import ./harm
import ./ledger
import ./missed_growth { MissedGrowth }
import ./moves { Move }
import ./pairing { Pair }
import ./places { Places }
import ./rules
import ./survey { Obstacle, Survey }
import ./unreadable { UnreadableFolder }
import ./visibility { Cover, Covers, has_cover_at }

// It's `unknown` if one survey lacks the folder, but couldn't have seen it.
pub type Presence = in_both | new | gone | unknown

// A folder that grew or shrank.
pub data Change { names: List<Text>, extent: Extent, presence: Presence, bytes: Int }

// A path that only one of the surveys could see into. `folders` has the positions in that one of
// what the obstacle shut, which may be several if a folder took another's name.
pub data BlindSpot {
  names: List<Text>,
  obstacle: Obstacle,
  folders: List<Size> = [],
  bytes: Int = 0,
}

// Each list of sizes has its largest entry first.
pub data Statement {
  changes: List<Change>,
  lost: List<BlindSpot>,
  revealed: List<BlindSpot>,
  remainder: Int,
  remainder_folders: Int,
  missed_growth: MissedGrowth?,  // only with growth first
  moves: List<Move>,             // These are no part of the sum.
  doubtful_moves: Int,           // items that are booked as deleted and new, but may have moved
  // The later survey's unreadable folders that aren't in `lost`.
  unreadable: List<UnreadableFolder>,
}

// Each line is a path where the later survey was stopped, and each folder that became unreadable
// has a line, or is inside one that's hidden too.
spec fn names_lost_folders(lost: [BlindSpot], before: Survey, after: Survey) -> Bool {
  (every spot in lost { rules.has_obstacle(after, spot.names, spot.obstacle) })
    and every at in 0..before.folders.size {
      if rules.is_newly_hidden(before, at, after) {
        any spot in lost { rules.is_path_of(spot.names, before, at, after) }
      }
    }
}

// A folder that became unreadable has a line where it is now, whatever became of its old parent.
spec fn follows_lost_folders(lost: [BlindSpot], before: Survey, after: Survey) -> Bool {
  every at, folder in before.folders {
    if folder.obstacle is none and rules.is_blocked(after, rules.followed_path(before, at, after)) {
      any spot in lost { spot.names == rules.followed_path(before, at, after) }
    }
  }
}

pub spec fn has_no_path_twice(spots: [BlindSpot]) -> Bool {
  every a, one in spots {
    every b, other in spots {
      if a != b { one.names != other.names }
    }
  }
}

// A new line's folder isn't hidden from the earlier survey, or a gone one's from the later.
pub spec fn Change.has_sure_label(self, before: Survey, after: Survey) -> Bool {
  (if @presence is :new { not rules.has_hidden_folder(after, @names, before) })
    and if @presence is :gone {
      every at in 0..before.folders.size {
        if rules.is_path_of(@names, before, at, after) { not rules.is_hidden(before, at, after) }
      }
    }
}

// The folders that no line takes in hold at most 1% of the change in all of them.
spec fn explain_most(changes: [Change], before: Survey, after: Survey) -> Bool {
  any census: rules.Census {
    census.is_complete(before, after)
      and 100 * census.paths.sum(folder => unexplained(changes, folder, before, after))
        <= census.paths.sum(folder => rules.own_change(folder, before, after))
  }
}

spec fn unexplained(changes: [Change], folder: [Text], before: Survey, after: Survey) -> Int {
  is_explained = any change in changes { rules.blames(change.names, change.extent, folder) }
  if is_explained { 0 } else { rules.own_change(folder, before, after) }
}

// No line shrinks while more than 1% of the growth in or below `scope` is outside those that grew.
pub spec fn put_growth_first(
  changes: [Change],
  scope: [Text],
  before: Survey,
  after: Survey,
) -> Bool {
  (every change in changes { change.bytes >= 0 }) or any census: rules.Census {
    census.is_complete(before, after)
      and 100 * census.paths.sum(folder => growth_outside(changes, folder, scope, before, after))
        <= census.paths.sum(folder => rules.own_growth(folder, scope, before, after))
  }
}

// If something in or below `scope` shrank, and more than 1% of the growth there is outside the
// lines that grew, `missed` has just that amount. Otherwise it's none.
pub spec fn tells_missed_growth(
  missed: MissedGrowth?,
  changes: [Change],
  scope: [Text],
  before: Survey,
  after: Survey,
) -> Bool {
  any census: rules.Census {
    outside = census.paths.sum(folder => growth_outside(changes, folder, scope, before, after))
    all_growth = census.paths.sum(folder => rules.own_growth(folder, scope, before, after))
    has_shrinkage = any folder in census.paths { rules.has_shrunk(folder, scope, before, after) }
    census.is_complete(before, after)
      and (missed is not none) == (has_shrinkage and 100 * outside > all_growth)
      and if missed is some(told) { told.bytes == outside }
  }
}

spec fn growth_outside(
  changes: [Change],
  folder: [Text],
  scope: [Text],
  before: Survey,
  after: Survey,
) -> Int {
  is_inside = any change in changes {
    change.bytes > 0 and rules.blames(change.names, change.extent, folder)
  }

  if is_inside { 0 } else { rules.own_growth(folder, scope, before, after) }
}

spec fn has_growth(before: Survey, after: Survey) -> Bool {
  any at in 0..after.folders.size {
    rules.growth(rules.path(after, at), :own_files, before, after) > 0
  }
}

pub fn compare(
  before: Survey,
  after: Survey,
  max_lines: Size,
  priority: Priority = :largest_first,
) -> Statement {
  // The listed changes and the remainder add up exactly to the change in total bytes.
  claim result.changes.sum(change => change.bytes)
      + result.lost.sum(spot => spot.bytes)
      + result.revealed.sum(spot => spot.bytes)
      + result.remainder
    == after.items.sum(item => item.bytes) - before.items.sum(item => item.bytes)

  // Each line has what was added there less what was freed there, whatever else moved or was
  // hidden.
  claim every change in result.changes {
    change.bytes == rules.growth(change.names, change.extent, before, after)
  }

  // A folder that was hidden from the other survey is never called new or gone.
  claim every change in result.changes { change.has_sure_label(before, after) }

  // However things are moved about, nothing grows or shrinks.
  claim if pairing.is_rearrangement(before, after) {
    result.remainder == 0 and every change in result.changes { change.bytes == 0 }
  }

  // If things were only moved, hidden, added or enlarged, no space is shown as freed.
  claim if harm.is_all_kept(before, after) {
    result.remainder >= 0 and every change in result.changes { change.bytes >= 0 }
  }

  // If they were only moved, uncovered, deleted or cut short, nothing is shown as growth.
  claim if harm.is_all_kept(after, before) {
    result.remainder <= 0 and every change in result.changes { change.bytes <= 0 }
  }

  // Exactly what went out of sight is lost from view.
  claim result.lost.sum(spot => spot.bytes)
    == -before.items.sum(was => rules.unseen_bytes(before, was, after))
  claim names_lost_folders(result.lost, before, after)
  claim follows_lost_folders(result.lost, before, after)

  // Each folder that's now unreadable is lost from view or else listed, and no other is listed.
  claim unreadable.lists_rest(result.unreadable, after, result.lost.map(spot => copy spot.names))

  // Exactly what the earlier survey couldn't have seen came into view.
  claim result.revealed.sum(spot => spot.bytes)
    == after.items.sum(now => rules.unseen_bytes(after, now, before))
  claim every spot in result.revealed { rules.has_hidden_folder(after, spot.names, before) }

  // No path is lost from view twice, or comes into it twice.
  claim has_no_path_twice(result.lost) and has_no_path_twice(result.revealed)

  // The moves add up to what's in both surveys and changed folders, so no new data is among them.
  claim result.moves.sum(move => move.bytes)
    == after.items.sum(now => rules.moved_bytes(after, now, before))

  // No folder is named twice, or inside one that's blamed as a whole.
  claim every a, outer in result.changes {
    every b, inner in result.changes {
      if a != b { not rules.blames(outer.names, outer.extent, inner.names) }
    }
  }

  // No line goes unused while more than 1% of the change is unexplained.
  claim result.changes.size >= max_lines or explain_most(result.changes, before, after)

  // With growth first, nothing shrinks while more than 1% of the growth is outside what grew.
  claim if priority is :growth_first { put_growth_first(result.changes, [], before, after) }

  // With growth first, and only then, growth that a cleanup may hide is in the lines or is told of.
  claim if priority is :growth_first {
    tells_missed_growth(result.missed_growth, result.changes, [], before, after)
  } else {
    result.missed_growth is none
  }

  // However large a cleanup was, it doesn't take every line from a folder that grew.
  claim if priority is :growth_first and max_lines > 0 and has_growth(before, after) {
    any change in result.changes { change.bytes >= 0 }
  }

  pairs = pairing.pair_up(before, after)
  aligned = alignment.align(before, after, pairs)
  covers = visibility.find_covers(before, after, aligned)
  books = ledger.book(pairs, aligned, covers)

  // The books balance, and what follows only shares them out.
  prove books.growth.sum() + books.lost.sum() + books.revealed.sum()
    == after.items.sum(item => item.bytes) - before.items.sum(item => item.bytes)

  blamed = blame.explain(aligned.places, books.growth, max_lines, priority: priority)

  proof moves.moved_adds_up(pairs, aligned, before, after)
  proof ledger.kept_pairs_do_no_harm(pairs, aligned, covers, before, after)
  proof ledger.unseen_adds_up(pairs, aligned, covers, before, after)
  prove every share in blamed.shares {
    share.bytes == rules.growth(aligned.places.path(share.place), share.extent, before, after)
  } by {
    ledger.growth_adds_up(
      books.growth, share.place, share.extent, pairs, aligned, covers, before, after,
    )
  }

  changes = changes_for(blamed.shares, aligned, covers, proof_only(before), proof_only(after))
  proof explained_by_paths(changes, blamed, books.growth, pairs, aligned, covers, before, after)
  proof books_by_paths(books.growth, pairs, aligned, covers, before, after)
  prove every at in 0..after.folders.size {
    books.growth[aligned.after.place[at]]
      == rules.growth(rules.path(after, at), :own_files, before, after)
  }

  missed = missed_growth.find(aligned.places, books.growth, blamed.shares, priority)
  proof growth_first_by_paths(
    changes,
    missed,
    blamed.shares,
    books.growth,
    [],
    aligned,
    before,
    after,
  )

  lost = lost_spots(before, covers.before, books.lost, aligned.places, proof_only(after))
  lost_paths = lost.map(spot => copy spot.names)
  Statement {
    changes,
    lost,
    revealed: revealed_spots(
      after,
      covers.after,
      books.revealed,
      aligned.places,
      proof_only(before),
    ),
    remainder: blamed.remainder,
    remainder_folders: blamed.remainder_folders,
    missed_growth: missed,
    moves: moves.find(pairs, aligned, max_lines),
    doubtful_moves: moves.count_doubtful(pairs, aligned),
    unreadable: unreadable.list(before, after, aligned, covers.after, lost_paths),
  }
}

pub fn lost_spots(
  before: Survey,
  covers: [Cover?],
  amounts: [Int],
  tree: Places,
  after: ProofOnly<Survey>,
) -> List<BlindSpot> {
  proved require visibility.marks_hidden(covers, before, after, tree), amounts.size == covers.size
  claim result.sum(spot => spot.bytes) == amounts.sum()
  claim names_lost_folders(result, before, after)
  claim follows_lost_folders(result, before, after)
  claim has_no_path_twice(result)

  blind_spots(before, covers, amounts, tree, cover => cover.place)
}

pub fn revealed_spots(
  after: Survey,
  covers: [Cover?],
  amounts: [Int],
  tree: Places,
  before: ProofOnly<Survey>,
) -> List<BlindSpot> {
  proved require visibility.marks_hidden(covers, after, before, tree)
  claim result.sum(spot => spot.bytes) == amounts.sum()
  claim every spot in result { rules.has_hidden_folder(after, spot.names, before) }
  claim has_no_path_twice(result)

  blind_spots(after, covers, amounts, tree, cover => cover.own_place)
}

// `amounts` has the bytes that were booked to each of the survey's folders.
fn blind_spots(
  seen: Survey,
  covers: [Cover?],
  amounts: [Int],
  tree: Places,
  place_for: fn(Cover) -> Size,
) -> List<BlindSpot> {
  claim result.sum(spot => spot.bytes) == amounts.sum()
  claim has_no_path_twice(result)
  claim every spot in result {
    any found in covers {
      found is some(cover)
        and spot.names == tree.path(place_for(cover))
        and spot.obstacle == cover.obstacle
    }
  }

  claim every at in 0..min(amounts.size, min(covers.size, seen.folders.size)) {
    if covers[at] is some(cover) and cover.folder == at and seen.folders[at].obstacle is none {
      any spot in result { spot.names == tree.path(place_for(cover)) }
    }
  }

  var by_path = Map<List<Text>, BlindSpot>()
  for at, bytes in amounts {
    invariant by_path.values().sum(each => each.bytes) == amounts[..at].sum()
    invariant every path, each in by_path {
      each.names == path and any found in covers {
        found is some(cover)
          and path == tree.path(place_for(cover))
          and each.obstacle == cover.obstacle
      }
    }

    // Even an empty folder is listed, since it may have filled up out of sight.
    is_newly_hidden = covers[at]?.folder == at and seen.folders[at].obstacle is none
    if bytes == 0 and not is_newly_hidden { continue }

    cover = covers[at] else panic("bytes are only booked to a cover's folder")
    names = tree.names_to(place_for(cover))
    edit spot = by_path.get_or_insert(names, BlindSpot { names, obstacle: cover.obstacle })
    spot.folders.push(at)
    spot.bytes += bytes
  }

  var spots = by_path.values()
  spots.sort_by_int(spot => -spot.bytes.abs())
  spots
}

pub fn changes_for(
  shares: [Share],
  aligned: Alignment,
  covers: Covers,
  before: ProofOnly<Survey>,
  after: ProofOnly<Survey>,
) -> List<Change> {
  proved require blame.are_apart(shares, aligned.places)
  proved require aligned.has_paths_of(before, after),
    covers.mark_hidden(before, after, aligned.places)
  claim every change in result { change.has_sure_label(before, after) }
  claim result.sum(change => change.bytes) == shares.sum(share => share.bytes)
  claim result.size == shares.size
  claim every change in result {
    any share in shares { describes(change, share, aligned) }
  }

  claim every share in shares {
    any change in result { describes(change, share, aligned) }
  }

  claim every a, outer in result {
    every b, inner in result {
      if a != b { not rules.blames(outer.names, outer.extent, inner.names) }
    }
  }

  var changes = shares.map(share => describe(share, aligned, covers, before, after))
  prove every a, outer in changes {
    every b, inner in changes {
      if a != b { not rules.blames(outer.names, outer.extent, inner.names) }
    }
  } by {
    places.paths_nest(aligned.places, shares[b].place, shares[a].place)
    places.paths_differ(aligned.places, shares[b].place, shares[a].place)
  }

  changes.sort_by_int(change => -change.bytes.abs())
  changes
}

spec fn describes(change: Change, share: Share, aligned: Alignment) -> Bool {
  change.names == aligned.places.path(share.place)
    and change.extent == share.extent
    and change.bytes == share.bytes
}

fn describe(
  share: Share,
  aligned: Alignment,
  covers: Covers,
  before: ProofOnly<Survey>,
  after: ProofOnly<Survey>,
) -> Change {
  proved require share.place < aligned.places.all.size,
    aligned.has_paths_of(before, after),
    covers.mark_hidden(before, after, aligned.places)
  claim describes(result, share, aligned)
  claim result.has_sure_label(before, after)

  prove every at in 0..aligned.places.all.size {
    (aligned.places.path(at) == aligned.places.path(share.place)) == (at == share.place)
  } by {
    places.paths_differ(aligned.places, at, share.place)
  }

  Change {
    names: aligned.places.names_to(share.place),
    extent: share.extent,
    presence: presence_at(share.place, aligned, covers),
    bytes: share.bytes,
  }
}

fn presence_at(place: Size, aligned: Alignment, covers: Covers) -> Presence {
  if not aligned.after.place.has(place) {
    is_hidden = has_cover_at(place, aligned.before.place, covers.before)
      or has_cover_at(place, aligned.before.counterpart, covers.before)
    if is_hidden { :unknown } else { :gone }
  } else if not aligned.before.counterpart.has(place) {
    if has_cover_at(place, aligned.after.place, covers.after) { :unknown } else { :new }
  } else {
    :in_both
  }
}
