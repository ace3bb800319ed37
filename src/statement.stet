// Compares two surveys, and says where the space went.
import ./alignment { Alignment }
import ./blame { Share }
import ./choice { Extent }
import ./ledger
import ./moves { Move }
import ./pairing
import ./places
import ./survey { Obstacle, Survey }
import ./visibility { Cover }

pub type Presence = in_both | new | gone

// A folder that grew or shrank.
pub data Change { names: List<Text>, extent: Extent, presence: Presence, bytes: Int }

// Whether the line takes the blame for what's directly in that folder.
pub spec fn Change.blames(self, folder: [Text]) -> Bool {
  if @extent is :whole { @names.is_prefix_of(folder) } else { @names == folder }
}

// A folder that only one of the surveys could see into.
pub data BlindSpot { names: List<Text>, obstacle: Obstacle, bytes: Int }

// Each list has its largest entry first.
pub data Statement {
  changes: List<Change>,
  lost: List<BlindSpot>,
  revealed: List<BlindSpot>,
  remainder: Int,
  remainder_folders: Int,
  moves: List<Move>,    // These are no part of the sum.
  doubtful_moves: Int,  // items that are booked as deleted and new, but may have moved
}

pub fn compare(before: Survey, after: Survey, max_lines: Size) -> Statement {
  // The listed changes and the remainder add up exactly to the change in total bytes.
  claim result.changes.sum(change => change.bytes)
      + result.lost.sum(spot => spot.bytes)
      + result.revealed.sum(spot => spot.bytes)
      + result.remainder
    == after.items.sum(item => item.bytes) - before.items.sum(item => item.bytes)

  // However things are moved about, nothing grows or shrinks.
  claim if pairing.is_rearrangement(before, after) {
    result.remainder == 0 and every change in result.changes { change.bytes == 0 }
  }

  // No folder is named twice, or inside one that's blamed as a whole.
  claim every a, outer in result.changes {
    every b, inner in result.changes {
      if a != b { not outer.blames(inner.names) }
    }
  }

  pairs = pairing.pair_up(before, after)
  aligned = alignment.align(before, after, pairs)
  covers = visibility.find_covers(before, after, aligned)
  books = ledger.book(pairs, aligned, covers)
  picks = choice.choose(aligned.places, books.growth, max_lines)
  blamed = blame.assign(aligned.places, books.growth, picks)

  Statement {
    changes: changes_for(blamed.shares, aligned),
    lost: blind_spots(
      before,
      covers.before,
      books.lost,
      cover => aligned.places.names_to(cover.place),
    ),
    revealed: blind_spots(
      after,
      covers.after,
      books.revealed,
      cover => after.names_to(cover.folder),
    ),
    remainder: blamed.remainder,
    remainder_folders: blamed.remainder_folders,
    moves: moves.find(pairs, aligned, max_lines),
    doubtful_moves: moves.count_doubtful(pairs, aligned),
  }
}

// `amounts` has the bytes that were booked to each of the survey's folders.
fn blind_spots(
  seen: Survey,
  covers: [Cover?],
  amounts: [Int],
  names_for: fn(Cover) -> List<Text>,
) -> List<BlindSpot> {
  claim result.sum(spot => spot.bytes) == amounts.sum()

  var spots = List<BlindSpot>()
  for at, bytes in amounts {
    // Even an empty folder is listed, since it may have filled up out of sight.
    is_newly_hidden = covers[at]?.folder == at and seen.folders[at].obstacle is none
    if bytes == 0 and not is_newly_hidden { continue }

    cover = covers[at] else panic("bytes are only booked to a cover's folder")
    spots.push(BlindSpot { names: names_for(cover), obstacle: cover.obstacle, bytes })
  }

  spots.sort_by_int(spot => -spot.bytes.abs())
  spots
}

fn changes_for(shares: [Share], aligned: Alignment) -> List<Change> {
  proved require blame.are_apart(shares, aligned.places)
  claim result.sum(change => change.bytes) == shares.sum(share => share.bytes)
  claim every change in result {
    any share in shares { describes(change, share, aligned) }
  }

  claim every a, outer in result {
    every b, inner in result {
      if a != b { not outer.blames(inner.names) }
    }
  }

  var changes = shares.map(share => describe(share, aligned))
  prove every a, outer in changes {
    every b, inner in changes {
      if a != b { not outer.blames(inner.names) }
    }
  } by {
    places.paths_nest(aligned.places, shares[b].place, shares[a].place)
    places.paths_differ(aligned.places, shares[b].place, shares[a].place)
  }

  changes.sort_by_int(change => -change.bytes.abs())
  changes
}

spec fn describes(change: Change, share: Share, aligned: Alignment) -> Bool {
  change.names == aligned.places.path(share.place)
    and change.extent == share.extent
    and change.bytes == share.bytes
}

fn describe(share: Share, aligned: Alignment) -> Change {
  claim describes(result, share, aligned)

  presence: Presence = if not aligned.after.place.has(share.place) {
    :gone
  } else if not aligned.before.counterpart.has(share.place) {
    :new
  } else {
    :in_both
  }

  Change {
    names: aligned.places.names_to(share.place),
    extent: share.extent,
    presence,
    bytes: share.bytes,
  }
}
