// Compares two surveys, and says where the space went.
import ./alignment { Alignment }
import ./blame { Share }
import ./choice { Extent }
import ./ledger
import ./pairing
import ./survey { Survey }

pub type Presence = in_both | new | gone

// A folder that grew or shrank.
pub data Change { names: List<Text>, extent: Extent, presence: Presence, bytes: Int }

pub data Statement {
  changes: List<Change>,  // the largest first
  remainder: Int,
  remainder_folders: Int,
}

pub fn compare(before: Survey, after: Survey, max_lines: Size) -> Statement {
  // The listed changes and the remainder add up exactly to the change in total bytes.
  claim result.changes.sum(change => change.bytes) + result.remainder
    == after.items.sum(item => item.bytes) - before.items.sum(item => item.bytes)

  pairs = pairing.pair_up(before, after)
  aligned = alignment.align(before, after, pairs)
  books = ledger.book(pairs, aligned)
  picks = choice.choose(aligned.places, books.growth, max_lines)
  blamed = blame.assign(aligned.places, books.growth, picks)

  var changes = blamed.shares.map(share => describe(share, aligned))
  changes.sort_by_int(change => -change.bytes.abs())
  Statement { changes, remainder: blamed.remainder, remainder_folders: blamed.remainder_folders }
}

fn describe(share: Share, aligned: Alignment) -> Change {
  presence: Presence = if not aligned.after.place.has(share.place) {
    :gone
  } else if not aligned.before.counterpart.has(share.place) {
    :new
  } else {
    :in_both
  }

  Change {
    names: aligned.places.names_to(share.place),
    extent: share.extent,
    presence,
    bytes: share.bytes,
  }
}
