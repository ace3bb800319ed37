// Makes a line of each share of the blame, with its folder's path and whether that's new or gone.
import ./alignment { Alignment }
import ./blame { Share }
import ./choice { Extent }
import ./comparison { Comparison }
import ./places
import ./rules
import ./survey { Survey }
import ./visibility { Covers, has_cover_at }

// It's `unknown` if one survey lacks the folder, but couldn't have seen it.
pub type Presence = in_both | new | gone | unknown

// A folder that grew or shrank.
pub data Change { names: List<Text>, extent: Extent, presence: Presence, bytes: Int }

// A new line's folder isn't hidden from the earlier survey, or a gone one's from the later.
pub spec fn Change.has_sure_label(self, before: Survey, after: Survey) -> Bool {
  (if @presence is :new { not rules.has_hidden_folder(after, @names, before) })
    and if @presence is :gone {
      every at in 0..before.folders.size {
        if rules.is_path_of(@names, before, at, after) { not rules.is_hidden(before, at, after) }
      }
    }
}

pub fn changes_for(shares: [Share], compared: Comparison) -> List<Change> {
  spec aligned = compared.aligned
  proved require blame.are_apart(shares, aligned.places)
  claim every change in result { change.has_sure_label(compared.before, compared.after) }
  claim result.sum(change => change.bytes) == shares.sum(share => share.bytes)
  claim result.size == shares.size
  claim every change in result {
    any share in shares { describes(change, share, aligned) }
  }

  claim every share in shares {
    any change in result { describes(change, share, aligned) }
  }

  claim every a, outer in result {
    every b, inner in result {
      if a != b { not rules.blames(outer.names, outer.extent, inner.names) }
    }
  }

  var changes = shares.map(share => describe(share, compared))
  prove every a, outer in changes {
    every b, inner in changes {
      if a != b { not rules.blames(outer.names, outer.extent, inner.names) }
    }
  } by {
    places.paths_nest(aligned.places, shares[b].place, shares[a].place)
    places.paths_differ(aligned.places, shares[b].place, shares[a].place)
  }

  changes.sort_by_int(change => -change.bytes.abs())
  changes
}

pub spec fn describes(change: Change, share: Share, aligned: Alignment) -> Bool {
  change.names == aligned.places.path(share.place)
    and change.extent == share.extent
    and change.bytes == share.bytes
}

fn describe(share: Share, compared: Comparison) -> Change {
  proved require share.place < compared.aligned.places.all.size
  claim describes(result, share, compared.aligned)
  claim result.has_sure_label(compared.before, compared.after)

  Comparison { aligned, covers, .. } = compared
  prove every at in 0..aligned.places.all.size {
    (aligned.places.path(at) == aligned.places.path(share.place)) == (at == share.place)
  } by {
    places.paths_differ(aligned.places, at, share.place)
  }

  Change {
    names: aligned.places.names_to(share.place),
    extent: share.extent,
    presence: presence_at(share.place, aligned, covers),
    bytes: share.bytes,
  }
}

fn presence_at(place: Size, aligned: Alignment, covers: Covers) -> Presence {
  if not aligned.after.place.has(place) {
    is_hidden = has_cover_at(place, aligned.before.place, covers.before)
      or has_cover_at(place, aligned.before.counterpart, covers.before)
    if is_hidden { :unknown } else { :gone }
  } else if not aligned.before.counterpart.has(place) {
    if has_cover_at(place, aligned.after.place, covers.after) { :unknown } else { :new }
  } else {
    :in_both
  }
}
