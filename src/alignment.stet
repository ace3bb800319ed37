// Lays two surveys over each other, to say where each one's folders are in the other.
part proofs/alignment

import ./pairing { Pair }
import ./places { Places, top }
import ./rules
import ./survey { Item, Survey }

// Each list has an entry for each folder of one survey.
pub data Side {
  place: List<Size>,
  // Where the folder is in the other survey, or would be if it were there.
  counterpart: List<Size>,
  twin_places: Map<Size, Size>,  // the same, for just the folders that are there
}

pub fn Side.is_in_place(self, folder: Size) -> Bool { @twin_places.get(folder) == @place[folder] }

pub data Alignment { places: Places, before: Side, after: Side }

pub spec fn Side.has_paths_of(self, seen: Survey, other: Survey, tree: Places) -> Bool {
  @place.size == @counterpart.size == seen.folders.size and every at in 0..seen.folders.size {
    @place[at] < tree.all.size
      and @counterpart[at] < tree.all.size
      and tree.path(@place[at]) == rules.path(seen, at)
      and tree.path(@counterpart[at]) == rules.followed_path(seen, at, other)
      and @is_in_place(at) == rules.is_in_place(seen, at, other)
  }
}

pub spec fn Alignment.has_paths_of(self, before: Survey, after: Survey) -> Bool {
  @before.has_paths_of(before, after, @places) and @after.has_paths_of(after, before, @places)
}

pub fn align(before: Survey, after: Survey, pairs: [Pair]) -> Alignment {
  proved require pairing.is_pairing(pairs, before, after)
  claim result.has_paths_of(before, after)

  var all = Places()
  before_places = places_for(edit all, before, Map())
  after_places = places_for(edit all, after, Map())

  var went_to = Map<Size, Size>(), came_from = Map<Size, Size>()
  for at, pair in pairs {
    invariant follows_twins(
      went_to,
      before,
      pairs[..at].flat_map(done => done.earlier()),
      after,
      after_places,
    )
    invariant follows_twins(
      came_from,
      after,
      pairs[..at].flat_map(done => done.later()),
      before,
      before_places,
    )

    if pair is :both(was, now) and was.kind is :folder {
      went_to[was.folder] = after_places[now.folder]
      came_from[now.folder] = before_places[was.folder]
    }
  }

  before_side = Side {
    place: before_places,
    counterpart: places_for(edit all, before, went_to),
    twin_places: went_to,
  }

  after_side = Side {
    place: after_places,
    counterpart: places_for(edit all, after, came_from),
    twin_places: came_from,
  }

  proof side_has_paths(all, before_side, before, after, after_side.place)
  proof side_has_paths(all, after_side, after, before, before_side.place)
  Alignment { places: all, before: before_side, after: after_side }
}

// Gives each folder a place: the one that's known for it, or else its name in its parent's place.
fn places_for(edit all: Places, seen: Survey, known: Map<Size, Size>) -> List<Size> {
  proved require every _, place in known { place < all.all.size }
  claim (old all.all).is_prefix_of(all.all)
  claim is_laid_out(result, all, seen, known)

  var found = List<Size>()
  for at, folder in seen.folders {
    invariant (old all.all).is_prefix_of(all.all) and found.size == at
    invariant every done in 0..at { is_placed(done, found, all, seen, known) }

    found.push(
      known.get(at) else if at == 0 { top } else { all.child(found[folder.parent], folder.name) }
    )
  }

  found
}
