// Lays two surveys over each other, to say where each one's folders are in the other.
import ./pairing { Pair }
import ./places { Places, top }
import ./survey { Survey }

// Each list has an entry for each folder of one survey.
pub data Side {
  place: List<Size>,
  // Where the folder is in the other survey, or would be if it were there.
  counterpart: List<Size>,
}

pub data Alignment { places: Places, before: Side, after: Side }

pub fn align(before: Survey, after: Survey, pairs: [Pair]) -> Alignment {
  var all = Places()
  before_places = places_for(edit all, before, Map())
  after_places = places_for(edit all, after, Map())

  var went_to = Map<Size, Size>(), came_from = Map<Size, Size>()
  for pair in pairs {
    if pair is :both(was, now) and was.kind is :folder {
      went_to[was.folder] = after_places[now.folder]
      came_from[now.folder] = before_places[was.folder]
    }
  }

  before_side = Side { place: before_places, counterpart: places_for(edit all, before, went_to) }
  after_side = Side { place: after_places, counterpart: places_for(edit all, after, came_from) }
  Alignment { places: all, before: before_side, after: after_side }
}

// Gives each folder a place: the one that's known for it, or else its name in its parent's place.
fn places_for(edit all: Places, seen: Survey, known: Map<Size, Size>) -> List<Size> {
  var found = List<Size>()
  for at, folder in seen.folders {
    found.push(
      known.get(at) else if at == 0 { top } else { all.child(found[folder.parent], folder.name) }
    )
  }

  found
}
