// Says which changes belong to one folder, along with all that's below it.
import ./alignment { Alignment }
import ./ledger { growth_at }
import ./pairing { Pair }
import ./visibility { Cover, Covers, hidden_link }

// Returns the pairs whose change is booked in or below `folder`, even as lost from view or as come
// into it.
pub fn booked_within(
  folder: Size,
  pairs: [Pair],
  aligned: Alignment,
  covers: Covers,
) -> List<Pair> {
  claim every pair in result { pairs.has(pair) }
  claim every place in 0..aligned.places.all.size {
    result.sum(pair => growth_at(place, pair, aligned, covers))
      == if aligned.places.is_within(place, folder) {
        pairs.sum(pair => growth_at(place, pair, aligned, covers))
      } else {
        0
      }
  }

  is_inside = aligned.places.mark_within([folder])
  lost_places = List.filled_by(covers.before.size, at => lost_place(at, covers.before[at], aligned))
  pairs.filter(pair => {
    place = match pair {
      :both(_, now) => aligned.after.place[now.folder]
      :only_after(now) => aligned.after.place[hidden_link(now, covers.after) else now.folder]
      :only_before(was) => match hidden_link(was, covers.before) {
        some(link) => lost_places[link]
        none => aligned.before.counterpart[was.folder]
      }
    }

    is_inside[place]
  })
}

// Where the files that are missing from an earlier folder count. If it's hidden, that has to be at
// or below its obstacle, so that a line that's wholly inside a folder keeps its whole figure.
fn lost_place(folder: Size, cover: Cover?, aligned: Alignment) -> Size {
  (later, earlier) = (aligned.before.counterpart[folder], aligned.before.place[folder])
  obstacle = cover?.place else return later
  [later, earlier].first_where(place => aligned.places.common_ancestor(place, obstacle) == obstacle)
    else obstacle
}

// Whether a path is at, below or above a folder.
pub fn is_in_line(names: [Text], folder: [Text]) -> Bool {
  names.first_items(folder.size) == folder.first_items(names.size)
}
