// Says which changes belong to one folder, along with all that's below it.
import ./alignment { Alignment }
import ./comparison { Comparison }
import ./ledger { Ledger, growth_at }
import ./pairing { Pair }
import ./places { Places }
import ./visibility { Cover, Covers, hidden_link }

// The part of a comparison that a statement is of. It borrows, so the whole tree's costs nothing.
pub data Scope {
  root: Size,               // the folder's place
  books: read Ledger,       // of just the changes in or below it
  move_candidates: [Pair],  // the pairs whose moves count
}

pub spec fn Scope.is_part_of(self, compared: Comparison) -> Bool {
  @root < compared.aligned.places.all.size
    and is_part(@books.growth, compared.books.growth, @root, compared.aligned.places)
}

// `own` has the whole tree's growth in and below `root`, and no other.
pub spec fn is_part(own: [Int], growth: [Int], root: Int, tree: Places) -> Bool {
  own.size == growth.size == tree.all.size and every at, bytes in own {
    bytes == if tree.is_within(at, root) { growth[at] } else { 0 }
  }
}

// Returns the pairs whose change is booked in or below `folder`, even as lost from view or as come
// into it.
pub fn booked_within(
  folder: Size,
  pairs: [Pair],
  aligned: Alignment,
  covers: Covers,
) -> List<Pair> {
  claim every pair in result { pairs.has(pair) }
  claim every place in 0..aligned.places.all.size {
    result.sum(pair => growth_at(place, pair, aligned, covers))
      == if aligned.places.is_within(place, folder) {
        pairs.sum(pair => growth_at(place, pair, aligned, covers))
      } else {
        0
      }
  }

  is_inside = aligned.places.mark_within([folder])
  lost_places = List.filled_by(covers.before.size, at => lost_place(at, covers.before[at], aligned))
  pairs.filter(pair => {
    place = match pair {
      :both(_, now) => aligned.after.place[now.folder]
      :only_after(now) => aligned.after.place[hidden_link(now, covers.after) else now.folder]
      :only_before(was) => match hidden_link(was, covers.before) {
        some(link) => lost_places[link]
        none => aligned.before.counterpart[was.folder]
      }
    }

    is_inside[place]
  })
}

// Where the files that are missing from an earlier folder count. If it's hidden, that has to be at
// or below its obstacle, so that a line that's wholly inside a folder keeps its whole figure.
fn lost_place(folder: Size, cover: Cover?, aligned: Alignment) -> Size {
  (later, earlier) = (aligned.before.counterpart[folder], aligned.before.place[folder])
  obstacle = cover?.place else return later
  [later, earlier].first_where(place => aligned.places.common_ancestor(place, obstacle) == obstacle)
    else obstacle
}

// Whether a path is at, below or above a folder.
pub fn is_in_line(names: [Text], folder: [Text]) -> Bool {
  names.first_items(folder.size) == folder.first_items(names.size)
}
