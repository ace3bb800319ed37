// Finds the folders of one survey that the other survey couldn't see into.
import ./alignment { Alignment, Side }
import ./survey { Item, Obstacle, Survey }

// What hides a folder. `folder` is the outermost hidden folder around it, in the same survey, and
// `place` is where the other survey met the obstacle.
pub data Cover { folder: Size, place: Size, obstacle: Obstacle }

// Each list has an entry for each folder of one survey, which is none if the other could see it.
pub data Covers { before: List<Cover?>, after: List<Cover?> }

pub fn find_covers(before: Survey, after: Survey, aligned: Alignment) -> Covers {
  Covers {
    before: covers_for(before, aligned.before, obstacles_by_place(after, aligned.after)),
    after: covers_for(after, aligned.after, obstacles_by_place(before, aligned.before)),
  }
}

fn obstacles_by_place(seen: Survey, side: Side) -> Map<Size, Obstacle> {
  var obstacles = Map<Size, Obstacle>()
  for at, folder in seen.folders {
    if folder.obstacle is some(obstacle) { obstacles[side.place[at]] = obstacle }
  }

  obstacles
}

fn covers_for(seen: Survey, side: Side, obstacles: Map<Size, Obstacle>) -> List<Cover?> {
  require side.place.size == side.counterpart.size == seen.folders.size

  // A folder is hidden by an obstacle at its own path, at the path that it moved to, or above it.
  claim result.size == seen.folders.size
  claim every at, folder in seen.folders {
    (result[at] is not none)
      == (obstacles.has(side.place[at])
        or obstacles.has(side.counterpart[at])
        or (at > 0 and result[folder.parent] is not none))
  }

  var covers = List<Cover?>()
  for at, folder in seen.folders {
    if at > 0 and covers[folder.parent] is some(cover) {
      covers.push(cover)
    } else {
      place = if obstacles.has(side.counterpart[at]) {
        side.counterpart[at]
      } else {
        side.place[at]
      }

      covers.push(obstacles.get(place).map(obstacle => Cover { folder: at, place, obstacle }))
    }
  }

  covers
}

// An item that's missing may still be there if any one of its links is hidden.
pub fn cover_of(item: Item, covers: [Cover?]) -> Cover? {
  if covers[item.folder] is some(cover) { return cover }
  covers[try item.other_folders.first_where(folder => covers[folder] is not none)]
}
