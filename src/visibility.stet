// Finds the folders of one survey that the other survey couldn't see into.
part proofs/visibility

import ./alignment { Alignment, Side }
import ./places { Places }
import ./rules
import ./survey { Item, Obstacle, Survey }

// What hides a folder. `folder` is the one around it that the obstacle shut, in the same survey,
// and is at `own_place`. `place` is where the other survey met the obstacle.
pub data Cover { folder: Size, own_place: Size, place: Size, obstacle: Obstacle }

// Each list has an entry for each folder of one survey, which is none if the other could see it.
pub data Covers { before: List<Cover?>, after: List<Cover?> }

// Just the hidden folders have covers, and each cover names an obstacle that the other survey met.
pub spec fn marks_hidden(covers: [Cover?], seen: Survey, other: Survey, tree: Places) -> Bool {
  covers.size == seen.folders.size and every at in 0..covers.size {
    (covers[at] is not none) == rules.is_hidden(seen, at, other)
      and if covers[at] is some(cover) {
        rules.has_obstacle(other, tree.path(cover.place), cover.obstacle)
          and rules.has_hidden_folder(seen, tree.path(cover.own_place), other)
          and if rules.is_newly_hidden(seen, at, other) {
            cover.folder == at and rules.is_path_of(tree.path(cover.place), seen, at, other)
          }
          and if rules.is_blocked(other, rules.followed_path(seen, at, other)) {
            cover.folder == at and tree.path(cover.place) == rules.followed_path(seen, at, other)
          }
      }
  }
}

pub spec fn Covers.mark_hidden(self, before: Survey, after: Survey, tree: Places) -> Bool {
  marks_hidden(@before, before, after, tree) and marks_hidden(@after, after, before, tree)
}

pub fn find_covers(before: Survey, after: Survey, aligned: Alignment) -> Covers {
  proved require aligned.has_paths_of(before, after)
  claim result.mark_hidden(before, after, aligned.places)

  met_before = obstacles_by_place(before, aligned.before)
  met_after = obstacles_by_place(after, aligned.after)
  covers = Covers {
    before: covers_for(before, aligned.before, met_after),
    after: covers_for(after, aligned.after, met_before),
  }

  proof covers_mark_hidden(
    covers.before, before, aligned.before, met_after, after, aligned.after, aligned.places,
  )
  proof covers_mark_hidden(
    covers.after, after, aligned.after, met_before, before, aligned.before, aligned.places,
  )
  covers
}

fn obstacles_by_place(seen: Survey, side: Side) -> Map<Size, Obstacle> {
  claim lists_obstacles(result, seen, side)

  var obstacles = Map<Size, Obstacle>()
  for at, folder in seen.folders {
    if folder.obstacle is some(obstacle) { obstacles[side.place[at]] = obstacle }
  }

  obstacles
}

// This is `rules.is_hidden`, by places.
spec fn are_covers(
  covers: [Cover?],
  seen: Survey,
  side: Side,
  obstacles: Map<Size, Obstacle>,
) -> Bool {
  covers.size == side.place.size == side.counterpart.size == seen.folders.size
    and every at, folder in seen.folders {
      (covers[at] is not none)
          == (obstacles.has(side.place[at])
            or obstacles.has(side.counterpart[at])
            or (at > 0 and not side.is_in_place(at) and covers[folder.parent] is not none))
        and if covers[at] is some(cover) {
          obstacles.get(cover.place) == cover.obstacle
            and cover.folder <= at
            and covers[cover.folder] is not none
            and cover.own_place == side.place[cover.folder]
            and if at == 0 or covers[folder.parent] is none {
              cover.folder == at
                and (cover.place == side.place[at] or cover.place == side.counterpart[at])
            }
            and if obstacles.has(side.counterpart[at]) {
              cover.folder == at and cover.place == side.counterpart[at]
            }
        }
    }
}

fn covers_for(seen: Survey, side: Side, obstacles: Map<Size, Obstacle>) -> List<Cover?> {
  require side.place.size == side.counterpart.size == seen.folders.size
  claim are_covers(result, seen, side, obstacles)

  var covers = List<Cover?>()
  for at, folder in seen.folders {
    is_blocked = obstacles.has(side.counterpart[at])

    // An obstacle may hide only part of a folder, so the walk may have reached a subfolder anyway.
    was_reached = is_blocked or side.is_in_place(at)
    if at > 0 and not was_reached and covers[folder.parent] is some(cover) {
      covers.push(cover)
    } else {
      place = if is_blocked { side.counterpart[at] } else { side.place[at] }
      covers.push(obstacles.get(place)
        .map(obstacle => Cover { folder: at, own_place: side.place[at], place, obstacle }))
    }
  }

  covers
}

// Whether a hidden folder is at `place`. Both lists have an entry for each folder of one survey.
pub fn has_cover_at(place: Size, folder_places: [Size], covers: [Cover?]) -> Bool {
  claim result == any at in 0..folder_places.size {
    folder_places[at] == place and at < covers.size and covers[at] is not none
  }

  for at, own in folder_places {
    if own == place and covers[at] is not none { return true }
  }

  false
}

// An item that's missing may still be there if any one of its links is hidden.
pub fn cover_of(item: Item, covers: [Cover?]) -> Cover? { covers[try hidden_link(item, covers)] }

// Returns the first hidden folder that the item has a link in.
pub fn hidden_link(item: Item, covers: [Cover?]) -> Size? {
  if covers[item.folder] is not none { return item.folder }
  try item.other_folders.first_where(folder => covers[folder] is not none)
}
