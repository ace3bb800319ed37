// Makes the lines for what was lost from view, and for what came into it.
import ./comparison { Comparison }
import ./places { Places }
import ./rules
import ./scope
import ./survey { Obstacle, Survey }
import ./visibility { Cover }

// A path that only one of the surveys could see into. `folders` has the positions in that one of
// what the obstacle shut, which may be several if a folder took another's name.
pub data BlindSpot {
  names: List<Text>,
  obstacle: Obstacle,
  folders: List<Size> = [],
  bytes: Int = 0,
}

// Each line is a path where the later survey was stopped, and each folder that became unreadable
// has a line, or is inside one that's hidden too.
pub spec fn names_lost_folders(lost: [BlindSpot], before: Survey, after: Survey) -> Bool {
  (every spot in lost { rules.has_obstacle(after, spot.names, spot.obstacle) })
    and every at in 0..before.folders.size {
      if rules.is_newly_hidden(before, at, after) {
        any spot in lost { rules.is_path_of(spot.names, before, at, after) }
      }
    }
}

// A folder that became unreadable has a line where it is now, whatever became of its old parent.
pub spec fn follows_lost_folders(lost: [BlindSpot], before: Survey, after: Survey) -> Bool {
  every at, folder in before.folders {
    if folder.obstacle is none and rules.is_blocked(after, rules.followed_path(before, at, after)) {
      any spot in lost { spot.names == rules.followed_path(before, at, after) }
    }
  }
}

pub spec fn has_no_path_twice(spots: [BlindSpot]) -> Bool {
  every a, one in spots {
    every b, other in spots {
      if a != b { one.names != other.names }
    }
  }
}

pub fn list_lost(compared: Comparison) -> List<BlindSpot> {
  claim result.sum(spot => spot.bytes) == compared.books.lost.sum()
  claim names_lost_folders(result, compared.before, compared.after)
  claim follows_lost_folders(result, compared.before, compared.after)
  claim has_no_path_twice(result)

  Comparison { before, aligned, covers, books, .. } = compared
  gather(before, covers.before, books.lost, aligned.places, cover => cover.place)
}

pub fn list_revealed(compared: Comparison) -> List<BlindSpot> {
  claim result.sum(spot => spot.bytes) == compared.books.revealed.sum()
  claim every spot in result {
    rules.has_hidden_folder(compared.after, spot.names, compared.before)
  }

  claim has_no_path_twice(result)

  Comparison { after, aligned, covers, books, .. } = compared
  gather(after, covers.after, books.revealed, aligned.places, cover => cover.own_place)
}

// `amounts` has the bytes that were booked to each of the survey's folders.
fn gather(
  seen: Survey,
  covers: [Cover?],
  amounts: [Int],
  tree: Places,
  place_for: fn(Cover) -> Size,
) -> List<BlindSpot> {
  claim result.sum(spot => spot.bytes) == amounts.sum()
  claim has_no_path_twice(result)
  claim every spot in result {
    any found in covers {
      found is some(cover)
        and spot.names == tree.path(place_for(cover))
        and spot.obstacle == cover.obstacle
    }
  }

  claim every at in 0..min(amounts.size, min(covers.size, seen.folders.size)) {
    if covers[at] is some(cover) and cover.folder == at and seen.folders[at].obstacle is none {
      any spot in result { spot.names == tree.path(place_for(cover)) }
    }
  }

  var by_path = Map<List<Text>, BlindSpot>()
  for at, bytes in amounts {
    invariant by_path.values().sum(each => each.bytes) == amounts[..at].sum()
    invariant every path, each in by_path {
      each.names == path and any found in covers {
        found is some(cover)
          and path == tree.path(place_for(cover))
          and each.obstacle == cover.obstacle
      }
    }

    // Even an empty folder is listed, since it may have filled up out of sight.
    is_newly_hidden = covers[at]?.folder == at and seen.folders[at].obstacle is none
    if bytes == 0 and not is_newly_hidden { continue }

    cover = covers[at] else panic("bytes are only booked to a cover's folder")
    names = tree.names_to(place_for(cover))
    edit spot = by_path.get_or_insert(names, BlindSpot { names, obstacle: cover.obstacle })
    spot.folders.push(at)
    spot.bytes += bytes
  }

  var spots = by_path.values()
  spots.sort_by_int(spot => -spot.bytes.abs())
  spots
}

// Keeps the lines that are at, below or above a folder. `amounts` has the folder's part of each.
pub fn narrowed(take spots: List<BlindSpot>, folder: [Text], amounts: [Int]) -> List<BlindSpot> {
  claim if folder.is_empty() { result == old spots }
  claim if has_no_path_twice(old spots) { has_no_path_twice(result) }

  if folder.is_empty() { return spots }  // The top has all of every line.

  var kept = spots
    .filter(spot => scope.is_in_line(spot.names, folder))
    .map(spot => BlindSpot { ..spot, bytes: spot.folders.sum(at => amounts[at]) })
  kept.sort_by_int(spot => -spot.bytes.abs())
  kept
}
