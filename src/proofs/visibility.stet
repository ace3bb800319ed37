// Why going by places finds the folders that rules.stet calls hidden by their paths.
part of visibility

spec fn lists_obstacles(obstacles: Map<Size, Obstacle>, seen: Survey, side: Side) -> Bool {
  (every at, folder in seen.folders {
    if folder.obstacle is not none { at < side.place.size and obstacles.has(side.place[at]) }
  })
    and every place, obstacle in obstacles {
      any at in 0..min(seen.folders.size, side.place.size) {
        side.place[at] == place and seen.folders[at].obstacle == obstacle
      }
    }
}

proof fn obstacle_has_path(
  obstacles: Map<Size, Obstacle>,
  seen: Survey,
  side: Side,
  other: Survey,
  tree: Places,
  place: Size,
) {
  require lists_obstacles(obstacles, seen, side), side.has_paths_of(seen, other, tree)
  require place < tree.all.size
  claim obstacles.has(place) == rules.is_blocked(seen, tree.path(place))
  claim if obstacles.get(place) is some(obstacle) {
    rules.has_obstacle(seen, tree.path(place), obstacle)
  }

  prove every at in 0..seen.folders.size {
    (rules.path(seen, at) == tree.path(place)) == (side.place[at] == place)
  } by {
    places.paths_differ(tree, side.place[at], place)
  }
}

spec fn follows_obstacles(covers: [Cover?], seen: Survey, other: Survey) -> Bool {
  covers.size == seen.folders.size and every at, folder in seen.folders {
    (covers[at] is not none)
      == (rules.is_blocked(other, rules.path(seen, at))
        or rules.is_blocked(other, rules.followed_path(seen, at, other))
        or (at > 0
          and not rules.is_in_place(seen, at, other)
          and covers[folder.parent] is not none))
  }
}

proof fn covered_is_hidden(covers: [Cover?], seen: Survey, other: Survey, at: Int) {
  require follows_obstacles(covers, seen, other), 0 <= at < covers.size
  decreases at
  claim (covers[at] is not none) == rules.is_hidden(seen, at, other)

  if at > 0 {
    covered_is_hidden(covers, seen, other, seen.folders[at].parent)
  }
}

proof fn covers_mark_hidden(
  covers: [Cover?],
  seen: Survey,
  side: Side,
  obstacles: Map<Size, Obstacle>,
  other: Survey,
  other_side: Side,
  tree: Places,
) {
  require side.has_paths_of(seen, other, tree), other_side.has_paths_of(other, seen, tree)
  require lists_obstacles(obstacles, other, other_side), are_covers(covers, seen, side, obstacles)
  claim marks_hidden(covers, seen, other, tree)

  prove every at in 0..seen.folders.size {
    obstacles.has(side.place[at]) == rules.is_blocked(other, rules.path(seen, at))
      and obstacles.has(side.counterpart[at])
        == rules.is_blocked(other, rules.followed_path(seen, at, other))
  } by {
    obstacle_has_path(obstacles, other, other_side, seen, tree, side.place[at])
    obstacle_has_path(obstacles, other, other_side, seen, tree, side.counterpart[at])
  }

  prove every at in 0..covers.size {
    (covers[at] is not none) == rules.is_hidden(seen, at, other)
  } by {
    covered_is_hidden(covers, seen, other, at)
  }
}
