// Why going by places finds the paths that are mount points.
part of mounts

spec fn are_mounted(mounted: Set<Size>, seen: Survey, side: Side) -> Bool {
  (every at, folder in seen.folders {
    if folder.obstacle == :mount_point { at < side.place.size and mounted.has(side.place[at]) }
  })
    and every place in mounted {
      any at in 0..min(seen.folders.size, side.place.size) {
        side.place[at] == place and seen.folders[at].obstacle == :mount_point
      }
    }
}

proof fn places_by_paths(
  mounted: Set<Size>,
  seen: Survey,
  side: Side,
  other: Survey,
  tree: Places,
) {
  require are_mounted(mounted, seen, side), side.has_paths_of(seen, other, tree)
  claim every place in 0..tree.all.size {
    mounted.has(place) == rules.has_obstacle(seen, tree.path(place), :mount_point)
  } by {
    prove every at in 0..seen.folders.size {
      (rules.path(seen, at) == tree.path(place)) == (side.place[at] == place)
    } by {
      places.paths_differ(tree, side.place[at], place)
    }
  }
}
