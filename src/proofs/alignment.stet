// Why each folder's places have the paths that rules.stet gives it.
part of alignment

spec fn is_placed(
  at: Int,
  found: [Size],
  tree: Places,
  seen: Survey,
  known: Map<Size, Size>,
) -> Bool {
  if not (0 <= at < min(found.size, seen.folders.size) and found[at] < tree.all.size) {
    return false
  }

  if known.get(at) is some(place) { return found[at] == place }
  if at == 0 { return found[at] == top }
  found[at] != top
    and tree.all[found[at]].parent == found[seen.folders[at].parent]
    and tree.all[found[at]].name == seen.folders[at].name
}

spec fn is_laid_out(found: [Size], tree: Places, seen: Survey, known: Map<Size, Size>) -> Bool {
  found.size == seen.folders.size
    and every at in 0..found.size { is_placed(at, found, tree, seen, known) }
}

// `known` has the place of each folder's twin, as far as `items` tell.
spec fn follows_twins(
  known: Map<Size, Size>,
  seen: Survey,
  items: [Item],
  other: Survey,
  other_places: [Size],
) -> Bool {
  every folder: Size {
    match rules.twin_folder(seen, items, folder, other) {
      some(theirs) => theirs < other_places.size and known.get(folder) == other_places[theirs]
      none => not known.has(folder)
    }
  }
}

proof fn has_own_path(tree: Places, found: [Size], seen: Survey, at: Int) {
  require is_laid_out(found, tree, seen, Map()), 0 <= at < found.size
  decreases at
  claim tree.path(found[at]) == rules.path(seen, at)

  if at > 0 { has_own_path(tree, found, seen, seen.folders[at].parent) }
}

proof fn has_followed_path(
  tree: Places,
  found: [Size],
  seen: Survey,
  known: Map<Size, Size>,
  other: Survey,
  other_places: [Size],
  at: Size,
) {
  require is_laid_out(found, tree, seen, known), is_laid_out(other_places, tree, other, Map())
  require follows_twins(known, seen, seen.items, other, other_places), at < found.size
  decreases at
  claim tree.path(found[at]) == rules.followed_path(seen, at, other)

  if rules.twin_folder(seen, seen.items, at, other) is some(theirs) {
    has_own_path(tree, other_places, other, theirs)
  } else if at > 0 {
    has_followed_path(tree, found, seen, known, other, other_places, seen.folders[at].parent)
  }
}

proof fn side_has_paths(
  tree: Places,
  side: Side,
  seen: Survey,
  other: Survey,
  other_places: [Size],
) {
  require is_laid_out(side.place, tree, seen, Map()),
    is_laid_out(side.counterpart, tree, seen, side.twin_places)
  require is_laid_out(other_places, tree, other, Map())
  require follows_twins(side.twin_places, seen, seen.items, other, other_places)
  claim side.has_paths_of(seen, other, tree)

  prove every at in 0..seen.folders.size {
    tree.path(side.place[at]) == rules.path(seen, at)
      and tree.path(side.counterpart[at]) == rules.followed_path(seen, at, other)
  } by {
    has_own_path(tree, side.place, seen, at)
    has_followed_path(tree, side.counterpart, seen, side.twin_places, other, other_places, at)
  }

  prove every at in 0..seen.folders.size {
    side.is_in_place(at) == rules.is_in_place(seen, at, other)
  } by {
    places.paths_differ(tree, side.place[at], side.counterpart[at])
  }
}
