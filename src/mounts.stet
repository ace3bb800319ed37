// Lists the mount points in a folder, since a statement can't say what changed under them.
part proofs/mounts

import ./alignment { Alignment, Side }
import ./obstruction { Obstruction, When }
import ./places { Places }
import ./rules
import ./survey { Survey }
import ./wording

// Has each path in or below `folder` that's a mount point in either survey, and no other.
pub spec fn lists_all(found: [Obstruction], folder: [Text], before: Survey, after: Survey) -> Bool {
  has_those_of(found, folder, before)
    and has_those_of(found, folder, after)
    and every entry in found { is_true(entry, folder, before, after) }
}

spec fn is_true(entry: Obstruction, folder: [Text], before: Survey, after: Survey) -> Bool {
  folder.is_prefix_of(entry.names)
    and entry.obstacle is :mount_point
    and rules.has_obstacle(before, entry.names, :mount_point) == (entry.when is not :now)
    and rules.has_obstacle(after, entry.names, :mount_point) == (entry.when is not :before)
}

spec fn has_those_of(found: [Obstruction], folder: [Text], seen: Survey) -> Bool {
  every at in 0..seen.folders.size {
    if seen.folders[at].obstacle == :mount_point and folder.is_prefix_of(rules.path(seen, at)) {
      any entry in found { entry.names == rules.path(seen, at) }
    }
  }
}

// Returns them in byte order.
pub fn list(folder: Size, before: Survey, after: Survey, aligned: Alignment) -> List<Obstruction> {
  proved require aligned.has_paths_of(before, after), folder < aligned.places.all.size
  claim lists_all(result, aligned.places.path(folder), before, after)

  tree = aligned.places
  (earlier, later) = (mounted_places(before, aligned.before), mounted_places(after, aligned.after))
  proof places_by_paths(earlier, before, aligned.before, after, tree)
  proof places_by_paths(later, after, aligned.after, before, tree)
  prove every at in 0..tree.all.size {
    tree.path(folder).is_prefix_of(tree.path(at)) == tree.is_within(at, folder)
  } by {
    places.paths_nest(tree, at, folder)
  }

  var found = List<Obstruction>()
  for place, is_inside in tree.mark_within([folder]) {
    invariant every entry in found { is_true(entry, tree.path(folder), before, after) }
    invariant every done in 0..place {
      if tree.is_within(done, folder) and (earlier.has(done) or later.has(done)) {
        any entry in found { entry.names == tree.path(done) }
      }
    }

    if not is_inside { continue }
    when: When = match (earlier.has(place), later.has(place)) {
      (true, true) => :still
      (false, true) => :now
      (true, false) => :before
      (false, false) => continue
    }

    found.push(Obstruction { names: tree.names_to(place), obstacle: :mount_point, when })
  }

  found.sort_by(entry => wording.folder_sort_key(entry.names))
  found
}

fn mounted_places(seen: Survey, side: Side) -> Set<Size> {
  claim are_mounted(result, seen, side)

  var found = Set<Size>()
  for at, folder in seen.folders {
    if folder.obstacle == :mount_point { found.add(side.place[at]) }
  }

  found
}
