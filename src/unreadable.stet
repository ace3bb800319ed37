// Lists the folders that the later survey couldn't read, since the space may have gone there.
import ./alignment { Alignment }
import ./comparison { Comparison }
import ./obstruction { Obstruction }
import ./rules
import ./scope
import ./survey { Survey }
import ./visibility { Cover }
import ./wording

// Has each of the survey's unreadable folders that isn't at a path in `lost`, and no other.
pub spec fn lists_rest(found: [Obstruction], seen: Survey, lost: [List<Text>]) -> Bool {
  (every at in 0..seen.folders.size {
    if is_due(seen, at, lost) {
      any entry in found { describes(entry, seen, at) }
    }
  })
    and every entry in found {
      any at in 0..seen.folders.size { is_due(seen, at, lost) and describes(entry, seen, at) }
    }
}

spec fn is_due(seen: Survey, folder: Int, lost: [List<Text>]) -> Bool {
  seen.folders.get(folder)?.obstacle is some(obstacle)
    and obstacle is not :mount_point
    and every names in lost { names != rules.path(seen, folder) }
}

spec fn describes(entry: Obstruction, seen: Survey, folder: Int) -> Bool {
  entry.names == rules.path(seen, folder) and seen.folders.get(folder)?.obstacle == entry.obstacle
}

// Returns those at, below or above `root`, apart from the paths in `lost`.
pub fn list(compared: Comparison, root: [Text], lost: [List<Text>]) -> List<Obstruction> {
  claim if root.is_empty() { lists_rest(result, compared.after, lost) }

  Comparison { before, after, aligned, covers, .. } = compared
  lost_paths = Set.of(lost)
  still = unread_both_times(before, after, aligned, covers.after)
  var found = List<Obstruction>()
  for at, folder in after.folders {
    invariant every done in 0..at {
      if is_due(after, done, lost) {
        any entry in found { describes(entry, after, done) }
      }
    }

    invariant every entry in found {
      any done in 0..at { is_due(after, done, lost) and describes(entry, after, done) }
    }

    obstacle = folder.why_unreadable() else continue
    names = aligned.places.names_to(aligned.after.place[at])
    if lost_paths.has(names) { continue }

    found.push(Obstruction { names, obstacle, when: if still.has(at) { :still } else { :now } })
  }

  found.retain(entry => scope.is_in_line(entry.names, root))
  found.sort_by(folder => (folder.when is :still, wording.folder_sort_key(folder.names)))
  found
}

// Counts those that aren't at, below or above the place `root`, even if they're lost from view.
pub fn count_elsewhere(compared: Comparison, root: Size) -> Int {
  Comparison { after, aligned, .. } = compared
  (is_below, is_above) = (aligned.places.mark_within([root]), aligned.places.mark_above([root]))
  var count = 0
  for at, folder in after.folders {
    place = aligned.after.place[at]
    if folder.why_unreadable() is not none and not (is_below[place] or is_above[place]) {
      count += 1
    }
  }

  count
}

// Returns the unreadable folders of the later survey that the earlier one couldn't read either.
// `covers` says what hid each later folder from the earlier survey.
fn unread_both_times(
  before: Survey,
  after: Survey,
  aligned: Alignment,
  covers: [Cover?],
) -> Set<Size> {
  var earlier_by_place = Map<Size, Size>()
  for at, folder in before.folders {
    if folder.why_unreadable() is not none { earlier_by_place[aligned.before.place[at]] = at }
  }

  (known_before, known_after) = (with_known_inodes(before), with_known_inodes(after))
  var found = Set<Size>()
  for at, folder in after.folders {
    if folder.why_unreadable() is none { continue }
    if aligned.after.twin_places.get(at) is some(place) {
      if earlier_by_place.has(place) { found.add(at) }
      continue
    }

    // The earlier survey didn't find it, but may have been stopped above it, or at its very path.
    cover = covers[at] else continue
    earlier = earlier_by_place.get(cover.place) else continue
    are_distinct =
      aligned.before.twin_places.has(earlier) or (known_before.has(earlier) and known_after.has(at))
    if cover.folder != at or not are_distinct { found.add(at) }
  }

  found
}

// Returns the unreadable folders that could at least be examined. The rest have only their paths.
fn with_known_inodes(seen: Survey) -> Set<Size> {
  Set.of(seen.items.filter_map(item => {
    is_known = item.kind is :folder and seen.folders[item.folder].why_unreadable() is not none
    if is_known { item.folder } else { none }
  }))
}
