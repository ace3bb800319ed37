// The words that the claims on a comparison are written in. They speak only of two surveys and of
// paths, and share nothing with the code that compares them.
import ./choice { Extent }
import ./survey { Item, Obstacle, Survey }

pub spec fn path(seen: Survey, folder: Int) -> [Text] {
  decreases max(folder, 0)

  if not (0 < folder < seen.folders.size) { return [] }
  path(seen, seen.folders[folder].parent) + [seen.folders[folder].name]
}

spec fn is_folder_with_obstacle(seen: Survey, item: Item) -> Bool {
  item.kind is :folder and seen.folders.get(item.folder)?.obstacle is not none
}

pub spec fn is_match(seen: Survey, own: Item, other: Survey, theirs: Item) -> Bool {
  own.device == theirs.device
    and own.inode == theirs.inode
    and own.kind == theirs.kind
    and if own.born is not none and theirs.born is not none {
      own.born == theirs.born
    } else {
      (own.modified_stamp == theirs.modified_stamp and own.bytes == theirs.bytes)
        or is_folder_with_obstacle(seen, own)
        or is_folder_with_obstacle(other, theirs)
    }
}

// The same thing in the other survey, wherever it is there.
pub spec fn twin(seen: Survey, item: Item, other: Survey) -> Item? {
  other.items.first_where(theirs => is_match(seen, item, other, theirs))
}

// The folder that the other survey has a folder's own blocks in, if those are among `items`.
pub spec fn twin_folder(seen: Survey, items: [Item], folder: Int, other: Survey) -> Size? {
  last = items.last() else return none
  if last.kind is :folder and last.folder == folder and twin(seen, last, other) is some(theirs) {
    return theirs.folder
  }

  twin_folder(seen, items[..items.size - 1], folder, other)
}

// Where a folder is in the other survey. If it isn't there, it's taken to have stayed in its
// parent.
pub spec fn followed_path(seen: Survey, folder: Int, other: Survey) -> [Text] {
  decreases max(folder, 0)

  if twin_folder(seen, seen.items, folder, other) is some(theirs) { return path(other, theirs) }
  if not (0 < folder < seen.folders.size) { return [] }
  followed_path(seen, seen.folders[folder].parent, other) + [seen.folders[folder].name]
}

pub spec fn is_path_of(names: [Text], seen: Survey, folder: Int, other: Survey) -> Bool {
  names == path(seen, folder) or names == followed_path(seen, folder, other)
}

pub spec fn has_obstacle(seen: Survey, names: [Text], obstacle: Obstacle) -> Bool {
  any at in 0..seen.folders.size {
    seen.folders[at].obstacle == obstacle and path(seen, at) == names
  }
}

pub spec fn is_blocked(seen: Survey, names: [Text]) -> Bool {
  any at in 0..seen.folders.size {
    seen.folders[at].obstacle is not none and path(seen, at) == names
  }
}

// The other survey found that very folder at the same path.
pub spec fn is_in_place(seen: Survey, folder: Int, other: Survey) -> Bool {
  twin_folder(seen, seen.items, folder, other) is some(theirs)
    and path(other, theirs) == path(seen, folder)
}

// The other survey met an obstacle at the folder's path or at the path that it moved to, or else
// met one above it and didn't find it in place.
pub spec fn is_hidden(seen: Survey, folder: Int, other: Survey) -> Bool {
  decreases max(folder, 0)

  is_blocked(other, path(seen, folder))
    or is_blocked(other, followed_path(seen, folder, other))
    or (0 < folder < seen.folders.size
      and not is_in_place(seen, folder, other)
      and is_hidden(seen, seen.folders[folder].parent, other))
}

pub spec fn has_hidden_folder(seen: Survey, names: [Text], other: Survey) -> Bool {
  any at in 0..seen.folders.size { path(seen, at) == names and is_hidden(seen, at, other) }
}

// This survey read the folder, which is hidden though its parent isn't.
pub spec fn is_newly_hidden(seen: Survey, folder: Int, other: Survey) -> Bool {
  0 <= folder < seen.folders.size
    and seen.folders[folder].obstacle is none
    and is_hidden(seen, folder, other)
    and (folder == 0 or not is_hidden(seen, seen.folders[folder].parent, other))
}

// The other survey lacks the item, and couldn't see into a folder that it has a link in.
pub spec fn is_out_of_sight(seen: Survey, item: Item, other: Survey) -> Bool {
  twin(seen, item, other) is none
    and (is_hidden(seen, item.folder, other)
      or any folder in item.other_folders { is_hidden(seen, folder, other) })
}

pub spec fn unseen_bytes(seen: Survey, item: Item, other: Survey) -> Int {
  if is_out_of_sight(seen, item, other) { item.bytes } else { 0 }
}

// What an item of the later survey adds. One that only moved adds nothing, and one with no twin
// adds all of its size, unless it came into view.
pub spec fn added_bytes(after: Survey, now: Item, before: Survey) -> Int {
  now.bytes - (twin(after, now, before)?.bytes else unseen_bytes(after, now, before))
}

pub spec fn freed_bytes(before: Survey, was: Item, after: Survey) -> Int {
  if twin(before, was, after) is none and not is_out_of_sight(before, was, after) {
    was.bytes
  } else {
    0
  }
}

// Whether a line with those names and that extent takes the blame for what's directly in `folder`.
pub spec fn blames(names: [Text], extent: Extent, folder: [Text]) -> Bool {
  if extent is :whole { names.is_prefix_of(folder) } else { names == folder }
}

// The right amount for such a line.
pub spec fn growth(names: [Text], extent: Extent, before: Survey, after: Survey) -> Int {
  added = after.items.sum(now => {
    if blames(names, extent, path(after, now.folder)) { added_bytes(after, now, before) } else { 0 }
  })

  freed = before.items.sum(was => {
    folder = followed_path(before, was.folder, after)
    if blames(names, extent, folder) { freed_bytes(before, was, after) } else { 0 }
  })

  added - freed
}

// The change in what's directly in a folder, without its sign.
pub spec fn own_change(folder: [Text], before: Survey, after: Survey) -> Int {
  bytes = growth(folder, :own_files, before, after)
  max(bytes, -bytes)
}

// The same change if it's positive, and if the folder is in or below `scope`.
pub spec fn own_growth(folder: [Text], scope: [Text], before: Survey, after: Survey) -> Int {
  if scope.is_prefix_of(folder) { max(growth(folder, :own_files, before, after), 0) } else { 0 }
}

// Whether what's directly in a folder shrank, and the folder is in or below `scope`.
pub spec fn has_shrunk(folder: [Text], scope: [Text], before: Survey, after: Survey) -> Bool {
  scope.is_prefix_of(folder) and growth(folder, :own_files, before, after) < 0
}

pub spec data Census { paths: [[Text]] }

// Has each path that a change can be booked to, and none twice. Any other path has no change, so
// a sum of changes is the same over every such census.
pub spec fn Census.is_complete(self, before: Survey, after: Survey) -> Bool {
  (every at in 0..after.folders.size { @paths.has(path(after, at)) })
    and (every at in 0..before.folders.size { @paths.has(followed_path(before, at, after)) })
    and every j in 0..@paths.size {
      every i in 0..j { @paths[i] != @paths[j] }
    }
}

pub spec fn links(item: Item) -> [Size] { [item.folder] + item.other_folders }

// Only an item with a twin can have moved, and only if no link is left where one was before.
pub spec fn moved_bytes(after: Survey, now: Item, before: Survey) -> Int {
  was = twin(after, now, before) else return 0
  has_stayed = any from in links(was) {
    any to in links(now) { path(before, from) == path(after, to) }
  }

  if has_stayed { 0 } else { min(was.bytes, now.bytes) }
}
