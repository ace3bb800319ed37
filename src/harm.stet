// When a statement mustn't show any shrinkage or growth. This is worded without the rules for
// matching and hiding in rules.stet, so that a mistake in those would contradict it.
import ./pairing { is_surely_same }
import ./rules { path }
import ./survey { Item, Survey }

// Everything in one survey is somewhere in the other and no smaller, or else is missing from a part
// of the tree that the other couldn't read.
pub spec fn is_all_kept(seen: Survey, other: Survey) -> Bool {
  every item in seen.items { is_kept(seen, item, other) }
}

spec fn is_kept(seen: Survey, item: Item, other: Survey) -> Bool {
  if any theirs in other.items { theirs.device == item.device and theirs.inode == item.inode } {
    return any theirs in other.items { is_surely_same(item, theirs) and item.bytes <= theirs.bytes }
  }

  is_behind_obstacle(path(seen, item.folder), other)
    or any folder in item.other_folders { is_behind_obstacle(path(seen, folder), other) }
}

// On the way to that path, the last folder that the survey reached has an obstacle.
spec fn is_behind_obstacle(names: [Text], seen: Survey) -> Bool {
  any at in 0..seen.folders.size {
    seen.folders[at].obstacle is not none
      and path(seen, at).is_prefix_of(names)
      and every next in 0..seen.folders.size {
        if path(seen, next).is_prefix_of(names) { path(seen, next).size <= path(seen, at).size }
      }
  }
}

proof fn obstacle_hides(seen: Survey, folder: Int, other: Survey) {
  decreases max(folder, 0)
  claim if is_behind_obstacle(path(seen, folder), other) { rules.is_hidden(seen, folder, other) }

  if 0 < folder < seen.folders.size { obstacle_hides(seen, seen.folders[folder].parent, other) }
}

pub proof fn rules_free_nothing(seen: Survey, other: Survey) {
  claim every item in seen.items {
    if is_kept(seen, item, other) {
      rules.is_out_of_sight(seen, item, other)
        or (rules.twin(seen, item, other) is some(theirs) and item.bytes <= theirs.bytes)
    }
  } by {
    obstacle_hides(seen, item.folder, other)
  }
}

// The two surveys have the same things at the same sizes, in any folders at all.
pub spec fn is_rearrangement(before: Survey, after: Survey) -> Bool {
  before.items.size == after.items.size and every i, was in before.items {
    is_surely_same(was, after.items[i]) and was.bytes == after.items[i].bytes
  }
}

// However things are moved about, all is kept both ways. So a statement can show neither shrinkage
// nor growth.
pub proof fn moves_keep_all(before: Survey, after: Survey) {
  require is_rearrangement(before, after)
  claim is_all_kept(before, after) and is_all_kept(after, before)
}

// Whatever inode it got, a file whose birth time is new counts in full, and none of it as moved.
pub proof fn new_data_is_no_move(before: Survey, after: Survey, now: Item) {
  require now.born is not none
  require every was in before.items {
    was.inode != now.inode or (was.born is not none and was.born != now.born)
  }

  claim rules.moved_bytes(after, now, before) == 0
  claim rules.added_bytes(after, now, before) + rules.unseen_bytes(after, now, before) == now.bytes
}
