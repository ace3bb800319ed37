// Finds which items of two surveys are the same thing on disk, wherever they are in the tree.
import ./rules
import ./survey { Item, Survey }

pub type Pair = both(read Item, read Item) | only_before(read Item) | only_after(read Item)

pub fn Pair.change(self) -> Int {
  match self {
    :both(was, now) => now.bytes - was.bytes
    :only_before(was) => -was.bytes
    :only_after(now) => now.bytes
  }
}

// A matching inode number isn't enough, since a new file often gets a deleted one's.
pub fn is_same(before: Survey, was: Item, after: Survey, now: Item) -> Bool {
  claim result == rules.is_match(before, was, after, now)

  if was.key() != now.key() or was.kind != now.kind { return false }
  if was.born is not none and now.born is not none { return was.born == now.born }

  // To take an unreadable folder for a different one would report its files as freed.
  if is_blocked_folder(before, was) or is_blocked_folder(after, now) { return true }

  // A move changes neither of these.
  was.modified_stamp == now.modified_stamp and was.bytes == now.bytes
}

fn is_blocked_folder(seen: Survey, item: Item) -> Bool {
  item.kind is :folder and seen.folders[item.folder].obstacle is not none
}

// All that it takes to be sure that two items are one thing. It doesn't mention their folders.
pub spec fn is_surely_same(was: Item, now: Item) -> Bool {
  was.device == now.device
    and was.inode == now.inode
    and was.kind == now.kind
    and was.born == now.born
    and (was.born is not none
      or (was.modified_stamp == now.modified_stamp and was.bytes == now.bytes))
}

// What's in both surveys is taken neither for deleted nor for new, and things that were born at
// different times aren't taken for each other.
spec fn is_sound(pair: Pair, before: Survey, after: Survey) -> Bool {
  match pair {
    :only_before(was) => every now in after.items { not is_surely_same(was, now) }
    :only_after(now) => every was in before.items { not is_surely_same(was, now) }
    :both(was, now) => was.device == now.device
      and was.inode == now.inode
      and (was.born is none or now.born is none or was.born == now.born)
  }
}

pub spec fn Pair.earlier(self) -> [Item] {
  match self {
    :both(was, _) | :only_before(was) => [was]
    :only_after(_) => []
  }
}

pub spec fn Pair.later(self) -> [Item] {
  match self {
    :both(_, now) | :only_after(now) => [now]
    :only_before(_) => []
  }
}

pub spec fn Pair.joins_twins(self, before: Survey, after: Survey) -> Bool {
  match self {
    :both(was, now) =>
      rules.twin(before, was, after) == now and rules.twin(after, now, before) == was
    :only_before(was) => before.items.has(was) and rules.twin(before, was, after) is none
    :only_after(now) => after.items.has(now) and rules.twin(after, now, before) is none
  }
}

// Each item of either survey is in exactly one pair, along with its twin if it has one.
pub spec fn is_pairing(pairs: [Pair], before: Survey, after: Survey) -> Bool {
  pairs.flat_map(pair => pair.earlier()) == before.items
    and pairs.flat_map(pair => pair.later()) == after.items
    and every pair in pairs { pair.joins_twins(before, after) }
}

pub fn pair_up(before: Survey, after: Survey) -> List<Pair> {
  claim result.sum(pair => pair.change()) == after.total_bytes() - before.total_bytes()
  claim is_pairing(result, before, after)
  claim every pair in result { is_sound(pair, before, after) }

  var pairs = List<Pair>(), i = 0, j = 0
  while i < before.items.size or j < after.items.size {
    invariant 0 <= i <= before.items.size and 0 <= j <= after.items.size
    invariant pairs.sum(pair => pair.change())
      == after.items[..j].sum(item => item.bytes) - before.items[..i].sum(item => item.bytes)
    invariant every pair in pairs { is_sound(pair, before, after) }
    invariant pairs.flat_map(pair => pair.earlier()) == before.items[..i]
    invariant pairs.flat_map(pair => pair.later()) == after.items[..j]
    invariant every pair in pairs { pair.joins_twins(before, after) }
    invariant every a in i..before.items.size {
      every b in 0..j {
        not rules.is_match(before, before.items[a], after, after.items[b])
      }
    }

    invariant every a in 0..i {
      every b in j..after.items.size {
        not rules.is_match(before, before.items[a], after, after.items[b])
      }
    }

    if j == after.items.size
        or (i < before.items.size and before.items[i].key() < after.items[j].key()) {
      pairs.push(:only_before(before.items[i]))
      i += 1
    } else if i < before.items.size and is_same(before, before.items[i], after, after.items[j]) {
      pairs.push(:both(before.items[i], after.items[j]))
      i += 1
      j += 1
    } else {
      pairs.push(:only_after(after.items[j]))
      j += 1
    }
  }

  pairs
}

// A sum over the pairs can be taken over the two surveys instead.
pub proof fn sum_by_sides(
  pairs: [Pair],
  of_pair: fn(Pair) -> Int,
  of_earlier: fn(Item) -> Int,
  of_later: fn(Item) -> Int,
) {
  require every pair in pairs {
    of_pair(pair) == match pair {
      :both(was, now) => of_later(now) - of_earlier(was)
      :only_before(was) => -of_earlier(was)
      :only_after(now) => of_later(now)
    }
  }

  decreases pairs.size
  claim pairs.sum(of_pair)
    == pairs.flat_map(pair => pair.later()).sum(of_later)
      - pairs.flat_map(pair => pair.earlier()).sum(of_earlier)

  if pairs.size > 0 {
    sum_by_sides(pairs[..pairs.size - 1], of_pair, of_earlier, of_later)
  }
}
