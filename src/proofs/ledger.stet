// Turns what `book` claims of pairs and places into the words of rules.stet.
part of ledger

// All that the steps before `book` guarantee.
pub spec fn is_prepared(
  pairs: [Pair],
  aligned: Alignment,
  covers: Covers,
  before: Survey,
  after: Survey,
) -> Bool {
  pairing.is_pairing(pairs, before, after)
    and aligned.has_paths_of(before, after)
    and covers.mark_hidden(before, after, aligned.places)
}

pub spec fn agrees_on_sight(pair: Pair, covers: Covers, before: Survey, after: Survey) -> Bool {
  pair.joins_twins(before, after) and match pair {
    :both(_, _) => true
    :only_before(was) => is_out_of_sight(pair, covers) == rules.is_out_of_sight(before, was, after)
    :only_after(now) => came_into_view(pair, covers) == rules.is_out_of_sight(after, now, before)
  }
}

pub proof fn pairs_agree_on_sight(
  pairs: [Pair],
  aligned: Alignment,
  covers: Covers,
  before: Survey,
  after: Survey,
) {
  require is_prepared(pairs, aligned, covers, before, after)
  claim every pair in pairs { agrees_on_sight(pair, covers, before, after) }
}

pub proof fn unseen_adds_up(
  pairs: [Pair],
  aligned: Alignment,
  covers: Covers,
  before: Survey,
  after: Survey,
) {
  require is_prepared(pairs, aligned, covers, before, after)
  claim pairs.sum(pair => if is_out_of_sight(pair, covers) { pair.change() } else { 0 })
    == -before.items.sum(was => rules.unseen_bytes(before, was, after))
  claim pairs.sum(pair => if came_into_view(pair, covers) { pair.change() } else { 0 })
    == after.items.sum(now => rules.unseen_bytes(after, now, before))

  pairs_agree_on_sight(pairs, aligned, covers, before, after)
  pairing.sum_by_sides(
    pairs,
    pair => if is_out_of_sight(pair, covers) { pair.change() } else { 0 },
    was => rules.unseen_bytes(before, was, after),
    _ => 0,
  )
  pairing.sum_by_sides(
    pairs,
    pair => if came_into_view(pair, covers) { pair.change() } else { 0 },
    _ => 0,
    now => rules.unseen_bytes(after, now, before),
  )
}

// What one pair adds to a share at `place`.
spec fn part_of_share(
  place: Int,
  extent: Extent,
  pair: Pair,
  aligned: Alignment,
  covers: Covers,
) -> Int {
  own = growth_place(pair, aligned, covers) else return 0
  if own < aligned.places.all.size and blame.takes_in(aligned.places, place, extent, own) {
    pair.change()
  } else {
    0
  }
}

// What it adds there by way of the place `at`.
spec fn part_through(
  at: Int,
  place: Int,
  extent: Extent,
  pair: Pair,
  aligned: Alignment,
  covers: Covers,
) -> Int {
  if blame.takes_in(aligned.places, place, extent, at) {
    growth_at(at, pair, aligned, covers)
  } else {
    0
  }
}

proof fn pair_counts_once(
  count: Int,
  place: Int,
  extent: Extent,
  pair: Pair,
  aligned: Alignment,
  covers: Covers,
) {
  require 0 <= count <= aligned.places.all.size
  decreases count
  claim range_list(0, count).sum(at => part_through(at, place, extent, pair, aligned, covers))
    == if growth_place(pair, aligned, covers) is some(own) and own < count {
      part_of_share(place, extent, pair, aligned, covers)
    } else {
      0
    }

  if count > 0 {
    pair_counts_once(count - 1, place, extent, pair, aligned, covers)
  }
}

proof fn share_by_pairs(
  growth: [Int],
  place: Int,
  extent: Extent,
  pairs: [Pair],
  aligned: Alignment,
  covers: Covers,
) {
  require is_booked(growth, pairs, aligned, covers)
  claim blame.due(aligned.places, place, extent, growth, growth.size)
    == pairs.sum(pair => part_of_share(place, extent, pair, aligned, covers))

  prove every pair in pairs {
    part_of_share(place, extent, pair, aligned, covers) == range_list(0, growth.size)
      .sum(at => part_through(at, place, extent, pair, aligned, covers))
  } by {
    pair_counts_once(growth.size, place, extent, pair, aligned, covers)
  }

  sum_by_rows_or_columns(
    range_list(0, growth.size),
    pairs,
    (at, pair) => part_through(at, place, extent, pair, aligned, covers),
    at => if blame.takes_in(aligned.places, place, extent, at) { growth.get(at) else 0 } else { 0 },
    pair => part_of_share(place, extent, pair, aligned, covers),
  )
}

proof fn share_by_paths(place: Size, extent: Extent, aligned: Alignment) {
  require place < aligned.places.all.size
  claim every at in 0..aligned.places.all.size {
    blame.takes_in(aligned.places, place, extent, at)
      == rules.blames(aligned.places.path(place), extent, aligned.places.path(at))
  } by {
    places.paths_differ(aligned.places, at, place)  // for a folder's own files
    places.paths_nest(aligned.places, at, place)    // for a whole folder
  }
}

pub proof fn growth_adds_up(
  growth: [Int],
  place: Size,
  extent: Extent,
  pairs: [Pair],
  aligned: Alignment,
  covers: Covers,
  before: Survey,
  after: Survey,
) {
  require is_prepared(pairs, aligned, covers, before, after)
  require is_booked(growth, pairs, aligned, covers), place < growth.size
  claim blame.due(aligned.places, place, extent, growth, growth.size)
    == rules.growth(aligned.places.path(place), extent, before, after)

  names = aligned.places.path(place)
  share_by_pairs(growth, place, extent, pairs, aligned, covers)
  share_by_paths(place, extent, aligned)
  pairs_agree_on_sight(pairs, aligned, covers, before, after)
  pairing.sum_by_sides(
    pairs,
    pair => part_of_share(place, extent, pair, aligned, covers),
    was => if rules.blames(names, extent, rules.followed_path(before, was.folder, after)) {
      rules.freed_bytes(before, was, after)
    } else {
      0
    },
    now => if rules.blames(names, extent, rules.path(after, now.folder)) {
      rules.added_bytes(after, now, before)
    } else {
      0
    },
  )
}

pub proof fn kept_pairs_do_no_harm(
  pairs: [Pair],
  aligned: Alignment,
  covers: Covers,
  before: Survey,
  after: Survey,
) {
  require is_prepared(pairs, aligned, covers, before, after)
  claim if harm.is_all_kept(before, after) {
    every pair in pairs { pair.change() >= 0 or is_out_of_sight(pair, covers) }
  }

  claim if harm.is_all_kept(after, before) {
    every pair in pairs { pair.change() <= 0 or came_into_view(pair, covers) }
  }

  pairs_agree_on_sight(pairs, aligned, covers, before, after)
  harm.rules_free_nothing(before, after)
  harm.rules_free_nothing(after, before)
}
