// Turns what `book` claims of pairs and places into the words of rules.stet.
part of ledger

// All that the steps before `book` guarantee.
pub spec fn is_prepared(
  pairs: [Pair],
  aligned: Alignment,
  covers: Covers,
  before: Survey,
  after: Survey,
) -> Bool {
  pairing.is_pairing(pairs, before, after)
    and aligned.has_paths_of(before, after)
    and covers.mark_hidden(before, after, aligned.places)
}

proof fn hidden_link_hides(
  item: Item,
  covers: [Cover?],
  seen: Survey,
  other: Survey,
  aligned: Alignment,
) {
  require visibility.marks_hidden(covers, seen, other, aligned.places), seen.items.has(item)
  claim rules.is_out_of_sight(seen, item, other)
    == (rules.twin(seen, item, other) is none and has_hidden_link(item, covers))
}

spec fn agrees_on_sight(pair: Pair, covers: Covers, before: Survey, after: Survey) -> Bool {
  pair.joins_twins(before, after) and match pair {
    :both(_, _) => true
    :only_before(was) => is_out_of_sight(pair, covers) == rules.is_out_of_sight(before, was, after)
    :only_after(now) => came_into_view(pair, covers) == rules.is_out_of_sight(after, now, before)
  }
}

proof fn pairs_agree_on_sight(
  pairs: [Pair],
  aligned: Alignment,
  covers: Covers,
  before: Survey,
  after: Survey,
) {
  require is_prepared(pairs, aligned, covers, before, after)
  claim every pair in pairs { agrees_on_sight(pair, covers, before, after) } by {
    if pair is :only_before(was) {
      hidden_link_hides(was, covers.before, before, after, aligned)
    }

    if pair is :only_after(now) { hidden_link_hides(now, covers.after, after, before, aligned) }
  }
}

pub proof fn unseen_adds_up(
  pairs: [Pair],
  aligned: Alignment,
  covers: Covers,
  before: Survey,
  after: Survey,
) {
  require is_prepared(pairs, aligned, covers, before, after)
  claim pairs.sum(pair => if is_out_of_sight(pair, covers) { pair.change() } else { 0 })
    == -before.items.sum(was => rules.unseen_bytes(before, was, after))
  claim pairs.sum(pair => if came_into_view(pair, covers) { pair.change() } else { 0 })
    == after.items.sum(now => rules.unseen_bytes(after, now, before))

  pairs_agree_on_sight(pairs, aligned, covers, before, after)
  pairing.sum_by_sides(
    pairs,
    pair => if is_out_of_sight(pair, covers) { pair.change() } else { 0 },
    was => rules.unseen_bytes(before, was, after),
    _ => 0,
  )
  pairing.sum_by_sides(
    pairs,
    pair => if came_into_view(pair, covers) { pair.change() } else { 0 },
    _ => 0,
    now => rules.unseen_bytes(after, now, before),
  )
}
