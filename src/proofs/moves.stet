// Turns what `find` claims of pairs and places into the words of rules.stet.
part of moves

proof fn moves_by_paths(was: Item, now: Item, aligned: Alignment, before: Survey, after: Survey) {
  require aligned.has_paths_of(before, after), before.items.has(was), after.items.has(now)
  claim every from in rules.links(was) {
    every to in rules.links(now) {
      (aligned.before.place.get(from) == aligned.after.place.get(to))
        == (rules.path(before, from) == rules.path(after, to))
    }
  } by {
    places.paths_differ(aligned.places, aligned.before.place[from], aligned.after.place[to])
  }
}

pub proof fn moved_adds_up(pairs: [Pair], aligned: Alignment, before: Survey, after: Survey) {
  require pairing.is_pairing(pairs, before, after), aligned.has_paths_of(before, after)
  claim pairs.sum(pair => moved_bytes(pair, aligned))
    == after.items.sum(now => rules.moved_bytes(after, now, before))

  prove every pair in pairs {
    if pair is :both(_, now) {
      moved_bytes(pair, aligned) == rules.moved_bytes(after, now, before)
    }
  } by {
    if pair is :both(was, now) { moves_by_paths(was, now, aligned, before, after) }
  }

  pairing.sum_by_sides(
    pairs,
    pair => moved_bytes(pair, aligned),
    _ => 0,
    now => rules.moved_bytes(after, now, before),
  )
}
