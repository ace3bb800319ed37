// Turns what `explain` claims of places into the words of rules.stet.
part of statement

spec fn all_paths(tree: Places) -> [[Text]] {
  range_list(0, tree.all.size).map(at => tree.path(at))
}

proof fn all_paths_are_a_census(aligned: Alignment, before: Survey, after: Survey) {
  require aligned.has_paths_of(before, after)
  claim rules.Census { paths: all_paths(aligned.places) }.is_complete(before, after)

  paths = all_paths(aligned.places)
  prove every at in 0..after.folders.size {
    paths[aligned.after.place[at]] == rules.path(after, at)
  }

  prove every at in 0..before.folders.size {
    paths[aligned.before.counterpart[at]] == rules.followed_path(before, at, after)
  }

  prove every j in 0..paths.size {
    every i in 0..j { paths[i] != paths[j] }
  } by {
    places.paths_differ(aligned.places, i, j)
  }
}

proof fn shares_by_paths(shares: [Share], tree: Places, at: Size) {
  require at < tree.all.size, every share in shares { share.place < tree.all.size }
  claim every share in shares {
    blame.takes_in(tree, share.place, share.extent, at)
      == rules.blames(tree.path(share.place), share.extent, tree.path(at))
  } by {
    places.paths_differ(tree, at, share.place)  // for a folder's own files
    places.paths_nest(tree, at, share.place)    // for a whole folder
  }
}

proof fn lines_explain_place(changes: [Change], shares: [Share], aligned: Alignment, at: Size) {
  require at < aligned.places.all.size,
    every share in shares { share.place < aligned.places.all.size }
  require describe_all(changes, shares, aligned)
  claim blame.is_explained(shares, aligned.places, at) == any change in changes {
    rules.blames(change.names, change.extent, aligned.places.path(at))
  }

  shares_by_paths(shares, aligned.places, at)
}

spec fn describe_all(changes: [Change], shares: [Share], aligned: Alignment) -> Bool {
  (every change in changes {
    any share in shares { labels.describes(change, share, aligned) }
  })
    and every share in shares {
      any change in changes { labels.describes(change, share, aligned) }
    }
}

pub proof fn books_by_paths(
  growth: [Int],
  pairs: [Pair],
  aligned: Alignment,
  covers: Covers,
  before: Survey,
  after: Survey,
) {
  require ledger.is_prepared(pairs, aligned, covers, before, after)
  require ledger.is_booked(growth, pairs, aligned, covers)
  claim every at, bytes in growth {
    bytes == rules.growth(aligned.places.path(at), :own_files, before, after)
  } by {
    ledger.growth_adds_up(growth, at, :own_files, pairs, aligned, covers, before, after)
    blame.own_files_are_due(aligned.places, at, growth, growth.size)
  }
}

proof fn explained_by_paths(
  changes: [Change],
  blamed: Blame,
  growth: [Int],
  pairs: [Pair],
  aligned: Alignment,
  covers: Covers,
  before: Survey,
  after: Survey,
) {
  require ledger.is_prepared(pairs, aligned, covers, before, after)
  require ledger.is_booked(growth, pairs, aligned, covers)
  require blame.are_apart(blamed.shares, aligned.places),
    blamed.lists_unexplained(aligned.places, growth)
  require describe_all(changes, blamed.shares, aligned)
  claim if 100 * blamed.unexplained.sum(bytes => max(bytes, -bytes))
      <= growth.sum(bytes => max(bytes, -bytes)) {
    line_rules.explain_most(changes, before, after)
  }

  paths = all_paths(aligned.places)
  all_paths_are_a_census(aligned, before, after)
  books_by_paths(growth, pairs, aligned, covers, before, after)
  prove every at, bytes in growth {
    rules.own_change(paths[at], before, after) == max(bytes, -bytes)
  }

  prove every at, bytes in blamed.unexplained {
    line_rules.unexplained(changes, paths[at], before, after) == max(bytes, -bytes)
  } by {
    lines_explain_place(changes, blamed.shares, aligned, at)
  }
}

pub proof fn growth_first_by_paths(
  changes: [Change],
  missed: MissedGrowth?,
  shares: [Share],
  growth: [Int],
  scope: [Text],
  aligned: Alignment,
  before: Survey,
  after: Survey,
) {
  require aligned.has_paths_of(before, after), growth.size == aligned.places.all.size
  require blame.are_apart(shares, aligned.places), describe_all(changes, shares, aligned)
  require every at, bytes in growth {
    max(bytes, 0) == rules.own_growth(aligned.places.path(at), scope, before, after)
      and (bytes < 0) == rules.has_shrunk(aligned.places.path(at), scope, before, after)
  }

  claim if missed_growth.is_told(missed, shares, aligned.places, growth) {
    line_rules.tells_missed_growth(missed, changes, scope, before, after)
  }

  claim if blame.has_growth_first(shares, aligned.places, growth) {
    line_rules.put_growth_first(changes, scope, before, after)
  }

  paths = all_paths(aligned.places)
  all_paths_are_a_census(aligned, before, after)
  prove every at, folder in paths {
    line_rules.growth_outside(changes, folder, scope, before, after)
      == blame.growth_outside(shares, aligned.places, growth, at)
  } by {
    shares_by_paths(shares, aligned.places, at)
  }

  prove paths.sum(folder => rules.own_growth(folder, scope, before, after))
    == growth.sum(bytes => max(bytes, 0))
}
