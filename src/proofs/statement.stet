// Turns what `explain` claims of places into the words of rules.stet.
part of statement

spec fn all_paths(tree: Places) -> [[Text]] {
  range_list(0, tree.all.size).map(at => tree.path(at))
}

proof fn all_paths_are_a_census(aligned: Alignment, before: Survey, after: Survey) {
  require aligned.has_paths_of(before, after)
  claim rules.Census { paths: all_paths(aligned.places) }.is_complete(before, after)

  paths = all_paths(aligned.places)
  prove every at in 0..after.folders.size {
    paths[aligned.after.place[at]] == rules.path(after, at)
  }

  prove every at in 0..before.folders.size {
    paths[aligned.before.counterpart[at]] == rules.followed_path(before, at, after)
  }

  prove every j in 0..paths.size {
    every i in 0..j { paths[i] != paths[j] }
  } by {
    places.paths_differ(aligned.places, i, j)
  }
}

proof fn shares_by_paths(shares: [Share], tree: Places, at: Size) {
  require at < tree.all.size, every share in shares { share.place < tree.all.size }
  claim every share in shares {
    blame.takes_in(tree, share.place, share.extent, at)
      == rules.blames(tree.path(share.place), share.extent, tree.path(at))
  } by {
    places.paths_differ(tree, at, share.place)  // for a folder's own files
    places.paths_nest(tree, at, share.place)    // for a whole folder
  }
}

proof fn lines_explain_place(changes: [Change], shares: [Share], aligned: Alignment, at: Size) {
  require at < aligned.places.all.size,
    every share in shares { share.place < aligned.places.all.size }
  require describe_all(changes, shares, aligned)
  claim blame.is_explained(shares, aligned.places, at) == any change in changes {
    rules.blames(change.names, change.extent, aligned.places.path(at))
  }

  shares_by_paths(shares, aligned.places, at)
}

spec fn describe_all(changes: [Change], shares: [Share], aligned: Alignment) -> Bool {
  (every change in changes {
    any share in shares { labels.describes(change, share, aligned) }
  })
    and every share in shares {
      any change in changes { labels.describes(change, share, aligned) }
    }
}

proof fn due_by_paths(compared: Comparison, place: Size, extent: Extent) {
  require place < compared.aligned.places.all.size
  claim blame.due(
    compared.aligned.places, place, extent, compared.books.growth, compared.books.growth.size,
  ) == rules.growth(compared.aligned.places.path(place), extent, compared.before, compared.after)

  ledger.growth_adds_up(
    compared.books.growth, place, extent, compared.pairs, compared.aligned, compared.covers,
    compared.before, compared.after,
  )
}

proof fn books_by_paths(compared: Comparison) {
  claim every at, bytes in compared.books.growth {
    bytes
      == rules.growth(compared.aligned.places.path(at), :own_files, compared.before, compared.after)
  } by {
    due_by_paths(compared, at, :own_files)
    blame.own_files_are_due(
      compared.aligned.places, at, compared.books.growth, compared.books.growth.size,
    )
  }
}

proof fn whole_tree_by_paths(compared: Comparison) {
  claim is_part(compared.books.growth, compared.books.growth, top, compared.aligned.places)
  claim if line_rules.has_growth(compared.before, compared.after) {
    any bytes in compared.books.growth { bytes > 0 }
  }

  claim compared.pairs.sum(pair => moves.moved_bytes(pair, compared.aligned))
    == compared.after.items.sum(now => rules.moved_bytes(compared.after, now, compared.before))

  Comparison { before, after, pairs, aligned, books, .. } = compared
  prove every at in 0..aligned.places.all.size { aligned.places.is_within(at, top) }

  books_by_paths(compared)

  moves.moved_adds_up(pairs, aligned, before, after)
}

proof fn figures_by_paths(changes: [Change], blamed: Blame, compared: Comparison, scope: Scope) {
  require scope.is_part_of(compared), blamed.shares_out(compared.aligned.places, scope.books.growth)
  require describe_all(changes, blamed.shares, compared.aligned)
  require changes.sum(change => change.bytes) == blamed.shares.sum(share => share.bytes)
  claim line_rules.have_true_figures(changes, blamed.remainder, compared, scope)

  Comparison { before, after, aligned, books, .. } = compared
  tree = aligned.places
  part_adds_up(scope.books.growth, books.growth, scope.root, tree, tree.all.size)
  due_by_paths(compared, scope.root, :whole)
  prove every share in blamed.shares {
    if tree.path(scope.root).is_prefix_of(tree.path(share.place)) {
      share.bytes == rules.growth(tree.path(share.place), share.extent, before, after)
    }
  } by {
    places.paths_nest(tree, share.place, scope.root)
    part_is_due(
      scope.books.growth, books.growth, scope.root, tree, share.place, share.extent, tree.all.size,
    )

    // So the share has the whole tree's figure, which is the one that the rules give it.
    due_by_paths(compared, share.place, share.extent)
  }
}

proof fn choice_by_paths(
  changes: [Change],
  missed: MissedGrowth?,
  blamed: Blame,
  compared: Comparison,
  scope: Scope,
  max_lines: Size,
  priority: Priority,
) {
  spec tree = compared.aligned.places
  spec growth = scope.books.growth

  require scope.is_part_of(compared),
    blamed.shares_out(tree, growth),
    blamed.spares_no_line(growth, max_lines)
  require describe_all(changes, blamed.shares, compared.aligned), changes.size == blamed.shares.size
  require if priority is :growth_first {
    blame.has_growth_first(blamed.shares, tree, growth)
      and missed_growth.is_told(missed, blamed.shares, tree, growth)
      and if max_lines > 0 and any bytes in growth { bytes > 0 } {
        any share in blamed.shares { share.bytes >= 0 }
      }
  } else {
    missed is none
  }

  claim line_rules.leave_little_out(changes, missed, compared, scope, max_lines, priority)

  Comparison { before, after, aligned, books, .. } = compared
  if growth == books.growth { explained_by_paths(changes, blamed, compared) }

  folder = tree.path(scope.root)
  books_by_paths(compared)
  prove every at, bytes in growth {
    max(bytes, 0) == rules.own_growth(tree.path(at), folder, before, after)
      and (bytes < 0) == rules.has_shrunk(tree.path(at), folder, before, after)
  } by {
    places.paths_nest(tree, at, scope.root)
  }

  growth_first_by_paths(changes, missed, blamed.shares, growth, folder, aligned, before, after)
}

proof fn explained_by_paths(changes: [Change], blamed: Blame, compared: Comparison) {
  spec aligned = compared.aligned
  spec growth = compared.books.growth

  require blame.are_apart(blamed.shares, aligned.places),
    blamed.lists_unexplained(aligned.places, growth)
  require describe_all(changes, blamed.shares, aligned)

  claim if 100 * blamed.unexplained.sum(bytes => max(bytes, -bytes))
      <= growth.sum(bytes => max(bytes, -bytes)) {
    line_rules.explain_most(changes, compared.before, compared.after)
  }

  Comparison { before, after, .. } = compared
  paths = all_paths(aligned.places)
  all_paths_are_a_census(aligned, before, after)
  books_by_paths(compared)
  prove every at, bytes in growth {
    rules.own_change(paths[at], before, after) == max(bytes, -bytes)
  }

  prove every at, bytes in blamed.unexplained {
    line_rules.unexplained(changes, paths[at], before, after) == max(bytes, -bytes)
  } by {
    lines_explain_place(changes, blamed.shares, aligned, at)
  }
}

proof fn growth_first_by_paths(
  changes: [Change],
  missed: MissedGrowth?,
  shares: [Share],
  growth: [Int],
  scope: [Text],
  aligned: Alignment,
  before: Survey,
  after: Survey,
) {
  require aligned.has_paths_of(before, after), growth.size == aligned.places.all.size
  require blame.are_apart(shares, aligned.places), describe_all(changes, shares, aligned)
  require every at, bytes in growth {
    max(bytes, 0) == rules.own_growth(aligned.places.path(at), scope, before, after)
      and (bytes < 0) == rules.has_shrunk(aligned.places.path(at), scope, before, after)
  }

  claim if missed_growth.is_told(missed, shares, aligned.places, growth) {
    line_rules.tells_missed_growth(missed, changes, scope, before, after)
  }

  claim if blame.has_growth_first(shares, aligned.places, growth) {
    line_rules.put_growth_first(changes, scope, before, after)
  }

  paths = all_paths(aligned.places)
  all_paths_are_a_census(aligned, before, after)
  prove every at, folder in paths {
    line_rules.growth_outside(changes, folder, scope, before, after)
      == blame.growth_outside(shares, aligned.places, growth, at)
  } by {
    shares_by_paths(shares, aligned.places, at)
  }

  prove paths.sum(folder => rules.own_growth(folder, scope, before, after))
    == growth.sum(bytes => max(bytes, 0))
}
