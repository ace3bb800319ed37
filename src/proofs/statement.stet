// Turns what `explain` claims of places into the words of rules.stet.
part of statement

spec fn all_paths(tree: Places) -> [[Text]] {
  range_list(0, tree.all.size).map(at => tree.path(at))
}

proof fn all_paths_are_a_census(aligned: Alignment, before: Survey, after: Survey) {
  require aligned.has_paths_of(before, after)
  claim rules.Census { paths: all_paths(aligned.places) }.is_complete(before, after)

  paths = all_paths(aligned.places)
  prove every at in 0..after.folders.size {
    paths[aligned.after.place[at]] == rules.path(after, at)
  }

  prove every at in 0..before.folders.size {
    paths[aligned.before.counterpart[at]] == rules.followed_path(before, at, after)
  }

  prove every j in 0..paths.size {
    every i in 0..j { paths[i] != paths[j] }
  } by {
    places.paths_differ(aligned.places, i, j)
  }
}

proof fn own_files_are_due(tree: Places, place: Size, growth: [Int], count: Int) {
  require 0 <= count <= growth.size
  decreases count
  claim blame.due(tree, place, :own_files, growth, count)
    == if place < count { growth[place] } else { 0 }

  if count > 0 { own_files_are_due(tree, place, growth, count - 1) }
}

proof fn lines_explain_place(changes: [Change], shares: [Share], aligned: Alignment, at: Size) {
  require at < aligned.places.all.size,
    every share in shares { share.place < aligned.places.all.size }
  require describe_all(changes, shares, aligned)
  claim blame.is_explained(shares, aligned.places, at) == any change in changes {
    rules.blames(change.names, change.extent, aligned.places.path(at))
  }

  prove every share in shares {
    blame.takes_in(aligned.places, share.place, share.extent, at)
      == rules.blames(aligned.places.path(share.place), share.extent, aligned.places.path(at))
  } by {
    places.paths_differ(aligned.places, at, share.place)
    places.paths_nest(aligned.places, at, share.place)
  }
}

spec fn describe_all(changes: [Change], shares: [Share], aligned: Alignment) -> Bool {
  (every change in changes {
    any share in shares { describes(change, share, aligned) }
  })
    and every share in shares {
      any change in changes { describes(change, share, aligned) }
    }
}

proof fn explained_by_paths(
  changes: [Change],
  blamed: Blame,
  growth: [Int],
  pairs: [Pair],
  aligned: Alignment,
  covers: Covers,
  before: Survey,
  after: Survey,
) {
  require ledger.is_prepared(pairs, aligned, covers, before, after)
  require ledger.is_booked(growth, pairs, aligned, covers)
  require blame.are_apart(blamed.shares, aligned.places),
    blamed.lists_unexplained(aligned.places, growth)
  require describe_all(changes, blamed.shares, aligned)
  claim if 100 * blamed.unexplained.sum() <= growth.sum(bytes => max(bytes, -bytes)) {
    explain_most(changes, before, after)
  }

  paths = all_paths(aligned.places)
  all_paths_are_a_census(aligned, before, after)
  prove every at, bytes in growth {
    rules.own_change(paths[at], before, after) == max(bytes, -bytes)
  } by {
    ledger.growth_adds_up(growth, at, :own_files, pairs, aligned, covers, before, after)
    own_files_are_due(aligned.places, at, growth, growth.size)
  }

  prove every at, bytes in blamed.unexplained {
    unexplained(changes, paths[at], before, after) == bytes
  } by {
    lines_explain_place(changes, blamed.shares, aligned, at)
  }

  prove paths.sum(folder => unexplained(changes, folder, before, after)) == blamed.unexplained.sum()
}
