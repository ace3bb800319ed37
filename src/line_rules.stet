// The words for the claims on a statement's lines of growth and shrinkage. Like those in
// rules.stet, they share nothing with the code that chooses the lines.
import ./blame { Priority }
import ./comparison { Comparison }
import ./harm
import ./labels { Change }
import ./missed_growth { MissedGrowth }
import ./rules
import ./scope { Scope }
import ./survey { Survey }

// The folders that no line takes in hold at most 1% of the change in all of them.
pub spec fn explain_most(changes: [Change], before: Survey, after: Survey) -> Bool {
  any census: rules.Census {
    census.is_complete(before, after)
      and 100 * census.paths.sum(folder => unexplained(changes, folder, before, after))
        <= census.paths.sum(folder => rules.own_change(folder, before, after))
  }
}

pub spec fn unexplained(changes: [Change], folder: [Text], before: Survey, after: Survey) -> Int {
  is_explained = any change in changes { rules.blames(change.names, change.extent, folder) }
  if is_explained { 0 } else { rules.own_change(folder, before, after) }
}

// No line shrinks while more than 1% of the growth in or below `scope` is outside those that grew.
pub spec fn put_growth_first(
  changes: [Change],
  scope: [Text],
  before: Survey,
  after: Survey,
) -> Bool {
  (every change in changes { change.bytes >= 0 }) or any census: rules.Census {
    census.is_complete(before, after)
      and 100 * census.paths.sum(folder => growth_outside(changes, folder, scope, before, after))
        <= census.paths.sum(folder => rules.own_growth(folder, scope, before, after))
  }
}

// If something in or below `scope` shrank, and more than 1% of the growth there is outside the
// lines that grew, `missed` has just that amount. Otherwise it's none.
pub spec fn tells_missed_growth(
  missed: MissedGrowth?,
  changes: [Change],
  scope: [Text],
  before: Survey,
  after: Survey,
) -> Bool {
  any census: rules.Census {
    outside = census.paths.sum(folder => growth_outside(changes, folder, scope, before, after))
    all_growth = census.paths.sum(folder => rules.own_growth(folder, scope, before, after))
    has_shrinkage = any folder in census.paths { rules.has_shrunk(folder, scope, before, after) }
    census.is_complete(before, after)
      and (missed is not none) == (has_shrinkage and 100 * outside > all_growth)
      and if missed is some(told) { told.bytes == outside }
  }
}

pub spec fn growth_outside(
  changes: [Change],
  folder: [Text],
  scope: [Text],
  before: Survey,
  after: Survey,
) -> Int {
  is_inside = any change in changes {
    change.bytes > 0 and rules.blames(change.names, change.extent, folder)
  }

  if is_inside { 0 } else { rules.own_growth(folder, scope, before, after) }
}

pub spec fn has_growth(before: Survey, after: Survey) -> Bool {
  any at in 0..after.folders.size {
    rules.growth(rules.path(after, at), :own_files, before, after) > 0
  }
}

// What follows says as much of any scope, for `statement.draw_up` to pass on to its callers.

// The lines and the remainder have the figures that the rules give them.
pub spec fn have_true_figures(
  changes: [Change],
  remainder: Int,
  compared: Comparison,
  scope: Scope,
) -> Bool {
  (before, after) = (compared.before, compared.after)
  folder = compared.aligned.places.path(scope.root)
  changes.sum(change => change.bytes) + remainder == rules.growth(folder, :whole, before, after)
    and (every change in changes {
      if folder.is_prefix_of(change.names) {
        change.bytes == rules.growth(change.names, change.extent, before, after)
      }
    })
    and (if harm.is_all_kept(before, after) {
      remainder >= 0 and every change in changes { change.bytes >= 0 }
    })
    and if harm.is_all_kept(after, before) {
      remainder <= 0 and every change in changes { change.bytes <= 0 }
    }
}

// The lines leave out no more than the rules above allow.
pub spec fn leave_little_out(
  changes: [Change],
  missed: MissedGrowth?,
  compared: Comparison,
  scope: Scope,
  max_lines: Int,
  priority: Priority,
) -> Bool {
  (before, after) = (compared.before, compared.after)
  folder = compared.aligned.places.path(scope.root)
  (if scope.books.growth == compared.books.growth {
    changes.size >= max_lines or explain_most(changes, before, after)
  })
    and if priority is :growth_first {
      put_growth_first(changes, folder, before, after)
        and tells_missed_growth(missed, changes, folder, before, after)
        and if max_lines > 0 and any bytes in scope.books.growth { bytes > 0 } {
          any change in changes { change.bytes >= 0 }
        }
    } else {
      missed is none
    }
}
