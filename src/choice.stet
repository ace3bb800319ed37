// Chooses the few folders that explain a change best.
//
// A line that names a folder is worth the folder's net change, less half that of its largest part.
// So a folder is named when its change is spread out, and is passed over when a few of its parts
// tell the story. The choice is the set of lines that's worth most, with none inside another.
// If the aim is only growth or only shrinkage, a change of the other sign counts as none here.
part proofs/choice

import ./blame { due, takes_in }
import ./places { Places, top }

// How much of a folder a line covers.
pub type Extent = whole | own_files

pub data Pick { place: Size, extent: Extent }

// Which change the lines are to explain.
pub type Aim = any_change | growth | shrinkage

// How much of a change counts toward the aim.
pub fn Aim.amount(self, bytes: Int) -> Int {
  claim result == @part_of(bytes)

  match self {
    :any_change => bytes.abs()
    :growth => max(bytes, 0)
    :shrinkage => max(-bytes, 0)
  }
}

pub spec fn Aim.part_of(self, bytes: Int) -> Int {
  (if self is :shrinkage { 0 } else { max(bytes, 0) })
    + if self is :growth { 0 } else { max(-bytes, 0) }
}

// The line's figure has the sign that's aimed at, and it takes in no line's folder of `taken`.
pub spec fn Pick.fits(self, tree: Places, growth: [Int], aim: Aim, taken: [Pick]) -> Bool {
  aim.part_of(due(tree, @place, @extent, growth, growth.size)) > 0
    and every other in taken { not takes_in(tree, @place, @extent, other.place) }
}

// Each line has to add more than this fraction of the best line's worth, which keeps noise out.
const line_cost_divisor = 100

// The change in a folder and all that's below it.
data Subtree { net: Int, largest_subfolder: Int = 0, has_change_below: Bool = false }

// For each place, whether a line there would overlap one that's already taken.
data Clashes { for_any_line: List<Bool>, for_whole: List<Bool> }

data Plan { worth: Int = 0, picks: List<Pick> = [] }

// The best plan with no lines, the best with at most one, and so on.
type Plans = List<Plan>

spec fn all_fit(plans: [Plan], tree: Places, growth: [Int], aim: Aim, taken: [Pick]) -> Bool {
  every plan in plans {
    every pick in plan.picks { pick.fits(tree, growth, aim, taken) }
  }
}

// `growth` has the change in what's directly in each place, and none outside `root`. That place is
// treated as the top. No line will be at, inside or around one of `taken`.
pub fn choose(
  tree: Places,
  growth: [Int],
  max_lines: Size,
  root: Size = top,
  aim: Aim = :any_change,
  taken: [Pick] = [],
) -> List<Pick> {
  require growth.size == tree.all.size, root < growth.size
  claim every pick in result { pick.fits(tree, growth, aim, taken) }

  subtrees = add_up(tree, growth, aim)
  clashes = find_clashes(tree, taken)
  var best_worth = 0
  for place in root..subtrees.size {  // Those above the root have lower numbers.
    for extent in Extent.all {
      pick = Pick { place, extent }
      if clashes.has(pick) { continue }
      best_worth = max(best_worth, worth(pick, growth[place], subtrees[place], root, aim))
    }
  }

  line_cost = best_worth / line_cost_divisor

  // Children come after their parents, so going backward finishes each place before its parent.
  var plans_below = Map<Size, Plans>()
  for place in reverse root..subtrees.size {
    invariant every _, below in plans_below { all_fit(below, tree, growth, aim, taken) }

    proof blame.own_files_are_due(tree, place, growth, growth.size)
    own = Pick { place, extent: :own_files }
    whole = Pick { place, extent: :whole }
    var plans = plans_below.swap_remove(place) else [Plan {}]

    own_worth = worth(own, growth[place], subtrees[place], root, aim) - line_cost
    if own_worth > 0 and not clashes.has(own) {
      prove own.fits(tree, growth, aim, taken)
      plans = combine(plans, [Plan {}, Plan { worth: own_worth, picks: [own] }], max_lines)
    }

    whole_worth = worth(whole, growth[place], subtrees[place], root, aim) - line_cost
    prove all_fit(plans, tree, growth, aim, taken)
    if whole_worth > 0 and not clashes.has(whole) {
      offer(edit plans, Plan { worth: whole_worth, picks: [whole] }, max_lines)
    }

    if place == root { return plans[plans.size - 1].picks }
    if plans.size > 1 {
      edit siblings = plans_below.get_or_insert(tree.all[place].parent, [Plan {}])
      siblings = combine(siblings, plans, max_lines)
      prove all_fit(siblings, tree, growth, aim, taken)
    }
  }

  panic("the loop ends at the root")
}

// For each place, returns the line that covers just the change directly in it.
pub fn own_picks(tree: Places, growth: [Int], root: Size) -> List<Pick> {
  subtrees = add_up(tree, growth, :any_change)
  List.filled_by(subtrees.size, place => Pick {
    place,
    extent: if is_leaf(place, subtrees[place], root) { :whole } else { :own_files },
  })
}

fn add_up(tree: Places, growth: [Int], aim: Aim) -> List<Subtree> {
  require growth.size == tree.all.size
  claim result.size == growth.size
  claim every subtree in result { subtree.largest_subfolder >= 0 }
  claim every place, subtree in result {
    subtree.net == due(tree, place, :whole, growth, growth.size)
  }

  var subtrees = growth.map(own => Subtree { net: own })

  // Each place starts with just its own change.
  prove every at, own in growth { own == gathered(tree, growth, at, growth.size, growth.size) }

  for place in reverse 1..subtrees.size {
    invariant subtrees.size == growth.size and every at, so_far in subtrees {
      so_far.net == gathered(tree, growth, at, place, growth.size)
    }

    prove every at in 0..growth.size {
      gathered(tree, growth, at, place, growth.size)
        == gathered(tree, growth, at, place + 1, growth.size)
          + if at == tree.all[place].parent { subtrees[place].net } else { 0 }
    } by {
      gathers_one_more(tree, growth, at, place, growth.size)
    }

    subtree = subtrees[place]
    edit parent = subtrees[tree.all[place].parent]
    parent.net += subtree.net
    parent.largest_subfolder = max(parent.largest_subfolder, aim.amount(subtree.net))
    if growth[place] != 0 or subtree.has_change_below { parent.has_change_below = true }
  }

  prove every at, subtree in subtrees {
    subtree.net == due(tree, at, :whole, growth, growth.size)
  } by {
    gathers_all(tree, growth, at, growth.size)
  }

  subtrees
}

fn find_clashes(tree: Places, taken: [Pick]) -> Clashes {
  claim result.for_any_line.size == result.for_whole.size == tree.all.size
  claim every other in taken {
    other.place < tree.all.size
      and result.for_any_line[other.place]
      and every at, mark in result.for_whole {
        if tree.is_within(other.place, at) { mark }
      }
  }

  whole_folders = taken.filter(pick => pick.extent is :whole).map(pick => pick.place)
  var for_any_line = tree.mark_within(whole_folders)
  for pick in taken { for_any_line[pick.place] = true }
  Clashes { for_any_line, for_whole: tree.mark_above(taken.map(pick => pick.place)) }
}

fn Clashes.has(self, pick: Pick) -> Bool {
  @for_any_line[pick.place] or (pick.extent is :whole and @for_whole[pick.place])
}

// If nothing changed below a folder, its plain name says as much as "files directly in" does.
fn is_leaf(place: Size, subtree: Subtree, root: Size) -> Bool {
  place != root and not subtree.has_change_below
}

fn worth(pick: Pick, own: Int, subtree: Subtree, root: Size, aim: Aim) -> Int {
  match pick.extent {
    :own_files => if is_leaf(pick.place, subtree, root) { 0 } else { aim.amount(own) }
    :whole if is_leaf(pick.place, subtree, root) => aim.amount(subtree.net)
    :whole if pick.place == root => 0  // That would only repeat the total.
    :whole => aim.amount(subtree.net) - max(aim.amount(own), subtree.largest_subfolder) / 2
  }
}

// Shares the lines between two parts of the tree that don't overlap.
fn combine(a: [Plan], b: [Plan], max_lines: Size) -> Plans {
  claim every plan in result {
    every pick in plan.picks {
      (any side in a { side.picks.has(pick) }) or any side in b { side.picks.has(pick) }
    }
  }

  List.filled_by(min(a.size + b.size - 2, max_lines) + 1, lines => {
    fewest = max(lines - (b.size - 1), 0)
    var best = fewest
    for from_a in fewest..=min(lines, a.size - 1) {
      if a[from_a].worth + b[lines - from_a].worth > a[best].worth + b[lines - best].worth {
        best = from_a
      }
    }

    Plan {
      worth: a[best].worth + b[lines - best].worth,
      picks: a[best].picks + b[lines - best].picks,
    }
  })
}

// Puts a plan of one line in place of each plan that's no better.
fn offer(edit plans: Plans, single: Plan, max_lines: Size) {
  claim every plan in plans { plan == single or (old plans).has(plan) }

  if plans.size == 1 and max_lines > 0 { plans.push(single) }
  for lines in 1..plans.size {
    if single.worth >= plans[lines].worth { plans[lines] = single }
  }
}
