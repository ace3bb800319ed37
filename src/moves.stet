// Sums up the items that changed folders as a few moves from one folder to another.
part proofs/moves

import ./alignment { Alignment }
import ./pairing { Pair }
import ./places { Places, top }
import ./rules
import ./survey { Item, Survey }

// Everything in it was in or below `from`, and is now in or below `to`.
pub data Move { from: List<Text>, to: List<Text>, bytes: Int, files: Int }

data Route { from: Size, to: Size }
data Flow { route: Route, bytes: Int = 0, files: Int = 0 }

spec fn has_stayed(was: Item, now: Item, aligned: Alignment) -> Bool {
  any from in rules.links(was) {
    any to in rules.links(now) {
      aligned.before.place.get(from) == aligned.after.place.get(to)
    }
  }
}

pub spec fn moved_bytes(pair: Pair, aligned: Alignment) -> Int {
  :both(was, now) = pair else return 0
  if has_stayed(was, now, aligned) { 0 } else { min(was.bytes, now.bytes) }
}

// Returns the largest move first. If there would be more than `max_lines`, it merges small ones.
pub fn find(pairs: [Pair], aligned: Alignment, max_lines: Size) -> List<Move> {
  claim result.sum(move => move.bytes) == pairs.sum(pair => moved_bytes(pair, aligned))

  tree = aligned.places
  var flows = merge(tree, flows_between_folders(pairs, aligned), flow => carrier(tree, flow.route))
  if flows.size > max_lines {
    fair_share = flows.sum(flow => flow.bytes) / (max_lines + 1)
    small = flows.filter(flow => flow.bytes <= fair_share)
    flows = flows.filter(flow => flow.bytes > fair_share)
      + merge(tree, small, flow => fork(tree, flow.route))
  }

  prove flows.sum(flow => flow.bytes) == pairs.sum(pair => moved_bytes(pair, aligned))
  flows.sort_by_int(flow => -flow.bytes)
  flows.map(flow => Move {
    from: tree.names_to(flow.route.from),
    to: tree.names_to(flow.route.to),
    bytes: flow.bytes,
    files: flow.files,
  })
}

// Returns the pairs that moved into, out of or within a folder. What left it counts even if the
// folder had another name then.
pub fn to_or_from(folder: Size, pairs: [Pair], aligned: Alignment) -> List<Pair> {
  var earlier_places: List<Size> = [folder]
  for at, place in aligned.before.counterpart {
    if place == folder { earlier_places.push(aligned.before.place[at]) }
  }

  was_inside = aligned.places.mark_within(earlier_places)
  is_inside = aligned.places.mark_within([folder])
  pairs.filter(pair => {
    pair is :both(was, now)
      and route_of(was, now, aligned) is some(route)
      and (was_inside[route.from] or is_inside[route.to])
  })
}

// Counts the items that would be moves, if there were birth times to show that they're the same.
// An empty one makes no difference.
pub fn count_doubtful(pairs: [Pair], aligned: Alignment) -> Int {
  var count = 0
  for at in 1..pairs.size {
    // Two items that share an inode, and weren't taken for each other, are paired in this order.
    (:only_after(now), :only_before(was)) = (pairs[at - 1], pairs[at]) else continue
    if was.key() != now.key() or was.kind != now.kind { continue }
    if was.born is not none and now.born is not none { continue }
    if min(was.bytes, now.bytes) > 0 and route_of(was, now, aligned) is not none { count += 1 }
  }

  count
}

fn flows_between_folders(pairs: [Pair], aligned: Alignment) -> List<Flow> {
  claim result.sum(flow => flow.bytes) == pairs.sum(pair => moved_bytes(pair, aligned))

  var flows = Map<Route, Flow>()
  for at, pair in pairs {
    invariant flows.values().sum(each => each.bytes)
      == pairs[..at].sum(done => moved_bytes(done, aligned))

    :both(was, now) = pair else continue
    route = route_of(was, now, aligned) else continue
    edit flow = flows.get_or_insert(route, Flow { route })
    flow.bytes += min(was.bytes, now.bytes)  // The difference is growth or shrinkage.
    if now.kind is :file { flow.files += 1 }
  }

  flows.values()
}

// An item hasn't moved while any of its links is in a folder where it had one before.
fn route_of(was: Item, now: Item, aligned: Alignment) -> Route? {
  claim (result is none) == has_stayed(was, now, aligned)

  route = Route { from: aligned.before.place[was.folder], to: aligned.after.place[now.folder] }
  if route.from == route.to { return none }

  later = Set.of(now.folders().map(folder => aligned.after.place[folder]))
  if was.folders().any(folder => later.has(aligned.before.place[folder])) { return none }

  // The first link that each walk found needn't be the same one, so prefer one that went along with
  // its folder.
  for folder in was.folders() {
    to = aligned.before.counterpart[folder]
    if later.has(to) { return Route { from: aligned.before.place[folder], to } }
  }

  route
}

// Drops the names that both ends finish with, so all that moved along with a folder has one route.
fn carrier(tree: Places, route: Route) -> Route {
  var from = route.from, to = route.to
  while from != top and to != top and tree.all[from].name == tree.all[to].name {
    (from, to) = (tree.all[from].parent, tree.all[to].parent)
  }

  Route { from, to }
}

// Returns the two branches where the ends part, so files gathered from many folders have one route.
fn fork(tree: Places, route: Route) -> Route {
  ancestor = tree.common_ancestor(route.from, route.to)
  Route {
    from: tree.branch_toward(ancestor, route.from),
    to: tree.branch_toward(ancestor, route.to),
  }
}

// Joins the flows that have the same key. Each end is the innermost folder that holds all of
// theirs.
fn merge(tree: Places, flows: [Flow], key: fn(Flow) -> Route) -> List<Flow> {
  claim result.sum(flow => flow.bytes) == flows.sum(flow => flow.bytes)

  var merged = Map<Route, Flow>()
  for at, flow in flows {
    invariant merged.values().sum(each => each.bytes) == flows[..at].sum(done => done.bytes)

    edit joined = merged.get_or_insert(key(flow), Flow { route: flow.route })
    joined.route.from = tree.common_ancestor(joined.route.from, flow.route.from)
    joined.route.to = tree.common_ancestor(joined.route.to, flow.route.to)
    joined.bytes += flow.bytes
    joined.files += flow.files
  }

  merged.values()
}
