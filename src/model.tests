// Walks a world, and works out what changed between two walks by the rules in README.md and
// NOTES.md. It's slow and plain, and calls none of the code that compares surveys.
import random
import ./blind_spots { BlindSpot }
import ./labels { Change }
import ./large_files { Fate, FileChange }
import ./moves { Move }
import ./samples { Seed, heading }
import ./statement { Statement }
import ./survey { Folder, Item, Obstacle, Sightings, Survey }
import ./wording
import ./worlds { World, draw }

// What a walk sees, in the order that it sees it.
pub data View {
  world: World,
  folders: List<Size> = [],
  found_in: Map<Size, List<Size>> = Map(),  // for each node, its folders. A folder is in itself.
}

pub fn View.new(take world: World) -> View {
  var view = View { world }
  view.walk(0)
  view
}

fn View.walk(edit self, folder: Size) {
  @folders.push(folder)
  obstacle = @world.nodes[folder].obstacle
  if obstacle != :mount_point { @found_in[folder] = [folder] }
  if obstacle is none {
    for file in @world.inside(folder, :file) { @found_in.get_or_insert(file, []).push(folder) }
  }

  if obstacle is none or obstacle == :read_error {
    for inner in @world.inside(folder, :folder).sorted_by(id => copy @world.nodes[id].name) {
      @walk(inner)
    }
  }
}

pub fn View.survey(self) -> Survey {
  folders = @folders.map(id => {
    node = @world.nodes[id]
    Folder {
      parent: @position(node.parents.first() else 0),
      name: node.name,
      obstacle: node.obstacle,
    }
  })

  var sightings = Sightings {}
  for id, links in @found_in {
    node = @world.nodes[id]
    for folder in links {
      item = Item {
        inode: node.inode,
        kind: node.kind,
        born: if @world.shows_birth(id) { id } else { none },
        modified_stamp: u32(node.modified),
        bytes: node.bytes,
        folder: @position(folder),
      }

      if @file_name(id) is some(name) { sightings.names[item] = name }
      sightings.items.push(item)
    }
  }

  Survey.from_sightings(heading, folders, sightings) catch e { panic("a bad world: {e}") }
}

// A large file is named by its position in its first folder, so files often take each other's
// names.
pub fn View.file_name(self, id: Size) -> Text? {
  if @world.nodes[id].bytes < 1 << 20 { return none }
  "f{try @world.inside(@found_in[id][0], :file).find(id)}"
}

fn View.position(self, folder: Size) -> Size {
  @folders.find(folder) else panic("the walk passed through that folder")
}

const trees_per_seed = 8

pub fn with_drawn_trees(seed: Seed, check: fn(View, View, Size)) {
  var rng = random.new(seed)
  for _ in 0..trees_per_seed {
    (before, after) = draw(edit rng)
    check(View(before), View(after), 1 + rng.below(5))
  }
}

// Which node is which, and where.

pub fn is_within(inner: [Text], outer: [Text]) -> Bool { inner.first_items(outer.size) == outer }

// Returns the node that the other walk would take for this one.
pub fn View.twin(self, id: Size, other: View) -> Size? {
  if not @found_in.has(id) { return none }
  own = @world.nodes[id]
  heir = try other.found_in.keys().first_where(at => other.world.nodes[at].inode == own.inode)
  theirs = other.world.nodes[heir]
  is_known = if @world.shows_birth(id) and other.world.shows_birth(heir) {
    heir == id
  } else if own.obstacle is not none or theirs.obstacle is not none {
    own.kind == theirs.kind
  } else {
    heir == id and own.modified == theirs.modified
  }

  if is_known { heir } else { none }
}

// A folder that the other walk didn't find is named as if it had stayed in its parent.
pub fn View.path_in(self, folder: Size, other: View) -> List<Text> {
  if @twin(folder, other) is some(twin) { return other.world.path(twin) }
  node = @world.nodes[folder]
  if folder == 0 { [] } else { @path_in(node.parents[0], other) + [node.name] }
}

pub fn paths_in(before: View, after: View) -> List<List<Text>> {
  Set.of(
    after.folders.map(folder => after.world.path(folder))
      + before.folders.map(folder => before.world.path(folder))
      + before.folders.map(folder => before.path_in(folder, after))
  ).keys()
}

// What a walk couldn't see.

pub fn View.obstacle_at(self, path: [Text]) -> Obstacle? {
  @world.nodes[try @folders.first_where(folder => @world.path(folder) == path)].obstacle
}

// Returns the innermost folder around this one that the other walk couldn't see into, or else the
// outermost whose path an unreadable folder has there. None counts that's above one found in place.
pub fn View.hidden_by(self, folder: Size, other: View) -> Size? {
  from_top = @world.chain(folder)
  in_place = from_top.find_last_where(at => {
    @twin(at, other) is some(twin) and other.world.path(twin) == @world.path(at)
  })

  chain = from_top[(in_place else 0)..]
  chain.last_where(at => other.obstacle_at(@path_in(at, other)) is not none)
    else chain.first_where(at => other.obstacle_at(@world.path(at)) is not none)
}

// Returns where the other walk met the obstacle that hides a folder.
pub fn View.blocked_path(self, folder: Size, other: View) -> List<Text> {
  followed = @path_in(folder, other)
  if other.obstacle_at(followed) is none { @world.path(folder) } else { followed }
}

// What only one of the walks found.
pub data Surplus {
  in_view: List<(Size, Int)> = [],  // each node's first folder, and its bytes
  hidden: Map<Size, Int> = Map(),   // by the folder that hides them
}

pub fn View.surplus_over(self, other: View) -> Surplus {
  var surplus = Surplus {}
  for folder in @folders {
    if @hidden_by(folder, other) == folder and @world.nodes[folder].obstacle is none {
      surplus.hidden[folder] = 0
    }
  }

  for id, links in @found_in {
    bytes = @world.nodes[id].bytes
    if @twin(id, other) is not none or bytes == 0 { continue }
    if links.filter_map(folder => @hidden_by(folder, other)).first() is some(folder) {
      surplus.hidden.get_or_insert(folder, 0) += bytes
    } else {
      surplus.in_view.push((links[0], bytes))
    }
  }

  surplus
}

// Takes the whole tree's lines. `line_for` gives the path of the line for a folder that hides
// others. `is_inside` takes a hidden folder, and the path of its line.
pub fn expected_spots(
  spots: [BlindSpot],
  folder: [Text],
  seen: View,
  other: View,
  line_for: fn(Size) -> List<Text>,
  is_inside: fn(Size, [Text]) -> Bool,
) -> List<(List<Text>, Int)> {
  kept = spots.filter(spot => is_within(spot.names, folder) or is_within(folder, spot.names))
  kept.map(spot => {
    if is_within(spot.names, folder) { return (copy spot.names, spot.bytes) }
    bytes = seen.found_in.keys().sum(id => {
      link = seen.found_in[id].first_where(at => seen.hidden_by(at, other) is not none)
      counts = link is some(at)
        and seen.twin(id, other) is none
        and seen.hidden_by(at, other) is some(outer)
        and line_for(outer) == spot.names
        and is_inside(at, spot.names)
      if counts { seen.world.nodes[id].bytes } else { 0 }
    })

    (copy spot.names, bytes * spot.bytes.sign())
  })
}

pub fn View.is_unreadable(self, folder: Size) -> Bool {
  @world.nodes[folder].obstacle is some(obstacle) and obstacle is not :mount_point
}

// Whether the other walk was shut out of this very folder, or of one around it.
pub fn View.was_unread_by(self, folder: Size, other: View) -> Bool {
  if @twin(folder, other) is some(twin) { return other.is_unreadable(twin) }
  @hidden_by(folder, other) is some(outer)
    and outer != folder
    and other.obstacle_at(@blocked_path(outer, other)) != :mount_point
}

pub fn View.mount_paths(self) -> List<List<Text>> {
  @folders
    .filter(folder => @world.nodes[folder].obstacle == :mount_point)
    .map(folder => @world.path(folder))
}

// Takes the paths that are mount points in each walk. Returns a line for each one in the folder.
pub fn true_mounts(folder: [Text], earlier: [List<Text>], later: [List<Text>]) -> List<Text> {
  var lines = List<Text>()
  for path in Set.of(earlier + later) {
    when = if not later.has(path) { "before" } else if earlier.has(path) { "still" } else { "now" }
    if is_within(path, folder) {
      lines.push("{wording.path(path)} ({when}: another file system)")
    }
  }

  lines.sorted()
}

// Bounds on what's lost from view or comes into it, which don't depend on `hidden_by`.

// The other walk read that inode at the same path, so the folder isn't hiding anywhere else.
fn View.is_inode_read(self, folder: Size, other: View) -> Bool {
  other.folders.any(at => {
    other.world.nodes[at].inode == @world.nodes[folder].inode
      and other.world.nodes[at].obstacle is none
      and other.world.path(at) == @world.path(folder)
  })
}

// This goes by which folder is really which, and not by the rules for matching.
pub fn View.bytes_locked_away_from(self, other: View) -> Int {
  locked = other.found_in.keys().filter(id => other.world.nodes[id].obstacle is not none)
  var bytes = 0
  for id, links in @found_in {
    is_locked_in = links.any(folder => {
      reached = @world.chain(folder).last_where(at => locked.has(at) or @is_inode_read(at, other))
      reached is some(last) and locked.has(last)
    })

    if is_locked_in and @world.nodes[id].kind is :file and not other.found_in.has(id) {
      bytes += @world.nodes[id].bytes
    }
  }

  bytes
}

// Both walks surely read all of that very folder, at the same path.
fn View.is_read_in_place(self, folder: Size, other: View) -> Bool {
  [self, other].all(view => {
    view.found_in.has(folder)
      and view.world.nodes[folder].obstacle is none
      and view.world.shows_birth(folder)
      and view.world.path(folder) == @world.path(folder)
  })
}

pub fn View.bytes_that_could_hide_from(self, other: View) -> Int {
  var bytes = 0
  for id, links in @found_in {
    if not links.all(folder => @is_read_in_place(folder, other)) { bytes += @world.nodes[id].bytes }
  }

  bytes
}

// The bytes that are in both trees, but that only this walk found.
pub fn View.bytes_missed_by(self, other: View) -> Int {
  missed = @found_in.keys().filter(id => {
    not other.found_in.has(id) and other.world.nodes.get(id) is some(node) and node.parents != []
  })

  missed.sum(id => @world.nodes[id].bytes)
}

// Growth and shrinkage.

// Returns the change in what's directly at each path.
pub fn true_growth(before: View, after: View) -> Map<List<Text>, Int> {
  var growth = Map<List<Text>, Int>()
  for (folder, bytes) in before.surplus_over(after).in_view {
    growth.get_or_insert(before.path_in(folder, after), 0) -= bytes
  }

  for (folder, bytes) in after.surplus_over(before).in_view {
    growth.get_or_insert(after.world.path(folder), 0) += bytes
  }

  for id, links in after.found_in {
    twin = after.twin(id, before) else continue
    growth.get_or_insert(after.world.path(links[0]), 0) += after.world.nodes[id].bytes
      - before.world.nodes[twin].bytes
  }

  growth
}

// The same, for just the paths in or below `folder`.
pub fn true_growth_in(folder: [Text], before: View, after: View) -> Map<List<Text>, Int> {
  var growth = true_growth(before, after)
  growth.retain((path, _) => is_within(path, folder))
  growth
}

// A line is new or gone if one walk lacks its folder, and would have seen it if it had been there.
pub fn expect_presence(line: Change, before: View, after: View) {
  later = after.folders.filter(folder => after.world.path(folder) == line.names)
  followed = before.folders.filter(folder => before.path_in(folder, after) == line.names)
  earlier = followed + before.folders.filter(folder => before.world.path(folder) == line.names)
  expect (line.presence is :new)
    == (followed.is_empty() and later.all(folder => after.hidden_by(folder, before) is none))
  expect (line.presence is :gone)
    == (later.is_empty() and earlier.all(folder => before.hidden_by(folder, after) is none))
}

// Whether a line takes the blame for what's directly at a path.
pub fn line_covers(line: Change, path: [Text]) -> Bool {
  if line.extent is :whole { is_within(path, line.names) } else { path == line.names }
}

// Takes the change at each path, and returns the paths that grew and that no Grew line covers.
fn grown_outside(lines: [Change], growth: Map<List<Text>, Int>) -> List<List<Text>> {
  grew = lines.filter(line => line.bytes >= 0)
  growth.keys().filter(path => growth[path] > 0 and not grew.any(line => line_covers(line, path)))
}

// Checks a statement with growth first against the usual one, given the change at each path.
pub fn expect_growth_first(found: Statement, usual: Statement, growth: Map<List<Text>, Int>) {
  grown = growth.keys().filter(path => growth[path] > 0)
  outside = grown_outside(found.changes, growth)
  if 100 * outside.sum(path => growth[path]) > grown.sum(path => growth[path]) {
    expect found.changes.all(line => line.bytes > 0)
  }

  if grown.is_empty() or growth.values().all(bytes => bytes >= 0) { expect found == usual }
  expect usual == Statement {
    ..found,
    changes: usual.changes,
    remainder: usual.remainder,
    remainder_folders: usual.remainder_folders,
    missed_growth: none,
  }
}

// Takes the change in what's directly at each path that counts. Returns the note that's due, if
// any.
pub fn true_growth_note(lines: [Change], growth: Map<List<Text>, Int>) -> List<Text> {
  outside = grown_outside(lines, growth)
  bytes = outside.sum(path => growth[path])
  changes = growth.values()
  if changes.all(own => own >= 0) or 100 * bytes <= changes.sum(own => max(own, 0)) { return [] }

  folders = outside.flat_map(path => List.filled_by(path.size + 1, depth => copy path[..depth]))
  holders = folders.filter(folder => {
    2 * outside.filter(path => is_within(path, folder)).sum(path => growth[path]) > bytes
  })

  deepest = holders.max_by(folder => folder.size) else panic("the top holds it all")
  (size, path) = (wording.size(bytes), wording.path(deepest))
  ["Note: {size} of growth is outside the Grew lines, most of it in {path}."]
}

// Moves.

// Returns a move for each node that has no link left where it had one.
pub fn true_moves(before: View, after: View) -> List<Move> {
  var moved = List<Move>()
  for id, links in before.found_in {
    twin = before.twin(id, after) else continue
    from = links.map(folder => before.world.path(folder))
    to = after.found_in[twin].map(folder => after.world.path(folder))
    if from.any(path => to.has(path)) { continue }

    (was, now) = (before.world.nodes[id], after.world.nodes[twin])
    files = if was.kind is :file { 1 } else { 0 }
    ends = match links.first_where(folder => to.has(before.path_in(folder, after))) {
      some(carrier) => (before.world.path(carrier), before.path_in(carrier, after))
      none => (from[0], to[0])
    }

    moved.push(Move { from: ends.0, to: ends.1, bytes: min(was.bytes, now.bytes), files })
  }

  moved
}

fn innermost_holding(paths: [List<Text>]) -> List<Text> {
  var outer = copy paths[0]
  while not paths.all(path => is_within(path, outer)) { _ = outer.pop() }
  outer
}

pub fn joined(moved: [Move]) -> Move {
  Move {
    from: innermost_holding(moved.map(move => copy move.from)),
    to: innermost_holding(moved.map(move => copy move.to)),
    bytes: moved.sum(move => move.bytes),
    files: moved.sum(move => move.files),
  }
}

// Large files.

pub fn true_files(before: View, after: View) -> List<FileChange> {
  var files = List<FileChange>()
  gone_ids = before.found_in.keys().filter(id => before.is_surplus_in_view(id, after))
  for id in gone_ids.sorted_by(id => {
    folder = before.found_in[id][0]
    (before.world.path(folder) != before.path_in(folder, after), before.world.nodes[id].inode)
  }) {
    name = before.file_name(id) else continue
    folder = before.path_in(before.found_in[id][0], after)
    files.push(FileChange { folder, name, fate: :gone, bytes: -before.world.nodes[id].bytes })
  }

  for id, links in after.found_in {
    (folder, bytes) = (after.world.path(links[0]), after.world.nodes[id].bytes)
    if after.twin(id, before) is some(twin) {
      name = after.file_name(id) else before.file_name(twin) else continue
      fate: Fate = if bytes < 1 << 20 { :earlier_name } else { :resized }
      files.push(FileChange { folder, name, fate, bytes: bytes - before.world.nodes[twin].bytes })
    } else if after.is_surplus_in_view(id, before) and after.file_name(id) is some(name) {
      at = files.find_where(
        file => file.fate is :gone and file.folder == folder and file.name == name
      )
      if at is some(earlier) {
        files[earlier].fate = :replaced
        files[earlier].bytes += bytes
      } else {
        files.push(FileChange { folder, name, fate: :new, bytes })
      }
    }
  }

  files
}

fn View.is_surplus_in_view(self, id: Size, other: View) -> Bool {
  @twin(id, other) is none and @found_in[id].all(folder => @hidden_by(folder, other) is none)
}
