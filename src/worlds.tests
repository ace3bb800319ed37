// A plain model of a tree on disk, which takes random steps and knows which file is which.
import random { Rng }
import ./labels { Change }
import ./moves { Move }
import ./samples { Seed, heading }
import ./statement { Statement }
import ./survey { Folder, Item, Kind, Obstacle, Sightings, Survey }

// A file or a folder. Its id is its position in the world, and serves as its birth time.
pub data Node {
  kind: Kind,
  inode: Int,
  parents: List<Size>,  // the folder of each of its links
  name: Text = "",
  bytes: Size = 0,
  modified: Size = 0,
  shows_birth: Bool = true,
  // A read error hides just a folder's own files, and a mount hides even the folder's blocks.
  obstacle: Obstacle? = none,
}

// Node 0 is the top.
pub data World {
  nodes: List<Node> = [Node { kind: :folder, inode: 0, parents: [] }],
  clock: Size = 0,
  keeps_births: Bool = true,
}

// With so few, folders often take each other's names.
const folder_names: List<Text> = ["a", "b", "c"]

table Step     | weight: Size {
  make_folder  | 5
  move_folder  | 3
  remove_tree  | 1
  make_again   | 1
  take_over    | 2
  set_obstacle | 2
  make_file    | 8
  move_file    | 3
  link         | 3
  unlink       | 2
  write        | 2
  flip_birth   | 1
}

// Returns a tree, and the same tree some steps later.
pub fn draw(edit rng: Rng) -> (World, World) {
  steps = Step.all.flat_map(step => List.filled(step.weight, step))
  var before = World { keeps_births: rng.below(4) > 0 }
  for _ in 0..rng.below(8) { before.step(:make_folder, edit rng) }
  for _ in 0..rng.below(40) { before.step(steps[rng.below(steps.size)], edit rng) }

  var after = copy before
  for _ in 0..rng.below(30) { after.step(steps[rng.below(steps.size)], edit rng) }
  (before, after)
}

// Returns a tree with many links, and the same tree after some folders have moved.
pub fn draw_folder_moves(edit rng: Rng) -> (World, World) {
  var before = World {}
  for step in [Step.make_folder, Step.make_file, Step.link] {
    for _ in 0..8 { before.step(step, edit rng) }
  }

  var after = copy before
  for _ in 0..8 { after.step(:move_folder, edit rng) }
  (before, after)
}

fn World.step(edit self, step: Step, edit rng: Rng) {
  @clock += 1
  folders = @existing(:folder)
  (folder, target) = (folders[rng.below(folders.size)], folders[rng.below(folders.size)])
  files = @existing(:file)
  file = files.get(rng.below(max(files.size, 1)))
  (name, bytes) = (folder_names[rng.below(folder_names.size)], draw_size(edit rng))
  is_name_free = not @inside(target, :folder).any(id => @nodes[id].name == name)

  match (step, file) {
    (:make_folder, _) if is_name_free => @make(:folder, target, name, bytes)
    (:move_folder, _) if is_name_free and not @chain(target).has(folder) => {
      @nodes[folder].parents = [target]
      @nodes[folder].name = name
    }
    (:remove_tree, _) if folder != 0 => @remove_tree(folder)
    (:make_again, _) if folder != 0 => {
      was = copy @nodes[folder]
      @remove_tree(folder)
      @make(:folder, was.parents[0], was.name, bytes)
    }
    (:take_over, _) if not @chain(folder).has(target) and not @chain(target).has(folder) => {
      was = copy @nodes[target]
      @remove_tree(target)
      @nodes[folder].parents = was.parents
      @nodes[folder].name = was.name
    }
    (:set_obstacle, _) if @nodes[folder].obstacle is not none => @nodes[folder].obstacle = none
    (:set_obstacle, _) if folder == 0 => if rng.below(4) == 0 { @nodes[0].obstacle = :read_error }
    (:set_obstacle, _) => @nodes[folder].obstacle = Obstacle.all[rng.below(Obstacle.all.size)]
    (:make_file, _) => @make(:file, target, "", bytes)
    (:move_file, some(id)) => @nodes[id].parents[0] = target
    (:link, some(id)) => @nodes[id].parents.push(target)
    (:unlink, some(id)) => _ = @nodes[id].parents.remove(0)
    (:write | :flip_birth, _) => {
      edit node = @nodes[if rng.below(3) == 0 { folder } else { file else folder }]
      if step is :write {
        node.bytes = bytes
        node.modified = @clock
      } else {
        node.shows_birth = not node.shows_birth
      }
    }
    else => {}
  }
}

// Sizes often tie, so that they can't tell a new file from the one whose inode it got.
fn draw_size(edit rng: Rng) -> Size {
  match rng.below(8) {
    0 => 0
    1..=3 => 512
    else => rng.below(900)
  }
}

fn World.make(edit self, kind: Kind, parent: Size, name: Str, bytes: Size) {
  var inode = 1  // Like ext4, this takes the lowest that's free.
  while @nodes.any(node => node.inode == inode and not node.parents.is_empty()) { inode += 1 }
  @nodes.push(Node { kind, inode, parents: [parent], name, bytes, modified: @clock })
}

fn World.remove_tree(edit self, folder: Size) {
  for inner in @inside(folder, :folder) { @remove_tree(inner) }
  for edit node in @nodes { node.parents.retain(parent => parent != folder) }
  @nodes[folder].parents.clear()
}

fn World.existing(self, kind: Kind) -> List<Size> {
  var ids = List<Size>()
  for id, node in @nodes {
    if node.kind == kind and (id == 0 or not node.parents.is_empty()) { ids.push(id) }
  }

  ids
}

fn World.inside(self, folder: Size, kind: Kind) -> List<Size> {
  @existing(kind).filter(id => @nodes[id].parents.has(folder))
}

// Returns the folders from the top down to this one.
pub fn World.chain(self, folder: Size) -> List<Size> {
  if folder == 0 { [0] } else { @chain(@nodes[folder].parents[0]) + [folder] }
}

pub fn World.path(self, folder: Size) -> List<Text> {
  @chain(folder)[1..].map(id => copy @nodes[id].name)
}

// Scales the sizes up, so that most files are large and some aren't.
pub fn World.enlarged(self) -> World {
  World { ..self, nodes: @nodes.map(node => Node { ..node, bytes: node.bytes * 4096 }) }
}

pub fn World.shows_birth(self, id: Size) -> Bool { @keeps_births and @nodes[id].shows_birth }

// What a walk sees, in the order that it sees it.
pub data View {
  world: World,
  folders: List<Size> = [],
  found_in: Map<Size, List<Size>> = Map(),  // for each node, its folders. A folder is in itself.
}

pub fn View.new(take world: World) -> View {
  var view = View { world }
  view.walk(0)
  view
}

fn View.walk(edit self, folder: Size) {
  @folders.push(folder)
  obstacle = @world.nodes[folder].obstacle
  if obstacle != :mount_point { @found_in[folder] = [folder] }
  if obstacle is none {
    for file in @world.inside(folder, :file) { @found_in.get_or_insert(file, []).push(folder) }
  }

  if obstacle is none or obstacle == :read_error {
    for inner in @world.inside(folder, :folder).sorted_by(id => copy @world.nodes[id].name) {
      @walk(inner)
    }
  }
}

pub fn View.survey(self) -> Survey {
  folders = @folders.map(id => {
    node = @world.nodes[id]
    Folder {
      parent: @position(node.parents.first() else 0),
      name: node.name,
      obstacle: node.obstacle,
    }
  })

  var sightings = Sightings {}
  for id, links in @found_in {
    node = @world.nodes[id]
    for folder in links {
      item = Item {
        inode: node.inode,
        kind: node.kind,
        born: if @world.shows_birth(id) { id } else { none },
        modified_stamp: u32(node.modified),
        bytes: node.bytes,
        folder: @position(folder),
      }

      if @file_name(id) is some(name) { sightings.names[item] = name }
      sightings.items.push(item)
    }
  }

  Survey.from_sightings(heading, folders, sightings) catch e { panic("a bad world: {e}") }
}

// A large file is named by its position in its first folder, so files often take each other's
// names.
pub fn View.file_name(self, id: Size) -> Text? {
  if @world.nodes[id].bytes < 1 << 20 { return none }
  "f{try @world.inside(@found_in[id][0], :file).find(id)}"
}

fn View.position(self, folder: Size) -> Size {
  @folders.find(folder) else panic("the walk passed through that folder")
}

// What follows works out what changed between two walks, by the rules in NOTES.md.

// Returns the node that the other walk would take for this one.
pub fn View.twin(self, id: Size, other: View) -> Size? {
  if not @found_in.has(id) { return none }
  own = @world.nodes[id]
  heir = try other.found_in.keys().first_where(at => other.world.nodes[at].inode == own.inode)
  theirs = other.world.nodes[heir]
  is_known = if @world.shows_birth(id) and other.world.shows_birth(heir) {
    heir == id
  } else if own.obstacle is not none or theirs.obstacle is not none {
    own.kind == theirs.kind
  } else {
    heir == id and own.modified == theirs.modified
  }

  if is_known { heir } else { none }
}

// A folder that the other walk didn't find is named as if it had stayed in its parent.
pub fn View.path_in(self, folder: Size, other: View) -> List<Text> {
  if @twin(folder, other) is some(twin) { return other.world.path(twin) }
  node = @world.nodes[folder]
  if folder == 0 { [] } else { @path_in(node.parents[0], other) + [node.name] }
}

pub fn View.obstacle_at(self, path: [Text]) -> Obstacle? {
  @world.nodes[try @folders.first_where(folder => @world.path(folder) == path)].obstacle
}

// Returns the innermost folder around this one that the other walk couldn't see into, or else the
// outermost whose path an unreadable folder has there. None counts that's above one found in place.
pub fn View.hidden_by(self, folder: Size, other: View) -> Size? {
  from_top = @world.chain(folder)
  in_place = from_top.find_last_where(at => {
    @twin(at, other) is some(twin) and other.world.path(twin) == @world.path(at)
  })

  chain = from_top[(in_place else 0)..]
  chain.last_where(at => other.obstacle_at(@path_in(at, other)) is not none)
    else chain.first_where(at => other.obstacle_at(@world.path(at)) is not none)
}

// What only one of the walks found.
pub data Surplus {
  in_view: List<(Size, Int)> = [],  // each node's first folder, and its bytes
  hidden: Map<Size, Int> = Map(),   // by the folder that hides them
}

pub fn View.surplus_over(self, other: View) -> Surplus {
  var surplus = Surplus {}
  for folder in @folders {
    if @hidden_by(folder, other) == folder and @world.nodes[folder].obstacle is none {
      surplus.hidden[folder] = 0
    }
  }

  for id, links in @found_in {
    bytes = @world.nodes[id].bytes
    if @twin(id, other) is not none or bytes == 0 { continue }
    if links.filter_map(folder => @hidden_by(folder, other)).first() is some(folder) {
      surplus.hidden.get_or_insert(folder, 0) += bytes
    } else {
      surplus.in_view.push((links[0], bytes))
    }
  }

  surplus
}

// Returns the change in what's directly at each path.
pub fn true_growth(before: View, after: View) -> Map<List<Text>, Int> {
  var growth = Map<List<Text>, Int>()
  for (folder, bytes) in before.surplus_over(after).in_view {
    growth.get_or_insert(before.path_in(folder, after), 0) -= bytes
  }

  for (folder, bytes) in after.surplus_over(before).in_view {
    growth.get_or_insert(after.world.path(folder), 0) += bytes
  }

  for id, links in after.found_in {
    twin = after.twin(id, before) else continue
    growth.get_or_insert(after.world.path(links[0]), 0) += after.world.nodes[id].bytes
      - before.world.nodes[twin].bytes
  }

  growth
}

// A line is new or gone if one walk lacks its folder, and would have seen it if it had been there.
pub fn expect_presence(line: Change, before: View, after: View) {
  later = after.folders.filter(folder => after.world.path(folder) == line.names)
  followed = before.folders.filter(folder => before.path_in(folder, after) == line.names)
  earlier = followed + before.folders.filter(folder => before.world.path(folder) == line.names)
  expect (line.presence is :new)
    == (followed.is_empty() and later.all(folder => after.hidden_by(folder, before) is none))
  expect (line.presence is :gone)
    == (later.is_empty() and earlier.all(folder => before.hidden_by(folder, after) is none))
}

// Whether a line takes the blame for what's directly at a path.
pub fn line_covers(line: Change, path: [Text]) -> Bool {
  if line.extent is :whole { is_within(path, line.names) } else { path == line.names }
}

// Takes the change at each path, and returns the paths that grew and that no Grew line covers.
pub fn grown_outside(lines: [Change], growth: Map<List<Text>, Int>) -> List<List<Text>> {
  grew = lines.filter(line => line.bytes >= 0)
  growth.keys().filter(path => growth[path] > 0 and not grew.any(line => line_covers(line, path)))
}

// Checks a statement with growth first against the usual one, given the change at each path.
pub fn expect_growth_first(found: Statement, usual: Statement, growth: Map<List<Text>, Int>) {
  grown = growth.keys().filter(path => growth[path] > 0)
  outside = grown_outside(found.changes, growth)
  if 100 * outside.sum(path => growth[path]) > grown.sum(path => growth[path]) {
    expect found.changes.all(line => line.bytes > 0)
  }

  if grown.is_empty() or growth.values().all(bytes => bytes >= 0) { expect found == usual }
  expect usual == Statement {
    ..found,
    changes: usual.changes,
    remainder: usual.remainder,
    remainder_folders: usual.remainder_folders,
    missed_growth: none,
  }
}

pub fn is_within(inner: [Text], outer: [Text]) -> Bool { inner.first_items(outer.size) == outer }

const trees_per_seed = 8

pub fn with_drawn_trees(seed: Seed, check: fn(View, View, Size)) {
  var rng = random.new(seed)
  for _ in 0..trees_per_seed {
    (before, after) = draw(edit rng)
    check(View(before), View(after), 1 + rng.below(5))
  }
}

// Returns where the other walk met the obstacle that hides a folder.
pub fn View.blocked_path(self, folder: Size, other: View) -> List<Text> {
  followed = @path_in(folder, other)
  if other.obstacle_at(followed) is none { @world.path(folder) } else { followed }
}

pub fn View.is_unreadable(self, folder: Size) -> Bool {
  @world.nodes[folder].obstacle is some(obstacle) and obstacle is not :mount_point
}

// Returns a move for each node that has no link left where it had one.
pub fn true_moves(before: View, after: View) -> List<Move> {
  var moved = List<Move>()
  for id, links in before.found_in {
    twin = before.twin(id, after) else continue
    from = links.map(folder => before.world.path(folder))
    to = after.found_in[twin].map(folder => after.world.path(folder))
    if from.any(path => to.has(path)) { continue }

    (was, now) = (before.world.nodes[id], after.world.nodes[twin])
    files = if was.kind is :file { 1 } else { 0 }
    ends = match links.first_where(folder => to.has(before.path_in(folder, after))) {
      some(carrier) => (before.world.path(carrier), before.path_in(carrier, after))
      none => (from[0], to[0])
    }

    moved.push(Move { from: ends.0, to: ends.1, bytes: min(was.bytes, now.bytes), files })
  }

  moved
}
