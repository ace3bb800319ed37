// A tree on disk for tests, which takes random steps and knows which file is which.
// model.tests says what a statement of two such trees should be.
import random { Rng }
import ./survey { Kind, Obstacle }

// A file or a folder. Its id is its position in the world, and serves as its birth time.
pub data Node {
  kind: Kind,
  inode: Int,
  parents: List<Size>,  // the folder of each of its links
  name: Text = "",
  bytes: Size = 0,
  modified: Size = 0,
  shows_birth: Bool = true,
  // A read error hides just a folder's own files, and a mount hides even the folder's blocks.
  obstacle: Obstacle? = none,
}

// Node 0 is the top.
pub data World {
  nodes: List<Node> = [Node { kind: :folder, inode: 0, parents: [] }],
  clock: Size = 0,
  keeps_births: Bool = true,
}

// With so few, folders often take each other's names.
const folder_names: List<Text> = ["a", "b", "c"]

table Step     | weight: Size {
  make_folder  | 5
  move_folder  | 3
  remove_tree  | 1
  make_again   | 1
  take_over    | 2
  set_obstacle | 2
  make_file    | 8
  move_file    | 3
  link         | 3
  unlink       | 2
  write        | 2
  flip_birth   | 1
}

// Returns a tree, and the same tree some steps later.
pub fn draw(edit rng: Rng) -> (World, World) {
  steps = Step.all.flat_map(step => List.filled(step.weight, step))
  var before = World { keeps_births: rng.below(4) > 0 }
  for _ in 0..rng.below(8) { before.step(:make_folder, edit rng) }
  for _ in 0..rng.below(40) { before.step(steps[rng.below(steps.size)], edit rng) }

  var after = copy before
  for _ in 0..rng.below(30) { after.step(steps[rng.below(steps.size)], edit rng) }
  (before, after)
}

// Returns a tree with many links, and the same tree after some folders have moved.
pub fn draw_folder_moves(edit rng: Rng) -> (World, World) {
  var before = World {}
  for step in [Step.make_folder, Step.make_file, Step.link] {
    for _ in 0..8 { before.step(step, edit rng) }
  }

  var after = copy before
  for _ in 0..8 { after.step(:move_folder, edit rng) }
  (before, after)
}

fn World.step(edit self, step: Step, edit rng: Rng) {
  @clock += 1
  folders = @existing(:folder)
  (folder, target) = (folders[rng.below(folders.size)], folders[rng.below(folders.size)])
  files = @existing(:file)
  file = files.get(rng.below(max(files.size, 1)))
  (name, bytes) = (folder_names[rng.below(folder_names.size)], draw_size(edit rng))
  is_name_free = not @inside(target, :folder).any(id => @nodes[id].name == name)

  match (step, file) {
    (:make_folder, _) if is_name_free => @make(:folder, target, name, bytes)
    (:move_folder, _) if is_name_free and not @chain(target).has(folder) => {
      @nodes[folder].parents = [target]
      @nodes[folder].name = name
    }
    (:remove_tree, _) if folder != 0 => @remove_tree(folder)
    (:make_again, _) if folder != 0 => {
      was = copy @nodes[folder]
      @remove_tree(folder)
      @make(:folder, was.parents[0], was.name, bytes)
    }
    (:take_over, _) if not @chain(folder).has(target) and not @chain(target).has(folder) => {
      was = copy @nodes[target]
      @remove_tree(target)
      @nodes[folder].parents = was.parents
      @nodes[folder].name = was.name
    }
    (:set_obstacle, _) if @nodes[folder].obstacle is not none => @nodes[folder].obstacle = none
    (:set_obstacle, _) if folder == 0 => if rng.below(4) == 0 { @nodes[0].obstacle = :read_error }
    (:set_obstacle, _) => @nodes[folder].obstacle = Obstacle.all[rng.below(Obstacle.all.size)]
    (:make_file, _) => @make(:file, target, "", bytes)
    (:move_file, some(id)) => @nodes[id].parents[0] = target
    (:link, some(id)) => @nodes[id].parents.push(target)
    (:unlink, some(id)) => _ = @nodes[id].parents.remove(0)
    (:write | :flip_birth, _) => {
      edit node = @nodes[if rng.below(3) == 0 { folder } else { file else folder }]
      if step is :write {
        node.bytes = bytes
        node.modified = @clock
      } else {
        node.shows_birth = not node.shows_birth
      }
    }
    else => {}
  }
}

// Sizes often tie, so that they can't tell a new file from the one whose inode it got.
fn draw_size(edit rng: Rng) -> Size {
  match rng.below(8) {
    0 => 0
    1..=3 => 512
    else => rng.below(900)
  }
}

fn World.make(edit self, kind: Kind, parent: Size, name: Str, bytes: Size) {
  var inode = 1  // Like ext4, this takes the lowest that's free.
  while @nodes.any(node => node.inode == inode and not node.parents.is_empty()) { inode += 1 }
  @nodes.push(Node { kind, inode, parents: [parent], name, bytes, modified: @clock })
}

fn World.remove_tree(edit self, folder: Size) {
  for inner in @inside(folder, :folder) { @remove_tree(inner) }
  for edit node in @nodes { node.parents.retain(parent => parent != folder) }
  @nodes[folder].parents.clear()
}

fn World.existing(self, kind: Kind) -> List<Size> {
  var ids = List<Size>()
  for id, node in @nodes {
    if node.kind == kind and (id == 0 or not node.parents.is_empty()) { ids.push(id) }
  }

  ids
}

pub fn World.inside(self, folder: Size, kind: Kind) -> List<Size> {
  @existing(kind).filter(id => @nodes[id].parents.has(folder))
}

// Returns the folders from the top down to this one.
pub fn World.chain(self, folder: Size) -> List<Size> {
  if folder == 0 { [0] } else { @chain(@nodes[folder].parents[0]) + [folder] }
}

pub fn World.path(self, folder: Size) -> List<Text> {
  @chain(folder)[1..].map(id => copy @nodes[id].name)
}

// Scales the sizes up, so that most files are large and some aren't.
pub fn World.enlarged(self) -> World {
  World { ..self, nodes: @nodes.map(node => Node { ..node, bytes: node.bytes * 4096 }) }
}

pub fn World.shows_birth(self, id: Size) -> Bool { @keeps_births and @nodes[id].shows_birth }
