import random
import ./samples { tree }
import ./wording

fn summary(before: Str, after: Str) -> Text {
  found = compare(tree(before), tree(after), 5)
  expect found.remainder == 0
  lines = found.changes.map(change => "{wording.path(change.names)} {change.bytes}")
    + found.lost.map(spot => "lost {wording.path(spot.names)} {spot.bytes}")
    + found.revealed.map(spot => "revealed {wording.path(spot.names)} {spot.bytes}")
  lines.join(", ")
}

test "a folder that became unreadable is lost from view, with all that was below it" {
  obstacle = each(Obstacle.all).name
  expect summary("a/f 10, a/b/c/f 20, d/f 7", "a/ {obstacle}, d/") == "d/ -7, lost a/ -30"
  expect summary("a/f 10, f 1", "./ {obstacle}") == "lost ./ -11"
}

test "a folder that became readable isn't growth" {
  expect summary("a/ denied, d/", "a/f 10, a/b/c/f 20, d/f 7") == "d/ 7, revealed a/ 30"
}

test "an empty folder is listed when it becomes unreadable, and not when it stays so" {
  expect summary("a/b/", "a/ denied") == "lost a/ 0"
  expect summary("a/ denied", "a/ denied") == ""
}

test "a folder is followed if it's renamed and becomes unreadable" {
  expect summary("a/ #1, a/f 10", "x/b/ #1 denied") == "lost x/b/ -10"
  expect summary("a/ #1 denied", "x/b/ #1, x/b/f 10") == "revealed x/b/ 10"
}

test "a mount hides a folder whose parent was renamed" {
  expect summary("a/ #1, a/m/ #2 4, a/m/f 10", "b/ #1, b/m/ mount_point") == "lost b/m/ -14"
}

test "an unreadable folder that takes another's name may hold its files" {
  expect summary("a/ #1, a/f 10", "b/ #1, a/ #2 denied") == "lost a/ -10"
}

test "a deleted folder is freed, even if an unreadable one got its inode" {
  expect summary("a/ #1 @1, a/f 10", "b/ #1 @2 denied") == "a/ -10"
}

test "what's still seen elsewhere isn't lost" {
  expect summary("a/f #1 10, a/g 5", "a/ denied, b/f #1 10") == "lost a/ -5"
}

test "a file isn't freed while one of its links is out of view" {
  expect summary("a/f #1 10, b/f #1 10", "a/, b/ denied") == "lost b/ -10"
  expect summary("a/f #1 10, b/f #1 10", "a/ denied, b/") == "lost a/ -10"
}

test "a file isn't growth if any one of its links came into view" {
  expect summary("a/, b/ denied", "a/f #1 10, b/f #1 10") == "revealed b/ 10"
  expect summary("a/ denied, b/", "a/f #1 10, b/f #1 10") == "revealed a/ 10"
  expect summary("a/, b/, c/ denied", "a/f #1 10, b/f #1 10, c/f #1 10") == "revealed c/ 10"
}

fn presences(before: Str, after: Str) -> Text {
  changes = compare(tree(before), tree(after), 5).changes
  changes.map(change => "{wording.path(change.names)} {change.presence.name}").join(", ")
}

test "a renamed folder isn't new, and one that's made under its old name is" {
  expect presences("a/ #1", "b/ #1, b/f 10") == "b/ in_both"
  expect presences("a/ #1", "b/ #1, a/ #2, a/f 10") == "a/ new"
  expect presences("a/ #1, a/x/f 10", "b/ #1") == "b/x/ gone"
}

// What follows is a plain model. It knows which file is which, and takes random steps on a tree.

const folder_count = 7

// Folders and files are known by their positions. Folder 0 is the top.
data World {
  parents: List<Size> = [0, 0, 0, 1, 1, 2, 3],
  is_locked: List<Bool> = [false; folder_count],
  files: List<ModelFile> = [],
}

data ModelFile { inode: Int, folder: Size, bytes: Size, exists: Bool = true }

// Returns the folder and all that are above it, the top last.
fn World.chain(self, folder: Size) -> List<Size> {
  if folder == 0 { [0] } else { [folder] + @chain(@parents[folder]) }
}

fn World.is_seen(self, folder: Size) -> Bool { @chain(folder)[1..].all(at => not @is_locked[at]) }

fn World.shows_lock(self, folder: Size) -> Bool { @is_seen(folder) and @is_locked[folder] }

fn World.seen_file(self, id: Size) -> ModelFile? {
  file = try @files.get(id)
  if file.exists and @is_seen(file.folder) and not @is_locked[file.folder] { file } else { none }
}

fn World.path(self, folder: Size) -> Text {
  if folder == 0 { "./" } else { "{@path(@parents[folder])}{folder}/" }
}

fn World.step(edit self, edit rng: random.Rng) {
  (folder, other, bytes) =
    (rng.below(folder_count), 1 + rng.below(folder_count - 1), rng.below(900))
  kind = rng.below(10)
  if kind == 0 {
    @is_locked[other] = not @is_locked[other]
  } else if kind == 1 {
    if not @chain(folder).has(other) { @parents[other] = folder }
  } else if kind <= 5 or @files.is_empty() {
    var inode = 100  // Like ext4, this takes the lowest that's free.
    while @files.any(file => file.exists and file.inode == inode) { inode += 1 }
    @files.push(ModelFile { inode, folder, bytes })
  } else {
    edit file = @files[rng.below(@files.size)]
    match kind {
      6 => file.bytes = bytes
      7 => file.exists = false
      else => file.folder = folder
    }
  }
}

fn World.survey(self) -> Survey {
  var entries = List<Text>()
  for folder in 0..folder_count {
    if @is_seen(folder) {
      entries.push("{@path(folder)} #{folder} {if @is_locked[folder] { "denied" } else { "" }}")
    }
  }

  for id in 0..@files.size {
    if @seen_file(id) is some(file) {
      entries.push("{@path(file.folder)}f #{file.inode} @{id} {file.bytes}")
    }
  }

  tree(entries.join(","))
}

// A folder that can't be found any more is named as if it had stayed in its parent.
fn present_path(before: World, after: World, folder: Size) -> Text {
  if after.is_seen(folder) { return after.path(folder) }
  "{present_path(before, after, before.parents[folder])}{folder}/"
}

data Truth { growth: List<(Text, Int)> = [], lost: Int = 0, revealed: Int = 0, moved: Int = 0 }

fn truth_between(before: World, after: World) -> Truth {
  var truth = Truth {}
  for id in 0..after.files.size {
    match (before.seen_file(id), after.seen_file(id)) {
      (some(was), some(now)) => {
        truth.growth.push((after.path(now.folder), now.bytes - was.bytes))
        if before.path(was.folder) != after.path(now.folder) {
          truth.moved += min(was.bytes, now.bytes)
        }
      }
      (some(was), none) => if before.chain(was.folder).any(at => after.shows_lock(at)) {
        truth.lost -= was.bytes
      } else {
        truth.growth.push((present_path(before, after, was.folder), -was.bytes))
      }
      (none, some(now)) => if after.chain(now.folder).any(at => before.shows_lock(at)) {
        truth.revealed += now.bytes
      } else {
        truth.growth.push((after.path(now.folder), now.bytes))
      }
      (none, none) => {}
    }
  }

  truth
}

fn Change.covers(self, path: Str) -> Bool {
  own = "./" + @names.map(name => "{name}/").join("")
  if @extent is :whole { path.starts_with(own) } else { path == own }
}

type Seed = Int where 0 <= it < 1_000_000

test "every figure of a statement agrees with the model" (seed: Seed) {
  var rng = random.new(seed), before = World {}
  for _ in 0..rng.below(30) { before.step(edit rng) }
  var after = copy before
  for _ in 0..rng.below(30) { after.step(edit rng) }

  max_lines = 1 + rng.below(5)
  found = compare(before.survey(), after.survey(), max_lines)
  truth = truth_between(before, after)

  expect found.changes.size <= max_lines
  for change in found.changes {
    expect change.bytes
      == truth.growth.sum(((path, bytes)) => if change.covers(path) { bytes } else { 0 })
  }

  unlisted =
    truth.growth.filter(((path, _)) => not found.changes.any(change => change.covers(path)))
  expect found.remainder == unlisted.sum(((_, bytes)) => bytes)
  expect found.lost.sum(spot => spot.bytes) == truth.lost
  expect found.revealed.sum(spot => spot.bytes) == truth.revealed
  expect found.moves.sum(move => move.bytes) == truth.moved
}
