// What a tree held at one time: its folders, and each thing in them that takes space.

// No disk is this large, so a greater total means that the sizes are false. Below it, sums and
// differences of sizes fit in an Int.
pub const max_total_bytes = 1 << 60

pub type ByteCount = Int where 0 <= it <= max_total_bytes

// Why a survey doesn't have all that's in a folder.
pub table Obstacle | description: Str {
  denied           | "permission denied"
  mount_point      | "another file system"
  changed          | "it changed during the survey"
  read_error       | "read error"
}

// Folders refer to each other by their positions in the survey. The top is first, and is its own
// parent.
pub data Folder { parent: Size, name: Text, obstacle: Obstacle? = none }

// Anything that isn't a folder counts as a file.
pub type Kind = file | folder

// One inode, however many names it has. A folder's own blocks are an item in that folder.
pub data Item {
  device: Int = 0,  // 0 for the top's device, whose real number may change at a reboot
  inode: Int,
  kind: Kind = :file,
  born: Int? = none,        // in nanoseconds since 1970, if the system told us
  modified_stamp: u32 = 0,  // a fingerprint of the modification time
  bytes: ByteCount,
  folder: Size,
  other_folders: List<Size> = [],  // where its other hard links are
}

// Items are kept in the order of their keys, so that two surveys can be compared in one pass.
pub fn Item.key(self) -> (Int, Int) { (@device, @inode) }

pub fn Item.folders(self) -> List<Size> { [@folder] + @other_folders }

// Where and when a survey was taken, and how full the whole file system was.
pub data Heading { top: Text, taken: Moment, disk_used_bytes: Int, disk_available_bytes: Int }

pub type Survey {
  pub readonly heading: Heading,
  pub readonly folders: List<Folder>,
  pub readonly items: List<Item>,
}
  claim is_tree(@folders)
  claim every j in 0..@items.size {
    every i in 0..j { @items[i].key() < @items[j].key() }
  }

fn is_tree(folders: [Folder]) -> Bool {
  folders.size > 0
    and folders[0].parent == 0
    and every i in 1..folders.size { folders[i].parent < i }
}

pub type Invalid = malformed | too_large

pub fn Survey.new(
  take heading: Heading,
  take folders: List<Folder>,
  take items: List<Item>,
) -> Survey {
  if not is_tree(folders) { fail Invalid.malformed }

  var total = 0
  for i, item in items {
    if i > 0 and items[i - 1].key() >= item.key() { fail Invalid.malformed }
    if item.folder >= folders.size { fail Invalid.malformed }
    if item.other_folders.any(folder => folder >= folders.size) { fail Invalid.malformed }
    total += item.bytes
    if total > max_total_bytes { fail Invalid.too_large }
  }

  Survey { heading, folders, items }
}

// Makes a survey from what a walk saw, which is an item for each name, in any order.
pub fn Survey.from_sightings(
  take heading: Heading,
  take folders: List<Folder>,
  take sightings: List<Item>,
) -> Survey {
  sightings.sort_by(item => item.key())

  var items = List<Item>()
  for sighting in take sightings {
    if items.is_empty() or items[items.size - 1].key() != sighting.key() {
      items.push(sighting)
      continue
    }

    edit earlier = items[items.size - 1]
    if earlier.kind != sighting.kind or were_born_apart(earlier, sighting) {
      earlier = sighting  // It was deleted during the walk, and its inode was used again.
    } else if sighting.folder != (earlier.other_folders.last() else earlier.folder) {
      earlier.other_folders.push(sighting.folder)
    }
  }

  Survey(heading, folders, items)
}

fn were_born_apart(a: Item, b: Item) -> Bool {
  a.born is not none and b.born is not none and a.born != b.born
}

pub fn Survey.total_bytes(self) -> Int { @items.sum(item => item.bytes) }

// Whether the two tops are known to be different folders on disk.
pub fn Survey.has_other_top_than(self, other: Survey) -> Bool {
  (some(own), some(theirs)) = (@top_item(), other.top_item()) else return false
  own.key() != theirs.key() or were_born_apart(own, theirs)
}

fn Survey.top_item(self) -> read Item? {
  @items.first_where(item => item.kind is :folder and item.folder == 0)
}

// A mount point doesn't count, since it's left out on purpose.
pub fn Survey.unreadable_count(self) -> Int {
  @folders.count(folder => folder.obstacle is some(obstacle) and obstacle is not :mount_point)
}

// Returns the names on the way from the top to a folder.
pub fn Survey.names_to(self, folder: Size) -> List<Text> {
  var names = List<Text>(), at = folder
  while at != 0 {
    names.push(@folders[at].name)
    at = @folders[at].parent
  }

  names.reversed()
}
