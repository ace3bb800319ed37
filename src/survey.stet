// What a tree held at one time: its folders, and each thing in them that takes space.

// No disk is this large, so a greater total means that the sizes are false. Below it, sums and
// differences of sizes fit in an Int.
pub const max_total_bytes = 1 << 60

pub type ByteCount = Int where 0 <= it <= max_total_bytes

// A survey has the names of just the files that take this much, to stay small.
pub const large_file_bytes = 1 << 20

// Why a survey doesn't have all that's in a folder.
pub table Obstacle | description: Str {
  denied           | "permission denied"
  mount_point      | "another file system"
  changed          | "it changed during the survey"
  read_error       | "read error"
}

// Folders refer to each other by their positions in the survey. The top is first, and is its own
// parent.
pub data Folder { parent: Size, name: Text, obstacle: Obstacle? = none }

// A mount point doesn't count as unreadable, since it's left out on purpose.
pub fn Folder.why_unreadable(self) -> Obstacle? {
  if @obstacle == :mount_point { none } else { @obstacle }
}

// Anything that isn't a folder counts as a file.
pub type Kind = file | folder

// One inode, however many names it has. A folder's own blocks are an item in that folder.
pub data Item {
  device: Int = 0,  // 0 for the top's device, whose real number may change at a reboot
  inode: Int,
  kind: Kind = :file,
  born: Int? = none,        // in nanoseconds since 1970, if the system told us
  modified_stamp: u32 = 0,  // a fingerprint of the modification time
  bytes: ByteCount,
  folder: Size,
  other_folders: List<Size> = [],  // where its other hard links are
}

// Items are kept in the order of their keys, so that two surveys can be compared in one pass.
pub fn Item.key(self) -> (Int, Int) { (@device, @inode) }

pub fn Item.folders(self) -> List<Size> { [@folder] + @other_folders }

pub fn Item.is_large_file(self) -> Bool { @kind is :file and @bytes >= large_file_bytes }

// Where and when a survey was taken, and how full the whole file system was.
pub data Heading { top: Text, taken: Moment, disk_used_bytes: Int, disk_available_bytes: Int }

// By the key of each large file, its first name in its own folder, in byte order.
pub type FileNames = Map<(Int, Int), Text>

pub type Survey {
  pub readonly heading: Heading,
  pub readonly folders: List<Folder>,
  pub readonly items: List<Item>,
  pub readonly file_names: FileNames?,  // none if an older version saved the survey
}
  claim is_tree(@folders)
  claim every j in 0..@items.size {
    every i in 0..j { @items[i].key() < @items[j].key() }
  }
  claim every item in @items { item.fits(@folders.size) }
  claim @items.sum(item => item.bytes) <= max_total_bytes

spec fn Item.fits(self, folder_count: Int) -> Bool {
  @folder < folder_count and every folder in @other_folders { folder < folder_count }
}

fn is_tree(folders: [Folder]) -> Bool {
  folders.size > 0
    and folders[0].parent == 0
    and every i in 1..folders.size { folders[i].parent < i }
}

pub type Invalid = malformed | too_large

pub fn Survey.new(
  take heading: Heading,
  take folders: List<Folder>,
  take items: List<Item>,
  take file_names: FileNames? = none,
) -> Survey {
  claim if succeeds {
    result.heading == old heading and result.folders == old folders and result.items == old items
  }

  claim if succeeds { result.file_names == old file_names }

  claim succeeds
    == (is_tree(old folders)
      and (every i in 1..(old items).size { (old items)[i - 1].key() < (old items)[i].key() })
      and (every item in old items { item.fits((old folders).size) })
      and (old items).sum(item => item.bytes) <= max_total_bytes)

  if not is_tree(folders) { fail Invalid.malformed }

  var total = 0
  for i, item in items {
    invariant total == items[..i].sum(done => done.bytes) and total <= max_total_bytes

    if i > 0 and items[i - 1].key() >= item.key() { fail Invalid.malformed }
    if item.folder >= folders.size { fail Invalid.malformed }
    if item.other_folders.any(folder => folder >= folders.size) { fail Invalid.malformed }
    total += item.bytes
    if total > max_total_bytes { fail Invalid.too_large }
  }

  Survey { heading, folders, items, file_names }
}

spec fn Item.has_inode_of(self, other: Item) -> Bool {
  @device == other.device and @inode == other.inode
}

// The item is that sighting, perhaps with more links.
spec fn Item.comes_from(self, sighting: Item) -> Bool {
  self == Item { ..sighting, other_folders: @other_folders }
}

spec fn Item.has_link_in(self, folder: Size) -> Bool {
  @folder == folder or @other_folders.has(folder)
}

// No inode went to another file during the walk.
spec fn is_steady(sightings: [Item]) -> Bool {
  every a in sightings {
    every b in sightings {
      if a.has_inode_of(b) {
        a.kind == b.kind and (a.born is none or b.born is none or a.born == b.born)
      }
    }
  }
}

// What a walk saw, which is an item for each name, in any order.
pub data Sightings {
  items: List<Item> = [],
  // The large files' names. An inode wouldn't do as the key, since it may go to another file during
  // the walk.
  names: Map<Item, Text> = Map(),
}

pub fn Sightings.add_folder(edit self, take item: Item) { @items.push(item) }

// Asks for the name only if the file is large. The walk goes in byte order, so the first of a
// file's names in a folder is the one to keep.
pub fn Sightings.add_file(edit self, take item: Item, name: fn() -> Text) {
  if item.is_large_file() { _ = @names.get_or_insert(item, name()) }
  @items.push(item)
}

pub fn Survey.from_sightings(
  take heading: Heading,
  take folders: List<Folder>,
  take sightings: Sightings,
) -> Survey {
  // Each inode that was seen is counted, at a size that it was seen to have, and nothing else is.
  // Survey's own claim on the order of keys says that none is counted twice.
  claim if succeeds {
    every sighting in old sightings.items {
      any item in result.items { item.has_inode_of(sighting) }
    }
  }

  claim if succeeds {
    every item in result.items {
      any sighting in old sightings.items { item.comes_from(sighting) }
    }
  }

  // No link is forgotten.
  claim if succeeds and is_steady(old sightings.items) {
    every sighting in old sightings.items {
      every item in result.items {
        if item.has_inode_of(sighting) { item.has_link_in(sighting.folder) }
      }
    }
  }

  claim if is_tree(old folders)
      and (every sighting in old sightings.items { sighting.fits((old folders).size) })
      and (old sightings.items).sum(sighting => sighting.bytes) <= max_total_bytes {
    succeeds
  }

  sightings.items.sort_by(item => item.key())
  spec sorted = sightings.items

  var items = List<Item>()
  for at, sighting in take sightings.items {
    invariant items.is_empty() == (at == 0)
    invariant if at > 0 { items[items.size - 1].has_inode_of(sorted[at - 1]) }
    invariant every j, item in items {
      every i in 0..j { items[i].key() < item.key() }
    }

    invariant every i in 0..at {
      any item in items { item.has_inode_of(sorted[i]) }
    }

    invariant every item in items {
      any source in sorted { item.comes_from(source) }
    }

    invariant if is_steady(sorted) {
      every i in 0..at {
        every item in items {
          if item.has_inode_of(sorted[i]) { item.has_link_in(sorted[i].folder) }
        }
      }
    }

    invariant if every source in sorted { source.fits(folders.size) } {
      every item in items { item.fits(folders.size) }
    }

    invariant items.sum(item => item.bytes) <= sorted[..at].sum(source => source.bytes)

    if items.is_empty() or items[items.size - 1].key() != sighting.key() {
      items.push(sighting)
      continue
    }

    edit earlier = items[items.size - 1]
    if earlier.kind != sighting.kind or were_born_apart(earlier, sighting) {
      earlier = sighting  // It was deleted during the walk, and its inode was used again.
    } else if sighting.folder != (earlier.other_folders.last() else earlier.folder) {
      earlier.other_folders.push(sighting.folder)
    }
  }

  file_names = names_for(items, sightings.names)
  Survey(heading, folders, items, file_names)
}

// Gives each large file the name of the sighting that it came from.
fn names_for(items: [Item], by_sighting: Map<Item, Text>) -> FileNames {
  var file_names: FileNames = Map()
  for item in items {
    if not item.is_large_file() { continue }

    // A sighting is of one link, so the item equals it again once its other links are left out.
    sighting = Item { ..item, other_folders: [] }
    if by_sighting.get(sighting) is some(name) { file_names[item.key()] = name }
  }

  file_names
}

pub fn Survey.name_of(self, item: Item) -> read Text? { (try @file_names).get(item.key()) }

fn were_born_apart(a: Item, b: Item) -> Bool {
  a.born is not none and b.born is not none and a.born != b.born
}

pub fn Survey.total_bytes(self) -> Int { @items.sum(item => item.bytes) }

// Whether the two tops are known to be different folders on disk.
pub fn Survey.has_other_top_than(self, other: Survey) -> Bool {
  (some(own), some(theirs)) = (@top_item(), other.top_item()) else return false
  own.key() != theirs.key() or were_born_apart(own, theirs)
}

fn Survey.top_item(self) -> read Item? {
  @items.first_where(item => item.kind is :folder and item.folder == 0)
}

pub fn Survey.unreadable_count(self) -> Int {
  @folders.count(folder => folder.why_unreadable() is not none)
}

pub fn Survey.mount_count(self) -> Int { @folders.count(folder => folder.obstacle == :mount_point) }

// Returns the names on the way from the top to a folder.
pub fn Survey.names_to(self, folder: Size) -> List<Text> {
  var names = List<Text>(), at = folder
  while at != 0 {
    names.push(@folders[at].name)
    at = @folders[at].parent
  }

  names.reversed()
}
