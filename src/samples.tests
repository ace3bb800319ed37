// Builds small surveys and trees of changes for tests.
import crc
import grants
import ./helper { Statx }
import ./places { Places, top }
import ./survey { ByteCount, Folder, Heading, Item, Obstacle, Sightings, Survey }

pub type Seed = Int where 0 <= it < 1_000_000

pub const heading = Heading {
  top: "/t",
  taken: Moment.epoch(),
  disk_used_bytes: 5,
  disk_available_bytes: 5,
}

// Each entry is a path and some words about it, with commas between entries:
// - `a/f #7 100` is a file with inode 7 and 100 bytes. Without a `#`, its path decides its inode.
// - `a/f 3M` is a file of 3 MiB.
// - `a/ #8` gives a folder an inode. Without one, a folder has no item.
// - `a/ denied` gives a folder an obstacle.
// - `@5` is a birth time, which is otherwise 0, and `@none` leaves it out.
pub fn tree(entries: Str) -> Survey {
  var folders: List<Folder> = [Folder { parent: 0, name: "" }], sightings = Sightings {}
  for entry in entries.split(',') {
    words = entry.words().list()
    path = words.first() else continue
    names = path.split('/').list()

    var folder = 0
    for name in names[..names.size - 1] {
      if name != "." { folder = subfolder(edit folders, folder, name) }
    }

    is_folder = path.ends_with("/")
    var item = Item {
      inode: 1000 + Int(crc.crc32(0, path)),
      kind: if is_folder { :folder } else { :file },
      born: 0,
      bytes: 0,
      folder,
    }

    for word in words[1..] {
      if word.strip_prefix("#") is some(inode) {
        item.inode = number(inode)
      } else if word.strip_prefix("@") is some(born) {
        item.born = born.to_int()
      } else if Obstacle.from_name(word) is some(obstacle) {
        folders[folder].obstacle = obstacle
      } else if word.strip_suffix("M") is some(mib) {
        item.bytes = number(mib) << 20
      } else {
        item.bytes = number(word)
      }
    }

    if not is_folder {
      sightings.add_file(item, () => "{names[names.size - 1]}")
    } else if entry.contains("#") {
      sightings.add_folder(item)
    }
  }

  Survey.from_sightings(heading, folders, sightings) catch e { panic("a bad sample: {e}") }
}

fn number(word: Str) -> Int { word.to_int() else panic("a bad sample: {word}") }

fn subfolder(edit folders: List<Folder>, parent: Size, name: Str) -> Size {
  if folders.find_where(folder => folder.parent == parent and folder.name == name) is some(at) {
    return at
  }

  folders.push(Folder { parent, name })
  folders.size - 1
}

// Takes the change in each folder's own files, and returns their places and the change in each.
pub fn changed_places(changes: [(Text, Int)]) -> (Places, List<Int>) {
  var folders = Places(), own = Map<Size, Int>()
  for (path, bytes) in changes {
    var place = top
    for name in path.split('/') {
      if not name.is_empty() { place = folders.child(place, name) }
    }

    own[place] = bytes
  }

  growth = List.filled_by(folders.all.size, place => own.get(place) else 0)
  (folders, growth)
}

pub fn spread(folder: Str, count: Size, bytes: Int) -> List<(Text, Int)> {
  List.filled_by(count, i => ("{folder}/{i}", bytes))
}

// The real helper would look at the real disk, and not at a test's.
pub data SilentHelper {}

pub SilentHelper is Statx {
  fn birth_of(self, _grant: grants.Readable, _top: [u8], _below: [u8]) -> Statx.birth_of {
    :ok(none)
  }

  fn is_mounted(self, _grant: grants.Readable, _top: [u8], _below: [u8]) -> Statx.is_mounted {
    :ok(false)
  }
}
