// Finds out what an entry's metadata doesn't say: whether it's mounted, and when it was born.
// Opening the entry tells both. If it isn't opened, the helper is asked by its name.
import file_trees { WalkEntry }
import system { Disk, OpenFile }
import tasks
import unix { FileIdentity, FileInfo, Metadata }
import ./helper { Helper }

// Opening a file waits for any write lease on it to be given up, which can take 45 s.
const max_lease_wait = 100ms

// It serves one walk, and is made from that walk's top.
pub type Inspector {
  top: Path,
  pub readonly top_device: Int,
  pub readonly top_born: Int?,
  top_mount: Int?,
  helper: Helper = Helper(),
}

// Without a birth time, an item is still counted, and is recognized by weaker evidence.
pub type Finding = mounted | in_tree(born: Int?)

type Opening = opened(FileIdentity) | failed | not_tried

pub fn Inspector.new(top: Path, opened: OpenFile, metadata: Metadata) -> Inspector {
  identity = identity_of(opened, metadata)
  Inspector {
    top,
    top_device: metadata.device,
    top_born: identity?.created,
    top_mount: identity?.mount,
  }
}

pub fn Inspector.inspect(edit self, entry: WalkEntry, metadata: Metadata) -> Finding {
  (is_folder, has_other_device) = (metadata.kind is :folder, metadata.device != @top_device)
  if is_folder and has_other_device { return :mounted }  // Another file system isn't even opened.

  // Otherwise the device doesn't tell. A bind mount has the top's, and a file in an overlay may
  // have its layer's.
  may_be_mounted = is_folder or has_other_device

  opening = @open(entry, metadata)
  if opening is :opened(identity) {
    if may_be_mounted and @top_mount is not none and identity.mount != @top_mount {
      return :mounted
    }

    return :in_tree(identity.created)
  }

  if may_be_mounted and @helper.is_mounted(@top, entry.relative_path) { return :mounted }

  // The helper is slow, so it isn't asked when a short link, a pipe or a device was born.
  if opening is :not_tried and metadata.blocks == 0 { return :in_tree(none) }
  :in_tree(@helper.birth_of(@top, entry.relative_path, metadata))
}

// Tries only plain files and folders.
fn Inspector.open(self, entry: WalkEntry, metadata: Metadata) -> Opening {
  found = match metadata.kind {
    :file => open_to_read(entry, metadata)
    :folder => open_to_read(entry, metadata) else @open_as_parent(entry, metadata)
    else => return :not_tried
  }

  if found is some(identity) { :opened(identity) } else { :failed }
}

fn open_to_read(entry: WalkEntry, metadata: Metadata) -> FileIdentity? {
  at = entry.folder.entry(entry.name)
  :ok(file) =
    tasks.limit_waits(max_lease_wait, () => Disk.open(at, :read, :default)) else return none
  identity_of(file, metadata)
}

// A folder that can't be opened to read can still be opened as the parent of a name, unless its
// path is too long for the system. That's quicker than the helper, and works if the helper fails.
fn Inspector.open_as_parent(self, entry: WalkEntry, metadata: Metadata) -> FileIdentity? {
  below = try @top.inside("{system.decode_file_name(entry.relative_path)}/any name")
  :ok(folder) = FileInfo.open_parent(below, :read) else return none
  identity_of(folder, metadata)
}

// The name may have led to another file by the time that it was opened. That one's birth time is no
// use, but its mount is, since opening an automount point is what mounts it.
fn identity_of(file: OpenFile, examined: Metadata) -> FileIdentity? {
  :ok(identity) = FileInfo.id_of(file) else return none
  is_same = FileInfo.stat_of(file) is :ok(opened) and opened.is_same_file(examined)
  if is_same { identity } else { FileIdentity { ..identity, created: none } }
}
