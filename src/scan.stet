// Walks a tree on disk to make a survey. It follows no link, and stays on one file system.
import file_details
import file_trees { WalkAction, WalkEntry }
import io
import system { FileTime, FsError, OpenFile }
import unix { FileInfo, Metadata }
import ./inspector { Inspector }
import ./survey { ByteCount, Folder, Heading, Invalid, Item, Obstacle, Sightings, Survey }

const bytes_per_block = 512

type Scan {
  inspector: Inspector,
  folders: List<Folder> = [Folder { parent: 0, name: "" }],
  sightings: Sightings = Sightings {},
  trail: List<Size> = [0],  // for each depth, the folder that was found last
  unfinished: Set<Size> = Set(),  // the folders that were entered, and not yet left
  listed_subfolders: Map<Size, Set<List<u8>>> = Map(),  // kept only where an entry has failed
}

// Fails only if the top can't be read. A failure below it is recorded as a folder's obstacle.
pub fn take_survey(top: Path) -> Survey {
  top_folder = io.Folder.open_to_read(top)
  metadata = file_details.metadata_of(top_folder)
  var scan = Scan { inspector: Inspector(top, top_folder.handle, metadata) }
  heading = heading_for(top)

  scan.sightings.add_folder(scan.item_for(0, metadata, scan.inspector.top_born))
  file_trees.walk_in(top_folder, entry => scan.visit(entry))
  scan.block_unfinished()
  Survey.from_sightings(heading, take scan.folders, take scan.sightings)
}

fn heading_for(top: Path) -> Heading {
  space = match FileInfo.disk_space(top) {
    :ok(space) => space
    :failed(reason) => fail io.error(top, reason)
  }

  Heading {
    top: io.real_path(top),
    taken: Clock.now(),
    disk_used_bytes: space.total.checked_sub(space.free) else fail Invalid.too_large,
    disk_available_bytes: space.available,
  }
}

fn Scan.visit(edit self, entry: WalkEntry) -> WalkAction {
  match entry.event {
    :found(:folder) => return @visit_folder(entry)
    :found(_) => @visit_file(entry)
    :failed(reason) => @record_failure(entry, reason)
    :leaving(_) => _ = @unfinished.swap_remove(@trail[entry.depth])
  }

  :skip
}

fn Scan.visit_file(edit self, entry: WalkEntry) {
  folder = @trail[entry.depth - 1]
  found = file_trees.metadata_of(entry) catch e { return @block(folder, obstacle_for(e.reason)) }
  metadata = found else return  // It was deleted after the listing.
  if metadata.kind is :folder { return @block(folder, :changed) }

  :in_tree(born) = @inspector.inspect(entry, metadata) else return
  @sightings.add_file(@item_for(folder, metadata, born), () => name_of(entry))
}

fn Scan.visit_folder(edit self, entry: WalkEntry) -> WalkAction {
  metadata = file_trees.metadata_of(entry) else panic("the walk has a found folder's metadata")
  folder = @add_folder(entry)
  :in_tree(born) = @inspector.inspect(entry, metadata) else {
    @block(folder, :mount_point)
    return :skip
  }

  @sightings.add_folder(@item_for(folder, metadata, born))
  @unfinished.add(folder)
  :enter
}

// The entry is a folder that was found and can't be listed, or a name that can't even be examined.
fn Scan.record_failure(edit self, entry: WalkEntry, reason: FsError) {
  obstacle = obstacle_for(reason)
  if @trail.get(entry.depth) is some(folder) and @folders[folder].name == name_of(entry) {
    @block(folder, obstacle)
  } else if can_search(entry.folder) and @is_listed_as_folder(entry) {
    @block(@add_folder(entry), obstacle)
  } else {
    @block(@trail[entry.depth - 1], obstacle)
  }
}

// Some file systems list no kinds, and there a name that can't be examined may be a file's.
fn Scan.is_listed_as_folder(edit self, entry: WalkEntry) -> Bool {
  parent = @trail[entry.depth - 1]
  @listed_subfolders.get_or_insert_by(parent, () => subfolder_names(entry.folder)).has(entry.name)
}

fn subfolder_names(folder: OpenFile) -> Set<List<u8>> {
  :ok(entries) = FileInfo.read_folder(folder) else return Set()
  Set.of(entries.filter(entry => entry.kind is :folder).map(entry => copy entry.name))
}

fn Scan.add_folder(edit self, entry: WalkEntry) -> Size {
  @trail.truncate(entry.depth)
  @folders.push(Folder { parent: @trail[entry.depth - 1], name: name_of(entry) })
  @trail.push(@folders.size - 1)
  @folders.size - 1
}

fn Scan.block(edit self, folder: Size, obstacle: Obstacle) { @folders[folder].obstacle = obstacle }

// In a deep tree, the walk closes the outer folders. If it can't find one again, it skips the rest
// of it and of those inside it, and reports at most one of them.
fn Scan.block_unfinished(edit self) {
  for folder in @unfinished {
    @folders[folder].obstacle = @folders[folder].obstacle else :changed
  }
}

fn Scan.item_for(self, folder: Size, metadata: Metadata, born: Int?) -> Item {
  bytes = metadata.blocks.checked_mul(bytes_per_block) else fail Invalid.too_large
  Item {
    device: if metadata.device == @inspector.top_device { 0 } else { metadata.device },
    inode: metadata.inode,
    kind: if metadata.kind is :folder { :folder } else { :file },
    born,
    modified_stamp: fingerprint(metadata.modified),
    bytes: ByteCount.of(bytes) else fail Invalid.too_large,
    folder,
  }
}

fn name_of(entry: WalkEntry) -> Text { system.decode_file_name(entry.name) }

fn fingerprint(time: FileTime) -> u32 { u32.wrap(time.seconds) ^ u32.wrap(time.subsecond_nanos) }

fn obstacle_for(reason: FsError) -> Obstacle {
  match reason {
    :denied => :denied
    :busy | :changed | :missing | :not_folder => :changed
    else => :read_error
  }
}

// A folder that may be listed but not searched refuses to look up any name, even a missing one.
fn can_search(folder: OpenFile) -> Bool {
  FileInfo.stat(folder.entry("any name"), false) is not :failed(:denied)
}
