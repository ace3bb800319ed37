import grants
import sim
import system { Disk, FakeDisk }
import unix { FileControl, FileIdentity }
import ./helper { Birth, Statx }
import ./moves { Move }
import ./samples { SilentHelper }
import ./statement

with Fs, Disk, FileInfo, FileControl = FakeDisk.new(), Statx = SilentHelper {}

fn make_files(paths: [Str]) {
  for path in paths { Fs.files["t/{path}"] = List.filled(8192, u8(1)) }
}

// Returns the folder of each file.
fn files_in(seen: Survey) -> List<Text> {
  files = seen.items.filter(item => item.kind is :file)
  files.map(item => seen.names_to(item.folder).join("/")).sorted()
}

fn obstacles_in(seen: Survey) -> List<Text> {
  var found = List<Text>()
  for at, folder in seen.folders {
    if folder.obstacle is some(obstacle) {
      found.push("{seen.names_to(at).join("/")}: {obstacle.name}")
    }
  }

  found
}

test "every file is found in its own folder" {
  make_files(["f", "a/b/f", "a/b/g", "a/f", "c/b/f"])
  seen = take_survey("t")
  expect files_in(seen) == ["", "a", "a/b", "a/b", "c/b"]
  expect seen.items.count(item => item.kind is :folder) == 5 and obstacles_in(seen).is_empty()
  expect seen.items.sum(item => if item.kind is :file { item.bytes } else { 0 }) == 5 * 8192
}

test "a hard link adds nothing, and a symbolic link isn't followed" {
  make_files(["a/f", "b/f"])
  file_details.make_hard_link("t/a/f", "t/b/again")
  file_details.make_symlink("a", "t/link")
  expect files_in(take_survey("t")) == ["", "a", "b"]
}

fn make_file(path: Str, bytes: Size) { Fs.files["t/{path}"] = List.filled(bytes, u8(1)) }

// Returns the path of each file that has a name.
fn named_in(seen: Survey) -> List<Text> {
  paths = seen.items.filter_map(item => {
    (seen.names_to(item.folder) + [copy try seen.name_of(item)]).join("/")
  })

  expect seen.file_names?.size == paths.size
  paths.sorted()
}

test "just the files that take at least 1 MiB on disk are named" {
  make_file("a/exact", 1 << 20)
  make_file("a/under", (1 << 20) - 4096)
  make_file("rounded up", (1 << 20) - 1)
  expect named_in(take_survey("t")) == ["a/exact", "rounded up"]
}

test "a file with several links has its first name in the first folder that it's found in" {
  make_file("b/y", 1 << 20)
  make_files(["c/f"])
  file_details.make_hard_link("t/b/y", "t/b/x")
  file_details.make_hard_link("t/b/y", "t/b/z")
  file_details.make_hard_link("t/b/y", "t/c/a")
  expect named_in(take_survey("t")) == ["b/x"]

  file_details.make_hard_link("t/b/y", "t/a")
  expect named_in(take_survey("t")) == ["a"]
}

test "a folder that can't be listed or searched is recorded as denied" {
  make_files(["open/f", each("shut/f", "shut/inner/f")])
  file_details.chmod("t/shut", each(0o000, 0o100, 0o400))
  seen = take_survey("t")
  expect obstacles_in(seen) == ["shut: denied"] and files_in(seen) == ["open"]
}

test "a subfolder that can't be examined doesn't hide its parent" {
  make_files(["a/f", "a/stuck/f"])
  Fs.denied = ["t/a/stuck"]
  seen = take_survey("t")
  expect obstacles_in(seen) == ["a/stuck: denied"] and files_in(seen) == ["a"]
}

test "a file that can't be examined marks its folder" {
  make_files(["a/f", "a/stuck"])
  Fs.denied = ["t/a/stuck"]
  seen = take_survey("t")
  expect obstacles_in(seen) == ["a: denied"] and files_in(seen) == ["a"]
}

test "a file that can't be examined doesn't hide the folders beside it" {
  make_files(["stuck", "var/log/f", "tmp/f", "tmp/g"])
  Fs.denied = ["t/stuck"]
  changing = [metadata_at("t/var/log").inode, metadata_at("t/tmp").inode]
  kernel = Kernel { births: Map.of(changing, inode => (inode, 1)) }
  before = survey_under(kernel)
  make_files(["var/log/g"])
  io.remove("t/tmp/g")

  found = statement.compare(before, survey_under(kernel), 5)
  lines = found.changes.map(change => "{change.names.join("/")} {change.bytes}")
  expect found.lost == [] and found.revealed == []
  expect lines.sorted() == ["tmp -8192", "var/log 8192"]
}

test "a file that can't be opened is still counted" {
  make_files(["a/f"])
  file_details.chmod("t/a/f", 0)
  seen = take_survey("t")
  expect obstacles_in(seen).is_empty() and files_in(seen) == ["a"]
}

test "another file system isn't entered" {
  make_files(["a/f", "usb/f"])
  Fs.folders["t/usb"] = true
  Fs.mount("t/usb")
  seen = take_survey("t")
  expect obstacles_in(seen) == ["usb: mount_point"] and files_in(seen) == ["a"]
}

test "the top has to be a folder that can be read" {
  make_files(["f"])
  expect take_survey("nowhere") fails io.Error { reason: :missing, .. }
  expect take_survey("t/f") fails io.Error { reason: :not_folder, .. }
  file_details.chmod("t", 0)
  expect take_survey("t") fails io.Error { reason: :denied, .. }
}

fn expect_only_losses(before: Survey, after: Survey) {
  found = statement.compare(before, after, 5)
  expect found.changes.is_empty() and found.remainder_folders == 0 and found.revealed.is_empty()
  expect after.mount_count() == 0  // A failure that passed for a mount would exit with 0.
}

test "however the disk fails during a survey, nothing is reported as freed" {
  make_files(["f", "a/f", "a/b/f", "a/b/g", "c/f"])
  before = take_survey("t")
  lists_kinds = each(true, false)
  simulate(() => {
    after = survey_under(Kernel { lists_kinds }) catch io.Error(_) { return }
    expect_only_losses(before, after)
  })
}

test "whichever entries can't be examined, nothing is reported as freed" {
  make_files(["f", "a/f", "a/b/f", "c/f"])
  before = take_survey("t")
  for path in ["f", "a", "a/f", "a/b", "a/b/f", "c/f"] {
    if each(false, true) { Fs.denied.push("t/{path}") }
  }

  expect_only_losses(before, survey_under(Kernel { lists_kinds: each(true, false) }))
}

// Something that's done to the folder named d in `parent`, or beside it.
data Upset { parent: Path, action: Action }
type Action = rename | lock | add_sibling

fn Upset.happen(self) {
  parent = io.Folder.open_to_edit(@parent)
  match @action {
    :rename => _ = FileControl.rename_new_in(parent.handle, "d", parent.handle, "e")
    :lock => _ = FileControl.chmod_in(parent.handle, "d", 0)
    :add_sibling => _ = FileControl.make_pipe_in(parent.handle, "e", 0o600)
  }
}

// The fake disk has no birth times or bind mounts, and its device never changes. This adds them.
data Kernel {
  device_shift: Int = 0,
  upsets: Map<Int, Upset> = Map(),        // what happens to the tree when an inode is examined
  lists_kinds: Bool = true,               // whether a listing tells files from folders
  births: Map<Int, Int> = Map(),          // by inode
  bind_mounts: List<Int> = [],            // the inodes of their top folders
  stand_ins: Map<Int, Metadata> = Map(),  // what stat says in place of an inode's own metadata
}

fn Kernel.listing(self, entries: [unix.Entry]) -> List<unix.Entry> {
  entries.map(entry => unix.Entry {
    ..entry,
    kind: if @lists_kinds { entry.kind } else { :unknown },
  })
}

Kernel is FileInfo {
  fn stat(self, at: system.At, follow: Bool) -> FileInfo.stat {
    answer = FileInfo.stat(at, follow)
    if answer is :ok(examined) and @upsets.get(examined.inode) is some(upset) {
      upset.happen() catch e { panic("a bad upset: {e}") }
    }

    match answer {
      :ok(found) if @stand_ins.get(found.inode) is some(other) => :ok(other)
      :ok(found) => :ok(Metadata { ..found, device: found.device + @device_shift })
      :failed(reason) => :failed(reason)
    }
  }

  fn stat_of(self, file: OpenFile) -> FileInfo.stat_of {
    match FileInfo.stat_of(file) {
      :ok(found) => :ok(Metadata { ..found, device: found.device + @device_shift })
      :failed(reason) => :failed(reason)
    }
  }

  fn id_of(self, file: OpenFile) -> FileInfo.id_of {
    match FileInfo.stat_of(file) {
      :ok(found) => :ok(FileIdentity {
        mount: if @bind_mounts.has(found.inode) { 2 } else { 1 },
        created: @births.get(found.inode),
      })
      :failed(reason) => :failed(reason)
    }
  }

  fn read_folder(self, folder: OpenFile) -> FileInfo.read_folder {
    match FileInfo.read_folder(folder) {
      :ok(entries) => :ok(@listing(entries))
      :failed(reason) => :failed(reason)
    }
  }

  fn read_names(self, folder: OpenFile, start: Bool) -> FileInfo.read_names {
    match FileInfo.read_names(folder, start) {
      :ok(entries) => :ok(@listing(entries))
      :failed(reason) => :failed(reason)
    }
  }

  forward open_parent, read_link_in, disk_space, get_attribute
  forward read_attributes, check_access, has_writer_in, real_path_of, take_cause, forget_causes
  forward are_new_files_private
}

fn survey_under(take kernel: Kernel) -> Survey {
  with FileInfo = take kernel { take_survey("t") }
}

fn metadata_at(path: Path) -> Metadata {
  file_details.metadata(path, false) else panic("the test made that file")
}

test "files are recognized after the device's number changes" {
  make_files(["a/f", "b/g"])
  before = take_survey("t")
  io.rename("t/a/f", "t/b/f")
  found = statement.compare(before, survey_under(Kernel { device_shift: 7 }), 5)
  expect found.changes.is_empty() and found.remainder_folders == 0
  expect found.moves == [Move { from: ["a"], to: ["b"], bytes: 8192, files: 1 }]
}

test "a bind mount isn't entered, though it has the top's device" {
  make_files(["a/f", "bound/f"])
  file_details.chmod("t/bound", each(0o755, 0o000))
  seen = survey_under(Kernel { bind_mounts: [metadata_at("t/bound").inode] })
  expect obstacles_in(seen) == ["bound: mount_point"] and files_in(seen) == ["a"]
  expect seen.items.count(item => item.kind is :folder) == 2
}

test "an automount point isn't entered, though it looks like any folder until it's opened" {
  make_files(["a/f", "auto/f"])
  mounted = metadata_at("t/auto")
  stand_ins = Map.of_pairs([(mounted.inode, Metadata { ..mounted, inode: mounted.inode + 1000 })])
  seen = survey_under(Kernel { bind_mounts: [mounted.inode], stand_ins })
  expect obstacles_in(seen) == ["auto: mount_point"] and files_in(seen) == ["a"]
}

// To a survey, a file that's renamed and given other times is a new one on a reused inode.
fn expect_no_move(before: Survey, after: Survey) {
  found = statement.compare(before, after, 5)
  lines = found.changes.map(change => "{change.names.join("/")} {change.bytes}")
  expect found.moves.is_empty() and lines.sorted() == ["a -8192", "b 8192"]
}

test "a reused inode is told apart by its birth time" {
  make_files(["a/f", "b/g"])
  inode = metadata_at("t/a/f").inode
  before = survey_under(Kernel { births: Map.of_pairs([(inode, 1)]) })
  io.rename("t/a/f", "t/b/f")
  expect_no_move(before, survey_under(Kernel { births: Map.of_pairs([(inode, 2)]) }))
}

test "without a birth time, a reused inode is told apart by its modification time" {
  make_files(["a/f", "b/g"])
  earlier = Moment.from_seconds(1000)
  file_details.set_times("t/a/f", FileTime.of(earlier), FileTime.of(earlier))
  before = survey_under(Kernel {})

  io.rename("t/a/f", "t/b/f")
  file_details.set_times("t/b/f", FileTime.of(earlier + each(1us, 1s)), FileTime.of(earlier))
  expect_no_move(before, survey_under(Kernel {}))
}

test "a file that can't be opened gets its birth time by name, unless another has taken that" {
  make_files(["a/f"])
  file_details.chmod("t/a/f", 0)
  file = metadata_at("t/a/f")
  own = Birth { device: file.device, inode: file.inode, seconds: 3, subsecond_nanos: 4 }
  answer = each(own, Birth { ..own, inode: own.inode + 1 }, Birth { ..own, device: own.device + 1 })
  Statx.birth_of.answer_next(:ok(answer))

  seen = survey_under(Kernel {})
  times = seen.items.filter_map(item => if item.kind is :file { item.born } else { none })
  expect times == if answer == own { [3_000_000_004] } else { [] }
  expect Statx.birth_of.calls[0].args.below == "a/f".bytes
}

// A helper that crashes when it's asked about some of the files.
data FrailHelper { fatal_names: List<Text> }

fn FrailHelper.examine(self, below: [u8]) -> Metadata {
  name = below.utf8_lossy()
  if @fatal_names.has(name) { panic("the helper crashed") }
  (file_details.metadata("t/{name}", false) catch _ { none }) else panic("the test made that file")
}

FrailHelper is Statx {
  fn birth_of(self, _grant: grants.Readable, _top: [u8], below: [u8]) -> Statx.birth_of {
    file = @examine(below)
    :ok(Birth { device: file.device, inode: file.inode, seconds: 0, subsecond_nanos: 7 })
  }

  fn is_mounted(self, _grant: grants.Readable, _top: [u8], below: [u8]) -> Statx.is_mounted {
    _ = @examine(below)
    :ok(false)
  }
}

test "whichever two files the helper crashes on, they lose only their birth times" {
  sim.allow_panics(2)
  make_files(["0", "1", "2", "3"])
  for i in 0..4 { file_details.chmod("t/{i}", 0) }
  whole = with Statx = FrailHelper { fatal_names: [] } { take_survey("t") }

  fatal_names: List<Text> = ["{each(0..5)}", "{each(0..5)}"]
  seen = with Statx = FrailHelper { fatal_names } { take_survey("t") }
  var expected = copy whole.items
  for i in 0..4 {
    inode = metadata_at("t/{i}").inode
    edit item = expected.first_where(item => item.inode == inode) else panic("it was surveyed")
    expect item.born == 7
    if fatal_names.has("{i}") { item.born = none }
  }

  expect seen.items == expected and seen.folders == whole.folders
}

test "a file is counted if the helper crashes while finding out whether it's mounted" {
  sim.allow_panics(2)
  make_files(["f"])
  file_details.chmod("t/f", 0)
  file = metadata_at("t/f")
  stand_ins = Map.of_pairs([(file.inode, Metadata { ..file, device: file.device + 1 })])
  seen = with Statx = FrailHelper { fatal_names: ["f"] } { survey_under(Kernel { stand_ins }) }
  expect files_in(seen) == [""]
}

test "a helper that fails three times in a row isn't asked again" {
  make_files(["0", "1", "2", "3", "4", "5", "6", "7"])
  for i in 0..8 { file_details.chmod("t/{i}", 0) }
  failure: Statx.birth_of = each(:timed_out, :malformed)
  for answer in [failure, failure, :ok(none), failure, failure, failure] {
    Statx.birth_of.answer_next(answer)
  }

  expect files_in(take_survey("t")).size == 8 and Statx.birth_of.calls.size == 6
}

test "a time's fingerprint stays as it is in surveys that are already saved" {
  expect fingerprint(FileTime.of(Moment.from_seconds(1_800_000_000) + 250ms)) == 1705992320
}

test "every folder has its birth time, even the top and one that can't be read" {
  make_files(["open/f", "shut/f"])
  file_details.chmod("t/shut", 0)
  inodes = [metadata_at("t").inode, metadata_at("t/open").inode, metadata_at("t/shut").inode]
  seen = survey_under(Kernel { births: Map.of(inodes, inode => (inode, 7)) })
  expect seen.items.count(item => item.kind is :folder and item.born == 7) == 3
}

// A helper that, like the real one, finds a name however long its path is.
data KnownNames { by_name: Map<Text, Metadata>, kernel: Kernel }

fn KnownNames.examine(self, below: [u8]) -> Metadata {
  @by_name[(below.cut_last('/').1 else below).utf8_lossy()]
}

KnownNames is Statx {
  fn birth_of(self, _grant: grants.Readable, _top: [u8], below: [u8]) -> Statx.birth_of {
    file = @examine(below)
    :ok(@kernel.births.get(file.inode).map(born => {
      Birth { device: file.device, inode: file.inode, seconds: 0, subsecond_nanos: u32(born) }
    }))
  }

  fn is_mounted(self, _grant: grants.Readable, _top: [u8], below: [u8]) -> Statx.is_mounted {
    :ok(@kernel.bind_mounts.has(@examine(below).inode))
  }
}

// Puts that many bytes in front of the path of all that's in t.
fn lengthen_paths(bytes: Size) {
  for done in 0..bytes by 250 {
    io.make_folders("outer")
    io.rename("t", "outer/{"d".repeat(max(min(bytes - done, 250) - 1, 1))}")
    io.rename("outer", "t")
  }
}

type ExtraBytes = Int where 0 <= it <= 9000

test "a path's length changes nothing that a survey knows an item by" (drawn: ExtraBytes) {
  make_files(["file", "folder/f", "empty/f", "bound/f"])
  by_name =
    Map.of(["file", "folder", "empty", "bound"], name => ("{name}", metadata_at("t/{name}")))
  mode = each(0o700, 0o400, 0o100, 0o000)
  for name, _ in by_name { file_details.chmod("t/{name}", mode) }

  inodes = by_name.values().map(file => file.inode)
  empty = by_name["empty"]  // On tmpfs, no folder has blocks.
  kernel = Kernel {
    births: Map.of(inodes, inode => (inode, 7)),
    bind_mounts: [by_name["bound"].inode],
    stand_ins: Map.of_pairs([(empty.inode, Metadata { ..empty, blocks: 0 })]),
  }

  lengthen_paths(each(drawn, 4096))
  seen = with Statx = KnownNames { by_name, kernel } { survey_under(kernel) }
  expect seen.mount_count() == 1
  expect seen.items.filter(item => inodes.has(item.inode)).map(item => item.born) == [7, 7, 7]
}

test "files that share an inode number on two layers of an overlay both count" {
  make_files(["a/f", "b/f"])
  upper = metadata_at("t/a/f")
  lower = Metadata { ..upper, device: upper.device + 1 }
  seen = survey_under(Kernel { stand_ins: Map.of_pairs([(metadata_at("t/b/f").inode, lower)]) })
  expect files_in(seen) == ["a", "b"]
}

test "a file that turns into a folder after the listing marks its folder" {
  make_files(["a/f"])
  file = metadata_at("t/a/f")
  stand_ins = Map.of_pairs([(file.inode, Metadata { ..file, kind: :folder })])
  expect obstacles_in(survey_under(Kernel { stand_ins })) == ["a: changed"]
}

test "a file that can't be examined marks its folder, even if the listing doesn't call it a file" {
  make_files(["a/f", "a/stuck"])
  Fs.denied = ["t/a/stuck"]
  expect obstacles_in(survey_under(Kernel { lists_kinds: false })) == ["a: denied"]
}

test "a file that's replaced before it's opened doesn't get its successor's birth time" {
  make_files(["log", "old/log"])
  (fresh, rotated) = (metadata_at("t/log"), metadata_at("t/old/log"))
  kernel = Kernel { births: Map.of_pairs([(rotated.inode, 1), (fresh.inode, 2)]) }
  io.rename("t/old/log", "elsewhere")
  before = survey_under(Kernel { ..kernel, stand_ins: Map.of_pairs([(fresh.inode, rotated)]) })
  io.rename("elsewhere", "t/old/log")

  expect statement.compare(before, survey_under(kernel), 5).moves
    == [Move { from: [], to: ["old"], bytes: 8192, files: 1 }]
}

test "whatever takes an item's name during the walk, the item gets no other's birth time" {
  make_files(["f", "a/g"])
  path: Path = "t/{each("f", "a")}"
  file_details.chmod(path, each(0o700, 0o000))
  successor = metadata_at(path)
  original = Metadata { ..successor, inode: successor.inode + 1000 }
  seen = survey_under(Kernel {
    births: Map.of_pairs([(successor.inode, 2)]),
    stand_ins: Map.of_pairs([(successor.inode, original)]),
  })

  expect seen.items.filter(item => item.inode == original.inode).map(item => item.born) == [none]
}

test "a file that's mounted from another file system isn't counted" {
  make_files(["a/f", "vm/image"])
  image = metadata_at("t/vm/image")
  stand_ins = Map.of_pairs([(image.inode, Metadata { ..image, device: image.device + 1 })])
  expect files_in(survey_under(Kernel { bind_mounts: [image.inode], stand_ins })) == ["a"]
}

test "nothing that's mounted from another file system adds to the total" {
  make_files(["f", "a/f", "a/b/f"])
  path: Path = "t/{each("f", "a")}"
  mounted = metadata_at(path)
  stand_ins = Map.of_pairs([(mounted.inode, Metadata { ..mounted, device: mounted.device + 1 })])
  mode = each(0o700, 0o000)
  file_details.chmod(path, mode)
  if mounted.kind is :file and mode == 0 { Statx.is_mounted.answer_next(:ok(true)) }
  seen = survey_under(Kernel { bind_mounts: [mounted.inode], stand_ins })

  file_details.chmod(path, 0o700)
  io.remove_tree(path)
  expect seen.total_bytes() == take_survey("t").total_bytes()
}

// A walk closes the outer folders of a tree this deep, and has to find them again by name.
const deep = 70

fn make_deep_tree() {
  for depth in 1..=deep { make_files(["{"d/".repeat(depth)}f"]) }
}

fn survey_upset_at_the_bottom(upset: Upset) -> Survey {
  top: Path = "t"
  bottom = top.inside("{"d/".repeat(deep)}f") else panic("that's below the top")
  survey_under(Kernel { upsets: Map.of_pairs([(metadata_at(bottom).inode, upset)]) })
}

test "a deep folder that's renamed during the walk isn't reported as freed" {
  make_deep_tree()
  before = take_survey("t")
  expect_only_losses(before, survey_upset_at_the_bottom(Upset { parent: "t", action: :rename }))
}

test "however the walk of a deep tree is cut short, nothing is reported as freed" {
  make_deep_tree()
  before = take_survey("t")
  upset = Upset { parent: each("t", "t/d", "t/d/d/d"), action: each(Action.all) }
  expect_only_losses(before, survey_upset_at_the_bottom(upset))
}
