import system { FakeDisk }
import ./statement

with Fs, Disk, FileInfo, FileControl = FakeDisk.new()

fn make_files(paths: [Str]) {
  for path in paths { Fs.files["t/{path}"] = List.filled(8192, u8(1)) }
}

// Returns the folder of each file.
fn files_in(seen: Survey) -> List<Text> {
  files = seen.items.filter(item => item.kind is :file)
  files.map(item => seen.names_to(item.folder).join("/")).sorted()
}

fn obstacles_in(seen: Survey) -> List<Text> {
  var found = List<Text>()
  for at, folder in seen.folders {
    if folder.obstacle is some(obstacle) {
      found.push("{seen.names_to(at).join("/")}: {obstacle.name}")
    }
  }

  found
}

test "every file is found in its own folder" {
  make_files(["f", "a/b/f", "a/b/g", "a/f", "c/b/f"])
  seen = take_survey("t")
  expect files_in(seen) == ["", "a", "a/b", "a/b", "c/b"]
  expect seen.items.count(item => item.kind is :folder) == 5 and obstacles_in(seen).is_empty()
  expect seen.items.sum(item => if item.kind is :file { item.bytes } else { 0 }) == 5 * 8192
}

test "a hard link adds nothing, and a symbolic link isn't followed" {
  make_files(["a/f", "b/f"])
  file_details.make_hard_link("t/a/f", "t/b/again")
  file_details.make_symlink("a", "t/link")
  expect files_in(take_survey("t")) == ["", "a", "b"]
}

test "a folder that can't be listed or searched is recorded as denied" {
  make_files(["open/f", each("shut/f", "shut/inner/f")])
  file_details.chmod("t/shut", each(0o000, 0o100, 0o400))
  seen = take_survey("t")
  expect obstacles_in(seen) == ["shut: denied"] and files_in(seen) == ["open"]
}

test "a subfolder that can't be examined doesn't hide its parent" {
  make_files(["a/f", "a/stuck/f"])
  Fs.denied = ["t/a/stuck"]
  seen = take_survey("t")
  expect obstacles_in(seen) == ["a/stuck: denied"] and files_in(seen) == ["a"]
}

test "a file that can't be examined marks its folder" {
  make_files(["a/f", "a/stuck"])
  Fs.denied = ["t/a/stuck"]
  seen = take_survey("t")
  expect obstacles_in(seen) == ["a: denied"] and files_in(seen) == ["a"]
}

test "a file that can't be opened is still counted" {
  make_files(["a/f"])
  file_details.chmod("t/a/f", 0)
  seen = take_survey("t")
  expect obstacles_in(seen).is_empty() and files_in(seen) == ["a"]
}

test "another file system isn't entered" {
  make_files(["a/f", "usb/f"])
  Fs.folders["t/usb"] = true
  Fs.mount("t/usb")
  seen = take_survey("t")
  expect obstacles_in(seen) == ["usb: mount_point"] and files_in(seen) == ["a"]
}

test "the top has to be a folder that can be read" {
  make_files(["f"])
  expect take_survey("nowhere") fails io.Error { reason: :missing, .. }
  expect take_survey("t/f") fails io.Error { reason: :not_folder, .. }
  file_details.chmod("t", 0)
  expect take_survey("t") fails io.Error { reason: :denied, .. }
}

test "however the disk fails during a survey, nothing is reported as freed" {
  make_files(["f", "a/f", "a/b/f", "a/b/g", "c/f"])
  before = take_survey("t")
  simulate(() => {
    after = take_survey("t") catch io.Error(_) { return }
    found = statement.compare(before, after, 5)
    expect found.changes.is_empty() and found.remainder_folders == 0 and found.revealed.is_empty()
  })
}
