import ./samples { heading }

fn three_folders() -> List<Folder> {
  [Folder { parent: 0, name: "" }, Folder { parent: 0, name: "a" }, Folder { parent: 1, name: "b" }]
}

fn survey_from(take items: List<Item>) -> Survey {
  Survey.from_sightings(heading, three_folders(), Sightings { items })
}

test "a file with several links is counted once, and remembers their folders" {
  linked = Item { inode: 9, bytes: 100, folder: 0 }
  survey = survey_from([
    linked,
    linked,
    Item { inode: 4, bytes: 20, folder: 1 },
    Item { ..linked, folder: 2 },
  ])
  expect survey.total_bytes() == 120
  expect survey.items.map(item => item.folders()) == [[1], [0, 2]]
}

test "the same inode number on two devices is two files" {
  item = Item { inode: 9, bytes: 100, folder: 0 }
  survey = survey_from([Item { ..item, device: 5 }, item])
  expect survey.total_bytes() == 200
}

test "an inode that's used again during the walk belongs to the later file" {
  later = Item { inode: 9, born: 2, bytes: 7, folder: 2 }
  sightings: List<Item> = [Item { inode: 9, born: 1, bytes: 100, folder: 0 }, later]
  expect survey_from(sightings).items == [later]
}

test "an inode that's used again during the walk doesn't keep the earlier file's name" {
  earlier = Item { inode: 9, born: 1, bytes: large_file_bytes, folder: 0 }
  later = Item { ..earlier, born: 2 }
  var sightings = Sightings {}
  sightings.add_file(earlier, () => "old")
  sightings.add_file(later, () => "new")
  expect Survey.from_sightings(heading, three_folders(), sightings).name_of(later) == "new"
}

test "a survey has to be a tree, with its items in order and in its folders" {
  item = Item { inode: 1, bytes: 1, folder: 0 }
  expect Survey(heading, [], []) fails :malformed
  expect Survey(heading, three_folders() + [Folder { parent: 3, name: "c" }], []) fails :malformed
  expect Survey(heading, three_folders(), [item, item]) fails :malformed
  expect Survey(heading, three_folders(), [Item { ..item, folder: 3 }]) fails :malformed
  expect Survey(heading, three_folders(), [Item { ..item, other_folders: [3] }]) fails :malformed
}

test "a total that no disk could hold is refused" {
  huge = Item { inode: 1, bytes: max_total_bytes, folder: 0 }
  expect Survey(heading, three_folders(), [huge]).total_bytes() == max_total_bytes
  expect Survey(heading, three_folders(), [
    huge,
    Item { inode: 2, bytes: 1, folder: 0 },
  ]) fails :too_large
}

test "a folder's path runs from the top" {
  survey = Survey(heading, three_folders(), [])
  expect survey.names_to(0).is_empty() and survey.names_to(2).join("/") == "a/b"
}
