import ./samples { tree }

fn pairs_of(before: Str, after: Str) -> Text {
  (was, now) = (tree(before), tree(after))
  pair_up(was, now)
    .map(pair => match pair {
      :both(item, _) => "={item.inode}"
      :only_before(item) => "-{item.inode}"
      :only_after(item) => "+{item.inode}"
    })
    .join(" ")
}

test "a file is recognized wherever it is, and whatever its size" {
  expect pairs_of("a/f #1 10, a/g #2 10, a/h #4 10", "b/x #2 99, b/y #3 10, a/h #5 10")
    == "-1 =2 +3 -4 +5"
  expect pairs_of("", "") == ""
}

test "a new file that got a deleted file's inode isn't that file" {
  expect pairs_of("a/f #1 @5 10, g #2 1", "b/f #1 @6 10, g #2 1") == "+1 -1 =2"
  expect pairs_of("a/f #1 0", "b/ #1") == "+1 -1"
}

test "without a birth time, a file has to be unchanged" {
  expect pairs_of("a/f #1 @5 10", "b/f #1 @none 10") == "=1"
  expect pairs_of("a/f #1 @none 10", "b/f #1 @none 11") == "+1 -1"

  seen = tree("f #1 @none 10")
  expect not is_same(seen, seen.items[0], seen, Item { ..seen.items[0], modified_stamp: 1 })
}

test "without a birth time, an unreadable folder is known by its inode alone" {
  expect pairs_of("a/ #1 @5 10", "b/ #1 @none 20 denied") == "=1"
  expect pairs_of("a/ #1 @none 10 denied", "b/ #1 @5 20") == "=1"
  expect pairs_of("a/ #1 @5 10", "b/ #1 @6 10 denied") == "+1 -1"
}
