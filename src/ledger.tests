import ./alignment
import ./pairing
import ./samples { tree }
import ./visibility
import ./wording

fn growth_between(before: Str, after: Str) -> Text {
  (was, now) = (tree(before), tree(after))
  pairs = pairing.pair_up(was, now)
  aligned = alignment.align(was, now, pairs)

  var entries = List<Text>()
  for place, bytes in book(pairs, aligned, visibility.find_covers(was, now, aligned)).growth {
    if bytes != 0 {
      entries.push("{wording.path(aligned.places.names_to(place))} {bytes}")
    }
  }

  entries.sorted().join(", ")
}

test "a file that's added, deleted or resized changes its own folder" {
  expect growth_between("a/f 10, b/f 20, c/d/f 30", "a/f 15, b/f 18, g 7")
    == "./ 7, a/ 5, b/ -2, c/d/ -30"
}

test "a move adds no growth, unless the file grew too" {
  expect growth_between("a/f #1 10", "b/c/g #1 10") == ""
  expect growth_between("a/f #1 10", "b/c/g #1 13") == "b/c/ 3"
}

test "a copy is new data, even with the inode of a deleted file" {
  expect growth_between("a/f #1 10", "b/f #2 10") == "a/ -10, b/ 10"
  expect growth_between("a/f #1 @1 10", "b/f #1 @2 10") == "a/ -10, b/ 10"
}

test "adding or removing a hard link changes nothing" {
  expect growth_between("b/f #1 10", "a/f #1 10, b/f #1 10") == ""
  expect growth_between("a/f #1 10, b/f #1 10", "b/f #1 10") == ""
}

test "changes in a renamed folder are booked to its new name" {
  expect growth_between("a/ #1, a/f #2 10, a/x/f 5", "b/ #1, b/f #3 10") == "b/x/ -5"
}

test "a folder that was made again is the same place" {
  expect growth_between("a/ #1 4, a/f #2 10", "a/ #3 4, a/f #4 11") == "a/ 1"
}
