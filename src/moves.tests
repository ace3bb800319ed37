import ./samples { tree }
import ./wording

fn moves_between(before: Str, after: Str, max_lines: Size = 5) -> Text {
  (was, now) = (tree(before), tree(after))
  pairs = pairing.pair_up(was, now)
  find(pairs, alignment.align(was, now, pairs), max_lines)
    .map(move => "{wording.path(move.from)} {wording.path(move.to)} {move.bytes} {move.files}")
    .join(", ")
}

test "a file that changed folders moved, and one that was renamed in place didn't" {
  expect moves_between("a/f #1 10, a/g #2 5", "b/f #1 10, a/h #2 5") == "a/ b/ 10 1"
}

test "a folder's move is one line, however much is in it" {
  before = "x/a/ #1 4, x/a/f #2 10, x/a/s/f #3 20, x/a/t/u/f #4 30"
  expect moves_between(before, before.replace("x/a/", "y/a/")) == "x/a/ y/a/ 64 3"
  expect moves_between(before, before.replace("x/a/", "b/")) == "x/a/ b/ 64 3"
  expect moves_between(before, before.replace("x/a/", "x/a/a/")) == "x/a/ x/a/a/ 64 3"
}

test "only the bytes that were there both times moved" {
  expect moves_between("a/f #1 10, a/g #2 7", "b/f #1 99, b/g #2 3") == "a/ b/ 13 2"
}

test "a swap is two moves" {
  expect moves_between("a/f #1 10, b/f #2 20", "b/f #1 10, a/f #2 20") == "b/ a/ 20 1, a/ b/ 10 1"
}

test "a new link isn't a move until the old one is gone" {
  expect moves_between("b/f #1 10", "a/f #1 10, b/f #1 10") == ""
  expect moves_between("a/f #1 10, b/f #1 10", "b/f #1 10, c/f #1 10") == ""
  expect moves_between("a/f #1 10, b/f #1 10", "c/f #1 10") == "a/ c/ 10 1"
}

test "a file with several links moves along with one of its folders" {
  before = "a/ #1, b/ #2, a/f #3 10, b/f #3 10"
  expect moves_between(before, "y/ #2, z/ #1, y/f #3 10, z/f #3 10") == "a/ z/ 10 1, b/ y/ 0 0"
  expect moves_between(before, "a/ #1, y/ #2, y/f #3 10") == "b/ y/ 10 1"
}

test "small moves are merged when there are too many, and a large one keeps its line" {
  before = "p/q/1/f #1 3, p/q/2/f #2 2, p/q/3/f #3 1, p/big/f #4 90"
  after = "z/all/f #1 3, z/all/g #2 2, z/all/h #3 1, z/f #4 90"
  expect moves_between(before, after, 2) == "p/big/ z/ 90 1, p/q/ z/all/ 6 3"
  expect moves_between(before, after, 4).count(",") == 3
}

test "small moves to different branches aren't merged" {
  expect moves_between("p/f #1 3, p/g #2 2, p/h #3 1", "x/f #1 3, y/g #2 2, z/h #3 1", 1)
    == "p/ x/ 3 1, p/ y/ 2 1, p/ z/ 1 1"
}
