import ./outputs { summary }

test "a folder that became unreadable is lost from view, with all that was below it" {
  obstacle = each(Obstacle.all).name
  expect summary("a/f 10, a/b/c/f 20, d/f 7", "a/ {obstacle}, d/") == "d/ -7, lost a/ -30"
  expect summary("a/f 10, f 1", "./ {obstacle}") == "lost ./ -11"
}

test "a folder that became readable isn't growth" {
  expect summary("a/ denied, d/", "a/f 10, a/b/c/f 20, d/f 7") == "d/ 7, revealed a/ 30"
}

test "an empty folder is listed when it becomes unreadable, and not when it stays so" {
  expect summary("a/b/", "a/ denied") == "lost a/ 0"
  expect summary("a/ denied", "a/ denied") == ""
}

test "a folder is followed if it's renamed and becomes unreadable" {
  expect summary("a/ #1, a/f 10", "x/b/ #1 denied") == "lost x/b/ -10"
  expect summary("a/ #1 denied", "x/b/ #1, x/b/f 10") == "revealed x/b/ 10"
}

test "a folder that left an unreadable parent has its own line, if it's unreadable too" {
  (open, shut) = ("a/ #1, a/g 1, a/x/ #2, a/x/y/f 90", "a/ #1 denied, b/x/ #2 denied")
  expect summary(open, shut) == "lost b/x/ -90, lost a/ -1"
  expect summary(shut, open) == "revealed a/x/ 90, revealed a/ 1"
}

test "a mount hides a folder whose parent was renamed" {
  expect summary("a/ #1, a/m/ #2 4, a/m/f 10", "b/ #1, b/m/ mount_point") == "lost b/m/ -14"
}

test "an unreadable folder that takes another's name may hold its files" {
  expect summary("a/ #1, a/f 10", "b/ #1, a/ #2 denied") == "lost a/ -10"
}

test "a deleted folder is freed, even if an unreadable one got its inode" {
  expect summary("a/ #1 @1, a/f 10", "b/ #1 @2 denied") == "a/ -10"
}

test "a folder that's made again on its own inode is freed, even beside an obstacle" {
  expect summary("b/ #1 @none read_error, b/c/f 10", "./ read_error, b/ #1 @none")
    == "b/c/ -10, lost ./ 0, revealed b/ 0"
}

test "what's still seen elsewhere isn't lost" {
  expect summary("a/f #1 10, a/g 5", "a/ denied, b/f #1 10") == "lost a/ -5"
}

test "a file isn't freed while one of its links is out of view" {
  expect summary("a/f #1 10, b/f #1 10", "a/, b/ denied") == "lost b/ -10"
  expect summary("a/f #1 10, b/f #1 10", "a/ denied, b/") == "lost a/ -10"
}

test "a file isn't growth if any one of its links came into view" {
  expect summary("a/, b/ denied", "a/f #1 10, b/f #1 10") == "revealed b/ 10"
  expect summary("a/ denied, b/", "a/f #1 10, b/f #1 10") == "revealed a/ 10"
  expect summary("a/, b/, c/ denied", "a/f #1 10, b/f #1 10, c/f #1 10") == "revealed c/ 10"
}
