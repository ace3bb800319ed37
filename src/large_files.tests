import random
import system
import ./model { View, is_within, true_files }
import ./outputs { look }
import ./samples { Seed, tree }
import ./worlds

const mib = 1 << 20

fn lists_for(written: Str, before: Survey, after: Survey, max_lines: Size) -> FileLists {
  found = look(before, after, written, max_lines)
  found.files else panic("both surveys have names")
}

fn FileChange.path(self) -> Text { (@folder + [@name]).join("/") }

// Sizes are in MiB.
fn listed(before: Str, after: Str, written: Str = ".", max_lines: Size = 5) -> Text {
  lists = lists_for(written, tree(before), tree(after), max_lines)
  (lists.grew + lists.shrank)
    .map(file => "{wording.escaped(file.path())} {file.bytes / mib} {file.fate.name}")
    .join(", ")
}

test "a new or deleted file counts in full, and any other only its change" {
  expect listed(
    "a/old 3M, a/log 50M, a/db 9M, a/same 7M",
    "a/iso 300M, a/log 52M, a/db 8M, a/same 7M",
  ) == "a/iso 300 new, a/log 2 resized, a/old -3 gone, a/db -1 resized"
}

test "a change of less than 1 MiB isn't listed" {
  expect listed("", "f {mib - 1}, g {mib}") == "g 1 new"
  expect listed("f {mib - 1}, g {mib}", "") == "g -1 gone"
  expect listed("f 1, g 1", "f {mib}, g {mib + 1}") == "g 1 resized"
  expect listed("f {mib}, g {mib}", "f 1, g 0") == "g -1 earlier_name"
}

test "a folder's own blocks aren't a file" { expect listed("", "a/ #1 5M") == "" }

test "a file that moved is listed only for its change, where it is now" {
  expect listed("a/f #1 9M", "b/g #1 9M") == ""
  expect listed("a/f #1 9M", "b/g #1 11M", "b") == "b/g 2 resized"
  expect listed("a/f #1 9M", "b/g #1 11M", "a") == ""
  expect listed("a/f #1 9M", "b/g #1 10") == "b/f -8 earlier_name"
}

test "a file that's gone is in its folder's new name" {
  expect listed("a/ #1, a/x/f 9M", "b/ #1", "b/x") == "b/x/f -9 gone"
}

test "what's lost from view or came into view isn't listed, and replaces nothing" {
  expect listed("a/f 9M", "a/ denied") == "" and listed("a/ denied", "a/f 9M") == ""
  expect listed("a/f #1 9M, b/f #1 9M", "a/f #2 5M, b/ denied") == "a/f 5 new"
  expect listed("a/f #2 5M, b/ denied", "a/f #1 9M, b/f #1 9M") == "a/f -5 gone"
}

test "a file with several links is listed once, where it's booked" {
  after = "a/f #1 9M, a/g #1 9M, b/e #1 9M"
  expect listed("", after) == "a/f 9 new" and listed("", after, "b") == ""
}

test "a file that's written afresh counts as one with the file that had its path" {
  expect listed("dump #1 500M", "dump #2 510M") == "dump 10 replaced"
  expect listed("dump #1 @1 510M", "dump #1 @2 500M") == "dump -10 replaced"
  expect listed("dump #1 500M", "dump #2 500M") == ""
  expect listed("a/ #1, a/dump #2 500M", "b/ #1, b/dump #3 510M") == "b/dump 10 replaced"
}

test "a file isn't replaced if either one is small, or only moved" {
  expect listed("dump #1 500M", "dump #2 10") == "dump -500 gone"
  expect listed("dump #1 10", "dump #2 500M") == "dump 500 new"
  expect listed("log #1 9M", "log.1 #1 9M, log #2 4M") == "log 4 new"
  expect listed("dump #1 9M, next #2 7M", "dump #2 7M") == "dump -9 gone"
}

test "of two gone files that are booked to one path, the one that had it is replaced" {
  (first, second) = each((3, 4), (4, 3))
  expect listed("a/ #1, a/f #{first} 5M, b/ #2, b/f #{second} 9M", "a/ #2, a/f #5 7M")
    == "a/f 2 replaced, a/f -9 gone"
}

test "each list has its own lines, and ties are in byte order" {
  expect listed("p 1M, q 3M, r 2M", "a 2M, b 1M, c 3M", max_lines: 2)
    == "c 3 new, a 2 new, q -3 gone, r -2 gone"
  expect listed("", "c/d 1M, c0 1M, c-d 1M, Z 1M") == "Z 1 new, c-d 1 new, c/d 1 new, c0 1 new"

  (low, high) = (system.decode_file_name([0x80]), system.decode_file_name([0xff]))
  expect listed("", "{high} 1M, é 1M, {low} 1M", max_lines: 2) == `\x80 1 new, é 1 new`
}

test "the largest are found among many files" {
  after = List.filled_by(500, i => "f{i} #{i} {if i % 240 == 5 { 2 } else { 1 }}M").join(",")
  expect listed("", after, max_lines: 4) == "f245 2 new, f485 2 new, f5 2 new, f0 1 new"
}

// What follows checks the lists against model.tests.

fn lines(files: [FileChange]) -> List<(Int, Text, Text)> {
  files.map(file => (-file.bytes.abs(), file.path(), "{file.fate.name}"))
}

test "each folder's lists agree with the model" (seed: Seed) {
  var rng = random.new(seed)
  for _ in 0..4 {
    (early, late) = worlds.draw(edit rng)
    (before, after) = (View(early.enlarged()), View(late.enlarged()))
    truth = true_files(before, after)
    for path in Set.of(truth.map(file => copy file.folder) + [[]]) {
      lists = lists_for(wording.path(path), before.survey(), after.survey(), 100)
      own = truth.filter(file => is_within(file.folder, path))
      expect lines(lists.grew).sorted() == lines(own.filter(file => file.bytes >= mib)).sorted()
      expect lines(lists.shrank).sorted() == lines(own.filter(file => file.bytes <= -mib)).sorted()

      first = lists_for(wording.path(path), before.survey(), after.survey(), 2)
      expect first.grew == lists.grew.first_items(2) and first.shrank == lists.shrank.first_items(2)
      expect [lists.grew, lists.shrank].all(
        files => lines(files).map(line => (line.0, copy line.1)).is_sorted()
      )
    }
  }
}
