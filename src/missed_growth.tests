import ./blame
import ./places { top }
import ./samples { changed_places, spread }
import ./wording

// Takes the change in each folder's own files, which get one line.
fn missed(changes: [(Text, Int)]) -> Text? {
  (tree, growth) = changed_places(changes)
  shares = blame.explain(tree, growth, 1, top, :growth_first).shares
  found = try find(tree, growth, shares, :growth_first)
  "{found.bytes} in {wording.path(found.folder)}"
}

test "exactly 1% of the growth may be missed, and any amount if nothing shrank" {
  expect missed([("a", -1), ("x", 9900), ("y", 100)]) is none
  expect missed([("a", -1), ("x", 9899), ("y", 100)]) == "100 in y/"
  expect missed([("x", 9899), ("y", 9000)]) is none
}

test "the folder has to hold more than half, and may be the top" {
  line: List<(Text, Int)> = [("a", -1), ("x", 900)]
  expect missed(line + [("p/q/r", 50), ("p/q/s", 50)]) == "100 in p/q/"
  expect missed(line + [("p/q/r", 51), ("p/q/s", 50)]) == "101 in p/q/r/"
  expect missed(line + [("p", 50), ("q", 50)]) == "100 in ./"
}

test "growth inside a line isn't missed, even if a cleanup there cancels some" {
  expect missed(spread("mail", 25, 2) + [("mail/trash", -10)]) is none
  expect missed(spread("mail", 25, 2) + [("mail/trash", -60)]) == "48 in mail/"
}
