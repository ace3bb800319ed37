import ./samples { tree }
import ./statement
import ./wording

fn presences(before: Str, after: Str) -> Text {
  changes = statement.compare(tree(before), tree(after), 5).changes
  changes.map(change => "{wording.path(change.names)} {change.presence.name}").join(", ")
}

test "a renamed folder isn't new, and one that's made under its old name is" {
  expect presences("a/ #1", "b/ #1, b/f 10") == "b/ in_both"
  expect presences("a/ #1", "b/ #1, a/ #2, a/f 10") == "a/ new"
  expect presences("a/ #1, a/x/f 10", "b/ #1") == "b/x/ gone"
}

test "a path where a hidden folder was isn't gone, though another folder there is" {
  expect presences("a/ #1, a/x/ #2, b/ #3, b/x/f 10", "c/ #1 denied, a/ #3") == "a/x/ unknown"
  expect presences("a/ #1, a/x/f 10, b/ #2, b/x/ #3", "a/ #2, b/ #4 denied") == "a/x/ unknown"
}
