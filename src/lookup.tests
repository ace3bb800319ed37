import system
import ./alignment
import ./pairing
import ./samples { tree }

fn found(written: Str, before: Str, after: Str, top: Str = "/t") -> Text? {
  (was, now) = (tree(before), tree(after))
  aligned = alignment.align(was, now, pairing.pair_up(was, now))
  wording.path(aligned.places.names_to(try find_folder(written, top, aligned)))
}

test "a folder is written as it's printed or as a full path, and its last slash is optional" {
  expect found(each("a/b", "a/b/", "/t/a/b", "/t/a/b/", "./a/b"), "", "a/b/") == "a/b/"
  expect found(each(".", "./", "/t", "/t/"), "", "a/b/") == "./"
  expect found("/a", "", "a/", top: "/") == "a/" and found("/", "", "a/", top: "/") == "./"
}

test "a part of a name, a file and a path outside the top aren't folders" {
  written = each("", "a/b", "bo", "a/bo/f", "a/..", "/", "/a", "/ta", "/ta/a", "/u/a", "t/a")
  expect found(written, "a/bo/f 1", "a/bo/f 1") is none
}

test "a folder may be in either survey, or gone from a parent that has a new name" {
  (before, after) = ("a/ #1, a/gone/", "b/ #1, b/new/")
  path = each("a/", "a/gone/", "b/", "b/gone/", "b/new/")
  expect found(path, before, after) == path
  expect found("a/new", before, after) is none
}

test "a path has a statement's escapes, and a full one may do without" {
  odd = system.decode_file_name([0x1b, 0xff, '\\'])
  printed = `\x1b\xff\\/`
  expect found(each(printed, "/t/{printed}", "/t/{odd}"), "", "{odd}/") == printed
  expect found(each(`/\x1b\xff\\/a`, "/{odd}/a"), "", "a/", top: "/{odd}") == "a/"
  expect found(odd, "", "{odd}/") is none
}

test "a name that looks like an escape isn't taken for another" {
  folders = `a\\b/, a\b/`
  expect found(`a\\b`, "", folders) == `a\\b/` and found(`a\\\\b`, "", folders) == `a\\\\b/`
  expect found(`/t/a\b`, "", folders) == `a\\b/` and found(`/t/a\\b`, "", folders) == `a\\\\b/`
  expect found(`a\x2fb`, "", "a/b/") is none
}
