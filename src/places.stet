// One tree of folder paths, which two surveys can share. Each path is a *place*, with a number.

pub const top = 0

pub data Place { parent: Size, name: Text }

pub type Places {
  pub readonly all: List<Place> = [Place { parent: top, name: "" }],
  by_name: Map<(Size, Text), Size> = Map(),
}
  // A parent has a lower number than its children.
  claim @all.size > 0 and every i in 1..@all.size { @all[i].parent < i }
  // by_name lists every place but the top, so no two have the same parent and name.
  claim every i in 1..@all.size { @by_name.get((@all[i].parent, @all[i].name)) == i }
  claim every key, i in @by_name {
    0 < i < @all.size and @all[i].parent == key.0 and @all[i].name == key.1
  }

pub fn Places.new() -> Places { Places {} }

// Returns the place of that name in `parent`, and adds it if it's new.
pub fn Places.child(edit self, parent: Size, name: Text) -> Size {
  require parent < @all.size
  claim (old @all).is_prefix_of(@all)
  claim top < result < @all.size and @all[result].parent == parent and @all[result].name == name

  if @by_name.get((parent, name)) is some(known) { return known }
  @all.push(Place { parent, name })
  @by_name[(parent, name)] = @all.size - 1
  @all.size - 1
}

// Returns the place at the end of those names, if there is one.
pub fn Places.find(self, names: [Text]) -> Size? {
  var at: Size = top
  for name in names { at = try @by_name.get((at, name)) }
  at
}

pub spec fn Places.is_within(self, inner: Int, outer: Int) -> Bool {
  decreases max(inner, 0)
  claim if result { outer <= inner }

  inner == outer or (top < inner < @all.size and @is_within(@all[inner].parent, outer))
}

pub spec fn Places.path(self, place: Int) -> [Text] {
  decreases max(place, 0)

  if top < place < @all.size { @path(@all[place].parent) + [@all[place].name] } else { [] }
}

pub proof fn paths_differ(tree: Places, a: Int, b: Int) {
  require 0 <= a < tree.all.size, 0 <= b < tree.all.size
  decreases a
  claim (tree.path(a) == tree.path(b)) == (a == b)

  if a > top and b > top { paths_differ(tree, tree.all[a].parent, tree.all[b].parent) }
}

pub proof fn paths_nest(tree: Places, inner: Int, outer: Int) {
  require 0 <= inner < tree.all.size, 0 <= outer < tree.all.size
  decreases inner
  claim tree.path(outer).is_prefix_of(tree.path(inner)) == tree.is_within(inner, outer)

  paths_differ(tree, inner, outer)
  if inner > top { paths_nest(tree, tree.all[inner].parent, outer) }
}

// Says of each place whether it's one of `roots`, or below one.
pub fn Places.mark_within(self, roots: [Size]) -> List<Bool> {
  claim result.size == @all.size
  claim every at, mark in result {
    mark == any root in roots { @is_within(at, root) }
  }

  var marks = List<Bool>()
  for at, place in @all {
    marks.push(roots.has(at) or (at != top and marks[place.parent]))
  }

  marks
}

// Says of each place whether it's one of `inner`, or above one.
pub fn Places.mark_above(self, inner: [Size]) -> List<Bool> {
  claim result.size == @all.size
  claim every place in inner {
    every at, mark in result {
      if @is_within(place, at) { mark }
    }
  }

  var marks = List.filled(@all.size, false)
  for at in inner { marks[at] = true }
  for at in reverse 1..marks.size {
    invariant marks.size == @all.size
      and every place in inner { place < marks.size and marks[place] }

    // Each place that's done has passed its mark on to its parent.
    invariant every done in at..marks.size {
      if marks[done] { marks[@all[done].parent] }
    }

    if marks[at] { marks[@all[at].parent] = true }
  }

  prove every place in inner {
    every at, mark in marks {
      if @is_within(place, at) { mark }
    }
  } by {
    marks_reach_up(self, marks, place, at)
  }

  marks
}

proof fn marks_reach_up(tree: Places, marks: [Bool], inner: Int, outer: Int) {
  require marks.size == tree.all.size, 0 <= inner < marks.size, 0 <= outer < marks.size
  require every at in 1..marks.size {
    if marks[at] { marks[tree.all[at].parent] }
  }

  decreases inner
  claim if marks[inner] and tree.is_within(inner, outer) { marks[outer] }

  if inner > top { marks_reach_up(tree, marks, tree.all[inner].parent, outer) }
}

// Returns the innermost place that holds both.
pub fn Places.common_ancestor(self, a: Size, b: Size) -> Size {
  var (low, high) = (min(a, b), max(a, b))
  while low != high {
    parent = @all[high].parent
    (low, high) = (min(low, parent), max(low, parent))
  }

  low
}

// Returns the child of `ancestor` that holds `place`, or `ancestor` if the two are the same.
pub fn Places.branch_toward(self, ancestor: Size, place: Size) -> Size {
  var at = place
  while at > ancestor and @all[at].parent != ancestor { at = @all[at].parent }
  at
}

// Returns the names on the way from the top to a place.
pub fn Places.names_to(self, place: Size) -> List<Text> {
  claim result == @path(place)

  var names = List<Text>(), at = place
  while at != top {
    invariant @path(at) + names.reversed() == @path(place)

    names.push(@all[at].name)
    at = @all[at].parent
  }

  names.reversed()
}

test "a path has one number" {
  var places = Places()
  a = places.child(top, "a")
  inner = places.child(a, "a")
  expect a != inner and places.child(top, "a") == a and places.child(a, "a") == inner
  expect places.names_to(inner).join("/") == "a/a" and places.names_to(top).is_empty()
  expect places.find(["a", "a"]) == inner and places.find(["a", "b"]) is none
}

test "two places meet at their common ancestor" {
  var places = Places()
  a = places.child(top, "a")
  b = places.child(a, "b")
  c = places.child(a, "c")
  d = places.child(b, "d")
  expect places.common_ancestor(c, d) == a and places.common_ancestor(d, b) == b
  expect places.branch_toward(a, d) == b and places.branch_toward(a, a) == a
}
