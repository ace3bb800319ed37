// Finds the folder that a person means by a path.
import ./alignment { Alignment }
import ./wording

// Takes a path as a statement prints it, or a full one that starts with `top`. Returns the folder's
// place, or none if neither survey has it.
pub fn find_folder(written: Str, top: Str, aligned: Alignment) -> Size? {
  places = readings(written, top).filter_map(names => aligned.places.find(names))
  try places.first_where(place => is_folder(place, aligned))
}

// Returns each path from the top that may be meant, with the likeliest first.
fn readings(written: Str, top: Str) -> List<List<Text>> {
  if written.is_empty() { return [] }

  as_written = names_in(written)
  unescaped = as_written.filter_map(name => wording.unescaped(name))
  as_printed: List<List<Text>> = if unescaped.size == as_written.size { [unescaped] } else { [] }
  if not written.starts_with("/") { return as_printed }

  // A shell completes a full path with no escapes, and a statement's heading prints one with them.
  outer = names_in(top)
  ([as_written] + as_printed)
    .filter(names => names.first_items(outer.size) == outer)
    .map(names => copy names[outer.size..])
}

fn names_in(path: Str) -> List<Text> {
  path.split('/').filter(name => not name.is_empty() and name != ".").map(name => "{name}")
}

// The other places are where a new folder would have been, under its parent's old name.
fn is_folder(place: Size, aligned: Alignment) -> Bool {
  aligned.after.place.has(place)
    or aligned.before.place.has(place)
    or aligned.before.counterpart.has(place)
}
