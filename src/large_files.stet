// Lists the large files that grew or shrank the most.
import system
import ./alignment { Alignment }
import ./pairing { Pair }
import ./places { Places }
import ./survey { Survey, large_file_bytes }
import ./visibility { Covers, cover_of }

// A file has its `earlier_name` if it's now too small for the later survey to name.
pub type Fate = resized | earlier_name | new | gone | replaced

pub data FileChange { folder: List<Text>, name: Text, fate: Fate, bytes: Int }

// Each list has its largest change first.
pub data FileLists { grew: List<FileChange>, shrank: List<FileChange> }

// The same as a FileChange, before its folder's path is spelled out.
data Entry { place: Size, name: Text, fate: Fate, bytes: Int }

// In a deep tree, the paths of all the files would take gigabytes.
const paths_at_a_time = 200

// It's none if either survey has no file names.
pub fn list(
  before: Survey,
  after: Survey,
  pairs: [Pair],
  aligned: Alignment,
  covers: Covers,
  max_lines: Size,
) -> FileLists? {
  if before.file_names is none or after.file_names is none { return none }

  entries = entries_for(before, after, pairs, aligned, covers)
  FileLists {
    grew: largest(
      entries.filter(entry => entry.bytes >= large_file_bytes),
      aligned.places,
      max_lines,
    ),
    shrank: largest(
      entries.filter(entry => entry.bytes <= -large_file_bytes),
      aligned.places,
      max_lines,
    ),
  }
}

// Joins each new file to any gone one that's booked to its path.
fn entries_for(
  before: Survey,
  after: Survey,
  pairs: [Pair],
  aligned: Alignment,
  covers: Covers,
) -> List<Entry> {
  var entries = List<Entry>(), gone = Map<(Size, Text), Entry>()
  for pair in pairs {
    entry = entry_for(before, after, pair, aligned, covers) else continue
    :only_before(was) = pair else {
      entries.push(entry)
      continue
    }

    // A renamed folder may have taken a deleted one's name, and each may have lost such a file.
    path = (entry.place, copy entry.name)
    rival = gone.get(path)
    if rival is not none and aligned.before.place[was.folder] != entry.place {
      entries.push(entry)
    } else {
      if rival is some(other) { entries.push(other) }
      gone[path] = entry
    }
  }

  for edit entry in entries {
    if entry.fate is :new and gone.swap_remove((entry.place, entry.name)) is some(earlier) {
      entry.fate = :replaced
      entry.bytes += earlier.bytes
    }
  }

  entries + gone.values()
}

// It's none if the item has no name, kept its size, or went out of sight or came into it.
fn entry_for(
  before: Survey,
  after: Survey,
  pair: Pair,
  aligned: Alignment,
  covers: Covers,
) -> Entry? {
  bytes = pair.change()
  if bytes == 0 { return none }
  match pair {
    :both(was, now) => {
      place = aligned.after.place[now.folder]
      if after.name_of(now) is some(name) { return Entry { place, name, fate: :resized, bytes } }
      Entry { place, name: try before.name_of(was), fate: :earlier_name, bytes }
    }
    :only_before(was) => {
      if cover_of(was, covers.before) is not none { return none }
      place = aligned.before.counterpart[was.folder]
      Entry { place, name: try before.name_of(was), fate: :gone, bytes }
    }
    :only_after(now) => {
      if cover_of(now, covers.after) is not none { return none }
      place = aligned.after.place[now.folder]
      Entry { place, name: try after.name_of(now), fate: :new, bytes }
    }
  }
}

fn largest(entries: [Entry], tree: Places, max_lines: Size) -> List<FileChange> {
  var files = List<FileChange>()
  for batch in entries.chunks(paths_at_a_time) {
    files += batch.map(entry => FileChange {
      folder: tree.names_to(entry.place),
      name: entry.name,
      fate: entry.fate,
      bytes: entry.bytes,
    })

    files.sort_by(file => (-file.bytes.abs(), path_bytes(file)))
    files.truncate(max_lines)
  }

  files
}

// Text would sort the bytes that aren't UTF-8 out of their order.
fn path_bytes(file: FileChange) -> List<u8> {
  system.raw_name_bytes((file.folder + [file.name]).join("/"))
}
