// Lists the large files that grew or shrank the most.
part proofs/large_files

import ./alignment { Alignment }
import ./comparison { Comparison }
import ./harm
import ./ledger
import ./pairing { Pair }
import ./places { Places }
import ./rules
import ./survey { Item, Survey, large_file_bytes }
import ./visibility { Covers, cover_of }
import ./wording

// A file has its `earlier_name` if it's now too small for the later survey to name.
pub type Fate = resized | earlier_name | new | gone | replaced

pub data FileChange { folder: List<Text>, name: Text, fate: Fate, bytes: Int }

// Each list has its largest change first.
pub data FileLists { grew: List<FileChange>, shrank: List<FileChange> }

// Each file changed by at least 1 MiB, the way that its list says.
pub spec fn FileLists.are_true(self, before: Survey, after: Survey) -> Bool {
  (every file in @grew { file.bytes >= 1 << 20 and file.is_true(before, after) })
    and every file in @shrank { file.bytes <= -(1 << 20) and file.is_true(before, after) }
}

spec fn FileChange.is_true(self, before: Survey, after: Survey) -> Bool {
  is_due(@folder, @name, @fate, @bytes, before, after)
}

// The surveys have such a file at that path, and the figure is what it added less what it freed.
spec fn is_due(
  folder: [Text],
  name: Text,
  fate: Fate,
  bytes: Int,
  before: Survey,
  after: Survey,
) -> Bool {
  match fate {
    :resized | :earlier_name | :new => any now in after.items {
      is_later_file(now, folder, name, fate, before, after)
        and bytes == rules.added_bytes(after, now, before)
    }
    :gone => any was in before.items {
      is_gone_file(was, folder, name, before, after)
        and bytes == -rules.freed_bytes(before, was, after)
    }
    :replaced => any now in after.items {
      is_later_file(now, folder, name, :new, before, after) and any was in before.items {
        is_gone_file(was, folder, name, before, after)
          and bytes == rules.added_bytes(after, now, before) - rules.freed_bytes(before, was, after)
      }
    }
  }
}

spec fn is_later_file(
  now: Item,
  folder: [Text],
  name: Text,
  fate: Fate,
  before: Survey,
  after: Survey,
) -> Bool {
  folder == rules.path(after, now.folder) and match rules.twin(after, now, before) {
    none =>
      fate is :new and after.name_of(now) == name and not rules.is_out_of_sight(after, now, before)
    some(was) => if after.name_of(now) is some(later) {
      fate is :resized and name == later
    } else {
      fate is :earlier_name and before.name_of(was) == name
    }
  }
}

spec fn is_gone_file(was: Item, folder: [Text], name: Text, before: Survey, after: Survey) -> Bool {
  folder == rules.followed_path(before, was.folder, after)
    and before.name_of(was) == name
    and rules.twin(before, was, after) is none
    and not rules.is_out_of_sight(before, was, after)
}

// The same as a FileChange, before its folder's path is spelled out.
data Entry { place: Size, name: Text, fate: Fate, bytes: Int }

// In a deep tree, the paths of all the files would take gigabytes.
const paths_at_a_time = 200

// Lists the files among `pairs`. It's none if either survey has no file names.
pub fn list(compared: Comparison, pairs: [Pair], max_lines: Size) -> FileLists? {
  proved require every pair in pairs { compared.pairs.has(pair) }
  claim if result is some(files) {
    files.are_true(compared.before, compared.after)
      and (if harm.is_all_kept(compared.before, compared.after) { files.shrank.is_empty() })
      and if harm.is_all_kept(compared.after, compared.before) { files.grew.is_empty() }
  }

  Comparison { before, after, aligned, covers, .. } = compared
  if before.file_names is none or after.file_names is none { return none }

  proof ledger.pairs_agree_on_sight(compared.pairs, aligned, covers, before, after)
  entries = entries_for(before, after, pairs, aligned, covers)
  tree = aligned.places
  lists = FileLists {
    grew: largest(entries.filter(entry => entry.bytes >= large_file_bytes), tree, max_lines),
    shrank: largest(entries.filter(entry => entry.bytes <= -large_file_bytes), tree, max_lines),
  }

  proof kept_files_do_no_harm(lists, before, after)
  lists
}

// Joins each new file to any gone one that's booked to its path.
fn entries_for(
  before: Survey,
  after: Survey,
  pairs: [Pair],
  aligned: Alignment,
  covers: Covers,
) -> List<Entry> {
  proved require are_prepared(pairs, aligned, covers, before, after)
  claim every entry in result { entry.is_true(aligned.places, before, after) }

  var entries = List<Entry>(), gone = Map<(Size, Text), Entry>()
  for pair in pairs {
    // Each file in `gone` is really gone, and is kept under the path that it's booked to.
    invariant lists_gone(gone, aligned.places, before, after)

    entry = entry_for(before, after, pair, aligned, covers) else continue
    :only_before(was) = pair else {
      entries.push(entry)
      continue
    }

    // A renamed folder may have taken a deleted one's name, and each may have lost such a file.
    path = (entry.place, copy entry.name)
    rival = gone.get(path)
    if rival is not none and aligned.before.place[was.folder] != entry.place {
      entries.push(entry)
    } else {
      if rival is some(other) { entries.push(other) }
      gone[path] = entry
    }
  }

  for edit entry in entries {
    invariant every done in entries { done.is_true(aligned.places, before, after) }
    invariant lists_gone(gone, aligned.places, before, after)

    if entry.fate is :new and gone.swap_remove((entry.place, entry.name)) is some(earlier) {
      entry.fate = :replaced
      entry.bytes += earlier.bytes
    }
  }

  entries + gone.values()
}

// It's none if the item has no name, kept its size, or went out of sight or came into it.
fn entry_for(
  before: Survey,
  after: Survey,
  pair: Pair,
  aligned: Alignment,
  covers: Covers,
) -> Entry? {
  proved require aligned.has_paths_of(before, after),
    ledger.agrees_on_sight(pair, covers, before, after)
  claim if result is some(entry) {
    entry.is_true(aligned.places, before, after)
      and (entry.fate is :gone) == (pair is :only_before(_))
  }

  bytes = pair.change()
  if bytes == 0 { return none }
  match pair {
    :both(was, now) => {
      place = aligned.after.place[now.folder]
      if after.name_of(now) is some(name) { return Entry { place, name, fate: :resized, bytes } }
      Entry { place, name: try before.name_of(was), fate: :earlier_name, bytes }
    }
    :only_before(was) => {
      if cover_of(was, covers.before) is not none { return none }
      place = aligned.before.counterpart[was.folder]
      Entry { place, name: try before.name_of(was), fate: :gone, bytes }
    }
    :only_after(now) => {
      if cover_of(now, covers.after) is not none { return none }
      place = aligned.after.place[now.folder]
      Entry { place, name: try after.name_of(now), fate: :new, bytes }
    }
  }
}

fn largest(entries: [Entry], tree: Places, max_lines: Size) -> List<FileChange> {
  claim every file in result {
    any entry in entries { describes(file, entry, tree) }
  }

  var files = List<FileChange>()
  for batch in entries.chunks(paths_at_a_time) {
    files += batch.map(entry => FileChange {
      folder: tree.names_to(entry.place),
      name: entry.name,
      fate: entry.fate,
      bytes: entry.bytes,
    })

    files.sort_by(file => (-file.bytes.abs(), wording.file_sort_key(file.folder, file.name)))
    files.truncate(max_lines)
  }

  files
}
