// Turns what's known of entries and places into the words of rules.stet.
part of large_files

spec fn are_prepared(
  pairs: [Pair],
  aligned: Alignment,
  covers: Covers,
  before: Survey,
  after: Survey,
) -> Bool {
  aligned.has_paths_of(before, after)
    and every pair in pairs { ledger.agrees_on_sight(pair, covers, before, after) }
}

spec fn Entry.is_true(self, tree: Places, before: Survey, after: Survey) -> Bool {
  is_due(tree.path(@place), @name, @fate, @bytes, before, after)
}

spec fn lists_gone(
  gone: Map<(Size, Text), Entry>,
  tree: Places,
  before: Survey,
  after: Survey,
) -> Bool {
  every path, entry in gone {
    entry.fate is :gone
      and entry.place == path.0
      and entry.name == path.1
      and entry.is_true(tree, before, after)
  }
}

spec fn describes(file: FileChange, entry: Entry, tree: Places) -> Bool {
  file.folder == tree.path(entry.place)
    and file.name == entry.name
    and file.fate == entry.fate
    and file.bytes == entry.bytes
}

proof fn kept_files_do_no_harm(files: FileLists, before: Survey, after: Survey) {
  require files.are_true(before, after)
  claim if harm.is_all_kept(before, after) { files.shrank.is_empty() }
  claim if harm.is_all_kept(after, before) { files.grew.is_empty() }

  harm.rules_free_nothing(before, after)
}
