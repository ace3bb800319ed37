// The steps that every statement starts from, whichever folder it's of.
import ./alignment { Alignment }
import ./harm
import ./ledger { Ledger }
import ./pairing { Pair }
import ./rules
import ./survey { Survey }
import ./visibility { Covers }

// Two surveys laid over each other, with the change in each item booked to a folder.
pub type Comparison {
  pub readonly before: read Survey,
  pub readonly after: read Survey,
  pub readonly pairs: List<Pair>,
  pub readonly aligned: Alignment,
  pub readonly covers: Covers,
  pub readonly books: Ledger,
}
  claim ledger.is_prepared(@pairs, @aligned, @covers, @before, @after)
  claim ledger.is_booked(@books.growth, @pairs, @aligned, @covers)
  claim @books.lost.size == @covers.before.size
  claim if harm.is_all_kept(@before, @after) {
    every bytes in @books.growth { bytes >= 0 }
  }
  claim if harm.is_all_kept(@after, @before) {
    every bytes in @books.growth { bytes <= 0 }
  }

pub fn Comparison.new(before: Survey, after: Survey) -> Comparison {
  claim identical(result.before, before) and identical(result.after, after)

  // The books balance, and a statement only shares them out.
  claim result.books.growth.sum() + result.books.lost.sum() + result.books.revealed.sum()
    == after.items.sum(item => item.bytes) - before.items.sum(item => item.bytes)
  claim result.books.lost.sum() == -before.items.sum(was => rules.unseen_bytes(before, was, after))
  claim result.books.revealed.sum()
    == after.items.sum(now => rules.unseen_bytes(after, now, before))

  pairs = pairing.pair_up(before, after)
  aligned = alignment.align(before, after, pairs)
  covers = visibility.find_covers(before, after, aligned)
  books = ledger.book(pairs, aligned, covers)

  proof ledger.kept_pairs_do_no_harm(pairs, aligned, covers, before, after)
  proof ledger.unseen_adds_up(pairs, aligned, covers, before, after)
  Comparison { before, after, pairs, aligned, covers, books }
}
