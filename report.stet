// What `Pool.collect` returns.

import ./ledger { Ledger }
import ./totals { WordTotals }

// The totals of every tagged block that was live in one interval. It shares nothing with its pool.
pub type Report { ledger: Ledger, live_totals: LiveTotals }

// Where a live block's totals are found.
internal type LiveTotals = by_offset(WordTotals) | by_account(List<List<i128>>)

// One block's part of a report, which it borrows from.
pub type Entry {
  pub readonly tag: Int,
  pub readonly size: Size,
  pub readonly is_freed: Bool,
  words: Words,
}

type Words = narrow([Int]) | wide([i128])

internal fn Report.new(take ledger: Ledger, take live_totals: LiveTotals) -> Report {
  Report { ledger, live_totals }
}

// Returns an entry for each block, in order of allocation.
pub fn Report.entries(self) -> List<Entry> {
  List.filled_by(@ledger.accounts.size, position => @entry(position))
}

fn Report.entry(self, position: Size) -> Entry {
  account = @ledger.accounts[position]
  (offset, size) = (account.offset, account.size)
  words: Words = if account.kept_at is some(start) {
    :wide(@ledger.freed_totals[start..start + size])
  } else {
    match @live_totals {
      :by_offset(:narrow(totals)) => :narrow(totals[offset..offset + size])
      :by_offset(:wide(totals)) => :wide(totals[offset..offset + size])
      :by_account(totals) => :wide(totals[position])
    }
  }

  Entry { tag: account.tag, size, is_freed: not account.is_live(), words }
}

// Returns the total of a counter, or of one word of a table, at the end of the interval or when the
// block was freed.
pub fn Entry.total(self, index: Int = 0) -> i128 {
  require 0 <= index < @size

  match @words {
    :narrow(totals) => totals[index]
    :wide(totals) => totals[index]
  }
}

// Returns the total of each of the block's words.
pub fn Entry.totals(self) -> List<i128> { List.filled_by(@size, index => @total(index)) }
