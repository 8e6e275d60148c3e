// What `Pool.collect` returns.

import ./ledger { Ledger }

// The totals of every tagged block that was live in one interval. It shares nothing with its pool.
pub type Report { ledger: Ledger, live_totals: List<List<i128>> }

// One block's part of a report, which it borrows from.
pub type Entry {
  pub readonly tag: Int,
  pub readonly size: Size,
  pub readonly is_freed: Bool,
  words: [i128],
}

// `live_totals` has each live block's totals at the position of its account.
internal fn Report.new(take ledger: Ledger, take live_totals: List<List<i128>>) -> Report {
  Report { ledger, live_totals }
}

// Returns an entry for each block, in order of allocation.
pub fn Report.entries(self) -> List<Entry> {
  List.filled_by(@ledger.accounts.size, position => @entry(position))
}

fn Report.entry(self, position: Size) -> Entry {
  account = @ledger.accounts[position]
  words = if account.kept_at is some(start) {
    @ledger.freed_totals[start..start + account.size]
  } else {
    @live_totals[position][..]
  }

  Entry { tag: account.tag, size: account.size, is_freed: not account.is_live(), words }
}

// Returns the total of a counter, or of one word of a table, at the end of the interval or when the
// block was freed.
pub fn Entry.total(self, index: Int = 0) -> i128 {
  require 0 <= index < @size

  @words[index]
}

// Returns the total of each of the block's words.
pub fn Entry.totals(self) -> List<i128> { List.filled_by(@size, index => @total(index)) }
