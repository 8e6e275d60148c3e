// What `Pool.collect` returns.

import ./ledger { Account, Ledger }
import ./totals { WordTotals }

// The totals of the tagged blocks that were live in one interval. It shares nothing with its pool.
pub type Report {
  ledger: Ledger,
  live_totals: LiveTotals,
  // The positions in the ledger of the accounts that have entries, or none if they all do.
  listed: List<Int>?,
}

// Where a live block's totals are found. A Map is keyed by position in the ledger, since a list
// would need an item for each freed block too.
internal type LiveTotals = by_offset(WordTotals) | by_account(Map<Int, List<i128>>)

// One block's part of a report, which it borrows from.
pub type Entry {
  pub readonly tag: Int,
  pub readonly size: Size,
  pub readonly is_freed: Bool,
  words: Words,
}

type Words = narrow([Int]) | wide([i128])

internal fn Report.new(
  take ledger: Ledger,
  take live_totals: LiveTotals,
  take listed: List<Int>?,
) -> Report {
  Report { ledger, live_totals, listed }
}

// Returns the total of one word of the live block whose account is at `position`.
internal inline fn LiveTotals.at(self, position: Size, account: Account, index: Size) -> i128 {
  claim @get(position, account, index) == result

  match self {
    :by_offset(totals) => totals.at(account.offset + index)
    :by_account(totals) => totals[position][index]
  }
}

// Returns an entry for each block that wasn't skipped, in order of allocation.
pub fn Report.entries(self) -> List<Entry> {
  claim result.size == @positions().size
  claim every index, entry in result { @shows(@positions()[index], entry) }

  if @listed is some(positions) { return positions.map(position => @entry(position)) }
  List.filled_by(@ledger.accounts.size, position => @entry(position))
}

fn Report.entry(self, position: Size) -> Entry {
  claim @shows(position, result)

  account = @ledger.accounts[position]
  (offset, size) = (account.offset, account.size)
  words: Words = if account.kept_at is some(start) {
    :wide(@ledger.freed_totals[start..start + size])
  } else {
    match @live_totals {
      :by_offset(:narrow(totals)) => :narrow(totals[offset..offset + size])
      :by_offset(:wide(totals)) => :wide(totals[offset..offset + size])
      :by_account(totals) => :wide(totals[position])
    }
  }

  Entry { tag: account.tag, size, is_freed: not account.is_live(), words }
}

// Returns the total of a counter, or of one word of a table, at the end of the interval or when the
// block was freed.
pub fn Entry.total(self, index: Int = 0) -> i128 {
  require 0 <= index < @size
  claim @get(index) == result

  match @words {
    :narrow(totals) => totals[index]
    :wide(totals) => totals[index]
  }
}

// Returns the total of each of the block's words.
pub fn Entry.totals(self) -> List<i128> {
  claim result.size == @size and every index, total in result { @get(index) == total }

  List.filled_by(@size, index => @total(index))
}

// The definitions below are only for claims.

// The blocks that a report has totals for.
internal spec fn Report.accounts(self) -> [Account] { @ledger.accounts }

// The positions among those of the blocks that it has entries for.
internal spec fn Report.positions(self) -> [Int] {
  if @listed is some(positions) { positions } else { range_list(0, @ledger.accounts.size) }
}

// One of the totals of the block at `position`.
internal spec fn Report.get(self, position: Int, index: Int) -> Int? {
  account = @ledger.accounts.get(position) else return none
  if account.is_live() {
    @live_totals.get(position, account, index)
  } else {
    @ledger.kept(account, index)
  }
}

internal spec fn LiveTotals.get(self, position: Int, account: Account, index: Int) -> Int? {
  match self {
    :by_offset(totals) => totals.get(account.offset + index)
    :by_account(totals) => if totals.get(position) is some(words) and 0 <= index < words.size {
      words[index]
    } else {
      none
    }
  }
}

spec fn Entry.get(self, index: Int) -> Int? {
  match @words {
    :narrow(totals) => totals.get(index)
    :wide(totals) => if 0 <= index < totals.size { totals[index] } else { none }
  }
}

// Whether `entry` says what the report has at `position`.
spec fn Report.shows(self, position: Int, entry: Entry) -> Bool {
  @accounts().get(position) is some(account)
    and entry.tag == account.tag
    and entry.size == account.size
    and entry.is_freed != account.is_live()
    and every index in 0..entry.size { entry.get(index) == @get(position, index) }
}
