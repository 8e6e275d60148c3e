// Lists the tagged blocks that the next report has to show, and keeps the totals of any that have
// been freed. It never touches a copy, and knows nothing of workers.

// A tagged block that has been live in the present interval.
pub data Account {
  tag: Int,
  serial: Size,
  offset: Size,
  size: Size,
  // Once the block is freed, this is where its totals start in the ledger's `freed_totals`.
  kept_at: Size? = none,
}
  // These are a Block's limits.
  where offset <= 1 << 55 and 1 <= size <= 1 << 55

pub fn Account.is_live(self) -> Bool { @kept_at is none }

pub type Ledger {
  // These are in order of allocation, and so of serial.
  pub readonly accounts: List<Account> = [],
  pub readonly freed_totals: List<i128> = [],
}

pub fn Ledger.new() -> Ledger { Ledger {} }

// Adds the account of a block that's newer than all the others.
pub fn Ledger.open(edit self, account: Account) { @accounts.push(account) }

// Returns the position of a block's account, or none if it has no tag.
pub fn Ledger.find(self, serial: Size) -> Size? {
  claim if result is some(found) { @accounts.get(found)?.serial == serial }
  claim if @is_valid() {
    every at, account in @accounts { (account.serial == serial) == (result == at) }
  }

  position = @accounts.partition_point(account => account.serial < serial)
  if @accounts.get(position)?.serial == serial { position } else { none }
}

// Records that a block has been freed with these totals.
pub fn Ledger.close(edit self, position: Size, totals: [i128]) {
  spec was = old self

  require position < @accounts.size, totals.size == @accounts[position].size
  claim if was.is_valid() { @is_valid() }
  claim @accounts == was.accounts.with_item_at(position, Account {
    ..was.accounts[position],
    kept_at: was.freed_totals.size,
  })

  claim every index, total in totals { @kept(@accounts[position], index) == total }
  claim if was.is_valid() { @keeps_totals(was) }

  @accounts[position].kept_at = @freed_totals.size
  @freed_totals.extend(totals)
}

pub fn Ledger.live_words(self) -> Int {
  @accounts.sum(account => if account.is_live() { Int(account.size) } else { 0 })
}

pub fn Ledger.live_positions(self) -> List<Int> {
  claim every position, account in @accounts { result.has(position) == account.is_live() }

  var positions = List<Int>()
  for position, account in @accounts {
    if account.is_live() { positions.push(position) }
  }

  positions
}

// Returns the ledger that the next interval starts with.
pub fn Ledger.carried_forward(self) -> Ledger {
  claim if @is_valid() { result.is_valid() }
  claim result.accounts == @accounts.filter(account => account.is_live())
  claim result.freed_totals.is_empty()

  Ledger { accounts: @accounts.filter(account => account.is_live()) }
}

// The definitions below are only for claims.

// Whether the accounts are in order, with no block twice, and each freed one has its totals.
pub spec fn Ledger.is_valid(self) -> Bool {
  (every later in 0..@accounts.size {
    every earlier in 0..later { @accounts[earlier].serial < @accounts[later].serial }
  })
    and every account in @accounts {
      if account.kept_at is some(start) { start + account.size <= @freed_totals.size }
    }
}

// The total that's kept for one word of a freed block.
pub spec fn Ledger.kept(self, account: Account, index: Int) -> Int {
  start = account.kept_at else return 0
  if 0 <= start + index < @freed_totals.size { @freed_totals[start + index] } else { 0 }
}

// Whether each block that had been freed still has the same totals.
pub spec fn Ledger.keeps_totals(self, was: Ledger) -> Bool {
  every account in was.accounts {
    every index in 0..account.size { @kept(account, index) == was.kept(account, index) }
  }
}
