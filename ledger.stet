// Lists the tagged blocks that the next report has to show, and keeps the totals of any that have
// been freed. It never touches a copy, and knows nothing of workers.

// A tagged block that has been live in the present interval.
pub data Account {
  tag: Int,
  serial: Size,
  offset: Size,
  size: Size,
  // Once the block is freed, this is where its totals start in the ledger's `freed_totals`.
  kept_at: Size? = none,
}

pub fn Account.is_live(self) -> Bool { @kept_at is none }

pub type Ledger {
  // These are in order of allocation, and so of serial.
  pub readonly accounts: List<Account> = [],
  pub readonly freed_totals: List<i128> = [],
}

pub fn Ledger.new() -> Ledger { Ledger {} }

// Adds the account of a block that's newer than all the others.
pub fn Ledger.open(edit self, account: Account) { @accounts.push(account) }

// Returns the position of a block's account, or none if it has no tag.
pub fn Ledger.find(self, serial: Size) -> Size? {
  position = @accounts.partition_point(account => account.serial < serial)
  if @accounts.get(position)?.serial == serial { position } else { none }
}

// Records that a block has been freed with these totals.
pub fn Ledger.close(edit self, position: Size, totals: [i128]) {
  @accounts[position].kept_at = @freed_totals.size
  @freed_totals.extend(totals)
}

pub fn Ledger.live_words(self) -> Int {
  @accounts.sum(account => if account.is_live() { Int(account.size) } else { 0 })
}

// Returns the ledger that the next interval starts with.
pub fn Ledger.carried_forward(self) -> Ledger {
  Ledger { accounts: @accounts.filter(account => account.is_live()) }
}
