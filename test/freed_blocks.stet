// Checks that a report takes over the memory of 5 million freed blocks, and asks for no more.

import perworker { Pool }
import ./helpers/process { memory_in_use }

const freed_count = 5_000_000

fn main() {
  var pool = Pool.new(16)
  _ = pool.allocate([0], tag: 0)
  for tag in 1..=freed_count { pool.free(pool.allocate([0], tag: tag)) }

  earlier = memory_in_use()
  report = pool.collect()
  now = memory_in_use()
  rise = max(now.counted - earlier.counted, now.resident - earlier.resident)
  Console.print("collect took {rise} more bytes")
  if rise >= 10_000_000 { panic("the report took memory for freed blocks") }

  entries = report.entries()
  if entries.size != freed_count + 1 { panic("the report has the wrong number of entries") }
  for number, entry in entries {
    if entry.tag != number or entry.is_freed != (number > 0) { panic("an entry is wrong") }
  }
}
