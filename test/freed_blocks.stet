// Checks that a report takes over the memory of 5 million freed blocks, and asks for no more.

import perworker { Pool }
import runtime
import tasks

const freed_count = 5_000_000

// Returns the bytes that count against the process's limit, and those that are resident. They're
// sampled every 10 ms.
fn memory_in_use() -> (Int, Int) {
  _ = tasks.sleep(50ms)
  counted = runtime.read(:memory) else panic("this runtime doesn't count its memory")
  (counted, runtime.read(:resident) else panic("this runtime doesn't know what's resident"))
}

fn main() {
  var pool = Pool.new(16)
  _ = pool.allocate([0], tag: 0)
  for tag in 1..=freed_count { pool.free(pool.allocate([0], tag: tag)) }

  earlier = memory_in_use()
  report = pool.collect()
  now = memory_in_use()
  rise = max(now.0 - earlier.0, now.1 - earlier.1)
  Console.print("collect took {rise} more bytes")
  if rise >= 10_000_000 { panic("the report took memory for freed blocks") }

  entries = report.entries()
  if entries.size != freed_count + 1 { panic("the report has the wrong number of entries") }
  for number, entry in entries {
    if entry.tag != number or entry.is_freed != (number > 0) { panic("an entry is wrong") }
  }
}
