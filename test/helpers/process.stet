// Measures the memory of the script that imports it.

import runtime
import tasks

// `counted` is the bytes that count against the process's limit, which `STET_MEMORY` sets.
pub data Memory { counted: Int, resident: Int }

// The runtime samples these every 10 ms, so this waits for a new sample.
pub fn memory_in_use() -> Memory {
  _ = tasks.sleep(50ms)
  Memory {
    counted: runtime.read(:memory) else panic("this runtime doesn't count its memory"),
    resident: runtime.read(:resident) else panic("this runtime doesn't know what's resident"),
  }
}
