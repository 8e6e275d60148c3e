#!/bin/sh
# Checks that programs which free a block, and rely on one of the package's claims, are released.
set -eu

. test/helpers/importing.sh

# Releases the program on standard input in a project of its own, and checks what it prints. No
# proof may come from this machine's cache, since a user's wouldn't have it.
expect_release() {
  enter_importer "$1"
  stet release --fresh -o out/program
  test "$(out/program)" = "$2"
}

expect_release guarded 3 <<'END'
must only panic explicitly

import local/perworker { Pool }

fn main() {
  var pool = Pool.new(3)
  hits = pool.allocate([1], tag: 1)
  pool.free(hits)
  for entry in pool.collect().entries() {
    if entry.size > 0 { Console.print("{entry.totals()[0]}") }
  }
}
END

expect_release claiming '[3]' <<'END'
import local/perworker { Entry, Pool }

fn totals_of(entry: Entry) -> List<i128> {
  claim result.size == entry.size

  entry.totals()
}

fn main() {
  var pool = Pool.new(3)
  hits = pool.allocate([1], tag: 1)
  pool.free(hits)
  for entry in pool.collect().entries() { Console.print("{totals_of(entry)}") }
}
END
