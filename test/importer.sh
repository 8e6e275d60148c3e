#!/bin/sh
# Checks that a program which imports the package owes none of its proofs. A claim on a type that
# reads a copy's words, or a `proved require` on a pub function, would make it prove them again,
# which takes minutes and can't be done for the loop below.
set -eu

. test/helpers/importing.sh

enter_importer importer <<'END'
import local/perworker { Pool }

data Stalled { rank: Int }

fn main() {
  var pool = Pool.new(8)
  hits = pool.allocate([0], tag: 1)
  pool.run((rank, edit mine) => {
    if mine[hits.at()] > 0 { fail Stalled { rank } }
    mine[hits.at()] += 10
  })

  pool.retire(pool.join(), survivor: pool.workers()[0])
  for worker in pool.workers() {
    for edit word in pool.copy_of(hits, worker) { word += 1 }
  }

  Console.print("{pool.total(hits)}")
  pool.free(hits)
  for entry in pool.collect().entries() { Console.print("{entry.tag} {entry.totals()}") }
  _ = pool.allocate([0], tag: 2)
  Console.print("{pool.collect(skip_idle: true).entries().size}")
}
END

stet prove
test ! -e proofs/found  # Any long search would have been saved there.
test "$(stet run)" = "$(printf '88\n1 [88]\n0')"
