#!/bin/sh
# Checks that a program can rely on the claims of every call. Stet then proves the package's claims
# again in that program's project, where it has neither proofs/found/ nor this machine's cache.
set -eu

. test/helpers/importing.sh

enter_importer importer_claims <<'END'
must only panic explicitly

import local/perworker { Block, Entry, Options, Pool, Report, Worker, copy_in }

data Stalled { rank: Int }

fn new_pool(count: Size) -> Pool {
  claim result.workers().size == count

  Pool.new(count, Options { unit_words: 64, max_chunks: 9, id: 1 })
}

fn open(edit pool: Pool, initial: [Int]) -> Block {
  claim if succeeds { result.size == initial.size }
  claim if initial.is_empty() { fails }
  claim pool.workers() == (old pool).workers()

  pool.allocate(initial, tag: 1)
}

fn close(edit pool: Pool, take block: Block) {
  claim pool.workers() == (old pool).workers()

  pool.free(block)
}

fn add_worker(edit pool: Pool) -> Worker {
  claim pool.workers() == (old pool).workers() + [result]
  claim pool.rank_of(result) == (old pool).workers().size

  pool.join()
}

fn remove_worker(edit pool: Pool, worker: Worker, survivor: Worker) {
  claim if succeeds { pool.workers().size == (old pool).workers().size - 1 }
  claim if worker == survivor { fails }

  pool.retire(worker, survivor)
}

// `run` is proved again for each closure, so these differ in what they write, return and fail with.
fn serve(edit pool: Pool, block: Block) -> List<F64> {
  claim pool.workers() == (old pool).workers()

  pool.run((rank, edit mine) => {
    if mine.is_empty() { fail Stalled { rank } }
    for edit word in copy_in(edit mine, block) { word ^= 2 }
    F64(rank)
  })
}

fn describe(edit pool: Pool) -> List<Map<Text, Int>> {
  claim pool.workers() == (old pool).workers()

  pool.run((rank, edit mine) => {
    mine.reverse()
    mine.reverse()
    Map.of_pairs([("rank", rank)])
  })
}

fn end_interval(edit pool: Pool, skip_idle: Bool) -> Report {
  claim pool.workers() == (old pool).workers()

  pool.collect(skip_idle)
}

fn totals_of(entry: Entry) -> List<i128> {
  claim result.size == entry.size
  claim every index, total in result { total == entry.total(index) }

  entry.totals()
}

fn main() {
  var pool = new_pool(3)
  hits = open(edit pool, [1])
  worker = add_worker(edit pool)
  for edit word in pool.copy_of(hits, worker) { word ^= 1 }
  _ = serve(edit pool, hits)
  _ = describe(edit pool)
  pool.run((_, _) => {})
  remove_worker(edit pool, worker: add_worker(edit pool), survivor: worker)
  Console.print("{pool.total(hits)} {pool.totals().total(hits)} {hits.at()} {pool.usage().size}")
  close(edit pool, hits)
  report = end_interval(edit pool, skip_idle: true)
  for entry in report.entries() {
    if entry.size > 0 { Console.print("{totals_of(entry)[0]}") }
  }
}
END

stet prove --fresh
test "$(stet run)" = "$(printf '12 12 0 1\n12')"
