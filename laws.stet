// Claims about two pools, about which blocks the ledger lists, and about the words that `copy_of`
// and `run` lend to a caller. The calls can't state these themselves, so each is on a lemma, or on
// a function that makes such a call. None of them ever runs.

part of perworker

// A pool doesn't know any worker of a pool with another id. With `retire`'s claims, that makes such
// a worker an `:unknown_worker`.
pub proof fn foreign_workers_are_unknown(pool: Pool, other: Pool) {
  require pool.id != other.id
  claim every worker in other.workers() {
    not pool.workers().has(worker) and pool.rank_of(worker) is none
  }
}

// Each live block with a tag has a live account under that tag, and no other block has one. The
// accounts are in order of allocation.
pub proof fn accounts_are_of_tagged_blocks(pool: Pool) {
  claim if pool.is_valid() { pool.ledger.is_valid() }
  claim every account in pool.ledger.accounts {
    block = pool.block_of(account)
    if pool.is_valid() and account.is_live() {
      pool.has(block) and pool.request_for(block).tag == account.tag
    }
  }

  claim every block: Block {
    if pool.has(block) and pool.request_for(block).tag is not none {
      any account in pool.ledger.accounts {
        account.is_live() and identical(pool.block_of(account), block)
      }
    }
  }
}

// `copy_of` only returns for a block with the pool's id, and for one of its present workers.
fn find_copy(pool: Pool, block: Block, worker: Worker) {
  claim block.pool_id == pool.id and pool.workers().has(worker)

  _ = pool.copy_of(block, worker)
}

// `copy_of` shows the worker's own copy, and so do the other claims when they speak of one.
pub proof fn copy_of_shows_own_copy(pool: Pool, block: Block, worker: Worker, rank: Size) {
  require pool.has(block), pool.rank_of(worker) == rank
  claim pool.copy_of(block, worker) == pool.words(block, rank)
}

// A write through `copy_of` changes that worker's copy of that block, and no other copy.
fn write_copy(edit pool: Pool, block: Block, worker: Worker, contents: [Int]) {
  spec was = old pool

  claim if was.is_valid() { pool.is_valid() }
  claim if was.has(block) and was.rank_of(worker) is some(rank) {
    pool.words(block, rank) == contents
  }

  claim every other: Block {
    if was.has(block) and was.has(other) {
      every rank in 0..was.members.size {
        (other.offset == block.offset and was.rank_of(worker) == rank)
          or every index in 0..other.size {
            pool.word(other, rank, index) == was.word(other, rank, index)
          }
      }
    }
  }

  pool.copy_of(block, worker).copy_from(contents)
}

// In `run`, each worker finds its own copy of every block, at the block's offset.
fn read_in_run(edit pool: Pool) -> List<List<Int>> {
  spec was = old pool

  proved require was.is_valid()
  claim result.size == was.members.size
  claim every block: Block {
    if was.has(block) {
      every rank, mine in result {
        every index in 0..block.size { mine.get(block.at(index)) == was.word(block, rank, index) }
      }
    }
  }

  proof blocks_are_whole(pool)
  lanes_in_run(edit pool)
}

fn lanes_in_run(edit pool: Pool) -> List<List<Int>> {
  proved require pool.nursery.is_valid()
  claim every rank, lane in result { (old pool).nursery.fills((old pool).region, rank, lane) }
  claim result.size == pool.members.size

  pool.run((_, edit mine) => mine.list())
}

// What a worker writes over the whole of `mine` ends up as its own lane of the region.
fn write_in_run(edit pool: Pool, contents: [List<Int>]) {
  claim every rank in 0..pool.members.size {
    every offset in 0..pool.region.lane_size {
      contents.get(rank)?.get(offset) == pool.region.word(rank, offset)
    }
  }

  claim every rank in 0..pool.members.size { contents.get(rank)?.size == pool.region.lane_size }

  // No block is left in the nursery, so those lanes are what's read from then on.
  claim if (old pool).is_valid() { pool.nursery.is_clear() }

  pool.run((rank, edit mine) => mine.copy_from(contents[rank]))
}
