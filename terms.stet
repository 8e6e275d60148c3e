// The terms that a pool's claims are stated in. None of this is built. The lemmas that help to
// prove those claims are in proofs/.

part of perworker

// The arguments of the `allocate` that made a block, and the serial that it was given.
spec data Request { initial: List<Int>, fold: Fold, tag: Int?, serial: Int }

// Whether the pool is valid, and this is one of its live blocks.
spec fn Pool.has(self, block: Block) -> Bool {
  @is_valid()
    and block.pool_id == @id
    and @requests.get(block.offset)?.initial.size == block.size
    and @requests.get(block.offset)?.serial == block.serial
}

spec fn Pool.request_for(self, block: Block) -> Request {
  @requests.get(block.offset) else Request { initial: [], fold: :discard, tag: none, serial: -1 }
}

// One word of one worker's copy of the block at `offset`, wherever that's kept.
spec fn Pool.word_at(self, offset: Int, rank: Int, index: Int) -> Int {
  @nursery.word(@region, offset, rank, index)
}

spec fn Pool.word(self, block: Block, rank: Int, index: Int) -> Int {
  @word_at(block.offset, rank, index)
}

spec fn Pool.words(self, block: Block, rank: Int) -> [Int] {
  range_list(0, block.size).map(index => @word(block, rank, index))
}

// One word of every worker's copy of a block.
spec fn Pool.column(self, block: Block, index: Int) -> [Int] {
  range_list(0, @members.size).map(rank => @word(block, rank, index))
}

// What a word's total should be, by the fold and the contents that its block was allocated with.
spec fn Pool.total_of(self, block: Block, index: Int) -> Int {
  request = @request_for(block)
  request.fold.total(@column(block, index), request.initial.get(index) else 0)
}

// What the next report should give for one word of a tagged block, as things stand.
spec fn Pool.due(self, account: Account, index: Int) -> Int {
  if account.is_live() {
    @total_of(@block_of(account), index)
  } else {
    @ledger.kept(account, index)
  }
}

// Whether `skip_idle` should leave a tagged block out of the next report, as things stand.
spec fn Pool.is_skippable(self, account: Account) -> Bool {
  request = @request_for(@block_of(account))
  account.is_live()
    and every index in 0..account.size { @due(account, index) == request.fresh_word(index) }
}

// The positions in the ledger of all the other blocks, in order.
spec fn Pool.unskippable_positions(self) -> [Int] {
  opaque

  range_list(0, @ledger.accounts.size).filter(position => {
    @ledger.accounts.get(position) is some(account) and not @is_skippable(account)
  })
}

// Whether `totals` has what's due for each live tagged block.
spec fn Pool.has_totals(self, totals: LiveTotals) -> Bool {
  every position, account in @ledger.accounts {
    not account.is_live() or every index in 0..account.size {
      totals.get(position, account, index) == @due(account, index)
    }
  }
}

// What `collect` should leave in one word of each copy of a tagged block.
spec fn Request.fresh_word(self, index: Int) -> Int {
  if @fold is :sum | :discard { 0 } else { @initial.get(index) else 0 }
}

spec fn Pool.is_fresh(self, block: Block) -> Bool {
  every rank in 0..@members.size {
    every index in 0..block.size {
      @word(block, rank, index) == @request_for(block).fresh_word(index)
    }
  }
}

// Whether each worker that the pool had still has the same words in its copy of a block.
spec fn Pool.keeps(self, was: Pool, block: Block) -> Bool {
  every rank in 0..was.members.size {
    every index in 0..block.size { @word(block, rank, index) == was.word(block, rank, index) }
  }
}

// Whether each sum of two workers' copies fits in a word.
spec fn Pool.sums_fit(self, from: Int, into: Int) -> Bool {
  every start, request in @requests {
    request.fold is not :sum or every index in 0..request.initial.size {
      sum = @word_at(start, from, index) + @word_at(start, into, index)
      Int.min_value() <= sum <= Int.max_value()
    }
  }
}

// Whether a block's copies are what they should be once rank `from` has retired into rank `into`.
spec fn Pool.has_folded(self, was: Pool, block: Block, from: Int, into: Int) -> Bool {
  every rank in 0..@members.size {
    earlier_rank = if rank == from { was.members.size - 1 } else { rank }
    every index in 0..block.size {
      (kept, given) = (was.word(block, earlier_rank, index), was.word(block, from, index))
      @word(block, rank, index)
        == if earlier_rank == into { was.request_for(block).fold.folded(kept, given) } else { kept }
    }
  }
}

// Every pool is valid, unless it has been made to free a block of another with the same id.
spec fn Pool.is_valid(self) -> Bool {
  @nursery.serves(@region)
    and @folds.size == @space.end()
    and @folds.size <= @region.lane_size
    and @region.lane_size % @space.unit_words == 0
    and @space.chunks.size <= (@max_chunks else @space.chunks.size)
    and @blocks_are_apart()
    and @blocks_are_recorded()
    and @only_blocks_are_recorded()
    and lists_tagged_blocks(@ledger, @requests, @next_serial)
}

// No two blocks overlap.
spec fn Pool.blocks_are_apart(self) -> Bool {
  every first, a in @requests {
    every second, b in @requests {
      first == second or are_apart(first, a.initial.size, second, b.initial.size)
    }
  }
}

// Each block's words are reserved, and have its fold and its initial contents on record.
spec fn Pool.blocks_are_recorded(self) -> Bool {
  every start, request in @requests {
    request.initial.size >= 1
      and start + request.initial.size <= @folds.size
      and every offset in start..start + request.initial.size {
        not @space.is_free(offset)
          and @folds[offset] == request.fold
          and (@template.get(offset) else 0) == request.initial[offset - start]
      }
  }
}

// Only live blocks have folds of their own, or are in the nursery.
spec fn Pool.only_blocks_are_recorded(self) -> Bool {
  (every offset, fold in @folds {
    fold == free_fold
      or any start, request in @requests { start <= offset < start + request.initial.size }
  })
    and every offset: Size {
      if @nursery.size_at(offset) is some(size) { @requests.get(offset)?.initial.size == size }
    }
}

// Whether the ledger's live accounts are just those of the live blocks that have tags.
spec fn lists_tagged_blocks(
  ledger: Ledger,
  requests: SpecMap<Size, Request>,
  next_serial: Int,
) -> Bool {
  opaque

  ledger.is_valid()
    and (every account in ledger.accounts {
      account.serial < next_serial
        and (not account.is_live() or requests.get(account.offset)?.serial == account.serial)
        and every start, request in requests {
          if request.serial == account.serial {
            account.is_live()
              and account.offset == start
              and account.size == request.initial.size
              and request.tag == account.tag
          }
        }
    })
    and every _, request in requests {
      request.serial < next_serial
        and (request.tag is none
          or any account in ledger.accounts { account.serial == request.serial })
    }
}
