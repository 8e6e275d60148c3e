// The workings of `Pool.allocate`: finding room for a block, and giving it its contents.

part of perworker

// With fewer workers than this, it's quicker to write a new block's copies at once.
const min_nursery_workers = 6

// Reserves words for a new block in one of the chunks, or returns none if none has room.
inline fn Pool.reserve(edit self, size: Size) -> Size? {
  claim if (old self).is_valid() { @is_valid() }
  claim (result is none) == (old @space).is_full_for(size)
  claim if result is some(offset) { (old @space).is_place_for(size, offset) }
  claim if result is some(offset) and (old self).is_valid() {
    every start, request in @requests { are_apart(offset, size, start, request.initial.size) }
  }

  offset = try @space.reserve(size)

  // Two ranges that overlap both have the later one's first word.
  prove not (old self).is_valid() or every start, _ in @requests {
    max(offset, start) >= offset + size or (old @space).is_free(max(offset, start))
  }

  offset
}

// Gives a new block its fold and its contents, for every worker and for those who join later.
// It also takes the next serial, and opens an account if there's a tag.
inline fn Pool.initialize(edit self, offset: Size, initial: [Int], on_retire: Fold, tag: Int?) {
  spec was = old self
  spec is_new = was.is_valid()
    and initial.size >= 1
    and offset + initial.size <= was.folds.size
    and (every other in offset..offset + initial.size { not was.space.is_free(other) })
    and every start, request in was.requests {
      are_apart(offset, initial.size, start, request.initial.size)
    }

  claim @requests == was.requests.with_entry(offset, Request {
    initial,
    fold: on_retire,
    tag,
    serial: was.next_serial,
  })

  claim if is_new { @is_valid() }
  claim if is_new {
    every rank in 0..@members.size {
      every index, word in initial { @word_at(offset, rank, index) == word }
    }
  }

  claim every other: Block {
    if is_new and was.has(other) { @keeps(was, other) }
  }

  proof blocks_are_whole(self)
  is_zero = initial.all(word => word == 0)
  can_wait = is_zero and @region.lane_count >= min_nursery_workers
  if not (can_wait and @nursery.admit(edit @region, offset, initial.size)) {
    @region.write_to_all(offset, initial)
  }

  if not is_zero or offset < @template.size { set_template(edit @template, offset, initial) }
  set_folds(edit @folds, offset, initial.size, on_retire)
  @requests = proof_only(
    @requests.with_entry(offset, Request { initial, fold: on_retire, tag, serial: @next_serial })
  )
  if tag is some(name) {
    @ledger.open(Account { tag: name, serial: @next_serial, offset, size: initial.size })
  }

  @next_serial += 1
  prove if is_new { lists_tagged_blocks(@ledger, @requests, @next_serial) }
}

inline fn set_template(edit template: List<Int>, offset: Size, initial: [Int]) {
  claim every at: Size {
    (template.get(at) else 0) == (initial.get(at - offset) else (old template).get(at) else 0)
  }

  template.grow_to(offset + initial.size, 0)
  template[offset..offset + initial.size].copy_from(initial)
}

// Most blocks are counters, for which a call of `fill` would cost far more than the write.
inline fn set_folds(edit folds: [Fold], offset: Size, size: Size, fold: Fold) {
  claim every at, now in folds {
    now == if offset <= at < offset + size { fold } else { (old folds)[at] }
  }

  folds.prefetch(offset)
  folds.prefetch(offset + size - 1)
  if size == 1 { folds[offset] = fold } else { folds[offset..offset + size].fill(fold) }
}

fn Pool.add_chunk(edit self) fails AllocateError {
  claim if (old self).is_valid() { @is_valid() }
  claim succeeds or fails :full
  claim fails == (old @space.chunks.size == @max_chunks)
  claim if fails { identical(self, old self) }
  claim every block: Block {
    if (old self).has(block) { @keeps(old self, block) }
  }

  chunks = @space.chunks.size
  if chunks == @max_chunks { fail :full }

  if @space.size() == @region.lane_size {
    wanted = sizing.widened_chunk_count(chunks, @region.lane_size, @freed_since_widening)
    @region.widen(min(wanted, @max_chunks else wanted) * @space.unit_words)
    @freed_since_widening = 0
  }

  @space.add_chunk()
  @folds.grow_to(@space.size(), free_fold)
}
