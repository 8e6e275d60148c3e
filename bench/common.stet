// What the streaming benchmarks share: a stream's blocks, a summary of a report, and arguments.

import perworker { Block, Entry, Fold, Pool }
import random { Rng }

pub const worker_count = 16

// Every packet has fewer bytes than this.
pub const packet_limit = 2048

const zeros = [0; 64]

// A block's tag is its position here.
table Metric | fold: Fold {
  packets    | :sum
  bytes      | :sum
  largest    | :max
  sizes      | :sum
}

pub data Stream { packets: Block, bytes: Block, largest: Block, sizes: Block }

fn Metric.allocate(self, edit pool: Pool, is_tagged: Bool, size: Size = 1) -> Block {
  pool.allocate(zeros[..size], @fold, tag: if is_tagged { Int(self) } else { none })
}

pub fn Stream.open(edit pool: Pool, edit rng: Rng, is_tagged: Bool) -> Stream {
  Stream {
    packets: Metric.packets.allocate(edit pool, is_tagged),
    bytes: Metric.bytes.allocate(edit pool, is_tagged),
    largest: Metric.largest.allocate(edit pool, is_tagged),
    sizes: Metric.sizes.allocate(edit pool, is_tagged, rng.between(8, zeros.size)),
  }
}

pub fn Stream.close(take self, edit pool: Pool) {
  Stream { packets, bytes, largest, sizes } = take self
  pool.free(packets)
  pool.free(bytes)
  pool.free(largest)
  pool.free(sizes)
}

// Counts one packet in a worker's copies.
pub inline fn Stream.record(self, edit mine: [Int], bytes: Int) {
  mine[@packets.at()] += 1
  mine[@bytes.at()] += bytes
  edit largest = mine[@largest.at()]
  largest = max(largest, bytes)
  mine[@sizes.at(bytes * @sizes.size / packet_limit)] += 1
}

pub fn describe(entries: [Entry]) -> Text {
  var packets = i128(0), freed = 0
  for entry in entries {
    if entry.tag == Int(Metric.packets) { packets += entry.total() }
    if entry.is_freed { freed += 1 }
  }

  "{packets} packets, in {entries.size} entries, of which {freed} are freed"
}

// Returns an argument from the command line, or none if it's there but isn't a size.
pub fn argument(position: Size, default: Size) -> Size? {
  args = Env.args()
  text = args.get(position) else return default
  Size.of(try text.to_int())
}
