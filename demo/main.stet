// A streaming service counts the bytes that each stream sends, and how long its packets take. It
// adds two workers for a rush, and retires them afterward. It exports its metrics for two
// intervals, and a stream closes in the second.

import perworker { Block, Pool }
import random

const bucket_ms = 25
const bucket_count = 4

// A stream's counter is tagged with its position here.
const stream_names: List<Text> = ["news", "match"]
const worst_delay_tag = -1

data Packet { stream: Text, bytes: Int, delay_ms: Int }

type Metrics { bytes_by_stream: Map<Text, Block>, delays: Block, worst_delay: Block }

fn sample_packets(seed: Int, streams: [Text], count: Size) -> List<Packet> {
  var rng = random.new(seed)
  List.filled_by(count, _ => Packet {
    stream: streams[rng.below(streams.size)],
    bytes: rng.between(200, 1400),
    delay_ms: rng.below(12) * rng.below(12),
  })
}

// Each worker records its share of the packets, on its own thread.
fn serve(edit pool: Pool, metrics: Metrics, packets: [Packet]) {
  workers = pool.workers().size
  pool.run((rank, edit mine) => {
    for packet in packets[rank * packets.size / workers..(rank + 1) * packets.size / workers] {
      mine[metrics.bytes_by_stream[packet.stream].at()] += packet.bytes
      mine[metrics.delays.at(min(packet.delay_ms / bucket_ms, bucket_count - 1))] += 1
      edit worst = mine[metrics.worst_delay.at()]
      worst = max(worst, packet.delay_ms)
    }
  })
}

fn report(title: Str, pool: Pool, metrics: Metrics) {
  Console.print("{title}, with {pool.workers().size} workers")
  for stream, bytes in metrics.bytes_by_stream {
    Console.print("  {stream}: {pool.total(bytes)} bytes")
  }

  delays = List.filled_by(bucket_count, bucket => pool.total(metrics.delays, bucket))
  Console.print("  packets by delay: {delays}")
  Console.print("  worst delay: {pool.total(metrics.worst_delay)} ms")
}

// This needs no handles. The table of delays has no tag, so it goes on counting.
fn export_interval(title: Str, edit pool: Pool) {
  Console.print(title)
  for entry in pool.collect().entries() {
    if entry.tag == worst_delay_tag {
      Console.print("  worst delay: {entry.total()} ms")
    } else {
      note = if entry.is_freed { ", now closed" } else { "" }
      Console.print("  {stream_names[entry.tag]}: {entry.total()} bytes{note}")
    }
  }
}

fn main() {
  var pool = Pool.new(2)
  var metrics = Metrics {
    bytes_by_stream: Map(),
    delays: pool.allocate([0; bucket_count]),
    worst_delay: pool.allocate([0], on_retire: :max, tag: worst_delay_tag),
  }

  for tag, stream in stream_names {
    metrics.bytes_by_stream[stream] = pool.allocate([0], tag: tag)
  }

  serve(edit pool, metrics, sample_packets(1, metrics.bytes_by_stream.keys(), 20))
  report("A quiet hour", pool, metrics)

  helpers = [pool.join(), pool.join()]
  serve(edit pool, metrics, sample_packets(2, metrics.bytes_by_stream.keys(), 10_000))
  report("The rush", pool, metrics)

  for helper in helpers { pool.retire(helper, survivor: pool.workers()[0]) }
  report("After the rush", pool, metrics)
  export_interval("The first interval", edit pool)

  serve(edit pool, metrics, sample_packets(3, metrics.bytes_by_stream.keys(), 10))
  if metrics.bytes_by_stream.swap_remove("match") is some(bytes) { pool.free(bytes) }
  Console.print("The match ends, which leaves {pool.usage()[0].free_words} words free")
  export_interval("The second interval", edit pool)
}
