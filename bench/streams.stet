// A streaming service's load, in which streams open and close while 16 workers record events.
//
// Usage: streams [ROUNDS [STREAMS [MODE]]]. It prints a checksum of every total that it read, which
// is the same for any correct pool, and logs how long each part took.

import perworker { Block, Pool, copy_in }
import random { Rng }
import ./common { Stream, argument, describe, packet_limit, worker_count }

const usage = "usage: streams [ROUNDS [STREAMS [totals | by-word | by-hand | collect]]]"

// How a report is made.
type Mode =
  | totals   // It calls `totals` once.
  | by_word  // It calls `total` for each word.
  | by_hand  // It calls `totals`, and resets the copies in a run. This misses closed streams.
  | collect  // Every block is tagged, and it calls `collect`.

type Service {
  pool: Pool,
  mode: Mode,
  rng: Rng,
  streams: List<Stream> = [],
  checksum: u64 = 0,
  // The part of the reports' time that went on ending intervals, and not on reading the results.
  collecting: Duration = 0s,
}

fn Service.open(edit self) {
  @streams.push(Stream.open(edit @pool, edit @rng, is_tagged: @mode is :collect))
}

fn Service.close(edit self) {
  @streams.swap_remove(@rng.below(@streams.size)).close(edit @pool)
}

// Each worker makes up as many events as there are streams, so 10,000 streams get 160,000.
fn serve(edit pool: Pool, streams: [Stream], round: Int) {
  pool.run((rank, edit mine) => {
    var rng = random.new(round * worker_count + rank)
    for _ in 0..streams.size {
      stream = streams[rng.below(streams.size)]
      stream.record(edit mine, bytes: rng.below(packet_limit))
    }
  })
}

fn Service.report(edit self) {
  match @mode {
    :totals => {
      totals = @pool.totals()
      @checksum = mix_totals(@checksum, @streams, (block, index) => totals.total(block, index))
    }
    :by_word =>
      @checksum = mix_totals(@checksum, @streams, (block, index) => @pool.total(block, index))
    :by_hand => @collect_by_hand()
    :collect => @collect()
  }
}

fn Service.collect_by_hand(edit self) {
  start = Clock.monotonic()
  totals = @pool.totals()
  @pool.run((_, edit mine) => {
    for stream in @streams {
      mine[stream.packets.at()] = 0
      mine[stream.bytes.at()] = 0
      mine[stream.largest.at()] = 0
      copy_in(edit mine, stream.sizes).fill(0)
    }
  })

  @collecting += Clock.monotonic() - start
  @checksum = mix_totals(@checksum, @streams, (block, index) => totals.total(block, index))
  for stream in @streams { @checksum = mix(@checksum, totals.total(stream.largest)) }
  Console.print("{@streams.sum(stream => totals.total(stream.packets))} packets")
}

fn Service.collect(edit self) {
  start = Clock.monotonic()
  report = @pool.collect()
  @collecting += Clock.monotonic() - start

  entries = report.entries()
  for entry in entries {
    for index in 0..entry.size { @checksum = mix(@checksum, entry.total(index)) }
  }

  Console.print(describe(entries))
}

fn mix_totals(start: u64, streams: [Stream], total: fn(Block, Int) -> i128) -> u64 {
  var checksum = start
  for stream in streams {
    checksum = mix(checksum, total(stream.packets, 0))
    checksum = mix(checksum, total(stream.bytes, 0))
    for index in 0..stream.sizes.size { checksum = mix(checksum, total(stream.sizes, index)) }
  }

  checksum
}

fn mix(checksum: u64, total: i128) -> u64 { checksum *% 31 +% u64.wrap(total) }

fn Service.replace_worker(edit self) {
  pair = @rng.sample(@pool.workers(), 2)
  @pool.join()
  @pool.retire(pair[0], survivor: pair[1])
}

fn time<E>(edit spent: Map<Text, Duration>, part: Str, work: fn() fails E) fails E {
  start = Clock.monotonic()
  work()
  spent.get_or_insert(part, 0s) += Clock.monotonic() - start
}

fn mode_argument() -> Mode {
  args = Env.args()
  text = args.get(2) else return :totals
  Mode.all.first_where(mode => text == mode.name.replace("_", "-")) else panic(usage)
}

fn main() {
  rounds = argument(0, default: 2000) else panic(usage)
  stream_count = argument(1, default: 10_000) else panic(usage)
  var service = Service { pool: Pool.new(worker_count), mode: mode_argument(), rng: random.new(1) }
  var spent = Map<Text, Duration>()
  time(edit spent, "grow", () => {
    for _ in 0..stream_count { service.open() }
  })

  for round in 1..=rounds {
    time(edit spent, "close", () => {
      for _ in 0..stream_count / 10 { service.close() }
    })

    time(edit spent, "open", () => {
      for _ in 0..stream_count / 10 { service.open() }
    })

    time(edit spent, "events", () => serve(edit service.pool, service.streams, round))
    if round % 10 == 0 {
      time(edit spent, "reports", () => service.report())
      time(edit spent, "join and retire", () => service.replace_worker())
    }
  }

  Console.print("checksum {service.checksum}, in {service.pool.usage().size} chunks")
  for part, duration in spent { Log.line("{part}: {duration.ms()} ms") }
  if service.collecting > 0s {
    Log.line("collecting, in those reports: {service.collecting.ms()} ms")
  }
}
