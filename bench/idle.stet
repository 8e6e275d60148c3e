// Times `collect` with and without `skip_idle`, for 16 workers who serve 10,000 streams. In each
// interval a tenth of the streams have traffic, and a hundredth close.
//
// Usage: idle [INTERVALS [STREAMS]]. It logs the median times for that many intervals of each kind,
// after it prints what one skipping report has, and then two reports with no more traffic.

import perworker { Pool }
import random { Rng }
import ./common { Stream, argument, describe, packet_limit, worker_count }

const usage = "usage: idle [INTERVALS [STREAMS]]"

type Service { pool: Pool, rng: Rng, stream_count: Size, streams: List<Stream> = [] }

type Times { collecting: List<Duration> = [], reading: List<Duration> = [], checksum: i128 = 0 }

// Opens streams until there are enough, gives some of them traffic, and closes some of the others.
fn Service.serve(edit self) {
  while @streams.size < @stream_count {
    @streams.push(Stream.open(edit @pool, edit @rng, is_tagged: true))
  }

  @rng.shuffle(edit @streams)
  count_packets(edit @pool, @streams[..@stream_count / 10])
  for stream in take @streams.split_off(@stream_count - @stream_count / 100) {
    stream.close(edit @pool)
  }
}

// Every worker counts one packet for each stream.
fn count_packets(edit pool: Pool, streams: [Stream]) {
  pool.run((rank, edit mine) => {
    for number, stream in streams {
      stream.record(edit mine, bytes: 1 + (number * 61 + rank) % (packet_limit - 1))
    }
  })
}

fn Times.add_interval(edit self, edit service: Service, skip_idle: Bool) {
  service.serve()
  start = Clock.monotonic()
  report = service.pool.collect(skip_idle)
  collected = Clock.monotonic()
  for entry in report.entries() {
    for index in 0..entry.size { @checksum += entry.total(index) }
  }

  @reading.push(Clock.monotonic() - collected)
  @collecting.push(collected - start)
}

fn Times.log(self, title: LogLine) {
  (collecting, reading) = (median(@collecting).micros(), median(@reading).micros())
  Log.line("{title}: {collecting} us to collect, and {reading} us to read (checksum {@checksum})")
}

fn median(times: [Duration]) -> Duration { times.sorted()[times.size / 2] }

fn main() {
  intervals = argument(0, default: 200) else panic(usage)
  stream_count = argument(1, default: 10_000) else panic(usage)
  var service = Service { pool: Pool.new(worker_count), rng: random.new(1), stream_count }
  service.serve()
  for skip_idle in [true, true, false] {
    Console.print(describe(service.pool.collect(skip_idle).entries()))
  }

  // The two kinds take turns, so that other work on the machine slows them alike.
  var plain = Times {}, skipping = Times {}
  for _ in 0..intervals {
    plain.add_interval(edit service, skip_idle: false)
    skipping.add_interval(edit service, skip_idle: true)
  }

  plain.log("plain")
  skipping.log("skipping")
}
