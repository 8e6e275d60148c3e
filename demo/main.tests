import system { FakeLog, FakeStdout }

test "every packet is counted once, even if there are fewer than workers" {
  var pool = Pool.new(4)
  var metrics = Metrics {
    bytes_by_stream: Map(),
    delays: pool.allocate([0; bucket_count]),
    worst_delay: pool.allocate([0], on_retire: :max),
  }

  metrics.bytes_by_stream["news"] = pool.allocate([0])
  packets = sample_packets(1, ["news"], each(0, 1, 101))
  serve(edit pool, metrics, packets)
  expect pool.total(metrics.bytes_by_stream["news"]) == packets.sum(packet => packet.bytes)
  expect pool.total(metrics.worst_delay) == (packets.map(packet => packet.delay_ms).max() else 0)
}

fn demo_output() -> Text {
  var stdout = FakeStdout.new()
  code = with Console = edit stdout, Log = FakeLog.new() { main() }
  expect code == 0
  stdout.out.utf8_lossy()
}

test "the same totals are printed before and after the helpers retire" {
  output = demo_output()
  lines = output.lines()
  expect lines[5] == "The rush, with 4 workers" and lines[10] == "After the rush, with 2 workers"
  expect lines[6..10] == lines[11..15]
  expect lines[9] == "  worst delay: 121 ms"
}

test "each interval shows its own packets, including those of the stream that closed" {
  output = demo_output()
  lines = output.lines()
  expect lines[15..19] == ["The first interval", lines[14], lines[11], lines[12]]

  packets = sample_packets(3, stream_names, 10)
  bytes = stream_names.map(
    name => packets.filter(packet => packet.stream == name).sum(packet => packet.bytes)
  )
  expect lines.size == 24 and lines[20] == "The second interval"
  expect lines[21] == "  worst delay: {try packets.map(packet => packet.delay_ms).max()} ms"
  expect lines[22] == "  news: {bytes[0]} bytes"
  expect lines[23] == "  match: {bytes[1]} bytes, now closed"
}
