import system { FakeLog, FakeStdout }

test "every packet is counted once, even if there are fewer than workers" {
  var pool = Pool.new(4)
  var metrics = Metrics {
    bytes_by_stream: Map(),
    delays: pool.allocate([0; bucket_count]),
    worst_delay: pool.allocate([0], on_retire: :max),
  }

  metrics.bytes_by_stream["news"] = pool.allocate([0])
  packets = sample_packets(1, ["news"], each(0, 1, 101))
  serve(edit pool, metrics, packets)
  expect pool.total(metrics.bytes_by_stream["news"]) == packets.sum(packet => packet.bytes)
  expect pool.total(metrics.worst_delay) == (packets.map(packet => packet.delay_ms).max() else 0)
}

test "the same totals are printed before and after the helpers retire" {
  var stdout = FakeStdout.new()
  code = with Console = edit stdout, Log = FakeLog.new() { main() }
  output = stdout.out.utf8_lossy()
  lines = output.lines()
  expect code == 0
  expect lines[5] == "The rush, with 4 workers" and lines[10] == "After the rush, with 2 workers"
  expect lines[6..10] == lines[11..15]
  expect lines[9] == "  worst delay: 121 ms"
}
