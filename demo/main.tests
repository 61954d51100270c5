import system { FakeLog, FakeStdout }

test "the collector counts every machine's delays" {
  var stdout = FakeStdout.new()
  code = with Console = edit stdout, Log = FakeLog.new() { main() }
  expect code == 0
  expect stdout.out.utf8_lossy().contains("network: 300,000 delays at scale 4\n")
}

test "the collector notices each setting that would coarsen its total" {
  total = Histogram(160, 10, 0.001)
  expect would_coarsen(total, each(Histogram(159), Histogram(160, 9), Histogram(160, 10, 0.002)))
  expect not would_coarsen(total, each(total, Histogram(161, 11, 0.0)))
}
