import system { FakeLog, FakeStdout }

test "the collector counts every machine's delays" {
  var stdout = FakeStdout.new()
  code = with Console = edit stdout, Log = FakeLog.new() { main() }
  expect code == 0
  expect stdout.out.utf8_lossy().contains("network: 300,000 delays at scale 4\n")
}

fn report_of(take histogram: Histogram, values: [F64]) -> Text {
  for value in values { histogram.record(value) }
  json.encode(histogram.snapshot())
}

test "no sender's settings change the collector's total" with Console = FakeStdout.new() {
  var total = Histogram(160, 10, 0.001)
  sender = each(Histogram(159), Histogram(160, 9), Histogram(160, 10, 0.002), Histogram(161, 11))
  collect(edit total, "odd", report_of(sender, [5.0]))
  expect total.count == 1 and total.scale == 10
  expect total.capacity == 160 and total.max_scale == 10 and total.zero_threshold == 0.001
}

test "the collector leaves out a report that's too coarse" with Console = FakeStdout.new() {
  var total = Histogram()
  expect collect(edit total, "tiny", report_of(Histogram(2), [10.0, 20.0, 40.0])) fails :too_coarse
  expect total == Histogram()
}
