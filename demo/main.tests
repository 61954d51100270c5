import loghist { Error }
import system { FakeLog, FakeStdout }

test "the collector counts every machine's delays" {
  var stdout = FakeStdout.new()
  code = with Console = edit stdout, Log = FakeLog.new() { main() }
  expect code == 0
  expect stdout.out.utf8_lossy().contains("network: 300,000 delays at scale 4\n")
}

data Message { name: Text, text: Text }

fn message_of(name: Str, take histogram: Histogram, values: [F64]) -> Message {
  for value in values { histogram.record(value) }
  Message { name, text: json.encode(histogram.snapshot()) }
}

data Outcome { total: Histogram, code: u8, printed: Text, logged: List<Text> }

// Runs a collector as `main` does.
fn collected(take total: Histogram, messages: [Message]) -> Outcome {
  var collector = Collector { total }, stdout = FakeStdout.new(), log = FakeLog.new()
  code = with Console = edit stdout, Log = edit log {
    for message in messages { collector.receive(message.name, message.text) }
    collector.finish()
  }

  Outcome { total: collector.total, code, printed: stdout.out.utf8_lossy(), logged: log.lines }
}

fn left_out(name: Str, reason: Error) -> Text { "left out the report from {name}: {reason}" }

test "no sender's settings change the collector's total" {
  sender = each(Histogram(159), Histogram(160, 9), Histogram(160, 10, 0.002), Histogram(161, 11))
  total = collected(Histogram(160, 10, 0.001), [message_of("odd", sender, [5.0])]).total
  expect total.count == 1 and total.scale == 10
  expect total.capacity == 160 and total.max_scale == 10 and total.zero_threshold == 0.001
}

test "the collector leaves out a report that's too coarse" {
  outcome = collected(Histogram(), [message_of("tiny", Histogram(2), [10.0, 20.0, 40.0])])
  expect outcome.logged == [left_out("tiny", :too_coarse)] and outcome.code == 1
  expect outcome.total == Histogram()
}
