import loghist { Bounds, Error }
import system { FakeLog, FakeStdout }

test "the collector counts every machine's delays" {
  var stdout = FakeStdout.new()
  code = with Console = edit stdout, Log = FakeLog.new() { main() }
  expect code == 0
  expect stdout.out.utf8_lossy().contains("network: 300,000 delays at scale 4\n")
}

data Message { name: Text, text: Text }

fn message_of(name: Str, take histogram: Histogram, values: [F64]) -> Message {
  for value in values { histogram.record(value) }
  Message { name, text: json.encode(histogram.snapshot()) }
}

data Outcome { total: Histogram, code: u8, printed: Text, logged: List<Text> }

// Runs a collector as `main` does.
fn collected(take total: Histogram, messages: [Message]) -> Outcome {
  var collector = Collector { total }, stdout = FakeStdout.new(), log = FakeLog.new()
  code = with Console = edit stdout, Log = edit log {
    for message in messages { collector.receive(message.name, message.text) }
    collector.finish()
  }

  Outcome { total: collector.total, code, printed: stdout.out.utf8_lossy(), logged: log.lines }
}

fn left_out(name: Str, reason: Error) -> Text { "left out the report from {name}: {reason}" }

test "no sender's settings change the collector's total" {
  sender = each(Histogram(159), Histogram(160, 9), Histogram(160, 10, 0.002), Histogram(161, 11))
  total = collected(Histogram(160, 10, 0.001), [message_of("odd", sender, [5.0])]).total
  expect total.count == 1 and total.scale == 10
  expect total.capacity == 160 and total.max_scale == 10 and total.zero_threshold == 0.001
}

test "the collector leaves out a report that's too coarse" {
  outcome = collected(Histogram(), [message_of("tiny", Histogram(2), [10.0, 20.0, 40.0])])
  expect outcome.logged == [left_out("tiny", :too_coarse)] and outcome.code == 1
  expect outcome.total == Histogram()
}

fn new_total() -> Histogram { Histogram(zero_threshold: 0.001) }

test "the three machines give the same network in any order" {
  order = each([0, 1, 2], [0, 2, 1], [1, 0, 2], [1, 2, 0], [2, 0, 1], [2, 1, 0])
  var rng = random.new(1)
  messages =
    order.map(at => Message { name: machines[at].name, text: report_from(machines[at], edit rng) })
  outcome = collected(new_total(), messages)
  expect outcome.total.count == 300_000 and outcome.total.scale == 4
  expect outcome.total.percentile(99.9)
    == Bounds { lower: 635.8311997816239, upper: 663.9818519813169 }
  expect outcome.logged.is_empty() and outcome.code == 0
}

table Sender | capacity: Capacity | threshold: F64 | values: List<F64> {
  a          | 160                | 0.001          | [1.0, 900.0]
  b          | 40                 | 0.001          | [580.0, 600.0, 700.0]
  c          | 40                 | 0.001          | [1_000_000.0, 1_500_000.0, 2_000_000.0]
  d          | 40                 | 0.001          | [2.0, 30.0, 900.0]
  e          | 2                  | 0.001          | [10.0, 20.0, 40.0]
  f          | 160                | 0.0            | [1e-13, 5.0]
}

fn Sender.message(self) -> Message {
  message_of(@name, Histogram(@capacity, zero_threshold: @threshold), @values)
}

fn collected_from(senders: [Sender]) -> Outcome {
  collected(new_total(), senders.map(sender => sender.message()))
}

test "a report that arrives early is counted once the total has widened" {
  outcome = collected_from([:b, :a])
  expect outcome.total.count == 5 and outcome.total.scale == 4
  expect outcome.total.percentile(50.0)
    == Bounds { lower: 583.0597809954262, upper: 608.8740428813932 }
  expect outcome.logged.is_empty() and outcome.code == 0
}

test "a report that had to wait can let in an earlier one" {
  outcome = collected_from([:d, :c, :a])
  expect outcome.total.count == 8 and outcome.total.scale == 2
  expect outcome.total.percentile(50.0) == Bounds { lower: 861.0779292198038, upper: 1024.0 }
  expect outcome.logged.is_empty() and outcome.code == 0
}

test "each report that's left out is logged once, with its reason" {
  outcome = collected_from([:e, :f, :b, :a])
  expect outcome.total == collected_from([:a, :b]).total and outcome.total.count == 5
  expect outcome.logged.sorted() == [left_out("e", :too_coarse), left_out("f", :threshold_conflict)]
  expect outcome.code == 1
}

test "waiting doesn't help if no report gets in" {
  outcome = collected_from([:c, :d])
  expect outcome.logged == [left_out("c", :too_coarse), left_out("d", :too_coarse)]
  expect outcome.total == new_total() and outcome.code == 1
}
