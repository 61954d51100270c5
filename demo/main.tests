import loghist { Bounds }
import system { FakeLog, FakeStdout }
import ../tests/samples { Sender }

test "the collector counts every machine's delays" {
  var stdout = FakeStdout.new()
  code = with Console = edit stdout, Log = FakeLog.new() { main() }
  expect code == 0
  expect stdout.out.utf8_lossy().contains("network: 300,000 delays at scale 4\n")
}

fn message_of(name: Str, take histogram: Histogram, values: [F64] = []) -> Message {
  for value in values { histogram.record(value) }
  Message { name, text: json.encode(histogram.snapshot()) }
}

data Outcome { total: Histogram, code: u8, printed: Text, logged: List<Text> }

// Runs a collector as `main` does.
fn collected(take total: Histogram, messages: [Message]) -> Outcome {
  var collector = Collector { total }, stdout = FakeStdout.new(), log = FakeLog.new()
  code = with Console = edit stdout, Log = edit log {
    for message in messages { collector.receive(message.name, message.text) }
    collector.finish()
  }

  Outcome { total: collector.total, code, printed: stdout.out.utf8_lossy(), logged: log.lines }
}

fn left_out(name: Str, reason: Error) -> Text { "left out the report from {name}: {reason}" }

test "no sender's settings change the collector's total" {
  sender = each(Histogram(159), Histogram(160, 9), Histogram(160, 10, 0.002), Histogram(161, 11))
  total = collected(Histogram(160, 10, 0.001), [message_of("odd", sender, [5.0])]).total
  expect total.count == 1 and total.scale == 10
  expect total.capacity == 160 and total.max_scale == 10 and total.zero_threshold == 0.001
}

test "the collector leaves out a report that's too coarse" {
  outcome = collected(Histogram(), [message_of("tiny", Histogram(2), [10.0, 20.0, 40.0])])
  expect outcome.logged == [left_out("tiny", :too_coarse)] and outcome.code == 1
  expect outcome.total == Histogram()
}

fn new_total() -> Histogram { Histogram(zero_threshold: 0.001) }

test "with no reports, the collector prints an empty network" {
  outcome = collected(new_total(), [])
  expect outcome.printed == "network: 0 delays at scale 20\n"
  expect outcome.logged.is_empty() and outcome.code == 0
}

test "a report with too large a capacity or a misspelled name is logged" {
  large = message_of("large", Histogram(1001, zero_threshold: 0.001), [5.0])
  var misspelled = message_of("misspelled", new_total(), [5.0])
  misspelled.text = misspelled.text.replace("positive", "positve")
  allowed = message_of("allowed", Histogram(1000, zero_threshold: 0.001), [5.0])
  outcome = collected(new_total(), [large, misspelled, allowed])
  [first, second] = outcome.logged else panic("two reports should be logged")
  expect first == "left out the report from large: {loghist.SnapshotError.capacity_too_large}"
  expect second.starts_with("left out the report from misspelled: ") and second.contains("positve")
  expect outcome.total.count == 1 and outcome.code == 1
}

test "the three machines give the same network in any order" {
  order = each([0, 1, 2], [0, 2, 1], [1, 0, 2], [1, 2, 0], [2, 0, 1], [2, 1, 0])
  var rng = random.new(1)
  messages =
    order.map(at => Message { name: machines[at].name, text: report_from(machines[at], edit rng) })
  outcome = collected(new_total(), messages)
  expect outcome.total.count == 300_000 and outcome.total.scale == 4
  expect outcome.total.percentile(99.9)
    == Bounds { lower: 635.8311997816239, upper: 663.9818519813169 }
  expect outcome.logged.is_empty() and outcome.code == 0
}

table Example | sender: Sender {
  a           | Sender { threshold: 0.001, values: [1.0, 900.0] }
  b           | Sender { capacity: 40, threshold: 0.001, values: [580.0, 600.0, 700.0] }
  c           | Sender { capacity: 40, threshold: 0.001, values: [1e6, 1.5e6, 2e6] }
  d           | Sender { capacity: 40, threshold: 0.001, values: [2.0, 30.0, 900.0] }
  e           | Sender { capacity: 2, threshold: 0.001, values: [10.0, 20.0, 40.0] }
  f           | Sender { values: [1e-13, 5.0] }
}

fn Example.message(self) -> Message { message_of(@name, @sender.report()) }

fn collected_from(examples: [Example]) -> Outcome {
  collected(new_total(), examples.map(example => example.message()))
}

test "a report that arrives early is counted once the total has widened" {
  outcome = collected_from([:b, :a])
  expect outcome.total.count == 5 and outcome.total.scale == 4
  expect outcome.total.percentile(50.0)
    == Bounds { lower: 583.0597809954262, upper: 608.8740428813932 }
  expect outcome.logged.is_empty() and outcome.code == 0
}

test "a report that had to wait can let in an earlier one" {
  outcome = collected_from([:d, :c, :a])
  expect outcome.total.count == 8 and outcome.total.scale == 2
  expect outcome.total.percentile(50.0) == Bounds { lower: 861.0779292198038, upper: 1024.0 }
  expect outcome.logged.is_empty() and outcome.code == 0
}

test "each report that's left out is logged once, with its reason" {
  outcome = collected_from([:e, :f, :b, :a])
  expect outcome.total == collected_from([:a, :b]).total and outcome.total.count == 5
  expect outcome.logged.sorted() == [left_out("e", :too_coarse), left_out("f", :threshold_conflict)]
  expect outcome.code == 1
}

test "a report that had to wait is printed or logged after the others" {
  outcome = collected_from([:e, :b, :f, :a])
  headings = outcome.printed.lines().filter(line => not line.starts_with(" "))
  expect headings.map(line => line.cut(':').0) == ["a", "b", "network"]
  expect outcome.logged == [left_out("f", :threshold_conflict), left_out("e", :too_coarse)]
}

test "waiting doesn't help if no report gets in" {
  outcome = collected_from([:c, :d])
  expect outcome.logged == [left_out("c", :too_coarse), left_out("d", :too_coarse)]
  expect outcome.total == new_total() and outcome.code == 1
}

// The values are delays, and the settings are close enough to the total's that many reports get in
// only after others.
fn drawn_senders(edit rng: random.Rng) -> List<Sender> {
  List.filled_by(rng.below(16), _ => Sender {
    values: drawn_delays(edit rng),
    capacity: 2 + rng.below(1 << rng.below(9)),
    max_scale: if rng.below(4) == 0 { rng.below(8) } else { 20 },
    threshold: [0.0, 0.001, 0.001, 2.0][rng.below(4)],
  })
}

fn drawn_delays(edit rng: random.Rng) -> List<F64> {
  start = F64(1 << rng.below(7))
  doublings = F64(rng.below(8) - 3).exp2()
  List.filled_by(rng.below(12), _ => match rng.below(100) {
    0 => 1e-13
    1 => -3.0
    else => (start + doublings * rng.float()).exp2()
  })
}

// Returns each sender's message, and damages one in twenty.
fn messages_from(senders: [Sender], edit rng: random.Rng) -> List<Message> {
  List.filled_by(senders.size, at => {
    var message = message_of("sender{at}", senders[at].report())
    if rng.below(20) == 0 { message.text = "[]" }
    message
  })
}

// Tries a message, and returns the line to log if it's refused.
fn refusal(edit total: Histogram, message: Message) -> Text? {
  total.take_in(Histogram.from_snapshot(json.decode_strict<Snapshot>(message.text), 1000)) catch e {
    return "left out the report from {message.name}: {e}"
  }

  none
}

fn Outcome.times_counted(self, name: Str) -> Int {
  @printed.lines().count(line => line.starts_with("{name}: "))
}

test "each report is counted once, or logged once as the finished total refuses it" (seed: u64) {
  var rng = random.new(seed)
  senders = drawn_senders(edit rng)
  messages = messages_from(senders, edit rng)
  outcome = collected(new_total(), messages)

  var expected_total = new_total(), expected_log = List<Text>()
  for at, message in messages {
    if outcome.times_counted(message.name) == 1 {
      for value in senders[at].values { expected_total.record(value) }
    } else {
      var finished = copy outcome.total
      expect outcome.times_counted(message.name) == 0
      expected_log.push(refusal(edit finished, message) else "{message.name} would fit")
    }
  }

  expect outcome.total == expected_total and outcome.logged.sorted() == expected_log.sorted()
  expect outcome.code == if expected_log.is_empty() { 0 } else { 1 }
}

test "the order of arrival changes neither the total nor what's left out" (seed: u64) {
  var rng = random.new(seed)
  var messages = messages_from(drawn_senders(edit rng), edit rng)
  first = collected(new_total(), messages)
  for _ in 0..4 {
    rng.shuffle(edit messages)
    other = collected(new_total(), messages)
    expect other.logged.sorted() == first.logged.sorted()
    expect other.total == first.total and other.code == first.code
  }
}

test "the drawn reports often get in at a second or a third try, or never" {
  var taken_at_try = [0; 3], never_taken = 0
  for seed in 0..500 {
    var rng = random.new(u64(seed)), total = new_total()
    var messages = messages_from(drawn_senders(edit rng), edit rng)
    for edit taken in taken_at_try {
      tried = messages.size
      messages.retain(message => refusal(edit total, message) is not none)
      taken += tried - messages.size
    }

    never_taken += messages.size
  }

  expect taken_at_try.all(taken => taken >= 10) and never_taken >= 10
}

// The reports are on either side of 1 in turn, and each is twice as many doublings from it as the
// next. So the total only comes down to a report's ceiling once the next report is in.
test "there's no limit to how often a report is tried" {
  var messages = List<Message>()
  for ceiling in -3..=20 {
    side = if ceiling % 2 == 0 { 1.0 } else { -1.0 }
    values = [64.1, 64.4, 64.9].map(index => (side * index.ldexp(-ceiling)).exp2())
    messages.push(message_of("at{ceiling}", Histogram(max_scale: ceiling), values))
  }

  outcome = collected(Histogram(), messages)
  expect outcome.total.count == 3 * 24 and outcome.logged.is_empty()
  expect collected(Histogram(), messages[..23]).total.count == 0
}

test "a report that no longer fits the count is logged once, as an overflow" {
  var full = new_total()
  full.record(1.0, times: Int.max_value() - 2)
  early = each(Example.b, Example.e)
  outcome = collected(new_total(), [early.message(), message_of("full", full, [900.0])])
  expect outcome.logged == [left_out(early.name, :count_overflow)] and outcome.code == 1
  expect outcome.total.count == Int.max_value() - 1
}
