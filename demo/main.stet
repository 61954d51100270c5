// Three machines measure delays and send their histograms as JSON to a collector, which adds them
// to its total.
import json
import loghist { Capacity, Error, Histogram, Snapshot }
import random

data Machine { name: Text, base_delay_ms: F64, jitter_ms: F64, capacity: Capacity }

const machines: List<Machine> = [
  Machine { name: "fiber", base_delay_ms: 2.0, jitter_ms: 0.5, capacity: 160 },
  Machine { name: "mobile", base_delay_ms: 25.0, jitter_ms: 40.0, capacity: 320 },
  Machine { name: "satellite", base_delay_ms: 580.0, jitter_ms: 10.0, capacity: 40 },
]

// No clock here can measure a delay under a microsecond.
const zero_threshold_ms = 0.001

// This only limits how much memory a report can take. It needn't be the total's capacity.
const max_capacity = 1000

fn report_from(machine: Machine, edit rng: random.Rng) -> Text {
  var delays = Histogram(machine.capacity, zero_threshold: zero_threshold_ms)
  for _ in 0..100_000 {
    delays.record(machine.base_delay_ms - machine.jitter_ms * (1.0 - rng.float()).ln())
  }

  json.encode(delays.snapshot())
}

data Message { name: Text, text: Text }

type Collector {
  total: Histogram,

  // The reports that are too coarse so far. They're kept as they were sent, since a short message
  // can make a large histogram.
  waiting: List<Message> = [],
  is_complete: Bool = true,
}

// The total keeps its settings, whatever the sender's are, and a refused report leaves it as it
// was.
fn Collector.receive(edit self, name: Str, text: Str) {
  delays = Histogram.from_snapshot(json.decode_strict<Snapshot>(text), max_capacity) catch problem {
    return @leave_out(name, "{problem}")
  }

  @total.take_in(delays) catch reason {
    if reason is not :too_coarse { return @leave_out(name, "{reason}") }
    return @waiting.push(Message { name, text })
  }

  print_summary(name, delays)
}

fn Collector.leave_out(edit self, name: Str, reason: LogLine) {
  Log.line("left out the report from {name}: {reason}")
  @is_complete = false
}

// A report that gets in may widen the total enough for another, so this goes on until a whole round
// lets none in.
fn Collector.retry_waiting(edit self) {
  loop {
    count_before = @total.count
    for message in replace(edit @waiting, []) { @receive(message.name, message.text) }
    if @total.count == count_before { return }
  }
}

// Prints the total once the last report has arrived, and returns the exit code.
fn Collector.finish(edit self) -> u8 {
  @retry_waiting()
  for message in replace(edit @waiting, []) { @leave_out(message.name, "{Error.too_coarse}") }

  print_summary("network", @total)
  if @is_complete { 0 } else { 1 }
}

fn print_summary(name: Str, delays: Histogram) {
  Console.print("{name}: {delays.count.with_commas()} delays at scale {delays.scale}")
  for percent in [50.0, 99.9] {
    if delays.percentile(percent) is some(bounds) {
      Console.print("  p{percent} is from {bounds.lower} to {bounds.upper} ms")
    }
  }
}

fn main() -> u8 {
  var rng = random.new(1)
  var collector = Collector { total: Histogram(zero_threshold: zero_threshold_ms) }
  for machine in machines {
    collector.receive(machine.name, report_from(machine, edit rng))
  }

  collector.finish()
}
