// Three machines measure delays and send their histograms as JSON to a collector, which merges
// them.
import json
import loghist { Histogram, Snapshot }
import random

data Machine { name: Text, base_delay_ms: F64, jitter_ms: F64 }

const machines: List<Machine> = [
  Machine { name: "fiber", base_delay_ms: 2.0, jitter_ms: 0.5 },
  Machine { name: "mobile", base_delay_ms: 25.0, jitter_ms: 40.0 },
  Machine { name: "satellite", base_delay_ms: 580.0, jitter_ms: 10.0 },
]

// No clock here can measure a delay under a microsecond.
const zero_threshold_ms = 0.001

data WrongSettings { machine: Text }

fn report_from(machine: Machine, edit rng: random.Rng) -> Text {
  var delays = Histogram(zero_threshold: zero_threshold_ms)
  for _ in 0..100_000 {
    delays.record(machine.base_delay_ms - machine.jitter_ms * (1.0 - rng.float()).ln())
  }

  json.encode(delays.snapshot())
}

// A merge takes the coarser of each setting, so one sender could coarsen the total for good.
fn would_coarsen(total: Histogram, sent: Histogram) -> Bool {
  sent.capacity < total.capacity
    or sent.max_scale < total.max_scale
    or sent.zero_threshold > total.zero_threshold
}

fn print_summary(name: Str, delays: Histogram) {
  Console.print("{name}: {delays.count.with_commas()} delays at scale {delays.scale}")
  for percent in [50.0, 99.9] {
    if delays.percentile(percent) is some(bounds) {
      Console.print("  p{percent} is from {bounds.lower} to {bounds.upper} ms")
    }
  }
}

fn main() {
  var rng = random.new(1), network = Histogram(zero_threshold: zero_threshold_ms)
  for machine in machines {
    message = report_from(machine, edit rng)
    delays = Histogram.from_snapshot(json.decode_strict<Snapshot>(message), max_capacity: 160)
    if would_coarsen(network, delays) { fail WrongSettings { machine: machine.name } }

    print_summary(machine.name, delays)
    network = network.merged(delays)
  }

  print_summary("network", network)
}
