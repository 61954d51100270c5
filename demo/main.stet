// Three machines measure delays and send their histograms as JSON to a collector, which merges
// them.
import json
import loghist { Histogram, Snapshot }
import random

data Machine { name: Text, base_delay_ms: F64, jitter_ms: F64 }

const machines: List<Machine> = [
  Machine { name: "fiber", base_delay_ms: 2.0, jitter_ms: 0.5 },
  Machine { name: "mobile", base_delay_ms: 25.0, jitter_ms: 40.0 },
  Machine { name: "satellite", base_delay_ms: 580.0, jitter_ms: 10.0 },
]

fn report_from(machine: Machine, edit rng: random.Rng) -> Text {
  var delays = Histogram()
  for _ in 0..100_000 {
    delays.record(machine.base_delay_ms - machine.jitter_ms * (1.0 - rng.float()).ln())
  }

  json.encode(delays.snapshot())
}

fn print_summary(name: Str, delays: Histogram) {
  Console.print("{name}: {delays.count.with_commas()} delays at scale {delays.scale}")
  for percent in [50.0, 99.9] {
    if delays.percentile(percent) is some(bounds) {
      Console.print("  p{percent} is from {bounds.lower} to {bounds.upper} ms")
    }
  }
}

fn main() {
  var rng = random.new(1), network = Histogram()
  for machine in machines {
    message = report_from(machine, edit rng)
    delays = Histogram.from_snapshot(json.decode<Snapshot>(message), max_capacity: 160)
    print_summary(machine.name, delays)
    network = network.merged(delays)
  }

  print_summary("network", network)
}
