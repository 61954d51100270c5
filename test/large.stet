// Merges 1,000 machines' histograms of 10,000 values each, and fills a ring of a million counters.
import loghist { Histogram, Threshold }
import random

data Mismatch { what: Text }

fn check_many_machines(threshold: Threshold) {
  var rng = random.new(1), merged = Histogram(), single = Histogram(zero_threshold: threshold)
  for machine in 0..1000 {
    var local = Histogram(zero_threshold: threshold)
    for _ in 0..10_000 {
      value = (rng.float() * F64(machine) / 50.0).exp2() - 1.5
      local.record(value)
      single.record(value)
    }

    merged = merged.merged(Histogram.from_snapshot(local.snapshot(), max_capacity: 160))
    if merged != single { fail Mismatch { what: "the merge of machine {machine}" } }
  }
}

// Each value is below all the earlier ones, which would take quadratic time if counters had to
// move.
fn check_large_capacity() {
  capacity = 1 << 20
  var histogram = Histogram(capacity)
  for index in reverse 0..capacity { histogram.record((F64(index) + 0.5).ldexp(-20).exp2()) }
  if histogram.scale != 20 or histogram.buckets().count(bucket => bucket.count == 1) != capacity {
    fail Mismatch { what: "the full ring" }
  }

  histogram.record(1.0)
  if histogram.scale != 19
      or histogram.buckets().count(bucket => bucket.count == 2) != capacity / 2 {
    fail Mismatch { what: "the halved ring" }
  }
}

fn main() {
  check_many_machines(0.0)
  check_many_machines(0.001)
  check_large_capacity()
}
