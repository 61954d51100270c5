// Merges and takes in 1,000 machines' histograms of 10,000 values each, fills and takes in a ring
// of a million counters, and takes in a ring that's coarser than the total, one bucket at a time.
import loghist { Histogram, Threshold }
import random

data Mismatch { what: Text }

fn check_many_machines(threshold: Threshold) {
  var rng = random.new(1), merged = Histogram(), single = Histogram(zero_threshold: threshold)
  var total = Histogram(zero_threshold: threshold)
  for machine in 0..1000 {
    var local = Histogram(zero_threshold: threshold)
    for _ in 0..10_000 {
      value = (rng.float() * F64(machine) / 50.0).exp2() - 1.5
      local.record(value)
      single.record(value)
    }

    merged = merged.merged(Histogram.from_snapshot(local.snapshot(), max_capacity: 160))
    if merged != single { fail Mismatch { what: "the merge of machine {machine}" } }

    total.take_in(local)
    if total != single { fail Mismatch { what: "the total with machine {machine}" } }
  }
}

// Each value is below all the earlier ones, which would take quadratic time if counters had to
// move.
fn check_large_capacity() {
  capacity = 1 << 20
  var histogram = Histogram(capacity)
  for index in reverse 0..capacity { histogram.record((F64(index) + 0.5).ldexp(-20).exp2()) }
  if histogram.scale != 20 or histogram.buckets().count(bucket => bucket.count == 1) != capacity {
    fail Mismatch { what: "the full ring" }
  }

  var large = Histogram(capacity), small = Histogram()
  large.take_in(histogram)
  small.take_in(histogram)
  if large != histogram or small != histogram.merged(Histogram()) {
    fail Mismatch { what: "the total with the full ring" }
  }

  histogram.record(1.0)
  if histogram.scale != 19
      or histogram.buckets().count(bucket => bucket.count == 2) != capacity / 2 {
    fail Mismatch { what: "the halved ring" }
  }
}

// These floats are so far apart that each has its own bucket, even in the coarser histogram. So all
// of its buckets have to be checked and placed one by one.
fn check_large_and_coarser() {
  var coarser = Histogram(1 << 20, max_scale: 16), single = Histogram(1 << 21)
  for bits in 1..1 << 15 {
    coarser.record(F64.from_bits(u64(bits)), times: 3)
    single.record(F64.from_bits(u64(bits)), times: 3)
  }

  var total = Histogram(1 << 21)
  total.take_in(coarser)
  if total != single or total.scale <= coarser.scale {
    fail Mismatch { what: "the total with a coarser ring" }
  }
}

fn main() {
  check_many_machines(0.0)
  check_many_machines(0.001)
  check_large_capacity()
  check_large_and_coarser()
}
