// Times the package, beside the inexact formula that it replaces.
import loghist { Histogram, Scale, Threshold }
import random
import extra/timing

const batch_size = 1_000_000

fn record_all(values: [F64], capacity: Int, zero_threshold: Threshold = 0.0) -> Histogram {
  var histogram = Histogram(capacity, zero_threshold: zero_threshold)
  for value in values { histogram.record(value) }
  histogram
}

fn count_by_log2(values: [F64], scale: Scale) -> List<Int> {
  var counts = List.filled(160, 0)
  for value in values {
    counts[value.log2().ldexp(scale).ceil().to_int() else panic("the values are positive")] += 1
  }

  counts
}

fn time_recording(
  edit bench: timing.Bench,
  name: Str,
  take values: List<F64>,
  capacity: Int = 160,
  zero_threshold: Threshold = 0.0,
) {
  bench.time(
    "1M {name}",
    timing.inputs([values]),
    batch => record_all(batch, capacity, zero_threshold),
  )
}

fn main() {
  var rng = random.new(1)
  delays = List.filled_by(batch_size, _ => (8.0 * rng.float()).exp2())
  narrow = List.filled_by(batch_size, _ => 1.5 + rng.float() / 1e4)
  edges = List.filled_by(batch_size, _ => F64(500_000 + rng.below(150)).ldexp(-20).exp2())
  falling = delays.sorted_by(delay => -delay)
  full = timing.inputs([record_all(delays, 160)])

  report = timing.run((edit bench) => {
    bench.time("1M by log2, inexact", timing.inputs([delays]), batch => count_by_log2(batch, 4))
    time_recording(edit bench, "at scale 4", delays)
    time_recording(edit bench, "whole numbers", delays.map(delay => delay.floor()))
    time_recording(edit bench, "near zero", delays, zero_threshold: 256.0)
    time_recording(edit bench, "at scale 20", narrow)
    time_recording(edit bench, "close calls", edges)
    time_recording(edit bench, "falling", falling)
    time_recording(edit bench, "falling, 2^20 counters", falling, 1 << 20)
    bench.time("merged", full, histogram => histogram.merged(histogram))
    var total = Histogram()
    bench.time("take_in", full, histogram => {
      total.take_in(histogram)
      total.count
    })

    bench.time("percentile", full, histogram => histogram.percentile(99.9))
  })

  Console.print(report.text())
}
