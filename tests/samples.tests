// Generated measurements for the tests. Floats that are drawn one by one would nearly always span
// so much that only the coarsest scales were tried, so these are drawn in clusters of every width.
import loghist { Bounds, Capacity, Histogram, Scale, Threshold }
import random

pub type SmallCapacity = Int where 2 <= it <= 40

pub fn values(seed: u64) -> List<F64> {
  var rng = random.new(seed)
  largest = Int(F64.max_value().bits())
  centers = [0, 1 << 52, 1023 << 52, 1030 << 52, largest, rng.below(largest), rng.below(largest)]
  center = centers[rng.below(centers.size)]
  spread = match rng.below(8) {
    0 => largest
    1 => 1 << rng.below(32)
    else => 1 << (32 + rng.below(31))
  }

  lowest = max(center - spread, 0)
  highest = center + min(spread, largest - center)
  negative_share = rng.below(3)

  List.filled_by(rng.below(25), _ => {
    bits = match rng.below(12) {
      0 => 0
      1 => lowest + 1  // This gives repeats, and in a wide cluster it's the smallest float.
      else => lowest + rng.below(highest - lowest + 1)
    }

    magnitude = F64.from_bits(u64(bits))
    if rng.below(2) < negative_share { -magnitude } else { magnitude }
  })
}

// Returns a threshold that's usually on one of the values or next to it, so that it cuts a bucket.
pub fn threshold_among(measurements: [F64], pick: u64) -> Threshold {
  var rng = random.new(pick)
  size = (rng.choice(measurements) else 1.0).abs()
  match rng.below(8) {
    0 => 0.0
    1 => F64.max_value()
    2 | 3 => size.nextafter(0.0)
    4 => size.nextafter(F64.max_value())
    else => size
  }
}

pub fn recorded(
  measurements: [F64],
  capacity: Int = 160,
  max_scale: Scale = 20,
  zero_threshold: Threshold = 0.0,
) -> Histogram {
  var histogram = Histogram(capacity, max_scale, zero_threshold)
  for value in measurements { histogram.record(value) }
  histogram
}

pub fn exactly(value: F64) -> Bounds { Bounds { lower: value, upper: value } }

// A machine's settings, and the values that it measured.
pub data Sender {
  values: List<F64>,
  capacity: Capacity = 160,
  max_scale: Scale = 20,
  threshold: Threshold = 0.0,
}

pub fn Sender.report(self) -> Histogram { @report_of(@values) }

// Returns the histogram that the sender would have made of other values.
pub fn Sender.report_of(self, measurements: [F64]) -> Histogram {
  recorded(measurements, @capacity, @max_scale, @threshold)
}

// Draws a capacity from 2 to 257, which is usually small, and any `max_scale`.
pub fn drawn_sender(measurements: [F64], threshold: Threshold, edit rng: random.Rng) -> Sender {
  Sender {
    values: measurements,
    capacity: 2 + rng.below(1 << rng.below(9)),
    max_scale: if rng.below(2) == 0 { 20 } else { rng.below(32) - 11 },
    threshold,
  }
}

// Returns a sender with all of their values, the least of their capacities and `max_scale`s, and
// the largest of their thresholds.
pub fn combined(senders: [Sender]) -> Sender {
  var all = Sender { ..senders[0], values: [] }
  for sender in senders {
    all.values.extend(sender.values)
    all.capacity = min(all.capacity, sender.capacity)
    all.max_scale = min(all.max_scale, sender.max_scale)
    all.threshold = max(all.threshold, sender.threshold)
  }

  all
}

test "the samples reach every scale" {
  var scales = Set<Int>()
  for seed in 0..1000 {
    histogram = recorded(values(u64(seed)), 2 + seed % 39)
    if histogram.count > 2 { scales.add(histogram.scale) }
  }

  for scale in -11..=20 { expect scales.has(scale) }
}
