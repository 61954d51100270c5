import json
import loghist { Bounds, Bucket, Error, Histogram, Run, Scale }
import random
import ./samples { Sender, SmallCapacity, drawn_sender, exactly, recorded, threshold_among }

test "with the same settings, the total equals the merge" {
  var total = recorded([10.0, 20.0])
  other = recorded([40.0])
  merge = total.merged(other)
  total.take_in(other)
  expect total.count == 3 and total.scale == 6 and total == merge
  expect other == recorded([40.0]) and other.scale == 20
}

test "an empty histogram changes nothing, whatever its settings" {
  var total = recorded([10.0, 20.0, 40.0])
  before = total
  total.take_in(Histogram(2, -11, 100.0))
  expect total == before
}

test "a smaller capacity doesn't carry over" {
  var total = recorded([10.0, 20.0])
  other = recorded([40.0, 40.0, 40.0], capacity: 2)
  merge = total.merged(other)
  total.take_in(other)
  expect total.capacity == 160 and total.count == 5 and total.scale == 6
  expect total.value_at_rank(2) == Bounds { lower: 19.869724993175748, upper: 20.086092112395054 }
  expect merge.capacity == 2 and merge.scale == -1
}

test "a small total stays small" {
  var total = recorded([3.0], capacity: 2, max_scale: 0)
  total.take_in(recorded([5.0, 9.0]))
  expect total.capacity == 2 and total.max_scale == 0 and total.scale == -1
  expect total.buckets() == [
    Bucket { bounds: Bounds { lower: 1.0000000000000002, upper: 4.0 }, count: 1 },
    Bucket { bounds: Bounds { lower: 4.000000000000001, upper: 16.0 }, count: 2 },
  ]
}

test "a larger threshold doesn't carry over" {
  var total = recorded([0.5, 10.0], zero_threshold: 0.001)
  total.take_in(recorded([0.0005, 40.0], zero_threshold: 1.0))
  expect total.zero_threshold == 0.001
  expect total.count == 4 and total.zero_count == 1 and total.scale == 4
  expect total.value_at_rank(1) == exactly(0.0005) and total.value_at_rank(2) == exactly(0.5)
}

test "the total's settings decide the result, whichever histogram is the total" {
  p = recorded([-3.0, 0.0, 5.0], capacity: 4)
  q = recorded([-0.5, -12.0, 6.0, 7.0], max_scale: 1, zero_threshold: 1.0)
  var total = copy p
  total.take_in(q)
  expect json.encode(total.snapshot())
    == `{"capacity":4,"max_scale":20,"scale":-1,"zero_count":1,`
      + `"positive":{"smallest":5,"largest":7,"first_index":1,"counts":[3]},`
      + `"negative":{"smallest":0.5,"largest":12,"first_index":-1,"counts":[1,1,1]}}`

  total = copy q
  total.take_in(p)
  snapshot = total.snapshot()
  expect total.scale == 1 and total.zero_count == 2
  expect snapshot.positive == Run { smallest: 5.0, largest: 7.0, first_index: 4, counts: [1, 2] }
  expect snapshot.negative
    == Run { smallest: 3.0, largest: 12.0, first_index: 3, counts: [1, 0, 0, 0, 1] }
}

test "a conflict of thresholds is refused, and an overflow is named first" {
  (times, reason) = each((1, Error.threshold_conflict), (Int.max_value(), Error.count_overflow))
  var total = Histogram(zero_threshold: 1.0)
  total.record(10.0, times)
  before = total
  expect refusal(edit total, recorded([0.5, 40.0])) == reason
  expect total == before
}

fn refusal(edit total: Histogram, other: Histogram) -> Error? {
  total.take_in(other) catch reason { return reason }
  none
}

test "a lower ceiling doesn't carry over, and the total goes on as any other" {
  var total = recorded([10.0])
  total.take_in(recorded([10.0, 20.0, 40.0], max_scale: 10))
  expect total.max_scale == 20 and total.count == 4 and total.scale == 6
  total.record(80.0)
  expect total.scale == 5 and Histogram.from_snapshot(total.snapshot(), 160) == total
}

test "a histogram that can't say which buckets its values are in is refused" {
  sign = each(1.0, -1.0)
  values = [10.0, 20.0, 40.0].map(value => sign * value)
  other = each(
    recorded(values, capacity: 2),
    recorded(values, max_scale: 5),
    recorded(values, zero_threshold: 40.0),
  )

  var total = recorded([15.0])
  before = total
  expect total.take_in(other) fails :too_coarse
  expect total == before and total.scale == 20
}

test "a coarser histogram is taken in if it shows where each value belongs" {
  sign = each(1.0, -1.0)
  sizes: List<F64> = each(
    [40.0, 40.0, 40.0],
    [10.0, 40.0],  // The extremes are known exactly, in two buckets or in one.
    [10.0, 11.0],
    [39.9, 39.92, 39.95],  // The one in the middle has to share their bucket at scale 6.
    [10.0, 32.1, 32.2],    // The same goes for one between an edge and an extreme.
    [15.9, 15.95, 40.0],
    [5e-324, 1e-323, 1e-323, 1.5e-323],  // The second bucket has only one float.
  )

  values = sizes.map(size => sign * size)
  own = if sizes[0] < 1.0 { [values[0], values[1]] } else { [sign * 10.0, sign * 40.0] }
  var total = recorded(own)
  other = recorded(values, max_scale: 0)
  total.take_in(other)
  expect total == recorded(own + values) and total.scale > other.scale
}

test "near-zero values become ordinary if it's known where they belong" {
  sign = each(1.0, -1.0)
  sizes: List<F64> = each([0.5], [0.5, 0.5, 0.5], [0.0, 0.5], [-0.25, 0.5], [0.51, 0.511, 0.512])
  values = sizes.map(size => sign * size) + [sign * 40.0]
  var total = recorded([10.0], zero_threshold: 0.001)
  total.take_in(recorded(values, zero_threshold: 1.0))
  expect total == recorded([10.0] + values, zero_threshold: 0.001)
}

test "a near-zero value that becomes ordinary can widen the total enough for its report" {
  var total = recorded([-10.0, 10.0], zero_threshold: 0.001)
  before = total
  narrow = recorded([-0.5, 20.0, 21.0, 22.0, 30.0], max_scale: 3, zero_threshold: 1.0)
  expect total.take_in(narrow) fails :too_coarse
  expect total == before

  total.take_in(recorded([-0.002, 20.0, 21.0, 22.0, 30.0], max_scale: 3, zero_threshold: 1.0))
  expect total.scale == 3 and total.count == 7 and total.zero_count == 0
  expect total.value_at_rank(5) == Bounds { lower: 20.749432874416158, upper: 22.62741699796952 }
}

test "near-zero values that might or might not be ordinary are refused" {
  var total = recorded([10.0], capacity: 2, max_scale: -11, zero_threshold: 0.001)
  before = total
  values = each([0.0, 0.0, 0.5], [-0.5, 0.0, 0.0], [-0.5, 0.5, 0.5])
  expect total.take_in(recorded(values, zero_threshold: 1.0)) fails :too_coarse
  expect total == before
}

expect "{Error.too_coarse}".contains("too coarse")

test "being too coarse is the last reason to be named" {
  other = recorded([10.0, 20.0, 40.0], capacity: 2)
  var total = Histogram(zero_threshold: 10.0)
  expect total.take_in(other) fails :threshold_conflict

  total = Histogram()
  total.record(1.0, times: Int.max_value() - 2)
  expect total.take_in(other) fails :count_overflow
}

test "a total can fill up to the largest count" {
  var total = recorded([3.0]), other = Histogram()
  other.record(each(0.0, 5.0), times: Int.max_value() - 1)
  total.take_in(other)
  total.take_in(Histogram())
  expect total.count == Int.max_value()
}

test "a total can take in itself" (seed: u64, capacity: SmallCapacity, max_scale: Scale) {
  values = samples.values(seed)
  var total = recorded(values, capacity, max_scale)
  total.take_in(total)
  expect total == recorded(values + values, capacity, max_scale)
}

// Shares out one cluster of values. The other gets few enough that they're often all known.
fn two_senders(seed: u64) -> (Sender, Sender) {
  values = samples.values(seed)
  var rng = random.new(~seed)
  cut = min(rng.below(9), values.size)
  thresholds = List.filled_by(2, _ => {
    if rng.below(2) == 0 { 0.0 } else { threshold_among(values, u64(rng.below(1 << 32))) }
  })

  mine = drawn_sender(values[cut..], thresholds[0], edit rng)
  (mine, drawn_sender(values[..cut], thresholds[1], edit rng))
}

// Whether other values would have made the same report, and yet a different total. Then no way of
// taking it in could be right for both.
fn is_ambiguous(total: Sender, other: Sender) -> Bool {
  report = other.report()
  sorted = other.values.sorted_by(value => value)
  expected = total.report_of(total.values + sorted)
  for at in 0..sorted.size {
    bounds = report.value_at_rank(at + 1) else panic("the rank is in range")
    for end in [bounds.lower, bounds.upper] {
      var moved = copy sorted
      moved[at] = end
      if other.report_of(moved) == report and total.report_of(total.values + moved) != expected {
        return true
      }
    }
  }

  false
}

// Checks one call against plain lists of values, and returns its reason if it was refused.
fn checked_refusal(mine: Sender, theirs: Sender) -> Error? {
  var total = mine.report()
  reason = refusal(edit total, theirs.report())
  if theirs.values.any(value => theirs.threshold < value.abs() <= mine.threshold) {
    expect reason == Error.threshold_conflict
  } else if is_ambiguous(mine, theirs) {
    expect reason == Error.too_coarse
  } else {
    expect reason is none
  }

  expect total
    == mine.report_of(if reason is none { mine.values + theirs.values } else { mine.values })
  expect Histogram.from_snapshot(total.snapshot(), mine.capacity) == total
  reason
}

test "taking in is recording, and is refused only when it has to be" (seed: u64) {
  (mine, theirs) = two_senders(seed)
  _ = checked_refusal(mine, theirs)
}

test "the drawn senders often reach each way of being taken in or refused" {
  var conflicts = 0, too_coarse = 0, coarser = 0, made_ordinary = 0
  for seed in 0..3000 {
    (mine, theirs) = two_senders(u64(seed))
    total = mine.report_of(mine.values + theirs.values)
    other = theirs.report()
    match checked_refusal(mine, theirs) {
      some(:too_coarse) => too_coarse += 1
      some(_) => conflicts += 1
      none => {
        if other.count - other.zero_count > 2 and other.scale < total.scale { coarser += 1 }
        if other.zero_count > max(total.zero_count, 2) { made_ordinary += 1 }
      }
    }
  }

  expect [conflicts, too_coarse, coarser, made_ordinary].all(times => times >= 10)
}
