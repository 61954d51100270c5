import json
import loghist { Bounds, Error, Histogram }
import random
import ./samples { SmallCapacity, combined, drawn_sender, recorded, threshold_among }

// Merges the histograms two at a time, in a random order. Returns none if a merge is refused.
fn merged_somehow(take machines: List<Histogram>, edit rng: random.Rng) -> Histogram? {
  while machines.size > 1 {
    left = machines.swap_remove(rng.below(machines.size))
    right = machines.swap_remove(rng.below(machines.size))
    machines.push(left.merged(right) catch :threshold_conflict { return none })
  }

  machines.pop()
}

test "any order of merges matches one histogram" (seed: u64, capacity: SmallCapacity, order: u64) {
  var values = samples.values(seed), rng = random.new(order)
  expected = recorded(values, capacity)

  rng.shuffle(edit values)
  var machines = List.filled(5, Histogram(capacity))
  for value in values { machines[rng.below(5)].record(value) }
  total = merged_somehow(machines, edit rng) else panic("equal thresholds can't conflict")
  expect total == expected and total.buckets() == expected.buckets()
}

test "histograms merge in every order or in none" (seed: u64, order: u64) {
  values = samples.values(seed)
  var rng = random.new(order)
  var senders = List.filled_by(4, _ => {
    drawn_sender([], threshold_among(values, u64(rng.below(1 << 32))), edit rng)
  })

  // Half the time, a value that would conflict goes elsewhere, or few of these would merge.
  threshold = combined(senders).threshold
  avoids_conflicts = rng.below(2) == 0
  var has_conflict = false
  for value in values {
    var at = rng.below(4)
    while avoids_conflicts and senders[at].threshold < value.abs() <= threshold {
      at = (at + 1) % 4
    }

    if senders[at].threshold < value.abs() <= threshold { has_conflict = true }
    senders[at].values.push(value)
  }

  reports = senders.map(sender => sender.report())
  expected = if has_conflict { none } else { some(combined(senders).report_of(values)) }
  for _ in 0..6 { expect merged_somehow(reports, edit rng) == expected }
}

test "a merge takes the lesser of each setting" (seed: u64, settings: u64) {
  values = samples.values(seed)
  var rng = random.new(settings)
  a = drawn_sender(values[..values.size / 2], 0.0, edit rng)
  b = drawn_sender(values[values.size / 2..], 0.0, edit rng)
  expected = recorded(values, min(a.capacity, b.capacity), min(a.max_scale, b.max_scale))
  expect a.report().merged(b.report()) == expected and b.report().merged(a.report()) == expected
}

test "a merge takes the larger threshold" {
  a = recorded([0.0, 10.0, 20.0])
  b = recorded([0.5, 40.0], zero_threshold: 1.0)
  total = each(a.merged(b), b.merged(a))
  expect total == recorded([0.0, 10.0, 20.0, 0.5, 40.0], zero_threshold: 1.0)
  expect total.scale == 6 and total.zero_count == 2
  expect total.value_at_rank(1) == Bounds { lower: 0.0, upper: 0.0 }
  expect total.value_at_rank(2) == Bounds { lower: 0.5, upper: 0.5 }
}

test "a merge takes each setting from whichever histogram limits it" {
  p = recorded([-3.0, 0.0, 5.0], capacity: 4)
  q = recorded([-0.5, -12.0, 6.0, 7.0], max_scale: 1, zero_threshold: 1.0)
  expect json.encode(each(p.merged(q), q.merged(p)).snapshot())
    == `{"capacity":4,"max_scale":1,"zero_threshold":1,"scale":0,"zero_count":2,`
      + `"near_zero":{"lower":-0.5,"upper":0},`
      + `"positive":{"smallest":5,"largest":7,"first_index":2,"counts":[3]},`
      + `"negative":{"smallest":3,"largest":12,"first_index":1,"counts":[1,0,1]}}`
}

test "a merged histogram goes on recording" (seed: u64, capacity: SmallCapacity) {
  values = samples.values(seed)
  early = values[..values.size / 2]
  var histogram = recorded(early, capacity).merged(recorded(early, capacity))
  for value in values[early.size..] { histogram.record(value, times: 2) }
  expect histogram == recorded(values + values, capacity)
}

test "the negative side can set the scale for both" {
  histogram = recorded([1.5, -1.0, -1e9])
  expect Histogram().merged(histogram) == histogram
}

test "a merge with one threshold is refused only if the count would overflow" {
  var large = Histogram()
  large.record(1.0, times: Int.max_value() - 1)
  expect large.merged(recorded([1.0])).count == Int.max_value()
  expect large.merged(recorded([0.0, 2.0])) fails :count_overflow
}

test "a merge is refused if it would make an ordinary value near zero" {
  sign = each(1.0, -1.0)
  empty = Histogram(zero_threshold: 1.0)
  within = recorded([-sign, 10.0], zero_threshold: 0.5)
  expect within.merged(empty) fails :threshold_conflict
  expect empty.merged(within) fails :threshold_conflict

  beyond = recorded([-sign * 1.0000000000000002, 10.0], zero_threshold: 0.5)
  total = each(beyond.merged(empty), empty.merged(beyond))
  expect total.zero_threshold == 1.0 and total.zero_count == 0
}

expect "{Error.threshold_conflict}".contains("zero threshold")

test "an overflow is the reason even if the thresholds conflict too" {
  var full = Histogram(zero_threshold: 1.0)
  full.record(0.5, times: Int.max_value())
  expect full.merged(recorded([0.5])) fails :count_overflow
  expect recorded([0.5]).merged(full) fails :count_overflow
}
