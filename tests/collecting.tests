// Follows README.md's advice to collectors.
import loghist { Bounds, Histogram, Scale }
import random
import tasks
import ./samples { Sender, SmallCapacity, combined, recorded, threshold_among }

fn up_to_900() -> List<F64> { List.filled_by(900, at => F64(at + 1)) }

test "a refused report doesn't widen the total, so asking again doesn't help" {
  reports = List.filled(2, recorded(up_to_900(), 80, zero_threshold: 0.001))
  var total = Histogram(zero_threshold: 0.001)
  for _ in 0..3 {
    for report in reports { expect total.take_in(report) fails :too_coarse }
    expect total == Histogram(zero_threshold: 0.001)
  }

  total = Histogram(80, zero_threshold: 0.001)
  for report in reports { total.take_in(report) }
  expect total.count == 1800 and total.scale == 3
}

test "a total for each threshold, with the senders' least settings, takes in every report" (
  seed: u64,
) {
  var rng = random.new(seed)
  all = samples.values(seed)
  thresholds = [0.0, threshold_among(all, seed), threshold_among(all, ~seed)]

  // These settings are larger than `drawn_sender`'s, or the least of eight would always be tiny.
  senders = List.filled_by(8, _ => Sender {
    values: all.filter(_ => rng.below(2) == 0),
    capacity: 2 + rng.below(200),
    max_scale: if rng.below(4) == 0 { rng.below(32) - 11 } else { 20 },
    threshold: thresholds[rng.below(3)],
  })

  Sender { capacity, max_scale, .. } = combined(senders)
  for threshold in thresholds {
    own = senders.filter(sender => sender.threshold == threshold)
    var total = Histogram(capacity, max_scale, threshold)
    for sender in own { total.take_in(sender.report()) }
    expect total == recorded(own.flat_map(sender => sender.values), capacity, max_scale, threshold)
  }
}

// The large histogram has 64 MB of counters, so the limit leaves no room for a copy of it.
test "taking in one histogram of a list from another takes no memory" {
  (i, j) = each((0, 1), (1, 0))
  count = tasks.isolated(limits: tasks.Limits { memory: 70_000_000 }, () => {
    var all = List.filled(2, Histogram())
    all[j] = recorded([1.0, 2.0, 9.0], capacity: 4_000_000)
    all.edit_two(i, j, (total, report) => total.take_in(report))
    all[i].count
  })

  expect count == 3
}

test "a timeout's real length costs little resolution, and the largest float nearly all" {
  (timeout, scale, median) = each(
    (30_000.0, 3, Bounds { lower: 430.5389646099019, upper: 469.50607012079166 }),
    (F64.max_value(), -3, Bounds { lower: 256.00000000000006, upper: 65_536.0 }),
  )

  var total = recorded(up_to_900(), zero_threshold: 0.001)
  total.take_in(recorded([timeout], zero_threshold: 0.001))
  expect total.scale == scale and total.percentile(50.0) == median
}

test "a report shows a huge value of either sign before it's taken in" (
  seed: u64,
  capacity: SmallCapacity,
  max_scale: Scale,
) {
  values = samples.values(seed) + [each(1e300, F64.max_value(), -F64.max_value())]
  sent = recorded(values, capacity, max_scale, threshold_among(values, seed))
  report = Histogram.from_snapshot(sent.snapshot(), capacity)
  expect report.percentile(0.0)?.lower == values.min()
  expect report.percentile(100.0)?.upper == values.max()
}
