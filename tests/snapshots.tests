import bytes
import codec
import json
import loghist { Bounds, Count, Histogram, Run, Snapshot }
import ../core/plain
import ./samples { SmallCapacity, recorded, threshold_among }

fn expect_to_arrive(sent: Histogram) {
  snapshot = sent.snapshot()
  expect json.decode<Snapshot>(json.encode(snapshot)) == snapshot
  expect json.decode_strict<Snapshot>(json.encode(snapshot)) == snapshot
  expect bytes.try_decode<Snapshot>(bytes.encode(snapshot)) == snapshot
  expect Histogram.from_snapshot(snapshot, sent.capacity) == sent
}

test "a histogram arrives unchanged, as JSON or as bytes" (
  seed: u64,
  small: SmallCapacity,
  pick: u64,
) {
  values = samples.values(seed)
  threshold = each(0.0, threshold_among(values, pick))
  expect_to_arrive(recorded(values, each(small, 160), zero_threshold: threshold))
}

test "the JSON form stays the same" {
  expect json.encode(recorded([0.0, 1.5, 7.0, 8.0], capacity: 4).snapshot())
    == `{"capacity":4,"max_scale":20,"scale":0,"zero_count":1,`
      + `"positive":{"smallest":1.5,"largest":8,"first_index":0,"counts":[1,0,2]}}`
}

test "the JSON form of a threshold stays the same" {
  expect json.encode(recorded([-0.0, 0.5], zero_threshold: 1.0).snapshot())
    == `{"capacity":160,"max_scale":20,"zero_threshold":1,"scale":20,"zero_count":2,`
      + `"near_zero":{"lower":0,"upper":0.5}}`
  expect json.encode(Histogram(zero_threshold: each(0.0, -0.0)).snapshot())
    == `{"capacity":160,"max_scale":20,"scale":20,"zero_count":0}`
}

test "the form in bytes stays the same" {
  histogram = recorded([-3.0, -0.5, 0.25, 5.0, 7.0], capacity: 4, zero_threshold: 1.0)
  expect codec.hex(bytes.encode(histogram.snapshot()))
    == "88f208f443f744a978e69e91a538a840d182cb60a7b1e2000000000000d03fe2000000000000e0bf"
      + "0284e2624da75ac57ae2e20000000000001c40e20000000000001440094301000184e2624da75ac5"
      + "7ae2e20000000000000840e20000000000000840064101020414e2000000000000f03f"
}

test "a snapshot from before there were thresholds still opens" {
  histogram = recorded([0.0, 3.0, 5.0], max_scale: 0)
  old_json = `{"capacity":160,"max_scale":0,"scale":0,"zero_count":1,`
    + `"positive":{"smallest":3,"largest":5,"first_index":1,"counts":[1,1]}}`
  expect json.encode(histogram.snapshot()) == old_json
  expect Histogram.from_snapshot(json.decode_strict<Snapshot>(old_json), 160) == histogram

  old_hex = "86f443f744a978e69e91a538a80184e2624da75ac57ae2e200"
    + "00000000001440e2000000000000084001420101e00018a000"
  old_bytes = codec.from_hex(old_hex) else panic("it's hex")
  snapshot = bytes.try_decode<Snapshot>(old_bytes) else panic("the old bytes don't decode")
  expect Histogram.from_snapshot(snapshot, 160) == histogram
}

test "-0.0 in a snapshot means 0" {
  good = recorded([0.0], zero_threshold: each(0.0, 1.0)).snapshot()
  signed = if good.zero_threshold == 0.0 {
    Snapshot { ..good, zero_threshold: -0.0 }
  } else {
    Snapshot { ..good, near_zero: Bounds { lower: -0.0, upper: -0.0 } }
  }

  expect bytes.encode(Histogram.from_snapshot(signed, 160).snapshot()) == bytes.encode(good)
}

test "a sender can't ask for more memory than the receiver allows" {
  snapshot = Snapshot { ..Histogram().snapshot(), capacity: each(161, 1 << 56) }
  expect Histogram.from_snapshot(snapshot, 160) fails :capacity_too_large
  expect "{loghist.SnapshotError.capacity_too_large}".contains("max_capacity")
}

test "a capacity that's too large is named before an inconsistency" {
  snapshot =
    json.decode_strict<Snapshot>(`{"capacity":161,"max_scale":20,"scale":3,"zero_count":0}`)
  expect Histogram.from_snapshot(snapshot, 160) fails :capacity_too_large
  expect Histogram.from_snapshot(snapshot, 161) fails :inconsistent
}

fn is_inconsistent(snapshot: Snapshot) -> Bool {
  _ = Histogram.from_snapshot(snapshot, 500) catch problem { return problem is :inconsistent }
  false
}

test "a snapshot with the wrong scale or too many values is refused" {
  good = recorded([1.5, 7.0, 8.0], capacity: 4).snapshot()
  expect is_inconsistent(Snapshot { ..good, scale: each(-1, 1) })
  expect is_inconsistent(Snapshot { ..good, max_scale: -1 })
  expect is_inconsistent(Snapshot { ..good, capacity: each(2, 5) })
  expect is_inconsistent(Snapshot { ..good, zero_count: Int.max_value() - 2 })
  expect is_inconsistent(Snapshot { ..good, positive: none })
}

test "a run that no values could have made is refused" {
  good = recorded([1.5, 7.0, 8.0], capacity: 4, max_scale: 0).snapshot()
  run = good.positive else panic("the values are positive")
  for bad in [
    Run { ..run, smallest: 0.0 },
    Run { ..run, smallest: -1.5 },
    Run { ..run, smallest: F64.nan() },
    Run { ..run, smallest: 9.0 },
    Run { ..run, largest: F64.infinity() },
    Run { ..run, first_index: 1 },
    Run { ..run, first_index: Int.max_value() },
    Run { ..run, counts: [] },
    Run { ..run, counts: [1, 2] },
    Run { ..run, counts: [1, 0, 2, 1] },
    Run { ..run, counts: [0, 1, 2] },
    Run { ..run, counts: [1, 2, 0] },
    Run { ..run, counts: [1, Int.max_value(), 2] },
    Run { ..run, largest: 1.6, counts: [1] },
  ] {
    expect is_inconsistent(Snapshot { ..good, positive: bad })
    expect is_inconsistent(Snapshot { ..good, negative: bad })
  }
}

test "a count in a bucket that has no floats is refused" {
  good = recorded([5e-324, 1e-323], capacity: 3).snapshot()
  run = good.positive else panic("the values are positive")
  expect run.counts == [1, 0, 1] and not is_inconsistent(good)
  expect is_inconsistent(Snapshot { ..good, positive: Run { ..run, counts: [1, 1, 1] } })
}

test "a count is accepted exactly in the buckets that have floats" {
  // The bits of each run's ends. At scale 20, the gaps stop at about 1.5 million.
  (smallest, largest, max_scale) = each(
    (1, 100, 6),
    (1, 1 << 53, 1),
    (1000, 1002, 15),
    (1_400_000, 1_400_100, 20),
    ((1 << 52) - (1 << 38), (1 << 52) + (1 << 38), 20),
  )

  is_negative = each(false, true)
  ends = [smallest, largest].map(bits => F64.from_bits(u64(bits)))
  good = recorded(ends, capacity: 500, max_scale).snapshot()
  run = good.positive else panic("the values are positive")
  expect good.scale == max_scale

  for offset in 1..run.counts.size - 1 {
    var changed = run
    changed.counts[offset] = 1
    snapshot = if is_negative {
      Snapshot { ..good, positive: none, negative: changed }
    } else {
      Snapshot { ..good, positive: changed }
    }

    expect is_inconsistent(snapshot) == not has_float(run.first_index + offset, max_scale)
  }
}

// If a bucket has any floats, one of them is next to its middle.
fn has_float(index: Int, scale: Int) -> Bool {
  middle = (F64(index) + 0.5).ldexp(-scale).exp2()
  [middle.nextafter(0.0), middle, middle.nextafter(1.0)].any(value => {
    value > 0.0 and plain.bucket(value, scale) == index
  })
}

test "a threshold has to lie between the near-zero values and the ordinary ones" {
  values = [-3.5, -3.0, 0.5, 3.0, 3.0000000000000004, 4.0, 5.0]
  sign = each(1.0, -1.0)
  sent = recorded(values.map(value => sign * value), max_scale: 0, zero_threshold: 3.0)
  expect_to_arrive(sent)

  good = sent.snapshot()
  expect is_inconsistent(Snapshot {
    ..good,
    zero_threshold: each(0.0, 2.5, 3.0000000000000004, 3.25),
  })

  expect is_inconsistent(Snapshot { ..good, zero_count: each(0, 1) })
  expect not is_inconsistent(Snapshot { ..good, zero_count: 2 })
}

test "near-zero extremes that no values could have made are refused" {
  good = recorded([-1.0, 1.0], zero_threshold: 1.0).snapshot()
  (lower, upper) = each(
    (0.5, 0.25),
    (-1.0000000000000002, 1.0),
    (-1.0, 1.0000000000000002),
    (F64.nan(), 1.0),
    (-1.0, F64.nan()),
  )

  expect is_inconsistent(Snapshot { ..good, near_zero: Bounds { lower, upper } })
  expect is_inconsistent(Snapshot { ..good, near_zero: none })
}

test "a snapshot with a threshold of 0 has no near-zero extremes" {
  good = recorded([0.0]).snapshot()
  expect is_inconsistent(Snapshot { ..good, near_zero: Bounds { lower: 0.0, upper: 0.0 } })
}

test "a threshold that's out of range can't be decoded" {
  threshold = each("-1", `"NaN"`, `"Infinity"`, "1e999")
  text = json.encode(Histogram(zero_threshold: 7.0).snapshot()).replace("7", threshold)
  expect json.try_decode<Snapshot>(text) is none
}

test "an altered snapshot is refused, or else works" (seed: u64, changes: List<(u8, Count)>) {
  var snapshot = recorded(samples.values(seed), capacity: 8).snapshot()
  edit run = snapshot.positive else return
  for (at, count) in changes { run.counts[Int(at) % run.counts.size] = count }

  histogram = Histogram.from_snapshot(snapshot, 8) catch :inconsistent { return }
  expect histogram.snapshot() == snapshot
  expect histogram.buckets().sum(bucket => bucket.count) == histogram.count
  expect histogram.percentile(50.0) is not none
  expect histogram.merged(Histogram(8)) == histogram
}
