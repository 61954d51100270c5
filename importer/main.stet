// A user's program, whose claims rest on those of every public call and law. slow/importer.sh
// releases it.
import json
import loghist { Bounds, Bucket, Histogram, Percent, Scale, Snapshot }

fn of_one(value: F64) -> Histogram {
  claim if succeeds { result.count == 1 }

  var histogram = Histogram()
  histogram.record(value)
  histogram
}

fn of_a_stray() -> Histogram {
  claim succeeds and result.zero_count == 1 and result.scale == 20

  var histogram = Histogram(zero_threshold: 0.001)
  histogram.record(1e-13)
  histogram
}

fn collect(total: Histogram, snapshot: Snapshot) -> Histogram {
  claim if succeeds { result.count >= total.count and result.capacity <= 160 }

  total.merged(Histogram.from_snapshot(snapshot, 160))
}

fn add_report(edit total: Histogram, report: Histogram) {
  claim total.capacity == old total.capacity and total.zero_threshold == old total.zero_threshold
  claim total.count == old total.count + if succeeds { report.count } else { 0 }
  claim if report.count == 0 { succeeds }
  claim never allocates

  total.take_in(report)
}

// This is how README.md takes in one histogram of a list from another.
fn add_within(edit all: [Histogram], i: Int, j: Int) {
  require 0 <= i < all.size, 0 <= j < all.size, i != j

  claim if succeeds { all[i].count == (old all)[i].count + (old all)[j].count }
  claim never allocates

  all.edit_two(i, j, (total, report) => total.take_in(report))
}

// README.md tells collectors to choose their settings, or their senders', so that this applies.
fn add_matching_report(edit total: Histogram, report: Histogram) {
  require report.capacity >= total.capacity, report.max_scale >= total.max_scale
  require report.zero_threshold == total.zero_threshold

  claim fails == (old total.count + report.count > Int.max_value())

  total.take_in(report)
}

fn resent(histogram: Histogram) -> Histogram {
  claim succeeds and result == histogram

  proof loghist.snapshots_survive_sending(histogram)
  message = json.encode(histogram.snapshot())
  snapshot = json.try_decode<Snapshot>(message) else panic("it was just written")
  received = Histogram.from_snapshot(snapshot, histogram.capacity)
  proof loghist.equal_histograms_have_the_same_snapshot(histogram, received, snapshot)
  received
}

fn highest(histogram: Histogram) -> Bounds? {
  claim (result is not none) == (histogram.count > 0)
  claim if result is some(bounds) { histogram.encloses_rank(bounds, histogram.count) }
  claim if result is some(bounds) { bounds.lower == bounds.upper }

  histogram.value_at_rank(histogram.count)
}

fn reported(histogram: Histogram, percent: Percent) -> Bounds? {
  claim (result is not none) == (histogram.count > 0)
  claim if result is some(bounds) {
    histogram.encloses_rank(bounds, loghist.exact_rank(percent, histogram.count))
  }

  histogram.percentile(percent)
}

fn bars(histogram: Histogram) -> List<Bucket> {
  claim result.sum(bucket => bucket.count) == histogram.count

  histogram.buckets()
}

fn bucket_around(value: F64, scale: Scale) -> Bounds? {
  claim if value > 0.0 and value.is_finite() { result is some(bounds) and bounds.has(value) }

  loghist.bucket_bounds(try loghist.bucket_index(value, scale), scale)
}

pub proof fn its_values_fit(histogram: Histogram) {
  spec ordinary = loghist.ordinary(histogram.values, histogram.zero_threshold)
  claim loghist.fits(ordinary, histogram.capacity, histogram.scale)

  loghist.scale_is_the_finest_that_fits(histogram, histogram.scale)
}

pub proof fn merging_in_nothing(histogram: Histogram, empty: Histogram) {
  require empty.values.is_empty()
  require empty.capacity == histogram.capacity, empty.max_scale == histogram.max_scale
  require empty.zero_threshold <= histogram.zero_threshold

  claim if histogram.merged(empty) returns total { total == histogram }

  loghist.merging_is_recording(histogram, empty, histogram)
}

pub proof fn merging_in_reverse(a: Histogram, b: Histogram, c: Histogram) {
  claim if a.merged(b) returns ab and ab.merged(c) returns _ and b.merged(c) returns bc {
    bc.can_merge_with(a)
  }

  loghist.merges_can_be_regrouped(a, b, c)

  // That gives a.merged(bc), and this turns it around.
  if b.merged(c) returns bc { loghist.merges_can_be_swapped(bc, a) }
}

fn main() {
  var total = resent(collect(of_one(1.5).merged(of_a_stray()), of_one(40.0).snapshot()))
  add_report(edit total, of_one(20.0))
  add_matching_report(edit total, of_a_stray())
  var pair = [of_one(3.0), of_one(5.0)]
  add_within(edit pair, 0, 1)
  total.take_in(pair[0])
  Console.print("{bars(total).size} buckets")
  for answer in [highest(total), reported(total, 50.0), bucket_around(1.5, total.scale)] {
    if answer is some(bounds) { Console.print("{bounds.lower} to {bounds.upper}") }
  }
}
