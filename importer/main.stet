// A user's program, whose claims rest on those of every public call and law. Each function is
// named for the promise that it tries. slow/importer.sh releases it.
import json
import loghist { Bounds, Bucket, Histogram, Percent, Scale, Snapshot }

fn recording_counts_a_value(value: F64) -> Histogram {
  claim if succeeds { result.count == 1 }

  var histogram = Histogram()
  histogram.record(value)
  histogram
}

fn a_stray_costs_no_resolution() -> Histogram {
  claim succeeds and result.zero_count == 1 and result.scale == 20

  var histogram = Histogram(zero_threshold: 0.001)
  histogram.record(1e-13)
  histogram
}

fn opening_keeps_to_the_limit(snapshot: Snapshot) -> Histogram {
  claim if succeeds { result.capacity <= 160 }

  Histogram.from_snapshot(snapshot, 160)
}

fn merging_adds_the_counts(a: Histogram, b: Histogram) -> Histogram {
  claim if succeeds {
    result.count == a.count + b.count and result.capacity == min(a.capacity, b.capacity)
  }

  a.merged(b)
}

fn taking_in_keeps_the_settings(edit total: Histogram, report: Histogram) {
  claim total.capacity == old total.capacity and total.zero_threshold == old total.zero_threshold
  claim total.count == old total.count + if succeeds { report.count } else { 0 }
  claim if report.count == 0 { succeeds }
  claim never allocates

  total.take_in(report)
}

// This is how README.md takes in one histogram of a list from another.
fn edit_two_never_allocates(edit all: [Histogram], i: Int, j: Int) {
  require 0 <= i < all.size, 0 <= j < all.size, i != j

  claim if succeeds { all[i].count == (old all)[i].count + (old all)[j].count }
  claim never allocates

  all.edit_two(i, j, (total, report) => total.take_in(report))
}

// README.md tells collectors to choose their settings, or their senders', so that this applies.
fn a_matching_report_gets_in(edit total: Histogram, report: Histogram) {
  require report.capacity >= total.capacity, report.max_scale >= total.max_scale
  require report.zero_threshold == total.zero_threshold

  claim fails == (old total.count + report.count > Int.max_value())

  total.take_in(report)
}

fn sending_changes_nothing(histogram: Histogram) -> Histogram {
  claim succeeds and result == histogram

  proof loghist.snapshots_survive_sending(histogram)
  message = json.encode(histogram.snapshot())
  snapshot = json.try_decode<Snapshot>(message) else panic("it was just written")
  received = Histogram.from_snapshot(snapshot, histogram.capacity)
  proof loghist.equal_histograms_have_the_same_snapshot(histogram, received, snapshot)
  received
}

fn the_maximum_is_exact(histogram: Histogram) -> Bounds? {
  claim (result is not none) == (histogram.count > 0)
  claim if result is some(bounds) { histogram.encloses_rank(bounds, histogram.count) }
  claim if result is some(bounds) { bounds.lower == bounds.upper }

  histogram.value_at_rank(histogram.count)
}

fn bounds_enclose_the_percentile(histogram: Histogram, percent: Percent) -> Bounds? {
  claim (result is not none) == (histogram.count > 0)
  claim if result is some(bounds) {
    histogram.encloses_rank(bounds, loghist.exact_rank(percent, histogram.count))
  }

  histogram.percentile(percent)
}

fn buckets_add_up(histogram: Histogram) -> List<Bucket> {
  claim result.sum(bucket => bucket.count) == histogram.count

  histogram.buckets()
}

fn a_bucket_encloses_its_value(value: F64, scale: Scale) -> Bounds? {
  claim if value > 0.0 and value.is_finite() { result is some(bounds) and bounds.has(value) }

  loghist.bucket_bounds(try loghist.bucket_index(value, scale), scale)
}

pub proof fn the_scale_fits_the_values(histogram: Histogram) {
  spec ordinary = loghist.ordinary(histogram.values, histogram.zero_threshold)
  claim loghist.fits(ordinary, histogram.capacity, histogram.scale)

  loghist.scale_is_the_finest_that_fits(histogram, histogram.scale)
}

pub proof fn merging_an_empty_one_changes_nothing(histogram: Histogram, empty: Histogram) {
  require empty.values.is_empty()
  require empty.capacity == histogram.capacity, empty.max_scale == histogram.max_scale
  require empty.zero_threshold <= histogram.zero_threshold

  claim if histogram.merged(empty) returns total { total == histogram }

  loghist.merging_is_recording(histogram, empty, histogram)
}

pub proof fn merges_succeed_in_another_order(a: Histogram, b: Histogram, c: Histogram) {
  claim if a.merged(b) returns ab and ab.merged(c) returns _ and b.merged(c) returns bc {
    bc.can_merge_with(a)
  }

  loghist.merges_can_be_regrouped(a, b, c)

  // That gives a.merged(bc), and this turns it around.
  if b.merged(c) returns bc { loghist.merges_can_be_swapped(bc, a) }
}

fn main() {
  one = recording_counts_a_value(1.5)
  stray = a_stray_costs_no_resolution()
  var total = sending_changes_nothing(merging_adds_the_counts(one, stray))
  for value in [40.0, 20.0] {
    report = opening_keeps_to_the_limit(recording_counts_a_value(value).snapshot())
    taking_in_keeps_the_settings(edit total, report)
  }

  a_matching_report_gets_in(edit total, stray)
  var pair = [recording_counts_a_value(3.0), recording_counts_a_value(5.0)]
  edit_two_never_allocates(edit pair, 0, 1)
  total.take_in(pair[0])
  Console.print("{buckets_add_up(total).size} buckets")
  for answer in [
    the_maximum_is_exact(total),
    bounds_enclose_the_percentile(total, 50.0),
    a_bucket_encloses_its_value(1.5, total.scale),
  ] {
    if answer is some(bounds) { Console.print("{bounds.lower} to {bounds.upper}") }
  }
}
