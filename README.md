# loghist
Histograms of floating-point measurements, with geometrically spaced buckets whose edges are exact. No rounding decides which bucket a value is in, so histograms from different machines always merge to the same counts.

Add it to a Stet project with `stet add PATH/TO/loghist metrics/loghist`.

```stet
import metrics/loghist { Histogram }

fn main() {
  var east = Histogram(), west = Histogram()
  for delay in [1.5, 2.25, 40.0] { east.record(delay) }
  for delay in [3.0, 900.0] { west.record(delay) }

  if east.merged(west).percentile(50.0) is some(median) {
    // Prints "2.9536522918789987 to 3.0844216508158815".
    Console.print("{median.lower} to {median.upper}")
  }
}
```
demo/main.stet goes further, and sends histograms to a collector as JSON. importer/main.stet builds claims of its own on the package's.

## Buckets and scales
At a given *scale*, each doubling is divided into 2^scale buckets, and bucket i has the values for which

    2^(i / 2^scale) < value <= 2^((i + 1) / 2^scale)

That's the numbering of OpenTelemetry's exponential histograms. Prometheus has the same edges, but calls this bucket i + 1. Scales run from 20 down to -11, where two buckets cover every positive float.

A histogram has `capacity` counters for positive values, as many for negative ones, and one for zero and the values near it. When the values of either sign outgrow their counters, it combines neighboring buckets, which lowers the scale by 1. With the default of 160 counters, delays from 1 ms to 900 ms get scale 4, where a bucket is 4.4% wide.

| Call | What it does |
|-|-|
| `Histogram(capacity: 160, max_scale: 20, zero_threshold: 0.0)` | Makes an empty histogram, which takes 16 bytes for each unit of capacity. |
| `record(value, times: 1)` | Counts a value. It fails for NaN, an infinity, or a total above 2^63 - 1. |
| `merged(other)` | Returns the histogram of both sets of values, with the smaller `capacity`, the lower `max_scale` and the larger `zero_threshold`. It fails if the total would overflow, or else if that threshold would make an ordinary value near zero. |
| `take_in(other)` | Adds the other's values to this histogram, in place, and keeps this one's settings. It fails, and changes nothing, if the count would overflow, or else if this threshold would make an ordinary value of the other near zero, or else if the other is too coarse. |
| `percentile(percent)` | Returns inclusive bounds on the nearest-rank percentile, or none if there are no values. 0 and 100 give the exact minimum and maximum. |
| `value_at_rank(rank)` | Does the same for the value at a rank from 1 to `count`. |
| `buckets()` | Lists the bounds and counts of the buckets that have values. |
| `count`, `zero_count`, `scale` and the three settings | Are fields that you can read. |
| `snapshot()` | Returns plain data, which `json.encode` or `bytes.encode` can write. |
| `Histogram.from_snapshot(snapshot, max_capacity)` | Rebuilds a histogram. It fails if the snapshot is inconsistent or its capacity is above `max_capacity`. |
| `bucket_index(value, scale)` | Returns a positive float's bucket, with no histogram. |
| `bucket_bounds(index, scale)` | Returns the first and last floats in a bucket, if it has any. |

## Choosing a zero threshold
One stray tiny value, such as 1e-13 left over from subtracting two clock readings, stretches a histogram's range and lowers its scale for good. `Histogram(zero_threshold: 0.001)` prevents that. A value whose absolute value is at most the threshold is *near zero*, and goes in the zero bucket, which runs from -0.001 to 0.001. Only the others, the *ordinary* values, decide the scale.

- **Choose the largest size that you'd treat as zero,** such as your clock's resolution, in the unit that you record. A percentile that falls among the near-zero values is only bounded by the lowest and highest of them.
- **Don't make it needlessly small.** A stray value just beyond the threshold still counts, and each doubling between there and your real values uses up counters.
- **Give every machine the same one, if you can.** Thresholds may differ while you change them, but a merge fails with `:threshold_conflict` if one histogram has an ordinary value within the other's threshold, and `take_in` can be refused too. A histogram's threshold never changes, so start a new total when you change it, and keep the old one for the machines that haven't changed yet.

## Keeping huge values out
One stray huge value costs resolution too, for good, and no setting guards against it. A default total with the whole numbers from 1 to 900 puts the median between 449.6 and 469.5. After it takes in a report with just the largest float, it can only say 256 to 65,536.

- **Record a timeout as its real length,** and not as a huge number that stands for one. With 30,000 in place of the largest float, that median is from 430.5 to 469.5.
- **Look at a report's exact extremes before you take it in,** since taking in can't be undone. `report.percentile(0.0)` and `report.percentile(100.0)` give its minimum and maximum, or none if it's empty. Leave the report out if either is beyond what you could really measure. The example collector doesn't, since only you know that limit.

## Collecting from other machines
- **Add each report to your total with `total.take_in(report)`.** The total keeps its own settings, whatever the sender's are. Don't use `merged` for this, since a sender's smaller `capacity`, lower `max_scale` or larger `zero_threshold` would change your total for good, even if it had no values. If the total and the report are in one list or map, use `edit_two` as [shown below](#whats-proved), or the report may be copied.
- **Be ready for a refusal,** which leaves your total as it was. The reason is the first of these that applies:
  - `:count_overflow`: the total would have more than 2^63 - 1 values.
  - `:threshold_conflict`: the report has an ordinary value within your threshold.
  - `:too_coarse`: the report can't say which of your counters each of its values belongs to. Its buckets are wider than yours would be, or its zero bucket has values beyond your threshold. It's still taken in if its exact extremes settle the matter, as they do for one or two values. The total never guesses, and never gives up resolution to make a report fit.
- **Keep a report that's too coarse, and try it again.** A total's buckets widen as its range grows, so the report may fit once others are in. Keep it as it was sent, since a short message can make a large histogram. After the last report has arrived, try all the ones that you kept, and repeat that until a whole round takes none in, since one can let in another. Only then leave out the rest. Any other refusal is final. Unless the count overflows, you then get the same total, and leave out the same reports, in whatever order they arrive.
- **Don't count on waiting.** A refused report doesn't widen the total, so waiting only helps if other reports get in. If every sender has a smaller `capacity` or a lower `max_scale`, the total can refuse them all and stay empty for good.
- **Give senders the total's threshold, and at least its `capacity` and `max_scale`,** if you can. Then only an overflow is refused.
- **If you can't change the senders, fit the total to them.** Give it the smallest of their capacities and the lowest of their `max_scale`s. While their thresholds differ, keep one total for each threshold, and add each report to the total that has its `zero_threshold`. Then only an overflow is refused, though the buckets may be wider.
- **Upgrade collectors before any sender uses a threshold.** An older collector that reads JSON with `json.decode` would skip the threshold, and take the near-zero values for exact zeros. With a threshold of 0, the JSON is the same as before.
- **If you send bytes, upgrade collectors before senders,** whatever the threshold. An older collector can't decode this version's bytes. This version opens older snapshots in both forms, with a threshold of 0.
- **Read JSON with `json.decode_strict`.** A snapshot has no total or checksum, so `json.decode` can silently lose the values under a misspelled name. Rely on your transport to catch other damage.

demo/main.stet reads strictly, takes each report in, and tries again those that were too coarse. It logs each one that it leaves out, with the reason, and then exits with 1.

## How it works
A float's exponent says which doubling it's in. Up to scale 8, a 4 KB table of exact edges gives the rest. At finer scales, a 6 KB table estimates the logarithm to within 2^-29, and a value that's as close as that to an edge is settled by squaring a 125-bit integer up to 20 times. The build works out both tables by the same squaring.

These are the best times from bench/main.stet on a shared x86-64 machine. Counting by a plain, inexact `log2` took about 5 ns there.

| Job | Time |
|-|-:|
| Recording at scale 4 | 5 ns |
| Recording at scale 20 | 8 ns |
| Recording a near-zero value | 4 ns |
| Recording a new minimum | 12 ns |
| Recording a close call at scale 20, which 1 random value in 256 is | 140 ns |
| A percentile, with 160 counters | 220 ns |
| A merge, with 160 counters | 580 ns |

Taking in the same histogram takes about half as long as that merge.

## What's proved
Each histogram has a list of the values that it was given, which only proofs can see and which a build leaves out. `record` adds to that list, and `merged` and `take_in` join two of them. The claims on the type `Histogram` tie the counters and the scale to it, so any code that's added later has to keep them too. A snapshot doesn't carry the list, so a histogram that's rebuilt from one has stand-in values, with the same counts and extremes.

These hold at every threshold, for every call that returns.
- **Every ordinary value lands in its exact bucket.** `bucket_index` meets the inequality above, with no rounding, for every positive, finite float and every scale. That covers both tables, the squaring and subnormal values. `bucket_bounds` encloses exactly the floats in a bucket, whatever `exp2` returns, and is none if there aren't any.
- **No value is lost or counted twice.** `buckets()` lists buckets in order and without overlap, each with the number of values in it, and those add up to `count`. The zero bucket runs from minus the threshold to the threshold. Every other bucket is listed whole, apart from any part that's within the threshold.
- **A near-zero value costs no resolution.** Recording one leaves the scale and every other bucket's counter as they were.
- **The scale is the finest that fits.** The ordinary values of each sign span no more than `capacity` buckets, and at each finer scale up to `max_scale`, those of one sign would span more.
- **Merging equals recording in one histogram, in any order.** Histograms with the same settings and the same values are equal, and equal histograms have the same snapshot. If a merge succeeds, so does the one with its histograms swapped or regrouped, and their results are equal. So histograms merge in every order or in none. laws.stet states these rules and the one before.
- **Taking in equals recording the other's values in the total.** It never changes the total's settings, and a refusal changes nothing. An empty histogram is always taken in, and leaves the total equal to what it was.
- **A percentile is within its bounds.** `value_at_rank` answers for every rank from 1 to `count`. Its bounds enclose the value at that rank, and lie within one bucket. If there are any values, `percentile` gives such bounds for its rank, reading the percentage as the decimal that it prints as.
- **The extremes are exact.** Values fall into three groups: near zero, ordinary and negative, and ordinary and positive. A rank's bounds never reach past its group's lowest or highest value. They're exact at each group's first and last ranks, which include rank 1 and rank `count`.
- **A snapshot is accepted exactly when some histogram could have sent it** and its capacity is allowed. It then reads back as an equal histogram, even after a trip through JSON or bytes. That's proved for `json.try_decode` and `bytes.try_decode`, and only tested for `json.decode_strict`.
- **Recording and merging refuse only what they have to.** `record` fails only if the value isn't finite or the total would overflow, and then changes nothing. A merge fails exactly when the total would overflow or the larger threshold would make an ordinary value near zero.
- **A refusal names the right reason.** That's proved for `merged`, `from_snapshot` and `record`'s `:not_finite`. That `record` names an overflow `:count_overflow` is only tested.
- **`take_in` reports an overflow or a threshold conflict exactly when there is one,** in that order. Its only other reason is `:too_coarse`, and only two kinds of histogram can get that. Which of them do is only tested.
  - One that has a near-zero value beyond the total's threshold.
  - One that has ordinary values at a lower scale than the total's, and also a smaller `capacity` or a lower `max_scale`.
- **A report with the total's threshold, and at least its `capacity` and `max_scale`, is always taken in,** unless the count would overflow. importer/main.stet states this.
- **`record` and `take_in` never allocate, but your call of `take_in` can.** If Stet can't tell that the report is apart from the total, it copies the report before the call, which takes 16 bytes for each unit of the report's capacity.
  - That can happen when both are in one list or map, as in `all[i].take_in(all[j])`, even if you give `all[j]` a name first. Write `all.edit_two(i, j, (total, report) => total.take_in(report))`, which copies nothing. `i` and `j` have to differ.
  - It also happens in `total.take_in(total)`, where it can't be avoided.
  - Histograms in two separate variables aren't copied, and nor are two fields of a record if you name the fields and don't go through its methods. To be sure of your own call, put it in a function that says `claim never allocates`, as importer/main.stet does.
- **No index or sum goes out of range** in `record`, `merged`, `take_in`, `percentile`, `value_at_rank`, `buckets`, `snapshot`, `from_snapshot`, `bucket_index` or `bucket_bounds`. Given arguments in range and enough memory, they can only panic at the first two checks below. Each of those calls ends.

## Where the proofs stop
- **The squaring's precision is checked on every close call.** If 125 bits weren't enough, the call would panic, and not give a wrong bucket. That they always are enough is only tested: test/every_edge.stet tries the floats on both sides of every edge in a doubling, at scales 1 to 20.
- **A percentage's rank is checked on every call.** Its digits come from std, which doesn't claim that they have its value. If they gave a rank above `count`, the call would panic. That they never do, and that 0 and 100 give the first and last ranks, is only tested.
- **The fine table is checked as it's built.** The build measures each of its 256 arcs at 17 points, and stops if one is too far off. The proof covers all the values between those points.
- **A float's exact value is defined from its bits,** by `multiple_of_least` in core/buckets.stet, which follows IEEE 754. Tests compare the buckets with two big-integer versions that don't share that definition.
- **Arguments are checked at run time.** A percentage outside 0 to 100, a capacity under 2, a scale out of range, a threshold that's negative or not finite, or a negative `times` panics.
- **Which calls of `take_in` make a copy is up to Stet.** That the one through a list's `edit_two` makes none is proved. The other cases above come from `stet check --copies`.
- Nothing is proved about how long a call takes.

## What's only tested
- That older snapshots open, and that the JSON is unchanged with a threshold of 0.
- That `take_in` refuses a histogram as too coarse only when it has to, because other values would make the same histogram and a different total.
- That the example collector counts or logs each report once, only leaves one out as too coarse if the finished total refuses it, and gets the same result in any order.
- The numbers given above for a huge value, and that a total with a larger `capacity` than its senders can stay empty. tests/collecting.tests has those, and follows the advice that goes with them.
- That a zero in an answer or a snapshot is never -0.0. The claims treat the two as equal.
- Real sizes: test/large.stet merges and takes in 10 million values from 1,000 machines, with and without a threshold, and fills and takes in a million counters.
- That your own claims can rest on these. Your project proves them again, so slow/importer.sh releases a program that relies on each call and law. It takes over a minute, so `stet test --scripts` leaves it out. Run `sh slow/importer.sh` after you change a claim or a proof.

The tests also compare whole histograms with plain lists of their values, which would show a claim that says the wrong thing.
