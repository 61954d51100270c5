# loghist
This Stet package counts floating-point measurements, such as network delays, in histograms of a fixed size, and gives bounds on their percentiles. It's meant for adding up measurements from many machines. A histogram counts its values in ranges called *buckets*, and no rounding decides which bucket a value is in, so the machines always agree.

## An example
Each machine records its values in a histogram, and sends a *snapshot* of it, which is plain data. A *collector* rebuilds each snapshot into a histogram, called a *report*, and *takes it in*, which adds its values to the collector's own histogram, the *total*.

Make a project, and add this package to it.

```sh
stet new delays tool empty
cd delays
stet add PATH/TO/loghist metrics/loghist
```

Put this in src/main.stet.

```stet
import json
import metrics/loghist { Histogram, Snapshot }

// Each machine runs this, and sends the text to the collector.
fn measure(delays: [F64]) -> Text {
  var histogram = Histogram()
  for delay in delays { histogram.record(delay) }
  json.encode(histogram.snapshot())
}

fn main() {
  messages = [measure([1.5, 2.25, 40.0]), measure([3.0, 900.0])]

  var total = Histogram()
  for message in messages {
    snapshot = json.decode_strict<Snapshot>(message)
    report = Histogram.from_snapshot(snapshot, max_capacity: 160)
    total.take_in(report)
  }

  if total.percentile(50.0) is some(median) {
    Console.print("The median of {total.count} delays is from {median.lower} to {median.upper}.")
  }
}
```

Then `stet run` prints this.

```text
The median of 5 delays is from 2.9536522918789987 to 3.0844216508158815.
```

That program stops if it can't use a message. The demo has a fuller collector, which follows the [advice below](#advice-for-collectors), logs each report that it leaves out, and then exits with 1. Run it from this folder with `stet run demo/main.stet`.

## Buckets and settings
A histogram's resolution is its *scale*. Each doubling is divided into 2^scale buckets, and bucket i has the values for which

    2^(i / 2^scale) < value <= 2^((i + 1) / 2^scale)

That's the numbering of OpenTelemetry's exponential histograms. Prometheus has the same edges, but calls this bucket i + 1. Scales run from 20 down to -11, where two buckets cover every positive float.

A histogram has three settings, which never change.
- **`capacity`** is the number of counters for each sign, and is at least 2. Each unit of it takes 16 bytes. When the values of either sign outgrow their counters, the histogram combines neighboring buckets, which lowers its scale by 1 for good. With 160 counters, delays from 1 ms to 900 ms get scale 4, where a bucket is 4.4% wide.
- **`max_scale`** is the scale that it starts at.
- **`zero_threshold`** is any finite float that isn't negative. A value whose absolute value is at most the threshold is *near zero*, and goes in the *zero bucket*, which runs from minus the threshold to the threshold. The other values are *ordinary*, and only they decide the scale.

The values fall into three *groups*: near zero, ordinary and negative, and ordinary and positive. A histogram knows each group's lowest and highest values exactly, and those are its *extremes*. A value's *rank* is its position in sorted order, counting from 1.

| Call | What it does |
|-|-|
| `Histogram(capacity: 160, max_scale: 20, zero_threshold: 0.0)` | Makes an empty histogram. |
| `record(value, times: 1)` | Counts a value. It fails for NaN, an infinity, or an *overflow*, which is a count above 2^63 - 1. |
| `take_in(report)` | Adds a report's values in place, and keeps this histogram's settings. It can [refuse the report](#when-a-report-is-refused). |
| `merged(other)` | Returns a new histogram of both sets of values, with the smaller `capacity`, the lower `max_scale` and the larger threshold. It fails if the count would overflow, or else if that threshold would make an ordinary value near zero. |
| `percentile(percent)` | Returns inclusive bounds on the smallest value that at least that percentage of the values don't exceed, or none if there are no values. A percentage means the decimal that it prints as, so 99.9% of 1,000 values is rank 999. 0 and 100 give the exact minimum and maximum. |
| `value_at_rank(rank)` | Returns such bounds for a rank from 1 to `count`. |
| `buckets()` | Lists the bounds and counts of the buckets that have values. |
| `count`, `zero_count`, `scale` and the settings | These are fields that you can read. |
| `snapshot()` | Returns a snapshot, which `json.encode` or `bytes.encode` can write. |
| `Histogram.from_snapshot(snapshot, max_capacity)` | Rebuilds a histogram. It fails if the capacity is above `max_capacity`, which limits the memory that a sender can ask for, or if the snapshot is inconsistent. |
| `bucket_index(value, scale)` | Returns a positive float's bucket. |
| `bucket_bounds(index, scale)` | Returns the first and last floats in a bucket, if it has any. |

A call panics if you give it a setting or a scale that's out of range, a percentage outside 0 to 100, or a negative `times`.

## Stray values
One stray value stretches a histogram's range, and so costs resolution for good.

**Use the threshold to keep out tiny ones,** such as 1e-13 left over from subtracting two clock readings. Choose the largest size that you'd treat as zero, such as your clock's resolution, in the unit that you record. If it's smaller, a stray just beyond it still counts, and each doubling between there and your real values uses up counters. On the other hand, a percentile among the near-zero values is only bounded by their extremes.

**No setting keeps out huge ones.** A default total with the whole numbers from 1 to 900 puts the median between 449.6 and 469.5. After it takes in just the largest float, it can only say 256 to 65,536. So record a timeout as its real length. With 30,000 in place of the largest float, that median is from 430.5 to 469.5.

Taking in can't be undone, so look at a report's `percentile(0.0)` and `percentile(100.0)` first, and leave it out if either is beyond what you could really measure. The demo doesn't, since only you know that limit.

## Advice for collectors
Add reports with `take_in`, and not with `merged`. In a merge, even an empty report's settings can change your total's for good.

### Choose settings that agree
Give every sender the total's threshold, and at least its `capacity` and `max_scale`. Then only an overflow is refused.

If you can't change the senders, fit the total to them, though its buckets may then be wider. Give it the smallest of their capacities and the lowest of their `max_scale`s. While their thresholds differ, as they will when you change one, keep a total for each threshold, and add each report to the total that has its threshold.

### When a report is refused
A refusal leaves your total as it was. The reason is the first of these that applies.
1. `:count_overflow` means that the total would have more than 2^63 - 1 values.
2. `:threshold_conflict` means that the report has an ordinary value within your threshold.
3. `:too_coarse` means that the report can't say which of your counters each of its values belongs to. Its buckets are wider than yours would be, or its zero bucket has values beyond your threshold. It's still taken in if its extremes settle the matter, as they do for one or two values. A total never guesses, and never gives up resolution to make a report fit.

The first two are final. A report that's too coarse may fit later, since a total's buckets widen as its range grows. Keep it as it was sent, because a short message can make a large histogram. After the last report has arrived, try all the ones that you kept, and repeat that until a whole round takes none in, since one can let in another. Only then leave out the rest.

A refused report doesn't widen the total, so waiting only helps if other reports get in. If every sender has a smaller `capacity` or a lower `max_scale`, the total can refuse them all and stay empty for good.

### When taking in makes a copy
If Stet can't tell that a report is apart from the total, it copies the report and all of its counters before the call.
- That can happen when both are in one list or map, as in `all[i].take_in(all[j])`, even if you give `all[j]` a name first. Write `all.edit_two(i, j, (total, report) => total.take_in(report))` instead, where `i` and `j` have to differ.
- It can happen to two fields of a record if you reach them through its methods, so name the fields.
- It can't be avoided in `total.take_in(total)`.

Histograms in two separate variables aren't copied. To be sure of your own call, put it in a function that says `claim never allocates`, as importer/main.stet does.

### Sending and upgrading
Read JSON with `json.decode_strict`. A snapshot has no overall count or checksum, so `json.decode` can silently lose the values under a misspelled name. Rely on your transport to catch other damage.

This version opens snapshots from before there were thresholds, as JSON or bytes, and gives them a threshold of 0. But upgrade those older collectors before their senders. They can't decode this version's bytes at all. They can read its JSON only while the threshold is 0, since `json.decode` would skip any other, and take the near-zero values for exact zeros.

## How it works, and how fast
A float's exponent says which doubling it's in. Up to scale 8, a 4 KB table of exact edges gives the rest. At finer scales, a 6 KB table estimates the logarithm to within 2^-29. A value that's as near as that to an edge is a *close call*, which is settled by squaring a 125-bit integer up to 20 times. The build works out both tables by the same squaring.

These are the best times from one run of bench/main.stet on a shared x86-64 machine, with 160 counters.

| Job | Time |
|-|-:|
| Counting by a plain, inexact `log2`, for comparison | 5.1 ns |
| Recording at scale 4 | 5.7 ns |
| Recording at scale 20 | 8.4 ns |
| Recording a near-zero value | 5.2 ns |
| Recording a new minimum | 16 ns |
| Recording a close call at scale 20, which 1 random value in 256 is | 170 ns |
| Finding a percentile | 280 ns |
| Taking in a report | 290 ns |
| Merging two histograms | 670 ns |

## What's proved
A *claim* is a rule in the code that Stet proves for every input. The claims here tie a histogram's counters and scale to the list of values that it was given, which only proofs can see. A snapshot doesn't carry that list, so a rebuilt histogram has made-up values, called *stand-ins*, with the same counts and extremes.

These hold at every threshold, for every call that returns.
- **Every ordinary value lands in its exact bucket.** `bucket_index` meets the inequality above for every positive, finite float and every scale. `bucket_bounds` encloses exactly the floats in a bucket.
- **No value is lost or counted twice.** `buckets()` lists buckets in order and without overlap, each with the number of values in it, and those add up to `count`. Each is listed whole, apart from any part that's in the zero bucket.
- **The scale is the finest that fits** the ordinary values of each sign into `capacity` buckets, up to `max_scale`. Recording a near-zero value changes neither the scale nor any other bucket.
- **Merging equals recording in one histogram.** Histograms with the same settings and values are equal, and have the same snapshot. Histograms merge in every order or in none, and every order gives the same result.
- **Taking in equals recording the report's values in the total,** and never changes its settings. An empty report is always taken in, and changes nothing.
- **A percentile is within its bounds,** and so is the value at each rank. The bounds lie within one bucket and between their group's extremes, and are exact at each group's first and last ranks.
- **A snapshot is accepted exactly when some histogram could have sent it** and its capacity is allowed. It reads back as an equal histogram, even after a trip through `json.try_decode` or `bytes.try_decode`.
- **A refusal changes nothing.** `record` and `merged` fail exactly when the table says, and `take_in` reports an overflow or a threshold conflict exactly when there is one. `merged` and `from_snapshot` name the right reason, and so does `record` for a value that isn't finite.
- **Only two kinds of report can be too coarse.** One has a near-zero value beyond the total's threshold. The other has ordinary values at a lower scale than the total's, and also a smaller `capacity` or a lower `max_scale`. So with settings that agree, only an overflow is refused.
- **`record` and `take_in` never allocate,** and a call through a list's `edit_two` makes no copy.
- **No index or sum goes out of range, and each call ends.** That covers each call in the table apart from making an empty histogram. Given arguments in range and enough memory, they can only panic at the first two checks below.

## What's checked or assumed
- **The squaring's precision is checked on every close call.** If 125 bits weren't enough, the call would panic, and not give a wrong bucket.
- **A percentage's rank is checked on every call.** Its digits come from Stet's standard library, which doesn't claim that they're right. If they gave a rank above `count`, the call would panic.
- **The 6 KB table is checked as it's built.** The build measures each of its 256 pieces at 17 points, and stops if one is too far off. The proof covers all the values between those points.
- **A float's exact value is defined from its bits,** by `multiple_of_least` in core/buckets.stet, which follows IEEE 754. Tests compare the buckets with two big-integer versions that don't share that definition.
- **Which other calls of `take_in` make a copy is up to Stet.** The cases above come from `stet check --copies`.

Nothing is proved about how long a call takes.

## What's only tested
- The squaring's 125 bits are always enough. test/every_edge.stet tries the floats on both sides of every edge in a doubling, at scales 1 to 20.
- A percentage never gives a rank above `count`, and 0 and 100 give the first and last ranks.
- A report is refused as too coarse only if other values would make the same report and a different total.
- `record` names an overflow `:count_overflow`.
- A snapshot reads back through `json.decode_strict`, older snapshots open, and the JSON is the same as theirs when the threshold is 0.
- A zero in an answer or a snapshot is never -0.0.
- The demo's collector counts or logs each report once, and only leaves one out as too coarse if the finished total refuses it. Unless the count overflows, it gets the same total, and leaves out the same reports, in whatever order they arrive.
- The example prints what's shown, a huge value gives the numbers above, and a total can stay empty for good.
- The package works at real sizes. test/large.stet adds up 10 million values from 1,000 machines, and fills and takes in a million counters.
- Your own claims can rest on this package's, which your project proves again. importer/main.stet relies on each call, and on each rule in laws.stet.

The tests also compare whole histograms with plain lists of their values, which would show a claim that says the wrong thing. AGENTS.md says how to run the proofs and the tests.
