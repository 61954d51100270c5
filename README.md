# loghist
Histograms of floating-point measurements, with geometrically spaced buckets whose edges are exact. No rounding decides which bucket a value is in, so histograms from different machines always merge to the same counts.

Add it to a Stet project with `stet add PATH/TO/loghist metrics/loghist`.

```stet
import metrics/loghist { Histogram }

fn main() {
  var east = Histogram(), west = Histogram()
  for delay in [1.5, 2.25, 40.0] { east.record(delay) }
  for delay in [3.0, 900.0] { west.record(delay) }

  if east.merged(west).percentile(50.0) is some(median) {
    // Prints "2.9536522918789987 to 3.0844216508158815".
    Console.print("{median.lower} to {median.upper}")
  }
}
```
demo/main.stet goes further, and sends histograms to a collector as JSON.

## Buckets and scales
At a given *scale*, each doubling is divided into 2^scale buckets, and bucket i has the values for which

    2^(i / 2^scale) < value <= 2^((i + 1) / 2^scale)

That's the numbering of OpenTelemetry's exponential histograms. Scales run from 20 down to -11, where two buckets cover every positive float.

A histogram has `capacity` counters for positive values, as many for negative ones, and one for zero. When the values of either sign outgrow their counters, it combines neighboring buckets, which lowers the scale by 1. With the default of 160 counters, delays from 1 ms to 900 ms get scale 4, where a bucket is 4.4% wide.

| Call | What it does |
|-|-|
| `Histogram(capacity: 160, max_scale: 20)` | Makes an empty histogram, which takes 16 bytes for each unit of capacity. |
| `record(value, times: 1)` | Counts a value. It fails for NaN, an infinity, or a total above 2^63 - 1. |
| `merged(other)` | Returns the histogram of both sets of values, with the smaller `capacity` and the lower `max_scale`. |
| `percentile(percent)` | Returns inclusive bounds on the nearest-rank percentile, or none if there are no values. 0 and 100 give the exact minimum and maximum. |
| `value_at_rank(rank)` | Does the same for the value at a rank from 1 to `count`. |
| `buckets()` | Lists the bounds and counts of the buckets that have values. |
| `count`, `zero_count`, `scale` | Are fields that you can read. |
| `snapshot()` | Returns plain data, which `json.encode` or `bytes.encode` can write. |
| `Histogram.from_snapshot(snapshot, max_capacity)` | Rebuilds a histogram. It fails if the snapshot is inconsistent or its capacity is above `max_capacity`. |
| `bucket_index(value, scale)` | Returns a positive float's bucket, with no histogram. |
| `bucket_bounds(index, scale)` | Returns the first and last floats in a bucket, if it has any. |

## How it works
A float's exponent says which doubling it's in. Up to scale 8, a 4 KB table of exact edges gives the rest. At finer scales, a 6 KB table estimates the logarithm to within 2^-29, and a value that's as close as that to an edge is settled by squaring a 125-bit integer up to 20 times. The build works out both tables by the same squaring.

These are the best times from bench/main.stet on a shared x86-64 machine. Counting by a plain, inexact `log2` took about 5 ns there.

| Job | Time |
|-|-:|
| Recording at scale 4 | 5 ns |
| Recording at scale 20 | 8 ns |
| Recording a new minimum | 12 ns |
| Recording a close call at scale 20, which 1 random value in 256 is | 140 ns |
| A percentile, with 160 counters | 220 ns |
| A merge, with 160 counters | 580 ns |

## What's proved
These hold for every call that returns.
- Settling a close call by squaring gives the same answer as working out the whole power with no rounding. That relies on a check, made on every such call, that 125 bits were enough. It would panic if they weren't, and the tests show that they are for the floats on both sides of every edge.
- Halving a sign's counters gives each bucket exactly the sum of the two that it replaces. Extending their range changes no count, and adding to one bucket changes no other.
- The number of halvings that's chosen to make room for a bucket is the least that does so.
- `record` refuses a value only if it isn't finite or the total would overflow, and then changes nothing. Otherwise `count` goes up by `times`. It never allocates.
- A merge is refused only if the total would overflow, and otherwise its `count` is the sum of the two.

## What's only tested
- **That every value lands in its exact bucket.** The tables and the handling of exponents aren't proved. test/every_edge.stet checks the floats on both sides of every edge in a doubling, at scales 1 to 20, against square roots of big integers. Other exponents, subnormal values and the coarser scales are compared with a plain big-integer version.
- **That a whole histogram has the right counts and the finest scale that fits,** by comparing it with a list of its values.
- **That merging in any order equals recording in one histogram,** on generated cases, and on 10 million values from 1,000 machines.
- **That a percentile is within its bounds,** by comparing with the sorted values.
- **That a snapshot reads back unchanged,** and an inconsistent one is refused.

Indexes, sums and the ranges of arguments are checked at run time where they aren't proved. So a percentage outside 0 to 100, a capacity under 2, a scale out of range or a negative `times` panics.
