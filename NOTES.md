# Notes

## Open questions about the spec
None.

## Rules that must always hold
1. Every ordinary value lands in the bucket that its exact value belongs to, on every machine. A value is *near zero* if its absolute value is at most the zero threshold, and *ordinary* otherwise.
2. My histogram has the finest permitted resolution that fits its ordinary values.
3. Merging gives the same counts as recording all the values in one histogram, in any order.
4. No measurement is lost or counted twice, and one that is refused changes nothing.
5. The true percentile is never outside the bounds that I'm given.
6. Recording never takes more memory than the histogram started with.
7. A near-zero value never costs resolution, and changes no counter but the zero count and the total.
8. Histograms merge in every order or in none, whatever their thresholds, and every order gives the same result.
9. Taking in a histogram never changes my total's settings.
10. Taking in a histogram never takes more memory than the total started with, except that Stet copies it before the call if it can't tell that the two are apart. That can happen if it's the total itself, if a record's methods return them, or if both are in one list or map and I don't use `edit_two`.
11. If taking in is refused, my total is just as it was.
12. Unless the count would overflow, the example collector gives the same total, and leaves out the same reports, in whatever order they arrive.
13. The example collector counts each report once or logs it once, never both and never neither.
14. What README.md tells a collector to do works as it says.

## Other rules
- -0.0 counts as zero, as a value, as a threshold and in a snapshot. A histogram never gives it back.
- A negative value goes by the bucket of its absolute value, so one that's on an edge is in the bucket nearer to zero.
- Recording a finite value zero times changes nothing, not even the scale or the near-zero extremes.
- A threshold is any finite float that isn't negative, and is never rounded to an edge. Any other panics, as a capacity under 2 does, and a snapshot that has one can't be decoded.
- A percentile is the smallest recorded value that at least that percentage of the values don't exceed. A percentage means the decimal that it prints as, so 99.9% of 1,000 values is rank 999.
- A rank's bounds are narrowed to the smallest and largest values of its group, and are exact at the group's first and last ranks. The groups are the near-zero values and the ordinary values of each sign.
- `buckets()` gives whole buckets, except that one that the threshold cuts has only its floats beyond the threshold. The zero bucket runs from minus the threshold to the threshold.
- A merge has the smaller capacity, the lower ceiling and the larger threshold. It's refused if that threshold would make an ordinary value of either histogram near zero. If the total would overflow too, the reason is the overflow.
- A total that takes in a histogram ends up as if it had recorded that histogram's values itself. Taking in an empty one always succeeds, and changes nothing.
- Taking in is refused for the first of these that applies: the count would overflow, the total's threshold would make one of the other's ordinary values near zero, or the other is too coarse. It's too coarse only if different values could have made it, and they'd give different totals. A total never guesses, and never gives up resolution to make a report fit, even if it then stays empty.
- The example collector prints a report's summary when it counts it, and logs a final refusal at once. So a report that had to wait is printed or logged after the others, and is logged as an overflow if the count has filled up by then.
- The threshold and the near-zero extremes count toward equality.
- A histogram keeps no sum or mean, since a sum of floats depends on their order.
- A snapshot has no total or checksum. It's accepted exactly when some values could have led to it and its capacity is allowed.
- A snapshot from before there were thresholds opens with a threshold of 0. With that threshold, the JSON has neither `zero_threshold` nor `near_zero`, and a snapshot that has `near_zero` is inconsistent.
- An upgraded sender's bytes needn't open in a collector that hasn't been upgraded.
