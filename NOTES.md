# Notes

## Open questions about the spec
- **Must an upgraded sender's bytes open in a collector that hasn't been upgraded?** They don't, even with a threshold of 0, since Stet's binary format writes every field and refuses one that it doesn't know. Only the JSON is the same as before. So a collector that reads bytes is upgraded before any of its senders.

## Rules that must always hold
1. Every ordinary value lands in the bucket that its exact value belongs to, on every machine. A value is *near zero* if its absolute value is at most the zero threshold, and *ordinary* otherwise.
2. My histogram has the finest permitted resolution that fits its ordinary values.
3. Merging gives the same counts as recording all the values in one histogram, in any order.
4. No measurement is lost or counted twice, and one that is refused changes nothing.
5. The true percentile is never outside the bounds that I'm given.
6. Recording never takes more memory than the histogram started with.
7. A near-zero value never costs resolution, and changes no counter but the zero count and the total.
8. Histograms merge in every order or in none, whatever their thresholds, and every order gives the same result.

## Other rules
- -0.0 counts as zero, as a value, as a threshold and in a snapshot. A histogram never gives it back.
- A negative value goes by the bucket of its absolute value, so one that's on an edge is in the bucket nearer to zero.
- Recording a finite value zero times changes nothing, not even the scale or the near-zero extremes.
- A threshold is any finite float that isn't negative, and is never rounded to an edge. Any other panics, as a capacity under 2 does, and a snapshot that has one can't be decoded.
- A percentile is the smallest recorded value that at least that percentage of the values don't exceed. A percentage means the decimal that it prints as, so 99.9% of 1,000 values is rank 999.
- A rank's bounds are narrowed to the smallest and largest values of its group, and are exact at the group's first and last ranks. The groups are the near-zero values and the ordinary values of each sign.
- `buckets()` gives whole buckets, except that one that the threshold cuts has only its floats beyond the threshold. The zero bucket runs from minus the threshold to the threshold.
- A merge has the smaller capacity, the lower ceiling and the larger threshold. It's refused if that threshold would make an ordinary value of either histogram near zero. If the total would overflow too, the reason is the overflow.
- The threshold and the near-zero extremes count toward equality.
- A histogram keeps no sum or mean, since a sum of floats depends on their order.
- A snapshot has no total or checksum. It's accepted exactly when some values could have led to it and its capacity is allowed.
- A snapshot from before there were thresholds opens with a threshold of 0. With that threshold, the JSON has neither `zero_threshold` nor `near_zero`, and a snapshot that has `near_zero` is inconsistent.
