# Notes

## Open questions about the spec
- **Which bucket has a value that is exactly on an edge?** The lower one, as in OpenTelemetry's and Prometheus's exponential histograms. This package follows OpenTelemetry's numbering, and Prometheus's is higher by 1.
- **Which resolutions are permitted?** Scales from -11 to 20, where a doubling has 2^scale buckets. A caller may set a lower ceiling. The negative scales put several doublings in a bucket, so that no finite value is ever refused for its range.
- **May a measurement be zero or negative?** Yes, since clock skew gives such delays. Zero has its own counter, each sign has `capacity` counters, and the two signs share one scale.
- **May histograms with different settings be merged?** Yes. The result has the smaller capacity and the lower ceiling, since detail that one of them has dropped can't be recovered. So one sender with a capacity of 2, even with no values, coarsens a collector's total for good, unless the collector checks its `capacity` and `max_scale` first. The alternative is to refuse such a merge.
- **Should a snapshot carry its total, or a checksum?** It has neither, and relies on its transport. A changed count is accepted if some histogram could have it. So is JSON that misspells `positive`, if the scale is still right without those values, unless it's read by `json.decode_strict`. A total would catch both, but would change the format.
- **Which definition of a percentile?** The nearest rank: the smallest recorded value that at least that percentage of the values don't exceed.

## Rules that must always hold
1. Every value lands in the bucket that its exact value belongs to, on every machine.
2. My histogram has the finest permitted resolution that fits its data.
3. Merging gives the same counts as recording all the values in one histogram, in any order.
4. No measurement is lost or counted twice, and one that is refused changes nothing.
5. The true percentile is never outside the bounds that I'm given.
6. Recording never takes more memory than the histogram started with.

## Other rules
- -0.0 counts as zero.
- A negative value goes by the bucket of its absolute value, so one that's on an edge is in the bucket nearer to zero.
- Recording a finite value zero times changes nothing, not even the scale.
- A percentage means the decimal that it prints as, so 99.9% of 1,000 values is rank 999.
- A percentile's bounds are narrowed to the smallest and largest values recorded for its sign, and are exact at those two ranks. `buckets()` gives whole buckets.
- A histogram keeps no sum or mean, since a sum of floats depends on their order.
- A snapshot is accepted exactly when some values could have led to it and its capacity is allowed.
