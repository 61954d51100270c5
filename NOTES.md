# Notes

## Rules that must always hold
1. Every ordinary value lands in the bucket that its exact value belongs to, on every machine. A value is *near zero* if its absolute value is at most the zero threshold, and *ordinary* otherwise.
2. A histogram has the finest permitted resolution that fits its ordinary values. A near-zero value never costs resolution, and changes no counter but the zero count and the total.
3. Histograms merge in every order or in none, whatever their thresholds, and every order gives the same result as recording all the values in one histogram.
4. No measurement is lost or counted twice, and a value or a histogram that's refused changes nothing.
5. The true percentile is never outside the bounds that are given for it.
6. Recording and taking in never take more memory than the histogram started with. The one exception is the copy that Stet makes before a call of `take_in` if it can't tell that the two histograms are apart, as README.md describes.
7. Taking in a histogram never changes the total's settings.
8. The example collector counts each report once or logs it once, never both and never neither. Unless the count would overflow, the order of arrival changes neither its total nor which reports it leaves out.
9. What README.md tells a collector to do works as it says.

## Other rules
- -0.0 counts as zero, as a value, as a threshold and in a snapshot.
- A negative value goes by the bucket of its absolute value, so one that's on an edge is in the bucket nearer to zero.
- Recording a finite value zero times changes nothing, not even the scale or the near-zero extremes. NaN and the infinities are refused even then.
- A threshold is never rounded to an edge. A snapshot whose threshold is negative or isn't finite can't be decoded.
- The threshold and the near-zero extremes count toward equality.
- A histogram keeps no sum or mean, since a sum of floats depends on their order.
- A snapshot with a threshold of 0 has neither `zero_threshold` nor `near_zero` in its JSON, and is inconsistent if it has `near_zero`.
- A snapshot whose capacity isn't allowed is refused for that, even if it's inconsistent too.
- The example collector prints a report's summary when it counts it, and logs a final refusal at once. So a report that had to wait is printed or logged after the others, and is logged as an overflow if the count has filled up by then.
