# Reviews

## 2027-01-08, at fd22902: no bug found

### What I tried
- **300,000 random calls** of `record`, `merged`, `take_in` and snapshot trips (strict JSON and bytes), against a separate model that uses 70-digit logarithms. They mixed settings, and had floats on and beside edges, subnormal and huge values, both signs and zeros, ties, thresholds that cut a bucket, and counts up to overflow. Every snapshot, bucket list, rank, percentile and reason matched. That includes about 5,500 refusals as `:too_coarse`, none of which could have been placed exactly.
- **Damaged snapshots:** every cut and every one-byte change of one snapshot's bytes, every cut of its JSON, and missing, repeated and out-of-range fields. None panicked, and every cut was refused.
- **Sizes:** sending, taking in and merging 4 million counters took under a second in all, or 10 s if they were for subnormal values. A percentile's time grows with the capacity and not with the buckets in use: 0.4 ms at a capacity of 2^20.
- README.md's example in a new project, the demo, the benchmark and slow/importer.sh all work.

### For the owner to decide
README.md or NOTES.md names each of these gaps, so none counts as a bug, but each could hurt a user.

1. **A total refuses some ordinary reports as `:too_coarse`,** though the ticket says that it gains the other's values whatever the other's settings are. This is the open question in NOTES.md. I agree that no exact answer exists, but two cases are likelier than its example:
   - **The order of arrival decides what's counted.** Report A has the default settings and the values 1 and 900. Report B has a capacity of 40 and the values 580, 600 and 700. A new default total takes in A and then B, but refuses B if it comes first. Settings and delays like those of the demo's satellite do the same. The demo logs a refused report and never tries it again, so its percentiles would leave that machine out.
   - **A sender with a larger threshold is refused once its zero bucket has three values that don't share a counter in the total.** A default total with 10 refuses a report with a threshold of 0.001 and the values 0, 0, 1e-13 and 5, though `merged` accepts it. Waiting doesn't help. With the thresholds swapped, one stray 1e-13 gives `:threshold_conflict`. So while thresholds are being changed, a report with stray values can be lost in either direction.
2. **A collector from before thresholds gives wrong bounds with no warning,** if it reads with `json.decode`. Given a snapshot with a threshold of 1 and the values 0.25 and 0.5, the package at 6cf5619 says that the maximum is exactly 0. Only README.md's advice to upgrade collectors first prevents that.
3. **A snapshot has no total or checksum, so damage can lose or invent values with no warning.** A third of the one-byte changes were accepted. `json.decode_strict` accepted a snapshot whose `negative` had been dropped, and with `json.decode`, `positve` for `positive` turned 5 values into none. One report with a `zero_count` near 2^63 is taken in, and the total then refuses all further values.
