# Reviews

## 2027-01-08, at fd22902: no bug found

### What I tried
- **300,000 random calls** of `record`, `merged`, `take_in` and snapshot trips (strict JSON and bytes), against a separate model that uses 70-digit logarithms. They mixed settings, and had floats on and beside edges, subnormal and huge values, both signs and zeros, ties, thresholds that cut a bucket, and counts up to overflow. Every snapshot, bucket list, rank, percentile and reason matched. That includes about 5,500 refusals as `:too_coarse`, none of which could have been placed exactly.
- **Damaged snapshots:** every cut and every one-byte change of one snapshot's bytes, every cut of its JSON, and missing, repeated and out-of-range fields. None panicked, and every cut was refused.
- **Sizes:** sending, taking in and merging 4 million counters took under a second in all, or 10 s if they were for subnormal values. A percentile's time grows with the capacity and not with the buckets in use: 0.4 ms at a capacity of 2^20.
- README.md's example in a new project, the demo, the benchmark and slow/importer.sh all work.

### For the owner to decide
README.md or NOTES.md names each of these gaps, so none counts as a bug, but each could hurt a user.

1. **A total refuses some ordinary reports as `:too_coarse`,** though the ticket says that it gains the other's values whatever the other's settings are. This is the open question in NOTES.md. I agree that no exact answer exists, but two cases are likelier than its example:
   - **The order of arrival decides what's counted.** Report A has the default settings and the values 1 and 900. Report B has a capacity of 40 and the values 580, 600 and 700. A new default total takes in A and then B, but refuses B if it comes first. Settings and delays like those of the demo's satellite do the same. The demo logs a refused report and never tries it again, so its percentiles would leave that machine out.
   - **A sender with a larger threshold is refused once its zero bucket has three values that don't share a counter in the total.** A default total with 10 refuses a report with a threshold of 0.001 and the values 0, 0, 1e-13 and 5, though `merged` accepts it. Waiting doesn't help. With the thresholds swapped, one stray 1e-13 gives `:threshold_conflict`. So while thresholds are being changed, a report with stray values can be lost in either direction.
2. **A collector from before thresholds gives wrong bounds with no warning,** if it reads with `json.decode`. Given a snapshot with a threshold of 1 and the values 0.25 and 0.5, the package at 6cf5619 says that the maximum is exactly 0. Only README.md's advice to upgrade collectors first prevents that.
3. **A snapshot has no total or checksum, so damage can lose or invent values with no warning.** A third of the one-byte changes were accepted. `json.decode_strict` accepted a snapshot whose `negative` had been dropped, and with `json.decode`, `positve` for `positive` turned 5 values into none. One report with a `zero_count` near 2^63 is taken in, and the total then refuses all further values.

## 2027-01-08, at 8225347: no bug found

### What I tried
I looked where the review above didn't, from projects that add the package.
- **Other builds.** One script of 293,000 calls ran as a plain, a `--dev` and a `--min` native build, as JavaScript and as Wasm. All five matched a separate model bit for bit, and wrote the same JSON and bytes, with no -0.0. The script had floats beside edges, counts around 2^53, percentages such as -0.0, 5e-324 and 100 / 3, and ranks and indexes at the ends of Int. I couldn't try another processor.
- **Every small case of `take_in`.** I took every set of up to four values from 14 consecutive floats around zero, under 27 senders' settings, into 24 totals. Of those 1.2 million calls, 88,000 were refused as `:too_coarse`, exactly where other values give the same report and a different total. Each refusal left the total as it was, and each success equaled recording the values.
- **Upgrading a user's project** from 6cf5619, with snapshots in a list, a map and an optional inside its own saved record. It builds unchanged, its old bytes and JSON read back equal, and it writes the same JSON.
- **10,000 snapshots rewritten by Python's and JavaScript's JSON.** All read back the same, except where JavaScript rounded a count above 2^53.
- **Time and memory.** Recording 10 million rising, falling, widening or tied values took under half a second, at capacities of 160 and 2 million. Recording and taking in added no memory, apart from gap 5 below. 200 histograms filled by tasks add up to the same total as those merged in reverse.
- `stet release` of the package passes. I didn't run its scripts.

### For the owner to decide
The three gaps above still stand. None of these is a bug either, but each could hurt a user.

4. **Senders that all have a smaller capacity can be refused forever,** which is a worse case of gap 1. A new default total refuses a report with a capacity of 80 and the values 1 to 900 as `:too_coarse`. With 500 lognormal delays in a report, a new total refused all of 300 reports at a capacity of 80, and 93 of 300 at 128. README.md says that such a report may be taken in later, but a refusal doesn't widen the total, so if every report is like that, it stays empty.
5. **Taking in a histogram from the same list as the total copies it first.** With a default total and a source with a capacity of 4 million, `all[i].take_in(all[j])` raised the peak memory from 61 to 122 MiB. `total.take_in(total)` copies too. Stet makes that copy in the caller, so `take_in`'s claim holds, but a user who reads rule 10 or "never allocate" wouldn't expect it, and `stet check` doesn't warn. `all.edit_two(i, j, (total, other) => total.take_in(other))` copies nothing.
6. **One huge stray value in one report coarsens a total for good.** A default total with 1 to 900 puts the median between 449.6 and 469.5. After it takes in a report with just the largest float, as a sender might record for a timeout, it says 256 to 65,536. That follows rule 2, but README.md only warns of tiny strays, and no setting guards against huge ones.
