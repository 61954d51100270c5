// An extent is the range of one sign's ordinary values, from the smallest magnitude to the largest.
// The extents alone decide a histogram's scale.

part of loghist

data Extents { positive: Extent?, negative: Extent? }

// Whether this is the finest scale, up to `max_scale`, at which the extents fit.
spec fn is_finest(scale: Scale, extents: Extents, capacity: Int, max_scale: Scale) -> Bool {
  scale <= max_scale and extents.fit(capacity, scale) and every finer: Scale {
    if scale < finer <= max_scale { not extents.fit(capacity, finer) }
  }
}

spec fn Extents.fit(self, capacity: Int, scale: Scale) -> Bool {
  extent_fits(@positive, capacity, scale) and extent_fits(@negative, capacity, scale)
}

spec fn extent_fits(extent: Extent?, capacity: Int, scale: Scale) -> Bool {
  if extent is some(ends) {
    bucket_of(ends.largest, scale) - bucket_of(ends.smallest, scale) < capacity
  }
}

spec fn includes(wide: Extent?, narrow: Extent?) -> Bool {
  if narrow is some(ends) { covers(wide, ends.smallest) and covers(wide, ends.largest) }
}

spec fn joined(first: Extent?, second: Extent?) -> Extent? {
  ends = second else return first
  buckets.extended(buckets.extended(first, ends.smallest), ends.largest)
}

spec fn Extents.joined_with(self, other: Extents) -> Extents {
  Extents {
    positive: joined(@positive, other.positive),
    negative: joined(@negative, other.negative),
  }
}

// Returns what one sign's extent becomes when a value is recorded.
fn with_value(extent: Extent?, sign: Sign, value: F64, threshold: Threshold) -> Extent? {
  if value.abs() <= threshold or (value < 0.0) != (sign is :negative) { return extent }

  buckets.extended(extent, buckets.to_magnitude(value.abs()) else return extent)
}

fn with_ends(extent: Extent?, sign: Sign, bounds: Bounds?, threshold: Threshold) -> Extent? {
  ends = bounds else return extent
  with_value(with_value(extent, sign, ends.upper, threshold), sign, ends.lower, threshold)
}

// How many counters an extent takes up.
fn span(extent: Extent?, scale: Scale) -> Int {
  claim result
    == if extent is some(ends) {
      bucket_of(ends.largest, scale) - bucket_of(ends.smallest, scale) + 1
    } else {
      0
    }

  claim never panics except [exact_log]

  ends = extent else return 0
  proof buckets.bucket_is_in_range(ends.smallest, scale)
  proof buckets.bucket_is_in_range(ends.largest, scale)
  buckets.index_of(ends.largest, scale) - buckets.index_of(ends.smallest, scale) + 1
}
