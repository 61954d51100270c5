// The counters of each sign. These functions each do part of a change to a histogram, so they take
// its scale as an argument.

part of loghist

type Sign = positive | negative

// The values of one sign. The counters run from the smallest one's bucket to the largest one's.
type Side { counters: Counters, extent: Extent? = none }
Side is Equal

type Sides { by_sign: [Side; 2] }
Sides is Equal

fn Sides.new(capacity: Capacity) -> Sides {
  Sides { by_sign: [Side { counters: Counters(capacity) }, Side { counters: Counters(capacity) }] }
}

fn Sides.of(self, sign: Sign) -> edit Side { @by_sign[Int(sign)] }

// Extends a side to this magnitude, and halves the resolution no more often than that takes.
// Returns the new scale.
fn Sides.widen(edit self, scale: Scale, sign: Sign, magnitude: Magnitude) -> Scale {
  halvings = @of(sign).counters.halvings_to_reach(buckets.index_of(magnitude, scale))
  coarser: Scale = scale - halvings
  if halvings > 0 {
    @of(:positive).coarsen(scale, coarser)
    @of(:negative).coarsen(scale, coarser)
  }

  @of(sign).reach(magnitude, coarser)
  coarser
}

fn Sides.widen_to_both_ends(edit self, scale: Scale, sign: Sign, extent: Extent?) -> Scale {
  ends = extent else return scale
  halfway = @widen(scale, sign, ends.smallest)
  @widen(halfway, sign, ends.largest)
}

fn Side.coarsen(edit self, from: Scale, to: Scale) {
  for _ in to..from { @counters.halve() }
}

fn Side.reach(edit self, magnitude: Magnitude, scale: Scale) {
  @counters.reach(buckets.index_of(magnitude, scale))
  @extent = buckets.extended(@extent, magnitude)
}

// Adds the counts of a side that's no coarser, so each of its buckets lies within one of ours.
fn Side.add_all(edit self, scale: Scale, source: Side, source_scale: Scale) {
  halvings = source_scale - scale
  from = source.counters
  for index in from.first..from.end { @counters.add(index >> halvings, from.get(index)) }
}
