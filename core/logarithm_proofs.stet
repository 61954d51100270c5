// Why the two tables give exact logarithms.

part of logarithm

// Whether a cell gives the right logarithm for each of its fractions.
spec fn is_exact(cell: Int, start: Int) -> Bool {
  start >= 0 and every fraction in start..start + cell_width {
    (cell + fraction - start) >> cell_bits == fraction_log(fraction, coarse_places)
  }
}

proof fn cell_has_one_edge(start: Int, edge: Int, fraction: Int) {
  require 0 <= start <= fraction < start + cell_width, start < edge

  spec found = fraction_log(fraction, coarse_places)
  claim 0 <= found - fraction_log(start, coarse_places) <= 1
  claim if fraction < edge { found <= fraction_log(edge - 1, coarse_places) }
  claim if fraction >= edge { found >= fraction_log(edge, coarse_places) }

  prove fraction_log(cell_width, coarse_places) == 0
  logs.log_grows_slowly((1 << 52) + start, (1 << 52) + fraction, cell_width, coarse_places)
  if fraction < edge {
    logs.log_grows((1 << 52) + fraction, (1 << 52) + edge - 1, coarse_places)
  } else {
    logs.log_grows((1 << 52) + edge, (1 << 52) + fraction, coarse_places)
  }
}

proof fn has_fewer_places(fraction: Int, places: Int) {
  require fraction >= 0, 0 <= places <= 40

  claim fraction_log(fraction, places) == fraction_log(fraction, 40) >> (40 - places)
  claim fraction_log(fraction, 40) >= 0

  logs.fewer_places((1 << 52) + fraction, places, 40 - places)
  logs.log_of_power_of_two(52, 40)
  logs.log_grows(1 << 52, (1 << 52) + fraction, 40)
}
