// Exact binary logarithms from two small tables, which the build works out by squaring.

part logarithm_proofs, arc_proofs

import ./logs { fraction_log }
import ./squaring { Fraction, Places }

// Up to 8 places, a table holds every edge, so there are no close calls.
pub const coarse_places = 8

// A fraction's top 9 bits pick its cell. A cell is narrower than any of the 256 buckets, so it has
// one edge at most.
const cell_bits = 43
const cell_width = 1 << cell_bits

// A cell's high bits are the logarithm at its start. Its low bits are set so that adding an offset
// within the cell carries into the high ones exactly when that offset is past the edge.
type Cell = Int where 0 <= it < 1 << (coarse_places + cell_bits)

type CoarseTable { cells: List<Cell> }
  claim @cells.size == 512 and every i, cell in @cells { is_exact(cell, i * cell_width) }

const coarse: CoarseTable = coarse_table()

// Returns floor(log2(significand) * 2^8), exactly.
pub inline fn coarse_log(fraction: Fraction) -> Int {
  claim result == fraction_log(fraction, coarse_places)

  (coarse.cells[fraction >> cell_bits] + (fraction & (cell_width - 1))) >> cell_bits
}

fn coarse_table() -> CoarseTable {
  CoarseTable { cells: List.filled_by(512, i => cell_starting_at(i * cell_width)) }
}

fn cell_starting_at(start: Fraction) -> Cell {
  claim is_exact(result, start)

  log = squaring.exact_log(start, coarse_places)
  var before_edge = 0, past_edge = cell_width
  while past_edge - before_edge > 1 {
    invariant 0 <= before_edge < past_edge <= cell_width
    invariant fraction_log(start + before_edge, coarse_places) <= log
    invariant past_edge == cell_width or fraction_log(start + past_edge, coarse_places) > log

    middle = (before_edge + past_edge) / 2
    is_past = squaring.exact_log(start + middle, coarse_places) > log
    if is_past { past_edge = middle } else { before_edge = middle }
  }

  prove every fraction in start..start + cell_width {
    fraction_log(fraction, coarse_places) == log + Int(fraction >= start + past_edge)
  } by {
    cell_has_one_edge(start, start + past_edge, fraction)
  }

  (log + 1) * cell_width - past_edge
}

// Returns floor(log2(significand) * 2^places), exactly. There are too many finer edges to list, so
// an estimate decides unless it's too close to one.
pub fn fine_log(fraction: Fraction, places: Places) -> Int {
  claim result == fraction_log(fraction, places)

  proof has_fewer_places(fraction, places)
  estimate = estimate_log(fraction)
  least = max(estimate - max_estimate_error, 0) >> (40 - places)
  most = (estimate + max_estimate_error) >> (40 - places)
  if least == most { return least }

  squaring.exact_log(fraction, places)
}

// In units of 2^-40. An arc is within 1,517 of the logarithm, ignoring a fraction's last 18 bits
// costs up to 93, and rounding costs a few more. arc_proofs.stet proves this looser limit.
const max_estimate_error = 2048

// A parabola that meets the logarithm at the start, middle and end of one 256th of [1, 2). As t
// goes from 0 to 1, it's start + t * (slope - t * bend), in units of 2^-40.
type Arc { start: Coefficient, slope: Coefficient, bend: Coefficient }
type Coefficient = Int where 0 <= it < 1 << 40

type FineTable { arcs: List<Arc> }
  claim @arcs.size == 256 and every position, arc in @arcs { is_close(arc, position) }

const fine: FineTable = fine_table()

fn estimate_log(fraction: Fraction) -> Int {
  claim (result - fraction_log(fraction, 40)).abs() <= max_estimate_error

  arc = fine.arcs[fraction >> 44]
  t = (fraction >> 18) & ((1 << 26) - 1)  // In units of 2^-26.
  proof estimate_is_close(arc, fraction >> 44, fraction & ((1 << 44) - 1), t)
  arc.start + ((t * (arc.slope - ((t * arc.bend) >> 26))) >> 26)
}

fn fine_table() -> FineTable { FineTable { arcs: List.filled_by(256, i => fit_arc(i)) } }

type Position = Int where 0 <= it < 256

fn fit_arc(position: Position) -> Arc {
  claim is_close(result, position)

  start = log_at(position, 0)
  middle = log_at(position, 8)
  end = log_at(position, 16)
  bend = 4 * middle - 2 * start - 2 * end
  arc = Arc { start, slope: end - start + bend, bend }
  if not passes_check(arc, position) { panic("an arc strays too far from the logarithm") }
  arc
}

// Returns the logarithm at a point along an arc, in units of 2^-40.
fn log_at(position: Position, sixteenths: Int) -> Int {
  require 0 <= sixteenths <= 16

  claim result <= fraction_log((position << 44) + (sixteenths << 40), 40) <= result + 1

  fraction = (position << 44) + (sixteenths << 40)
  proof logs.log_of_power_of_two(53, 40)
  if fraction == 1 << 52 { 1 << 40 } else { squaring.approximate_log(fraction) }
}
