// Why an arc is close to the logarithm at all of its 2^44 fractions, though the build only measures
// it at 17.
//
// Take three evenly spaced points, and the error at each. The arc is a parabola and the logarithm
// is nearly one, so halving the spacing leaves about a quarter of the error's curvature. That
// limits the error at the two new points, and 40 halvings reach every fraction.

part of logarithm

// Errors here are in units of 2^-128, in which the parabola needs no rounding.
spec fn units(count: Int) -> Int { count * (1 << 88) }

// The rest of the estimate's allowance is for its own rounding.
const max_arc_error = max_estimate_error - 96

// What the logarithm's rounding and its cubic part can add to the error at each halving.
const error_per_halving = 7

spec fn parabola(arc: Arc, offset: Int) -> Int {
  units(arc.start) + arc.slope * offset * (1 << 44) - arc.bend * offset * offset
}

// The logarithm less the parabola, at an offset from the fraction where the arc begins.
spec fn error_at(arc: Arc, position: Int, offset: Int) -> Int {
  opaque

  require position >= 0, offset >= 0

  units(fraction_log(position * (1 << 44) + offset, 40)) - parabola(arc, offset)
}

spec fn is_close(arc: Arc, position: Int) -> Bool {
  opaque

  position >= 0 and is_gentle(arc) and is_close_between(arc, position, 0, 1 << 44)
}

spec fn is_close_between(arc: Arc, position: Int, from: Int, to: Int) -> Bool {
  require position >= 0, from >= 0

  every offset in from..to {
    error_at(arc, position, offset).abs() <= units(max_arc_error)
  }
}

// Whether a fraction's last 18 bits are worth less than 93 units along this arc.
fn is_gentle(arc: Arc) -> Bool { arc.slope < 93 << 26 and arc.bend < 1 << 24 }

// Whether three errors, and what their curvature may add between them, are within a limit.
spec fn has_room(left: Int, middle: Int, right: Int, limit: Int) -> Bool {
  spare = 6 * limit - (left - 2 * middle + right).abs()
  6 * left.abs() <= spare and 6 * middle.abs() <= spare and 6 * right.abs() <= spare
}

// Only the build runs this.
fn passes_check(arc: Arc, position: Position) -> Bool {
  claim if result { is_close(arc, position) }

  if squaring.approximate_log(1 << 14) > 5 { return false }
  for eighth in 0..8 {
    invariant is_close_between(arc, position, 0, eighth * (1 << 41))

    left = measured_error(arc, position, 2 * eighth)
    middle = measured_error(arc, position, 2 * eighth + 1)
    right = measured_error(arc, position, 2 * eighth + 2)
    worst = max(left.abs(), max(middle.abs(), right.abs()))
    curvature = (left - 2 * middle + right).abs()

    // The 3 allows for the measurements' own rounding.
    if worst + curvature / 6 + 3 > max_arc_error - 40 * error_per_halving { return false }
    proof stays_close(arc, position, eighth * (1 << 41), 40)
  }

  is_gentle(arc)
}

fn measured_error(arc: Arc, position: Position, sixteenths: Int) -> Int {
  require 0 <= sixteenths <= 16

  claim (error_at(arc, position, sixteenths * (1 << 40)) - units(result)).abs() <= units(1)

  rise = (sixteenths * (16 * arc.slope - sixteenths * arc.bend)) >> 8
  log_at(position, sixteenths) - arc.start - rise
}

proof fn stays_close(arc: Arc, position: Int, from: Int, halvings: Int) {
  require position >= 0, from >= 0, 0 <= halvings <= 40, cubic_part_is_small()
  require has_room(
    error_at(arc, position, from),
    error_at(arc, position, from + (1 << halvings)),
    error_at(arc, position, from + 2 * (1 << halvings)),
    units(max_arc_error - halvings * error_per_halving),
  )
  decreases halvings

  claim is_close_between(arc, position, from, from + 2 * (1 << halvings))

  if halvings > 0 {
    step = 1 << (halvings - 1)
    prove 1 << halvings == 2 * step and step <= 1 << 39
    error_is_nearly_quadratic(arc, position, from, step)
    error_is_nearly_quadratic(arc, position, from + step, step)
    stays_close(arc, position, from, halvings - 1)
    stays_close(arc, position, from + 2 * step, halvings - 1)
  }
}

// Whether four evenly spaced values are nearly on one parabola.
spec fn is_nearly_quadratic(a: Int, b: Int, c: Int, d: Int) -> Bool {
  (d - 3 * c + 3 * b - a).abs() <= units(10)
}

proof fn error_is_nearly_quadratic(arc: Arc, position: Int, from: Int, step: Int) {
  require position >= 0, from >= 0, 0 <= step <= 1 << 39, cubic_part_is_small()

  claim is_nearly_quadratic(
    error_at(arc, position, from),
    error_at(arc, position, from + step),
    error_at(arc, position, from + 2 * step),
    error_at(arc, position, from + 3 * step),
  )

  // The parabola has no cubic part, so only the logarithm's counts.
  prove parabola(arc, from + 3 * step) - parabola(arc, from)
    == 3 * (parabola(arc, from + 2 * step) - parabola(arc, from + step))

  log_is_nearly_quadratic((1 << 52) + position * (1 << 44) + from, step)
}

// log2(1 + 2^-38) is under 6 units, but that's too large a power for the prover to work out.
spec fn cubic_part_is_small() -> Bool { fraction_log(1 << 14, 40) <= 6 }

// That sum of logarithms is the logarithm of a ratio, which is at most 1 + 2^-38.
proof fn log_is_nearly_quadratic(n: Int, step: Int) {
  require n >= 1 << 52, 0 <= step <= 1 << 39, cubic_part_is_small()

  spec ends = logs.log(n + 3 * step, 40) - logs.log(n, 40)
  spec middle = logs.log(n + 2 * step, 40) - logs.log(n + step, 40)
  claim (ends - 3 * middle).abs() <= 10

  // The two sides of the ratio differ by very little, since the step is at most n / 2^13.
  prove cube_times(n + step, n + 3 * step) - cube_times(n + 2 * step, n)
    == step * step * step * (2 * n + 3 * step)

  log_of_cube_times(n + step, n + 3 * step)
  logs.log_grows_slowly(
    cube_times(n + 2 * step, n),
    cube_times(n + step, n + 3 * step),
    1 << 14,
    40,
  )
}

spec fn cube_times(n: Int, factor: Int) -> Int {
  opaque

  n * n * n * factor
}

proof fn log_of_cube_times(n: Int, factor: Int) {
  require n >= 1, factor >= 1

  claim cube_times(n, factor) >= 1
    and 0 <= logs.log(cube_times(n, factor), 40) - 3 * logs.log(n, 40) - logs.log(factor, 40) <= 3

  logs.log_of_product(n, n, 40)
  logs.log_of_product(n * n * n, factor, 40)
}

proof fn estimate_is_close(arc: Arc, position: Int, offset: Int, t: Int) {
  require is_close(arc, position), position >= 0, 0 <= offset < 1 << 44, t == offset >> 18

  spec estimate = arc.start + ((t * (arc.slope - ((t * arc.bend) >> 26))) >> 26)
  claim (estimate - fraction_log(position * (1 << 44) + offset, 40)).abs() <= max_estimate_error

  low_bits_matter_little(arc, t * (1 << 18), offset - t * (1 << 18))
  rounding_matters_little(arc, t)
}

proof fn low_bits_matter_little(arc: Arc, offset: Int, low: Int) {
  require is_gentle(arc), 0 <= offset < 1 << 44, 0 <= low < 1 << 18

  claim (parabola(arc, offset + low) - parabola(arc, offset)).abs() <= units(93)
}

proof fn rounding_matters_little(arc: Arc, t: Int) {
  require 0 <= t < 1 << 26

  spec estimate = arc.start + ((t * (arc.slope - ((t * arc.bend) >> 26))) >> 26)
  claim (units(estimate) - parabola(arc, t * (1 << 18))).abs() <= units(1)
}
