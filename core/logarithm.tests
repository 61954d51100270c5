import ./plain

test "the tables agree with the plain logarithm" (fraction: Fraction, places: Places) {
  expect coarse_log(fraction) == plain.log(fraction, 8)
  expect fine_log(fraction, places) == plain.log(fraction, places)
}

test "the coarse table has each edge in its exact place" {
  for edge in 1..256 {
    for fraction in plain.fractions_near(edge, 8) {
      expect coarse_log(fraction) == plain.log(fraction, 8)
    }
  }
}

test "both ends of each cell are right" {
  places = each(8, 9, 20)
  for cell in 0..512 {
    for fraction in [cell * cell_width, (cell + 1) * cell_width - 1] {
      if places == 8 { expect coarse_log(fraction) == plain.log(fraction, 8) }
      expect fine_log(fraction, places) == plain.log(fraction, places)
    }
  }
}

test "an estimate doesn't decide a close call" (pick: u32, places: Places) {
  if places == 0 { return }  // There's no edge inside the doubling.
  edge = 1 + Int(pick) % ((1 << places) - 1)
  for fraction in plain.fractions_near(edge, places) {
    expect fine_log(fraction, places) == plain.log(fraction, places)
  }
}

test "each arc stays within the error that's allowed for it" {
  for step in 1..=256 * 32 {
    fraction = (step << 39) - 1
    expect (estimate_log(fraction) - squaring.approximate_log(fraction)).abs() < max_estimate_error
  }
}
