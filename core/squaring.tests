import big { Nat }
import ./plain

test exact_log {
  0, 20                  => 0
  1, 20                  => 0
  0xf_ffff_ffff_ffff, 0  => 0
  0xf_ffff_ffff_ffff, 20 => 0xf_ffff
  0x6_a09e_667f_3bcc, 1  => 0  // These two floats are on either side of the square root of 2.
  0x6_a09e_667f_3bcd, 1  => 1
}

test "the logarithm gives the length of the whole power" (fraction: Fraction) {
  for places in 0..=6 {
    power = Nat.from_u64(u64((1 << 52) + fraction)).pow(1 << places)
    expect exact_log(fraction, places) == power.bit_length() - 1 - (52 << places)
  }
}

test "close calls are settled as with far longer integers" (pick: u32) {
  edge = 1 + Int(pick) % ((1 << 20) - 1)
  for fraction in plain.fractions_near(edge, 20) {
    expect exact_log(fraction, 20) == plain.log(fraction, 20)
  }
}

// log2(1.5) is 0.95c01a39fbd6… in hexadecimal.
expect approximate_log(1 << 51) == 0x95_c01a_39fb
