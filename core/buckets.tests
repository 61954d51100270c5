test "an edge is found even if exp2 is off, in either direction" {
  below_root_two = 0x3ff6_a09e_667f_3bcc
  expect walk_to_edge(below_root_two + each(-5..=5), 1, 1) == below_root_two
}
