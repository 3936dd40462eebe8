test "the earliest fraction is the smaller, or the only one" {
  expect earliest(0.25, 0.5) == 0.25 and earliest(0.5, 0.25) == 0.25
  expect earliest(1.0, none) == 1.0 and earliest(none, 1.0) == 1.0
  expect earliest(none, none) is none
}

// A leg that starts on the west or south side and heads out leaves at -0, and the sign can show in
// its flag's position.
test "the first wins a tie" {
  zero = each(0.0, -0.0)
  expect earliest(zero, -zero)?.bits() == zero.bits()
}
