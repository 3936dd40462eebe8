test "a message says which item is at fault" {
  expect Problem.bad_wind(Face { axis: :y, index: 40 }).message() == "v[40] isn't finite"
  expect "{Problem.wrong_w_count(WrongSize { expected: 9, given: 6 })}"
    == "w needs 9 winds, but has 6"
  expect Problem.not_balanced(Progress { cycles: 2, imbalance: 0.25 }).message()
    == "an imbalance of 0.25 a second was left after 2 cycles"
  expect Problem.wrong_margin_count(WrongSize { expected: 2, given: 1 }).message()
    == "the route needs 2 sets of margins, but got 1"
  expect Problem.bad_margin(1).message() == "a margin of leg 1 is negative, or isn't finite"
  expect Problem.bad_spacing.message() == "the spacing is negative, or isn't finite"
}
