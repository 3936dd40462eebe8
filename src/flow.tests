import ./fixtures { grid_of, steady_winds, terrain_of }

// Three columns from west to east, each two cells tall. The middle one's lower cell is blocked.
fn bump() -> Terrain {
  terrain_of(grid_of((3, 1, 2), (100.0, 50.0, 10.0)), (i, _) => if i == 1 { 10.0 } else { 0.0 })
}

fn closed(terrain: Terrain, guess: Winds) -> Winds {
  Winds.from_guess(terrain, guess.u, guess.v, guess.w)
}

test "the faces of blocked cells and the bottom of the grid are closed, and no others" {
  winds = closed(bump(), steady_winds(bump().grid, 5.0, 3.0, 1.0))
  expect winds.u == [5.0, 5.0, 0.0, 5.0, 0.0, 5.0, 5.0, 5.0]
  expect winds.v == [3.0, 3.0, 0.0, 3.0, 3.0, 3.0, 3.0, 3.0, 0.0, 3.0, 3.0, 3.0]
  expect winds.w == [0.0, 1.0, 1.0, 0.0, 0.0, 1.0, 0.0, 1.0, 1.0]
}

test "air piles up in front of a hill and thins out behind it" {
  grid = bump().grid
  winds = closed(bump(), steady_winds(grid, 5.0, 3.0, 0.0))
  expect [0, 1, 2].map(i => winds.imbalance(grid, i, 0, 0)) == [-0.05, 0.0, 0.05]
  expect winds.imbalance(grid, 0, 0, 1) == 0.0
  expect winds.worst_imbalance(bump()) == 0.05
}

test "an imbalance that overflows is never taken for a small one" {
  var winds = steady_winds(bump().grid, 0.0, 0.0, 0.0)
  (winds.u[0], winds.u[2]) = (-1e308, 1e308)
  (winds.w[0], winds.w[1]) = (1e308, -1e308)
  expect winds.imbalance(bump().grid, 0, 0, 0).is_nan()
  expect winds.worst_imbalance(bump()) == F64.infinity()
}

test "a wind that isn't finite is refused in the air, and ignored underground" {
  bad = each(F64.nan(), F64.infinity())
  var guess = steady_winds(bump().grid, 5.0, 3.0, 1.0)
  (guess.u[2], guess.v[2], guess.w[4]) = (bad, bad, bad)
  expect closed(bump(), guess) succeeds
  guess.w[5] = bad
  expect closed(bump(), guess) fails :bad_wind(Face { axis: :z, index: 5 })
  guess.v[3] = bad
  expect closed(bump(), guess) fails :bad_wind(Face { axis: :y, index: 3 })
  guess.u[0] = bad
  expect closed(bump(), guess) fails :bad_wind(Face { axis: :x, index: 0 })
}

test "each array needs one wind for each face" {
  guess = steady_winds(bump().grid, 5.0, 3.0, 1.0)
  expect closed(bump(), Winds { ..guess, u: guess.v }) fails :wrong_u_count(WrongSize {
    expected: 8,
    given: 12,
  })

  expect closed(bump(), Winds { ..guess, v: guess.w }) fails :wrong_v_count(WrongSize {
    expected: 12,
    given: 9,
  })

  expect closed(bump(), Winds { ..guess, w: [] }) fails :wrong_w_count(WrongSize {
    expected: 9,
    given: 0,
  })
}
