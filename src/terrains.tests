import ./fixtures { grid_of }
import ./grids { Axis }

const small_grid = Grid {
  x: Axis { start: 0.0, step: 50.0, count: 3 },
  y: Axis { start: 0.0, step: 50.0, count: 2 },
  z: Axis { start: 1400.0, step: 10.0, count: 4 },
}

test "a cell is blocked when the ground reaches its top" {
  terrain = Terrain.new(small_grid, [1400.0, 1409.9, 1410.0, 1425.0, 1440.0, 4507.0])
  expect [0, 1, 2].map(i => terrain.floor(i, 0)) == [0, 0, 1]
  expect [0, 1, 2].map(i => terrain.floor(i, 1)) == [2, 4, 4]
  expect terrain.height(0, 1) == 1425.0
  expect terrain.floor(-1, 1) == 0 and terrain.floor(3, 0) == 0 and terrain.floor(2, 2) == 0
}

test "a gap in the heights is refused" {
  var heights = [1400.0; 6]
  heights[4] = each(F64.nan(), F64.infinity(), -32768.0, 1399.9)
  expect Terrain.new(small_grid, heights) fails :bad_height(4)
}

test "each column needs one height" {
  given = each(0, 5, 7)
  expect Terrain.new(small_grid, List.filled(given, 1400.0)) fails :wrong_height_count(WrongSize {
    expected: 6,
    given,
  })
}

// Returns the message that making a terrain fails with, or none if it succeeds.
fn refusal(grid: Grid, heights: [F64]) -> Text? {
  _ = Terrain.new(grid, heights) catch e { return e.message() }
  none
}

test "the axes are refused first, then the grid's size, the count of heights and their values" {
  expect refusal(grid_of((2, 1, 0), (10.0, 0.0, 10.0)), [0.0])
    == "the y axis needs at least one cell, and finite, rising edges"
  expect refusal(grid_of((1 << 20, 1 << 20, 1 << 20), (10.0, 10.0, 10.0)), [0.0])
    == "the grid has more faces than an array can hold"

  grid = grid_of((2, 1, 1), (10.0, 10.0, 10.0))
  expect refusal(grid, [-1.0]) == "the grid needs 2 heights, but got 1"
  expect refusal(grid, [0.0, -1.0]) == "height 1 isn't finite, or is below the bottom of the grid"
}
