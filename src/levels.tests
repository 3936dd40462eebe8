import ./fixtures { grid_of, terrain_of }

fn shapes(counts: (Int, Int, Int), steps: (F64, F64, F64)) -> List<(Int, Int)> {
  build(terrain_of(grid_of(counts, steps), (_, _) => 0.0)).map(level => (level.nx, level.ny))
}

test "square columns merge both ways, down to one" {
  expect shapes((9, 4, 3), (30.0, 30.0, 10.0)) == [(9, 4), (5, 2), (3, 1), (2, 1), (1, 1)]
  expect shapes((1, 1, 3), (30.0, 30.0, 10.0)) == [(1, 1)]
}

test "long columns merge along their short side until they're square" {
  expect shapes((8, 4, 1), (10.0, 40.0, 10.0)) == [(8, 4), (4, 4), (2, 4), (1, 2), (1, 1)]
  expect shapes((4, 8, 1), (40.0, 10.0, 10.0)) == [(4, 8), (4, 4), (4, 2), (2, 1), (1, 1)]
}

test "a merged face keeps the open area of its parts" {
  grid = grid_of((4, 2, 3), (10.0, 10.0, 10.0))
  levels = build(terrain_of(grid, (i, j) => if i == 2 { 10.0 * F64(j + 1) } else { 0.0 }))
  expect levels[0].west_faces(2, 0) == [0.0, 1.0, 1.0]
  expect levels[0].west_faces(2, 1) == [0.0, 0.0, 1.0]
  expect levels[1].west_faces(1, 0) == [0.0, 0.5, 1.0]
  expect levels[1].west_faces(0, 0) == [2.0, 2.0, 2.0]
  expect levels[1].south_faces(1, 1) == [1.0, 1.0, 2.0]
  expect levels[1].top_faces(1, 0) == [2.0, 3.0, 8.0]
}

test "the last cell of an odd count is a narrow one" {
  division = Division { total: 5, width: 2 }
  expect [0, 1, 2, 3].map(n => division.gap(n)) == [1.0, 2.0, 1.5, 0.5]
}
