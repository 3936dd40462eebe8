import math
import random
import ./fixtures { grid_of, terrain_of }

type FewCells = Int where 1 <= it <= 9

fn estimated(edit multigrid: Multigrid, imbalances: [F64]) -> List<F64> {
  var potential = List.filled(imbalances.size, F64.nan())
  multigrid.estimate(imbalances, edit potential)
  potential
}

test "a cycle is symmetric and positive, and leaves blocked cells at zero" (
  counts: (FewCells, FewCells, FewCells),
  seed: u32,
) {
  var rng = random.new(seed)
  grid = grid_of(counts, (5.0 + 90.0 * rng.float(), 5.0 + 90.0 * rng.float(), 20.0))
  terrain =
    terrain_of(grid, (i, j) => if i + j == 0 { 0.0 } else { 1.2 * grid.z.end() * rng.float() })
  is_open = List.filled_by(grid.cell_count(), at => {
    column = at / grid.z.count
    at % grid.z.count >= terrain.floor(column % grid.x.count, column / grid.x.count)
  })

  a = is_open.map(open => if open { rng.float() - 0.5 } else { 0.0 })
  b = is_open.map(open => if open { rng.float() - 0.5 } else { 0.0 })
  var multigrid = Multigrid.new(terrain)
  from_a = estimated(edit multigrid, a)
  from_b = estimated(edit multigrid, b)

  expect math.dot(a, from_a) > 0.0
  scale = (math.dot(a, from_a) * math.dot(b, from_b)).sqrt()
  expect math.dot(b, from_a).is_near(math.dot(a, from_b), 1e-5 * scale)
  for at, open in is_open { expect open or from_a[at] == 0.0 }
  expect estimated(edit multigrid, a) == from_a  // Nothing is left over from the last cycle.
}
