// Searches for the smallest correction that balances a wind grid, by conjugate gradients that are
// steered by multigrid cycles. Nothing here is trusted: the caller checks the winds that come out.
import math
import parallel
import ./flow { Winds }
import ./multigrid { Multigrid }
import ./potentials
import ./terrains { Terrain }

// A search's running imbalances drift from the true ones by rounding. So once they've fallen to
// this share of where they began, a new search starts from the corrected winds.
const deepest_search = 1e-10

// Corrects the winds until they meet the tolerance, the cycles run out or only rounding is left.
// Returns how many cycles it ran.
pub fn correct(edit winds: Winds, terrain: Terrain, tolerance: F64, max_cycles: Int) -> Int {
  var cycles = 0, last_cycle = max_cycles, worst = winds.worst_imbalance(terrain)
  while worst > tolerance and worst.is_finite() and cycles < max_cycles {
    // The last search may have been ended by running imbalances that were far below the true ones.
    rounding = rounding_level(winds, terrain, tolerance)
    if worst > rounding { last_cycle = max_cycles }
    if cycles == last_cycle { break }

    // Imbalances are scaled to at most 1, so that their squares neither overflow nor vanish.
    var search = Search.new(terrain, scaled_imbalances(winds, terrain, worst)), left = 1.0
    target = max(tolerance / worst, deepest_search)
    while cycles < last_cycle {
      if left * worst <= rounding { last_cycle = min(last_cycle, cycles + grace_after(cycles)) }
      cycles += 1
      left = search.run_cycle(terrain)
      if not left > target { break }
    }

    for edit value in search.potential { value *= worst }
    potentials.add_gradient(edit winds, terrain, search.potential)

    before = replace(edit worst, winds.worst_imbalance(terrain))
    if worst >= before { break }
  }

  cycles
}

// Returns how many more cycles may run once rounding could account for what's left. That's only a
// bound, so a little more can often be gained, and it takes longer where the ground has been slow.
fn grace_after(cycles: Int) -> Int { 12 + cycles / 8 }

// Returns the largest imbalance that the winds' last bits could give a cell that misses the
// tolerance. The other cells are left out, so that strong winds there can't end real progress.
fn rounding_level(winds: Winds, terrain: Terrain, tolerance: F64) -> F64 {
  grid = terrain.grid
  largest_size(parallel.filled_by(grid.y.count, j => {
    var level = 0.0
    for i in 0..grid.x.count {
      for k in terrain.floor(i, j)..grid.z.count {
        if winds.imbalance(grid, i, j, k).abs() > tolerance {
          level = max(level, winds.rounding(grid, i, j, k))
        }
      }
    }

    level
  }))
}

fn scaled_imbalances(winds: Winds, terrain: Terrain, scale: F64) -> List<F64> {
  grid = terrain.grid
  var imbalances = List.filled(grid.cell_count(), 0.0)
  parallel.each_index(grid.y.count, j => {
    edit row = imbalances.chunk(j, grid.x.count * grid.z.count)
    for i in 0..grid.x.count {
      for k in terrain.floor(i, j)..grid.z.count {
        row[i * grid.z.count + k] = winds.imbalance(grid, i, j, k) / scale
      }
    }
  })

  imbalances
}

type Search {
  multigrid: Multigrid,
  potential: List<F64>,
  // The imbalance that the potential would leave in each cell.
  residual: List<F64>,
  // The way that the potential last moved, and how much a move of 1 that way lowers the residual.
  direction: List<F64>,
  relief: List<F64>,
  // The dot product of the last cycle's residual with its estimate of the missing potential.
  alignment: F64? = none,
}

fn Search.new(terrain: Terrain, take residual: List<F64>) -> Search {
  size = residual.size
  Search {
    multigrid: Multigrid.new(terrain),
    potential: List.filled(size, 0.0),
    residual,
    direction: List.filled(size, 0.0),
    relief: List.filled(size, 0.0),
  }
}

// Improves the potential, and returns the size of the largest imbalance that it now leaves.
fn Search.run_cycle(edit self, terrain: Terrain) -> F64 {
  rows = terrain.grid.y.count

  // The last cycle's relief is spent, so its memory holds the estimate for now.
  edit estimate = @relief[..]
  @multigrid.estimate(@residual, edit estimate)
  alignment = dot_by_rows(@residual, estimate, rows)
  kept = if @alignment is some(last) { alignment / last } else { 0.0 }
  @alignment = alignment
  @direction.parallel_chunks(estimate.size / rows, (start, edit row) => {
    turn(edit row, kept, estimate[start..][..row.size])
  })

  distance = alignment / potentials.find_relief(terrain, @direction, edit @relief)
  @move(distance, rows)
}

fn Search.move(edit self, distance: F64, row_count: Int) -> F64 {
  row_size = @residual.size / row_count
  edit potential = @potential[..]
  edit residual = @residual[..]
  direction = @direction[..]
  relief = @relief[..]

  var worst = List.filled(row_count, 0.0)
  parallel.each_index(row_count, j => {
    add_multiple(edit potential.chunk(j, row_size), distance, direction.chunk(j, row_size))
    add_multiple(edit residual.chunk(j, row_size), -distance, relief.chunk(j, row_size))
    worst[j] = largest_size(residual.chunk(j, row_size))
  })

  largest_size(worst)
}

// Each row has its own sum, so the result is the same on any number of cores.
fn dot_by_rows(a: [F64], b: [F64], row_count: Int) -> F64 {
  row_size = a.size / row_count
  math.sum(parallel.filled_by(row_count, j => math.dot(a.chunk(j, row_size), b.chunk(j, row_size))))
}

simd fn turn(edit direction: [F64], kept: F64, estimate: [F64]) {
  require direction.size == estimate.size

  for at in 0..direction.size { direction[at] = estimate[at] + kept * direction[at] }
}

simd fn add_multiple(edit totals: [F64], factor: F64, values: [F64]) {
  require totals.size == values.size

  for at in 0..totals.size { totals[at] += factor * values[at] }
}

simd fn largest_size(values: [F64]) -> F64 {
  var largest = 0.0
  for value in values { largest = max(largest, value.abs()) }
  largest
}
