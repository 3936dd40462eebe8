// Searches for the smallest correction that balances a wind grid, by conjugate gradients that are
// steered by multigrid cycles. Nothing here is trusted: the caller checks the winds that come out.
import math
import parallel
import ./flow { Winds }
import ./multigrid { Multigrid }
import ./potentials
import ./stopping { StoppingRule }
import ./terrains { Terrain }

// Corrects the winds until the stopping rule ends the work. Returns how many cycles it ran.
pub fn correct(edit winds: Winds, terrain: Terrain, tolerance: F64, max_cycles: Int) -> Int {
  var rule = StoppingRule.new(tolerance, max_cycles)
  loop {
    worst = winds.worst_imbalance(terrain)
    if not rule.begins_search(worst, () => rounding_level(winds, terrain, tolerance)) {
      return rule.cycles
    }

    var search = Search.new(winds, terrain, worst)
    while not search.is_ready_to_measure(tolerance) and rule.begins_cycle(search.imbalance()) {
      search.run_cycle(terrain)
    }

    search.apply(edit winds, terrain)
  }
}

// Returns the largest imbalance that the winds' last bits could give a cell that misses the
// tolerance. The other cells are left out, so that strong winds there can't end real progress.
fn rounding_level(winds: Winds, terrain: Terrain, tolerance: F64) -> F64 {
  grid = terrain.grid
  largest_size(parallel.filled_by(grid.y.count, j => {
    var level = 0.0
    for i in 0..grid.x.count {
      for k in terrain.floor(i, j)..grid.z.count {
        if winds.imbalance(grid, i, j, k).abs() > tolerance {
          level = max(level, winds.rounding(grid, i, j, k))
        }
      }
    }

    level
  }))
}

fn scaled_imbalances(winds: Winds, terrain: Terrain, scale: F64) -> List<F64> {
  grid = terrain.grid
  var imbalances = List.filled(grid.cell_count(), 0.0)
  parallel.each_index(grid.y.count, j => {
    edit row = imbalances.chunk(j, grid.x.count * grid.z.count)
    for i in 0..grid.x.count {
      for k in terrain.floor(i, j)..grid.z.count {
        row[i * grid.z.count + k] = winds.imbalance(grid, i, j, k) / scale
      }
    }
  })

  imbalances
}

// A search works in shares of the worst imbalance that it began with, so that their squares neither
// overflow nor vanish. Its potential and its residual are on that scale.
type Search {
  scale: F64,
  // The size of the largest residual.
  share_left: F64 = 1.0,
  multigrid: Multigrid,
  potential: List<F64>,
  // The imbalance that the potential would leave in each cell.
  residual: List<F64>,
  // The way that the potential last moved, and how much a move of 1 that way lowers the residual.
  direction: List<F64>,
  relief: List<F64>,
  // The dot product of the last cycle's residual with its estimate of the missing potential.
  alignment: F64? = none,
}

fn Search.new(winds: Winds, terrain: Terrain, worst: F64) -> Search {
  residual = scaled_imbalances(winds, terrain, worst)
  size = residual.size
  Search {
    scale: worst,
    multigrid: Multigrid.new(terrain),
    potential: List.filled(size, 0.0),
    residual,
    direction: List.filled(size, 0.0),
    relief: List.filled(size, 0.0),
  }
}

// Returns an estimate of the worst imbalance that the winds would have, if the search ended now.
fn Search.imbalance(self) -> F64 { @share_left * @scale }

// That estimate drifts from the truth by rounding, so it isn't trusted below this share.
const deepest_share = 1e-10

// The estimate meets the tolerance, or can't be trusted any further.
fn Search.is_ready_to_measure(self, tolerance: F64) -> Bool {
  not @share_left > max(tolerance / @scale, deepest_share)
}

// Adds the correction that the search has found to the winds.
fn Search.apply(take self, edit winds: Winds, terrain: Terrain) {
  var potential = take @potential
  for edit value in potential { value *= @scale }
  potentials.add_gradient(edit winds, terrain, potential)
}

// Improves the potential.
fn Search.run_cycle(edit self, terrain: Terrain) {
  rows = terrain.grid.y.count

  // The last cycle's relief is spent, so its memory holds the estimate for now.
  edit estimate = @relief[..]
  @multigrid.estimate(@residual, edit estimate)
  alignment = dot_by_rows(@residual, estimate, rows)
  kept = if @alignment is some(last) { alignment / last } else { 0.0 }
  @alignment = alignment
  @direction.parallel_chunks(estimate.size / rows, (start, edit row) => {
    turn(edit row, kept, estimate[start..][..row.size])
  })

  distance = alignment / potentials.find_relief(terrain, @direction, edit @relief)
  @move(distance, rows)
}

fn Search.move(edit self, distance: F64, row_count: Int) {
  row_size = @residual.size / row_count
  edit potential = @potential[..]
  edit residual = @residual[..]
  direction = @direction[..]
  relief = @relief[..]

  var worst = List.filled(row_count, 0.0)
  parallel.each_index(row_count, j => {
    add_multiple(edit potential.chunk(j, row_size), distance, direction.chunk(j, row_size))
    add_multiple(edit residual.chunk(j, row_size), -distance, relief.chunk(j, row_size))
    worst[j] = largest_size(residual.chunk(j, row_size))
  })

  @share_left = largest_size(worst)
}

// Each row has its own sum, so the result is the same on any number of cores.
fn dot_by_rows(a: [F64], b: [F64], row_count: Int) -> F64 {
  row_size = a.size / row_count
  math.sum(parallel.filled_by(row_count, j => math.dot(a.chunk(j, row_size), b.chunk(j, row_size))))
}

simd fn turn(edit direction: [F64], kept: F64, estimate: [F64]) {
  require direction.size == estimate.size

  for at in 0..direction.size { direction[at] = estimate[at] + kept * direction[at] }
}

simd fn add_multiple(edit totals: [F64], factor: F64, values: [F64]) {
  require totals.size == values.size

  for at in 0..totals.size { totals[at] += factor * values[at] }
}

simd fn largest_size(values: [F64]) -> F64 {
  var largest = 0.0
  for value in values { largest = max(largest, value.abs()) }
  largest
}
