// The smallest correction that balances a wind grid is the gradient of a potential, which is a
// number in each cell. It's zero along the sides and the top of the grid, half a cell beyond the
// outermost centers. Arrays of cells here hold zero for each blocked cell.
import math
import parallel
import ./flow { Winds }
import ./terrains { Terrain }

// Adds the potential's gradient to each face that isn't ground.
pub fn add_gradient(edit winds: Winds, terrain: Terrain, potential: [F64]) {
  grid = terrain.grid
  (nx, ny, nz) = (grid.x.count, grid.y.count, grid.z.count)

  for j in 0..ny {
    for i in 0..=nx {
      for k in terrain.u_floor(i, j)..nz {
        at = grid.cell_index(i, j, k)
        winds.u[grid.u_index(i, j, k)] += rise(potential, at - nz, at, i, nx) / grid.x.step
      }
    }
  }

  for j in 0..=ny {
    for i in 0..nx {
      for k in terrain.v_floor(i, j)..nz {
        at = grid.cell_index(i, j, k)
        winds.v[grid.v_index(i, j, k)] += rise(potential, at - nx * nz, at, j, ny) / grid.y.step
      }
    }
  }

  for j in 0..ny {
    for i in 0..nx {
      for k in terrain.w_floor(i, j)..=nz {
        at = grid.cell_index(i, j, k)
        winds.w[grid.w_index(i, j, k)] += rise(potential, at - 1, at, k, nz) / grid.z.step
      }
    }
  }
}

// Returns how much the potential rises in one step across face n of a line of `count` cells. The
// cell before the first face and the one after the last don't exist, so they aren't read.
inline fn rise(potential: [F64], before: Int, after: Int, n: Int, count: Int) -> F64 {
  if n == 0 { return 2.0 * potential[after] }
  if n == count { return -2.0 * potential[before] }
  potential[after] - potential[before]
}

// Works out how much `add_gradient` would lower each cell's imbalance, and returns the dot product
// of that with the potential.
pub fn find_relief(terrain: Terrain, potential: [F64], edit relief: [F64]) -> F64 {
  grid = terrain.grid
  var products = List.filled(grid.y.count, 0.0)
  parallel.each_index(grid.y.count, j => {
    edit row = relief.chunk(j, grid.x.count * grid.z.count)
    for i in 0..grid.x.count {
      find_column_relief(terrain, potential, i, j, edit row.chunk(i, grid.z.count))
    }

    products[j] = math.dot(row, potential.chunk(j, row.size))
  })

  math.sum(products)
}

simd fn find_column_relief(terrain: Terrain, potential: [F64], i: Int, j: Int, edit relief: [F64]) {
  grid = terrain.grid
  own = potential.chunk(grid.column_index(i, j), relief.size)
  floor = terrain.floor(i, j)
  relief[..floor].fill(0.0)
  if floor == relief.size { return }

  set_vertical_relief(own[floor..], 1.0 / (grid.z.step * grid.z.step), edit relief[floor..])
  for (di, dj) in [(-1, 0), (1, 0), (0, -1), (0, 1)] {
    step = if di == 0 { grid.y.step } else { grid.x.step }
    weight = 1.0 / (step * step)
    if grid.has_column(i + di, j + dj) {
      other = potential.chunk(grid.column_index(i + di, j + dj), relief.size)
      from = max(floor, terrain.floor(i + di, j + dj))
      add_side_relief(own[from..], other[from..], weight, edit relief[from..])
    } else {
      for k in floor..relief.size { relief[k] += 2.0 * weight * own[k] }
    }
  }
}

inline fn set_vertical_relief(own: [F64], weight: F64, edit relief: [F64]) {
  require own.size == relief.size, own.size > 0

  top = own.size - 1
  for k in 1..top {
    relief[k] = weight * ((own[k] - own[k - 1]) + (own[k] - own[k + 1]))
  }

  if top == 0 {
    relief[0] = weight * 2.0 * own[0]
  } else {
    relief[0] = weight * (own[0] - own[1])
    relief[top] = weight * ((own[top] - own[top - 1]) + 2.0 * own[top])
  }
}

inline fn add_side_relief(own: [F64], other: [F64], weight: F64, edit relief: [F64]) {
  require own.size == relief.size, other.size == relief.size

  for k in 0..relief.size { relief[k] += weight * (own[k] - other[k]) }
}
