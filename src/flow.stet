// Winds on the faces of a grid, and how much air they pile up in each cell.
import ./adjust_rules
import ./grids { Grid }
import ./problems { Face, Problem, WrongSize }
import ./terrains { Terrain }

// The wind through each face in meters a second. u blows east, v blows north and w blows up.
pub data Winds { u: List<F64>, v: List<F64>, w: List<F64> }

pub fn validate_sizes(grid: Grid, u: [F64], v: [F64], w: [F64]) {
  if u.size != grid.u_count() {
    fail Problem.wrong_u_count(WrongSize { expected: grid.u_count(), given: u.size })
  }

  if v.size != grid.v_count() {
    fail Problem.wrong_v_count(WrongSize { expected: grid.v_count(), given: v.size })
  }

  if w.size != grid.w_count() {
    fail Problem.wrong_w_count(WrongSize { expected: grid.w_count(), given: w.size })
  }
}

// Copies a first guess, with no flow through the ground.
pub fn Winds.from_guess(terrain: Terrain, u: [F64], v: [F64], w: [F64]) -> Winds {
  validate_sizes(terrain.grid, u, v, w)
  var winds = Winds { u, v, w }
  winds.close_ground(terrain)

  // This comes after the ground is closed, since a forecast may have NaN for what's underground.
  if winds.find_bad_face() is some(face) { fail Problem.bad_wind(face) }
  winds
}

pub fn Winds.close_ground(edit self, terrain: Terrain) {
  claim adjust_rules.is_sealed(terrain, @u, @v, @w)

  close_u(edit @u, terrain)
  close_v(edit @v, terrain)
  close_w(edit @w, terrain)
}

fn close_u(edit u: [F64], terrain: Terrain) {
  claim adjust_rules.is_u_sealed(terrain, u)

  grid = terrain.grid
  close_below(edit u, grid.x.count + 1, grid.y.count, grid.z.count, (i, j) => terrain.u_floor(i, j))
}

fn close_v(edit v: [F64], terrain: Terrain) {
  claim adjust_rules.is_v_sealed(terrain, v)

  grid = terrain.grid
  close_below(edit v, grid.x.count, grid.y.count + 1, grid.z.count, (i, j) => terrain.v_floor(i, j))
}

fn close_w(edit w: [F64], terrain: Terrain) {
  claim adjust_rules.is_w_sealed(terrain, w)

  grid = terrain.grid
  close_below(edit w, grid.x.count, grid.y.count, grid.z.count + 1, (i, j) => terrain.w_floor(i, j))
}

// Zeroes the faces below each column's floor, in an array of nx by ny by nz faces.
fn close_below(edit speeds: [F64], nx: Int, ny: Int, nz: Int, floor: pure fn(Int, Int) -> Int) {
  claim every j in 0..ny {
    every i in 0..nx {
      every k in 0..floor(i, j) { adjust_rules.is_zero(speeds, (j * nx + i) * nz + k) }
    }
  }

  for j in 0..ny {
    for i in 0..nx {
      invariant every b in 0..j {
        every a in 0..nx {
          every k in 0..floor(a, b) { adjust_rules.is_zero(speeds, (b * nx + a) * nz + k) }
        }
      }

      invariant every a in 0..i {
        every k in 0..floor(a, j) { adjust_rules.is_zero(speeds, (j * nx + a) * nz + k) }
      }

      bottom = (j * nx + i) * nz
      speeds[bottom..bottom + floor(i, j)].fill(0.0)
    }
  }
}

fn Winds.find_bad_face(self) -> Face? {
  if @u.find_where(speed => not speed.is_finite()) is some(index) {
    return Face { axis: :x, index }
  }

  if @v.find_where(speed => not speed.is_finite()) is some(index) {
    return Face { axis: :y, index }
  }

  if @w.find_where(speed => not speed.is_finite()) is some(index) {
    return Face { axis: :z, index }
  }

  none
}

// Returns the share of a cell's air that leaves it each second, less the share that comes in.
pub inline fn Winds.imbalance(self, grid: Grid, i: Int, j: Int, k: Int) -> F64 {
  (@u[grid.u_index(i + 1, j, k)] - @u[grid.u_index(i, j, k)]) / grid.x.step
    + (@v[grid.v_index(i, j + 1, k)] - @v[grid.v_index(i, j, k)]) / grid.y.step
    + (@w[grid.w_index(i, j, k + 1)] - @w[grid.w_index(i, j, k)]) / grid.z.step
}

// Returns a bound on how much a cell's imbalance changes if each of its winds is off by a last bit.
pub inline fn Winds.rounding(self, grid: Grid, i: Int, j: Int, k: Int) -> F64 {
  last_bits(@u[grid.u_index(i + 1, j, k)], @u[grid.u_index(i, j, k)]) / grid.x.step
    + last_bits(@v[grid.v_index(i, j + 1, k)], @v[grid.v_index(i, j, k)]) / grid.y.step
    + last_bits(@w[grid.w_index(i, j, k + 1)], @w[grid.w_index(i, j, k)]) / grid.z.step
}

inline fn last_bits(a: F64, b: F64) -> F64 { F64.epsilon() * a.abs() + F64.epsilon() * b.abs() }

// Returns the size of the largest imbalance in any open cell. It's infinite if one overflows.
pub fn Winds.worst_imbalance(self, terrain: Terrain) -> F64 {
  claim if result.is_finite() { adjust_rules.is_balanced(terrain, @u, @v, @w, result) }

  grid = terrain.grid
  var worst = 0.0
  for j in 0..grid.y.count {
    for i in 0..grid.x.count {
      invariant worst.is_finite()
      invariant every b in 0..j {
        every a in 0..grid.x.count {
          adjust_rules.is_column_balanced(terrain, @u, @v, @w, a, b, worst)
        }
      }

      invariant every a in 0..i {
        adjust_rules.is_column_balanced(terrain, @u, @v, @w, a, j, worst)
      }

      size = @worst_in_column(terrain, i, j) else return F64.infinity()
      if size > worst { worst = size }
    }
  }

  worst
}

// Returns none if an imbalance overflows.
fn Winds.worst_in_column(self, terrain: Terrain, i: Int, j: Int) -> F64? {
  require terrain.grid.has_column(i, j)
  claim if result is some(limit) {
    limit.is_finite() and adjust_rules.is_column_balanced(terrain, @u, @v, @w, i, j, limit)
  }

  floor = terrain.floor(i, j)
  var worst = 0.0
  for k in floor..terrain.grid.z.count {
    invariant worst.is_finite()
    invariant every c in floor..k {
      adjust_rules.outflow(terrain.grid, @u, @v, @w, i, j, c).abs() <= worst
    }

    size = @imbalance(terrain.grid, i, j, k).abs()
    if not size.is_finite() { return none }
    if size > worst { worst = size }
  }

  worst
}
