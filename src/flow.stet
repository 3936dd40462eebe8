// Winds on the faces of a grid, and how much air they pile up in each cell.
import ./grids { Grid }
import ./problems { Face, Problem, WrongSize }
import ./terrains { Terrain }

// The wind through each face in meters a second. u blows east, v blows north and w blows up.
pub data Winds { u: List<F64>, v: List<F64>, w: List<F64> }

pub fn validate_sizes(grid: Grid, u: [F64], v: [F64], w: [F64]) {
  if u.size != grid.u_count() {
    fail Problem.wrong_u_count(WrongSize { expected: grid.u_count(), given: u.size })
  }

  if v.size != grid.v_count() {
    fail Problem.wrong_v_count(WrongSize { expected: grid.v_count(), given: v.size })
  }

  if w.size != grid.w_count() {
    fail Problem.wrong_w_count(WrongSize { expected: grid.w_count(), given: w.size })
  }
}

// Copies a first guess, with no flow through the ground.
pub fn Winds.from_guess(terrain: Terrain, u: [F64], v: [F64], w: [F64]) -> Winds {
  validate_sizes(terrain.grid, u, v, w)
  var winds = Winds { u, v, w }
  winds.close_ground(terrain)

  // This comes after the ground is closed, since a forecast may have NaN for what's underground.
  if winds.find_bad_face() is some(face) { fail Problem.bad_wind(face) }
  winds
}

fn Winds.close_ground(edit self, terrain: Terrain) {
  grid = terrain.grid
  for j in 0..grid.y.count {
    for i in 0..=grid.x.count {
      @u[grid.u_index(i, j, 0)..][..terrain.u_floor(i, j)].fill(0.0)
    }
  }

  for j in 0..=grid.y.count {
    for i in 0..grid.x.count {
      @v[grid.v_index(i, j, 0)..][..terrain.v_floor(i, j)].fill(0.0)
    }
  }

  for j in 0..grid.y.count {
    for i in 0..grid.x.count {
      @w[grid.w_index(i, j, 0)..][..terrain.w_floor(i, j)].fill(0.0)
    }
  }
}

fn Winds.find_bad_face(self) -> Face? {
  if @u.find_where(speed => not speed.is_finite()) is some(index) {
    return Face { axis: :x, index }
  }

  if @v.find_where(speed => not speed.is_finite()) is some(index) {
    return Face { axis: :y, index }
  }

  if @w.find_where(speed => not speed.is_finite()) is some(index) {
    return Face { axis: :z, index }
  }

  none
}

// Returns the share of a cell's air that leaves it each second, less the share that comes in.
pub inline fn Winds.imbalance(self, grid: Grid, i: Int, j: Int, k: Int) -> F64 {
  (@u[grid.u_index(i + 1, j, k)] - @u[grid.u_index(i, j, k)]) / grid.x.step
    + (@v[grid.v_index(i, j + 1, k)] - @v[grid.v_index(i, j, k)]) / grid.y.step
    + (@w[grid.w_index(i, j, k + 1)] - @w[grid.w_index(i, j, k)]) / grid.z.step
}

// Returns the size of the largest imbalance in any open cell. It's infinite if one overflows.
pub fn Winds.worst_imbalance(self, terrain: Terrain) -> F64 {
  grid = terrain.grid
  var worst = 0.0
  for j in 0..grid.y.count {
    for i in 0..grid.x.count {
      for k in terrain.floor(i, j)..grid.z.count {
        size = @imbalance(grid, i, j, k).abs()
        if not size.is_finite() { return F64.infinity() }
        if size > worst { worst = size }
      }
    }
  }

  worst
}
