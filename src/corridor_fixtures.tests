// A small world with one tower and a few gusts, for the tests of corridors to share.
import ./fixtures { at, flat_but_for, grid_of, steady_winds }
import ./flow { Winds }
import ./legs { Point }
import ./margins { Margins }
import ./terrains { Terrain }

pub fn room(level: F64, below: F64, above: F64) -> Margins { Margins { level, below, above } }

// Its top is at 200 m.
pub const small_grid = grid_of((4, 3, 4), (100.0, 100.0, 50.0))

// The ground is at 0, apart from a tower from 200 to 300 m in both x and y.
pub fn tower(height: F64) -> Terrain { flat_but_for(small_grid, (2, 2), height) }

// The air goes west, north and down. It's faster on the faces at x = 200 that span y 0 to 100, and
// sinks faster with height in the column west of the tower.
pub fn gusty_winds() -> Winds {
  var winds = steady_winds(small_grid, -8.0, 6.0, -1.0)
  for k in 0..4 { winds.u[small_grid.u_index(2, 0, k)] = -12.0 }
  for k in 0..=4 { winds.w[small_grid.w_index(1, 2, k)] = -2.0 * F64(k) }
  winds
}

// It passes 50 m south of the tower.
pub fn eastward(z: F64) -> List<Point> { [at(50.0, 150.0, z), at(350.0, 150.0, z)] }

pub const take_off = [at(50.0, 150.0, 0.0), at(50.0, 150.0, 100.0), at(350.0, 150.0, 100.0)]

// Its second leg is wholly east of the grid.
pub const overshoot = [at(50.0, 50.0, 100.0), at(450.0, 50.0, 100.0), at(450.0, 250.0, 100.0)]
