// The world of the corridor ticket's cases, for the tests to share.
import ./flow { Winds }
import ./lanes { Margins }
import ./legs { Point }
import ./routes { Place }
import ./samples { grid_of, steady_winds, terrain_of }
import ./terrains { Terrain }

pub fn at(x: F64, y: F64, z: F64) -> Point { Point { x, y, z } }

pub fn room(level: F64, below: F64, above: F64) -> Margins { Margins { level, below, above } }

// Its top is at 200 m.
pub const small_grid = grid_of((4, 3, 4), (100.0, 100.0, 50.0))

// The ground is at 0, apart from a tower from 200 to 300 m in both x and y.
pub fn tower(height: F64) -> Terrain {
  terrain_of(small_grid, (i, j) => if i == 2 and j == 2 { height } else { 0.0 })
}

// The air goes west, north and down. It's faster on the faces at x = 200 that span y 0 to 100, and
// sinks faster with height in the column west of the tower.
pub fn gusty_winds() -> Winds {
  var winds = steady_winds(small_grid, -8.0, 6.0, -1.0)
  for k in 0..4 { winds.u[small_grid.u_index(2, 0, k)] = -12.0 }
  for k in 0..=4 { winds.w[small_grid.w_index(1, 2, k)] = -2.0 * F64(k) }
  winds
}

// It passes 50 m south of the tower.
pub fn eastward(z: F64) -> List<Point> { [at(50.0, 150.0, z), at(350.0, 150.0, z)] }

pub const take_off = [at(50.0, 150.0, 0.0), at(50.0, 150.0, 100.0), at(350.0, 150.0, 100.0)]

// Its second leg is wholly east of the grid.
pub const overshoot = [at(50.0, 50.0, 100.0), at(450.0, 50.0, 100.0), at(450.0, 250.0, 100.0)]

pub fn is_near(a: Point, b: Point) -> Bool {
  a.x.is_near(b.x, 1e-9) and a.y.is_near(b.y, 1e-9) and a.z.is_near(b.z, 1e-9)
}

pub fn is_at(place: Place, leg: Int, distance: F64, position: Point) -> Bool {
  place.leg == leg and place.distance.is_near(distance, 1e-9) and is_near(place.position, position)
}
