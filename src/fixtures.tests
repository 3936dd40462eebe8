// Grids, terrains, winds and points for the tests to share.
import random
import ./flow { Winds }
import ./grids { Axis, Grid }
import ./legs { Point }
import ./routes { Place }
import ./terrains { Terrain }

// Returns a grid whose corner is at the origin.
pub fn grid_of(counts: (Int, Int, Int), steps: (F64, F64, F64)) -> Grid {
  Grid {
    x: Axis { start: 0.0, step: steps.0, count: counts.0 },
    y: Axis { start: 0.0, step: steps.1, count: counts.1 },
    z: Axis { start: 0.0, step: steps.2, count: counts.2 },
  }
}

// A grid near Kigali, on map coordinates. No two axes share a start, a step or a count.
pub const map_grid = Grid {
  x: Axis { start: 171_234.56, step: 30.7, count: 13 },
  y: Axis { start: 9_783_210.1, step: 41.3, count: 7 },
  z: Axis { start: 1388.8, step: 12.1, count: 9 },
}

pub fn heights_of(grid: Grid, height: fn(Int, Int) -> F64) -> List<F64> {
  List.filled_by(grid.column_count(), at => height(at % grid.x.count, at / grid.x.count))
}

pub fn terrain_of(grid: Grid, height: fn(Int, Int) -> F64) -> Terrain {
  Terrain.new(grid, heights_of(grid, height))
}

// The ground is at 0, apart from one column.
pub fn flat_but_for(grid: Grid, column: (Int, Int), height: F64) -> Terrain {
  terrain_of(grid, (i, j) => if (i, j) == column { height } else { 0.0 })
}

pub fn steady_winds(grid: Grid, u: F64, v: F64, w: F64) -> Winds {
  Winds {
    u: List.filled(grid.u_count(), u),
    v: List.filled(grid.v_count(), v),
    w: List.filled(grid.w_count(), w),
  }
}

// Returns an unrelated wind of up to 10 m/s on each face.
pub fn random_winds(grid: Grid, edit rng: random.Rng) -> Winds {
  Winds {
    u: List.filled_by(grid.u_count(), _ => 20.0 * rng.float() - 10.0),
    v: List.filled_by(grid.v_count(), _ => 20.0 * rng.float() - 10.0),
    w: List.filled_by(grid.w_count(), _ => 20.0 * rng.float() - 10.0),
  }
}

pub fn at(x: F64, y: F64, z: F64) -> Point { Point { x, y, z } }

pub fn is_near(a: Point, b: Point) -> Bool {
  a.x.is_near(b.x, 1e-9) and a.y.is_near(b.y, 1e-9) and a.z.is_near(b.z, 1e-9)
}

pub fn is_at(place: Place, leg: Int, distance: F64, position: Point) -> Bool {
  place.leg == leg and place.distance.is_near(distance, 1e-9) and is_near(place.position, position)
}

// How random points are spread along each axis of a grid.
pub data Spread {
  // Most coordinates are between these shares of the axis. A share over 1 is outside the grid.
  from: F64 = 0.0,
  to: F64,
  // This share of them are exactly on an edge instead, and any edge from `first_edge` on will do.
  on_edges: F64 = 0.0,
  first_edge: Int = 0,
}

pub fn random_point(grid: Grid, spread: Spread, edit rng: random.Rng) -> Point {
  at(
    random_position(grid.x, spread, edit rng),
    random_position(grid.y, spread, edit rng),
    random_position(grid.z, spread, edit rng),
  )
}

fn random_position(axis: Axis, spread: Spread, edit rng: random.Rng) -> F64 {
  Spread { from, to, on_edges, first_edge } = spread
  if rng.float() < on_edges {
    return axis.edge(first_edge + rng.below(axis.count + 1 - first_edge))
  }

  axis.start + (from + (to - from) * rng.float()) * F64(axis.count) * axis.step
}
