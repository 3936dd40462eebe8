// Terrains and winds for the tests to share.
import random
import ./flow { Winds }
import ./grids { Axis, Grid }
import ./terrains { Terrain }

// Returns a grid whose corner is at the origin.
pub fn grid_of(counts: (Int, Int, Int), steps: (F64, F64, F64)) -> Grid {
  Grid {
    x: Axis { start: 0.0, step: steps.0, count: counts.0 },
    y: Axis { start: 0.0, step: steps.1, count: counts.1 },
    z: Axis { start: 0.0, step: steps.2, count: counts.2 },
  }
}

// A grid near Kigali, on map coordinates. No two axes share a start, a step or a count.
pub const map_grid = Grid {
  x: Axis { start: 171_234.56, step: 30.7, count: 13 },
  y: Axis { start: 9_783_210.1, step: 41.3, count: 7 },
  z: Axis { start: 1388.8, step: 12.1, count: 9 },
}

pub fn heights_of(grid: Grid, height: fn(Int, Int) -> F64) -> List<F64> {
  List.filled_by(grid.column_count(), at => height(at % grid.x.count, at / grid.x.count))
}

pub fn terrain_of(grid: Grid, height: fn(Int, Int) -> F64) -> Terrain {
  Terrain.new(grid, heights_of(grid, height))
}

pub fn steady_winds(grid: Grid, u: F64, v: F64, w: F64) -> Winds {
  Winds {
    u: List.filled(grid.u_count(), u),
    v: List.filled(grid.v_count(), v),
    w: List.filled(grid.w_count(), w),
  }
}

// Returns an unrelated wind of up to 10 m/s on each face.
pub fn random_winds(grid: Grid, edit rng: random.Rng) -> Winds {
  Winds {
    u: List.filled_by(grid.u_count(), _ => 20.0 * rng.float() - 10.0),
    v: List.filled_by(grid.v_count(), _ => 20.0 * rng.float() - 10.0),
    w: List.filled_by(grid.w_count(), _ => 20.0 * rng.float() - 10.0),
  }
}
