// The spec's rules about adjusted winds, as terms for claims. They work out their own indexes and
// sums, so that a slip in the code's isn't repeated here.
import ./grids { Grid }
import ./terrains { Terrain }

pub spec fn is_blocked(terrain: Terrain, i: Int, j: Int, k: Int) -> Bool {
  (nx, ny) = (terrain.grid.x.count, terrain.grid.y.count)
  0 <= i < nx and 0 <= j < ny and terrain.floors.get(j * nx + i) is some(floor) and k < floor
}

pub spec fn is_zero(speeds: [F64], index: Int) -> Bool {
  0 <= index < speeds.size and speeds[index] == 0.0
}

// Every face of a blocked cell has no wind, and nor has the bottom of the grid.
pub spec fn is_sealed(terrain: Terrain, u: [F64], v: [F64], w: [F64]) -> Bool {
  is_u_sealed(terrain, u) and is_v_sealed(terrain, v) and is_w_sealed(terrain, w)
}

pub spec fn is_u_sealed(terrain: Terrain, u: [F64]) -> Bool {
  (nx, ny, nz) = (terrain.grid.x.count, terrain.grid.y.count, terrain.grid.z.count)
  every j in 0..ny {
    every i in 0..nx + 1 {
      every k in 0..nz {
        if is_blocked(terrain, i - 1, j, k) or is_blocked(terrain, i, j, k) {
          is_zero(u, (j * (nx + 1) + i) * nz + k)
        }
      }
    }
  }
}

pub spec fn is_v_sealed(terrain: Terrain, v: [F64]) -> Bool {
  (nx, ny, nz) = (terrain.grid.x.count, terrain.grid.y.count, terrain.grid.z.count)
  every j in 0..ny + 1 {
    every i in 0..nx {
      every k in 0..nz {
        if is_blocked(terrain, i, j - 1, k) or is_blocked(terrain, i, j, k) {
          is_zero(v, (j * nx + i) * nz + k)
        }
      }
    }
  }
}

pub spec fn is_w_sealed(terrain: Terrain, w: [F64]) -> Bool {
  (nx, ny, nz) = (terrain.grid.x.count, terrain.grid.y.count, terrain.grid.z.count)
  every j in 0..ny {
    every i in 0..nx {
      every k in 0..nz + 1 {
        if k == 0 or is_blocked(terrain, i, j, k - 1) { is_zero(w, (j * nx + i) * (nz + 1) + k) }
      }
    }
  }
}

pub spec fn speed_at(speeds: [F64], index: Int) -> F64 { speeds.get(index) else F64.nan() }

pub spec fn outflow(grid: Grid, u: [F64], v: [F64], w: [F64], i: Int, j: Int, k: Int) -> F64 {
  (nx, nz) = (grid.x.count, grid.z.count)
  west = speed_at(u, (j * (nx + 1) + i) * nz + k)
  east = speed_at(u, (j * (nx + 1) + (i + 1)) * nz + k)
  south = speed_at(v, (j * nx + i) * nz + k)
  north = speed_at(v, ((j + 1) * nx + i) * nz + k)
  bottom = speed_at(w, (j * nx + i) * (nz + 1) + k)
  top = speed_at(w, (j * nx + i) * (nz + 1) + k + 1)
  (east - west) / grid.x.step + (north - south) / grid.y.step + (top - bottom) / grid.z.step
}

// No open cell gains or loses air faster than `limit`. That's false of a NaN.
pub spec fn is_balanced(terrain: Terrain, u: [F64], v: [F64], w: [F64], limit: F64) -> Bool {
  every j in 0..terrain.grid.y.count {
    every i in 0..terrain.grid.x.count { is_column_balanced(terrain, u, v, w, i, j, limit) }
  }
}

pub spec fn is_column_balanced(
  terrain: Terrain,
  u: [F64],
  v: [F64],
  w: [F64],
  i: Int,
  j: Int,
  limit: F64,
) -> Bool {
  every k in 0..terrain.grid.z.count {
    is_blocked(terrain, i, j, k) or outflow(terrain.grid, u, v, w, i, j, k).abs() <= limit
  }
}
