// A slow, plain version of the adjustment, written from the spec. It has no potential and no
// coarse grids, and uses none of the library's arithmetic.
import ./flow { Winds }
import ./grids { Grid }

// A face of an open cell that air can cross.
data Opening {
  // Its place in u, v and w, laid end to end.
  index: Int,
  // How much a wind of 1 m/s through it adds to the cell's imbalance.
  effect: F64,
  // The air that it stands for, in cells. Half of a face's air is missing at the edge of the grid.
  volume: F64,
}

// The faces of each open cell that aren't ground.
pub type Air { cells: List<List<Opening>> }

pub fn Air.new(grid: Grid, heights: [F64]) -> Air {
  (nx, ny, nz) = (grid.x.count, grid.y.count, grid.z.count)
  v_start = (nx + 1) * ny * nz
  w_start = v_start + nx * (ny + 1) * nz

  var cells = List<List<Opening>>()
  for j in 0..ny {
    for i in 0..nx {
      for k in 0..nz {
        if is_rock(grid, heights, i, j, k) { continue }
        var openings = List<Opening>()
        for (a, b, c, index, effect) in [
          (i - 1, j, k, (j * (nx + 1) + i) * nz + k, -1.0 / grid.x.step),
          (i + 1, j, k, (j * (nx + 1) + i + 1) * nz + k, 1.0 / grid.x.step),
          (i, j - 1, k, v_start + (j * nx + i) * nz + k, -1.0 / grid.y.step),
          (i, j + 1, k, v_start + ((j + 1) * nx + i) * nz + k, 1.0 / grid.y.step),
          (i, j, k - 1, w_start + (j * nx + i) * (nz + 1) + k, -1.0 / grid.z.step),
          (i, j, k + 1, w_start + (j * nx + i) * (nz + 1) + k + 1, 1.0 / grid.z.step),
        ] {
          if not (0 <= a < nx and 0 <= b < ny and c < nz) {
            openings.push(Opening { index, effect, volume: 0.5 })
          } else if c >= 0 and not is_rock(grid, heights, a, b, c) {
            openings.push(Opening { index, effect, volume: 1.0 })
          }
        }

        cells.push(openings)
      }
    }
  }

  Air { cells }
}

fn is_rock(grid: Grid, heights: [F64], i: Int, j: Int, k: Int) -> Bool {
  grid.z.start + F64(k + 1) * grid.z.step <= heights[j * grid.x.count + i]
}

pub fn end_to_end(winds: Winds) -> List<F64> { winds.u + winds.v + winds.w }

// Returns the speeds with each ground face set to zero.
pub fn Air.closed(self, speeds: [F64]) -> List<F64> {
  var kept = List.filled(speeds.size, 0.0)
  for cell in @cells {
    for opening in cell { kept[opening.index] = speeds[opening.index] }
  }

  kept
}

fn outflow(cell: [Opening], speeds: [F64]) -> F64 {
  cell.sum(opening => opening.effect * speeds[opening.index])
}

pub fn Air.worst_outflow(self, speeds: [F64]) -> F64 {
  var worst = 0.0
  for cell in @cells { worst = max(worst, outflow(cell, speeds).abs()) }
  worst
}

// Balances one cell at a time by the smallest change to its own faces, over and over. That's
// Kaczmarz's method, which ends at the balanced winds that are nearest to where it began.
pub fn Air.nearest_balanced(self, guess: [F64]) -> List<F64> {
  var speeds = @closed(guess)
  while @worst_outflow(speeds) > 1e-12 {
    for cell in @cells {
      share = outflow(cell, speeds) / cell.sum(face => face.effect * face.effect / face.volume)
      for face in cell { speeds[face.index] -= share * face.effect / face.volume }
    }
  }

  speeds
}

pub fn largest_difference(a: [F64], b: [F64]) -> F64 {
  var largest = 0.0
  for at, value in a { largest = max(largest, (value - b[at]).abs()) }
  largest
}
