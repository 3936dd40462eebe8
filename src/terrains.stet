// The ground under a grid, and the cells that it blocks.
import ./grids { Grid }
import ./problems { Problem, WrongSize }

// A grid and its ground. It never changes, so one Terrain serves any number of forecasts.
pub type Terrain {
  pub readonly grid: Grid,
  pub readonly heights: List<F64>,
  pub readonly floors: List<Int>,
}
  claim @grid.is_sound()
  claim @heights.size == @grid.x.count * @grid.y.count
  claim every height in @heights { height.is_finite() and height >= @grid.z.start }
  claim every floor in @floors { 0 <= floor <= @grid.z.count }
  // The ground reaches the top of a column's last blocked cell, and not that of its first open one.
  claim @floors.size == @heights.size and every column, floor in @floors {
    (floor == 0 or @grid.z.edge(floor) <= @heights[column])
      and (floor == @grid.z.count or not @grid.z.edge(floor + 1) <= @heights[column])
  }

// Blocks the cells that lie wholly at or below the ground. The height of column (i, j) is
// heights[j * x.count + i], on the same scale as z. The heights are copied.
export fn Terrain.new(grid: Grid, heights: [F64]) -> Terrain fails Problem {
  claim if succeeds {
    identical(result.grid, grid) and identical(result.heights[..], heights)
  }

  grid.validate()
  if heights.size != grid.column_count() {
    fail :wrong_height_count(WrongSize { expected: grid.column_count(), given: heights.size })
  }

  // Elevation files mark their gaps with NaN or a large negative number, and both end up here.
  if heights.find_where(height => not height.is_finite() or height < grid.z.start) is some(index) {
    fail :bad_height(index)
  }

  Terrain { grid, heights, floors: heights.map(height => grid.z.cells_before(height)) }
}

pub fn Terrain.height(self, i: Int, j: Int) -> F64 { @heights[@grid.column_index(i, j)] }

// Returns how many of a column's cells are blocked, which is also the k of its lowest open cell.
// Nothing is blocked beyond the sides of the grid.
pub fn Terrain.floor(self, i: Int, j: Int) -> Int {
  if @grid.has_column(i, j) { @floors[@grid.column_index(i, j)] } else { 0 }
}

// A face is ground if there's a blocked cell on either side of it, or if it's at the bottom of the
// grid. These return the k of a column's lowest west, south and bottom faces that aren't ground.
pub fn Terrain.u_floor(self, i: Int, j: Int) -> Int { max(@floor(i - 1, j), @floor(i, j)) }

pub fn Terrain.v_floor(self, i: Int, j: Int) -> Int { max(@floor(i, j - 1), @floor(i, j)) }

pub fn Terrain.w_floor(self, i: Int, j: Int) -> Int { @floor(i, j) + 1 }
