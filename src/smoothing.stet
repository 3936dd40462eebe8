// Relaxes the potential on one level, a whole column at a time.
//
// Columns are red or black, as on a checkerboard, and (0, 0) is red. A column's neighbors all have
// the other color, so the columns of one color can be solved on several cores, in any order.
import parallel
import ./levels { Level, add_scaled }

pub type Color = red | black

// Returns the i of the first column of this color in row j.
pub fn Color.first_in_row(self, j: Int) -> Int { (j + Int(self)) % 2 }

// Each color's potential has a list of its own. This is how many values that has for each row.
pub fn color_row_size(level: Level) -> Int { level.nx.ceil_div(2) * level.nz }

pub inline fn color_column(level: Level, potential: [F32], i: Int, j: Int) -> [F32] {
  potential.chunk(j * ((level.nx + 1) / 2) + i / 2, level.nz)
}

// A level, with each column's tridiagonal equations factored. Both lists have zero for a blocked
// cell, which keeps its potential at zero.
pub type Smoother {
  pub readonly level: Level,
  inverse_pivots: List<F32>,
  // The share of each cell's equation that's carried into the one above.
  carries: List<F32>,
}

pub fn Smoother.new(take level: Level) -> Smoother {
  row_size = level.nx * level.nz
  var inverse_pivots = List.filled(level.top.size, F32(0))
  var carries = List.filled(level.top.size, F32(0))
  parallel.each_index(level.ny, j => {
    edit pivot_row = inverse_pivots.chunk(j, row_size)
    edit carry_row = carries.chunk(j, row_size)
    for i in 0..level.nx {
      factor(level, i, j, edit pivot_row.chunk(i, level.nz), edit carry_row.chunk(i, level.nz))
    }
  })

  Smoother { level, inverse_pivots, carries }
}

fn factor(level: Level, i: Int, j: Int, edit inverse_pivots: [F32], edit carries: [F32]) {
  (west, east) = (level.west_faces(i, j), level.west_faces(i + 1, j))
  (south, north) = (level.south_faces(i, j), level.south_faces(i, j + 1))
  top = level.top_faces(i, j)

  // `leak` is the conductance out of a cell through its own sides and those of the cells below.
  // Tracking that takes no subtraction, so thin layers don't lose their sides to rounding.
  var leak = 0.0
  for k in 0..level.nz {
    leak += F64(west[k]) + F64(east[k]) + F64(south[k]) + F64(north[k])
    pivot = leak + F64(top[k])
    if pivot == 0.0 { continue }

    inverse = 1.0 / pivot
    carry = F64(top[k]) * inverse
    (inverse_pivots[k], carries[k]) = (F32(inverse), F32(carry))
    leak *= carry
  }
}

// Sets one color's potential to what balances its cells, given the other color's. If that's none,
// it counts as zero.
pub fn Smoother.relax(self, color: Color, imbalances: [F32], other: [F32]?, edit own: [F32]) {
  row_size = color_row_size(@level)
  parallel.each_index(@level.ny, j => {
    @relax_row(color, j, imbalances, other, edit own.chunk(j, row_size))
  })
}

simd fn Smoother.relax_row(
  self,
  color: Color,
  j: Int,
  imbalances: [F32],
  other: [F32]?,
  edit row: [F32],
) {
  nz = @level.nz
  for i in color.first_in_row(j)..@level.nx by 2 {
    at = j * @level.nx + i
    edit column = row.chunk(i / 2, nz)
    column.copy_from(imbalances.chunk(at, nz))
    if other is some(potential) { add_neighbors(@level, potential, i, j, edit column) }
    solve_column(@inverse_pivots.chunk(at, nz), @carries.chunk(at, nz), edit column)
  }
}

// Adds what the potential in the columns around (i, j) does to the imbalance of each of its cells.
pub inline fn add_neighbors(level: Level, other: [F32], i: Int, j: Int, edit totals: [F32]) {
  if i > 0 {
    add_products(edit totals, level.west_faces(i, j), color_column(level, other, i - 1, j))
  }

  if i + 1 < level.nx {
    add_products(edit totals, level.west_faces(i + 1, j), color_column(level, other, i + 1, j))
  }

  if j > 0 {
    add_products(edit totals, level.south_faces(i, j), color_column(level, other, i, j - 1))
  }

  if j + 1 < level.ny {
    add_products(edit totals, level.south_faces(i, j + 1), color_column(level, other, i, j + 1))
  }
}

inline fn add_products(edit totals: [F32], a: [F32], b: [F32]) {
  require a.size == totals.size, b.size == totals.size

  for k in 0..totals.size { totals[k] += a[k] * b[k] }
}

// Replaces a column's imbalances with the potential that removes them.
inline fn solve_column(inverse_pivots: [F32], carries: [F32], edit column: [F32]) {
  require inverse_pivots.size == column.size, carries.size == column.size

  var carried = F32(0)
  for k in 0..column.size {
    total = column[k] + carried
    carried = total * carries[k]
    column[k] = total * inverse_pivots[k]
  }

  var above = F32(0)
  for k in reverse 0..column.size {
    above = column[k] + carries[k] * above
    column[k] = above
  }
}
