// The grids of the multigrid solver, from the caller's own down to a single column.
//
// A coarser grid merges columns and keeps every layer. Layers are usually far thinner than columns
// are wide, and the solver handles that by solving each column whole. It also keeps the shape of
// the ground, as the share of each face that's open.
import parallel
import ./terrains { Terrain }

// How one horizontal axis is divided. Each cell stands for `width` of the caller's `total`, though
// the last may stand for fewer.
pub data Division { total: Int, width: Int }

pub fn Division.count(self) -> Int { @total.ceil_div(@width) }

// Returns the distance between the centers on either side of face n, in the caller's cells. At an
// end, it's the distance from the face to its one center.
fn Division.gap(self, n: Int) -> F64 {
  F64(min((n + 1) * @width, @total) - max((n - 1) * @width, 0)) / 2.0
}

// A face's conductance is how much air a difference of potential drives through it. It's zero for
// ground. Each list holds whole columns, row by row.
pub data Level {
  x: Division,
  y: Division,
  nx: Int,
  ny: Int,
  nz: Int,
  // Each row has one more of these than it has columns.
  west: List<F32>,
  // There's one more row of these than there are rows.
  south: List<F32>,
  top: List<F32>,
}

pub inline fn Level.west_faces(self, i: Int, j: Int) -> [F32] {
  @west.chunk(j * (@nx + 1) + i, @nz)
}

pub inline fn Level.south_faces(self, i: Int, j: Int) -> [F32] { @south.chunk(j * @nx + i, @nz) }

pub inline fn Level.top_faces(self, i: Int, j: Int) -> [F32] { @top.chunk(j * @nx + i, @nz) }

// Returns the levels, with the finest first.
pub fn build(terrain: Terrain) -> List<Level> {
  var built = List<Level>(), level = finest(terrain)
  while level.nx > 1 or level.ny > 1 {
    // Merging along the longer side of a column would leave errors that no level can smooth.
    length_x = F64(level.x.width) * terrain.grid.x.step
    length_y = F64(level.y.width) * terrain.grid.y.step
    merges_x = level.nx > 1 and (level.ny == 1 or length_x <= 1.5 * length_y)
    merges_y = level.ny > 1 and (level.nx == 1 or length_y <= 1.5 * length_x)

    next = level.coarser(if merges_x { 2 } else { 1 }, if merges_y { 2 } else { 1 })
    built.push(replace(edit level, next))
  }

  built.push(level)
  built
}

// Conductances are relative to the largest, so that they fit an F32 whatever the cells' size.
fn finest(terrain: Terrain) -> Level {
  grid = terrain.grid
  (nx, ny, nz) = (grid.x.count, grid.y.count, grid.z.count)
  x = Division { total: nx, width: 1 }
  y = Division { total: ny, width: 1 }
  shortest = min(grid.x.step, min(grid.y.step, grid.z.step))
  weight_x = (shortest / grid.x.step).powi(2)
  weight_y = (shortest / grid.y.step).powi(2)
  weight_z = (shortest / grid.z.step).powi(2)

  west = columns_of(nx + 1, ny, nz, (i, j, edit faces) => {
    faces[terrain.u_floor(i, j)..].fill(F32(weight_x / x.gap(i)))
  })

  south = columns_of(nx, ny + 1, nz, (i, j, edit faces) => {
    faces[terrain.v_floor(i, j)..].fill(F32(weight_y / y.gap(j)))
  })

  top = columns_of(nx, ny, nz, (i, j, edit faces) => {
    faces[terrain.floor(i, j)..].fill(F32(weight_z))
    faces[nz - 1] *= 2.0  // The top of the grid is only half a cell away.
  })

  Level { x, y, nx, ny, nz, west, south, top }
}

// Merges blocks of `across` by `along` columns. A merged face has the open area of all its parts,
// over the new distance between centers.
fn Level.coarser(self, across: Int, along: Int) -> Level {
  x = Division { ..@x, width: @x.width * across }
  y = Division { ..@y, width: @y.width * along }
  (nx, ny) = (x.count(), y.count())

  west = columns_of(nx + 1, ny, @nz, (i, j, edit faces) => {
    fine_i = min(i * across, @nx)
    for fine_j in j * along..min((j + 1) * along, @ny) {
      add_scaled(edit faces, F32(@x.gap(fine_i) / x.gap(i)), @west_faces(fine_i, fine_j))
    }
  })

  south = columns_of(nx, ny + 1, @nz, (i, j, edit faces) => {
    fine_j = min(j * along, @ny)
    for fine_i in i * across..min((i + 1) * across, @nx) {
      add_scaled(edit faces, F32(@y.gap(fine_j) / y.gap(j)), @south_faces(fine_i, fine_j))
    }
  })

  top = columns_of(nx, ny, @nz, (i, j, edit faces) => {
    for fine_j in j * along..min((j + 1) * along, @ny) {
      for fine_i in i * across..min((i + 1) * across, @nx) {
        add_scaled(edit faces, 1.0, @top_faces(fine_i, fine_j))
      }
    }
  })

  Level { x, y, nx, ny, nz: @nz, west, south, top }
}

// Makes nx by ny columns of zeros, and lets `fill` change each one.
inline fn columns_of(nx: Int, ny: Int, nz: Int, fill: pure fn(Int, Int, edit [F32])) -> List<F32> {
  var values = List.filled(nx * ny * nz, F32(0))
  parallel.each_index(ny, j => {
    edit row = values.chunk(j, nx * nz)
    for i in 0..nx { fill(i, j, edit row.chunk(i, nz)) }
  })

  values
}

pub inline fn add_scaled(edit totals: [F32], factor: F32, values: [F32]) {
  require totals.size == values.size

  for k in 0..totals.size { totals[k] += factor * values[k] }
}
