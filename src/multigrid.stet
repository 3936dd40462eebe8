// Estimates the potential that would remove some imbalances, by one multigrid V-cycle.
//
// It's only an estimate, so it's made in F32, which halves the memory that it reads. Conjugate
// gradients need it to be symmetric, so the way up has to mirror the way down.
import parallel
import ./levels { Level, add_scaled }
import ./smoothing { Color, Smoother, add_neighbors, color_column, color_row_size }
import ./terrains { Terrain }

// The finest stage is first.
pub type Multigrid { stages: List<Stage> }

// One level's equations, and room to solve them.
type Stage { smoother: Smoother, imbalances: List<F32>, red: List<F32>, black: List<F32> }

pub fn Multigrid.new(terrain: Terrain) -> Multigrid {
  var stages = List<Stage>()
  for level in take levels.build(terrain) {
    imbalances = List.filled(level.top.size, F32(0))
    red = List.filled(level.ny * color_row_size(level), F32(0))
    black = List.filled(red.size, F32(0))
    stages.push(Stage { smoother: Smoother.new(level), imbalances, red, black })
  }

  Multigrid { stages }
}

// The estimate is off by a constant factor, which conjugate gradients don't notice.
pub fn Multigrid.estimate(edit self, imbalances: [F64], edit potential: [F64]) {
  @stages[0].load(imbalances)
  for n in 0..@stages.size {
    @stages[n].relax_from_zero()
    if n + 1 < @stages.size { pass_down(@stages[n], edit @stages[n + 1]) }
  }

  // The last stage is a single column, so relaxing has solved it exactly.
  for n in reverse 0..@stages.size - 1 {
    pass_up(@stages[n + 1], edit @stages[n])
    @stages[n].relax_in_reverse()
  }

  @stages[0].store(edit potential)
}

fn Stage.load(edit self, imbalances: [F64]) {
  level = @smoother.level
  @imbalances.parallel_chunks(level.nx * level.nz, (start, edit row) => {
    narrow(imbalances[start..][..row.size], edit row)
  })
}

fn Stage.store(self, edit potential: [F64]) {
  level = @smoother.level
  parallel.each_index(level.ny, j => {
    edit row = potential.chunk(j, level.nx * level.nz)
    for i in 0..level.nx { widen(@column(i, j), edit row.chunk(i, level.nz)) }
  })
}

simd fn narrow(from: [F64], edit to: [F32]) {
  require from.size == to.size

  for at in 0..to.size { to[at] = F32(from[at]) }
}

simd fn widen(from: [F32], edit to: [F64]) {
  require from.size == to.size

  for at in 0..to.size { to[at] = F64(from[at]) }
}

inline fn Stage.column(self, i: Int, j: Int) -> [F32] {
  color_column(@smoother.level, if (i + j) % 2 == 0 { @red } else { @black }, i, j)
}

fn Stage.relax_from_zero(edit self) {
  @smoother.relax(:red, @imbalances, none, edit @red)
  @smoother.relax(:black, @imbalances, @red[..], edit @black)
}

fn Stage.relax_in_reverse(edit self) {
  @smoother.relax(:black, @imbalances, @red[..], edit @black)
  @smoother.relax(:red, @imbalances, @black[..], edit @red)
}

// Sums the imbalances that `relax_from_zero` left into the coarse cells. The black cells have none,
// and the red ones have only what the black potential has added since they were balanced.
fn pass_down(fine: Stage, edit coarse: Stage) {
  level = coarse.smoother.level
  edit imbalances = coarse.imbalances[..]
  parallel.each_index(level.ny, j => {
    pass_row_down(fine, level, j, edit imbalances.chunk(j, level.nx * level.nz))
  })
}

simd fn pass_row_down(fine: Stage, coarse: Level, coarse_j: Int, edit row: [F32]) {
  level = fine.smoother.level
  (across, along) = block_shape(level, coarse)
  row.fill(0.0)
  for j in coarse_j * along..min((coarse_j + 1) * along, level.ny) {
    for i in Color.red.first_in_row(j)..level.nx by 2 {
      add_neighbors(level, fine.black, i, j, edit row.chunk(i / across, level.nz))
    }
  }
}

// Adds the coarse potential to the red columns. The black ones are about to be solved afresh.
fn pass_up(coarse: Stage, edit fine: Stage) {
  level = fine.smoother.level
  row_size = color_row_size(level)
  edit red = fine.red[..]
  parallel.each_index(level.ny, j => { pass_row_up(coarse, level, j, edit red.chunk(j, row_size)) })
}

simd fn pass_row_up(coarse: Stage, fine: Level, j: Int, edit row: [F32]) {
  (across, along) = block_shape(fine, coarse.smoother.level)
  for i in Color.red.first_in_row(j)..fine.nx by 2 {
    add_scaled(edit row.chunk(i / 2, fine.nz), 1.0, coarse.column(i / across, j / along))
  }
}

// Returns how many fine columns make a coarse one, along x and along y.
fn block_shape(fine: Level, coarse: Level) -> (Int, Int) {
  (coarse.x.width / fine.x.width, coarse.y.width / fine.y.width)
}
