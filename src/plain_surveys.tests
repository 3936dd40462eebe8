// Compares a survey's winds with a plain version that creeps along a leg, and asks every cell.
//
// Every coordinate is a whole number, and no leg spans more than 6 along an axis. So a leg can only
// cross an edge or a height at a multiple of 1/60 of its length. Whole numbers also make legs along
// faces, edges and the top of the grid common.
import random
import ./fixtures { random_winds }
import ./flow { Winds }
import ./grids { Axis, Grid }
import ./legs { Point }
import ./surveys { survey }
import ./terrains { Terrain }

const ticks = 60

// Each axis has three cells, and runs from 0 to 6.
const side = Axis { start: 0.0, step: 2.0, count: 3 }

data World { heights: List<Int>, winds: Winds, from: [Int; 3], to: [Int; 3] }

// Returns how far across its cell one coordinate is, or none if it's outside that cell.
fn World.share(self, axis: Int, cell: Int, tick: Int) -> F64? {
  offset = (@from[axis] - 2 * cell) * ticks + (@to[axis] - @from[axis]) * tick
  if 0 <= offset <= 2 * ticks { F64(offset) / F64(2 * ticks) } else { none }
}

// Returns a cell's headwind and downdraft at a tick, or none if the cell has no air there.
fn World.wind(self, cell: Int, tick: Int) -> (F64, F64)? {
  (i, j, k) = (cell % 3, cell / 3 % 3, cell / 9)
  if 2 * (k + 1) <= @heights[3 * j + i] { return none }
  (x, y, z) = (try @share(0, i, tick), try @share(1, j, tick), try @share(2, k, tick))

  u = @winds.u[(4 * j + i) * 3 + k..]
  v = @winds.v[(3 * j + i) * 3 + k..]
  w = @winds.w[(3 * j + i) * 4 + k..]
  (east, north, up) = (u[0] + (u[3] - u[0]) * x, v[0] + (v[9] - v[0]) * y, w[0] + (w[1] - w[0]) * z)
  (dx, dy) = (F64(@to[0] - @from[0]), F64(@to[1] - @from[1]))
  (if dx == 0.0 and dy == 0.0 { 0.0 } else { -(east * dx + north * dy) / dx.hypot(dy) }, -up)
}

// Returns the winds at both ends of each step before `end`, in each cell that holds the whole step.
fn World.winds_until(self, end: Int) -> List<(F64, F64)> {
  var met = List<(F64, F64)>()
  for tick in 0..end {
    for cell in 0..27 {
      before = @wind(cell, tick) else continue
      after = @wind(cell, tick + 1) else continue
      met.extend([before, after])
    }
  }

  met
}

fn random_world(edit rng: random.Rng) -> World {
  heights = List.filled_by(9, _ => if rng.below(3) == 0 { min(rng.below(9), 6) } else { 0 })
  winds = random_winds(Grid { x: side, y: side, z: side }, edit rng)
  from = [rng.below(7), rng.below(7), min(rng.below(9), 6)]
  var to = from
  for edit coordinate in to {
    if rng.below(2) == 0 { coordinate = rng.below(7) }
  }

  World { heights, winds, from, to }
}

fn is_same(found: F64?, expected: F64?) -> Bool {
  if found is some(a) and expected is some(b) { a.is_near(b, 1e-12) } else { found == expected }
}

test "the worst winds are the worst in all the air that a leg runs through or along" (seed: u32) {
  var rng = random.new(seed)
  for _ in 0..20 {
    world = random_world(edit rng)
    terrain = Terrain.new(Grid { x: side, y: side, z: side }, world.heights.map(h => F64(h)))
    route = [world.from, world.to].map(p => Point { x: F64(p[0]), y: F64(p[1]), z: F64(p[2]) })
    report = survey(terrain, world.winds.u, world.winds.v, world.winds.w, route)

    // Flags have a plain version of their own.
    var end = ticks
    if report.flag is :enters_terrain(place) | :leaves_grid(place) {
      length = F64([0, 1, 2].sum(axis => (world.to[axis] - world.from[axis]).pow(2))).sqrt()
      end = (place.distance / max(length, 1.0) * F64(ticks)).round().to_int_clamped(0, ticks)
    }

    met = world.winds_until(end)
    expect is_same(report.worst_headwind?.headwind, met.map(wind => wind.0).max_by(speed => speed))
    expect is_same(
      report.worst_downdraft?.downdraft,
      met.map(wind => wind.1).max_by(speed => speed),
    )
  }
}
