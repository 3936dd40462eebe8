import random
import ./src/fixtures {
  at, flat_but_for, grid_of, heights_of, map_grid, random_winds, steady_winds, terrain_of,
}
import ./src/grids { Grid }
import ./src/legs { Point }
import ./src/plain_flow { Air, end_to_end, largest_difference }
import ./src/surveys { survey }

fn adjust_winds(terrain: Terrain, edit winds: Winds, tolerance: F64, max_cycles: Int) -> Progress {
  adjust(terrain, edit winds.u, edit winds.v, edit winds.w, tolerance, max_cycles)
}

// A hill that's 40 m tall, in the middle of a grid that's 100 m tall.
fn mesa() -> Terrain {
  terrain_of(grid_of((9, 9, 10), (30.0, 30.0, 10.0)), mesa_height)
}

fn mesa_height(i: Int, j: Int) -> F64 {
  if 3 <= i <= 5 and 3 <= j <= 5 { 40.0 } else { 0.0 }
}

test "the winds over a hill are the plain version's" {
  grid = mesa().grid
  var winds = steady_winds(grid, 8.0, 0.0, 0.0)
  expected = Air.new(grid, heights_of(grid, mesa_height)).nearest_balanced(end_to_end(winds))
  _ = adjust_winds(mesa(), edit winds, 1e-12, 200)
  expect largest_difference(end_to_end(winds), expected) < 1e-7
}

fn one_cell() -> Terrain {
  terrain_of(grid_of((1, 1, 1), (10.0, 10.0, 10.0)), (_, _) => 0.0)
}

test "the five open faces of one cell share its correction equally" {
  var winds = Winds { u: [0.0, 6.0], v: [0.0, 0.0], w: [0.0, 0.0] }
  _ = adjust_winds(one_cell(), edit winds, 1e-12, 100)
  expect largest_difference(end_to_end(winds), [1.2, 4.8, 1.2, -1.2, 0.0, -1.2]) < 1e-10
}

test "with no cycles, the ground is still closed, but only if the tolerance is met" {
  guess = Winds { u: [0.0, 6.0], v: [0.0, 0.0], w: [3.0, 0.0] }
  var winds = copy guess
  expect refusal(one_cell(), edit winds, 0.59, 0)
    == "an imbalance of 0.6 a second was left after 0 cycles"
  expect winds == guess

  expect adjust_winds(one_cell(), edit winds, 0.6, 0) == Progress { cycles: 0, imbalance: 0.6 }
  expect winds == Winds { ..guess, w: [0.0, 0.0] }
}

test "the limits are refused first, then the sizes of the winds, and then their values" {
  var winds = Winds { u: [0.0, 0.0, 0.0], v: [0.0], w: [0.0, F64.nan()] }
  expect refusal(one_cell(), edit winds, -1.0, -1) == "the tolerance is negative, or isn't finite"
  expect refusal(one_cell(), edit winds, 0.0, -1) == "the limit on cycles is negative"
  expect refusal(one_cell(), edit winds, 0.0, 0) == "u needs 2 winds, but has 3"
  winds.u = [0.0, 0.0]
  expect refusal(one_cell(), edit winds, 0.0, 0) == "v needs 2 winds, but has 1"
  winds.v = [0.0, 0.0]
  expect refusal(one_cell(), edit winds, 0.0, 0) == "w[1] isn't finite"
}

// Returns the message that an adjustment fails with, or none if it succeeds.
fn refusal(terrain: Terrain, edit winds: Winds, tolerance: F64, max_cycles: Int) -> Text? {
  _ = adjust(terrain, edit winds.u, edit winds.v, edit winds.w, tolerance, max_cycles) catch e {
    return e.message()
  }

  none
}

type FewCells = Int where 1 <= it <= 5

test "any small grid gets the plain version's winds" (
  counts: (FewCells, FewCells, FewCells),
  seed: u32,
) {
  var rng = random.new(seed)
  steps = (10.0 + 30.0 * rng.float(), 10.0 + 30.0 * rng.float(), 10.0 + 30.0 * rng.float())
  grid = grid_of(counts, steps)
  heights = heights_of(grid, (_, _) => F64(rng.below(2 * counts.2 + 2)) * steps.2 / 2.0)
  air = Air.new(grid, heights)

  var winds = random_winds(grid, edit rng)
  expected = air.nearest_balanced(end_to_end(winds))
  _ = adjust_winds(Terrain.new(grid, heights), edit winds, 1e-11, 200)

  speeds = end_to_end(winds)
  expect speeds == air.closed(speeds)
  expect air.worst_outflow(speeds) <= 1.01e-11  // The plain sum rounds differently.
  expect largest_difference(speeds, expected) < 1e-7
}

test "air rises before a hill, speeds up over and beside it, and sinks behind it" {
  grid = mesa().grid
  var winds = steady_winds(grid, 8.0, 0.0, 0.0)
  progress = adjust_winds(mesa(), edit winds, 1e-9, 200)
  expect progress.imbalance == winds.worst_imbalance(mesa()) and progress.imbalance <= 1e-9
  expect winds.w[grid.w_index(2, 4, 4)] > 1.0 and winds.w[grid.w_index(6, 4, 4)] < -1.0
  expect winds.u[grid.u_index(4, 4, 4)] > 8.5 and winds.u[grid.u_index(4, 2, 0)] > 8.5
  expect winds.v[grid.v_index(2, 3, 0)] < -1.0 and winds.v[grid.v_index(2, 6, 0)] > 1.0
}

test "a flight along a hill's lee rim meets the downdraft behind it, in an east or a west wind" {
  (speed, rim, behind) = each((8.0, 180.0, 6), (-8.0, 90.0, 2))
  grid = mesa().grid
  var winds = steady_winds(grid, speed, 0.0, 0.0)
  _ = adjust_winds(mesa(), edit winds, 1e-9, 200)

  route = [at(rim, 100.0, 50.0), at(rim, 170.0, 50.0)]
  expect survey(mesa(), winds.u, winds.v, winds.w, route).worst_downdraft is some(worst)
    and worst.downdraft.is_near(-winds.w[grid.w_index(behind, 4, 5)], 1e-12)
}

test "a level wind over flat ground is left exactly as it is" {
  terrain = terrain_of(grid_of((4, 3, 5), (30.0, 20.0, 10.0)), (_, _) => 0.0)
  var winds = steady_winds(terrain.grid, 8.1, -2.7, 0.0)
  expect adjust_winds(terrain, edit winds, 0.0, 0) == Progress { cycles: 0, imbalance: 0.0 }
  expect winds == steady_winds(terrain.grid, 8.1, -2.7, 0.0)
}

test "a hill that blocks no cell changes no wind, but still stops a route" {
  grid = grid_of((5, 3, 4), (30.0, 30.0, 25.0))
  terrain = flat_but_for(grid, (2, 1), 24.0)
  var winds = steady_winds(grid, -8.0, 0.0, 0.0)
  expect adjust_winds(terrain, edit winds, 0.0, 100).cycles == 0
  expect winds == steady_winds(grid, -8.0, 0.0, 0.0)

  route = [at(15.0, 45.0, 24.0), at(135.0, 45.0, 24.0)]
  over = survey(terrain, winds.u, winds.v, winds.w, route)
  expect over.flag == :clear and over.samples.size == 10
  expect over.worst_headwind?.headwind == 8.0 and over.worst_downdraft?.downdraft == 0.0

  lower = survey(terrain, winds.u, winds.v, winds.w, route.map(point => Point { ..point, z: 23.0 }))
  expect lower.flag is :enters_terrain(place)
    and place.distance == 45.0
    and place.position == at(60.0, 45.0, 23.0)
  expect lower.samples.size == 4
}

test "winds that already meet the tolerance aren't changed again" {
  var rng = random.new(1)
  var winds = random_winds(mesa().grid, edit rng)
  first = adjust_winds(mesa(), edit winds, 1e-4, 200)
  before = copy winds
  expect adjust_winds(mesa(), edit winds, first.imbalance, 200) == Progress { ..first, cycles: 0 }
  expect winds == before
}

test "the winds don't depend on where the grid's corner is" (seed: u32) {
  var rng = random.new(seed)
  Grid { x, y, z } = map_grid
  at_origin = grid_of((x.count, y.count, z.count), (x.step, y.step, z.step))
  heights = heights_of(at_origin, (_, _) => (F64(rng.below(z.count + 1)) + 0.5) * z.step)

  var winds = random_winds(map_grid, edit rng)
  var expected = copy winds
  _ = adjust_winds(Terrain.new(at_origin, heights), edit expected, 1e-9, 200)
  _ = adjust_winds(
    Terrain.new(map_grid, heights.map(height => z.start + height)),
    edit winds,
    1e-9,
    200,
  )
  expect winds == expected
}

test "a grid that's all rock is left with no wind" {
  terrain = terrain_of(grid_of((2, 3, 2), (30.0, 20.0, 10.0)), (_, _) => 500.0)
  var winds = steady_winds(terrain.grid, 8.0, 3.0, 1.0)
  expect adjust_winds(terrain, edit winds, 1e-9, 200).cycles == 0
  expect winds == steady_winds(terrain.grid, 0.0, 0.0, 0.0)
}

test "the winds are untouched when the cycles run out" {
  allowed = each(0, 1, 2)
  var winds = steady_winds(mesa().grid, 8.0, 1.0, 0.5)
  expect adjust_winds(mesa(), edit winds, 1e-9, allowed) fails :not_balanced(Progress {
    cycles: allowed,
    ..,
  })

  expect winds == steady_winds(mesa().grid, 8.0, 1.0, 0.5)
}

test "a tolerance that floats can't meet fails, even with no end of cycles" {
  var rng = random.new(1)
  guess = random_winds(mesa().grid, edit rng)
  var winds = copy guess
  expect adjust_winds(mesa(), edit winds, each(0.0, 1e-30), Int.max_value()) fails :not_balanced(_)
  expect winds == guess
  expect adjust_winds(mesa(), edit winds, 1e-14, 1000) succeeds
}

test "a tolerance that floats can't meet leaves cycles to spare, around one tower" {
  grid = grid_of((20, 20, 8), (30.0, 30.0, 25.0))
  terrain = flat_but_for(grid, (5, 5), 100.0)
  var winds = steady_winds(grid, -8.0, 3.0, 0.0)
  (tolerance, limit) = (each(0.0, 1e-17), each(100, 1_000_000))
  expect adjust_winds(terrain, edit winds, tolerance, limit) fails :not_balanced(left)
    and left.cycles < 100
  expect winds == steady_winds(grid, -8.0, 3.0, 0.0)
}

fn thicket_height(i: Int, j: Int) -> F64 {
  90.0 + 0.2 * F64((31 * i * i + 17 * j * j + 7 * i * j) % 101)
}

test "on hard ground, slow progress goes on, and ends soon after only rounding is left" {
  grid = grid_of((24, 24, 8), (1.0, 1.0, 25.0))
  terrain = terrain_of(grid, thicket_height)
  var winds = steady_winds(grid, -8.0, 0.0, 0.0)
  expect adjust_winds(terrain, edit winds, 0.0, 1_000_000) fails :not_balanced(left)
    and left.cycles < 200
    and left.imbalance < 5e-15
  expect adjust_winds(terrain, edit winds, 5e-15, 1_000_000).cycles > 100
}

test "a huge wind that's balanced doesn't make slow progress elsewhere look like rounding" {
  // A wall shuts off the northmost row.
  grid = grid_of((24, 24, 8), (1.0, 1.0, 25.0))
  terrain = terrain_of(grid, (i, j) => {
    if j < 22 { thicket_height(i, j) } else if j == 22 { 200.0 } else { 0.0 }
  })

  var winds = steady_winds(grid, -8.0, 0.0, 0.0)
  var with_gale = copy winds
  with_gale.u[grid.u_index(0, 23, 0)..].fill(1e17)
  expected = adjust_winds(terrain, edit winds, 1e-7, 1000)
  expect expected.cycles > 50 and adjust_winds(terrain, edit with_gale, 1e-7, 1000) == expected
}

// The ground is flat but for a few towers, or it's gently or very rough. Narrow cells make it hard.
fn random_terrain(edit rng: random.Rng) -> Terrain {
  width = [1.0, 5.0, 30.0, 300.0][rng.below(4)]
  counts = (8 + rng.below(13), 8 + rng.below(13), 4 + rng.below(5))
  grid = grid_of(counts, (width, width * (1.0 + rng.float()), 25.0))
  (relief, rarity) = [(0.8, 100), (0.3, 1), (0.8, 1)][rng.below(3)]
  terrain_of(grid, (i, j) => {
    if i == 5 and j == 5 { return 50.0 }
    if rng.below(rarity) == 0 { relief * grid.z.end() * rng.float() } else { 0.0 }
  })
}

test "any adjustment gets down to rounding, and then ends soon whatever its tolerance" (seed: u32) {
  var rng = random.new(seed)
  terrain = random_terrain(edit rng)
  grid = terrain.grid
  size = [1e-100, 1.0, 1.0, 1e100][rng.below(4)]
  guess = steady_winds(grid, -8.0 * size, 3.0 * size * F64(rng.below(2)), 0.0)

  // This is a few dozen times what the last bit of such a wind does to a cell.
  near_rounding = 5e-14 * size / min(grid.x.step, grid.z.step)
  var balanced = copy guess
  needed = adjust_winds(terrain, edit balanced, near_rounding, 10_000).cycles

  for share in [0.0, 0.001, 0.01, 0.1] {
    for (start, allowed) in [(guess, needed + needed / 2 + 30), (balanced, needed / 2 + 30)] {
      var winds = copy start
      progress = adjust_winds(terrain, edit winds, share * near_rounding, 10_000) catch e {
        :not_balanced(left) = e else panic("the input is good")
        left
      }

      expect progress.cycles <= allowed
    }
  }
}

test "the solver stops when rounding swallows its whole correction" {
  // Nearly all of the correction falls on u, which is too large to take it.
  terrain = terrain_of(grid_of((1, 1, 1), (1.0, 1e12, 1e12)), (_, _) => 0.0)
  var winds = steady_winds(terrain.grid, 1e17, 0.0, 1.0)
  expect adjust_winds(terrain, edit winds, 1e-13, 200) fails :not_balanced(left)
    and left.cycles <= 2
    and left.imbalance == 1e-12
}

test "winds of any size are balanced, unless their imbalance overflows" {
  speed = each(1e-200, 1e200)
  var winds = steady_winds(mesa().grid, speed, 0.0, 0.0)
  expect adjust_winds(mesa(), edit winds, speed * 1e-9, 200).cycles > 0

  (winds.u[0], winds.u[10]) = (-1e308, 1e308)
  expect adjust_winds(mesa(), edit winds, 1e300, 200) fails :not_balanced(_)
}

test "bad limits are refused" {
  var winds = steady_winds(mesa().grid, 8.0, 0.0, 0.0)
  tolerance = each(-1e-9, F64.nan(), F64.infinity())
  expect adjust_winds(mesa(), edit winds, tolerance, 200) fails :bad_tolerance
  expect adjust_winds(mesa(), edit winds, 1e-9, -1) fails :bad_max_cycles
}

// Without the coarse grids, the cycles would grow with the width of the grid.
test "a few cycles are enough, whatever the grid's size and the cells' shape" {
  (counts, steps) = each(
    ((16, 16, 12), (90.0, 90.0, 20.0)),
    ((65, 47, 12), (90.0, 90.0, 20.0)),
    ((65, 47, 12), (30.0, 30.0, 30.0)),
    ((48, 48, 12), (1000.0, 1000.0, 2.0)),
    ((64, 24, 12), (10.0, 200.0, 20.0)),
    ((24, 64, 12), (200.0, 10.0, 20.0)),
    ((48, 48, 12), (5.0, 5.0, 50.0)),
    ((1, 300, 12), (3000.0, 10.0, 20.0)),
  )

  grid = grid_of(counts, steps)
  terrain = terrain_of(grid, (i, j) => {
    grid.z.end() * (0.25 + 0.12 * ((F64(i) / 5.0).sin() + (F64(j) / 7.0).cos()))
  })

  var winds = steady_winds(grid, 8.0, 3.0, 0.0)
  expect adjust_winds(terrain, edit winds, 1e-8, 100).cycles <= 15
}

test "the wind over a round ridge is what the textbook gives for a cylinder" {
  // The ridge runs north, so the grid is made too wide that way for air to leave by its ends.
  grid = grid_of((240, 1, 120), (10.0, 1e6, 10.0))
  radius = 200.0
  terrain = terrain_of(grid, (i, _) => {
    x = 10.0 * (F64(i) + 0.5) - 1200.0
    max(radius * radius - x * x, 0.0).sqrt() + 5.0  // The 5 m rounds it to the nearest layer.
  })

  var winds = steady_winds(grid, 10.0, 0.0, 0.0)
  _ = adjust_winds(terrain, edit winds, 1e-9, 100)

  // The ridge adds strength * (1 / r - r / reach²) * cos(angle) to the potential, which is zero at
  // the distance `reach`. The grid's square edge acts as a circle that's 1.08 times as wide.
  reach = 1.08 * 1200.0
  strength = 10.0 * radius * radius / (1.0 + (radius / reach).powi(2))
  for k in [25, 30, 40, 60] {
    z = 10.0 * (F64(k) + 0.5)
    over_crest = 10.0 + strength * (1.0 / (z * z) - 1.0 / (reach * reach))
    expect winds.u[grid.u_index(120, 0, k)].is_near(over_crest, 0.25)
  }

  rising = strength / (245.0 * 245.0 + 250.0 * 250.0)  // These two faces are on the diagonals.
  expect winds.w[grid.w_index(95, 0, 25)].is_near(rising, 0.25)
  expect winds.w[grid.w_index(144, 0, 25)].is_near(-rising, 0.25)
}

test "thin walls, deep shafts and columns of solid rock still balance" {
  grid = grid_of((40, 33, 16), (90.0, 90.0, 20.0))
  var rng = random.new(7)
  heights = each(
    heights_of(grid, (i, j) => if i % 7 == 3 or j % 9 == 4 { 300.0 } else { 0.0 }),
    heights_of(grid, (i, j) => if (i + j) % 2 == 0 { 320.0 } else { 0.0 }),
    heights_of(grid, (_, _) => 350.0 * rng.float()),
  )

  var winds = random_winds(grid, edit rng)
  expect adjust_winds(Terrain.new(grid, heights), edit winds, 1e-9, 100).cycles <= 25
  air = Air.new(grid, heights)
  expect air.worst_outflow(end_to_end(winds)) <= 1.01e-9
  expect end_to_end(winds) == air.closed(end_to_end(winds))
}

test "cells of absurd sizes end in balanced winds or a failure, and never a panic" {
  sizes = [1e-300, 1e-20, 1.0, 1e20, 1e300]
  grid = grid_of((3, 3, 3), (each(sizes), each(sizes), each(sizes)))
  heights = heights_of(grid, (i, j) => if i == 1 and j == 1 { 0.0 } else { 1.5 * grid.z.step })
  var winds = steady_winds(grid, 8.0, 3.0, 1.0)
  _ = adjust_winds(Terrain.new(grid, heights), edit winds, 1e-6, 50) catch e {
    expect e is :not_balanced(_) and winds == steady_winds(grid, 8.0, 3.0, 1.0)
    return
  }

  expect end_to_end(winds).all(speed => speed.is_finite())
  expect winds.worst_imbalance(Terrain.new(grid, heights)) <= 1e-6
}
