import random
import ./fixtures {
  Spread, at, grid_of, map_grid, random_point, random_winds, steady_winds, terrain_of,
}
import ./flow { Winds }
import ./grids { Axis, Grid }
import ./problems { Face }
import ./routes { check_route }

// The grid is 400 m square and 100 m tall. East of 300 m, the ground is at 50 m.
fn plateau() -> Terrain {
  terrain_of(grid_of((4, 4, 10), (100.0, 100.0, 10.0)), (i, _) => if i == 3 { 50.0 } else { 0.0 })
}

fn survey_of(winds: Winds, waypoints: [Point]) -> Survey {
  survey(plateau(), winds.u, winds.v, winds.w, waypoints)
}

test "a headwind is the level wind against the heading, and a downdraft is sinking air" {
  (to, headwind) = each(
    (at(190.0, 150.0, 75.0), -10.0),
    (at(110.0, 150.0, 71.0), 10.0),
    (at(150.0, 110.0, 75.0), 5.0),
    (at(120.0, 110.0, 79.0), 10.0),
    (at(150.0, 150.0, 79.0), 0.0),
    (at(150.0, 150.0, 75.0), 0.0),
  )

  report = survey_of(steady_winds(plateau().grid, 10.0, 5.0, -2.0), [at(150.0, 150.0, 75.0), to])
  expect report.flag == :clear and report.samples.size == 2
  for sample in report.samples {
    expect sample.headwind.is_near(headwind, 1e-12) and sample.downdraft.is_near(2.0, 1e-12)
  }
}

test "the shortest leg that floats can hold gets the headwind of a long one" {
  route = [at(5e-324, 5e-324, 0.0), at(0.0, 0.0, 0.0)]
  expect survey_of(steady_winds(plateau().grid, 1.0, 1.0, 0.0), route).worst_headwind is some(worst)
    and worst.headwind.is_near(2.0.sqrt(), 1e-12)
}

test "a headwind depends on a leg's heading, and not on its length" (seed: u32) {
  var rng = random.new(seed)
  (east, north) = (F64(rng.below(10)), F64(1 + rng.below(9)))
  expected = -(10.0 * east + 5.0 * north) / (east * east + north * north).sqrt()
  winds = steady_winds(plateau().grid, 10.0, 5.0, 0.0)

  var scale = 8.0
  while scale > 0.0 {
    report = survey_of(winds, [at(0.0, 0.0, 5.0), at(scale * east, scale * north, 5.0)])
    expect report.worst_headwind is some(worst) and worst.headwind.is_near(expected, 1e-12)
    scale /= 8.0
  }
}

test "a gust on one face is found, and the samples stop at the flag" {
  grid = plateau().grid
  var winds = steady_winds(grid, 0.0, 0.0, 0.0)
  winds.u[grid.u_index(2, 1, 3)] = -12.0
  winds.w[grid.w_index(1, 1, 4)] = -4.0
  winds.w[grid.w_index(3, 1, 4)] = -99.0

  report = survey_of(winds, [at(50.0, 150.0, 35.0), at(350.0, 150.0, 35.0), at(0.0, 0.0, 90.0)])
  expect report.flag is :enters_terrain(place) and place.distance == 250.0
  expect report.samples.map(sample => (sample.place.distance, sample.headwind, sample.downdraft))
    == [
      (0.0, 0.0, 0.0),
      (50.0, 0.0, 0.0),
      (50.0, 0.0, 2.0),
      (150.0, 12.0, 2.0),
      (150.0, 12.0, 0.0),
      (250.0, 0.0, 0.0),
    ]
  expect report.worst_headwind == report.samples[3] and report.worst_downdraft == report.samples[2]
}

test "a flight along the ground gets the wind of the cell above it" {
  report = survey_of(steady_winds(plateau().grid, 0.0, 5.0, 0.0), [
    at(300.0, 400.0, 50.0),
    at(300.0, 0.0, 50.0),
  ])
  expect report.flag == :clear and report.samples.map(sample => sample.headwind) == [5.0; 8]
}

test "a flight along the top of the grid stops at a column of solid rock, and reads none of it" {
  grid = plateau().grid
  terrain = terrain_of(grid, (i, _) => if i == 1 { 100.0 } else { 0.0 })
  var winds = steady_winds(grid, -5.0, 0.0, 0.0)
  winds.w[grid.w_index(1, 1, 10)] = each(-99.0, F64.nan())

  report =
    survey(terrain, winds.u, winds.v, winds.w, [at(50.0, 150.0, 100.0), at(250.0, 150.0, 100.0)])
  expect report.flag is :leaves_grid(place) and place.distance == 50.0
  expect report.samples.map(sample => (sample.place.distance, sample.headwind, sample.downdraft))
    == [(0.0, 5.0, 0.0), (50.0, 5.0, 0.0)]
}

test "a leg along a face gets the worst winds of the cells on both sides, and of no others" {
  (from, to, cells): (Point, Point, List<(Int, Int, Int)>) = each(
    (at(100.0, 110.0, 75.0), at(100.0, 190.0, 75.0), [(0, 1, 7), (1, 1, 7)]),
    (at(110.0, 200.0, 75.0), at(190.0, 200.0, 75.0), [(1, 1, 7), (1, 2, 7)]),
    (at(110.0, 150.0, 70.0), at(190.0, 150.0, 70.0), [(1, 1, 6), (1, 1, 7)]),
    (at(200.0, 300.0, 72.0), at(200.0, 300.0, 78.0), [(1, 2, 7), (2, 2, 7), (1, 3, 7), (2, 3, 7)]),
    // There's no air beyond the grid, or in a blocked cell.
    (at(400.0, 400.0, 100.0), at(400.0, 400.0, 100.0), [(3, 3, 9)]),
    (at(310.0, 150.0, 50.0), at(390.0, 150.0, 50.0), [(3, 1, 5)]),
  )

  // A survey fails if it reads a NaN, and only these cells' faces have anything else.
  grid = plateau().grid
  var winds = steady_winds(grid, F64.nan(), F64.nan(), F64.nan())
  for (i, j, k) in cells { set_cell(edit winds, Cell { i, j, k }, 1.0) }

  (i, j, k) = cells[each(0..cells.size)]
  set_cell(edit winds, Cell { i, j, k }, 2.0)
  headwind = if from.x == to.x and from.y == to.y { 0.0 } else { 2.0 }
  expect survey_of(winds, [from, to]).samples.map(sample => (sample.headwind, sample.downdraft))
    == [(headwind, 2.0), (headwind, 2.0)]
}

// Makes the air on a cell's faces go west, south and down.
fn set_cell(edit winds: Winds, cell: Cell, speed: F64) {
  grid = plateau().grid
  Cell { i, j, k } = cell
  for side in [0, 1] {
    winds.u[grid.u_index(i + side, j, k)] = -speed
    winds.v[grid.v_index(i, j + side, k)] = -speed
    winds.w[grid.w_index(i, j, k + side)] = -speed
  }
}

test "a flight along the top of the grid gets the wind beside a column of solid rock" {
  grid = plateau().grid
  terrain = terrain_of(grid, (i, _) => if i == 1 { 100.0 } else { 0.0 })
  winds = steady_winds(grid, 0.0, -5.0, -2.0)
  x = each(100.0, 200.0)

  report = survey(terrain, winds.u, winds.v, winds.w, [at(x, 100.0, 100.0), at(x, 200.0, 100.0)])
  expect report.flag == :clear
  expect report.samples.map(sample => (sample.place.distance, sample.headwind, sample.downdraft))
    == [(0.0, 5.0, 2.0), (100.0, 5.0, 2.0)]
}

test "a route that's flagged at its start has no samples" {
  start = each(at(350.0, 50.0, 10.0), at(-1.0, 50.0, 10.0))
  report = survey_of(steady_winds(plateau().grid, 1.0, 1.0, 1.0), [start, at(50.0, 50.0, 90.0)])
  expect report.flag is not :clear and report.samples.is_empty()
  expect report.worst_headwind is none and report.worst_downdraft is none
}

test "bad winds on the route are refused" {
  var winds = steady_winds(plateau().grid, 1.0, 1.0, 1.0)
  route = [at(50.0, 50.0, 5.0), at(60.0, 50.0, 5.0)]
  expect survey_of(Winds { ..winds, w: [] }, route) fails :wrong_w_count(_)
  winds.v[40] = F64.nan()
  expect survey_of(winds, route) fails :bad_wind(Face { axis: :y, index: 40 })
}

// Returns the headwind and the downdraft at a point in the grid that isn't on a face.
fn plain_wind(grid: Grid, winds: Winds, from: Point, to: Point, fraction: F64) -> (F64, F64) {
  x = (from.x - grid.x.start + fraction * (to.x - from.x)) / grid.x.step
  y = (from.y - grid.y.start + fraction * (to.y - from.y)) / grid.y.step
  z = (from.z - grid.z.start + fraction * (to.z - from.z)) / grid.z.step
  (i, j, k) = (x.floor().to_int_clamped(), y.floor().to_int_clamped(), z.floor().to_int_clamped())
  (nx, nz) = (grid.x.count, grid.z.count)
  u = winds.u[(j * (nx + 1) + i) * nz + k..]
  v = winds.v[(j * nx + i) * nz + k..]
  w = winds.w[(j * nx + i) * (nz + 1) + k..]
  east = u[0] + (u[nz] - u[0]) * (x - F64(i))
  north = v[0] + (v[nx * nz] - v[0]) * (y - F64(j))
  up = w[0] + (w[1] - w[0]) * (z - F64(k))
  heading = (to.y - from.y).atan2(to.x - from.x)
  (-east * heading.cos() - north * heading.sin(), -up)
}

// Surveys a random route in random winds, and compares that with `plain_wind`.
fn expect_plain_survey(terrain: Terrain, edit rng: random.Rng, tolerance: F64) {
  grid = terrain.grid
  winds = random_winds(grid, edit rng)

  // No waypoint is on a face, which `plain_wind` can't read. Some are outside the grid.
  waypoints = List.filled_by(4, _ => random_point(grid, Spread { to: 1.05 }, edit rng))

  report = survey(terrain, winds.u, winds.v, winds.w, waypoints)
  expect report.flag == check_route(terrain, waypoints)

  lengths = [0, 1, 2].map(n => Leg { from: waypoints[n], to: waypoints[n + 1] }.length())
  var reached = 0.0
  for pair in report.samples.chunks(2) {
    (first, last) = (pair[0], pair[1])
    expect first.place.distance == reached and last.place.distance >= reached
    reached = last.place.distance

    leg = first.place.leg
    for part in [0.01, 0.5, 0.99] {
      distance = first.place.distance + part * (reached - first.place.distance)
      fraction = (distance - lengths[..leg].sum()) / lengths[leg]
      (headwind, downdraft) = plain_wind(grid, winds, waypoints[leg], waypoints[leg + 1], fraction)
      expect headwind.is_near(first.headwind + part * (last.headwind - first.headwind), tolerance)
      expect downdraft.is_near(
        first.downdraft + part * (last.downdraft - first.downdraft),
        tolerance,
      )
      expect report.worst_headwind is some(worst) and headwind <= worst.headwind + tolerance
      expect report.worst_downdraft is some(worst) and downdraft <= worst.downdraft + tolerance
    }
  }

  expect reached == match report.flag {
    :clear => lengths.sum()
    :enters_terrain(place) | :leaves_grid(place) => place.distance
  }
}

test "the samples cover the route with no gap, and nothing between them is worse" (seed: u32) {
  var rng = random.new(seed)
  expect_plain_survey(plateau(), edit rng, 1e-9)
}

test "on map coordinates too, the samples have the winds of the places that they name" (seed: u32) {
  var rng = random.new(seed)
  terrain = terrain_of(map_grid, (_, _) => map_grid.z.start + 60.0 * rng.float().powi(4))

  // A northing of ten million meters is only held to 2e-9 m, and the wind changes over that.
  expect_plain_survey(terrain, edit rng, 1e-8)
}

test "a wind is blended by the distance from its cell's faces, wherever the grid's corner is" {
  (x, y, z) = each((171_000.0, 9_783_000.0, 1400.0), (-5000.0, -70.0, -430.0))
  grid = Grid {
    x: Axis { start: x, step: 40.0, count: 1 },
    y: Axis { start: y, step: 80.0, count: 1 },
    z: Axis { start: z, step: 16.0, count: 1 },
  }

  route = [
    at(x + 10.0, y + 10.0, z + 4.0),
    at(x + 30.0, y + 10.0, z + 4.0),
    at(x + 30.0, y + 50.0, z + 12.0),
  ]
  report = survey(Terrain.new(grid, [z]), [-4.0, -8.0], [8.0, 0.0], [0.0, -4.0], route)
  expect report.samples.map(sample => (sample.headwind, sample.downdraft))
    == [(5.0, 1.0), (7.0, 1.0), (-7.0, 1.0), (-3.0, 3.0)]
}

test "any route ends in a survey or a refusal, with no panic" (waypoints: List<Point>) {
  report = survey_of(steady_winds(plateau().grid, 1.0, 1.0, 1.0), waypoints) catch e {
    expect e is :too_few_waypoints | :bad_waypoint(_)
    return
  }

  expect report.samples.all(
    sample => sample.headwind.abs() < 1.5 and sample.downdraft.is_near(-1.0, 1e-12)
  )
}
