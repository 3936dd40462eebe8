import random
import ./flow { Winds }
import ./routes { check_route }
import ./samples { grid_of, random_winds, steady_winds, terrain_of }

fn at(x: F64, y: F64, z: F64) -> Point { Point { x, y, z } }

// The grid is 400 m square and 100 m tall. East of 300 m, the ground is at 50 m.
fn plateau() -> Terrain {
  terrain_of(grid_of((4, 4, 10), (100.0, 100.0, 10.0)), (i, _) => if i == 3 { 50.0 } else { 0.0 })
}

fn survey_of(winds: Winds, waypoints: [Point]) -> Survey {
  survey(plateau(), winds.u, winds.v, winds.w, waypoints)
}

test "a headwind is the level wind against the heading, and a downdraft is sinking air" {
  (to, headwind) = each(
    (at(190.0, 150.0, 75.0), -10.0),
    (at(110.0, 150.0, 71.0), 10.0),
    (at(150.0, 110.0, 75.0), 5.0),
    (at(120.0, 110.0, 79.0), 10.0),
    (at(150.0, 150.0, 79.0), 0.0),
    (at(150.0, 150.0, 75.0), 0.0),
  )

  report = survey_of(steady_winds(plateau().grid, 10.0, 5.0, -2.0), [at(150.0, 150.0, 75.0), to])
  expect report.flag == :clear and report.samples.size == 2
  for sample in report.samples {
    expect sample.headwind.is_near(headwind, 1e-12) and sample.downdraft.is_near(2.0, 1e-12)
  }
}

test "a gust on one face is found, and the samples stop at the flag" {
  grid = plateau().grid
  var winds = steady_winds(grid, 0.0, 0.0, 0.0)
  winds.u[grid.u_index(2, 1, 3)] = -12.0
  winds.w[grid.w_index(1, 1, 4)] = -4.0
  winds.w[grid.w_index(3, 1, 4)] = -99.0

  report = survey_of(winds, [at(50.0, 150.0, 35.0), at(350.0, 150.0, 35.0), at(0.0, 0.0, 90.0)])
  expect report.flag is :enters_terrain(place) and place.distance == 250.0
  expect report.samples.map(sample => (sample.place.distance, sample.headwind, sample.downdraft))
    == [
      (0.0, 0.0, 0.0),
      (50.0, 0.0, 0.0),
      (50.0, 0.0, 2.0),
      (150.0, 12.0, 2.0),
      (150.0, 12.0, 0.0),
      (250.0, 0.0, 0.0),
    ]
  expect report.worst_headwind == report.samples[3] and report.worst_downdraft == report.samples[2]
}

test "a flight along the ground gets the wind of the cell above it" {
  report = survey_of(steady_winds(plateau().grid, 0.0, 5.0, 0.0), [
    at(300.0, 400.0, 50.0),
    at(300.0, 0.0, 50.0),
  ])
  expect report.flag == :clear and report.samples.map(sample => sample.headwind) == [5.0; 8]
}

test "a route that's flagged at its start has no samples" {
  start = each(at(350.0, 50.0, 10.0), at(-1.0, 50.0, 10.0))
  report = survey_of(steady_winds(plateau().grid, 1.0, 1.0, 1.0), [start, at(50.0, 50.0, 90.0)])
  expect report.flag is not :clear and report.samples.is_empty()
  expect report.worst_headwind is none and report.worst_downdraft is none
}

test "bad winds on the route are refused" {
  var winds = steady_winds(plateau().grid, 1.0, 1.0, 1.0)
  route = [at(50.0, 50.0, 5.0), at(60.0, 50.0, 5.0)]
  expect survey_of(Winds { ..winds, w: [] }, route) fails :wrong_w_count(_)
  winds.v[40] = F64.nan()
  expect survey_of(winds, route) fails :bad_wind(Face { axis: :y, index: 40 })
}

// Returns the headwind and the downdraft at a point in the plateau's grid that isn't on a face.
fn plain_wind(winds: Winds, from: Point, to: Point, fraction: F64) -> (F64, F64) {
  x = (from.x + fraction * (to.x - from.x)) / 100.0
  y = (from.y + fraction * (to.y - from.y)) / 100.0
  z = (from.z + fraction * (to.z - from.z)) / 10.0
  (i, j, k) = (x.floor().to_int_clamped(), y.floor().to_int_clamped(), z.floor().to_int_clamped())
  (u, v, w) =
    (winds.u[50 * j + 10 * i + k..], winds.v[40 * j + 10 * i + k..], winds.w[44 * j + 11 * i + k..])
  east = u[0] + (u[10] - u[0]) * (x - F64(i))
  north = v[0] + (v[40] - v[0]) * (y - F64(j))
  up = w[0] + (w[1] - w[0]) * (z - F64(k))
  heading = (to.y - from.y).atan2(to.x - from.x)
  (-east * heading.cos() - north * heading.sin(), -up)
}

test "the samples cover the route with no gap, and nothing between them is worse" (seed: u32) {
  var rng = random.new(seed)
  winds = random_winds(plateau().grid, edit rng)
  waypoints =
    List.filled_by(4, _ => at(420.0 * rng.float(), 420.0 * rng.float(), 105.0 * rng.float()))
  report = survey_of(winds, waypoints)
  expect report.flag == check_route(plateau(), waypoints)

  lengths = [0, 1, 2].map(n => Leg { from: waypoints[n], to: waypoints[n + 1] }.length())
  var reached = 0.0
  for pair in report.samples.chunks(2) {
    (first, last) = (pair[0], pair[1])
    expect first.place.distance == reached and last.place.distance >= reached
    reached = last.place.distance

    leg = first.place.leg
    for part in [0.01, 0.5, 0.99] {
      distance = first.place.distance + part * (reached - first.place.distance)
      fraction = (distance - lengths[..leg].sum()) / lengths[leg]
      (headwind, downdraft) = plain_wind(winds, waypoints[leg], waypoints[leg + 1], fraction)
      expect headwind.is_near(first.headwind + part * (last.headwind - first.headwind), 1e-9)
      expect downdraft.is_near(first.downdraft + part * (last.downdraft - first.downdraft), 1e-9)
      expect report.worst_headwind is some(worst) and headwind <= worst.headwind + 1e-9
      expect report.worst_downdraft is some(worst) and downdraft <= worst.downdraft + 1e-9
    }
  }

  expect reached == match report.flag {
    :clear => lengths.sum()
    :enters_terrain(place) | :leaves_grid(place) => place.distance
  }
}

test "any route ends in a survey or a refusal, with no panic" (waypoints: List<Point>) {
  report = survey_of(steady_winds(plateau().grid, 1.0, 1.0, 1.0), waypoints) catch e {
    expect e is :too_few_waypoints | :bad_waypoint(_)
    return
  }

  expect report.samples.all(
    sample => sample.headwind.abs() < 1.5 and sample.downdraft.is_near(-1.0, 1e-12)
  )
}
