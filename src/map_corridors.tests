// Corridors on map coordinates, where nothing is a round number, and on absurd input.
import random
import ./corridor_fixtures { gusty_winds, room, tower }
import ./corridors { check_corridor, survey_corridor }
import ./fixtures { Spread, at, map_grid, random_point, random_winds, steady_winds, terrain_of }
import ./grids { Axis }
import ./legs { Point }
import ./margins { Margins }
import ./routes { Flag, check_route }
import ./surveys { survey }
import ./terrains { Terrain }

// A few columns are cut off exactly at the top of the grid.
fn random_hills(edit rng: random.Rng) -> Terrain {
  z = map_grid.z
  terrain_of(map_grid, (_, _) => min(z.start + 130.0 * rng.float().powi(20), z.end()))
}

// A coordinate is sometimes on an edge, or as it was at the last waypoint, and sometimes outside
// the grid.
fn random_route(edit rng: random.Rng) -> List<Point> {
  spread = Spread { from: 0.1, to: 1.02, on_edges: 0.25, first_edge: 1 }
  var last = at(map_grid.x.edge(5), map_grid.y.edge(3), map_grid.z.end())
  List.filled_by(2 + rng.below(3), _ => {
    next = random_point(map_grid, spread, edit rng)
    if rng.below(5) > 0 { last.x = next.x }
    if rng.below(5) > 0 { last.y = next.y }
    if rng.below(5) > 0 { last.z = next.z }
    last
  })
}

fn random_margins(route: [Point], edit rng: random.Rng) -> List<Margins> {
  List.filled_by(
    route.size - 1,
    _ => room(45.0 * rng.float(), 15.0 * rng.float(), 15.0 * rng.float()),
  )
}

fn distance_of(flag: Flag) -> F64 {
  match flag {
    :clear => F64.infinity()
    :enters_terrain(place) | :leaves_grid(place) => place.distance
  }
}

test "with no margins, the flag and the worst winds are exactly a survey's" (seed: u32) {
  var rng = random.new(seed)
  terrain = random_hills(edit rng)
  winds = if rng.below(4) == 0 {
    steady_winds(map_grid, 8.1, -2.7, -0.3)
  } else {
    random_winds(map_grid, edit rng)
  }

  for _ in 0..20 {
    route = random_route(edit rng)
    none_at_all = List.filled(route.size - 1, room(0.0, 0.0, 0.0))
    line = survey(terrain, winds.u, winds.v, winds.w, route)
    report = survey_corridor(terrain, winds.u, winds.v, winds.w, route, none_at_all)
    expect report.flag == line.flag

    legs = report.winds.filter_map(leg => leg)
    headwind = legs.map(leg => leg.headwind).max_by(wind => wind.speed)
    downdraft = legs.map(leg => leg.downdraft).max_by(wind => wind.speed)
    expect headwind?.speed == line.worst_headwind?.headwind
    expect headwind?.place == line.worst_headwind?.place
    expect downdraft?.speed == line.worst_downdraft?.downdraft
    expect downdraft?.place == line.worst_downdraft?.place
  }
}

test "a route that drifts within the margins meets nothing sooner or worse" (seed: u32) {
  var rng = random.new(seed)
  (terrain, winds) = (random_hills(edit rng), random_winds(map_grid, edit rng))
  for _ in 0..10 {
    route = random_route(edit rng)[..2].map(point => point)
    margins = random_margins(route, edit rng)
    report = survey_corridor(terrain, winds.u, winds.v, winds.w, route, margins)

    for _ in 0..10 {
      Margins { level, below, above } = margins[0]
      (east, north) = (level * (2.0 * rng.float() - 1.0), level * (2.0 * rng.float() - 1.0))
      up = (below + above) * rng.float() - below
      drifted = route.map(point => at(point.x + east, point.y + north, point.z + up))
      line = survey(terrain, winds.u, winds.v, winds.w, drifted)
      expect distance_of(line.flag) >= distance_of(report.flag) - 1e-6

      // A northing is only held to 2e-9 m, which turns a short leg's heading a little.
      worst = report.winds[0] else continue
      for sample in line.samples {
        if sample.place.distance >= distance_of(report.flag) - 1e-6 { break }
        expect sample.headwind <= worst.headwind.speed + 1e-4
        expect sample.downdraft <= worst.downdraft.speed + 1e-8
      }
    }
  }
}

test "raising a leg by its clearance takes it just out of the ground" (seed: u32) {
  var rng = random.new(seed)

  // The grid is so tall that no leg is raised out of it.
  hills = random_hills(edit rng)
  terrain =
    Terrain.new(grids.Grid { ..map_grid, z: Axis { ..map_grid.z, count: 99 } }, hills.heights)
  for _ in 0..20 {
    route = random_route(edit rng)[..2].map(point => point)
    margins = random_margins(route, edit rng)
    clearance = check_corridor(terrain, route, margins).clearances[0] else continue

    raised = route.map(point => Point { ..point, z: point.z - clearance.height + 1e-9 })
    expect check_corridor(terrain, raised, margins).flag is not :enters_terrain(_)
    sunk = route.map(point => Point { ..point, z: point.z - clearance.height - 1e-9 })
    expect check_corridor(terrain, sunk, margins).flag is not :clear
  }
}

test "in even air, every wind is first met at the start of its leg" (seed: u32) {
  var rng = random.new(seed)
  winds = steady_winds(map_grid, 8.1, -2.7, -0.3)
  route = random_route(edit rng)
  report = survey_corridor(
    random_hills(edit rng),
    winds.u,
    winds.v,
    winds.w,
    route,
    random_margins(route, edit rng),
  )
  for n, leg in report.winds {
    worst = leg else continue
    expect worst.downdraft.speed == 0.3
    expect [worst.headwind, worst.crosswind, worst.downdraft].all(
      wind => wind.place.position == route[n]
    )
  }
}

test "any corridor ends in a survey or a refusal, with no panic" (
  start: Point,
  legs: List<(Point, Margins)>,
) {
  route = [start] + legs.map(leg => leg.0)
  winds = gusty_winds()
  report = survey_corridor(
    tower(200.0),
    winds.u,
    winds.v,
    winds.w,
    route,
    legs.map(leg => leg.1),
  ) catch e {
    expect e is :too_few_waypoints | :bad_waypoint(_) | :bad_margin(_)
    return
  }

  expect distance_of(report.flag) <= distance_of(check_route(tower(200.0), route))
  expect report.clearances.all(found => not (found?.height else 0.0).is_nan())
}

test "so does one whose numbers are as large or as small as floats allow" {
  sizes = [0.0, 5e-324, 1e-300, 50.0, 1e300, F64.max_value()]
  margins = [room(each(sizes), each(sizes), each(0.0, 1e300))]
  route = [
    at(50.0, 150.0, 100.0),
    at(each(-1e300, 50.0), each(1e-300, 1e300), each(-1e308, 100.0, 1e308)),
  ]
  winds = gusty_winds()
  report = survey_corridor(tower(120.0), winds.u, winds.v, winds.w, route, margins)
  expect distance_of(report.flag) <= distance_of(check_route(tower(120.0), route))
  expect report.clearances is [some(clearance)] and clearance.height <= 100.0
  expect (report.winds[0] is none) == (distance_of(report.flag) == 0.0)
}
