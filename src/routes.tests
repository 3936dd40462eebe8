import random
import ./fixtures { at, flat_but_for, grid_of, heights_of, map_grid, terrain_of }
import ./grids { Axis, Grid }

// The grid is 400 m square and 100 m tall. Its ground is at 0, apart from a butte that's 55 m tall,
// from 100 to 200 m in both x and y.
fn butte() -> Terrain {
  flat_but_for(grid_of((4, 4, 10), (100.0, 100.0, 10.0)), (1, 1), 55.0)
}

fn flag_of(waypoints: [Point]) -> Flag { check_route(butte(), waypoints) }

test "a route is flagged at the wall that it meets first, by the true height" {
  (west, east) = (at(0.0, 150.0, 54.0), at(400.0, 150.0, 54.0))
  expect flag_of([west, east])
    == :enters_terrain(Place { leg: 0, distance: 100.0, position: at(100.0, 150.0, 54.0) })
  expect flag_of([at(400.0, 0.0, 54.0), east, west, at(-9.0, 0.0, 0.0)])
    == :enters_terrain(Place { leg: 1, distance: 350.0, position: at(200.0, 150.0, 54.0) })
}

test "a descent is flagged where it meets the ground" {
  expect flag_of([at(150.0, 150.0, 95.0), at(150.0, 150.0, 15.0)])
    == :enters_terrain(Place { leg: 0, distance: 40.0, position: at(150.0, 150.0, 55.0) })
  expect flag_of([at(50.0, 50.0, 8.0), at(50.0, 50.0, -8.0)])
    == :enters_terrain(Place { leg: 0, distance: 8.0, position: at(50.0, 50.0, 0.0) })
}

test "taking off, landing and flying along the edge of the grid are clear" {
  expect flag_of([
    at(0.0, 0.0, 0.0),
    at(0.0, 0.0, 100.0),
    at(400.0, 400.0, 100.0),
    at(150.0, 150.0, 55.0),
  ]) == :clear
}

test "a waypoint that's barely underground or barely outside is flagged" {
  start = at(333.3, 377.7, 99.9)
  expect flag_of([start, at(150.0, 150.0, 55.0.nextafter(0.0))]) is :enters_terrain(_)
  expect flag_of([start, at(-1e-300, 350.0, 99.9)]) is :leaves_grid(_)
}

test "touching a wall or a corner below its top is entering terrain" {
  (from, to) = each(
    (at(0.0, 200.0, 30.0), at(200.0, 0.0, 30.0)),
    (at(100.0, 0.0, 30.0), at(100.0, 400.0, 30.0)),
    (at(0.0, 100.0, 30.0), at(400.0, 100.0, 30.0)),
  )

  expect flag_of([from, to]) is :enters_terrain(place) and place.position == at(100.0, 100.0, 30.0)
}

test "a wall is touched even across a column that rounding has left with no width" {
  // Floats are 2 m apart here, so the edges are 0, 2, 2 and 4 m from the start.
  start = F64(1 << 53)
  grid = Grid { ..butte().grid, x: Axis { start, step: 1.2, count: 3 } }
  terrain = terrain_of(grid, (i, _) => if i == 0 { 55.0 } else { 0.0 })
  by_wall = at(start + 2.0, 150.0, 30.0)
  expect check_route(terrain, [by_wall, at(start + 4.0, 150.0, 30.0)])
    == :enters_terrain(Place { leg: 0, distance: 0.0, position: by_wall })
}

test "a route is flagged where it leaves the grid, however far it goes" {
  start = at(300.0, 300.0, 50.0)
  expect flag_of([start, at(300.0, 300.0, 150.0), start])
    == :leaves_grid(Place { leg: 0, distance: 50.0, position: at(300.0, 300.0, 100.0) })
  expect flag_of([start, at(-1e300, 300.0, 50.0)]) is :leaves_grid(place)
    and place.distance.is_near(300.0, 1e-9)
}

test "a route that begins in the wrong place is flagged there" {
  goal = at(300.0, 300.0, 50.0)
  outside = at(-50.0, 150.0, 20.0)
  expect flag_of([outside, goal])
    == :leaves_grid(Place { leg: 0, distance: 0.0, position: outside })
  buried = at(150.0, 150.0, each(20.0, -500.0))
  expect flag_of([buried, each(goal, buried)])
    == :enters_terrain(Place { leg: 0, distance: 0.0, position: buried })
}

test "a route that can't be measured is refused" {
  good = at(10.0, 10.0, 10.0)
  expect flag_of([]) fails :too_few_waypoints
  expect flag_of([good]) fails :too_few_waypoints

  number = each(F64.nan(), F64.infinity())
  bad = each(at(number, 0.0, 0.0), at(0.0, number, 0.0), at(0.0, 0.0, number))
  expect flag_of([bad, good]) fails :bad_waypoint(0)
  expect flag_of([good, good, bad]) fails :bad_waypoint(2)
  expect flag_of([good, at(1e308, 0.0, 0.0), at(-1e308, 0.0, 0.0)]) fails :bad_waypoint(2)
}

test "a slope that exactly grazes the edge of a cliff is clear, up or down" {
  cliff =
    terrain_of(grid_of((11, 1, 20), (100.0, 100.0, 10.0)), (i, _) => if i < 9 { 74.0 } else { 0.0 })
  (high, low) = (at(0.0, 50.0, 200.0), at(1100.0, 50.0, 46.0))
  expect check_route(cliff, [high, low, high]) == :clear
  expect check_route(cliff, [high, Point { ..low, z: 45.999 }]) is :enters_terrain(_)
  expect check_route(cliff, [Point { ..low, z: 45.999 }, high]) is :enters_terrain(_)
}

// Returns how far past a value one coordinate of a leg is. It subtracts first, since a position on
// the map is too coarse to hold a small step.
fn past(value: F64, from: F64, to: F64, fraction: F64) -> F64 {
  (from - value) + fraction * (to - from)
}

fn cell_of(axis: Axis, from: F64, to: F64, fraction: F64) -> Int? {
  for n in 0..=axis.count {
    if past(axis.start + F64(n) * axis.step, from, to, fraction) < 0.0 {
      return if n == 0 { none } else { n - 1 }
    }
  }

  none
}

// Returns how far above the ground a point of a leg is, or none if it's outside the grid.
fn clearance(grid: Grid, heights: [F64], leg: Leg, fraction: F64) -> F64? {
  i = try cell_of(grid.x, leg.from.x, leg.to.x, fraction)
  j = try cell_of(grid.y, leg.from.y, leg.to.y, fraction)
  top = grid.z.start + F64(grid.z.count) * grid.z.step
  if past(top, leg.from.z, leg.to.z, fraction) > 0.0 { return none }
  past(heights[j * grid.x.count + i], leg.from.z, leg.to.z, fraction)
}

test "on map coordinates, the way to a flag is open air and the way past it isn't" (seed: u32) {
  expect_air_until_flags(seed)
}

test "on map coordinates, a wall that's met at a very shallow angle is flagged" {
  expect_air_until_flags(2338552286)  // One leg drifts 4 cm south in 88 m, and meets a wall.
}

fn expect_air_until_flags(seed: u32) {
  var rng = random.new(seed)
  grid = map_grid
  heights = heights_of(grid, (_, _) => 1388.8 + 130.0 * rng.float().powi(4))
  terrain = Terrain.new(grid, heights)
  for _ in 0..20 {
    ends = List.filled_by(2, _ => {
      at(
        171_220.0 + 430.0 * rng.float(),
        9_783_200.0 + 310.0 * rng.float(),
        1385.0 + 120.0 * rng.float(),
      )
    })

    leg = Leg { from: ends[0], to: ends[1] }
    flag = check_route(terrain, ends)
    var flown = 1.0
    if flag is :enters_terrain(place) | :leaves_grid(place) {
      flown = place.distance / leg.length()
      beyond = clearance(grid, heights, leg, flown + 1e-8)
      expect (beyond is some(height) and height < 0.0) == (flag is :enters_terrain(_))
        or flown == 0.0
      expect (beyond else -1.0) < 0.0
    }

    if flown == 0.0 { continue }
    for step in 0..500 {
      expect clearance(grid, heights, leg, flown * F64(step) / 500.0) is some(height)
        and height >= 0.0
    }
  }
}
