// Routes at the top of the grid, over rock that reaches that high.
import ./fixtures { at, grid_of, steady_winds }
import ./legs { Point }
import ./routes { Flag, Place, check_route }
import ./surveys { Survey, survey }
import ./terrains { Terrain }

// The grid has 3 by 2 columns that are 100 m square, and its top is at 200 m.
const grid = grid_of((3, 2, 4), (100.0, 100.0, 50.0))

// Column (1, 0) is solid to the top. It spans x from 100 to 200, and y from 0 to 100.
const rock = [0.0, 200.0, 0.0, 0.0, 0.0, 0.0]

const eastward = [at(50.0, 50.0, 200.0), at(250.0, 50.0, 200.0)]
const whole_way = [0.0, 50.0, 50.0, 150.0, 150.0, 200.0]

fn leaves(leg: Int, distance: F64, position: Point) -> Flag {
  :leaves_grid(Place { leg, distance, position })
}

// Expects a check and a survey to give this flag, and the samples to be at these distances.
fn expect_route(heights: [F64], route: [Point], flag: Flag, distances: [F64]) {
  report = survey_of(heights, route)
  expect check_route(Terrain.new(grid, heights), route) == flag
  expect report.flag == flag
  expect report.samples.map(sample => sample.place.distance) == distances
}

fn survey_of(heights: [F64], route: [Point]) -> Survey {
  winds = steady_winds(grid, -8.0, 0.0, -2.0)
  survey(Terrain.new(grid, heights), winds.u, winds.v, winds.w, route)
}

test "a route leaves the grid where it begins to skim rock at the top, and its samples stop" {
  expect_route(rock, eastward, leaves(0, 50.0, at(100.0, 50.0, 200.0)), [0.0, 50.0])
  expect survey_of(rock, eastward).samples.map(sample => (sample.headwind, sample.downdraft))
    == [(8.0, 2.0), (8.0, 2.0)]
  expect_route(rock, eastward.reversed(), leaves(0, 50.0, at(200.0, 50.0, 200.0)), [0.0, 50.0])
}

test "a route that begins on that rock leaves the grid there, and has no winds" {
  route = each(
    [at(120.0, 50.0, 200.0), at(180.0, 50.0, 200.0)],
    [at(150.0, 50.0, 200.0), at(150.0, 50.0, 200.0)],
  )

  expect_route(rock, route, leaves(0, 0.0, route[0]), [])
  report = survey_of(rock, route)
  expect report.worst_headwind is none and report.worst_downdraft is none
}

test "a route along the rim is clear if there's an open cell beside it" {
  expect_route(rock, [at(50.0, 100.0, 200.0), at(250.0, 100.0, 200.0)], :clear, whole_way)
}

test "a route along the rim leaves the grid if there's only rock or the grid's side beside it" {
  ridge = [0.0, 200.0, 0.0, 0.0, 200.0, 0.0]
  (heights, y) = each((ridge, 100.0), (ridge, 0.0), (rock, 0.0))
  route = [at(50.0, y, 200.0), at(250.0, y, 200.0)]
  expect_route(heights, route, leaves(0, 50.0, at(100.0, y, 200.0)), [0.0, 50.0])
}

test "reaching the rim is clear, and it's the leg that goes on from there that's flagged" {
  (start, rim) = (at(50.0, 50.0, 200.0), at(100.0, 50.0, 200.0))
  expect_route(rock, [start, rim], :clear, [0.0, 50.0])
  expect_route(rock, [start, rim, at(150.0, 50.0, 200.0)], leaves(1, 50.0, rim), [0.0, 50.0])
}

test "terrain wins a tie with that rock, but not if it comes later" {
  start = at(150.0, 50.0, 200.0)
  entry = Place { leg: 0, distance: 0.0, position: start }
  expect_route(rock, [start, at(150.0, 50.0, 100.0)], :enters_terrain(entry), [])

  walled = [0.0, 200.0, 250.0, 0.0, 0.0, 0.0]
  expect_route(walled, eastward, leaves(0, 50.0, at(100.0, 50.0, 200.0)), [0.0, 50.0])
}

test "ground just under the top has air over it, and ground just over the top is terrain" {
  expect_route([0.0, 199.0, 0.0, 0.0, 0.0, 0.0], eastward, :clear, whole_way)

  entry = Place { leg: 0, distance: 50.0, position: at(100.0, 50.0, 200.0) }
  expect_route([0.0, 201.0, 0.0, 0.0, 0.0, 0.0], eastward, :enters_terrain(entry), [0.0, 50.0])
}

test "resting on lower ground is clear" {
  route = [at(50.0, 50.0, 150.0), at(250.0, 50.0, 150.0)]
  expect_route([0.0, 150.0, 0.0, 0.0, 0.0, 0.0], route, :clear, whole_way)
}

test "a waypoint that's barely past the rim is flagged, though its leg's fractions can't tell" {
  // Column (0, 0) is solid, and the fraction at which each leg reaches it rounds to 1.
  terrain = Terrain.new(grid, [200.0, 0.0, 0.0, 0.0, 0.0, 0.0])
  goal = at(100.0.nextafter(0.0), 50.0, 200.0)
  expect check_route(terrain, [at(300.0, 50.0, 200.0), goal]) == leaves(0, 200.0, goal)

  // A climb also grazes the rock's wall, so rounding decides which kind of flag it gets.
  expect check_route(terrain, [at(300.0, 50.0, 120.0), goal]) is not :clear
}
