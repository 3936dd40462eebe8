import ./corridor_fixtures { eastward, overshoot, room, small_grid, take_off, tower }
import ./fixtures { at, is_at, steady_winds, terrain_of }

fn flag_of(route: [Point], margins: [Margins]) -> Flag {
  check_corridor(tower(120.0), route, margins).flag
}

test "a corridor that stays in open air is clear" {
  margins = each(room(0.0, 0.0, 0.0), room(-0.0, -0.0, -0.0), room(49.0, 20.0, 20.0))
  expect flag_of(eastward(100.0), [margins]) == :clear
  expect flag_of([at(30.0, 30.0, 60.0), at(150.0, 120.0, 60.0)], [room(20.0, 10.0, 10.0)]) == :clear
}

test "a box that brushes a wall enters terrain, and the flag is on the route's own line" {
  expect flag_of(eastward(100.0), [room(50.0, 20.0, 20.0)]) is :enters_terrain(place)
    and is_at(place, 0, 100.0, at(150.0, 150.0, 100.0))
}

// It passes 14.1 m from the tower's southwest corner.
const diagonal = [at(120.0, 260.0, 100.0), at(260.0, 120.0, 100.0)]

test "a box doesn't turn with the heading, so on a diagonal it reaches past its level margin" {
  narrow = check_corridor(tower(120.0), diagonal, [room(9.0, 0.0, 0.0)])
  expect narrow.flag == :clear
  expect narrow.clearances is [some(open)] and open.height == 100.0 and open.place.distance == 0.0

  wide = check_corridor(tower(120.0), diagonal, [room(10.0, 0.0, 0.0)])
  expect wide.flag is :enters_terrain(place)
    and is_at(place, 0, 70.0 * 2.0.sqrt(), at(190.0, 190.0, 100.0))
    and wide.clearances == [Clearance { height: -20.0, place }]
}

test "a box may rest on the ground, and touch the sides and the top of the grid" {
  expect flag_of(eastward(140.0), [room(50.0, 20.0, each(20.0, 60.0))]) == :clear
}

test "a box leaves the grid where it first goes beyond a side or the top" {
  expect flag_of(eastward(140.0), [room(50.0, 20.0, 61.0)]) is :leaves_grid(start)
    and is_at(start, 0, 0.0, at(50.0, 150.0, 140.0))
  expect flag_of(overshoot, [room(20.0, 0.0, 0.0); 2]) is :leaves_grid(place)
    and is_at(place, 0, 330.0, at(380.0, 50.0, 100.0))
}

test "terrain wins a tie, however large the margins are" {
  margins = each(room(150.0, 21.0, 61.0), room(F64.max_value(), F64.max_value(), F64.max_value()))
  expect flag_of(eastward(140.0), [margins]) is :enters_terrain(place)
    and is_at(place, 0, 0.0, at(50.0, 150.0, 140.0))
}

test "each leg has its own margins, so a take-off can have none below" {
  (climb, cruise) = (room(10.0, 0.0, 0.0), room(10.0, 30.0, 10.0))
  expect flag_of(take_off, [climb, cruise]) == :clear
  expect flag_of(take_off, [room(10.0, 30.0, 0.0), cruise]) is :enters_terrain(start)
    and is_at(start, 0, 0.0, take_off[0])
  expect flag_of(take_off, [climb, room(10.0, 101.0, 10.0)]) is :enters_terrain(turn)
    and is_at(turn, 1, 100.0, take_off[1])
}

test "a waypoint has both of its legs' boxes, and the earlier leg's comes first" {
  route = [at(50.0, 150.0, 100.0), at(150.0, 150.0, 100.0), at(150.0, 50.0, 100.0)]
  expect flag_of(route, [room(50.0, 0.0, 0.0), room(0.0, 0.0, 101.0)]) is :enters_terrain(place)
    and is_at(place, 0, 100.0, route[1])
}

test "along the top of the grid, a box may reach the rim of rock that's as high, but not pass it" {
  route = [at(50.0, 180.0, 200.0), at(350.0, 180.0, 200.0)]
  expect check_corridor(tower(200.0), route, [room(20.0, 0.0, 0.0)]).flag == :clear
  expect check_corridor(tower(200.0), route, [room(21.0, 0.0, 0.0)]).flag is :leaves_grid(rim)
    and is_at(rim, 0, 129.0, at(179.0, 180.0, 200.0))
  expect check_corridor(tower(200.0), route, [room(20.0, 1.0, 0.0)]).flag is :enters_terrain(wall)
    and is_at(wall, 0, 130.0, at(180.0, 180.0, 200.0))
}

test "a box that ends barely past that rim is flagged, though its leg's fractions can't tell" {
  terrain = terrain_of(small_grid, (i, _) => if i == 0 { 200.0 } else { 0.0 })
  route = [at(350.0, 150.0, each(200.0, 120.0)), at(110.0.nextafter(0.0), 150.0, 200.0)]
  expect check_corridor(terrain, route, [room(10.0, 0.0, 0.0)]).flag is not :clear
}

test "a margin that's lost in rounding doesn't hide the rock on both sides of a line" {
  terrain = terrain_of(small_grid, (i, _) => if i == 2 { 200.0 } else { 0.0 })
  route = [at(50.0, 100.0, 200.0), at(350.0, 100.0, 200.0)]
  expect check_corridor(terrain, route, [room(1e-300, 0.0, 0.0)]).flag is :leaves_grid(place)
    and is_at(place, 0, 150.0, at(200.0, 100.0, 200.0))
}

test "the wrong number of margins is refused, with both counts" {
  given = each(0, 1, 3)
  expect flag_of(overshoot, List.filled(given, room(20.0, 0.0, 0.0))) fails :wrong_margin_count(
    WrongSize { expected: 2, given }
  )
}

test "a bad margin is refused by its leg, even past the flag" {
  number = each(-1.0, -5e-324, F64.infinity(), F64.nan())
  bad = each(room(number, 0.0, 0.0), room(0.0, number, 0.0), room(0.0, 0.0, number))
  expect flag_of(overshoot, [room(20.0, 0.0, 0.0), bad]) fails :bad_margin(1)
}

test "a bad route is refused as it is without margins" {
  expect flag_of([take_off[0]], []) fails :too_few_waypoints
  expect flag_of([take_off[0], at(0.0, F64.nan(), 0.0)], []) fails :bad_waypoint(1)
}

test "a survey refuses winds that don't fit before it looks at the route" {
  winds = steady_winds(small_grid, 0.0, 0.0, 0.0)
  (w, message) = each(
    (winds.w[..1], "w needs 60 winds, but has 1"),
    (winds.w[..], "a route needs at least two waypoints"),
  )

  expect survey_corridor(tower(120.0), winds.u, winds.v, w, diagonal[..1], []) fails problem
    and problem.message() == message
}
