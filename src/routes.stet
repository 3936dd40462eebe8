// Finds the first point at which a route enters terrain or leaves the grid.
part proofs/routes

import ./exits { first_exit, is_exit }
import ./legs { Leg, Point }
import ./problems { Problem }
import ./route_rules { distance_to, leg_of, point_on }
import ./skims
import ./terrains { Terrain }

// A point on a route.
pub data Place {
  // Leg n goes from waypoint n to waypoint n + 1.
  leg: Int,
  // Meters flown since the first waypoint.
  distance: F64,
  position: Point,
}

// Whether a route stays in the grid's air, and if not, the first point where it doesn't. It also
// leaves the grid where it rests on rock at the very top, with no open cell beside it.
pub type Flag = clear | enters_terrain(Place) | leaves_grid(Place)

// A leg, and where it comes in its route.
pub data Course { leg: Leg, index: Int, distance_before: F64 }

pub spec fn Course.is_leg_of(self, waypoints: [Point], n: Int) -> Bool {
  0 <= n < waypoints.size - 1
    and @index == n
    and @leg.is_finite()
    and identical(@leg, leg_of(waypoints, n))
    and identical(@distance_before, distance_to(waypoints, n))
}

pub fn Course.place_at(self, fraction: F64) -> Place {
  claim result.leg == @index and identical(result.position, point_on(@leg, fraction))
  claim identical(result.distance, @distance_before + fraction * route_rules.length_of(@leg))

  Place {
    leg: @index,
    distance: @distance_before + fraction * @leg.length(),
    position: @leg.point_at(fraction),
  }
}

pub fn courses_of(waypoints: [Point]) -> List<Course> {
  claim succeeds == route_rules.is_measurable(waypoints)
  claim if succeeds {
    result.size == waypoints.size - 1 >= 1
      and every n, course in result { course.is_leg_of(waypoints, n) }
  }

  if waypoints.size < 2 { fail Problem.too_few_waypoints }
  start = waypoints[0]
  if not (start.x.is_finite() and start.y.is_finite() and start.z.is_finite()) {
    prove not leg_of(waypoints, 0).length().is_finite()
    prove not distance_to(waypoints, 1).is_finite()
    fail Problem.bad_waypoint(0)
  }

  var courses = List<Course>(), distance = 0.0
  for index in 0..waypoints.size - 1 {
    leg = Leg { from: waypoints[index], to: waypoints[index + 1] }
    courses.push(Course { leg, index, distance_before: distance })
    distance += leg.length()
    prove identical(distance, distance_to(waypoints, index + 1))
    if not distance.is_finite() { fail Problem.bad_waypoint(index + 1) }
  }

  courses
}

// Returns the leg's flag, and the fraction of it that can be flown.
fn Course.check(self, terrain: Terrain) -> (Flag, F64) {
  proved require @leg.is_finite()
  claim @leg.is_open_until(terrain, result.1)
  claim match result.0 {
    :clear => result.1 == 1.0
    :enters_terrain(place) => identical(place, @place_at(result.1)) and @leg.hits(terrain, result.1)
    :leaves_grid(place) =>
      identical(place, @place_at(result.1)) and is_exit(terrain, @leg, result.1)
  }

  (flag, end) = @first_flag(@leg.terrain_entry(terrain), first_exit(terrain, @leg))

  // Saying these first saves a long search.
  prove 0.0 <= end <= 1.0
  prove @leg.stays_inside(terrain.grid, end)
  prove skims.has_air_until(terrain, @leg, end)
  (flag, end)
}

// Flags whichever comes first, and returns its fraction too. Terrain wins a tie.
pub fn Course.first_flag(self, terrain_entry: F64?, exit: F64?) -> (Flag, F64) {
  if terrain_entry is some(entry) {
    leaves_first = exit is some(fraction) and fraction < entry
    if not leaves_first { return (:enters_terrain(@place_at(entry)), entry) }
  }

  if exit is some(fraction) { (:leaves_grid(@place_at(fraction)), fraction) } else { (:clear, 1.0) }
}

// A route as far as its flag. Only `last_fraction` of the last course is flown.
pub data Flight { flag: Flag, courses: List<Course>, last_fraction: F64 }

// The flight follows the route from its start, and nothing stops it before its end.
pub spec fn Flight.follows(self, terrain: Terrain, waypoints: [Point]) -> Bool {
  last = @courses.size - 1
  last >= 0
    and @courses[last].leg.is_open_until(terrain, @last_fraction)
    and every n, course in @courses { course.is_leg_of(waypoints, n) }
    and every n in 0..last { @courses[n].leg.is_open_until(terrain, 1.0) }
    and match @flag {
      :clear => last == waypoints.size - 2 and @last_fraction == 1.0
      :enters_terrain(place) => place.leg == last
        and route_rules.is_place(waypoints, place, @last_fraction)
        and @courses[last].leg.hits(terrain, @last_fraction)
      :leaves_grid(place) => place.leg == last
        and route_rules.is_place(waypoints, place, @last_fraction)
        and is_exit(terrain, @courses[last].leg, @last_fraction)
    }
}

pub fn fly(terrain: Terrain, waypoints: [Point]) -> Flight {
  claim succeeds == route_rules.is_measurable(waypoints)
  claim if succeeds { is_first_find(terrain, waypoints, result.flag) }
  claim if succeeds { result.follows(terrain, waypoints) }

  courses = courses_of(waypoints)
  for n, course in courses {
    invariant every earlier in 0..n { is_clear_leg(terrain, waypoints, earlier) }

    (flag, last_fraction) = course.check(terrain)
    if flag is not :clear {
      return Flight { flag, courses: courses[..=n], last_fraction }
    }
  }

  Flight { flag: :clear, courses, last_fraction: 1.0 }
}

// Flags a route that's flown straight from each waypoint to the next. It needs no winds.
export fn check_route(terrain: Terrain, waypoints: [Point]) -> Flag fails Problem {
  claim succeeds == route_rules.is_measurable(waypoints)
  claim if succeeds { route_rules.flags_bad_waypoints(terrain, waypoints, result) }
  claim if succeeds { route_rules.flags_first_point(terrain, waypoints, result) }

  flight = fly(terrain, waypoints)
  proof flight_keeps_the_rules(terrain, waypoints, flight)
  flight.flag
}
