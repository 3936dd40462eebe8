// Finds the first point at which a route enters terrain or leaves the grid.
part proofs/routes

import ./legs { Leg, Point }
import ./problems { Problem }
import ./route_rules
import ./terrains { Terrain }

// A point on a route.
pub data Place {
  // Leg n goes from waypoint n to waypoint n + 1.
  leg: Int,
  // Meters flown since the first waypoint.
  distance: F64,
  position: Point,
}

// Whether a route stays in the grid's air, and if not, the first point where it doesn't.
pub type Flag = clear | enters_terrain(Place) | leaves_grid(Place)

// A leg, and where it comes in its route.
pub data Course { leg: Leg, index: Int, distance_before: F64 }

pub fn Course.place_at(self, fraction: F64) -> Place {
  Place {
    leg: @index,
    distance: @distance_before + fraction * @leg.length(),
    position: @leg.point_at(fraction),
  }
}

fn courses_of(waypoints: [Point]) -> List<Course> {
  claim if succeeds {
    result.size == waypoints.size - 1 >= 1 and every n, course in result {
      course.index == n
        and course.leg.is_finite()
        and identical(course.leg, Leg { from: waypoints[n], to: waypoints[n + 1] })
    }
  }

  if waypoints.size < 2 { fail Problem.too_few_waypoints }
  start = waypoints[0]
  if not (start.x.is_finite() and start.y.is_finite() and start.z.is_finite()) {
    fail Problem.bad_waypoint(0)
  }

  var courses = List<Course>(), distance = 0.0
  for index in 0..waypoints.size - 1 {
    leg = Leg { from: waypoints[index], to: waypoints[index + 1] }
    courses.push(Course { leg, index, distance_before: distance })
    distance += leg.length()
    if not distance.is_finite() { fail Problem.bad_waypoint(index + 1) }
  }

  courses
}

// Returns the leg's flag, and the fraction of it that can be flown. Terrain wins a tie.
fn Course.check(self, terrain: Terrain) -> (Flag, F64) {
  proved require @leg.is_finite()
  claim 0.0 <= result.1 <= 1.0

  exit = @leg.grid_exit(terrain.grid)
  if @leg.terrain_entry(terrain) is some(entry) {
    leaves_first = exit is some(fraction) and fraction < entry
    if not leaves_first { return (:enters_terrain(@place_at(entry)), entry) }
  }

  if exit is some(fraction) { (:leaves_grid(@place_at(fraction)), fraction) } else { (:clear, 1.0) }
}

// A route as far as its flag. Only `last_fraction` of the last course is flown.
pub data Flight { flag: Flag, courses: List<Course>, last_fraction: F64 }

pub fn fly(terrain: Terrain, waypoints: [Point]) -> Flight {
  claim if succeeds { is_right_flag(terrain, waypoints, result.flag) }
  claim if succeeds {
    route_rules.flags_bad_waypoints(terrain, waypoints, result.flag)
  }

  claim if succeeds { 0.0 <= result.last_fraction <= 1.0 }
  claim if succeeds {
    every course in result.courses { course.leg.is_finite() }
  }

  courses = courses_of(waypoints)
  for n, course in courses {
    invariant every earlier in 0..n { is_clear_leg(terrain, waypoints, earlier) }

    (flag, last_fraction) = course.check(terrain)
    if flag is not :clear {
      proof right_flag_flags_bad_waypoints(terrain, waypoints, flag)
      return Flight { flag, courses: courses[..=n], last_fraction }
    }
  }

  proof right_flag_flags_bad_waypoints(terrain, waypoints, :clear)
  Flight { flag: :clear, courses, last_fraction: 1.0 }
}

// Flags a route that's flown straight from each waypoint to the next. It needs no winds.
export fn check_route(terrain: Terrain, waypoints: [Point]) -> Flag fails Problem {
  claim if succeeds { is_right_flag(terrain, waypoints, result) }
  claim if succeeds { route_rules.flags_bad_waypoints(terrain, waypoints, result) }

  fly(terrain, waypoints).flag
}

// A flag is on the first leg that enters terrain or leaves the grid, if there is one.
pub spec fn is_right_flag(terrain: Terrain, waypoints: [Point], flag: Flag) -> Bool {
  match flag {
    :clear => every n in 0..waypoints.size - 1 { is_clear_leg(terrain, waypoints, n) }
    :enters_terrain(place) | :leaves_grid(place) => 0 <= place.leg < waypoints.size - 1
      and not is_clear_leg(terrain, waypoints, place.leg)
      and every n in 0..place.leg { is_clear_leg(terrain, waypoints, n) }
  }
}

spec fn is_clear_leg(terrain: Terrain, waypoints: [Point], n: Int) -> Bool {
  require 0 <= n < waypoints.size - 1

  leg = Leg { from: waypoints[n], to: waypoints[n + 1] }
  leg.is_finite() and leg.terrain_entry(terrain) is none and leg.grid_exit(terrain.grid) is none
}
