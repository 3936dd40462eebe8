// Finds the first point at which a route enters terrain or leaves the grid.
import ./legs { Leg, Point }
import ./problems { Problem }
import ./terrains { Terrain }

// A point on a route.
pub data Place {
  // Leg n goes from waypoint n to waypoint n + 1.
  leg: Int,
  // Meters flown since the first waypoint.
  distance: F64,
  position: Point,
}

// Whether a route stays in the grid's air, and if not, the first point where it doesn't.
pub type Flag = clear | enters_terrain(Place) | leaves_grid(Place)

// A leg, and where it comes in its route.
pub data Course { leg: Leg, index: Int, distance_before: F64 }

pub fn Course.place_at(self, fraction: F64) -> Place {
  Place {
    leg: @index,
    distance: @distance_before + fraction * @leg.length(),
    position: @leg.point_at(fraction),
  }
}

pub fn courses_of(waypoints: [Point]) -> List<Course> {
  if waypoints.size < 2 { fail Problem.too_few_waypoints }
  start = waypoints[0]
  if not (start.x.is_finite() and start.y.is_finite() and start.z.is_finite()) {
    fail Problem.bad_waypoint(0)
  }

  var courses = List<Course>(), distance = 0.0
  for index in 0..waypoints.size - 1 {
    leg = Leg { from: waypoints[index], to: waypoints[index + 1] }
    courses.push(Course { leg, index, distance_before: distance })
    distance += leg.length()
    if not distance.is_finite() { fail Problem.bad_waypoint(index + 1) }
  }

  courses
}

// Returns the leg's flag, and the fraction of it that can be flown. Terrain wins a tie.
pub fn Course.check(self, terrain: Terrain) -> (Flag, F64) {
  exit = @leg.grid_exit(terrain.grid)
  if @leg.terrain_entry(terrain) is some(entry) and entry <= (exit else entry) {
    return (:enters_terrain(@place_at(entry)), entry)
  }

  if exit is some(fraction) { (:leaves_grid(@place_at(fraction)), fraction) } else { (:clear, 1.0) }
}

// Flags a route that's flown straight from each waypoint to the next. It needs no winds.
export fn check_route(terrain: Terrain, waypoints: [Point]) -> Flag fails Problem {
  for course in courses_of(waypoints) {
    (flag, _) = course.check(terrain)
    if flag is not :clear { return flag }
  }

  :clear
}
