// Checks the corridor around a route, which is all the air that a drone could drift into.
import ./clearances { Clearance, clearance_of }
import ./lanes { Contact, Lane, Margins }
import ./legs { Point }
import ./problems { Problem, WrongSize }
import ./routes { Course, Flag }
import ./terrains { Terrain }

pub data CorridorCheck {
  // The first place on the route whose box holds a point that's in terrain or outside the grid.
  flag: Flag,
  // One for each leg, covering all of it, even past the flag. It's none if the leg's boxes touch no
  // column.
  clearances: List<Clearance?>,
}

// Flags the corridor around a route, and finds each leg's clearance. It needs no winds. margins[n]
// is for the leg from waypoint n to waypoint n + 1.
export fn check_corridor(terrain: Terrain, waypoints: [Point], margins: [Margins]) -> CorridorCheck
    fails Problem {
  courses = routes.courses_of(waypoints)
  validate(margins, courses.size)

  var flag = Flag.clear, clearances = List<Clearance?>()
  for n, course in courses {
    lane = Lane { leg: course.leg, margins: margins[n] }
    contacts = lane.contacts(terrain.grid, 1.0)
    clearances.push(clearance_of(terrain, course, lane, contacts))
    if flag is :clear { flag = check_lane(terrain, course, lane, contacts).0 }
  }

  CorridorCheck { flag, clearances }
}

fn validate(margins: [Margins], leg_count: Int) {
  if margins.size != leg_count {
    fail Problem.wrong_margin_count(WrongSize { expected: leg_count, given: margins.size })
  }

  if margins.find_where(each => not each.are_valid()) is some(leg) { fail Problem.bad_margin(leg) }
}

// Returns a lane's flag, and the fraction of it that can be flown.
fn check_lane(terrain: Terrain, course: Course, lane: Lane, contacts: [Contact]) -> (Flag, F64) {
  course.first_flag(lane.terrain_entry(terrain, contacts), lane.first_exit(terrain, contacts))
}
