// Checks and surveys the corridor around a route, which is all the air that a drone could drift
// into.
import ./clearances { Clearance, clearance_of }
import ./corridor_rules { are_clearances, flags_first_box, is_corridor }
import ./corridor_wind_rules { are_real }
import ./fields { Field }
import ./flow
import ./lane_flags { check_lane }
import ./lane_winds { LegWinds, worst_winds }
import ./lanes { Lane }
import ./legs { Point }
import ./margins { Margins }
import ./problems { Problem, WrongSize }
import ./route_rules
import ./routes { Course, Flag }
import ./survey_rules { is_no_later }
import ./terrains { Terrain }

pub data CorridorCheck {
  // The first place on the route whose box holds a point that's in terrain or outside the grid.
  flag: Flag,
  // One for each leg, covering all of it, even past the flag. It's none if the leg's boxes touch no
  // column.
  clearances: List<Clearance?>,
}

pub data CorridorSurvey {
  // These two are the same as a check's.
  flag: Flag,
  clearances: List<Clearance?>,
  // One for each leg. It's none if the leg is flagged at its start, or comes after the flag.
  winds: List<LegWinds?>,
}

// Flags the corridor around a route, and finds each leg's clearance. It needs no winds. margins[n]
// is for the leg from waypoint n to waypoint n + 1.
export fn check_corridor(terrain: Terrain, waypoints: [Point], margins: [Margins]) -> CorridorCheck
    fails Problem {
  claim succeeds == is_corridor(waypoints, margins)
  claim if succeeds { flags_first_box(terrain, waypoints, margins, result.flag) }
  claim if succeeds {
    are_clearances(terrain, waypoints, margins, result.clearances)
  }

  checked = check_legs(terrain, waypoints, margins)
  CorridorCheck { flag: checked.flag, clearances: checked.clearances }
}

// Checks a corridor, and finds each leg's worst winds as far as the flag. u, v and w are laid out
// as they are for `adjust`.
export fn survey_corridor(
  terrain: Terrain,
  u: [F64],
  v: [F64],
  w: [F64],
  waypoints: [Point],
  margins: [Margins],
) -> CorridorSurvey fails Problem {
  // Nothing is refused but what a check refuses, or winds that don't fit or aren't finite.
  claim if is_corridor(waypoints, margins) and survey_rules.are_usable(terrain.grid, u, v, w) {
    succeeds
  }

  // A check succeeds too, so all that it promises of its flag and its clearances holds of these.
  claim if succeeds {
    check = check_corridor(terrain, waypoints, margins)
    identical(result.flag, check.flag) and identical(result.clearances, check.clearances)
  }

  claim if succeeds {
    field = Field { grid: terrain.grid, u, v, w }
    result.winds.size == margins.size and every n, found in result.winds {
      are_real(terrain, field, waypoints, n, margins[n], result.flag, found)
    }
  }

  flow.validate_sizes(terrain.grid, u, v, w)
  field = Field { grid: terrain.grid, u, v, w }
  checked = check_legs(terrain, waypoints, margins)

  var winds = List<LegWinds?>()
  for n, course in checked.courses {
    (lane, end) = (Lane { leg: course.leg, margins: margins[n] }, checked.flown[n])
    worst = if end > 0.0 { worst_winds(terrain, field, course, lane, end) } else { none }
    proof if worst is some(met) {
      lane_winds.met_is_real(
        terrain, field, waypoints, checked.flag, course, lane, end, :headwind, met.headwind,
      )
      lane_winds.met_is_real(
        terrain, field, waypoints, checked.flag, course, lane, end, :crosswind, met.crosswind,
      )
      lane_winds.met_is_real(
        terrain, field, waypoints, checked.flag, course, lane, end, :downdraft, met.downdraft,
      )
    }

    winds.push(worst)
  }

  CorridorSurvey { flag: checked.flag, clearances: checked.clearances, winds }
}

// `flown` has the fraction of each leg that's before the flag.
data CheckedCorridor {
  courses: List<Course>,
  flag: Flag,
  flown: List<F64>,
  clearances: List<Clearance?>,
}

spec fn are_flown(waypoints: [Point], flag: Flag, flown: [F64]) -> Bool {
  every n, end in flown {
    end == 0.0 or 0.0 < end <= 1.0 and is_no_later(waypoints, n, end, flag)
  }
}

fn check_legs(terrain: Terrain, waypoints: [Point], margins: [Margins]) -> CheckedCorridor {
  claim succeeds == is_corridor(waypoints, margins)
  claim if succeeds { flags_first_box(terrain, waypoints, margins, result.flag) }
  claim if succeeds {
    are_clearances(terrain, waypoints, margins, result.clearances)
  }

  claim if succeeds {
    result.courses.size == result.flown.size == margins.size
      and every n, course in result.courses { course.is_leg_of(waypoints, n) }
      and are_flown(waypoints, result.flag, result.flown)
  }

  courses = routes.courses_of(waypoints)
  validate(margins, courses.size)

  var flag = Flag.clear, flown = List<F64>(), clearances = List<Clearance?>()
  for n, course in courses {
    invariant flown.size == n and are_flown(waypoints, flag, flown)

    invariant if flag is :clear {
      corridor_rules.are_free(terrain, waypoints, margins, n)
    } else {
      flags_first_box(terrain, waypoints, margins, flag)
    }

    prove course.is_leg_of(waypoints, n)
    lane = Lane { leg: course.leg, margins: margins[n] }
    contacts = lane.contacts(terrain.grid, 1.0)
    clearances.push(clearance_of(terrain, course, lane, contacts))

    var end = 0.0
    if flag is :clear { (flag, end) = check_lane(terrain, course, lane, contacts) }
    prove if flag is :enters_terrain(place) | :leaves_grid(place) and end > 0.0 {
      route_rules.is_place(waypoints, place, end)
    }

    flown.push(end)
  }

  CheckedCorridor { courses, flag, flown, clearances }
}

fn validate(margins: [Margins], leg_count: Int) {
  claim succeeds
    == (margins.size == leg_count and every room in margins { corridor_rules.are_sound(room) })

  if margins.size != leg_count {
    fail Problem.wrong_margin_count(WrongSize { expected: leg_count, given: margins.size })
  }

  if margins.find_where(each => not each.are_valid()) is some(leg) { fail Problem.bad_margin(leg) }
}
