// Samples the wind along a route.
//
// The wind is linear along a straight flight through a cell, so its extremes are where the flight
// enters and leaves each cell. Those are the points that are sampled. The wind along a face can
// differ from one side of it to the other, so a flight along a face gets the worse of the two.
part proofs/surveys

import ./fields { Field, heading_of, share, tailwind }
import ./flow
import ./grids { Cell }
import ./legs { Leg, Point }
import ./paths { Stretch, stretches }
import ./problems { Problem }
import ./route_rules
import ./routes { Course, Flag, Flight, Place }
import ./survey_rules { are_pairs, downdraft_in, headwind_in }
import ./terrains { Terrain }

// The wind at one place, in meters a second.
pub data Sample {
  place: Place,
  // The level wind against the leg's heading. A tailwind is negative. A leg that goes straight up
  // or down has no heading, and gets 0.
  headwind: F64,
  // An updraft is negative.
  downdraft: F64,
}

pub data Survey {
  flag: Flag,
  // Two for each cell that's crossed before the flag, in order: one on entering, one on leaving.
  // Along a face, one pair has the worst winds of the open cells on both sides.
  // In a survey with a spacing, one pair may cover several cells of a leg.
  samples: List<Sample>,
  // The first samples that have the largest of each. They're none if there are no samples.
  worst_headwind: Sample?,
  worst_downdraft: Sample?,
}

// Reports the winds along a route that's flown straight from each waypoint to the next, as far as
// its flag. u, v and w are laid out as they are for `adjust`.
export fn survey(terrain: Terrain, u: [F64], v: [F64], w: [F64], waypoints: [Point]) -> Survey
    fails Problem {
  // Nothing is refused but a route that can't be measured, or winds that don't fit or aren't
  // finite.
  claim if route_rules.is_measurable(waypoints) and survey_rules.are_usable(terrain.grid, u, v, w) {
    succeeds
  }

  // So all that `check_route` promises of its flag holds of this one.
  claim if succeeds {
    identical(result.flag, routes.check_route(terrain, waypoints))
  }

  claim if succeeds {
    are_pairs(
      terrain,
      Field { grid: terrain.grid, u, v, w },
      waypoints,
      result.flag,
      result.samples,
    )
  }

  claim if succeeds {
    survey_rules.reaches_flag(waypoints, result.flag, result.samples)
  }

  claim if succeeds {
    survey_rules.is_worst(result.samples, result.worst_headwind, sample => sample.headwind)
      and survey_rules.is_worst(result.samples, result.worst_downdraft, sample => sample.downdraft)
  }

  flow.validate_sizes(terrain.grid, u, v, w)
  field = Field { grid: terrain.grid, u, v, w }
  flight = routes.fly(terrain, waypoints)

  var samples = List<Sample>()
  for n, course in flight.courses {
    invariant are_samples_to(
      terrain,
      field,
      waypoints,
      flight.flag,
      samples,
      flown(flight, waypoints, n),
    )

    end = if n + 1 == flight.courses.size { flight.last_fraction } else { 1.0 }
    proof course_is_flown(terrain, waypoints, flight, n, end)
    path = stretches(terrain, course.leg, end)
    for m, stretch in path {
      invariant are_samples_to(
        terrain,
        field,
        waypoints,
        flight.flag,
        samples,
        distance_at(waypoints, n, paths.reach(path, m)),
      )

      first = sample_at(field, course, stretch.cells, stretch.part.enters)
      last = sample_at(field, course, stretch.cells, stretch.part.leaves)
      proof stretch_gives_a_pair(terrain, field, waypoints, flight, n, end, stretch, first, last)
      proof same_fraction_same_distance(waypoints, n, stretch.part.enters, paths.reach(path, m))

      // The new pair begins where the last one ended, so the samples still have no gap.
      proof pair_extends(terrain, field, waypoints, flight.flag, samples, first, last)
      samples.extend([first, last])
    }

    proof same_fraction_same_distance(waypoints, n, end, paths.reach(path, path.size))
  }

  Survey.of(flight.flag, samples)
}

// Picks the worst winds from the samples.
pub fn Survey.of(flag: Flag, take samples: List<Sample>) -> Survey {
  worst_headwind = worst_of(samples, sample => sample.headwind)
  worst_downdraft = worst_of(samples, sample => sample.downdraft)
  Survey { flag, worst_headwind, worst_downdraft, samples }
}

fn worst_of(samples: [Sample], speed: pure fn(Sample) -> F64) -> Sample? {
  claim survey_rules.is_worst(samples, result, speed)

  samples.max_by(speed)
}

// Returns the worst headwind and the worst downdraft that any of a stretch's cells has at a point.
fn sample_at(field: Field, course: Course, cells: [Cell], fraction: F64) -> Sample {
  require cells.size > 0
  claim if survey_rules.are_usable(field.grid, field.u, field.v, field.w) { succeeds }
  claim if succeeds { identical(result.place, course.place_at(fraction)) }
  claim if succeeds { has_worst_of(field, course.leg, cells, result) }

  var worst = sample_in(field, course, cells[0], fraction)
  for n in 1..cells.size {
    other = sample_in(field, course, cells[n], fraction)
    if other.headwind > worst.headwind { worst.headwind = other.headwind }
    if other.downdraft > worst.downdraft { worst.downdraft = other.downdraft }
  }

  worst
}

fn sample_in(field: Field, course: Course, cell: Cell, fraction: F64) -> Sample {
  claim if survey_rules.are_usable(field.grid, field.u, field.v, field.w) { succeeds }
  claim if succeeds { identical(result.place, course.place_at(fraction)) }
  claim if succeeds {
    identical(result.headwind, headwind_in(field, course.leg, cell, result.place.position))
      and identical(result.downdraft, downdraft_in(field, cell, result.place.position))
  }

  place = course.place_at(fraction)
  at = place.position
  (u, v, w) = field.faces(cell)
  east = u.blend(share(field.grid.x, cell.i, at.x))
  north = v.blend(share(field.grid.y, cell.j, at.y))
  up = w.blend(share(field.grid.z, cell.k, at.z))

  // Subtracting from zero keeps calm air from being reported as -0.
  headwind = 0.0 - tailwind(heading_of(course.leg), east, north)
  Sample { place, headwind, downdraft: 0.0 - up }
}
