// Lemmas about a survey's samples.
part of surveys

spec fn distance_at(waypoints: [Point], n: Int, fraction: F64) -> F64 {
  if not 0 <= n < waypoints.size - 1 { return 0.0 }
  route_rules.distance_to(waypoints, n)
    + fraction * route_rules.length_of(route_rules.leg_of(waypoints, n))
}

// Returns the length of the flight's first n courses.
spec fn flown(flight: Flight, waypoints: [Point], n: Int) -> F64 {
  if n == flight.courses.size {
    distance_at(waypoints, n - 1, flight.last_fraction)
  } else {
    route_rules.distance_to(waypoints, n)
  }
}

spec fn are_samples_to(
  terrain: Terrain,
  field: Field,
  waypoints: [Point],
  flag: Flag,
  samples: [Sample],
  distance: F64,
) -> Bool {
  are_pairs(terrain, field, waypoints, flag, samples)
    and survey_rules.is_unbroken(samples)
    and survey_rules.reach(samples) == distance
}

// Each of the sample's winds is the worst that any of the cells has.
spec fn has_worst_of(field: Field, leg: Leg, cells: [Cell], sample: Sample) -> Bool {
  at = sample.place.position
  every cell in cells {
    not headwind_in(field, leg, cell, at) > sample.headwind
      and not downdraft_in(field, cell, at) > sample.downdraft
  }
    and any cell in cells {
      identical(sample.headwind, headwind_in(field, leg, cell, at))
    }
    and any cell in cells { identical(sample.downdraft, downdraft_in(field, cell, at)) }
}

proof fn share_of_a_length(before: F64, length: F64, a: F64, b: F64) {
  require (before + length).is_finite()
  claim before + 0.0 * length == before and before + 1.0 * length == before + length
  claim if 0.0 <= a <= 1.0 and a == b { before + a * length == before + b * length }
}

proof fn same_fraction_same_distance(waypoints: [Point], n: Int, a: F64, b: F64) {
  require route_rules.is_measurable(waypoints), 0 <= n < waypoints.size - 1
  claim if 0.0 <= a <= 1.0 and a == b {
    distance_at(waypoints, n, a) == distance_at(waypoints, n, b)
  }

  claim distance_at(waypoints, n, 0.0) == route_rules.distance_to(waypoints, n)
  claim distance_at(waypoints, n, 1.0) == route_rules.distance_to(waypoints, n + 1)

  before = route_rules.distance_to(waypoints, n)
  length = route_rules.length_of(route_rules.leg_of(waypoints, n))
  prove identical(route_rules.distance_to(waypoints, n + 1), before + length)
  share_of_a_length(before, length, a, b)
}

proof fn course_is_flown(terrain: Terrain, waypoints: [Point], flight: Flight, n: Int, end: F64) {
  require route_rules.is_measurable(waypoints),
    flight.follows(terrain, waypoints),
    0 <= n < flight.courses.size
  require identical(end, if n + 1 == flight.courses.size { flight.last_fraction } else { 1.0 })
  claim flight.courses[n].is_leg_of(waypoints, n)
    and flight.courses[n].leg.is_open_until(terrain, end)
  claim distance_at(waypoints, n, 0.0) == flown(flight, waypoints, n)
  claim distance_at(waypoints, n, end) == flown(flight, waypoints, n + 1)

  same_fraction_same_distance(waypoints, n, end, end)
}

proof fn stretch_gives_a_pair(
  terrain: Terrain,
  field: Field,
  waypoints: [Point],
  flight: Flight,
  n: Int,
  end: F64,
  stretch: Stretch,
  first: Sample,
  last: Sample,
) {
  require route_rules.is_measurable(waypoints),
    flight.follows(terrain, waypoints),
    0 <= n < flight.courses.size
  require identical(end, if n + 1 == flight.courses.size { flight.last_fraction } else { 1.0 })

  spec course = flight.courses[n]

  require stretch.is_on(terrain, course.leg, end)
  require has_worst_of(field, course.leg, stretch.cells, first),
    has_worst_of(field, course.leg, stretch.cells, last)
  require identical(first.place, course.place_at(stretch.part.enters)),
    identical(last.place, course.place_at(stretch.part.leaves))

  claim survey_rules.is_pair(terrain, field, waypoints, flight.flag, first, last)
  claim identical(first.place.distance, distance_at(waypoints, n, stretch.part.enters))
  claim last.place.distance == distance_at(waypoints, n, stretch.part.leaves)

  prove course.is_leg_of(waypoints, n)
  same_fraction_same_distance(waypoints, n, stretch.part.leaves, stretch.part.leaves)
  place_is_in_cell(terrain, field, waypoints, course, stretch.cells, stretch.part.enters, first)
  place_is_in_cell(terrain, field, waypoints, course, stretch.cells, stretch.part.leaves, last)
  prove survey_rules.is_no_later(waypoints, n, stretch.part.leaves, flight.flag)
  passage = survey_rules.Passage { cell: stretch.cells[0], part: stretch.part }
  prove survey_rules.is_pair_for(passage, terrain, field, waypoints, flight.flag, first, last)
}

proof fn place_is_in_cell(
  terrain: Terrain,
  field: Field,
  waypoints: [Point],
  course: Course,
  cells: [Cell],
  fraction: F64,
  sample: Sample,
) {
  spec (grid, from, to) = (terrain.grid, course.leg.from, course.leg.to)

  require course.is_leg_of(waypoints, course.index),
    identical(sample.place, course.place_at(fraction))
  require cells.size > 0, paths.holds(terrain, course.leg, cells[0], fraction)
  require paths.is_all_air(cells, terrain, course.leg, cells[0])
  require has_worst_of(field, course.leg, cells, sample)

  claim survey_rules.is_sample(terrain, field, waypoints, cells[0], fraction, sample)

  prove survey_rules.is_air_beside(terrain, course.leg, cells[0], cells[0])
  prove survey_rules.has_worst_winds(terrain, field, course.leg, cells[0], sample)
  if route_rules.is_on_map(course.leg) {
    legs.cell_matches_meters(grid.x, from.x, to.x, cells[0].i, fraction)
  }
}

proof fn pair_extends(
  terrain: Terrain,
  field: Field,
  waypoints: [Point],
  flag: Flag,
  samples: [Sample],
  first: Sample,
  last: Sample,
) {
  require are_pairs(terrain, field, waypoints, flag, samples),
    survey_rules.is_pair(terrain, field, waypoints, flag, first, last)
  claim are_pairs(terrain, field, waypoints, flag, samples + [first, last])
  claim if survey_rules.is_unbroken(samples)
      and survey_rules.reach(samples) == first.place.distance {
    survey_rules.is_unbroken(samples + [first, last])
  }
}
