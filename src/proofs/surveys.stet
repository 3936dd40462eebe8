// Lemmas about a survey's samples.
part of surveys

spec fn distance_at(waypoints: [Point], n: Int, fraction: F64) -> F64 {
  if not 0 <= n < waypoints.size - 1 { return 0.0 }
  route_rules.distance_to(waypoints, n)
    + fraction * route_rules.length_of(route_rules.leg_of(waypoints, n))
}

// Returns the length of the flight's first n courses.
spec fn flown(flight: Flight, waypoints: [Point], n: Int) -> F64 {
  if n == flight.courses.size {
    distance_at(waypoints, n - 1, flight.last_fraction)
  } else {
    route_rules.distance_to(waypoints, n)
  }
}

spec fn are_samples_to(
  terrain: Terrain,
  field: Field,
  waypoints: [Point],
  flag: Flag,
  samples: [Sample],
  distance: F64,
) -> Bool {
  are_pairs(terrain, field, waypoints, flag, samples)
    and (survey_rules.has_skim(terrain, waypoints)
      or survey_rules.is_unbroken(samples) and survey_rules.reach(samples) == distance)
}

proof fn share_of_a_length(before: F64, length: F64, a: F64, b: F64) {
  require (before + length).is_finite()
  claim before + 0.0 * length == before and before + 1.0 * length == before + length
  claim if 0.0 <= a <= 1.0 and a == b { before + a * length == before + b * length }
}

proof fn same_fraction_same_distance(waypoints: [Point], n: Int, a: F64, b: F64) {
  require route_rules.is_measurable(waypoints), 0 <= n < waypoints.size - 1
  claim if 0.0 <= a <= 1.0 and a == b {
    distance_at(waypoints, n, a) == distance_at(waypoints, n, b)
  }

  claim distance_at(waypoints, n, 0.0) == route_rules.distance_to(waypoints, n)
  claim distance_at(waypoints, n, 1.0) == route_rules.distance_to(waypoints, n + 1)

  before = route_rules.distance_to(waypoints, n)
  length = route_rules.length_of(route_rules.leg_of(waypoints, n))
  prove identical(route_rules.distance_to(waypoints, n + 1), before + length)
  share_of_a_length(before, length, a, b)
}

proof fn course_is_flown(terrain: Terrain, waypoints: [Point], flight: Flight, n: Int, end: F64) {
  require route_rules.is_measurable(waypoints),
    flight.follows(terrain, waypoints),
    0 <= n < flight.courses.size
  require identical(end, if n + 1 == flight.courses.size { flight.last_fraction } else { 1.0 })
  claim flight.courses[n].is_leg_of(waypoints, n)
    and flight.courses[n].leg.is_open_until(terrain, end)
  claim distance_at(waypoints, n, 0.0) == flown(flight, waypoints, n)
  claim distance_at(waypoints, n, end) == flown(flight, waypoints, n + 1)

  same_fraction_same_distance(waypoints, n, end, end)
}

proof fn stretch_gives_a_pair(
  terrain: Terrain,
  field: Field,
  waypoints: [Point],
  flight: Flight,
  n: Int,
  end: F64,
  stretch: Stretch,
  first: Sample,
  last: Sample,
) {
  require route_rules.is_measurable(waypoints),
    flight.follows(terrain, waypoints),
    0 <= n < flight.courses.size
  require identical(end, if n + 1 == flight.courses.size { flight.last_fraction } else { 1.0 })

  spec course = flight.courses[n]

  require stretch.is_on(terrain, course.leg, end)
  require survey_rules.has_winds(field, course.leg, stretch, first),
    survey_rules.has_winds(field, course.leg, stretch, last)
  require identical(first.place, course.place_at(stretch.enters)),
    identical(last.place, course.place_at(stretch.leaves))

  claim survey_rules.is_pair(terrain, field, waypoints, flight.flag, first, last)
  claim identical(first.place.distance, distance_at(waypoints, n, stretch.enters))
  claim last.place.distance == distance_at(waypoints, n, stretch.leaves)

  prove course.is_leg_of(waypoints, n)
  same_fraction_same_distance(waypoints, n, stretch.leaves, stretch.leaves)
  place_is_in_cell(terrain, field, waypoints, course, stretch, stretch.enters, first)
  prove survey_rules.is_no_later(waypoints, n, stretch.leaves, flight.flag)
}

proof fn place_is_in_cell(
  terrain: Terrain,
  field: Field,
  waypoints: [Point],
  course: Course,
  stretch: Stretch,
  fraction: F64,
  sample: Sample,
) {
  spec (grid, from, to) = (terrain.grid, course.leg.from, course.leg.to)

  require course.is_leg_of(waypoints, course.index),
    identical(sample.place, course.place_at(fraction))
  require course.leg.is_over(grid, stretch.i, stretch.j, fraction),
    crossings.is_in_cell(grid.z, from.z, to.z, stretch.k, fraction)
  require survey_rules.has_winds(field, course.leg, stretch, sample)
  require not rules.is_blocked(terrain, stretch.i, stretch.j, stretch.k)

  claim survey_rules.is_sample(terrain, field, waypoints, stretch, fraction, sample)

  if route_rules.is_on_map(course.leg) {
    legs.cell_matches_meters(grid.x, from.x, to.x, stretch.i, fraction)
  }
}

proof fn pair_extends(
  terrain: Terrain,
  field: Field,
  waypoints: [Point],
  flag: Flag,
  samples: [Sample],
  first: Sample,
  last: Sample,
) {
  require are_pairs(terrain, field, waypoints, flag, samples),
    survey_rules.is_pair(terrain, field, waypoints, flag, first, last)
  claim are_pairs(terrain, field, waypoints, flag, samples + [first, last])
  claim if survey_rules.is_unbroken(samples)
      and survey_rules.reach(samples) == first.place.distance {
    survey_rules.is_unbroken(samples + [first, last])
  }
}
