// Lemmas about the winds in a lane.
part of lane_winds

// The overlap is that of a box that touches its cell all through `part`.
spec fn Overlap.is_of(self, sweep: Sweep, cell: Int, part: Part) -> Bool {
  identical(@sweep, sweep) and @cell == cell and every fraction: F64 {
    if part.covers(fraction) { @holds(fraction) }
  }
}

spec fn Overlap.holds(self, fraction: F64) -> Bool {
  Sweep { axis, from, to, before, after } = @sweep
  @sweep.is_sound()
    and @faces.near.is_finite()
    and @faces.far.is_finite()
    and @sweep.touches(@cell, fraction)
    and (not sweeps.covers(@near, fraction)
      or is_at_most(from, to, edge(axis, @cell) + before, fraction))
    and (not sweeps.covers(@far, fraction)
      or is_at_least(from, to, edge(axis, @cell + 1) - after, fraction))
}

// The side is in the cell and in the box, and has the cell's wind.
spec fn Overlap.has_side(self, fraction: F64, side: Side) -> Bool {
  Sweep { axis, from, to, before, after } = @sweep
  is_component(axis, @cell, @faces.near, @faces.far, side.position, side.speed)
    and (not (from.abs() <= map_limit and to.abs() <= map_limit)
      or is_in_both(axis, @cell, along(from, to, fraction), before, after, side.position))
}

proof fn box_matches_meters(overlap: Overlap, fraction: F64) {
  spec (axis, from, to) = (overlap.sweep.axis, overlap.sweep.from, overlap.sweep.to)
  spec (before, after) = (overlap.sweep.before, overlap.sweep.after)
  spec (center, cell) = (along(from, to, fraction), overlap.cell)

  require overlap.holds(fraction)

  claim edge(axis, cell) <= edge(axis, cell + 1)
  claim edge(axis, cell).is_finite() and edge(axis, cell + 1).is_finite()
  claim if from.abs() <= map_limit and to.abs() <= map_limit {
    center.abs() <= 2.0 * map_limit
      and corridor_rules.may_reach(axis, before, after, cell, center)
      and (not sweeps.covers(overlap.near, fraction)
        or center - micrometer <= edge(axis, cell) + before)
      and (not sweeps.covers(overlap.far, fraction)
        or edge(axis, cell + 1) - after <= center + micrometer)
  }

  grids.edges_rise(axis, cell, cell + 1)
  if from.abs() <= map_limit and to.abs() <= map_limit {
    lanes.touch_matches_meters(overlap.sweep, cell, fraction)
    crossings.fractions_match_meters(from, to, edge(axis, cell) + before, fraction)
    crossings.fractions_match_meters(from, to, edge(axis, cell + 1) - after, fraction)
  }
}

// A position that's in a box stays in it when it's moved into a cell that the box touches.
proof fn clamp_stays_in_box(
  axis: Axis,
  cell: Int,
  center: F64,
  before: F64,
  after: F64,
  position: F64,
) {
  require 0 <= cell < axis.count

  spec (low, high) = (edge(axis, cell), edge(axis, cell + 1))

  require low.is_finite(),
    high.is_finite(),
    low <= high,
    before >= 0.0,
    after >= 0.0,
    center.abs() <= 2.0 * map_limit
  require corridor_rules.may_reach(axis, before, after, cell, center)
  require identical(position, center - before) or identical(position, center + after)

  claim is_in_both(axis, cell, center, before, after, position.clamp(low, high))
  claim if center - micrometer <= low + before {
    is_in_both(axis, cell, center, before, after, low)
  }

  claim if high - after <= center + micrometer {
    is_in_both(axis, cell, center, before, after, high)
  }

  claim if before == 0.0 and after == 0.0 { is_in_both(axis, cell, center, before, after, center) }

  if before <= map_limit and after <= map_limit {
    prove (center - before) - after <= center + micrometer
      and center - micrometer <= (center - before) + before
    prove (center + after) - after <= center + micrometer
      and center - micrometer <= (center + after) + before
    prove position.is_finite()
    prove if before == 0.0 and after == 0.0 { low - after == low and high + before == high }
    inside = position.clamp(low, high)
    prove low <= inside <= high
    prove position - after <= center + micrometer and center - micrometer <= position + before
    prove if position <= inside { position + before <= inside + before }
    prove if position >= inside { position - after >= inside - after }
    prove inside <= position or inside == low
    prove inside >= position or inside == high
    prove if inside == low { inside - after == low - after }
    prove if inside == high { inside + before == high + before }
    prove inside - after <= center + micrometer
    prove center - micrometer <= inside + before
    prove low <= inside + micrometer and inside - micrometer <= high
    prove inside <= inside + micrometer and inside - micrometer <= inside
    prove low <= low + micrometer and low - micrometer <= low
    prove high <= high + micrometer and high - micrometer <= high
  }
}

proof fn sides_are_in_box(overlap: Overlap, fraction: F64) {
  spec (axis, from, to) = (overlap.sweep.axis, overlap.sweep.from, overlap.sweep.to)
  spec (before, after) = (overlap.sweep.before, overlap.sweep.after)
  spec (center, cell) = (along(from, to, fraction), overlap.cell)
  spec (low, high) = (edge(axis, cell), edge(axis, cell + 1))

  require overlap.holds(fraction)

  claim low <= high
  claim if from.abs() <= map_limit and to.abs() <= map_limit {
    is_in_both(axis, cell, center, before, after, (center - before).clamp(low, high))
      and is_in_both(axis, cell, center, before, after, (center + after).clamp(low, high))
      and (not sweeps.covers(overlap.near, fraction)
        or is_in_both(axis, cell, center, before, after, low))
      and (not sweeps.covers(overlap.far, fraction)
        or is_in_both(axis, cell, center, before, after, high))
      and (before != 0.0 or after != 0.0 or is_in_both(axis, cell, center, before, after, center))
  }

  box_matches_meters(overlap, fraction)
  if from.abs() <= map_limit and to.abs() <= map_limit {
    clamp_stays_in_box(axis, cell, center, before, after, center - before)
    clamp_stays_in_box(axis, cell, center, before, after, center + after)
  }
}

// The peak is at a corner of the part of its box that's in the cell of these overlaps.
spec fn Peak.is_corner(self, kind: Kind, leg: Leg, x: Overlap, y: Overlap, z: Overlap) -> Bool {
  opaque
  any air: Air { @is_corner_with(air, kind, leg, x, y, z) }
}

spec fn Peak.is_corner_with(
  self,
  air: Air,
  kind: Kind,
  leg: Leg,
  x: Overlap,
  y: Overlap,
  z: Overlap,
) -> Bool {
  air.cell == Cell { i: x.cell, j: y.cell, k: z.cell }
    and x.has_side(@fraction, Side { position: @point.x, speed: air.east })
    and y.has_side(@fraction, Side { position: @point.y, speed: air.north })
    and z.has_side(@fraction, Side { position: @point.z, speed: air.up })
    and identical(@speed, speed_of(kind, leg, air))
}

spec fn Peaks.are_corners(self, leg: Leg, x: Overlap, y: Overlap, z: Overlap) -> Bool {
  @headwind.is_corner(:headwind, leg, x, y, z)
    and @crosswind.is_corner(:crosswind, leg, x, y, z)
    and @downdraft.is_corner(:downdraft, leg, x, y, z)
}

spec fn Peaks.are_between(self, start: F64, end: F64) -> Bool {
  start <= @headwind.fraction <= end
    and start <= @crosswind.fraction <= end
    and start <= @downdraft.fraction <= end
}

proof fn speeds_match(leg: Leg, air: Air) {
  claim identical(
    0.0 - tailwind(heading_of(leg), air.east, air.north),
    speed_of(:headwind, leg, air),
  )
  claim identical(crosswind(heading_of(leg), air.east, air.north), speed_of(:crosswind, leg, air))
}

proof fn sides_make_corners(
  leg: Leg,
  fraction: F64,
  x: Overlap,
  y: Overlap,
  z: Overlap,
  a: Side,
  b: Side,
  c: Side,
) {
  require x.has_side(fraction, a), y.has_side(fraction, b), z.has_side(fraction, c)

  spec peaks = corner(heading_of(leg), fraction, a, b, c)

  claim peaks.are_corners(leg, x, y, z)

  air = Air {
    cell: Cell { i: x.cell, j: y.cell, k: z.cell },
    east: a.speed,
    north: b.speed,
    up: c.speed,
  }

  speeds_match(leg, air)
}

spec fn Peak.is_real(self, kind: Kind, terrain: Terrain, field: Field, lane: Lane) -> Bool {
  opaque
  any air: Air {
    is_in_box(terrain, field, lane.leg, lane.margins, @fraction, @point, air)
      and identical(@speed, speed_of(kind, lane.leg, air))
  }
}

spec fn Peaks.are_real(self, terrain: Terrain, field: Field, lane: Lane) -> Bool {
  @headwind.is_real(:headwind, terrain, field, lane)
    and @crosswind.is_real(:crosswind, terrain, field, lane)
    and @downdraft.is_real(:downdraft, terrain, field, lane)
}

proof fn corner_is_real(
  terrain: Terrain,
  field: Field,
  lane: Lane,
  x: Overlap,
  y: Overlap,
  z: Overlap,
  kind: Kind,
  peak: Peak,
) {
  spec (grid, cell) = (terrain.grid, Cell { i: x.cell, j: y.cell, k: z.cell })

  require identical(field.grid, grid), is_open(terrain, cell)
  require identical(x.sweep, lane.x(grid)),
    identical(y.sweep, lane.y(grid)),
    identical(z.sweep, lane.z(grid))
  require field.has_faces(cell, x.faces, y.faces, z.faces), peak.is_corner(kind, lane.leg, x, y, z)

  claim peak.is_real(kind, terrain, field, lane)
}

spec fn is_open(terrain: Terrain, cell: Cell) -> Bool {
  terrain.grid.has_column(cell.i, cell.j)
    and 0 <= cell.k < terrain.grid.z.count
    and not adjust_rules.is_blocked(terrain, cell.i, cell.j, cell.k)
}

// The wind is a real peak of the lane, at a fraction up to `end`.
pub spec fn is_met(
  terrain: Terrain,
  field: Field,
  course: Course,
  lane: Lane,
  end: F64,
  kind: Kind,
  wind: WorstWind,
) -> Bool {
  any fraction: F64 {
    0.0 <= fraction <= end
      and identical(wind.place, course.place_at(fraction))
      and Peak { speed: wind.speed, fraction, point: wind.point }.is_real(
        kind, terrain, field, lane,
      )
  }
}

proof fn peak_is_met(
  terrain: Terrain,
  field: Field,
  course: Course,
  lane: Lane,
  end: F64,
  kind: Kind,
  peak: Peak,
) {
  require peak.is_real(kind, terrain, field, lane), 0.0 <= peak.fraction <= end
  claim is_met(terrain, field, course, lane, end, kind, peak.on(course))
}

pub proof fn met_is_real(
  terrain: Terrain,
  field: Field,
  waypoints: [Point],
  flag: Flag,
  course: Course,
  lane: Lane,
  end: F64,
  kind: Kind,
  wind: WorstWind,
) {
  require course.is_leg_of(waypoints, course.index), identical(lane.leg, course.leg), end <= 1.0
  require survey_rules.is_no_later(waypoints, course.index, end, flag)
  require is_met(terrain, field, course, lane, end, kind, wind)
  claim corridor_wind_rules.is_real(
    terrain, field, waypoints, course.index, lane.margins, flag, kind, wind,
  )
}

spec fn is_lane(lane: Lane, x: Sweep, y: Sweep, z: Sweep) -> Bool {
  grid = grids.Grid { x: x.axis, y: y.axis, z: z.axis }
  identical(x, lane.x(grid)) and identical(y, lane.y(grid)) and identical(z, lane.z(grid))
}
