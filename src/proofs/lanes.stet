// Lemmas about lanes.
part of lanes

pub proof fn touch_matches_meters(sweep: Sweep, cell: Int, fraction: F64) {
  require sweep.is_sound(), 0 <= cell < sweep.axis.count, 0.0 <= fraction <= 1.0
  require sweep.from.abs() <= route_rules.map_limit, sweep.to.abs() <= route_rules.map_limit

  spec (axis, from, to) = (sweep.axis, sweep.from, sweep.to)
  spec position = route_rules.along(from, to, fraction)

  claim if sweep.touches(cell, fraction) {
    corridor_rules.may_reach(axis, sweep.before, sweep.after, cell, position)
  }

  claim if identical(sweep.before, sweep.after)
      and corridor_rules.must_reach(axis, from, to, sweep.before, cell, position) {
    sweep.touches(cell, fraction)
  }

  (low, high) = (edge(axis, cell) - sweep.after, edge(axis, cell + 1) + sweep.before)
  grids.edges_rise(axis, cell, cell + 1)
  crossings.fractions_match_meters(from, to, low, fraction)
  crossings.fractions_match_meters(from, to, high, fraction)
  if from != to {
    crossings.crossing_keeps_to_its_side(from, to, low)
    crossings.crossing_keeps_to_its_side(from, to, high)
  }
}

pub proof fn column_matches_meters(grid: Grid, lane: Lane, i: Int, j: Int, fraction: F64) {
  require grid.is_sound(), lane.is_sound(), is_on_map(lane.leg), grid.has_column(i, j)
  require 0.0 <= fraction <= 1.0

  spec point = point_on(lane.leg, fraction)

  claim if lane.is_over(grid, i, j, fraction) {
    corridor_rules.may_touch(grid, lane.margins, i, j, point)
  }

  claim if corridor_rules.must_touch(grid, lane.leg, lane.margins, i, j, point) {
    lane.is_over(grid, i, j, fraction)
  }

  touch_matches_meters(lane.x(grid), i, fraction)
  touch_matches_meters(lane.y(grid), j, fraction)
}

proof fn open_box_is_free(terrain: Terrain, lane: Lane, end: F64, fraction: F64) {
  require lane.is_sound(), is_on_map(lane.leg), 0.0 <= fraction < end <= 1.0
  require exits.box_stays_inside(terrain.grid, lane, end), lane.stays_above(terrain, end)

  spec point = point_on(lane.leg, fraction)

  claim corridor_rules.is_box_free(terrain, lane.leg, lane.margins, point)

  exits.edges_match_meters(terrain.grid, lane, fraction)
  prove every i in 0..terrain.grid.x.count {
    every j in 0..terrain.grid.y.count {
      if corridor_rules.must_touch(terrain.grid, lane.leg, lane.margins, i, j, point) {
        point.z + route_rules.micrometer >= lane.rest(terrain, i, j)
      }
    }
  } by {
    column_matches_meters(terrain.grid, lane, i, j, fraction)
    prove lane.is_over(terrain.grid, i, j, fraction)
    prove is_at_least(lane.leg.from.z, lane.leg.to.z, lane.rest(terrain, i, j), fraction)
    crossings.fractions_match_meters(
      lane.leg.from.z,
      lane.leg.to.z,
      lane.rest(terrain, i, j),
      fraction,
    )
  }
}

pub proof fn open_lane_is_free(terrain: Terrain, lane: Lane, end: F64) {
  require lane.is_sound(), end <= 1.0
  require exits.box_stays_inside(terrain.grid, lane, end), lane.stays_above(terrain, end)
  claim corridor_rules.is_free_before(terrain, lane.leg, lane.margins, end)

  prove every fraction: F64 {
    if is_on_map(lane.leg) and 0.0 <= fraction < end {
      corridor_rules.is_box_free(terrain, lane.leg, lane.margins, point_on(lane.leg, fraction))
    }
  } by {
    open_box_is_free(terrain, lane, end, fraction)
  }
}

pub proof fn hit_has_reached_ground(terrain: Terrain, lane: Lane, fraction: F64) {
  require lane.is_sound(), lane.hits(terrain, fraction)

  spec point = point_on(lane.leg, fraction)

  claim corridor_rules.has_reached_ground(terrain, lane.leg, lane.margins, point)

  prove every i in 0..terrain.grid.x.count {
    every j in 0..terrain.grid.y.count {
      if is_on_map(lane.leg)
          and lane.is_over(terrain.grid, i, j, fraction)
          and is_at_most(lane.leg.from.z, lane.leg.to.z, lane.rest(terrain, i, j), fraction) {
        corridor_rules.may_touch(terrain.grid, lane.margins, i, j, point)
          and point.z - route_rules.micrometer <= lane.rest(terrain, i, j)
      }
    }
  } by {
    column_matches_meters(terrain.grid, lane, i, j, fraction)
    crossings.fractions_match_meters(
      lane.leg.from.z,
      lane.leg.to.z,
      lane.rest(terrain, i, j),
      fraction,
    )
  }
}
