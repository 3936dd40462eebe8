// Lemmas about lanes.
part of lanes

pub proof fn touch_matches_meters(sweep: Sweep, cell: Int, fraction: F64) {
  require sweep.is_sound(), 0 <= cell < sweep.axis.count, 0.0 <= fraction <= 1.0
  require sweep.from.abs() <= route_rules.map_limit, sweep.to.abs() <= route_rules.map_limit

  spec (axis, from, to) = (sweep.axis, sweep.from, sweep.to)
  spec position = route_rules.along(from, to, fraction)

  claim if sweep.touches(cell, fraction) {
    corridor_rules.may_reach(axis, sweep.before, sweep.after, cell, position)
  }

  claim if identical(sweep.before, sweep.after)
      and corridor_rules.must_reach(axis, from, to, sweep.before, cell, position) {
    sweep.touches(cell, fraction)
  }

  (low, high) = (edge(axis, cell) - sweep.after, edge(axis, cell + 1) + sweep.before)
  grids.edges_rise(axis, cell, cell + 1)
  crossings.fractions_match_meters(from, to, low, fraction)
  crossings.fractions_match_meters(from, to, high, fraction)
  if from != to {
    crossings.crossing_keeps_to_its_side(from, to, low)
    crossings.crossing_keeps_to_its_side(from, to, high)
  }
}

pub proof fn column_matches_meters(grid: Grid, lane: Lane, i: Int, j: Int, fraction: F64) {
  require grid.is_sound(), lane.is_sound(), is_on_map(lane.leg), grid.has_column(i, j)
  require 0.0 <= fraction <= 1.0

  spec point = point_on(lane.leg, fraction)

  claim if lane.is_over(grid, i, j, fraction) {
    corridor_rules.may_touch(grid, lane.margins, i, j, point)
  }

  claim if corridor_rules.must_touch(grid, lane.leg, lane.margins, i, j, point) {
    lane.is_over(grid, i, j, fraction)
  }

  touch_matches_meters(lane.x(grid), i, fraction)
  touch_matches_meters(lane.y(grid), j, fraction)
}
