// Lemmas about leaving the grid.
part of exits

pub proof fn exit_has_reached_edge(grid: Grid, leg: Leg, fraction: F64) {
  require leaves(grid, leg, fraction), 0.0 <= fraction <= 1.0
  claim route_rules.has_reached_edge(grid, leg, point_on(leg, fraction))

  if is_on_map(leg) {
    crossings.fractions_match_meters(leg.from.x, leg.to.x, grid.x.start, fraction)
    crossings.fractions_match_meters(leg.from.x, leg.to.x, grid.x.end(), fraction)
    crossings.fractions_match_meters(leg.from.y, leg.to.y, grid.y.start, fraction)
    crossings.fractions_match_meters(leg.from.y, leg.to.y, grid.y.end(), fraction)
    crossings.fractions_match_meters(leg.from.z, leg.to.z, grid.z.end(), fraction)
  }
}

pub proof fn edges_match_meters(grid: Grid, lane: Lane, fraction: F64) {
  require grid.is_sound(), lane.is_sound(), is_on_map(lane.leg), 0.0 <= fraction <= 1.0

  spec point = point_on(lane.leg, fraction)

  claim if is_box_inside(grid, lane, fraction) {
    corridor_rules.is_box_within(grid, lane.margins, point)
  }

  claim if box_leaves(grid, lane, fraction) {
    corridor_rules.has_reached_edge(grid, lane.leg, lane.margins, point)
  }

  (from, to, level) = (lane.leg.from, lane.leg.to, lane.margins.level)
  crossings.fractions_match_meters(from.x, to.x, grid.x.start + level, fraction)
  crossings.fractions_match_meters(from.x, to.x, grid.x.end() - level, fraction)
  crossings.fractions_match_meters(from.y, to.y, grid.y.start + level, fraction)
  crossings.fractions_match_meters(from.y, to.y, grid.y.end() - level, fraction)
  crossings.fractions_match_meters(from.z, to.z, grid.z.end() - lane.margins.above, fraction)
}

pub proof fn box_exit_has_left_grid(terrain: Terrain, lane: Lane, fraction: F64) {
  require lane.is_sound(), is_box_exit(terrain, lane, fraction)

  spec point = point_on(lane.leg, fraction)

  claim corridor_rules.has_left_grid(terrain, lane.leg, lane.margins, point)

  if is_on_map(lane.leg) { edges_match_meters(terrain.grid, lane, fraction) }
  if skims.box_runs_out_of_air(terrain, lane, fraction) {
    skims.box_exit_has_reached_rock(terrain, lane, fraction)
  }
}
