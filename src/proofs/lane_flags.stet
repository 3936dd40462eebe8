// Lemmas about a lane's flag.
part of lane_flags

proof fn open_box_is_free(terrain: Terrain, lane: Lane, end: F64, fraction: F64) {
  require lane.is_sound(), is_on_map(lane.leg), 0.0 <= fraction < end <= 1.0
  require exits.box_stays_inside(terrain.grid, lane, end), stays_above(terrain, lane, end)

  spec point = point_on(lane.leg, fraction)

  claim corridor_rules.is_box_free(terrain, lane.leg, lane.margins, point)

  exits.edges_match_meters(terrain.grid, lane, fraction)
  prove every i in 0..terrain.grid.x.count {
    every j in 0..terrain.grid.y.count {
      if corridor_rules.must_touch(terrain.grid, lane.leg, lane.margins, i, j, point) {
        point.z + route_rules.micrometer >= lane.rest(terrain, i, j)
      }
    }
  } by {
    lanes.column_matches_meters(terrain.grid, lane, i, j, fraction)
    prove lane.is_over(terrain.grid, i, j, fraction)
    prove is_at_least(lane.leg.from.z, lane.leg.to.z, lane.rest(terrain, i, j), fraction)
    crossings.fractions_match_meters(
      lane.leg.from.z,
      lane.leg.to.z,
      lane.rest(terrain, i, j),
      fraction,
    )
  }
}

proof fn open_lane_is_free(terrain: Terrain, lane: Lane, end: F64) {
  require lane.is_sound(), end <= 1.0
  require exits.box_stays_inside(terrain.grid, lane, end), stays_above(terrain, lane, end)
  claim corridor_rules.is_free_before(terrain, lane.leg, lane.margins, end)

  prove every fraction: F64 {
    if is_on_map(lane.leg) and 0.0 <= fraction < end {
      corridor_rules.is_box_free(terrain, lane.leg, lane.margins, point_on(lane.leg, fraction))
    }
  } by {
    open_box_is_free(terrain, lane, end, fraction)
  }
}

proof fn hit_has_reached_ground(terrain: Terrain, lane: Lane, fraction: F64) {
  require lane.is_sound(), hits(terrain, lane, fraction)

  spec point = point_on(lane.leg, fraction)

  claim corridor_rules.has_reached_ground(terrain, lane.leg, lane.margins, point)

  prove every i in 0..terrain.grid.x.count {
    every j in 0..terrain.grid.y.count {
      if is_on_map(lane.leg)
          and lane.is_over(terrain.grid, i, j, fraction)
          and is_at_most(lane.leg.from.z, lane.leg.to.z, lane.rest(terrain, i, j), fraction) {
        corridor_rules.may_touch(terrain.grid, lane.margins, i, j, point)
          and point.z - route_rules.micrometer <= lane.rest(terrain, i, j)
      }
    }
  } by {
    lanes.column_matches_meters(terrain.grid, lane, i, j, fraction)
    crossings.fractions_match_meters(
      lane.leg.from.z,
      lane.leg.to.z,
      lane.rest(terrain, i, j),
      fraction,
    )
  }
}
