// Lemmas about skimming rock.
part of skims

proof fn stay_goes_into(axis: grids.Axis, from: F64, to: F64, cell: Int, at: F64, later: F64) {
  require axis.is_sound(), crossings.is_finite_move(from, to), at < later
  require crossings.is_in_cell(axis, from, to, cell, at),
    crossings.is_in_cell(axis, from, to, cell, later)
  claim route_rules.goes_into(axis, from, to, cell)

  if from != to {
    crossings.crossing_keeps_to_its_side(from, to, axis.edge(cell))
    crossings.crossing_keeps_to_its_side(from, to, axis.edge(cell + 1))
  }
}

proof fn start_is_from(from: F64, to: F64, fraction: F64) {
  require crossings.is_finite_move(from, to), fraction == 0.0
  claim route_rules.along(from, to, fraction) == from
}

pub proof fn exit_has_reached_rock(terrain: Terrain, leg: Leg, fraction: F64) {
  require leg.is_finite(), runs_out_of_air(terrain, leg, fraction)

  spec point = point_on(leg, fraction)

  claim route_rules.has_reached_rock(terrain, leg, point)

  grids.Grid { x, y, .. } = terrain.grid
  if fraction == 0.0 {
    start_is_from(leg.from.x, leg.to.x, fraction)
    prove if is_airless(terrain, leg.from) { is_airless(terrain, point) }
  }

  prove every i in 0..x.count {
    every j in 0..y.count {
      every later: F64 {
        if route_rules.is_on_map(leg)
            and leg.is_over(terrain.grid, i, j, fraction)
            and fraction < later
            and leg.is_over(terrain.grid, i, j, later) {
          route_rules.is_by_column(terrain.grid, i, j, point)
            and route_rules.goes_into(x, leg.from.x, leg.to.x, i)
            and route_rules.goes_into(y, leg.from.y, leg.to.y, j)
        }
      }
    }
  } by {
    legs.cell_matches_meters(x, leg.from.x, leg.to.x, i, fraction)
    stay_goes_into(x, leg.from.x, leg.to.x, i, fraction, later)
    stay_goes_into(y, leg.from.y, leg.to.y, j, fraction, later)
  }
}

// What a hovering box overlaps, the box at either end of a leg that's there overlaps too.
proof fn hover_is_an_end(terrain: Terrain, lane: Lane, at: Point, hovered: F64, fraction: F64) {
  spec hover = Lane { ..lane, leg: Leg { from: at, to: at } }

  require lane.is_sound(), box_starts_skim(terrain, hover, hovered), at.z == top(terrain.grid)
  require fraction == 0.0 and identical(at, lane.leg.from)
    or fraction == 1.0 and identical(at, lane.leg.to)

  claim box_starts_skim(terrain, lane, fraction)

  grid = terrain.grid
  prove every i in 0..grid.x.count {
    every j in 0..grid.y.count {
      if hover.is_over(grid, i, j, hovered) { lane.is_over(grid, i, j, fraction) }
    }
  } by {
    level = lane.margins.level
    crossings.ends_are_where_they_lie(
      lane.leg.from.x,
      lane.leg.to.x,
      edge(grid.x, i) - level,
      edge(grid.x, i + 1) + level,
    )
    crossings.ends_are_where_they_lie(
      lane.leg.from.y,
      lane.leg.to.y,
      edge(grid.y, j) - level,
      edge(grid.y, j + 1) + level,
    )
  }
}

proof fn exactly_matches_meters(from: F64, to: F64, value: F64, fraction: F64) {
  require crossings.is_finite_move(from, to), 0.0 <= fraction <= 1.0
  require is_exactly(from, to, value, fraction)
  claim route_rules.along(from, to, fraction) == value
}

pub proof fn box_exit_has_reached_rock(terrain: Terrain, lane: Lane, fraction: F64) {
  require lane.is_sound(), 0.0 <= fraction <= 1.0, box_runs_out_of_air(terrain, lane, fraction)

  spec point = point_on(lane.leg, fraction)

  claim route_rules.has_reached_rock(terrain, lane.leg, point)
    or corridor_rules.has_reached_rock(terrain, lane.leg, lane.margins, point)

  if runs_out_of_air(terrain, lane.leg, fraction) {
    exit_has_reached_rock(terrain, lane.leg, fraction)
  }

  prove every i in 0..terrain.grid.x.count {
    every j in 0..terrain.grid.y.count {
      if route_rules.is_on_map(lane.leg) and lane.is_over(terrain.grid, i, j, fraction) {
        corridor_rules.may_touch(terrain.grid, lane.margins, i, j, point)
      }
    }
  } by {
    lanes.column_matches_meters(terrain.grid, lane, i, j, fraction)
  }

  if box_starts_skim(terrain, lane, fraction) {
    exactly_matches_meters(lane.leg.from.z, lane.leg.to.z, top(terrain.grid), fraction)
  }
}
