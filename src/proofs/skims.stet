// Lemmas about skimming rock.
part of skims

proof fn stay_goes_into(axis: grids.Axis, from: F64, to: F64, cell: Int, at: F64, later: F64) {
  require axis.is_sound(), crossings.is_finite_move(from, to), at < later
  require crossings.is_in_cell(axis, from, to, cell, at),
    crossings.is_in_cell(axis, from, to, cell, later)
  claim route_rules.goes_into(axis, from, to, cell)

  if from != to {
    crossings.crossing_keeps_to_its_side(from, to, axis.edge(cell))
    crossings.crossing_keeps_to_its_side(from, to, axis.edge(cell + 1))
  }
}

proof fn start_is_from(from: F64, to: F64, fraction: F64) {
  require crossings.is_finite_move(from, to), fraction == 0.0
  claim route_rules.along(from, to, fraction) == from
}

pub proof fn exit_has_reached_rock(terrain: Terrain, leg: Leg, fraction: F64) {
  require leg.is_finite(), runs_out_of_air(terrain, leg, fraction)

  spec point = point_on(leg, fraction)

  claim route_rules.has_reached_rock(terrain, leg, point)

  grids.Grid { x, y, .. } = terrain.grid
  if fraction == 0.0 {
    start_is_from(leg.from.x, leg.to.x, fraction)
    prove if is_airless(terrain, leg.from) { is_airless(terrain, point) }
  }

  prove every i in 0..x.count {
    every j in 0..y.count {
      every later: F64 {
        if route_rules.is_on_map(leg)
            and leg.is_over(terrain.grid, i, j, fraction)
            and fraction < later
            and leg.is_over(terrain.grid, i, j, later) {
          route_rules.is_by_column(terrain.grid, i, j, point)
            and route_rules.goes_into(x, leg.from.x, leg.to.x, i)
            and route_rules.goes_into(y, leg.from.y, leg.to.y, j)
        }
      }
    }
  } by {
    legs.cell_matches_meters(x, leg.from.x, leg.to.x, i, fraction)
    stay_goes_into(x, leg.from.x, leg.to.x, i, fraction, later)
    stay_goes_into(y, leg.from.y, leg.to.y, j, fraction, later)
  }
}
