// Lemmas about legs.
part of legs

pub proof fn entry_comes_first(
  terrain: Terrain,
  leg: Leg,
  i: Int,
  j: Int,
  entry: F64?,
  fraction: F64,
) {
  require leg.is_finite(), leg.spares(terrain, i, j, entry)
  claim if leg.is_over(terrain.grid, i, j, fraction)
      and is_below(leg.from.z, leg.to.z, ground(terrain, i, j), fraction) {
    entry is some(first) and first <= fraction
  }

  if leg.is_over(terrain.grid, i, j, fraction) {
    crossings.below_is_at_most(leg.from.z, leg.to.z, ground(terrain, i, j), fraction)
  }
}

pub proof fn ends_of_a_spared_leg(terrain: Terrain, leg: Leg) {
  require leg.is_finite()
  require every i in 0..terrain.grid.x.count {
    every j in 0..terrain.grid.y.count { leg.spares(terrain, i, j, none) }
  }

  claim not route_rules.is_underground(terrain, leg.from)
    and not route_rules.is_underground(terrain, leg.to)

  Grid { x, y, .. } = terrain.grid
  prove every i in 0..x.count {
    every j in 0..y.count {
      not route_rules.is_under(terrain, i, j, leg.from)
        and not route_rules.is_under(terrain, i, j, leg.to)
    }
  } by {
    crossings.ends_are_where_they_lie(leg.from.x, leg.to.x, x.edge(i), x.edge(i + 1))
    crossings.ends_are_where_they_lie(leg.from.y, leg.to.y, y.edge(j), y.edge(j + 1))
    entry_comes_first(terrain, leg, i, j, none, 0.0)
    entry_comes_first(terrain, leg, i, j, none, 1.0)
  }
}

pub proof fn cell_matches_meters(axis: Axis, from: F64, to: F64, cell: Int, fraction: F64) {
  require from.abs() <= route_rules.map_limit, to.abs() <= route_rules.map_limit
  require is_in_cell(axis, from, to, cell, fraction)
  claim route_rules.is_by_cell(axis, cell, route_rules.along(from, to, fraction))

  crossings.fractions_match_meters(from, to, axis.edge(cell), fraction)
  crossings.fractions_match_meters(from, to, axis.edge(cell + 1), fraction)
}

// A part of an open leg that's over one column is on or above its ground at both ends.
pub proof fn part_is_above_ground(
  terrain: Terrain,
  leg: Leg,
  end: F64,
  i: Int,
  j: Int,
  part: Part,
) {
  require leg.is_open_until(terrain, end), part.enters < part.leaves <= end
  require leg.is_over(terrain.grid, i, j, part.enters), leg.is_over(terrain.grid, i, j, part.leaves)

  spec height = ground(terrain, i, j)

  claim is_at_least(leg.from.z, leg.to.z, height, part.enters)
    and is_at_least(leg.from.z, leg.to.z, height, part.leaves)

  entry_comes_first(terrain, leg, i, j, end, part.enters)

  if not is_at_least(leg.from.z, leg.to.z, height, part.leaves) {
    level = crossing(leg.from.z, leg.to.z, height)
    prove leg.is_over(terrain.grid, i, j, level) and is_at_most(leg.from.z, leg.to.z, height, level)
  }
}

// Column (i, j) has an open cell, or the leg runs along the top of the grid beside one that does.
pub spec fn has_air_by(terrain: Terrain, leg: Leg, i: Int, j: Int) -> Bool {
  Grid { x, y, z } = terrain.grid
  ground(terrain, i, j) < z.end()
    or leg.from.z == z.end() and leg.to.z == z.end() and any other_i in 0..x.count {
      any other_j in 0..y.count {
        route_rules.is_alongside(x, leg.from.x, leg.to.x, i, other_i)
          and route_rules.is_alongside(y, leg.from.y, leg.to.y, j, other_j)
          and ground(terrain, other_i, other_j) < z.end()
      }
    }
}

pub proof fn open_part_has_air(terrain: Terrain, leg: Leg, end: F64, i: Int, j: Int, part: Part) {
  require leg.is_open_until(terrain, end), part.enters < part.leaves <= end
  require leg.is_over(terrain.grid, i, j, part.enters), leg.is_over(terrain.grid, i, j, part.leaves)
  claim has_air_by(terrain, leg, i, j)

  Grid { x, y, z } = terrain.grid
  part_is_above_ground(terrain, leg, end, i, j, part)
  prove leg.is_inside(terrain.grid, part.enters) and leg.is_inside(terrain.grid, part.leaves)
  if ground(terrain, i, j) >= z.end() {
    crossings.crossings_keep_order(leg.from.z, leg.to.z, z.end(), ground(terrain, i, j))
    if leg.from.z != leg.to.z {
      crossings.crossing_keeps_to_its_side(leg.from.z, leg.to.z, z.end())
    }

    // The leg is between the ground and the top for a while, so it has to be level.
    prove leg.from.z == z.end() and leg.to.z == z.end()
    prove skims.skims_no_sooner(terrain, leg, i, j, end)
    prove not route_rules.is_skim(terrain, leg, i, j)

    // So a column beside it has another height, and a taller one would be terrain.
    prove every other_i in 0..x.count {
      every other_j in 0..y.count {
        if route_rules.is_alongside(x, leg.from.x, leg.to.x, i, other_i)
            and route_rules.is_alongside(y, leg.from.y, leg.to.y, j, other_j) {
          ground(terrain, other_i, other_j) <= z.end()
        }
      }
    } by {
      prove leg.is_over(terrain.grid, other_i, other_j, part.enters)
      entry_comes_first(terrain, leg, other_i, other_j, end, part.enters)
    }
  }
}

proof fn column_has_air(terrain: Terrain, leg: Leg, end: F64, i: Int, j: Int, fraction: F64) {
  require route_rules.is_on_map(leg), leg.is_open_until(terrain, end), fraction < end
  require leg.is_over(terrain.grid, i, j, fraction), ground(terrain, i, j) < terrain.grid.z.end()
  claim route_rules.is_in_air(terrain, route_rules.point_on(leg, fraction))

  Grid { x, y, z } = terrain.grid
  prove leg.is_inside(terrain.grid, fraction)
  cell_matches_meters(x, leg.from.x, leg.to.x, i, fraction)
  entry_comes_first(terrain, leg, i, j, end, fraction)
  crossings.fractions_match_meters(leg.from.z, leg.to.z, ground(terrain, i, j), fraction)
  crossings.fractions_match_meters(leg.from.z, leg.to.z, z.end(), fraction)
}

proof fn open_point_is_in_air(terrain: Terrain, leg: Leg, end: F64, fraction: F64) {
  require route_rules.is_on_map(leg), leg.is_open_until(terrain, end), 0.0 <= fraction < end
  claim route_rules.is_in_air(terrain, route_rules.point_on(leg, fraction))

  Grid { x, y, z } = terrain.grid
  prove leg.is_inside(terrain.grid, fraction) and leg.is_inside(terrain.grid, end)
  grids.edges_rise(x, 0, 0)
  grids.edges_rise(y, 0, 0)

  // Saying this first saves a long search.
  prove is_between(leg.from.x, leg.to.x, x.edge(0), x.edge(x.count), fraction)
  prove is_between(leg.from.y, leg.to.y, y.edge(0), y.edge(y.count), fraction)
  prove is_between(leg.from.x, leg.to.x, x.edge(0), x.edge(x.count), end)
  (i, leaves_x) = crossings.cell_ahead(x, leg.from.x, leg.to.x, fraction, end, x.count)
  prove leg.is_inside(terrain.grid, leaves_x)
  prove is_between(leg.from.y, leg.to.y, y.edge(0), y.edge(y.count), leaves_x)
  (j, leaves) = crossings.cell_ahead(y, leg.from.y, leg.to.y, fraction, leaves_x, y.count)
  open_part_has_air(terrain, leg, end, i, j, Part { enters: fraction, leaves })
  prove any open_i in 0..x.count {
    any open_j in 0..y.count {
      leg.is_over(terrain.grid, open_i, open_j, fraction)
        and ground(terrain, open_i, open_j) < z.end()
    }
  }

  prove every open_i in 0..x.count {
    every open_j in 0..y.count {
      if leg.is_over(terrain.grid, open_i, open_j, fraction)
          and ground(terrain, open_i, open_j) < z.end() {
        route_rules.is_in_air(terrain, route_rules.point_on(leg, fraction))
      }
    }
  } by {
    column_has_air(terrain, leg, end, open_i, open_j, fraction)
  }
}

pub proof fn open_leg_is_in_air(terrain: Terrain, leg: Leg, end: F64) {
  require leg.is_open_until(terrain, end)
  claim route_rules.is_in_air_before(terrain, leg, end)

  prove every fraction: F64 {
    if route_rules.is_on_map(leg) and 0.0 <= fraction < end {
      route_rules.is_in_air(terrain, route_rules.point_on(leg, fraction))
    }
  } by {
    open_point_is_in_air(terrain, leg, end, fraction)
  }
}

pub proof fn hit_has_reached_ground(terrain: Terrain, leg: Leg, fraction: F64) {
  require leg.hits(terrain, fraction)

  spec point = route_rules.point_on(leg, fraction)

  claim route_rules.has_reached_ground(terrain, leg, point)

  Grid { x, y, .. } = terrain.grid
  prove every i in 0..x.count {
    every j in 0..y.count {
      if route_rules.is_on_map(leg)
          and leg.is_over(terrain.grid, i, j, fraction)
          and is_at_most(leg.from.z, leg.to.z, ground(terrain, i, j), fraction) {
        route_rules.is_by_column(terrain.grid, i, j, point)
          and point.z - route_rules.micrometer <= ground(terrain, i, j)
      }
    }
  } by {
    cell_matches_meters(x, leg.from.x, leg.to.x, i, fraction)
    crossings.fractions_match_meters(leg.from.z, leg.to.z, ground(terrain, i, j), fraction)
  }
}
