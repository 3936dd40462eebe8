// Lemmas about legs.
part of legs

proof fn visits_keep_order(axis: Axis, from: F64, to: F64, a: Visit, b: Visit) {
  require axis.is_sound(),
    is_finite_move(from, to),
    a.is_exact(axis, from, to),
    b.is_exact(axis, from, to)
  require if to < from { a.cell >= b.cell } else { a.cell <= b.cell }
  claim a.enters <= b.enters and a.leaves <= b.leaves

  (low, high) = (min(a.cell, b.cell), max(a.cell, b.cell))
  grids.edges_rise(axis, low, high)
  grids.edges_rise(axis, low + 1, high + 1)
  crossings.crossings_keep_order(from, to, axis.edge(low), axis.edge(high))
  crossings.crossings_keep_order(from, to, axis.edge(low + 1), axis.edge(high + 1))
  prove a.covers(a.leaves) and b.covers(b.enters)
  prove if b.enters < a.enters { is_in_cell(axis, from, to, a.cell, b.enters) }
  prove if b.leaves < a.leaves { is_in_cell(axis, from, to, b.cell, a.leaves) }
}

pub proof fn ends_of_a_spared_leg(terrain: Terrain, leg: Leg) {
  require leg.is_finite()
  require every i in 0..terrain.grid.x.count {
    every j in 0..terrain.grid.y.count { leg.spares(terrain, i, j, none) }
  }

  claim not route_rules.is_underground(terrain, leg.from)
    and not route_rules.is_underground(terrain, leg.to)

  Grid { x, y, .. } = terrain.grid
  prove every i in 0..x.count {
    every j in 0..y.count {
      not route_rules.is_under(terrain, i, j, leg.from)
        and not route_rules.is_under(terrain, i, j, leg.to)
    }
  } by {
    crossings.ends_are_where_they_lie(leg.from.x, leg.to.x, x.edge(i), x.edge(i + 1))
    crossings.ends_are_where_they_lie(leg.from.y, leg.to.y, y.edge(j), y.edge(j + 1))
    prove not (leg.is_over(terrain.grid, i, j, 0.0) and leg.from.z < ground(terrain, i, j))
    prove not (leg.is_over(terrain.grid, i, j, 1.0) and leg.to.z < ground(terrain, i, j))
  }
}
