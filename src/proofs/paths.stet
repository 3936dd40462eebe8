// Lemmas about the cells that a leg crosses.
part of paths

proof fn visits_reach(all: [Visit], axis: Axis, from: F64, to: F64, fraction: F64) {
  require axis.is_sound(), is_finite_move(from, to), visiting.are_visits(all, axis, from, to)
  require is_between(from, to, axis.start, axis.end(), fraction)
  claim is_reached(all, fraction)

  grids.edges_rise(axis, 0, 0)
  cell = crossings.cell_at(axis, from, to, fraction, axis.count)
  prove visiting.touches(axis, from, to, cell)
  prove any visit in all { visit.cell == cell and visit.part.covers(fraction) }
}

proof fn last_visit_is_last_choice(all: [Visit], axis: Axis, from: F64, to: F64) {
  require axis.is_sound(), is_finite_move(from, to), visiting.are_visits(all, axis, from, to)
  require from == to, all.size > 0

  spec last = all[all.size - 1]

  claim is_last_choice(axis, from, to, last.cell)
    and last.part.covers(0.0)
    and last.part.covers(1.0)

  if not is_last_choice(axis, from, to, last.cell) {
    grids.edges_rise(axis, last.cell + 1, last.cell + 2)
  }
}

proof fn part_is_in_layers(terrain: Terrain, leg: Leg, end: F64, i: Int, j: Int, part: Part) {
  require leg.is_open_until(terrain, end), part.enters < part.leaves <= end
  require leg.is_over(terrain.grid, i, j, part.enters), leg.is_over(terrain.grid, i, j, part.leaves)

  spec z = terrain.grid.z

  claim is_between(leg.from.z, leg.to.z, z.start, z.end(), part.enters)
    and is_between(leg.from.z, leg.to.z, z.start, z.end(), part.leaves)

  legs.part_is_above_ground(terrain, leg, end, i, j, part)
  crossings.crossings_keep_order(leg.from.z, leg.to.z, z.start, ground(terrain, i, j))
}

proof fn part_has_air(terrain: Terrain, leg: Leg, end: F64, cell: Cell, part: Part, cells: [Cell]) {
  spec z = terrain.grid.z
  spec (i, j, k) = (cell.i, cell.j, cell.k)

  require leg.is_open_until(terrain, end), part.enters < part.leaves <= end
  require holds(terrain, leg, cell, part.enters), holds(terrain, leg, cell, part.leaves)
  require is_last_choice(z, leg.from.z, leg.to.z, k), is_all_air(cells, terrain, leg, cell)

  claim cells.size > 0

  legs.open_part_has_air(terrain, leg, end, i, j, part)
  if adjust_rules.is_blocked(terrain, i, j, k) {
    legs.part_is_above_ground(terrain, leg, end, i, j, part)
    floor = terrain.floors[j * terrain.grid.x.count + i]
    height = ground(terrain, i, j)
    grids.edges_rise(z, k + 1, floor)
    crossings.crossings_keep_order(leg.from.z, leg.to.z, z.edge(k + 1), height)
    if leg.from.z != leg.to.z {
      crossings.crossing_keeps_to_its_side(leg.from.z, leg.to.z, z.edge(k + 1))
    }

    // A leg can only be on a blocked cell at the top of the grid, where it has air beside it.
    prove k == z.count - 1 and height >= z.end()
    prove every other_i in 0..terrain.grid.x.count {
      every other_j in 0..terrain.grid.y.count {
        if route_rules.is_alongside(terrain.grid.x, leg.from.x, leg.to.x, i, other_i)
            and route_rules.is_alongside(terrain.grid.y, leg.from.y, leg.to.y, j, other_j)
            and ground(terrain, other_i, other_j) < z.end() {
          cells.size > 0
        }
      }
    } by {
      prove cells.has(Cell { i: other_i, j: other_j, k })
    }
  } else {
    // An open cell is in its own list.
    prove cells.has(cell)
  }
}

// The list is complete as far as `next`, in the order that `air_beside` looks.
spec fn has_air_before(cells: [Cell], terrain: Terrain, leg: Leg, cell: Cell, next: Cell) -> Bool {
  every other: Cell {
    is_earlier = other.i < next.i
      or other.i == next.i and (other.j < next.j or other.j == next.j and other.k < next.k)
    cells.has(other) == (is_earlier and is_air_beside(terrain, leg, cell, other))
  }
}

proof fn air_makes_a_stretch(terrain: Terrain, leg: Leg, end: F64, cell: Cell, stretch: Stretch) {
  require holds(terrain, leg, cell, stretch.part.enters),
    holds(terrain, leg, cell, stretch.part.leaves)
  require stretch.part.enters < stretch.part.leaves <= end
  require stretch.cells.size > 0, is_all_air(stretch.cells, terrain, leg, cell)
  claim stretch.is_on(terrain, leg, end)
}
