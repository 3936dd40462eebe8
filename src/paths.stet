// Finds the open cells that a leg crosses.
part proofs/paths

import ./crossings { is_at_least, is_between, is_finite_move, is_in_cell }
import ./grids { Axis }
import ./legs { Leg }
import ./route_rules { ground }
import ./rules
import ./survey_rules { may_skim_rock }
import ./terrains { Terrain }
import ./visiting { Visit, during, is_chain, is_ordered, is_reached, start_of, tiles, visits }

// The part of a leg that's in cell (i, j, k).
pub data Stretch { i: Int, j: Int, k: Int, enters: F64, leaves: F64 }

// The stretch is in an open cell, and is over by the fraction `end`.
pub spec fn Stretch.is_on(self, terrain: Terrain, leg: Leg, end: F64) -> Bool {
  grid = terrain.grid
  @enters < @leaves <= end
    and leg.is_over(grid, @i, @j, @enters)
    and is_in_cell(grid.z, leg.from.z, leg.to.z, @k, @enters)
    and leg.is_over(grid, @i, @j, @leaves)
    and is_in_cell(grid.z, leg.from.z, leg.to.z, @k, @leaves)
    and not rules.is_blocked(terrain, @i, @j, @k)
}

// Returns the fraction that the first n stretches have got to.
pub spec fn reach(all: [Stretch], n: Int) -> F64 {
  if 0 < n <= all.size { all[n - 1].leaves } else { 0.0 }
}

// The stretches go from the start of their leg to the fraction `end`, with no gap.
pub spec fn leads_to(all: [Stretch], end: F64) -> Bool {
  reach(all, all.size) == end and every n, stretch in all { stretch.enters == reach(all, n) }
}

// Returns the cells that a leg crosses before the fraction `end`, in order.
pub fn stretches(terrain: Terrain, leg: Leg, end: F64) -> List<Stretch> {
  proved require leg.is_open_until(terrain, end)
  claim every stretch in result { stretch.is_on(terrain, leg, end) }
  claim may_skim_rock(terrain, leg) or leads_to(result, end)

  grid = terrain.grid
  columns = crossed(grid.x, leg.from.x, leg.to.x)
  rows = crossed(grid.y, leg.from.y, leg.to.y)
  layers = crossed(grid.z, leg.from.z, leg.to.z)

  flown = Visit { cell: 0, enters: 0.0, leaves: end }
  prove end == 0.0 or leg.is_inside(grid, 0.0) and leg.is_inside(grid, end)
  xs = during(columns, flown)

  var found = List<Stretch>()
  for a, x in xs {
    invariant may_skim_rock(terrain, leg) or leads_to(found, start_of(xs, flown, a))

    prove 0.0 <= x.enters <= x.leaves <= end
    prove is_in_cell(grid.x, leg.from.x, leg.to.x, x.cell, x.enters)
      and is_in_cell(grid.x, leg.from.x, leg.to.x, x.cell, x.leaves)
    prove end == 0.0 or leg.is_inside(grid, x.enters) and leg.is_inside(grid, x.leaves)
    ys = during(rows, x)
    for b, y in ys {
      invariant may_skim_rock(terrain, leg) or leads_to(found, start_of(ys, x, b))

      prove x.enters <= y.enters <= y.leaves <= x.leaves
      prove leg.is_over(grid, x.cell, y.cell, y.enters)
        and leg.is_over(grid, x.cell, y.cell, y.leaves)
      add_layers(edit found, terrain, leg, end, layers, x.cell, y)
    }
  }

  found
}

// Adds the cells that a leg crosses while it's over the column (i, row.cell).
fn add_layers(
  edit found: List<Stretch>,
  terrain: Terrain,
  leg: Leg,
  end: F64,
  layers: [Visit],
  i: Int,
  row: Visit,
) {
  proved require leg.is_open_until(terrain, end) and row.enters <= row.leaves <= end
  proved require are_crossed(layers, terrain.grid.z, leg.from.z, leg.to.z)
  proved require leg.is_over(terrain.grid, i, row.cell, row.enters)
    and leg.is_over(terrain.grid, i, row.cell, row.leaves)
  proved require every stretch in found { stretch.is_on(terrain, leg, end) }
  proved require may_skim_rock(terrain, leg) or leads_to(found, row.enters)
  claim every stretch in found { stretch.is_on(terrain, leg, end) }
  claim may_skim_rock(terrain, leg) or leads_to(found, row.leaves)

  j = row.cell
  proof if row.enters < row.leaves {
    part_is_in_layers(terrain, leg, end, i, j, row.enters, row.leaves)
  }

  zs = during(layers, row)
  prove tiles(zs, row)
  for n, z in zs {
    invariant may_skim_rock(terrain, leg) or leads_to(found, start_of(zs, row, n))

    prove row.enters <= z.enters <= z.leaves <= row.leaves and z.enters == start_of(zs, row, n)
    if z.enters == z.leaves { continue }

    stretch = Stretch { i, j, k: z.cell, enters: z.enters, leaves: z.leaves }
    prove leg.is_over(terrain.grid, i, j, z.enters) and leg.is_over(terrain.grid, i, j, z.leaves)
    prove is_in_cell(terrain.grid.z, leg.from.z, leg.to.z, z.cell, z.enters)
      and is_in_cell(terrain.grid.z, leg.from.z, leg.to.z, z.cell, z.leaves)

    // A leg along the top of the grid may skim a column that has no open cell.
    if z.cell < terrain.floor(i, j) {
      proof only_a_skim_is_blocked(terrain, leg, end, stretch)
      continue
    }

    found.push(stretch)
  }
}

// A coordinate that stays on an edge is given the later cell, if there is one.
spec fn is_last_choice(axis: Axis, from: F64, to: F64, cell: Int) -> Bool {
  from != to or cell == axis.count - 1 or from < axis.edge(cell + 1)
}

// The visits follow one another, and cover all of the leg that's within the axis.
spec fn are_crossed(all: [Visit], axis: Axis, from: F64, to: F64) -> Bool {
  is_ordered(all)
    and is_chain(all)
    and every visit in all {
      visit.is_exact(axis, from, to) and is_last_choice(axis, from, to, visit.cell)
    }
    and every fraction: F64 {
      if is_between(from, to, axis.start, axis.end(), fraction) { is_reached(all, fraction) }
    }
}

// A leg that runs along an edge takes the later cell, since the one below an edge may be blocked.
fn crossed(axis: Axis, from: F64, to: F64) -> List<Visit> {
  proved require axis.is_sound() and is_finite_move(from, to)
  claim are_crossed(result, axis, from, to)

  all = visits(axis, from, to)
  prove every fraction: F64 {
    if is_between(from, to, axis.start, axis.end(), fraction) { is_reached(all, fraction) }
  } by {
    visits_reach(all, axis, from, to, fraction)
  }

  if from != to { return all }
  proof if all.size > 0 { last_visit_is_last_choice(all, axis, from, to) }
  copy all.last_items(1)
}
