// Finds the open cells that a leg crosses.
part proofs/paths

import ./adjust_rules
import ./crossings { is_between, is_finite_move, is_in_cell }
import ./fractions { Part }
import ./grids { Axis, Cell }
import ./legs { Leg }
import ./route_rules { ground }
import ./survey_rules { is_air_beside }
import ./terrains { Terrain }
import ./visiting { Visit, alongside, during, is_chain, is_ordered, is_reached, start_of, visits }

// A part of a leg, and the open cells that hold all of it. There's more than one only if the leg
// runs along a face.
pub data Stretch { cells: List<Cell>, part: Part }

pub spec fn holds(terrain: Terrain, leg: Leg, cell: Cell, fraction: F64) -> Bool {
  leg.is_over(terrain.grid, cell.i, cell.j, fraction)
    and is_in_cell(terrain.grid.z, leg.from.z, leg.to.z, cell.k, fraction)
}

// The list has just the open cells that a leg is in while it crosses `cell`.
pub spec fn is_all_air(cells: [Cell], terrain: Terrain, leg: Leg, cell: Cell) -> Bool {
  every other: Cell { cells.has(other) == is_air_beside(terrain, leg, cell, other) }
}

// The stretch has all of its open cells, and is over by the fraction `end`.
pub spec fn Stretch.is_on(self, terrain: Terrain, leg: Leg, end: F64) -> Bool {
  @part.enters < @part.leaves <= end
    and @cells.size > 0
    and holds(terrain, leg, @cells[0], @part.enters)
    and holds(terrain, leg, @cells[0], @part.leaves)
    and is_all_air(@cells, terrain, leg, @cells[0])
}

// Returns the fraction that the first n stretches have got to.
pub spec fn reach(all: [Stretch], n: Int) -> F64 {
  if 0 < n <= all.size { all[n - 1].part.leaves } else { 0.0 }
}

// The stretches go from the start of their leg to the fraction `end`, with no gap.
pub spec fn leads_to(all: [Stretch], end: F64) -> Bool {
  reach(all, all.size) == end and every n, stretch in all { stretch.part.enters == reach(all, n) }
}

// Returns the stretches of a leg before the fraction `end`, in order.
pub fn stretches(terrain: Terrain, leg: Leg, end: F64) -> List<Stretch> {
  proved require leg.is_open_until(terrain, end)
  claim every stretch in result { stretch.is_on(terrain, leg, end) }
  claim leads_to(result, end)

  grid = terrain.grid
  columns = crossed(grid.x, leg.from.x, leg.to.x)
  rows = crossed(grid.y, leg.from.y, leg.to.y)
  layers = crossed(grid.z, leg.from.z, leg.to.z)

  flown = Part.until(end)
  prove end == 0.0 or leg.is_inside(grid, 0.0) and leg.is_inside(grid, end)
  xs = during(columns, flown)

  var found = List<Stretch>()
  for a, x in xs {
    invariant leads_to(found, start_of(xs, flown, a))

    prove 0.0 <= x.part.enters <= x.part.leaves <= end
    prove is_in_cell(grid.x, leg.from.x, leg.to.x, x.cell, x.part.enters)
      and is_in_cell(grid.x, leg.from.x, leg.to.x, x.cell, x.part.leaves)
    prove end == 0.0 or leg.is_inside(grid, x.part.enters) and leg.is_inside(grid, x.part.leaves)
    ys = during(rows, x.part)
    for b, y in ys {
      invariant leads_to(found, start_of(ys, x.part, b))

      prove y.part.is_within(x.part)
      prove leg.is_over(grid, x.cell, y.cell, y.part.enters)
        and leg.is_over(grid, x.cell, y.cell, y.part.leaves)
      add_layers(edit found, terrain, leg, end, layers, x.cell, y)
    }
  }

  found
}

// Adds the stretches of a leg while it's over the column (i, row.cell).
fn add_layers(
  edit found: List<Stretch>,
  terrain: Terrain,
  leg: Leg,
  end: F64,
  layers: [Visit],
  i: Int,
  row: Visit,
) {
  proved require leg.is_open_until(terrain, end) and row.part.enters <= row.part.leaves <= end
  proved require are_crossed(layers, terrain.grid.z, leg.from.z, leg.to.z)
  proved require leg.is_over(terrain.grid, i, row.cell, row.part.enters)
    and leg.is_over(terrain.grid, i, row.cell, row.part.leaves)
  proved require every stretch in found { stretch.is_on(terrain, leg, end) }
  proved require leads_to(found, row.part.enters)
  claim every stretch in found { stretch.is_on(terrain, leg, end) }
  claim leads_to(found, row.part.leaves)

  j = row.cell
  proof if row.part.enters < row.part.leaves {
    part_is_in_layers(terrain, leg, end, i, j, row.part)
  }

  zs = during(layers, row.part)
  for n, z in zs {
    invariant leads_to(found, start_of(zs, row.part, n))

    prove z.part.is_within(row.part) and z.part.enters == start_of(zs, row.part, n)
    if z.part.is_instant() { continue }

    cell = Cell { i, j, k: z.cell }
    prove leg.is_over(terrain.grid, i, j, z.part.enters)
      and leg.is_over(terrain.grid, i, j, z.part.leaves)
    prove is_in_cell(terrain.grid.z, leg.from.z, leg.to.z, z.cell, z.part.enters)
      and is_in_cell(terrain.grid.z, leg.from.z, leg.to.z, z.cell, z.part.leaves)

    cells = air_beside(terrain, leg, cell)
    proof part_has_air(terrain, leg, end, cell, z.part, cells)
    stretch = Stretch { cells, part: z.part }
    proof air_makes_a_stretch(terrain, leg, end, cell, stretch)
    found.push(stretch)
  }
}

// Returns the open cells that a leg is in while it crosses `cell`, which may be one of them.
fn air_beside(terrain: Terrain, leg: Leg, cell: Cell) -> List<Cell> {
  proved require leg.is_finite()
  proved require terrain.grid.has_column(cell.i, cell.j) and 0 <= cell.k < terrain.grid.z.count
  claim is_all_air(result, terrain, leg, cell)

  (west, east) = alongside(terrain.grid.x, leg.from.x, leg.to.x, cell.i)
  (south, north) = alongside(terrain.grid.y, leg.from.y, leg.to.y, cell.j)
  (low, high) = alongside(terrain.grid.z, leg.from.z, leg.to.z, cell.k)

  var cells = List<Cell>()
  for i in west..east {
    for j in south..north {
      for k in low..high {
        invariant has_air_before(cells, terrain, leg, cell, Cell { i, j, k })

        if k >= terrain.floor(i, j) { cells.push(Cell { i, j, k }) }
      }
    }
  }

  cells
}

// A coordinate that stays on an edge is given the later cell, if there is one.
spec fn is_last_choice(axis: Axis, from: F64, to: F64, cell: Int) -> Bool {
  from != to or cell == axis.count - 1 or from < axis.edge(cell + 1)
}

// The visits follow one another, and cover all of the leg that's within the axis.
spec fn are_crossed(all: [Visit], axis: Axis, from: F64, to: F64) -> Bool {
  is_ordered(all)
    and is_chain(all)
    and every visit in all {
      visit.is_exact(axis, from, to) and is_last_choice(axis, from, to, visit.cell)
    }
    and every fraction: F64 {
      if is_between(from, to, axis.start, axis.end(), fraction) { is_reached(all, fraction) }
    }
}

// A coordinate that stays on an edge is followed through just one of its cells, so that no part of
// the leg comes twice.
fn crossed(axis: Axis, from: F64, to: F64) -> List<Visit> {
  proved require axis.is_sound() and is_finite_move(from, to)
  claim are_crossed(result, axis, from, to)

  all = visits(axis, from, to)
  prove every fraction: F64 {
    if is_between(from, to, axis.start, axis.end(), fraction) { is_reached(all, fraction) }
  } by {
    visits_reach(all, axis, from, to, fraction)
  }

  if from != to { return all }
  proof if all.size > 0 { last_visit_is_last_choice(all, axis, from, to) }
  copy all.last_items(1)
}
