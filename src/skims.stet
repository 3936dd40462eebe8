// The rule for rock at the top of the grid, for a leg's own line and then for the box around it.
//
// Ground that's exactly as high as the top has no open cell over it, so what rests there has left
// the grid. It may reach the rim of such rock, or run along it, if there's an open cell beside it.
// - A line has no air where every column that it touches is such rock.
// - A box has none where its line has none, or where it reaches past the rim of any such column.
//
// This only matters while the leg is at the top. Lower ground has an open cell over it, and a lower
// leg or box that touches this rock is in terrain.
part proofs/skims

import ./corridor_rules
import ./crossings
import ./fractions { earliest }
import ./grids
import ./lanes { Contact, Lane }
import ./legs { Leg, Point }
import ./route_rules { edge, ground, is_airless, is_skim, point_on, top }
import ./terrains { Terrain }
import ./visiting { Visit, alongside, are_visits, touched_cells, visits }

// If the leg skims column (i, j) for more than a point, it doesn't reach that column before `end`.
pub spec fn skims_no_sooner(terrain: Terrain, leg: Leg, i: Int, j: Int, end: F64) -> Bool {
  not is_skim(terrain, leg, i, j) or every at: F64 {
    every later: F64 {
      if at < later
          and leg.is_over(terrain.grid, i, j, at)
          and leg.is_over(terrain.grid, i, j, later) {
        end <= at
      }
    }
  }
}

pub spec fn has_air_until(terrain: Terrain, leg: Leg, end: F64) -> Bool {
  every i in 0..terrain.grid.x.count {
    every j in 0..terrain.grid.y.count { skims_no_sooner(terrain, leg, i, j, end) }
  }
}

// The leg is over a column that it skims, and stays over it for a while.
pub spec fn starts_skim(terrain: Terrain, leg: Leg, fraction: F64) -> Bool {
  any i in 0..terrain.grid.x.count {
    any j in 0..terrain.grid.y.count {
      is_skim(terrain, leg, i, j)
        and leg.is_over(terrain.grid, i, j, fraction)
        and any later: F64 { fraction < later and leg.is_over(terrain.grid, i, j, later) }
    }
  }
}

pub spec fn runs_out_of_air(terrain: Terrain, leg: Leg, fraction: F64) -> Bool {
  starts_skim(terrain, leg, fraction)
    or fraction == 0.0 and is_airless(terrain, leg.from)
    or fraction == 1.0 and is_airless(terrain, leg.to)
}

// Returns where the leg first has no air. The ends are settled by their own positions, whatever
// the fractions round to.
pub fn air_exit(terrain: Terrain, leg: Leg) -> F64? {
  proved require leg.is_finite()
  claim if result is some(exit) { 0.0 <= exit <= 1.0 and runs_out_of_air(terrain, leg, exit) }
  claim if result is none {
    not is_airless(terrain, leg.from) and not is_airless(terrain, leg.to)
  }

  claim has_air_until(terrain, leg, result else 1.0)

  if has_no_air(terrain, leg.from) { return 0.0 }
  if first_skim(terrain, leg) is some(start) { return start }
  if has_no_air(terrain, leg.to) { 1.0 } else { none }
}

fn has_no_air(terrain: Terrain, point: Point) -> Bool {
  proved require point.x.is_finite() and point.y.is_finite()
  claim result == is_airless(terrain, point)

  grid = terrain.grid
  point.z == grid.z.end()
    and grid.x.start <= point.x <= grid.x.end()
    and grid.y.start <= point.y <= grid.y.end()
    and is_level_with_top(
      terrain,
      touched_cells(grid.x, point.x, point.x),
      touched_cells(grid.y, point.y, point.y),
    )
}

// Returns where a leg along the top of the grid first has only such rock under it and beside it.
fn first_skim(terrain: Terrain, leg: Leg) -> F64? {
  proved require leg.is_finite()
  claim if result is some(start) { 0.0 <= start <= 1.0 and starts_skim(terrain, leg, start) }
  claim has_air_until(terrain, leg, result else 1.0)

  grid = terrain.grid
  if leg.from.z != grid.z.end() or leg.to.z != grid.z.end() { return none }

  rows = visits(grid.y, leg.from.y, leg.to.y)
  columns = visits(grid.x, leg.from.x, leg.to.x)
  var first: F64? = none
  for n, across in columns {
    invariant if first is some(start) { 0.0 <= start <= 1.0 and starts_skim(terrain, leg, start) }
    invariant every done in columns[..n] {
      every j in 0..grid.y.count { skims_no_sooner(terrain, leg, done.cell, j, first else 1.0) }
    }

    first = earliest(first, skim_across(terrain, leg, across, rows))
  }

  first
}

// Returns where the leg first skims rock while it's in one cell of the x axis.
fn skim_across(terrain: Terrain, leg: Leg, across: Visit, rows: [Visit]) -> F64? {
  proved require leg.is_finite() and across.is_exact(terrain.grid.x, leg.from.x, leg.to.x)
  proved require are_visits(rows, terrain.grid.y, leg.from.y, leg.to.y)
  proved require leg.from.z == top(terrain.grid) and leg.to.z == top(terrain.grid)
  claim if result is some(start) { 0.0 <= start <= 1.0 and starts_skim(terrain, leg, start) }
  claim every j in 0..terrain.grid.y.count {
    skims_no_sooner(terrain, leg, across.cell, j, result else 1.0)
  }

  parts = leg.parts_across(terrain.grid, across, rows)
  columns = alongside(terrain.grid.x, leg.from.x, leg.to.x, across.cell)
  var first: F64? = none
  for n, along in parts {
    invariant if first is some(start) { 0.0 <= start <= 1.0 and starts_skim(terrain, leg, start) }
    invariant every done in parts[..n] {
      skims_no_sooner(terrain, leg, across.cell, done.cell, first else 1.0)
    }

    // A leg that touches a column at just one point is on its rim.
    if along.part.is_instant() { continue }
    if is_level_with_top(
      terrain,
      columns,
      alongside(terrain.grid.y, leg.from.y, leg.to.y, along.cell),
    ) {
      first = earliest(first, along.part.enters)
    }
  }

  first
}

// Each range gives the first cell of its axis, and the one after the last.
fn is_level_with_top(terrain: Terrain, columns: (Int, Int), rows: (Int, Int)) -> Bool {
  proved require 0 <= columns.0 and columns.1 <= terrain.grid.x.count
  proved require 0 <= rows.0 and rows.1 <= terrain.grid.y.count
  claim result == every i in columns.0..columns.1 {
    every j in rows.0..rows.1 { ground(terrain, i, j) == top(terrain.grid) }
  }

  for i in columns.0..columns.1 {
    for j in rows.0..rows.1 {
      height = terrain.height(i, j)
      prove identical(height, ground(terrain, i, j))
      if height != terrain.grid.z.end() { return false }
    }
  }

  true
}

spec fn is_exactly(from: F64, to: F64, value: F64, fraction: F64) -> Bool {
  (from == value or fraction == 1.0) and (to == value or fraction == 0.0)
}

// The box is at the top of the grid, and touches rock that's as high and that it goes into.
spec fn box_starts_skim(terrain: Terrain, lane: Lane, fraction: F64) -> Bool {
  (grid, from, to) = (terrain.grid, lane.leg.from, lane.leg.to)
  is_exactly(from.z, to.z, top(grid), fraction) and any i in 0..grid.x.count {
    any j in 0..grid.y.count {
      lane.is_over(grid, i, j, fraction)
        and ground(terrain, i, j) == top(grid)
        and corridor_rules.goes_into(grid.x, from.x, to.x, lane.margins.level, i)
        and corridor_rules.goes_into(grid.y, from.y, to.y, lane.margins.level, j)
    }
  }
}

pub spec fn box_runs_out_of_air(terrain: Terrain, lane: Lane, fraction: F64) -> Bool {
  runs_out_of_air(terrain, lane.leg, fraction) or box_starts_skim(terrain, lane, fraction)
}

// Returns where a box first has no air, on its leg's own line or beside it.
pub fn box_air_exit(terrain: Terrain, lane: Lane, contacts: [Contact]) -> F64? {
  proved require lane.is_sound() and lane.has_contacts(contacts, terrain.grid, 1.0)
  claim if result is some(exit) {
    0.0 <= exit <= 1.0 and box_runs_out_of_air(terrain, lane, exit)
  }

  earliest(air_exit(terrain, lane.leg), air_exit_beside(terrain, lane, contacts))
}

// Returns where a box first has no air beside its leg's own line. The ends are settled by their own
// positions, whatever the fractions round to.
fn air_exit_beside(terrain: Terrain, lane: Lane, contacts: [Contact]) -> F64? {
  proved require lane.is_sound() and lane.has_contacts(contacts, terrain.grid, 1.0)
  claim if result is some(exit) { 0.0 <= exit <= 1.0 and box_starts_skim(terrain, lane, exit) }

  if lane.margins.level == 0.0 { return none }
  if box_overlaps_rock_at(terrain, lane, 0.0) { return 0.0 }
  if first_box_skim(terrain, lane, contacts) is some(start) { return start }
  if box_overlaps_rock_at(terrain, lane, 1.0) { 1.0 } else { none }
}

// `end` is 0 for the start of the leg, or 1 for its end.
fn box_overlaps_rock_at(terrain: Terrain, lane: Lane, end: F64) -> Bool {
  proved require lane.is_sound() and (end == 0.0 or end == 1.0)
  claim if result { box_starts_skim(terrain, lane, end) }

  point = if end == 0.0 { lane.leg.from } else { lane.leg.to }
  if point.z != terrain.grid.z.end() { return false }

  hover = Lane { ..lane, leg: Leg { from: point, to: point } }
  start = first_box_skim(terrain, hover, hover.contacts(terrain.grid, 1.0))
  proof if start is some(hovered) { hover_is_an_end(terrain, lane, point, hovered, end) }
  start is not none
}

// Returns where a box along the top of the grid first goes past the rim of rock that's as high.
fn first_box_skim(terrain: Terrain, lane: Lane, contacts: [Contact]) -> F64? {
  proved require lane.is_sound() and lane.has_contacts(contacts, terrain.grid, 1.0)
  claim if result is some(start) {
    0.0 <= start <= 1.0 and box_starts_skim(terrain, lane, start)
  }

  grid = terrain.grid
  if lane.leg.from.z != grid.z.end() or lane.leg.to.z != grid.z.end() { return none }

  var first: F64? = none
  for contact in contacts {
    prove contact.is_exact(lane, grid, 1.0)
    prove identical(terrain.height(contact.i, contact.j), ground(terrain, contact.i, contact.j))
    if terrain.height(contact.i, contact.j) == grid.z.end()
        and not contact.part.is_instant()
        and lane.x(grid).goes_into(contact.i)
        and lane.y(grid).goes_into(contact.j) {
      prove lane.is_over(grid, contact.i, contact.j, contact.part.enters)
      first = earliest(first, contact.part.enters)
    }
  }

  first
}
