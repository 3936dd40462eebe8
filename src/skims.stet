// Finds where a leg has no air, because it's at the top of the grid on rock that's exactly as high.
// Anywhere lower, the ground has an open cell over it.
part proofs/skims

import ./crossings
import ./fractions { earliest }
import ./grids
import ./legs { Leg, Point }
import ./route_rules { ground, is_airless, is_skim, point_on, top }
import ./terrains { Terrain }
import ./visiting { Visit, alongside, are_visits, touched_cells, visits }

// If the leg skims column (i, j) for more than a point, it doesn't reach that column before `end`.
pub spec fn skims_no_sooner(terrain: Terrain, leg: Leg, i: Int, j: Int, end: F64) -> Bool {
  not is_skim(terrain, leg, i, j) or every at: F64 {
    every later: F64 {
      if at < later
          and leg.is_over(terrain.grid, i, j, at)
          and leg.is_over(terrain.grid, i, j, later) {
        end <= at
      }
    }
  }
}

pub spec fn has_air_until(terrain: Terrain, leg: Leg, end: F64) -> Bool {
  every i in 0..terrain.grid.x.count {
    every j in 0..terrain.grid.y.count { skims_no_sooner(terrain, leg, i, j, end) }
  }
}

// The leg is over a column that it skims, and stays over it for a while.
pub spec fn starts_skim(terrain: Terrain, leg: Leg, fraction: F64) -> Bool {
  any i in 0..terrain.grid.x.count {
    any j in 0..terrain.grid.y.count {
      is_skim(terrain, leg, i, j)
        and leg.is_over(terrain.grid, i, j, fraction)
        and any later: F64 { fraction < later and leg.is_over(terrain.grid, i, j, later) }
    }
  }
}

pub spec fn runs_out_of_air(terrain: Terrain, leg: Leg, fraction: F64) -> Bool {
  starts_skim(terrain, leg, fraction)
    or fraction == 0.0 and is_airless(terrain, leg.from)
    or fraction == 1.0 and is_airless(terrain, leg.to)
}

// Returns where the leg first has no air. The ends are settled by their own positions, whatever
// the fractions round to.
pub fn air_exit(terrain: Terrain, leg: Leg) -> F64? {
  proved require leg.is_finite()
  claim if result is some(exit) { 0.0 <= exit <= 1.0 and runs_out_of_air(terrain, leg, exit) }
  claim if result is none {
    not is_airless(terrain, leg.from) and not is_airless(terrain, leg.to)
  }

  claim has_air_until(terrain, leg, result else 1.0)

  if has_no_air(terrain, leg.from) { return 0.0 }
  if first_skim(terrain, leg) is some(start) { return start }
  if has_no_air(terrain, leg.to) { 1.0 } else { none }
}

fn has_no_air(terrain: Terrain, point: Point) -> Bool {
  proved require point.x.is_finite() and point.y.is_finite()
  claim result == is_airless(terrain, point)

  grid = terrain.grid
  point.z == grid.z.end()
    and grid.x.start <= point.x <= grid.x.end()
    and grid.y.start <= point.y <= grid.y.end()
    and is_level_with_top(
      terrain,
      touched_cells(grid.x, point.x, point.x),
      touched_cells(grid.y, point.y, point.y),
    )
}

// Returns where a leg along the top of the grid first has only such rock under it and beside it.
fn first_skim(terrain: Terrain, leg: Leg) -> F64? {
  proved require leg.is_finite()
  claim if result is some(start) { 0.0 <= start <= 1.0 and starts_skim(terrain, leg, start) }
  claim has_air_until(terrain, leg, result else 1.0)

  grid = terrain.grid
  if leg.from.z != grid.z.end() or leg.to.z != grid.z.end() { return none }

  rows = visits(grid.y, leg.from.y, leg.to.y)
  columns = visits(grid.x, leg.from.x, leg.to.x)
  var first: F64? = none
  for n, across in columns {
    invariant if first is some(start) { 0.0 <= start <= 1.0 and starts_skim(terrain, leg, start) }
    invariant every done in columns[..n] {
      every j in 0..grid.y.count { skims_no_sooner(terrain, leg, done.cell, j, first else 1.0) }
    }

    first = earliest(first, skim_across(terrain, leg, across, rows))
  }

  first
}

// Returns where the leg first skims rock while it's in one cell of the x axis.
fn skim_across(terrain: Terrain, leg: Leg, across: Visit, rows: [Visit]) -> F64? {
  proved require leg.is_finite() and across.is_exact(terrain.grid.x, leg.from.x, leg.to.x)
  proved require are_visits(rows, terrain.grid.y, leg.from.y, leg.to.y)
  proved require leg.from.z == top(terrain.grid) and leg.to.z == top(terrain.grid)
  claim if result is some(start) { 0.0 <= start <= 1.0 and starts_skim(terrain, leg, start) }
  claim every j in 0..terrain.grid.y.count {
    skims_no_sooner(terrain, leg, across.cell, j, result else 1.0)
  }

  parts = leg.parts_across(terrain.grid, across, rows)
  columns = alongside(terrain.grid.x, leg.from.x, leg.to.x, across.cell)
  var first: F64? = none
  for n, along in parts {
    invariant if first is some(start) { 0.0 <= start <= 1.0 and starts_skim(terrain, leg, start) }
    invariant every done in parts[..n] {
      skims_no_sooner(terrain, leg, across.cell, done.cell, first else 1.0)
    }

    // A leg that touches a column at just one point is on its rim.
    if along.part.is_instant() { continue }
    if is_level_with_top(
      terrain,
      columns,
      alongside(terrain.grid.y, leg.from.y, leg.to.y, along.cell),
    ) {
      first = earliest(first, along.part.enters)
    }
  }

  first
}

// Each range gives the first cell of its axis, and the one after the last.
fn is_level_with_top(terrain: Terrain, columns: (Int, Int), rows: (Int, Int)) -> Bool {
  proved require 0 <= columns.0 and columns.1 <= terrain.grid.x.count
  proved require 0 <= rows.0 and rows.1 <= terrain.grid.y.count
  claim result == every i in columns.0..columns.1 {
    every j in rows.0..rows.1 { ground(terrain, i, j) == top(terrain.grid) }
  }

  for i in columns.0..columns.1 {
    for j in rows.0..rows.1 {
      height = terrain.height(i, j)
      prove identical(height, ground(terrain, i, j))
      if height != terrain.grid.z.end() { return false }
    }
  }

  true
}
