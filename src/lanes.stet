// Follows the box around a leg over the columns of a grid.
part proofs/lanes

import ./corridor_rules
import ./crossings
import ./fractions { Part }
import ./grids { Grid }
import ./legs { Leg }
import ./margins { Margins }
import ./route_rules { edge, ground, is_on_map, point_on }
import ./sweeps { Sweep }
import ./terrains { Terrain }

// One leg of a corridor.
pub data Lane { leg: Leg, margins: Margins }

pub spec fn Lane.is_sound(self) -> Bool { @leg.is_finite() and corridor_rules.are_sound(@margins) }

pub fn Lane.x(self, grid: Grid) -> Sweep {
  Sweep {
    axis: grid.x,
    from: @leg.from.x,
    to: @leg.to.x,
    before: @margins.level,
    after: @margins.level,
  }
}

pub fn Lane.y(self, grid: Grid) -> Sweep {
  Sweep {
    axis: grid.y,
    from: @leg.from.y,
    to: @leg.to.y,
    before: @margins.level,
    after: @margins.level,
  }
}

pub fn Lane.z(self, grid: Grid) -> Sweep {
  Sweep {
    axis: grid.z,
    from: @leg.from.z,
    to: @leg.to.z,
    before: @margins.below,
    after: @margins.above,
  }
}

pub spec fn Lane.is_over(self, grid: Grid, i: Int, j: Int, fraction: F64) -> Bool {
  @x(grid).touches(i, fraction) and @y(grid).touches(j, fraction)
}

// The part of a leg in which its box touches column (i, j). It may be a single point.
pub data Contact { i: Int, j: Int, part: Part }

// The contact is all of the lane that's over its column up to the fraction `end`, and no more.
pub spec fn Contact.is_exact(self, lane: Lane, grid: Grid, end: F64) -> Bool {
  grid.has_column(@i, @j) and 0.0 <= @part.enters <= @part.leaves <= end and every fraction: F64 {
    @part.covers(fraction) == (fraction <= end and lane.is_over(grid, @i, @j, fraction))
  }
}

pub spec fn has_column(all: [Contact], i: Int, j: Int) -> Bool {
  any contact in all { contact.i == i and contact.j == j }
}

pub spec fn Lane.has_row(self, all: [Contact], grid: Grid, end: F64, j: Int) -> Bool {
  every i in 0..grid.x.count {
    every fraction: F64 {
      if fraction <= end and @is_over(grid, i, j, fraction) { has_column(all, i, j) }
    }
  }
}

// There's an exact contact for each column that the box touches up to the fraction `end`.
pub spec fn Lane.has_contacts(self, all: [Contact], grid: Grid, end: F64) -> Bool {
  every contact in all { contact.is_exact(self, grid, end) }
    and every j in 0..grid.y.count { @has_row(all, grid, end, j) }
}

// Returns every column that the box touches up to the fraction `end`, row by row.
pub fn Lane.contacts(self, grid: Grid, end: F64) -> List<Contact> {
  proved require @is_sound() and grid.is_sound() and 0.0 <= end <= 1.0
  claim @has_contacts(result, grid, end)

  (x, y) = (@x(grid), @y(grid))
  var found = List<Contact>()

  // Rows that the box only passes while it's east or west of the grid would be wasted work.
  beside = x.on_axis(Part.until(end)) else return found
  rows = y.visits(beside)
  for n, row in rows {
    invariant every contact in found { contact.is_exact(self, grid, end) }
    invariant every done in rows[..n] { @has_row(found, grid, end, done.cell) }

    prove y.is_visit(row, beside)
    columns = x.visits(row.part)
    for m, visit in columns {
      invariant every done in rows[..n] { @has_row(found, grid, end, done.cell) }
      invariant every done in columns[..m] { has_column(found, done.cell, row.cell) }

      contact = Contact { i: visit.cell, j: row.cell, part: visit.part }
      prove contact.is_exact(self, grid, end)
      found.push(contact)
    }

    prove @has_row(found, grid, end, row.cell)
  }

  found
}

pub spec fn Lane.rest(self, terrain: Terrain, i: Int, j: Int) -> F64 {
  ground(terrain, i, j) + @margins.below
}

// Returns how high the leg has to be for its box to rest on a column's ground.
pub fn Lane.resting_height(self, terrain: Terrain, contact: Contact) -> F64 {
  proved require @is_sound() and terrain.grid.has_column(contact.i, contact.j)
  claim identical(result, @rest(terrain, contact.i, contact.j)) and not result.is_nan()

  terrain.height(contact.i, contact.j) + @margins.below
}
