// Follows a straight flight through a grid.
part proofs/legs

import ./crossings {
  crossing, is_at_least, is_at_most, is_below, is_between, is_finite_move, is_in_cell,
}
import ./fractions { Part, earliest }
import ./grids { Axis, Grid }
import ./route_rules { ground, is_within }
import ./skims
import ./terrains { Terrain }
import ./visiting { Visit, are_visits, during, visits }

// A position in meters, on the grid's own axes.
pub data Point { x: F64, y: F64, z: F64 }

pub data Leg { from: Point, to: Point }

pub spec fn Leg.is_finite(self) -> Bool {
  is_finite_move(@from.x, @to.x)
    and is_finite_move(@from.y, @to.y)
    and is_finite_move(@from.z, @to.z)
}

pub fn Leg.length(self) -> F64 {
  claim if result.is_finite() { @is_finite() }

  (@to.x - @from.x).hypot(@to.y - @from.y).hypot(@to.z - @from.z)
}

pub fn Leg.point_at(self, fraction: F64) -> Point {
  if fraction == 1.0 { return @to }  // The sums below could round to somewhere else.
  Point {
    x: @from.x + fraction * (@to.x - @from.x),
    y: @from.y + fraction * (@to.y - @from.y),
    z: @from.z + fraction * (@to.z - @from.z),
  }
}

pub spec fn Leg.is_over(self, grid: Grid, i: Int, j: Int, fraction: F64) -> Bool {
  is_in_cell(grid.x, @from.x, @to.x, i, fraction)
    and is_in_cell(grid.y, @from.y, @to.y, j, fraction)
}

// If the leg goes below the ground of column (i, j), it doesn't reach that ground before `entry`.
pub spec fn Leg.spares(self, terrain: Terrain, i: Int, j: Int, entry: F64?) -> Bool {
  height = ground(terrain, i, j)
  every at: F64 {
    every below: F64 {
      if @is_over(terrain.grid, i, j, at)
          and is_at_most(@from.z, @to.z, height, at)
          and @is_over(terrain.grid, i, j, below)
          and is_below(@from.z, @to.z, height, below) {
        entry is some(first) and first <= at
      }
    }
  }
}

// The leg is at or below the ground of a column, and one of its ends is lower than that.
pub spec fn Leg.hits(self, terrain: Terrain, fraction: F64) -> Bool {
  any i in 0..terrain.grid.x.count {
    any j in 0..terrain.grid.y.count {
      @is_over(terrain.grid, i, j, fraction)
        and is_at_most(@from.z, @to.z, ground(terrain, i, j), fraction)
        and min(@from.z, @to.z) < ground(terrain, i, j)
    }
  }
}

// Returns where the leg first goes below the ground of a column that it touches.
pub fn Leg.terrain_entry(self, terrain: Terrain) -> F64? {
  proved require @is_finite()
  claim if result is some(entry) { @hits(terrain, entry) }
  claim every i in 0..terrain.grid.x.count {
    every j in 0..terrain.grid.y.count { @spares(terrain, i, j, result) }
  }

  rows = visits(terrain.grid.y, @from.y, @to.y)
  columns = visits(terrain.grid.x, @from.x, @to.x)
  var first: F64? = none
  for n, across in columns {
    invariant if first is some(entry) { @hits(terrain, entry) }
    invariant every done in columns[..n] {
      every j in 0..terrain.grid.y.count { @spares(terrain, done.cell, j, first) }
    }

    first = earliest(first, @entry_across(terrain, across, rows))
  }

  first
}

// Returns where the leg first goes below the ground while it's in one cell of the x axis.
fn Leg.entry_across(self, terrain: Terrain, across: Visit, rows: [Visit]) -> F64? {
  proved require @is_finite() and across.is_exact(terrain.grid.x, @from.x, @to.x)
  proved require are_visits(rows, terrain.grid.y, @from.y, @to.y)
  claim if result is some(entry) { @hits(terrain, entry) }
  claim every j in 0..terrain.grid.y.count { @spares(terrain, across.cell, j, result) }

  parts = @parts_across(terrain.grid, across, rows)
  var first: F64? = none
  for n, along in parts {
    invariant if first is some(entry) { @hits(terrain, entry) }
    invariant every done in parts[..n] { @spares(terrain, across.cell, done.cell, first) }

    height = terrain.height(across.cell, along.cell)
    prove identical(height, ground(terrain, across.cell, along.cell))
    entry = @entry_below(height, along.part) else continue
    prove @is_over(terrain.grid, across.cell, along.cell, entry)
    first = earliest(first, entry)
  }

  first
}

// Returns the leg's visits to the rows of the grid while it's in one cell of the x axis.
pub fn Leg.parts_across(self, grid: Grid, across: Visit, rows: [Visit]) -> List<Visit> {
  proved require @is_finite() and grid.is_sound() and across.is_exact(grid.x, @from.x, @to.x)
  proved require are_visits(rows, grid.y, @from.y, @to.y)
  claim every along in result {
    along.part.is_sound() and 0 <= along.cell < grid.y.count and every fraction: F64 {
      along.part.covers(fraction) == @is_over(grid, across.cell, along.cell, fraction)
    }
  }

  claim every j in 0..grid.y.count {
    every fraction: F64 {
      if @is_over(grid, across.cell, j, fraction) {
        any along in result { along.cell == j }
      }
    }
  }

  during(rows, across.part)
}

// This compares fractions and not heights. Each is rounded only once from round numbers, so a leg
// that exactly grazes an edge gives a tie. The ends are settled by their own heights.
pub fn Leg.entry_below(self, height: F64, part: Part) -> F64? {
  proved require @is_finite() and not height.is_nan() and part.is_sound()
  claim if result is some(entry) {
    part.covers(entry)
      and is_at_most(@from.z, @to.z, height, entry)
      and min(@from.z, @to.z) < height
  }

  claim every at: F64 {
    every below: F64 {
      if part.covers(at)
          and is_at_most(@from.z, @to.z, height, at)
          and part.covers(below)
          and is_below(@from.z, @to.z, height, below) {
        result is some(entry) and entry <= at
      }
    }
  }

  proof if @from.z != @to.z { crossings.crossing_keeps_to_its_side(@from.z, @to.z, height) }
  level = crossing(@from.z, @to.z, height)
  match (@from.z < height, @to.z < height) {
    (false, false) => none
    (true, true) => part.enters
    (true, false) => if part.enters < level or part.enters == 0.0 { part.enters } else { none }
    (false, true) => if level < part.leaves or part.leaves == 1.0 {
      max(level, part.enters)
    } else {
      none
    }
  }
}

pub spec fn Leg.is_inside(self, grid: Grid, fraction: F64) -> Bool {
  is_between(@from.x, @to.x, grid.x.start, grid.x.end(), fraction)
    and is_between(@from.y, @to.y, grid.y.start, grid.y.end(), fraction)
    and is_at_most(@from.z, @to.z, grid.z.end(), fraction)
}

// Nothing stops the leg before the fraction `end`.
pub spec fn Leg.is_open_until(self, terrain: Terrain, end: F64) -> Bool {
  @is_finite()
    and 0.0 <= end <= 1.0
    and @stays_inside(terrain.grid, end)
    and skims.has_air_until(terrain, self, end)
    and every i in 0..terrain.grid.x.count {
      every j in 0..terrain.grid.y.count { @spares(terrain, i, j, end) }
    }
}

pub spec fn Leg.stays_inside(self, grid: Grid, end: F64) -> Bool {
  end == 0.0
    or is_within(grid, @from) and every fraction: F64 {
      if 0.0 <= fraction <= end { @is_inside(grid, fraction) }
    }
}
