// Follows a straight flight through a grid. How far along a leg something happens is a fraction,
// from 0 at its start to 1 at its end.
part proofs/legs

import ./crossings {
  crossing, is_at_least, is_at_most, is_below, is_between, is_finite_move, is_in_cell,
}
import ./grids { Axis, Grid }
import ./route_rules { ground, is_within }
import ./terrains { Terrain }

// A position in meters, on the grid's own axes.
pub data Point { x: F64, y: F64, z: F64 }

pub data Leg { from: Point, to: Point }

pub spec fn Leg.is_finite(self) -> Bool {
  is_finite_move(@from.x, @to.x)
    and is_finite_move(@from.y, @to.y)
    and is_finite_move(@from.z, @to.z)
}

pub fn Leg.length(self) -> F64 {
  claim if result.is_finite() { @is_finite() }

  @level_length().hypot(@to.z - @from.z)
}

pub fn Leg.level_length(self) -> F64 { (@to.x - @from.x).hypot(@to.y - @from.y) }

pub fn Leg.point_at(self, fraction: F64) -> Point {
  if fraction == 1.0 { return @to }  // The sums below could round to somewhere else.
  Point {
    x: @from.x + fraction * (@to.x - @from.x),
    y: @from.y + fraction * (@to.y - @from.y),
    z: @from.z + fraction * (@to.z - @from.z),
  }
}

// The part of a leg that's in one cell of an axis, edges included.
pub data Visit { cell: Int, enters: F64, leaves: F64 }

pub spec fn Visit.covers(self, fraction: F64) -> Bool { @enters <= fraction <= @leaves }

// The visit is all of the leg that's in its cell, and no more.
pub spec fn Visit.is_exact(self, axis: Axis, from: F64, to: F64) -> Bool {
  0 <= @cell < axis.count and 0.0 <= @enters <= @leaves <= 1.0 and every fraction: F64 {
    @covers(fraction) == is_in_cell(axis, from, to, @cell, fraction)
  }
}

pub spec fn is_ordered(all: [Visit]) -> Bool {
  every n in 0..all.size {
    all[n].enters <= all[n].leaves and every m in n..all.size {
      all[n].enters <= all[m].enters and all[n].leaves <= all[m].leaves
    }
  }
}

// Each visit begins where the one before it ends.
pub spec fn is_chain(all: [Visit]) -> Bool {
  every n in 1..all.size { all[n - 1].leaves == all[n].enters }
}

pub spec fn is_reached(all: [Visit], fraction: F64) -> Bool {
  all.size > 0 and all[0].enters <= fraction <= all[all.size - 1].leaves
}

// Returns how far the first n parts of a visit have got.
pub spec fn start_of(parts: [Visit], whole: Visit, n: Int) -> F64 {
  if 0 < n <= parts.size { parts[n - 1].leaves } else { whole.enters }
}

// The parts make up the whole, with no gap.
pub spec fn tiles(parts: [Visit], whole: Visit) -> Bool {
  start_of(parts, whole, parts.size) == whole.leaves
    and every n, part in parts { part.enters == start_of(parts, whole, n) }
}

pub spec fn touches(axis: Axis, from: F64, to: F64, cell: Int) -> Bool {
  0 <= cell < axis.count
    and axis.edge(cell) <= max(from, to)
    and min(from, to) <= axis.edge(cell + 1)
}

pub spec fn are_visits(all: [Visit], axis: Axis, from: F64, to: F64) -> Bool {
  is_ordered(all)
    and (from == to or is_chain(all))
    and (to < from or every visit in all { visit.cell <= all[all.size - 1].cell })
    and every visit in all { visit.is_exact(axis, from, to) }
    and every cell in 0..axis.count {
      if touches(axis, from, to, cell) {
        any visit in all { visit.cell == cell }
      }
    }
}

// Returns every cell that a coordinate touches, in order. Two cells in a row work out their shared
// edge in the same way, so rounding leaves no gap between them. A coordinate that stays on an edge
// visits the cells on both sides for the whole leg.
pub fn visits(axis: Axis, from: F64, to: F64) -> List<Visit> {
  proved require axis.is_sound() and is_finite_move(from, to)
  claim are_visits(result, axis, from, to)

  (first, end) = touched_cells(axis, from, to)
  found = List.filled_by(
    end - first,
    n => visit_to(axis, from, to, if to < from { end - 1 - n } else { first + n }),
  )
  prove every cell in first..end {
    found[if to < from { end - 1 - cell } else { cell - first }].cell == cell
  }

  prove every n in 0..found.size {
    every m in n..found.size {
      found[n].enters <= found[m].enters and found[n].leaves <= found[m].leaves
    }
  } by {
    visits_keep_order(axis, from, to, found[n], found[m])
  }

  prove every n in 1..found.size { from == to or found[n - 1].leaves == found[n].enters } by {
    if from != to { neighbors_meet(axis, from, to, found[n - 1], found[n]) }
  }

  found
}

// Returns the first cell that a coordinate touches, and the one after the last.
fn touched_cells(axis: Axis, from: F64, to: F64) -> (Int, Int) {
  proved require axis.is_sound() and is_finite_move(from, to)
  claim 0 <= result.0 <= result.1 <= axis.count
  claim every cell in 0..axis.count {
    touches(axis, from, to, cell) == (result.0 <= cell < result.1)
  }

  proof grids.all_edges_rise(axis)
  (low, high) = (min(from, to), max(from, to))
  if high < axis.start or low > axis.end() { return (0, 0) }

  // Rounding can put several edges in one place, and every cell between them is touched.
  var first = axis.cells_before(low)
  while first > 0 and axis.edge(first) == low { first -= 1 }

  (first, min(axis.cells_before(high), axis.count - 1) + 1)
}

fn visit_to(axis: Axis, from: F64, to: F64, cell: Int) -> Visit {
  proved require axis.is_sound() and is_finite_move(from, to) and touches(axis, from, to, cell)
  claim result.cell == cell and result.is_exact(axis, from, to)

  if from == to { return Visit { cell, enters: 0.0, leaves: 1.0 } }
  proof grids.edges_rise(axis, cell, cell + 1)
  proof crossings.crossings_keep_order(from, to, axis.edge(cell), axis.edge(cell + 1))
  proof crossings.crossing_keeps_to_its_side(from, to, axis.edge(cell))
  proof crossings.crossing_keeps_to_its_side(from, to, axis.edge(cell + 1))
  (a, b) = (crossing(from, to, axis.edge(cell)), crossing(from, to, axis.edge(cell + 1)))
  Visit { cell, enters: max(min(a, b), 0.0), leaves: min(max(a, b), 1.0) }
}

pub spec fn Visit.overlaps(self, part: Visit) -> Bool {
  @enters <= part.leaves and part.enters <= @leaves
}

pub spec fn Visit.is_cut_from(self, whole: Visit, part: Visit) -> Bool {
  whole.overlaps(part)
    and @cell == whole.cell
    and @enters == max(whole.enters, part.enters)
    and @leaves == min(whole.leaves, part.leaves)
}

// Returns the visits that overlap a part of the leg, each cut down to that part.
pub fn during(all: [Visit], part: Visit) -> List<Visit> {
  proved require is_ordered(all) and part.enters <= part.leaves
  claim every cut in result {
    any visit in all { cut.is_cut_from(visit, part) }
  }

  claim every visit in all {
    if visit.overlaps(part) {
      any cut in result { cut.is_cut_from(visit, part) }
    }
  }

  claim if is_chain(all)
      and (part.enters == part.leaves
        or is_reached(all, part.enters) and is_reached(all, part.leaves)) {
    tiles(result, part)
  }

  first = all.partition_point(visit => visit.leaves < part.enters)
  end = first + all[first..].partition_point(visit => visit.enters <= part.leaves)

  cuts = all[first..end].map(visit => {
    Visit {
      ..visit,
      enters: max(visit.enters, part.enters),
      leaves: min(visit.leaves, part.leaves),
    }
  })

  prove if is_chain(all) and is_reached(all, part.enters) and is_reached(all, part.leaves) {
    first < end and all[first].enters <= part.enters and part.leaves <= all[end - 1].leaves
  }

  prove if is_chain(all) { is_chain(cuts) }
  cuts
}

pub spec fn Leg.is_over(self, grid: Grid, i: Int, j: Int, fraction: F64) -> Bool {
  is_in_cell(grid.x, @from.x, @to.x, i, fraction)
    and is_in_cell(grid.y, @from.y, @to.y, j, fraction)
}

// If the leg goes below the ground of column (i, j), it doesn't reach that ground before `entry`.
pub spec fn Leg.spares(self, terrain: Terrain, i: Int, j: Int, entry: F64?) -> Bool {
  height = ground(terrain, i, j)
  every at: F64 {
    every below: F64 {
      if @is_over(terrain.grid, i, j, at)
          and is_at_most(@from.z, @to.z, height, at)
          and @is_over(terrain.grid, i, j, below)
          and is_below(@from.z, @to.z, height, below) {
        entry is some(first) and first <= at
      }
    }
  }
}

// The leg is at or below the ground of a column, and one of its ends is lower than that.
pub spec fn Leg.hits(self, terrain: Terrain, fraction: F64) -> Bool {
  any i in 0..terrain.grid.x.count {
    any j in 0..terrain.grid.y.count {
      @is_over(terrain.grid, i, j, fraction)
        and is_at_most(@from.z, @to.z, ground(terrain, i, j), fraction)
        and min(@from.z, @to.z) < ground(terrain, i, j)
    }
  }
}

// Returns where the leg first goes below the ground of a column that it touches.
pub fn Leg.terrain_entry(self, terrain: Terrain) -> F64? {
  proved require @is_finite()
  claim if result is some(entry) { @hits(terrain, entry) }
  claim every i in 0..terrain.grid.x.count {
    every j in 0..terrain.grid.y.count { @spares(terrain, i, j, result) }
  }

  rows = visits(terrain.grid.y, @from.y, @to.y)
  columns = visits(terrain.grid.x, @from.x, @to.x)
  var first: F64? = none
  for n, across in columns {
    invariant if first is some(entry) { @hits(terrain, entry) }
    invariant every done in columns[..n] {
      every j in 0..terrain.grid.y.count { @spares(terrain, done.cell, j, first) }
    }

    entry = @entry_across(terrain, across, rows) else continue
    first = min(entry, first else entry)
  }

  first
}

// Returns where the leg first goes below the ground while it's in one cell of the x axis.
fn Leg.entry_across(self, terrain: Terrain, across: Visit, rows: [Visit]) -> F64? {
  proved require @is_finite() and across.is_exact(terrain.grid.x, @from.x, @to.x)
  proved require are_visits(rows, terrain.grid.y, @from.y, @to.y)
  claim if result is some(entry) { @hits(terrain, entry) }
  claim every j in 0..terrain.grid.y.count { @spares(terrain, across.cell, j, result) }

  parts = during(rows, across)
  prove every along in parts {
    0.0 <= along.enters <= along.leaves <= 1.0
      and 0 <= along.cell < terrain.grid.y.count
      and every fraction: F64 {
        along.covers(fraction) == @is_over(terrain.grid, across.cell, along.cell, fraction)
      }
  }

  prove every j in 0..terrain.grid.y.count {
    every fraction: F64 {
      if @is_over(terrain.grid, across.cell, j, fraction) {
        any along in parts { along.cell == j }
      }
    }
  }

  var first: F64? = none
  for n, along in parts {
    invariant if first is some(entry) { @hits(terrain, entry) }
    invariant every done in parts[..n] { @spares(terrain, across.cell, done.cell, first) }

    height = terrain.height(across.cell, along.cell)
    prove identical(height, ground(terrain, across.cell, along.cell))
    entry = @entry_below(height, along) else continue
    prove @is_over(terrain.grid, across.cell, along.cell, entry)
    first = min(entry, first else entry)
  }

  first
}

// This compares fractions and not heights. Each is rounded only once from round numbers, so a leg
// that exactly grazes an edge gives a tie. The ends are settled by their own heights.
fn Leg.entry_below(self, height: F64, part: Visit) -> F64? {
  proved require @is_finite() and height.is_finite() and 0.0 <= part.enters <= part.leaves <= 1.0
  claim if result is some(entry) {
    part.covers(entry)
      and is_at_most(@from.z, @to.z, height, entry)
      and min(@from.z, @to.z) < height
  }

  claim every at: F64 {
    every below: F64 {
      if part.covers(at)
          and is_at_most(@from.z, @to.z, height, at)
          and part.covers(below)
          and is_below(@from.z, @to.z, height, below) {
        result is some(entry) and entry <= at
      }
    }
  }

  proof if @from.z != @to.z { crossings.crossing_keeps_to_its_side(@from.z, @to.z, height) }
  level = crossing(@from.z, @to.z, height)
  match (@from.z < height, @to.z < height) {
    (false, false) => none
    (true, true) => part.enters
    (true, false) => if part.enters < level or part.enters == 0.0 { part.enters } else { none }
    (false, true) => if level < part.leaves or part.leaves == 1.0 {
      max(level, part.enters)
    } else {
      none
    }
  }
}

pub spec fn Leg.is_inside(self, grid: Grid, fraction: F64) -> Bool {
  is_between(@from.x, @to.x, grid.x.start, grid.x.end(), fraction)
    and is_between(@from.y, @to.y, grid.y.start, grid.y.end(), fraction)
    and is_at_most(@from.z, @to.z, grid.z.end(), fraction)
}

// Nothing stops the leg before the fraction `end`.
pub spec fn Leg.is_open_until(self, terrain: Terrain, end: F64) -> Bool {
  @is_finite()
    and 0.0 <= end <= 1.0
    and @stays_inside(terrain.grid, end)
    and every i in 0..terrain.grid.x.count {
      every j in 0..terrain.grid.y.count { @spares(terrain, i, j, end) }
    }
}

pub spec fn Leg.stays_inside(self, grid: Grid, end: F64) -> Bool {
  end == 0.0
    or is_within(grid, @from) and every fraction: F64 {
      if 0.0 <= fraction <= end { @is_inside(grid, fraction) }
    }
}

// The coordinate is at or past `low` or `high`, and one of its ends is beyond that.
pub spec fn is_leaving(low: F64, high: F64, from: F64, to: F64, fraction: F64) -> Bool {
  is_at_most(from, to, low, fraction) and min(from, to) < low
    or is_at_least(from, to, high, fraction) and max(from, to) > high
}

pub spec fn Leg.leaves(self, grid: Grid, fraction: F64) -> Bool {
  is_leaving(grid.x.start, grid.x.end(), @from.x, @to.x, fraction)
    or is_leaving(grid.y.start, grid.y.end(), @from.y, @to.y, fraction)
    or is_leaving(-F64.infinity(), grid.z.end(), @from.z, @to.z, fraction)
}

// Returns where the leg first goes beyond the sides or the top of the grid. Going below the bottom
// is entering terrain.
pub fn Leg.grid_exit(self, grid: Grid) -> F64? {
  proved require @is_finite() and grid.is_sound()
  claim (result is none) == (is_within(grid, @from) and is_within(grid, @to))
  claim if result is some(exit) { 0.0 <= exit <= 1.0 and @leaves(grid, exit) }
  claim @stays_inside(grid, result else 1.0)

  exits = [
    exit_from(grid.x.start, grid.x.end(), @from.x, @to.x),
    exit_from(grid.y.start, grid.y.end(), @from.y, @to.y),
    exit_from(-F64.infinity(), grid.z.end(), @from.z, @to.z),
  ]

  exits.filter_map(exit => exit).min_by(exit => exit)
}

fn exit_from(low: F64, high: F64, from: F64, to: F64) -> F64? {
  proved require is_finite_move(from, to) and not low.is_nan() and not high.is_nan()
  claim (result is none) == (low <= from <= high and low <= to <= high)
  claim if result is some(exit) { 0.0 <= exit <= 1.0 and is_leaving(low, high, from, to, exit) }
  claim if low <= from <= high {
    every fraction: F64 {
      if 0.0 <= fraction <= (result else 1.0) { is_between(from, to, low, high, fraction) }
    }
  } else {
    result == 0.0
  }

  proof if from != to {
    crossings.crossing_keeps_to_its_side(from, to, low)
    crossings.crossing_keeps_to_its_side(from, to, high)
  }

  if not low <= from <= high { return 0.0 }
  if low <= to <= high { return none }
  crossing(from, to, if to < low { low } else { high })
}
