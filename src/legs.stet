// Follows a straight flight through a grid. How far along a leg something happens is a fraction,
// from 0 at its start to 1 at its end.
import ./grids { Axis, Grid }
import ./terrains { Terrain }

// A position in meters, on the grid's own axes.
pub data Point { x: F64, y: F64, z: F64 }

pub data Leg { from: Point, to: Point }

pub fn Leg.length(self) -> F64 { @level_length().hypot(@to.z - @from.z) }

pub fn Leg.level_length(self) -> F64 { (@to.x - @from.x).hypot(@to.y - @from.y) }

pub fn Leg.point_at(self, fraction: F64) -> Point {
  if fraction == 1.0 { return @to }  // The sums below could round to somewhere else.
  Point {
    x: @from.x + fraction * (@to.x - @from.x),
    y: @from.y + fraction * (@to.y - @from.y),
    z: @from.z + fraction * (@to.z - @from.z),
  }
}

// Returns the fraction at which a coordinate that goes from `from` to `to` passes `value`.
fn crossing(from: F64, to: F64, value: F64) -> F64 { (value - from) / (to - from) }

// The part of a leg that's in one cell of an axis, edges included.
pub data Visit { cell: Int, enters: F64, leaves: F64 }

// Returns every cell that a coordinate touches, in order. Two cells in a row work out their shared
// edge in the same way, so rounding leaves no gap between them. A coordinate that stays on an edge
// visits the cells on both sides for the whole leg.
pub fn visits(axis: Axis, from: F64, to: F64) -> List<Visit> {
  (low, high) = (min(from, to), max(from, to))
  if high < axis.start or low > axis.end() { return [] }

  // Rounding can put several edges in one place, and every cell between them is touched.
  var first = axis.cells_before(low)
  while first > 0 and axis.edge(first) == low { first -= 1 }
  last = min(axis.cells_before(high), axis.count - 1)

  var found = List<Visit>()
  for cell in first..=last {
    if from == to {
      found.push(Visit { cell, enters: 0.0, leaves: 1.0 })
    } else {
      (a, b) = (crossing(from, to, axis.edge(cell)), crossing(from, to, axis.edge(cell + 1)))
      found.push(Visit { cell, enters: max(min(a, b), 0.0), leaves: min(max(a, b), 1.0) })
    }
  }

  if to < from { found.reverse() }
  found
}

// Returns the visits that overlap a part of the leg, each cut down to that part.
pub fn during(all: [Visit], part: Visit) -> List<Visit> {
  later = all[all.partition_point(visit => visit.leaves < part.enters)..]
  later[..later.partition_point(visit => visit.enters <= part.leaves)].map(visit => {
    Visit {
      ..visit,
      enters: max(visit.enters, part.enters),
      leaves: min(visit.leaves, part.leaves),
    }
  })
}

// Returns where the leg first goes below the ground of a column that it touches.
pub fn Leg.terrain_entry(self, terrain: Terrain) -> F64? {
  rows = visits(terrain.grid.y, @from.y, @to.y)
  var first: F64? = none
  for across in visits(terrain.grid.x, @from.x, @to.x) {
    for along in during(rows, across) {
      entry = @entry_below(terrain.height(across.cell, along.cell), along) else continue
      first = min(entry, first else entry)
    }
  }

  first
}

// This compares fractions and not heights. Each is rounded only once from round numbers, so a leg
// that exactly grazes an edge gives a tie. The ends are settled by their own heights.
fn Leg.entry_below(self, height: F64, part: Visit) -> F64? {
  level = crossing(@from.z, @to.z, height)
  match (@from.z < height, @to.z < height) {
    (false, false) => none
    (true, true) => part.enters
    (true, false) => if part.enters < level or part.enters == 0.0 { part.enters } else { none }
    (false, true) => if level < part.leaves or part.leaves == 1.0 {
      max(level, part.enters)
    } else {
      none
    }
  }
}

// Returns where the leg first goes beyond the sides or the top of the grid. Going below the bottom
// is entering terrain.
pub fn Leg.grid_exit(self, grid: Grid) -> F64? {
  exits = [
    exit_from(grid.x.start, grid.x.end(), @from.x, @to.x),
    exit_from(grid.y.start, grid.y.end(), @from.y, @to.y),
    exit_from(-F64.infinity(), grid.z.end(), @from.z, @to.z),
  ]

  exits.filter_map(exit => exit).min_by(exit => exit)
}

fn exit_from(low: F64, high: F64, from: F64, to: F64) -> F64? {
  if not low <= from <= high { return 0.0 }
  if low <= to <= high { return none }
  crossing(from, to, if to < low { low } else { high })
}
