// Follows one coordinate of a leg through the cells of its axis.
import ./crossings { crossing, is_finite_move, is_in_cell }
import ./fractions { Part }
import ./grids { Axis }
import ./route_rules { is_alongside }

// The part of a leg that's in one cell of an axis, edges included.
pub data Visit { cell: Int, part: Part }

// The visit is all of the leg that's in its cell, and no more.
pub spec fn Visit.is_exact(self, axis: Axis, from: F64, to: F64) -> Bool {
  0 <= @cell < axis.count and @part.is_sound() and every fraction: F64 {
    @part.covers(fraction) == is_in_cell(axis, from, to, @cell, fraction)
  }
}

pub spec fn is_ordered(all: [Visit]) -> Bool {
  every n in 0..all.size {
    all[n].part.enters <= all[n].part.leaves and every m in n..all.size {
      all[n].part.enters <= all[m].part.enters and all[n].part.leaves <= all[m].part.leaves
    }
  }
}

// Each visit begins where the one before it ends.
pub spec fn is_chain(all: [Visit]) -> Bool {
  every n in 1..all.size { all[n - 1].part.leaves == all[n].part.enters }
}

// The fraction is between the start of the first visit and the end of the last.
pub spec fn is_reached(all: [Visit], fraction: F64) -> Bool {
  all.size > 0 and all[0].part.enters <= fraction <= all[all.size - 1].part.leaves
}

// Returns how far the first n visits have got through a part of the leg.
pub spec fn start_of(all: [Visit], whole: Part, n: Int) -> F64 {
  if 0 < n <= all.size { all[n - 1].part.leaves } else { whole.enters }
}

// The visits make up the whole part, with no gap.
pub spec fn tiles(all: [Visit], whole: Part) -> Bool {
  start_of(all, whole, all.size) == whole.leaves
    and every n, visit in all { visit.part.enters == start_of(all, whole, n) }
}

pub spec fn touches(axis: Axis, from: F64, to: F64, cell: Int) -> Bool {
  0 <= cell < axis.count
    and axis.edge(cell) <= max(from, to)
    and min(from, to) <= axis.edge(cell + 1)
}

// There's an exact visit for each cell that the coordinate touches, in order.
pub spec fn are_visits(all: [Visit], axis: Axis, from: F64, to: F64) -> Bool {
  is_ordered(all)
    and (from == to or is_chain(all))
    and (to < from or every visit in all { visit.cell <= all[all.size - 1].cell })
    and every visit in all { visit.is_exact(axis, from, to) }
    and every cell in 0..axis.count {
      if touches(axis, from, to, cell) {
        any visit in all { visit.cell == cell }
      }
    }
}

// Returns every cell that a coordinate touches, in order. Two cells in a row work out their shared
// edge in the same way, so rounding leaves no gap between them. A coordinate that stays on an edge
// visits the cells on both sides for the whole leg.
pub fn visits(axis: Axis, from: F64, to: F64) -> List<Visit> {
  proved require axis.is_sound() and is_finite_move(from, to)
  claim are_visits(result, axis, from, to)

  (first, end) = touched_cells(axis, from, to)
  found = List.filled_by(
    end - first,
    n => visit_to(axis, from, to, if to < from { end - 1 - n } else { first + n }),
  )
  prove every cell in first..end {
    found[if to < from { end - 1 - cell } else { cell - first }].cell == cell
  }

  prove every n in 0..found.size {
    every m in n..found.size {
      found[n].part.enters <= found[m].part.enters and found[n].part.leaves <= found[m].part.leaves
    }
  } by {
    visits_keep_order(axis, from, to, found[n], found[m])
  }

  prove every n in 1..found.size {
    from == to or found[n - 1].part.leaves == found[n].part.enters
  } by {
    if from != to { neighbors_meet(axis, from, to, found[n - 1], found[n]) }
  }

  found
}

// Returns the first cell that a coordinate touches, and the one after the last.
pub fn touched_cells(axis: Axis, from: F64, to: F64) -> (Int, Int) {
  proved require axis.is_sound() and is_finite_move(from, to)
  claim 0 <= result.0 <= result.1 <= axis.count
  claim every cell in 0..axis.count {
    touches(axis, from, to, cell) == (result.0 <= cell < result.1)
  }

  proof grids.all_edges_rise(axis)
  (low, high) = (min(from, to), max(from, to))
  if high < axis.start or low > axis.end() { return (0, 0) }

  // Rounding can put several edges in one place, and every cell between them is touched.
  var first = axis.cells_before(low)
  while first > 0 and axis.edge(first) == low { first -= 1 }

  (first, min(axis.cells_before(high), axis.count - 1) + 1)
}

// Returns the first cell that a coordinate is in while it crosses `cell`, and the one after the
// last.
pub fn alongside(axis: Axis, from: F64, to: F64, cell: Int) -> (Int, Int) {
  proved require axis.is_sound() and is_finite_move(from, to) and 0 <= cell < axis.count
  claim 0 <= result.0 and result.1 <= axis.count
  claim every other: Int {
    is_alongside(axis, from, to, cell, other) == (result.0 <= other < result.1)
  }

  if from == to { touched_cells(axis, from, to) } else { (cell, cell + 1) }
}

fn visit_to(axis: Axis, from: F64, to: F64, cell: Int) -> Visit {
  proved require axis.is_sound() and is_finite_move(from, to) and touches(axis, from, to, cell)
  claim result.cell == cell and result.is_exact(axis, from, to)

  if from == to { return Visit { cell, part: Part.until(1.0) } }
  proof grids.edges_rise(axis, cell, cell + 1)
  proof crossings.crossings_keep_order(from, to, axis.edge(cell), axis.edge(cell + 1))
  proof crossings.crossing_keeps_to_its_side(from, to, axis.edge(cell))
  proof crossings.crossing_keeps_to_its_side(from, to, axis.edge(cell + 1))
  (a, b) = (crossing(from, to, axis.edge(cell)), crossing(from, to, axis.edge(cell + 1)))
  Visit { cell, part: Part { enters: max(min(a, b), 0.0), leaves: min(max(a, b), 1.0) } }
}

pub spec fn Visit.is_cut_from(self, whole: Visit, part: Part) -> Bool {
  whole.part.overlaps(part)
    and @cell == whole.cell
    and @part.enters == max(whole.part.enters, part.enters)
    and @part.leaves == min(whole.part.leaves, part.leaves)
}

// Returns the visits that overlap a part of the leg, each cut down to that part.
pub fn during(all: [Visit], part: Part) -> List<Visit> {
  proved require is_ordered(all) and part.enters <= part.leaves
  claim every cut in result {
    any visit in all { cut.is_cut_from(visit, part) }
  }

  claim every visit in all {
    if visit.part.overlaps(part) {
      any cut in result { cut.is_cut_from(visit, part) }
    }
  }

  claim if is_chain(all)
      and (part.enters == part.leaves
        or is_reached(all, part.enters) and is_reached(all, part.leaves)) {
    tiles(result, part)
  }

  first = all.partition_point(visit => visit.part.leaves < part.enters)
  end = first + all[first..].partition_point(visit => visit.part.enters <= part.leaves)

  cuts = all[first..end].map(visit => {
    enters = max(visit.part.enters, part.enters)
    leaves = min(visit.part.leaves, part.leaves)
    Visit { ..visit, part: Part { enters, leaves } }
  })

  prove if is_chain(all) and is_reached(all, part.enters) and is_reached(all, part.leaves) {
    first < end
      and all[first].part.enters <= part.enters
      and part.leaves <= all[end - 1].part.leaves
  }

  prove if is_chain(all) { is_chain(cuts) }
  cuts
}

proof fn visits_keep_order(axis: Axis, from: F64, to: F64, a: Visit, b: Visit) {
  require axis.is_sound(),
    is_finite_move(from, to),
    a.is_exact(axis, from, to),
    b.is_exact(axis, from, to)
  require if to < from { a.cell >= b.cell } else { a.cell <= b.cell }
  claim a.part.enters <= b.part.enters and a.part.leaves <= b.part.leaves

  (low, high) = (min(a.cell, b.cell), max(a.cell, b.cell))
  grids.edges_rise(axis, low, high)
  grids.edges_rise(axis, low + 1, high + 1)
  crossings.crossings_keep_order(from, to, axis.edge(low), axis.edge(high))
  crossings.crossings_keep_order(from, to, axis.edge(low + 1), axis.edge(high + 1))
}

proof fn neighbors_meet(axis: Axis, from: F64, to: F64, a: Visit, b: Visit) {
  require axis.is_sound(), is_finite_move(from, to), from != to
  require a.is_exact(axis, from, to), b.is_exact(axis, from, to)
  require b.cell == if to < from { a.cell - 1 } else { a.cell + 1 }
  claim a.part.leaves == b.part.enters

  shared = max(a.cell, b.cell)
  crossings.crossing_keeps_to_its_side(from, to, axis.edge(shared))
}
