// Follows one coordinate of a box through the cells of its axis.
//
// A box touches a cell just when its leg is in that cell widened by the margins. So the leg itself
// is never shifted, and with no margins every fraction is the one that `visiting` gives.
part proofs/sweeps

import ./crossings { crossing, is_at_least, is_at_most, is_between, is_finite_move }
import ./fractions { Part }
import ./grids { Axis }
import ./route_rules { edge }
import ./visiting { Visit }

// A coordinate that goes from `from` to `to`. Its box reaches `before` toward the start of the
// axis, and `after` toward the end.
pub data Sweep { axis: Axis, from: F64, to: F64, before: F64, after: F64 }

pub spec fn Sweep.is_sound(self) -> Bool {
  @axis.is_sound()
    and is_finite_move(@from, @to)
    and @before.is_finite()
    and @after.is_finite()
    and @before >= 0.0
    and @after >= 0.0
}

pub spec fn Sweep.touches(self, cell: Int, fraction: F64) -> Bool {
  0 <= cell < @axis.count
    and is_between(
      @from,
      @to,
      edge(@axis, cell) - @after,
      edge(@axis, cell + 1) + @before,
      fraction,
    )
}

pub spec fn covers(cut: Part?, fraction: F64) -> Bool {
  cut is some(part) and part.covers(fraction)
}

pub spec fn is_cut_from(cut: Part?, whole: Part) -> Bool {
  part = cut else return true
  part.is_within(whole)
}

// The visit is all of the part in which the box touches its cell, and no more.
pub spec fn Sweep.is_visit(self, visit: Visit, part: Part) -> Bool {
  0 <= visit.cell < @axis.count and visit.part.is_within(part) and every fraction: F64 {
    visit.part.covers(fraction) == (part.covers(fraction) and @touches(visit.cell, fraction))
  }
}

// The box touches a cell while the coordinate is between these two.
pub fn Sweep.low(self, cell: Int) -> F64 { @axis.edge(cell) - @after }

pub fn Sweep.high(self, cell: Int) -> F64 { @axis.edge(cell + 1) + @before }

// The box does more than reach an edge of the cell.
pub fn Sweep.goes_into(self, cell: Int) -> Bool {
  @axis.edge(cell) < @axis.edge(cell + 1)
    and @low(cell) < max(@from, @to)
    and min(@from, @to) < @high(cell)
}

// Cuts a part of the leg down to where the coordinate is at least `value`.
pub fn Sweep.at_least(self, value: F64, part: Part) -> Part? {
  proved require @is_sound() and part.is_sound() and not value.is_nan()
  claim is_cut_from(result, part)
  claim every fraction: F64 {
    covers(result, fraction) == (part.covers(fraction) and is_at_least(@from, @to, value, fraction))
  }

  @cut(part, value, @from >= value, @to >= value)
}

pub fn Sweep.at_most(self, value: F64, part: Part) -> Part? {
  proved require @is_sound() and part.is_sound() and not value.is_nan()
  claim is_cut_from(result, part)
  claim every fraction: F64 {
    covers(result, fraction) == (part.covers(fraction) and is_at_most(@from, @to, value, fraction))
  }

  @cut(part, value, @from <= value, @to <= value)
}

// The ends of the leg are settled by their own values, whatever the fraction rounds to.
fn Sweep.cut(self, part: Part, value: F64, keeps_start: Bool, keeps_end: Bool) -> Part? {
  if keeps_start == keeps_end {
    return if keeps_start { part } else { none }
  }

  level = crossing(@from, @to, value)
  if keeps_start {
    if part.enters <= level { Part { ..part, leaves: min(part.leaves, level) } } else { none }
  } else {
    if level <= part.leaves { Part { ..part, enters: max(part.enters, level) } } else { none }
  }
}

// Cuts a part of the leg down to where the box touches any cell of the axis.
pub fn Sweep.on_axis(self, part: Part) -> Part? {
  proved require @is_sound() and part.is_sound()
  claim is_cut_from(result, part)
  claim every cell in 0..@axis.count {
    every fraction: F64 {
      if part.covers(fraction) and @touches(cell, fraction) { covers(result, fraction) }
    }
  } by {
    touch_is_within(self, 0, cell, @axis.count - 1, fraction)
  }

  @at_most(@high(@axis.count - 1), try @at_least(@low(0), part))
}

// Returns a visit for each cell that the box touches during a part of the leg, cut down to that
// part. They're in the order of their cells.
pub fn Sweep.visits(self, part: Part) -> List<Visit> {
  proved require @is_sound() and part.is_sound()
  claim every visit in result { @is_visit(visit, part) }
  claim every cell in 0..@axis.count {
    every fraction: F64 {
      if part.covers(fraction) and @touches(cell, fraction) {
        any visit in result { visit.cell == cell }
      }
    }
  }

  var found = List<Visit>()
  for cell in @cells_behind(part)..@axis.count {
    invariant every visit in found { @is_visit(visit, part) }

    proof grids.edges_rise(@axis, cell, cell + 1)
    reached = @at_least(@low(cell), part) else {
      prove every later in cell..@axis.count {
        every fraction: F64 { not (part.covers(fraction) and @touches(later, fraction)) }
      } by {
        if @touches(later, fraction) { touch_is_within(self, cell, later, later, fraction) }
      }

      return found
    }

    if @at_most(@high(cell), reached) is some(touching) {
      found.push(Visit { cell, part: touching })
    }
  }

  found
}

// Returns how many cells lie wholly before the box throughout a part of the leg.
fn Sweep.cells_behind(self, part: Part) -> Int {
  proved require @is_sound() and part.is_sound()
  claim 0 <= result <= @axis.count
  claim every cell in 0..result {
    every fraction: F64 { not (part.covers(fraction) and @touches(cell, fraction)) }
  } by {
    if @touches(cell, fraction) { touch_is_within(self, cell, cell, result - 1, fraction) }
  }

  var low = 0, high = @axis.count
  while low < high {
    invariant 0 <= low <= high <= @axis.count
    invariant low == 0 or every fraction: F64 {
      not (part.covers(fraction) and is_at_most(@from, @to, @high(low - 1), fraction))
    }

    middle = low + (high - low) / 2
    proof grids.edges_rise(@axis, middle, middle + 1)
    if @at_most(@high(middle), part) is none { low = middle + 1 } else { high = middle }
  }

  low
}
