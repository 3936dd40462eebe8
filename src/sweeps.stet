// Follows one coordinate of a box through the cells of its axis.
//
// A box touches a cell just when its leg is in that cell widened by the margins. So the leg itself
// is never shifted, and with no margins every fraction is the one that `visiting` gives.
import ./crossings { crossing }
import ./grids { Axis }
import ./visiting { Visit }

// A coordinate that goes from `from` to `to`. Its box reaches `before` toward the start of the
// axis, and `after` toward the end.
pub data Sweep { axis: Axis, from: F64, to: F64, before: F64, after: F64 }

// The box touches a cell while the coordinate is between these two.
pub fn Sweep.low(self, cell: Int) -> F64 { @axis.edge(cell) - @after }

pub fn Sweep.high(self, cell: Int) -> F64 { @axis.edge(cell + 1) + @before }

// The box does more than reach an edge of the cell.
pub fn Sweep.goes_into(self, cell: Int) -> Bool {
  @axis.edge(cell) < @axis.edge(cell + 1)
    and @low(cell) < max(@from, @to)
    and min(@from, @to) < @high(cell)
}

// Cuts a part of the leg down to where the coordinate is at least `value`.
pub fn Sweep.at_least(self, value: F64, part: Visit) -> Visit? {
  @cut(part, value, @from >= value, @to >= value)
}

pub fn Sweep.at_most(self, value: F64, part: Visit) -> Visit? {
  @cut(part, value, @from <= value, @to <= value)
}

// The ends of the leg are settled by their own values, whatever the fraction rounds to.
fn Sweep.cut(self, part: Visit, value: F64, keeps_start: Bool, keeps_end: Bool) -> Visit? {
  if keeps_start == keeps_end {
    return if keeps_start { part } else { none }
  }

  level = crossing(@from, @to, value)
  if keeps_start {
    if part.enters <= level { Visit { ..part, leaves: min(part.leaves, level) } } else { none }
  } else {
    if level <= part.leaves { Visit { ..part, enters: max(part.enters, level) } } else { none }
  }
}

// Cuts a part of the leg down to where the box touches any cell of the axis.
pub fn Sweep.on_axis(self, part: Visit) -> Visit? {
  @at_most(@high(@axis.count - 1), try @at_least(@low(0), part))
}

fn Sweep.visit_to(self, cell: Int, part: Visit) -> Visit? {
  @at_most(@high(cell), try @at_least(@low(cell), Visit { ..part, cell }))
}

// Returns a visit for each cell that the box touches during a part of the leg, cut down to that
// part. They're in the order of their cells.
pub fn Sweep.visits(self, part: Visit) -> List<Visit> {
  first = first_where(@axis.count, cell => @at_most(@high(cell), part) is not none)
  end = first_where(@axis.count, cell => @at_least(@low(cell), part) is none)

  var found = List<Visit>()
  for cell in first..end {
    if @visit_to(cell, part) is some(visit) { found.push(visit) }
  }

  found
}

// Returns the first cell that passes a test, or `count` if none does. Every cell after one that
// passes has to pass too.
fn first_where(count: Int, passes: pure fn(Int) -> Bool) -> Int {
  var low = 0, high = count
  while low < high {
    middle = low + (high - low) / 2
    if passes(middle) { high = middle } else { low = middle + 1 }
  }

  low
}
