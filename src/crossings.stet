// Where one coordinate of a leg is, in terms of the fractions at which it passes given values.
// Comparing those is exact, so the claims about legs are stated this way.
import ./grids { Axis }
import ./route_rules { along, map_limit, micrometer }

// Returns the fraction at which a coordinate that goes from `from` to `to` passes `value`.
pub fn crossing(from: F64, to: F64, value: F64) -> F64 { (value - from) / (to - from) }

pub spec fn is_finite_move(from: F64, to: F64) -> Bool {
  from.is_finite() and to.is_finite() and (to - from).is_finite()
}

pub spec fn is_at_least(from: F64, to: F64, value: F64, fraction: F64) -> Bool {
  if from >= value {
    to >= value or fraction <= crossing(from, to, value)
  } else {
    to >= value and fraction >= crossing(from, to, value)
  }
}

pub spec fn is_at_most(from: F64, to: F64, value: F64, fraction: F64) -> Bool {
  if from <= value {
    to <= value or fraction <= crossing(from, to, value)
  } else {
    to <= value and fraction >= crossing(from, to, value)
  }
}

// The ends of a leg are settled by their own values, whatever their fractions round to.
pub spec fn is_below(from: F64, to: F64, value: F64, fraction: F64) -> Bool {
  not is_at_least(from, to, value, fraction)
    or fraction == 0.0 and from < value
    or fraction == 1.0 and to < value
}

pub spec fn is_between(from: F64, to: F64, low: F64, high: F64, fraction: F64) -> Bool {
  0.0 <= fraction <= 1.0
    and is_at_least(from, to, low, fraction)
    and is_at_most(from, to, high, fraction)
}

pub spec fn is_in_cell(axis: Axis, from: F64, to: F64, cell: Int, fraction: F64) -> Bool {
  0 <= cell < axis.count and is_between(from, to, axis.edge(cell), axis.edge(cell + 1), fraction)
}

// Rounding never puts two crossings in the wrong order.
pub proof fn crossings_keep_order(from: F64, to: F64, low: F64, high: F64) {
  require is_finite_move(from, to), low <= high
  claim if from < to { crossing(from, to, low) <= crossing(from, to, high) }
  claim if from > to { crossing(from, to, low) >= crossing(from, to, high) }
}

// Nor does it move a crossing past an end of the leg.
pub proof fn crossing_keeps_to_its_side(from: F64, to: F64, value: F64) {
  require is_finite_move(from, to), from != to, not value.is_nan()

  spec fraction = crossing(from, to, value)

  claim if from < to and value >= from or from > to and value <= from { fraction >= 0.0 }
  claim if from < to and value <= from or from > to and value >= from { fraction <= 0.0 }
  claim if from < to and value >= to or from > to and value <= to { fraction >= 1.0 }
  claim if from < to and value <= to or from > to and value >= to { fraction <= 1.0 }

  crossings_keep_order(from, to, min(from, value), max(from, value))
  crossings_keep_order(from, to, min(to, value), max(to, value))
  prove crossing(from, to, from) == 0.0 and crossing(from, to, to) == 1.0
}

pub proof fn below_is_at_most(from: F64, to: F64, value: F64, fraction: F64) {
  require is_finite_move(from, to), not value.is_nan(), 0.0 <= fraction <= 1.0
  claim if is_below(from, to, value, fraction) { is_at_most(from, to, value, fraction) }

  if from != to { crossing_keeps_to_its_side(from, to, value) }
}

pub proof fn ends_are_where_they_lie(from: F64, to: F64, low: F64, high: F64) {
  require is_finite_move(from, to)
  claim if low <= from <= high { is_between(from, to, low, high, 0.0) }
  claim if low <= to <= high { is_between(from, to, low, high, 1.0) }

  if from != to and low <= high {
    crossing_keeps_to_its_side(from, to, low)
    crossing_keeps_to_its_side(from, to, high)
  }
}

// Comparing fractions agrees with comparing meters, to within a micrometer.
pub proof fn fractions_match_meters(from: F64, to: F64, value: F64, fraction: F64) {
  require from.abs() <= map_limit, to.abs() <= map_limit, 0.0 <= fraction <= 1.0

  spec position = along(from, to, fraction)

  claim if is_at_least(from, to, value, fraction) { position + micrometer >= value }
  claim if is_at_most(from, to, value, fraction) { position - micrometer <= value }

  prove min(from, to) <= position + micrometer and position - micrometer <= max(from, to) by {
    cases from <= to
  }

  if min(from, to) <= value <= max(from, to) and from != to {
    level = crossing(from, to, value)
    crossing_keeps_to_its_side(from, to, value)
    if to - from >= 1e-9 {
      prove (from + level * (to - from) - value).abs() <= 4e-7
      prove (from + fraction * (to - from) - position).abs() <= 4e-7
      prove if fraction <= level { from + fraction * (to - from) <= from + level * (to - from) }
      prove if fraction >= level { from + fraction * (to - from) >= from + level * (to - from) }
    } else if to - from <= -1e-9 {
      prove (from + level * (to - from) - value).abs() <= 4e-7
      prove (from + fraction * (to - from) - position).abs() <= 4e-7
      prove if fraction <= level { from + fraction * (to - from) >= from + level * (to - from) }
      prove if fraction >= level { from + fraction * (to - from) <= from + level * (to - from) }
    } else {
      prove (position - value).abs() <= 4e-7
    }
  }
}

// Returns a cell that the coordinate is in, out of the first `count`.
pub spec fn cell_at(axis: Axis, from: F64, to: F64, fraction: F64, count: Int) -> Int {
  require axis.is_sound(), is_finite_move(from, to), 1 <= count <= axis.count
  require is_between(from, to, axis.edge(0), axis.edge(count), fraction)
  claim is_in_cell(axis, from, to, result, fraction)

  if is_at_least(from, to, axis.edge(count - 1), fraction) { return count - 1 }
  proof grids.edges_rise(axis, count - 1, count)
  proof if from != to { crossing_keeps_to_its_side(from, to, axis.edge(count - 1)) }
  cell_at(axis, from, to, fraction, count - 1)
}

// Returns a cell, out of the first `count`, that the coordinate is in from `fraction` until a later
// fraction, and that later one.
pub spec fn cell_ahead(
  axis: Axis,
  from: F64,
  to: F64,
  fraction: F64,
  end: F64,
  count: Int,
) -> (Int, F64) {
  require axis.is_sound(), is_finite_move(from, to), 1 <= count <= axis.count, fraction < end
  require is_between(from, to, axis.edge(0), axis.edge(count), fraction)
  require is_between(from, to, axis.edge(0), axis.edge(count), end)
  claim fraction < result.1 <= end
  claim is_in_cell(axis, from, to, result.0, fraction)
    and is_in_cell(axis, from, to, result.0, result.1)

  low = axis.edge(count - 1)
  if is_at_least(from, to, low, fraction) and is_at_least(from, to, low, end) {
    return (count - 1, end)
  }

  proof grids.edges_rise(axis, count - 1, count)
  proof if from != to { crossing_keeps_to_its_side(from, to, low) }
  if is_at_most(from, to, low, fraction) and is_at_most(from, to, low, end) {
    return cell_ahead(axis, from, to, fraction, end, count - 1)
  }

  level = crossing(from, to, low)
  if to < from {
    (count - 1, level)
  } else {
    cell_ahead(axis, from, to, fraction, level, count - 1)
  }
}
