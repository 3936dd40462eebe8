// Lemmas about sweeps.
part of sweeps

// A box that touches a cell has reached each earlier one, and hasn't passed any later one.
proof fn touch_is_within(sweep: Sweep, first: Int, cell: Int, last: Int, fraction: F64) {
  require sweep.is_sound(), 0 <= first <= cell <= last < sweep.axis.count
  require sweep.touches(cell, fraction)
  claim is_between(sweep.from, sweep.to, sweep.low(first), sweep.high(last), fraction)

  grids.edges_rise(sweep.axis, first, cell)
  grids.edges_rise(sweep.axis, cell + 1, last + 1)
  prove sweep.low(first) <= sweep.low(cell)
  prove sweep.high(cell) <= sweep.high(last)
  prove is_between(sweep.from, sweep.to, sweep.low(cell), sweep.high(cell), fraction)
  wider_holds_more(sweep.from, sweep.to, sweep.low(first), sweep.low(cell), fraction)
  wider_holds_more(sweep.from, sweep.to, sweep.high(cell), sweep.high(last), fraction)
}

proof fn wider_holds_more(from: F64, to: F64, low: F64, high: F64, fraction: F64) {
  require is_finite_move(from, to), low <= high, 0.0 <= fraction <= 1.0
  claim if is_at_least(from, to, high, fraction) { is_at_least(from, to, low, fraction) }
  claim if is_at_most(from, to, low, fraction) { is_at_most(from, to, high, fraction) }

  crossings.crossings_keep_order(from, to, low, high)
}
