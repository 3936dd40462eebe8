// Decides when the solver stops.
//
// The solver works in searches of several cycles each, and the winds' worst imbalance is measured
// between them. It goes on for as long as the winds miss the tolerance and more work could help:
// - The last search has to have lowered the imbalance. If not, rounding swallowed its correction.
// - The caller's limit has to allow another cycle.
// - Once rounding could account for all that's left, only a grace of a few more cycles is given.

// Every imbalance here is in the tolerance's own units, and is that of the worst open cell.
pub type StoppingRule {
  tolerance: F64,
  max_cycles: Int,
  pub readonly cycles: Int = 0,
  // The imbalance that was measured before this search, and how much of it rounding could explain.
  measured: F64 = F64.infinity(),
  rounding: F64 = 0.0,
  // The count of cycles at which the grace runs out. It's none while there's more than rounding.
  grace_end: Int? = none,
}

pub fn StoppingRule.new(tolerance: F64, max_cycles: Int) -> StoppingRule {
  StoppingRule { tolerance, max_cycles }
}

// Says whether to begin a search from winds that have this imbalance. One that has overflowed never
// gets a search. `find_rounding` reads the whole grid, so it's only called if the answer needs it.
pub fn StoppingRule.begins_search(edit self, measured: F64, find_rounding: fn() -> F64) -> Bool {
  if not (@tolerance < measured < @measured and @cycles < @max_cycles) { return false }
  (@measured, @rounding) = (measured, find_rounding())

  // A grace is begun on a search's estimate, which can drift far below the truth, and on the
  // rounding of cells that may since have been balanced. If there turns out to be real progress
  // left to make, the grace came too soon and is called off.
  if measured > @rounding { @grace_end = none }
  @has_cycles_left()
}

// Says whether a search that estimates this imbalance may run another cycle, and counts it if so.
pub fn StoppingRule.begins_cycle(edit self, estimated: F64) -> Bool {
  if not @has_cycles_left() { return false }
  if estimated <= @rounding and @grace_end is none { @grace_end = @cycles + grace_after(@cycles) }
  @cycles += 1
  true
}

fn StoppingRule.has_cycles_left(self) -> Bool {
  @cycles < @max_cycles and not (@grace_end is some(end) and @cycles >= end)
}

// The level of rounding is only a bound, so a little more can often be gained below it. That takes
// longer where the ground has been slow.
fn grace_after(cycles: Int) -> Int { 12 + cycles / 8 }
