// The room that a corridor leaves around one of its legs.
import ./corridor_rules

// How many meters a drone may stray from a leg. Each place on the leg has a box, surface included,
// that reaches `level` east, west, north and south, whatever the heading, and the others down and
// up.
pub data Margins { level: F64, below: F64, above: F64 }

pub fn Margins.are_valid(self) -> Bool {
  claim result == corridor_rules.are_sound(self)

  [@level, @below, @above].all(margin => margin.is_finite() and margin >= 0.0)
}

pub fn Margins.are_zero(self) -> Bool { @level == 0.0 and @below == 0.0 and @above == 0.0 }
