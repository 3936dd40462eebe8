// How far along a leg something happens is a fraction, from 0 at its start to 1 at its end.

// Returns the earlier of two fractions, or the only one. The first wins a tie, even of 0 with -0.
pub fn earliest(a: F64?, b: F64?) -> F64? {
  first = a else return b
  second = b else return a
  if second < first { b } else { a }
}

// The part of a leg between two fractions, which are included. It may be a single point.
pub data Part { enters: F64, leaves: F64 }

// Returns the part from the start of a leg to the fraction `end`.
pub fn Part.until(end: F64) -> Part { Part { enters: 0.0, leaves: end } }

pub fn Part.is_instant(self) -> Bool { @enters == @leaves }

pub spec fn Part.is_sound(self) -> Bool { 0.0 <= @enters <= @leaves <= 1.0 }

pub spec fn Part.covers(self, fraction: F64) -> Bool { @enters <= fraction <= @leaves }

pub spec fn Part.is_within(self, whole: Part) -> Bool {
  whole.enters <= @enters <= @leaves <= whole.leaves
}

pub spec fn Part.overlaps(self, other: Part) -> Bool {
  @enters <= other.leaves and other.enters <= @leaves
}
