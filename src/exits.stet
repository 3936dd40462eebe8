// Finds where a leg, or the box around it, first leaves the grid: by a side, by the top, or onto
// rock with no air over it. Going below the bottom is entering terrain, and isn't an exit.
part proofs/exits

import ./corridor_rules
import ./crossings { crossing, is_at_least, is_at_most, is_between, is_finite_move }
import ./fractions { earliest }
import ./grids { Grid }
import ./lanes { Contact, Lane }
import ./legs { Leg, Point }
import ./margins { Margins }
import ./route_rules { is_on_map, is_within, point_on }
import ./skims
import ./terrains { Terrain }

// The coordinate is at or past `low` or `high`, and one of its ends is beyond that.
spec fn is_leaving(low: F64, high: F64, from: F64, to: F64, fraction: F64) -> Bool {
  is_at_most(from, to, low, fraction) and min(from, to) < low
    or is_at_least(from, to, high, fraction) and max(from, to) > high
}

pub spec fn leaves(grid: Grid, leg: Leg, fraction: F64) -> Bool {
  is_leaving(grid.x.start, grid.x.end(), leg.from.x, leg.to.x, fraction)
    or is_leaving(grid.y.start, grid.y.end(), leg.from.y, leg.to.y, fraction)
    or is_leaving(-F64.infinity(), grid.z.end(), leg.from.z, leg.to.z, fraction)
}

pub spec fn is_exit(terrain: Terrain, leg: Leg, fraction: F64) -> Bool {
  leaves(terrain.grid, leg, fraction) or skims.runs_out_of_air(terrain, leg, fraction)
}

pub fn first_exit(terrain: Terrain, leg: Leg) -> F64? {
  proved require leg.is_finite()
  claim if result is some(exit) { 0.0 <= exit <= 1.0 and is_exit(terrain, leg, exit) }
  claim if result is none {
    is_within(terrain.grid, leg.from) and is_within(terrain.grid, leg.to)
  }

  claim leg.stays_inside(terrain.grid, result else 1.0)

  earliest(Bounds.of(terrain.grid).exit(leg), skims.air_exit(terrain, leg))
}

pub spec fn is_box_inside(grid: Grid, lane: Lane, fraction: F64) -> Bool {
  (from, to, level) = (lane.leg.from, lane.leg.to, lane.margins.level)
  is_between(from.x, to.x, grid.x.start + level, grid.x.end() - level, fraction)
    and is_between(from.y, to.y, grid.y.start + level, grid.y.end() - level, fraction)
    and is_at_most(from.z, to.z, grid.z.end() - lane.margins.above, fraction)
}

pub spec fn box_stays_inside(grid: Grid, lane: Lane, end: F64) -> Bool {
  every fraction: F64 {
    if 0.0 <= fraction < end { is_box_inside(grid, lane, fraction) }
  }
}

spec fn box_leaves(grid: Grid, lane: Lane, fraction: F64) -> Bool {
  (from, to, level) = (lane.leg.from, lane.leg.to, lane.margins.level)
  is_leaving(grid.x.start + level, grid.x.end() - level, from.x, to.x, fraction)
    or is_leaving(grid.y.start + level, grid.y.end() - level, from.y, to.y, fraction)
    or is_leaving(-F64.infinity(), grid.z.end() - lane.margins.above, from.z, to.z, fraction)
}

pub spec fn is_box_exit(terrain: Terrain, lane: Lane, fraction: F64) -> Bool {
  0.0 <= fraction <= 1.0
    and (box_leaves(terrain.grid, lane, fraction)
      or skims.box_runs_out_of_air(terrain, lane, fraction))
}

pub fn first_box_exit(terrain: Terrain, lane: Lane, contacts: [Contact]) -> F64? {
  proved require lane.is_sound() and lane.has_contacts(contacts, terrain.grid, 1.0)
  claim if result is some(exit) { is_box_exit(terrain, lane, exit) }
  claim box_stays_inside(terrain.grid, lane, result else 1.0)

  bounds = Bounds.of(terrain.grid).narrowed_by(lane.margins)
  earliest(bounds.exit(lane.leg), skims.box_air_exit(terrain, lane, contacts))
}

// The sides and the top that a leg has to keep within.
data Bounds { west: F64, east: F64, south: F64, north: F64, top: F64 }

fn Bounds.of(grid: Grid) -> Bounds {
  Grid { x, y, z } = grid
  Bounds { west: x.start, east: x.end(), south: y.start, north: y.end(), top: z.end() }
}

// A box is within the bounds just when its leg is within these.
fn Bounds.narrowed_by(self, margins: Margins) -> Bounds {
  Bounds {
    west: @west + margins.level,
    east: @east - margins.level,
    south: @south + margins.level,
    north: @north - margins.level,
    top: @top - margins.above,
  }
}

spec fn Bounds.is_sound(self) -> Bool {
  not (@west.is_nan() or @east.is_nan() or @south.is_nan() or @north.is_nan() or @top.is_nan())
}

spec fn Bounds.holds(self, point: Point) -> Bool {
  @west <= point.x <= @east and @south <= point.y <= @north and point.z <= @top
}

// Returns where the leg first goes beyond the bounds.
fn Bounds.exit(self, leg: Leg) -> F64? {
  proved require @is_sound() and leg.is_finite()
  claim (result is none) == (@holds(leg.from) and @holds(leg.to))

  x = exit_from(@west, @east, leg.from.x, leg.to.x)
  y = exit_from(@south, @north, leg.from.y, leg.to.y)
  z = exit_from(-F64.infinity(), @top, leg.from.z, leg.to.z)
  earliest(earliest(x, y), z)
}

fn exit_from(low: F64, high: F64, from: F64, to: F64) -> F64? {
  proved require is_finite_move(from, to) and not low.is_nan() and not high.is_nan()
  claim (result is none) == (low <= from <= high and low <= to <= high)
  claim if result is some(exit) { 0.0 <= exit <= 1.0 and is_leaving(low, high, from, to, exit) }
  claim if low <= from <= high {
    every fraction: F64 {
      if 0.0 <= fraction <= (result else 1.0) { is_between(from, to, low, high, fraction) }
    }
  } else {
    result == 0.0
  }

  proof if from != to {
    crossings.crossing_keeps_to_its_side(from, to, low)
    crossings.crossing_keeps_to_its_side(from, to, high)
  }

  if not low <= from <= high { return 0.0 }
  if low <= to <= high { return none }
  crossing(from, to, if to < low { low } else { high })
}
