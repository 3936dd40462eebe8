// Finds the worst winds in the boxes around a leg.
//
// Inside a cell, each component of the wind is linear along its own axis. So at any place, the
// worst winds are at corners of the part of the box that's in the cell. Those corners move in
// straight lines, and only turn when a side of the box passes a face. So it's enough to look where
// the box reaches the cell, where it leaves, and at those turns.
part proofs/lane_winds

import ./adjust_rules
import ./corridor_rules
import ./corridor_wind_rules { Air, Kind, is_component, is_in_both, is_in_box, speed_of }
import ./crossings { is_at_least, is_at_most }
import ./fields { Faces, Field, Heading, crosswind, heading_of, share, tailwind }
import ./fractions { Part }
import ./grids { Axis, Cell }
import ./lanes { Lane }
import ./legs { Leg, Point }
import ./route_rules { along, edge, map_limit, micrometer }
import ./routes { Course, Flag, Place }
import ./survey_rules { are_usable }
import ./sweeps { Sweep }
import ./terrains { Terrain }

pub data WorstWind {
  // Meters a second.
  speed: F64,
  // The first place on the route whose box has this wind.
  place: Place,
  // A point of that box where it blows.
  point: Point,
}

// The worst winds anywhere in a leg's boxes, as far as the flag.
pub data LegWinds {
  // The level wind against the leg's heading. A tailwind is negative. A leg with no heading gets 0.
  headwind: WorstWind,
  // The level wind across the heading, from either side. A leg with no heading gets all of it.
  crosswind: WorstWind,
  // An updraft is negative.
  downdraft: WorstWind,
}

// Returns the worst winds before the fraction `end`, or none if no cell counts.
pub fn worst_winds(
  terrain: Terrain,
  field: Field,
  course: Course,
  lane: Lane,
  end: F64,
) -> LegWinds? {
  proved require lane.is_sound() and identical(field.grid, terrain.grid) and 0.0 <= end <= 1.0
  claim if are_usable(field.grid, field.u, field.v, field.w) { succeeds }
  claim if succeeds and result is some(winds) {
    is_met(terrain, field, course, lane, end, :headwind, winds.headwind)
      and is_met(terrain, field, course, lane, end, :crosswind, winds.crosswind)
      and is_met(terrain, field, course, lane, end, :downdraft, winds.downdraft)
  }

  grid = terrain.grid
  heading = heading_of(lane.leg)
  var worst: Peaks? = none
  for contact in lane.contacts(grid, end) {
    invariant if worst is some(peaks) {
      peaks.are_real(terrain, field, lane) and peaks.are_between(0.0, end)
    }

    prove contact.is_exact(lane, grid, end)
    for layer in lane.z(grid).visits(contact.part) {
      // A leg that doesn't move touches its cells from 0 to 1, so they all count.
      if layer.part.is_instant() or layer.cell < terrain.floor(contact.i, contact.j) { continue }

      cell = Cell { i: contact.i, j: contact.j, k: layer.cell }
      worst = peaks_in(terrain, field, lane, heading, cell, layer.part).or_worse(worst)
    }
  }

  Peaks { headwind, crosswind, downdraft } = try worst

  // Each of the three peaks is met on the way to `end`.
  proof peak_is_met(terrain, field, course, lane, end, :headwind, headwind)
  proof peak_is_met(terrain, field, course, lane, end, :crosswind, crosswind)
  proof peak_is_met(terrain, field, course, lane, end, :downdraft, downdraft)
  LegWinds {
    headwind: headwind.on(course),
    crosswind: crosswind.on(course),
    downdraft: downdraft.on(course),
  }
}

// A wind that blows at `point`, in the box at this fraction of the leg.
data Peak { speed: F64, fraction: F64, point: Point }

fn Peak.on(self, course: Course) -> WorstWind {
  WorstWind { speed: @speed, place: course.place_at(@fraction), point: @point }
}

// The earlier one wins a tie.
fn Peak.or_worse(self, other: Peak) -> Peak {
  if other.speed > @speed or other.speed == @speed and other.fraction < @fraction {
    other
  } else {
    self
  }
}

data Peaks { headwind: Peak, crosswind: Peak, downdraft: Peak }

fn Peaks.or_worse(self, so_far: Peaks?) -> Peaks {
  other = so_far else return self
  Peaks {
    headwind: @headwind.or_worse(other.headwind),
    crosswind: @crosswind.or_worse(other.crosswind),
    downdraft: @downdraft.or_worse(other.downdraft),
  }
}

// Returns a cell's worst winds during the part of the leg in which the box touches it.
fn peaks_in(
  terrain: Terrain,
  field: Field,
  lane: Lane,
  heading: Heading?,
  cell: Cell,
  part: Part,
) -> Peaks {
  proved require lane.is_sound() and identical(field.grid, terrain.grid) and part.is_sound()
  proved require identical(heading, heading_of(lane.leg)) and is_open(terrain, cell)
  proved require every fraction: F64 {
    if part.covers(fraction) {
      lane.is_over(terrain.grid, cell.i, cell.j, fraction)
        and lane.z(terrain.grid).touches(cell.k, fraction)
    }
  }

  claim if are_usable(field.grid, field.u, field.v, field.w) { succeeds }
  claim if succeeds {
    result.are_real(terrain, field, lane) and result.are_between(part.enters, part.leaves)
  }

  (u, v, w) = field.faces(cell)
  x = Overlap.new(lane.x(terrain.grid), cell.i, u, part)
  y = Overlap.new(lane.y(terrain.grid), cell.j, v, part)
  z = Overlap.new(lane.z(terrain.grid), cell.k, w, part)

  var worst = peaks_at(lane, heading, x, y, z, part.leaves)
  worst = peaks_at(lane, heading, x, y, z, part.enters).or_worse(worst)
  for held in [x.near, x.far, y.near, y.far, z.near, z.far] {
    Part { enters, leaves } = held else continue
    for turn in [enters, leaves] {
      if part.enters < turn < part.leaves {
        worst = peaks_at(lane, heading, x, y, z, turn).or_worse(worst)
      }
    }
  }

  proof corner_is_real(terrain, field, lane, x, y, z, :headwind, worst.headwind)
  proof corner_is_real(terrain, field, lane, x, y, z, :crosswind, worst.crosswind)
  proof corner_is_real(terrain, field, lane, x, y, z, :downdraft, worst.downdraft)
  worst
}

// Returns the worst winds in the part of one box that's in a cell.
fn peaks_at(
  lane: Lane,
  heading: Heading?,
  x: Overlap,
  y: Overlap,
  z: Overlap,
  fraction: F64,
) -> Peaks {
  proved require identical(heading, heading_of(lane.leg))
    and x.holds(fraction)
    and y.holds(fraction)
    and z.holds(fraction)
  proved require is_lane(lane, x.sweep, y.sweep, z.sweep)
  claim result.are_corners(lane.leg, x, y, z) and result.are_between(fraction, fraction)

  at = lane.leg.point_at(fraction)

  // With no margins these are a survey's own sums, so the two agree to the last bit.
  if lane.margins.are_zero() {
    proof sides_are_in_box(x, fraction)
    proof sides_are_in_box(y, fraction)
    proof sides_are_in_box(z, fraction)
    proof sides_make_corners(
      lane.leg,
      fraction,
      x,
      y,
      z,
      x.side_at(at.x),
      y.side_at(at.y),
      z.side_at(at.z),
    )
    return corner(heading, fraction, x.side_at(at.x), y.side_at(at.y), z.side_at(at.z))
  }

  (west, east) = x.sides(fraction, at.x)
  (south, north) = y.sides(fraction, at.y)
  (bottom, top) = z.sides(fraction, at.z)
  proof sides_make_corners(lane.leg, fraction, x, y, z, west, south, bottom)
  proof sides_make_corners(lane.leg, fraction, x, y, z, west, north, bottom)
  proof sides_make_corners(lane.leg, fraction, x, y, z, east, south, top)
  proof sides_make_corners(lane.leg, fraction, x, y, z, east, north, top)

  // A level wind doesn't depend on height, and a downdraft depends on nothing else, so four corners
  // are enough.
  corner(heading, fraction, west, south, bottom)
    .or_worse(corner(heading, fraction, west, north, bottom))
    .or_worse(corner(heading, fraction, east, south, top))
    .or_worse(corner(heading, fraction, east, north, top))
}

fn corner(heading: Heading?, fraction: F64, x: Side, y: Side, z: Side) -> Peaks {
  point = Point { x: x.position, y: y.position, z: z.position }
  Peaks {
    headwind: Peak { speed: 0.0 - tailwind(heading, x.speed, y.speed), fraction, point },
    crosswind: Peak { speed: crosswind(heading, x.speed, y.speed), fraction, point },
    downdraft: Peak { speed: 0.0 - z.speed, fraction, point },
  }
}

// A box and a cell, along one axis. `near` and `far` are the parts of the leg in which the box
// holds each of the cell's faces.
data Overlap { sweep: Sweep, cell: Int, faces: Faces, near: Part?, far: Part? }

fn Overlap.new(sweep: Sweep, cell: Int, faces: Faces, part: Part) -> Overlap {
  proved require sweep.is_sound() and part.is_sound() and 0 <= cell < sweep.axis.count
  proved require faces.near.is_finite() and faces.far.is_finite()
  proved require every fraction: F64 {
    if part.covers(fraction) { sweep.touches(cell, fraction) }
  }

  claim result.is_of(sweep, cell, part) and identical(result.faces, faces)

  proof grids.edges_rise(sweep.axis, cell, cell + 1)
  near = sweep.at_most(sweep.high(cell - 1), part)
  far = sweep.at_least(sweep.low(cell + 1), part)
  Overlap { sweep, cell, faces, near, far }
}

// A position along an axis, and the component of the wind that blows along that axis there.
data Side { position: F64, speed: F64 }

// Returns the two sides of the part of the box that's in the cell. A box often holds its worst wind
// for a long way, on a face or in even air. That has to be an exact tie, or rounding would pick
// the place where it's first met.
fn Overlap.sides(self, fraction: F64, position: F64) -> (Side, Side) {
  proved require @holds(fraction) and identical(position, along(@sweep.from, @sweep.to, fraction))
  claim @has_side(fraction, result.0) and @has_side(fraction, result.1)

  proof sides_are_in_box(self, fraction)
  near = Side { position: @sweep.axis.edge(@cell), speed: @faces.near }
  far = Side { position: @sweep.axis.edge(@cell + 1), speed: @faces.far }
  (
    if is_during(@near, fraction) {
      near
    } else {
      @side_between(near, far, position - @sweep.before)
    },
    if is_during(@far, fraction) { far } else { @side_between(near, far, position + @sweep.after) },
  )
}

fn is_during(held: Part?, fraction: F64) -> Bool {
  held is some(part) and part.enters <= fraction <= part.leaves
}

// Rounding could put the position just outside the cell, or the wind just beyond both faces'.
fn Overlap.side_between(self, near: Side, far: Side, position: F64) -> Side {
  side = @side_at(position.clamp(near.position, far.position))
  Side { ..side, speed: side.speed.clamp(min(near.speed, far.speed), max(near.speed, far.speed)) }
}

fn Overlap.side_at(self, position: F64) -> Side {
  Side { position, speed: @faces.blend(share(@sweep.axis, @cell, position)) }
}
