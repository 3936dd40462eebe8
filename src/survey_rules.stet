// The rules about a survey's samples, as terms for claims. They work out their own indexes and
// sums, so that a slip in the code's isn't repeated here.
import ./adjust_rules
import ./fields { Field }
import ./fractions { Part }
import ./grids { Axis, Cell, Grid }
import ./legs { Leg, Point }
import ./route_rules {
  distance_to, edge, is_alongside, is_by_cell, is_by_column, is_on_map, is_place, leg_of,
}
import ./routes { Flag }
import ./surveys { Sample }
import ./terrains { Terrain }

// There's a finite wind for each face.
pub spec fn are_usable(grid: Grid, u: [F64], v: [F64], w: [F64]) -> Bool {
  (nx, ny, nz) = (grid.x.count, grid.y.count, grid.z.count)
  u.size == (nx + 1) * ny * nz
    and v.size == nx * (ny + 1) * nz
    and w.size == nx * ny * (nz + 1)
    and u.all(speed => speed.is_finite())
    and v.all(speed => speed.is_finite())
    and w.all(speed => speed.is_finite())
}

// `worst` is the first sample that has the largest speed, or none if there are no samples.
pub spec fn is_worst(samples: [Sample], worst: Sample?, speed: pure fn(Sample) -> F64) -> Bool {
  some(found) = worst else return samples.is_empty()
  every sample in samples { speed(sample) <= speed(found) or speed(sample).is_nan() }
    and any n, sample in samples {
      identical(sample, found)
        and every earlier in samples[..n] { not speed(earlier) >= speed(found) }
    }
}

// `other` is open, and it's either the cell that a leg is crossing or one that it's running along.
pub spec fn is_air_beside(terrain: Terrain, leg: Leg, cell: Cell, other: Cell) -> Bool {
  is_alongside(terrain.grid.x, leg.from.x, leg.to.x, cell.i, other.i)
    and is_alongside(terrain.grid.y, leg.from.y, leg.to.y, cell.j, other.j)
    and is_alongside(terrain.grid.z, leg.from.z, leg.to.z, cell.k, other.k)
    and not adjust_rules.is_blocked(terrain, other.i, other.j, other.k)
}

// The samples come in pairs, and each pair crosses an open cell on the way to the flag.
pub spec fn are_pairs(
  terrain: Terrain,
  field: Field,
  waypoints: [Point],
  flag: Flag,
  samples: [Sample],
) -> Bool {
  samples.size % 2 == 0 and every n in 0..samples.size / 2 {
    is_pair(terrain, field, waypoints, flag, samples[2 * n], samples[2 * n + 1])
  }
}

pub spec fn is_pair(
  terrain: Terrain,
  field: Field,
  waypoints: [Point],
  flag: Flag,
  first: Sample,
  last: Sample,
) -> Bool {
  opaque
  any passage: Passage {
    is_pair_for(passage, terrain, field, waypoints, flag, first, last)
  }
}

// A cell, and the part of a leg in it at whose ends a pair of samples is taken.
pub data Passage { cell: Cell, part: Part }

pub spec fn is_pair_for(
  passage: Passage,
  terrain: Terrain,
  field: Field,
  waypoints: [Point],
  flag: Flag,
  first: Sample,
  last: Sample,
) -> Bool {
  first.place.leg == last.place.leg
    and passage.part.enters < passage.part.leaves
    and is_sample(terrain, field, waypoints, passage.cell, passage.part.enters, first)
    and is_sample(terrain, field, waypoints, passage.cell, passage.part.leaves, last)
    and is_no_later(waypoints, last.place.leg, passage.part.leaves, flag)
}

// The sample is at this fraction of its leg, in the cell, which is open.
pub spec fn is_sample(
  terrain: Terrain,
  field: Field,
  waypoints: [Point],
  cell: Cell,
  fraction: F64,
  sample: Sample,
) -> Bool {
  if not is_place(waypoints, sample.place, fraction) { return false }
  (grid, leg, at) = (terrain.grid, leg_of(waypoints, sample.place.leg), sample.place.position)
  Cell { i, j, k } = cell
  is_air_beside(terrain, leg, cell, cell)
    and has_worst_winds(terrain, field, leg, cell, sample)
    and (not is_on_map(leg) or is_by_column(grid, i, j, at) and is_by_cell(grid.z, k, at.z))
}

// Each of the sample's winds is that of an open cell that the leg is in, and no such cell has a
// worse one.
pub spec fn has_worst_winds(
  terrain: Terrain,
  field: Field,
  leg: Leg,
  cell: Cell,
  sample: Sample,
) -> Bool {
  at = sample.place.position
  every other: Cell {
    if is_air_beside(terrain, leg, cell, other) {
      not headwind_in(field, leg, other, at) > sample.headwind
        and not downdraft_in(field, other, at) > sample.downdraft
    }
  }
    and any other: Cell {
      is_air_beside(terrain, leg, cell, other)
        and identical(sample.headwind, headwind_in(field, leg, other, at))
    }
    and any other: Cell {
      is_air_beside(terrain, leg, cell, other)
        and identical(sample.downdraft, downdraft_in(field, other, at))
    }
}

// Each component of the wind is linear between the two faces of the cell that carry it.
pub spec fn headwind_in(field: Field, leg: Leg, cell: Cell, at: Point) -> F64 {
  (grid, i, j, k) = (field.grid, cell.i, cell.j, cell.k)
  (nx, nz) = (grid.x.count, grid.z.count)
  east = between(
    field.u,
    (j * (nx + 1) + i) * nz + k,
    (j * (nx + 1) + (i + 1)) * nz + k,
    across(grid.x, i, at.x),
  )
  north =
    between(field.v, (j * nx + i) * nz + k, ((j + 1) * nx + i) * nz + k, across(grid.y, j, at.y))

  (dx, dy) = (leg.to.x - leg.from.x, leg.to.y - leg.from.y)
  scale = max(dx.abs(), dy.abs())
  if scale == 0.0 { return 0.0 }
  (x, y) = (dx / scale, dy / scale)
  0.0 - (east * (x / x.hypot(y)) + north * (y / x.hypot(y)))
}

pub spec fn downdraft_in(field: Field, cell: Cell, at: Point) -> F64 {
  grid = field.grid
  bottom = (cell.j * grid.x.count + cell.i) * (grid.z.count + 1) + cell.k
  0.0 - between(field.w, bottom, bottom + 1, across(grid.z, cell.k, at.z))
}

spec fn across(axis: Axis, cell: Int, position: F64) -> F64 {
  ((position - edge(axis, cell)) / axis.step).clamp(0.0, 1.0)
}

spec fn between(speeds: [F64], near: Int, far: Int, share: F64) -> F64 {
  (1.0 - share) * adjust_rules.speed_at(speeds, near) + share * adjust_rules.speed_at(speeds, far)
}

// This fraction of a leg isn't past the flag.
pub spec fn is_no_later(waypoints: [Point], leg: Int, fraction: F64, flag: Flag) -> Bool {
  match flag {
    :clear => true
    :enters_terrain(place) | :leaves_grid(place) => leg < place.leg
      or leg == place.leg and any end: F64 { is_place(waypoints, place, end) and fraction <= end }
  }
}

// Returns how far along the route the samples have got.
pub spec fn reach(samples: [Sample]) -> F64 {
  if samples.is_empty() { 0.0 } else { samples[samples.size - 1].place.distance }
}

// The first pair begins at the start of the route, and each other one where the one before it ends.
pub spec fn is_unbroken(samples: [Sample]) -> Bool {
  every n in 0..samples.size / 2 { samples[2 * n].place.distance == reach(samples[..2 * n]) }
}

// The samples leave no gap up to the flag, or to the end of a clear route.
pub spec fn reaches_flag(waypoints: [Point], flag: Flag, samples: [Sample]) -> Bool {
  distance = match flag {
    :clear => distance_to(waypoints, waypoints.size - 1)
    :enters_terrain(place) | :leaves_grid(place) => place.distance
  }

  is_unbroken(samples) and reach(samples) == distance
}
