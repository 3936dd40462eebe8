// The rules about a survey's samples, as terms for claims. They work out their own indexes and
// sums, so that a slip in the code's isn't repeated here.
import ./grids { Axis, Grid }
import ./legs { Leg, Point }
import ./paths { Stretch }
import ./route_rules { distance_to, edge, is_by_cell, is_by_column, is_on_map, is_place, leg_of }
import ./routes { Flag }
import ./rules
import ./surveys { Field, Sample }
import ./terrains { Terrain }

// There's a finite wind for each face.
pub spec fn are_usable(grid: Grid, u: [F64], v: [F64], w: [F64]) -> Bool {
  (nx, ny, nz) = (grid.x.count, grid.y.count, grid.z.count)
  u.size == (nx + 1) * ny * nz
    and v.size == nx * (ny + 1) * nz
    and w.size == nx * ny * (nz + 1)
    and u.all(speed => speed.is_finite())
    and v.all(speed => speed.is_finite())
    and w.all(speed => speed.is_finite())
}

// `worst` is the first sample that has the largest speed, or none if there are no samples.
pub spec fn is_worst(samples: [Sample], worst: Sample?, speed: pure fn(Sample) -> F64) -> Bool {
  some(found) = worst else return samples.is_empty()
  every sample in samples { speed(sample) <= speed(found) or speed(sample).is_nan() }
    and any n, sample in samples {
      identical(sample, found)
        and every earlier in samples[..n] { not speed(earlier) >= speed(found) }
    }
}

// The leg runs exactly along the top of the grid, and so does the ground of some column.
pub spec fn may_skim_rock(terrain: Terrain, leg: Leg) -> Bool {
  top = edge(terrain.grid.z, terrain.grid.z.count)
  leg.from.z == top and leg.to.z == top and any height in terrain.heights { height == top }
}

// The samples come in pairs, and each pair crosses an open cell on the way to the flag.
pub spec fn are_pairs(
  terrain: Terrain,
  field: Field,
  waypoints: [Point],
  flag: Flag,
  samples: [Sample],
) -> Bool {
  samples.size % 2 == 0 and every n in 0..samples.size / 2 {
    is_pair(terrain, field, waypoints, flag, samples[2 * n], samples[2 * n + 1])
  }
}

pub spec fn is_pair(
  terrain: Terrain,
  field: Field,
  waypoints: [Point],
  flag: Flag,
  first: Sample,
  last: Sample,
) -> Bool {
  opaque
  any stretch: Stretch {
    is_pair_for(stretch, terrain, field, waypoints, flag, first, last)
  }
}

pub spec fn is_pair_for(
  stretch: Stretch,
  terrain: Terrain,
  field: Field,
  waypoints: [Point],
  flag: Flag,
  first: Sample,
  last: Sample,
) -> Bool {
  first.place.leg == last.place.leg
    and stretch.enters < stretch.leaves
    and is_sample(terrain, field, waypoints, stretch, stretch.enters, first)
    and is_sample(terrain, field, waypoints, stretch, stretch.leaves, last)
    and is_no_later(waypoints, last.place.leg, stretch.leaves, flag)
}

// The sample is at this fraction of its leg, in the stretch's cell, which is open. It has that
// cell's winds.
pub spec fn is_sample(
  terrain: Terrain,
  field: Field,
  waypoints: [Point],
  stretch: Stretch,
  fraction: F64,
  sample: Sample,
) -> Bool {
  if not is_place(waypoints, sample.place, fraction) { return false }
  (grid, leg, at) = (terrain.grid, leg_of(waypoints, sample.place.leg), sample.place.position)
  Stretch { i, j, k, .. } = stretch
  grid.has_column(i, j)
    and 0 <= k < grid.z.count
    and not rules.is_blocked(terrain, i, j, k)
    and has_winds(field, leg, stretch, sample)
    and (not is_on_map(leg) or is_by_column(grid, i, j, at) and is_by_cell(grid.z, k, at.z))
}

// Each component of the wind is linear between the two faces of the cell that carry it.
pub spec fn has_winds(field: Field, leg: Leg, cell: Stretch, sample: Sample) -> Bool {
  (grid, at, i, j, k) = (field.grid, sample.place.position, cell.i, cell.j, cell.k)
  (nx, nz) = (grid.x.count, grid.z.count)
  east = between(
    field.u,
    (j * (nx + 1) + i) * nz + k,
    (j * (nx + 1) + (i + 1)) * nz + k,
    across(grid.x, i, at.x),
  )
  north =
    between(field.v, (j * nx + i) * nz + k, ((j + 1) * nx + i) * nz + k, across(grid.y, j, at.y))
  up = between(
    field.w,
    (j * nx + i) * (nz + 1) + k,
    (j * nx + i) * (nz + 1) + k + 1,
    across(grid.z, k, at.z),
  )

  (dx, dy) = (leg.to.x - leg.from.x, leg.to.y - leg.from.y)
  level = dx.hypot(dy)
  ahead = if level == 0.0 { 0.0 } else { east * (dx / level) + north * (dy / level) }
  identical(sample.headwind, 0.0 - ahead) and identical(sample.downdraft, 0.0 - up)
}

spec fn across(axis: Axis, cell: Int, position: F64) -> F64 {
  ((position - edge(axis, cell)) / axis.step).clamp(0.0, 1.0)
}

spec fn between(speeds: [F64], near: Int, far: Int, share: F64) -> F64 {
  (1.0 - share) * rules.speed_at(speeds, near) + share * rules.speed_at(speeds, far)
}

// This fraction of a leg isn't past the flag.
pub spec fn is_no_later(waypoints: [Point], leg: Int, fraction: F64, flag: Flag) -> Bool {
  match flag {
    :clear => true
    :enters_terrain(place) | :leaves_grid(place) => leg < place.leg
      or leg == place.leg and any end: F64 { is_place(waypoints, place, end) and fraction <= end }
  }
}

// Returns how far along the route the samples have got.
pub spec fn reach(samples: [Sample]) -> F64 {
  if samples.is_empty() { 0.0 } else { samples[samples.size - 1].place.distance }
}

// The first pair begins at the start of the route, and each other one where the one before it ends.
pub spec fn is_unbroken(samples: [Sample]) -> Bool {
  every n in 0..samples.size / 2 { samples[2 * n].place.distance == reach(samples[..2 * n]) }
}

// The samples leave no gap up to the flag, or to the end of a clear route. Only skimming rock can
// leave one.
pub spec fn reaches_flag(
  terrain: Terrain,
  waypoints: [Point],
  flag: Flag,
  samples: [Sample],
) -> Bool {
  distance = match flag {
    :clear => distance_to(waypoints, waypoints.size - 1)
    :enters_terrain(place) | :leaves_grid(place) => place.distance
  }

  has_skim(terrain, waypoints) or is_unbroken(samples) and reach(samples) == distance
}

pub spec fn has_skim(terrain: Terrain, waypoints: [Point]) -> Bool {
  any n in 0..waypoints.size - 1 { may_skim_rock(terrain, leg_of(waypoints, n)) }
}
