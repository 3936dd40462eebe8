// The rules about a survey's samples, as terms for claims. They work out their own indexes and
// sums, so that a slip in the code's isn't repeated here.
import ./legs { Leg, Point }
import ./paths { Stretch }
import ./route_rules { distance_to, edge, is_by_cell, is_by_column, is_on_map, is_place, leg_of }
import ./routes { Flag }
import ./rules
import ./surveys { Sample }
import ./terrains { Terrain }

// `worst` is the first sample that has the largest speed, or none if there are no samples.
pub spec fn is_worst(samples: [Sample], worst: Sample?, speed: pure fn(Sample) -> F64) -> Bool {
  some(found) = worst else return samples.is_empty()
  every sample in samples { speed(sample) <= speed(found) or speed(sample).is_nan() }
    and any n, sample in samples {
      identical(sample, found)
        and every earlier in samples[..n] { not speed(earlier) >= speed(found) }
    }
}

// The leg runs exactly along the top of the grid, and so does the ground of some column.
pub spec fn may_skim_rock(terrain: Terrain, leg: Leg) -> Bool {
  top = edge(terrain.grid.z, terrain.grid.z.count)
  leg.from.z == top and leg.to.z == top and any height in terrain.heights { height == top }
}

// The samples come in pairs, and each pair crosses an open cell on the way to the flag.
pub spec fn are_pairs(terrain: Terrain, waypoints: [Point], flag: Flag, samples: [Sample]) -> Bool {
  samples.size % 2 == 0 and every n in 0..samples.size / 2 {
    is_pair(terrain, waypoints, flag, samples[2 * n], samples[2 * n + 1])
  }
}

pub spec fn is_pair(
  terrain: Terrain,
  waypoints: [Point],
  flag: Flag,
  first: Sample,
  last: Sample,
) -> Bool {
  opaque
  any stretch: Stretch { is_pair_for(stretch, terrain, waypoints, flag, first, last) }
}

pub spec fn is_pair_for(
  stretch: Stretch,
  terrain: Terrain,
  waypoints: [Point],
  flag: Flag,
  first: Sample,
  last: Sample,
) -> Bool {
  first.place.leg == last.place.leg
    and stretch.enters < stretch.leaves
    and is_sample(terrain, waypoints, stretch, stretch.enters, first)
    and is_sample(terrain, waypoints, stretch, stretch.leaves, last)
    and is_no_later(waypoints, last.place.leg, stretch.leaves, flag)
}

// The sample is at this fraction of its leg, in the stretch's cell, which is open.
pub spec fn is_sample(
  terrain: Terrain,
  waypoints: [Point],
  stretch: Stretch,
  fraction: F64,
  sample: Sample,
) -> Bool {
  if not is_place(waypoints, sample.place, fraction) { return false }
  (grid, leg, at) = (terrain.grid, leg_of(waypoints, sample.place.leg), sample.place.position)
  Stretch { i, j, k, .. } = stretch
  grid.has_column(i, j)
    and 0 <= k < grid.z.count
    and not rules.is_blocked(terrain, i, j, k)
    and (not is_on_map(leg) or is_by_column(grid, i, j, at) and is_by_cell(grid.z, k, at.z))
}

// This fraction of a leg isn't past the flag.
pub spec fn is_no_later(waypoints: [Point], leg: Int, fraction: F64, flag: Flag) -> Bool {
  match flag {
    :clear => true
    :enters_terrain(place) | :leaves_grid(place) => leg < place.leg
      or leg == place.leg and any end: F64 { is_place(waypoints, place, end) and fraction <= end }
  }
}

// Returns how far along the route the samples have got.
pub spec fn reach(samples: [Sample]) -> F64 {
  if samples.is_empty() { 0.0 } else { samples[samples.size - 1].place.distance }
}

// The first pair begins at the start of the route, and each other one where the one before it ends.
pub spec fn is_unbroken(samples: [Sample]) -> Bool {
  every n in 0..samples.size / 2 { samples[2 * n].place.distance == reach(samples[..2 * n]) }
}

// The samples leave no gap up to the flag, or to the end of a clear route. Only skimming rock can
// leave one.
pub spec fn reaches_flag(
  terrain: Terrain,
  waypoints: [Point],
  flag: Flag,
  samples: [Sample],
) -> Bool {
  distance = match flag {
    :clear => distance_to(waypoints, waypoints.size - 1)
    :enters_terrain(place) | :leaves_grid(place) => place.distance
  }

  has_skim(terrain, waypoints) or is_unbroken(samples) and reach(samples) == distance
}

pub spec fn has_skim(terrain: Terrain, waypoints: [Point]) -> Bool {
  any n in 0..waypoints.size - 1 { may_skim_rock(terrain, leg_of(waypoints, n)) }
}
