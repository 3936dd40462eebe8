// The rules about a survey's samples, as terms for claims. They work out their own indexes and
// sums, so that a slip in the code's isn't repeated here.
import ./legs { Leg }
import ./route_rules { edge }
import ./surveys { Sample }
import ./terrains { Terrain }

// `worst` is the first sample that has the largest speed, or none if there are no samples.
pub spec fn is_worst(samples: [Sample], worst: Sample?, speed: pure fn(Sample) -> F64) -> Bool {
  some(found) = worst else return samples.is_empty()
  every sample in samples { speed(sample) <= speed(found) or speed(sample).is_nan() }
    and any n, sample in samples {
      identical(sample, found)
        and every earlier in samples[..n] { not speed(earlier) >= speed(found) }
    }
}

// The leg runs exactly along the top of the grid, and so does the ground of some column.
pub spec fn may_skim_rock(terrain: Terrain, leg: Leg) -> Bool {
  top = edge(terrain.grid.z, terrain.grid.z.count)
  leg.from.z == top and leg.to.z == top and any height in terrain.heights { height == top }
}
