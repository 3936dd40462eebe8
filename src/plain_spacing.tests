// Compares a spaced survey with a plain version that moves whole lists of samples about, and checks
// the rules that must hold without it.
import random
import ./fixtures { Spread, map_grid, random_point, random_winds, steady_winds, terrain_of }
import ./flow { Winds }
import ./legs { Point }
import ./routes { check_route }
import ./spacing { survey_spaced }
import ./surveys { Sample, Survey, survey }

fn hides_a_wind(run: [Sample], full: Survey) -> Bool {
  (first, last) = (run[0], run[run.size - 1])
  (headwind, downdraft) = (max(first.headwind, last.headwind), max(first.downdraft, last.downdraft))
  run.any(sample => {
    sample.headwind > headwind + (if full.worst_headwind == sample { 1e-9 } else { 0.05 })
      or sample.downdraft > downdraft + (if full.worst_downdraft == sample { 1e-9 } else { 0.05 })
  })
}

// A leg's pairs are joined until they're at least the spacing long.
fn runs_of(samples: [Sample], spacing: F64) -> List<List<Sample>> {
  var runs = List<List<Sample>>()
  for leg in samples.chunks_by(sample => sample.place.leg) {
    var run = List<Sample>()
    for pair in leg.chunks(2) {
      run.extend(pair)
      if pair[1].place.distance - run[0].place.distance >= spacing {
        runs.push(replace(edit run, []))
      }
    }

    if not run.is_empty() { runs.push(run) }
  }

  runs
}

// Joins the first two neighbors that hide nothing, until there are none.
fn pieces_of(run: [Sample], full: Survey) -> List<List<Sample>> {
  if not hides_a_wind(run, full) { return [copy run] }
  var pieces = run.chunks(2).map(pair => copy pair), n = 1
  while n < pieces.size {
    if hides_a_wind(pieces[n - 1] + pieces[n], full) {
      n += 1
    } else {
      later = pieces.remove(n)
      pieces[n - 1].extend(later)
      n = 1
    }
  }

  pieces
}

data Trial { full: Survey, spaced: Survey, spacing: F64 }

// The winds are unrelated from face to face, or else steady, perhaps with ripples or a few gusts.
fn random_forecast(edit rng: random.Rng) -> Winds {
  if rng.below(4) == 0 { return random_winds(map_grid, edit rng) }
  var winds = steady_winds(map_grid, -7.3, 2.9, -0.7)

  // Several of the larger ripples can add up to a gust.
  ripple = [0.0, 0.0, 0.04, 0.12][rng.below(4)]
  for edit u in winds.u { u += ripple * rng.float() }
  for edit w in winds.w { w += ripple * rng.float() }
  for _ in 0..rng.below(3) * 30 {
    winds.u[rng.below(winds.u.size)] = F64(rng.below(5) * 10 - 20)
    winds.w[rng.below(winds.w.size)] = F64(rng.below(5) - 2)
  }

  winds
}

// The winds only rise or only fall toward the east, apart from ripples that stay under 0.05 m/s.
fn rippling_forecast(edit rng: random.Rng) -> Winds {
  (nx, nz) = (map_grid.x.count, map_grid.z.count)
  (u_gain, w_gain) = (0.1 * F64(rng.below(5) - 2), 0.1 * F64(rng.below(5) - 2))
  var winds = steady_winds(map_grid, -7.3, 2.9, -0.7)
  for at, edit u in winds.u { u += u_gain * F64(at / nz % (nx + 1)) + 0.03 * rng.float() }
  for edit v in winds.v { v += 0.03 * rng.float() }
  for at, edit w in winds.w { w += w_gain * F64(at / (nz + 1) % nx) + 0.049 * rng.float() }
  winds
}

fn random_trial(winds: Winds, edit rng: random.Rng) -> Trial {
  grid = map_grid
  terrain = terrain_of(grid, (_, _) => grid.z.start + 40.0 * rng.float().powi(12))
  var route = List<Point>()
  for _ in 0..2 + rng.below(4) {
    var next = random_point(grid, Spread { to: 1.03, on_edges: 0.25 }, edit rng)

    // Some legs go straight up or down, and some don't move.
    if route.last() is some(last) and rng.below(4) == 0 {
      next = if rng.below(2) == 0 { last } else { Point { ..last, z: next.z } }
    }

    route.push(next)
  }

  spacing = [0.0, 1e9, grid.x.step, 200.0 * rng.float(), 200.0 * rng.float()][rng.below(5)]
  spaced = survey_spaced(terrain, winds.u, winds.v, winds.w, route, spacing)
  expect spaced.flag == check_route(terrain, route)
  Trial { full: survey(terrain, winds.u, winds.v, winds.w, route), spaced, spacing }
}

test "a spaced survey has the samples that the plain version keeps" (seed: u32) {
  var rng = random.new(seed)
  for _ in 0..10 {
    winds = random_forecast(edit rng)
    Trial { full, spaced, spacing } = random_trial(winds, edit rng)
    pieces = runs_of(full.samples, spacing).flat_map(run => pieces_of(run, full))
    kept = pieces.flat_map(piece => [piece[0], piece[piece.size - 1]])
    expect spaced.samples == kept
    expect spaced.worst_headwind == kept.max_by(sample => sample.headwind)
    expect spaced.worst_downdraft == kept.max_by(sample => sample.downdraft)
    if spacing == 0.0 { expect spaced == full }
  }
}

test "a drone that reads the spaced table meets nothing but ripples beyond it" (seed: u32) {
  var rng = random.new(seed)
  for _ in 0..10 {
    winds = random_forecast(edit rng)
    Trial { full, spaced, .. } = random_trial(winds, edit rng)
    for met in full.samples {
      expect spaced.worst_headwind is some(worst) and met.headwind <= worst.headwind + 1e-9
      expect spaced.worst_downdraft is some(worst) and met.downdraft <= worst.downdraft + 1e-9
      expect spaced.samples.chunks(2).any(pair => {
        pair.all(sample => sample.place.leg == met.place.leg)
          and pair[0].place.distance <= met.place.distance <= pair[1].place.distance
          and pair.any(end => met.headwind <= end.headwind + 0.05)
          and pair.any(end => met.downdraft <= end.downdraft + 0.05)
      })
    }
  }
}

test "with no gusts, only the route's worst winds cost more samples than the spacing" (seed: u32) {
  var rng = random.new(seed)
  for _ in 0..10 {
    winds = rippling_forecast(edit rng)
    Trial { full, spaced, spacing } = random_trial(winds, edit rng)
    for run in runs_of(full.samples, spacing) {
      expect run.any(sample => full.worst_headwind == sample or full.worst_downdraft == sample)
        or spaced.samples.chunks(2).any(pair => pair == [run[0], run[run.size - 1]])
    }
  }
}
