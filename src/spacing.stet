// Surveys a route with fewer samples, by joining the pairs of its full survey.
//
// No wind between the two samples of a pair is worse than both of them by more than a ripple, and
// the route's worst winds aren't hidden at all. Callers rely on that, so a joined pair has to keep
// it true, even where that leaves it shorter than the spacing.
part proofs/spacing

import ./legs { Point }
import ./problems { Problem }
import ./routes
import ./spacing_rules { are_ends, can_join, is_spacing, share_out }
import ./survey_rules
import ./surveys { Sample, Survey, survey }
import ./terrains { Terrain }

// Reports what `survey` does, with each leg's pairs joined until they're at least `spacing` meters
// long. What's left at the end of a leg, or at the flag, is shorter. So are the pairs around a
// headwind or a downdraft that would otherwise be hidden, by being more than 0.05 m/s worse than
// both ends of its pair. For the route's worst of each, that's 1e-9 m/s.
export fn survey_spaced(
  terrain: Terrain,
  u: [F64],
  v: [F64],
  w: [F64],
  waypoints: [Point],
  spacing: F64,
) -> Survey fails Problem {
  claim if not is_spacing(spacing) { fails :bad_spacing }
  claim if is_spacing(spacing) and survey(terrain, u, v, w, waypoints) returns _ { succeeds }
  claim if succeeds {
    identical(result.flag, routes.check_route(terrain, waypoints))
  }

  claim if succeeds {
    spacing_rules.is_joined(survey(terrain, u, v, w, waypoints).samples, result.samples)
  }

  claim if succeeds {
    survey_rules.reaches_flag(waypoints, result.flag, result.samples)
  }

  claim if succeeds {
    survey_rules.is_worst(result.samples, result.worst_headwind, sample => sample.headwind)
      and survey_rules.is_worst(result.samples, result.worst_downdraft, sample => sample.downdraft)
  }

  // Whatever was left out, the worst winds aren't understated.
  claim if succeeds {
    all = survey(terrain, u, v, w, waypoints).samples
    spacing_rules.misses_none(all, result.worst_headwind, sample => sample.headwind)
      and spacing_rules.misses_none(all, result.worst_downdraft, sample => sample.downdraft)
  }

  claim if succeeds and spacing == 0.0 { identical(result, survey(terrain, u, v, w, waypoints)) }

  if not (spacing.is_finite() and spacing >= 0.0) { fail :bad_spacing }

  full = survey(terrain, u, v, w, waypoints)
  worst = WorstAt.of(full.samples)
  spans = spans_of(full.samples, worst, spacing)
  spaced = Survey.of(full.flag, ends_of(full.samples, spans))
  proof worst_winds_are_kept(full.samples, worst, spans, spaced)
  proof if spacing == 0.0 { single_spans_keep_all(full.samples, spans, spaced.samples) }
  spaced
}

// Which of a full survey's samples it reports as its worst. They're none if it has no samples.
pub data WorstAt { headwind: Int?, downdraft: Int? }

fn WorstAt.of(samples: [Sample]) -> WorstAt {
  claim spacing_rules.are_worst_at(samples, result)

  WorstAt {
    headwind: samples.find_max_by(sample => sample.headwind),
    downdraft: samples.find_max_by(sample => sample.downdraft),
  }
}

// A full survey's pairs from `start` up to `end`, with the worst of their winds.
pub data Span { start: Int, end: Int, headwind: F64, downdraft: F64 }

fn ends_of(samples: [Sample], spans: [Span]) -> List<Sample> {
  proved require every span in spans { 0 <= span.start < span.end and 2 * span.end <= samples.size }
  claim are_ends(samples, spans, result)

  var ends = List<Sample>()
  for span in spans {
    ends.extend([samples[2 * span.start], samples[2 * span.end - 1]])
  }

  ends
}

// Cuts each leg's pairs into runs that reach the spacing, and joins each run.
fn spans_of(samples: [Sample], worst: WorstAt, spacing: F64) -> List<Span> {
  proved require are_leg_pairs(samples)
  claim share_out(samples, worst, result, 0, samples.size / 2)
  claim if spacing == 0.0 { are_single(result, samples.size / 2) }

  count = samples.size / 2
  var spans = List<Span>(), start = 0
  for n in 0..count {
    invariant share_out(samples, worst, spans, 0, start) and is_one_leg(samples, start, n)
    invariant if start < n {
      n < count and samples[2 * n].place.leg == samples[2 * start].place.leg
    }

    // No pair is short of a spacing of zero, so each is a run of its own.
    invariant if spacing == 0.0 { start == n and are_single(spans, n) }

    (first, last) = (samples[2 * start].place, samples[2 * n + 1].place)
    is_leg_over = n + 1 == count or samples[2 * n + 2].place.leg != first.leg
    is_short = (last.distance - first.distance).abs() < spacing
    if is_leg_over or not is_short {
      spans.extend(join_run(samples, worst, start, n + 1))
      start = n + 1
    }
  }

  spans
}

// Joins the pairs from `start` up to `end` into one span, or into several if one would hide a wind.
fn join_run(samples: [Sample], worst: WorstAt, start: Int, end: Int) -> List<Span> {
  proved require start < end and is_one_leg(samples, start, end)
  claim share_out(samples, worst, result, start, end)
  claim if end == start + 1 { result.size == 1 }

  var whole = span_of(samples, start)
  for n in start + 1..end {
    invariant whole.start == start and whole.end == n and whole.is_bound(samples)

    whole = whole.join(span_of(samples, n))
  }

  if not whole.hides_a_wind(samples, worst) { return [whole] }

  var spans = List<Span>()
  for n in start..end {
    invariant is_run_to(samples, worst, spans, start, n) and spans.size <= n - start

    add_pair(edit spans, samples, worst, n)
  }

  spans
}

// Adds a pair, and joins it to the spans before it for as long as that hides no wind.
fn add_pair(edit spans: List<Span>, samples: [Sample], worst: WorstAt, pair: Int) {
  spec start = (old spans).first()?.start else pair

  proved require is_one_leg(samples, start, pair + 1)
    and is_run_to(samples, worst, spans, start, pair)
  claim is_run_to(samples, worst, spans, start, pair + 1) and spans.size <= (old spans).size + 1

  var span = span_of(samples, pair)
  while spans.last() is some(before) {
    invariant is_run_to(samples, worst, spans, start, span.start) and spans.size <= (old spans).size
    invariant span.end == pair + 1 and span.is_bound(samples)
    invariant can_join(samples, worst, span.start, span.end)

    joined = before.join(span)
    if joined.hides_a_wind(samples, worst) { break }
    span = joined
    _ = spans.pop()
  }

  spans.push(span)
}

fn span_of(samples: [Sample], pair: Int) -> Span {
  (first, last) = (samples[2 * pair], samples[2 * pair + 1])
  Span {
    start: pair,
    end: pair + 1,
    headwind: first.headwind.max_ignoring_nan(last.headwind),
    downdraft: first.downdraft.max_ignoring_nan(last.downdraft),
  }
}

fn Span.join(self, next: Span) -> Span {
  Span {
    start: @start,
    end: next.end,
    headwind: @headwind.max_ignoring_nan(next.headwind),
    downdraft: @downdraft.max_ignoring_nan(next.downdraft),
  }
}

fn Span.hides_a_wind(self, samples: [Sample], worst: WorstAt) -> Bool {
  claim if not result and @is_bound(samples) and is_one_leg(samples, @start, @end) {
    can_join(samples, worst, @start, @end)
  }

  (first, last) = (samples[2 * @start], samples[2 * @end - 1])
  not (is_shown(@headwind, first.headwind, last.headwind, @allowance(worst.headwind))
    and is_shown(@downdraft, first.downdraft, last.downdraft, @allowance(worst.downdraft)))
}

// A peak of this much, in meters a second, isn't a gust. A sloping leg meets one in most cells.
const ripple = 0.05

// Even in a steady wind, samples differ in their last bits.
const rounding = 1e-9

// Returns how much of a wind the span may hide, given which sample has the route's worst of it.
fn Span.allowance(self, worst_at: Int?) -> F64 {
  if worst_at is some(at) and 2 * @start <= at < 2 * @end { rounding } else { ripple }
}

fn is_shown(peak: F64, first: F64, last: F64, allowance: F64) -> Bool {
  peak <= first + allowance or peak <= last + allowance
}
