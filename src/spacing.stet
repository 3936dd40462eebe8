// Surveys a route with fewer samples, by joining the pairs of its full survey.
//
// No wind between the two samples of a pair is worse than both of them. Callers rely on that, so a
// joined pair has to keep it true, even where that leaves it shorter than the spacing.
import ./legs { Point }
import ./problems { Problem }
import ./surveys { Sample, Survey, survey, worst_of }
import ./terrains { Terrain }

// Reports what `survey` does, with each leg's pairs joined until they're at least `spacing` meters
// long. What's left at the end of a leg, or at the flag, is shorter. So are the pairs around a
// headwind or a downdraft that would otherwise be hidden, by being worse than both ends of its
// pair.
export fn survey_spaced(
  terrain: Terrain,
  u: [F64],
  v: [F64],
  w: [F64],
  waypoints: [Point],
  spacing: F64,
) -> Survey fails Problem {
  if not (spacing.is_finite() and spacing >= 0.0) { fail :bad_spacing }

  full = survey(terrain, u, v, w, waypoints)
  samples = ends_of(full.samples, spans_of(full.samples, spacing))
  worst_headwind = worst_of(samples, sample => sample.headwind)
  worst_downdraft = worst_of(samples, sample => sample.downdraft)
  Survey { flag: full.flag, worst_headwind, worst_downdraft, samples }
}

// A full survey's pairs from `start` up to `end`, with the worst of their winds.
data Span { start: Int, end: Int, headwind: F64, downdraft: F64 }

fn ends_of(samples: [Sample], spans: [Span]) -> List<Sample> {
  var ends = List<Sample>()
  for span in spans {
    ends.extend([samples[2 * span.start], samples[2 * span.end - 1]])
  }

  ends
}

// Cuts each leg's pairs into runs that reach the spacing, and joins each run.
fn spans_of(samples: [Sample], spacing: F64) -> List<Span> {
  count = samples.size / 2
  var spans = List<Span>(), start = 0
  for n in 0..count {
    (first, last) = (samples[2 * start].place, samples[2 * n + 1].place)
    is_leg_over = n + 1 == count or samples[2 * n + 2].place.leg != first.leg
    if is_leg_over or last.distance - first.distance >= spacing {
      spans.extend(join_run(samples, start, n + 1))
      start = n + 1
    }
  }

  spans
}

// Joins the pairs from `start` up to `end` into one span, or into several if one would hide a wind.
fn join_run(samples: [Sample], start: Int, end: Int) -> List<Span> {
  var whole = span_of(samples, start)
  for n in start + 1..end { whole = whole.join(span_of(samples, n)) }
  if not whole.hides_a_wind(samples) { return [whole] }

  var spans = List<Span>()
  for n in start..end { add_pair(edit spans, samples, n) }
  spans
}

// Adds a pair, and joins it to the spans before it for as long as that hides no wind.
fn add_pair(edit spans: List<Span>, samples: [Sample], pair: Int) {
  var span = span_of(samples, pair)
  while spans.last() is some(before) {
    joined = before.join(span)
    if joined.hides_a_wind(samples) { break }
    span = joined
    _ = spans.pop()
  }

  spans.push(span)
}

fn span_of(samples: [Sample], pair: Int) -> Span {
  (first, last) = (samples[2 * pair], samples[2 * pair + 1])
  Span {
    start: pair,
    end: pair + 1,
    headwind: first.headwind.max_ignoring_nan(last.headwind),
    downdraft: first.downdraft.max_ignoring_nan(last.downdraft),
  }
}

fn Span.join(self, next: Span) -> Span {
  Span {
    start: @start,
    end: next.end,
    headwind: @headwind.max_ignoring_nan(next.headwind),
    downdraft: @downdraft.max_ignoring_nan(next.downdraft),
  }
}

fn Span.hides_a_wind(self, samples: [Sample]) -> Bool {
  (first, last) = (samples[2 * @start], samples[2 * @end - 1])
  not (is_shown(@headwind, first.headwind, last.headwind)
    and is_shown(@downdraft, first.downdraft, last.downdraft))
}

// Even in a steady wind, samples differ in their last bits. This much, in meters a second, isn't a
// gust.
const rounding = 1e-9

fn is_shown(worst: F64, first: F64, last: F64) -> Bool {
  worst <= first + rounding or worst <= last + rounding
}
