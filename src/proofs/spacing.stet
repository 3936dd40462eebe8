// Lemmas about joining a survey's pairs.
part of spacing

// Both samples of each pair are on one leg.
spec fn are_leg_pairs(samples: [Sample]) -> Bool {
  samples.size % 2 == 0
    and every n in 0..samples.size / 2 { samples[2 * n].place.leg == samples[2 * n + 1].place.leg }
}

spec fn is_one_leg(samples: [Sample], start: Int, end: Int) -> Bool {
  0 <= start <= end
    and 2 * end <= samples.size
    and every n in 2 * start..2 * end { samples[n].place.leg == samples[2 * start].place.leg }
}

// None of the span's samples has a worse wind than it says.
spec fn Span.is_bound(self, samples: [Sample]) -> Bool {
  0 <= @start < @end and 2 * @end <= samples.size and every n in 2 * @start..2 * @end {
    (samples[n].headwind.is_nan() or samples[n].headwind <= @headwind)
      and (samples[n].downdraft.is_nan() or samples[n].downdraft <= @downdraft)
  }
}

spec fn is_run_to(samples: [Sample], worst: WorstAt, spans: [Span], start: Int, end: Int) -> Bool {
  share_out(samples, worst, spans, start, end)
    and every span in spans { span.start >= start and span.is_bound(samples) }
}

spec fn are_single(spans: [Span], count: Int) -> Bool {
  spans.size == count and every n, span in spans { span.start == n and span.end == n + 1 }
}

// Returns the span that has a pair in it.
spec fn span_with(spans: [Span], count: Int, pair: Int) -> Int {
  if count <= 1 or count > spans.size or pair >= spans[count - 1].start { return count - 1 }
  span_with(spans, count - 1, pair)
}

proof fn pair_is_in_a_span(full: [Sample], worst: WorstAt, spans: [Span], count: Int, pair: Int) {
  require share_out(full, worst, spans, 0, full.size / 2), 0 <= count <= spans.size
  require 0 <= pair < spacing_rules.reach(spans, 0, count)

  spec n = span_with(spans, count, pair)
  claim 0 <= n < count and spans[n].start <= pair < spans[n].end

  if pair < spans[count - 1].start { pair_is_in_a_span(full, worst, spans, count - 1, pair) }
}

// A wind that's no worse than a pair's ends, to within rounding, is no worse than the worst kept.
proof fn stays_within(speed: F64, first: F64, last: F64, found: F64) {
  require spacing_rules.is_within(speed, first, 1e-9) or spacing_rules.is_within(speed, last, 1e-9)
  require first <= found or first.is_nan(), last <= found or last.is_nan()
  claim spacing_rules.is_within(speed, found, 1e-9)
}

proof fn worst_winds_are_kept(full: [Sample], worst: WorstAt, spans: [Span], spaced: Survey) {
  spec (kept, headwind, downdraft) = (spaced.samples, spaced.worst_headwind, spaced.worst_downdraft)

  require full.size % 2 == 0, spacing_rules.are_worst_at(full, worst)
  require share_out(full, worst, spans, 0, full.size / 2), are_ends(full, spans, kept)
  require survey_rules.is_worst(kept, headwind, sample => sample.headwind)
  require survey_rules.is_worst(kept, downdraft, sample => sample.downdraft)

  claim spacing_rules.misses_none(full, headwind, sample => sample.headwind)
  claim spacing_rules.misses_none(full, downdraft, sample => sample.downdraft)

  // Each worst sample is in a span, whose ends are kept and show its wind to within rounding.
  if worst.headwind is some(at) {
    pair_is_in_a_span(full, worst, spans, spans.size, at / 2)
    n = span_with(spans, spans.size, at / 2)
    (first, last) = (kept[2 * n], kept[2 * n + 1])
    if headwind is some(found) {
      stays_within(full[at].headwind, first.headwind, last.headwind, found.headwind)
    }
  }

  if worst.downdraft is some(at) {
    pair_is_in_a_span(full, worst, spans, spans.size, at / 2)
    n = span_with(spans, spans.size, at / 2)
    (first, last) = (kept[2 * n], kept[2 * n + 1])
    if downdraft is some(found) {
      stays_within(full[at].downdraft, first.downdraft, last.downdraft, found.downdraft)
    }
  }
}

proof fn single_spans_keep_all(full: [Sample], spans: [Span], kept: [Sample]) {
  require full.size % 2 == 0, are_single(spans, full.size / 2), are_ends(full, spans, kept)
  claim identical(kept, full)
}
