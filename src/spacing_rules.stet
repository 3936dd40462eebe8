// The rules about a survey with a spacing, as terms for claims. They compare it with the route's
// full survey.
import ./spacing { Span, WorstAt }
import ./surveys { Sample }

pub spec fn is_spacing(spacing: F64) -> Bool { 0.0 <= spacing < F64.infinity() }

// `index` is that of the first sample that has the largest speed, or none if there are no samples.
spec fn is_worst_at(full: [Sample], index: Int?, speed: pure fn(Sample) -> F64) -> Bool {
  some(at) = index else return full.is_empty()
  0 <= at < full.size
    and every sample in full { speed(sample) <= speed(full[at]) or speed(sample).is_nan() }
    and every earlier in full[..at] { not speed(earlier) >= speed(full[at]) }
}

pub spec fn are_worst_at(full: [Sample], worst: WorstAt) -> Bool {
  is_worst_at(full, worst.headwind, sample => sample.headwind)
    and is_worst_at(full, worst.downdraft, sample => sample.downdraft)
}

// A wind is no more than `allowance` worse than one that's reported.
pub spec fn is_within(speed: F64, reported: F64, allowance: F64) -> Bool {
  speed.is_nan() or speed <= reported + allowance
}

// A wind is no more than 0.05 m/s worse than at both ends, or 1e-9 m/s if it's the route's worst.
spec fn is_under_ends(speed: F64, first: F64, last: F64, is_worst: Bool) -> Bool {
  allowance = if is_worst { 1e-9 } else { 0.05 }
  is_within(speed, first, allowance) or is_within(speed, last, allowance)
}

// Sample n is on the pair's leg, and the pair hides neither of its winds.
pub spec fn is_covered(
  full: [Sample],
  worst: WorstAt,
  n: Int,
  first: Sample,
  last: Sample,
) -> Bool {
  full[n].place.leg == first.place.leg
    and is_under_ends(full[n].headwind, first.headwind, last.headwind, worst.headwind == n)
    and is_under_ends(full[n].downdraft, first.downdraft, last.downdraft, worst.downdraft == n)
}

// One pair can stand for the full survey's pairs from `start` up to `end`.
pub spec fn can_join(full: [Sample], worst: WorstAt, start: Int, end: Int) -> Bool {
  0 <= start < end and 2 * end <= full.size and every n in 2 * start..2 * end {
    is_covered(full, worst, n, full[2 * start], full[2 * end - 1])
  }
}

// Returns the pair that the first n spans have got to.
pub spec fn reach(spans: [Span], start: Int, n: Int) -> Int {
  if 0 < n <= spans.size { spans[n - 1].end } else { start }
}

// The spans share out the pairs from `start` up to `end` in order, and each can be joined.
pub spec fn share_out(full: [Sample], worst: WorstAt, spans: [Span], start: Int, end: Int) -> Bool {
  reach(spans, start, spans.size) == end and every n, span in spans {
    span.start == reach(spans, start, n) and can_join(full, worst, span.start, span.end)
  }
}

// The kept samples are the first and the last of each span.
pub spec fn are_ends(full: [Sample], spans: [Span], kept: [Sample]) -> Bool {
  kept.size == 2 * spans.size and every n, span in spans {
    0 <= span.start < span.end
      and 2 * span.end <= full.size
      and identical(kept[2 * n], full[2 * span.start])
      and identical(kept[2 * n + 1], full[2 * span.end - 1])
  }
}

// The kept samples come from joining neighboring pairs, within a leg and without hiding a wind.
pub spec fn is_joined(full: [Sample], kept: [Sample]) -> Bool {
  any worst: WorstAt {
    are_worst_at(full, worst) and any spans: List<Span> {
      share_out(full, worst, spans, 0, full.size / 2) and are_ends(full, spans, kept)
    }
  }
}

// No sample of the full survey has a wind that's worse than the reported one, to within rounding.
pub spec fn misses_none(full: [Sample], worst: Sample?, speed: pure fn(Sample) -> F64) -> Bool {
  every sample in full {
    worst is some(found) and is_within(speed(sample), speed(found), 1e-9)
  }
}
