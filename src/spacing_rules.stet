// The rules about a survey with a spacing, as terms for claims. They compare it with the route's
// full survey.
import ./spacing { Span }
import ./surveys { Sample }

pub spec fn is_spacing(spacing: F64) -> Bool { 0.0 <= spacing < F64.infinity() }

// A wind is no worse than one that's reported, to within rounding.
pub spec fn is_within(speed: F64, reported: F64) -> Bool {
  speed.is_nan() or speed <= reported + 1e-9
}

// The sample is on the pair's leg, and neither of its winds is worse than at both ends.
pub spec fn is_covered(sample: Sample, first: Sample, last: Sample) -> Bool {
  sample.place.leg == first.place.leg
    and (is_within(sample.headwind, first.headwind) or is_within(sample.headwind, last.headwind))
    and (is_within(sample.downdraft, first.downdraft)
      or is_within(sample.downdraft, last.downdraft))
}

// One pair can stand for the full survey's pairs from `start` up to `end`.
pub spec fn can_join(full: [Sample], start: Int, end: Int) -> Bool {
  0 <= start < end
    and 2 * end <= full.size
    and every n in 2 * start..2 * end { is_covered(full[n], full[2 * start], full[2 * end - 1]) }
}

// Returns the pair that the first n spans have got to.
pub spec fn reach(spans: [Span], start: Int, n: Int) -> Int {
  if 0 < n <= spans.size { spans[n - 1].end } else { start }
}

// The spans share out the pairs from `start` up to `end` in order, and each can be joined.
pub spec fn share_out(full: [Sample], spans: [Span], start: Int, end: Int) -> Bool {
  reach(spans, start, spans.size) == end and every n, span in spans {
    span.start == reach(spans, start, n) and can_join(full, span.start, span.end)
  }
}

// The kept samples are the first and the last of each span.
pub spec fn are_ends(full: [Sample], spans: [Span], kept: [Sample]) -> Bool {
  kept.size == 2 * spans.size and every n, span in spans {
    0 <= span.start < span.end
      and 2 * span.end <= full.size
      and identical(kept[2 * n], full[2 * span.start])
      and identical(kept[2 * n + 1], full[2 * span.end - 1])
  }
}

// The kept samples come from joining neighboring pairs, within a leg and without hiding a wind.
pub spec fn is_joined(full: [Sample], kept: [Sample]) -> Bool {
  any spans: List<Span> {
    share_out(full, spans, 0, full.size / 2) and are_ends(full, spans, kept)
  }
}

// No sample of the full survey has a wind that's worse than the reported one.
pub spec fn misses_none(full: [Sample], worst: Sample?, speed: pure fn(Sample) -> F64) -> Bool {
  every sample in full {
    worst is some(found) and is_within(speed(sample), speed(found))
  }
}
