import random
import ./fixtures { map_grid }

const whole = Part { enters: 0.0, leaves: 1.0 }
const axis = Axis { start: 0.0, step: 100.0, count: 4 }

fn visits_of(sweep: Sweep, part: Part) -> List<(Int, F64, F64)> {
  sweep.visits(part).map(visit => (visit.cell, visit.part.enters, visit.part.leaves))
}

test "a box is in a cell from when its front reaches it until its back leaves" {
  sweep = Sweep { axis, from: 50.0, to: 250.0, before: 25.0, after: 50.0 }
  expect visits_of(sweep, whole) == [(0, 0.0, 0.375), (1, 0.0, 0.875), (2, 0.5, 1.0), (3, 1.0, 1.0)]
  expect visits_of(Sweep { ..sweep, from: 250.0, to: 50.0 }, whole)
    == [(0, 0.625, 1.0), (1, 0.125, 1.0), (2, 0.0, 0.5), (3, 0.0, 0.0)]
  expect visits_of(sweep, Part { enters: 0.4, leaves: 0.5 }) == [(1, 0.4, 0.5), (2, 0.5, 0.5)]
}

test "a box can touch the axis from beyond it, or miss it" {
  sweep = Sweep { axis, from: 500.0, to: 500.0, before: 100.0, after: 0.0 }
  expect visits_of(sweep, whole) == [(3, 0.0, 1.0)] and sweep.on_axis(whole) == whole
  expect visits_of(Sweep { ..sweep, before: 99.0 }, whole).is_empty()
  expect Sweep { ..sweep, before: 99.0 }.on_axis(whole) is none
  expect Sweep { ..sweep, before: F64.max_value() }.visits(whole).size == 4
}

test "only the cells that are touched are looked at" {
  long = Axis { start: 0.0, step: 1.0, count: 1 << 40 }
  sweep = Sweep { axis: long, from: 0.0, to: long.end(), before: 1.5, after: 1.5 }
  expect sweep.visits(Part { enters: 0.5, leaves: 0.5 }).size == 4
}

test "with no margins, the visits are exactly those of the leg's own line" (seed: u32) {
  var rng = random.new(seed)
  x = map_grid.x
  ends = List.filled_by(2, _ => {
    x.edge(rng.below(x.count + 3) - 1) + F64(rng.below(2)) * x.step * rng.float()
  })

  sweep = Sweep { axis: x, from: ends[0], to: ends[1], before: 0.0, after: 0.0 }
  expect sweep.visits(whole) == visiting.visits(x, ends[0], ends[1]).sorted_by(visit => visit.cell)
}
