const layers = Axis { start: 100.0, step: 10.0, count: 5 }

test "a cell is before a position once its far edge is" {
  expect [0.0, 100.0, 109.9, 110.0, 149.9, 150.0, 1e300].map(z => layers.cells_before(z))
    == [0, 0, 0, 1, 4, 5, 5]
}

test "each edge counts its own cell, even with a step that a float can't hold" {
  axis = Axis { start: 0.3, step: 0.1, count: 200 }
  for n in 1..=200 {
    expect axis.cells_before(axis.edge(n)) == n
    expect axis.cells_before(axis.edge(n).nextafter(0.0)) == n - 1
  }
}

test "an axis without finite, rising edges is refused by name" {
  bad = each(
    Axis { ..layers, count: 0 },
    Axis { ..layers, count: Int.min_value() },
    Axis { ..layers, step: 0.0 },
    Axis { ..layers, step: -1.0 },
    Axis { ..layers, step: F64.nan() },
    Axis { ..layers, step: 1e308 },
    Axis { ..layers, start: 1e300 },
    Axis { ..layers, start: -F64.infinity() },
    // Rounding takes the width of only the first cell, or only the last.
    Axis { start: -F64((1 << 53) + 2), step: 0.9, count: 100 },
    Axis { start: F64((1 << 53) - 50), step: 0.9, count: 100 },
  )

  expect Grid { x: bad, y: layers, z: layers }.validate() fails :bad_axis(:x)
  expect Grid { x: layers, y: bad, z: layers }.validate() fails :bad_axis(:y)
  expect Grid { x: layers, y: layers, z: bad }.validate() fails :bad_axis(:z)
}

test "a grid whose size would overflow is refused" {
  long = Axis { ..layers, count: 1 << 30 }
  expect Grid { x: long, y: long, z: long }.validate() fails :grid_too_large
  expect Grid { x: long, y: layers, z: layers }.validate() succeeds
}
