// Lemmas about legs.
part of legs

proof fn visits_keep_order(axis: Axis, from: F64, to: F64, a: Visit, b: Visit) {
  require axis.is_sound(),
    is_finite_move(from, to),
    a.is_exact(axis, from, to),
    b.is_exact(axis, from, to)
  require if to < from { a.cell >= b.cell } else { a.cell <= b.cell }
  claim a.enters <= b.enters and a.leaves <= b.leaves

  (low, high) = (min(a.cell, b.cell), max(a.cell, b.cell))
  grids.edges_rise(axis, low, high)
  grids.edges_rise(axis, low + 1, high + 1)
  crossings.crossings_keep_order(from, to, axis.edge(low), axis.edge(high))
  crossings.crossings_keep_order(from, to, axis.edge(low + 1), axis.edge(high + 1))
  prove a.covers(a.leaves) and b.covers(b.enters)
  prove if b.enters < a.enters { is_in_cell(axis, from, to, a.cell, b.enters) }
  prove if b.leaves < a.leaves { is_in_cell(axis, from, to, b.cell, a.leaves) }
}
