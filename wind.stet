// Adjusts a wind grid so that air flows over and around terrain, and samples it along routes.
import ./src/adjust_rules
import ./src/corridors
import ./src/flow { Winds }
import ./src/problems { Problem, Progress }
import ./src/routes
import ./src/solver
import ./src/spacing
import ./src/surveys
import ./src/terrains { Terrain }

// Replaces a first guess with the nearest winds that don't blow through the ground or pile up air.
// If it fails, it leaves u, v and w as they were.
//
// The winds are in meters a second, on the faces of cells. With nx, ny and nz cells along the axes,
// and i, j and k counting from 0, these are the winds of cell (i, j, k):
//   eastward, on its west face     u[(j * (nx + 1) + i) * nz + k]   for i up to and including nx
//   northward, on its south face   v[(j * nx + i) * nz + k]         for j up to and including ny
//   upward, on its bottom face     w[(j * nx + i) * (nz + 1) + k]   for k up to and including nz
//
// `tolerance` is the largest share of its air that a cell may gain or lose in a second, such as
// 1e-7. `max_cycles` limits the solver's work.
export fn adjust(
  terrain: Terrain,
  edit u: [F64],
  edit v: [F64],
  edit w: [F64],
  tolerance: F64,
  max_cycles: Int,
) -> Progress fails Problem {
  claim if succeeds { adjust_rules.is_sealed(terrain, u, v, w) }
  claim if succeeds { adjust_rules.is_balanced(terrain, u, v, w, result.imbalance) }
  claim if succeeds { result.imbalance <= tolerance }
  claim if fails {
    identical(u, old u) and identical(v, old v) and identical(w, old w)
  }

  if not (tolerance.is_finite() and tolerance >= 0.0) { fail :bad_tolerance }
  if max_cycles < 0 { fail :bad_max_cycles }

  var draft = Winds.from_guess(terrain, u, v, w)
  cycles = solver.correct(edit draft, terrain, tolerance, max_cycles)

  // The rules don't depend on the solver: whatever it did, the ground is closed and every open cell
  // is measured.
  draft.close_ground(terrain)
  progress = Progress { cycles, imbalance: draft.worst_imbalance(terrain) }
  if not progress.imbalance <= tolerance { fail :not_balanced(progress) }

  // Nothing from here on allocates, so running out of memory can't leave a grid half replaced.
  u.copy_from(draft.u)
  v.copy_from(draft.v)
  w.copy_from(draft.w)
  progress
}
