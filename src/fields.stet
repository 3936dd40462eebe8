// Reads the wind in a cell, and splits it along and across a leg's heading.
//
// Inside a cell, each component of the wind changes linearly between the two faces that carry it.
// That keeps the solver's balance at every point, and lets no air through a ground face.
import ./adjust_rules
import ./grids { Axis, Cell, Grid }
import ./legs { Leg }
import ./problems { AxisName, Face, Problem }
import ./survey_rules

// The caller's winds, borrowed.
pub data Field { grid: Grid, u: [F64], v: [F64], w: [F64] }

// Returns how far across a cell a position is, which rounding may have put just outside it.
pub fn share(axis: Axis, cell: Int, position: F64) -> F64 {
  ((position - axis.edge(cell)) / axis.step).clamp(0.0, 1.0)
}

// The winds on the two faces of a cell that carry one component.
pub data Faces { near: F64, far: F64 }

pub spec fn Faces.are_at(self, speeds: [F64], near: Int, far: Int) -> Bool {
  @near.is_finite()
    and @far.is_finite()
    and identical(@near, adjust_rules.speed_at(speeds, near))
    and identical(@far, adjust_rules.speed_at(speeds, far))
}

pub spec fn Field.has_faces(self, cell: Cell, u: Faces, v: Faces, w: Faces) -> Bool {
  Cell { i, j, k } = cell
  (nx, nz) = (@grid.x.count, @grid.z.count)
  u.are_at(@u, (j * (nx + 1) + i) * nz + k, (j * (nx + 1) + (i + 1)) * nz + k)
    and v.are_at(@v, (j * nx + i) * nz + k, ((j + 1) * nx + i) * nz + k)
    and w.are_at(@w, (j * nx + i) * (nz + 1) + k, (j * nx + i) * (nz + 1) + k + 1)
}

// Returns a cell's faces in u, v and w.
pub fn Field.faces(self, cell: Cell) -> (Faces, Faces, Faces) {
  claim if survey_rules.are_usable(@grid, @u, @v, @w) { succeeds }
  claim if succeeds { @has_faces(cell, result.0, result.1, result.2) }

  Cell { i, j, k } = cell
  (
    read_faces(:x, @u, @grid.u_index(i, j, k), @grid.u_index(i + 1, j, k)),
    read_faces(:y, @v, @grid.v_index(i, j, k), @grid.v_index(i, j + 1, k)),
    read_faces(:z, @w, @grid.w_index(i, j, k), @grid.w_index(i, j, k + 1)),
  )
}

fn read_faces(axis: AxisName, speeds: [F64], near: Int, far: Int) -> Faces {
  for index in [near, far] {
    if not speeds[index].is_finite() { fail Problem.bad_wind(Face { axis, index }) }
  }

  Faces { near: speeds[near], far: speeds[far] }
}

pub fn Faces.blend(self, far_share: F64) -> F64 { (1.0 - far_share) * @near + far_share * @far }

// The level direction of a leg, which is 1 long.
pub data Heading { east: F64, north: F64 }

// Returns none if the leg goes straight up or down, or doesn't move.
pub fn heading_of(leg: Leg) -> Heading? {
  (dx, dy) = (leg.to.x - leg.from.x, leg.to.y - leg.from.y)
  longer = max(dx.abs(), dy.abs())
  if longer == 0.0 { return none }

  // A tiny leg's own length is rounded too coarsely to divide by.
  (x, y) = (dx / longer, dy / longer)
  length = x.hypot(y)
  Heading { east: x / length, north: y / length }
}

pub fn tailwind(heading: Heading?, east: F64, north: F64) -> F64 {
  toward = heading else return 0.0
  east * toward.east + north * toward.north
}

pub fn crosswind(heading: Heading?, east: F64, north: F64) -> F64 {
  toward = heading else return east.hypot(north)
  (east * toward.north - north * toward.east).abs()
}
