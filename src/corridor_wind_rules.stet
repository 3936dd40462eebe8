// The rules about a corridor's winds, as terms for claims. They work out their own indexes and
// sums, so that a slip in the code's isn't repeated here.
import ./adjust_rules { speed_at }
import ./fields { Field }
import ./grids { Axis, Cell }
import ./lane_winds { LegWinds, WorstWind }
import ./legs { Leg, Point }
import ./margins { Margins }
import ./route_rules {
  edge, is_by_cell, is_on_map, is_place, leg_of, map_limit, micrometer, point_on,
}
import ./routes { Flag }
import ./survey_rules
import ./terrains { Terrain }

pub type Kind = headwind | crosswind | downdraft

// The wind at some point of a cell.
pub data Air { cell: Cell, east: F64, north: F64, up: F64 }

pub spec fn speed_of(kind: Kind, leg: Leg, air: Air) -> F64 {
  (dx, dy) = (leg.to.x - leg.from.x, leg.to.y - leg.from.y)
  scale = max(dx.abs(), dy.abs())
  (x, y) = (dx / scale, dy / scale)
  (east, north) = (x / x.hypot(y), y / x.hypot(y))
  match kind {
    :headwind => if scale == 0.0 { 0.0 } else { 0.0 - (air.east * east + air.north * north) }
    :crosswind => if scale == 0.0 {
      air.east.hypot(air.north)
    } else {
      (air.east * north - air.north * east).abs()
    }
    :downdraft => 0.0 - air.up
  }
}

// The speed is linear between a cell's two faces. It may have had its rounding mended, at a face or
// where that took it beyond both.
pub spec fn is_component(
  axis: Axis,
  cell: Int,
  near: F64,
  far: F64,
  position: F64,
  speed: F64,
) -> Bool {
  share = ((position - edge(axis, cell)) / axis.step).clamp(0.0, 1.0)
  linear = (1.0 - share) * near + share * far
  identical(speed, linear)
    or identical(speed, linear.clamp(min(near, far), max(near, far)))
    or identical(speed, near) and position == edge(axis, cell)
    or identical(speed, far) and position == edge(axis, cell + 1)
}

pub spec fn blows_at(field: Field, air: Air, point: Point) -> Bool {
  (grid, i, j, k) = (field.grid, air.cell.i, air.cell.j, air.cell.k)
  (nx, nz) = (grid.x.count, grid.z.count)
  west = speed_at(field.u, (j * (nx + 1) + i) * nz + k)
  east = speed_at(field.u, (j * (nx + 1) + (i + 1)) * nz + k)
  south = speed_at(field.v, (j * nx + i) * nz + k)
  north = speed_at(field.v, ((j + 1) * nx + i) * nz + k)
  bottom = speed_at(field.w, (j * nx + i) * (nz + 1) + k)
  top = speed_at(field.w, (j * nx + i) * (nz + 1) + k + 1)
  is_component(grid.x, i, west, east, point.x, air.east)
    and is_component(grid.y, j, south, north, point.y, air.north)
    and is_component(grid.z, k, bottom, top, point.z, air.up)
}

// The position is in the cell, and in the box around `center`.
pub spec fn is_in_both(
  axis: Axis,
  cell: Int,
  center: F64,
  before: F64,
  after: F64,
  position: F64,
) -> Bool {
  before > map_limit
    or after > map_limit
    or is_by_cell(axis, cell, position)
      and position - after <= center + micrometer
      and center - micrometer <= position + before
}

// The air is that of an open cell at `point`, which is in the box at this fraction of the leg.
pub spec fn is_in_box(
  terrain: Terrain,
  field: Field,
  leg: Leg,
  room: Margins,
  fraction: F64,
  point: Point,
  air: Air,
) -> Bool {
  (grid, i, j, k) = (terrain.grid, air.cell.i, air.cell.j, air.cell.k)
  center = point_on(leg, fraction)
  0 <= i < grid.x.count
    and 0 <= j < grid.y.count
    and 0 <= k < grid.z.count
    and not adjust_rules.is_blocked(terrain, i, j, k)
    and blows_at(field, air, point)
    and (not is_on_map(leg)
      or is_in_both(grid.x, i, center.x, room.level, room.level, point.x)
        and is_in_both(grid.y, j, center.y, room.level, room.level, point.y)
        and is_in_both(grid.z, k, center.z, room.below, room.above, point.z))
}

// The wind really blows at its point, in the box of a place on leg n that isn't past the flag.
pub spec fn is_real(
  terrain: Terrain,
  field: Field,
  waypoints: [Point],
  n: Int,
  room: Margins,
  flag: Flag,
  kind: Kind,
  wind: WorstWind,
) -> Bool {
  opaque
  wind.place.leg == n and any fraction: F64 {
    is_place(waypoints, wind.place, fraction)
      and survey_rules.is_no_later(waypoints, n, fraction, flag)
      and any air: Air {
        is_in_box(terrain, field, leg_of(waypoints, n), room, fraction, wind.point, air)
          and identical(wind.speed, speed_of(kind, leg_of(waypoints, n), air))
      }
  }
}

pub spec fn are_real(
  terrain: Terrain,
  field: Field,
  waypoints: [Point],
  n: Int,
  room: Margins,
  flag: Flag,
  found: LegWinds?,
) -> Bool {
  winds = found else return true
  is_real(terrain, field, waypoints, n, room, flag, :headwind, winds.headwind)
    and is_real(terrain, field, waypoints, n, room, flag, :crosswind, winds.crosswind)
    and is_real(terrain, field, waypoints, n, room, flag, :downdraft, winds.downdraft)
}
