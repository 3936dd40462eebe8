// The spec's rules about routes, as terms for claims. They're stated in meters, and use none of the
// code that follows a leg through the grid.
import ./grids { Axis, Grid }
import ./legs { Leg, Point }
import ./routes { Flag, Place }
import ./terrains { Terrain }

pub spec fn edge(axis: Axis, n: Int) -> F64 { axis.start + F64(n) * axis.step }

pub spec fn ground(terrain: Terrain, i: Int, j: Int) -> F64 {
  terrain.heights.get(j * terrain.grid.x.count + i) else F64.nan()
}

pub spec fn is_within(grid: Grid, point: Point) -> Bool {
  grid.x.start <= point.x <= edge(grid.x, grid.x.count)
    and grid.y.start <= point.y <= edge(grid.y, grid.y.count)
    and point.z <= top(grid)
}

pub spec fn top(grid: Grid) -> F64 { edge(grid.z, grid.z.count) }

pub spec fn touches_column(grid: Grid, i: Int, j: Int, point: Point) -> Bool {
  edge(grid.x, i) <= point.x <= edge(grid.x, i + 1)
    and edge(grid.y, j) <= point.y <= edge(grid.y, j + 1)
}

pub spec fn is_under(terrain: Terrain, i: Int, j: Int, point: Point) -> Bool {
  touches_column(terrain.grid, i, j, point) and point.z < ground(terrain, i, j)
}

pub spec fn is_underground(terrain: Terrain, point: Point) -> Bool {
  any i in 0..terrain.grid.x.count {
    any j in 0..terrain.grid.y.count { is_under(terrain, i, j, point) }
  }
}

// The point is at the top of the grid, and so is the ground of every column that it touches. It
// isn't underground, but no open cell holds it, so it's outside the grid.
pub spec fn is_airless(terrain: Terrain, point: Point) -> Bool {
  grid = terrain.grid
  is_within(grid, point) and point.z == top(grid) and every i in 0..grid.x.count {
    every j in 0..grid.y.count {
      if touches_column(grid, i, j, point) { ground(terrain, i, j) == top(grid) }
    }
  }
}

pub spec fn is_bad(terrain: Terrain, point: Point) -> Bool {
  is_underground(terrain, point) or not is_within(terrain.grid, point) or is_airless(terrain, point)
}

// A waypoint that's underground or outside the grid is flagged, by the leg that reaches it at the
// latest.
pub spec fn flags_bad_waypoints(terrain: Terrain, waypoints: [Point], flag: Flag) -> Bool {
  every n, waypoint in waypoints {
    if is_bad(terrain, waypoint) {
      flag is :enters_terrain(place) | :leaves_grid(place) and place.leg <= max(n - 1, 0)
    }
  }
}

// A point between waypoints is rounded, so the rules about one allow it this much each way.
pub const micrometer = 1e-6

// A micrometer is enough for coordinates up to this size, which is over twice around the earth.
pub const map_limit = 1e8

pub spec fn is_on_map(leg: Leg) -> Bool {
  leg.from.x.abs() <= map_limit
    and leg.from.y.abs() <= map_limit
    and leg.from.z.abs() <= map_limit
    and leg.to.x.abs() <= map_limit
    and leg.to.y.abs() <= map_limit
    and leg.to.z.abs() <= map_limit
}

pub spec fn leg_of(waypoints: [Point], n: Int) -> Leg {
  require 0 <= n < waypoints.size - 1

  Leg { from: waypoints[n], to: waypoints[n + 1] }
}

pub spec fn along(from: F64, to: F64, fraction: F64) -> F64 {
  if fraction == 1.0 { to } else { from + fraction * (to - from) }
}

pub spec fn point_on(leg: Leg, fraction: F64) -> Point {
  Point {
    x: along(leg.from.x, leg.to.x, fraction),
    y: along(leg.from.y, leg.to.y, fraction),
    z: along(leg.from.z, leg.to.z, fraction),
  }
}

pub spec fn length_of(leg: Leg) -> F64 {
  (leg.to.x - leg.from.x).hypot(leg.to.y - leg.from.y).hypot(leg.to.z - leg.from.z)
}

// Returns the meters flown to waypoint n.
pub spec fn distance_to(waypoints: [Point], n: Int) -> F64 {
  if not 0 < n < waypoints.size { return 0.0 }
  distance_to(waypoints, n - 1) + length_of(leg_of(waypoints, n - 1))
}

// The place's position and distance are those of this fraction of its leg.
pub spec fn is_place(waypoints: [Point], place: Place, fraction: F64) -> Bool {
  if not (0 <= place.leg < waypoints.size - 1 and 0.0 <= fraction <= 1.0) { return false }
  leg = leg_of(waypoints, place.leg)
  identical(place.position, point_on(leg, fraction))
    and identical(place.distance, distance_to(waypoints, place.leg) + fraction * length_of(leg))
}

pub spec fn is_by_cell(axis: Axis, cell: Int, position: F64) -> Bool {
  edge(axis, cell) <= position + micrometer and position - micrometer <= edge(axis, cell + 1)
}

pub spec fn is_by_column(grid: Grid, i: Int, j: Int, point: Point) -> Bool {
  is_by_cell(grid.x, i, point.x) and is_by_cell(grid.y, j, point.y)
}

// The point is over one of the grid's columns that has an open cell, between its ground and the
// top.
pub spec fn is_in_air(terrain: Terrain, point: Point) -> Bool {
  grid = terrain.grid
  point.z - micrometer <= top(grid) and any i in 0..grid.x.count {
    any j in 0..grid.y.count {
      is_by_column(grid, i, j, point)
        and point.z + micrometer >= ground(terrain, i, j)
        and ground(terrain, i, j) < top(grid)
    }
  }
}

pub spec fn is_in_air_before(terrain: Terrain, leg: Leg, end: F64) -> Bool {
  not is_on_map(leg) or every fraction: F64 {
    if 0.0 <= fraction < end { is_in_air(terrain, point_on(leg, fraction)) }
  }
}

// The point has reached the ground of a column, and the leg goes lower than that ground.
pub spec fn has_reached_ground(terrain: Terrain, leg: Leg, point: Point) -> Bool {
  not is_on_map(leg) or any i in 0..terrain.grid.x.count {
    any j in 0..terrain.grid.y.count {
      is_by_column(terrain.grid, i, j, point)
        and point.z - micrometer <= ground(terrain, i, j)
        and min(leg.from.z, leg.to.z) < ground(terrain, i, j)
    }
  }
}

// The point has reached a side or the top of the grid, and the leg goes beyond that one.
pub spec fn has_reached_edge(grid: Grid, leg: Leg, point: Point) -> Bool {
  not is_on_map(leg)
    or has_reached_start(grid.x, leg.from.x, leg.to.x, point.x)
    or has_reached_start(grid.y, leg.from.y, leg.to.y, point.y)
    or has_reached_end(grid.x, leg.from.x, leg.to.x, point.x)
    or has_reached_end(grid.y, leg.from.y, leg.to.y, point.y)
    or has_reached_end(grid.z, leg.from.z, leg.to.z, point.z)
}

spec fn has_reached_start(axis: Axis, from: F64, to: F64, position: F64) -> Bool {
  position - micrometer <= axis.start and min(from, to) < axis.start
}

spec fn has_reached_end(axis: Axis, from: F64, to: F64, position: F64) -> Bool {
  position + micrometer >= edge(axis, axis.count) and max(from, to) > edge(axis, axis.count)
}

// A coordinate is in the cell `other` for all the time that it's in `cell`.
pub spec fn is_alongside(axis: Axis, from: F64, to: F64, cell: Int, other: Int) -> Bool {
  0 <= other < axis.count
    and if from == to { edge(axis, other) <= from <= edge(axis, other + 1) } else { other == cell }
}

// The leg runs along the top of the grid, and while it crosses column (i, j), every column that it
// touches has ground exactly that high.
pub spec fn is_skim(terrain: Terrain, leg: Leg, i: Int, j: Int) -> Bool {
  grid = terrain.grid
  leg.from.z == top(grid) and leg.to.z == top(grid) and every other_i in 0..grid.x.count {
    every other_j in 0..grid.y.count {
      if is_alongside(grid.x, leg.from.x, leg.to.x, i, other_i)
          and is_alongside(grid.y, leg.from.y, leg.to.y, j, other_j) {
        ground(terrain, other_i, other_j) == top(grid)
      }
    }
  }
}

// A coordinate that moves does more than reach an edge of the cell.
pub spec fn goes_into(axis: Axis, from: F64, to: F64, cell: Int) -> Bool {
  from == to or edge(axis, cell) < max(from, to) and min(from, to) < edge(axis, cell + 1)
}

// The point has no air, or it has reached a column that the leg skims, and not just at the rim.
pub spec fn has_reached_rock(terrain: Terrain, leg: Leg, point: Point) -> Bool {
  grid = terrain.grid
  not is_on_map(leg) or is_airless(terrain, point) or any i in 0..grid.x.count {
    any j in 0..grid.y.count {
      is_by_column(grid, i, j, point)
        and is_skim(terrain, leg, i, j)
        and goes_into(grid.x, leg.from.x, leg.to.x, i)
        and goes_into(grid.y, leg.from.y, leg.to.y, j)
    }
  }
}

// The whole way to a flag is in the grid's air, and its point has reached what its kind says.
pub spec fn flags_first_point(terrain: Terrain, waypoints: [Point], flag: Flag) -> Bool {
  match flag {
    :clear => every n in 0..waypoints.size - 1 {
      is_in_air_before(terrain, leg_of(waypoints, n), 1.0)
    }
    :enters_terrain(place) => is_reached_by_air(terrain, waypoints, place)
      and has_reached_ground(terrain, leg_of(waypoints, place.leg), place.position)
    :leaves_grid(place) => is_reached_by_air(terrain, waypoints, place)
      and (has_reached_edge(terrain.grid, leg_of(waypoints, place.leg), place.position)
        or has_reached_rock(terrain, leg_of(waypoints, place.leg), place.position))
  }
}

pub spec fn is_reached_by_air(terrain: Terrain, waypoints: [Point], place: Place) -> Bool {
  0 <= place.leg < waypoints.size - 1
    and every n in 0..place.leg { is_in_air_before(terrain, leg_of(waypoints, n), 1.0) }
    and any fraction: F64 {
      is_place(waypoints, place, fraction)
        and is_in_air_before(terrain, leg_of(waypoints, place.leg), fraction)
    }
}

// A route needs two waypoints, and a length that a float can hold.
pub spec fn is_measurable(waypoints: [Point]) -> Bool {
  waypoints.size >= 2 and every n in 0..waypoints.size { distance_to(waypoints, n).is_finite() }
}
