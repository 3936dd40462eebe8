// The rules about corridors, as terms for claims. They're stated in meters, and use none of the
// code that follows a box through the grid.
import ./clearances { Clearance }
import ./grids { Axis, Grid }
import ./legs { Leg, Point }
import ./margins { Margins }
import ./route_rules {
  edge, ground, is_on_map, is_place, leg_of, map_limit, micrometer, point_on, top,
}
import ./routes { Flag, Place }
import ./terrains { Terrain }

pub spec fn are_sound(room: Margins) -> Bool {
  0.0 <= room.level < F64.infinity()
    and 0.0 <= room.below < F64.infinity()
    and 0.0 <= room.above < F64.infinity()
}

pub spec fn is_corridor(waypoints: [Point], margins: [Margins]) -> Bool {
  route_rules.is_measurable(waypoints)
    and margins.size == waypoints.size - 1
    and every room in margins { are_sound(room) }
}

// The box around `point` touches column (i, j), or would but for rounding.
pub spec fn may_touch(grid: Grid, room: Margins, i: Int, j: Int, point: Point) -> Bool {
  may_reach(grid.x, room.level, room.level, i, point.x)
    and may_reach(grid.y, room.level, room.level, j, point.y)
}

pub spec fn may_reach(axis: Axis, before: F64, after: F64, cell: Int, position: F64) -> Bool {
  edge(axis, cell) - after <= position + micrometer
    and position - micrometer <= edge(axis, cell + 1) + before
}

// The box around `point` touches column (i, j), whatever the rounding.
pub spec fn must_touch(grid: Grid, leg: Leg, room: Margins, i: Int, j: Int, point: Point) -> Bool {
  must_reach(grid.x, leg.from.x, leg.to.x, room.level, i, point.x)
    and must_reach(grid.y, leg.from.y, leg.to.y, room.level, j, point.y)
}

// A coordinate that doesn't move isn't rounded.
pub spec fn must_reach(
  axis: Axis,
  from: F64,
  to: F64,
  level: F64,
  cell: Int,
  position: F64,
) -> Bool {
  (low, high) = (edge(axis, cell) - level, edge(axis, cell + 1) + level)
  if from == to {
    low <= from <= high
  } else {
    low < position - micrometer and position + micrometer < high
  }
}

pub spec fn is_box_within(grid: Grid, room: Margins, point: Point) -> Bool {
  grid.x.start + room.level <= point.x + micrometer
    and point.x - micrometer <= edge(grid.x, grid.x.count) - room.level
    and grid.y.start + room.level <= point.y + micrometer
    and point.y - micrometer <= edge(grid.y, grid.y.count) - room.level
    and point.z - micrometer <= top(grid) - room.above
}

// The box is within the sides and the top, and isn't below the ground of any column that it
// touches.
pub spec fn is_box_free(terrain: Terrain, leg: Leg, room: Margins, point: Point) -> Bool {
  is_box_within(terrain.grid, room, point) and every i in 0..terrain.grid.x.count {
    every j in 0..terrain.grid.y.count {
      if must_touch(terrain.grid, leg, room, i, j, point) {
        point.z + micrometer >= ground(terrain, i, j) + room.below
      }
    }
  }
}

pub spec fn is_free_before(terrain: Terrain, leg: Leg, room: Margins, end: F64) -> Bool {
  not is_on_map(leg) or every fraction: F64 {
    if 0.0 <= fraction < end { is_box_free(terrain, leg, room, point_on(leg, fraction)) }
  }
}

// The box has reached the ground of a column, and its leg takes it lower than that ground.
pub spec fn has_reached_ground(terrain: Terrain, leg: Leg, room: Margins, point: Point) -> Bool {
  not is_on_map(leg) or any i in 0..terrain.grid.x.count {
    any j in 0..terrain.grid.y.count {
      may_touch(terrain.grid, room, i, j, point)
        and point.z - micrometer <= ground(terrain, i, j) + room.below
        and min(leg.from.z, leg.to.z) < ground(terrain, i, j) + room.below
    }
  }
}

// The box has reached a side or the top of the grid, and its leg takes it beyond that one.
pub spec fn has_reached_edge(grid: Grid, leg: Leg, room: Margins, point: Point) -> Bool {
  (east, north) = (edge(grid.x, grid.x.count), edge(grid.y, grid.y.count))
  not is_on_map(leg)
    or has_sunk_to(grid.x.start + room.level, leg.from.x, leg.to.x, point.x)
    or has_sunk_to(grid.y.start + room.level, leg.from.y, leg.to.y, point.y)
    or has_risen_to(east - room.level, leg.from.x, leg.to.x, point.x)
    or has_risen_to(north - room.level, leg.from.y, leg.to.y, point.y)
    or has_risen_to(top(grid) - room.above, leg.from.z, leg.to.z, point.z)
}

spec fn has_sunk_to(limit: F64, from: F64, to: F64, position: F64) -> Bool {
  position - micrometer <= limit and min(from, to) < limit
}

spec fn has_risen_to(limit: F64, from: F64, to: F64, position: F64) -> Bool {
  position + micrometer >= limit and max(from, to) > limit
}

// The box does more than reach an edge of the cell.
pub spec fn goes_into(axis: Axis, from: F64, to: F64, level: F64, cell: Int) -> Bool {
  edge(axis, cell) - level < max(from, to) and min(from, to) < edge(axis, cell + 1) + level
}

// The box is at the top of the grid, on rock that's as high, and its leg takes it past the rim.
pub spec fn has_reached_rock(terrain: Terrain, leg: Leg, room: Margins, point: Point) -> Bool {
  grid = terrain.grid
  not is_on_map(leg)
    or point.z == top(grid) and any i in 0..grid.x.count {
      any j in 0..grid.y.count {
        may_touch(grid, room, i, j, point)
          and ground(terrain, i, j) == top(grid)
          and goes_into(grid.x, leg.from.x, leg.to.x, room.level, i)
          and goes_into(grid.y, leg.from.y, leg.to.y, room.level, j)
      }
    }
}

pub spec fn has_left_grid(terrain: Terrain, leg: Leg, room: Margins, point: Point) -> Bool {
  has_reached_edge(terrain.grid, leg, room, point)
    or route_rules.has_reached_rock(terrain, leg, point)
    or has_reached_rock(terrain, leg, room, point)
}

// Every box before a flag is free, and the flag's own has reached what its kind says.
pub spec fn flags_first_box(
  terrain: Terrain,
  waypoints: [Point],
  margins: [Margins],
  flag: Flag,
) -> Bool {
  margins.size == waypoints.size - 1 and match flag {
    :clear => are_free(terrain, waypoints, margins, margins.size)
    :enters_terrain(place) => is_reached_freely(terrain, waypoints, margins, place)
      and has_reached_ground(
        terrain,
        leg_of(waypoints, place.leg),
        margins[place.leg],
        place.position,
      )
    :leaves_grid(place) => is_reached_freely(terrain, waypoints, margins, place)
      and has_left_grid(terrain, leg_of(waypoints, place.leg), margins[place.leg], place.position)
  }
}

// Every box of the first `count` legs is free.
pub spec fn are_free(terrain: Terrain, waypoints: [Point], margins: [Margins], count: Int) -> Bool {
  count <= margins.size == waypoints.size - 1 and every n in 0..count {
    is_free_before(terrain, leg_of(waypoints, n), margins[n], 1.0)
  }
}

pub spec fn is_reached_freely(
  terrain: Terrain,
  waypoints: [Point],
  margins: [Margins],
  place: Place,
) -> Bool {
  0 <= place.leg < margins.size
    and are_free(terrain, waypoints, margins, place.leg)
    and any fraction: F64 {
      is_place(waypoints, place, fraction)
        and is_free_before(terrain, leg_of(waypoints, place.leg), margins[place.leg], fraction)
    }
}

// A box whose leg rests it on the ground at the height `rest` is at least `height` above it.
// Rounding is only bounded while `rest` is on the map.
pub spec fn is_at_least_above(height: F64, z: F64, rest: F64) -> Bool {
  not rest.abs() <= map_limit or height <= z - rest + micrometer
}

pub spec fn is_at_most_above(height: F64, z: F64, rest: F64) -> Bool {
  not rest.abs() <= map_limit or height >= z - rest - micrometer
}

// No box on the leg is nearer to the ground of a column that it touches.
pub spec fn is_never_lower(terrain: Terrain, leg: Leg, room: Margins, found: Clearance?) -> Bool {
  every i in 0..terrain.grid.x.count {
    every j in 0..terrain.grid.y.count {
      every fraction: F64 {
        point = point_on(leg, fraction)
        if 0.0 <= fraction <= 1.0 and must_touch(terrain.grid, leg, room, i, j, point) {
          found is some(clearance)
            and is_at_least_above(clearance.height, point.z, ground(terrain, i, j) + room.below)
        }
      }
    }
  }
}

// Some box on the leg is that near to the ground of a column that it touches.
pub spec fn is_ever_as_low(terrain: Terrain, leg: Leg, room: Margins, height: F64) -> Bool {
  any i in 0..terrain.grid.x.count {
    any j in 0..terrain.grid.y.count {
      any fraction: F64 {
        point = point_on(leg, fraction)
        0.0 <= fraction <= 1.0
          and may_touch(terrain.grid, room, i, j, point)
          and is_at_most_above(height, point.z, ground(terrain, i, j) + room.below)
      }
    }
  }
}

pub spec fn is_clearance(terrain: Terrain, leg: Leg, room: Margins, found: Clearance?) -> Bool {
  opaque
  not is_on_map(leg)
    or is_never_lower(terrain, leg, room, found) and match found {
      none => true
      some(clearance) => is_ever_as_low(terrain, leg, room, clearance.height)
    }
}

pub spec fn are_clearances(
  terrain: Terrain,
  waypoints: [Point],
  margins: [Margins],
  all: [Clearance?],
) -> Bool {
  all.size == margins.size == waypoints.size - 1 and every n, found in all {
    is_clearance(terrain, leg_of(waypoints, n), margins[n], found)
  }
}
