// The spec's rules about routes, as terms for claims. They're stated in meters, and use none of the
// code that follows a leg through the grid.
import ./grids { Axis, Grid }
import ./legs { Point }
import ./routes { Flag }
import ./terrains { Terrain }

pub spec fn edge(axis: Axis, n: Int) -> F64 { axis.start + F64(n) * axis.step }

pub spec fn ground(terrain: Terrain, i: Int, j: Int) -> F64 {
  terrain.heights.get(j * terrain.grid.x.count + i) else F64.nan()
}

pub spec fn is_within(grid: Grid, point: Point) -> Bool {
  grid.x.start <= point.x <= edge(grid.x, grid.x.count)
    and grid.y.start <= point.y <= edge(grid.y, grid.y.count)
    and point.z <= edge(grid.z, grid.z.count)
}

// The point touches column (i, j), and is below its ground.
pub spec fn is_under(terrain: Terrain, i: Int, j: Int, point: Point) -> Bool {
  Grid { x, y, .. } = terrain.grid
  edge(x, i) <= point.x <= edge(x, i + 1)
    and edge(y, j) <= point.y <= edge(y, j + 1)
    and point.z < ground(terrain, i, j)
}

pub spec fn is_underground(terrain: Terrain, point: Point) -> Bool {
  any i in 0..terrain.grid.x.count {
    any j in 0..terrain.grid.y.count { is_under(terrain, i, j, point) }
  }
}

// A waypoint that's underground or outside the grid is flagged, by the leg that reaches it at the
// latest.
pub spec fn flags_bad_waypoints(terrain: Terrain, waypoints: [Point], flag: Flag) -> Bool {
  every n, waypoint in waypoints {
    if is_underground(terrain, waypoint) or not is_within(terrain.grid, waypoint) {
      flag is :enters_terrain(place) | :leaves_grid(place) and place.leg <= max(n - 1, 0)
    }
  }
}
