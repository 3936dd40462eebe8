// Finds the first place at which the box around a leg enters terrain or leaves the grid.
part proofs/lane_flags

import ./corridor_rules
import ./crossings { is_at_least, is_at_most, is_below }
import ./exits
import ./fractions { earliest }
import ./lanes { Contact, Lane }
import ./route_rules { is_on_map, point_on }
import ./routes { Course, Flag }
import ./terrains { Terrain }

// Returns a lane's flag, and the fraction of it that can be flown.
pub fn check_lane(
  terrain: Terrain,
  course: Course,
  lane: Lane,
  contacts: [Contact],
) -> (Flag, F64) {
  proved require lane.is_sound() and lane.has_contacts(contacts, terrain.grid, 1.0)
  proved require identical(lane.leg, course.leg)
  claim 0.0 <= result.1 <= 1.0
    and corridor_rules.is_free_before(terrain, lane.leg, lane.margins, result.1)
  claim match result.0 {
    :clear => result.1 == 1.0
    :enters_terrain(place) => identical(place, course.place_at(result.1))
      and corridor_rules.has_reached_ground(terrain, lane.leg, lane.margins, place.position)
    :leaves_grid(place) => identical(place, course.place_at(result.1))
      and corridor_rules.has_left_grid(terrain, lane.leg, lane.margins, place.position)
  }

  (flag, end) = course.first_flag(
    terrain_entry(terrain, lane, contacts),
    exits.first_box_exit(terrain, lane, contacts),
  )
  proof open_lane_is_free(terrain, lane, end)
  proof if flag is :enters_terrain(_) { hit_has_reached_ground(terrain, lane, end) }
  proof if flag is :leaves_grid(_) { exits.box_exit_has_left_grid(terrain, lane, end) }
  (flag, end)
}

// The box is at or below the ground of a column, and an end of its leg takes it lower than that.
spec fn hits(terrain: Terrain, lane: Lane, fraction: F64) -> Bool {
  any i in 0..terrain.grid.x.count {
    any j in 0..terrain.grid.y.count {
      lane.is_over(terrain.grid, i, j, fraction)
        and is_at_most(lane.leg.from.z, lane.leg.to.z, lane.rest(terrain, i, j), fraction)
        and min(lane.leg.from.z, lane.leg.to.z) < lane.rest(terrain, i, j)
    }
  }
}

// The box isn't below the ground of column (i, j) before the fraction `end`.
spec fn spares(terrain: Terrain, lane: Lane, i: Int, j: Int, end: F64) -> Bool {
  every fraction: F64 {
    if fraction < end and lane.is_over(terrain.grid, i, j, fraction) {
      is_at_least(lane.leg.from.z, lane.leg.to.z, lane.rest(terrain, i, j), fraction)
    }
  }
}

spec fn stays_above(terrain: Terrain, lane: Lane, end: F64) -> Bool {
  every i in 0..terrain.grid.x.count {
    every j in 0..terrain.grid.y.count { spares(terrain, lane, i, j, end) }
  }
}

// Returns where the box first goes below the ground of a column that it touches.
fn terrain_entry(terrain: Terrain, lane: Lane, contacts: [Contact]) -> F64? {
  proved require lane.is_sound() and lane.has_contacts(contacts, terrain.grid, 1.0)
  claim if result is some(entry) { 0.0 <= entry <= 1.0 and hits(terrain, lane, entry) }
  claim stays_above(terrain, lane, result else 1.0)

  var first: F64? = none
  for n, contact in contacts {
    invariant if first is some(entry) { 0.0 <= entry <= 1.0 and hits(terrain, lane, entry) }
    invariant every done in contacts[..n] { spares(terrain, lane, done.i, done.j, first else 1.0) }

    prove contact.is_exact(lane, terrain.grid, 1.0)
    height = lane.resting_height(terrain, contact)
    prove every fraction: F64 {
      if 0.0 <= fraction <= 1.0 and is_below(lane.leg.from.z, lane.leg.to.z, height, fraction) {
        is_at_most(lane.leg.from.z, lane.leg.to.z, height, fraction)
      }
    } by {
      crossings.below_is_at_most(lane.leg.from.z, lane.leg.to.z, height, fraction)
    }

    entry = lane.leg.entry_below(height, contact.part) else continue
    prove lane.is_over(terrain.grid, contact.i, contact.j, entry)
    first = earliest(first, entry)
  }

  first
}
