// Lemmas about clearances.
part of clearances

proof fn height_matches_meters(leg: Leg, contact: Contact, level: F64) {
  require is_on_map(leg), level.abs() <= map_limit, contact.part.is_sound()

  spec (from, to, lowest) = (leg.from.z, leg.to.z, lowest_fraction(leg, contact))

  claim (least_height(leg, contact, level) - (from + lowest * (to - from) - level)).abs() <= 4e-7

  if lowest == 0.0 {
    prove ((from - level) - (from + lowest * (to - from) - level)).abs() <= 4e-7
  } else if lowest == 1.0 {
    prove ((to - level) - (from + lowest * (to - from) - level)).abs() <= 4e-7
  } else if lowest == crossing(from, to, level) {
    crossing_is_level(from, to, level)
  } else {
    prove ((from - level) + lowest * (to - from) - (from + lowest * (to - from) - level)).abs()
      <= 4e-7
  }
}

proof fn crossing_is_level(from: F64, to: F64, level: F64) {
  require from.abs() <= map_limit, to.abs() <= map_limit, level.abs() <= map_limit

  spec fraction = crossing(from, to, level)

  require 0.0 < fraction < 1.0

  claim (from + fraction * (to - from) - level).abs() <= 4e-7

  crossings.crossing_keeps_to_its_side(from, to, level)
}

proof fn height_is_least(leg: Leg, contact: Contact, level: F64, height: F64, fraction: F64) {
  require is_on_map(leg), 0.0 <= contact.part.enters <= fraction <= contact.part.leaves <= 1.0

  spec (from, to, lowest) = (leg.from.z, leg.to.z, lowest_fraction(leg, contact))
  spec least = least_height(leg, contact, level)

  claim if height <= least { is_at_least_above(height, along(from, to, fraction), level) }
  claim if height == least and fraction == lowest {
    is_at_most_above(height, along(from, to, fraction), level)
  }

  if level.abs() <= map_limit {
    height_matches_meters(leg, contact, level)
    prove from + lowest * (to - from) <= from + fraction * (to - from) by { cases to < from }
    prove (from + fraction * (to - from) - along(from, to, fraction)).abs() <= 2e-7
    prove least.abs() <= 1e9
    prove least <= along(from, to, fraction) - level + route_rules.micrometer
    prove if fraction == lowest {
      least >= along(from, to, fraction) - level - route_rules.micrometer
    }
  }
}

proof fn least_is_the_clearance(
  terrain: Terrain,
  lane: Lane,
  contacts: [Contact],
  heights: [F64],
  found: Clearance,
) {
  spec (grid, leg) = (terrain.grid, lane.leg)

  require lane.is_sound(), lane.has_contacts(contacts, grid, 1.0), heights.size == contacts.size
  require every n, contact in contacts {
    identical(heights[n], least_height(leg, contact, lane.rest(terrain, contact.i, contact.j)))
  }

  require every height in heights { found.height <= height }
  require any height in heights { found.height == height }

  claim corridor_rules.is_clearance(terrain, leg, lane.margins, found)

  if is_on_map(leg) {
    prove every i in 0..grid.x.count {
      every j in 0..grid.y.count {
        every fraction: F64 {
          if 0.0 <= fraction <= 1.0
              and corridor_rules.must_touch(
                grid,
                leg,
                lane.margins,
                i,
                j,
                point_on(leg, fraction),
              ) {
            is_at_least_above(found.height, point_on(leg, fraction).z, lane.rest(terrain, i, j))
          }
        }
      }
    } by {
      lanes.column_matches_meters(grid, lane, i, j, fraction)
      prove lanes.has_column(contacts, i, j)
      if contacts.find_where(contact => contact.i == i and contact.j == j) is some(n) {
        prove contacts[n].is_exact(lane, grid, 1.0) and found.height <= heights[n]
        height_is_least(leg, contacts[n], lane.rest(terrain, i, j), found.height, fraction)
      }
    }

    prove corridor_rules.is_never_lower(terrain, leg, lane.margins, found)
    if heights.find_where(height => found.height == height) is some(n) {
      (contact, fraction) = (contacts[n], lowest_fraction(leg, contacts[n]))
      lanes.column_matches_meters(grid, lane, contact.i, contact.j, fraction)
      height_is_least(
        leg,
        contact,
        lane.rest(terrain, contact.i, contact.j),
        found.height,
        fraction,
      )
    }
  }
}

proof fn no_contact_no_clearance(terrain: Terrain, lane: Lane, contacts: [Contact]) {
  require lane.is_sound(), lane.has_contacts(contacts, terrain.grid, 1.0), contacts.size == 0
  claim corridor_rules.is_clearance(terrain, lane.leg, lane.margins, none)

  prove every i in 0..terrain.grid.x.count {
    every j in 0..terrain.grid.y.count {
      every fraction: F64 {
        if is_on_map(lane.leg) and 0.0 <= fraction <= 1.0 {
          not corridor_rules.must_touch(
            terrain.grid,
            lane.leg,
            lane.margins,
            i,
            j,
            point_on(lane.leg, fraction),
          )
        }
      }
    }
  } by {
    lanes.column_matches_meters(terrain.grid, lane, i, j, fraction)
  }
}
