// Finds how close the box around a leg comes to the ground.
part proofs/clearances

import ./corridor_rules { is_at_least_above, is_at_most_above }
import ./crossings { crossing }
import ./lanes { Contact, Lane }
import ./legs { Leg }
import ./route_rules { along, is_on_map, map_limit, point_on }
import ./routes { Course, Place }
import ./terrains { Terrain }

pub data Clearance {
  // The least height of a box's bottom above the ground of any column that it touches, in meters.
  // It's negative if the box goes into the ground.
  height: F64,
  // The first place where it's that low.
  place: Place,
}

// Returns none if the box touches no column.
pub fn clearance_of(
  terrain: Terrain,
  course: Course,
  lane: Lane,
  contacts: [Contact],
) -> Clearance? {
  proved require lane.is_sound() and lane.has_contacts(contacts, terrain.grid, 1.0)
  claim corridor_rules.is_clearance(terrain, lane.leg, lane.margins, result)

  proof if contacts.size == 0 { no_contact_no_clearance(terrain, lane, contacts) }
  heights = contacts.map(contact => {
    least_height(lane.leg, contact, lane.resting_height(terrain, contact))
  })

  height = try heights.min_by(height => height)
  found = Clearance { height, place: course.place_at(first_lowest(terrain, lane.leg, contacts)) }
  prove every n, contact in contacts {
    identical(heights[n], least_height(lane.leg, contact, lane.rest(terrain, contact.i, contact.j)))
  }

  proof least_is_the_clearance(terrain, lane, contacts, heights, found)
  found
}

// Returns the first fraction at which the leg is nearest the ground. The margin below is the same
// all the way, and is left out so that a huge one can't round the differences away.
fn first_lowest(terrain: Terrain, leg: Leg, contacts: [Contact]) -> F64 {
  require contacts.size > 0

  heights =
    contacts.map(contact => least_height(leg, contact, terrain.height(contact.i, contact.j)))
  lowest = heights.find_min_by(height => height) else panic("there's a contact")
  var first = lowest_fraction(leg, contacts[lowest])

  // A slope that keeps pace with a flight of steps is equally low at each, but for this rounding.
  climb = first * (leg.to.z - leg.from.z)
  rounding = 4.0 * F64.epsilon() * max(heights[lowest].abs(), climb.abs())
  for n, contact in contacts {
    if heights[n] <= heights[lowest] + rounding {
      first = min(first, lowest_fraction(leg, contact))
    }
  }

  first
}

// Returns the first fraction of a contact at which the leg is at its lowest.
fn lowest_fraction(leg: Leg, contact: Contact) -> F64 {
  if leg.to.z < leg.from.z { contact.part.leaves } else { contact.part.enters }
}

// Returns how far above `level` the leg stays during a contact. It settles the leg's ends and an
// exact graze as the flag does, so that rounding never makes a clear leg's clearance negative.
fn least_height(leg: Leg, contact: Contact, level: F64) -> F64 {
  claim if leg.is_finite() and contact.part.is_sound() and not level.is_nan() {
    not result.is_nan()
  }

  fraction = lowest_fraction(leg, contact)
  if fraction == 0.0 { return leg.from.z - level }
  if fraction == 1.0 { return leg.to.z - level }
  if fraction == crossing(leg.from.z, leg.to.z, level) { return 0.0 }
  (leg.from.z - level) + fraction * (leg.to.z - leg.from.z)
}
