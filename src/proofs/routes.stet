// Lemmas about routes.
part of routes

// The flag is on the first leg in which the code finds terrain or an exit, if there is one. This
// only compares the code with itself, so it's a step toward route_rules and not a promise.
spec fn is_first_find(terrain: Terrain, waypoints: [Point], flag: Flag) -> Bool {
  match flag {
    :clear => every n in 0..waypoints.size - 1 { is_clear_leg(terrain, waypoints, n) }
    :enters_terrain(place) | :leaves_grid(place) => 0 <= place.leg < waypoints.size - 1
      and not is_clear_leg(terrain, waypoints, place.leg)
      and every n in 0..place.leg { is_clear_leg(terrain, waypoints, n) }
  }
}

spec fn is_clear_leg(terrain: Terrain, waypoints: [Point], n: Int) -> Bool {
  require 0 <= n < waypoints.size - 1

  leg = Leg { from: waypoints[n], to: waypoints[n + 1] }
  leg.is_finite() and leg.terrain_entry(terrain) is none and first_exit(terrain, leg) is none
}

proof fn first_find_flags_bad_waypoints(terrain: Terrain, waypoints: [Point], flag: Flag) {
  require waypoints.size >= 2, is_first_find(terrain, waypoints, flag)
  claim route_rules.flags_bad_waypoints(terrain, waypoints, flag)

  prove every n in 0..waypoints.size - 1 {
    if is_clear_leg(terrain, waypoints, n) {
      not route_rules.is_bad(terrain, waypoints[n])
        and not route_rules.is_bad(terrain, waypoints[n + 1])
    }
  } by {
    legs.ends_of_a_spared_leg(terrain, Leg { from: waypoints[n], to: waypoints[n + 1] })
  }
}

proof fn flight_keeps_the_rules(terrain: Terrain, waypoints: [Point], flight: Flight) {
  require flight.follows(terrain, waypoints), is_first_find(terrain, waypoints, flight.flag)
  claim route_rules.flags_bad_waypoints(terrain, waypoints, flight.flag)
  claim route_rules.flags_first_point(terrain, waypoints, flight.flag)

  last = flight.courses.size - 1
  first_find_flags_bad_waypoints(terrain, waypoints, flight.flag)
  prove every n in 0..last {
    route_rules.is_in_air_before(terrain, leg_of(waypoints, n), 1.0)
  } by {
    legs.open_leg_is_in_air(terrain, flight.courses[n].leg, 1.0)
  }

  leg = flight.courses[last].leg
  if flight.flag is :enters_terrain(_) {
    legs.hit_has_reached_ground(terrain, leg, flight.last_fraction)
  }

  if exits.leaves(terrain.grid, leg, flight.last_fraction) {
    exits.exit_has_reached_edge(terrain.grid, leg, flight.last_fraction)
  }

  if skims.runs_out_of_air(terrain, leg, flight.last_fraction) {
    skims.exit_has_reached_rock(terrain, leg, flight.last_fraction)
  }
}
