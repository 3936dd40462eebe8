// Lemmas about routes.
part of routes

proof fn right_flag_flags_bad_waypoints(terrain: Terrain, waypoints: [Point], flag: Flag) {
  require waypoints.size >= 2, is_right_flag(terrain, waypoints, flag)
  claim route_rules.flags_bad_waypoints(terrain, waypoints, flag)

  prove every n in 0..waypoints.size - 1 {
    if is_clear_leg(terrain, waypoints, n) {
      not route_rules.is_bad(terrain, waypoints[n])
        and not route_rules.is_bad(terrain, waypoints[n + 1])
    }
  } by {
    legs.ends_of_a_spared_leg(terrain, Leg { from: waypoints[n], to: waypoints[n + 1] })
  }
}

pub proof fn flight_keeps_the_rules(terrain: Terrain, waypoints: [Point], flight: Flight) {
  require flight.follows(terrain, waypoints), is_right_flag(terrain, waypoints, flight.flag)
  claim route_rules.flags_bad_waypoints(terrain, waypoints, flight.flag)
  claim route_rules.flags_first_point(terrain, waypoints, flight.flag)

  last = flight.courses.size - 1
  right_flag_flags_bad_waypoints(terrain, waypoints, flight.flag)
  prove every n in 0..last {
    route_rules.is_in_air_before(terrain, leg_of(waypoints, n), 1.0)
  } by {
    legs.open_leg_is_in_air(terrain, flight.courses[n].leg, 1.0)
  }

  leg = flight.courses[last].leg
  if flight.flag is :enters_terrain(_) {
    legs.hit_has_reached_ground(terrain, leg, flight.last_fraction)
  }

  if exits.leaves(terrain.grid, leg, flight.last_fraction) {
    exits.exit_has_reached_edge(terrain.grid, leg, flight.last_fraction)
  }

  if skims.runs_out_of_air(terrain, leg, flight.last_fraction) {
    skims.exit_has_reached_rock(terrain, leg, flight.last_fraction)
  }
}
