// Lemmas about routes.
part of routes

proof fn right_flag_flags_bad_waypoints(terrain: Terrain, waypoints: [Point], flag: Flag) {
  require waypoints.size >= 2, is_right_flag(terrain, waypoints, flag)
  claim route_rules.flags_bad_waypoints(terrain, waypoints, flag)

  prove every n in 0..waypoints.size - 1 {
    if is_clear_leg(terrain, waypoints, n) {
      not route_rules.is_underground(terrain, waypoints[n])
        and not route_rules.is_underground(terrain, waypoints[n + 1])
        and route_rules.is_within(terrain.grid, waypoints[n])
        and route_rules.is_within(terrain.grid, waypoints[n + 1])
    }
  } by {
    legs.ends_of_a_spared_leg(terrain, Leg { from: waypoints[n], to: waypoints[n + 1] })
  }

  prove every n in 0..waypoints.size {
    if is_clear_leg(terrain, waypoints, max(n - 1, 0)) {
      not route_rules.is_underground(terrain, waypoints[n])
        and route_rules.is_within(terrain.grid, waypoints[n])
    }
  }
}
