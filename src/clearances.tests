import ./corridor_fixtures { eastward, overshoot, room, take_off, tower }
import ./corridors { check_corridor }
import ./fixtures { at, grid_of, is_at, terrain_of }
import ./legs { Point }
import ./margins { Margins }

fn clearances_of(route: [Point], margins: [Margins]) -> List<Clearance?> {
  check_corridor(tower(120.0), route, margins).clearances
}

fn is_clearance(found: Clearance?, height: F64, distance: F64) -> Bool {
  found is some(clearance)
    and clearance.height.is_near(height, 1e-9)
    and clearance.place.distance.is_near(distance, 1e-9)
}

test "a clearance is from the box's bottom to the tallest column that it touches" {
  (z, margins, height, distance) = each(
    (100.0, room(0.0, 0.0, 0.0), 100.0, 0.0),
    (100.0, room(49.0, 20.0, 20.0), 80.0, 0.0),
    (100.0, room(50.0, 20.0, 20.0), -40.0, 100.0),
    (140.0, room(50.0, 20.0, 20.0), 0.0, 100.0),
    (140.0, room(50.0, 20.0, 61.0), 0.0, 100.0),
    (140.0, room(150.0, 21.0, 61.0), -1.0, 0.0),
  )

  expect clearances_of(eastward(z), [margins]) is [some(found)]
    and found.height == height
    and is_at(found.place, 0, distance, at(50.0 + distance, 150.0, z))
}

test "a diagonal leg over flat ground is lowest at its start" {
  route = [at(30.0, 30.0, 60.0), at(150.0, 120.0, 60.0)]
  expect is_clearance(clearances_of(route, [room(20.0, 10.0, 10.0)])[0], 50.0, 0.0)
}

test "every leg has a clearance, even past the flag" {
  (below, heights) =
    each(((0.0, 30.0), (0.0, 70.0)), ((30.0, 30.0), (-30.0, 70.0)), ((0.0, 101.0), (0.0, -1.0)))

  found = clearances_of(take_off, [room(10.0, below.0, 0.0), room(10.0, below.1, 10.0)])
  expect is_clearance(found[0], heights.0, 0.0) and is_clearance(found[1], heights.1, 100.0)
}

test "a leg whose boxes touch no column has none" {
  found = clearances_of(overshoot, [room(20.0, 0.0, 0.0); 2])
  expect is_clearance(found[0], 100.0, 0.0) and found[1] is none
}

test "rock at the top of the grid counts as soon as the box reaches its rim" {
  route = [at(50.0, 180.0, 200.0), at(350.0, 180.0, 200.0)]
  below = each(0.0, 1.0)
  found = check_corridor(tower(200.0), route, [room(20.0, below, 0.0)]).clearances
  expect is_clearance(found[0], -below, 130.0)
}

test "a column that's touched for just an instant counts" {
  route = [at(140.0, 240.0, 130.0), at(240.0, 140.0, 130.0)]
  expect is_clearance(clearances_of(route, [room(10.0, 0.0, 0.0)])[0], 10.0, 50.0 * 2.0.sqrt())
}

test "a huge margin below doesn't hide where the leg is lowest" {
  expect is_clearance(clearances_of(eastward(100.0), [room(50.0, 1e300, 0.0)])[0], -1e300, 100.0)
}

test "a slope that exactly grazes the edge of a cliff has a clearance of exactly zero" {
  cliff =
    terrain_of(grid_of((12, 1, 20), (100.0, 100.0, 10.0)), (i, _) => if i < 9 { 54.0 } else { 0.0 })
  (high, low) = (at(10.0, 50.0, 200.0), at(1110.0, 50.0, 46.0))
  found = check_corridor(cliff, [high, low, high], [room(10.0, 20.0, 0.0); 2])
  expect found.flag == :clear and found.clearances.map(each => each?.height) == [0.0, 0.0]
}

test "a slope that keeps pace with a flight of steps is lowest at the first one" {
  steps = terrain_of(grid_of((40, 1, 9), (30.0, 100.0, 50.0)), (i, _) => 7.0 * F64(i))
  cells = F64(each(2..39))
  (low, high) = (at(15.0, 50.0, 20.0), at(15.0 + 30.0 * cells, 50.0, 20.0 + 7.0 * cells))
  margins = [room(4.0, 3.0, 0.0)]
  expect check_corridor(steps, [low, high], margins).clearances is [some(up)]
    and up.place.position.x.is_near(26.0, 1e-9)
  expect check_corridor(steps, [high, low], margins).clearances is [some(down)]
    and down.place.position.x.is_near(high.x - 19.0, 1e-9)
}
