// Compares the flags with a plain version that creeps along each leg in exact arithmetic.
//
// Every coordinate is a whole number, and no leg spans more than 8 along an axis. So a leg can only
// cross an edge or a height at a multiple of 1/840 of its length, and it's enough to look at those
// points and at one between each pair. Whole numbers also make corners and grazes common.
import random
import ./grids { Axis, Grid }
import ./legs { Point }
import ./routes { check_route }
import ./terrains { Terrain }

const ticks = 2 * 840

// Each axis has three cells, and runs from 1 to 7.
const side = Axis { start: 1.0, step: 2.0, count: 3 }

// The coordinates of these four are multiplied by `ticks`.
fn is_in_cell(cell: Int, position: Int) -> Bool {
  (1 + 2 * cell) * ticks <= position <= (3 + 2 * cell) * ticks
}

fn is_in_terrain(heights: [Int], x: Int, y: Int, z: Int) -> Bool {
  for column, height in heights {
    if is_in_cell(column % 3, x) and is_in_cell(column / 3, y) and z < height * ticks {
      return true
    }
  }

  false
}

fn is_in_open_cell(heights: [Int], x: Int, y: Int, z: Int) -> Bool {
  for column, height in heights {
    if not (is_in_cell(column % 3, x) and is_in_cell(column / 3, y)) { continue }
    for k in 0..3 {
      if is_in_cell(k, z) and 3 + 2 * k > height { return true }
    }
  }

  false
}

fn is_outside(heights: [Int], x: Int, y: Int, z: Int) -> Bool {
  not is_in_open_cell(heights, x, y, z) and not is_in_terrain(heights, x, y, z)
}

// Returns the fraction of a leg at which `is_bad` begins to hold.
fn first_fraction(from: [Int], to: [Int], is_bad: fn(Int, Int, Int) -> Bool) -> F64? {
  for tick in 0..=ticks {
    x = from[0] * ticks + (to[0] - from[0]) * tick
    y = from[1] * ticks + (to[1] - from[1]) * tick
    z = from[2] * ticks + (to[2] - from[2]) * tick
    if is_bad(x, y, z) { return F64(tick - tick % 2) / F64(ticks) }
  }

  none
}

data PlainFlag { is_terrain: Bool, leg: Int, distance: F64 }

fn plain_flag(heights: [Int], waypoints: [[Int; 3]]) -> PlainFlag? {
  var flown = 0.0
  for leg in 0..waypoints.size - 1 {
    (from, to) = (waypoints[leg], waypoints[leg + 1])
    length = F64([0, 1, 2].sum(axis => (to[axis] - from[axis]).pow(2))).sqrt()
    terrain = first_fraction(from, to, (x, y, z) => is_in_terrain(heights, x, y, z)) else 2.0
    outside = first_fraction(from, to, (x, y, z) => is_outside(heights, x, y, z)) else 2.0
    if min(terrain, outside) <= 1.0 {
      distance = flown + length * min(terrain, outside)
      return PlainFlag { is_terrain: terrain <= outside, leg, distance }
    }

    flown += length
  }

  none
}

// It's usually in the grid, so that routes get past their first waypoint.
fn random_coordinate(edit rng: random.Rng) -> Int {
  if rng.below(4) == 0 { rng.below(9) } else { 1 + rng.below(7) }
}

test "every route gets the plain version's flag" (seed: u32) {
  var rng = random.new(seed)
  heights = List.filled_by(9, _ => if rng.below(3) == 0 { 1 + rng.below(8) } else { 1 })
  for _ in 0..100 {
    waypoints = List.filled_by(2 + rng.below(3), _ => {
      [random_coordinate(edit rng), random_coordinate(edit rng), random_coordinate(edit rng)]
    })

    expect_plain_flag(heights, waypoints)
  }
}

test "so does a route that's mostly at the top, over ground that's often that high" (seed: u32) {
  var rng = random.new(seed)
  heights = List.filled_by(9, _ => [1, 1, 6, 7, 7, 7, 7, 8][rng.below(8)])
  for _ in 0..50 {
    waypoints = List.filled_by(2 + rng.below(3), _ => {
      z = if rng.below(4) == 0 { random_coordinate(edit rng) } else { 7 }
      [random_coordinate(edit rng), random_coordinate(edit rng), z]
    })

    expect_plain_flag(heights, waypoints)
  }
}

fn expect_plain_flag(heights: [Int], waypoints: [[Int; 3]]) {
  terrain = Terrain.new(Grid { x: side, y: side, z: side }, heights.map(height => F64(height)))
  flag =
    check_route(terrain, waypoints.map(p => Point { x: F64(p[0]), y: F64(p[1]), z: F64(p[2]) }))
  plain = plain_flag(heights, waypoints)
  match flag {
    :clear => expect plain is none
    :enters_terrain(place) | :leaves_grid(place) => {
      expect plain is some(expected)
        and expected.is_terrain == (flag is :enters_terrain(_))
        and expected.leg == place.leg
        and expected.distance.is_near(place.distance, 1e-12)
    }
  }
}
