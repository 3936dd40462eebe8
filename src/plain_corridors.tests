// Compares corridors with a plain version that creeps along each leg in exact arithmetic, and asks
// about points all over each box.
//
// Every coordinate and margin is a whole number, and no leg spans more than 6 along an axis. So a
// box can only reach an edge or a height at a multiple of 1/60 of its leg, and it's enough to look
// at those places and at one between each pair. Whole numbers also make grazes and ties common.
import random
import ./corridor_samples
import ./corridors { check_corridor }
import ./lanes { Margins }
import ./legs { Point }
import ./routes { Place }
import ./samples { grid_of }
import ./terrains { Terrain }

// Positions are multiplied by this, so that they stay whole.
const ticks = 2 * 60

const grid = grid_of((4, 3, 3), (2.0, 2.0, 2.0))

// The margins are level, below and above.
data PlainLeg { from: [Int; 3], to: [Int; 3], margins: [Int; 3] }

data World { heights: List<Int>, legs: List<PlainLeg> }

fn PlainLeg.position(self, axis: Int, tick: Int) -> Int {
  @from[axis] * ticks + (@to[axis] - @from[axis]) * tick
}

// Returns where the box begins and ends along an axis.
fn PlainLeg.box(self, axis: Int, tick: Int) -> (Int, Int) {
  (before, after) = if axis == 2 { (@margins[1], @margins[2]) } else { (@margins[0], @margins[0]) }
  (@position(axis, tick) - before * ticks, @position(axis, tick) + after * ticks)
}

// Returns the box's two ends, and each edge and middle of a cell between them.
fn PlainLeg.probes(self, axis: Int, tick: Int) -> List<Int> {
  (low, high) = @box(axis, tick)
  var found: List<Int> = [low]
  for whole in low.floor_div(ticks) + 1..high.ceil_div(ticks) { found.push(whole * ticks) }
  if high > low { found.push(high) }
  found
}

fn is_in_cell(cell: Int, position: Int) -> Bool {
  2 * cell * ticks <= position <= (2 * cell + 2) * ticks
}

type Medium = air | terrain | outside

fn World.medium(self, x: Int, y: Int, z: Int) -> Medium {
  var is_held = false
  for column, height in @heights {
    if not (is_in_cell(column % 4, x) and is_in_cell(column / 4, y)) { continue }
    if z < height * ticks { return :terrain }
    for k in 0..3 {
      if is_in_cell(k, z) and 2 * k + 2 > height { is_held = true }
    }
  }

  if is_held { :air } else { :outside }
}

fn World.media(self, leg: PlainLeg, tick: Int) -> List<Medium> {
  (xs, ys, zs) = (leg.probes(0, tick), leg.probes(1, tick), leg.probes(2, tick))
  var found = List<Medium>()
  for x in xs {
    for y in ys {
      for z in zs { _ = found.push_unique(@medium(x, y, z)) }
    }
  }

  found
}

data PlainFlag { is_terrain: Bool, leg: Int, tick: Int }

// A stretch that holds an odd tick begins at the even one before it.
fn World.flag(self) -> PlainFlag? {
  for n, leg in @legs {
    for tick in 0..=ticks by 2 {
      met = @media(leg, tick) + @media(leg, min(tick + 1, ticks))
      if met.has(:terrain) or met.has(:outside) {
        return PlainFlag { is_terrain: met.has(:terrain), leg: n, tick }
      }
    }
  }

  none
}

fn PlainLeg.touches(self, axis: Int, cell: Int, tick: Int) -> Bool {
  (low, high) = @box(axis, tick)
  low <= (2 * cell + 2) * ticks and 2 * cell * ticks <= high
}

// Returns the least height, and the first tick that has it.
fn World.clearance(self, leg: PlainLeg) -> (Int, Int)? {
  var met = List<(Int, Int)>()
  for tick in 0..=ticks {
    for column, height in @heights {
      if leg.touches(0, column % 4, tick) and leg.touches(1, column / 4, tick) {
        met.push((leg.box(2, tick).0 - height * ticks, tick))
      }
    }
  }

  met.min()
}

fn PlainLeg.length(self) -> F64 {
  F64([0, 1, 2].sum(axis => (@to[axis] - @from[axis]).pow(2))).sqrt()
}

fn PlainLeg.point(self, tick: Int) -> Point {
  Point {
    x: F64(@position(0, tick)) / F64(ticks),
    y: F64(@position(1, tick)) / F64(ticks),
    z: F64(@position(2, tick)) / F64(ticks),
  }
}

fn World.is_at(self, place: Place, leg: Int, tick: Int) -> Bool {
  before = @legs[..leg].sum(earlier => earlier.length())
  distance = before + @legs[leg].length() * F64(tick) / F64(ticks)
  corridor_samples.is_at(place, leg, distance, @legs[leg].point(tick))
}

fn World.terrain(self) -> Terrain { Terrain.new(grid, @heights.map(height => F64(height))) }

fn World.route(self) -> List<Point> { [@legs[0].point(0)] + @legs.map(leg => leg.point(ticks)) }

fn World.margins(self) -> List<Margins> {
  @legs.map(
    leg => corridor_samples.room(F64(leg.margins[0]), F64(leg.margins[1]), F64(leg.margins[2]))
  )
}

// It begins well inside the grid, so that most routes get past their first waypoint.
fn random_world(edit rng: random.Rng) -> World {
  heights = List.filled_by(12, _ => if rng.below(5) == 0 { rng.below(8) } else { 0 })
  var from = [1 + rng.below(7), 1 + rng.below(5), 1 + rng.below(5)], legs = List<PlainLeg>()
  for _ in 0..1 + rng.below(3) {
    margins = [[0, 1, 1, 1, 2][rng.below(5)], rng.below(5) / 2, rng.below(5) / 2]
    legs.push(PlainLeg { from, to: random_step(from, edit rng), margins })
    from = legs[legs.size - 1].to
  }

  World { heights, legs }
}

fn random_step(from: [Int; 3], edit rng: random.Rng) -> [Int; 3] {
  var to = from
  for axis, size in [8, 6, 6] {
    if rng.below(3) == 0 { continue }
    goal = if rng.below(4) == 0 { rng.below(size + 5) - 2 } else { 1 + rng.below(size - 1) }
    to[axis] = goal.clamp(from[axis] - 6, from[axis] + 6)
  }

  to
}

// Most of its waypoints are at the top of the grid, and much of its ground is that high.
fn random_world_at_top(edit rng: random.Rng) -> World {
  var world = random_world(edit rng)
  world.heights = List.filled_by(12, _ => [0, 0, 0, 0, 0, 0, 0, 5, 6, 6, 6, 7][rng.below(12)])
  var z = if rng.below(6) == 0 { 4 } else { 6 }
  for edit leg in world.legs {
    leg.from[2] = z
    z = if rng.below(6) == 0 { 3 + rng.below(5) } else { 6 }
    leg.to[2] = z
    if rng.below(8) > 0 { leg.margins = [leg.margins[0], 0, 0] }
  }

  world
}

fn World.expect_plain_check(self) {
  found = check_corridor(@terrain(), @route(), @margins())
  match found.flag {
    :clear => expect @flag() is none
    :enters_terrain(place) | :leaves_grid(place) => {
      expect @flag() is some(plain)
        and plain.is_terrain == (found.flag is :enters_terrain(_))
        and @is_at(place, plain.leg, plain.tick)
    }
  }

  expect found.clearances.size == @legs.size
  for n, leg in @legs {
    match @clearance(leg) {
      none => expect found.clearances[n] is none
      some((height, tick)) => {
        expect found.clearances[n] is some(clearance)
          and clearance.height.is_near(F64(height) / F64(ticks), 1e-12)
          and clearance.height.sign() == F64(height.sign())
          and @is_at(clearance.place, n, tick)
      }
    }
  }
}

test "every corridor gets the plain version's check" (seed: u32) {
  var rng = random.new(seed)
  for _ in 0..10 { random_world(edit rng).expect_plain_check() }
}

test "so does one that's mostly at the top, over ground that's often that high" (seed: u32) {
  var rng = random.new(seed)
  for _ in 0..10 { random_world_at_top(edit rng).expect_plain_check() }
}
