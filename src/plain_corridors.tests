// Compares corridors with a plain version that creeps along each leg in exact arithmetic, and asks
// about points all over each box.
//
// Every coordinate and margin is a whole number, and no leg spans more than 6 along an axis. So a
// box can only reach an edge or a height at a multiple of 1/60 of its leg, and it's enough to look
// at those places and at one between each pair. Whole numbers also make grazes and ties common.
import random
import ./corridor_fixtures
import ./corridors { check_corridor, survey_corridor }
import ./fixtures { grid_of, random_winds }
import ./flow { Winds }
import ./legs { Point }
import ./margins { Margins }
import ./routes { Place }
import ./terrains { Terrain }

// Positions are multiplied by this, so that they stay whole.
const ticks = 2 * 60

const grid = grid_of((4, 3, 3), (2.0, 2.0, 2.0))

// The margins are level, below and above.
data PlainLeg { from: [Int; 3], to: [Int; 3], margins: [Int; 3] }

data World { heights: List<Int>, legs: List<PlainLeg> }

fn PlainLeg.position(self, axis: Int, tick: Int) -> Int {
  @from[axis] * ticks + (@to[axis] - @from[axis]) * tick
}

// Returns where the box begins and ends along an axis.
fn PlainLeg.box(self, axis: Int, tick: Int) -> (Int, Int) {
  (before, after) = if axis == 2 { (@margins[1], @margins[2]) } else { (@margins[0], @margins[0]) }
  (@position(axis, tick) - before * ticks, @position(axis, tick) + after * ticks)
}

// Returns the box's two ends, and each edge and middle of a cell between them.
fn PlainLeg.probes(self, axis: Int, tick: Int) -> List<Int> {
  (low, high) = @box(axis, tick)
  var found: List<Int> = [low]
  for whole in low.floor_div(ticks) + 1..high.ceil_div(ticks) { found.push(whole * ticks) }
  if high > low { found.push(high) }
  found
}

fn is_in_cell(cell: Int, position: Int) -> Bool {
  2 * cell * ticks <= position <= (2 * cell + 2) * ticks
}

type Medium = air | terrain | outside

fn World.medium(self, x: Int, y: Int, z: Int) -> Medium {
  var is_held = false
  for column, height in @heights {
    if not (is_in_cell(column % 4, x) and is_in_cell(column / 4, y)) { continue }
    if z < height * ticks { return :terrain }
    for k in 0..3 {
      if is_in_cell(k, z) and 2 * k + 2 > height { is_held = true }
    }
  }

  if is_held { :air } else { :outside }
}

fn World.media(self, leg: PlainLeg, tick: Int) -> List<Medium> {
  (xs, ys, zs) = (leg.probes(0, tick), leg.probes(1, tick), leg.probes(2, tick))
  var found = List<Medium>()
  for x in xs {
    for y in ys {
      for z in zs { _ = found.push_unique(@medium(x, y, z)) }
    }
  }

  found
}

data PlainFlag { is_terrain: Bool, leg: Int, tick: Int }

// A stretch that holds an odd tick begins at the even one before it.
fn World.flag(self) -> PlainFlag? {
  for n, leg in @legs {
    for tick in 0..=ticks by 2 {
      met = @media(leg, tick) + @media(leg, min(tick + 1, ticks))
      if met.has(:terrain) or met.has(:outside) {
        return PlainFlag { is_terrain: met.has(:terrain), leg: n, tick }
      }
    }
  }

  none
}

fn PlainLeg.touches(self, axis: Int, cell: Int, tick: Int) -> Bool {
  (low, high) = @box(axis, tick)
  low <= (2 * cell + 2) * ticks and 2 * cell * ticks <= high
}

// Returns the least height, and the first tick that has it.
fn World.clearance(self, leg: PlainLeg) -> (Int, Int)? {
  var met = List<(Int, Int)>()
  for tick in 0..=ticks {
    for column, height in @heights {
      if leg.touches(0, column % 4, tick) and leg.touches(1, column / 4, tick) {
        met.push((leg.box(2, tick).0 - height * ticks, tick))
      }
    }
  }

  met.min()
}

fn PlainLeg.length(self) -> F64 {
  F64([0, 1, 2].sum(axis => (@to[axis] - @from[axis]).pow(2))).sqrt()
}

fn PlainLeg.point(self, tick: Int) -> Point {
  Point {
    x: F64(@position(0, tick)) / F64(ticks),
    y: F64(@position(1, tick)) / F64(ticks),
    z: F64(@position(2, tick)) / F64(ticks),
  }
}

fn World.is_at(self, place: Place, leg: Int, tick: Int) -> Bool {
  before = @legs[..leg].sum(earlier => earlier.length())
  distance = before + @legs[leg].length() * F64(tick) / F64(ticks)
  fixtures.is_at(place, leg, distance, @legs[leg].point(tick))
}

fn World.terrain(self) -> Terrain { Terrain.new(grid, @heights.map(height => F64(height))) }

fn World.route(self) -> List<Point> { [@legs[0].point(0)] + @legs.map(leg => leg.point(ticks)) }

fn World.margins(self) -> List<Margins> {
  @legs.map(
    leg => corridor_fixtures.room(F64(leg.margins[0]), F64(leg.margins[1]), F64(leg.margins[2]))
  )
}

// It begins well inside the grid, so that most routes get past their first waypoint.
fn random_world(edit rng: random.Rng) -> World {
  heights = List.filled_by(12, _ => if rng.below(5) == 0 { rng.below(8) } else { 0 })
  var from = [1 + rng.below(7), 1 + rng.below(5), 1 + rng.below(5)], legs = List<PlainLeg>()
  for _ in 0..1 + rng.below(3) {
    margins = [[0, 1, 1, 1, 2][rng.below(5)], rng.below(5) / 2, rng.below(5) / 2]
    legs.push(PlainLeg { from, to: random_step(from, edit rng), margins })
    from = legs[legs.size - 1].to
  }

  World { heights, legs }
}

fn random_step(from: [Int; 3], edit rng: random.Rng) -> [Int; 3] {
  var to = from
  for axis, size in [8, 6, 6] {
    if rng.below(3) == 0 { continue }
    goal = if rng.below(4) == 0 { rng.below(size + 5) - 2 } else { 1 + rng.below(size - 1) }
    to[axis] = goal.clamp(from[axis] - 6, from[axis] + 6)
  }

  to
}

// Most of its waypoints are at the top of the grid, and much of its ground is that high.
fn random_world_at_top(edit rng: random.Rng) -> World {
  var world = random_world(edit rng)
  world.heights = List.filled_by(12, _ => [0, 0, 0, 0, 0, 0, 0, 5, 6, 6, 6, 7][rng.below(12)])
  var z = if rng.below(6) == 0 { 4 } else { 6 }
  for edit leg in world.legs {
    leg.from[2] = z
    z = if rng.below(6) == 0 { 3 + rng.below(5) } else { 6 }
    leg.to[2] = z
    if rng.below(8) > 0 { leg.margins = [leg.margins[0], 0, 0] }
  }

  world
}

fn World.expect_plain_check(self) {
  found = check_corridor(@terrain(), @route(), @margins())
  match found.flag {
    :clear => expect @flag() is none
    :enters_terrain(place) | :leaves_grid(place) => {
      expect @flag() is some(plain)
        and plain.is_terrain == (found.flag is :enters_terrain(_))
        and @is_at(place, plain.leg, plain.tick)
    }
  }

  expect found.clearances.size == @legs.size
  for n, leg in @legs {
    match @clearance(leg) {
      none => expect found.clearances[n] is none
      some((height, tick)) => {
        expect found.clearances[n] is some(clearance)
          and clearance.height.is_near(F64(height) / F64(ticks), 1e-12)
          and clearance.height.sign() == F64(height.sign())
          and @is_at(clearance.place, n, tick)
      }
    }
  }
}

test "every corridor gets the plain version's check" (seed: u32) {
  var rng = random.new(seed)
  for _ in 0..10 { random_world(edit rng).expect_plain_check() }
}

test "so does one that's mostly at the top, over ground that's often that high" (seed: u32) {
  var rng = random.new(seed)
  for _ in 0..10 { random_world_at_top(edit rng).expect_plain_check() }
}

// A cell counts from one even tick to the next if it's open, and the box touches it at both.
fn World.counts(self, leg: PlainLeg, cell: [Int; 3], tick: Int) -> Bool {
  2 * cell[2] + 2 > @heights[4 * cell[1] + cell[0]] and [0, 1, 2].all(axis => {
    leg.touches(axis, cell[axis], tick) and leg.touches(axis, cell[axis], tick + 2)
  })
}

// Returns a cell's headwind, crosswind and downdraft at a point.
fn PlainLeg.speeds(self, winds: Winds, cell: [Int; 3], point: Point) -> [F64; 3] {
  (i, j, k) = (cell[0], cell[1], cell[2])
  u = winds.u[(5 * j + i) * 3 + k..]
  v = winds.v[(4 * j + i) * 3 + k..]
  w = winds.w[(4 * j + i) * 4 + k..]
  east = u[0] + (u[3] - u[0]) * (point.x / 2.0 - F64(i))
  north = v[0] + (v[12] - v[0]) * (point.y / 2.0 - F64(j))
  up = w[0] + (w[1] - w[0]) * (point.z / 2.0 - F64(k))

  (dx, dy) = (F64(@to[0] - @from[0]), F64(@to[1] - @from[1]))
  speed = east.hypot(north)
  if dx == 0.0 and dy == 0.0 { return [0.0, speed, -up] }
  angle = north.atan2(east) - dy.atan2(dx)
  [-speed * angle.cos(), (speed * angle.sin()).abs(), -up]
}

// Returns the two ends and the middle of the part of a box that's in a cell, in meters.
fn PlainLeg.spots(self, axis: Int, cell: Int, tick: Int) -> List<F64> {
  (low, high) = @box(axis, tick)
  (first, last) = (max(low, 2 * cell * ticks), min(high, (2 * cell + 2) * ticks))
  [first, (first + last) / 2, last].map(position => F64(position) / F64(ticks))
}

// The worst of each wind that one cell has in one box.
data Meeting { tick: Int, cell: [Int; 3], speeds: [F64; 3] }

fn PlainLeg.meeting(self, winds: Winds, cell: [Int; 3], tick: Int) -> Meeting {
  var speeds = [-F64.infinity(); 3]
  (xs, ys, zs) = (@spots(0, cell[0], tick), @spots(1, cell[1], tick), @spots(2, cell[2], tick))
  for x in xs {
    for y in ys {
      for z in zs {
        for kind, speed in @speeds(winds, cell, Point { x, y, z }) {
          speeds[kind] = max(speeds[kind], speed)
        }
      }
    }
  }

  Meeting { tick, cell, speeds }
}

fn World.meetings(self, winds: Winds, leg: PlainLeg, end: Int) -> List<Meeting> {
  var met = List<Meeting>()
  for tick in 0..end by 2 {
    for index in 0..36 {
      cell = [index % 4, index / 4 % 3, index / 12]
      if @counts(leg, cell, tick) {
        met.extend([leg.meeting(winds, cell, tick), leg.meeting(winds, cell, tick + 2)])
      }
    }
  }

  met
}

fn PlainLeg.holds(self, meeting: Meeting, point: Point) -> Bool {
  [0, 1, 2].all(axis => {
    spots = @spots(axis, meeting.cell[axis], meeting.tick)
    spots[0] - 1e-12 <= [point.x, point.y, point.z][axis] <= spots[2] + 1e-12
  })
}

fn World.expect_plain_survey(self, winds: Winds) {
  found = survey_corridor(@terrain(), winds.u, winds.v, winds.w, @route(), @margins())
  flag = @flag() else PlainFlag { is_terrain: false, leg: @legs.size, tick: 0 }
  expect found.winds.size == @legs.size

  for n, leg in @legs {
    end = if n < flag.leg { ticks } else if n == flag.leg { flag.tick } else { 0 }
    met = @meetings(winds, leg, end)
    expect (found.winds[n] is none) == (end == 0)

    worst = found.winds[n] else continue
    for kind, wind in [worst.headwind, worst.crosswind, worst.downdraft] {
      expect met.all(meeting => meeting.speeds[kind] <= wind.speed + 1e-12)

      ties = met.filter(meeting => meeting.speeds[kind] >= wind.speed - 1e-12)
      expect ties.map(meeting => meeting.tick).min() is some(first)
        and @is_at(wind.place, n, first)
        and ties.any(meeting => {
          meeting.tick == first
            and leg.holds(meeting, wind.point)
            and leg.speeds(winds, meeting.cell, wind.point)[kind].is_near(wind.speed, 1e-12)
        })
    }
  }
}

test "every leg gets the plain version's winds, first places and points" (seed: u32) {
  var rng = random.new(seed)
  for _ in 0..3 {
    world = if rng.below(4) == 0 { random_world_at_top(edit rng) } else { random_world(edit rng) }
    world.expect_plain_survey(random_winds(grid, edit rng))
  }
}
