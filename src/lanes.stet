// Follows the box around a leg over the columns of a grid.
import ./grids { Grid }
import ./legs { Leg, Point, exit_from }
import ./skims
import ./sweeps { Sweep }
import ./terrains { Terrain }
import ./visiting { Visit }

// How many meters a drone may stray from a leg. Each place on the leg has a box, surface included,
// that reaches `level` east, west, north and south, whatever the heading, and the others down and
// up.
pub data Margins { level: F64, below: F64, above: F64 }

pub fn Margins.are_valid(self) -> Bool {
  [@level, @below, @above].all(margin => margin.is_finite() and margin >= 0.0)
}

pub fn Margins.are_zero(self) -> Bool { @level == 0.0 and @below == 0.0 and @above == 0.0 }

// One leg of a corridor.
pub data Lane { leg: Leg, margins: Margins }

pub fn Lane.x(self, grid: Grid) -> Sweep {
  Sweep {
    axis: grid.x,
    from: @leg.from.x,
    to: @leg.to.x,
    before: @margins.level,
    after: @margins.level,
  }
}

pub fn Lane.y(self, grid: Grid) -> Sweep {
  Sweep {
    axis: grid.y,
    from: @leg.from.y,
    to: @leg.to.y,
    before: @margins.level,
    after: @margins.level,
  }
}

pub fn Lane.z(self, grid: Grid) -> Sweep {
  Sweep {
    axis: grid.z,
    from: @leg.from.z,
    to: @leg.to.z,
    before: @margins.below,
    after: @margins.above,
  }
}

// The part of a leg in which its box touches column (i, j). It may be a single point.
pub data Contact { i: Int, j: Int, enters: F64, leaves: F64 }

pub fn Contact.part(self) -> Visit { Visit { cell: 0, enters: @enters, leaves: @leaves } }

// Returns every column that the box touches up to the fraction `end`, row by row.
pub fn Lane.contacts(self, grid: Grid, end: F64) -> List<Contact> {
  (x, y) = (@x(grid), @y(grid))
  var found = List<Contact>()

  // Rows that the box only passes while it's east or west of the grid would be wasted work.
  beside = x.on_axis(Visit { cell: 0, enters: 0.0, leaves: end }) else return found
  for row in y.visits(beside) {
    for visit in x.visits(row) {
      found.push(Contact { i: visit.cell, j: row.cell, enters: visit.enters, leaves: visit.leaves })
    }
  }

  found
}

// Returns how high the leg has to be for its box to rest on a column's ground.
pub fn Lane.resting_height(self, terrain: Terrain, contact: Contact) -> F64 {
  terrain.height(contact.i, contact.j) + @margins.below
}

// Returns where the box first goes below the ground of a column that it touches.
pub fn Lane.terrain_entry(self, terrain: Terrain, contacts: [Contact]) -> F64? {
  var first: F64? = none
  for contact in contacts {
    entry = @leg.entry_below(@resting_height(terrain, contact), contact.part()) else continue
    first = min(entry, first else entry)
  }

  first
}

// Returns where the box first leaves the grid: by a side, by the top, or onto rock with no air over
// it.
pub fn Lane.first_exit(self, terrain: Terrain, contacts: [Contact]) -> F64? {
  exits = [@grid_exit(terrain.grid), skims.air_exit(terrain, @leg), @air_exit(terrain, contacts)]
  exits.filter_map(exit => exit).min_by(exit => exit)
}

// Returns where the box first goes beyond the sides or the top of the grid.
fn Lane.grid_exit(self, grid: Grid) -> F64? {
  Margins { level, above, .. } = @margins
  exits = [
    exit_from(grid.x.start + level, grid.x.end() - level, @leg.from.x, @leg.to.x),
    exit_from(grid.y.start + level, grid.y.end() - level, @leg.from.y, @leg.to.y),
    exit_from(-F64.infinity(), grid.z.end() - above, @leg.from.z, @leg.to.z),
  ]

  exits.filter_map(exit => exit).min_by(exit => exit)
}

// Returns where a box first has no air beside its leg's own line. That only matters while the leg
// is at the top of the grid, since a box that's any lower is in terrain when it touches such rock.
// The ends are settled by their own positions, whatever the fractions round to.
fn Lane.air_exit(self, terrain: Terrain, contacts: [Contact]) -> F64? {
  if @margins.level == 0.0 { return none }
  if @overlaps_rock_at(terrain, @leg.from) { return 0.0 }
  if @first_skim(terrain, contacts) is some(start) { return start }
  if @overlaps_rock_at(terrain, @leg.to) { 1.0 } else { none }
}

fn Lane.overlaps_rock_at(self, terrain: Terrain, point: Point) -> Bool {
  hover = Lane { ..self, leg: Leg { from: point, to: point } }
  point.z == terrain.grid.z.end()
    and hover.first_skim(terrain, hover.contacts(terrain.grid, 1.0)) is not none
}

// Returns where a box along the top of the grid first goes past the rim of rock that's as high.
fn Lane.first_skim(self, terrain: Terrain, contacts: [Contact]) -> F64? {
  grid = terrain.grid
  if @leg.from.z != grid.z.end() or @leg.to.z != grid.z.end() { return none }

  var first: F64? = none
  for contact in contacts {
    if terrain.height(contact.i, contact.j) == grid.z.end()
        and contact.enters < contact.leaves
        and @x(grid).goes_into(contact.i)
        and @y(grid).goes_into(contact.j) {
      first = min(contact.enters, first else contact.enters)
    }
  }

  first
}
