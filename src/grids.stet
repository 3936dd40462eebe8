// The shape of a grid, and where each of its cells and faces is kept in an array.
import ./problems { Problem }

// A line of `count` cells that begins at `start`. Each is `step` long. Lengths are in meters.
pub data Axis { start: F64, step: F64, count: Int }

// A box of cells. x runs east, y runs north and z runs up, and i, j and k number the cells along
// them.
pub data Grid { x: Axis, y: Axis, z: Axis }

pub data Cell { i: Int, j: Int, k: Int }

// Returns where cell n begins, which is also where cell n - 1 ends.
pub fn Axis.edge(self, n: Int) -> F64 {
  // Terrain's claim is stated in edges, so this says what they are.
  claim identical(result, @start + F64(n) * @step)

  @start + F64(n) * @step
}

pub fn Axis.end(self) -> F64 { @edge(@count) }

// What the proofs know about the axes of a grid that has been validated.
pub spec fn Axis.is_sound(self) -> Bool {
  @count >= 1 and @step > 0.0 and @step.is_finite() and @start.is_finite() and @end().is_finite()
}

pub spec fn Grid.is_sound(self) -> Bool { @x.is_sound() and @y.is_sound() and @z.is_sound() }

// Rounding never puts two edges in the wrong order.
pub proof fn edges_rise(axis: Axis, n: Int, m: Int) {
  require axis.is_sound(), 0 <= n <= m <= axis.count
  claim axis.start == axis.edge(0) <= axis.edge(n) <= axis.edge(m) <= axis.end()

  prove 0.0 <= F64(n) <= F64(m) <= F64(axis.count)
  prove 0.0 <= F64(n) * axis.step <= F64(m) * axis.step <= F64(axis.count) * axis.step
}

pub proof fn all_edges_rise(axis: Axis) {
  require axis.is_sound()
  claim every n in 0..=axis.count {
    every m in n..=axis.count {
      axis.start == axis.edge(0) <= axis.edge(n) <= axis.edge(m) <= axis.end()
    }
  } by {
    edges_rise(axis, n, m)
  }
}

// Returns how many cells lie wholly at or before a position.
pub fn Axis.cells_before(self, position: F64) -> Int {
  require @count >= 0
  claim 0 <= result <= @count
  claim result == 0 or @edge(result) <= position
  claim result == @count or not @edge(result + 1) <= position

  // A division could round to the other side of an edge, so this searches the edges themselves.
  var low = 0, high = @count
  while low < high {
    middle = high - (high - low) / 2
    if @edge(middle) <= position { low = middle } else { high = middle - 1 }
  }

  low
}

// A step can be so small beside `start` that it's lost in rounding. Only the cells at the ends are
// tested for that, so one between them may still have no width.
fn Axis.is_valid(self) -> Bool {
  claim if result { @is_sound() }

  @count >= 1 and @start < @edge(1) and @edge(@count - 1) < @end() and (@end() - @start).is_finite()
}

// No array in Stet has more items than this.
const max_array_size = 1 << 48

pub fn Grid.validate(self) {
  claim if succeeds { @is_sound() }

  if not @x.is_valid() { fail Problem.bad_axis(:x) }
  if not @y.is_valid() { fail Problem.bad_axis(:y) }
  if not @z.is_valid() { fail Problem.bad_axis(:z) }

  corners = (F64(@x.count) + 1.0) * (F64(@y.count) + 1.0) * (F64(@z.count) + 1.0)
  if corners > F64(max_array_size) { fail Problem.grid_too_large }
}

pub fn Grid.column_count(self) -> Int { @x.count * @y.count }

pub fn Grid.column_index(self, i: Int, j: Int) -> Int { j * @x.count + i }

pub fn Grid.has_column(self, i: Int, j: Int) -> Bool { 0 <= i < @x.count and 0 <= j < @y.count }

pub fn Grid.cell_count(self) -> Int { @column_count() * @z.count }

pub fn Grid.cell_index(self, i: Int, j: Int, k: Int) -> Int { @column_index(i, j) * @z.count + k }

// Winds are kept on the faces of cells. These give the places of a cell's west face in u, its south
// face in v and its bottom face in w. Its other three faces belong to the next cell along each
// axis, so each array is one longer in its own direction.
pub fn Grid.u_index(self, i: Int, j: Int, k: Int) -> Int { (j * (@x.count + 1) + i) * @z.count + k }

pub fn Grid.v_index(self, i: Int, j: Int, k: Int) -> Int { (j * @x.count + i) * @z.count + k }

pub fn Grid.w_index(self, i: Int, j: Int, k: Int) -> Int { (j * @x.count + i) * (@z.count + 1) + k }

pub fn Grid.u_count(self) -> Int { (@x.count + 1) * @y.count * @z.count }

pub fn Grid.v_count(self) -> Int { @x.count * (@y.count + 1) * @z.count }

pub fn Grid.w_count(self) -> Int { @x.count * @y.count * (@z.count + 1) }
