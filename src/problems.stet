// The reasons that a call can fail.

pub table AxisName | wind_name: Str {
  x                | "u"
  y                | "v"
  z                | "w"
}

// An array that has the wrong number of items.
pub data WrongSize { expected: Int, given: Int }

// A place in one of the wind arrays, which is u for x, v for y and w for z.
pub data Face { axis: AxisName, index: Int }

// How many cycles the solver ran, and the largest imbalance that it left in any open cell.
pub data Progress { cycles: Int, imbalance: F64 }

// Why a call failed. A call that fails has changed nothing.
pub type Problem =
  // This axis has no cells, or its edges aren't finite and rising.
  | bad_axis(AxisName)
  // The grid has more faces than an array can hold.
  | grid_too_large
  | wrong_height_count(WrongSize)
  // The height at this index isn't finite, or is below the bottom of the grid.
  | bad_height(Int)
  | wrong_u_count(WrongSize)
  | wrong_v_count(WrongSize)
  | wrong_w_count(WrongSize)
  // The wind on this face isn't finite.
  | bad_wind(Face)
  // The tolerance is negative, or isn't finite.
  | bad_tolerance
  // The limit on cycles is negative.
  | bad_max_cycles
  // The tolerance wasn't met. If there were cycles to spare, rounding stopped the solver.
  | not_balanced(Progress)
  // A route needs at least two.
  | too_few_waypoints
  // The waypoint at this index isn't finite, or the distance to it isn't.
  | bad_waypoint(Int)
  // A corridor needs one set of margins for each leg.
  | wrong_margin_count(WrongSize)
  // One of this leg's margins is negative, or isn't finite.
  | bad_margin(Int)
  // The spacing is negative, or isn't finite.
  | bad_spacing

Problem is Shown {
  fn text(self) -> Text { @message() }
}

// Returns the problem in words, for a log.
export fn Problem.message(self) -> Text {
  match self {
    :bad_axis(name) => "the {name} axis needs at least one cell, and finite, rising edges"
    :grid_too_large => "the grid has more faces than an array can hold"
    :wrong_height_count(size) => "the grid needs {size.expected} heights, but got {size.given}"
    :bad_height(index) => "height {index} isn't finite, or is below the bottom of the grid"
    :wrong_u_count(size) => "u needs {size.expected} winds, but has {size.given}"
    :wrong_v_count(size) => "v needs {size.expected} winds, but has {size.given}"
    :wrong_w_count(size) => "w needs {size.expected} winds, but has {size.given}"
    :bad_wind(face) => "{face.axis.wind_name}[{face.index}] isn't finite"
    :bad_tolerance => "the tolerance is negative, or isn't finite"
    :bad_max_cycles => "the limit on cycles is negative"
    :not_balanced(progress) =>
      "an imbalance of {progress.imbalance} a second was left after {progress.cycles} cycles"
    :too_few_waypoints => "a route needs at least two waypoints"
    :bad_waypoint(index) => "waypoint {index} isn't finite, or the distance to it isn't"
    :wrong_margin_count(size) =>
      "the route needs {size.expected} sets of margins, but got {size.given}"
    :bad_margin(leg) => "a margin of leg {leg} is negative, or isn't finite"
    :bad_spacing => "the spacing is negative, or isn't finite"
  }
}
