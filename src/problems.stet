// The reasons that a call can fail.

pub type AxisName = x | y | z

// An array that has the wrong number of items.
pub data WrongSize { expected: Int, given: Int }

// Why a call failed. A call that fails has changed nothing.
pub type Problem =
  // This axis has no cells, or its edges aren't finite and rising.
  | bad_axis(AxisName)
  // The grid has more faces than an array can hold.
  | grid_too_large
  | wrong_height_count(WrongSize)
  // The height at this index isn't finite, or is below the bottom of the grid.
  | bad_height(Int)

Problem is Shown {
  fn text(self) -> Text { @message() }
}

// Returns the problem in words, for a log.
export fn Problem.message(self) -> Text {
  match self {
    :bad_axis(name) => "the {name} axis needs at least one cell, and finite, rising edges"
    :grid_too_large => "the grid has more faces than an array can hold"
    :wrong_height_count(size) => "the grid needs {size.expected} heights, but got {size.given}"
    :bad_height(index) => "height {index} isn't finite, or is below the bottom of the grid"
  }
}
