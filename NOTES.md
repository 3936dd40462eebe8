# Notes

## Open questions about the spec
None.

## Rules that must always hold
1. No air flows through the ground: the wind on every ground face is exactly zero.
2. My winds are replaced only when the imbalance meets my tolerance in every open cell. Otherwise
   I get them back untouched.
3. My forecast is changed no more than it has to be.
4. A route is flagged at its first point that's in terrain or outside the grid, even between
   waypoints, and no other route is flagged. Checking it and surveying it give the same flag.
5. No headwind or downdraft on the way to that point is missed.
6. Every survey's samples run without a gap from the start of the route to its flag, or to its end
   if it's clear.

## Other rules
- A cell is blocked only if it lies wholly at or below the ground. Routes are checked against the
  true heights, and not against the blocked cells.
- Each height holds for its whole column, so the ground is made of flat steps.
- Air may cross the sides and the top, and the winds there are corrected too. The bottom is ground,
  so a height below it is refused.
- The "smallest" correction has the least squared change of the wind over the volume of air, with
  vertical and horizontal changes counted alike.
- A survey covers the line of its route alone, and none of the air around it.
- Cells of any shape are accepted. The limit on cycles ends a call that doesn't settle.
- An axis is refused if its step is so small that rounding leaves its first or last cell with no
  width. A cell between them may have none, and a route that touches it touches both its neighbors.
- A first guess may hold anything on a ground face, even NaN, since it becomes zero.
- A tolerance that floats can't meet fails once rounding stops the solver's gains. That leaves
  cycles to spare, unless the solver never settles. A failure reports the cycles and the imbalance
  that was left.
- A point is in terrain if it's below the ground of any column that it touches. So resting on
  ground that's lower than the top of the grid is clear, and brushing the side or the corner of a
  taller column isn't.
- A point that isn't in terrain is outside the grid if no open cell holds it, even on a face, an
  edge or a corner. That's beyond the sides or the top, or at the very top where every column that
  the point touches has ground exactly that high.
- A route is flagged where its stretch on such rock begins, as it is at a side. One that only
  reaches the rim, or runs along it beside an open cell, is clear.
- Going below the bottom of the grid is entering terrain. Terrain also wins if a route enters it and
  leaves the grid at the same point.
- A route needs two waypoints, which may be the same. A waypoint that isn't finite fails the whole
  call, even if the route would be flagged before it.
- A leg that runs exactly along a face gets the worst headwind and the worst downdraft of the open
  cells that share it. A cell that a moving leg only touches at one point doesn't count.
- A survey only looks at the winds of the cells that its route crosses or runs along, and doesn't
  check that they've been adjusted.
