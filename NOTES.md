# Notes

## Open questions about the spec
- **Which cells are "inside hills"?** Here, those that lie wholly at or below the ground. Any point
  that a drone can reach is then in an open cell and has a wind. The cost is that the air sees each
  hill as up to one layer lower than it is. Routes are always checked against the true heights.
- **What is the terrain between two heights?** Here each height holds for its whole column, so the
  ground is made of flat steps. A planner that wants a safe margin should pass each column's
  highest point.
- **May air cross the edges of the grid?** Here it may cross the sides and the top, and the winds
  there are corrected too. The bottom is ground, so a height below it is refused.
- **What does "smallest" measure?** Here, the squared change of the wind summed over the volume of
  air, with vertical and horizontal changes counted alike. Stable air, which would rather go around
  a hill than over it, isn't modeled.

## Rules that must always hold
1. No air flows through the ground: the wind on every ground face is exactly zero.
2. My winds are replaced only when the imbalance meets my tolerance in every open cell. Otherwise
   I get them back untouched.
3. My forecast is changed no more than it has to be.
4. A route that enters terrain or leaves the grid is flagged at its first such point, even between
   waypoints, and no other route is flagged.
5. No headwind or downdraft on the way to that point is missed.

## Other rules
- An axis is refused if its step is so small that rounding leaves its first or last cell with no
  width. A cell between them may have none, and a route that touches it touches both its neighbors.
- A first guess may hold anything on a ground face, even NaN, since it becomes zero.
- A tolerance that floats can't meet fails as soon as the solver stops gaining, without using up
  the cycles. A failure reports the cycles and the imbalance that was left.
- A point is in terrain if it's below the ground of any column that it touches. So resting on the
  ground is clear, and brushing the side or the corner of a taller column isn't.
- The sides and the top of the grid are inside it. Going below its bottom is entering terrain, and
  so is a point that's both in terrain and outside the grid.
- A route needs two waypoints, which may be the same. A waypoint that isn't finite fails the whole
  call, even if the route would be flagged before it.
- A leg that runs exactly along a face gets the worst headwind and the worst downdraft of the open
  cells that share it. A cell that a moving leg only touches at one point doesn't count.
- Where a leg skims solid rock along the top of the grid, with no open cell beside it, it gets no
  samples.
- A survey only looks at the winds of the cells that its route crosses or runs along, and doesn't
  check that they've been adjusted.
