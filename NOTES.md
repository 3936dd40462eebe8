# Notes

## Open questions about the spec
- **Is a route clear if it rests on rock that reaches exactly to the top of the grid?** Here it is,
  though it has no winds there. A planner that cuts its heights off at the top of the grid, and
  flies at that height, is told that a route through a taller hill is clear. The alternative is to
  flag it as leaving the grid.

## Rules that must always hold
1. No air flows through the ground: the wind on every ground face is exactly zero.
2. My winds are replaced only when the imbalance meets my tolerance in every open cell. Otherwise
   I get them back untouched.
3. My forecast is changed no more than it has to be.
4. A route that enters terrain or leaves the grid is flagged at its first such point, even between
   waypoints, and no other route is flagged.
5. No headwind or downdraft on the way to that point is missed.

## Other rules
- A cell is blocked only if it lies wholly at or below the ground. Routes are checked against the
  true heights, and not against the blocked cells.
- Each height holds for its whole column, so the ground is made of flat steps.
- Air may cross the sides and the top, and the winds there are corrected too. The bottom is ground,
  so a height below it is refused.
- The "smallest" correction has the least squared change of the wind over the volume of air, with
  vertical and horizontal changes counted alike.
- A survey covers the line of its route alone, and none of the air around it.
- Cells of any shape are accepted. The limit on cycles ends a call that doesn't settle.
- An axis is refused if its step is so small that rounding leaves its first or last cell with no
  width. A cell between them may have none, and a route that touches it touches both its neighbors.
- A first guess may hold anything on a ground face, even NaN, since it becomes zero.
- A tolerance that floats can't meet fails once rounding stops the solver's gains. That leaves
  cycles to spare, unless the solver never settles. A failure reports the cycles and the imbalance
  that was left.
- A point is in terrain if it's below the ground of any column that it touches. So resting on the
  ground is clear, and brushing the side or the corner of a taller column isn't.
- The sides and the top of the grid are inside it. Going below its bottom is entering terrain, and
  so is a point that's both in terrain and outside the grid.
- A route needs two waypoints, which may be the same. A waypoint that isn't finite fails the whole
  call, even if the route would be flagged before it.
- A leg that runs exactly along a face gets the worst headwind and the worst downdraft of the open
  cells that share it. A cell that a moving leg only touches at one point doesn't count.
- Where a leg skims solid rock along the top of the grid, with no open cell beside it, it gets no
  samples.
- A survey only looks at the winds of the cells that its route crosses or runs along, and doesn't
  check that they've been adjusted.
