# Notes

## Open questions about the spec
- **Which cells are "inside hills"?** Here, those that lie wholly at or below the ground. Any point
  above the ground is then in an open cell and has a wind. The cost is that the air sees each hill
  as up to one layer lower than it is. So a 24 m hill under 25 m layers makes no downdraft, and a
  drone that rests on the true ground can be given one. Routes are always checked against the true
  heights.
- **What is the terrain between two heights?** Here each height holds for its whole column, so the
  ground is made of flat steps. A planner that wants a safe margin should pass each column's
  highest point.
- **May air cross the edges of the grid?** Here it may cross the sides and the top, and the winds
  there are corrected too. The bottom is ground, so a height below it is refused.
- **What does "smallest" measure?** Here, the squared change of the wind summed over the volume of
  air, with vertical and horizontal changes counted alike. Stable air, which would rather go around
  a hill than over it, isn't modeled.
- **Should a survey cover the air around a route?** Here it covers only the line itself, and the
  wind can jump from one cell to the next. Along a 200 m cliff's lee rim in an 8 m/s wind, the
  worst downdraft is 6.0 m/s, and just inside the rim it's 1.4. The alternative is a corridor whose
  width the planner gives.
- **Is a route clear if it rests on rock that reaches exactly to the top of the grid?** Here it is,
  though it has no winds there. A planner that cuts its heights off at the top of the grid, and
  flies at that height, is told that a route through a taller hill is clear. The alternative is to
  flag it as leaving the grid.
- **Should cells of any shape be accepted?** Here they are. Over shafts, cells that are millions of
  times taller than they're wide, as when x and y are given in degrees, can keep the solver from
  settling. Only the limit on cycles ends such a call. The alternative is to refuse such a grid.

## Rules that must always hold
1. No air flows through the ground: the wind on every ground face is exactly zero.
2. My winds are replaced only when the imbalance meets my tolerance in every open cell. Otherwise
   I get them back untouched.
3. My forecast is changed no more than it has to be.
4. A route that enters terrain or leaves the grid is flagged at its first such point, even between
   waypoints, and no other route is flagged.
5. No headwind or downdraft on the way to that point is missed.

## Other rules
- An axis is refused if its step is so small that rounding leaves its first or last cell with no
  width. A cell between them may have none, and a route that touches it touches both its neighbors.
- A first guess may hold anything on a ground face, even NaN, since it becomes zero.
- A tolerance that floats can't meet fails once rounding stops the solver's gains. That leaves
  cycles to spare, unless the solver never settles (above). A failure reports the cycles and the
  imbalance that was left.
- A point is in terrain if it's below the ground of any column that it touches. So resting on the
  ground is clear, and brushing the side or the corner of a taller column isn't.
- The sides and the top of the grid are inside it. Going below its bottom is entering terrain, and
  so is a point that's both in terrain and outside the grid.
- A route needs two waypoints, which may be the same. A waypoint that isn't finite fails the whole
  call, even if the route would be flagged before it.
- A leg that runs exactly along a face gets the worst headwind and the worst downdraft of the open
  cells that share it. A cell that a moving leg only touches at one point doesn't count.
- Where a leg skims solid rock along the top of the grid, with no open cell beside it, it gets no
  samples.
- A survey only looks at the winds of the cells that its route crosses or runs along, and doesn't
  check that they've been adjusted.
