# Notes

## Open questions about the spec
None.

## Rules that must always hold
1. No air flows through the ground: the wind on every ground face is exactly zero.
2. My winds are replaced only when the imbalance meets my tolerance in every open cell. Otherwise
   I get them back untouched.
3. My forecast is changed no more than it has to be.
4. A route is flagged at its first point that's in terrain or outside the grid, even between
   waypoints, and no other route is flagged. Checking it and surveying it give the same flag.
5. No headwind or downdraft on the way to that point is missed. That covers every peak, but in a
   spaced survey a ripple isn't a gust: no headwind or downdraft inside a pair is more than
   0.05 m/s worse than that pair's worse end.
6. Every survey's samples run without a gap from the start of the route to its flag, or to its end
   if it's clear.
7. A corridor is flagged at the first place where a drone within its margins could be in terrain or
   outside the grid, and no other corridor is flagged. Checking it and surveying it agree.
8. Up to the flag, no wind in a leg's boxes is worse than reported, and each reported wind really
   blows there.
9. With every margin zero, a corridor's flag and its worst headwind and downdraft are those of the
   route's survey.
10. Whatever the spacing, a spaced survey's flag is the one that checking the route gives.
11. Every sample of a spaced survey is one that the route's survey gives, in the same order.
12. With a spacing of zero, a spaced survey is the route's whole survey.
13. Whatever the spacing, the worst headwind and downdraft are within 1e-9 m/s of the full survey's.
14. Once only rounding is left, an adjustment ends soon, however many cycles I allow. Slow but real
    progress goes on.

## Other rules
- A cell is blocked only if it lies wholly at or below the ground. Routes are checked against the
  true heights, and not against the blocked cells.
- Each height holds for its whole column, so the ground is made of flat steps.
- Air may cross the sides and the top, and the winds there are corrected too. The bottom is ground,
  so a height below it is refused.
- The "smallest" correction has the least squared change of the wind over the volume of air, with
  vertical and horizontal changes counted alike.
- A route's survey covers its line alone. The air around it takes a corridor.
- Cells of any shape are accepted. The limit on cycles ends a call that doesn't settle.
- An axis is refused if its step is so small that rounding leaves its first or last cell with no
  width. A cell between them may have none, and a route that touches it touches both its neighbors.
- A first guess may hold anything on a ground face, even NaN, since it becomes zero.
- Only rounding is left once the worst imbalance is no more than the winds' last bits could give a
  cell that misses the tolerance. The solver then gets at most 12 more cycles, plus an eighth of
  those that it has run. So a tolerance that floats can't meet fails with cycles to spare, unless
  the solver never settles, and so may one that they could only just meet.
- A failure reports the cycles and the imbalance that was left.
- A point is in terrain if it's below the ground of any column that it touches. So resting on
  ground that's lower than the top of the grid is clear, and brushing the side or the corner of a
  taller column isn't.
- A point that isn't in terrain is outside the grid if no open cell holds it, even on a face, an
  edge or a corner. That's beyond the sides or the top, or at the very top where every column that
  the point touches has ground exactly that high.
- A route is flagged where its stretch on such rock begins, as it is at a side. One that only
  reaches the rim, or runs along it beside an open cell, is clear.
- Going below the bottom of the grid is entering terrain. Terrain also wins if a route enters it and
  leaves the grid at the same point.
- A route needs two waypoints, which may be the same. A waypoint that isn't finite fails the whole
  call, even if the route would be flagged before it.
- A leg that runs exactly along a face gets the worst headwind and the worst downdraft of the open
  cells that share it. A cell that a moving leg only touches at one point doesn't count.
- A survey only looks at the winds of the cells that its route crosses or runs along, and doesn't
  check that they've been adjusted.
- A spaced survey goes through each leg's pairs in order, and ends a run of them once it's at least
  the spacing long, from its first distance to its last. Rounding may decide a near tie. What's left
  at the end of the leg, or at the flag, is a run too, however short.
- A run becomes one pair, with its first sample and its last, unless that would hide a headwind or a
  downdraft that's more than 0.05 m/s worse than at both ends. That's measured against the full
  survey's samples, so it never adds up. Rounding may decide a near tie.
- The sample that the full survey reports as its worst headwind gets 1e-9 m/s in place of 0.05, for
  its headwind alone, and likewise for the worst downdraft. A later sample that ties it gets 0.05.
- In a run that would hide such a wind, each pair in turn is joined to the one before it, again and
  again, for as long as that hides none. The other runs stay as they are.
- A spaced survey's worst winds are the first of its own samples that have the largest of each. So
  where a worst wind holds for a while, its place can be later than in the route's survey.
- A spacing that's negative or isn't finite is refused before the route or the winds are looked at.
  There's no upper limit. Routes and winds are then refused just as a survey refuses them.
- Each leg of a corridor has three margins: level, below and above. Each place on it has a box,
  surface included, that reaches the level margin east, west, north and south, whatever the heading.
- A corridor's flag is at the first place whose box holds a point that's in terrain or outside the
  grid, by the rules for a point. It's given on the route's own line. A waypoint between two legs
  has both boxes, the earlier leg's first.
- A leg's clearance is the least height of its box's bottom above any column that the box touches,
  even for an instant, and even past the flag. It comes with the first place that's that low, to
  within rounding. A leg whose boxes touch no column has none.
- An open cell's winds count if the box is in it or touches it for more than an instant before the
  flag. On a leg that doesn't move, every open cell that the box touches counts. No other cell's
  winds are looked at.
- Each worst wind comes with the first place where it's met, and a point of that box where it blows.
  Rounding may decide a near tie.
- A crosswind is never negative. On a leg with no heading, it's the level wind's whole speed.
- A leg that's flagged at its start, or comes after the flag, has no winds.
- A corridor needs one set of margins for each leg. A margin that's negative or isn't finite fails
  the whole call, even past the flag. There's no upper limit. A bad route is reported before bad
  margins.
