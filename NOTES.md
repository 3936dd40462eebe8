# Notes

## Open questions about the spec
None.

## Rules that must always hold
1. No air flows through the ground: the wind on every ground face is exactly zero.
2. My winds are replaced only when the imbalance meets my tolerance in every open cell. Otherwise
   I get them back untouched.
3. My forecast is changed no more than it has to be.
4. Once only rounding is left, an adjustment ends soon, however many cycles I allow. Slow but real
   progress goes on.
5. A route is flagged at its first point that's in terrain or outside the grid, even between
   waypoints, and no other route is flagged. Checking it and surveying it give the same flag,
   whatever the spacing.
6. No headwind or downdraft on the way to that point is missed. Only a spaced survey has an
   allowance: no wind inside a pair is more than 0.05 m/s worse than that pair's worse end, and its
   worst winds are within 1e-9 m/s of the full survey's.
7. Every survey's samples run without a gap from the start of the route to its flag, or to its end
   if it's clear.
8. Every sample of a spaced survey is one that the full survey gives, in the same order. With a
   spacing of zero, it's the whole of the full survey.
9. A corridor is flagged at the first place where a drone within its margins could be in terrain or
   outside the grid, and no other corridor is flagged. Checking it and surveying it agree.
10. Up to the flag, no wind in a leg's boxes is worse than reported, and each reported wind really
    blows there.
11. With every margin zero, a corridor's flag and its worst headwind and downdraft are those of the
    route's survey.

## Other rules

### Grids and adjusting
- Each height holds for its whole column, so the ground is made of flat steps. The bottom of the
  grid is ground, so a height below it is refused.
- Cells of any shape are accepted. An axis is refused if its step is so small that rounding leaves
  its first or last cell with no width. A cell between them may have none, and a route that touches
  it touches both its neighbors.
- The "smallest" correction has the least squared change of the wind over the volume of air, with
  vertical and horizontal changes counted alike. The winds on the sides and the top are corrected
  too.
- A first guess may hold anything on a ground face, even NaN, since it becomes zero.
- Only rounding is left once the worst imbalance is no more than the winds' last bits could give a
  cell that misses the tolerance. The solver then gets at most 12 more cycles, plus an eighth of
  those that it has run, so a tolerance that floats could only just meet may fail.
- A failure to balance reports the cycles and the imbalance that was left.

### Routes
- A point is in terrain if it's below the true height of any column that it touches, whichever
  cells are blocked. So resting on ground that's lower than the top of the grid is clear, and
  brushing the side or the corner of a taller column isn't.
- A point that isn't in terrain is outside the grid if no open cell holds it, even on a face, an
  edge or a corner. So a route is flagged where its stretch on rock at the very top begins, and one
  that only reaches the rim, or runs along it beside an open cell, is clear.
- Going below the bottom of the grid is entering terrain. Terrain also wins if a route enters it and
  leaves the grid at the same point.
- Two waypoints may be the same. A waypoint that isn't finite, or a bad margin, fails the whole
  call, even past the flag. A bad route is reported before bad margins.
- A survey only looks at the winds of the open cells that its route crosses or runs along. A cell
  that a moving leg only touches at one point doesn't count.
- Of the samples that tie for a worst wind, a survey reports the first that it keeps.

### Spacings
- A run is the pairs that reach the spacing together, from its first distance to its last. If
  joining it whole would hide a wind, each of its pairs in turn is joined to the one before it,
  again and again, for as long as that hides none. The other runs stay as they are.
- The sample that the full survey reports as its worst headwind gets 1e-9 m/s in place of 0.05, for
  its headwind alone, and likewise for the worst downdraft. A later sample that ties it gets 0.05.
- Rounding may decide a near tie with the spacing or an allowance.

### Corridors
- A waypoint between two legs has both boxes, the earlier leg's first.
- A column counts for a clearance even if the box only touches it for an instant.
- An open cell's winds count if the box is in it or touches it for more than an instant before the
  flag. On a leg that doesn't move, every open cell that the box touches counts. No other cell's
  winds are looked at.
- Rounding may decide a near tie for the first place of a clearance or a wind.
