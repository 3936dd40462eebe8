# Wind over hilly ground

A library for C that makes a coarse wind forecast flow over and around terrain. It blocks the cells
inside hills, and finds the smallest correction that stops air from piling up, by multigrid. Then it
reports headwinds and downdrafts along routes, and the clearance and worst winds in a corridor
around them. Flight decisions stay with the caller.

It only conserves air. It doesn't model turbulence, rotors behind a ridge or thermals, so a real
downdraft can be stronger than the one that it reports. Two more things can mislead you:
- A cell is blocked only if it lies wholly at or below the ground, so the air sees the ground as up
  to one layer lower than it is. A hill that blocks no further cell, such as a 24 m one under 25 m
  layers, makes no downdraft. And a point on the true ground can get one.
- `wind_survey` covers the line of its route alone, and the wind just beside it can be much worse.
  Just inside a 200 m cliff's lee rim in an 8 m/s wind, the worst downdraft is 1.4 m/s. On the rim
  it's 6.0. To allow for drift, survey a [corridor](#corridors).

## Build it and run the demo

    stet release wind.stet --lib c -o out
    cc -O2 -iquote out hosts/c/planner.c out/wind_rt.c out/libwind.a -pthread -lm -o out/planner
    out/planner

That prints this, and then two more routes and a corridor with a take-off:

    Balanced in 8 cycles
    Over the top: clear
      worst headwind 10.4 m/s, after 1783 m
      worst downdraft 2.7 m/s, after 1630 m

## Call it

Start from [hosts/c/planner.c](hosts/c/planner.c). out/wind.h describes each function and type.

| Function | What it does |
|-|-|
| `wind_Terrain_new` | Takes a grid and its ground heights. One terrain serves any number of forecasts. Free it with `wind_drop_Terrain`. |
| `wind_adjust` | Overwrites a first guess with balanced winds, or fails and leaves it untouched. |
| `wind_survey` | Gives a route's flag, its samples, and its worst headwind and downdraft. Free that with `wind_drop_Survey`. |
| `wind_survey_spaced` | Gives the same with [fewer samples](#fewer-samples), for a spacing in meters. Free that with `wind_drop_Survey`. |
| `wind_check_route` | Gives just the flag, and needs no winds. |
| `wind_check_corridor` | Gives the flag of a corridor around a route, and each leg's clearance. It needs no winds. Free that with `wind_drop_CorridorCheck`. |
| `wind_survey_corridor` | Gives the same, and each leg's worst headwind, crosswind and downdraft. Free that with `wind_drop_CorridorSurvey`. |
| `wind_Problem_message` | Puts a failure in words. Free them with `wind_drop_Text`. |

Units are meters and seconds. x runs east, y north and z up, and heights and waypoints are on the
same scale as z. Winds are on the faces of cells, so each array is one longer in its own direction:

    double heights[ny][nx];
    double u[ny][nx + 1][nz];  // eastward, on each cell's west face
    double v[ny + 1][nx][nz];  // northward, on its south face
    double w[ny][nx][nz + 1];  // upward, on its bottom face

Pass true heights, even those above the top of the grid. A height that's cut off just under the top
can't be told from a real hilltop, so a route through that hill could be called clear. Ground that's
exactly as high as the top has no air over it. A route that rests there, with no open cell beside
it, is flagged as leaving the grid.

A cell's *imbalance* is the share of its air that it gains or loses in a second. A tolerance of
1e-7 and a limit of 100 cycles suit most jobs. Leave plenty of air above the hills and around the
routes, since air escapes freely through the top and the sides, which weakens the hills' effect
near them.

A route is straight between its waypoints. It's sampled where it enters and leaves each cell, and
the wind is linear in between. A leg that runs exactly along a face gets the worse of the winds on
its two sides. [NOTES.md](NOTES.md) has the edge cases.

Running out of memory, or passing wind arrays that overlap, aborts the process unless the call is
inside `wind_TRY` (see out/wind_rt.h).

## Fewer samples

`wind_survey_spaced` takes what `wind_survey` takes and then a *spacing* in meters, and gives the
same kind of answer:

    wind_SurveyOrProblem result = wind_survey_spaced(terrain, u, v, w, route, 250);

It joins each leg's pairs of samples, in order, until they're at least the spacing long. A joined
pair has the first sample of its first pair, and the last of its last. What's left at the end of a
leg, or at the flag, is one pair, however short. The flag is the same for any spacing, and a spacing
of zero gives the full survey. One that's negative or isn't finite fails with `bad_spacing`.

- **A gust is never joined away.** Where a joined pair would hide a headwind or a downdraft that's
  worse than at both its ends, it's left as several shorter pairs. A lull may be left out.
- **So expect more samples than the spacing suggests.** Over rough hills on 30 m cells, an 8 km
  route with 680 samples typically keeps 150 with a spacing of 250 m, 78 with 1,000 m, and 66 with
  1,500 m.
- **The wind isn't linear within a joined pair.** It's only no worse than the worse end, so a line
  drawn between the two can understate it.
- **The worst winds** are picked from the samples that are kept. They're as strong as the full
  survey's, but one that holds for a while may be reported at a later place.

It makes the full survey first, so it takes a little more time and memory than that does.

## Corridors

A drone doesn't hold its line, so a corridor gives each leg three margins in meters: `level`,
`below` and `above`. A take-off or a landing can have none below. Each place on a leg has a *box*,
surface included, that reaches `level` east, west, north and south, and the other two down and up.
The box doesn't turn with the heading, so **a diagonal corridor is up to 41% wider** than one along
an axis.

- **The flag** is at the first place whose box holds a point that's in terrain or outside the grid.
  Its leg, distance and position are on the route's own line.
- **A leg's clearance** is the least height of its box's bottom above the true ground of any column
  that the box touches, with the first place where it's that low. It covers the whole leg, even past
  the flag. If it's negative, raise the leg by that much, and by a little more to allow for
  rounding. A leg whose boxes touch no column has none.
- **A leg's winds** are the worst anywhere in its boxes, as far as the flag. Each comes with the
  first place where it's met, and a point of that box where it blows. The crosswind is from either
  side, so it's never negative. A leg with no heading has a headwind of 0, and all of the level wind
  is its crosswind. A leg that's flagged at its start, or comes after the flag, has no winds.

With every margin zero, the flag and the worst headwind and downdraft are exactly `wind_survey`'s.

## Time and memory

These are for rough hills and a tolerance of 1e-8, on four cores. Each took 11 cycles.

| Cells | `wind_adjust` takes |
|-|-|
| 256 × 256 × 64 | 0.6 s |
| 512 × 512 × 64 | 2 to 3 s |
| 1200 × 950 × 64 | 11 s |

It needs about 120 bytes for each cell while it runs. It uses every core unless you call
`wind_limit_threads`. Ground that's full of thin walls or shafts can take hundreds of cycles, and
more if the cells are also much taller than they're wide. At worst the solver never settles, so
give it a limit on cycles that you can wait for. If a call fails at that limit, check your units:
x and y in degrees or kilometers are a likely cause.

A corridor's time grows with the columns that it touches, and a survey's with the cells too. On the
largest grid above, checking and then surveying a thousand crossings, with 30 m level and 15 m up
and down, takes about a second. Surveying a box that sweeps 24 million cells takes 3 s. Either call
needs about 40 bytes for each column that its largest leg touches.

## What's proved, and what's only tested

The proofs are about the floats that the library really uses, and cover every call that returns.

Proved of `wind_adjust`:
- After it succeeds, the wind is exactly zero on every face of a blocked cell and on the bottom of
  the grid. The ground reaches the top of each column's last blocked cell, and doesn't reach the top
  of its first open one.
- When it fails, the caller's winds are unchanged.

Proved of a route's flag, from `wind_check_route` or `wind_survey`:
- A survey that succeeds has the same flag as a check of its route.
- A route is never clear if a waypoint is under the ground, beyond the sides or the top of the grid,
  or on rock at the top with no open cell beside it. It's flagged no later than the leg that reaches
  that waypoint.
- A flag's position and distance are those of one point on the leg that it names.
- Every point before the flag, or on a clear route, is in the grid's air: over a column that has an
  open cell, between its ground and the top. †
- A flag that says terrain is at or below the ground of a column, and its leg goes lower than that
  ground. †
- A flag that says the route leaves the grid is at or beyond a side or the top, and its leg goes
  beyond that. Or else it's on rock that's exactly as high as the top, and either that point has no
  air, or the leg runs along the top past that rock's rim, with no open cell beside it. †
- A route is only refused if it has fewer than two waypoints, or its length isn't finite. A survey
  can also be refused for winds that are the wrong size or aren't finite, and for nothing else.

Proved of `wind_survey`'s samples:
- They come in pairs on the route, and none is past the flag.
- Both points of a pair are in one open cell. †
- They have that cell's winds, or along a face, the worst winds of the open cells that share it.
- The first pair begins at the start of the route, each other one where the one before it ends, and
  the last ends at the flag, or at the end of a clear route.
- The worst headwind and downdraft are samples, and no sample has a larger one.

Proved of `wind_survey_spaced`, for any spacing:
- Its flag is the one that a check of the route gives.
- Its pairs are `wind_survey`'s, in order, with some neighbors on the same leg joined. They run with
  no gap from the start of the route to the flag, or to the end of a clear route.
- No sample that's left out has a headwind or a downdraft that's worse than at both ends of its
  pair. §
- The worst headwind and downdraft are samples that were kept, and no sample of the full survey has
  a larger one. §
- With a spacing of zero, the whole answer is `wind_survey`'s.
- A spacing that's negative or isn't finite gets its own failure, whatever else is wrong. With any
  other, the call is refused just when `wind_survey` is.

Proved of a corridor, from `wind_check_corridor` or `wind_survey_corridor`:
- A survey that succeeds has the same flag and clearances as a check.
- A flag's position and distance are those of one point on the leg that it names.
- Every box before the flag, or on a clear route, is within the sides and the top of the grid, and
  isn't below the ground of any column that it touches. †
- At a flag that says terrain, the box is at or below the ground of a column that it touches, and
  its leg takes it lower than that ground. †
- At a flag that says it leaves the grid, the box is at or beyond a side or the top, and its leg
  takes it beyond that. Or else it's on rock that's exactly as high as the top, and either its own
  line has no air there, or the leg takes it past that rock's rim. †
- No box on a leg is nearer to the ground of a column that it touches than the leg's clearance says,
  and some box is that near. A leg has a clearance just if a box touches a column. † ‡
- Each reported wind is that of an open cell at the reported point, which is in that cell and in the
  box of the reported place. That place is on the wind's leg, and isn't past the flag. † ‡
- A check is refused just for a route that's refused alone, the wrong number of margins, or a margin
  that's negative or isn't finite. A survey can also be refused for winds that are the wrong size or
  aren't finite, and for nothing else.

† This is to within a micrometer along each axis, for a leg whose coordinates are within 100,000 km
of zero. Closer than that, a graze may be judged either way.

‡ This also needs each margin, and the ground plus the margin below, to be within 100,000 km of
zero.

§ This is to within 1e-9 m/s, since rounding makes even a steady wind's samples differ.

Checked on every call:
- The imbalance meets the tolerance in every open cell before the winds are replaced. It's proved
  that this check covers every open cell, and the very winds that the caller gets.

Only tested:
- That the solver reaches the tolerance, and gives the same winds on one thread as on several, or
  when several callers share a terrain.
- That the correction is the smallest, to within what the tolerance leaves. It's compared with a
  plain solver of another kind, and with the textbook flow over a cylinder.
- Exact grazes and ties, such as brushing a wall between waypoints, taking off from a hilltop for
  somewhere lower, touching just the corner of rock at the top, or meeting terrain just as the route
  leaves the grid. They're compared with a plain version in exact arithmetic.
- That no worse wind lies between the two samples of a pair. The formula for a sample's winds is
  also compared with a plain one, at the origin and on map coordinates.
- Which pairs a spacing joins, and so how few samples are left. That's compared with a plain
  version. That a bad route or bad winds get the same failure as from `wind_survey` is tested too.
- That a corridor's reported winds are the worst in its boxes, that each leg before the flag has
  them, and that only the cells that count are looked at. So are the first place of each wind and
  clearance, a box's exact grazes and ties, and that rock at the top is never missed. They're all
  compared with a plain version that finds places in exact arithmetic, and on map coordinates, flags
  and winds are compared with routes that drift within the margins.
- That a corridor with no margins has exactly a survey's flag and worst winds.
- That `wind_Terrain_new` and `wind_adjust` accept good input, that each kind of bad input gets the
  right failure, and that nothing panics. Indexes are checked at run time.

test/hosts.sh runs the demo, and hosts/c/checks.c, which checks every cell of a grid of five million
from C, and spaced surveys and long and wide corridors over it.

## The code

| File | What it has |
|-|-|
| wind.stet | `adjust`, which decides whether the caller's winds are replaced |
| src/grids, terrains, flow | Cells, blocked cells, and winds with their imbalance |
| src/rules, route_rules, survey_rules | The rules about winds, flags and samples, as the proofs state them |
| src/spacing_rules, corridor_rules, wind_rules | The same for a spaced survey, and for a corridor's flag, clearances and winds |
| src/solver, potentials | Conjugate gradients, and the correction that they search for |
| src/multigrid, levels, smoothing | The cycle that steers them, and its coarser grids |
| src/crossings, visiting, legs, routes | Where a leg meets edges, cells and the ground, and a route's flag |
| src/skims | Where a leg has no air, on rock at the top of the grid |
| src/paths, surveys | The open cells that a leg crosses or runs along, and their samples |
| src/spacing | Which of those samples a spacing keeps |
| src/sweeps, lanes | The cells and columns that a leg's box touches, and where it's flagged |
| src/clearances, lane_winds, corridors | A leg's clearance and worst winds, and the two calls |
| src/proofs/ | Lemmas for the modules of the same names |
| src/problems | Failures |
