# Wind over hilly ground

A library for C that makes a coarse wind forecast flow over and around terrain. It blocks the cells
inside hills, and finds the smallest correction that stops air from piling up, by multigrid. Then it
reports headwinds and downdrafts along routes. Flight decisions stay with the caller.

It only conserves air. It doesn't model turbulence, rotors behind a ridge or thermals, so a real
downdraft can be stronger than the one that it reports.

## Build it and run the demo

    stet release wind.stet --lib c -o out
    cc -O2 -iquote out hosts/c/planner.c out/wind_rt.c out/libwind.a -pthread -lm -o out/planner
    out/planner

That prints this, and then two more routes:

    Balanced in 8 cycles
    Over the top: clear
      worst headwind 10.4 m/s, after 1783 m
      worst downdraft 2.7 m/s, after 1630 m

## Call it

Start from [hosts/c/planner.c](hosts/c/planner.c). out/wind.h describes each function and type.

| Function | What it does |
|-|-|
| `wind_Terrain_new` | Takes a grid and its ground heights. One terrain serves any number of forecasts. Free it with `wind_drop_Terrain`. |
| `wind_adjust` | Overwrites a first guess with balanced winds, or fails and leaves it untouched. |
| `wind_survey` | Gives a route's flag, its samples, and its worst headwind and downdraft. Free that with `wind_drop_Survey`. |
| `wind_check_route` | Gives just the flag, and needs no winds. |
| `wind_Problem_message` | Puts a failure in words. Free them with `wind_drop_Text`. |

Units are meters and seconds. x runs east, y north and z up, and heights and waypoints are on the
same scale as z. Winds are on the faces of cells, so each array is one longer in its own direction:

    double heights[ny][nx];
    double u[ny][nx + 1][nz];  // eastward, on each cell's west face
    double v[ny + 1][nx][nz];  // northward, on its south face
    double w[ny][nx][nz + 1];  // upward, on its bottom face

A cell's *imbalance* is the share of its air that it gains or loses in a second. A tolerance of
1e-7 and a limit of 100 cycles suit most jobs. Leave plenty of air above the hills and around the
routes, since air escapes freely through the top and the sides, which weakens the hills' effect
near them.

A route is straight between its waypoints. It's sampled where it enters and leaves each cell, and
the wind is linear in between. [NOTES.md](NOTES.md) has the edge cases.

Running out of memory, or passing wind arrays that overlap, aborts the process unless the call is
inside `wind_TRY` (see out/wind_rt.h).

## Time and memory

These are for rough hills and a tolerance of 1e-8, on four cores. Each took 11 cycles.

| Cells | `wind_adjust` takes |
|-|-|
| 256 × 256 × 64 | 0.6 s |
| 512 × 512 × 64 | 2 to 3 s |
| 1200 × 950 × 64 | 11 s |

It needs about 120 bytes for each cell while it runs. It uses every core unless you call
`wind_limit_threads`. Ground that's full of thin walls or shafts can take hundreds of cycles, and
more if the cells are also much taller than they're wide.

## What's proved, and what's only tested

Proved, for every call that returns:
- After `wind_adjust` succeeds, the wind is exactly zero on every face of a blocked cell and on the
  bottom of the grid. The ground reaches the top of each column's last blocked cell, and doesn't
  reach the top of its first open one.
- When `wind_adjust` fails, the caller's winds are unchanged.
- A route with a waypoint beyond the sides or the top of the grid is never reported clear.
- A route's flag is on the first leg in which terrain or an exit was found, and it's clear only if
  none was. Finding them, and the point along the leg, is only tested.

Checked on every call:
- The imbalance meets the tolerance in every open cell before the winds are replaced. It's proved
  that this check covers every open cell, and the very winds that the caller gets.

Only tested:
- That the solver reaches the tolerance, and gives the same winds on one thread as on several.
- That the correction is the smallest, to within what the tolerance leaves. It's compared with a
  plain solver of another kind, and with the textbook flow over a cylinder.
- The first point in terrain or outside the grid, against a plain version in exact arithmetic. A
  route that passes within rounding error of the ground may be judged either way.
- Headwinds and downdrafts, and that no worse one lies between two samples.
- That bad input is refused, and that nothing panics. Indexes are checked at run time.

test/hosts.sh runs the demo, and hosts/c/checks.c, which checks every cell of a grid of five million
from C.

## The code

| File | What it has |
|-|-|
| wind.stet | `adjust`, which decides whether the caller's winds are replaced |
| src/grids, terrains, flow | Cells, blocked cells, and winds with their imbalance |
| src/rules | The rules about winds, as the proofs state them |
| src/solver, potentials | Conjugate gradients, and the correction that they search for |
| src/multigrid, levels, smoothing | The cycle that steers them, and its coarser grids |
| src/legs, routes, surveys | Geometry, flags and samples |
| src/problems | Failures |
