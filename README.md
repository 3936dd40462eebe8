# Wind over hilly ground

A library for C that makes a coarse wind forecast flow over and around terrain. It blocks the cells
inside hills, and finds the smallest correction that stops air from piling up, by multigrid. Then it
reports headwinds and downdrafts along routes, and the clearance and worst winds in a corridor
around them. Flight decisions stay with the caller.

It only conserves air. It doesn't model turbulence, rotors behind a ridge or thermals, so a real
downdraft can be stronger than the one that it reports. These things can mislead you too:
- A grid that's cropped to the route loses most of the downdraft, and every call still succeeds.
  [Leave room](#how-large-a-grid) at the sides and the top.
- A cell is blocked only if it lies wholly at or below the ground, so the air sees the ground as up
  to one layer lower than it is. A hill that blocks no further cell, such as a 24 m one under 25 m
  layers, makes no downdraft. And a point on the true ground can get one.
- By the same rule, a step appears wherever the ground crosses a layer's edge, and the air sees it
  as a whole layer tall. A marsh that goes from 49.99 to 50.01 m under 25 m layers makes a false
  downdraft of 3.2 m/s at 10 m up in an 8 m/s wind, 1.4 at 40 m and 0.7 at 80 m. To be rid of it,
  start the grid a little lower, so that flat ground lies well between two edges, or give the whole
  marsh one height, its highest. Thinner layers only shrink it: 5 m ones leave 0.8 at 10 m up.
- `wind_survey` covers the line of its route alone, and the wind just beside it can be much worse.
  Just inside a 200 m cliff's lee rim in an 8 m/s wind, the worst downdraft is 1.4 m/s. On the rim
  it's 6.0. To allow for drift, survey a [corridor](#corridors).

## Build it and run the demo

    stet release wind.stet --lib c -o out
    cc -O2 -iquote out hosts/c/planner.c out/wind_rt.c out/libwind.a -pthread -lm -o out/planner
    out/planner

That prints this, and then two more routes and a corridor with a take-off:

    Balanced in 8 cycles
    Over the top: clear
      worst headwind 10.4 m/s, after 1783 m
      worst downdraft 2.7 m/s, after 1630 m

## Call it

Start from [hosts/c/planner.c](hosts/c/planner.c). out/wind.h describes each function and type.

| Function | What it does |
|-|-|
| `wind_Terrain_new` | Takes a grid and its ground heights. One terrain serves any number of forecasts. Free it with `wind_drop_Terrain`. |
| `wind_adjust` | Overwrites a first guess with balanced winds, or fails and leaves it untouched. |
| `wind_survey` | Gives a route's flag, its samples, and its worst headwind and downdraft. Free that with `wind_drop_Survey`. |
| `wind_survey_spaced` | Gives the same with [fewer samples](#fewer-samples), for a spacing in meters. Free that with `wind_drop_Survey`. |
| `wind_check_route` | Gives just the flag, and needs no winds. |
| `wind_check_corridor` | Gives the flag of a corridor around a route, and each leg's clearance. It needs no winds. Free that with `wind_drop_CorridorCheck`. |
| `wind_survey_corridor` | Gives the same, and each leg's worst headwind, crosswind and downdraft. Free that with `wind_drop_CorridorSurvey`. |
| `wind_Problem_message` | Puts a failure in words. Free them with `wind_drop_Text`. |

**No survey checks that the winds were adjusted,** whether of a route or a corridor, so always look
at what `wind_adjust` returns. If you ignore a failure, you survey your first guess, which knows
nothing of the hills, and the answer looks like any other. Over a 400 m hill, such a route was clear
with no downdraft, where balanced winds give 2.0 m/s.

Units are meters and seconds. x runs east, y north and z up, and heights and waypoints are on the
same scale as z. Winds are on the faces of cells, so each array is one longer in its own direction:

    double heights[ny][nx];
    double u[ny][nx + 1][nz];  // eastward, on each cell's west face
    double v[ny + 1][nx][nz];  // northward, on its south face
    double w[ny][nx][nz + 1];  // upward, on its bottom face

Pass true heights, even those above the top of the grid. A height that's cut off just under the top
can't be told from a real hilltop, so a route through that hill could be called clear. Ground that's
exactly as high as the top has no air over it. A route that rests there, with no open cell beside
it, is flagged as leaving the grid.

A cell's *imbalance* is the share of its air that it gains or loses in a second. A tolerance of
1e-7 and a limit of 100 cycles suit most jobs.

A route is straight between its waypoints. It's sampled where it enters and leaves each cell, and
the wind is linear in between. A leg that runs exactly along a face gets the worse of the winds on
its two sides. [NOTES.md](NOTES.md) has the edge cases.

Running out of memory, or passing wind arrays that overlap, aborts the process unless the call is
inside `wind_TRY` (see out/wind_rt.h).

## How large a grid

Air escapes freely through the sides and the top, which weakens the hills' effect near them. The
library can't know what's beyond the grid, so it gives no warning.

Here a ridge runs right across a grid that's 9 km long, with cells of 30 × 30 × 25 m. It's 400 m
high, and about 1 km wide at half that height. The route crosses it 60 m above the crest, up the
middle of the grid, into an 8 m/s wind. The worst winds are in m/s.

| Width | Top | Worst downdraft | Worst headwind |
|-|-|-|-|
| 300 m | 2,000 m | 0.86 | 8.41 |
| 1,200 m | 2,000 m | 2.20 | 10.18 |
| 3,000 m | 2,000 m | 2.65 | 11.40 |
| 9,000 m | 2,000 m | 2.78 | 11.84 |
| 9,000 m | 600 m | 3.09 | 9.58 |
| 9,000 m | 1,000 m | 2.75 | 11.16 |
| 9,000 m | 4,000 m | 2.79 | 11.95 |

**A hill like this needs about 3 km on each side of the route, 3 km before and behind the crest,
and a top at 2,000 m,** which is five times its height. That gives 2.75 and 11.75 m/s, within 3% of
what a grid three times as long and wide and twice as tall gives. A larger hill needs more.

So for your own ground, **enlarge the grid until the answers stop changing.** Grow its length, its
width and its top together, since whichever is too tight can hide the effect of the others.

## Fewer samples

`wind_survey_spaced` takes what `wind_survey` takes and then a *spacing* in meters, and gives the
same kind of answer:

    wind_SurveyOrProblem result = wind_survey_spaced(terrain, u, v, w, route, 250);

It joins each leg's pairs of samples, in order, until they're at least the spacing long. A joined
pair has the first sample of its first pair, and the last of its last. What's left at the end of a
leg, or at the flag, is one pair, however short. The flag is the same for any spacing, and a spacing
of zero gives the full survey. One that's negative or isn't finite fails with `bad_spacing`.

- **No wind inside a pair is more than 0.05 m/s worse than the pair's worse end.** Where joining
  would hide such a headwind or downdraft, it's left as several shorter pairs. Anything milder may
  be left out, even a strong gust: a pair from 9 to 30 m/s can hide one of 29 just after its start.
- **So expect more samples than the spacing suggests.** The count depends on the ground and on the
  legs, since each gust can cost a pair and each leg ends one. **A larger spacing can keep more:**
  one of the rough routes below keeps 16 samples at 2,000 m, and 18 at 4,000 m.
- **The wind isn't linear within a joined pair.** A line drawn between the two ends can understate
  it, so use the worse end for the whole pair.
- **The worst winds** are picked from the samples that are kept. They get no such allowance, and are
  within 1e-9 m/s of the full survey's. One that holds for a while may be reported at a later place.

These counts are for 1,001 random routes of one 8 km leg, on 30 × 30 × 25 m cells in an 8 m/s wind.
Each climbs or sinks by up to 100 m, and its lower end is 60 m above the highest ground on its way.
The smooth hills are 300 m from valley to top. The rough ones are 800 m, with smaller hills on them.

| Spacing | Smooth hills: median | Most | Rough hills: median | Most |
|-|-|-|-|-|
| 0 | 706 | 764 | 706 | 766 |
| 250 m | 66 | 80 | 70 | 98 |
| 500 m | 38 | 52 | 42 | 58 |
| 1,000 m | 22 | 34 | 28 | 44 |
| 2,000 m | 14 | 26 | 18 | 34 |
| 4,000 m | 10 | 22 | 14 | 28 |

It makes the full survey first, so it takes a little more time and memory than that does.

## Corridors

A drone doesn't hold its line, so a corridor gives each leg three margins in meters: `level`,
`below` and `above`. A take-off or a landing can have none below. Each place on a leg has a *box*,
surface included, that reaches `level` east, west, north and south, and the other two down and up.
The box doesn't turn with the heading, so **a diagonal corridor is up to 41% wider** than one along
an axis.

- **The flag** is at the first place whose box holds a point that's in terrain or outside the grid.
  Its leg, distance and position are on the route's own line.
- **A leg's clearance** is the least height of its box's bottom above the true ground of any column
  that the box touches, with the first place where it's that low. It covers the whole leg, even past
  the flag. If it's negative, raise the leg by that much, and by a little more to allow for
  rounding. A leg whose boxes touch no column has none.
- **A leg's winds** are the worst anywhere in its boxes, as far as the flag. Each comes with the
  first place where it's met, and a point of that box where it blows. The crosswind is from either
  side, so it's never negative. A leg with no heading has a headwind of 0, and all of the level wind
  is its crosswind. A leg that's flagged at its start, or comes after the flag, has no winds.

With every margin zero, the flag and the worst headwind and downdraft are exactly `wind_survey`'s.

## Time and memory

These are for rough hills and a tolerance of 1e-8, on four cores. Each took 11 cycles.

| Cells | `wind_adjust` takes |
|-|-|
| 256 × 256 × 64 | 0.6 s |
| 512 × 512 × 64 | 2 to 3 s |
| 1200 × 950 × 64 | 11 s |

It needs about 120 bytes for each cell while it runs. It uses every core unless you call
`wind_limit_threads`. Ground that's full of thin walls or shafts can take hundreds of cycles, and
more if the cells are also much taller than they're wide. At worst the solver never settles, so
give it a limit on cycles that you can wait for. If a call fails at that limit, check your units:
x and y in degrees or kilometers are a likely cause.

If it fails with cycles to spare, only rounding was left, so raise the tolerance and not the limit.
On 30 m cells in an 8 m/s wind, that's at about 1e-16. With one tower on flat ground, 1e-16 is met
in 19 cycles, and a tolerance of 0 fails after 32.

A corridor's time grows with the columns that it touches, and a survey's with the cells too. On the
largest grid above, checking and then surveying a thousand crossings, with 30 m level and 15 m up
and down, takes about a second. Surveying a box that sweeps 24 million cells takes 3 s. Either call
needs about 40 bytes for each column that its largest leg touches.

## What's proved, and what's only tested

The proofs are about the floats that the library really uses, and cover every call that returns.

A rule marked † is proved to within a micrometer, as long as coordinates, heights and margins are
within 50,000 km of zero. So a route or a box that passes closer than that to the ground, a wall or
the edge of the grid may be judged either way.

Proved of `wind_adjust`:
- After it succeeds, the wind is exactly zero on every face of a blocked cell and on the bottom of
  the grid. The blocked cells are those that lie wholly at or below the ground.
- When it fails, your winds are unchanged.

Checked on every call of `wind_adjust`:
- The imbalance meets the tolerance before your winds are replaced. It's proved that this check
  covers every open cell, and the very winds that you get.

Proved of the flag, for both routes and corridors:
- A survey gives the same flag as a check, with or without a spacing.
- Its position and distance are those of one point on the leg that it names.
- Up to the flag, or all the way if it's clear, a route is inside the grid, not underground, and
  over a column that has air. A corridor's boxes are inside the grid, and not underground. †
- A route is never clear if a waypoint is underground, outside the grid, or on rock at the very top
  with no open cell beside it. It's flagged no later than the leg that reaches that waypoint.
- Where the flag says terrain, the route or its box has reached the ground, and some part of that
  leg or its boxes is lower than that ground. †
- Where the flag says it leaves the grid, the route or its box has reached a side or the top that
  the leg takes it past. Or else it has run out of air, on rock that's exactly as high as the top. †

Proved of `wind_survey`'s samples:
- They come in pairs, which run with no gap from the start of the route to the flag, or to the end
  of a clear route. None is past the flag.
- Both samples of a pair are in one open cell, and have its winds. Along a face, they have the worst
  winds of the open cells that share it. †
- The worst headwind and downdraft are the worst of the samples. That no worse wind lies between
  two samples is only tested.

Proved of `wind_survey_spaced`, for any spacing:
- Its pairs are `wind_survey`'s, in order and with no gap, except that neighbors on the same leg may
  be joined. Which ones are joined is only tested, and so is that a ripple costs no samples. Nothing
  is proved about how few are left.
- No sample that's left out has a headwind or a downdraft more than 0.05 m/s worse than at both
  ends of its pair. For the full survey's worst headwind and worst downdraft, that's 1e-9 m/s.
- The worst headwind and downdraft are the worst of the samples that were kept, and are within
  1e-9 m/s of the full survey's.
- With a spacing of zero, the whole answer is `wind_survey`'s.

Proved of a corridor's clearances and winds:
- A survey gives the same clearances as a check.
- A leg's clearance is the least height of its boxes above the ground, and it has none only if they
  touch no column. The place that comes with a clearance is only tested. †
- Each reported wind really blows at its reported point, in an open cell. That point is in the box
  of the reported place, which is on the wind's leg and isn't past the flag. †
  **That it's the leg's worst wind is only tested,** and so is that each leg before the flag gets
  its winds.

Proved of what checks and surveys refuse:
- A route is refused just if it has fewer than two waypoints, or its length isn't finite.
- A corridor is also refused for the wrong number of margins, or one that's negative or isn't
  finite.
- A spacing that's negative or isn't finite fails with `bad_spacing`, whatever else is wrong. With
  any other, the call is refused just when `wind_survey` is.
- The only other thing that a survey may refuse is winds that are the wrong size or aren't finite.

Only tested:
- That the solver reaches the tolerance, and gives the same winds on one thread as on several, or
  when several callers share a terrain.
- That it ends soon once only rounding is left, and that slow progress on hard ground goes on.
- That the correction is the smallest, to within what the tolerance leaves. It's compared with a
  plain solver of another kind, and with the textbook flow over a cylinder.
- Exact grazes and ties, such as brushing a wall between waypoints, taking off from a hilltop for
  somewhere lower, touching just the corner of rock at the top, or meeting terrain just as the route
  leaves the grid. Routes and corridors are both compared with a plain version in exact arithmetic.
- That a corridor is always flagged where a box rests on rock at the very top, that each wind's
  place is the first where it's met, and that only the cells that count are looked at. On map
  coordinates, corridors are also compared with routes that drift within their margins.
- That a corridor with no margins has exactly a survey's flag and worst winds.
- That the formula for a sample's winds agrees with a plain one, at the origin and on map
  coordinates.
- That `wind_Terrain_new` and `wind_adjust` accept good input, that each kind of bad input gets the
  right failure, with or without a spacing, and that nothing panics. Indexes are checked at run
  time.

test/hosts.sh runs the demo, and hosts/c/checks.c, which checks every cell of a grid of five million
from C, and spaced surveys and long and wide corridors over it. It also runs hosts/c/figures.c,
which checks the cycles, sample counts and worst winds on several large grids, including most of
the winds that this page quotes.

## The code

| File | What it has |
|-|-|
| wind.stet | `adjust`, which decides whether the caller's winds are replaced |
| src/grids, terrains, flow | Cells, blocked cells, and winds with their imbalance |
| src/adjust_rules, route_rules, survey_rules | The rules about winds, flags and samples, as the proofs state them |
| src/spacing_rules, corridor_rules, corridor_wind_rules | The same for a spaced survey, and for a corridor's flag, clearances and winds |
| src/solver, potentials | Conjugate gradients, and the correction that they search for |
| src/stopping | The rule for when the solver stops |
| src/multigrid, levels, smoothing | The cycle that steers them, and its coarser grids |
| src/fractions | How far along a leg things happen: its parts, and the earlier of two places |
| src/crossings, visiting, legs, routes | Where a leg meets edges, cells and the ground, and a route's flag |
| src/exits | Where a leg or its box leaves the grid |
| src/skims | The rule for rock at the top of the grid, for a leg and for its box |
| src/fields | The wind inside a cell, and how much of it is along and across a leg |
| src/paths, surveys | The open cells that a leg crosses or runs along, and their samples |
| src/spacing | Which of those samples a spacing keeps |
| src/margins, sweeps, lanes | A leg's box, and the cells and columns that it touches |
| src/lane_flags, clearances, lane_winds, corridors | A leg's flag, clearance and worst winds, and the two calls |
| src/proofs/ | Lemmas for the modules of the same names |
| src/problems | Failures |
