# Wind over hilly ground

This is a library for C programs that plan drone flights over hills. A coarse wind forecast knows
nothing of the ground, so the library makes the smallest change to it that has the air flow over and
around the terrain, with none piling up anywhere. Then it tells you whether a route enters terrain
or leaves the grid, and the worst headwind and downdraft on the way. It can do the same for a
corridor around the route. Flight decisions stay with you.

Before you plan a real flight with it, read [what can mislead you](#what-can-mislead-you).

## A first job

This program, [hosts/c/first_job.c](hosts/c/first_job.c), goes from ground heights and a forecast to
a route's worst winds and its *flag*. The flag says that the route is clear, or else gives the first
point where it enters terrain or leaves the grid.

```c
// Balances an east wind over one hill, and surveys a route across it.
#include <math.h>
#include <stdio.h>
#include <stdlib.h>
#include "wind.h"

// The grid is 6 km square and 2 km tall. Each wind array is one longer in its own direction.
enum { NX = 120, NY = 120, NZ = 80 };
static double heights[NY][NX];
static double u[NY][NX + 1][NZ];  // eastward, on each cell's west face
static double v[NY + 1][NX][NZ];  // northward, on its south face
static double w[NY][NX][NZ + 1];  // upward, on its bottom face

#define READ(array) ((wind_F64Slice){(double *)array, sizeof array / sizeof(double)})
#define EDIT(array) ((wind_MutableF64Slice){(double *)array, sizeof array / sizeof(double)})

static void give_up(wind_Problem problem) {
  wind_Text message = wind_Problem_message(&problem);
  fprintf(stderr, "%.*s\n", (int)message.size, message.data);
  exit(1);
}

int main(void) {
  // Each axis has a start, a step and a count. The hill is 400 m high, and the forecast is 8 m/s.
  wind_Grid grid = {.x = {0, 50, NX}, .y = {0, 50, NY}, .z = {0, 25, NZ}};
  for (int j = 0; j < NY; j++) {
    for (int i = 0; i < NX; i++) heights[j][i] = 400 * exp(-pow(hypot(i - 60, j - 60) / 12, 2));
    for (int i = 0; i <= NX; i++) {
      for (int k = 0; k < NZ; k++) u[j][i][k] = -8;
    }
  }

  wind_TerrainOrProblem terrain = wind_Terrain_new(&grid, READ(heights));
  if (terrain.kind == wind_TerrainOrProblem_failed) give_up(terrain.failed);

  // Never skip this test, since a survey can't tell that its winds weren't adjusted.
  wind_ProgressOrProblem adjusted = wind_adjust(&terrain.ok, EDIT(u), EDIT(v), EDIT(w), 1e-7, 100);
  if (adjusted.kind == wind_ProgressOrProblem_failed) give_up(adjusted.failed);

  wind_Point route[] = {{1500, 3025, 460}, {4500, 3025, 460}};
  wind_SurveyOrProblem survey =
      wind_survey(&terrain.ok, READ(u), READ(v), READ(w), (wind_PointSlice){route, 2});
  if (survey.kind == wind_SurveyOrProblem_failed) give_up(survey.failed);

  wind_Flag flag = survey.ok.flag;
  if (flag.kind == wind_Flag_clear) {
    printf("The route is clear\n");
  } else if (flag.kind == wind_Flag_enters_terrain) {
    printf("The route enters terrain after %.0f m\n", flag.enters_terrain.distance);
  } else {
    printf("The route leaves the grid after %.0f m\n", flag.leaves_grid.distance);
  }

  // A route that's flagged at its start has no winds.
  if (survey.ok.worst_headwind.is_some) {
    wind_Sample head = survey.ok.worst_headwind.value, down = survey.ok.worst_downdraft.value;
    printf("Worst headwind: %.1f m/s, after %.0f m\n", head.headwind, head.place.distance);
    printf("Worst downdraft: %.1f m/s, after %.0f m\n", down.downdraft, down.place.distance);
  }

  wind_drop_Survey(&survey.ok);
  wind_drop_Terrain(&terrain.ok);
}
```

Build the library and run the program from the top of this project:

    stet release wind.stet --lib c -o out
    cc -O2 -iquote out hosts/c/first_job.c out/wind_rt.c out/libwind.a -pthread -lm -o out/first_job
    out/first_job

It prints this:

```text
The route is clear
Worst headwind: 10.4 m/s, after 1500 m
Worst downdraft: 2.0 m/s, after 1150 m
```

[hosts/c/planner.c](hosts/c/planner.c) is a longer job that builds in the same way. It has three
routes, and a corridor with a take-off.

## What can mislead you

In each of these cases a survey succeeds, and its answer looks like any other. Here and below, tests
hold the measured figures, except for those that are said to be measured by hand.

- **The real air can be worse.** The library only conserves air. It doesn't model turbulence, rotors
  behind a ridge or thermals, so a real downdraft can be stronger than the one that it reports.
- **No survey checks that the winds were adjusted,** whether of a route or a corridor, so always
  look at what `wind_adjust` returns. If you ignore a failure, you survey your first guess, which
  knows nothing of the hills. Over a 400 m hill, such a route was clear with no downdraft, where
  balanced winds give 2.0 m/s.
- **A grid that's cropped to the route loses most of the downdraft.**
  [Leave room](#how-large-a-grid) at the sides and the top.
- **A low hill can vanish.** A cell is blocked only if it lies wholly at or below the ground, so the
  air sees the ground as up to one layer lower than it is. A hill that blocks no further cell, such
  as a 24 m one under 25 m layers, makes no downdraft. And a point on the true ground can get one.
- **A step can appear in flat ground.** Wherever the ground crosses a layer's edge, the air sees a
  step that's a whole layer tall. A marsh that goes from 49.99 to 50.01 m under 25 m layers makes a
  false downdraft of 3.2 m/s at 10 m up in an 8 m/s wind, 1.4 at 40 m and 0.7 at 80 m. To be rid of
  it, start the grid a little lower, so that flat ground lies well between two edges, or give the
  whole marsh one height, its highest. Thinner layers only shrink it: 5 m ones leave 0.8 at 10 m up,
  as measured by hand.
- **The wind just beside a route can be much worse,** and `wind_survey` covers its line alone. Just
  inside a 200 m cliff's lee rim in an 8 m/s wind, the worst downdraft is 1.4 m/s, and on the rim
  it's 6.0. Both were measured by hand. To allow for drift, survey a [corridor](#corridors).
- **A height that's cut off can hide a hill,** so pass true heights, even those above the top of the
  grid. One that's cut off just under the top can't be told from a real hilltop, so a route through
  that hill could be called clear.

## The calls

The build writes out/wind.h, which describes each function and type.

| Function | What it does |
|-|-|
| `wind_Terrain_new` | Takes a grid and its ground heights. One terrain serves any number of forecasts. Free it with `wind_drop_Terrain`. |
| `wind_adjust` | Overwrites a first guess with balanced winds, or fails and leaves it untouched. |
| `wind_survey` | Gives a route's flag, its samples, and its worst headwind and downdraft. Free that with `wind_drop_Survey`. |
| `wind_survey_spaced` | Gives the same with [fewer samples](#fewer-samples), for a spacing in meters. Free that with `wind_drop_Survey`. |
| `wind_check_route` | Gives just the flag, and needs no winds. |
| `wind_check_corridor` | Gives the flag of a corridor around a route, and each leg's clearance. It needs no winds. Free that with `wind_drop_CorridorCheck`. |
| `wind_survey_corridor` | Gives the same, and each leg's worst headwind, crosswind and downdraft. Free that with `wind_drop_CorridorSurvey`. |
| `wind_Problem_message` | Puts a failure in words. Free the text with `wind_drop_Text`. |

Units are meters and seconds. x runs east, y north and z up, and heights and waypoints are on the
same scale as z. The arrays are laid out as in the first job.

A cell's *imbalance* is the share of its air that it gains or loses in a second. `wind_adjust` takes
a tolerance for that, and a limit on the cycles of its multigrid solver. A tolerance of 1e-7 and a
limit of 100 cycles suit most jobs.

A route is straight between its waypoints, and each straight piece is a *leg*. A survey has a *pair*
of samples for each cell that the route crosses, where it enters and where it leaves, and the wind
is linear in between. A leg that runs exactly along a face gets the worse of the winds on its two
sides.

Ground that's exactly as high as the top of the grid has no air over it. A route that rests there,
with no open cell beside it, is flagged as leaving the grid. [NOTES.md](NOTES.md) has the other edge
cases.

Running out of memory, or passing wind arrays that overlap, aborts the process unless the call is
inside `wind_TRY` (see out/wind_rt.h).

## How large a grid

Air escapes freely through the sides and the top, which weakens the hills' effect near them. The
library can't know what's beyond the grid, so it gives no warning.

Here a ridge runs right across a grid that's 9 km long, with cells of 30 × 30 × 25 m. It's 400 m
high, and about 1 km wide at half that height. The route crosses it 60 m above the crest, up the
middle of the grid, into an 8 m/s wind. The worst winds are in m/s.

| Width | Top | Worst downdraft | Worst headwind |
|-|-|-|-|
| 300 m | 2,000 m | 0.86 | 8.41 |
| 1,200 m | 2,000 m | 2.20 | 10.18 |
| 3,000 m | 2,000 m | 2.65 | 11.40 |
| 9,000 m | 2,000 m | 2.78 | 11.84 |
| 9,000 m | 600 m | 3.09 | 9.58 |
| 9,000 m | 1,000 m | 2.75 | 11.16 |
| 9,000 m | 4,000 m | 2.79 | 11.95 |

**A hill like this needs about 3 km on each side of the route, 3 km before and behind the crest,
and a top at 2,000 m,** which is five times its height. That gives 2.75 and 11.75 m/s, within 3% of
what a grid three times as long and wide and twice as tall gives. Those two grids were measured by
hand. A larger hill needs more.

So for your own ground, **enlarge the grid until the answers stop changing.** Grow its length, its
width and its top together, since whichever is too tight can hide the effect of the others.

## Fewer samples

`wind_survey_spaced` takes what `wind_survey` takes and then a *spacing* in meters, and gives the
same kind of answer:

    wind_SurveyOrProblem result = wind_survey_spaced(terrain, u, v, w, route, 250);

It joins each leg's pairs of samples, in order, until they're at least the spacing long. A joined
pair has the first sample of its first pair, and the last of its last. What's left at the end of a
leg, or at the flag, is one pair, however short. The flag is the same for any spacing, and a spacing
of zero gives the full survey. One that's negative or isn't finite fails with `bad_spacing`.

- **No wind inside a pair is more than 0.05 m/s worse than the pair's worse end.** Where joining
  would hide such a headwind or downdraft, it's left as several shorter pairs. Anything milder may
  be left out, even a strong gust: a pair from 9 to 30 m/s can hide one of 29 just after its start.
- **So expect more samples than the spacing suggests.** The count depends on the ground and on the
  legs, since each gust can cost a pair and each leg ends one. **A larger spacing can keep more:**
  one of the rough routes below keeps 16 samples at 2,000 m, and 18 at 4,000 m.
- **The wind isn't linear within a joined pair.** A line drawn between the two ends can understate
  it, so use the worse end for the whole pair.
- **The worst winds** are picked from the samples that are kept. They get no such allowance, and are
  within 1e-9 m/s of the full survey's. One that holds for a while may be reported at a later place.

These counts are for 1,001 random routes of one 8 km leg, on 30 × 30 × 25 m cells in an 8 m/s wind.
Each climbs or sinks by up to 100 m, and its lower end is 60 m above the highest ground on its way.
The smooth hills are 300 m from valley to top. The rough ones are 800 m, with smaller hills on them.
All of the counts in this section were measured by hand.

| Spacing | Smooth hills: median | Most | Rough hills: median | Most |
|-|-|-|-|-|
| 0 | 706 | 764 | 706 | 766 |
| 250 m | 66 | 80 | 70 | 98 |
| 500 m | 38 | 52 | 42 | 58 |
| 1,000 m | 22 | 34 | 28 | 44 |
| 2,000 m | 14 | 26 | 18 | 34 |
| 4,000 m | 10 | 22 | 14 | 28 |

A spaced survey makes the full one first, so it takes a little more time and memory than that does.

## Corridors

A drone doesn't hold its line, so a corridor gives each leg three margins in meters: `level`,
`below` and `above`. A take-off or a landing can have none below. Each place on a leg has a *box*,
surface included, that reaches `level` east, west, north and south, and the other two down and up.
The box doesn't turn with the heading, so **a diagonal corridor is up to 41% wider** than one along
an axis.

- **The flag** is at the first place whose box holds a point that's in terrain or outside the grid.
  Its leg, distance and position are on the route's own line.
- **A leg's clearance** is the least height of its box's bottom above the true ground of any column
  that the box touches, with the first place where it's that low. It covers the whole leg, even past
  the flag. If it's negative, raise the leg by that much, and by a little more to allow for
  rounding. A leg whose boxes touch no column has none.
- **A leg's winds** are the worst anywhere in its boxes, as far as the flag. Each comes with the
  first place where it's met, and a point of that box where it blows. The crosswind is from either
  side, so it's never negative. A leg with no heading has a headwind of 0, and all of the level wind
  is its crosswind. A leg that's flagged at its start, or comes after the flag, has no winds.

**Each leg pays for its whole box, so many short legs on fine columns are slow.** On 1 m columns
with a 100 m level margin, surveying 8 km took 0.6 s as one leg, and 8 s as 800. Both were measured
by hand.

With every margin zero, the flag and the worst headwind and downdraft are exactly `wind_survey`'s.

## Time and memory

All of the times and sizes in this section were measured by hand. The table is for rough hills and a
tolerance of 1e-8, on four cores. Each grid took 11 cycles, which no test holds either.

| Cells | `wind_adjust` takes |
|-|-|
| 256 × 256 × 64 | 0.6 s |
| 512 × 512 × 64 | 2 to 3 s |
| 1200 × 950 × 64 | 11 s |

It needs about 120 bytes for each cell while it runs. It uses every core unless you call
`wind_limit_threads`. Ground that's full of thin walls or shafts can take hundreds of cycles, and
more if the cells are also much taller than they're wide. At worst the solver never settles, so
give it a limit on cycles that you can wait for. If a call fails at that limit, check your units:
x and y in degrees or kilometers are a likely cause.

If it fails with cycles to spare, only rounding was left, so raise the tolerance and not the limit.
On 30 m cells in an 8 m/s wind, that's at about 1e-16. With one tower on flat ground, 1e-16 is met
in 19 cycles, and a tolerance of 0 fails after 32. A test holds the 19, but only keeps the 32 under
100.

A corridor's time grows with the columns that it touches, and a survey's with the cells too. On the
largest grid above, checking and then surveying a thousand crossings, with 30 m level and 15 m up
and down, takes about a second. Surveying a box that sweeps 24 million cells takes 3 s. Either call
needs about 40 bytes for each column that its largest leg touches.

## What's proved, and what's only tested

A rule that's *proved* holds for every input, in the floats that the library really uses, whenever
the call returns. One that's *only tested* has held on the inputs that the tests try.

A rule marked † is proved to within a micrometer, as long as coordinates, heights and margins are
within 50,000 km of zero. So a route or a box that passes closer than that to the ground, a wall or
the edge of the grid may be judged either way.

### Adjusting the winds

These are proved:
- After `wind_adjust` succeeds, no air flows through the ground. The wind is exactly zero on the
  bottom of the grid, and on every face of a cell that lies wholly at or below the ground.
- When it fails, your winds are unchanged.

The tolerance is checked on every call, before your winds are replaced. It's proved that this check
covers every open cell, and the very winds that you get.

The solver itself is only tested:
- It reaches the tolerance, with the smallest correction to within what the tolerance leaves. It's
  compared with a plain solver of another kind, and with the textbook flow over a cylinder.
- It ends soon once only rounding is left, and slow progress on hard ground goes on.
- It gives the same winds on one thread as on several, and when several callers share a terrain.

### The flag of a route or a corridor

These are proved:
- Checking and surveying give the same flag, with or without a spacing.
- The flag never comes too late. All the way to it, or to the end if it's clear, a route or its box
  is inside the grid and isn't underground. A route is also over a column that has air. †
- A flag for terrain has a cause. The route or its box has reached the ground there, and somewhere
  on that leg it's lower than that ground. †
- So has a flag for leaving the grid. The route or its box has reached a side or the top that the
  leg takes it past, or rock that's exactly as high as the top. †
- A route with a bad waypoint is always flagged, by the leg that reaches it at the latest. A bad
  waypoint is one that's underground, outside the grid, or on such rock with no open cell beside it.
- A flag's position and distance are those of one point on the leg that it names.

These are only tested, against plain versions in exact arithmetic:
- Exact grazes and ties get the right flag. Examples are brushing a wall between waypoints, taking
  off from a hilltop for somewhere lower, touching just the corner of rock at the top, and meeting
  terrain just as the route leaves the grid.
- A corridor is always flagged where its box rests on rock at the very top.

### A route's winds

These are proved of `wind_survey`:
- Its pairs of samples run with no gap from the start of the route to the flag, or to the end of a
  clear route. None is past the flag.
- Both samples of a pair are in one open cell, and have its winds. Along a face, they have the worst
  winds of the open cells that share it. †
- The worst headwind and downdraft are the worst of the samples.

It's only tested that no worse wind lies between two samples. So is the formula for the wind inside
a cell, which is compared with a plain one at the origin and on map coordinates.

These are proved of `wind_survey_spaced`, for any spacing:
- Its pairs are `wind_survey`'s, in order and with no gap, except that neighbors on the same leg may
  be joined. With a spacing of zero, the whole answer is `wind_survey`'s.
- No sample that's left out has a headwind or a downdraft more than 0.05 m/s worse than its pair's
  worse end. For the full survey's worst headwind and worst downdraft, that's 1e-9 m/s.
- The worst headwind and downdraft are the worst of the samples that were kept, and are within
  1e-9 m/s of the full survey's.

Nothing is proved about how few samples are left. It's only tested that the right pairs are joined,
and that a ripple of up to 0.05 m/s costs no samples unless it's the route's worst wind.

### A corridor's clearances and winds

These are proved:
- Checking and surveying give the same clearances.
- A leg's clearance is the least height of its boxes above the ground, and it has none only if they
  touch no column. †
- Each reported wind really blows at its reported point, in an open cell. That point is in the box
  of the reported place, which is on the wind's leg and isn't past the flag. †

These are only tested:
- **Each reported wind is its leg's worst,** and each leg before the flag gets its winds. Corridors
  are compared with a plain version, and on map coordinates with routes that drift within them.
- The place that comes with a clearance or a wind is the first where it's met.
- A survey reads only the winds of the cells that count, as NOTES.md defines them.
- A corridor with no margins has exactly the flag and the worst winds of its route's survey.

### What's refused

These are proved:
- A check refuses a route if it has fewer than two waypoints, or its length isn't finite. It also
  refuses a corridor that has the wrong number of margins, or one that's negative or isn't finite.
  It refuses nothing else.
- A survey refuses all that its check does. Beyond that, it can only refuse winds that are the wrong
  size or aren't finite.
- A spacing that's negative or isn't finite fails with `bad_spacing`, whatever else is wrong. With
  any other, `wind_survey_spaced` refuses just what `wind_survey` does.

It's only tested that `wind_Terrain_new` and `wind_adjust` accept good input, that each other kind
of bad input gets the right failure, and that nothing panics. Indexes are checked at run time.

## The code

To prove the claims and run every test, including those in C:

    stet prove --thorough
    stet test --thorough --scripts

| File | What it has |
|-|-|
| wind.stet | `adjust`, which decides whether the caller's winds are replaced |
| src/grids, terrains, flow | Cells, blocked cells, and winds with their imbalance |
| src/solver, potentials | Conjugate gradients, and the correction that they search for |
| src/stopping | The rule for when the solver stops |
| src/multigrid, levels, smoothing | The cycle that steers the solver, and its coarser grids |
| src/fractions | How far along a leg things happen: its parts, and the earlier of two fractions |
| src/crossings, visiting, legs | Where a leg meets edges, cells and the ground |
| src/margins, sweeps, lanes | A leg's box, and the cells and columns that it touches |
| src/exits | Where a leg or its box leaves the grid |
| src/skims | The rule for rock at the top of the grid, for a leg and for its box |
| src/routes | A route's flag |
| src/fields | The wind inside a cell, and how much of it is along and across a leg |
| src/paths, surveys | The open cells that a leg crosses or runs along, and their samples |
| src/spacing | Which of those samples a spacing keeps |
| src/lane_flags, clearances, lane_winds | The flag, the clearance and the worst winds of one leg's boxes |
| src/corridors | The two calls that check and survey a corridor |
| src/problems | Failures |
| src/adjust_rules, route_rules, survey_rules | The rules about adjusted winds, flags and samples, as the proofs state them |
| src/spacing_rules, corridor_rules, corridor_wind_rules | The same for a spaced survey, for a corridor's flag and clearances, and for its winds |
| src/proofs/ | Lemmas for the modules of the same names |
| proofs/found/ | Long proofs that Stet has saved, so that it needn't search again |
| wind.tests, src/\*.tests | Each module's tests, and in map_corridors, those of corridors on map coordinates |
| src/plain_\*.tests | Slow, plain versions that the library is compared with |
| src/fixtures.tests, corridor_fixtures.tests | The worlds and helpers that tests share |
| hosts/c/first_job.c, planner.c | The two examples, each of which stands alone |
| hosts/c/checks.c | Checks of every cell of a grid of five million, and of long routes and corridors over it |
| hosts/c/figures.c | Checks of the cycles, sample counts and worst winds on several large grids |
| hosts/c/testing.h | What those two share |
| test/hosts.sh | Builds and runs the C programs, and checks that the first job is as this page shows |
