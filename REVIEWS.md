# Reviews

## 2027-01-09, of commit 11b1a82

I called the released C library from callers that aren't committed. These all held:
- 350,000 random routes and corridors, most of them on faces, corners and the top, matched a model
  of NOTES.md in exact fractions: flags, clearances, worst winds, and the pairs that a spacing
  joins. Only the place of a tied wind differed, which NOTES.md allows.
- `wind_adjust` found a known answer on 1,500 small grids, to 2e-10 m/s. Eight callers at once got
  the same winds, and a failure left them untouched.
- Grids of up to 26 million cells, a leg of a million cells, 100,000 legs, and a margin and a
  waypoint of 1e300 each took seconds at most, and nothing panicked.

I found two bugs. Neither gives a wrong flag or understates a worst wind.

### Bug 1: a spacing leaves several times too many samples on a leg that isn't exactly level
**Input.** 320 × 320 × 64 cells of 30 × 30 × 25 m from (0, 0, 0). Column (i, j) has the height
300 + 150 sin(i / 30) cos(j / 37). Every u is -8, and v and w are 0. Adjust to 1e-7, and call
`wind_survey_spaced` from (1000, 3000, 510) to (9000, 3000, z).

| z | Samples with no spacing | 250 m | 1,000 m | 1,500 m |
|-|-|-|-|-|
| 510 | 534 | 76 | 26 | 20 |
| 510.01 | 534 | 282 | 252 | 248 |

**Right answer.** About the same in both rows. The ticket asks for a pair every 250 m or so, and a
climb of 1 cm in 8 km meets no new gust.

**What it did.** It cut up 13 more of the 30 runs at 250 m. Joined whole, none of the 13 would have
hidden more than 5e-8 m/s. That follows NOTES.md's 1e-9 m/s to the letter, but no owner would call
it a gust, and nearly every real leg climbs or sinks.

It's typical. README.md says that an 8 km route typically keeps 150, 78 and 66 samples at these
spacings. On 300 random 8 km routes over these hills, the medians were 187, 92 and 80 when level,
and 354, 266 and 244 when the ends differed by up to 10 m. The hills of hosts/c/checks.c, on 30 m
cells, gave 338, 245 and 220 with up to 100 m. The open question in NOTES.md also quotes 150.

For a small case, take the ticket's grid and u (`tower` and `rising_winds` in src/spacing.tests),
with w[j][i][k] = -1 - i / 10.0 + k / 10.0. With a spacing of 300, (100, 50, 75) to (900, 50, 75)
keeps 6 samples. Ending at z = 75.01 keeps all 16.

### Bug 2: a tolerance that floats can't meet can take minutes to fail, or use up every cycle
**Input.** 300 × 300 × 30 cells of 30 × 30 × 25 m from (0, 0, 0). Every height is 0, except that
column (5, 5) has 100. Every u is -8, every v is 3 and every w is 0. Adjust with a tolerance of 0.

**Right answer.** `not_balanced` in about a second, with cycles to spare, as NOTES.md says of such a
tolerance. The solver does settle here: it meets 1e-16 in 19 cycles and 0.5 s. With a smooth hill
instead, a tolerance of 0 fails after 51 cycles and 1.1 s.

**What it did.** With a limit of a million cycles, it ran 7,032 in 148 s, while the imbalance only
went from 6e-17, at cycle 30, to 2e-17. With a limit of 100 or 1,000 it used them all, which tells
the caller to allow more or to check the units. A tolerance of 1e-17 used all of 1,000 in 196 s.

### For the owner to decide
These are gaps that README.md or NOTES.md already names. I tried each, and it could hurt a user.
- **A spacing can drop a strong gust.** On that small case's level route, set u to -29, -2 and -30
  at x = 200, 300 and 400. The first pair is 9 at 0 m and 30 at 300 m, and the 29 m/s gust at 100 m
  is gone. A drone that interpolates expects 16 there. On adjusted winds over rough hills, such a
  line understated a downdraft by up to 0.8 m/s at 250 m. Does the drone take each pair's worse end?
- **A route that touches a tower's corner can be called clear.** Take 30.87 m cells from
  (500000.3, 9780000.7), with only column (4, 3) at 90 m, and fly at 50 m between the centers of
  columns (a, a) and (b, b). Of 12 such routes, 11 enter terrain, but a = 2, b = 7 is clear. Should
  README.md tell planners to use a corridor with a level margin for every real flight?
- **A hill within one layer makes no wind.** A 24 m hill under 25 m layers, in an 8 m/s wind, is
  balanced in 0 cycles, with no downdraft and no warning from the call.
- **Very rough ground on fine columns fails at README.md's suggested limit.** With 1 × 1 × 25 m
  cells and 20 m of random roughness, as raw lidar of trees might have, 100 cycles left 6e-4. The
  same hills without the roughness took 14.

## 2027-01-09, a second look, of commit 5a96020

I found no new bug. The code hasn't changed since the review above, so its two bugs still stand.
I looked where it didn't, from C callers that aren't committed. These all held:
- **The solver on realistic ground.** 37 grids of up to 17 million cells, with hills, gorges, towns,
  forest and thin ridges, each met 1e-7 within 52 cycles and 3 s. Cells were 2 m wide and up, and
  the grids included strips, single rows and single layers. They took 93 to 136 bytes a cell.
- **Turning the map.** On 400 grids with a noisy, sheared forecast, a quarter turn changed no wind
  by more than 4e-5 m/s, and nor did a tolerance of 1e-13 in place of 1e-7.
- **Changing one argument.** 20,000 corridors over adjusted winds, on map coordinates, gave
  consistent answers when split into eight legs, reversed, widened, or raised by their clearance.
  None of 35 million points in their boxes had a worse wind than reported, and nor did points inside
  their routes' spaced pairs.
- **The host.** Answers were the same to the bit with float traps, flush-to-zero, upward rounding,
  one to four threads, and a 96 KB stack. Failing each allocation in turn inside `wind_TRY`, in
  every call that makes a terrain, adjusts, checks or surveys, leaked nothing and left the winds
  untouched. Calls that were refused for a NaN leaked nothing either.

### For the owner to decide
Each follows README.md and NOTES.md, but could hurt a user. The worst is first. Cells are
30 × 30 × 25 m from (0, 0, 0), and the forecast is u = -8 and v = w = 0, unless it says otherwise.
- **A grid that's cropped to a strip along the route loses most of the downdraft, with no warning.**
  Take 300 × ny × 80 cells, with a ridge of height 400 exp(-((x - 4500) / 600)²) right across them.
  Fly from x = 3,000 to 6,000 at z = 460, 15 m north of the middle. README.md asks for "plenty of
  air" around a route, but not how much. Should it give a figure, such as 1.5 km on each side for
  hills of this size?

  | The grid's width | 120 m | 300 m | 600 m | 1,200 m | 3,000 m | 9,000 m |
  |-|-|-|-|-|-|-|
  | Worst downdraft, m/s | 0.17 | 0.86 | 1.58 | 2.20 | 2.65 | 2.78 |
  | Worst headwind, m/s | 8.05 | 8.41 | 9.12 | 10.18 | 11.40 | 11.84 |

- **A survey after a failed `wind_adjust` looks like a good one.** Over a round 400 m hill, with a
  limit of 3 cycles, the route was clear with no downdraft, where the balanced winds give 2.0 m/s.
  Only the result of `wind_adjust` tells them apart, so a planner has to check it.
- **A 2 cm step in flat ground can make a 3 m/s downdraft.** On 100 × 100 × 40 cells, give the west
  half a height of 49.99 and the east half 50.01, as a lake or a marsh at a layer's edge might have.
  Flying east, the worst downdraft is 3.2 m/s at 10 m above the ground, 1.4 at 40 m and 0.7 at 80 m.
  With 59.99 and 60.01 it's 0. README.md warns of hills that vanish, but not of ones that appear.
- **A larger spacing can keep more samples.** On bug 1's grid, (1000, 8600, 510) to
  (9000, 8600, 560) keeps 96 samples at 1,000 m, 164 at 2,000 m and 136 at 4,000 m. At 8,000 m it
  keeps 82, though 26 would hide no wind. So a planner can't just raise the spacing until the table
  fits. Try this again once bug 1 is fixed.
- **A corridor with a waypoint every meter is slow on 1 m columns.** On 8,400 × 400 × 12 flat cells
  of 1 × 1 × 25 m, with margins of (100, 15, 15), surveying 8 km takes 0.8 s as one leg, and 107 s
  as 8,000. Those 8,000 take 0.2 s on 30 m cells.
