// Checks the built library from C, on rough hills. Usage: checks NX NY NZ
#include <math.h>
#include <pthread.h>
#include <stdio.h>
#include <stdlib.h>
#include <string.h>
#include <time.h>
#include "testing.h"

enum { CROSSINGS = 1000 };
static const double DX = 90, DY = 75, BOTTOM = 1300, DEPTH = 2000, TOLERANCE = 1e-8;
static long nx, ny, nz;
static double dz, *heights;

static Winds first_guess(void) {
  Winds winds = allocate_winds(nx, ny, nz);
  for (size_t at = 0; at < winds.u.size; at++) winds.u.data[at] = -5 - 6.0 * (at % nz) / nz;
  fill(winds.v, 3);
  fill(winds.w, 0.05);
  return winds;
}

// Each octave has hills that are half as wide and half as tall as the last one's.
static void make_hills(void) {
  heights = malloc(nx * ny * sizeof(double));
  EXPECT(heights != NULL);
  for (long at = 0; at < nx * ny; at++) {
    double x = at % nx * DX / 1500, y = at / nx * DY / 1500, height = BOTTOM + 600;
    for (int scale = 1; scale <= 16; scale *= 2) {
      height += 300.0 / scale * sin(scale * (x + 0.4 * y + 1)) * cos(scale * (y - 0.3 * x + 2));
    }

    heights[at] = height;
  }
}

static bool are_same(Winds a, Winds b) { return memcmp(a.u.data, b.u.data, a.bytes) == 0; }

static void check_every_cell(Winds winds) {
  for (long j = 0; j < ny; j++) {
    for (long i = 0; i < nx; i++) {
      double *west = &winds.u.data[(j * (nx + 1) + i) * nz], *east = west + nz;
      double *south = &winds.v.data[(j * nx + i) * nz], *north = south + nx * nz;
      double *w = &winds.w.data[(j * nx + i) * (nz + 1)];
      EXPECT(w[0] == 0);
      for (long k = 0; k < nz; k++) {
        if (BOTTOM + (k + 1) * dz <= heights[j * nx + i]) {
          EXPECT(west[k] == 0 && east[k] == 0 && south[k] == 0 && north[k] == 0 && w[k + 1] == 0);
        } else {
          double imbalance = (east[k] - west[k]) / DX + (north[k] - south[k]) / DY + (w[k + 1] - w[k]) / dz;
          EXPECT(fabs(imbalance) <= TOLERANCE);
        }
      }
    }
  }
}

static void check_failures_change_nothing(const wind_Terrain *terrain) {
  Winds winds = first_guess(), original = first_guess();
  wind_ProgressOrProblem result = adjust(terrain, winds, TOLERANCE, 1);
  EXPECT(result.kind == wind_ProgressOrProblem_failed && result.failed.kind == wind_Problem_not_balanced);
  EXPECT(result.failed.not_balanced.cycles == 1 && result.failed.not_balanced.imbalance > TOLERANCE);
  EXPECT(are_same(winds, original));

  // There's room for a copy of the winds, but not for the solver.
  wind_Heap heap = {.limit = 2 * winds.bytes};
  EXPECT(wind_TRY(&heap, result = adjust(terrain, winds, TOLERANCE, 100)) == wind_OUT_OF_MEMORY);
  EXPECT(are_same(winds, original));

  free_winds(winds);
  free_winds(original);
}

static void check_one_thread_agrees(const wind_Terrain *terrain, Winds adjusted) {
  Winds winds = first_guess();
  wind_limit_threads(1);
  EXPECT(adjust(terrain, winds, TOLERANCE, 100).kind == wind_ProgressOrProblem_ok);
  EXPECT(are_same(winds, adjusted));
  free_winds(winds);
}

typedef struct {
  const wind_Terrain *terrain;
  Winds winds;
} Job;

// Each number gives a different forecast.
static Job make_job(const wind_Terrain *terrain, int number) {
  Job job = {terrain, first_guess()};
  for (size_t at = 0; at < job.winds.v.size; at++) job.winds.v.data[at] -= 4 * number;
  return job;
}

static void *run_job(void *argument) {
  Job *job = argument;
  EXPECT(adjust(job->terrain, job->winds, TOLERANCE, 100).kind == wind_ProgressOrProblem_ok);
  return NULL;
}

// Forecasts that share a terrain at the same time get the winds that each would get alone.
static void check_callers_share_a_terrain(const wind_Terrain *terrain) {
  enum { CALLERS = 4 };
  Job jobs[CALLERS];
  pthread_t threads[CALLERS];
  for (int n = 0; n < CALLERS; n++) jobs[n] = make_job(terrain, n);
  for (int n = 0; n < CALLERS; n++) EXPECT(pthread_create(&threads[n], NULL, run_job, &jobs[n]) == 0);
  for (int n = 0; n < CALLERS; n++) EXPECT(pthread_join(threads[n], NULL) == 0);

  for (int n = 0; n < CALLERS; n++) {
    Job alone = make_job(terrain, n);
    run_job(&alone);
    EXPECT(are_same(jobs[n].winds, alone.winds));
    free_winds(alone.winds);
    free_winds(jobs[n].winds);
  }
}

// Sets the CROSSINGS + 1 waypoints of a route that zigzags over the whole grid from south to north,
// above the hills. It stays `inset` meters inside the sides.
static void lay_crossings(wind_Point *route, double inset) {
  double width = nx * DX - 2 * inset, length = ny * DY - 2 * inset;
  for (int n = 0; n <= CROSSINGS; n++) {
    route[n] = (wind_Point){inset + n % 2 * width, inset + length * n / CROSSINGS, BOTTOM + 1250};
  }
}

// Crosses the whole grid a thousand times above the hills, and then dives into them.
static void check_long_route(const wind_Terrain *terrain, Winds winds) {
  wind_Point route[CROSSINGS + 2];
  lay_crossings(route, 0);
  route[CROSSINGS + 1] = (wind_Point){0, ny * DY, BOTTOM};
  wind_Survey report = survey(terrain, winds, (wind_PointSlice){route, CROSSINGS + 2});
  EXPECT(report.flag.kind == wind_Flag_enters_terrain);

  wind_Place place = report.flag.enters_terrain;
  EXPECT(place.leg == CROSSINGS && fabs(place.position.z - heights[(ny - 1) * nx]) < 1e-9);
  EXPECT(report.samples.size >= (size_t)(2 * CROSSINGS * nx));
  EXPECT(report.samples.data[report.samples.size - 1].place.distance == place.distance);
  wind_drop_Survey(&report);
}

// Crosses the whole grid a thousand times along its top, and then meets a column that's cut off
// exactly that high.
static void check_route_along_the_top(const wind_Grid *grid, Winds winds) {
  double top = BOTTOM + nz * dz, corner = heights[0];
  heights[0] = top;
  wind_Terrain terrain = new_terrain(grid, heights);
  heights[0] = corner;

  wind_Point route[CROSSINGS + 3];
  for (int n = 0; n <= CROSSINGS; n++) {
    route[n] = (wind_Point){(n + 1) % 2 * nx * DX, ny * DY - (ny - 1) * DY * n / CROSSINGS, top};
  }

  route[CROSSINGS + 1] = (wind_Point){nx * DX, DY / 2, top};
  route[CROSSINGS + 2] = (wind_Point){0, DY / 2, top};
  wind_Survey report = survey(&terrain, winds, (wind_PointSlice){route, CROSSINGS + 3});
  EXPECT(report.flag.kind == wind_Flag_leaves_grid);

  wind_Place place = report.flag.leaves_grid;
  EXPECT(place.leg == CROSSINGS + 1 && fabs(place.position.x - DX) < 1e-9);

  double reached = 0;
  for (size_t at = 0; at < report.samples.size; at += 2) {
    EXPECT(report.samples.data[at].place.distance == reached);
    reached = report.samples.data[at + 1].place.distance;
  }

  EXPECT(reached == place.distance);
  wind_drop_Survey(&report);
  wind_drop_Terrain(&terrain);
}

static bool is_same_sample(wind_Sample a, wind_Sample b) {
  return a.place.leg == b.place.leg && a.place.distance == b.place.distance && a.headwind == b.headwind &&
         a.downdraft == b.downdraft;
}

// Each pair begins where the last one ended, and covers samples of one leg with no gust beyond its ends.
static void check_pairs_cover(wind_Survey spaced, wind_Survey full) {
  size_t at = 0;
  for (size_t n = 0; n < spaced.samples.size; n += 2) {
    wind_Sample first = spaced.samples.data[n], last = spaced.samples.data[n + 1];
    EXPECT(at < full.samples.size && is_same_sample(first, full.samples.data[at]));
    do {
      EXPECT(at < full.samples.size);
      wind_Sample met = full.samples.data[at++];
      EXPECT(met.place.leg == first.place.leg);
      EXPECT(met.headwind <= fmax(first.headwind, last.headwind) + 0.05);
      EXPECT(met.downdraft <= fmax(first.downdraft, last.downdraft) + 0.05);
    } while (at % 2 == 1 || !is_same_sample(last, full.samples.data[at - 1]));
  }

  EXPECT(at == full.samples.size);
}

// Crosses the whole grid a thousand times above the hills, with each of several spacings.
static void check_spaced_route(const wind_Terrain *terrain, Winds winds) {
  wind_Point route[CROSSINGS + 1];
  lay_crossings(route, 0);
  wind_PointSlice waypoints = {route, CROSSINGS + 1};
  wind_Survey full = survey(terrain, winds, waypoints);

  double spacings[] = {0, 750, 1e9};
  for (int n = 0; n < 3; n++) {
    wind_Survey spaced = survey_spaced(terrain, winds, waypoints, spacings[n]);
    EXPECT(spaced.flag.kind == wind_Flag_clear);
    check_pairs_cover(spaced, full);
    EXPECT(n == 0 ? spaced.samples.size == full.samples.size : spaced.samples.size < full.samples.size / 2);
    EXPECT(fabs(spaced.worst_headwind.value.headwind - full.worst_headwind.value.headwind) <= 1e-9);
    EXPECT(fabs(spaced.worst_downdraft.value.downdraft - full.worst_downdraft.value.downdraft) <= 1e-9);
    wind_drop_Survey(&spaced);
  }

  wind_SurveyOrProblem refused =
      wind_survey_spaced(terrain, view(winds.u), view(winds.v), view(winds.w), waypoints, NAN);
  EXPECT(refused.kind == wind_SurveyOrProblem_failed && refused.failed.kind == wind_Problem_bad_spacing);
  wind_drop_Survey(&full);
}

// Crosses the whole grid a thousand times above the hills with room to drift, and then dives into them.
static void check_long_corridor(const wind_Terrain *terrain, Winds winds) {
  enum { LEGS = CROSSINGS + 1 };
  wind_Point route[LEGS + 1];
  lay_crossings(route, 30);
  route[LEGS] = (wind_Point){30, ny * DY - 30, BOTTOM};
  wind_Margins margins[LEGS];
  for (int n = 0; n < LEGS; n++) margins[n] = (wind_Margins){.level = 30, .below = 15, .above = 15};

  wind_PointSlice waypoints = {route, LEGS + 1};
  wind_CorridorSurvey report = survey_corridor(terrain, winds, waypoints, (wind_MarginsSlice){margins, LEGS});
  wind_CorridorCheckOrProblem check = wind_check_corridor(terrain, waypoints, (wind_MarginsSlice){margins, LEGS});
  EXPECT(check.kind == wind_CorridorCheckOrProblem_ok && check.ok.flag.kind == wind_Flag_enters_terrain);
  EXPECT(report.flag.kind == wind_Flag_enters_terrain);

  wind_Place place = report.flag.enters_terrain;
  EXPECT(place.leg == CROSSINGS && fabs(place.position.z - 15 - heights[(ny - 1) * nx]) < 1e-9);
  EXPECT(place.distance == check.ok.flag.enters_terrain.distance);
  for (int n = 0; n < LEGS; n++) {
    EXPECT(report.winds.data[n].is_some && report.clearances.data[n].is_some);
    EXPECT((report.clearances.data[n].value.height < 0) == (n == CROSSINGS));
    EXPECT(report.clearances.data[n].value.height == check.ok.clearances.data[n].value.height);
  }

  wind_drop_CorridorCheck(&check.ok);
  wind_drop_CorridorSurvey(&report);
}

// A box that's as wide as the grid sweeps its whole upper third, and so meets every face there.
static void check_wide_corridor(const wind_Terrain *terrain, Winds winds) {
  long lowest = nz - nz / 3;
  double level = fmin(nx * DX, ny * DY) / 2, z = BOTTOM + (lowest + 0.5) * dz;
  wind_Point route[] = {{level, level, z}, {nx * DX - level, ny * DY - level, z}};
  wind_Margins margins = {.level = level, .below = z - (BOTTOM + lowest * dz), .above = BOTTOM + nz * dz - z};
  wind_CorridorSurvey report =
      survey_corridor(terrain, winds, (wind_PointSlice){route, 2}, (wind_MarginsSlice){&margins, 1});

  double peak = BOTTOM, downdraft = -INFINITY;
  for (long at = 0; at < nx * ny; at++) {
    peak = fmax(peak, heights[at]);
    for (long k = lowest; k <= nz; k++) downdraft = fmax(downdraft, -winds.w.data[at * (nz + 1) + k]);
  }

  EXPECT(report.flag.kind == wind_Flag_clear);
  EXPECT(fabs(report.clearances.data[0].value.height - (BOTTOM + lowest * dz - peak)) < 1e-9);
  EXPECT(fabs(report.winds.data[0].value.downdraft.speed - downdraft) < 1e-12);
  wind_drop_CorridorSurvey(&report);
}

static double now(void) {
  struct timespec time;
  clock_gettime(CLOCK_MONOTONIC, &time);
  return time.tv_sec + time.tv_nsec / 1e9;
}

int main(int argc, char **argv) {
  EXPECT(argc == 4);
  nx = atol(argv[1]), ny = atol(argv[2]), nz = atol(argv[3]), dz = DEPTH / nz;
  make_hills();
  wind_Grid grid = {
    .x = {.start = 0, .step = DX, .count = nx},
    .y = {.start = 0, .step = DY, .count = ny},
    .z = {.start = BOTTOM, .step = dz, .count = nz},
  };
  wind_Terrain terrain = new_terrain(&grid, heights);

  Winds winds = first_guess();
  double start = now();
  wind_ProgressOrProblem result = adjust(&terrain, winds, TOLERANCE, 100);
  EXPECT(result.kind == wind_ProgressOrProblem_ok && result.ok.cycles <= 15);
  printf("%ld cells took %d cycles and %.2f s\n", nx * ny * nz, (int)result.ok.cycles, now() - start);
  check_every_cell(winds);

  start = now();
  check_long_route(&terrain, winds);
  printf("A thousand crossings took %.2f s\n", now() - start);
  check_route_along_the_top(&grid, winds);

  start = now();
  check_spaced_route(&terrain, winds);
  printf("Surveying them in full, and with three spacings, took %.2f s\n", now() - start);

  start = now();
  check_long_corridor(&terrain, winds);
  printf("Checking and surveying a corridor around them took %.2f s\n", now() - start);
  start = now();
  check_wide_corridor(&terrain, winds);
  printf("A corridor over the whole grid took %.2f s\n", now() - start);

  check_failures_change_nothing(&terrain);
  // Each caller needs its own memory, so the largest grid is left out.
  if (nx * ny * nz <= 1000000) check_callers_share_a_terrain(&terrain);
  check_one_thread_agrees(&terrain, winds);

  wind_drop_Terrain(&terrain);
  free_winds(winds);
  free(heights);
}
