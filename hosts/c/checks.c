// Checks the built library from C, on rough hills. Usage: checks NX NY NZ
#include <math.h>
#include <pthread.h>
#include <stdio.h>
#include <stdlib.h>
#include <string.h>
#include <time.h>
#include "wind.h"

#define EXPECT(condition) \
  ((condition) ? (void)0 : (fprintf(stderr, "line %d failed: %s\n", __LINE__, #condition), exit(1)))

static const double DX = 90, DY = 75, BOTTOM = 1300, DEPTH = 2000, TOLERANCE = 1e-8;
static long nx, ny, nz;
static double dz, *heights;

// u, v and w lie end to end in one block, which begins at u.data.
typedef struct {
  wind_MutableF64Slice u, v, w;
  size_t bytes;
} Winds;

static Winds first_guess(void) {
  size_t u_size = (nx + 1) * ny * nz, v_size = nx * (ny + 1) * nz, w_size = nx * ny * (nz + 1);
  size_t bytes = (u_size + v_size + w_size) * sizeof(double);
  double *all = malloc(bytes);
  EXPECT(all != NULL);

  Winds winds = {{all, u_size}, {all + u_size, v_size}, {all + u_size + v_size, w_size}, bytes};
  for (size_t at = 0; at < u_size; at++) winds.u.data[at] = -5 - 6.0 * (at % nz) / nz;
  for (size_t at = 0; at < v_size; at++) winds.v.data[at] = 3;
  for (size_t at = 0; at < w_size; at++) winds.w.data[at] = 0.05;
  return winds;
}

// Each octave has hills that are half as wide and half as tall as the last one's.
static void make_hills(void) {
  heights = malloc(nx * ny * sizeof(double));
  EXPECT(heights != NULL);
  for (long at = 0; at < nx * ny; at++) {
    double x = at % nx * DX / 1500, y = at / nx * DY / 1500, height = BOTTOM + 600;
    for (int scale = 1; scale <= 16; scale *= 2) {
      height += 300.0 / scale * sin(scale * (x + 0.4 * y + 1)) * cos(scale * (y - 0.3 * x + 2));
    }

    heights[at] = height;
  }
}

static wind_ProgressOrProblem adjust(const wind_Terrain *terrain, Winds winds, int max_cycles) {
  return wind_adjust(terrain, winds.u, winds.v, winds.w, TOLERANCE, max_cycles);
}

static bool are_same(Winds a, Winds b) { return memcmp(a.u.data, b.u.data, a.bytes) == 0; }

static void check_every_cell(Winds winds) {
  for (long j = 0; j < ny; j++) {
    for (long i = 0; i < nx; i++) {
      double *west = &winds.u.data[(j * (nx + 1) + i) * nz], *east = west + nz;
      double *south = &winds.v.data[(j * nx + i) * nz], *north = south + nx * nz;
      double *w = &winds.w.data[(j * nx + i) * (nz + 1)];
      EXPECT(w[0] == 0);
      for (long k = 0; k < nz; k++) {
        if (BOTTOM + (k + 1) * dz <= heights[j * nx + i]) {
          EXPECT(west[k] == 0 && east[k] == 0 && south[k] == 0 && north[k] == 0 && w[k + 1] == 0);
        } else {
          double imbalance = (east[k] - west[k]) / DX + (north[k] - south[k]) / DY + (w[k + 1] - w[k]) / dz;
          EXPECT(fabs(imbalance) <= TOLERANCE);
        }
      }
    }
  }
}

static void check_failures_change_nothing(const wind_Terrain *terrain) {
  Winds winds = first_guess(), original = first_guess();
  wind_ProgressOrProblem result = adjust(terrain, winds, 1);
  EXPECT(result.kind == wind_ProgressOrProblem_failed && result.failed.kind == wind_Problem_not_balanced);
  EXPECT(result.failed.not_balanced.cycles == 1 && result.failed.not_balanced.imbalance > TOLERANCE);
  EXPECT(are_same(winds, original));

  // There's room for a copy of the winds, but not for the solver.
  wind_Heap heap = {.limit = 2 * winds.bytes};
  EXPECT(wind_TRY(&heap, result = adjust(terrain, winds, 100)) == wind_OUT_OF_MEMORY);
  EXPECT(are_same(winds, original));

  free(winds.u.data);
  free(original.u.data);
}

static void check_one_thread_agrees(const wind_Terrain *terrain, Winds adjusted) {
  Winds winds = first_guess();
  wind_limit_threads(1);
  EXPECT(adjust(terrain, winds, 100).kind == wind_ProgressOrProblem_ok);
  EXPECT(are_same(winds, adjusted));
  free(winds.u.data);
}

typedef struct {
  const wind_Terrain *terrain;
  Winds winds;
} Job;

// Each number gives a different forecast.
static Job make_job(const wind_Terrain *terrain, int number) {
  Job job = {terrain, first_guess()};
  for (size_t at = 0; at < job.winds.v.size; at++) job.winds.v.data[at] -= 4 * number;
  return job;
}

static void *run_job(void *argument) {
  Job *job = argument;
  EXPECT(adjust(job->terrain, job->winds, 100).kind == wind_ProgressOrProblem_ok);
  return NULL;
}

// Forecasts that share a terrain at the same time get the winds that each would get alone.
static void check_callers_share_a_terrain(const wind_Terrain *terrain) {
  enum { CALLERS = 4 };
  Job jobs[CALLERS];
  pthread_t threads[CALLERS];
  for (int n = 0; n < CALLERS; n++) jobs[n] = make_job(terrain, n);
  for (int n = 0; n < CALLERS; n++) EXPECT(pthread_create(&threads[n], NULL, run_job, &jobs[n]) == 0);
  for (int n = 0; n < CALLERS; n++) EXPECT(pthread_join(threads[n], NULL) == 0);

  for (int n = 0; n < CALLERS; n++) {
    Job alone = make_job(terrain, n);
    run_job(&alone);
    EXPECT(are_same(jobs[n].winds, alone.winds));
    free(alone.winds.u.data);
    free(jobs[n].winds.u.data);
  }
}

// Crosses the whole grid a thousand times above the hills, and then dives into them.
static void check_long_route(const wind_Terrain *terrain, Winds winds) {
  enum { CROSSINGS = 1000 };
  wind_Point route[CROSSINGS + 2];
  for (int n = 0; n <= CROSSINGS; n++) {
    route[n] = (wind_Point){n % 2 * nx * DX, ny * DY * n / CROSSINGS, BOTTOM + 1250};
  }

  route[CROSSINGS + 1] = (wind_Point){0, ny * DY, BOTTOM};
  wind_SurveyOrProblem result = wind_survey(
      terrain, (wind_F64Slice){winds.u.data, winds.u.size}, (wind_F64Slice){winds.v.data, winds.v.size},
      (wind_F64Slice){winds.w.data, winds.w.size}, (wind_PointSlice){route, CROSSINGS + 2});
  EXPECT(result.kind == wind_SurveyOrProblem_ok && result.ok.flag.kind == wind_Flag_enters_terrain);

  wind_Place place = result.ok.flag.enters_terrain;
  EXPECT(place.leg == CROSSINGS && fabs(place.position.z - heights[(ny - 1) * nx]) < 1e-9);
  EXPECT(result.ok.samples.size >= (size_t)(2 * CROSSINGS * nx));
  EXPECT(result.ok.samples.data[result.ok.samples.size - 1].place.distance == place.distance);
  wind_drop_Survey(&result.ok);
}

// Crosses the whole grid a thousand times along its top, and then meets a column that's cut off
// exactly that high.
static void check_route_along_the_top(const wind_Grid *grid, Winds winds) {
  enum { CROSSINGS = 1000 };
  double top = BOTTOM + nz * dz, corner = heights[0];
  heights[0] = top;
  wind_TerrainOrProblem made = wind_Terrain_new(grid, (wind_F64Slice){heights, nx * ny});
  heights[0] = corner;
  EXPECT(made.kind == wind_TerrainOrProblem_ok);

  wind_Point route[CROSSINGS + 3];
  for (int n = 0; n <= CROSSINGS; n++) {
    route[n] = (wind_Point){(n + 1) % 2 * nx * DX, ny * DY - (ny - 1) * DY * n / CROSSINGS, top};
  }

  route[CROSSINGS + 1] = (wind_Point){nx * DX, DY / 2, top};
  route[CROSSINGS + 2] = (wind_Point){0, DY / 2, top};
  wind_SurveyOrProblem result = wind_survey(
      &made.ok, (wind_F64Slice){winds.u.data, winds.u.size}, (wind_F64Slice){winds.v.data, winds.v.size},
      (wind_F64Slice){winds.w.data, winds.w.size}, (wind_PointSlice){route, CROSSINGS + 3});
  EXPECT(result.kind == wind_SurveyOrProblem_ok && result.ok.flag.kind == wind_Flag_leaves_grid);

  wind_Place place = result.ok.flag.leaves_grid;
  EXPECT(place.leg == CROSSINGS + 1 && fabs(place.position.x - DX) < 1e-9);

  double reached = 0;
  for (size_t at = 0; at < result.ok.samples.size; at += 2) {
    EXPECT(result.ok.samples.data[at].place.distance == reached);
    reached = result.ok.samples.data[at + 1].place.distance;
  }

  EXPECT(reached == place.distance);
  wind_drop_Survey(&result.ok);
  wind_drop_Terrain(&made.ok);
}

static bool is_same_sample(wind_Sample a, wind_Sample b) {
  return a.place.leg == b.place.leg && a.place.distance == b.place.distance && a.headwind == b.headwind &&
         a.downdraft == b.downdraft;
}

// Each pair begins where the last one ended, and covers samples of one leg with no gust beyond its ends.
static void check_pairs_cover(wind_Survey spaced, wind_Survey full) {
  size_t at = 0;
  for (size_t n = 0; n < spaced.samples.size; n += 2) {
    wind_Sample first = spaced.samples.data[n], last = spaced.samples.data[n + 1];
    EXPECT(at < full.samples.size && is_same_sample(first, full.samples.data[at]));
    do {
      EXPECT(at < full.samples.size);
      wind_Sample met = full.samples.data[at++];
      EXPECT(met.place.leg == first.place.leg);
      EXPECT(met.headwind <= fmax(first.headwind, last.headwind) + 0.05);
      EXPECT(met.downdraft <= fmax(first.downdraft, last.downdraft) + 0.05);
    } while (at % 2 == 1 || !is_same_sample(last, full.samples.data[at - 1]));
  }

  EXPECT(at == full.samples.size);
}

// Crosses the whole grid a thousand times above the hills, with each of several spacings.
static void check_spaced_route(const wind_Terrain *terrain, Winds winds) {
  enum { CROSSINGS = 1000 };
  wind_Point route[CROSSINGS + 1];
  for (int n = 0; n <= CROSSINGS; n++) {
    route[n] = (wind_Point){n % 2 * nx * DX, ny * DY * n / CROSSINGS, BOTTOM + 1250};
  }

  wind_F64Slice u = {winds.u.data, winds.u.size}, v = {winds.v.data, winds.v.size}, w = {winds.w.data, winds.w.size};
  wind_PointSlice waypoints = {route, CROSSINGS + 1};
  wind_SurveyOrProblem full = wind_survey(terrain, u, v, w, waypoints);
  EXPECT(full.kind == wind_SurveyOrProblem_ok);

  double spacings[] = {0, 750, 1e9};
  for (int n = 0; n < 3; n++) {
    wind_SurveyOrProblem spaced = wind_survey_spaced(terrain, u, v, w, waypoints, spacings[n]);
    EXPECT(spaced.kind == wind_SurveyOrProblem_ok && spaced.ok.flag.kind == wind_Flag_clear);
    check_pairs_cover(spaced.ok, full.ok);
    EXPECT(n == 0 ? spaced.ok.samples.size == full.ok.samples.size : spaced.ok.samples.size < full.ok.samples.size / 2);
    EXPECT(fabs(spaced.ok.worst_headwind.value.headwind - full.ok.worst_headwind.value.headwind) <= 1e-9);
    EXPECT(fabs(spaced.ok.worst_downdraft.value.downdraft - full.ok.worst_downdraft.value.downdraft) <= 1e-9);
    wind_drop_Survey(&spaced.ok);
  }

  wind_SurveyOrProblem refused = wind_survey_spaced(terrain, u, v, w, waypoints, NAN);
  EXPECT(refused.kind == wind_SurveyOrProblem_failed && refused.failed.kind == wind_Problem_bad_spacing);
  wind_drop_Survey(&full.ok);
}

static wind_CorridorSurvey survey_corridor(const wind_Terrain *terrain, Winds winds, wind_PointSlice route,
                                           wind_MarginsSlice margins) {
  wind_CorridorSurveyOrProblem result = wind_survey_corridor(
      terrain, (wind_F64Slice){winds.u.data, winds.u.size}, (wind_F64Slice){winds.v.data, winds.v.size},
      (wind_F64Slice){winds.w.data, winds.w.size}, route, margins);
  EXPECT(result.kind == wind_CorridorSurveyOrProblem_ok);
  return result.ok;
}

// Crosses the whole grid a thousand times above the hills with room to drift, and then dives into them.
static void check_long_corridor(const wind_Terrain *terrain, Winds winds) {
  enum { CROSSINGS = 1000, LEGS = CROSSINGS + 1 };
  wind_Point route[LEGS + 1];
  wind_Margins margins[LEGS];
  for (int n = 0; n < LEGS; n++) {
    route[n] = (wind_Point){30 + n % 2 * (nx * DX - 60), 30 + (ny * DY - 60) * n / CROSSINGS, BOTTOM + 1250};
    margins[n] = (wind_Margins){.level = 30, .below = 15, .above = 15};
  }

  route[LEGS] = (wind_Point){30, ny * DY - 30, BOTTOM};
  wind_PointSlice waypoints = {route, LEGS + 1};
  wind_CorridorSurvey survey = survey_corridor(terrain, winds, waypoints, (wind_MarginsSlice){margins, LEGS});
  wind_CorridorCheckOrProblem check = wind_check_corridor(terrain, waypoints, (wind_MarginsSlice){margins, LEGS});
  EXPECT(check.kind == wind_CorridorCheckOrProblem_ok && check.ok.flag.kind == wind_Flag_enters_terrain);
  EXPECT(survey.flag.kind == wind_Flag_enters_terrain);

  wind_Place place = survey.flag.enters_terrain;
  EXPECT(place.leg == CROSSINGS && fabs(place.position.z - 15 - heights[(ny - 1) * nx]) < 1e-9);
  EXPECT(place.distance == check.ok.flag.enters_terrain.distance);
  for (int n = 0; n < LEGS; n++) {
    EXPECT(survey.winds.data[n].is_some && survey.clearances.data[n].is_some);
    EXPECT((survey.clearances.data[n].value.height < 0) == (n == CROSSINGS));
    EXPECT(survey.clearances.data[n].value.height == check.ok.clearances.data[n].value.height);
  }

  wind_drop_CorridorCheck(&check.ok);
  wind_drop_CorridorSurvey(&survey);
}

// A box that's as wide as the grid sweeps its whole upper third, and so meets every face there.
static void check_wide_corridor(const wind_Terrain *terrain, Winds winds) {
  long lowest = nz - nz / 3;
  double level = fmin(nx * DX, ny * DY) / 2, z = BOTTOM + (lowest + 0.5) * dz;
  wind_Point route[] = {{level, level, z}, {nx * DX - level, ny * DY - level, z}};
  wind_Margins margins = {.level = level, .below = z - (BOTTOM + lowest * dz), .above = BOTTOM + nz * dz - z};
  wind_CorridorSurvey survey =
      survey_corridor(terrain, winds, (wind_PointSlice){route, 2}, (wind_MarginsSlice){&margins, 1});

  double peak = BOTTOM, downdraft = -INFINITY;
  for (long at = 0; at < nx * ny; at++) {
    peak = fmax(peak, heights[at]);
    for (long k = lowest; k <= nz; k++) downdraft = fmax(downdraft, -winds.w.data[at * (nz + 1) + k]);
  }

  EXPECT(survey.flag.kind == wind_Flag_clear);
  EXPECT(fabs(survey.clearances.data[0].value.height - (BOTTOM + lowest * dz - peak)) < 1e-9);
  EXPECT(fabs(survey.winds.data[0].value.downdraft.speed - downdraft) < 1e-12);
  wind_drop_CorridorSurvey(&survey);
}

static double now(void) {
  struct timespec time;
  clock_gettime(CLOCK_MONOTONIC, &time);
  return time.tv_sec + time.tv_nsec / 1e9;
}

int main(int argc, char **argv) {
  EXPECT(argc == 4);
  nx = atol(argv[1]), ny = atol(argv[2]), nz = atol(argv[3]), dz = DEPTH / nz;
  make_hills();
  wind_Grid grid = {
    .x = {.start = 0, .step = DX, .count = nx},
    .y = {.start = 0, .step = DY, .count = ny},
    .z = {.start = BOTTOM, .step = dz, .count = nz},
  };
  wind_TerrainOrProblem made = wind_Terrain_new(&grid, (wind_F64Slice){heights, nx * ny});
  EXPECT(made.kind == wind_TerrainOrProblem_ok);

  Winds winds = first_guess();
  double start = now();
  wind_ProgressOrProblem result = adjust(&made.ok, winds, 100);
  EXPECT(result.kind == wind_ProgressOrProblem_ok && result.ok.cycles <= 15);
  printf("%ld cells took %d cycles and %.2f s\n", nx * ny * nz, (int)result.ok.cycles, now() - start);
  check_every_cell(winds);

  start = now();
  check_long_route(&made.ok, winds);
  printf("A thousand crossings took %.2f s\n", now() - start);
  check_route_along_the_top(&grid, winds);

  start = now();
  check_spaced_route(&made.ok, winds);
  printf("Surveying them in full, and with three spacings, took %.2f s\n", now() - start);

  start = now();
  check_long_corridor(&made.ok, winds);
  printf("Checking and surveying a corridor around them took %.2f s\n", now() - start);
  start = now();
  check_wide_corridor(&made.ok, winds);
  printf("A corridor over the whole grid took %.2f s\n", now() - start);

  check_failures_change_nothing(&made.ok);
  // Each caller needs its own memory, so the largest grid is left out.
  if (nx * ny * nz <= 1000000) check_callers_share_a_terrain(&made.ok);
  check_one_thread_agrees(&made.ok, winds);

  wind_drop_Terrain(&made.ok);
  free(winds.u.data);
  free(heights);
}
