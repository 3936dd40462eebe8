// Checks the built library's answers on particular large grids, from C.
#include <math.h>
#include <stdlib.h>
#include "testing.h"

typedef struct {
  wind_Terrain terrain;
  Winds winds;
} Scene;

static void set_forecast(Scene *scene, double northward) {
  fill(scene->winds.u, -8);
  fill(scene->winds.v, northward);
  fill(scene->winds.w, 0);
}

// The grid starts at (0, 0, 0) and has 25 m layers. The forecast is an east wind of 8 m/s.
static Scene make_scene(long nx, long ny, long nz, double column_width, double (*height)(long i, long j)) {
  wind_Grid grid = {
    .x = {.start = 0, .step = column_width, .count = nx},
    .y = {.start = 0, .step = column_width, .count = ny},
    .z = {.start = 0, .step = 25, .count = nz},
  };
  double *heights = malloc(nx * ny * sizeof(double));
  EXPECT(heights != NULL);
  for (long at = 0; at < nx * ny; at++) heights[at] = height(at % nx, at / nx);
  Scene scene = {new_terrain(&grid, heights), allocate_winds(nx, ny, nz)};
  free(heights);

  set_forecast(&scene, 0);
  return scene;
}

static void drop_scene(Scene *scene) {
  wind_drop_Terrain(&scene->terrain);
  free_winds(scene->winds);
}

// Returns the cycles that it took.
static long balance(Scene *scene, double tolerance, long max_cycles) {
  wind_ProgressOrProblem result = adjust(&scene->terrain, scene->winds, tolerance, max_cycles);
  EXPECT(result.kind == wind_ProgressOrProblem_ok);
  return result.ok.cycles;
}

static bool is_all(wind_MutableF64Slice slice, double value) {
  for (size_t at = 0; at < slice.size; at++) {
    if (slice.data[at] != value) return false;
  }

  return true;
}

// Returns the cycles that it took to fail.
static long fail_to_balance(Scene *scene, double tolerance, long max_cycles) {
  double northward = scene->winds.v.data[0];
  wind_ProgressOrProblem result = adjust(&scene->terrain, scene->winds, tolerance, max_cycles);
  EXPECT(result.kind == wind_ProgressOrProblem_failed && result.failed.kind == wind_Problem_not_balanced);
  EXPECT(is_all(scene->winds.u, -8) && is_all(scene->winds.v, northward) && is_all(scene->winds.w, 0));
  return result.failed.not_balanced.cycles;
}

static size_t count_samples(const Scene *scene, const wind_Point leg[2], double spacing) {
  wind_Survey report = survey_spaced(&scene->terrain, scene->winds, (wind_PointSlice){leg, 2}, spacing);
  EXPECT(report.flag.kind == wind_Flag_clear);
  size_t count = report.samples.size;
  wind_drop_Survey(&report);
  return count;
}

typedef struct {
  double headwind, downdraft;
} Worst;

// Flies east along a level line, which has to be clear.
static Worst fly_east(const Scene *scene, double from_x, double to_x, double y, double z) {
  wind_Point leg[] = {{from_x, y, z}, {to_x, y, z}};
  wind_Survey report = survey(&scene->terrain, scene->winds, (wind_PointSlice){leg, 2});
  EXPECT(report.flag.kind == wind_Flag_clear);
  Worst worst = {report.worst_headwind.value.headwind, report.worst_downdraft.value.downdraft};
  wind_drop_Survey(&report);
  return worst;
}

static bool rounds_to(double speed, double figure) { return fabs(speed - figure) <= 0.005; }

static double smooth_hills(long i, long j) { return 300 + 150 * sin(i / 30.0) * cos(j / 37.0); }

static void check_sloping_legs_keep_few_samples(void) {
  Scene scene = make_scene(320, 320, 64, 30, smooth_hills);
  balance(&scene, 1e-7, 100);

  wind_Point level[] = {{1000, 3000, 510}, {9000, 3000, 510}};
  wind_Point nearly_level[] = {{1000, 3000, 510}, {9000, 3000, 510.01}};
  EXPECT(count_samples(&scene, nearly_level, 250) == 66 && count_samples(&scene, nearly_level, 1000) == 20);
  EXPECT(count_samples(&scene, level, 250) == 66 && count_samples(&scene, level, 1000) == 20);

  wind_Point climb[] = {{1000, 8600, 510}, {9000, 8600, 560}};
  EXPECT(count_samples(&scene, climb, 1000) == 20);
  EXPECT(count_samples(&scene, climb, 2000) == 14);
  EXPECT(count_samples(&scene, climb, 4000) == 10);
  drop_scene(&scene);
}

static double lone_pillar(long i, long j) { return i == 5 && j == 5 ? 100 : 0; }

static void check_rounding_ends_an_adjustment(void) {
  Scene scene = make_scene(300, 300, 30, 30, lone_pillar);
  set_forecast(&scene, 3);
  EXPECT(fail_to_balance(&scene, 0, 100) < 100 && fail_to_balance(&scene, 0, 1000000) < 100);
  EXPECT(fail_to_balance(&scene, 1e-17, 100) < 100 && fail_to_balance(&scene, 1e-17, 1000000) < 100);
  EXPECT(balance(&scene, 1e-16, 100) == 19);
  set_forecast(&scene, 3);
  EXPECT(balance(&scene, 1e-7, 100) == 8);
  drop_scene(&scene);
}

static double thicket(long i, long j) { return 90 + 0.2 * ((31 * i * i + 17 * j * j + 7 * i * j) % 101); }

static void check_slow_progress_goes_on(void) {
  Scene scene = make_scene(200, 200, 30, 1, thicket);
  EXPECT(fail_to_balance(&scene, 1e-7, 100) == 100);
  EXPECT(fail_to_balance(&scene, 0, 2000) < 450);
  EXPECT(balance(&scene, 1e-7, 2000) == 175);
  set_forecast(&scene, 0);
  EXPECT(balance(&scene, 1e-12, 2000) == 306);
  drop_scene(&scene);
}

static double ridge(long i, long j) {
  (void)j;
  return 400 * exp(-pow(((i + 0.5) * 30 - 4500) / 600, 2));
}

static void check_a_small_grid_weakens_a_ridge(void) {
  struct {
    long width, top;
    double downdraft, headwind;
  } rows[] = {
    {300, 2000, 0.86, 8.41}, {1200, 2000, 2.20, 10.18}, {3000, 2000, 2.65, 11.40}, {9000, 2000, 2.78, 11.84},
    {9000, 600, 3.09, 9.58}, {9000, 1000, 2.75, 11.16}, {9000, 4000, 2.79, 11.95},
  };
  for (size_t n = 0; n < sizeof rows / sizeof rows[0]; n++) {
    Scene scene = make_scene(300, rows[n].width / 30, rows[n].top / 25, 30, ridge);
    balance(&scene, 1e-7, 100);
    Worst worst = fly_east(&scene, 3000, 6000, rows[n].width / 2 + 15, 460);
    EXPECT(rounds_to(worst.downdraft, rows[n].downdraft) && rounds_to(worst.headwind, rows[n].headwind));
    drop_scene(&scene);
  }
}

static double step_across_an_edge(long i, long j) {
  (void)j;
  return i < 50 ? 49.99 : 50.01;
}

static double step_within_a_layer(long i, long j) { return step_across_an_edge(i, j) + 10; }

static void check_a_step_is_a_layer_or_nothing(void) {
  Scene scene = make_scene(100, 100, 40, 30, step_across_an_edge);
  balance(&scene, 1e-7, 100);
  EXPECT(rounds_to(fly_east(&scene, 300, 2700, 1515, 60).downdraft, 3.19));
  EXPECT(rounds_to(fly_east(&scene, 300, 2700, 1515, 90).downdraft, 1.42));
  EXPECT(rounds_to(fly_east(&scene, 300, 2700, 1515, 130).downdraft, 0.72));
  drop_scene(&scene);

  scene = make_scene(100, 100, 40, 30, step_within_a_layer);
  balance(&scene, 1e-7, 100);
  EXPECT(fly_east(&scene, 300, 2700, 1515, 70).downdraft == 0);
  drop_scene(&scene);
}

static double round_hill(long i, long j) { return 400 * exp(-(pow(i - 75, 2) + pow(j - 75, 2)) / 400); }

static void check_a_survey_takes_unadjusted_winds(void) {
  Scene scene = make_scene(150, 150, 60, 30, round_hill);
  EXPECT(fail_to_balance(&scene, 1e-7, 3) == 3);
  EXPECT(fly_east(&scene, 500, 4000, 2265, 460).downdraft == 0);
  balance(&scene, 1e-7, 100);
  EXPECT(rounds_to(fly_east(&scene, 500, 4000, 2265, 460).downdraft, 2.00));
  drop_scene(&scene);
}

int main(void) {
  check_sloping_legs_keep_few_samples();
  check_rounding_ends_an_adjustment();
  check_slow_progress_goes_on();
  check_a_small_grid_weakens_a_ridge();
  check_a_step_is_a_layer_or_nothing();
  check_a_survey_takes_unadjusted_winds();
}
