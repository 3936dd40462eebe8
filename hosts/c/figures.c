// Checks the built library's answers on particular large grids, from C.
#include <math.h>
#include <stdio.h>
#include <stdlib.h>
#include "wind.h"

#define EXPECT(condition) \
  ((condition) ? (void)0 : (fprintf(stderr, "line %d failed: %s\n", __LINE__, #condition), exit(1)))

typedef struct {
  wind_Terrain terrain;
  wind_MutableF64Slice u, v, w;
} Scene;

static wind_MutableF64Slice filled(size_t size, double value) {
  double *data = malloc(size * sizeof(double));
  EXPECT(data != NULL);
  for (size_t at = 0; at < size; at++) data[at] = value;
  return (wind_MutableF64Slice){data, size};
}

static wind_F64Slice view(wind_MutableF64Slice slice) { return (wind_F64Slice){slice.data, slice.size}; }

// The grid starts at (0, 0, 0) and has 25 m layers. The forecast is an east wind of 8 m/s.
static Scene make_scene(long nx, long ny, long nz, double column_width, double (*height)(long i, long j)) {
  wind_Grid grid = {
    .x = {.start = 0, .step = column_width, .count = nx},
    .y = {.start = 0, .step = column_width, .count = ny},
    .z = {.start = 0, .step = 25, .count = nz},
  };
  wind_MutableF64Slice heights = filled(nx * ny, 0);
  for (long at = 0; at < nx * ny; at++) heights.data[at] = height(at % nx, at / nx);
  wind_TerrainOrProblem made = wind_Terrain_new(&grid, view(heights));
  EXPECT(made.kind == wind_TerrainOrProblem_ok);
  free(heights.data);

  return (Scene){made.ok, filled((nx + 1) * ny * nz, -8), filled(nx * (ny + 1) * nz, 0), filled(nx * ny * (nz + 1), 0)};
}

static void drop_scene(Scene *scene) {
  wind_drop_Terrain(&scene->terrain);
  free(scene->u.data);
  free(scene->v.data);
  free(scene->w.data);
}

// Returns the cycles that it took.
static long balance(Scene *scene, double tolerance, long max_cycles) {
  wind_ProgressOrProblem result = wind_adjust(&scene->terrain, scene->u, scene->v, scene->w, tolerance, max_cycles);
  EXPECT(result.kind == wind_ProgressOrProblem_ok);
  return result.ok.cycles;
}

static size_t count_samples(const Scene *scene, const wind_Point leg[2], double spacing) {
  wind_SurveyOrProblem result = wind_survey_spaced(&scene->terrain, view(scene->u), view(scene->v), view(scene->w),
                                                   (wind_PointSlice){leg, 2}, spacing);
  EXPECT(result.kind == wind_SurveyOrProblem_ok && result.ok.flag.kind == wind_Flag_clear);
  size_t count = result.ok.samples.size;
  wind_drop_Survey(&result.ok);
  return count;
}

static double smooth_hills(long i, long j) { return 300 + 150 * sin(i / 30.0) * cos(j / 37.0); }

static void check_sloping_legs_keep_few_samples(void) {
  Scene scene = make_scene(320, 320, 64, 30, smooth_hills);
  balance(&scene, 1e-7, 100);

  wind_Point level[] = {{1000, 3000, 510}, {9000, 3000, 510}};
  wind_Point nearly_level[] = {{1000, 3000, 510}, {9000, 3000, 510.01}};
  EXPECT(count_samples(&scene, nearly_level, 250) == 66 && count_samples(&scene, nearly_level, 1000) == 20);
  EXPECT(count_samples(&scene, level, 250) == 66 && count_samples(&scene, level, 1000) == 20);

  wind_Point climb[] = {{1000, 8600, 510}, {9000, 8600, 560}};
  EXPECT(count_samples(&scene, climb, 1000) == 20);
  EXPECT(count_samples(&scene, climb, 2000) == 14);
  EXPECT(count_samples(&scene, climb, 4000) == 10);
  drop_scene(&scene);
}

int main(void) {
  check_sloping_legs_keep_few_samples();
}
