// Balances an east wind over one hill, and surveys a route across it.
#include <math.h>
#include <stdio.h>
#include <stdlib.h>
#include "wind.h"

// The grid is 6 km square and 2 km tall. Each wind array is one longer in its own direction.
enum { NX = 120, NY = 120, NZ = 80 };
static double heights[NY][NX];
static double u[NY][NX + 1][NZ];  // eastward, on each cell's west face
static double v[NY + 1][NX][NZ];  // northward, on its south face
static double w[NY][NX][NZ + 1];  // upward, on its bottom face

#define READ(array) ((wind_F64Slice){(double *)array, sizeof array / sizeof(double)})
#define EDIT(array) ((wind_MutableF64Slice){(double *)array, sizeof array / sizeof(double)})

static void give_up(wind_Problem problem) {
  wind_Text message = wind_Problem_message(&problem);
  fprintf(stderr, "%.*s\n", (int)message.size, message.data);
  exit(1);
}

int main(void) {
  // Each axis has a start, a step and a count. The hill is 400 m high, and the forecast is 8 m/s.
  wind_Grid grid = {.x = {0, 50, NX}, .y = {0, 50, NY}, .z = {0, 25, NZ}};
  for (int j = 0; j < NY; j++) {
    for (int i = 0; i < NX; i++) heights[j][i] = 400 * exp(-pow(hypot(i - 60, j - 60) / 12, 2));
    for (int i = 0; i <= NX; i++) {
      for (int k = 0; k < NZ; k++) u[j][i][k] = -8;
    }
  }

  wind_TerrainOrProblem terrain = wind_Terrain_new(&grid, READ(heights));
  if (terrain.kind == wind_TerrainOrProblem_failed) give_up(terrain.failed);

  // Never skip this test, since a survey can't tell that its winds weren't adjusted.
  wind_ProgressOrProblem adjusted = wind_adjust(&terrain.ok, EDIT(u), EDIT(v), EDIT(w), 1e-7, 100);
  if (adjusted.kind == wind_ProgressOrProblem_failed) give_up(adjusted.failed);

  wind_Point route[] = {{1500, 3025, 460}, {4500, 3025, 460}};
  wind_SurveyOrProblem survey =
      wind_survey(&terrain.ok, READ(u), READ(v), READ(w), (wind_PointSlice){route, 2});
  if (survey.kind == wind_SurveyOrProblem_failed) give_up(survey.failed);

  wind_Flag flag = survey.ok.flag;
  if (flag.kind == wind_Flag_clear) {
    printf("The route is clear\n");
  } else if (flag.kind == wind_Flag_enters_terrain) {
    printf("The route enters terrain after %.0f m\n", flag.enters_terrain.distance);
  } else {
    printf("The route leaves the grid after %.0f m\n", flag.leaves_grid.distance);
  }

  // A route that's flagged at its start has no winds.
  if (survey.ok.worst_headwind.is_some) {
    wind_Sample head = survey.ok.worst_headwind.value, down = survey.ok.worst_downdraft.value;
    printf("Worst headwind: %.1f m/s, after %.0f m\n", head.headwind, head.place.distance);
    printf("Worst downdraft: %.1f m/s, after %.0f m\n", down.downdraft, down.place.distance);
  }

  wind_drop_Survey(&survey.ok);
  wind_drop_Terrain(&terrain.ok);
}
