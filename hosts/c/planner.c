// A small planning job. It adjusts a steady east wind over two hills, and surveys three routes and
// a corridor.
#include <math.h>
#include <stdio.h>
#include <stdlib.h>
#include "wind.h"

enum { NX = 120, NY = 80, NZ = 50 };

// Declared like this, the arrays have the layout that the library expects.
static double heights[NY][NX];
static double u[NY][NX + 1][NZ], v[NY + 1][NX][NZ], w[NY][NX][NZ + 1];

#define SLICE(type, array) ((type){(double *)(array), sizeof(array) / sizeof(double)})

static void give_up(const wind_Problem *problem) {
  wind_Text message = wind_Problem_message(problem);
  fprintf(stderr, "planner: %.*s\n", (int)message.size, message.data);
  wind_drop_Text(&message);
  exit(1);
}

static double hill(double dx, double dy, double height, double radius) {
  return height * exp(-(dx * dx + dy * dy) / (radius * radius));
}

static void load_forecast(const wind_Grid *grid) {
  for (int j = 0; j < NY; j++) {
    for (int i = 0; i < NX; i++) {
      double x = (i + 0.5) * grid->x.step, y = (j + 0.5) * grid->y.step;
      heights[j][i] = 1400 + hill(x - 2200, y - 2000, 400, 600) + hill(x - 4200, y - 1200, 250, 450);
    }

    for (int i = 0; i <= NX; i++) {
      for (int k = 0; k < NZ; k++) u[j][i][k] = -8;
    }
  }
}

static void print_worst(const char *name, double speed, wind_Place place) {
  printf("  worst %s %.1f m/s, after %.0f m\n", name, speed, place.distance);
}

static void print_flag(const char *name, wind_Flag flag) {
  if (flag.kind == wind_Flag_clear) {
    printf("%s: clear\n", name);
  } else {
    bool is_terrain = flag.kind == wind_Flag_enters_terrain;
    wind_Point at = (is_terrain ? flag.enters_terrain : flag.leaves_grid).position;
    printf("%s: %s at (%.0f, %.0f, %.0f)\n", name, is_terrain ? "enters terrain" : "leaves the grid",
           at.x, at.y, at.z);
  }
}

static void print_survey(const char *name, const wind_Terrain *terrain, wind_PointSlice route) {
  wind_SurveyOrProblem result = wind_survey(
      terrain, SLICE(wind_F64Slice, u), SLICE(wind_F64Slice, v), SLICE(wind_F64Slice, w), route);
  if (result.kind == wind_SurveyOrProblem_failed) give_up(&result.failed);

  wind_Survey *survey = &result.ok;
  print_flag(name, survey->flag);
  if (survey->worst_headwind.is_some) {
    wind_Sample headwind = survey->worst_headwind.value, downdraft = survey->worst_downdraft.value;
    print_worst("headwind", headwind.headwind, headwind.place);
    print_worst("downdraft", downdraft.downdraft, downdraft.place);
  }

  wind_drop_Survey(survey);
}

static void print_clearance(size_t leg, wind_ClearanceOrNone clearance) {
  if (!clearance.is_some) return;
  printf("  leg %zu has a clearance of %.1f m, after %.0f m\n", leg, clearance.value.height,
         clearance.value.place.distance);
}

static void print_corridor_check(const char *name, const wind_Terrain *terrain, wind_PointSlice route,
                                 wind_MarginsSlice margins) {
  wind_CorridorCheckOrProblem result = wind_check_corridor(terrain, route, margins);
  if (result.kind == wind_CorridorCheckOrProblem_failed) give_up(&result.failed);

  wind_CorridorCheck *check = &result.ok;
  print_flag(name, check->flag);
  for (size_t leg = 0; leg < check->clearances.size; leg++) print_clearance(leg, check->clearances.data[leg]);
  wind_drop_CorridorCheck(check);
}

static void print_corridor_survey(const char *name, const wind_Terrain *terrain, wind_PointSlice route,
                                  wind_MarginsSlice margins) {
  wind_CorridorSurveyOrProblem result = wind_survey_corridor(
      terrain, SLICE(wind_F64Slice, u), SLICE(wind_F64Slice, v), SLICE(wind_F64Slice, w), route, margins);
  if (result.kind == wind_CorridorSurveyOrProblem_failed) give_up(&result.failed);

  wind_CorridorSurvey *survey = &result.ok;
  print_flag(name, survey->flag);
  for (size_t leg = 0; leg < survey->winds.size; leg++) {
    print_clearance(leg, survey->clearances.data[leg]);
    if (!survey->winds.data[leg].is_some) continue;

    wind_LegWinds worst = survey->winds.data[leg].value;
    printf("    worst headwind %.1f, crosswind %.1f and downdraft %.1f m/s\n", worst.headwind.speed,
           worst.crosswind.speed, worst.downdraft.speed);
  }

  wind_drop_CorridorSurvey(survey);
}

int main(void) {
  wind_Grid grid = {
    .x = {.start = 0, .step = 50, .count = NX},
    .y = {.start = 0, .step = 50, .count = NY},
    .z = {.start = 1400, .step = 25, .count = NZ},
  };
  load_forecast(&grid);

  wind_TerrainOrProblem made = wind_Terrain_new(&grid, SLICE(wind_F64Slice, heights));
  if (made.kind == wind_TerrainOrProblem_failed) give_up(&made.failed);
  wind_Terrain *terrain = &made.ok;

  wind_ProgressOrProblem adjusted =
      wind_adjust(terrain, SLICE(wind_MutableF64Slice, u), SLICE(wind_MutableF64Slice, v),
                  SLICE(wind_MutableF64Slice, w), 1e-7, 100);
  if (adjusted.kind == wind_ProgressOrProblem_failed) give_up(&adjusted.failed);
  printf("Balanced in %d cycles\n", (int)adjusted.ok.cycles);

  wind_Point over[] = {{300, 2000, 1500}, {2200, 2000, 1870}, {5700, 2000, 1500}};
  wind_Point straight[] = {{300, 2000, 1500}, {5700, 2000, 1500}};
  wind_Point around[] = {{300, 2000, 1500}, {2200, 3000, 1500}, {5700, 4500, 1500}};
  print_survey("Over the top", terrain, (wind_PointSlice){over, 3});
  print_survey("Straight", terrain, (wind_PointSlice){straight, 2});
  print_survey("Around the north", terrain, (wind_PointSlice){around, 3});

  // The drone goes straight up from the ground, so its first leg has no margin below.
  wind_Point flight[] = {{325, 2025, heights[40][6]}, {325, 2025, 1500}, {2200, 2025, 1830}, {5700, 2025, 1500}};
  wind_Margins margins[] = {
    {.level = 10, .below = 0, .above = 0},
    {.level = 30, .below = 15, .above = 15},
    {.level = 30, .below = 15, .above = 15},
  };
  print_corridor_check("A low corridor", terrain, (wind_PointSlice){flight, 4}, (wind_MarginsSlice){margins, 3});

  flight[2].z += 40;
  print_corridor_survey("40 m higher over the top", terrain, (wind_PointSlice){flight, 4},
                        (wind_MarginsSlice){margins, 3});

  wind_drop_Terrain(terrain);
}
