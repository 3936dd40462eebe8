// What checks.c and figures.c share. planner.c doesn't use it, so that it can be copied by itself.
#pragma once
#include <stdio.h>
#include <stdlib.h>
#include "wind.h"

#define EXPECT(condition) \
  ((condition) ? (void)0 : (fprintf(stderr, "%s:%d failed: %s\n", __FILE__, __LINE__, #condition), exit(1)))

// u, v and w lie end to end in one block, which begins at u.data.
typedef struct {
  wind_MutableF64Slice u, v, w;
  size_t bytes;
} Winds;

static inline Winds allocate_winds(long nx, long ny, long nz) {
  size_t u_size = (nx + 1) * ny * nz, v_size = nx * (ny + 1) * nz, w_size = nx * ny * (nz + 1);
  size_t bytes = (u_size + v_size + w_size) * sizeof(double);
  double *all = malloc(bytes);
  EXPECT(all != NULL);
  return (Winds){{all, u_size}, {all + u_size, v_size}, {all + u_size + v_size, w_size}, bytes};
}

static inline void free_winds(Winds winds) { free(winds.u.data); }

static inline void fill(wind_MutableF64Slice slice, double value) {
  for (size_t at = 0; at < slice.size; at++) slice.data[at] = value;
}

static inline wind_F64Slice view(wind_MutableF64Slice slice) { return (wind_F64Slice){slice.data, slice.size}; }

static inline wind_ProgressOrProblem adjust(const wind_Terrain *terrain, Winds winds, double tolerance,
                                            long max_cycles) {
  return wind_adjust(terrain, winds.u, winds.v, winds.w, tolerance, max_cycles);
}

// The rest expect their calls to succeed.

static inline wind_Terrain new_terrain(const wind_Grid *grid, const double *heights) {
  wind_TerrainOrProblem result = wind_Terrain_new(grid, (wind_F64Slice){heights, grid->x.count * grid->y.count});
  EXPECT(result.kind == wind_TerrainOrProblem_ok);
  return result.ok;
}

static inline wind_Survey survey(const wind_Terrain *terrain, Winds winds, wind_PointSlice route) {
  wind_SurveyOrProblem result = wind_survey(terrain, view(winds.u), view(winds.v), view(winds.w), route);
  EXPECT(result.kind == wind_SurveyOrProblem_ok);
  return result.ok;
}

static inline wind_Survey survey_spaced(const wind_Terrain *terrain, Winds winds, wind_PointSlice route,
                                        double spacing) {
  wind_SurveyOrProblem result =
      wind_survey_spaced(terrain, view(winds.u), view(winds.v), view(winds.w), route, spacing);
  EXPECT(result.kind == wind_SurveyOrProblem_ok);
  return result.ok;
}

static inline wind_CorridorSurvey survey_corridor(const wind_Terrain *terrain, Winds winds, wind_PointSlice route,
                                                  wind_MarginsSlice margins) {
  wind_CorridorSurveyOrProblem result =
      wind_survey_corridor(terrain, view(winds.u), view(winds.v), view(winds.w), route, margins);
  EXPECT(result.kind == wind_CorridorSurveyOrProblem_ok);
  return result.ok;
}
