import ./corridor_fixtures { eastward, gusty_winds, overshoot, room, small_grid, take_off, tower }
import ./corridors { survey_corridor }
import ./fixtures { at, is_at, is_near }
import ./flow { Winds }
import ./margins { Margins }
import ./problems { Face, WrongSize }

fn winds_in(winds: Winds, route: [Point], margins: [Margins]) -> List<LegWinds?> {
  survey_corridor(tower(120.0), winds.u, winds.v, winds.w, route, margins).winds
}

fn winds_of(route: [Point], margins: [Margins]) -> List<LegWinds?> {
  winds_in(gusty_winds(), route, margins)
}

fn are_speeds(found: LegWinds?, headwind: F64, crosswind: F64, downdraft: F64) -> Bool {
  found is some(winds)
    and winds.headwind.speed.is_near(headwind, 1e-12)
    and winds.crosswind.speed.is_near(crosswind, 1e-12)
    and winds.downdraft.speed.is_near(downdraft, 1e-12)
}

test "a leg gets the worst winds of the cells that its boxes touch, and of no others" {
  (z, margins, headwind, downdraft) = each(
    (100.0, room(0.0, 0.0, 0.0), 8.0, 1.0),
    (100.0, room(49.0, 20.0, 20.0), 8.0, 1.0),
    (100.0, room(50.0, 20.0, 20.0), 12.0, 4.8),
    (140.0, room(50.0, 20.0, 20.0), 12.0, 6.4),
    (140.0, room(50.0, 20.0, 60.0), 12.0, 8.0),
  )

  expect are_speeds(winds_of(eastward(z), [margins])[0], headwind, 6.0, downdraft)
}

test "each wind has the first place where it's met, and a point of that box" {
  expect winds_of(eastward(100.0), [room(50.0, 20.0, 20.0)]) is [some(winds)]
    and is_at(winds.headwind.place, 0, 100.0, at(150.0, 150.0, 100.0))
    and (winds.headwind.point.x, winds.headwind.point.y) == (200.0, 100.0)
    and is_at(winds.downdraft.place, 0, 0.0, at(50.0, 150.0, 100.0))
    and is_near(winds.downdraft.point, at(100.0, 200.0, 120.0))
}

test "a diagonal leg's headwind and crosswind are against and across its heading" {
  found = winds_of([at(30.0, 30.0, 60.0), at(150.0, 120.0, 60.0)], [room(20.0, 10.0, 10.0)])[0]
  expect are_speeds(found, 5.04, 11.28, 1.0)
  expect found is some(winds) and [winds.headwind, winds.crosswind].all(wind => {
    is_at(wind.place, 0, 150.0, at(150.0, 120.0, 60.0))
      and is_near(wind.point, at(170.0, 100.0, wind.point.z))
  })
}

test "a take-off has no headwind, and all of the level wind is across it" {
  found = winds_of(take_off, [room(10.0, 0.0, 0.0), room(10.0, 30.0, 10.0)])
  expect are_speeds(found[0], 0.0, 10.0, 1.0) and are_speeds(found[1], 8.0, 6.0, 1.0)
}

test "a leg that's flagged at its start, or comes after the flag, has no winds" {
  expect winds_of(eastward(140.0), [room(50.0, 20.0, 61.0)]) is [none]
  expect winds_of(take_off, [room(10.0, 30.0, 0.0), room(10.0, 30.0, 10.0)]) is [none, none]
  expect winds_of(take_off, [room(10.0, 0.0, 0.0), room(10.0, 101.0, 10.0)]) is [climb, none]
    and are_speeds(climb, 0.0, 10.0, 1.0)
  expect winds_of(overshoot, [room(20.0, 0.0, 0.0); 2]) is [some(winds), none]
    and are_speeds(winds, 12.0, 6.0, 1.0)
    and is_at(winds.headwind.place, 0, 130.0, at(180.0, 50.0, 100.0))
}

test "a box along the top of the grid gets the winds of the open cells by the rim" {
  winds = gusty_winds()
  route = [at(50.0, 180.0, 200.0), at(350.0, 180.0, 200.0)]
  report = survey_corridor(tower(200.0), winds.u, winds.v, winds.w, route, [room(20.0, 0.0, 0.0)])
  expect are_speeds(report.winds[0], 8.0, 6.0, 8.0)
}

test "a cell that's touched for an instant only counts if the leg doesn't move" {
  stop = at(90.0, 250.0, 90.0)
  found = winds_of([at(50.0, 250.0, 90.0), stop, stop], [room(10.0, 10.0, 10.0); 2])
  expect are_speeds(found[0], 8.0, 6.0, 1.0) and are_speeds(found[1], 0.0, 10.0, 4.0)
}

test "a survey refuses a bad wind only in a cell that counts" {
  var winds = gusty_winds()
  index = small_grid.u_index(2, 0, 2)
  winds.u[index] = each(F64.nan(), F64.infinity())
  expect winds_in(winds, eastward(100.0), [room(50.0, 20.0, 20.0)]) fails :bad_wind(Face {
    axis: :x,
    index,
  })

  margins = [each(room(0.0, 0.0, 0.0), room(49.0, 20.0, 20.0))]
  expect winds_in(winds, eastward(100.0), margins) == winds_of(eastward(100.0), margins)
}

test "a survey refuses winds that don't fit, and all that a check does" {
  good = room(20.0, 0.0, 0.0)
  expect winds_in(Winds { ..gusty_winds(), v: [] }, overshoot, [good; 2]) fails :wrong_v_count(_)
  expect winds_of([], []) fails :too_few_waypoints
  expect winds_of(overshoot, [good]) fails :wrong_margin_count(WrongSize { expected: 2, given: 1 })

  bad = room(each(-1.0, F64.infinity(), F64.nan()), 0.0, 0.0)
  expect winds_of(overshoot, [good, bad]) fails :bad_margin(1)
}
