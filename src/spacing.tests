import ./fixtures { at, flat_but_for, grid_of, steady_winds, terrain_of }
import ./flow { Winds }
import ./problems { Face }
import ./routes { check_route }

// It's 1,000 by 200 m, and 200 m tall.
const strip_grid = grid_of((10, 2, 4), (100.0, 100.0, 50.0))

// One column, at (850, 150), is 120 m high.
fn strip() -> Terrain { flat_but_for(strip_grid, (8, 1), 120.0) }

// An east wind of 8 m/s at x = 0, which gains 1 m/s in each cell. The air sinks at 1 m/s.
fn rising_winds() -> Winds {
  var winds = steady_winds(strip_grid, 0.0, 0.0, -1.0)
  for i in 0..=10 { set_u(edit winds, i, -8.0 - F64(i)) }
  winds
}

// Sets every u at x = 100 * i.
fn set_u(edit winds: Winds, i: Int, speed: F64) {
  for j in 0..2 {
    for k in 0..4 { winds.u[strip_grid.u_index(i, j, k)] = speed }
  }
}

const eastward = [at(100.0, 50.0, 75.0), at(900.0, 50.0, 75.0)]

fn spaced(winds: Winds, route: [Point], spacing: F64) -> Survey {
  survey_spaced(strip(), winds.u, winds.v, winds.w, route, spacing)
}

fn full(winds: Winds, route: [Point]) -> Survey {
  survey(strip(), winds.u, winds.v, winds.w, route)
}

fn rounded(x: F64) -> F64 { (x * 1e9).round() / 1e9 }
fn distances(report: Survey) -> List<F64> { report.samples.map(s => rounded(s.place.distance)) }
fn headwinds(report: Survey) -> List<F64> { report.samples.map(s => rounded(s.headwind)) }

// Returns the speed and the distance of the worst headwind, and then of the worst downdraft.
fn worst_winds(report: Survey) -> List<F64> {
  headwind = report.worst_headwind else return []
  downdraft = report.worst_downdraft else return []
  [headwind.headwind, headwind.place.distance, downdraft.downdraft, downdraft.place.distance].map(
    x => rounded(x)
  )
}

test "pairs are joined until they reach the spacing, and what's left is one pair" {
  report = spaced(rising_winds(), eastward, 300.0)
  expect report.flag == :clear and full(rising_winds(), eastward).samples.size == 16
  expect distances(report) == [0.0, 300.0, 300.0, 600.0, 600.0, 800.0]
  expect headwinds(report) == [9.0, 12.0, 12.0, 15.0, 15.0, 17.0]
  expect report.samples.all(sample => sample.downdraft == 1.0)
  expect worst_winds(report) == [17.0, 800.0, 1.0, 0.0]
}

test "a longer spacing gives fewer pairs, and the same worst winds" {
  (spacing, expected): (F64, List<F64>) =
    each((301.0, [0.0, 400.0, 400.0, 800.0]), (1e9, [0.0, 800.0]), (F64.max_value(), [0.0, 800.0]))

  report = spaced(rising_winds(), eastward, spacing)
  expect distances(report) == expected and worst_winds(report) == [17.0, 800.0, 1.0, 0.0]
}

test "a spacing that every pair reaches gives the full survey" {
  report = spaced(rising_winds(), eastward, each(100.0, 0.0, -0.0))
  expect report == full(rising_winds(), eastward)
  expect worst_winds(report) == [17.0, 800.0, 1.0, 0.0]
}

test "a lull inside a pair is left out" {
  var winds = rising_winds()
  set_u(edit winds, 2, -2.0)
  expect spaced(winds, eastward, 300.0) == spaced(rising_winds(), eastward, 300.0)
}

test "pairs of different legs aren't joined" {
  route = [at(150.0, 50.0, 0.0), at(150.0, 50.0, 75.0), at(550.0, 50.0, 75.0)]
  report = spaced(rising_winds(), route, 200.0)
  expect report.flag == :clear
  expect report.samples.map(sample => sample.place.leg) == [0, 0, 1, 1, 1, 1]
  expect distances(report) == [0.0, 75.0, 75.0, 325.0, 325.0, 475.0]
  expect headwinds(report) == [0.0, 0.0, 9.5, 12.0, 12.0, 13.5]
}

test "the last pair ends at the flag" {
  route = [at(100.0, 150.0, 75.0), at(900.0, 150.0, 75.0)]
  report = spaced(rising_winds(), route, 300.0)
  expect report.flag == check_route(strip(), route)
  expect report.flag is :enters_terrain(place)
    and place.distance == 700.0
    and place.position == at(800.0, 150.0, 75.0)
  expect distances(report) == [0.0, 300.0, 300.0, 600.0, 600.0, 700.0]
  expect worst_winds(report) == [16.0, 700.0, 1.0, 0.0]
}

test "a route that's flagged at its start has no samples, whatever the spacing" {
  start = at(850.0, 150.0, 75.0)
  report = spaced(rising_winds(), [start, at(900.0, 150.0, 75.0)], each(0.0, 300.0))
  expect report.flag is :enters_terrain(place) and place.position == start
  expect report.samples.is_empty()
  expect report.worst_headwind is none and report.worst_downdraft is none
}

test "a route that doesn't move has one pair" {
  report = spaced(rising_winds(), [at(150.0, 50.0, 75.0); 2], 300.0)
  expect report.flag == :clear and distances(report) == [0.0, 0.0]
}

test "a bad spacing is refused before the route or the winds" {
  spacing = each(-1.0, -5e-324, F64.infinity(), -F64.infinity(), F64.nan())
  expect spaced(rising_winds(), eastward, spacing) fails :bad_spacing
  expect spaced(rising_winds(), eastward[..1], spacing) fails :bad_spacing
  expect spaced(Winds { ..rising_winds(), u: [] }, eastward, spacing) fails :bad_spacing
}

test "with a good spacing, routes and winds are refused as a survey refuses them" {
  var winds = rising_winds()
  expect spaced(winds, eastward[..1], 300.0) fails :too_few_waypoints
  expect spaced(Winds { ..winds, u: [] }, eastward[..1], 300.0) fails :wrong_u_count(_)

  // No sample that's kept would have read this face.
  set_u(edit winds, 2, F64.nan())
  expect full(winds, eastward) fails :bad_wind(Face { axis: :x, index: 9 })
  expect spaced(winds, eastward, 300.0) fails :bad_wind(Face { axis: :x, index: 9 })
}

test "a gust inside a run is kept, and the other runs are joined as usual" {
  // The first is the route's worst headwind, and the second isn't.
  gust = each(30.0, 14.0)
  var winds = rising_winds()
  set_u(edit winds, 2, -gust)

  report = spaced(winds, eastward, 300.0)
  expect distances(report) == [0.0, 100.0, 100.0, 300.0, 300.0, 600.0, 600.0, 800.0]
  expect headwinds(report) == [9.0, gust, gust, 12.0, 12.0, 15.0, 15.0, 17.0]
  expect worst_winds(report) == worst_winds(full(winds, eastward))
}

test "a run is only cut at the gusts that it would hide" {
  var winds = rising_winds()
  set_u(edit winds, 2, -14.0)
  set_u(edit winds, 6, -30.0)
  set_u(edit winds, 8, -20.0)

  // The gust of 30 is worse than the other two, so its pairs can cover them.
  report = spaced(winds, eastward, 1e9)
  expect distances(report) == [0.0, 500.0, 500.0, 800.0]
  expect headwinds(report) == [9.0, 30.0, 30.0, 17.0]
}

test "a downdraft inside a run is kept" {
  var winds = rising_winds()
  winds.w[strip_grid.w_index(5, 0, 1)] = -9.0

  // It blows from 400 to 500 m, so that cell can end the first pair.
  report = spaced(winds, eastward, 1e9)
  expect distances(report) == [0.0, 500.0, 500.0, 800.0]
  expect report.samples.map(sample => sample.downdraft) == [1.0, 5.0, 1.0, 1.0]
  expect worst_winds(report) == [17.0, 800.0, 5.0, 500.0]
}

test "a worst wind that holds to the end of its pair is reported there" {
  var winds = rising_winds()
  for i in 5..10 { winds.w[strip_grid.w_index(i, 0, 1)] = -9.0 }
  expect worst_winds(full(winds, eastward)) == [17.0, 800.0, 5.0, 400.0]
  expect worst_winds(spaced(winds, eastward, 300.0)) == [17.0, 800.0, 5.0, 600.0]
}

test "rounding in a steady wind isn't taken for a gust" {
  winds = steady_winds(strip_grid, -7.3, 2.9, -0.7)
  var uneven = 0
  for y in 1..200 {
    route = [at(13.0, 7.0, 11.0), at(777.0, F64(y), 187.0)]
    all = full(winds, route).samples
    (first, last) = (all[0], all[all.size - 1])
    if all.any(sample => sample.headwind > max(first.headwind, last.headwind)) { uneven += 1 }
    expect spaced(winds, route, 1e9).samples == [first, last]
  }

  expect uneven > 0
}

test "a ripple of up to 0.05 m/s is left out, and a gust of more is kept" {
  (peak, expected): (F64, List<F64>) = each(
    (12.04, [0.0, 300.0, 300.0, 600.0, 600.0, 800.0]),
    (12.06, [0.0, 100.0, 100.0, 300.0, 300.0, 600.0, 600.0, 800.0]),
  )

  var winds = rising_winds()
  set_u(edit winds, 2, -peak)
  report = spaced(winds, eastward, 300.0)
  expect distances(report) == expected and worst_winds(report) == [17.0, 800.0, 1.0, 0.0]
}

test "a ripple is kept if it's the route's worst headwind" {
  // Of two that are equal, the full survey reports the first.
  later = each(8.01, 8.02)
  var winds = steady_winds(strip_grid, -8.0, 0.0, -1.0)
  set_u(edit winds, 2, -8.02)
  set_u(edit winds, 5, -later)

  report = spaced(winds, eastward, 300.0)
  expect distances(report) == [0.0, 100.0, 100.0, 300.0, 300.0, 600.0, 600.0, 800.0]
  expect headwinds(report) == [8.0, 8.02, 8.02, 8.0, 8.0, 8.0, 8.0, 8.0]
  expect worst_winds(report) == [8.02, 100.0, 1.0, 0.0]
}

fn spaced_over_flat_ground(winds: Winds, route: [Point], spacing: F64) -> Survey {
  survey_spaced(terrain_of(strip_grid, (_, _) => 0.0), winds.u, winds.v, winds.w, route, spacing)
}

test "a ripple is kept if it's the route's worst downdraft, and a lesser one is left out" {
  var winds = steady_winds(strip_grid, -8.0, 0.0, -1.0)
  for j in 0..2 {
    for k in 0..=4 {
      winds.w[strip_grid.w_index(2, j, k)] = -1.02
      winds.w[strip_grid.w_index(5, j, k)] = -1.01
    }
  }

  report = spaced_over_flat_ground(winds, eastward, 300.0)
  expect distances(report) == [0.0, 200.0, 200.0, 300.0, 300.0, 600.0, 600.0, 800.0]
  expect worst_winds(report) == [8.0, 0.0, 1.02, 200.0]
  expect report.samples.all(sample => rounded(sample.downdraft) != 1.01)
}

test "the last pair ends where the route leaves the grid" {
  report = spaced_over_flat_ground(rising_winds(), [eastward[0], at(1200.0, 50.0, 75.0)], 350.0)
  expect report.flag is :leaves_grid(place)
    and rounded(place.distance) == 900.0
    and Point { ..place.position, x: rounded(place.position.x) } == at(1000.0, 50.0, 75.0)
  expect distances(report) == [0.0, 400.0, 400.0, 800.0, 800.0, 900.0]
  expect worst_winds(report) == [18.0, 900.0, 1.0, 0.0]
}

test "a leg that climbs by a centimeter is only cut at the route's worst downdraft" {
  var winds = rising_winds()
  for j in 0..2 {
    for i in 0..10 {
      for k in 0..=4 {
        winds.w[strip_grid.w_index(i, j, k)] = -1.0 - F64(i) / 10.0 + F64(k) / 10.0
      }
    }
  }

  expect distances(spaced(winds, eastward, 300.0)) == [0.0, 300.0, 300.0, 600.0, 600.0, 800.0]

  report = spaced(winds, [eastward[0], at(900.0, 50.0, 75.01)], 300.0)
  expect distances(report).map(x => x.round())
    == [0.0, 300.0, 300.0, 600.0, 600.0, 700.0, 700.0, 800.0]
  expect report.worst_downdraft is some(worst)
    and worst.downdraft.is_near(1.6499825, 1e-9)
    and worst.place.distance.is_near(700.0, 1e-6)
}
