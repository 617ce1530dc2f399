// Compares the solver with answers that are known from theory.
import math { pi, tau }
import random
import ./chart { Shore }
import ./sketches { sketch }

fn chart_of(columns: Int, rows: Int, reflection_at: fn(Cell) -> Reflection?) -> Chart {
  shores = Grid.new(Area.of_size(columns, rows), cell => {
    reflection_at(cell).map(reflection => Shore { mark: '#', reflection })
  })

  Chart { shores }
}

test "a sea crosses empty water unchanged" {
  basin = Basin.new(chart_of(7, 4, _ => none), tau / each(10.0, 500.0))
  for comes_from in [0.0, 1.0, 45.0, 90.0, 200.0, 333.0] {
    heights = basin.amplification(comes_from)
    expect heights.area.cells().all(cell => heights.at(cell).is_near(1.0, 1e-7))
  }
}

test "the standing wave in a channel shows the reflection that its end was given" {
  given: Reflection = each(0.0, 0.35, 0.9, 1.0)
  chart = chart_of(3, 40, cell => {
    if cell.column != 1 { 1.0 } else if cell.row == 39 { given } else { none }
  })

  // The squared height goes as 1 + R² + 2R cos 2kx, at a distance x from the end.
  k = tau / 20.0
  heights = Basin.new(chart, k).amplification(0.0)
  at_end = heights.at(Cell { column: 1, row: 38 })
  scale = at_end * at_end / (1.0 + given * given + 2.0 * given * k.cos())
  expect at_end > 0.5
  for row in 19..39 {
    expected = 1.0 + given * given + 2.0 * given * (2.0 * k * (38.5 - F64(row))).cos()
    expect (heights.at(Cell { column: 1, row }).powi(2) / scale).is_near(expected, 0.03)
  }
}

test "no wave gets through a wall whose cells only touch at their corners" {
  chart = chart_of(9, 9, cell => {
    if (cell.column - 4).abs() + (cell.row - 4).abs() == 4 { 1.0 } else { none }
  })

  expect Basin.new(chart, 0.5).amplification(30.0).at(Cell { column: 4, row: 4 }) == 0.0
}

fn integral(end: F64, f: fn(F64) -> F64) -> F64 {
  var total = 0.0
  for index in 0..1000 { total += f((F64(index) + 0.5) * end / 1000.0) }
  total * end / 1000.0
}

// Returns J + iY, from the integrals that define the Bessel functions.
fn hankel(order: Int, x: F64) -> Complex {
  n = F64(order)
  tail =
    integral(8.0, t => ((n * t).exp() + (n * pi).cos() * (-n * t).exp()) * (-x * t.sinh()).exp())
  Complex {
    re: integral(pi, t => (x * t.sin() - n * t).cos()) / pi,
    im: (integral(pi, t => (x * t.sin() - n * t).sin()) - tail) / pi,
  }
}

expect (hankel(1, 2.0) - Complex { re: 0.576725, im: -0.107032 }).abs() < 1e-4

// The weight of each outgoing mode around a round island, on whose shore
// ∂η/∂r = -ik η (1 - R) / (1 + R). For R = 1 this is MacCamy and Fuchs's solution.
fn island_modes(ka: F64, reflection: F64) -> List<Complex> {
  absorbed = Complex { im: (1.0 - reflection) / (1.0 + reflection) }
  List.filled_by(10, order => {
    value = hankel(order, ka)
    slope = value * (F64(order) / ka) - hankel(order + 1, ka)
    arriving = complex.phase(F64(order) * pi / 2.0) * if order == 0 { 1.0 } else { 2.0 }
    -arriving * (Complex { re: slope.re } + absorbed * value.re) / (slope + absorbed * value)
  })
}

// Returns the largest error in the height at some points around a round island, whose diameter is
// 15 cells times the scale. The scale has to be odd.
fn island_error(ka: F64, reflection: Reflection, comes_from: Bearing, scale: Int) -> F64 {
  center = 15 * scale
  radius = 7.5 * F64(scale)
  chart = chart_of(2 * center + 1, 2 * center + 1, cell => {
    if F64(cell.column - center).hypot(F64(cell.row - center)) < radius { reflection } else { none }
  })

  k = ka / radius
  heights = Basin.new(chart, k).amplification(comes_from)
  modes = island_modes(ka, reflection)
  var worst = 0.0
  for (east, south) in [
    (0, -10),
    (9, -9),
    (15, 0),
    (5, 9),
    (0, 15),
    (-15, 15),
    (-11, 0),
    (-6, -12),
  ] {
    distance = F64(east).hypot(F64(south)) * F64(scale)
    off_course = F64(east).atan2(F64(-south)) - comes_from.to_radians() - pi
    var exact = complex.phase(k * distance * off_course.cos())
    for order, mode in modes {
      exact += mode * hankel(order, k * distance) * (F64(order) * off_course).cos()
    }

    cell = Cell { column: center, row: center }.moved(Step { east, south }, scale)
    worst = max(worst, (heights.at(cell) - exact.abs()).abs())
  }

  worst
}

test "the pattern around a finely drawn round island matches the exact series" {
  set_time_limit(120s)
  (ka, reflection, comes_from) =
    each((3.9, 1.0, 0.0), (1.5, 0.6, 120.0), (1.5, 0.2, 250.0), (0.25, 1.0, 30.0))
  expect island_error(ka, reflection, comes_from, scale: 7) < 0.02
}

// At 12 cells to a wavelength, the stairs that stand for the circle are large enough to matter.
test "a coarsely drawn island's error shrinks with the cell size" {
  expect island_error(3.9, 1.0, 0.0, scale: 1) < 0.15
  expect island_error(3.9, 1.0, 0.0, scale: 3) < 0.06
}

// Returns a chart of 6 by 9 cells, a third of them land, where each shore has its own reflection.
fn random_chart(edit rng: random.Rng) -> Chart {
  shares = List.filled_by(6 * 9, _ => 3.0 * rng.float())
  chart_of(6, 9, cell => Reflection.of(shares[6 * cell.row + cell.column]))
}

test "turning or mirroring a harbor and its sea does the same to the heights" (seed: u32) {
  var rng = random.new(seed)
  chart = random_chart(edit rng)
  (k, comes_from) = (tau / F64(10 + rng.below(50)), rng.below(360))
  heights = Basin.new(chart, k).amplification(F64(comes_from))

  turned = chart_of(
    9,
    6,
    cell => chart.shore_at(Cell { column: cell.row, row: 8 - cell.column })?.reflection,
  )
  mirrored =
    chart_of(6, 9, cell => chart.shore_at(Cell { ..cell, column: 5 - cell.column })?.reflection)
  turned_heights = Basin.new(turned, k).amplification(F64((comes_from + 90) % 360))
  mirrored_heights = Basin.new(mirrored, k).amplification(F64(360 - comes_from))
  for cell in chart.area().cells() {
    expect turned_heights.at(Cell { column: 8 - cell.row, row: cell.column })
      .is_near(heights.at(cell), 1e-6)
    expect mirrored_heights.at(Cell { ..cell, column: 5 - cell.column })
      .is_near(heights.at(cell), 1e-6)
  }
}

test "drawing more of the open sea doesn't change the heights" (seed: u32) {
  var rng = random.new(seed)
  chart = random_chart(edit rng)
  (k, comes_from) = (tau / [10.0, 17.0, 60.0, 1000.0][rng.below(4)], F64(rng.below(360)))
  wider =
    chart_of(20, 20, cell => chart.shore_at(cell.moved(Step { east: -9, south: -4 }))?.reflection)
  heights = Basin.new(chart, k).amplification(comes_from)
  wider_heights = Basin.new(wider, k).amplification(comes_from)
  for cell in chart.area().cells() {
    expect wider_heights.at(cell.moved(Step { east: 9, south: 4 })).is_near(heights.at(cell), 0.01)
  }
}

// Waves that graze the map's edge are the hardest to absorb, and only a long map has them.
test "on a long map too, drawing more of the open sea changes nothing" (seed: u32) {
  set_time_limit(120s)
  var rng = random.new(seed)
  length = 20 + rng.below(300)
  (columns, rows) = if rng.below(2) == 0 { (length, 3) } else { (3, length) }
  quay = Area.of_size(columns, rows).grown(-1)
  reflection: Reflection = rng.float()
  k = tau / [10.0, 17.0, 60.0, 300.0, 5000.0][rng.below(5)]
  inward = Step { east: 5, south: 5 }
  tight =
    Basin.new(chart_of(columns, rows, cell => if quay.has(cell) { reflection } else { none }), k)
  roomy = Basin.new(
    chart_of(columns + 10, rows + 10, cell => {
      if quay.has(cell.moved(inward, -1)) { reflection } else { none }
    }),
    k,
  )

  for comes_from in rng.below(20)..100 by 20 {
    heights = tight.amplification(F64(comes_from))
    roomy_heights = roomy.amplification(F64(comes_from))
    for cell in heights.area.cells() {
      expect roomy_heights.at(cell.moved(inward)).is_near(heights.at(cell), 0.003)
    }
  }
}

// Splits the wave in a channel into the parts that run toward its end and away from it, from two
// neighboring cells. Returns the second's height as a share of the first's.
fn measured_reflection(near: Complex, far: Complex, k: F64) -> F64 {
  (far - near * complex.phase(-k)).abs() / (far - near * complex.phase(k)).abs()
}

test "shores on one chart each reflect as strongly as they were told to" {
  ends: List<Reflection> = [0.0, 0.2, 0.55, 0.9, 1.0]
  chart = chart_of(11, 12, cell => {
    if cell.column % 2 == 0 { 1.0 } else if cell.row == 11 { ends[cell.column / 2] } else { none }
  })

  k = tau / each(10.0, 25.0, 400.0)
  basin = Basin.new(chart, k)
  surface = basin.solver.solve(basin.forcing(0.0))
  for index, given in ends {
    [near, far] = [6, 5].map(
      row => surface[basin.offshore_unknown(Cell { column: 2 * index + 1, row })]
    ) else panic("two rows")
    expect measured_reflection(near, far, k).is_near(given, 0.01)
  }
}

test "at ten cells to a wavelength, the grid's waves are within half a percent of that length" {
  k = tau / 10.0
  basin = Basin.new(chart_of(2, 2, _ => none), k)
  for comes_from in [0.0, 20.0, 45.0, 90.0, 250.0] {
    surface = basin.solver.solve(basin.forcing(comes_from))
    [here, east, south, _] = Area.of_size(2, 2)
        .cells()
        .map(cell => surface[basin.offshore_unknown(cell)])
      else panic("four cells")
    (per_column, per_row) = (east / here, south / here)
    measured = per_column.im.atan2(per_column.re).hypot(per_row.im.atan2(per_row.re))
    expect (measured / k).is_near(1.0, 0.005)
  }
}

// Returns the length of the shore on the south side of the map's middle cell.
fn southern_shore(rows: [Str]) -> F64 {
  chart = sketch(rows).chart
  middle = Cell { column: rows[0].size / 2, row: rows.size / 2 }
  shore_length(chart, middle, Step { south: 1 })
}

test "a stair's sides count for less, and a straight shore or a square corner in full" {
  diagonal = F64(0.5).sqrt()
  expect southern_shore(["..#", "..#", ".##"]) == diagonal
  expect southern_shore(["...", "..#", "###"]) == 0.5
  expect southern_shore(["...", "#..", "###"]) == 0.5
  expect southern_shore(["...", "...", "###"]) == 1.0
  expect southern_shore(["..#", "..#", "###"]) == 1.0
  expect southern_shore(["#.#", "#.#", "###"]) == 1.0
}

// Sends a sea head on at a long, straight wall that faces this bearing. Returns the height of the
// wave that comes back, as a share of the one that arrives.
fn wall_reflection(facing: Bearing, given: Reflection) -> F64 {
  chart = chart_of(121, 121, cell => {
    (out, along) = from_wall(cell, facing)
    if -3.0 < out < 0.01 and along.abs() < 59.0 { given } else { none }
  })

  k = tau / 16.0
  basin = Basin.new(chart, k)
  surface = basin.solver.solve(basin.forcing(facing))
  var arriving = complex.zero, leaving = complex.zero
  for cell in chart.area().cells() {
    (out, along) = from_wall(cell, facing)
    if (out - 10.0).abs() >= 8.0 or along.abs() >= 32.0 { continue }

    // A smooth window keeps the two waves apart, and leaves out those from the wall's ends.
    weight = ((pi * (out - 10.0) / 16.0).cos() * (pi * along / 64.0).cos()).powi(2)
    sample = surface[basin.offshore_unknown(cell)] * weight
    arriving += sample * complex.phase(k * out)
    leaving += sample * complex.phase(-k * out)
  }

  leaving.abs() / arriving.abs()
}

// Returns how far a cell lies out from the middle of that wall, and how far along it.
fn from_wall(cell: Cell, facing: Bearing) -> (F64, F64) {
  (east, south, angle) = (F64(cell.column - 60), F64(cell.row - 60), facing.to_radians())
  (east * angle.sin() - south * angle.cos(), east * angle.cos() + south * angle.sin())
}

test "a beach that slants by one cell in three reflects as strongly as it was told to" {
  expect wall_reflection(18.4, 0.15).is_near(0.15, 0.015)
}

// At 16 cells to a wavelength, stairs scatter up to 4% of a reflection aside, and send back 0.03 of
// their own, which only shows below 0.1. Both shrink with the cells, and a wrong length doesn't.
test "a straight shore reflects as strongly as it was told to, whichever way it runs" (seed: u32) {
  set_time_limit(120s)
  var rng = random.new(seed)
  given: Reflection = F64(rng.below(21)) / 20.0
  tolerance = if given < 0.1 { 0.035 } else { 0.012 + 0.04 * given }
  expect wall_reflection(F64(rng.below(360)), given).is_near(given, tolerance)
}
