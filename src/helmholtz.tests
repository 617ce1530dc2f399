// Compares the solver with answers that are known from theory.
import math { pi, tau }
import ./chart { Shore }

fn chart_of(columns: Int, rows: Int, reflection_at: fn(Cell) -> Reflection?) -> Chart {
  shores = Grid.new(Area.of_size(columns, rows), cell => {
    reflection_at(cell).map(reflection => Shore { mark: '#', reflection })
  })

  Chart { shores }
}

test "a sea crosses empty water unchanged" {
  basin = Basin.new(chart_of(7, 4, _ => none), tau / each(10.0, 500.0))
  for comes_from in [0.0, 1.0, 45.0, 90.0, 200.0, 333.0] {
    heights = basin.amplification(comes_from)
    expect heights.area.cells().all(cell => heights.at(cell).is_near(1.0, 1e-7))
  }
}

test "the standing wave in a channel shows the reflection that its end was given" {
  given: Reflection = each(0.0, 0.35, 0.9, 1.0)
  chart = chart_of(3, 40, cell => {
    if cell.column != 1 { 1.0 } else if cell.row == 39 { given } else { none }
  })

  // The squared height goes as 1 + R² + 2R cos 2kx, at a distance x from the end.
  k = tau / 20.0
  heights = Basin.new(chart, k).amplification(0.0)
  at_end = heights.at(Cell { column: 1, row: 38 })
  scale = at_end * at_end / (1.0 + given * given + 2.0 * given * k.cos())
  expect at_end > 0.5
  for row in 19..39 {
    expected = 1.0 + given * given + 2.0 * given * (2.0 * k * (38.5 - F64(row))).cos()
    expect (heights.at(Cell { column: 1, row }).powi(2) / scale).is_near(expected, 0.03)
  }
}

test "no wave gets through a wall whose cells only touch at their corners" {
  chart = chart_of(9, 9, cell => {
    if (cell.column - 4).abs() + (cell.row - 4).abs() == 4 { 1.0 } else { none }
  })

  expect Basin.new(chart, 0.5).amplification(30.0).at(Cell { column: 4, row: 4 }) == 0.0
}

fn integral(end: F64, f: fn(F64) -> F64) -> F64 {
  var total = 0.0
  for index in 0..1000 { total += f((F64(index) + 0.5) * end / 1000.0) }
  total * end / 1000.0
}

// Returns J + iY, from the integrals that define the Bessel functions.
fn hankel(order: Int, x: F64) -> Complex {
  n = F64(order)
  tail =
    integral(8.0, t => ((n * t).exp() + (n * pi).cos() * (-n * t).exp()) * (-x * t.sinh()).exp())
  Complex {
    re: integral(pi, t => (x * t.sin() - n * t).cos()) / pi,
    im: (integral(pi, t => (x * t.sin() - n * t).sin()) - tail) / pi,
  }
}

expect (hankel(1, 2.0) - Complex { re: 0.576725, im: -0.107032 }).abs() < 1e-4

// The weight of each outgoing mode around a round island, on whose shore
// ∂η/∂r = -ik η (1 - R) / (1 + R). For R = 1 this is MacCamy and Fuchs's solution.
fn island_modes(ka: F64, reflection: F64) -> List<Complex> {
  absorbed = Complex { im: (1.0 - reflection) / (1.0 + reflection) }
  List.filled_by(10, order => {
    value = hankel(order, ka)
    slope = value * (F64(order) / ka) - hankel(order + 1, ka)
    arriving = complex.phase(F64(order) * pi / 2.0) * if order == 0 { 1.0 } else { 2.0 }
    -arriving * (Complex { re: slope.re } + absorbed * value.re) / (slope + absorbed * value)
  })
}

// Returns the largest error in the height at some points around a round island, whose diameter is
// 15 cells times the scale. The scale has to be odd.
fn island_error(ka: F64, reflection: Reflection, comes_from: Bearing, scale: Int) -> F64 {
  center = 15 * scale
  radius = 7.5 * F64(scale)
  chart = chart_of(2 * center + 1, 2 * center + 1, cell => {
    if F64(cell.column - center).hypot(F64(cell.row - center)) < radius { reflection } else { none }
  })

  k = ka / radius
  heights = Basin.new(chart, k).amplification(comes_from)
  modes = island_modes(ka, reflection)
  var worst = 0.0
  for (east, south) in [
    (0, -10),
    (9, -9),
    (15, 0),
    (5, 9),
    (0, 15),
    (-15, 15),
    (-11, 0),
    (-6, -12),
  ] {
    distance = F64(east).hypot(F64(south)) * F64(scale)
    off_course = F64(east).atan2(F64(-south)) - comes_from.to_radians() - pi
    var exact = complex.phase(k * distance * off_course.cos())
    for order, mode in modes {
      exact += mode * hankel(order, k * distance) * (F64(order) * off_course).cos()
    }

    cell = Cell { column: center, row: center }.moved(Step { east, south }, scale)
    worst = max(worst, (heights.at(cell) - exact.abs()).abs())
  }

  worst
}

test "the pattern around a finely drawn round island matches the exact series" {
  set_time_limit(120s)
  (ka, reflection, comes_from) =
    each((3.9, 1.0, 0.0), (1.5, 0.6, 120.0), (1.5, 0.2, 250.0), (0.25, 1.0, 30.0))
  expect island_error(ka, reflection, comes_from, scale: 7) < 0.02
}

// At 12 cells to a wavelength, the stairs that stand for the circle are large enough to matter.
test "a coarsely drawn island's error shrinks with the cell size" {
  expect island_error(3.9, 1.0, 0.0, scale: 1) < 0.15
  expect island_error(3.9, 1.0, 0.0, scale: 3) < 0.06
}
