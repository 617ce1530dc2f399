// Solves ∇²η + k²η = 0 for the water's surface η, with one equation for each cell of water.
// Lengths are in cells, and time goes as e^(-iωt).
//
// Three rings of sea are added around the map. From the inside out:
// - one that, like the map, holds the whole wave
// - one that holds only what the land scatters. The arriving sea is fed in between these two.
// - a perfectly matched layer, which absorbs the scattered waves as an endless sea would
import ./chart { Chart, Reflection }
import ./complex { Complex }
import ./grid { Area, Cell, Grid, Step }
import ./sea { Bearing }
import ./sparse { Entry, Row, Solver }

const whole_wave_margin = 1
const open_margin = 2
const layer_cells = 14

// A chart's equations for one wavelength. Making one is slow, and then each direction is quick.
pub type Basin { map: Area, k: F64, unknowns: Grid<Size?>, unknown_count: Size, solver: Solver }

pub fn Basin.new(chart: Chart, radians_per_cell: F64) -> Basin {
  domain = chart.area().grown(open_margin + layer_cells)
  water = dissected(domain).filter(cell => chart.is_water(cell))
  var unknowns = Grid<Size?>.new(domain, _ => none)
  for index, cell in water { unknowns.set(cell, index) }

  k = corrected_wavenumber(radians_per_cell)
  rows = List.filled_by(water.size, index => equation(chart, unknowns, k, water[index], index))
  Basin { map: chart.area(), k, unknowns, unknown_count: water.size, solver: Solver.new(rows) }
}

// Returns the height at each cell of the map, for an arriving sea of height 1. Land gets 0.
pub fn Basin.amplification(self, comes_from: Bearing) -> Grid<F64> {
  surface = @solver.solve(@forcing(comes_from))
  Grid.new(@map, cell => if @unknowns.at(cell) is some(index) { surface[index].abs() } else { 0.0 })
}

// Where a cell that holds the whole wave meets one that doesn't, they differ by the arriving sea.
fn Basin.forcing(self, comes_from: Bearing) -> List<Complex> {
  var forcing = List.filled(@unknown_count, complex.zero)
  whole_wave = @map.grown(whole_wave_margin)
  for inside in whole_wave.cells() {
    for side in grid.sides {
      outside = inside.moved(side)
      if whole_wave.has(outside) { continue }
      forcing[@offshore_unknown(inside)] -= arriving_wave(@k, comes_from, outside)
      forcing[@offshore_unknown(outside)] += arriving_wave(@k, comes_from, inside)
    }
  }

  forcing
}

fn Basin.offshore_unknown(self, cell: Cell) -> Size {
  @unknowns.at(cell) else panic("there's no land beyond the map")
}

// A plane wave that satisfies the grid's equations exactly, so that an empty sea scatters nothing.
fn arriving_wave(k: F64, comes_from: Bearing, cell: Cell) -> Complex {
  angle = comes_from.to_radians()
  per_column = 2.0 * (-angle.sin() * k / 2.0).asin()
  per_row = 2.0 * (angle.cos() * k / 2.0).asin()
  complex.phase(per_column * F64(cell.column) + per_row * F64(cell.row))
}

// A grid shortens waves by k²/24 along its axes and by k²/48 along its diagonals. This cancels the
// mean of the two.
fn corrected_wavenumber(k: F64) -> F64 { k * (1.0 - k * k / 32.0) }

// The slopes across a cell's four sides, plus k²η, add up to 0.
fn equation(chart: Chart, unknowns: Grid<Size?>, k: F64, cell: Cell, index: Size) -> Row {
  open = chart.area().grown(open_margin)
  (width, height) = stretched_size(open, k, cell, Step {})
  var row = Row { left: [], diagonal: width * height * (k * k) }
  for side in grid.sides {
    neighbor = cell.moved(side)
    if chart.shore_at(neighbor) is some(shore) {
      row.diagonal += slope_at_shore(shore.reflection, k) * shore_length(chart, cell, side)
    } else if unknowns.area.has(neighbor) and unknowns.at(neighbor) is some(other) {
      (side_width, side_height) = stretched_size(open, k, cell, side)
      coupling = if side.east == 0 { side_width / side_height } else { side_height / side_width }
      row.diagonal -= coupling
      if other < index { row.left.push(Entry { index: other, value: coupling }) }
    }
  }

  row
}

// The absorbing layer gives cells a complex width and height. Returns them at the middle of one of
// a cell's sides, or at its center for the empty step.
fn stretched_size(open: Area, k: F64, cell: Cell, side: Step) -> (Complex, Complex) {
  x = F64(cell.column) + F64(1 + side.east) / 2.0
  y = F64(cell.row) + F64(1 + side.south) / 2.0
  (stretch(x, open.left, open.right, k), stretch(y, open.top, open.bottom, k))
}

// The imaginary part absorbs waves that travel outward, and the real part those that only fade.
// The numbers here and in `damping` were tuned for the least reflection from a layer this thick.
fn stretch(position: F64, open_start: Int, open_end: Int, k: F64) -> Complex {
  into_layer = max(max(F64(open_start) - position, position - F64(open_end)), 0.0)
  extra = damping(into_layer) / k
  Complex { re: 1.0 + 0.7 * extra, im: extra }
}

// The damping per cell starts gently, so as not to reflect a wave that meets the layer head on. It
// then grows exponentially, since a wave that grazes the layer feels only a small share of it.
fn damping(into_layer: F64) -> F64 { 0.1 * ((into_layer / 2.0).cosh() - 1.0) }

// Returns the slope toward a shore, per unit of η. It's that of a wave that meets the shore head on
// plus its reflection, taken between the points half a cell to either side of the waterline.
fn slope_at_shore(reflection: Reflection, k: F64) -> Complex {
  in_water = complex.phase(-k / 2.0) + complex.phase(k / 2.0) * reflection
  on_land = complex.phase(k / 2.0) + complex.phase(-k / 2.0) * reflection
  (on_land - in_water) / in_water
}

// A slanting shore is drawn as stairs, which are longer than it is and would absorb too much. So
// the two sides of a stair count for less: half a diagonal if the shore turns again after that one
// cell, and half a cell if it runs straight on. At any slope, they add up to within about 2%.
fn shore_length(chart: Chart, cell: Cell, side: Step) -> F64 {
  var length = 1.0
  for turn in [-1, 1] {
    along = Step { east: side.south * turn, south: side.east * turn }
    if chart.is_water(cell.moved(along)) { continue }
    if chart.is_water(cell.moved(side).moved(along, -1)) { return F64(0.5).sqrt() }

    // If both sides run straight on, this is a square corner and not a stair.
    if chart.is_water(cell.moved(along).moved(side, -1)) { length = 0.5 }
  }

  length
}

// Orders cells by nested dissection: each half, and then the line between them. Solving n cells in
// this order takes about n^1.5 steps, where reading order takes n².
fn dissected(area: Area) -> List<Cell> {
  if max(area.width(), area.height()) < 3 { return area.cells() }
  if area.width() > area.height() {
    middle = area.left + area.width() / 2
    dissected(Area { ..area, right: middle })
      + dissected(Area { ..area, left: middle + 1 })
      + Area { ..area, left: middle, right: middle + 1 }.cells()
  } else {
    middle = area.top + area.height() / 2
    dissected(Area { ..area, bottom: middle })
      + dissected(Area { ..area, top: middle + 1 })
      + Area { ..area, top: middle, bottom: middle + 1 }.cells()
  }
}
