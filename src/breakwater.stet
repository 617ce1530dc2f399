// A straight breakwater, one cell thick.
import big { Integer }
import ./chart { Chart, Reflection, Shore }
import ./grid { Cell }
import ./units { Extent, Length }

// The keeper's marks are ASCII, so this can't be mistaken for one.
pub const mark = '●'

pub data Breakwater {
  name: Text,
  start: Cell,
  end: Cell,
  reflection: Reflection,
  is_from_search: Bool = false,
}

// The place is within half a cell of the point that lies `step / steps` of the way to the end.
spec fn is_nearest(place: Int, start: Int, end: Int, step: Int, steps: Int) -> Bool {
  -steps < 2 * ((place - start) * steps - (end - start) * step) <= steps
    or (steps == 0 and place == start)
}

// In the eight compass directions, a column or a row stays as it is, or changes by one at each
// step.
spec fn keeps_pace(place: Int, start: Int, end: Int, step: Int, steps: Int) -> Bool {
  (end != start or place == start)
    and (end != start + steps or place == start + step)
    and (end != start - steps or place == start - step)
}

// The cells nearest to its line. They touch at least at their corners, which stops waves and boats.
pub fn Breakwater.cells(self) -> List<Cell> {
  claim result.first() == @start and result.last() == @end

  // There's a cell for each column or row that it spans, whichever are more.
  claim result.size == 1 + max((@end.column - @start.column).abs(), (@end.row - @start.row).abs())
  claim every step, cell in result {
    is_nearest(cell.column, @start.column, @end.column, step, result.size - 1)
      and is_nearest(cell.row, @start.row, @end.row, step, result.size - 1)
  }

  claim every step, cell in result {
    keeps_pace(cell.column, @start.column, @end.column, step, result.size - 1)
      and keeps_pace(cell.row, @start.row, @end.row, step, result.size - 1)
  }

  steps = max((@end.column - @start.column).abs(), (@end.row - @start.row).abs())
  if steps == 0 { return [@start] }
  List.filled_by(steps + 1, step => Cell {
    column: part_way(@start.column, @end.column, step, steps),
    row: part_way(@start.row, @end.row, step, steps),
  })
}

// Halves round up whichever way the line runs, so that the order of its ends doesn't matter.
fn part_way(start: Int, end: Int, step: Int, steps: Int) -> Int {
  require steps > 0

  claim is_nearest(result, start, end, step, steps)
  claim if step == 0 { result == start }
  claim if step == steps { result == end }
  claim keeps_pace(result, start, end, step, steps)

  start + (2 * (end - start) * step + steps).floor_div(2 * steps)
}

// Returns the chart with this breakwater added. Any land that it crosses stays as it is.
pub fn Breakwater.built_on(self, chart: Chart) -> Chart {
  claim result.area() == chart.area()
  claim every cell: Cell {
    if @cells().has(cell) and chart.is_water(cell) {
      result.shore_at(cell) is some(shore)
        and shore.mark == mark
        and identical(shore.reflection, @reflection)
    } else {
      identical(result.shore_at(cell), chart.shore_at(cell))
    }
  }

  var shores = copy chart.shores
  for cell in @cells() {
    if chart.is_water(cell) { shores.set(cell, Shore { mark, reflection: @reflection }) }
  }

  Chart { shores }
}

spec fn square(number: Int) -> Int {
  opaque

  number * number
}

// `covered` millimeters, times its slant, are at most `tenths` tenths of a meter. Both sides are
// squared, since the distance between its ends is a square root.
spec fn Breakwater.is_within(self, covered: Int, tenths: Int) -> Bool {
  (east, south) = (@end.column - @start.column, @end.row - @start.row)
  steps = max(max(east, -east), max(south, -south))
  tenths >= 0
    and if steps == 0 {
      covered <= 100 * tenths
    } else {
      square(covered) * (square(east) + square(south)) <= square(100 * tenths) * square(steps)
    }
}

// It's the water cells that it covers, times the cell size, times its slant, rounded up.
pub spec fn Breakwater.measures(self, length: Extent, chart: Chart, cell_size: Length) -> Bool {
  opaque

  covered = @cells().count(cell => chart.is_water(cell)) * cell_size.units
  @is_within(covered, length.units) and not @is_within(covered, length.units - 1)
}

// Finds the length by bisection, in whole numbers. With floats, one that's exactly a tenth could be
// rounded up to the next, and go over a budget that it meets.
pub fn Breakwater.length(self, chart: Chart, cell_size: Length) -> Extent {
  claim @measures(result, chart, cell_size)

  covered = @cells().count(cell => chart.is_water(cell)) * cell_size.units
  var too_short = -1, enough = 1
  while not @fits(covered, enough) { enough *= 2 }
  while enough - too_short > 1 {
    invariant @is_within(covered, enough) and not @is_within(covered, too_short)

    middle = too_short + (enough - too_short) / 2
    if @fits(covered, middle) { enough = middle } else { too_short = middle }
  }

  Extent.units(enough)
}

fn Breakwater.fits(self, covered: Int, tenths: Int) -> Bool {
  require covered >= 0, tenths >= 0

  claim result == @is_within(covered, tenths)

  (east, south) = (@end.column - @start.column, @end.row - @start.row)
  steps = max(east.abs(), south.abs())
  if steps == 0 { return covered <= 100 * tenths }
  needed = squared(covered).mul(squared(east).add(squared(south)))
  needed.compare(squared(100 * tenths).mul(squared(steps))) <= 0
}

fn squared(number: Int) -> Integer {
  claim result.value() == square(number)

  Integer.from_int(number).mul_int(number)
}
