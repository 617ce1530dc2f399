// A straight breakwater, one cell thick.
import ./chart { Chart, Reflection, Shore }
import ./grid { Cell }

// The keeper's marks are ASCII, so this can't be mistaken for one.
pub const mark = '●'

pub data Breakwater {
  name: Text,
  start: Cell,
  end: Cell,
  reflection: Reflection,
  is_from_search: Bool = false,
}

// The place is within half a cell of the point that lies `step / steps` of the way to the end.
spec fn is_nearest(place: Int, start: Int, end: Int, step: Int, steps: Int) -> Bool {
  -steps < 2 * ((place - start) * steps - (end - start) * step) <= steps
    or (steps == 0 and place == start)
}

// The cells nearest to its line. They touch at least at their corners, which stops waves and boats.
pub fn Breakwater.cells(self) -> List<Cell> {
  claim result.first() == @start and result.last() == @end

  // There's a cell for each column or row that it spans, whichever are more.
  claim result.size == 1 + max((@end.column - @start.column).abs(), (@end.row - @start.row).abs())
  claim every step, cell in result {
    is_nearest(cell.column, @start.column, @end.column, step, result.size - 1)
      and is_nearest(cell.row, @start.row, @end.row, step, result.size - 1)
  }

  steps = max((@end.column - @start.column).abs(), (@end.row - @start.row).abs())
  if steps == 0 { return [@start] }
  List.filled_by(steps + 1, step => Cell {
    column: part_way(@start.column, @end.column, step, steps),
    row: part_way(@start.row, @end.row, step, steps),
  })
}

// Halves round up whichever way the line runs, so that the order of its ends doesn't matter.
fn part_way(start: Int, end: Int, step: Int, steps: Int) -> Int {
  require steps > 0

  claim is_nearest(result, start, end, step, steps)
  claim if step == 0 { result == start }
  claim if step == steps { result == end }

  start + (2 * (end - start) * step + steps).floor_div(2 * steps)
}

// Returns the chart with this breakwater added. Any land that it crosses stays as it is.
pub fn Breakwater.built_on(self, chart: Chart) -> Chart {
  claim result.area() == chart.area()
  claim every cell: Cell {
    if @cells().has(cell) and chart.is_water(cell) {
      result.shore_at(cell) is some(shore)
        and shore.mark == mark
        and identical(shore.reflection, @reflection)
    } else {
      identical(result.shore_at(cell), chart.shore_at(cell))
    }
  }

  var shores = chart.shores
  for cell in @cells() {
    if chart.is_water(cell) { shores.set(cell, Shore { mark, reflection: @reflection }) }
  }

  Chart { shores }
}
