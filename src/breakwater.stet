// A straight breakwater, one cell thick.
import ./chart { Chart, Reflection, Shore }
import ./grid { Cell }

// The keeper's marks are ASCII, so this can't be mistaken for one.
pub const mark = '●'

pub data Breakwater {
  name: Text,
  start: Cell,
  end: Cell,
  reflection: Reflection,
  is_from_search: Bool = false,
}

// The cells nearest to its line. They touch at least at their corners, which stops waves and boats.
pub fn Breakwater.cells(self) -> List<Cell> {
  steps = max((@end.column - @start.column).abs(), (@end.row - @start.row).abs())
  if steps == 0 { return [@start] }
  List.filled_by(steps + 1, step => Cell {
    column: part_way(@start.column, @end.column, step, steps),
    row: part_way(@start.row, @end.row, step, steps),
  })
}

// Halves round up whichever way the line runs, so that the order of its ends doesn't matter.
fn part_way(start: Int, end: Int, step: Int, steps: Int) -> Int {
  start + (2 * (end - start) * step + steps).floor_div(2 * steps)
}

// Returns the chart with this breakwater added. Any land that it crosses stays as it is.
pub fn Breakwater.built_on(self, chart: Chart) -> Chart {
  var shores = chart.shores
  for cell in @cells() {
    if chart.is_water(cell) { shores.set(cell, Shore { mark, reflection: @reflection }) }
  }

  Chart { shores }
}
