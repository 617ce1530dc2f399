// Why the cells that an arm is built on are those that `tip` looked at.
part of search

spec fn along(sign: Int, steps: Int) -> Int {
  if sign > 0 { steps } else if sign < 0 { -steps } else { 0 }
}

spec fn is_ahead(start: Cell, direction: Step, steps: Int, cell: Cell) -> Bool {
  cell.column - start.column == along(direction.east, steps)
    and cell.row - start.row == along(direction.south, steps)
}

spec fn steps_between(a: Cell, b: Cell) -> Int {
  max(max(a.column - b.column, b.column - a.column), max(a.row - b.row, b.row - a.row))
}

spec fn is_on_ray(start: Cell, direction: Step, end: Cell, cell: Cell) -> Bool {
  is_ahead(start, direction, steps_between(start, cell), cell)
    and steps_between(start, cell) <= steps_between(start, end)
}

// The end lies in this direction from the start, and no step of the way meets land.
spec fn is_open_ray(chart: Chart, start: Cell, direction: Step, end: Cell) -> Bool {
  is_on_ray(start, direction, end, end)
    and every cell: Cell {
      if is_on_ray(start, direction, end, cell) { chart.is_water(cell) }
    }
    and every before: Cell, after: Cell {
      if is_on_ray(start, direction, end, before)
          and is_on_ray(start, direction, end, after)
          and is_ahead(before, direction, 1, after) {
        has_water_between(chart, before, after)
      }
    }
}

proof fn follows_ray(arm: Breakwater, chart: Chart, direction: Step) {
  require directions.has(direction), is_open_ray(chart, arm.start, direction, arm.end)

  claim keeps_to_water(arm.cells(), chart)

  prove if arm.cells() returns cells {
    every step, cell in cells { is_ahead(arm.start, direction, step, cell) }
  }
}
