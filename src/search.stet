// Proposes breakwaters: straight arms that run out from the shore in the eight compass directions.
import ./breakwater { Breakwater }
import ./chart { Chart, Reflection }
import ./grid { Cell, Step }
import ./units { Length }

part proofs/search

pub const name_prefix = "arm-"

// Arms are at most `length` long, and those that run the same way start `spacing` apart or more.
pub data Search { length: Length, spacing: Length, reflection: Reflection }

const directions = [
  Step { south: -1 },
  Step { east: 1, south: -1 },
  Step { east: 1 },
  Step { east: 1, south: 1 },
  Step { south: 1 },
  Step { east: -1, south: 1 },
  Step { east: -1 },
  Step { east: -1, south: -1 },
]

// It runs from its start as far as this search's length lets it, and has this search's reflection.
spec fn Search.shapes(self, arm: Breakwater, chart: Chart, cell_size: Length) -> Bool {
  length = F64(@length.units) / F64(cell_size.units)
  identical(arm.reflection, @reflection)
    and any direction in directions { tip(chart, arm.start, direction, length) == arm.end }
}

// Each cell is water, and so is a cell that shares a side with it and with the next.
spec fn keeps_to_water(cells: [Cell], chart: Chart) -> Bool {
  every cell in cells { chart.is_water(cell) }
    and every index in 1..cells.size { has_water_between(chart, cells[index - 1], cells[index]) }
}

spec fn has_water_between(chart: Chart, a: Cell, b: Cell) -> Bool {
  chart.is_water(Cell { ..a, row: b.row }) or chart.is_water(Cell { ..b, row: a.row })
}

pub fn arms(searches: [Search], chart: Chart, cell_size: Length) -> List<Breakwater> {
  claim every arm in result {
    any search in searches { search.shapes(arm, chart, cell_size) }
  }

  // No arm passes through land, even at a corner.
  claim every arm in result { keeps_to_water(arm.cells(), chart) }

  var found = List<Breakwater>(), seen = Set<(Cell, Cell, u64)>()
  for search in searches {
    length = F64(search.length.units) / F64(cell_size.units)
    spacing = F64(search.spacing.units) / F64(cell_size.units)
    for direction in directions {
      for start in roots(chart, direction, spacing) {
        end = tip(chart, start, direction, length) else continue

        // An arm from shore to shore is found from both ends, and a short one by several searches.
        if not seen.add((start, end, search.reflection.bits())) { continue }
        seen.add((end, start, search.reflection.bits()))

        name = "{name_prefix}{found.size + 1}"
        arm = Breakwater { name, start, end, reflection: search.reflection, is_from_search: true }
        proof follows_ray(arm, chart, direction)
        found.push(arm)
      }
    }
  }

  found
}

// Returns water cells that have land right behind them. The spacing is in cells.
fn roots(chart: Chart, direction: Step, spacing: F64) -> List<Cell> {
  var found = List<Cell>()
  for cell in chart.area().cells() {
    if not chart.is_water(cell) or chart.is_water(cell.moved(direction, -1)) { continue }
    if found.all(other => distance(cell, other) >= spacing) { found.push(cell) }
  }

  found
}

// Returns an arm's last cell, if it has room for one. It stops early at the map's edge, at land, or
// before it would pass between two cells of land that touch at a corner.
fn tip(chart: Chart, start: Cell, direction: Step, length: F64) -> Cell? {
  require directions.has(direction)

  claim if result is some(end) { is_open_ray(chart, start, direction, end) }

  shore = start.moved(direction, -1)
  var last: Cell? = none, next = start
  while chart.area().has(next) and chart.is_water(next) and distance(shore, next) <= length {
    invariant if last is some(end) {
      is_open_ray(chart, start, direction, end)
        and is_ahead(end, direction, 1, next)
        and has_water_between(chart, end, next)
    } else {
      next == start
    }

    last = next
    if chart.has_land_between(next, next.moved(direction)) { break }
    next = next.moved(direction)
  }

  last
}

fn distance(a: Cell, b: Cell) -> F64 { F64(a.column - b.column).hypot(F64(a.row - b.row)) }
