// Whether a boat, as it's drawn, has room to slide out of its berth. It's never turned.
import ./chart { Chart }
import ./grid { Cell, Step }

// Once it has slid this far, the boat that lay on its `own` cells covers this one.
spec fn covers(own: [Cell], heading: Step, distance: Int, cell: Cell) -> Bool {
  any start in own {
    cell.column - start.column == heading.east * distance
      and cell.row - start.row == heading.south * distance
  }
}

// It can slide this far without covering land or another berth.
spec fn is_clear(
  chart: Chart,
  moored: Set<Cell>,
  own: [Cell],
  heading: Step,
  distance: Int,
) -> Bool {
  every so_far: Int, cell: Cell {
    if 1 <= so_far <= distance and covers(own, heading, so_far, cell) {
      chart.is_water(cell) and (own.has(cell) or not moored.has(cell))
    }
  }
}

spec fn slides_off(chart: Chart, moored: Set<Cell>, own: [Cell], heading: Step) -> Bool {
  any distance: Int {
    distance >= 1
      and is_clear(chart, moored, own, heading, distance)
      and every cell in own { not covers(own, heading, distance, cell) }
  }
}

// The boat can slide north, east, south or west until it's off all of its own cells. `moored` holds
// the cells of every berth.
pub spec fn has_room(chart: Chart, moored: Set<Cell>, own: [Cell]) -> Bool {
  any heading in grid.sides { slides_off(chart, moored, own, heading) }
}
