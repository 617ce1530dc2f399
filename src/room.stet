// Whether a boat, as it's drawn, has room to slide out of its berth. It's never turned.
import ./chart { Chart }
import ./grid { Cell, Step }

// Once it has slid this far, the boat that lay on its `own` cells covers this one.
spec fn covers(own: [Cell], heading: Step, distance: Int, cell: Cell) -> Bool {
  any start in own {
    cell.column - start.column == heading.east * distance
      and cell.row - start.row == heading.south * distance
  }
}

// At this distance, it covers no land and no other berth.
spec fn fits(chart: Chart, moored: Set<Cell>, own: [Cell], heading: Step, distance: Int) -> Bool {
  every cell: Cell {
    if covers(own, heading, distance, cell) {
      chart.is_water(cell) and (own.has(cell) or not moored.has(cell))
    }
  }
}

spec fn is_off(own: [Cell], heading: Step, distance: Int) -> Bool {
  every cell in own { not covers(own, heading, distance, cell) }
}

spec fn slides_off(chart: Chart, moored: Set<Cell>, own: [Cell], heading: Step) -> Bool {
  any distance: Int {
    distance >= 1
      and is_off(own, heading, distance)
      and every so_far in 1..=distance { fits(chart, moored, own, heading, so_far) }
  }
}

// The boat can slide north, east, south or west until it's off all of its own cells. `moored` holds
// the cells of every berth.
pub spec fn has_room(chart: Chart, moored: Set<Cell>, own: [Cell]) -> Bool {
  any heading in grid.sides { slides_off(chart, moored, own, heading) }
}

pub fn can_move_off(chart: Chart, moored: Set<Cell>, cells: [Cell]) -> Bool {
  claim result == has_room(chart, moored, cells)

  own = Set.of(cells)
  grid.sides.any(heading => {
    edge = cells.filter(cell => not own.has(cell.moved(heading)))
    Slide { cells, own, heading, edge }.gets_off(chart, moored)
  })
}

// A boat that slides one way. Looking along its leading edge keeps a large berth quick.
type Slide { cells: [Cell], own: read Set<Cell>, heading: Step, edge: [Cell] }
  claim grid.sides.has(@heading)
  claim every cell: Cell { @own.has(cell) == @cells.has(cell) }
  claim every cell in @edge { @cells.has(cell) }
  claim every cell in @cells { @edge.has(cell) or covers(@cells, @heading, -1, cell) }

fn Slide.gets_off(self, chart: Chart, moored: Set<Cell>) -> Bool {
  claim result == slides_off(chart, moored, @cells, @heading)

  var distance = 1
  while @can_step_to(distance, chart, moored) {
    invariant every so_far in 1..distance {
      fits(chart, moored, @cells, @heading, so_far) and not is_off(@cells, @heading, so_far)
    }

    if not @is_over_berth(distance) { return true }
    distance += 1
  }

  false
}

fn Slide.can_step_to(self, distance: Int, chart: Chart, moored: Set<Cell>) -> Bool {
  proved require distance == 1 or fits(chart, moored, @cells, @heading, distance - 1)

  claim result == fits(chart, moored, @cells, @heading, distance)

  // After the first step, only the leading edge can take in a cell that hasn't been looked at.
  leading = if distance == 1 { @cells } else { @edge }
  leading.all(start => {
    cell = start.moved(@heading, distance)
    chart.is_water(cell) and (@own.has(cell) or not moored.has(cell))
  })
}

fn Slide.is_over_berth(self, distance: Int) -> Bool {
  claim result == not is_off(@cells, @heading, distance)

  // That edge of the berth is usually the last to be uncovered, so it's quickest to look there.
  @edge.any(cell => @own.has(cell.moved(@heading, -distance)))
    or @cells.any(cell => @own.has(cell.moved(@heading, -distance)))
}
