// Why the flood finds exactly the positions from which a boat can leave.
part of passage

// The flood only looks this far, which takes in every position next to one that overlaps the map.
spec fn is_in_range(map: Area, width: Int, position: Cell) -> Bool {
  map.left - width <= position.column < map.right + width
    and map.top - width <= position.row < map.bottom + width
}

// Any position at sea, or next to one that has been reached, has been reached or is waiting.
spec fn misses_nothing(chart: Chart, width: Int, reached: Set<Cell>, waiting: [Cell]) -> Bool {
  every position: Cell {
    is_due = is_beyond(chart.area(), width, position)
      or any done in reached { are_adjacent(position, done) }
    if is_due and is_in_range(chart.area(), width, position) and is_afloat(chart, width, position) {
      reached.has(position) or waiting.has(position)
    }
  }
}

proof fn route_is_found(
  chart: Chart,
  width: Int,
  reached: Set<Cell>,
  start: Cell,
  positions: [Cell],
) {
  require width >= 1, misses_nothing(chart, width, reached, [])

  claim if is_in_range(chart.area(), width, start)
      and leads_out(chart, width, [], start, positions) {
    reached.has(start)
  }

  if positions.size > 0 {
    route_is_found(chart, width, reached, positions[0], positions[1..])
  }
}

proof fn neighbors_can_leave(chart: Chart, width: Int, position: Cell) {
  require can_leave(chart, width, [], position)

  claim every next: Cell {
    if are_adjacent(next, position) and is_afloat(chart, width, next) {
      can_leave(chart, width, [], next)
    }
  }

  prove every next: Cell, route: Route {
    if are_adjacent(next, position)
        and is_afloat(chart, width, next)
        and leads_out(chart, width, [], position, route.positions) {
      can_leave(chart, width, [], next)
    }
  } by {
    prove ([position] + route.positions)[1..] == route.positions
    leaves_by(chart, width, next, Route { positions: [position] + route.positions })
  }
}

proof fn leaves_by(chart: Chart, width: Int, start: Cell, route: Route) {
  claim if leads_out(chart, width, [], start, route.positions) {
    can_leave(chart, width, [], start)
  }
}

proof fn open_water_can_leave(chart: Chart, width: Int) {
  claim every start: Cell {
    if is_beyond(chart.area(), width, start) and is_afloat(chart, width, start) {
      can_leave(chart, width, [], start)
    }
  }
}

spec fn has_way_out_by_rim(chart: Chart, width: Int, cell: Cell) -> Bool {
  any position: Cell {
    is_under_rim(position, width, cell) and can_leave(chart, width, [], position)
  }
}

proof fn leaves_by_rim(chart: Chart, width: Int, cell: Cell) {
  require chart.area().has(cell)

  claim has_way_out(chart, width, [], cell) == has_way_out_by_rim(chart, width, cell)

  prove every start: Cell, route: Route {
    if covers(start, width, cell) and leads_out(chart, width, [], start, route.positions) {
      has_way_out_by_rim(chart, width, cell)
    }
  } by {
    rim_passes_over(chart, width, cell, start, route.positions)
  }
}

proof fn rim_passes_over(chart: Chart, width: Int, cell: Cell, start: Cell, positions: [Cell]) {
  require chart.area().has(cell)

  claim if covers(start, width, cell) and leads_out(chart, width, [], start, positions) {
    has_way_out_by_rim(chart, width, cell)
  }

  if positions.size > 0 {
    rim_passes_over(chart, width, cell, positions[0], positions[1..])
  }
}
