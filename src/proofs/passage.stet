// Why the flood finds exactly the positions from which a boat can leave.
part of passage

// The flood only looks this far, which takes in every position next to one that overlaps the map.
spec fn is_in_range(map: Area, width: Int, position: Cell) -> Bool {
  map.left - width <= position.column < map.right + width
    and map.top - width <= position.row < map.bottom + width
}

// Any position at sea, or a clear step from one that has been reached, has been reached or is
// waiting.
spec fn misses_nothing(
  chart: Chart,
  width: Int,
  moored: [Cell],
  reached: Set<Cell>,
  waiting: [Cell],
) -> Bool {
  every position: Cell {
    is_due = is_beyond(chart.area(), width, position) or any done in reached {
      are_adjacent(position, done) and is_clear_step(width, moored, position, done)
    }

    if is_due and is_in_range(chart.area(), width, position) and is_afloat(chart, width, position) {
      reached.has(position) or waiting.has(position)
    }
  }
}

proof fn route_is_found(
  chart: Chart,
  width: Int,
  moored: [Cell],
  reached: Set<Cell>,
  start: Cell,
  positions: [Cell],
) {
  require width >= 1, misses_nothing(chart, width, moored, reached, [])

  claim if is_in_range(chart.area(), width, start)
      and leads_out(chart, width, moored, start, positions) {
    reached.has(start)
  }

  if positions.size > 0 {
    route_is_found(chart, width, moored, reached, positions[0], positions[1..])
  }
}

proof fn neighbors_can_leave(chart: Chart, width: Int, moored: [Cell], position: Cell) {
  require can_leave(chart, width, moored, position)

  claim every next: Cell {
    if are_adjacent(next, position)
        and is_clear_step(width, moored, next, position)
        and is_afloat(chart, width, next) {
      can_leave(chart, width, moored, next)
    }
  }

  prove every next: Cell, route: Route {
    if are_adjacent(next, position)
        and is_clear_step(width, moored, next, position)
        and is_afloat(chart, width, next)
        and leads_out(chart, width, moored, position, route.positions) {
      can_leave(chart, width, moored, next)
    }
  } by {
    prove ([position] + route.positions)[1..] == route.positions
    leaves_by(chart, width, moored, next, Route { positions: [position] + route.positions })
  }
}

proof fn leaves_by(chart: Chart, width: Int, moored: [Cell], start: Cell, route: Route) {
  claim if leads_out(chart, width, moored, start, route.positions) {
    can_leave(chart, width, moored, start)
  }
}

proof fn open_water_can_leave(chart: Chart, width: Int, moored: [Cell]) {
  claim every start: Cell {
    if is_beyond(chart.area(), width, start) and is_afloat(chart, width, start) {
      can_leave(chart, width, moored, start)
    }
  }
}

spec fn has_way_out_by_rim(chart: Chart, width: Int, moored: [Cell], cell: Cell) -> Bool {
  any position: Cell {
    is_under_rim(position, width, cell) and can_leave(chart, width, moored, position)
  }
}

proof fn leaves_by_rim(chart: Chart, width: Int, moored: [Cell], cell: Cell) {
  require chart.area().has(cell)

  claim has_way_out(chart, width, moored, cell) == has_way_out_by_rim(chart, width, moored, cell)

  prove every start: Cell, route: Route {
    if covers(start, width, cell) and leads_out(chart, width, moored, start, route.positions) {
      has_way_out_by_rim(chart, width, moored, cell)
    }
  } by {
    rim_passes_over(chart, width, moored, cell, start, route.positions)
  }
}

proof fn rim_passes_over(
  chart: Chart,
  width: Int,
  moored: [Cell],
  cell: Cell,
  start: Cell,
  positions: [Cell],
) {
  require chart.area().has(cell)

  claim if covers(start, width, cell) and leads_out(chart, width, moored, start, positions) {
    has_way_out_by_rim(chart, width, moored, cell)
  }

  if positions.size > 0 {
    rim_passes_over(chart, width, moored, cell, positions[0], positions[1..])
  }
}

// A way out that keeps off some cells keeps off any that are among them.
pub proof fn leaves_past_fewer(chart: Chart, width: Int, moored: [Cell], fewer: [Cell]) {
  require every cell in fewer { moored.has(cell) }

  claim every cell: Cell {
    if has_way_out(chart, width, moored, cell) { has_way_out(chart, width, fewer, cell) }
  }

  prove every start: Cell, route: Route {
    if leads_out(chart, width, moored, start, route.positions) {
      leads_out(chart, width, fewer, start, route.positions)
    }
  } by {
    route_passes_fewer(chart, width, moored, fewer, start, route.positions)
  }
}

proof fn route_passes_fewer(
  chart: Chart,
  width: Int,
  moored: [Cell],
  fewer: [Cell],
  start: Cell,
  positions: [Cell],
) {
  require every cell in fewer { moored.has(cell) }

  claim if leads_out(chart, width, moored, start, positions) {
    leads_out(chart, width, fewer, start, positions)
  }

  if positions.size > 0 {
    route_passes_fewer(chart, width, moored, fewer, positions[0], positions[1..])
  }
}

// A boat that can leave past the others needn't run onto its own berth either, since it may as well
// start from the last position where it's over that berth.
pub proof fn leaves_own_behind(
  chart: Chart,
  width: Int,
  moored: [Cell],
  others: [Cell],
  own: [Cell],
) {
  require every cell in moored { others.has(cell) or own.has(cell) }

  claim if any cell in own { has_way_out(chart, width, others, cell) } {
    any cell in own { has_way_out(chart, width, moored, cell) }
  }

  prove every first: Cell, start: Cell, route: Route {
    if own.has(first)
        and covers(start, width, first)
        and leads_out(chart, width, others, start, route.positions) {
      any cell in own { has_way_out(chart, width, moored, cell) }
    }
  } by {
    route_leaves_own(chart, width, moored, others, own, start, route.positions)
  }
}

proof fn route_leaves_own(
  chart: Chart,
  width: Int,
  moored: [Cell],
  others: [Cell],
  own: [Cell],
  start: Cell,
  positions: [Cell],
) {
  require every cell in moored { others.has(cell) or own.has(cell) }

  claim if leads_out(chart, width, others, start, positions) {
    leads_out(chart, width, moored, start, positions)
      or any cell in own { has_way_out(chart, width, moored, cell) }
  }

  if positions.size > 0 {
    route_leaves_own(chart, width, moored, others, own, positions[0], positions[1..])
  }
}

// A way out is still one if some of the land turns to water.
pub proof fn leaves_by_more_water(before: Chart, after: Chart, width: Int, moored: [Cell]) {
  require after.area() == before.area()
  require every cell: Cell {
    if before.is_water(cell) { after.is_water(cell) }
  }

  claim every cell: Cell {
    if has_way_out(before, width, moored, cell) { has_way_out(after, width, moored, cell) }
  }

  prove every start: Cell, route: Route {
    if leads_out(before, width, moored, start, route.positions) {
      leads_out(after, width, moored, start, route.positions)
    }
  } by {
    route_stays_afloat(before, after, width, moored, start, route.positions)
  }
}

proof fn route_stays_afloat(
  before: Chart,
  after: Chart,
  width: Int,
  moored: [Cell],
  start: Cell,
  positions: [Cell],
) {
  require after.area() == before.area()
  require every cell: Cell {
    if before.is_water(cell) { after.is_water(cell) }
  }

  claim if leads_out(before, width, moored, start, positions) {
    leads_out(after, width, moored, start, positions)
  }

  if positions.size > 0 {
    route_stays_afloat(before, after, width, moored, positions[0], positions[1..])
  }
}
