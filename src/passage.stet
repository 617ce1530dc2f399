// Where a boat can get to from open water.
//
// A boat needs a square of water, `width` cells on a side. Its position is that square's northwest
// cell, and it moves one cell north, east, south or west at a time.
import ./chart { Chart }
import ./grid { Area, Cell, Grid }

part proofs/passage

pub type Width = Int where 1 <= it <= 100_000_000  // the longest Length, in the smallest cells

spec data Route { positions: List<Cell> }

spec fn covers(position: Cell, width: Int, cell: Cell) -> Bool {
  0 <= cell.column - position.column < width and 0 <= cell.row - position.row < width
}

spec fn is_under_rim(position: Cell, width: Int, cell: Cell) -> Bool {
  covers(position, width, cell)
    and not (0 < cell.column - position.column < width - 1
      and 0 < cell.row - position.row < width - 1)
}

spec fn is_afloat(chart: Chart, width: Int, position: Cell) -> Bool {
  every cell: Cell {
    if covers(position, width, cell) { chart.is_water(cell) }
  }
}

spec fn is_beyond(map: Area, width: Int, position: Cell) -> Bool {
  position.column + width <= map.left
    or position.column >= map.right
    or position.row + width <= map.top
    or position.row >= map.bottom
}

spec fn are_adjacent(a: Cell, b: Cell) -> Bool {
  (a.row == b.row and (a.column == b.column + 1 or b.column == a.column + 1))
    or (a.column == b.column and (a.row == b.row + 1 or b.row == a.row + 1))
}

// The boat's square takes in none of the moored cells, though it may be over some already.
spec fn is_clear_step(width: Int, moored: [Cell], before: Cell, after: Cell) -> Bool {
  every cell in moored {
    if covers(after, width, cell) { covers(before, width, cell) }
  }
}

// A boat at `start` that follows the positions stays afloat, runs onto none of the moored cells,
// and ends up wholly beyond the map.
spec fn leads_out(
  chart: Chart,
  width: Int,
  moored: [Cell],
  start: Cell,
  positions: [Cell],
) -> Bool {
  if not is_afloat(chart, width, start) { return false }
  if positions.size == 0 { return is_beyond(chart.area(), width, start) }
  are_adjacent(start, positions[0])
    and is_clear_step(width, moored, start, positions[0])
    and leads_out(chart, width, moored, positions[0], positions[1..])
}

spec fn can_leave(chart: Chart, width: Int, moored: [Cell], position: Cell) -> Bool {
  any route: Route { leads_out(chart, width, moored, position, route.positions) }
}

// A boat that lies over this cell can get out to open water.
pub spec fn has_way_out(chart: Chart, width: Int, moored: [Cell], cell: Cell) -> Bool {
  any position: Cell {
    covers(position, width, cell) and can_leave(chart, width, moored, position)
  }
}

// Returns those of the cells that are cut off from open water, for a boat that may not run onto
// the moored ones.
pub fn cut_off(chart: Chart, width: Width, moored: [Cell], cells: [Cell]) -> Set<Cell> {
  require every cell in moored { chart.area().has(cell) }
  require every cell in cells { chart.area().has(cell) }

  claim every cell in cells {
    result.has(cell) == not has_way_out(chart, width, moored, cell)
  }

  claim every cell in result { not has_way_out(chart, width, moored, cell) }

  if cells.is_empty() { return Set() }
  positions = reachable_positions(chart, width, moored)
  var found = Set<Cell>()
  for index, cell in cells {
    invariant every done in cells[..index] {
      found.has(done) or has_way_out(chart, width, moored, done)
    }

    invariant every lost in found { not has_way_out(chart, width, moored, lost) }

    // A boat that lies over a cell can't leave without the rim of its square passing over it.
    proof leaves_by_rim(chart, width, moored, cell)
    if not is_under_any_rim(cell, width, positions) { found.add(cell) }
  }

  found
}

fn is_under_any_rim(cell: Cell, width: Width, positions: Set<Cell>) -> Bool {
  claim result == any position in positions { is_under_rim(position, width, cell) }

  first = Cell { column: cell.column - width + 1, row: cell.row - width + 1 }
  covering = Area.square(first, width)
  grid.sides.any(side => not covering.edge(side).all(position => not positions.has(position)))
}

// A boat that comes from the next position only has to find water along its leading edge.
fn boat_fits(chart: Chart, width: Width, position: Cell, afloat: Set<Cell>) -> Bool {
  proved require every known in afloat { is_afloat(chart, width, known) }

  claim result == is_afloat(chart, width, position)

  square = Area.square(position, width)
  for heading in grid.sides {
    if afloat.has(position.moved(heading, -1)) {
      return square.edge(heading).overlap(chart.area()).all(cell => chart.is_water(cell))
    }
  }

  square.all(cell => chart.is_water(cell))
}

fn marked(map: Area, cells: [Cell]) -> Grid<Bool> {
  require every cell in cells { map.has(cell) }

  claim result.area == map
  claim every cell: Cell {
    if map.has(cell) { result.at(cell) == cells.has(cell) }
  }

  listed = Set.of(cells)
  Grid.new(map, cell => listed.has(cell))
}

// Returns the positions, other than the known ones, from which the step to this one is clear. A
// step only takes in the cells along its leading edge.
fn clear_approaches(
  width: Width,
  position: Cell,
  is_moored: Grid<Bool>,
  known: Set<Cell>,
) -> List<Cell> {
  claim every before: Cell {
    result.has(before)
      == (are_adjacent(before, position) and not known.has(before) and every cell: Cell {
        if is_moored.area.has(cell) and is_moored.at(cell) and covers(position, width, cell) {
          covers(before, width, cell)
        }
      })
  }

  square = Area.square(position, width)
  var found = List<Cell>()
  for heading in grid.sides {
    before = position.moved(heading, -1)
    if known.has(before) { continue }
    if square.edge(heading).overlap(is_moored.area).all(cell => not is_moored.at(cell)) {
      found.push(before)
    }
  }

  found
}

// Floods inward from just beyond the map, and returns every position from which a boat can leave.
fn reachable_positions(chart: Chart, width: Width, moored: [Cell]) -> Set<Cell> {
  require every cell in moored { chart.area().has(cell) }

  claim every position: Cell {
    result.has(position)
      == (is_in_range(chart.area(), width, position) and can_leave(chart, width, moored, position))
  }

  range = chart.area().grown(width)
  is_moored = marked(chart.area(), moored)
  var reached = Set<Cell>(), waiting = positions_beyond(chart.area(), width)
  proof open_water_can_leave(chart, width, moored)
  while waiting.pop() is some(position) {
    invariant every done in reached { range.has(done) and can_leave(chart, width, moored, done) }
    invariant every next in waiting {
      if is_afloat(chart, width, next) { can_leave(chart, width, moored, next) }
    }

    invariant misses_nothing(chart, width, moored, reached, waiting)

    if reached.has(position) or not range.has(position) { continue }
    if not boat_fits(chart, width, position, reached) { continue }
    reached.add(position)
    proof neighbors_can_leave(chart, width, moored, position)
    waiting.extend(clear_approaches(width, position, is_moored, reached))
  }

  prove every start: Cell, route: Route {
    if is_in_range(chart.area(), width, start)
        and leads_out(chart, width, moored, start, route.positions) {
      reached.has(start)
    }
  } by {
    route_is_found(chart, width, moored, reached, start, route.positions)
  }

  reached
}

fn positions_beyond(map: Area, width: Width) -> List<Cell> {
  claim every position: Cell {
    result.has(position) == (is_in_range(map, width, position) and is_beyond(map, width, position))
  }

  overlapping = Area { ..map, left: map.left - width + 1, top: map.top - width + 1 }
  map.grown(width).cells().filter(position => not overlapping.has(position))
}
