// Cells, and a rectangle that has a value for each.

// Columns count east and rows count south, from 0 at the map's northwest corner.
pub data Cell { column: Int, row: Int }

pub data Step { east: Int = 0, south: Int = 0 }

pub const sides = [Step { south: -1 }, Step { east: 1 }, Step { south: 1 }, Step { east: -1 }]

pub fn Cell.moved(self, step: Step, times: Int = 1) -> Cell {
  Cell { column: @column + step.east * times, row: @row + step.south * times }
}

// A rectangle of cells, which ends just before `right` and `bottom`.
pub data Area { left: Int, top: Int, right: Int, bottom: Int }

pub fn Area.of_size(columns: Int, rows: Int) -> Area {
  Area { left: 0, top: 0, right: columns, bottom: rows }
}

pub fn Area.square(northwest: Cell, side: Int) -> Area {
  Cell { column, row } = northwest
  Area { left: column, top: row, right: column + side, bottom: row + side }
}

pub fn Area.width(self) -> Int { @right - @left }
pub fn Area.height(self) -> Int { @bottom - @top }

pub fn Area.has(self, cell: Cell) -> Bool {
  @left <= cell.column < @right and @top <= cell.row < @bottom
}

pub fn Area.grown(self, margin: Int) -> Area {
  Area {
    left: @left - margin,
    top: @top - margin,
    right: @right + margin,
    bottom: @bottom + margin,
  }
}

pub fn Area.overlap(self, other: Area) -> Area {
  Area {
    left: max(@left, other.left),
    top: max(@top, other.top),
    right: min(@right, other.right),
    bottom: min(@bottom, other.bottom),
  }
}

// The line of its cells that lies along one of the four `sides`.
pub fn Area.edge(self, side: Step) -> Area {
  Area {
    left: if side.east > 0 { @right - 1 } else { @left },
    top: if side.south > 0 { @bottom - 1 } else { @top },
    right: if side.east < 0 { @left + 1 } else { @right },
    bottom: if side.south < 0 { @top + 1 } else { @bottom },
  }
}

// Lists the cells in reading order.
pub fn Area.cells(self) -> List<Cell> {
  claim every cell: Cell { result.has(cell) == @has(cell) }

  var cells = List<Cell>()
  for row in @top..@bottom {
    for column in @left..@right { cells.push(Cell { column, row }) }
  }

  cells
}

pub fn Area.all(self, holds: fn(Cell) -> Bool) -> Bool {
  claim result == every cell: Cell {
    if @has(cell) { holds(cell) }
  }

  if @left >= @right { return true }  // It may still have many rows.
  for row in @top..@bottom {
    for column in @left..@right {
      if not holds(Cell { column, row }) { return false }
    }
  }

  true
}

pub type Grid<T> { pub readonly area: Area, rows: List<List<T>> }
  claim @rows.size == @area.bottom - @area.top
  claim every row in @rows { row.size == @area.right - @area.left }

pub fn Grid.new<T: Copy>(area: Area, value_at: fn(Cell) -> T) -> Grid<T> {
  claim result.area == area
  claim every cell: Cell {
    if area.has(cell) and value_at(cell) returns value { identical(result.at(cell), value) }
  }

  rows = List.filled_by(area.height(), south => {
    List.filled_by(area.width(), east => value_at(Cell {
      column: area.left + east,
      row: area.top + south,
    }))
  })

  Grid { area, rows }
}

pub fn Grid.at<T: Copy>(self, cell: Cell) -> T {
  @rows[cell.row - @area.top][cell.column - @area.left]
}

pub fn Grid.set<T: Copy>(edit self, cell: Cell, take value: T) {
  claim @area == old @area
  claim every other: Cell {
    if @area.has(other) {
      identical(@at(other), if other == cell { old value } else { (old self).at(other) })
    }
  }

  @rows[cell.row - @area.top][cell.column - @area.left] = value
}

test "each cell keeps its own value, in an area that doesn't start at 0" {
  area = Area.of_size(3, 2).grown(1)
  grid = Grid.new(area, cell => cell)
  expect area.cells().size == 20 and area.cells().all(cell => grid.at(cell) == cell)
}
