// Reads the keeper's character map.
import ./chart { Chart, Shore }
import ./grid { Area, Cell, Grid }
import ./source { Line }

const water_mark = '.'

pub data Berth { name: Text, mark: Char, cells: List<Cell> where not it.is_empty() }

pub fn Berth.is_built_on(self, chart: Chart) -> Bool {
  @cells.any(cell => not chart.is_water(cell))
}

pub fn Berth.is_within(self, cells: Set<Cell>) -> Bool { @cells.all(cell => cells.has(cell)) }

pub data Drawing { chart: Chart, berths: List<Berth> }

fn is_berth_mark(mark: Char) -> Bool { mark is 'A'..='Z' | 'a'..='z' | '0'..='9' }

pub fn is_shore_mark(mark: Char) -> Bool {
  mark is '!'..='~' and mark != water_mark and not is_berth_mark(mark)
}

pub fn parse(rows: [Line], shores: [Shore]) -> Drawing {
  require not rows.is_empty()

  columns = rows[0].text.char_count()
  for row in rows { check_row(row, columns, shores) }

  marks = Grid.new(Area.of_size(columns, rows.size), cell => Char(rows[cell.row].text[cell.column]))
  land =
    Grid<Shore?>.new(marks.area, cell => shores.first_where(shore => shore.mark == marks.at(cell)))
  chart = Chart { shores: land }
  Drawing { chart, berths: numbered(find_berths(marks, chart)) }
}

fn check_row(row: Line, columns: Int, shores: [Shore]) {
  for column, mark in row.text.char_list() {
    if mark == water_mark or is_berth_mark(mark) { continue }
    if not is_shore_mark(mark) {
      fail row.mistake("column {column} isn't water (.), a berth (A-Z, a-z, 0-9) or a shore")
    }

    if not shores.any(shore => shore.mark == mark) {
      fail row.mistake("say how strongly {mark} reflects, as in `shore {mark} reflects 0.9`")
    }
  }

  if row.text.size != columns {
    fail row.mistake("this row's length is {row.text.size}, but the first row's is {columns}")
  }
}

// A berth is a patch of cells that have the same mark and share sides, or corners that no land runs
// through. The berths are sorted by their marks.
fn find_berths(marks: Grid<Char>, chart: Chart) -> List<Berth> {
  var berths = List<Berth>(), taken = Set<Cell>()
  for cell in marks.area.cells() {
    mark = marks.at(cell)
    if not is_berth_mark(mark) or taken.has(cell) { continue }
    cells = patch_at(marks, chart, cell)
    taken.extend(cells)
    berths.push(Berth { name: "{mark}", mark, cells })
  }

  berths.sorted_by(berth => berth.mark)
}

fn patch_at(marks: Grid<Char>, chart: Chart, start: Cell) -> List<Cell> {
  var patch = Set<Cell>(), waiting: List<Cell> = [start]
  while waiting.pop() is some(cell) {
    if patch.has(cell) or not marks.area.has(cell) or marks.at(cell) != marks.at(start) { continue }
    patch.add(cell)
    around = Area.square(cell, 1).grown(1).cells()
    waiting.extend(around.filter(next => not chart.has_land_between(cell, next)))
  }

  patch.keys()
}

// Berths that share a mark become B-1, B-2 and so on.
fn numbered(berths: [Berth]) -> List<Berth> {
  var named = List<Berth>()
  for alike in berths.chunks_by(berth => berth.mark) {
    for index, berth in alike {
      named.push(
        if alike.size == 1 { berth } else { Berth { ..berth, name: "{berth.mark}-{index + 1}" } }
      )
    }
  }

  named
}
