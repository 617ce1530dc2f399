// Helpers that the tests of several modules share.
import random
import ./breakwater { Breakwater }
import ./chart { Shore }
import ./drawing { Drawing }
import ./grid { Cell }
import ./plan { Part, Plan }
import ./source
import ./survey { Condition }
import ./units { Extent, Meters }

pub const rock = Shore { mark: '#', reflection: 0.9 }

pub fn sketch(rows: [Str]) -> Drawing { drawing.parse(source.lines(rows.join("\n")), [rock]) }

pub fn neighbors(cell: Cell) -> List<Cell> { grid.sides.map(side => cell.moved(side)) }

// Returns a map of up to 7 by 7 cells, each with one of the marks.
pub fn random_rows(edit rng: random.Rng, marks: Str) -> List<Text> {
  columns = 1 + rng.below(7)
  List.filled_by(1 + rng.below(7), _ => {
    List.filled_by(columns, _ => "{Char(marks[rng.below(marks.size)])}").join("")
  })
}

// A small basin that opens to the south. A and B lie behind its wall, and C faces the entrance.
pub const cove = """
  cell 2
  depth 4
  limit 0.2
  passage 4  // two cells
  shore # reflects 0.9
  shore : reflects 0.2
  sea wind period 4.5 from 160 height 0.4
  sea ferry period 7 from 200 height 0.2
  map
  ##::::::::####
  #A.........C.#
  #............#
  #............#
  #B...........#
  ######.......#
  ..............
  ..............
  """

// Each of its walls calms some berths, and it takes all three, or 26.5 m, to calm all five.
pub const three_walls = """
  cell 2
  depth 4
  limit 0.15
  passage 4
  shore # reflects 0.5
  sea wind period 4.5 from 150 height 0.3
  breakwater west from 3,6 to 5,6 reflects 0.4
  breakwater east from 12,6 to 10,4 reflects 0.4
  breakwater reef from 4,8 to 9,8 reflects 0.4
  map
  ###############
  #.A....B....C.#
  #.............#
  #.............#
  #D...........E#
  #.............#
  ###..........##
  ...............
  ...............
  """

// Berths with these waves, judged by the cove's limit.
pub fn conditions(heights: [Meters]) -> List<Condition> {
  heights.map(height => Condition { height, sea: "wind", is_calm: height <= 0.2 })
}

// A plan of the candidates at these places, each of this length, that leaves these waves.
pub fn plan_of(places: [Int], length: Extent, heights: [Meters]) -> Plan {
  corner = Cell { column: 0, row: 0 }
  breakwater = Breakwater { name: "wall", start: corner, end: corner, reflection: 0.4 }
  Plan {
    parts: places.map(place => Part { place, breakwater, length }),
    berths: conditions(heights),
  }
}
