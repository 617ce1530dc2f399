import random
import ./sketches { neighbors, random_rows, rock, sketch }
import ./source { Mistake }

test "berths are water, and so is everything beyond the map" {
  land = sketch(["#.A", "..#"]).chart
  expect land.area().grown(2).cells().filter(cell => not land.is_water(cell))
    == [Cell { column: 0, row: 0 }, Cell { column: 2, row: 1 }]
  expect land.shore_at(Cell { column: 2, row: 1 }) == rock
}

fn sizes(rows: [Str]) -> Text {
  sketch(rows).berths.map(berth => "{berth.name}:{berth.cells.size}").join(" ")
}

test "marks that share a side or a corner make one berth, and separate ones are numbered" {
  expect sizes(["BBA..B", ".B..B."]) == "A:1 B-1:3 B-2:2"
  expect sizes(["BBA.#B", ".B..B."]) == "A:1 B-1:3 B-2:2"
  expect sizes(["BBA.#B", ".B..B#"]) == "A:1 B-1:3 B-2:1 B-3:1"
}

test "every letter and digit is a berth, and those with one mark are numbered in reading order" {
  expect sketch([".zaZA90", "a......"]).berths.map(berth => "{berth.name}@{berth.cells[0].column}")
    == ["0@6", "9@5", "A@4", "Z@3", "a-1@2", "a-2@0", "z@1"]
}

// They have one mark, and a way leads from one to the other across at most one cell of water.
fn are_joined(marks: Grid<Char>, a: Cell, b: Cell) -> Bool {
  marks.at(a) == marks.at(b)
    and Area.square(a, 1).grown(1).has(b)
    and neighbors(a).any(via => via == b or (neighbors(b).has(via) and marks.at(via) != '#'))
}

// Returns all the cells that a chain of joined ones leads to.
fn plain_patch(marks: Grid<Char>, start: Cell) -> Set<Cell> {
  var patch = Set.of([start])
  while marks.area.cells().first_where(cell => {
    not patch.has(cell) and patch.any(known => are_joined(marks, known, cell))
  }) is some(next) {
    patch.add(next)
  }

  patch
}

test "each marked cell is in one berth, with just the cells that are joined to it" (seed: u32) {
  var rng = random.new(seed)
  rows = random_rows(edit rng, ["AAAB.#", "AAB.###"][rng.below(2)])
  Drawing { chart, berths } = sketch(rows)
  marks = Grid.new(chart.area(), cell => Char(rows[cell.row][cell.column]))
  expect berths.flat_map(berth => berth.cells).sorted_by(cell => (cell.row, cell.column))
    == marks.area.cells().filter(cell => marks.at(cell) is 'A' | 'B')
  expect Set.of(berths.map(berth => berth.name)).size == berths.size
  for berth in berths {
    expect berth.cells.all(cell => marks.at(cell) == berth.mark)
    expect Set.of(berth.cells) == plain_patch(marks, berth.cells[0])
  }
}

fn refusal(rows: [Str]) -> Text {
  _ = sketch(rows) catch Mistake(mistake) { return mistake.describe() }
  "accepted"
}

test "a mistake in the map is refused, with its line" {
  expect refusal(["...", ".."]) == "line 2: this row's length is 2, but the first row's is 3"
  expect refusal([".=."]) == "line 1: say how strongly = reflects, as in `shore = reflects 0.9`"
  expect refusal(["...", each(". .", ".Å.", ".\t.")])
    == "line 2: column 1 isn't water (.), a berth (A-Z, a-z, 0-9) or a shore"
}
