import ./sketches { rock, sketch }

fn between(a: (u8, u8), b: (u8, u8)) -> Breakwater {
  Breakwater {
    name: "",
    start: Cell { column: a.0, row: a.1 },
    end: Cell { column: b.0, row: b.1 },
    reflection: 0.4,
  }
}

test "a breakwater has no gaps, and is the same from either end" (a: (u8, u8), b: (u8, u8)) {
  wall = between(a, b)
  cells = wall.cells()
  expect cells.first() == wall.start and cells.last() == wall.end
  expect between(b, a).cells() == cells.reversed()
  for index in 1..cells.size {
    expect grid.Area.square(cells[index - 1], 1).grown(1).has(cells[index])
  }
}

test "building fills the water on the line, and nothing else" {
  built = between((0, 0), (1, 0)).built_on(sketch(["#.", ".."]).chart)
  expect built.area().cells().map(cell => built.shore_at(cell))
    == [rock, Shore { mark, reflection: 0.4 }, none, none]
}

// Draws the breakwater on open water, with a slash between the rows.
fn drawn(a: (u8, u8), b: (u8, u8)) -> Text {
  built = between(a, b).built_on(sketch([".....", ".....", "....."]).chart)
  marks = built.area().cells().map(cell => if built.is_water(cell) { "." } else { "#" })
  marks.chunks(5).map(row => row.join("")).join("/")
}

test "a slanting breakwater takes the nearest cells, and a tie goes east or south" {
  expect drawn((0, 0), (3, 1)) == "##.../..##./....."
  expect drawn((0, 1), (3, 0)) == "..##./##.../....."
  expect drawn((0, 0), (4, 2)) == "#..../.##../...##"
  expect drawn((0, 0), (1, 2)) == "#..../.#.../.#..."
  expect drawn((2, 1), (2, 1)) == "...../..#../....."
}

const open_sea = Chart { shores: grid.Grid<Shore?>.new(grid.Area.of_size(1, 1), _ => none) }

test "a length is the cells times their size times the slant, rounded up to a tenth" {
  expect between((3, 6), (5, 6)).length(open_sea, 2) == 6
  expect between((12, 6), (10, 4)).length(open_sea, 2) == 8.5
  expect between((9, 7), (13, 4)).length(open_sea, 0.7) == 4.4
  expect between((2, 2), (2, 2)).length(open_sea, 0.001) == 0.1
  expect between((2, 2), (2, 2)).length(open_sea, 0.101) == 0.2
}

test "a length that's exactly a tenth isn't rounded up" {
  expect between((0, 0), (2, 0)).length(open_sea, 0.1) == 0.3
  expect between((0, 0), (0, 6)).length(open_sea, 1.1) == 7.7
  expect between((0, 0), (4, 3)).length(open_sea, 0.08) == 0.5
  expect between((0, 0), (240, 180)).length(open_sea, 100_000) == 30_125_000
}

test "land that a breakwater crosses isn't paid for, but sets its slant" {
  chart = sketch(["#.#", ".#.", "..."]).chart
  expect between((0, 0), (2, 0)).length(chart, 2) == 2
  expect between((0, 0), (2, 2)).length(chart, 2) == 2.9
}
