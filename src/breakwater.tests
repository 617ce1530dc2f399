import ./sketches { rock, sketch }

fn between(a: (u8, u8), b: (u8, u8)) -> Breakwater {
  Breakwater {
    name: "",
    start: Cell { column: a.0, row: a.1 },
    end: Cell { column: b.0, row: b.1 },
    reflection: 0.4,
  }
}

test "a breakwater has no gaps, and is the same from either end" (a: (u8, u8), b: (u8, u8)) {
  wall = between(a, b)
  cells = wall.cells()
  expect cells.first() == wall.start and cells.last() == wall.end
  expect between(b, a).cells() == cells.reversed()
  for index in 1..cells.size {
    expect grid.Area.square(cells[index - 1], 1).grown(1).has(cells[index])
  }
}

test "building fills the water on the line, and nothing else" {
  built = between((0, 0), (1, 0)).built_on(sketch(["#.", ".."]).chart)
  expect built.area().cells().map(cell => built.shore_at(cell))
    == [rock, Shore { mark, reflection: 0.4 }, none, none]
}
