import ./sketches { sketch }

// Returns the names of the berths that are cut off.
fn stranded(width: Width, rows: [Str]) -> Text {
  harbor = sketch(rows)
  harbor.berths
    .filter(berth => not cut_off(harbor.chart, width, [], berth.cells).is_empty())
    .map(berth => berth.name)
    .join("")
}

test "a gap has to be as wide as the boat" {
  rows = """
    #...#####
    #.......#
    #.......#
    #A..#..B#
    #########
    """.lines()
  expect stranded(2, rows) == ""
  expect stranded(3, rows) == "B"
  expect stranded(4, rows) == "AB"
}

test "a boat can't slip between cells that touch at a corner" {
  expect stranded(1, [".#.", "#A#", ".#B"]) == "A"
}

test "a boat may use the sea beyond any edge of the map" {
  expect stranded(3, ["..A..", "B.#.C", "..D.."]) == ""
}
