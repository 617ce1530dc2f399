import ./sketches { rock, sketch }
import ./source { Mistake }

test "berths are water, and so is everything beyond the map" {
  land = sketch(["#.A", "..#"]).chart
  expect land.area().grown(2).cells().filter(cell => not land.is_water(cell))
    == [Cell { column: 0, row: 0 }, Cell { column: 2, row: 1 }]
  expect land.shore_at(Cell { column: 2, row: 1 }) == rock
}

test "marks that share a side make one berth, and separate ones are numbered" {
  berths = sketch(["BBA..B", ".B..B."]).berths
  expect berths.map(berth => "{berth.name}:{berth.cells.size}").join(" ") == "A:1 B-1:3 B-2:1 B-3:1"
}

fn refusal(rows: [Str]) -> Text {
  _ = sketch(rows) catch Mistake(mistake) { return mistake.describe() }
  "accepted"
}

test "a mistake in the map is refused, with its line" {
  expect refusal(["...", ".."]) == "line 2: this row's length is 2, but the first row's is 3"
  expect refusal([".=."]) == "line 1: say how strongly = reflects, as in `shore = reflects 0.9`"
  expect refusal(["...", each(". .", ".Å.", ".\t.")])
    == "line 2: column 1 isn't water (.), a berth (A-Z, a-z, 0-9) or a shore"
}
