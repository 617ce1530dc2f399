import random
import ./sketches { random_rows, sketch }

// Lists the ends of each arm, on a map whose cells are 2 m.
fn ends(length: Length, spacing: Length, rows: [Str]) -> Text {
  arms([Search { length, spacing, reflection: 0.4 }], sketch(rows).chart, 2)
    .map(arm => "{arm.start.column},{arm.start.row}-{arm.end.column},{arm.end.row}")
    .join(" ")
}

test "a rock has an arm in each direction, and none is too long" {
  rows = ".....\n.....\n..#..\n.....\n.....".lines()
  expect ends(4, 2, rows) == "2,1-2,0 3,1-3,1 3,2-4,2 3,3-3,3 2,3-2,4 1,3-1,3 1,2-0,2 1,1-1,1"
  expect ends(2, 2, rows) == "2,1-2,1 3,2-3,2 2,3-2,3 1,2-1,2"
}

test "an arm stops at land and at the map's edge, and is proposed once" {
  expect ends(50, 2, ["#...#.."]) == "1,0-3,0 5,0-6,0"
}

test "a diagonal arm stops where land touches at a corner, but not for land on one side" {
  expect not ends(50, 2, ["#...", "..#.", ".#..", "...."]).contains("1,1-3,3")
  expect ends(50, 2, ["#...", "..#.", "....", "...."]).contains("1,1-3,3")
  expect ends(50, 2, ["#...", "....", ".#..", "...."]).contains("1,1-3,3")
}

test "arms keep their spacing along the shore" {
  expect ends(2, 6, ["#######", "......."]) == "0,1-0,1 3,1-3,1 6,1-6,1"
}

test "each search gives its arms its own reflection, and only repeats an arm if that differs" {
  searches = [
    Search { length: 2, spacing: 2, reflection: 0.1 },
    Search { length: 4, spacing: 2, reflection: 0.7 },
    Search { length: 6, spacing: 2, reflection: 0.1 },
    Search { length: 2, spacing: 2, reflection: 0.7 },
    Search { length: 3, spacing: 2, reflection: 0.1 },
  ]
  expect arms(searches, sketch(["#...."]).chart, 2)
      .map(arm => "{arm.name}:{arm.end.column}:{arm.reflection}")
    == ["arm-1:1:0.1", "arm-2:2:0.7", "arm-3:3:0.1", "arm-4:1:0.7"]
}

// Describes an arm in the same way from either end.
fn arm_key(a: Cell, b: Cell, reflection: Reflection) -> Text {
  "{[(a.column, a.row), (b.column, b.row)].sorted()} {reflection}"
}

fn squared_millimeters(a: Cell, b: Cell, cell_size: Length) -> Int {
  ((a.column - b.column).pow(2) + (a.row - b.row).pow(2)) * cell_size.units.pow(2)
}

// The README's search, worked out in whole millimeters.
fn plain_arms(search: Search, chart: Chart, cell_size: Length) -> List<Text> {
  var keys = List<Text>()
  for way in grid.Area.of_size(1, 1).grown(1).cells() {
    step = Step { east: way.column, south: way.row }
    var starts = List<Cell>()
    for start in chart.area().cells() {
      shore = start.moved(step, -1)
      if not chart.is_water(start) or chart.is_water(shore) { continue }
      if starts.any(
        other => squared_millimeters(start, other, cell_size) < search.spacing.units.pow(2)
      ) {
        continue
      }

      starts.push(start)

      ray = List.filled_by(
        chart.area().width() + chart.area().height(),
        times => start.moved(step, times),
      )
      size = ray.find_where(cell => {
        passed =
          [Step { east: step.east }, Step { south: step.south }].map(part => cell.moved(part, -1))
        not chart.area().has(cell)
          or not chart.is_water(cell)
          or (cell != start and not passed.any(each => chart.is_water(each)))
          or squared_millimeters(shore, cell, cell_size) > search.length.units.pow(2)
      }) else panic("the ray leaves the map")

      if size > 0 { keys.push(arm_key(start, ray[size - 1], search.reflection)) }
    }
  }

  keys
}

test "the arms are those of a plain search, each once" (seed: u32) {
  var rng = random.new(seed)
  chart = sketch(random_rows(edit rng, "#...")).chart
  cell_size = Length.units(100 * (1 + rng.below(3)))
  searches = List.filled_by(1 + rng.below(3), _ => Search {
    length: Length.units(100 * (1 + rng.below(15))),
    spacing: Length.units(100 * (1 + rng.below(15))),
    reflection: F64(rng.below(3)) / 2.0,
  })

  expect arms(searches, chart, cell_size)
      .map(arm => arm_key(arm.start, arm.end, arm.reflection))
      .sorted()
    == Set.of(searches.flat_map(search => plain_arms(search, chart, cell_size))).keys().sorted()
}
