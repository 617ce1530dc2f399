import ./sketches { sketch }

// Lists the ends of each arm, on a map whose cells are 2 m.
fn ends(length: Length, spacing: Length, rows: [Str]) -> Text {
  arms([Search { length, spacing, reflection: 0.4 }], sketch(rows).chart, 2)
    .map(arm => "{arm.start.column},{arm.start.row}-{arm.end.column},{arm.end.row}")
    .join(" ")
}

test "a rock has an arm in each direction, and none is too long" {
  rows = ".....\n.....\n..#..\n.....\n.....".lines()
  expect ends(4, 2, rows) == "2,1-2,0 3,1-3,1 3,2-4,2 3,3-3,3 2,3-2,4 1,3-1,3 1,2-0,2 1,1-1,1"
  expect ends(2, 2, rows) == "2,1-2,1 3,2-3,2 2,3-2,3 1,2-1,2"
}

test "an arm stops at land and at the map's edge, and is proposed once" {
  expect ends(50, 2, ["#...#.."]) == "1,0-3,0 5,0-6,0"
}

test "arms keep their spacing along the shore" {
  expect ends(2, 6, ["#######", "......."]) == "0,1-0,1 3,1-3,1 6,1-6,1"
}
