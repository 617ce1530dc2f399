import ./sketches { sketch }

// Says whether the boat A has room.
fn can_move(rows: [Str]) -> Bool {
  drawn = sketch(rows)
  moored = Set.of(drawn.berths.flat_map(berth => berth.cells))
  can_move_off(drawn.chart, moored, drawn.berths[0].cells)
}

test "a boat needs its own length ahead of it, or its own width beside it" {
  expect can_move(["######", "#AA..#", "######"])
  expect not can_move(["#####", "#AA.#", "#####"])
  expect can_move(["####", "#AA#", "#..#", "####"])
  expect not can_move(["####", "#AA#", "#.##", "####"])
}

test "a boat may slide beyond the map, but not over another berth with any mark" {
  expect can_move(["####", "#AA.", "####"])
  expect not can_move(["#####", each("#AAB.", "#AA.A"), "#####"])
}

test "a post that a boat bends around is in its way" {
  expect can_move(["#######", "#AAA...", "#A.A...", "#######"])
  expect not can_move(["#######", "#AAA...", "#A#A...", "#######"])
}
