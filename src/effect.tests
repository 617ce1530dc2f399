import ./units { Meters }

fn change(before: Meters, after: Meters) -> Effect {
  was = Condition { height: before, sea: "", is_calm: before <= 0.2 }
  now = Condition { height: after, sea: "", is_calm: after <= 0.2 }
  Effect.between(was, now, 0.2)
}

test "each kind of change, at its threshold" {
  expect change(0.201, 0.2) == :calmed and change(0.2, 0.201) == :spoiled
  expect change(0.5, 0.48) == :eased and change(0.5, 0.481) == :unchanged
  expect change(0.1, 0.12) == :worsened and change(0.1, 0.119) == :unchanged
}
