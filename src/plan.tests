import ./sketches { conditions, plan_of }

test "plans rank by calm berths, length, spoiled berths, the roughest berth and then order" {
  today = conditions([0.1, 0.5, 0.5])
  best_first = [
    plan_of([9], 9, [0.2, 0.2, 0.2]),
    plan_of([8], 3.9, [0.9, 0.1, 0.1]),
    plan_of([7], 4, [0.1, 0.1, 0.8]),
    plan_of([6], 4, [0.3, 0.1, 0.1]),
    plan_of([1, 2], 2, [0.4, 0.1, 0.1]),
    plan_of([1, 10], 2, [0.4, 0.1, 0.1]),
    plan_of([2], 4, [0.4, 0.1, 0.1]),
  ]
  for index in 1..best_first.size {
    expect best_first[index - 1].rank(today) < best_first[index].rank(today)
  }
}
