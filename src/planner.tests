import ./harbor_file
import ./sketches { conditions, cove, plan_of }

test "a plan is listed only if it gains, and is shorter than the better ones" {
  best_first = [
    plan_of([0], 8, [0.1, 0.1, 0.1]),
    plan_of([1], 9, [0.1, 0.1, 0.1]),
    plan_of([2], 7.9, [0.1, 0.1, 0.5]),
    plan_of([3], 7.9, [0.1, 0.1, 0.6]),
    plan_of([4], 1, [0.5, 0.1, 0.5]),
  ]
  expect ever_shorter(best_first, conditions([0.1, 0.5, 0.5])) == [best_first[0], best_first[2]]
}

test "a proposal keeps the candidates' order, has none twice, and is made once" {
  plans = [plan_of([1, 3], 2, []), plan_of([0, 3], 2, [])]
  planner = Planner { harbor: harbor_file.parse(cove).harbor, today: [], candidates: [], budget: 1 }
  proposals = planner.extensions(plans, plan_of([3, 2, 1, 0], 2, []).parts)
  expect proposals.map(parts => "{parts.map(part => part.place)}")
    == ["[1, 2, 3]", "[0, 1, 3]", "[0, 2, 3]"]
}

test "breakwaters are left out until each one is needed, and what's tried on the way is kept" {
  walls = """
    breakwater west from 0,7 to 0,7 reflects 0.3
    breakwater mole from 6,5 to 10,5 reflects 0.3
    breakwater post from 2,7 to 3,7 reflects 0.3

    """
  file = harbor_file.parse(walls + cove)
  today = Plan.new(file.harbor, []).berths
  parts = List.filled_by(3, place => Part.new(file.harbor, file.candidates, place))
  planner = Planner { harbor: file.harbor, today, candidates: file.candidates, budget: 16 }
  Outcome { best, tried } = planner.trimmed(Plan.new(file.harbor, parts))
  expect best.name() == "mole"
  expect tried.map(each => each.name())
    == ["mole + post", "west + post", "west + mole", "mole", "west"]
}
