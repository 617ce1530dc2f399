// The arms that a search adds to the candidates, and how they fare beside the named breakwaters.
import random
import server/scenarios { run_command }
import ../harbor_file
import ../main { whole_report, with_harbor }
import ../model
import ../sites
import ../sketches { cove }
import ../units { Length }

test "a search lists its five best arms, or all, beside the keeper's own" with scenarios {
  set_time_limit(120s)
  lines = "search length 10 every 12 reflects 0.3\nbreakwater stub from 6,5 to 6,5 reflects 1\n"
  with_harbor(lines + cove, () => {
    arms = harbor_file.parse(lines + cove).candidates.size - 1
    brief = run_command("harbor").stdout
    expect brief.count("\narm-") == 5 and brief.contains("\nstub from ")
    expect brief.contains("--all lists {arms - 5} more") and brief.contains("Recommended: arm-")
    expect run_command("harbor --all").stdout.count("\narm-") == arms
  })
}

test "all the arms include those that are ruled out, with the berths that they cut off"
    with scenarios {
  bay = """
    cell 2
    depth 4
    limit 0.2
    passage 4
    shore # reflects 0.9
    shore : reflects 0.2
    sea wind period 5 from 160 height 0.3
    search length 8 every 20 reflects 0.3
    map
    ###::::#####
    #A.......C.#
    #..........#
    #..........#
    #B.........#
    #####......#
    ............
    """
  report = whole_report("all-arms", bay, "--all")
  expect report.contains("arm-1 from 1,4 to 1,1 reflects 0.3: ruled out, cuts off A B\n")
  expect report.count("\narm-") == 8 and not report.contains("--all lists")
}

test "a diagonal arm stops at a slanting pier" with scenarios {
  bay = """
    cell 2
    depth 4
    limit 0.2
    passage 2
    shore # reflects 0.9
    sea s period 5 from 45 height 0.3
    search length 24 every 2 reflects 0.3
    map
    #.......
    ......#.
    .....#..
    ....#...
    A..#....
    ..#.....
    ........
    """
  report = whole_report("arm-stops-at-pier", bay, "--budget 50 --show arm-13")
  expect report.contains("arm-13 from 1,1 to 3,3 reflects 0.3, 8.5 m")
}

test "a search doesn't lose the plan that the named breakwaters make together" with scenarios {
  set_time_limit(120s)
  bay = """
    cell 2
    depth 4
    limit 0.05
    passage 6
    shore # reflects 0.9
    sea s period 4.5 from 180 height 0.3
    breakwater west from 1,16 to 19,16 reflects 0.3
    breakwater east from 10,11 to 28,11 reflects 0.3
    search length 10 every 4 reflects 0.3
    map
    ##############################
    #.....A.......B.......C......#
    #............................#
    #............................#
    #............................#
    #............................#
    #............................#
    #............................#
    #............................#
    #............................#
    #............................#
    #............................#
    #............................#
    #............................#
    #............................#
    #............................#
    #............................#
    #............................#
    """
  report = whole_report("named-plan-survives", bay, "--budget 80")
  expect report.contains("west + east, 76.0 m: 3 of 3 calm\n")
  expect report.contains("west + arm-31, 43.7 m: 1 of 3 calm\n")
}

test "the named breakwaters' plan wins if it calms as many berths and is shorter" with scenarios {
  bay = """
    cell 2
    depth 4
    limit 0.05
    passage 2
    shore # reflects 0.9
    sea wind period 5 from 150 height 0.3
    breakwater west from 1,3 to 3,3 reflects 0
    breakwater east from 3,7 to 8,7 reflects 0.3
    breakwater spur from 3,5 to 8,5 reflects 0.3
    search length 6 every 4 reflects 0.3
    map
    ##########
    #.A..B..C#
    #........#
    #........#
    #........#
    #........#
    #........#
    #........#
    """
  report = whole_report("named-plan-is-shorter", bay, "--budget 36")

  // The rounds of all the candidates calm all three too, but with a longer plan.
  expect report.contains("west + spur, 18.0 m: 3 of 3 calm\n")
  expect report.contains("Length: 18.0 m of 36 m\n")
}

test "a shorter plan is listed even if only the named breakwaters' rounds tried it" with scenarios {
  bay = """
    cell 2
    depth 4
    limit 0.02
    passage 2
    shore # reflects 0.9
    sea wind period 5 from 165 height 0.3
    breakwater west from 1,3 to 5,3 reflects 0.2
    breakwater east from 3,5 to 8,5 reflects 0.2
    breakwater spur from 1,7 to 6,7 reflects 0.3
    search length 4 every 4 reflects 0.3
    map
    ##########
    #.A..B..C#
    #........#
    #........#
    #........#
    #........#
    #........#
    #........#
    """
  report = whole_report("named-plan-is-listed", bay, "--budget 40")
  expect report.contains("west + east, 22.0 m: 2 of 3 calm\n")
}

// Returns how many berths are calm once the keeper has followed the advice.
fn calm_as_advised(site: model.Site, budget: Length) -> Int {
  scenarios.write_file("harbor", site.file())
  lines = run_command("harbor --budget {budget}").stdout.lines()
  last = lines.last_where(line => line.starts_with("Calm berths")) else panic("there's no report")
  last.words().filter_map(word => word.to_int())[0]
}

test "adding a search never leaves fewer calm berths" (seed: u32) with scenarios {
  set_time_limit(120s)
  var rng = random.new(seed), site = sites.random_chicane(edit rng)
  budget = Length.units(1000 * (24 + rng.below(8)))
  with_harbor("", () => {
    before = calm_as_advised(site, budget)
    sites.add_search(edit site, edit rng)
    expect calm_as_advised(site, budget) >= before
  })
}
