// Which breakwaters are built together within a budget, and what's said about them.
import server/scenarios { run_command }
import ../main { whole_report, with_harbor }
import ../sketches { cove, three_walls }

test "a candidate that's over budget is listed with its length, but not recommended"
    with scenarios {
  mole = "breakwater mole from 6,5 to 10,5 reflects 0.3\n"
  dam = "breakwater dam from 6,5 to 12,5 reflects 0.3\n"
  with_harbor(dam + mole + cove, () => {
    short = run_command("harbor --budget 9.999").stdout
    expect short.contains("\nmole from 6,5 to 10,5 reflects 0.3, 10.0 m: 2 of 3 calm\n")
    expect short.contains(
      "\ndam from 6,5 to 12,5 reflects 0.3, 14.0 m: ruled out, cuts off A B C\n"
    )
    expect short.ends_with(": no plan was found within 9.999 m that gives more calm berths.\n")

    enough = run_command("harbor --budget 10").stdout
    expect enough.contains("\nPlans within 10 m, best first\n\nmole, 10.0 m: 2 of 3 calm\n")
    expect enough.ends_with("""
      Recommended: mole from 6,5 to 10,5 reflects 0.3, 10.0 m
      Length: 10.0 m of 10 m
      Calm berths: 2 of 3, up from 0
      Still rough: C

      """)

    scenarios.write_file("harbor", mole + cove.replace("limit 0.2", "limit 5"))
    expect run_command("harbor --budget 10").stdout
      .ends_with("\nNo breakwater is needed: every berth is calm today.\n")
  })
}

test "a plan may use the whole budget, and shorter ones are listed after it" with scenarios {
  report = whole_report("whole-budget", three_walls, "--budget 26.5")
  expect report.contains("Length: 26.5 m of 26.5 m\n")
  expect report.contains("east + reef, 20.5 m: 4 of 5 calm\n")
  expect report.contains("reef, 12.0 m: 3 of 5 calm\n")
  expect report.contains("west, 6.0 m: 2 of 5 calm\n")
}

test "a plan that's a millimeter over budget isn't tried, and one candidate can be shown"
    with scenarios {
  report = whole_report("millimeter-over-budget", three_walls, "--budget 26.499 --show west")
  expect report.contains("Length: 20.5 m of 26.499 m\n")
  expect report.contains("with west (●)\n")
}

// Neither of these calms a berth alone. They share a cell, and come to 8.6 m.
const hook_and_mole = """
  cell 0.7
  depth 4
  limit 0.15
  passage 1.4
  shore # reflects 0.9
  sea wind period 3.5 from 160 height 0.3
  breakwater hook from 9,7 to 13,4 reflects 0.2
  breakwater mole from 2,7 to 9,7 reflects 1
  map
  #################
  #A......B....C..#
  #...............#
  #...............#
  #...............#
  #D..............#
  #...............#
  ####...........##
  .................
  .................
  """

test "crossing breakwaters are each paid for, and may gain only together" with scenarios {
  report = whole_report("gain-only-together", hook_and_mole, "--budget 8.6")
  expect report.contains("hook from 9,7 to 13,4 reflects 0.2, 4.4 m: 0 of 4 calm\n")
  expect report.contains("mole from 2,7 to 9,7 reflects 1, 4.2 m: 0 of 4 calm\n")
  expect report.contains("hook + mole, 8.6 m: 3 of 4 calm\n")
}

test "if no plan within the budget gains, none is listed or mapped" with scenarios {
  report = whole_report("no-plan-gains", hook_and_mole, "--budget 8.5")
  expect report.contains("no plan was found within 8.5 m")
  expect not report.contains("Plans within") and not report.contains("●")
}

test "with no candidates, a budget finds no plan" with scenarios {
  bay = """
    cell 2
    depth 4
    limit 0.2
    passage 4
    shore # reflects 0.9
    shore : reflects 0.2
    sea wind period 5 from 160 height 0.3
    map
    ###::::#####
    #A.......C.#
    #..........#
    #..........#
    #B.........#
    #####......#
    ............
    """
  report = whole_report("no-candidates-with-budget", bay, "--budget 20")
  expect report.contains("There are no candidates to try.")
  expect report.contains("no plan was found within 20 m")
}

test "if every berth is calm today, a budget lists no plan" with scenarios {
  bay = """
    cell 2
    depth 4
    limit 0.7
    passage 2
    shore # reflects 0.9
    sea s period 4.5 from 180 height 0.3
    breakwater mole from 1,4 to 3,4 reflects 0.3
    search length 4 every 8 reflects 0.3
    map
    #########
    #.A...B.#
    #.......#
    #.......#
    #.......#
    #.......#
    """
  report = whole_report("calm-today-with-budget", bay, "--budget 100")
  expect report.contains("No breakwater is needed")
  expect not report.contains("Plans within")
}

test "the spoiled and the close berths are those of the whole plan" with scenarios {
  bay = """
    cell 2
    depth 4
    limit 0.15
    passage 4
    shore # reflects 0.9
    sea wind period 5 from 210 height 0.3
    breakwater west from 3,6 to 6,6 reflects 0.4
    breakwater east from 13,6 to 10,5 reflects 0.4
    breakwater reef from 5,8 to 10,8 reflects 0.4
    map
    ##################
    #A........B...C..#
    #................#
    #................#
    #D..............E#
    #................#
    ###...........####
    ..................
    ..................
    """
  report = whole_report("spoiled-by-whole-plan", bay, "--budget 25")
  expect report.ends_with("No longer calm: A\nClose to the limit: D\n")
}

test "a breakwater that isn't needed is left out, which may give a plan that no round tried"
    with scenarios {
  bay = """
    cell 2
    depth 4
    limit 0.15
    passage 4
    shore # reflects 0.5
    sea wind period 5 from 210 height 0.3
    search length 4 every 8 reflects 0.3
    map
    ###############
    #..A..B......C#
    #.............#
    #.............#
    #D............#
    #.............#
    ###..........##
    ...............
    ...............
    """
  report = whole_report("one-left-out", bay, "--budget 100")
  expect report.contains("arm-12 + arm-15, 8.0 m: 3 of 4 calm\n")
}
