// A candidate or a plan is ruled out if it takes a boat's way out, or its room.
import server/scenarios { run_command }
import ../main { whole_report, with_harbor }

test "a breakwater is ruled out if the only gap that it leaves is a berth" with scenarios {
  bay = """
    cell 1
    depth 4
    limit 0.2
    passage 2
    shore # reflects 0.5
    sea wind period 5 from 180 height 0.3
    breakwater mole from 4,5 to 8,5 reflects 0.4
    map
    ############
    #.A........#
    #..........#
    #..........#
    #..........#
    ####.....BB#
    ............
    """
  report = whole_report("only-gap-is-a-berth", bay)
  expect report.contains("mole from 4,5 to 8,5 reflects 0.4: ruled out, cuts off A\n")
}

test "a boat may start out over its neighbors, and still has a clear way out to lose"
    with scenarios {
  bay = """
    cell 1
    depth 4
    shore # reflects 0.5
    sea wind period 5 from 180 height 0.3
    limit 0.2
    passage 3
    breakwater mole from 3,6 to 8,6 reflects 0.4
    breakwater stub from 3,6 to 5,6 reflects 0.4
    map
    #############
    #ABC........#
    #ABC........#
    #...........#
    #...........#
    #...........#
    ###......DDD#
    .............
    """
  report = whole_report("starts-over-neighbors", bay)
  expect report.contains("stub from 3,6 to 5,6 reflects 0.4: 0 of 4 calm\n")
  expect report.contains("mole from 3,6 to 8,6 reflects 0.4: ruled out, cuts off A B C\n")
}

test "a berth that's rafted behind another only needs some way out" with scenarios {
  bay = """
    cell 1
    depth 4
    shore # reflects 0.5
    sea wind period 5 from 180 height 0.3
    limit 0.1
    passage 1
    breakwater stub from 3,6 to 6,6 reflects 0.4
    breakwater plug from 2,4 to 2,4 reflects 0.4
    map
    ###########
    ##A########
    ##B########
    ##B########
    #.........#
    #.........#
    ###.....###
    ...........
    """
  report = whole_report("rafted-berth", bay)
  expect report.contains("Recommended: stub ")
  expect report.contains("plug from 2,4 to 2,4 reflects 0.4: ruled out, cuts off A B\n")
}

test "a creek is a way out, until it's closed off as the README shows" with scenarios {
  closed = """
    cell 2
    depth 4
    limit 0.2
    passage 4
    shore # reflects 0.9
    shore ~ reflects 0
    sea wind period 4.5 from 160 height 0.4
    breakwater dam from 6,5 to 12,5 reflects 0.3
    map
    ########~~####
    ########..####
    #A...........#
    #............#
    #B...........#
    ######.......#
    ..............
    """
  with_harbor(closed, () => {
    expect run_command("harbor").stdout.contains(": ruled out, cuts off A B\n")
    scenarios.write_file("harbor", closed.replace("~~", ".."))
    expect run_command("harbor").stdout.contains("Recommended: dam ")
  })
}

test "breakwaters that together cut a berth off aren't a plan" with scenarios {
  bay = """
    cell 2
    depth 4
    limit 0.15
    passage 4
    shore # reflects 0.9
    sea wind period 4 from 170 height 0.3
    breakwater west from 2,6 to 7,6 reflects 0.4
    breakwater east from 11,6 to 9,6 reflects 0.4
    breakwater stub from 11,6 to 10,6 reflects 0.4
    map
    ################
    #.A.....B....C.#
    #..............#
    #..............#
    #D............E#
    #..............#
    ##..........####
    ................
    ................
    """
  report = whole_report("together-cut-off", bay, "--budget 100")

  // West and east leave a gap of one cell, where boats need two.
  expect report.contains("3 solved, 0 ruled out\n")
  expect report.contains("west + stub, 16.0 m: 4 of 5 calm\n")
  expect not report.contains("west + east")
}

test "a breakwater is ruled out if it leaves a boat no room to move" with scenarios {
  bay = """
    cell 2
    depth 4
    limit 0.3
    passage 6
    shore # reflects 0.9
    sea s period 4.5 from 180 height 0.3
    search length 4 every 2 reflects 0.3
    breakwater wall from 1,5 to 2,5 reflects 0.3
    map
    ##########
    #AAA#.....
    #AAA#.....
    #AAA#.....
    #AAA......
    #.........
    """
  report = whole_report("no-room", bay)
  expect report.contains("wall from 1,5 to 2,5 reflects 0.3: ruled out, cuts off A\n")
}

test "a day boat keeps its room too, and one that has none today is judged without it"
    with scenarios {
  bay = """
    cell 2
    depth 4
    limit 0.15
    passage 2
    shore # reflects 0.9
    sea s period 4.5 from 180 height 0.3
    day A
    breakwater stern from 1,6 to 2,6 reflects 0.3
    breakwater further from 1,7 to 2,7 reflects 0.3
    breakwater inner from 8,6 to 9,6 reflects 0.3
    map
    ###########
    #AA.B...CC#
    #AA.B..#CC#
    #AA.....CC#
    #.........#
    #........##
    #.........#
    #.........#
    ...........
    """
  report = whole_report("day-boat-keeps-room", bay)
  expect report.contains("stern from 1,6 to 2,6 reflects 0.3: ruled out, cuts off A\n")
  expect report.contains("inner from 8,6 to 9,6 reflects 0.3: 0 of 2 calm\n")
}

test "breakwaters that together leave a boat no room aren't a plan" with scenarios {
  bay = """
    cell 2
    depth 4
    limit 0.5
    passage 2
    shore # reflects 0.9
    sea s period 4.5 from 150 height 0.3
    breakwater south from 1,5 to 2,5 reflects 0.3
    breakwater east from 4,3 to 4,5 reflects 0.3
    map
    #########
    #AA......
    #AA......
    #AA......
    #........
    #........
    #........
    """
  report = whole_report("together-no-room", bay, "--budget 20")
  expect report.contains("2 solved, 0 ruled out\n")
  expect report.contains("no plan was found within 20 m")
}
