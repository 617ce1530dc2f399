// Which cells make up a berth, and which calm berths are named as close to the limit.
import server/scenarios
import ../main { whole_report }

test "a boat that's moored at a slant is one berth, and doesn't outvote two" with scenarios {
  bay = """
    cell 2
    depth 4
    limit 0.15
    passage 6
    shore # reflects 0.9
    sea s period 4.5 from 180 height 0.3
    breakwater west from 1,7 to 10,7 reflects 0.3
    breakwater east from 19,7 to 28,7 reflects 0.3
    map
    ##############################
    #..A....................B.C..#
    #...A...................B.C..#
    #....A..................B.C..#
    #............................#
    #............................#
    #............................#
    #............................#
    #............................#
    #............................#
    #............................#
    #............................#
    #............................#
    #............................#
    #............................#
    #............................#
    """
  report = whole_report("slanting-boat", bay)
  expect report.contains("west from 1,7 to 10,7 reflects 0.3: 1 of 3 calm\n")
  expect report.contains("Recommended: east ")
}

test "marks that touch at a corner are one berth, unless a pier runs between them" with scenarios {
  bay = """
    cell 2
    depth 4
    limit 0.3
    passage 2
    shore # reflects 0.9
    sea s period 4.5 from 180 height 0.3
    map
    ............
    ....#...#...
    ..A#...B#...
    ..#A....B...
    .#..........
    ......CD....
    ......DC....
    ............
    """
  report = whole_report("marks-at-a-corner", bay)
  expect report.contains("""
    A-1         0.130 m  s       calm
    A-2         0.599 m  s       rough
    B           0.468 m  s       rough
    C           0.201 m  s       calm
    D           0.163 m  s       calm
    """)
}

test "a berth that the recommended breakwater only just calms is named as close" with scenarios {
  bay = """
    cell 1
    depth 4
    shore # reflects 0.5
    sea wind period 5 from 180 height 0.3
    limit 0.23
    passage 2
    breakwater mole from 4,5 to 8,5 reflects 0.4
    breakwater stub from 4,5 to 6,5 reflects 0.4
    breakwater longer from 4,5 to 7,5 reflects 0.4
    map
    ############
    #.A........#
    #..........#
    #..........#
    #..........#
    ####.....BB#
    ............
    """
  report = whole_report("only-just-calmed", bay)
  expect report.contains("helps  A  0.314 → 0.187 m  now calm\n")
  expect report.ends_with("Close to the limit: A\n")
}

test "a berth is close at the limit, and not at exactly four fifths of it" with scenarios {
  bay = """
    cell 1
    depth 4
    shore # reflects 0.5
    sea wind period 5 from 180 height 0.3
    limit 0.285
    passage 1
    map
    ############
    #..........#
    #..........#
    #.........C#
    #.D..A.....#
    ####..B....#
    ............
    """
  report = whole_report("edges-of-close", bay)
  expect report.contains("""
    A           0.228 m  wind    calm
    B           0.234 m  wind    calm, but close
    C           0.285 m  wind    calm, but close
    D           0.287 m  wind    rough
    """)
  expect report.ends_with("Close to the limit: B C\n")
}

test "the close berths are the recommended candidate's, whichever is shown" with scenarios {
  bay = """
    cell 1
    depth 4
    shore # reflects 0.5
    sea wind period 5 from 180 height 0.3
    limit 0.3
    passage 2
    breakwater mole from 4,5 to 8,5 reflects 0.4
    breakwater stub from 4,5 to 6,5 reflects 0.4
    map
    ############
    #.A........#
    #..........#
    #..........#
    #..........#
    ####.....BB#
    ............
    """
  report = whole_report("close-with-another-shown", bay, "--show mole")
  expect report.contains("with mole (●), which is ruled out\n")
  expect report.ends_with("Close to the limit: B\n")
}

test "close berths are named even if no breakwater is needed" with scenarios {
  bay = """
    cell 1
    depth 4
    shore # reflects 0.5
    sea wind period 5 from 180 height 0.3
    limit 0.2
    passage 1
    map
    ###########
    ##A########
    ##B########
    ##B########
    #.........#
    #.........#
    ###.....###
    ...........
    """
  report = whole_report("close-with-none-needed", bay)
  expect report.ends_with("every berth is calm today.\nClose to the limit: A B\n")
}
