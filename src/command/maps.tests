// Which maps are printed, and what's built on the last of them.
import server/scenarios { run_command }
import ../main { refusal, whole_report, with_harbor }
import ../sketches { cove, three_walls }

test "the recommended candidate is mapped, unless another is asked for" with scenarios {
  mole = "breakwater mole from 6,5 to 10,5 reflects 0.3\n"
  dam = "breakwater dam from 6,5 to 12,5 reflects 0.3\n"
  with_harbor(dam + mole + cove, () => {
    plain = run_command("harbor").stdout
    expect plain.contains("\ndam from 6,5 to 12,5 reflects 0.3: ruled out, cuts off A B C\n")
    expect plain.contains("\nHighest wave in any sea, with mole (●)\n")
    expect plain.ends_with(
      "Recommended: mole from 6,5 to 10,5 reflects 0.3\nCalm berths: 2 of 3, up from 0\nStill rough: C\n"
    )

    dammed = run_command("harbor --show dam --each-sea").stdout
    expect dammed.count("Wave height in sea ") == 4
    expect dammed.count("\n4 #B···········#\n5 ######●●●●●●●#\n") == 2
    expect dammed.count("with dam (●), which is ruled out\n") == 2
    expect dammed.contains("Recommended: mole ")
    expect run_command("harbor --show pier") == refusal("no candidate is named pier")
  })
}

test "a map says that its candidate is ruled out only if that one is" with scenarios {
  mole = "breakwater mole from 6,5 to 10,5 reflects 0.3\n"
  dams =
    "breakwater dam from 6,5 to 12,5 reflects 0.3\nbreakwater slit from 6,5 to 11,5 reflects 0.3\n"
  with_harbor(mole + cove, () => {
    expect run_command("harbor").stdout.contains("with mole (●)\n")
    scenarios.write_file("harbor", dams + mole + cove)
    expect run_command("harbor --show slit").stdout.contains("with slit (●), which is ruled out\n")
  })
}

test "a breakwater that's built across a berth is drawn whole" with scenarios {
  with_harbor("breakwater pier from 9,1 to 12,1 reflects 0.3\n" + cove, () => {
    expect run_command("harbor --show pier").stdout.contains("●●●●#\n")
  })
}

test "each sea gets its own maps, and seas that share a period are printed together"
    with scenarios {
  bay = """
    cell 2
    depth 4
    limit 0.2
    passage 4
    shore # reflects 0.9
    shore : reflects 0.2
    sea wind period 5 from 160 height 0.3
    sea ferry period 7 from 200 height 0.15
    sea gale period 5 from 230 height 0.25
    breakwater mole from 5,5 to 8,5 reflects 0.3
    map
    ###::::#####
    #A.......C.#
    #..........#
    #..........#
    #B.........#
    #####......#
    ............
    """
  report = whole_report("each-sea", bay, "--each-sea")
  expect report.lines().filter(line => line.starts_with("Wave height")).join("\n") == """
    Wave height in sea wind, today
    Wave height in sea gale, today
    Wave height in sea ferry, today
    Wave height in sea wind, with mole (●)
    Wave height in sea gale, with mole (●)
    Wave height in sea ferry, with mole (●)
    """
}

test "each sea's last map has the whole plan built" with scenarios {
  with_harbor(three_walls, () => {
    printed = run_command("harbor --budget 26.5 --each-sea").stdout
    expect printed.contains("\nWave height in sea wind, with west + east + reef (●)\n")
    expect printed.contains("\n6 ###●●●···░░▒●##\n7 ▒▒▒░░░···░░▒▒▒▒\n8 ▒▒░░●●●●●●▒▒▒▒▒\n")
  })
}
