// A day berth's waves don't count, but its boat has to get out like any other.
import server/scenarios { run_command }
import ../main { refusal, whole_report, with_harbor }
import ../sketches { three_walls }

// The day lines start at line 5.
fn three_walls_with(day_lines: Str) -> Text {
  three_walls.replace("shore #", "{day_lines}\nshore #")
}

test "the breakwater is chosen for the guest berths alone" with scenarios {
  report = whole_report("breakwater-for-guests", three_walls_with("day A B"))

  // With no day berths, it would be the reef.
  expect report.contains("Recommended: east ")
}

test "a plan is chosen for the guest berths alone" with scenarios {
  report = whole_report("plan-for-guests", three_walls_with("day A"), "--budget 26.5")

  // Only A needs the west wall.
  expect report.contains("east + reef, 20.5 m: 4 of 4 calm\n")
}

test "a day berth that loses its calm isn't named or counted" with scenarios {
  report = whole_report("day-berth-loses-calm", three_walls_with("day E"))
  expect report.contains("Calm berths: 3 of 4, up from 0\n")
  expect not report.contains("harms  E") and not report.contains("No longer calm")
}

test "no breakwater is needed if the guest berths are calm" with scenarios {
  report = whole_report("guests-are-calm", three_walls_with("day D C B A"))
  expect report.ends_with("No breakwater is needed: every berth is calm today.\n")
}

test "day berths are named in the table's order, and keep their marks on the maps" with scenarios {
  report = whole_report(
    "day-berths-named",
    three_walls_with("day a B\nday B  // the fuel dock").replace("C.#", "a.#").replace("#D", "#B"),
    "--show east",
  )
  expect report.contains("Day berths, not counted: B-1 B-2 a\n")
  expect report.contains("1 #▒A▒░▒▒B▒▒░░a░#\n")
}

// Leaves out the maps, and the line that names the day berths.
fn without_marks(printed: Str) -> List<Str> {
  printed.lines()
    .filter(line => line != "" and not line[0].is_digit() and not line.starts_with("Day berths"))
}

// None of these walls is in any boat's way, so only the waves could tell the two harbors apart.
test "whichever berths are day berths, the findings are those with their letters rubbed out"
    with scenarios {
  set_time_limit(120s)
  chosen = each(1..31)
  letters =
    [0, 1, 2, 3, 4].filter(bit => ((chosen >> bit) & 1) == 1).map(bit => "ABCDE"[bit..bit + 1])
  var rubbed_out: Text = three_walls
  for letter in letters { rubbed_out = rubbed_out.replace(letter, ".") }

  with_harbor(three_walls_with("day {letters.join(" ")}"), () => {
    scenarios.write_file("rubbed-out", rubbed_out)
    for options in ["", "--budget 26.5"] {
      run = run_command("harbor {options}")
      expect run.exit_code == 0
      expect without_marks(run.stdout) == without_marks(run_command("rubbed-out {options}").stdout)
    }
  })
}

test "a day berth isn't cut off or built on, and is no way out for a guest" with scenarios {
  bay = """
    cell 1
    depth 4
    limit 0.2
    passage 2
    day B C
    shore # reflects 0.5
    sea wind period 5 from 180 height 0.3
    breakwater mole from 4,5 to 8,5 reflects 0.4
    breakwater pen from 8,1 to 10,3 reflects 0.4
    breakwater pier from 10,5 to 10,5 reflects 0.4
    map
    ############
    #.A.......C#
    #..........#
    #..........#
    #..........#
    ####.....BB#
    ............
    """
  with_harbor(bay, () => {
    expect run_command("harbor").stdout.contains("""
      mole from 4,5 to 8,5 reflects 0.4: ruled out, cuts off A C

      pen from 8,1 to 10,3 reflects 0.4: ruled out, cuts off C

      pier from 10,5 to 10,5 reflects 0.4: ruled out, cuts off B

      No breakwater is recommended
      """)
  })
}

test "a wrong day line is refused with its number, and so is a harbor with no guest berth"
    with scenarios {
  (text, message) = each(
    (
      three_walls_with("day A b"),
      "line 5: expected a berth's mark, as it's drawn on the map, but found `b`",
    ),
    (
      three_walls_with("day A\nday B-1").replace("C.#", "a.#").replace("#D", "#B"),
      "line 6: expected a berth's mark, as it's drawn on the map, but found `B-1`",
    ),
    (
      three_walls_with("day A B C\nday D E"),
      "there's no guest berth, since every berth is a day berth",
    ),
  )
  with_harbor(text, () => { expect run_command("harbor") == refusal(message) })
}
