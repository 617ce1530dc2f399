import ./grid { Grid }
import ./harbor_file
import ./sketches { conditions, cove, plan_of }
import ./units { Meters }

// Returns the entry and the advice for a candidate that changes the cove's berths like this.
fn wording(before: [Meters], after: [Meters]) -> (Text, Text) {
  file = harbor_file.parse("breakwater mole from 6,5 to 10,5 reflects 0.3\n" + cove)
  today = conditions(before)
  mole = Plan { parts: [Part.new(file.harbor, file.candidates, 0)], berths: conditions(after) }
  (
    entry(title(mole.parts[0], none), file.harbor, today, mole.berths),
    advice(file.harbor, today, mole, budget: none),
  )
}

test "a berth that loses its calm is named, however small the change" {
  (listed, advised) = wording([0.2, 0.3, 0.201], [0.201, 0.1, 0.2])
  expect listed == """
    mole from 6,5 to 10,5 reflects 0.3: 2 of 3 calm
      helps  B  0.300 → 0.100 m  now calm
      helps  C  0.201 → 0.200 m  now calm
      harms  A  0.200 → 0.201 m  no longer calm

    """
  expect advised == """
    Recommended: mole from 6,5 to 10,5 reflects 0.3
    Calm berths: 2 of 3, up from 1
    No longer calm: A
    Close to the limit: C

    """
}

test "changes that don't cross the limit are listed too" {
  (listed, advised) = wording([0.3, 0.5, 0.3], [0.4, 0.3, 0.1])
  expect listed.ends_with("  helps  B  0.500 → 0.300 m\n  harms  A  0.300 → 0.400 m\n")
  expect advised.ends_with("up from 0\nStill rough: A B\n")
  expect wording([0.3, 0.3, 0.3], [0.3, 0.31, 0.3]).0.ends_with("\n  no berth changes much\n")
}

test "each sea is listed with its own numbers" {
  expect seas(harbor_file.parse(cove).harbor) == """
    sea    period  from  height  wavelength
    wind    4.5 s  160°   0.4 m      24.4 m
    ferry     7 s  200°   0.2 m      41.4 m

    """
}

test "each berth's row has its own name, wave, sea and verdict" {
  var today = conditions([0.2, 0.201, 1.5])
  today[1].sea = "ferry"
  expect berths_today(harbor_file.parse(cove).harbor, today) == """
    Calm berths today: 1 of 3, at a limit of 0.2 m
    berth  highest wave  in sea
    A           0.200 m  wind    calm, but close
    B           0.201 m  ferry   rough
    C           1.500 m  wind    rough

    """
}

// The cove, with A as a day berth.
fn cove_with_day_berth() -> Harbor {
  site = harbor_file.parse(cove).harbor
  Harbor.new(site.sizes, site.seas, site.chart, site.berths, day_marks: ['A'])
}

test "a day berth has no row in today's table, and is named below it" {
  expect berths_today(cove_with_day_berth(), conditions([0.1, 0.3])) == """
    Calm berths today: 1 of 2, at a limit of 0.2 m
    berth  highest wave  in sea
    B           0.100 m  wind    calm
    C           0.300 m  wind    rough
    Day berths, not counted: A

    """
}

test "guest berths that come after a day berth keep their own names" {
  site = cove_with_day_berth()
  today = conditions([0.1, 0.3])
  built = plan_of([0], 2, [0.3, 0.2])
  expect entry("wall", site, today, built.berths) == """
    wall: 1 of 2 calm
      helps  C  0.300 → 0.200 m  now calm
      harms  B  0.100 → 0.300 m  no longer calm

    """
  expect advice(site, today, built, budget: none)
    .ends_with("\nNo longer calm: B\nClose to the limit: C\n")
}

test "the advice only says that every berth is calm if none is rough" {
  heights: List<Meters> = [each(0.2, 0.201), each(0.2, 0.201), each(0.2, 0.201)]
  expected = if heights.has(0.201) {
    "No breakwater is recommended: no candidate gives more calm berths and leaves all open.\n"
  } else {
    "No breakwater is needed: every berth is calm today.\n"
  }

  close = [0, 1, 2].filter(index => heights[index] == 0.2).map(index => "ABC"[index..index + 1])
  warning = if close.is_empty() { "" } else { "Close to the limit: {close.join(" ")}\n" }
  expect advice(harbor_file.parse(cove).harbor, conditions(heights), none, budget: none)
    == expected + warning
}

test "a berth is close from a millimeter over four fifths of the limit, once the advice is built" {
  (_, advised) = wording([0.19, 0.3, 0.1], [0.16, 0.161, 0.2])
  expect advised.ends_with("up from 2\nClose to the limit: B C\n")
  expect wording([0.19, 0.3, 0.1], [0.16, 0.1, 0.1]).1.ends_with("up from 2\n")
}

// Keeps each map's heading, and its row 2, which is all water between the cove's walls.
fn cross_sections(printed: Str) -> Text {
  printed.lines().filter(line => line.ends_with("today") or line.starts_with("2 ")).join("\n")
}

test "a sea's own map shows that sea alone, and the usual map shows the highest of them" {
  site = harbor_file.parse(cove).harbor
  west = Grid<Meters>.new(site.chart.area(), cell => if cell.column < 5 { 0.6 } else { 0 })
  east = Grid<Meters>.new(site.chart.area(), cell => if cell.column > 8 { 0.4 } else { 0 })
  patterns = [
    Pattern { sea: site.seas[0], heights: west },
    Pattern { sea: site.seas[1], heights: east },
  ]
  expect cross_sections(maps("today", site, site.chart, patterns, each_sea: true)) == """
    Wave height in sea wind, today
    2 #▒▒▒▒········#
    Wave height in sea ferry, today
    2 #········░░░░#
    """
  expect cross_sections(maps("today", site, site.chart, patterns, each_sea: false)) == """
    Highest wave in any sea, today
    2 #▒▒▒▒····░░░░#
    """
}

test "the arms that are listed are the best five, and every named candidate is listed" {
  file = harbor_file.parse("breakwater mole from 6,5 to 10,5 reflects 0.3\n" + cove)
  mole = Part.new(file.harbor, file.candidates, 0)
  today = conditions([0.3, 0.3, 0.3])
  arms = List.filled_by(7, index => Part {
    ..mole,
    breakwater: Breakwater { ..mole.breakwater, name: "arm-{index}", is_from_search: true },
  })

  tried = Study {
    ranked: ([mole] + arms[..6] + [mole]).map(part => Plan { parts: [part], berths: today }),
    rejected: [arms[6], mole].map(part => study.Rejection { part, cut_off: ["B"] }),
    recommended: none,
  }

  (lists_all, names, ending) = each(
    (
      false,
      "mole arm-0 arm-1 arm-2 arm-3 arm-4 mole mole",
      "\n--all lists 2 more from the search.\n",
    ),
    (true, "mole arm-0 arm-1 arm-2 arm-3 arm-4 arm-5 mole arm-6 mole", ": ruled out, cuts off B\n"),
  )
  listed = candidates(file.harbor, today, tried, lists_all, budget: none)
  expect listed.starts_with("Candidates, best first: 8 solved, 2 ruled out\n")
  expect listed.lines()
      .filter(line => line.contains(" reflects "))
      .map(line => line.cut(' ').0)
      .join(" ")
    == names
  expect listed.ends_with(ending)
}
