// Runs the real main on a simulated machine. The tests that do so are in command/, by subject.
import random
import server/scenarios { CommandResult, run_command }
import ./model
import ./sketches { cove, three_walls }

pub fn with_harbor(text: Str, scene: fn()) {
  scenarios.run(main, autostart: false, files: [("harbor", text)], scene)
}

pub fn refusal(message: Str) -> CommandResult {
  CommandResult { exit_code: 1, stderr: "calm-berths: {message}\n" }
}

const saved_reports = embed "command/reports/"

// Checks all that the command prints against command/reports/NAME.txt. It returns that report, so
// that a test can point out the lines that it's about.
pub fn whole_report(name: Str, text: Str, options: Str = "") -> Text {
  (_, saved) = saved_reports.first_where(((file, _)) => file == "{name}.txt")
    else panic("no report is saved under that name")
  stdout = saved.utf8_lossy()
  with_harbor(text, () => {
    expect run_command("harbor {options}") == CommandResult { exit_code: 0, stdout }
  })

  stdout
}

fn expect_report(text: Str, stdout: Str, options: Str = "") {
  with_harbor(text, () => {
    expect run_command("harbor {options}") == CommandResult { exit_code: 0, stdout }
  })
}

test "short waves are refused, and the cell size that's asked for is accepted" with scenarios {
  with_harbor(cove.replace("cell 2", "cell 5"), () => {
    expect run_command("harbor") == refusal(
      "the waves of sea wind are 24.444 m long, which is less than 10 cells. "
        + "Redraw the map with cells of at most 2.444 m"
    )

    scenarios.write_file("harbor", cove.replace("cell 2", "cell 2.444"))
    expect run_command("harbor").stdout.contains("Calm berths today: ")
  })
}

test "the smallest cell is asked for if it will do, and none is if it won't" with scenarios {
  with_harbor("", () => {
    ripples = cove.replace("period 4.5", "period 0.1").replace("passage 4", "passage 0.002")
    scenarios.write_file("harbor", ripples.replace("depth 4", "depth 0.001"))
    expect run_command("harbor") == refusal(
      "the waves of sea wind are 0.009 m long, which is less than 10 cells. "
        + "They need cells smaller than 0.001 m, which a map can't have"
    )

    scenarios.write_file("harbor", ripples)
    expect run_command("harbor").stderr.ends_with("cells of at most 0.001 m\n")
    scenarios.write_file("harbor", ripples.replace("cell 2", "cell 0.001"))
    expect run_command("harbor").exit_code == 0
  })
}

test "a mistake is refused, with its line" with scenarios {
  with_harbor(cove.replace("0.9", "9"), () => {
    expect run_command("harbor")
      == refusal("line 5: expected a reflection from 0 to 1, but found `9`")
  })
}

test "berths that are already cut off are refused" with scenarios {
  with_harbor(cove.replace("passage 4", "passage 10"), () => {
    expect run_command("harbor")
      == refusal("even today, no passage 10 m wide leads from open water to these berths: A B")
  })
}

test "a wrong option exits with 2" with scenarios {
  with_harbor(cove, () => {
    run = run_command("harbor --every-sea")
    expect run.exit_code == 2 and run.stdout == "" and run.stderr.contains("--every-sea")
  })
}

test "a missing file is reported" with scenarios {
  with_harbor(cove, () => {
    expect run_command("x")
      == CommandResult { exit_code: 2, stderr: "calm-berths: \"x\": no such file or folder\n" }
  })
}

test "the recommended candidate is mapped, unless another is asked for" with scenarios {
  mole = "breakwater mole from 6,5 to 10,5 reflects 0.3\n"
  dam = "breakwater dam from 6,5 to 12,5 reflects 0.3\n"
  with_harbor(dam + mole + cove, () => {
    plain = run_command("harbor").stdout
    expect plain.contains("\ndam from 6,5 to 12,5 reflects 0.3: ruled out, cuts off A B C\n")
    expect plain.contains("\nHighest wave in any sea, with mole (●)\n")
    expect plain.ends_with(
      "Recommended: mole from 6,5 to 10,5 reflects 0.3\nCalm berths: 2 of 3, up from 0\nStill rough: C\n"
    )

    dammed = run_command("harbor --show dam --each-sea").stdout
    expect dammed.count("Wave height in sea ") == 4
    expect dammed.count("\n4 #B···········#\n5 ######●●●●●●●#\n") == 2
    expect dammed.count("with dam (●), which is ruled out\n") == 2
    expect dammed.contains("Recommended: mole ")
    expect run_command("harbor --show pier") == refusal("no candidate is named pier")
  })
}

test "a map says that its candidate is ruled out only if that one is" with scenarios {
  mole = "breakwater mole from 6,5 to 10,5 reflects 0.3\n"
  dams =
    "breakwater dam from 6,5 to 12,5 reflects 0.3\nbreakwater slit from 6,5 to 11,5 reflects 0.3\n"
  with_harbor(mole + cove, () => {
    expect run_command("harbor").stdout.contains("with mole (●)\n")
    scenarios.write_file("harbor", dams + mole + cove)
    expect run_command("harbor --show slit").stdout.contains("with slit (●), which is ruled out\n")
  })
}

test "a breakwater that's built across a berth is drawn whole" with scenarios {
  with_harbor("breakwater pier from 9,1 to 12,1 reflects 0.3\n" + cove, () => {
    expect run_command("harbor --show pier").stdout.contains("●●●●#\n")
  })
}

test "a search lists its five best arms, or all, beside the keeper's own" with scenarios {
  set_time_limit(120s)
  lines = "search length 10 every 12 reflects 0.3\nbreakwater stub from 6,5 to 6,5 reflects 1\n"
  with_harbor(lines + cove, () => {
    arms = harbor_file.parse(lines + cove).candidates.size - 1
    brief = run_command("harbor").stdout
    expect brief.count("\narm-") == 5 and brief.contains("\nstub from ")
    expect brief.contains("--all lists {arms - 5} more") and brief.contains("Recommended: arm-")
    expect run_command("harbor --all").stdout.count("\narm-") == arms
  })
}

const klippviken: [u8] = embed "../examples/klippviken.harbor"

test "the example gives the advice that the README shows" with scenarios {
  set_time_limit(120s)
  with_harbor(klippviken.utf8_lossy(), () => {
    printed = run_command("harbor").stdout
    expect printed.contains("157 solved, 107 ruled out")
    expect printed.ends_with("""
      Recommended: arm-54 from 26,19 to 33,12 reflects 0.4
      Calm berths: 7 of 11, up from 3
      Still rough: E J K L
      Close to the limit: C D H

      """)
  })
}

// Compares the output for a random harbor with the plain model's, and returns it.
fn checked_output(seed: u32) -> Text {
  var rng = random.new(seed)
  checked_report(model.random_site(edit rng), none)
}

fn checked_report(site: model.Site, budget: Length?) -> Text {
  scenarios.write_file("harbor", site.file())
  options = if budget is some(meters) { "--budget {meters}" } else { "" }
  run = run_command("harbor --all {options}")
  if site.refusal() is some(message) {
    expect run == refusal(message)
  } else {
    expect run.exit_code == 0 and model.gist(run.stdout) == site.report(budget)
  }

  run.stdout + run.stderr
}

test "the report on any small harbor is the plain model's" (seed: u32) with scenarios {
  set_time_limit(120s)
  with_harbor("", () => { _ = checked_output(seed) })
}

test "any candidate's map is the plain model's, even if it's ruled out" (seed: u32) with scenarios {
  set_time_limit(120s)
  var rng = random.new(seed), site = model.random_site(edit rng)
  while site.refusal() is not none { site = model.random_site(edit rng) }
  with_harbor(site.file(), () => {
    for (name, map) in site.candidate_maps() {
      printed = run_command("harbor --show {name}").stdout
      expect model.gist(printed).join("\n").contains(map)
    }
  })
}

test "the model's harbors lead to every kind of finding" with scenarios {
  set_time_limit(120s)
  with_harbor("", () => {
    printed = List.filled_by(200, seed => checked_output(u32(seed))).join("")
    for finding in [
      "even today",
      "ruled out, cuts",
      "now calm",
      "no longer calm",
      "changes much",
      "No breakwater is needed",
      "No breakwater is recommended",
      "Still rough",
      "No longer calm",
      "calm, but close",
      "Close to the limit",
    ] {
      expect printed.contains(finding)
    }
  })
}

test "a budget is written like any other length, or it's a wrong option" with scenarios {
  with_harbor(cove, () => {
    for word in [
      "0", "-1", "0.0001", "1.0000", "100000.001", "1e2", "5m", "5,5", "+5", ".5", "5.", "inf",
      "0.001", "007", "100000",
    ] {
      scenarios.write_file("limited", cove.replace("limit 0.2", "limit {word}"))
      run = run_command("harbor --budget {word}")
      if run_command("limited").exit_code == 0 {
        expect run.exit_code == 0 and word != "0"
      } else {
        expect run.exit_code == 2 and run.stdout == "" and run.stderr.contains("--budget")
      }
    }

    expect run_command("harbor --budget").exit_code == 2
  })
}

test "a budget of 0 is a wrong option" with scenarios {
  with_harbor(three_walls, () => {
    run = run_command("harbor --budget 0")
    expect run.exit_code == 2 and run.stdout == "" and run.stderr.contains("--budget")
  })
}

test "each sea's last map has the whole plan built" with scenarios {
  with_harbor(three_walls, () => {
    printed = run_command("harbor --budget 26.5 --each-sea").stdout
    expect printed.contains("\nWave height in sea wind, with west + east + reef (●)\n")
    expect printed.contains("\n6 ###●●●···░░▒●##\n7 ▒▒▒░░░···░░▒▒▒▒\n8 ▒▒░░●●●●●●▒▒▒▒▒\n")
  })
}

test "with any budget, the report on any small harbor is the plain model's" (seed: u32)
    with scenarios {
  set_time_limit(120s)
  var rng = random.new(seed)
  site = model.random_site(edit rng)
  with_harbor("", () => {
    _ = checked_report(site, Length.units(500 * (1 + rng.below(60))))
  })
}

fn check_bay(seed: u32) {
  var rng = random.new(seed)
  site = model.random_bay(edit rng)
  with_harbor("", () => {
    _ = checked_report(site, Length.units(1000 * (10 + rng.below(20))))
  })
}

test "in bays with many candidates, the plans are the plain model's" with scenarios {
  set_time_limit(120s)

  // The report changes if a round adds to nine plans (27, 29) or eleven (327, 569), if a plan
  // counts twice (47), if the rounds end later (1, 2) or sooner (37), or if nothing is left out
  // (451).
  check_bay(each(1, 2, 27, 29, 37, 47, 327, 451, 569))
}

test "with day berths, the report on any small harbor is the plain model's" (seed: u32)
    with scenarios {
  set_time_limit(120s)
  var rng = random.new(seed)
  var site = if rng.below(2) == 0 {
    model.random_site(edit rng)
  } else {
    model.random_basin(edit rng)
  }

  site.name_day_berths(edit rng)
  budget: Length? = if rng.below(2) == 0 { none } else { Length.units(500 * (1 + rng.below(60))) }
  with_harbor("", () => { _ = checked_report(site, budget) })
}

test "in bays with many candidates and day berths, the plans are the plain model's" with scenarios {
  set_time_limit(120s)
  with_harbor("", () => {
    printed = List.filled_by(4, seed => {
      var rng = random.new(u32(seed + 1)), site = model.random_bay(edit rng)
      site.name_day_berths(edit rng)
      checked_report(site, 12)
    })

    // At least one of them leads to a plan of several breakwaters.
    expect printed.any(report => report.contains(" + wall"))
  })
}

test "a search doesn't lose the plan that the named breakwaters make together" with scenarios {
  bay = """
    cell 2
    depth 4
    limit 0.05
    passage 6
    shore # reflects 0.9
    sea s period 4.5 from 180 height 0.3
    breakwater west from 1,16 to 19,16 reflects 0.3
    breakwater east from 10,11 to 28,11 reflects 0.3
    search length 10 every 4 reflects 0.3
    map
    ##############################
    #.....A.......B.......C......#
    #............................#
    #............................#
    #............................#
    #............................#
    #............................#
    #............................#
    #............................#
    #............................#
    #............................#
    #............................#
    #............................#
    #............................#
    #............................#
    #............................#
    #............................#
    #............................#
    """
  report = """
    sea  period  from  height  wavelength
    s     4.5 s  180°   0.3 m      24.4 m

    Highest wave in any sea, today
       0         10        20
     0 ##############################
     1 #█████A███████B███████C██████#
     2 #████████████████████████████#
     3 #▓▓▓▒▒▒▒▒▒▓▓▓▓▓▓▓▓▓▓▒▒▒▒▒▒▓▓▓#
     4 #▒▒▒▒▒▓▓▓▓▒▒▒▒▒▒▒▒▒▒▓▓▓▓▒▒▒▒▒#
     5 #████████████████████████████#
     6 #████████████████████████████#
     7 #████████████████████████████#
     8 #████████████████████████████#
     9 #▓▓▓▓▓▓▓▓▓▓▓▓▓▓▓▓▓▓▓▓▓▓▓▓▓▓▓▓#
    10 #░▒▒▒▒▒▒▒▒▒░░░░░░░░▒▒▒▒▒▒▒▒▒░#
    11 #████████████████████████████#
    12 #████████████████████████████#
    13 #████████████████████████████#
    14 #████████████████████████████#
    15 #▓▓▓▓▓▓▓▓▓▓▓▓▓▓▓▓▓▓▓▓▓▓▓▓▓▓▓▓#
    16 #▒▒▒▒░░░░░░░░░░░░░░░░░░░░▒▒▒▒#
    17 #████████████████████████████#
       · to 0.05 m   ░ to 0.1 m   ▒ to 0.15 m   ▓ to 0.25 m   █ higher

    Calm berths today: 0 of 3, at a limit of 0.05 m
    berth  highest wave  in sea
    A           0.493 m  s       rough
    B           0.612 m  s       rough
    C           0.495 m  s       rough

    Candidates, best first: 86 solved, 6 ruled out

    west from 1,16 to 19,16 reflects 0.3, 38.0 m: 0 of 3 calm
      helps  A  0.493 → 0.080 m
      helps  B  0.612 → 0.092 m
      helps  C  0.495 → 0.321 m

    east from 10,11 to 28,11 reflects 0.3, 38.0 m: 0 of 3 calm
      helps  A  0.493 → 0.399 m
      helps  B  0.612 → 0.142 m
      helps  C  0.495 → 0.114 m

    arm-48 from 17,1 to 17,5 reflects 0.3, 10.0 m: 0 of 3 calm
      helps  B  0.612 → 0.451 m
      helps  C  0.495 → 0.475 m
      harms  A  0.493 → 0.547 m

    arm-49 from 19,1 to 19,5 reflects 0.3, 10.0 m: 0 of 3 calm
      helps  B  0.612 → 0.547 m
      helps  C  0.495 → 0.390 m
      harms  A  0.493 → 0.517 m

    arm-85 from 28,5 to 26,3 reflects 0.3, 8.5 m: 0 of 3 calm
      helps  B  0.612 → 0.538 m
      harms  A  0.493 → 0.550 m
      harms  C  0.495 → 0.523 m

    arm-45 from 11,1 to 11,5 reflects 0.3, 10.0 m: 0 of 3 calm
      helps  A  0.493 → 0.466 m
      helps  B  0.612 → 0.457 m
      harms  C  0.495 → 0.552 m

    arm-44 from 9,1 to 9,5 reflects 0.3, 10.0 m: 0 of 3 calm
      helps  A  0.493 → 0.386 m
      helps  B  0.612 → 0.558 m
      harms  C  0.495 → 0.501 m

    --all lists 85 more from the search.

    Plans within 80 m, best first

    west + east, 76.0 m: 3 of 3 calm
      helps  A  0.493 → 0.003 m  now calm
      helps  B  0.612 → 0.014 m  now calm
      helps  C  0.495 → 0.013 m  now calm

    west + arm-31, 43.7 m: 1 of 3 calm
      helps  B  0.612 → 0.046 m  now calm
      helps  A  0.493 → 0.117 m
      helps  C  0.495 → 0.382 m

    Highest wave in any sea, with west + east (●)
       0         10        20
     0 ##############################
     1 #·····A·······B·······C······#
     2 #····························#
     3 #····························#
     4 #····························#
     5 #····························#
     6 #····························#
     7 #····························#
     8 #····························#
     9 #····························#
    10 #····························#
    11 #·········●●●●●●●●●●●●●●●●●●●#
    12 #············░░░░▒▒▓▓▓███████#
    13 #············░░░░░▒▒▓▓▓██████#
    14 #·············░░░░░▒▒▓▓▓▓████#
    15 #·············░░░░░░▒▓▓▓██▓▓▓#
    16 #●●●●●●●●●●●●●●●●●●●█████████#
    17 #████████████████████████████#
       · to 0.05 m   ░ to 0.1 m   ▒ to 0.15 m   ▓ to 0.25 m   █ higher

    Recommended: west from 1,16 to 19,16 reflects 0.3, 38.0 m
    Recommended: east from 10,11 to 28,11 reflects 0.3, 38.0 m
    Length: 76.0 m of 80 m
    Calm berths: 3 of 3, up from 0

    """
  expect_report(bay, report, "--budget 80")
}

// Returns how many berths are calm once the keeper has followed the advice.
fn calm_as_advised(site: model.Site, budget: Length) -> Int {
  scenarios.write_file("harbor", site.file())
  lines = run_command("harbor --budget {budget}").stdout.lines()
  last = lines.last_where(line => line.starts_with("Calm berths")) else panic("there's no report")
  last.words().filter_map(word => word.to_int())[0]
}

test "adding a search never leaves fewer calm berths" (seed: u32) with scenarios {
  set_time_limit(120s)
  var rng = random.new(seed), site = model.random_chicane(edit rng)
  budget = Length.units(1000 * (24 + rng.below(8)))
  with_harbor("", () => {
    before = calm_as_advised(site, budget)
    site.add_search(edit rng)
    expect calm_as_advised(site, budget) >= before
  })
}

test "with named breakwaters and a search, the plans are the plain model's" (seed: u32)
    with scenarios {
  set_time_limit(120s)
  var rng = random.new(seed), site = model.random_chicane(edit rng)
  budget = Length.units(1000 * (24 + rng.below(8)))
  site.add_search(edit rng)
  with_harbor("", () => { _ = checked_report(site, budget) })
}

test "a diagonal arm stops at a slanting pier" with scenarios {
  bay = """
    cell 2
    depth 4
    limit 0.2
    passage 2
    shore # reflects 0.9
    sea s period 5 from 45 height 0.3
    search length 24 every 2 reflects 0.3
    map
    #.......
    ......#.
    .....#..
    ....#...
    A..#....
    ..#.....
    ........
    """
  report = """
    sea  period  from  height  wavelength
    s       5 s   45°   0.3 m      27.9 m

    Highest wave in any sea, today
      0
    0 #░░░░░░░
    1 ░░░░░░#░
    2 ░░░░░#░░
    3 ░░░░#░░░
    4 A░░#░░░░
    5 ░░#░░░░░
    6 ░░░░░░░░
      · to 0.2 m   ░ to 0.4 m   ▒ to 0.6 m   ▓ to 1 m   █ higher

    Calm berths today: 0 of 1, at a limit of 0.2 m
    berth  highest wave  in sea
    A           0.283 m  s       rough

    Candidates, best first: 33 solved, 2 ruled out

    arm-26 from 5,1 to 0,1 reflects 0.3, 12.0 m: 1 of 1 calm
      helps  A  0.283 → 0.133 m  now calm

    arm-27 from 4,2 to 0,2 reflects 0.3, 10.0 m: 1 of 1 calm
      helps  A  0.283 → 0.139 m  now calm

    arm-33 from 3,2 to 1,0 reflects 0.3, 8.5 m: 1 of 1 calm
      helps  A  0.283 → 0.139 m  now calm

    arm-7 from 1,0 to 7,0 reflects 0.3, 14.0 m: 1 of 1 calm
      helps  A  0.283 → 0.144 m  now calm

    arm-13 from 1,1 to 3,3 reflects 0.3, 8.5 m: 1 of 1 calm
      helps  A  0.283 → 0.162 m  now calm

    --all lists 30 more from the search.

    Plans within 50 m, best first

    arm-32, 5.7 m: 1 of 1 calm
      helps  A  0.283 → 0.187 m  now calm

    Highest wave in any sea, with arm-13 (●)
      0
    0 #▒▒░░·░░
    1 ·●▒▒░░#░
    2 ··●▒▒#░░
    3 ···●#░░░
    4 A·░#▒░░░
    5 ··#░░░░░
    6 ···░░░░░
      · to 0.2 m   ░ to 0.4 m   ▒ to 0.6 m   ▓ to 1 m   █ higher

    Recommended: arm-32 from 4,1 to 3,0 reflects 0.3, 5.7 m
    Length: 5.7 m of 50 m
    Calm berths: 1 of 1, up from 0
    Close to the limit: A

    """
  expect_report(bay, report, "--budget 50 --show arm-13")
}
