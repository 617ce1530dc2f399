// Whole reports on random harbors are compared with the plain model's.
import random
import server/scenarios { run_command }
import ../main { refusal, with_harbor }
import ../model
import ../sites
import ../units { Length }

// Compares the output for this harbor with the plain model's, and returns it.
fn checked_report(site: model.Site, budget: Length?) -> Text {
  scenarios.write_file("harbor", site.file())
  options = if budget is some(meters) { "--budget {meters}" } else { "" }
  run = run_command("harbor --all {options}")
  if site.refusal() is some(message) {
    expect run == refusal(message)
  } else {
    expect run.exit_code == 0 and model.gist(run.stdout) == site.report(budget)
  }

  run.stdout + run.stderr
}

fn checked_output(seed: u32) -> Text {
  var rng = random.new(seed)
  checked_report(sites.random_site(edit rng), none)
}

test "the report on any small harbor is the plain model's" (seed: u32) with scenarios {
  set_time_limit(120s)
  with_harbor("", () => { _ = checked_output(seed) })
}

test "the model's harbors lead to every kind of finding" with scenarios {
  set_time_limit(120s)
  with_harbor("", () => {
    printed = List.filled_by(200, seed => checked_output(u32(seed))).join("")
    for finding in [
      "even today",
      "ruled out, cuts",
      "now calm",
      "no longer calm",
      "changes much",
      "No breakwater is needed",
      "No breakwater is recommended",
      "Still rough",
      "No longer calm",
      "calm, but close",
      "Close to the limit",
    ] {
      expect printed.contains(finding)
    }
  })
}

test "any candidate's map is the plain model's, even if it's ruled out" (seed: u32) with scenarios {
  set_time_limit(120s)
  site = sites.accepted(seed, sites.random_site)
  with_harbor(site.file(), () => {
    for (name, map) in site.candidate_maps() {
      printed = run_command("harbor --show {name}").stdout
      expect model.gist(printed).join("\n").contains(map)
    }
  })
}

test "with any budget, the report on any small harbor is the plain model's" (seed: u32)
    with scenarios {
  set_time_limit(120s)
  var rng = random.new(seed)
  site = sites.random_site(edit rng)
  with_harbor("", () => {
    _ = checked_report(site, Length.units(500 * (1 + rng.below(60))))
  })
}

fn check_bay(seed: u32) {
  var rng = random.new(seed)
  site = sites.random_bay(edit rng)
  with_harbor("", () => {
    _ = checked_report(site, Length.units(1000 * (10 + rng.below(20))))
  })
}

test "in bays with many candidates, the plans are the plain model's" with scenarios {
  set_time_limit(120s)

  // The report changes if a round adds to nine plans (27, 29) or eleven (327, 569), if a plan
  // counts twice (47), if the rounds end later (1, 2) or sooner (37), or if nothing is left out
  // (451).
  check_bay(each(1, 2, 27, 29, 37, 47, 327, 451, 569))
}

test "with named breakwaters and a search, the plans are the plain model's" (seed: u32)
    with scenarios {
  set_time_limit(120s)
  var rng = random.new(seed), site = sites.random_chicane(edit rng)
  budget = Length.units(1000 * (24 + rng.below(8)))
  sites.add_search(edit site, edit rng)
  with_harbor("", () => { _ = checked_report(site, budget) })
}

test "with day berths, the report on any small harbor is the plain model's" (seed: u32)
    with scenarios {
  set_time_limit(120s)
  var rng = random.new(seed)
  var site = if rng.below(2) == 0 {
    sites.random_site(edit rng)
  } else {
    sites.random_basin(edit rng)
  }

  sites.name_day_berths(edit site, edit rng)
  budget: Length? = if rng.below(2) == 0 { none } else { Length.units(500 * (1 + rng.below(60))) }
  with_harbor("", () => { _ = checked_report(site, budget) })
}

test "in bays with many candidates and day berths, the plans are the plain model's" with scenarios {
  set_time_limit(120s)
  with_harbor("", () => {
    printed = List.filled_by(4, seed => {
      var rng = random.new(u32(seed + 1)), site = sites.random_bay(edit rng)
      sites.name_day_berths(edit site, edit rng)
      checked_report(site, 12)
    })

    // At least one of them leads to a plan of several breakwaters.
    expect printed.any(report => report.contains(" + wall"))
  })
}
