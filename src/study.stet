// Tries each candidate breakwater, and chooses one.
import parallel
import ./breakwater { Breakwater }
import ./harbor { Harbor }
import ./survey { Condition }
import ./units { Meters }

// A candidate that leaves every berth open, and how each berth fares with it.
pub data Trial { breakwater: Breakwater, berths: List<Condition> }

pub data Rejection { breakwater: Breakwater, cut_off: List<Text> }

pub data Study {
  ranked: List<Trial>,  // best first
  rejected: List<Rejection>,
  recommended: Trial?,
}

pub fn calm_count(berths: [Condition]) -> Int { berths.count(berth => berth.is_calm) }

pub fn Study.new(harbor: Harbor, today: [Condition], candidates: [Breakwater]) -> Study {
  // The recommended breakwater cuts no berth off, and gains at least one calm berth.
  claim if succeeds and result.recommended is some(best) {
    harbor.is_open_on(best.breakwater.built_on(harbor.chart))
      and calm_count(best.berths) > calm_count(today)
  }

  // Every candidate that cuts no berth off is tried.
  claim if succeeds {
    every candidate in candidates {
      if harbor.is_open_on(candidate.built_on(harbor.chart)) {
        any trial in result.ranked { trial.breakwater == candidate }
      }
    }
  }

  // None of those gives more calm berths than following the advice does.
  claim if succeeds {
    advised = if result.recommended is some(best) {
      calm_count(best.berths)
    } else {
      calm_count(today)
    }

    every trial in result.ranked { calm_count(trial.berths) <= advised }
  }

  var allowed = List<Breakwater>(), rejected = List<Rejection>()
  for index, candidate in candidates {
    invariant every each in allowed { harbor.is_open_on(each.built_on(harbor.chart)) }
    invariant every each in candidates[..index] {
      if harbor.is_open_on(each.built_on(harbor.chart)) { allowed.has(each) }
    }

    cut_off = harbor.berths_cut_off(candidate.built_on(harbor.chart))
    if cut_off.is_empty() {
      allowed.push(candidate)
    } else {
      rejected.push(Rejection { breakwater: candidate, cut_off })
    }
  }

  var ranked = parallel.map(allowed, candidate => Trial.new(harbor, candidate))
  ranked.sort_by(trial => trial.rank(today))
  recommended: Trial? = if ranked.first() is some(best)
      and calm_count(best.berths) > calm_count(today) {
    best
  } else {
    none
  }

  Study { ranked, rejected, recommended }
}

fn Trial.new(harbor: Harbor, candidate: Breakwater) -> Trial {
  claim if succeeds { identical(result.breakwater, candidate) }
  claim if succeeds {
    result.berths
      == survey.conditions(harbor, survey.patterns(harbor, candidate.built_on(harbor.chart)))
  }

  patterns = survey.patterns(harbor, candidate.built_on(harbor.chart))
  Trial { breakwater: candidate, berths: survey.conditions(harbor, patterns) }
}

// Lower is better: the most calm berths, then the fewest spoiled, then the mildest worst berth.
fn Trial.rank(self, today: [Condition]) -> (Int, Int, Meters) {
  claim result.0 == -calm_count(@berths)

  var spoiled = 0
  for index, berth in @berths { spoiled += Int(today[index].is_calm and not berth.is_calm) }
  highest = @berths.map(berth => berth.height).max() else panic("a harbor has a berth")
  (-calm_count(@berths), spoiled, highest)
}
