// Tries each candidate breakwater, and chooses one.
import parallel
import ./breakwater { Breakwater }
import ./harbor { Harbor }
import ./survey { Condition, calm_count, highest_wave, spoiled_count }
import ./units { Meters }

// A candidate that leaves every berth open, and how each guest berth fares with it.
pub data Trial { breakwater: Breakwater, berths: List<Condition> }

pub data Rejection { breakwater: Breakwater, cut_off: List<Text> }

pub data Study {
  ranked: List<Trial>,  // best first
  rejected: List<Rejection>,
  recommended: Trial?,
}

// With the breakwater built, a boat can get from every berth to open water.
spec fn leaves_open(harbor: Harbor, breakwater: Breakwater) -> Bool {
  opaque

  harbor.is_open_on(breakwater.built_on(harbor.chart))
}

// It's one of the candidates, it cuts no berth off, and its berths were solved with it in place.
pub spec fn Trial.is_sound(self, harbor: Harbor, candidates: [Breakwater]) -> Bool {
  any candidate in candidates { identical(candidate, @breakwater) }
    and leaves_open(harbor, @breakwater)
    and survey.are_conditions_on(@berths, harbor, @breakwater.built_on(harbor.chart))
}

// Each candidate was tried if it cuts no berth off, and was ruled out if it does.
pub spec fn Study.is_of(self, harbor: Harbor, candidates: [Breakwater]) -> Bool {
  @ranked.size + @rejected.size == candidates.size
    and every trial in @ranked { trial.is_sound(harbor, candidates) }
    and every rejection in @rejected { not leaves_open(harbor, rejection.breakwater) }
    and every candidate in candidates {
      if leaves_open(harbor, candidate) {
        any trial in @ranked { identical(trial.breakwater, candidate) }
      }
    }
}

pub fn Study.new(harbor: Harbor, today: [Condition], candidates: [Breakwater]) -> Study {
  proved require survey.are_conditions_on(today, harbor, harbor.chart)

  claim if succeeds { result.is_of(harbor, candidates) }

  // The recommended breakwater cuts no berth off, and gains at least one calm berth.
  claim if succeeds and result.recommended is some(best) {
    best.is_sound(harbor, candidates) and calm_count(best.berths) > calm_count(today)
  }

  // None that was tried gives more calm berths than following the advice does.
  claim if succeeds {
    advised = if result.recommended is some(best) {
      calm_count(best.berths)
    } else {
      calm_count(today)
    }

    every trial in result.ranked { calm_count(trial.berths) <= advised }
  }

  var allowed = List<Breakwater>(), rejected = List<Rejection>()
  for index, candidate in candidates {
    invariant allowed.size + rejected.size == index
    invariant every each in allowed {
      any listed in candidates { identical(listed, each) }
    }

    invariant every each in allowed { leaves_open(harbor, each) }
    invariant every each in rejected { not leaves_open(harbor, each.breakwater) }

    invariant every each in candidates[..index] {
      if leaves_open(harbor, each) {
        any kept in allowed { identical(kept, each) }
      }
    }

    cut_off = berths_cut_off_by(harbor, candidate)
    if cut_off.is_empty() {
      allowed.push(candidate)
    } else {
      rejected.push(Rejection { breakwater: candidate, cut_off })
    }
  }

  var ranked = parallel.map(allowed, candidate => Trial.new(harbor, candidate))
  ranked.sort_by(trial => trial.rank(today))
  recommended: Trial? = if ranked.first() is some(best)
      and calm_count(best.berths) > calm_count(today) {
    best
  } else {
    none
  }

  Study { ranked, rejected, recommended }
}

fn berths_cut_off_by(harbor: Harbor, candidate: Breakwater) -> List<Text> {
  claim result.is_empty() == leaves_open(harbor, candidate)

  harbor.berths_cut_off(candidate.built_on(harbor.chart))
}

fn Trial.new(harbor: Harbor, candidate: Breakwater) -> Trial {
  claim if succeeds { identical(result.breakwater, candidate) }
  claim if succeeds {
    survey.are_conditions_on(result.berths, harbor, candidate.built_on(harbor.chart))
  }

  patterns = survey.patterns(harbor, candidate.built_on(harbor.chart))
  Trial { breakwater: candidate, berths: survey.conditions(harbor, patterns) }
}

// Lower is better: the most calm berths, then the fewest spoiled, then the mildest worst berth.
fn Trial.rank(self, today: [Condition]) -> (Int, Int, Meters) {
  claim result.0 == -calm_count(@berths)

  (-calm_count(@berths), spoiled_count(today, @berths), highest_wave(@berths))
}
