// Tries each candidate breakwater alone, as a plan of one part, and chooses one.
import parallel
import ./breakwater { Breakwater }
import ./harbor { Harbor }
import ./plan { Part, Plan, berths_cut_off_by, leave_open }
import ./survey { Condition, calm_count, highest_wave, spoiled_count }
import ./units { Meters }

pub data Rejection { part: Part, cut_off: List<Text> }

pub data Study {
  ranked: List<Plan>,  // best first
  rejected: List<Rejection>,
  recommended: Plan?,
}

// Each candidate was tried alone if it cuts no berth off, and was ruled out if it does.
pub spec fn Study.is_of(self, harbor: Harbor, candidates: [Breakwater]) -> Bool {
  @ranked.size + @rejected.size == candidates.size
    and every single in @ranked {
      single.parts.size == 1 and single.is_sound(harbor, candidates)
    }
    and every rejection in @rejected { not leave_open([rejection.part], harbor) }
    and every candidate in candidates {
      any single in @ranked { identical(single.parts[0].breakwater, candidate) }
        or any rejection in @rejected { identical(rejection.part.breakwater, candidate) }
    }
}

pub fn Study.new(harbor: Harbor, today: [Condition], candidates: [Breakwater]) -> Study {
  proved require survey.are_conditions_on(today, harbor, harbor.chart)

  claim if succeeds { result.is_of(harbor, candidates) }

  // The recommended breakwater cuts no berth off, and gains at least one calm berth.
  claim if succeeds and result.recommended is some(best) {
    best.parts.size == 1
      and best.is_sound(harbor, candidates)
      and calm_count(best.berths) > calm_count(today)
  }

  // None that was tried gives more calm berths than following the advice does.
  claim if succeeds {
    advised = if result.recommended is some(best) {
      calm_count(best.berths)
    } else {
      calm_count(today)
    }

    every single in result.ranked { calm_count(single.berths) <= advised }
  }

  var allowed = List<Part>(), rejected = List<Rejection>()
  for place in 0..candidates.size {
    invariant allowed.size + rejected.size == place
    invariant every each in allowed {
      each.is_of(harbor, candidates) and leave_open([each], harbor)
    }

    invariant every each in rejected { not leave_open([each.part], harbor) }
    invariant every candidate in candidates[..place] {
      any each in allowed { identical(each.breakwater, candidate) }
        or any each in rejected { identical(each.part.breakwater, candidate) }
    }

    part = Part.new(harbor, candidates, place)
    cut_off = berths_cut_off_by([part], harbor)
    if cut_off.is_empty() { allowed.push(part) } else { rejected.push(Rejection { part, cut_off }) }
  }

  var ranked = parallel.map(allowed, part => Plan.new(harbor, [part]))
  ranked.sort_by(single => candidate_rank(today, single.berths))
  recommended: Plan? = if ranked.first() is some(best)
      and calm_count(best.berths) > calm_count(today) {
    best
  } else {
    none
  }

  Study { ranked, rejected, recommended }
}

pub fn Study.rules_out(self, candidate: Breakwater) -> Bool {
  @rejected.any(rejection => rejection.part.breakwater == candidate)
}

// Lower is better: the most calm berths, then the fewest spoiled, then the mildest worst berth.
// Unlike `Plan.rank`, it takes no account of length.
fn candidate_rank(today: [Condition], built: [Condition]) -> (Int, Int, Meters) {
  claim result.0 == -calm_count(built)

  (-calm_count(built), spoiled_count(today, built), highest_wave(built))
}
