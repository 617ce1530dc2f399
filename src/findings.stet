// All that a run finds out about a harbor, before any of it is worded.
import ./breakwater { Breakwater }
import ./chart { Chart }
import ./harbor { Harbor }
import ./plan { Plan }
import ./planner { Planner }
import ./study { Study }
import ./survey { Condition, Pattern }
import ./units { Length }

pub type Findings {
  pub readonly harbor: read Harbor,
  pub readonly budget: Length?,
  pub readonly patterns: List<Pattern>,  // today's
  pub readonly today: List<Condition>,
  pub readonly tried: Study,
  pub readonly plans: List<Plan>,  // best first, and empty if there's no budget
}
  claim survey.are_all_solved_on(@patterns, @harbor, @harbor.chart)

pub fn Findings.new(harbor: Harbor, candidates: [Breakwater], budget: Length?) -> Findings {
  // It holds what a study of these candidates was given, and what that study found.
  claim if succeeds {
    identical(result.harbor, harbor)
      and result.budget == budget
      and last Study.new(site, judged, offered) returned alone
      and identical(site, harbor)
      and identical(offered, candidates)
      and identical(judged, result.today[..])
      and identical(alone, result.tried)
  }

  // Plans are made from that study, for this budget, and it holds those.
  claim before Planner.plans(asked, alone) {
    last Study.new(site, judged, offered) returned studied
      and identical(site, asked.harbor)
      and identical(judged, asked.today)
      and identical(offered, asked.candidates)
      and identical(studied, alone)
      and budget == asked.budget
  }

  claim if succeeds {
    (budget is none and result.plans.is_empty())
      or (last Planner.plans(_, _) returned planned and identical(planned, result.plans))
  }

  patterns = survey.patterns(harbor, harbor.chart)
  today = survey.conditions(harbor, patterns)
  tried = Study.new(harbor, today, candidates)
  plans: List<Plan> = if budget is some(meters) {
    Planner { harbor, today, candidates, budget: meters }.plans(tried)
  } else {
    []
  }

  Findings { harbor, budget, patterns, today, tried, plans }
}

pub fn Findings.recommended(self) -> Plan? {
  if @budget is none { @tried.recommended } else { copy @plans.first() }
}

// The waves with a candidate or a plan built, for the report's last map.
pub data Preview { name: Text, is_ruled_out: Bool, chart: Chart, patterns: List<Pattern> }

// Previews the requested candidate, or else what's recommended, if anything is. A study keeps no
// patterns, since it may try thousands of candidates, so this solves its chart again.
pub fn Findings.preview(self, requested: Breakwater?) -> Preview? {
  claim if succeeds and result is some(shown) {
    survey.are_all_solved_on(shown.patterns, @harbor, shown.chart)
  }

  (name, is_ruled_out, chart) = if requested is some(candidate) {
    (candidate.name, @tried.rules_out(candidate), candidate.built_on(@harbor.chart))
  } else {
    best = try @recommended()
    (best.name(), false, plan.built_on(best.parts, @harbor.chart))
  }

  Preview { name, is_ruled_out, patterns: survey.patterns(@harbor, chart), chart }
}
