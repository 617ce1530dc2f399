// Finds which candidates to build together, within a budget.
import parallel
import ./breakwater { Breakwater }
import ./chart { Chart }
import ./harbor { Harbor }
import ./study { Study, Trial, calm_count }
import ./survey { Condition }
import ./units { Extent, Length, Meters }

// A breakwater of a plan, with its place among the candidates and its length on today's chart.
pub data Part { place: Int, breakwater: Breakwater, length: Extent }

// Breakwaters in the candidates' order, and how each berth fares with all of them built.
pub data Plan { parts: List<Part>, berths: List<Condition> }

pub fn Plan.alone(harbor: Harbor, candidates: [Breakwater], trial: Trial) -> Plan {
  Trial { breakwater, berths } = trial
  place = candidates.find(breakwater) else panic("only candidates are tried")
  length = breakwater.length(harbor.chart, harbor.sizes.cell)
  Plan { parts: [Part { place, breakwater, length }], berths }
}

// The plan is the trial's breakwater alone, with the trial's berths, or else there's neither.
pub spec fn is_just(plan: Plan?, trial: Trial?) -> Bool {
  only = trial else return plan is none
  plan is some(given)
    and given.parts.size == 1
    and identical(given.parts[0].breakwater, only.breakwater)
    and identical(given.berths, only.berths)
}

pub fn Plan.name(self) -> Text { @parts.map(part => part.breakwater.name).join(" + ") }

pub fn total_length(parts: [Part]) -> Extent { Extent.units(parts.sum(part => part.length.units)) }

fn fits(parts: [Part], budget: Length) -> Bool { total_length(parts).units * 100 <= budget.units }

// Returns the chart with the parts added. A cell that they share reflects as the first of them
// does.
pub fn built_on(parts: [Part], chart: Chart) -> Chart {
  var built = chart
  for part in parts { built = part.breakwater.built_on(built) }
  built
}

// Returns the plan to recommend, then the best that was tried and is shorter, and so on, while they
// give more calm berths than today.
pub fn best_within(
  harbor: Harbor,
  today: [Condition],
  candidates: [Breakwater],
  alone: Study,
  budget: Length,
) -> List<Plan> {
  // A candidate that's over budget or cuts a berth off does so in any plan, so it's left out.
  singles = alone.ranked
    .map(trial => Plan.alone(harbor, candidates, trial))
    .filter(plan => fits(plan.parts, budget))
  var tried = rounds(harbor, today, singles, budget)
  best_of_rounds = copy tried.min_by(plan => plan.rank(today)) else return []
  best = trimmed(harbor, today, best_of_rounds, budget, edit tried)
  ever_shorter([best] + ranked(tried, today), today)
}

// Leaves out breakwaters one at a time, while that gives a better plan, and adds the plans that it
// tries to `tried`.
fn trimmed(
  harbor: Harbor,
  today: [Condition],
  start: Plan,
  budget: Length,
  edit tried: List<Plan>,
) -> Plan {
  var best = copy start
  while best.parts.size > 1 {
    smaller = try_each(harbor, omissions(best.parts), budget)
    tried.extend(smaller)
    rival = smaller.min_by(plan => plan.rank(today)) else panic("less land cuts no berth off")

    // The rival is shorter, so it's better if it has as many calm berths.
    if calm_count(rival.berths) < calm_count(best.berths) { break }
    best = rival
  }

  best
}

// This many of a round's best plans are added to in the next.
const plans_extended = 10

// Returns the plans that the rounds try. The first round's are given, and each later one's have one
// more of those breakwaters.
fn rounds(harbor: Harbor, today: [Condition], singles: [Plan], budget: Length) -> List<Plan> {
  parts = singles.flat_map(plan => plan.parts)
  var tried = copy singles, round = ranked(singles, today)
  while round.first() is some(best) {
    calm_before = calm_count(best.berths)
    proposals = extensions(round.first_items(plans_extended), parts)
    round = ranked(try_each(harbor, proposals, budget), today)
    tried.extend(round)
    if round.all(plan => calm_count(plan.berths) <= calm_before) { break }
  }

  tried
}

// Adds each of the parts to each plan that lacks it. What two plans lead to is proposed once.
fn extensions(plans: [Plan], parts: [Part]) -> List<List<Part>> {
  var proposals = List<List<Part>>(), seen = Set<List<Int>>()
  for plan in plans {
    for added in parts {
      if plan.parts.has(added) { continue }
      proposal = (plan.parts + [added]).sorted_by(part => part.place)
      if seen.add(proposal.map(part => part.place)) { proposals.push(proposal) }
    }
  }

  proposals
}

// Leaves out each of the parts in turn.
fn omissions(parts: [Part]) -> List<List<Part>> {
  List.filled_by(parts.size, index => parts[..index] + parts[index + 1..])
}

// Returns a plan for each proposal that's within the budget and cuts no berth off.
fn try_each(harbor: Harbor, proposals: [List<Part>], budget: Length) -> List<Plan> {
  allowed = parallel.filter(proposals, parts => {
    fits(parts, budget) and harbor.berths_cut_off(built_on(parts, harbor.chart)).is_empty()
  })

  parallel.map(allowed, parts => Plan.new(harbor, parts))
}

fn Plan.new(harbor: Harbor, parts: [Part]) -> Plan {
  patterns = survey.patterns(harbor, built_on(parts, harbor.chart))
  Plan { parts, berths: survey.conditions(harbor, patterns) }
}

fn ranked(plans: [Plan], today: [Condition]) -> List<Plan> {
  plans.sorted_by(plan => plan.rank(today))
}

// Keeps each of the plans that gains a calm berth and is shorter than all those before it.
fn ever_shorter(best_first: [Plan], today: [Condition]) -> List<Plan> {
  var kept = List<Plan>()
  for plan in best_first {
    if calm_count(plan.berths) <= calm_count(today) { continue }
    if kept.all(better => total_length(plan.parts) < total_length(better.parts)) { kept.push(plan) }
  }

  kept
}

// Lower is better: the most calm berths, then the shortest, then the fewest spoiled, then the
// mildest worst berth, then the earlier candidate.
fn Plan.rank(self, today: [Condition]) -> (Int, Extent, Int, Meters, List<Int>) {
  (
    -calm_count(@berths),
    total_length(@parts),
    study.spoiled_count(today, @berths),
    study.highest_wave(@berths),
    @parts.map(part => part.place),
  )
}
