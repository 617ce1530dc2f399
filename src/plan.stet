// Finds which candidates to build together, within a budget.
import ./breakwater { Breakwater }
import ./chart { Chart }
import ./harbor { Harbor }
import ./study { Study, Trial, calm_count }
import ./survey { Condition }
import ./units { Extent, Length, Meters }

// A breakwater of a plan, with its place among the candidates and its length on today's chart.
pub data Part { place: Int, breakwater: Breakwater, length: Extent }

// Breakwaters in the candidates' order, and how each berth fares with all of them built.
pub data Plan { parts: List<Part>, berths: List<Condition> }

pub fn Plan.alone(harbor: Harbor, candidates: [Breakwater], trial: Trial) -> Plan {
  Trial { breakwater, berths } = trial
  place = candidates.find(breakwater) else panic("only candidates are tried")
  length = breakwater.length(harbor.chart, harbor.sizes.cell)
  Plan { parts: [Part { place, breakwater, length }], berths }
}

// The plan is the trial's breakwater alone, with the trial's berths, or else there's neither.
pub spec fn is_just(plan: Plan?, trial: Trial?) -> Bool {
  only = trial else return plan is none
  plan is some(given)
    and given.parts.size == 1
    and identical(given.parts[0].breakwater, only.breakwater)
    and identical(given.berths, only.berths)
}

pub fn Plan.name(self) -> Text { @parts.map(part => part.breakwater.name).join(" + ") }

pub fn total_length(parts: [Part]) -> Extent { Extent.units(parts.sum(part => part.length.units)) }

fn fits(parts: [Part], budget: Length) -> Bool { total_length(parts).units * 100 <= budget.units }

// Returns the chart with the parts added. A cell that they share reflects as the first of them
// does.
pub fn built_on(parts: [Part], chart: Chart) -> Chart {
  var built = chart
  for part in parts { built = part.breakwater.built_on(built) }
  built
}

// Returns the plan to recommend, then the best that was tried and is shorter, and so on, while they
// give more calm berths than today.
pub fn best_within(
  harbor: Harbor,
  today: [Condition],
  candidates: [Breakwater],
  alone: Study,
  budget: Length,
) -> List<Plan> {
  var tried = alone.ranked
    .map(trial => Plan.alone(harbor, candidates, trial))
    .filter(plan => fits(plan.parts, budget))
  tried.sort_by(plan => plan.rank(today))
  ever_shorter(tried, today)
}

// Keeps each of the plans that gains a calm berth and is shorter than all those before it.
fn ever_shorter(ranked: [Plan], today: [Condition]) -> List<Plan> {
  var kept = List<Plan>()
  for plan in ranked {
    if calm_count(plan.berths) <= calm_count(today) { continue }
    if kept.all(better => total_length(plan.parts) < total_length(better.parts)) { kept.push(plan) }
  }

  kept
}

// Lower is better: the most calm berths, then the shortest, then the fewest spoiled, then the
// mildest worst berth, then the earlier candidate.
fn Plan.rank(self, today: [Condition]) -> (Int, Extent, Int, Meters, List<Int>) {
  (
    -calm_count(@berths),
    total_length(@parts),
    study.spoiled_count(today, @berths),
    study.highest_wave(@berths),
    @parts.map(part => part.place),
  )
}
