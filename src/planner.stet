// Finds which candidates to build together, within a budget.
import parallel
import ./breakwater { Breakwater }
import ./harbor { Harbor }
import ./plan { Part, Plan, built_on, total_length }
import ./study { Study, calm_count }
import ./survey { Condition }
import ./units { Length }

pub data Planner {
  harbor: read Harbor,
  today: [Condition],
  candidates: [Breakwater],
  budget: Length,
}

// Returns the plan to recommend, then the best that was tried and is shorter, and so on, while they
// give more calm berths than today.
pub fn Planner.plans(self, alone: Study) -> List<Plan> {
  var tried = @rounds(@singles(alone))
  best_of_rounds = copy tried.min_by(each => each.rank(@today)) else return []
  best = @trimmed(best_of_rounds, edit tried)
  ever_shorter([best] + @ranked(tried), @today)
}

// Returns the first round's plans, which the study has solved already.
fn Planner.singles(self, alone: Study) -> List<Plan> {
  alone.ranked
    .map(trial => Plan.alone(@harbor, @candidates, trial))
    .filter(each => @affords(each.parts))
}

// This many of a round's best plans are added to in the next.
const plans_extended = 10

// Returns the plans that the rounds try. Only the first round's breakwaters are added, since a
// candidate that's over budget or cuts a berth off does so in any plan.
fn Planner.rounds(self, singles: [Plan]) -> List<Plan> {
  parts = singles.flat_map(single => single.parts)
  var tried = copy singles, round = @ranked(singles)
  while round.first() is some(best) {
    calm_before = calm_count(best.berths)
    round = @ranked(@try_each(extensions(round.first_items(plans_extended), parts)))
    tried.extend(round)
    if round.all(each => calm_count(each.berths) <= calm_before) { break }
  }

  tried
}

// Adds each of the parts to each plan that lacks it. What two plans lead to is proposed once.
fn extensions(plans: [Plan], parts: [Part]) -> List<List<Part>> {
  var proposals = List<List<Part>>(), seen = Set<List<Int>>()
  for base in plans {
    for added in parts {
      if base.parts.has(added) { continue }
      proposal = (base.parts + [added]).sorted_by(part => part.place)
      if seen.add(proposal.map(part => part.place)) { proposals.push(proposal) }
    }
  }

  proposals
}

// Returns a plan for each proposal that's within the budget and cuts no berth off.
fn Planner.try_each(self, proposals: [List<Part>]) -> List<Plan> {
  allowed = parallel.filter(proposals, parts => @affords(parts) and @has_room_for(parts))
  parallel.map(allowed, parts => Plan.new(@harbor, parts))
}

fn Planner.affords(self, parts: [Part]) -> Bool { total_length(parts).units * 100 <= @budget.units }

fn Planner.has_room_for(self, parts: [Part]) -> Bool {
  @harbor.berths_cut_off(built_on(parts, @harbor.chart)).is_empty()
}

// Leaves out breakwaters one at a time, while that gives a better plan, and adds the plans that it
// tries to `tried`.
fn Planner.trimmed(self, start: Plan, edit tried: List<Plan>) -> Plan {
  var best = copy start
  while best.parts.size > 1 {
    smaller = parallel.filled_by(best.parts.size, index => @without(best, index))
    tried.extend(smaller)
    rival = smaller.min_by(each => each.rank(@today)) else panic("there's a part to leave out")

    // The rival is shorter, so it's better if it has as many calm berths.
    if calm_count(rival.berths) < calm_count(best.berths) { break }
    best = rival
  }

  best
}

// What's left needs no check, since it's shorter and leaves more water.
fn Planner.without(self, whole: Plan, index: Int) -> Plan {
  Plan.new(@harbor, whole.parts[..index] + whole.parts[index + 1..])
}

fn Planner.ranked(self, plans: [Plan]) -> List<Plan> { plans.sorted_by(each => each.rank(@today)) }

// Keeps each of the plans that gains a calm berth and is shorter than all those before it.
fn ever_shorter(best_first: [Plan], today: [Condition]) -> List<Plan> {
  var kept = List<Plan>()
  for each in best_first {
    if calm_count(each.berths) <= calm_count(today) { break }
    if kept.all(better => total_length(each.parts) < total_length(better.parts)) { kept.push(each) }
  }

  kept
}
