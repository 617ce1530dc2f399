// Finds which candidates to build together, within a budget.
import parallel
import ./breakwater { Breakwater }
import ./harbor { Harbor }
import ./plan { Part, Plan, berths_cut_off_by, built_on, leave_open, total_length }
import ./study { Study }
import ./survey { Condition, calm_count }
import ./units { Length }

pub data Planner {
  harbor: read Harbor,
  today: [Condition],
  candidates: [Breakwater],
  budget: Length,
}

// The best plan that a stage of the planning found, and the plans that it tried on the way.
data Outcome { best: Plan, tried: List<Plan> }

spec fn Planner.has_candidates(self, parts: [Part]) -> Bool {
  every part in parts { part.is_of(@harbor, @candidates) }
}

// A length counts tenths of a meter, and the budget counts millimeters.
spec fn Planner.is_within_budget(self, parts: [Part]) -> Bool {
  parts.sum(part => part.length.units) * 100 <= @budget.units
}

spec fn Planner.is_sound(self, given: Plan) -> Bool {
  given.is_sound(@harbor, @candidates) and @is_within_budget(given.parts)
}

spec fn Planner.are_sound(self, plans: [Plan]) -> Bool {
  every each in plans { @is_sound(each) }
}

// With any one of several parts left out, fewer berths are calm.
spec fn Planner.needs_each_part(self, whole: Plan) -> Bool {
  whole.parts.size == 1 or every index in 0..whole.parts.size {
    any rest: Plan {
      identical(rest.parts[..], whole.parts[..index] + whole.parts[index + 1..])
        and rest.is_solved(@harbor)
        and calm_count(rest.berths) < calm_count(whole.berths)
    }
  }
}

// Returns the plan to recommend, then the best that was tried and is shorter, and so on, while they
// give more calm berths than today.
pub fn Planner.plans(self, alone: Study) -> List<Plan> {
  proved require alone.is_of(@harbor, @candidates)
  proved require survey.are_conditions_on(@today, @harbor, @harbor.chart)

  claim if succeeds { @are_sound(result) }
  claim if succeeds {
    every each in result { calm_count(each.berths) > calm_count(@today) }
  }

  claim if succeeds and result.first() is some(best) { @needs_each_part(best) }

  // No candidate that fits the budget gives more calm berths alone than following the advice does.
  claim if succeeds {
    advised = if result.first() is some(best) {
      calm_count(best.berths)
    } else {
      calm_count(@today)
    }

    every single in alone.ranked {
      if @is_within_budget(single.parts) { calm_count(single.berths) <= advised }
    }
  }

  // If every berth is calm today, no plan is tried, whether by adding breakwaters or leaving them
  // out.
  claim if calm_count(@today) == @today.size {
    Planner.try_each never called and Planner.trimmed never called
  }

  if calm_count(@today) == @today.size { return [] }

  singles = @singles(alone)
  var found = @best_from(singles) else return []

  // Short arms can crowd the named breakwaters out of the rounds, so those get rounds of their own.
  named = singles.filter(single => not single.parts[0].breakwater.is_from_search)
  if named.size < singles.size and @best_from(named) is some(rival) {
    found.tried.extend(rival.tried)
    if rival.best.rank(@today) < found.best.rank(@today) { found.best = rival.best }
  }

  ever_shorter([found.best] + @ranked(found.tried), @today)
}

// Plans with these singles' breakwaters alone. It returns none if there are no singles.
fn Planner.best_from(self, singles: [Plan]) -> Outcome? {
  proved require @are_sound(singles)

  claim if succeeds and result is some(found) {
    @is_sound(found.best) and @are_sound(found.tried) and @needs_each_part(found.best)
  }

  claim if succeeds {
    every single in singles {
      result is some(found) and calm_count(found.best.berths) >= calm_count(single.berths)
    }
  }

  of_rounds = @rounds(singles)
  trimmed = @trimmed(try of_rounds.min_by(each => each.rank(@today)))
  Outcome { best: trimmed.best, tried: of_rounds + trimmed.tried }
}

// Returns the first round's plans, which the study has solved already.
fn Planner.singles(self, alone: Study) -> List<Plan> {
  proved require alone.is_of(@harbor, @candidates)

  claim @are_sound(result)
  claim every single in alone.ranked {
    if @is_within_budget(single.parts) {
      any each in result { identical(each, single) }
    }
  }

  alone.ranked.filter(single => @affords(single.parts))
}

// This many of a round's best plans are added to in the next.
const plans_extended = 10

// Returns the plans that the rounds try. Only the first round's breakwaters are added, since a
// candidate that's over budget or cuts a berth off does so in any plan.
fn Planner.rounds(self, singles: [Plan]) -> List<Plan> {
  proved require @are_sound(singles)

  claim if succeeds { @are_sound(result) }
  claim if succeeds {
    every single in singles {
      any each in result { identical(each, single) }
    }
  }

  parts = singles.flat_map(single => single.parts)
  var tried = copy singles, round = @ranked(singles)
  while round.first() is some(best) {
    invariant @are_sound(tried) and @are_sound(round)

    calm_before = calm_count(best.berths)
    round = @ranked(@try_each(@extensions(round.first_items(plans_extended), parts)))
    tried.extend(round)
    if round.all(each => calm_count(each.berths) <= calm_before) { break }
  }

  tried
}

// Adds each of the parts to each plan that lacks it. What two plans lead to is proposed once.
fn Planner.extensions(self, plans: [Plan], parts: [Part]) -> List<List<Part>> {
  proved require @are_sound(plans), @has_candidates(parts)

  claim every proposal in result { not proposal.is_empty() and @has_candidates(proposal) }

  var proposals = List<List<Part>>(), seen = Set<List<Int>>()
  for base in plans {
    for added in parts {
      if base.parts.has(added) { continue }
      proposal = (base.parts + [added]).sorted_by(part => part.place)
      if seen.add(proposal.map(part => part.place)) { proposals.push(proposal) }
    }
  }

  proposals
}

// Returns a plan for each proposal that's within the budget and cuts no berth off.
fn Planner.try_each(self, proposals: [List<Part>]) -> List<Plan> {
  proved require every parts in proposals { not parts.is_empty() and @has_candidates(parts) }

  claim if succeeds { @are_sound(result) }

  allowed = parallel.filter(proposals, parts => {
    @affords(parts) and berths_cut_off_by(parts, @harbor).is_empty()
  })

  parallel.map(allowed, parts => Plan.new(@harbor, parts))
}

fn Planner.affords(self, parts: [Part]) -> Bool {
  claim result == @is_within_budget(parts)

  units.to_meters(total_length(parts)) <= @budget
}

// Leaves out breakwaters one at a time, while that gives a better plan.
fn Planner.trimmed(self, start: Plan) -> Outcome {
  proved require @is_sound(start)

  claim if succeeds {
    @is_sound(result.best) and @are_sound(result.tried) and @needs_each_part(result.best)
  }

  claim if succeeds { calm_count(result.best.berths) >= calm_count(start.berths) }

  var best = copy start, tried = List<Plan>()
  while best.parts.size > 1 {
    invariant @is_sound(best) and @are_sound(tried)

    indexes = List.filled_by(best.parts.size, index => index)
    smaller = parallel.map(indexes, index => @without(best, index))
    tried.extend(smaller)
    rival = smaller.min_by(each => each.rank(@today)) else panic("there's a part to leave out")

    // The rival is shorter, so it's better if it has as many calm berths.
    if calm_count(rival.berths) < calm_count(best.berths) { break }
    best = rival
  }

  Outcome { best, tried }
}

// What's left needs no check, since it's shorter and leaves more water.
fn Planner.without(self, whole: Plan, index: Int) -> Plan {
  proved require @is_sound(whole), whole.parts.size > 1, 0 <= index < whole.parts.size

  claim if succeeds {
    identical(result.parts[..], whole.parts[..index] + whole.parts[index + 1..])
      and @is_sound(result)
  }

  parts = whole.parts[..index] + whole.parts[index + 1..]
  rest = Plan.new(@harbor, parts)
  prove leave_open(parts, @harbor) by {
    @harbor.stays_open(built_on(whole.parts, @harbor.chart), built_on(parts, @harbor.chart))
  }

  rest
}

fn Planner.ranked(self, plans: [Plan]) -> List<Plan> { plans.sorted_by(each => each.rank(@today)) }

// Keeps each of the plans that gains a calm berth and is shorter than all those before it.
fn ever_shorter(best_first: [Plan], today: [Condition]) -> List<Plan> {
  claim every each in result {
    any given in best_first { identical(given, each) }
      and calm_count(each.berths) > calm_count(today)
  }

  claim if best_first.first() is some(best) {
    if calm_count(best.berths) > calm_count(today) {
      not result.is_empty() and identical(result[0], best)
    } else {
      result.is_empty()
    }
  }

  var kept = List<Plan>()
  for each in best_first {
    if calm_count(each.berths) <= calm_count(today) { break }
    if kept.all(better => total_length(each.parts) < total_length(better.parts)) { kept.push(each) }
  }

  kept
}
