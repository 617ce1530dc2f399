// Breakwaters that are built together.
import ./breakwater { Breakwater }
import ./chart { Chart }
import ./harbor { Harbor }
import ./study { Trial, calm_count }
import ./survey { Condition }
import ./units { Extent, Meters }

// A breakwater of a plan, with its place among the candidates and its length on today's chart.
pub data Part { place: Int, breakwater: Breakwater, length: Extent }

// Breakwaters in the candidates' order, and how each berth fares with all of them built.
pub data Plan { parts: List<Part>, berths: List<Condition> }

pub fn Plan.new(harbor: Harbor, parts: [Part]) -> Plan {
  patterns = survey.patterns(harbor, built_on(parts, harbor.chart))
  Plan { parts, berths: survey.conditions(harbor, patterns) }
}

pub fn Plan.alone(harbor: Harbor, candidates: [Breakwater], trial: Trial) -> Plan {
  Trial { breakwater, berths } = trial
  place = candidates.find(breakwater) else panic("only candidates are tried")
  length = breakwater.length(harbor.chart, harbor.sizes.cell)
  Plan { parts: [Part { place, breakwater, length }], berths }
}

// The plan is the trial's breakwater alone, with the trial's berths, or else there's neither.
pub spec fn is_just(plan: Plan?, trial: Trial?) -> Bool {
  only = trial else return plan is none
  plan is some(given)
    and given.parts.size == 1
    and identical(given.parts[0].breakwater, only.breakwater)
    and identical(given.berths, only.berths)
}

pub fn Plan.name(self) -> Text { @parts.map(part => part.breakwater.name).join(" + ") }

pub fn total_length(parts: [Part]) -> Extent { Extent.units(parts.sum(part => part.length.units)) }

// Returns the chart with the parts added. A cell that they share reflects as the first of them
// does.
pub fn built_on(parts: [Part], chart: Chart) -> Chart {
  var built = chart
  for part in parts { built = part.breakwater.built_on(built) }
  built
}

// Lower is better: the most calm berths, then the shortest, then the fewest spoiled, then the
// mildest worst berth, then the earlier candidate.
pub fn Plan.rank(self, today: [Condition]) -> (Int, Extent, Int, Meters, List<Int>) {
  (
    -calm_count(@berths),
    total_length(@parts),
    study.spoiled_count(today, @berths),
    study.highest_wave(@berths),
    @parts.map(part => part.place),
  )
}
