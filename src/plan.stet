// One breakwater, or several that are built together.
import ./breakwater { Breakwater }
import ./chart { Chart }
import ./grid { Cell }
import ./harbor { Harbor }
import ./survey { Condition, calm_count, highest_wave, spoiled_count }
import ./units { Extent, Meters }

// A breakwater of a plan, with its place among the candidates and its length on today's chart.
pub data Part { place: Int, breakwater: Breakwater, length: Extent }

// Breakwaters in the candidates' order, and how each guest berth fares with all of them built.
pub data Plan { parts: List<Part>, berths: List<Condition> }

// It's one of the candidates, and has that candidate's length.
pub spec fn Part.is_of(self, harbor: Harbor, candidates: [Breakwater]) -> Bool {
  opaque

  any candidate in candidates { identical(candidate, @breakwater) }
    and @breakwater.measures(@length, harbor.chart, harbor.sizes.cell)
}

pub fn Part.new(harbor: Harbor, candidates: [Breakwater], place: Int) -> Part {
  claim identical(result.breakwater, candidates[place]) and result.is_of(harbor, candidates)

  breakwater = candidates[place]
  Part { place, breakwater, length: breakwater.length(harbor.chart, harbor.sizes.cell) }
}

// With all of the parts built, no berth is cut off.
pub spec fn leave_open(parts: [Part], harbor: Harbor) -> Bool {
  opaque

  built_on(parts, harbor.chart) returns _ and harbor.is_open_on(built_on(parts, harbor.chart))
}

// Names the berths that would be cut off with all of the parts built.
pub fn berths_cut_off_by(parts: [Part], harbor: Harbor) -> List<Text> {
  claim result.is_empty() == leave_open(parts, harbor)

  harbor.berths_cut_off(built_on(parts, harbor.chart))
}

// Its berths were solved with all of it in place.
pub spec fn Plan.is_solved(self, harbor: Harbor) -> Bool {
  opaque

  survey.are_conditions_on(@berths, harbor, built_on(@parts, harbor.chart))
}

// It's one or more of the candidates, it cuts no berth off, and it has been solved.
pub spec fn Plan.is_sound(self, harbor: Harbor, candidates: [Breakwater]) -> Bool {
  not @parts.is_empty()
    and every part in @parts { part.is_of(harbor, candidates) }
    and leave_open(@parts, harbor)
    and @is_solved(harbor)
}

pub fn Plan.new(harbor: Harbor, parts: [Part]) -> Plan {
  claim if succeeds {
    identical(result.parts[..], parts) and result.is_solved(harbor)
  }

  patterns = survey.patterns(harbor, built_on(parts, harbor.chart))
  Plan { parts, berths: survey.conditions(harbor, patterns) }
}

pub fn Plan.name(self) -> Text { @parts.map(part => part.breakwater.name).join(" + ") }

pub fn total_length(parts: [Part]) -> Extent { Extent.units(parts.sum(part => part.length.units)) }

spec fn Part.covers(self, cell: Cell) -> Bool { @breakwater.cells().has(cell) }

// Water that the parts cover has become the shore of the first that does, and all else is as it
// was.
spec fn is_built_at(built: Chart, parts: [Part], chart: Chart, cell: Cell) -> Bool {
  if chart.is_water(cell) and any part in parts { part.covers(cell) } {
    built.shore_at(cell) is some(shore) and any index, part in parts {
      part.covers(cell)
        and identical(shore.reflection, part.breakwater.reflection)
        and every earlier in parts[..index] { not earlier.covers(cell) }
    }
  } else {
    identical(built.shore_at(cell), chart.shore_at(cell))
  }
}

// Returns the chart with the parts added. A cell that they share reflects as the first of them
// does.
pub fn built_on(parts: [Part], chart: Chart) -> Chart {
  claim result.area() == chart.area()
  claim if parts.size == 1 { identical(result, parts[0].breakwater.built_on(chart)) }
  claim every cell: Cell { is_built_at(result, parts, chart, cell) }

  var built = chart
  for part in parts { built = part.breakwater.built_on(built) }

  built
}

// Lower is better: the most calm berths, then the shortest, then the fewest spoiled, then the
// mildest worst berth, then the earlier candidate.
pub fn Plan.rank(self, today: [Condition]) -> (Int, Extent, Int, Meters, List<Int>) {
  claim result.0 == -calm_count(@berths)

  (
    -calm_count(@berths),
    total_length(@parts),
    spoiled_count(today, @berths),
    highest_wave(@berths),
    @parts.map(part => part.place),
  )
}
