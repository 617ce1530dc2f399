// The waves in each sea, and what they mean for each berth.
import ./chart { Chart }
import ./drawing { Berth }
import ./grid { Grid }
import ./harbor { Harbor }
import ./helmholtz { Basin }
import ./sea { Period, Sea }
import ./units { Length, Meters }

// The wave height at each cell of the map, in one sea.
pub data Pattern { sea: Sea, heights: Grid<Meters> }

// A berth's highest wave in any sea, and the sea that brings it.
pub data Condition { height: Meters, sea: Text, is_calm: Bool }

// Solves each of the harbor's seas, with the land as it is on this chart. Seas with the same period
// share their equations, and come out side by side.
pub fn patterns(harbor: Harbor, chart: Chart) -> List<Pattern> {
  claim if succeeds {
    every listed in harbor.seas {
      any pattern in result { pattern.sea == listed }
    }
  }

  var found = List<Pattern>()
  for index, first in harbor.seas {
    if found.any(pattern => pattern.sea == first) { continue }
    radians_per_meter = sea.wavenumber(first.period, harbor.sizes.depth)
    basin = Basin.new(chart, radians_per_meter * units.to_float(harbor.sizes.cell))
    found.push(pattern_in(basin, first))
    for later in harbor.seas[index + 1..] {
      if later.period == first.period { found.push(pattern_in(basin, later)) }
    }
  }

  found
}

// Heights are rounded up, so that rounding can't make a berth calm.
fn pattern_in(basin: Basin, arriving: Sea) -> Pattern {
  claim if succeeds { result.sea == arriving }

  amplification = basin.amplification(arriving.comes_from)
  heights = Grid.new(amplification.area, cell => {
    Meters.from_float(amplification.at(cell) * units.to_float(arriving.height), :up)
      else panic("an answer this large can't pass the solver's check")
  })

  Pattern { sea: arriving, heights }
}

pub fn condition(berth: Berth, solved: [Pattern], limit: Length) -> Condition {
  require not solved.is_empty()

  claim result.is_calm == every pattern in solved {
    every cell in berth.cells { pattern.heights.at(cell) <= limit }
  }

  claim result.is_calm == (result.height <= limit)

  roughest = solved.max_by(pattern => height_at(berth, pattern).units) else panic("there's a sea")
  height = height_at(berth, roughest)
  Condition { height, sea: roughest.sea.name, is_calm: height <= limit }
}

fn height_at(berth: Berth, pattern: Pattern) -> Meters {
  berth.cells.map(cell => pattern.heights.at(cell)).max() else panic("a berth has a cell")
}

// Returns the condition of each of the harbor's berths, in their order.
pub fn conditions(harbor: Harbor, solved: [Pattern]) -> List<Condition> {
  // No berth is judged with a sea left out.
  proved require every listed in harbor.seas {
    any pattern in solved { pattern.sea == listed }
  }

  claim result.size == harbor.berths.size
  claim every index, berth in harbor.berths {
    result[index].is_calm == every pattern in solved {
      every cell in berth.cells { pattern.heights.at(cell) <= harbor.sizes.limit }
    }
  }

  harbor.berths.map(berth => condition(berth, solved, harbor.sizes.limit))
}
