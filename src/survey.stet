// The waves in each sea, and what they mean for each guest berth.
import ./chart { Chart }
import ./drawing { Berth }
import ./grid { Cell, Grid }
import ./harbor { Harbor, Sizes }
import ./helmholtz { Basin }
import ./sea { Period, Sea }
import ./units { Length, Meters }

// The wave height at each cell of the map, in one sea.
pub data Pattern { sea: Sea, heights: Grid<Meters> }

// A berth's highest wave in any sea, and the sea that brings it.
pub data Condition { height: Meters, sea: Text, is_calm: Bool }

// A berth that's this near the limit may turn out rough on a finer map.
pub fn Condition.is_close(self, limit: Length) -> Bool { @is_calm and @height * 5 > limit * 4 }

// The pattern is the one that its sea would get on this chart, if that sea were solved by itself.
spec fn Pattern.is_solved_on(self, chart: Chart, sizes: Sizes) -> Bool {
  radians_per_cell = sea.wavenumber(@sea.period, sizes.depth) * units.to_float(sizes.cell)
  @is_solved_in(Basin.new(chart, radians_per_cell))
}

// Each height is the basin's for the sea's direction, times the sea's height, rounded up.
spec fn Pattern.is_solved_in(self, basin: Basin) -> Bool {
  opaque

  basin.amplification(@sea.comes_from) returns amplification
    and @heights.area == amplification.area
    and every cell: Cell {
      if amplification.area.has(cell) {
        @heights.at(cell)
          == Meters.from_float(amplification.at(cell) * units.to_float(@sea.height), :up)
      }
    }
}

pub spec fn are_solved_on(solved: [Pattern], harbor: Harbor, chart: Chart) -> Bool {
  every pattern in solved {
    harbor.seas.has(pattern.sea) and pattern.is_solved_on(chart, harbor.sizes)
  }
}

pub spec fn has_every_sea(solved: [Pattern], seas: [Sea]) -> Bool {
  every listed in seas {
    any pattern in solved { pattern.sea == listed }
  }
}

// They were solved for the land on this chart, with no sea left out.
pub spec fn are_all_solved_on(solved: [Pattern], harbor: Harbor, chart: Chart) -> Bool {
  has_every_sea(solved, harbor.seas) and are_solved_on(solved, harbor, chart)
}

// Solves each of the harbor's seas, with the land as it is on this chart. Seas with the same period
// share their equations, and come out side by side.
pub fn patterns(harbor: Harbor, chart: Chart) -> List<Pattern> {
  claim if succeeds { has_every_sea(result, harbor.seas) }
  claim if succeeds { are_solved_on(result, harbor, chart) }

  var found = List<Pattern>()
  for index, first in harbor.seas {
    // A sea is solved by its turn at the latest, and sooner if an earlier one has its period.
    invariant has_every_sea(found, harbor.seas[..index])
    invariant are_solved_on(found, harbor, chart)

    if found.any(pattern => pattern.sea == first) { continue }
    radians_per_meter = sea.wavenumber(first.period, harbor.sizes.depth)
    basin = Basin.new(chart, radians_per_meter * units.to_float(harbor.sizes.cell))
    found.push(pattern_in(basin, first))
    for later in harbor.seas[index + 1..] {
      // This loop only adds patterns.
      invariant has_every_sea(found, harbor.seas[..index + 1])
      invariant are_solved_on(found, harbor, chart)

      if later.period == first.period {
        prove identical(later.period, first.period)
        found.push(pattern_in(basin, later))
      }
    }
  }

  found
}

// Heights are rounded up, so that rounding can't make a berth calm.
fn pattern_in(basin: Basin, arriving: Sea) -> Pattern {
  claim if succeeds {
    identical(result.sea, arriving) and result.is_solved_in(basin)
  }

  amplification = basin.amplification(arriving.comes_from)
  heights = Grid.new(amplification.area, cell => {
    Meters.from_float(amplification.at(cell) * units.to_float(arriving.height), :up)
      else panic("an answer this large can't pass the solver's check")
  })

  Pattern { sea: arriving, heights }
}

pub fn condition(berth: Berth, solved: [Pattern], limit: Length) -> Condition {
  require not solved.is_empty()

  claim result.is_calm == every pattern in solved {
    every cell in berth.cells { pattern.heights.at(cell) <= limit }
  }

  claim result.is_calm == (result.height <= limit)

  // The height is the berth's highest, and the sea that's named brings it.
  claim every pattern in solved {
    every cell in berth.cells { pattern.heights.at(cell) <= result.height }
  }

  claim any pattern in solved {
    pattern.sea.name == result.sea
      and any cell in berth.cells { pattern.heights.at(cell) == result.height }
  }

  roughest = solved.max_by(pattern => height_at(berth, pattern).units) else panic("there's a sea")
  height = height_at(berth, roughest)
  Condition { height, sea: roughest.sea.name, is_calm: height <= limit }
}

fn height_at(berth: Berth, pattern: Pattern) -> Meters {
  berth.cells.map(cell => pattern.heights.at(cell)).max() else panic("a berth has a cell")
}

// Returns the condition of each of the harbor's guest berths, in their order.
pub fn conditions(harbor: Harbor, solved: [Pattern]) -> List<Condition> {
  // No berth is judged with a sea left out.
  proved require has_every_sea(solved, harbor.seas)

  claim result.size == harbor.guests.size
  claim every index, berth in harbor.guests {
    result[index] == condition(berth, solved, harbor.sizes.limit)
  }

  claim every index, berth in harbor.guests {
    result[index].is_calm == every pattern in solved {
      every cell in berth.cells { pattern.heights.at(cell) <= harbor.sizes.limit }
    }
  }

  harbor.guests.map(berth => condition(berth, solved, harbor.sizes.limit))
}

// Breakwaters and plans are chosen by these conditions. However high or low the waves are anywhere
// but at the guest berths, as at a day berth, each has the same height and verdict.
pub proof fn other_waves_are_ignored(harbor: Harbor, solved: [Pattern], altered: [Pattern]) {
  require has_every_sea(solved, harbor.seas), has_every_sea(altered, harbor.seas)
  require altered.size == solved.size
  require every index, pattern in solved {
    every berth in harbor.guests {
      every cell in berth.cells { altered[index].heights.at(cell) == pattern.heights.at(cell) }
    }
  }

  claim if conditions(harbor, solved) returns before and conditions(harbor, altered) returns after {
    every index, berth in before {
      after[index].height == berth.height and after[index].is_calm == berth.is_calm
    }
  }
}

// This is how the harbor's guest berths fare in its seas, with the land as it is on this chart.
pub spec fn are_conditions_on(berths: [Condition], harbor: Harbor, chart: Chart) -> Bool {
  opaque

  claim if result { berths.size == harbor.guests.size }

  berths.size == harbor.guests.size
    and patterns(harbor, chart) returns solved
    and has_every_sea(solved, harbor.seas)
    and berths == conditions(harbor, solved)
}

pub fn calm_count(berths: [Condition]) -> Int { berths.count(berth => berth.is_calm) }

pub fn spoiled_count(today: [Condition], built: [Condition]) -> Int {
  var spoiled = 0
  for index, berth in built { spoiled += Int(today[index].is_calm and not berth.is_calm) }
  spoiled
}

pub fn highest_wave(berths: [Condition]) -> Meters {
  berths.map(berth => berth.height).max() else panic("a harbor has a guest berth")
}
