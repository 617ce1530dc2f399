// A harbor that can be studied: its grid suits its seas, and boats can reach its berths.
import ./chart { Chart }
import ./drawing { Berth }
import ./passage
import ./sea { Sea }
import ./units { Length }

pub data Sizes {
  cell: Length,  // the side of one character of the map
  depth: Length,
  limit: Length,    // the highest wave that a calm berth may have
  passage: Length,  // the narrowest gap that boats can use
}

pub type Harbor {
  pub readonly sizes: Sizes,
  pub readonly seas: List<Sea> where not it.is_empty(),
  pub readonly chart: Chart,
  pub readonly berths: List<Berth> where not it.is_empty(),
}
  claim every each in @seas {
    @sizes.cell.units * 10 <= each.wavelength(@sizes.depth).units
  }

pub data Unreachable { berths: List<Text>, passage: Length }

pub fn Harbor.new(sizes: Sizes, seas: [Sea], chart: Chart, berths: [Berth]) -> Harbor {
  claim if succeeds {
    result.sizes == sizes
      and identical(result.seas[..], seas)
      and identical(result.chart, chart)
      and result.berths == berths
  }

  claim if succeeds { result.is_open_on(chart) }

  // Waves are refused only if they're too short, and the size that's asked for is too_short's.
  claim (fails sea.TooShort)
    == any each in seas { each.wavelength(sizes.depth).units < sizes.cell.units * 10 }
  claim if fails sea.TooShort(refusal) { sea.too_short(seas, sizes.depth, sizes.cell) == refusal }

  if sea.too_short(seas, sizes.depth, sizes.cell) is some(refusal) { fail refusal }

  harbor = Harbor { sizes, seas, chart, berths }
  stranded = harbor.berths_cut_off(chart)
  if not stranded.is_empty() {
    fail Unreachable { berths: stranded, passage: sizes.passage }
  }

  harbor
}

pub fn Harbor.boat_width(self) -> passage.Width {
  // It's the fewest cells that span the passage.
  claim (result - 1) * @sizes.cell.units < @sizes.passage.units <= result * @sizes.cell.units

  @sizes.passage.units.ceil_div(@sizes.cell.units)
}

// On this chart, a boat can get from the berth to open water, if need be through other berths.
spec fn has_way_out(chart: Chart, width: Int, berth: Berth) -> Bool {
  any cell in berth.cells { passage.has_way_out(chart, width, [], cell) }
}

// It can do so without running onto another of the berths.
spec fn has_clear_way_out(chart: Chart, width: Int, berths: [Berth], berth: Berth) -> Bool {
  others = berths.flat_map(each => each.cells).filter(cell => not berth.cells.has(cell))
  any cell in berth.cells { passage.has_way_out(chart, width, others, cell) }
}

// On this chart, every berth is all water and has a way out, and a clear one if it has one today.
pub spec fn Harbor.is_open_on(self, chart: Chart) -> Bool {
  every berth in @berths {
    every cell in berth.cells { chart.is_water(cell) }
      and has_way_out(chart, @boat_width(), berth)
      and if has_clear_way_out(@chart, @boat_width(), @berths, berth) {
        has_clear_way_out(chart, @boat_width(), @berths, berth)
      }
  }
}

// Names the berths that would be cut off if the land were as on this chart.
pub fn Harbor.berths_cut_off(self, chart: Chart) -> List<Text> {
  claim result.is_empty() == @is_open_on(chart)

  lost = passage.cut_off(chart, @boat_width(), @berths.flat_map(berth => berth.cells))
  @berths
    .filter(berth => berth.is_built_on(chart) or berth.cells.all(cell => lost.has(cell)))
    .map(berth => berth.name)
}
