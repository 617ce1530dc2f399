// A harbor that can be studied: its grid suits its seas, and boats can reach its berths.
import ./chart { Chart }
import ./drawing { Berth }
import ./grid { Cell }
import ./passage
import ./room { has_room }
import ./sea { Sea }
import ./units { Length }

pub data Sizes {
  cell: Length,  // the side of one character of the map
  depth: Length,
  limit: Length,    // the highest wave that a calm berth may have
  passage: Length,  // the narrowest gap that boats can use
}

pub type Harbor {
  pub readonly sizes: Sizes,
  pub readonly seas: List<Sea> where not it.is_empty(),
  pub readonly chart: Chart,
  pub readonly berths: List<Berth> where not it.is_empty(),  // all of them, which need a way out
  pub readonly guests: List<Berth> where not it.is_empty(),  // those whose waves are judged
  pub readonly day_berths: List<Berth>,  // the rest, where nobody sleeps
  moored: Set<Cell>,  // the cells of all the berths
  blocked_today: Set<Cell>,  // the berths' cells that have no clear way out
}
  claim every each in @seas {
    @sizes.cell.units * 10 <= each.wavelength(@sizes.depth).units
  }
  claim every cell: Cell {
    @moored.has(cell) == any berth in @berths { berth.cells.has(cell) }
  }
  claim tells_clear_ways(@blocked_today, @chart, @sizes.boat_width(), @berths)

pub data Unreachable { berths: List<Text>, passage: Length }

pub fn Harbor.new(
  sizes: Sizes,
  seas: [Sea],
  chart: Chart,
  berths: [Berth],
  day_marks: [Char] = [],
) -> Harbor {
  claim if succeeds {
    result.sizes == sizes
      and identical(result.seas[..], seas)
      and identical(result.chart, chart)
      and result.berths == berths
  }

  // A day mark takes in all its patches, and the other berths are guest berths. Both keep their
  // order.
  claim if succeeds {
    result.day_berths == berths.filter(berth => day_marks.has(berth.mark))
      and result.guests == berths.filter(berth => not day_marks.has(berth.mark))
  }

  claim if succeeds and day_marks.is_empty() {
    result.guests == berths and result.day_berths.is_empty()
  }

  claim if succeeds { result.is_open_on(chart) }

  // A harbor isn't refused because the only way out of a berth leads through another.
  claim if fails Unreachable(_) {
    any berth in berths {
      berth.is_built_on(chart) or not has_way_out(chart, sizes.boat_width(), berth)
    }
  }

  // Waves are refused only if they're too short, and the size that's asked for is too_short's.
  claim (fails sea.TooShort)
    == any each in seas { each.wavelength(sizes.depth).units < sizes.cell.units * 10 }
  claim if fails sea.TooShort(refusal) { sea.too_short(seas, sizes.depth, sizes.cell) == refusal }

  if sea.too_short(seas, sizes.depth, sizes.cell) is some(refusal) { fail refusal }

  moored = Set.of(berths.flat_map(berth => berth.cells))
  blocked_today = blocked_cells(chart, sizes.boat_width(), berths)
  guests = berths.filter(berth => not day_marks.has(berth.mark))
  day_berths = berths.filter(berth => day_marks.has(berth.mark))
  harbor = Harbor { sizes, seas, chart, berths, guests, day_berths, moored, blocked_today }
  stranded = harbor.names_cut_off(chart, blocked_today)
  if not stranded.is_empty() {
    fail Unreachable { berths: stranded, passage: sizes.passage }
  }

  harbor
}

pub fn Sizes.boat_width(self) -> passage.Width {
  // It's the fewest cells that span the passage.
  claim (result - 1) * @cell.units < @passage.units <= result * @cell.units

  @passage.units.ceil_div(@cell.units)
}

// On this chart, a boat can get from the berth to open water, if need be through other berths.
spec fn has_way_out(chart: Chart, width: Int, berth: Berth) -> Bool {
  any cell in berth.cells { passage.has_way_out(chart, width, [], cell) }
}

// It can do so without running onto another of the berths.
spec fn has_clear_way_out(chart: Chart, width: Int, berths: [Berth], berth: Berth) -> Bool {
  any cell in berth.cells {
    passage.has_way_out(chart, width, cells_of_others(berths, berth), cell)
  }
}

spec fn cells_of_others(berths: [Berth], berth: Berth) -> [Cell] {
  berths.flat_map(each => each.cells).filter(cell => not berth.cells.has(cell))
}

// A berth has a clear way out exactly if one of its cells isn't among the blocked ones.
spec fn tells_clear_ways(blocked: Set<Cell>, chart: Chart, width: Int, berths: [Berth]) -> Bool {
  every berth in berths {
    has_clear_way_out(chart, width, berths, berth)
      == any cell in berth.cells { not blocked.has(cell) }
  }
}

// On this chart, every berth is all water and has a way out, and a clear one if it has one today.
// Its boat has room if it has today.
pub spec fn Harbor.is_open_on(self, chart: Chart) -> Bool {
  every berth in @berths {
    every cell in berth.cells { chart.is_water(cell) }
      and has_way_out(chart, @sizes.boat_width(), berth)
      and if has_clear_way_out(@chart, @sizes.boat_width(), @berths, berth) {
        has_clear_way_out(chart, @sizes.boat_width(), @berths, berth)
      }
      and if has_room(@chart, @moored, berth.cells) { has_room(chart, @moored, berth.cells) }
  }
}

// Taking land away cuts no berth off.
pub proof fn Harbor.stays_open(self, before: Chart, after: Chart) {
  require after.area() == before.area()
  require every cell: Cell {
    if before.is_water(cell) { after.is_water(cell) }
  }

  claim if @is_open_on(before) { @is_open_on(after) }

  passage.leaves_by_more_water(before, after, @sizes.boat_width(), [])
  prove every berth in @berths {
    if has_clear_way_out(before, @sizes.boat_width(), @berths, berth) {
      has_clear_way_out(after, @sizes.boat_width(), @berths, berth)
    }
  } by {
    passage.leaves_by_more_water(
      before,
      after,
      @sizes.boat_width(),
      cells_of_others(@berths, berth),
    )
  }
}

// Names the berths that would be cut off if the land were as on this chart.
pub fn Harbor.berths_cut_off(self, chart: Chart) -> List<Text> {
  claim result.is_empty() == @is_open_on(chart)

  @names_cut_off(chart, blocked_cells(chart, @sizes.boat_width(), @berths))
}

// `blocked` holds the berths' cells that have no clear way out on this chart.
fn Harbor.names_cut_off(self, chart: Chart, blocked: Set<Cell>) -> List<Text> {
  proved require tells_clear_ways(blocked, chart, @sizes.boat_width(), @berths)

  claim result.is_empty() == @is_open_on(chart)

  // A berth that has no clear way out today only needs some way out, which takes another search.
  width = @sizes.boat_width()
  hemmed_in = @berths.filter(berth => berth.is_within(@blocked_today))
  lost = lost_cells(chart, width, hemmed_in)
  prove every berth in @berths {
    berth.is_within(@blocked_today) == not has_clear_way_out(@chart, width, @berths, berth)
  }

  prove every berth in @berths {
    berth.is_within(blocked) == not has_clear_way_out(chart, width, @berths, berth)
  }

  prove every berth in @berths {
    if has_clear_way_out(chart, width, @berths, berth) { has_way_out(chart, width, berth) }
  } by {
    passage.leaves_past_fewer(chart, width, cells_of_others(@berths, berth), [])
  }

  @berths
    .filter(berth => {
      is_shut_in = if berth.is_within(@blocked_today) {
        berth.is_within(lost)
      } else {
        berth.is_within(blocked)
      }

      is_walled_in = not room.can_move_off(chart, @moored, berth.cells)
        and room.can_move_off(@chart, @moored, berth.cells)
      is_shut_in or is_walled_in or berth.is_built_on(chart)
    })
    .map(berth => berth.name)
}

// One search serves all the berths, though it has a boat keep off its own berth too. That loses no
// way out, since the boat may as well start from the last position where it's over that berth.
fn blocked_cells(chart: Chart, width: passage.Width, berths: [Berth]) -> Set<Cell> {
  claim tells_clear_ways(result, chart, width, berths)

  moored = berths.flat_map(berth => berth.cells)
  prove every berth in berths {
    has_clear_way_out(chart, width, berths, berth)
      == any cell in berth.cells { passage.has_way_out(chart, width, moored, cell) }
  } by {
    passage.leaves_past_fewer(chart, width, moored, cells_of_others(berths, berth))
    passage.leaves_own_behind(chart, width, moored, cells_of_others(berths, berth), berth.cells)
  }

  passage.cut_off(chart, width, moored, moored)
}

// Returns the berths' cells that have no way out at all.
fn lost_cells(chart: Chart, width: passage.Width, berths: [Berth]) -> Set<Cell> {
  claim every berth in berths {
    berth.is_within(result) == not has_way_out(chart, width, berth)
  }

  passage.cut_off(chart, width, [], berths.flat_map(berth => berth.cells))
}
