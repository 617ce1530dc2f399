// A harbor that can be studied: its grid suits its seas, and boats can reach its berths.
import ./chart { Chart }
import ./drawing { Berth }
import ./grid { Cell }
import ./passage
import ./room { has_room }
import ./sea { Sea }
import ./units { Length }

part proofs/harbor

pub data Sizes {
  cell: Length,  // the side of one character of the map
  depth: Length,
  limit: Length,    // the highest wave that a calm berth may have
  passage: Length,  // the narrowest gap that boats can use
}

pub type Harbor {
  pub readonly sizes: Sizes,
  pub readonly seas: List<Sea> where not it.is_empty(),
  pub readonly chart: Chart,
  pub readonly berths: List<Berth> where not it.is_empty(),  // all of them, which need a way out
  pub readonly guests: List<Berth> where not it.is_empty(),  // those whose waves are judged
  pub readonly day_berths: List<Berth>,                      // the rest, where nobody sleeps
  moored: Set<Cell>,                                         // the cells of all the berths
  moorings: List<Mooring>,                                   // one for each berth
}
  claim every each in @seas {
    @sizes.cell.units * 10 <= each.wavelength(@sizes.depth).units
  }
  claim every cell: Cell {
    @moored.has(cell) == any berth in @berths { berth.cells.has(cell) }
  }
  claim @moorings.size == @berths.size
  claim every index, berth in @berths {
    @moorings[index].berth == berth
      and @moorings[index].has_clear_way_out
        == has_clear_way_out(@chart, @sizes.boat_width(), @berths, berth)
      and @moorings[index].has_room == has_room(@chart, @moored, berth.cells)
  }

// A berth, and what its boat has today that no breakwater may take away.
data Mooring { berth: Berth, has_clear_way_out: Bool, has_room: Bool }

pub data Unreachable { berths: List<Text>, passage: Length }

pub fn Harbor.new(
  sizes: Sizes,
  seas: [Sea],
  chart: Chart,
  berths: [Berth],
  day_marks: [Char],
) -> Harbor {
  claim if succeeds {
    result.sizes == sizes
      and identical(result.seas[..], seas)
      and identical(result.chart, chart)
      and result.berths == berths
  }

  // A day mark takes in all its patches, and the other berths are guest berths. Both keep their
  // order.
  claim if succeeds {
    result.day_berths == berths.filter(berth => day_marks.has(berth.mark))
      and result.guests == berths.filter(berth => not day_marks.has(berth.mark))
  }

  claim if succeeds { result.is_open_on(chart) }

  // A harbor isn't refused because the only way out of a berth leads through another.
  claim if fails Unreachable(_) {
    any berth in berths {
      berth.is_built_on(chart) or not has_way_out(chart, sizes.boat_width(), berth)
    }
  }

  // Waves are refused only if they're too short, and the size that's asked for is too_short's.
  claim (fails sea.TooShort)
    == any each in seas { each.wavelength(sizes.depth).units < sizes.cell.units * 10 }
  claim if fails sea.TooShort(refusal) { sea.too_short(seas, sizes.depth, sizes.cell) == refusal }

  if sea.too_short(seas, sizes.depth, sizes.cell) is some(refusal) { fail refusal }

  moored = Set.of(berths.flat_map(berth => berth.cells))
  no_clear_way = cells_with_no_clear_way_out(chart, sizes.boat_width(), berths)
  moorings = berths.map(berth => Mooring {
    berth,
    has_clear_way_out: not berth.is_within(no_clear_way),
    has_room: room.can_move_off(chart, moored, berth.cells),
  })

  proof clear_ways_are_ways(chart, sizes.boat_width(), berths)
  no_way = cells_with_no_way_out(chart, sizes.boat_width(), moorings)
  stranded = berths.filter(berth => berth.is_built_on(chart) or berth.is_within(no_way))
  if not stranded.is_empty() {
    fail Unreachable { berths: stranded.map(berth => berth.name), passage: sizes.passage }
  }

  guests = berths.filter(berth => not day_marks.has(berth.mark))
  day_berths = berths.filter(berth => day_marks.has(berth.mark))
  Harbor { sizes, seas, chart, berths, guests, day_berths, moored, moorings }
}

pub fn Sizes.boat_width(self) -> passage.Width {
  // It's the fewest cells that span the passage.
  claim (result - 1) * @cell.units < @passage.units <= result * @cell.units

  @passage.units.ceil_div(@cell.units)
}

// On this chart, a boat can get from the berth to open water, if need be through other berths.
spec fn has_way_out(chart: Chart, width: Int, berth: Berth) -> Bool {
  any cell in berth.cells { passage.has_way_out(chart, width, [], cell) }
}

// It can do so without running onto another of the berths.
spec fn has_clear_way_out(chart: Chart, width: Int, berths: [Berth], berth: Berth) -> Bool {
  any cell in berth.cells {
    passage.has_way_out(chart, width, cells_of_others(berths, berth), cell)
  }
}

spec fn cells_of_others(berths: [Berth], berth: Berth) -> [Cell] {
  berths.flat_map(each => each.cells).filter(cell => not berth.cells.has(cell))
}

// On this chart, every berth is all water and has a way out, and a clear one if it has one today.
// Its boat has room if it has today.
pub spec fn Harbor.is_open_on(self, chart: Chart) -> Bool {
  every berth in @berths {
    every cell in berth.cells { chart.is_water(cell) }
      and has_way_out(chart, @sizes.boat_width(), berth)
      and if has_clear_way_out(@chart, @sizes.boat_width(), @berths, berth) {
        has_clear_way_out(chart, @sizes.boat_width(), @berths, berth)
      }
      and if has_room(@chart, @moored, berth.cells) { has_room(chart, @moored, berth.cells) }
  }
}

// Names the berths that would be cut off if the land were as on this chart. The four ways are in
// README.md's order.
pub fn Harbor.berths_cut_off(self, chart: Chart) -> List<Text> {
  claim result.is_empty() == @is_open_on(chart)

  proof clear_ways_are_ways(chart, @sizes.boat_width(), @berths)
  no_way = cells_with_no_way_out(chart, @sizes.boat_width(), @moorings)
  no_clear_way = cells_with_no_clear_way_out(chart, @sizes.boat_width(), @berths)
  @moorings
    .filter(today => {
      berth = today.berth
      berth.is_built_on(chart)
        or berth.is_within(no_way)
        or (today.has_clear_way_out and berth.is_within(no_clear_way))
        or (today.has_room and not room.can_move_off(chart, @moored, berth.cells))
    })
    .map(today => today.berth.name)
}

// It only looks at the berths that have no clear way out today, which usually saves a search. Any
// other can't lose every way out without losing its clear one.
fn cells_with_no_way_out(chart: Chart, width: passage.Width, moorings: [Mooring]) -> Set<Cell> {
  claim every today in moorings {
    if today.berth.is_within(result) {
      not has_way_out(chart, width, today.berth)
    } else {
      today.has_clear_way_out or has_way_out(chart, width, today.berth)
    }
  }

  rafted = moorings.filter(today => not today.has_clear_way_out)
  passage.cut_off(chart, width, [], rafted.flat_map(today => today.berth.cells))
}

// One search serves all the berths, though it has a boat keep off its own berth too. That loses no
// way out, since the boat may as well start from the last position where it's over that berth.
fn cells_with_no_clear_way_out(chart: Chart, width: passage.Width, berths: [Berth]) -> Set<Cell> {
  claim every berth in berths {
    berth.is_within(result) == not has_clear_way_out(chart, width, berths, berth)
  }

  moored = berths.flat_map(berth => berth.cells)
  proof one_search_serves_all(chart, width, berths, moored)
  passage.cut_off(chart, width, moored, moored)
}
