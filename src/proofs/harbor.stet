// How a berth's ways out relate to one another, and to the land.
part of harbor

proof fn clear_ways_are_ways(chart: Chart, width: Int, berths: [Berth]) {
  claim every berth in berths {
    if has_clear_way_out(chart, width, berths, berth) { has_way_out(chart, width, berth) }
  } by {
    passage.leaves_past_fewer(chart, width, cells_of_others(berths, berth), [])
  }
}

// A boat that can keep off the other berths can keep off its own too.
proof fn one_search_serves_all(chart: Chart, width: Int, berths: [Berth], moored: [Cell]) {
  require moored == berths.flat_map(berth => berth.cells)

  claim every berth in berths {
    has_clear_way_out(chart, width, berths, berth)
      == any cell in berth.cells { passage.has_way_out(chart, width, moored, cell) }
  } by {
    passage.leaves_past_fewer(chart, width, moored, cells_of_others(berths, berth))
    passage.leaves_own_behind(chart, width, moored, cells_of_others(berths, berth), berth.cells)
  }
}

// Taking land away cuts no berth off.
pub proof fn Harbor.stays_open(self, before: Chart, after: Chart) {
  require after.area() == before.area()
  require every cell: Cell {
    if before.is_water(cell) { after.is_water(cell) }
  }

  claim if @is_open_on(before) { @is_open_on(after) }

  passage.leaves_by_more_water(before, after, @sizes.boat_width(), [])
  prove every berth in @berths {
    if has_clear_way_out(before, @sizes.boat_width(), @berths, berth) {
      has_clear_way_out(after, @sizes.boat_width(), @berths, berth)
    }
  } by {
    passage.leaves_by_more_water(
      before,
      after,
      @sizes.boat_width(),
      cells_of_others(@berths, berth),
    )
  }
}
