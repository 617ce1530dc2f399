import ./harbor_file
import ./sketches { cove, sketch }

fn row_of(name: Str, heights: [Meters]) -> Pattern {
  Pattern {
    sea: Sea { name, period: 5.0, comes_from: 0.0, height: 1 },
    heights: Grid.new(grid.Area.of_size(heights.size, 1), cell => heights[cell.column]),
  }
}

test "one rough cell in one sea spoils a berth, and a wave at the limit doesn't" {
  berth = sketch(["AA."]).berths[0]
  solved = [row_of("a", [0.1, 0.1, 9]), row_of("b", [0, 0.201, 9]), row_of("c", [0.2, 0, 9])]
  expect condition(berth, solved, 0.2) == Condition { height: 0.201, sea: "b", is_calm: false }
  expect condition(berth, solved, 0.201).is_calm
}

test "only the guest berths are judged" {
  drawn = sketch(["ABCb"])
  solved = [row_of("a", [0.1, 9, 0.3, 0.2])]
  sizes = Sizes { cell: 1, depth: 4, limit: 0.2, passage: 1 }
  site = Harbor.new(sizes, [solved[0].sea], drawn.chart, drawn.berths, day_marks: ['B'])
  expect conditions(site, solved).map(berth => berth.height) == [0.1, 0.3, 0.2]
}

test "each sea gets the pattern that it would get alone" {
  site = harbor_file.parse(cove.replace("map", "sea gale period 4.5 from 250 height 1\nmap")).harbor
  together = patterns(site, site.chart)
  expect together.map(pattern => pattern.sea.name).join(" ") == "wind gale ferry"
  for listed in site.seas {
    alone = Harbor.new(site.sizes, [listed], site.chart, site.berths, day_marks: [])
    expect together.has(patterns(alone, site.chart)[0])
  }
}

test "a wall doubles the waves in front of it, stills them a quarter wave out, and shelters its lee" {
  // In deep water, these waves are 18 m long.
  water = "{".".repeat(41)}\n"
  berth = (".".repeat(20) + "A" + ".".repeat(20)) + "\n"
  site = harbor_file.parse("""
    cell 1
    depth 100
    limit 0.25
    passage 1
    shore # reflects 1
    sea north period 3.395 from 0 height 0.5
    map
    {berth}{water.repeat(3)}{berth}{"#".repeat(41)}
    {berth}
    """).harbor
  [node, front, lee] = conditions(site, patterns(site, site.chart)) else panic("three are drawn")
  expect 0.8 < front.height < 1.2 and not front.is_calm
  expect node.is_calm and lee.is_calm
}

// Returns the berth's condition in an empty sea, where the waves keep the height that they came
// with.
fn in_open_water(height: Length, comes_from: sea.Bearing, limit: Length) -> Condition {
  drawn = sketch(["A"])
  swell = Sea { name: "swell", period: 9.0, comes_from, height }
  site = Harbor.new(
    Sizes { cell: 1, depth: 4, limit, passage: 1 },
    [swell],
    drawn.chart,
    drawn.berths,
    day_marks: [],
  )
  conditions(site, patterns(site, site.chart))[0]
}

test "a berth in open water is rough if the sea is a millimeter over the limit" {
  comes_from: sea.Bearing = each(0.0, 45.0, 200.0, 360.0)
  expect not in_open_water(0.201, comes_from, limit: 0.2).is_calm
  expect in_open_water(0.199, comes_from, limit: 0.2).is_calm
}

test "a height is never below the one that was solved, nor a millimeter above it" {
  site = harbor_file.parse(cove).harbor
  basin = Basin.new(site.chart, 0.5)
  arriving = Sea { name: "swell", period: 9.0, comes_from: 160.0, height: each(0.001, 0.4, 7) }
  amplification = basin.amplification(160.0)
  heights = pattern_in(basin, arriving).heights
  for cell in site.chart.area().cells() {
    millimeters = amplification.at(cell) * F64(arriving.height.units)
    expect 0.0 <= F64(heights.at(cell).units) - millimeters < 1.0
  }
}

test "a berth at the end of a long quay isn't calmed by the map's edge lying close by" {
  site = harbor_file.parse("""
    cell 2
    depth 4
    limit 0.55
    passage 2
    shore # reflects 0.9
    sea west period 4.2 from 280 height 1
    map
    {"#".repeat(200)}
    {".".repeat(199)}A
    """).harbor

  // With 120 more cells of sea drawn on every side, the wave is 0.589 m.
  berth = conditions(site, patterns(site, site.chart))[0]
  expect 0.585 <= berth.height <= 0.593 and not berth.is_calm
}
