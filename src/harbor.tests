import ./sketches { sketch }

test "a berth is open if boats can reach one end of it, and nothing is built on it" {
  drawn = sketch(["#A#", ".A.", "..."])
  sizes = Sizes { cell: 1, depth: 4, limit: 0.1, passage: 2 }
  swell = Sea { name: "swell", period: 9.0, comes_from: 0.0, height: 1 }
  harbor = Harbor.new(sizes, [swell], drawn.chart, drawn.berths)
  expect harbor.berths_cut_off(sketch(["###", "...", "..."]).chart) == ["A"]
  expect harbor.berths_cut_off(sketch(["#.#", "...", ".#."]).chart) == ["A"]
  expect harbor.berths_cut_off(sketch(["#.#", "...", "#.."]).chart).is_empty()
}
