import ./harbor_file
import ./model
import ./sites
import ./sketches { sketch }

fn harbor_of(rows: [Str], passage: Length) -> Harbor {
  drawn = sketch(rows)
  swell = Sea { name: "swell", period: 9.0, comes_from: 0.0, height: 1 }
  Harbor.new(
    Sizes { cell: 1, depth: 4, limit: 0.1, passage },
    [swell],
    drawn.chart,
    drawn.berths,
    day_marks: [],
  )
}

test "a berth is open if boats can reach one end of it, and nothing is built on it" {
  harbor = harbor_of(["#A#", ".A.", "..."], passage: 2)
  expect harbor.berths_cut_off(sketch(["###", "...", "..."]).chart) == ["A"]
  expect harbor.berths_cut_off(sketch(["#.#", "...", ".#."]).chart) == ["A"]
  expect harbor.berths_cut_off(sketch(["#.#", "...", "#.."]).chart).is_empty()
}

test "a boat may cross its own berth, but not another with the same mark" {
  harbor = harbor_of(["####", "#A##", "#A.#", "#..#", "#A.#"], passage: 1)
  expect harbor.berths_cut_off(sketch(["####", "#.##", "#.##", "#..#", "#..#"]).chart).is_empty()
  expect harbor.berths_cut_off(sketch(["####", "#.##", "#..#", "#..#", "#.##"]).chart) == ["A-1"]
}

fn check_losses(site: model.Site) {
  file = harbor_file.parse(site.file())
  losses = file.candidates.map(wall => {
    (wall.name, file.harbor.berths_cut_off(wall.built_on(file.harbor.chart)).join(" "))
  })

  expect losses == site.candidate_losses()
}

test "any breakwater cuts off the berths that the plain model says" (seed: u32) {
  set_time_limit(120s)
  check_losses(sites.accepted(seed, sites.random_basin))
}

test "boats of any shape are cut off as the plain model says" (seed: u32) {
  set_time_limit(120s)
  check_losses(sites.accepted(seed, sites.random_marina))
}
