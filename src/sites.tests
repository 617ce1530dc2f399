// Ways to draw a random harbor for the plain model. Some tests rely on what a given seed draws.
import random
import ./grid { Area, Cell, Grid }
import ./model { Site, Wall, drawn_rows, is_water }
import ./sea { Sea }
import ./search { Search }
import ./sketches { random_rows, sketch }
import ./units { Length }

// Up to 7 by 7 cells, with land of both kinds anywhere.
pub fn random_site(edit rng: random.Rng) -> Site {
  rows = random_rows(edit rng, "#:........")
  random_site_on(edit rng, rows)
}

// It's walled on three sides, so a breakwater often leaves a berth as the only gap.
pub fn random_basin(edit rng: random.Rng) -> Site {
  rows = random_rows(edit rng, "#...................").map(row => "#{row}#")
  random_site_on(edit rng, ["#".repeat(rows[0].size)] + rows)
}

// A basin whose boats have grown into any shape, so that a breakwater often leaves one no room.
pub fn random_marina(edit rng: random.Rng) -> Site {
  var site = random_basin(edit rng)
  for _ in 0..rng.below(40) {
    cell = random_cell(edit rng, site.marks.area)
    next = cell.moved(grid.Step { east: rng.below(3) - 1, south: rng.below(3) - 1 })
    if not site.marks.area.has(next) or site.marks.at(next) != '.' { continue }
    between = [Cell { ..cell, row: next.row }, Cell { ..next, row: cell.row }]
    if site.marks.at(cell) is 'A'..='E' and between.any(each => is_water(site.marks, each)) {
      site.marks.set(next, site.marks.at(cell))
    }
  }

  site
}

// A bay with more short walls than a round keeps plans, and waves that take several to calm.
pub fn random_bay(edit rng: random.Rng) -> Site {
  var site = random_site_on(edit rng, ["##########"] + List.filled(6, "#........#"))
  site.seas = [Sea { ..site.seas[0], comes_from: F64(150 + rng.below(61)), height: 0.25 }]
  site.limit = Length.units(80 + rng.below(80))
  site.passage = 2
  site.walls = List.filled_by(13, index => {
    start = Cell { column: 1 + rng.below(8), row: 2 + rng.below(5) }
    end = Cell { column: start.column - 1 + rng.below(3), row: start.row - rng.below(2) }
    Wall { name: "wall{index}", start, end, reflection: F64(rng.below(5)) / 4.0 }
  })

  site
}

// A bay with a long wall from each side, and waves that it often takes both of them to calm.
pub fn random_chicane(edit rng: random.Rng) -> Site {
  rows: List<Text> = ["##########", "#.A..B..C#"] + List.filled(6, "#........#")
  (west, east) = if rng.below(2) == 0 { (4, 7) } else { (7, 4) }
  ends = [((1, west), (5 + rng.below(3), west)), ((2 + rng.below(3), east), (8, east))]
  Site {
    limit: Length.units(8 + rng.below(12)),
    passage: 2,
    seas: [Sea { name: "sea0", period: 5.0, comes_from: F64(150 + rng.below(61)), height: 0.25 }],
    walls: List.filled_by(2, index => {
      (start, end) = ends[index]
      Wall {
        name: "wall{index}",
        start: Cell { column: start.0, row: start.1 },
        end: Cell { column: end.0, row: end.1 },
        reflection: F64(rng.below(3)) / 10.0,
      }
    }),
    marks: Grid.new(Area.of_size(10, 8), cell => Char(rows[cell.row][cell.column])),
  }
}

fn random_site_on(edit rng: random.Rng, rows: [Text]) -> Site {
  area = Area.of_size(rows[0].size, rows.size)
  var marks = Grid.new(area, cell => Char(rows[cell.row][cell.column]))
  for letter in "CAEBD".chars {
    cell = random_cell(edit rng, area)
    marks.set(cell, letter)
    beside = cell.moved(grid.sides[rng.below(4)])
    if area.has(beside) and rng.below(2) == 0 { marks.set(beside, letter) }
  }

  seas = List.filled_by(1 + rng.below(3), index => Sea {
    name: "sea{index}",
    period: F64(5 + rng.below(2)),
    comes_from: F64(rng.below(361)),
    height: Length.units(150 + rng.below(100)),
  })

  walls = List.filled_by(1 + rng.below(4), index => Wall {
    name: "wall{index}",
    start: random_cell(edit rng, area),
    end: random_cell(edit rng, area),
    reflection: F64(rng.below(5)) / 4.0,
  })

  Site {
    limit: Length.units(120 + rng.below(150)),
    passage: Length.units(500 * (1 + rng.below(4 * min(3, area.right)))),
    seas,
    walls: walls.filter(wall => wall.cells().any(cell => is_water(marks, cell))),
    marks,
  }
}

fn random_cell(edit rng: random.Rng, area: Area) -> Cell {
  Cell { column: rng.below(area.right), row: rng.below(area.bottom) }
}

// Adds a search line. The map's only shore has to be rock.
pub fn add_search(edit site: Site, edit rng: random.Rng) {
  wanted = Search {
    length: Length.units(2000 + 1000 * rng.below(3)),
    spacing: Length.units(4000 + 2000 * rng.below(3)),
    reflection: F64(rng.below(5)) / 4.0,
  }

  site.search = wanted
  for arm in search.arms([wanted], sketch(drawn_rows(site.marks).map(row => row[..])).chart, 2) {
    site.walls.push(Wall {
      name: arm.name,
      start: arm.start,
      end: arm.end,
      reflection: arm.reflection,
    })
  }
}

// Makes day berths of one to three marks, which may be the same, or all that there are.
pub fn name_day_berths(edit site: Site, edit rng: random.Rng) {
  berths = site.berths()
  site.day = List.filled_by(1 + rng.below(3), _ => berths[rng.below(berths.size)])
}

// Draws again until the model accepts the harbor.
pub fn accepted(seed: u32, draw: fn(edit random.Rng) -> Site) -> Site {
  var rng = random.new(seed)
  loop {
    site = draw(edit rng)
    if site.refusal() is none { return site }
  }
}
