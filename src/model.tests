// A slow, plain reading of README.md and NOTES.md, to compare whole reports with. It borrows the
// wavenumber, the solver and a search's arms, and works out the rest from the map's own characters.
// sites.tests draws the harbors for it.
import ./chart { Chart, Reflection, Shore }
import ./grid { Area, Cell, Grid }
import ./helmholtz { Basin }
import ./sea { Sea }
import ./search { Search }
import ./sketches { neighbors }
import ./units { Length, Meters }

pub data Wall { name: Text, start: Cell, end: Cell, reflection: Reflection }

// Its cells are 2 m and its depth is 3 m. Each berth has a letter of its own.
pub data Site {
  limit: Length,
  passage: Length,
  seas: List<Sea>,
  walls: List<Wall>,  // the named ones, and then the arms
  marks: Grid<Char>,
  day: List<Char> = [],
  search: Search? = none,
}

fn Site.named_walls(self) -> List<Wall> { @walls.filter(wall => not wall.name.starts_with("arm-")) }

pub fn Site.file(self) -> Text {
  var lines: List<Text> = ["cell 2", "depth 3", "limit {@limit}", "passage {@passage}"]
  lines.append(["shore # reflects 0.9", "shore : reflects 0.2"])
  for each in @seas {
    lines.push("sea {each.name} period {each.period} from {each.comes_from} height {each.height}")
  }

  for wall in @named_walls() { lines.push("breakwater {wall.title()}") }
  if @search is some(Search { length, spacing, reflection }) {
    lines.push("search length {length} every {spacing} reflects {reflection}")
  }

  for marks in @day.chunks(2) { lines.push("day {names(marks)}") }
  (lines + ["map"] + drawn_rows(@marks)).join("\n")
}

pub fn drawn_rows(marks: Grid<Char>) -> List<Text> {
  marks.area.cells()
    .map(cell => "{marks.at(cell)}")
    .chunks(marks.area.right)
    .map(row => row.join(""))
}

fn Wall.title(self) -> Text {
  "{@name} from {@start.column},{@start.row} to {@end.column},{@end.row} reflects {@reflection}"
}

pub fn Wall.cells(self) -> List<Cell> {
  (east, south) = (@end.column - @start.column, @end.row - @start.row)
  steps = max(max(east.abs(), south.abs()), 1)
  List.filled_by(steps + 1, step => Cell {
    column: (F64(@start.column) + F64(east * step) / F64(steps)).round().to_int_clamped(0, 99),
    row: (F64(@start.row) + F64(south * step) / F64(steps)).round().to_int_clamped(0, 99),
  })
}

pub fn is_water(marks: Grid<Char>, cell: Cell) -> Bool {
  not marks.area.has(cell) or marks.at(cell) is not '#' | ':' | '●'
}

fn Site.marks_with(self, walls: [Wall]) -> Grid<Char> {
  covered = walls.flat_map(wall => wall.cells())
  Grid.new(@marks.area, cell => if covered.has(cell) and is_water(@marks, cell) {
    '●'
  } else {
    @marks.at(cell)
  })
}

fn Site.cells_of(self, berth: Char) -> List<Cell> {
  @marks.area.cells().filter(cell => @marks.at(cell) == berth)
}

pub fn Site.berths(self) -> List<Char> {
  "ABCDE".char_list().filter(berth => not @cells_of(berth).is_empty())
}

fn Site.guests(self) -> List<Char> { @berths().filter(berth => not @day.has(berth)) }

// Spreads a boat's positions from all those over the berth, and sees if one lies off the map.
fn Site.can_leave(self, berth: Char, walls: [Wall], keeps_clear: Bool) -> Bool {
  marks = @marks_with(walls)
  width = (@passage.units + 1999) / 2000
  others = @berths().filter(other => other != berth).flat_map(other => @cells_of(other))
  own = @cells_of(berth)
  var reached = Set<Cell>()
  var waiting = marks.area.grown(width)
    .cells()
    .filter(corner => own.any(cell => Area.square(corner, width).has(cell)))
  while waiting.pop() is some(corner) {
    square = Area.square(corner, width)
    if not square.all(cell => is_water(marks, cell)) or not reached.add(corner) { continue }
    if square.all(cell => not marks.area.has(cell)) { return true }
    for next in neighbors(corner) {
      runs_on = others.any(cell => Area.square(next, width).has(cell) and not square.has(cell))
      if not (keeps_clear and runs_on) { waiting.push(next) }
    }
  }

  false
}

// Slides the whole boat each way, until it's off its berth or runs into something.
fn Site.has_room(self, berth: Char, walls: [Wall]) -> Bool {
  marks = @marks_with(walls)
  own = @cells_of(berth)
  grid.sides.any(side => {
    var boat = copy own
    while boat.any(cell => own.has(cell)) {
      boat = boat.map(cell => cell.moved(side))
      if boat.any(cell => marks.area.has(cell) and not ['.', berth].has(marks.at(cell))) {
        return false
      }
    }

    true
  })
}

fn Site.cut_off(self, walls: [Wall]) -> List<Char> {
  marks = @marks_with(walls)
  @berths().filter(berth => {
    is_clear_today = @can_leave(berth, [], keeps_clear: true)
    @cells_of(berth).any(cell => marks.at(cell) == '●')
      or not @can_leave(berth, walls, keeps_clear: is_clear_today)
      or (@has_room(berth, []) and not @has_room(berth, walls))
  })
}

// Returns each candidate's name, and the berths that it cuts off.
pub fn Site.candidate_losses(self) -> List<(Text, Text)> {
  @walls.map(wall => (wall.name, names(@cut_off([wall]))))
}

// Returns the highest wave at each cell, and solves each sea by itself.
fn Site.heights(self, walls: [Wall]) -> Grid<Meters> {
  marks = @marks_with(walls)
  shores = Grid<Shore?>.new(marks.area, cell => match marks.at(cell) {
    '#' => Shore { mark: '#', reflection: 0.9 }
    ':' => Shore { mark: ':', reflection: 0.2 }
    '●' => {
      first =
        walls.first_where(wall => wall.cells().has(cell)) else panic("only a wall has that mark")
      Shore { mark: '●', reflection: first.reflection }
    }
    else => none
  })

  var highest = Grid<Meters>.new(marks.area, _ => 0)
  for each in @seas {
    shares = Basin.new(Chart { shores }, 2.0 * sea.wavenumber(each.period, 3))
      .amplification(each.comes_from)
    for cell in marks.area.cells() {
      height = Meters.from_float(shares.at(cell) * (F64(each.height.units) / 1000.0), :up)
        else panic("it's small")
      highest.set(cell, max(highest.at(cell), height))
    }
  }

  highest
}

fn Site.waves_at_berths(self, walls: [Wall]) -> List<Meters> {
  heights = @heights(walls)
  @guests()
    .map(berth => @cells_of(berth).map(cell => heights.at(cell)).max() else panic("it has a cell"))
}

fn Site.calm_count(self, waves: [Meters]) -> Int { waves.count(wave => wave <= @limit) }

pub fn Site.refusal(self) -> Text? {
  if @guests().is_empty() {
    return "there's no guest berth, since every berth is a day berth"
  }

  if @cut_off([]).is_empty() { return none }
  "even today, no passage {units.show(@passage)} wide leads from open water to these berths: "
    + names(@cut_off([]))
}

fn names(berths: [Char]) -> Text { berths.map(berth => "{berth}").join(" ") }

fn Site.map_rows(self, walls: [Wall]) -> List<Text> {
  (marks, heights) = (@marks_with(walls), @heights(walls))
  shaded = Grid.new(marks.area, cell => {
    if marks.at(cell) != '.' { return marks.at(cell) }
    "·░▒▓█".char_list()[[1, 2, 3, 5].count(times => heights.at(cell) > @limit * times)]
  })

  rows = drawn_rows(shaded)
  List.filled_by(rows.size, index => "{index} {rows[index]}")
}

// Returns each candidate's name, and the map with it built.
pub fn Site.candidate_maps(self) -> List<(Text, Text)> {
  @walls.map(wall => (wall.name, @map_rows([wall]).join("\n")))
}

fn Site.effects(self, today: [Meters], built: [Meters]) -> List<Text> {
  var calmed = List<Text>(), eased = List<Text>(), worsened = List<Text>(), spoiled = List<Text>()
  for index, berth in @guests() {
    (before, after) = (today[index], built[index])
    change = "{berth} {before} → {after} m"
    if after <= @limit < before {
      calmed.push("helps {change} now calm")
    } else if before <= @limit < after {
      spoiled.push("harms {change} no longer calm")
    } else if (before - after) * 10 >= @limit {
      eased.push("helps {change}")
    } else if (after - before) * 10 >= @limit {
      worsened.push("harms {change}")
    }
  }

  lines = calmed + eased + worsened + spoiled
  if lines.is_empty() { ["no berth changes much"] } else { lines }
}

// Names the berths that end up rough, out of those that were calm today or those that weren't.
fn Site.left_rough(self, today: [Meters], built: [Meters], was_calm: Bool) -> List<Char> {
  var rough = List<Char>()
  for index, berth in @guests() {
    if built[index] > @limit and (today[index] <= @limit) == was_calm { rough.push(berth) }
  }

  rough
}

// Names the berths that are calm by less than a fifth of the limit.
fn Site.close_berths(self, waves: [Meters]) -> List<Char> {
  var close = List<Char>()
  for index, berth in @guests() {
    if 0 <= (@limit - waves[index]) * 5 < @limit { close.push(berth) }
  }

  close
}

// In tenths of a meter. At these sizes, a float that's within a billionth of a tenth is that tenth.
fn Site.length(self, wall: Wall) -> Int {
  (east, south) = (F64(wall.end.column - wall.start.column), F64(wall.end.row - wall.start.row))
  slant = if wall.start == wall.end {
    1.0
  } else {
    east.hypot(south) / max(east.abs(), south.abs())
  }

  covered = Set.of(wall.cells()).count(cell => is_water(@marks, cell))
  (F64(covered) * 20.0 * slant - 1e-9).ceil().to_int() else panic("it's small")
}

fn meters(tenths: Int) -> Text { "{tenths / 10}.{tenths % 10} m" }

fn Site.heading(self, wall: Wall, budget: Length?) -> Text {
  if budget is none { wall.title() } else { "{wall.title()}, {meters(@length(wall))}" }
}

data Scheme { walls: List<Wall>, length: Int, waves: List<Meters> }

// Judges each different choice of walls that's within the budget and cuts no berth off.
fn Site.schemes(self, choices: [List<Wall>], budget: Length) -> List<Scheme> {
  var found = List<Scheme>()
  for choice in choices {
    walls = @walls.filter(wall => choice.has(wall))
    length = walls.sum(wall => @length(wall))
    if length * 100 > budget.units or found.any(each => each.walls == walls) { continue }
    if @cut_off(walls).is_empty() {
      found.push(Scheme { walls, length, waves: @waves_at_berths(walls) })
    }
  }

  found
}

fn Site.best_first(self, schemes: [Scheme], today: [Meters]) -> List<Scheme> {
  schemes.sorted_by(
    scheme => (
      -@calm_count(scheme.waves),
      scheme.length,
      @left_rough(today, scheme.waves, was_calm: true).size,
      scheme.waves.max() else panic("there's a berth"),
      @walls.map(wall => not scheme.walls.has(wall)),
    )
  )
}

fn Site.schemes_tried(self, walls: [Wall], today: [Meters], budget: Length) -> List<Scheme> {
  var round = @best_first(@schemes(walls.map(wall => [wall]), budget), today)
  var tried = copy round
  loop {
    choices = round.first_items(10).flat_map(scheme => {
      walls.filter(wall => not scheme.walls.has(wall)).map(wall => scheme.walls + [wall])
    })

    next = @best_first(@schemes(choices, budget), today)
    tried.extend(next)
    if next.is_empty() or @calm_count(next[0].waves) <= @calm_count(round[0].waves) { break }
    round = next
  }

  var trimmed = List<Wall>()
  while @best_first(tried, today).first() is some(best) and best.walls != trimmed {
    trimmed = best.walls
    choices = trimmed.map(left_out => trimmed.filter(wall => wall != left_out))
    tried.extend(@schemes(choices.filter(choice => not choice.is_empty()), budget))
  }

  tried
}

fn Site.schemes_listed(self, today: [Meters], budget: Length) -> List<Scheme> {
  var tried = @schemes_tried(@named_walls(), today, budget)
  if @search is not none { tried.extend(@schemes_tried(@walls, today, budget)) }
  var left = @best_first(tried, today), listed = List<Scheme>()
  while left.first() is some(best) and @calm_count(best.waves) > @calm_count(today) {
    listed.push(best)
    left = left.filter(scheme => scheme.length < best.length)
  }

  listed
}

// The lines that the keeper should read with `--all`, in the form that `gist` gives.
pub fn Site.report(self, budget: Length?) -> List<Text> {
  today = @waves_at_berths([])
  ranked = @ranked_alone(today)
  var lines = @map_rows([]) + @today_lines(today) + @candidate_lines(today, ranked, budget)
  var best = copy ranked.first()
  if budget is some(most) {
    listed = @schemes_listed(today, most)
    lines.append(@plan_lines(today, listed, most))
    best = copy listed.first()
  }

  if best is some(advised) and @calm_count(advised.waves) > @calm_count(today) {
    lines
      + @map_rows(advised.walls)
      + @advice_lines(today, advised, budget)
      + @close_lines(advised.waves)
  } else {
    lines + [@why_nothing_is_built(today, budget)] + @close_lines(today)
  }
}

// Returns a scheme for each wall that cuts no berth off, best first. Length doesn't count here.
fn Site.ranked_alone(self, today: [Meters]) -> List<Scheme> {
  @walls
    .filter(wall => @cut_off([wall]).is_empty())
    .map(wall => Scheme { walls: [wall], length: @length(wall), waves: @waves_at_berths([wall]) })
    .sorted_by(
      scheme => (
        -@calm_count(scheme.waves),
        @left_rough(today, scheme.waves, was_calm: true).size,
        scheme.waves.max() else panic("there's a berth"),
      )
    )
}

fn Site.today_lines(self, today: [Meters]) -> List<Text> {
  var lines: List<Text> = [
    "Calm berths today: {@calm_count(today)} of {today.size}, at a limit of {units.show(@limit)}",
  ]
  for index, berth in @guests() {
    verdict = if today[index] <= @limit { "calm" } else { "rough" }
    warning = if @close_berths(today).has(berth) { ", but close" } else { "" }
    lines.push("{berth} {today[index]} m {verdict}{warning}")
  }

  uncounted = @berths().filter(berth => @day.has(berth))
  if not uncounted.is_empty() { lines.push("Day berths, not counted: {names(uncounted)}") }
  lines
}

fn Site.candidate_lines(self, today: [Meters], ranked: [Scheme], budget: Length?) -> List<Text> {
  if @walls.is_empty() {
    return ["There are no candidates to try. Add a `breakwater` or a `search` line."]
  }

  closed = @walls.filter(wall => not @cut_off([wall]).is_empty())
  var lines: List<Text> = ["Candidates, best first: {ranked.size} solved, {closed.size} ruled out"]
  for scheme in ranked {
    lines.append(@entry_lines(@heading(scheme.walls[0], budget), today, scheme.waves))
  }

  for wall in closed {
    lines.push("{@heading(wall, budget)}: ruled out, cuts off {names(@cut_off([wall]))}")
  }

  lines
}

fn Site.plan_lines(self, today: [Meters], listed: [Scheme], budget: Length) -> List<Text> {
  if listed.is_empty() { return [] }
  var lines: List<Text> = ["Plans within {units.show(budget)}, best first"]
  for scheme in listed {
    name = scheme.walls.map(wall => wall.name).join(" + ")
    lines.append(@entry_lines("{name}, {meters(scheme.length)}", today, scheme.waves))
  }

  lines
}

fn Site.entry_lines(self, heading: Str, today: [Meters], built: [Meters]) -> List<Text> {
  ["{heading}: {@calm_count(built)} of {today.size} calm"] + @effects(today, built)
}

fn Site.advice_lines(self, today: [Meters], advised: Scheme, budget: Length?) -> List<Text> {
  Scheme { walls, length, waves } = advised
  var lines = walls.map(wall => "Recommended: {@heading(wall, budget)}")
  if budget is some(most) { lines.push("Length: {meters(length)} of {units.show(most)}") }
  lines.push("Calm berths: {@calm_count(waves)} of {today.size}, up from {@calm_count(today)}")
  for (label, was_calm) in [("No longer calm", true), ("Still rough", false)] {
    rough = @left_rough(today, waves, was_calm)
    if not rough.is_empty() { lines.push("{label}: {names(rough)}") }
  }

  lines
}

fn Site.why_nothing_is_built(self, today: [Meters], budget: Length?) -> Text {
  if @calm_count(today) == today.size {
    "No breakwater is needed: every berth is calm today."
  } else if budget is some(most) {
    "No breakwater is recommended: "
      + "no plan was found within {units.show(most)} that gives more calm berths."
  } else {
    "No breakwater is recommended: no candidate gives more calm berths and leaves all open."
  }
}

fn Site.close_lines(self, waves: [Meters]) -> List<Text> {
  close = @close_berths(waves)
  if close.is_empty() { [] } else { ["Close to the limit: {names(close)}"] }
}

// Leaves out of a printed report its spacing, its headings and legends, and all about single seas.
pub fn gist(printed: Str) -> List<Text> {
  printed.lines()
    .filter(line => not ["sea", "Highest wave", "berth "].any(start => line.starts_with(start)))
    .map(line => line.words().filter(word => not word.starts_with("sea")).join(" "))
    .filter(line => line != "" and line != "0" and not line.starts_with("· to "))
}
