// Reads a harbor file: one setting on each line, then the word `map`, and then the map.
import ./breakwater { Breakwater }
import ./chart { Chart, Reflection, Shore }
import ./drawing { Berth }
import ./grid { Cell }
import ./harbor { Harbor, Sizes }
import ./sea { Bearing, Period, Sea }
import ./search { Search }
import ./source { Line, Mistake }
import ./units { Length, Meters }

table Keyword | example: Str {
  cell        | "cell 2"
  depth       | "depth 4.5"
  limit       | "limit 0.15"
  passage     | "passage 10"
  shore       | "shore # reflects 0.9"
  sea         | "sea ferry period 6 from 225 height 0.3"
  breakwater  | "breakwater mole from 12,30 to 20,34 reflects 0.4"
  search      | "search length 24 every 4 reflects 0.4"
  day         | "day C D E"
}

pub data HarborFile { harbor: Harbor, candidates: List<Breakwater> }

type Settings {
  sizes: Map<Keyword, Length> = Map(),
  shores: List<Shore> = [],
  seas: List<Sea> = [],
  breakwaters: List<(Line, Breakwater)> = [],
  searches: List<(Line, Search)> = [],
  day_words: List<(Line, Text)> = [],
}

pub fn parse(text: Str) -> HarborFile {
  lines = source.lines(text)
  map_at = lines.find_where(line => words_of(line) is ["map"])
    else fail Mistake { message: "there's no map. Put it last, below a line that says `map`" }

  var settings = Settings {}
  for line in lines[..map_at] { settings.add(line) }
  sizes = Sizes {
    cell: settings.size_of(:cell),
    depth: settings.size_of(:depth),
    limit: settings.size_of(:limit),
    passage: settings.size_of(:passage),
  }

  if settings.seas.is_empty() { fail missing(:sea) }

  rows = lines[map_at + 1..]
  if rows.is_empty() { fail lines[map_at].mistake("the map has no rows") }
  drawn = drawing.parse(rows, settings.shores)
  if drawn.berths.is_empty() {
    fail lines[map_at].mistake("the map has no berths. Mark each with a letter or a digit")
  }

  map = drawn.chart.area()
  if sizes.passage.units > sizes.cell.units * max(map.width(), map.height()) {
    fail lines[map_at].mistake("the whole map is smaller than the passage that boats need")
  }

  for (line, candidate) in settings.breakwaters { check_placement(line, candidate, drawn.chart) }
  for (line, wanted) in settings.searches {
    if wanted.length < sizes.cell { fail line.mistake("the length is less than one cell") }
  }

  day_marks = settings.day_marks(drawn.berths)
  site = Harbor.new(sizes, settings.seas, drawn.chart, drawn.berths, day_marks)
  named = settings.breakwaters.map(((_, candidate)) => candidate)
  arms = search.arms(settings.searches.map(((_, wanted)) => wanted), site.chart, sizes.cell)
  HarborFile { harbor: site, candidates: named + arms }
}

fn check_placement(line: Line, candidate: Breakwater, land: Chart) {
  map = land.area()
  if not map.has(candidate.start) or not map.has(candidate.end) {
    fail line.mistake(
      "both ends have to be on the map, from 0,0 to {map.right - 1},{map.bottom - 1}"
    )
  }

  if not candidate.cells().any(cell => land.is_water(cell)) {
    fail line.mistake("this breakwater lies wholly on land")
  }
}

// Leaves out any comment.
fn words_of(line: Line) -> List<Str> { line.text.cut_text("//").0.words().list() }

fn missing(keyword: Keyword) -> Mistake {
  Mistake { message: "there's no {keyword.name} line, such as `{keyword.example}`, above the map" }
}

fn Settings.size_of(self, keyword: Keyword) -> Length {
  @sizes.get(keyword) else fail missing(keyword)
}

// Returns each mark that the day lines name, once.
fn Settings.day_marks(self, berths: [Berth]) -> List<Char> {
  drawn = Set.of(berths.map(berth => berth.mark))
  var marks = List<Char>()
  for (line, word) in @day_words {
    if word.char_list() is [mark] and drawn.has(mark) {
      marks.push_unique(mark)
    } else {
      fail line.mistake("expected a berth's mark, as it's drawn on the map, but found `{word}`")
    }
  }

  if berths.all(berth => marks.has(berth.mark)) {
    fail Mistake { message: "there's no guest berth, since every berth is a day berth" }
  }

  marks
}

fn Settings.add(edit self, line: Line) {
  from line

  words = words_of(line)
  first = words.first() else return
  keyword = Keyword.from_name(first) else {
    known = Keyword.all.map(each => each.name).join(", ")
    fail line.mistake("expected {known} or map, but found `{first}`")
  }

  match (keyword, words[1..]) {
    (:cell | :depth | :limit | :passage, [length]) => {
      if @sizes.has(keyword) { fail line.mistake("{keyword.name} is given twice") }
      @sizes[keyword] = parse_length(line, length)
    }
    (:shore, [mark, "reflects", reflection]) => {
      shore = Shore { mark: parse_mark(line, mark), reflection: parse_reflection(line, reflection) }
      if @shores.any(each => each.mark == shore.mark) {
        fail line.mistake("shore {mark} is given twice")
      }

      @shores.push(shore)
    }
    (:sea, [name, "period", period, "from", bearing, "height", height]) => {
      if @seas.any(each => each.name == name) { fail line.mistake("sea {name} is given twice") }
      @seas.push(Sea {
        name,
        period: parse_period(line, period),
        comes_from: parse_bearing(line, bearing),
        height: parse_length(line, height),
      })
    }
    (:breakwater, [name, "from", start, "to", end, "reflects", reflection]) => {
      if @breakwaters.any(((_, each)) => each.name == name) {
        fail line.mistake("breakwater {name} is given twice")
      }

      if name.starts_with(search.name_prefix) {
        fail line.mistake(
          "names that start with {search.name_prefix} are kept for searches. Choose another"
        )
      }

      candidate = Breakwater {
        name,
        start: parse_cell(line, start),
        end: parse_cell(line, end),
        reflection: parse_reflection(line, reflection),
      }

      @breakwaters.push((line, candidate))
    }
    (:search, ["length", length, "every", spacing, "reflects", reflection]) => {
      wanted = Search {
        length: parse_length(line, length),
        spacing: parse_length(line, spacing),
        reflection: parse_reflection(line, reflection),
      }

      @searches.push((line, wanted))
    }
    (:day, [_, ..]) => for word in words[1..] { @day_words.push((line, word)) }
    else => fail line.mistake("expected a line such as `{keyword.example}`")
  }
}

fn parse_length(line: Line, word: Str) -> Length {
  if Meters.read(word) is some(meters) and Length.of(meters) is some(length) { return length }
  fail line.mistake(
    "expected meters from 0.001 to 100000, with up to 3 decimals, but found `{word}`"
  )
}

fn parse_period(line: Line, word: Str) -> Period {
  if word.to_float() is some(number) and Period.of(number) is some(period) { return period }
  fail line.mistake("expected a period from 0.1 to 3600 seconds, but found `{word}`")
}

fn parse_bearing(line: Line, word: Str) -> Bearing {
  if word.to_float() is some(number) and Bearing.of(number) is some(bearing) { return bearing }
  fail line.mistake("expected a direction from 0 to 360 degrees, but found `{word}`")
}

fn parse_reflection(line: Line, word: Str) -> Reflection {
  if word.to_float() is some(number) and Reflection.of(number) is some(share) { return share }
  fail line.mistake("expected a reflection from 0 to 1, but found `{word}`")
}

fn parse_mark(line: Line, word: Str) -> Char {
  if word.char_list() is [mark] and drawing.is_shore_mark(mark) { return mark }
  fail line.mistake("expected a punctuation mark other than a dot, but found `{word}`")
}

fn parse_cell(line: Line, word: Str) -> Cell {
  if word.split(',').map(part => part.to_int()) is [some(column), some(row)] {
    return Cell { column, row }
  }

  fail line.mistake("expected a column and a row, as in 12,30, but found `{word}`")
}
