// Draws wave heights as a character map. Land and berths keep the keeper's own marks.
import ./chart { Chart }
import ./grid { Cell, Grid }
import ./harbor { Harbor }
import ./survey { Pattern }
import ./units { Length, Meters }

// Each shade is for heights up to a multiple of the limit, so the first shows where it's calm.
const shades: List<(Char, Int)> = [('·', 1), ('░', 2), ('▒', 3), ('▓', 5)]
const roughest_shade = '█'

fn shade(height: Meters, limit: Length) -> Char {
  for (mark, multiple) in shades {
    if height <= limit * multiple { return mark }
  }

  roughest_shade
}

fn legend(limit: Length) -> Text {
  entries = shades.map(((mark, multiple)) => "{mark} to {units.show(limit * multiple)}")
  "{entries.join("   ")}   {roughest_shade} higher"
}

// Shows the highest wave that any of the patterns has at each cell, with columns and rows numbered.
pub fn draw(harbor: Harbor, chart: Chart, patterns: [Pattern]) -> Text {
  require not patterns.is_empty()

  var marks = Grid.new(chart.area(), cell => {
    if chart.shore_at(cell) is some(shore) { return shore.mark }
    highest = patterns.map(pattern => pattern.heights.at(cell)).max() else panic("there's a sea")
    shade(highest, harbor.sizes.limit)
  })

  for berth in harbor.berths {
    for cell in berth.cells {
      if chart.is_water(cell) { marks.set(cell, berth.mark) }
    }
  }

  margin = "{marks.area.bottom - 1} ".size
  var picture = " ".repeat(margin) + ruler(marks.area.width()) + "\n"
  for row in 0..marks.area.height() {
    picture.add("{row} ".pad_start(margin))
    for column in 0..marks.area.width() { picture.push_char(marks.at(Cell { column, row })) }
    picture.add("\n")
  }

  picture + " ".repeat(margin) + legend(harbor.sizes.limit) + "\n"
}

fn ruler(columns: Int) -> Text {
  var numbers = ""
  for column in 0..columns by 10 { numbers = numbers.pad_end(column) + "{column}" }
  numbers
}
