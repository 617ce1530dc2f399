import ./sea { Sea }
import ./sketches { sketch }

expect shade(0.15, 0.15) == '·' and shade(0.151, 0.15) == '░'

test "a map shows the highest of the seas at each cell" {
  drawn = sketch(["#A..........", "............"])
  sea = Sea { name: "swell", period: 9.0, comes_from: 0.0, height: 1 }
  sizes = harbor.Sizes { cell: 1, depth: 4, limit: 0.1, passage: 1 }
  rising = Grid<Meters>.new(drawn.chart.area(), cell => Meters.units(50 * cell.column))
  north = Grid<Meters>.new(drawn.chart.area(), cell => if cell.row == 0 { 0.25 } else { 0 })
  patterns = [Pattern { sea, heights: rising }, Pattern { sea, heights: north }]
  site = Harbor.new(sizes, [sea], drawn.chart, drawn.berths, day_marks: [])
  expect draw(site, drawn.chart, patterns) == """
      0         10
    0 #A▒▒▒▒▒▓▓▓▓█
    1 ···░░▒▒▓▓▓▓█
      · to 0.1 m   ░ to 0.2 m   ▒ to 0.3 m   ▓ to 0.5 m   █ higher

    """
}
