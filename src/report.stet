// Words the findings for the keeper.
import unicode
import ./chart { Chart }
import ./harbor { Harbor }
import ./picture
import ./survey { Condition, Pattern }
import ./units

pub fn seas(harbor: Harbor) -> Text {
  var rows: List<List<Text>> = [["sea", "period", "from", "height", "wavelength"]]
  for sea in harbor.seas {
    rows.push([
      sea.name,
      "{sea.period} s",
      "{sea.comes_from}°",
      units.show(sea.height),
      "{units.to_float(sea.wavelength(harbor.sizes.depth)).to_fixed(1)} m",
    ])
  }

  unicode.format_table(rows, [:left, :right, :right, :right, :right])
}

pub fn maps(when: Str, harbor: Harbor, chart: Chart, patterns: [Pattern], each_sea: Bool) -> Text {
  if not each_sea {
    return "Highest wave in any sea, {when}\n{picture.draw(harbor, chart, patterns)}"
  }

  patterns
    .map(
      each => "Wave height in sea {each.sea.name}, {when}\n{picture.draw(harbor, chart, [each])}"
    )
    .join("\n")
}

pub fn berths_today(harbor: Harbor, today: [Condition]) -> Text {
  var rows: List<List<Text>> = [["berth", "highest wave", "in sea", ""]]
  for index, condition in today {
    verdict = if condition.is_calm { "calm" } else { "rough" }
    rows.push([harbor.berths[index].name, "{condition.height} m", condition.sea, verdict])
  }

  calm = today.count(condition => condition.is_calm)
  "Calm berths today: {calm} of {today.size}, at a limit of {units.show(harbor.sizes.limit)}\n"
    + unicode.format_table(rows, [:left, :right])
}
