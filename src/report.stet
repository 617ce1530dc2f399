// Words the findings for the keeper.
import unicode
import ./breakwater { Breakwater }
import ./chart { Chart }
import ./effect { Effect }
import ./findings { Findings, Preview }
import ./harbor { Harbor }
import ./picture
import ./plan { Part, Plan, total_length }
import ./study { Study }
import ./survey { Condition, Pattern, calm_count }
import ./units { Length }

spec fn are_from(found: Findings, harbor: Harbor, today: [Condition]) -> Bool {
  identical(harbor, found.harbor) and identical(today, found.today[..])
}

pub fn whole(found: Findings, preview: Preview?, lists_all: Bool, each_sea: Bool) -> Text {
  proved require if preview is some(shown) {
    survey.are_all_solved_on(shown.patterns, found.harbor, shown.chart)
  }

  // Each section is given what was found.
  claim before berths_today(harbor, today) { are_from(found, harbor, today) }
  claim before candidates(harbor, today, tried, _, _) {
    are_from(found, harbor, today) and identical(tried, found.tried)
  }

  claim before plans(harbor, today, listed, budget) {
    are_from(found, harbor, today) and identical(listed, found.plans[..]) and found.budget == budget
  }

  // The advice is the study's, or with a budget, the first plan.
  claim before advice(harbor, today, recommended, budget) {
    are_from(found, harbor, today)
      and budget == found.budget
      and if budget is none {
        identical(recommended, found.tried.recommended)
      } else {
        identical(found.plans.first(), recommended)
      }
  }

  Findings { harbor, today, budget, .. } = found
  var sections: List<Text> = [
    seas(harbor),
    maps("today", harbor, harbor.chart, found.patterns, each_sea),
    berths_today(harbor, today),
    candidates(harbor, today, found.tried, lists_all, budget),
  ]
  if budget is some(meters) and not found.plans.is_empty() {
    sections.push(plans(harbor, today, found.plans, meters))
  }

  if preview is some(shown) {
    sections.push(maps(caption(shown), harbor, shown.chart, shown.patterns, each_sea))
  }

  sections.push(advice(harbor, today, found.recommended(), budget))
  sections.join("\n")
}

fn seas(harbor: Harbor) -> Text {
  var rows: List<List<Text>> = [["sea", "period", "from", "height", "wavelength"]]
  for sea in harbor.seas {
    rows.push([
      sea.name,
      "{sea.period} s",
      "{sea.comes_from}°",
      units.show(sea.height),
      "{units.to_float(sea.wavelength(harbor.sizes.depth)).to_fixed(1)} m",
    ])
  }

  unicode.format_table(rows, [:left, :right, :right, :right, :right])
}

fn caption(shown: Preview) -> Text {
  warning = if shown.is_ruled_out { ", which is ruled out" } else { "" }
  "with {shown.name} ({breakwater.mark}){warning}"
}

fn maps(when: Str, harbor: Harbor, chart: Chart, patterns: [Pattern], each_sea: Bool) -> Text {
  // A map's waves were solved for the land that it shows, with no sea left out.
  proved require survey.are_all_solved_on(patterns, harbor, chart)

  if not each_sea {
    return "Highest wave in any sea, {when}\n{picture.draw(harbor, chart, patterns)}"
  }

  patterns
    .map(
      each => "Wave height in sea {each.sea.name}, {when}\n{picture.draw(harbor, chart, [each])}"
    )
    .join("\n")
}

fn berths_today(harbor: Harbor, today: [Condition]) -> Text {
  var rows: List<List<Text>> = [["berth", "highest wave", "in sea", ""]]
  for index, condition in today {
    verdict = if condition.is_close(harbor.sizes.limit) {
      "calm, but close"
    } else if condition.is_calm {
      "calm"
    } else {
      "rough"
    }

    rows.push([harbor.guests[index].name, "{condition.height} m", condition.sea, verdict])
  }

  calm = calm_count(today)
  uncounted = harbor.day_berths.map(berth => berth.name)
  "Calm berths today: {calm} of {today.size}, at a limit of {units.show(harbor.sizes.limit)}\n"
    + unicode.format_table(rows, [:left, :right])
    + if uncounted.is_empty() { "" } else { "Day berths, not counted: {uncounted.join(" ")}\n" }
}

// A search may try thousands of arms, so only this many are listed unless all are asked for.
const listed_arms = 5

fn candidates(
  harbor: Harbor,
  today: [Condition],
  tried: Study,
  lists_all: Bool,
  budget: Length?,
) -> Text {
  total = tried.ranked.size + tried.rejected.size
  if total == 0 {
    return "There are no candidates to try. Add a `breakwater` or a `search` line.\n"
  }

  var entries = List<Text>(), arms_seen = 0
  for single in tried.ranked {
    part = single.parts[0]
    arms_seen += Int(part.breakwater.is_from_search)
    if part.breakwater.is_from_search and arms_seen > listed_arms and not lists_all { continue }
    entries.push(entry(title(part, budget), harbor, today, single.berths))
  }

  for rejection in tried.rejected {
    if rejection.part.breakwater.is_from_search and not lists_all { continue }
    heading = title(rejection.part, budget)
    entries.push("{heading}: ruled out, cuts off {rejection.cut_off.join(" ")}\n")
  }

  if entries.size < total {
    entries.push("--all lists {total - entries.size} more from the search.\n")
  }

  "Candidates, best first: {tried.ranked.size} solved, {tried.rejected.size} ruled out\n\n"
    + entries.join("\n")
}

fn plans(harbor: Harbor, today: [Condition], listed: [Plan], budget: Length) -> Text {
  entries = listed.map(
    each => entry("{each.name()}, {total_length(each.parts)} m", harbor, today, each.berths)
  )
  "Plans within {units.show(budget)}, best first\n\n" + entries.join("\n")
}

// Berths are listed under these headings, in this order. Unchanged ones are left out.
const headings: List<(Effect, Text, Text)> = [
  (:calmed, "helps", "now calm"),
  (:eased, "helps", ""),
  (:worsened, "harms", ""),
  (:spoiled, "harms", "no longer calm"),
]

// Each of these berths that loses its calm has a row that names it as harmed.
spec fn lists_losses(
  rows: [List<Text>],
  harbor: Harbor,
  today: [Condition],
  built: [Condition],
) -> Bool {
  every index, after in built {
    if index < today.size and today[index].is_calm and not after.is_calm {
      index < harbor.guests.size and any row in rows {
        row.size == 4 and row[0] == "  harms" and row[1] == harbor.guests[index].name
      }
    }
  }
}

fn effect_rows(harbor: Harbor, today: [Condition], built: [Condition]) -> List<List<Text>> {
  claim lists_losses(result, harbor, today, built)

  var rows = List<List<Text>>()
  for (effect, verb, note) in headings {
    for index, after in built {
      invariant if effect is :spoiled { lists_losses(rows, harbor, today, built[..index]) }

      before = today[index]
      if Effect.between(before, after, harbor.sizes.limit) != effect { continue }
      rows.push(["  {verb}", harbor.guests[index].name, "{before.height} → {after.height} m", note])
    }
  }

  rows
}

fn entry(heading: Str, harbor: Harbor, today: [Condition], built: [Condition]) -> Text {
  rows = effect_rows(harbor, today, built)
  "{heading}: {calm_count(built)} of {today.size} calm\n"
    + if rows.is_empty() { "  no berth changes much\n" } else { unicode.format_table(rows, []) }
}

// A breakwater's length is only given if there's a budget.
fn title(part: Part, budget: Length?) -> Text {
  Breakwater { name, start, end, reflection, .. } = part.breakwater
  "{name} from {start.column},{start.row} to {end.column},{end.row} reflects {reflection}"
    + if budget is none { "" } else { ", {part.length} m" }
}

fn advice(harbor: Harbor, today: [Condition], recommended: Plan?, budget: Length?) -> Text {
  close = close_calls(harbor, today, recommended)
  warning = if close.is_empty() { "" } else { "Close to the limit: {close.join(" ")}\n" }
  recommendation(harbor, today, recommended, budget) + warning
}

// Names the berths that are close to the limit once the keeper has followed the advice.
fn close_calls(harbor: Harbor, today: [Condition], recommended: Plan?) -> List<Text> {
  spec outcome = if recommended is some(best) { best.berths[..] } else { today }
  claim every name: Text {
    result.has(name) == any index, berth in harbor.guests {
      berth.name == name
        and index < outcome.size
        and outcome[index].is_calm
        and 5 * outcome[index].height.units > 4 * harbor.sizes.limit.units
    }
  }

  advised = if recommended is some(best) { best.berths[..] } else { today }
  var names = List<Text>()
  for index, berth in harbor.guests {
    if advised[index].is_close(harbor.sizes.limit) { names.push(berth.name) }
  }

  names
}

fn recommendation(harbor: Harbor, today: [Condition], recommended: Plan?, budget: Length?) -> Text {
  calm_today = calm_count(today)
  if calm_today == today.size {
    return "No breakwater is needed: every berth is calm today.\n"
  }

  best = recommended else {
    reason = if budget is some(meters) {
      "no plan was found within {units.show(meters)} that gives more calm berths"
    } else {
      "no candidate gives more calm berths and leaves all open"
    }

    return "No breakwater is recommended: {reason}.\n"
  }

  var text = ""
  for part in best.parts { text.add("Recommended: {title(part, budget)}\n") }

  if budget is some(meters) {
    text.add("Length: {total_length(best.parts)} m of {units.show(meters)}\n")
  }

  text.add("Calm berths: {calm_count(best.berths)} of {today.size}, up from {calm_today}\n")
  var spoiled = List<Str>(), still_rough = List<Str>()
  for index, berth in harbor.guests {
    if best.berths[index].is_calm { continue }
    if today[index].is_calm { spoiled.push(berth.name) } else { still_rough.push(berth.name) }
  }

  if not spoiled.is_empty() { text.add("No longer calm: {spoiled.join(" ")}\n") }
  if not still_rough.is_empty() { text.add("Still rough: {still_rough.join(" ")}\n") }
  text
}
