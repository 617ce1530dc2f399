import cli
import io
import system
import ./breakwater { Breakwater }
import ./chart { Chart }
import ./harbor { Harbor }
import ./harbor_file { HarborFile }
import ./plan { Plan }
import ./planner { Planner }
import ./report
import ./sea
import ./source
import ./sparse
import ./study { Study }
import ./survey
import ./units { Length }

// Maps the waves in a harbor, and finds the breakwater that would calm the most berths.
data Options {
  file: cli.File,
  all: Bool,        // list every arm that a search tries, not just the best
  each_sea: Bool,   // print a map for each sea, not one for all
  show: Text?,      // map this candidate, not the recommended one
  budget: Length?,  // plan several breakwaters, up to this length in all
}

Options is cli.Cli {
  file as "HARBOR", show as "--show NAME", budget as "--budget METERS"
}

const refused: u8 = 1
const cannot_read: u8 = 2
const cannot_write: u8 = 3

data UnknownCandidate { name: Text }

fn findings(text: Str, options: Options) -> Text {
  // The harbor and the candidates that are studied are those in the file.
  claim before Study.new(site, _, candidates) {
    last harbor_file.parse(read_text) returned file
      and read_text == text
      and identical(site, file.harbor)
      and identical(candidates, file.candidates)
  }

  // Each part of the report is given what that study was given, and what it found.
  claim before report.berths_today(site, today) {
    last Study.new(studied, judged, _) returned _
      and identical(studied, site)
      and identical(judged, today)
  }

  claim before report.candidates(site, today, tried, _, _) {
    last Study.new(studied, judged, _) returned found
      and identical(studied, site)
      and identical(judged, today)
      and identical(found, tried)
  }

  claim before report.advice(site, today, recommended, budget) {
    last Study.new(studied, judged, _) returned found
      and identical(studied, site)
      and identical(judged, today)
      and budget == options.budget
      and if budget is none { identical(recommended, found.recommended) }
  }

  // Plans are made from that study, for the budget that was given, and the first is recommended.
  claim before Planner.plans(asked, alone) {
    last Study.new(studied, judged, candidates) returned found
      and identical(studied, asked.harbor)
      and identical(judged, asked.today)
      and identical(candidates, asked.candidates)
      and identical(found, alone)
      and options.budget == asked.budget
  }

  claim before report.plans(site, today, listed, budget) {
    last Planner.plans(asked, _) returned found
      and identical(asked.harbor, site)
      and identical(asked.today, today)
      and asked.budget == budget
      and identical(found[..], listed)
  }

  claim before report.advice(_, _, recommended, budget) {
    budget is none
      or (last Planner.plans(_, _) returned found and identical(found.first(), recommended))
  }

  // A map's waves were solved for the land that it shows, with no sea left out.
  claim before report.maps(_, site, chart, solved, _) {
    survey.has_every_sea(solved, site.seas) and survey.are_solved_on(solved, site, chart)
  }

  HarborFile { harbor: site, candidates } = harbor_file.parse(text)
  requested = options.show.map(name => candidate_named(name, candidates))

  patterns = survey.patterns(site, site.chart)
  today = survey.conditions(site, patterns)
  tried = Study.new(site, today, candidates)
  var sections: List<Text> = [
    report.seas(site),
    report.maps("today", site, site.chart, patterns, options.each_sea),
    report.berths_today(site, today),
    report.candidates(site, today, tried, options.all, options.budget),
  ]

  recommended: Plan? = if options.budget is some(budget) {
    plans = Planner { harbor: site, today, candidates, budget }.plans(tried)
    if not plans.is_empty() { sections.push(report.plans(site, today, plans, budget)) }
    copy plans.first()
  } else {
    tried.recommended
  }

  if requested is some(shown) {
    is_ruled_out = tried.rejected.any(rejection => rejection.part.breakwater == shown)
    warning = if is_ruled_out { ", which is ruled out" } else { "" }
    when = "with {shown.name} ({breakwater.mark}){warning}"
    sections.push(maps_of(when, site, shown.built_on(site.chart), options.each_sea))
  } else if recommended is some(best) {
    when = "with {best.name()} ({breakwater.mark})"
    sections.push(maps_of(when, site, plan.built_on(best.parts, site.chart), options.each_sea))
  }

  sections.push(report.advice(site, today, recommended, options.budget))
  sections.join("\n")
}

// A study keeps no patterns, since it may try thousands of candidates, so this chart is solved
// again.
fn maps_of(when: Str, site: Harbor, built: Chart, each_sea: Bool) -> Text {
  report.maps(when, site, built, survey.patterns(site, built), each_sea)
}

fn candidate_named(name: Str, candidates: [Breakwater]) -> Breakwater {
  candidates.first_where(candidate => candidate.name == name) else fail UnknownCandidate { name }
}

fn explain_short_waves(short: sea.TooShort) -> Text {
  advice = if short.cell_needed > 0 {
    "Redraw the map with cells of at most {units.show(short.cell_needed)}"
  } else {
    "They need cells smaller than 0.001 m, which a map can't have"
  }

  "the waves of sea {short.sea} are {units.show(short.wavelength)} long, "
    + "which is less than {sea.cells_per_wavelength} cells. {advice}"
}

fn explain_unreachable(unreachable: harbor.Unreachable) -> Text {
  "even today, no passage {units.show(unreachable.passage)} wide "
    + "leads from open water to these berths: {unreachable.berths.join(" ")}"
}

fn complain(exit_code: u8, message: Str) -> u8 {
  io.report(exit_code, "calm-berths: {system.unquoted_line(message)}")
}

fn main() -> u8 {
  options = cli.read<Options>("calm-berths") catch e { return cli.report(e) }
  text = io.read_text(options.file.path()) catch e { return complain(cannot_read, "{e}") }
  output = findings(text, options) catch e {
    return complain(refused, match e {
      source.Mistake(mistake) => mistake.describe()
      sea.TooShort(short) => explain_short_waves(short)
      harbor.Unreachable(unreachable) => explain_unreachable(unreachable)
      UnknownCandidate(unknown) => "no candidate is named {unknown.name}"
      sparse.Unsolved(_) => "the wave equation couldn't be solved accurately for this harbor"
    })
  }

  io.with_stdout(print => print(output)) catch e {
    return complain(cannot_write, "the output is incomplete: {e}")
  }

  0
}
