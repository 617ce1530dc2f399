import cli
import io
import system
import ./breakwater { Breakwater }
import ./findings { Findings }
import ./harbor
import ./harbor_file { HarborFile }
import ./report
import ./sea
import ./source
import ./sparse
import ./units { Length }

// Maps the waves in a harbor, and finds the breakwater that would calm the most berths.
data Options {
  file: cli.File,
  all: Bool,        // list every arm that a search tries, not just the best
  each_sea: Bool,   // print a map for each sea, not one for all
  show: Text?,      // map this candidate, not the recommended one
  budget: Length?,  // plan several breakwaters, up to this length in all
}

Options is cli.Cli {
  file as "HARBOR", show as "--show NAME", budget as "--budget METERS"
}

const refused: u8 = 1
const cannot_read: u8 = 2
const cannot_write: u8 = 3

data UnknownCandidate { name: Text }

fn report_on(text: Str, options: Options) -> Text {
  // The findings are for the file's harbor and candidates, and for the budget that was given.
  claim before Findings.new(site, candidates, budget) {
    last harbor_file.parse(read_text) returned file
      and read_text == text
      and identical(site, file.harbor)
      and identical(candidates, file.candidates)
      and budget == options.budget
  }

  claim before report.whole(worded, _, _, _) {
    last Findings.new(_, _, _) returned found and identical(found, worded)
  }

  HarborFile { harbor: site, candidates } = harbor_file.parse(text)
  requested = options.show.map(name => candidate_named(name, candidates))
  found = Findings.new(site, candidates, options.budget)
  report.whole(found, found.preview(requested), options.all, options.each_sea)
}

fn candidate_named(name: Str, candidates: [Breakwater]) -> Breakwater {
  candidates.first_where(candidate => candidate.name == name) else fail UnknownCandidate { name }
}

fn explain_short_waves(short: sea.TooShort) -> Text {
  advice = if short.cell_needed > 0 {
    "Redraw the map with cells of at most {units.show(short.cell_needed)}"
  } else {
    "They need cells smaller than 0.001 m, which a map can't have"
  }

  "the waves of sea {short.sea} are {units.show(short.wavelength)} long, "
    + "which is less than {sea.cells_per_wavelength} cells. {advice}"
}

fn explain_unreachable(unreachable: harbor.Unreachable) -> Text {
  "even today, no passage {units.show(unreachable.passage)} wide "
    + "leads from open water to these berths: {unreachable.berths.join(" ")}"
}

fn complain(exit_code: u8, message: Str) -> u8 {
  io.report(exit_code, "calm-berths: {system.unquoted_line(message)}")
}

fn main() -> u8 {
  options = cli.read<Options>("calm-berths") catch e { return cli.report(e) }
  text = io.read_text(options.file.path()) catch e { return complain(cannot_read, "{e}") }
  output = report_on(text, options) catch e {
    return complain(refused, match e {
      source.Mistake(mistake) => mistake.describe()
      sea.TooShort(short) => explain_short_waves(short)
      harbor.Unreachable(unreachable) => explain_unreachable(unreachable)
      UnknownCandidate(unknown) => "no candidate is named {unknown.name}"
      sparse.Unsolved(_) => "the wave equation couldn't be solved accurately for this harbor"
    })
  }

  io.with_stdout(print => print(output)) catch e {
    return complain(cannot_write, "the output is incomplete: {e}")
  }

  0
}
