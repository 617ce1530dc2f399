import cli
import io
import system
import ./harbor
import ./harbor_file
import ./report
import ./sea
import ./source
import ./sparse
import ./survey
import ./units

// Maps the waves in a harbor, and finds the breakwater that would calm the most berths.
data Options {
  file: cli.File,
  each_sea: Bool,  // print a map for each sea, not one for all
}

Options is cli.Cli { file as "HARBOR" }

const refused: u8 = 1
const cannot_read: u8 = 2
const cannot_write: u8 = 3

fn findings(text: Str, options: Options) -> Text {
  site = harbor_file.parse(text).harbor
  patterns = survey.patterns(site, site.chart)
  sections = [
    report.seas(site),
    report.maps("today", site, site.chart, patterns, options.each_sea),
    report.berths_today(site, survey.conditions(site, patterns)),
  ]
  sections.join("\n")
}

fn explain_short_waves(short: sea.TooShort) -> Text {
  advice = if short.cell_needed > 0 {
    "Redraw the map with cells of at most {units.show(short.cell_needed)}"
  } else {
    "They need cells smaller than 0.001 m, which a map can't have"
  }

  "the waves of sea {short.sea} are {units.show(short.wavelength)} long, "
    + "which is less than {sea.cells_per_wavelength} cells. {advice}"
}

fn explain_unreachable(unreachable: harbor.Unreachable) -> Text {
  "even today, no passage {units.show(unreachable.passage)} wide "
    + "leads from open water to these berths: {unreachable.berths.join(" ")}"
}

fn complain(exit_code: u8, message: Str) -> u8 {
  io.report(exit_code, "calm-berths: {system.unquoted_line(message)}")
}

fn main() -> u8 {
  options = cli.read<Options>("calm-berths") catch e { return cli.report(e) }
  text = io.read_text(options.file.path()) catch e { return complain(cannot_read, "{e}") }
  output = findings(text, options) catch e {
    return complain(refused, match e {
      source.Mistake(mistake) => mistake.describe()
      sea.TooShort(short) => explain_short_waves(short)
      harbor.Unreachable(unreachable) => explain_unreachable(unreachable)
      sparse.Unsolved(_) => "the wave equation couldn't be solved accurately for this harbor"
    })
  }

  io.with_stdout(print => print(output)) catch e {
    return complain(cannot_write, "the output is incomplete: {e}")
  }

  0
}
