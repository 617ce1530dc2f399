// Helpers that the tests of several modules share.
import ./chart { Shore }
import ./drawing { Drawing }
import ./source

pub const rock = Shore { mark: '#', reflection: 0.9 }

pub fn sketch(rows: [Str]) -> Drawing { drawing.parse(source.lines(rows.join("\n")), [rock]) }
