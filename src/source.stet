// The lines of a harbor file, and the mistakes that are found in them.

pub data Line { number: Int, text: Str }

pub data Mistake { line_number: Int? = none, message: Text }

pub fn Mistake.describe(self) -> Text {
  if @line_number is some(number) { "line {number}: {@message}" } else { @message }
}

pub fn Line.mistake(self, message: Str) -> Mistake { Mistake { line_number: @number, message } }

// Returns the lines that aren't blank, without any byte-order mark or trailing spaces.
pub fn lines(text: Str) -> List<Line> {
  var found = List<Line>()
  for index, line in text.trim_prefix("\u{feff}").lines() {
    if not line.is_blank() {
      found.push(Line { number: index + 1, text: line.trim_end() })
    }
  }

  found
}

expect lines("\u{feff}a \r\n\n b")
  == [Line { number: 1, text: "a" }, Line { number: 3, text: " b" }]
