import ./sketches { cove }

test "reads every setting" {
  parsed = parse(cove.replace("\n", each("\n", " \r\n\n"))).harbor
  expect parsed.sizes == Sizes { cell: 2, depth: 4, limit: 0.2, passage: 4 }
  expect parsed.seas == [
    Sea { name: "wind", period: 4.5, comes_from: 160.0, height: 0.4 },
    Sea { name: "ferry", period: 7.0, comes_from: 200.0, height: 0.2 },
  ]
  expect parsed.berths.map(berth => berth.name).join("") == "ABC"
  expect parsed.chart.shore_at(parsed.chart.area().cells()[2])
    == Shore { mark: ':', reflection: 0.2 }
}

fn refusal(text: Str) -> Text {
  _ = parse(text) catch Mistake(mistake) { return mistake.describe() }
  "accepted"
}

test "each mistake is refused, with its line" {
  (right, wrong, message) = each(
    ("cell 2", "", "there's no cell line"),
    ("cell 2", "cell 0", "line 1: expected meters"),
    ("cell 2", "cell 2,5", "line 1: expected meters"),
    ("cell 2", "cell 2.0004", "line 1: expected meters"),
    ("cell 2", "cell 2 m", "line 1: expected a line such as `cell 2`"),
    ("cell 2", "cells 2", "line 1: expected cell, depth"),
    ("depth 4", "cell 2", "line 2: cell is given twice"),
    ("passage 4", "passage 29", "line 9: the whole map is smaller"),
    ("0.9", "90", "line 5: expected a reflection"),
    ("0.9", "1.001", "line 5: expected a reflection"),
    ("0.9", "-0.001", "line 5: expected a reflection"),
    ("shore :", "shore #", "line 6: shore # is given twice"),
    ("shore :", "shore s", "line 6: expected a punctuation mark"),
    ("4.5", "nan", "line 7: expected a period"),
    ("4.5", "0.099", "line 7: expected a period"),
    ("4.5", "3600.001", "line 7: expected a period"),
    ("160", "-20", "line 7: expected a direction"),
    ("160", "360.001", "line 7: expected a direction"),
    ("ferry", "wind", "line 8: sea wind is given twice"),
    ("sea ", "// ", "there's no sea line"),
    ("map", "", "there's no map"),
  )
  expect refusal(cove.replace(right, wrong)).starts_with(message)
}

test "reads a candidate, and refuses one that can't be built" {
  line = "breakwater mole from 5,5 to 8,6 reflects 0.4\n"
  start = Cell { column: 5, row: 5 }
  end = Cell { column: 8, row: 6 }
  expect parse(line + cove).candidates == [Breakwater { name: "mole", start, end, reflection: 0.4 }]
  expect refusal(line + line + cove) == "line 2: breakwater mole is given twice"
  expect refusal(line.replace("8,6", "8") + cove).starts_with("line 1: expected a column and a row")
  expect refusal(line.replace("8,6", "0,5") + cove) == "line 1: this breakwater lies wholly on land"
  expect refusal(line.replace("8,6", each("14,6", "8,-1", "9223372036854775807,0")) + cove)
    == "line 1: both ends have to be on the map, from 0,0 to 13,7"
}

test "a search adds candidates, whose names can't clash with the keeper's" {
  line = "search length 6 every 4 reflects 0.4\n"
  names = parse(line + line.replace("6", "8") + cove).candidates.map(each => each.name)
  expect names.size > parse(line + cove).candidates.size > 0
  expect Set.of(names).size == names.size
  expect refusal("breakwater arm-1 from 6,5 to 8,5 reflects 0\n" + cove)
    .starts_with("line 1: names")
  expect refusal(line.replace("6", "1.9") + cove) == "line 1: the length is less than one cell"
}

test "a search's numbers reach its arms, which come after the named candidates" {
  length: Length = each(2, 6)
  reflection: Reflection = each(0.0, 0.15, 1.0)
  file = parse(
    "search length {length} every 10 reflects {reflection}\nbreakwater mole from 5,5 to 8,6 reflects 0.4\n"
      + cove
  )
  expect file.candidates[0].name == "mole" and file.candidates.size > 1
  expect file.candidates[1..]
    == search.arms([Search { length, spacing: 10, reflection }], file.harbor.chart, 2)
}

// Names the day berths and then the guest berths, in a cove that also has a berth b and a second B.
fn day_and_guest_berths(lines: Str) -> Text {
  site = parse(lines + cove.replace("#A....", "#A.B.b")).harbor
  [site.day_berths, site.guests].map(kind => kind.map(berth => berth.name).join(" ")).join(" | ")
}

test "a day line takes in every patch of its marks, which may be repeated" {
  expect day_and_guest_berths("") == " | A B-1 B-2 C b"
  expect day_and_guest_berths("day B\n") == "B-1 B-2 | A C b"
  expect day_and_guest_berths("day b // B\n") == "b | A B-1 B-2 C"
  expect day_and_guest_berths("day b C b\n day\tA  C\r\n") == "A C b | B-1 B-2"
}

test "a day line is refused if it's empty, or has a word that isn't a berth's mark on the map" {
  expect refusal("day A\nday{each("", " // B")}\n" + cove)
    == "line 2: expected a line such as `day C D E`"

  word = each("b", "D", "B-1", "AB", "A,", "#", ".", "Å", "map")
  expect refusal("day A\nday C {word} B\n" + cove)
    == "line 2: expected a berth's mark, as it's drawn on the map, but found `{word}`"
}

test "a harbor needs a guest berth" {
  expect refusal(each("day A B C\n", "day C A\nday A B\n") + cove)
    == "there's no guest berth, since every berth is a day berth"
  expect refusal("day A A B\n" + cove) == "accepted"
}

test "a day berth that boats can't reach is refused like any other" {
  expect parse("day A B\n" + cove.replace("passage 4", "passage 8.001")) fails harbor.Unreachable {
    berths: ["A", "B"],
    ..,
  }
}

test "a map needs rows and berths" {
  settings = cove.cut_text("map").0
  expect refusal("{settings}map") == "line 9: the map has no rows"
  expect refusal("{settings}map\n...").starts_with("line 9: the map has no berths")
}

test "a passage is rounded up to whole cells, and berths that boats can't reach are refused" {
  expect parse(cove.replace("passage 4", "passage 8")).harbor.sizes.boat_width() == 4
  expect parse(cove.replace("passage 4", "passage 8.001")) fails harbor.Unreachable {
    berths: ["A", "B"],
    ..,
  }
}

test "waves too short for the grid are refused" {
  expect parse(cove.replace("cell 2", "cell 3")) fails sea.TooShort { sea: "wind", .. }
}

test "a damaged file is read or refused, with no panic" (position: u16, new_byte: u8?) {
  var bytes = concat(["breakwater mole from 5,5 to 8,6 reflects 0.4\nday A C\n", cove])
  index = Int(position) % bytes.size
  if new_byte is some(byte) { bytes[index] = byte } else { bytes.truncate(index) }
  _ = parse(bytes.utf8_lossy()) catch _ {}
}
