fn stop(errand: Errand, x: u16, y: u16) -> Stop { Stop { errand, place: Place { x, y } } }

test "stops are read in order, past blank lines, comments, tabs and CR LF" {
  expect parse("# rings only\r\nwake 480 288\r\n\r\n \t\n\t#x\n  clean\t0  007 \nwake 959 575")
    == [stop(:wake, 480, 288), stop(:clean, 0, 7), stop(:wake, 959, 575)]
  expect parse(each("", "\n", "# no stops yet\n\n")) == []
}

test "a byte-order mark is ignored, and a comment needn't be UTF-8" {
  expect parse(concat(["\u{feff}# caf", [0xe9], "\nwake 1 2\n"])) == [stop(:wake, 1, 2)]
}

test "anything else is refused, by the number of the first such line" {
  line = each(
    "clean 960 0",
    "clean 0 576",
    "clean -1 0",
    "clean +1 0",
    "clean 1.0 2",
    "clean 1e1 2",
    "clean 65537 2",
    "clean 99999999999999999999 2",
    "clean",
    "clean 1",
    "clean 1 2 3",
    "clean 1 2 # here",
    "Clean 1 2",
    "sleep 1 2",
    "clean 1\r2",
    "clean 1\u{c}2",
    "\u{a0}",
  )

  expect parse("# a comment\n\nwake 1 1\n{line}\nnonsense") fails BadLine { number: 4 }
}

test "any route on the picture reads back as it was written" (drawn: List<Stop>) {
  stops = drawn.map(one => stop(one.errand, one.place.x % 960, one.place.y % 576))
  lines = stops.map(one => "{one.errand.name} {one.place.x} {one.place.y}")
  expect parse(lines.join("\n")) == stops
}

table LineEnd | text: Str {
  lf          | "\n"
  cr          | "\r"
  cr_lf       | "\r\n"
}

type Line = planned(Errand, u8, u8) | comment | blank | spaces | nonsense

// The comment has all the other characters that some programs take for a line's end.
fn Line.written(self) -> Text {
  match self {
    :planned(errand, x, y) => "{errand.name} {x} {y}"
    :comment => "#\u{b}a\u{c}b\u{1c}c\u{1d}d\u{1e}e\u{85}f\u{2028}g\u{2029}wake 1 1"
    :blank => ""
    :spaces => " \t"
    :nonsense => "sleep 1 2"
  }
}

test "with any mixture of line ends, every stop is kept, and a bad line has its own number" (
  lines: List<(Line, LineEnd)>,
  has_last_end: Bool,
) {
  var file = "", stops = List<Stop>(), first_bad: Int? = none
  for index, (line, end) in lines {
    file.add(line.written())

    // An LF straight after a CR would be part of that line's end, so this line needs another kind.
    if end is :lf and file.ends_with("\r") { file.add("\r") }
    if has_last_end or index + 1 < lines.size { file.add(end.text) }
    if line is :planned(errand, x, y) { stops.push(stop(errand, x, y)) }
    if line is :nonsense and first_bad is none { first_bad = index + 1 }
  }

  if first_bad is some(expected) {
    expect parse(file) fails BadLine { number: expected }
  } else {
    expect parse(file) == stops
  }
}
