fn stop(errand: Errand, x: u16, y: u16) -> Stop { Stop { errand, place: Place { x, y } } }

test "stops are read in order, past blank lines, comments, tabs and CR LF" {
  expect parse("# rings only\r\nwake 480 288\r\n\r\n \t\n\t#x\n  clean\t0  007 \nwake 959 575")
    == [stop(:wake, 480, 288), stop(:clean, 0, 7), stop(:wake, 959, 575)]
  expect parse(each("", "\n", "# no stops yet\n\n")) == []
}

test "a byte-order mark is ignored, and a comment needn't be UTF-8" {
  expect parse(concat(["\u{feff}# caf", [0xe9], "\nwake 1 2\n"])) == [stop(:wake, 1, 2)]
}

test "anything else is refused, by the number of the first such line" {
  line = each(
    "clean 960 0",
    "clean 0 576",
    "clean -1 0",
    "clean +1 0",
    "clean 1.0 2",
    "clean 1e1 2",
    "clean 65537 2",
    "clean 99999999999999999999 2",
    "clean",
    "clean 1",
    "clean 1 2 3",
    "clean 1 2 # here",
    "Clean 1 2",
    "sleep 1 2",
    "clean 1\r2",
    "clean 1\u{c}2",
    "clean 1 2\r\r",
    "\u{a0}",
  )

  expect parse("# a comment\n\nwake 1 1\n{line}\nnonsense") fails BadLine { number: 4 }
}

test "any route on the picture reads back as it was written" (drawn: List<Stop>) {
  stops = drawn.map(one => stop(one.errand, one.place.x % 960, one.place.y % 576))
  lines = stops.map(one => "{one.errand.name} {one.place.x} {one.place.y}")
  expect parse(lines.join("\n")) == stops
}
