// The stops that a user plans for her, and how they're read from a file.
import ./place { Place }

pub type Errand =
  | clean  // is done with the fourth tooth
  | wake   // is done when her yawn is over

// She runs the errand at the hippo that's nearest to the place.
pub data Stop { errand: Errand, place: Place }

pub data BadLine { number: Int }

pub BadLine is Shown {
  fn text(self) -> LogLine {
    "line {@number} of the route: expected clean or wake, and a whole X Y from 0 0 to 959 575"
  }
}

const blanks = ascii_set(" \t")

pub fn parse(file: [u8]) -> List<Stop> {
  // A line ends in LF, CR LF or a CR alone, and `lines` doesn't know the last of those.
  text = file.utf8_lossy().replace("\r\n", "\n").replace("\r", "\n")
  var stops = List<Stop>()
  for index, line in text.lines() {
    words = line.split_in(blanks).filter(word => not word.is_empty())
    if words.is_empty() or words[0].starts_with("#") { continue }
    stops.push(parse_stop(words) else fail BadLine { number: index + 1 })
  }

  stops
}

fn parse_stop(words: [Str]) -> Stop? {
  [errand, x, y] = words else return none
  Stop {
    errand: try Errand.from_name(errand),
    place: Place { x: try parse_below(x, place.columns), y: try parse_below(y, place.rows) },
  }
}

fn parse_below(word: Str, limit: u16) -> u16? {
  number = try word.parse_digits(10)
  if number < limit { u16(number) } else { none }
}
