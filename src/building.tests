const limit_lines = "speed 2.5\nacceleration 1\njerk 1.2\n"

test "lines may come in any order, with comments, tabs, CR LF and a byte-order mark" {
  text = "\u{feff}# Tower\r\nfloor 2\t7.25 # offices\r\n\r\n  jerk 1.2\nfloor B1 -3.5\n"
    + "acceleration 1\nspeed 2.5"
  expect parse(text) == Building {
    limits: Limits { speed: 2.5, acceleration: 1, jerk: 1.2 },
    floors: Map.of_pairs([("2", 7.25), ("B1", -3.5)]),
  }
}

test "what's written is read back exactly" (limits: Limits, heights: List<Meters>) {
  var text = "speed {limits.speed}\nacceleration {limits.acceleration}\njerk {limits.jerk}\n"
  if limits.braking is some(braking) { text.add("braking {braking}\n") }
  for index, height in heights { text.add("floor F{index} {height}\n") }
  if limits.leveling is some(Leveling { speed, distance }) {
    text.add("leveling {speed} {distance}\n")
    if not at_least(Integer.from_int(distance.units), limits.stopping_distance(speed)) {
      expect parse(text) fails :bad_line(_, :leveling_too_short(_))
      return
    }
  }

  building = parse(text)
  expect building.limits == limits
  expect building.floors.values() == heights
}

test "a line that isn't understood is refused" {
  line = each(
    "sped 2",
    "speed",
    "speed 2 m/s",
    "floor 3",
    "floor Sky Lobby 80",
    "G 0 0",
    "braking",
    "braking 1 2",
    "leveling 1",
    "leveling 1 2 3",
  )
  expect parse("\n{line}\n{limit_lines}") fails :bad_line(2, :unknown_line)
}

test "a number is never rounded or guessed at" {
  number = each("tall", "3,5", "3m", "nan", "inf", "0.0000001", "1e13")
  expect parse("floor G {number}") fails :bad_line(1, :bad_number(_))
  expect parse("jerk {number}") fails :bad_line(1, :bad_number(_))
  expect parse("braking {number}") fails :bad_line(1, :bad_number(_))
  expect parse("leveling {number} 1") fails :bad_line(1, :bad_number(_))
  expect parse("leveling 1 {number}") fails :bad_line(1, :bad_number(_))
}

test "any exact spelling of a number is read" {
  number = each("2.5", "+2.5", "02.50", "2.50000000", "25e-1")
  expect parse("{limit_lines}floor G {number}").floors.get("G") == 2.5
}

test "a limit has to be above zero" {
  number = each("0", "-1")
  expect parse("speed {number}") fails :bad_line(1, :not_positive(:speed))
  expect parse("braking {number}") fails :bad_line(1, :not_positive(:braking))
  expect parse("leveling {number} 1") fails :bad_line(1, :leveling_not_positive)
  expect parse("leveling 1 {number}") fails :bad_line(1, :leveling_not_positive)
}

test "nothing may be given twice" {
  expect parse("{limit_lines}jerk 1.2") fails :bad_line(4, :repeated_limit(:jerk))
  expect parse("floor G 0\nfloor G 4") fails :bad_line(2, :repeated_floor("G"))
}

test "leveling is checked against limits that come after it" {
  expect parse("\nleveling {each("2.5", "3")} 99\n{limit_lines}") fails :bad_line(
    2,
    :leveling_too_fast,
  )
  expect parse("leveling 2.499999 99\n{limit_lines}").limits.leveling
    == Leveling { speed: 2.499999, distance: 99 }

  expect parse("leveling 0.3 0.15\n{limit_lines}").limits.leveling is not none
  expect parse("leveling 0.3 0.15\n{limit_lines}braking 0.5") fails :bad_line(
    1,
    :leveling_too_short(_),
  )
}

fn least_leveling_distance(speed: Str, braking: Str) -> Text {
  _ = parse(
    "speed 9e12\nacceleration 1\njerk 1.25\nbraking {braking}\nleveling {speed} 1e-6"
  ) catch e {
    :bad_line(5, :leveling_too_short(least)) = e else panic("expected too short a distance")
    return numbers.brief(least)
  }

  "a micrometer is enough"
}

test least_leveling_distance {
  "0.2", "0.4"      => "0.082"
  "0.2", "0.8"      => "0.08"
  "0.1", "0.8"      => "0.028285"  // It's 0.0282843.
  "0.2", "0.3"      => "0.090667"
  "0.000001", "1"   => "a micrometer is enough"
  "1e12", "0.00001" => "50000000000000000000004000000"
}

test "every limit is needed" {
  expect parse("") fails :missing_limit(:speed)
  expect parse("speed 1\njerk 1") fails :missing_limit(:acceleration)
  expect parse("speed 1\nacceleration 1") fails :missing_limit(:jerk)
}

// There are few names and values, so that lines often repeat each other.
type Small = Int where -1 <= it <= 2
type Line = limit(Quantity, Small) | floor(name: Small, height: Small) | comment | junk

fn Line.text(self) -> Text {
  match self {
    :limit(quantity, value) => "{quantity} {value}"
    :floor(name, height) => "floor {name} {height}"
    :comment => "# speed 0"
    :junk => "floor 7 2 m"
  }
}

fn Line.mistake(self, earlier: [Line]) -> Mistake? {
  match self {
    :limit(quantity, _) if earlier.any(line => line is :limit(other, _) and other == quantity) =>
      :repeated_limit(quantity)
    :limit(quantity, value) if value <= 0 => :not_positive(quantity)
    :floor(name, _) if earlier.any(line => line is :floor(other, _) and other == name) =>
      :repeated_floor("{name}")
    :junk => :unknown_line
    else => none
  }
}

test "the first mistake is reported wherever it is, even after a complete file" (
  added: List<Line>,
  limits_first: Bool,
) {
  limits: List<Line> = [:limit(:speed, 1), :limit(:acceleration, 1), :limit(:jerk, 1)]
  lines = if limits_first { limits + added } else { added + limits }
  text = lines.map(line => line.text()).join("\n")
  for index, line in lines {
    if line.mistake(lines[..index]) is some(mistake) {
      reported: FileError? = {
        _ = parse(text)
        none
      } catch e {
        e
      }

      expect reported == :bad_line(index + 1, mistake)
      return
    }
  }

  expect parse(text).floors.size == lines.count(line => line is :floor(_, _))
}

fn complaint_about(text: Str) -> Text {
  _ = parse(text) catch e { return e.message() }
  "accepted"
}

test complaint_about {
  "speed 1"                    => "the acceleration limit is missing"
  "floor 3"                    => "line 1: expected `floor NAME HEIGHT`, `speed N`, `acceleration N` or `jerk N`, or the optional `braking N` or `leveling SPEED DISTANCE`"
  "jerk 1,2"                   => "line 1: `1,2` isn't {number_format}"
  "jerk 1\njerk 2"             => "line 2: the jerk limit is given twice"
  "braking 1\nbraking 1"       => "line 2: the braking limit is given twice"
  "leveling 1 1\nleveling 1 1" => "line 2: leveling is given twice"
  "leveling 1 0"               => "line 1: the leveling speed and distance have to be above 0"
  "floor G 0\nfloor G 1"       => "line 2: floor G is given twice"
}

test "a comment that runs on is its line's first mistake, but an earlier line's comes before it" {
  content = each("sped 2", "jerk 1", "braking 0", "floor G tall", "leveling 0 1", "leveling 9 9")
  expect parse("{limit_lines}{content} # a\r# b\njunk") fails :bad_line(4, :comment_runs_on)
  expect parse("junk\n{content} # a\r# b") fails :bad_line(1, :unknown_line)
}

test "outside a comment, a line break is a space or part of a word" {
  for space in ["\r", "\u{c}"] {
    expect parse("{limit_lines}braking{space}0.5{space}# gentle").limits.braking == 0.5
  }

  for other in ["\u{b}", "\u{85}", "\u{2028}", "\u{2029}"] {
    expect parse("{limit_lines}braking{other}0.5") fails :bad_line(4, :unknown_line)
    expect parse("{limit_lines}floor A{other}B 3 # lobby").floors.has("A{other}B")
  }
}

table Piece           | text: Str           | breaks_line: Bool {
  space               | " "                 | false
  tab                 | "\t"                | false
  no_break_space      | "\u{a0}"            | false
  hash                | "#"                 | false
  word                | "Å…"                | false  // Its bytes are like U+0085's and U+2028's.
  braking             | "braking 0.5"       | false
  leveling            | "leveling 0.2 0.28" | false
  floor               | "floor G 0"         | false
  carriage_return     | "\r"                | true
  vertical_tab        | "\u{b}"             | true
  form_feed           | "\u{c}"             | true
  next_line           | "\u{85}"            | true
  line_separator      | "\u{2028}"          | true
  paragraph_separator | "\u{2029}"          | true
}

test "a comment is refused exactly when an editor could show some of it on a later line" (
  comment: List<Piece>,
) {
  line = "floor Roof 30 #" + comment.map(piece => piece.text).join("")
  text = limit_lines + line + each("", "\n", "\r\n")
  shown = comment.map(piece => if piece.breaks_line { "\n" } else { piece.text }).join("")
  if shown.cut('\n').1 is some(later_lines)
      and later_lines.chars.any(c => c is not ' ' | '\t' | '\n') {
    expect complaint_about(text) == "line 4: a comment runs on past a line break"
  } else {
    expect parse(text) == parse("{limit_lines}floor Roof 30")
  }
}
