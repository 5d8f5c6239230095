// Reads the file of limits and floor heights.
import big { Integer }
import ./exact { at_least }
import ./limits { Leveling, Limits }
import ./numbers
import ./units { Limit, Meters, Rate }

pub data Building { limits: Limits, floors: Map<Text, Meters> }

pub type Quantity = speed | acceleration | jerk | braking

pub type Mistake =
  | comment_runs_on
  | unknown_line
  | bad_number(Text)
  | not_positive(Quantity)
  | repeated_limit(Quantity)
  | repeated_floor(Text)
  | leveling_not_positive
  | repeated_leveling
  | leveling_too_fast
  | leveling_too_short(least_micrometers: Integer)

pub type FileError = bad_line(number: Int, Mistake) | missing_limit(Quantity)

const number_format = "a number such as 2.5, with at most 6 decimal places and under 9 trillion"

const line_formats = "`floor NAME HEIGHT`, `speed N`, `acceleration N` or `jerk N`, "
  + "or the optional `braking N` or `leveling SPEED DISTANCE`"

pub fn FileError.message(self) -> Text {
  match self {
    :bad_line(number, mistake) => "line {number}: {mistake.message()}"
    :missing_limit(quantity) => "the {quantity} limit is missing"
  }
}

fn Mistake.message(self) -> Text {
  match self {
    :comment_runs_on => "a comment runs on past a line break"
    :unknown_line => "expected {line_formats}"
    :bad_number(word) => "`{word}` isn't {number_format}"
    :not_positive(quantity) => "the {quantity} limit has to be above 0"
    :repeated_limit(quantity) => "the {quantity} limit is given twice"
    :repeated_floor(name) => "floor {name} is given twice"
    :leveling_not_positive => "the leveling speed and distance have to be above 0"
    :repeated_leveling => "leveling is given twice"
    :leveling_too_fast => "the leveling speed has to be below the speed limit"
    :leveling_too_short(least) => "the leveling distance has to be at least {numbers.brief(least)} m, to stop from leveling speed"
  }
}

// It can't be checked until the limits are known, so it keeps its line's number.
type LevelingLine { number: Int, leveling: Leveling }

// What the lines so far have said.
type Draft {
  limits: Map<Quantity, Limit> = Map(),
  leveling_line: LevelingLine? = none,
  floors: Map<Text, Meters> = Map(),
}

// Only a line feed ends a line here, but an editor may also start a new one at any of these.
fn is_line_break(c: Char) -> Bool {
  c is '\r' | '\u{b}' | '\u{c}' | '\u{85}' | '\u{2028}' | '\u{2029}'
}

fn runs_on(comment: Str) -> Bool {
  claim result == spec_runs_on(comment.chars.remaining())

  spec var seen: [Char] = []
  var is_past_a_break = false
  for c in comment.chars {
    invariant seen + _rest.chars.remaining() == comment.chars.remaining()
    invariant is_past_a_break == seen.any(spec_is_line_break)
    invariant not spec_runs_on(seen)

    spec seen = seen + [c]
    if is_line_break(c) {
      is_past_a_break = true
    } else if is_past_a_break and c != ' ' and c != '\t' {
      return true
    }
  }

  false
}

fn Draft.add_line(edit self, line_number: Int, line: Str) {
  (content, comment) = line.cut('#')
  if comment is some(text) and runs_on(text) { fail Mistake.comment_runs_on }
  match content.words().list() {
    [] => {}
    ["floor", name, height] => {
      if @floors.has(name) { fail Mistake.repeated_floor(name) }
      @floors[name] = Meters.read(height) else fail Mistake.bad_number(height)
    }
    ["leveling", speed, distance] => {
      if @leveling_line is not none { fail Mistake.repeated_leveling }
      @leveling_line = LevelingLine {
        number: line_number,
        leveling: read_leveling(speed, distance),
      }
    }
    [keyword, number] => {
      quantity = Quantity.from_name(keyword) else fail Mistake.unknown_line
      if @limits.has(quantity) { fail Mistake.repeated_limit(quantity) }
      rate = Rate.read(number) else fail Mistake.bad_number(number)
      @limits[quantity] = Limit.of(rate) else fail Mistake.not_positive(quantity)
    }
    else => fail Mistake.unknown_line
  }
}

fn read_leveling(speed_word: Str, distance_word: Str) -> Leveling {
  speed = Rate.read(speed_word) else fail Mistake.bad_number(speed_word)
  distance = Meters.read(distance_word) else fail Mistake.bad_number(distance_word)
  if speed <= 0 or distance <= 0 { fail Mistake.leveling_not_positive }
  Leveling { speed, distance }
}

fn with_leveling(limits: Limits, leveling: Leveling) -> Limits {
  if leveling.speed >= limits.speed { fail Mistake.leveling_too_fast }
  least = limits.stopping_distance(leveling.speed)
  if not at_least(Integer.from_int(leveling.distance.units), least) {
    fail Mistake.leveling_too_short(least)
  }

  Limits { ..limits, leveling }
}

fn Draft.limit(self, quantity: Quantity) -> Limit {
  @limits.get(quantity) else fail FileError.missing_limit(quantity)
}

// The claim has its own list of the line breaks, so that a slip in the code's can't hide in it.
spec fn spec_is_line_break(c: Char) -> Bool { Int(c) is 11 | 12 | 13 | 0x85 | 0x2028 | 0x2029 }
spec fn is_text(c: Char) -> Bool { c != ' ' and c != '\t' and not spec_is_line_break(c) }

// Says that some text comes after a line break.
spec fn spec_runs_on(chars: [Char]) -> Bool {
  any at, c in chars {
    is_text(c) and any earlier in 0..at { spec_is_line_break(chars[earlier]) }
  }
}

// Says that an editor could show some of the line's comment on a line of its own.
spec fn hides_text(line: Str) -> Bool {
  line.cut('#').1 is some(comment) and spec_runs_on(comment.chars.remaining())
}

pub fn parse(text: Str) -> Building {
  claim if succeeds {
    every line in text.lines() { not hides_text(line) }
  }

  var draft = Draft {}
  for index, line in text.lines() {
    draft.add_line(index + 1, line) catch mistake { fail FileError.bad_line(index + 1, mistake) }
  }

  var limits = Limits {
    speed: draft.limit(:speed),
    acceleration: draft.limit(:acceleration),
    jerk: draft.limit(:jerk),
    braking: draft.limits.get(:braking),
  }

  if draft.leveling_line is some(line) {
    limits = with_leveling(limits, line.leveling) catch mistake {
      fail FileError.bad_line(line.number, mistake)
    }
  }

  Building { limits, floors: draft.floors }
}
