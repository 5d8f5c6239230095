// Reads the file of limits and floor heights.
import ./trip { Limit, Limits, Meters, Rate }

pub data Building { limits: Limits, floors: Map<Text, Meters> }

pub type Quantity = speed | acceleration | jerk | braking

pub type Mistake =
  | unknown_line
  | bad_number(Text)
  | not_positive(Quantity)
  | repeated_limit(Quantity)
  | repeated_floor(Text)

pub type FileError = bad_line(number: Int, Mistake) | missing_limit(Quantity)

const number_format = "a number such as 2.5, with at most 6 decimal places and under 9 trillion"

const line_formats =
  "`floor NAME HEIGHT`, `speed N`, `acceleration N` or `jerk N`, " + "or the optional `braking N`"

pub fn FileError.message(self) -> Text {
  match self {
    :bad_line(number, mistake) => "line {number}: {mistake.message()}"
    :missing_limit(quantity) => "the {quantity} limit is missing"
  }
}

fn Mistake.message(self) -> Text {
  match self {
    :unknown_line => "expected {line_formats}"
    :bad_number(word) => "`{word}` isn't {number_format}"
    :not_positive(quantity) => "the {quantity} limit has to be above 0"
    :repeated_limit(quantity) => "the {quantity} limit is given twice"
    :repeated_floor(name) => "floor {name} is given twice"
  }
}

// What the lines so far have said.
type Draft { limits: Map<Quantity, Limit> = Map(), floors: Map<Text, Meters> = Map() }

fn Draft.add_line(edit self, line: Str) {
  (content, _) = line.cut('#')
  match content.words().list() {
    [] => {}
    ["floor", name, height] => {
      if @floors.has(name) { fail Mistake.repeated_floor(name) }
      @floors[name] = Meters.read(height) else fail Mistake.bad_number(height)
    }
    [keyword, number] => {
      quantity = Quantity.from_name(keyword) else fail Mistake.unknown_line
      if @limits.has(quantity) { fail Mistake.repeated_limit(quantity) }
      rate = Rate.read(number) else fail Mistake.bad_number(number)
      @limits[quantity] = Limit.of(rate) else fail Mistake.not_positive(quantity)
    }
    else => fail Mistake.unknown_line
  }
}

fn Draft.limit(self, quantity: Quantity) -> Limit {
  @limits.get(quantity) else fail FileError.missing_limit(quantity)
}

pub fn parse(text: Str) -> Building {
  var draft = Draft {}
  for index, line in text.lines() {
    draft.add_line(line) catch mistake { fail FileError.bad_line(index + 1, mistake) }
  }

  limits = Limits {
    speed: draft.limit(:speed),
    acceleration: draft.limit(:acceleration),
    jerk: draft.limit(:jerk),
    braking: draft.limits.get(:braking),
  }

  Building { limits, floors: draft.floors }
}
