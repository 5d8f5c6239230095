// These tests do what the engineer would: they follow the printed phases, in floating point and
// with none of the program's code.
import server/scenarios { write_file }
import ../main { printed, with_tool }

// These ranges keep the floats' own error well below a millionth. The tests of the trip module, and
// test/follow.py, use exact numbers for the extremes.
type Height = Decimal(3) where -500 <= it <= 500
type Cap = Decimal(2) where 0.01 <= it <= 30

data Car { position: F64, speed: F64 = 0.0, acceleration: F64 = 0.0 }
data PrintedPhase { number: Text, duration: F64, jerk: F64 }

fn number(word: Str) -> F64 { word.to_float() else panic("expected a number") }

fn printed_phase(row: Str) -> PrintedPhase {
  words = row.words().list()
  PrintedPhase {
    number: words[0],
    duration: number(words[words.size - 2]),
    jerk: number(words[words.size - 1]),
  }
}

fn follow(phases: [PrintedPhase], height: F64, time: F64) -> Car {
  var car = Car { position: height }, left = time
  for PrintedPhase { duration, jerk, .. } in phases {
    t = min(left, duration)
    car.position += car.speed * t + car.acceleration * t * t / 2.0 + jerk * t * t * t / 6.0
    car.speed += car.acceleration * t + jerk * t * t / 2.0
    car.acceleration += jerk * t
    left -= t
  }

  car
}

fn is_near(a: Car, b: Car) -> Bool {
  (a.position - b.position).abs() < 1e-6
    and (a.speed - b.speed).abs() < 1e-6
    and (a.acceleration - b.acceleration).abs() < 1e-6
}

// Says that `word` is `exact` to the nearest millionth, allowing for the floats' own error.
fn is_rounded(word: Str, exact: F64) -> Bool { (number(word) - exact).abs() < 0.501e-6 }

fn expect_true_summary(summary: Str, origin: Height, destination: Height, phases: [PrintedPhase]) {
  var time = 0.0, top_speed = 0.0, top_acceleration = 0.0
  for phase in phases {
    time += phase.duration
    car = follow(phases, F64(origin), time)
    top_speed = max(top_speed, car.speed.abs())
    top_acceleration = max(top_acceleration, car.acceleration.abs())
  }

  lines = summary.lines()
  route = "From floor A ({F64(origin)} m) to floor B ({F64(destination)} m)"
  direction = if destination > origin { "up" } else { "down" }
  distance = F64(destination - origin).abs()
  duration = time.to_fixed(6).without_trailing_zeros()
  expect lines[0] == "{route}: {distance} m {direction} in {duration} s"

  ["Peak", "speed", speed, "m/s,", "peak", "acceleration", acceleration, "m/s²"] =
    lines[2].words().list() else panic("expected the peaks")
  expect is_rounded(speed, top_speed) and is_rounded(acceleration, top_acceleration)
}

// The car comes within a thousandth of each limit that it's said to reach, and stays under the
// rest.
fn expect_true_verdict(verdict: Str, phases: [PrintedPhase], speed: Cap, acceleration: Cap) {
  top_speed = follow(phases, 0.0, phases.sum(phase => phase.duration) / 2.0).speed.abs()
  if verdict.contains("too short for cruising speed") {
    expect top_speed < F64(speed) and phases.all(phase => phase.number != "4")
  } else {
    expect top_speed >= 0.999 * F64(speed)
  }

  top_acceleration = follow(phases, 0.0, phases[0].duration).acceleration.abs()
  if verdict.contains("reaches full acceleration") {
    expect top_acceleration >= 0.999 * F64(acceleration)
  } else {
    expect top_acceleration < F64(acceleration) and phases.all(phase => phase.number != "2")
  }
}

fn expect_fewest_jerk_places(phase_table: Str) {
  decimals = phase_table.lines()[1..].map(row => row.cut_last('.').1 else panic("expected a jerk"))
  expect decimals.all(digits => digits.size == decimals[0].size and digits.size >= 6)
  expect decimals[0].size == 6 or decimals.any(digits => not digits.ends_with("0"))
}

fn microseconds(seconds: F64) -> Int { (seconds * 1e6).round().to_int() else panic("too long") }

// The time and the phase of each row that the table should have.
fn expected_rows(phases: [PrintedPhase], step: Int) -> List<(Int, Text)> {
  var rows = List<(Int, Text)>(), start = 0
  for phase in phases {
    end = start + microseconds(phase.duration)
    rows.push((start, phase.number))
    for count in 0..=end / step {
      if start < count * step < end { rows.push((count * step, phase.number)) }
    }

    start = end
  }

  rows + [(start, "end")]
}

fn expect_sound_ride(
  origin: Height,
  destination: Height,
  speed: Cap,
  acceleration: Cap,
  jerk: Cap,
) {
  write_file(
    "site",
    "speed {speed}\nacceleration {acceleration}\njerk {jerk}\n"
      + "floor A {origin}\nfloor B {destination}",
  )
  step = 0.25 + (F64(destination - origin).abs() / F64(speed) / 20.0).floor()
  sections = printed("site A B --step {step}").split_text("\n\n").list().map(part => copy part)
  phases = if origin == destination { [] } else { sections[1].lines()[1..].map(printed_phase) }
  total = phases.sum(phase => phase.duration)

  if origin != destination {
    expect_true_summary(sections[0], origin, destination, phases)
    expect_true_verdict(sections[0].lines()[1], phases, speed, acceleration)
  }

  expect is_near(follow(phases, F64(origin), F64.infinity()), Car { position: F64(destination) })
  if origin != destination { expect_fewest_jerk_places(sections[1]) }
  expect phases.all(phase => phase.duration > 0.0 and phase.jerk.abs() <= F64(jerk))
  for instant in 0..=500 {
    car = follow(phases, F64(origin), total * F64(instant) / 500.0)
    expect car.speed.abs() <= F64(speed) + 1e-12
    expect car.acceleration.abs() <= F64(acceleration) + 1e-12
  }

  var rows = List<(Int, Text)>()
  for row in sections[sections.size - 1].lines()[1..] {
    words = row.words().list()
    cells = words[..4].map(number)
    rows.push((microseconds(cells[0]), words[4]))
    shown = Car { position: cells[1], speed: cells[2], acceleration: cells[3] }
    expect is_near(shown, follow(phases, F64(origin), cells[0]))
  }

  expect rows == expected_rows(phases, microseconds(step))
}

test "the printed phases reach the floor within the limits, and the summary and table match them" (
  origin: Height,
  destination: Height,
  speed: Cap,
  acceleration: Cap,
  jerk: Cap,
) with scenarios {
  with_tool(() => expect_sound_ride(origin, destination, speed, acceleration, jerk))
}

test "the printed phases of every shape of trip reach the floor within the limits, up and down"
    with scenarios {
  with_tool(() => {
    heights: List<Height> = [0.001, 0.3, 3.7, 437.123]
    for height in heights {
      expect_sound_ride(0, height, 2.5, 1.1, 1.3)
      expect_sound_ride(height, 0, 0.63, 1.1, 1.3)
      expect_sound_ride(height, -height, 2.5, 1.1, 1.3)
      expect_sound_ride(-height, height, 0.63, 1.1, 1.3)
    }
  })
}

test "a 400 m trip lands with its printed jerks, and passes the floor if they're rounded"
    with scenarios {
  with_tool(() => {
    write_file("site", "speed 10\nacceleration 1\njerk 0.7\nfloor A 0\nfloor B 400\n")
    output = printed("site A B --step 100")
    phases = output.lines()[5..12].map(printed_phase)
    expect phases[0].jerk == 0.69999972
    expect is_near(follow(phases, 0.0, 60.0), Car { position: 400.0 })

    rounded = phases.map(phase => PrintedPhase { ..phase, jerk: number(phase.jerk.to_fixed(6)) })
    expect is_near(follow(rounded, 0.0, 60.0), Car { position: 400.00016 })
  })
}
