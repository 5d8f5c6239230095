// Writes a trip as text: a summary, a table of its phases, and a table of its motion over time.
import printf
import unicode
import ./exact { Positive }
import ./figures { Overrun }
import ./motion { Stage }
import ./numbers { brief, fixed }
import ./peaks
import ./readings { Reading }
import ./samples
import ./trip { Trip }
import ./units { Meters }
import ./verdicts { Shape, Verdict }

table shape_text(shape: Shape) -> Str {
  :full           => "The car reaches full acceleration and cruising speed."
  :short          => "The trip is too short for cruising speed, but reaches full acceleration."
  :very_short     => "The trip is too short for cruising speed, or even full acceleration."
  :slow           => "The car reaches cruising speed, which is too low to allow full acceleration."
  :slow_and_short => "The trip is too short for cruising speed, which is too low to allow full acceleration."
}

fn verdict_line(verdict: Verdict) -> Str {
  match verdict {
    :runs(shape) => shape_text(shape)
    :only_levels => "The trip is too short to run above leveling speed."
  }
}

fn floor_text(name: Str, height: Meters) -> Text {
  "floor {printf.replace_control_chars(name)} ({height.text().without_trailing_zeros()} m)"
}

fn route_line(ride: Trip, origin_name: Str, destination_name: Str) -> Text {
  route = "From {floor_text(origin_name, ride.origin)} "
    + "to {floor_text(destination_name, ride.destination)}"
  if ride.verdict is none { return "{route}: the car doesn't move." }

  direction = if ride.is_up() { "up" } else { "down" }
  "{route}: {brief(ride.distance())} m {direction} in {brief(ride.duration())} s"
}

fn peaks_line(ride: Trip) -> Text {
  top = peaks.of(ride)
  speed = "Peak speed {brief(top.speed)} m/s"
  if ride.limits.are_mirrored() {
    "{speed}, peak acceleration {brief(top.hardest())} m/s²"
  } else {
    "{speed}, peak acceleration {brief(top.acceleration)} m/s², "
      + "peak braking {brief(top.braking)} m/s²"
  }
}

fn braking_line(ride: Trip) -> Text {
  distance = figures.braking_distance(ride) else panic("a car that moves has to slow down")
  "Braking starts {brief(distance)} m from the floor."
}

fn overrun_line(overrun: Overrun) -> Text {
  "Phase 8 lasts {brief(overrun.duration)} s, not the {brief(overrun.asked)} s asked for, "
    + "to keep the leveling distance."
}

fn summary_lines(ride: Trip, origin_name: Str, destination_name: Str) -> List<Text> {
  var lines: List<Text> = [route_line(ride, origin_name, destination_name)]
  verdict = ride.verdict else return lines  // The car doesn't move.

  lines.push(verdict_line(verdict))
  lines.push(peaks_line(ride))
  if not ride.limits.are_mirrored() { lines.push(braking_line(ride)) }
  if figures.level_overrun(ride) is some(overrun) { lines.push(overrun_line(overrun)) }
  lines
}

// A phase keeps its number from 1 to 11 when others are dropped.
fn phase_number(stage: Stage) -> Text { "{Int(stage) + 1}" }

fn phase_table(ride: Trip) -> Text {
  var rows: List<List<Text>> = [["Phase", "Duration (s)", "Jerk (m/s³)"]]
  jerks = figures.jerk_column(ride)
  for index, phase in ride.phases {
    rows.push([
      "{phase_number(phase.stage)} {phase.stage.title}",
      fixed(phase.duration),
      fixed(jerks.units[index], jerks.places),
    ])
  }

  unicode.format_table(rows, [:left, :right, :right])
}

const headings: [Text; 5] = [
  "Time (s)",
  "Position (m)",
  "Speed (m/s)",
  "Acceleration (m/s²)",
  "Phase",
]

// The rows are written as they're made, so each column's width comes from its extremes.
fn column_widths(ride: Trip) -> List<Int> {
  top = peaks.of(ride)
  longest = [
    fixed(ride.duration()).size,
    max(ride.origin.text().size, ride.destination.text().size),
    fixed(top.speed.neg()).size,
    fixed(top.hardest().neg()).size,
    0,
  ]

  List.filled_by(headings.size, column => max(longest[column], headings[column].char_count()))
}

fn row(cells: [Text; 5], widths: [Int]) -> Text {
  List.filled_by(cells.size, column => cells[column].pad_start(widths[column])).join("  ") + "\n"
}

// Passes the whole report to `add`, a piece at a time. `step` is in microseconds.
pub fn write<E>(
  ride: Trip,
  origin_name: Str,
  destination_name: Str,
  step: Positive,
  add: fn([u8]) fails E,
) {
  add(summary_lines(ride, origin_name, destination_name).join("\n") + "\n\n")
  if ride.verdict is not none { add(phase_table(ride) + "\n") }

  widths = column_widths(ride)
  add(row(headings, widths))
  samples.for_each(ride, step, sample => {
    Reading { position, speed, acceleration } = sample.reading
    phase: Text = if sample.stage is some(stage) { phase_number(stage) } else { "end" }
    add(
      row([fixed(sample.time), fixed(position), fixed(speed), fixed(acceleration), phase], widths)
    )
  })
}
