// Writes a trip as text.
import printf
import unicode
import ./exact { Positive }
import ./figures { Overrun }
import ./motion { Stage }
import ./numbers { brief, fixed }
import ./peaks
import ./readings { Reading }
import ./samples
import ./trip { Trip }
import ./units { Meters }
import ./verdicts { Shape, Verdict }

table shape_text(shape: Shape) -> Str {
  :full           => "The car reaches full acceleration and cruising speed."
  :short          => "The trip is too short for cruising speed, but reaches full acceleration."
  :very_short     => "The trip is too short for cruising speed, or even full acceleration."
  :slow           => "The car reaches cruising speed, which is too low to allow full acceleration."
  :slow_and_short => "The trip is too short for cruising speed, which is too low to allow full acceleration."
}

fn verdict_text(verdict: Verdict) -> Str {
  match verdict {
    :runs(shape) => shape_text(shape)
    :only_levels => "The trip is too short to run above leveling speed."
  }
}

fn floor_text(name: Str, height: Meters) -> Text {
  "floor {printf.replace_control_chars(name)} ({height.text().without_trailing_zeros()} m)"
}

// A phase keeps its number from 1 to 11 when others are dropped.
fn phase_number(stage: Stage) -> Text { "{Int(stage) + 1}" }

fn phase_table(ride: Trip) -> Text {
  var rows: List<List<Text>> = [["Phase", "Duration (s)", "Jerk (m/s³)"]]
  jerks = figures.jerk_column(ride)
  for index, phase in ride.phases {
    rows.push([
      "{phase_number(phase.stage)} {phase.stage.title}",
      fixed(phase.duration),
      fixed(jerks.units[index], jerks.places),
    ])
  }

  unicode.format_table(rows, [:left, :right, :right])
}

// The peaks, and for a drive with its own way of braking, where that starts.
fn peaks_and_braking(ride: Trip) -> Text {
  top = peaks.of(ride)
  speed = "Peak speed {brief(top.speed)} m/s"
  if ride.limits.are_mirrored() {
    return "{speed}, peak acceleration {brief(top.hardest())} m/s²"
  }

  distance = figures.braking_distance(ride) else panic("a car that moves has to slow down")
  """
    {speed}, peak acceleration {brief(top.acceleration)} m/s², peak braking {brief(top.braking)} m/s²
    Braking starts {brief(distance)} m from the floor.
    """
}

// A further line, if phase 8 is longer than was asked.
fn overrun_line(ride: Trip) -> Text {
  Overrun { duration, asked } = figures.level_overrun(ride) else return ""
  "\nPhase 8 lasts {brief(duration)} s, not the {brief(asked)} s asked for, "
    + "to keep the leveling distance."
}

// Says what kind of trip it is, and lists its phases.
fn summary(ride: Trip, origin_name: Str, destination_name: Str) -> Text {
  route = "From {floor_text(origin_name, ride.origin)} "
    + "to {floor_text(destination_name, ride.destination)}"
  verdict = ride.verdict else return "{route}: the car doesn't move.\n"

  direction = if ride.is_up() { "up" } else { "down" }
  """
    {route}: {brief(ride.distance())} m {direction} in {brief(ride.duration())} s
    {verdict_text(verdict)}
    {peaks_and_braking(ride)}{overrun_line(ride)}

    {phase_table(ride)}
    """
}

const headings: [Text; 5] = [
  "Time (s)",
  "Position (m)",
  "Speed (m/s)",
  "Acceleration (m/s²)",
  "Phase",
]

// The rows are written as they're made, so each column's width comes from its extremes.
fn column_widths(ride: Trip) -> List<Int> {
  top = peaks.of(ride)
  longest = [
    fixed(ride.duration()).size,
    max(ride.origin.text().size, ride.destination.text().size),
    fixed(top.speed.neg()).size,
    fixed(top.hardest().neg()).size,
    0,
  ]

  List.filled_by(headings.size, column => max(longest[column], headings[column].char_count()))
}

fn row(cells: [Text; 5], widths: [Int]) -> Text {
  List.filled_by(cells.size, column => cells[column].pad_start(widths[column])).join("  ") + "\n"
}

// Passes the whole report to `add`, a piece at a time. `step` is in microseconds.
pub fn write<E>(
  ride: Trip,
  origin_name: Str,
  destination_name: Str,
  step: Positive,
  add: fn([u8]) fails E,
) {
  add(summary(ride, origin_name, destination_name) + "\n")

  widths = column_widths(ride)
  add(row(headings, widths))
  samples.for_each(ride, step, sample => {
    Reading { position, speed, acceleration } = sample.reading
    phase: Text = if sample.stage is some(stage) { phase_number(stage) } else { "end" }
    add(
      row([fixed(sample.time), fixed(position), fixed(speed), fixed(acceleration), phase], widths)
    )
  })
}
