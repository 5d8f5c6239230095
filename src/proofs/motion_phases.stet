// The exact state of the car at the start of each stage, which is what `lay_out` keeps track of.
part of motion

// The car starts at rest at x. `stages` is how many of the seven it has been through, and j is the
// jerk of the first.
spec fn state_after_stages(stages: Int, x: Int, j: Int, times: Times) -> State {
  Times { ramp, rise, span } = times
  top_acceleration = j * ramp
  top_speed = j * ramp * rise
  end_x6 = 6 * (x + j * ramp * rise * span)

  // What a ramp from rest gains, and how far the car has gone after each of the first three stages.
  ramp_speed_x2 = j * ramp * ramp
  first_x6 = j * ramp * ramp * ramp
  third_x6 = 3 * top_speed * (ramp + rise)
  second_x6 = third_x6 - 6 * top_speed * ramp + first_x6

  match stages {
    0 => State.of(6 * x, 0, 0)
    1 => State.of(6 * x + first_x6, ramp_speed_x2, top_acceleration)
    2 => State.of(6 * x + second_x6, 2 * top_speed - ramp_speed_x2, top_acceleration)
    3 => State.of(6 * x + third_x6, 2 * top_speed, 0)
    4 => State.of(end_x6 - third_x6, 2 * top_speed, 0)
    5 => State.of(end_x6 - second_x6, 2 * top_speed - ramp_speed_x2, -top_acceleration)
    6 => State.of(end_x6 - first_x6, ramp_speed_x2, -top_acceleration)
    else => State.of(end_x6, 0, 0)
  }
}

spec fn State.of(position_x6: Int, speed_x2: Int, acceleration: Int) -> State {
  State { position_x6, speed_x2, acceleration }
}

spec fn time_after_stages(stages: Int, times: Times) -> Int {
  Times { ramp, rise, span } = times
  match stages {
    0 => 0
    1 => ramp
    2 => rise
    3 => ramp + rise
    4 => span
    5 => span + ramp
    6 => span + rise
    else => span + ramp + rise
  }
}

proof fn stage_leads_to_next(stage: Stage, x: Int, j: Int, times: Times) {
  spec index = Int(stage)
  spec time = time_after_stages(index + 1, times) - time_after_stages(index, times)
  claim state_after_stages(index, x, j, times).after(j * stage.jerk_sign, time)
    == state_after_stages(index + 1, x, j, times)
}

proof fn stage_stays_within(stage: Stage, x: Int, j: Int, times: Times) {
  require 0 < times.ramp <= times.rise

  spec start = state_after_stages(Int(stage), x, j, times)
  spec end = state_after_stages(Int(stage) + 1, x, j, times)
  claim peaks(j, times).allow(start, j * stage.jerk_sign, end)
}
