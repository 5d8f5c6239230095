fn whole(n: Int) -> Integer { Integer.from_int(n) }

fn motion(position: Int, speed: Int, acceleration: Int) -> Motion {
  Motion {
    position_x6: whole(6 * position),
    speed_x2: whole(2 * speed),
    acceleration: whole(acceleration),
  }
}

fn timing_of(ramp: Int, hold: Int, cruise: Int) -> Timing {
  Timing { shape: :full, ramp: whole(ramp), hold: whole(hold), cruise: whole(cruise) }
}

test "constant jerk follows the textbook formulas" {
  expect motion(0, 0, 0).after(whole(6), whole(2)) == motion(8, 12, 12)
  expect motion(100, 5, -4).after(whole(0), whole(3)) == motion(97, -7, -4)
}

test "moving in two steps is the same as moving in one" (
  position: i16,
  speed: i16,
  acceleration: i16,
  jerk: i16,
  first: u16,
  second: u16,
) {
  start = motion(position, speed, acceleration)
  expect start.after(whole(jerk), whole(first)).after(whole(jerk), whole(second))
    == start.after(whole(jerk), whole(Int(first) + second))
}

test "a full trip has seven phases, each starting where the last one ended" {
  phases = lay_out(whole(100), whole(6), timing_of(1, 2, 3))
  expect phases.map(phase => (phase.duration, phase.jerk, phase.start)) == [
    (whole(1), whole(6), motion(100, 0, 0)),
    (whole(2), whole(0), motion(101, 3, 6)),
    (whole(1), whole(-6), motion(119, 15, 6)),
    (whole(3), whole(0), motion(136, 18, 0)),
    (whole(1), whole(-6), motion(190, 18, 0)),
    (whole(2), whole(0), motion(207, 15, -6)),
    (whole(1), whole(6), motion(225, 3, -6)),
  ]
  expect phases[6].after(whole(1)) == motion(226, 0, 0)
}

test "phases that take no time are dropped" {
  phases = lay_out(whole(0), whole(-6), timing_of(1, 0, 0))
  expect phases.map(phase => phase.stage) == [:ramp_up, :ramp_down, :brake_on, :brake_off]
  expect phases[3].after(whole(1)) == motion(-12, 0, 0)
}
