import ./helpers { whole }

fn motion(position: Int, speed: Int, acceleration: Int) -> Motion {
  Motion {
    position_x6: whole(6 * position),
    speed_x2: whole(2 * speed),
    acceleration: whole(acceleration),
  }
}

fn change(ramp: Int, hold: Int) -> Change { Change { ramp: whole(ramp), hold: whole(hold) } }

fn mirrored(position: Int, jerk: Int, ramp: Int, hold: Int, cruise: Int) -> List<Phase> {
  times = Schedule {
    speed_up: change(ramp, hold),
    cruise: whole(cruise),
    brake: change(ramp, hold),
    level: zero,
    stop: change(0, 0),
  }

  lay_out(whole(position), times, Jerks { speed_up: whole(jerk), brake: whole(jerk), stop: zero })
}

test "constant jerk follows the textbook formulas" {
  expect motion(0, 0, 0).after(whole(6), whole(2)) == motion(8, 12, 12)
  expect motion(100, 5, -4).after(whole(0), whole(3)) == motion(97, -7, -4)
}

test "moving in two steps is the same as moving in one" (
  position: i16,
  speed: i16,
  acceleration: i16,
  jerk: i16,
  first: u16,
  second: u16,
) {
  start = motion(position, speed, acceleration)
  expect start.after(whole(jerk), whole(first)).after(whole(jerk), whole(second))
    == start.after(whole(jerk), whole(Int(first) + second))
}

test "a full trip has seven phases, each starting where the last one ended" {
  phases = mirrored(100, 6, 1, 2, 3)
  expect phases.map(phase => (phase.duration, phase.jerk, phase.start)) == [
    (whole(1), whole(6), motion(100, 0, 0)),
    (whole(2), whole(0), motion(101, 3, 6)),
    (whole(1), whole(-6), motion(119, 15, 6)),
    (whole(3), whole(0), motion(136, 18, 0)),
    (whole(1), whole(-6), motion(190, 18, 0)),
    (whole(2), whole(0), motion(207, 15, -6)),
    (whole(1), whole(6), motion(225, 3, -6)),
  ]
  expect phases[6].after(whole(1)) == motion(226, 0, 0)
}

test "phases that take no time are dropped" {
  phases = mirrored(0, -6, 1, 0, 0)
  expect phases.map(phase => phase.stage) == [:ramp_up, :ramp_down, :brake_on, :brake_off]
  expect phases[3].after(whole(1)) == motion(-12, 0, 0)
}

test "a trip that levels has eleven phases, and each change of speed has its own jerk" {
  times = Schedule {
    speed_up: change(2, 1),
    cruise: whole(3),
    brake: change(1, 1),
    level: whole(5),
    stop: change(1, 3),
  }

  jerks = Jerks { speed_up: whole(12), brake: whole(24), stop: whole(6) }
  phases = lay_out(zero, times, jerks)
  expect phases.map(phase => phase.stage) == Stage.all
  expect phases.map(phase => phase.duration) == [2, 1, 2, 3, 1, 1, 1, 5, 1, 3, 1].map(whole)
  expect phases.map(phase => phase.jerk) == [12, 0, -12, 0, -24, 0, 24, 0, -6, 0, 6].map(whole)
  expect phases[3].start == motion(180, 72, 0)
  expect phases[7].start == motion(540, 24, 0)
  expect phases[10].after(whole(1)) == motion(720, 0, 0)
}
