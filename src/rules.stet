// The terms in which the trip module says where a trip ends, and which phases it has. Only claims
// use them.
import ./limits { Limits }
import ./mirrored
import ./motion { Phase, Stage, State, has_stage }
import ./units { Meters, micrometers_between }
import ./verdicts { Shape, Verdict }

// The car is at rest, at the floor or less than a tenth of a micrometer short of it. `unit` is a
// micrometer.
pub spec fn is_arrival(state: State, origin: Meters, destination: Meters, unit: Int) -> Bool {
  below_x6 = 6 * destination.units * unit - state.position_x6
  short_x6 = if destination >= origin { below_x6 } else { -below_x6 }
  state.speed_x2 == 0 and state.acceleration == 0 and 0 <= 10 * short_x6 < 6 * unit
}

// Says that the phases are in order and have the ramps that they need, that there are none from 8
// to 11 without leveling, and none from 4 to 7 on a trip that's too short to run above leveling
// speed.
pub spec fn have_their_stages(phases: [Phase], verdict: Verdict, limits: Limits) -> Bool {
  motion.are_in_order(phases)
    and has_stage(phases, :ramp_up)
    and has_stage(phases, :ramp_down)
    and has_stage(phases, :brake_on) == has_stage(phases, :brake_off)
    and (verdict is not :only_levels or has_none_of(phases, :cruise, :brake_off))
    and if limits.leveling is none {
      has_stage(phases, :brake_on) and has_none_of(phases, :level, :stop_off)
    } else {
      has_stage(phases, :stop_on) and has_stage(phases, :stop_off)
    }
}

spec fn has_none_of(phases: [Phase], first: Stage, last: Stage) -> Bool {
  every stage: Stage {
    not (Int(first) <= Int(stage) <= Int(last) and has_stage(phases, stage))
  }
}

// Says that phase 8 lasts at least this many microseconds. If it's dropped, it lasts none.
pub spec fn levels_for(phases: [Phase], least: Int) -> Bool {
  least <= 0 or any phase in phases { phase.stage is :level and phase.duration.value() >= least }
}

// The thresholds hold in any consistent units. These are micrometers and seconds.
pub spec fn calls_for(shape: Shape, origin: Meters, destination: Meters, limits: Limits) -> Bool {
  distance = micrometers_between(origin, destination)
  mirrored.has_shape(
    shape, distance, limits.speed.units, limits.acceleration.units, limits.jerk.units,
  )
}

// Says that there are four ramps, and no cruise or hold at a limit that the shape doesn't reach.
pub spec fn suit(phases: [Phase], shape: Shape) -> Bool {
  phases.size > 0
    and motion.are_in_order(phases)
    and (every phase in phases {
      phase.jerk.value() == phases[0].jerk.value() * phase.stage.jerk_sign
        and Int(phase.stage) < Int(Stage.level)
    })
    and has_stage(phases, :ramp_up)
    and has_stage(phases, :ramp_down)
    and has_stage(phases, :brake_on)
    and has_stage(phases, :brake_off)
    and has_stage(phases, :hold) == has_stage(phases, :brake_hold)
    and (shape.reaches_acceleration or not has_stage(phases, :hold))
    and (shape.reaches_speed or not has_stage(phases, :cruise))
}
