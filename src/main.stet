// ride FILE FROM TO [--step SECONDS] [--level-time SECONDS]
import big
import cli
import io
import system
import ./building { Building }
import ./report
import ./trip
import ./units { Meters, Seconds }

// Works out an elevator's quickest trip between two floors, within limits on speed, acceleration
// and jerk.
data Options {
  // has the lines `speed N`, `acceleration N`, `jerk N` and `floor NAME HEIGHT`,
  // and may have `braking N` and `leveling SPEED DISTANCE`
  file: cli.File,
  origin: Text,         // the floor to leave
  destination: Text,    // the floor to stop at
  step: Seconds = 0.1,  // the time between the table's rows
  // how long to hold leveling speed before stopping, or longer if the
  // leveling distance takes longer; needs a `leveling` line
  level_time: Seconds?,
}

Options is cli.Cli {
  file as "FILE",
  origin as "FROM",
  destination as "TO",
  step as "--step SECONDS",
  level_time as "--level-time SECONDS"
}

type NoLeveling {}
type UnknownFloor { name: Text }

fn height_of(site: Building, name: Str) -> Meters {
  site.floors.get(name) else fail UnknownFloor { name }
}

fn run(options: Options) {
  site = building.parse(io.read_text(options.file.path()))
  if options.level_time is not none and site.limits.leveling is none { fail NoLeveling {} }
  origin = height_of(site, options.origin)
  destination = height_of(site, options.destination)
  ride = trip.plan(origin, destination, site.limits, options.level_time)
  step = big.Integer.from_int(options.step.units)
  io.with_stdout(add => report.write(ride, options.origin, options.destination, step, add))
}

fn complain(exit_code: u8, message: Str) -> u8 {
  io.report(exit_code, "ride: {system.unquoted_line(message)}")
}

fn main() -> u8 {
  options = cli.read<Options>("ride") catch e { return cli.report(e) }
  file = options.file.text()
  run(options) catch failure {
    return match failure {
      building.FileError(e) => complain(1, "{file}: {e.message()}")
      NoLeveling(_) => complain(1, "{file}: --level-time needs a leveling line")
      UnknownFloor(floor) => complain(1, "{file} has no floor {floor.name}")
      io.Error(e) => complain(2, "{e.unquoted()}")
    }
  }

  0
}
