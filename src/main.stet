// ride FILE FROM TO [--step SECONDS]
import big
import cli
import io
import system
import ./building { Building }
import ./report
import ./trip { Meters }

// Works out an elevator's quickest trip between two floors, within limits on speed, acceleration
// and jerk.
data Options {
  // has the lines `speed N`, `acceleration N`, `jerk N` and `floor NAME HEIGHT`,
  // and may have `braking N` and `leveling SPEED DISTANCE`
  file: cli.File,
  origin: Text,       // the floor to leave
  destination: Text,  // the floor to stop at
  step: Step = 0.1,   // the time between the table's rows
}

Options is cli.Cli {
  file as "FILE", origin as "FROM", destination as "TO", step as "--step SECONDS"
}

type Step = Decimal(6) where it > 0, "has to be above 0"

type UnknownFloor { name: Text }

fn height_of(site: Building, name: Str) -> Meters {
  site.floors.get(name) else fail UnknownFloor { name }
}

fn run(options: Options) {
  site = building.parse(io.read_text(options.file.path()))
  origin = height_of(site, options.origin)
  destination = height_of(site, options.destination)
  ride = trip.plan(origin, destination, site.limits)
  step = big.Integer.from_int(options.step.units)
  io.with_stdout(add => report.write(ride, options.origin, options.destination, step, add))
}

fn complain(exit_code: u8, message: Str) -> u8 {
  io.report(exit_code, "ride: {system.unquoted_line(message)}")
}

fn main() -> u8 {
  options = cli.read<Options>("ride") catch e { return cli.report(e) }
  file = options.file.text()
  run(options) catch failure {
    return match failure {
      building.FileError(e) => complain(1, "{file}: {e.message()}")
      UnknownFloor(floor) => complain(1, "{file} has no floor {floor.name}")
      io.Error(e) => complain(2, "{e.unquoted()}")
    }
  }

  0
}
