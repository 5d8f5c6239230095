// The tests of the command line, and the helpers that the tests in end_to_end/ share. All of them
// run the real main on a simulated machine.
import server/scenarios { CommandResult, run_command, start_command, write_file }

pub const tower: [u8] = embed "../examples/tower.txt"
pub const drive: [u8] = embed "../examples/drive.txt"

pub fn with_tool(scene: fn()) {
  scenarios.run(main, autostart: false, () => {
    write_file("tower", tower)
    scene()
  })
}

pub fn printed(arguments: Str) -> Text {
  outcome = run_command(arguments)
  expect outcome.exit_code == 0 and outcome.stderr == ""
  outcome.stdout
}

// A file with the tower's limits, these further lines, and floors A and B.
pub fn write_site(lines: Str, origin: Str, destination: Str) {
  floors = "floor A {origin}\nfloor B {destination}\n"
  write_file("site", "speed 2.5\nacceleration 1\njerk 1.25\n{lines}\n{floors}")
}

// The second line of the output, and the numbers of the phases.
pub fn verdict_and_phases(arguments: Str) -> (Text, Text) {
  output = printed(arguments)
  rows = output.split_text("\n\n").list()[1].lines()
  (output.lines()[1], rows[1..].map(row => row.cut(' ').0).join(""))
}

test "a reader that goes away ends the tool with 141" with scenarios {
  with_tool(() => {
    process = start_command("tower G Roof")
    process.close_output()
    expect process.wait_for_exit(1m) == 141
  })
}

test "a level time is read as a step is, and a bad one is a wrong command line" with scenarios {
  with_tool(() => {
    write_site("leveling 0.2 0.28", "0", "30")
    expect printed("site A B --level-time +25e-1") == printed("site A B --level-time 2.5000000")
    expect run_command("site A B --level-time 0") == CommandResult {
      exit_code: 2,
      stderr: "ride: --level-time: has to be above 0 (see --help)\n",
    }

    word = each("-1", "2s", "1.0000001", "1e20", "")
    step_message = run_command("site A B --step {word}").stderr
    expect run_command("site A B --level-time {word}")
      == CommandResult { exit_code: 2, stderr: step_message.replace("--step", "--level-time") }
    expect printed("--help").contains("--level-time SECONDS")
  })
}

test "an option that's given twice takes its last value" with scenarios {
  with_tool(() => {
    write_site("", "0.16", "0")
    expect printed("site A B --step 0.1 --step 1") == """
      From floor A (0.16 m) to floor B (0 m): 0.16 m down in 1.6 s
      The trip is too short for cruising speed, or even full acceleration.
      Peak speed 0.2 m/s, peak acceleration 0.5 m/s²

      Phase                     Duration (s)  Jerk (m/s³)
      1 ramp acceleration up        0.400000    -1.250000
      3 ramp acceleration down      0.400000     1.250000
      5 ramp braking up             0.400000     1.250000
      7 ramp braking down           0.400000    -1.250000

      Time (s)  Position (m)  Speed (m/s)  Acceleration (m/s²)  Phase
      0.000000      0.160000     0.000000             0.000000      1
      0.400000      0.146667    -0.100000            -0.500000      3
      0.800000      0.080000    -0.200000             0.000000      5
      1.000000      0.041667    -0.175000             0.250000      5
      1.200000      0.013333    -0.100000             0.500000      7
      1.600000      0.000000     0.000000             0.000000    end

      """

    write_site("leveling 0.2 0.28", "0", "30")
    expect printed("site A B --level-time 5 --level-time 2") == printed("site A B --level-time 2")
  })
}
