// How the file's names, numbers and comments are read.
import server/scenarios { CommandResult, run_command, write_file }
import ../main { printed, with_tool, write_site }

test "a floor's name is matched exactly, and two floors may share a height" with scenarios {
  with_tool(() => {
    write_file("site", "speed 1\nacceleration 1\njerk 1\nfloor a 0\nfloor A 3\nfloor Rear 3")
    expect printed("site a A").starts_with("From floor a (0 m) to floor A (3 m): 3 m up")
    expect printed("site A Rear")
      .starts_with("From floor A (3 m) to floor Rear (3 m): the car doesn't move.\n")

    name = each("rear", "REAR", "Rea")
    refusal = CommandResult { exit_code: 1, stderr: "ride: site has no floor {name}\n" }
    expect run_command("site {name} A") == refusal and run_command("site A {name}") == refusal
  })
}

test "an exponent has at most three digits, in the file and in both options" with scenarios {
  with_tool(() => {
    write_site("leveling 0.2 0.28", "0", "1e001")
    expect printed("site A B").starts_with("From floor A (0 m) to floor B (10 m)")
    for option in ["--step", "--level-time"] {
      expect printed("site A B {option} 1e001") == printed("site A B {option} 10")
      expect run_command("site A B {option} 1e0001").exit_code == 2
    }

    write_site("leveling 0.2 0.28", "0", "1e0001")
    refusal = run_command("site A B")
    expect refusal.exit_code == 1 and refusal.stderr.contains("line 6: `1e0001` isn't a number")
  })
}

fn run_on_refusal(line: Int) -> CommandResult {
  CommandResult {
    exit_code: 1,
    stderr: "ride: site: line {line}: a comment runs on past a line break\n",
  }
}

test "a limit that follows a line break in a comment is refused, whichever trip is asked for"
    with scenarios {
  with_tool(() => {
    line_break = each("\r", "\u{b}", "\u{c}", "\u{85}", "\u{2028}", "\u{2029}")
    write_site("# gentle{line_break}{each("braking 0.5", "leveling 0.2 0.28")}", "0", "30")
    for floors in ["A B", "A A", "A C"] { expect run_command("site {floors}") == run_on_refusal(4) }
  })
}

test "a comment that follows a limit can't run on, and only line feeds count lines" with scenarios {
  with_tool(() => {
    write_file(
      "site",
      "speed 2.5\nacceleration 1\njerk 1.25 # smooth\u{2028}leveling 0.2 0.28\nfloor A 0\nfloor B 30\n",
    )
    expect run_command("site A A") == run_on_refusal(3)

    write_file("site", "speed 2.5\racceleration 1 # m/s2\rjerk 1.25\rfloor A 0\rfloor B 30\r")
    expect run_command("site A B") == run_on_refusal(1)
  })
}

test "a comment may end in line breaks, and a carriage return outside one is a space"
    with scenarios {
  with_tool(() => {
    write_file(
      "site",
      "# site\r\r\nspeed 2.5 # m/s\r\nacceleration 1\r\njerk 1.25\r\n# gentle\u{c} \t\u{2028}\r\n"
        + "braking\r0.5\r\nfloor A 0\r\nfloor B 30 # top\r",
    )
    expect printed("site A B --step 100") == """
      From floor A (0 m) to floor B (30 m): 30 m up in 16.35 s
      The car reaches full acceleration and cruising speed.
      Peak speed 2.5 m/s, peak acceleration 1 m/s², peak braking 0.5 m/s²
      Braking starts 6.75 m from the floor.

      Phase                     Duration (s)  Jerk (m/s³)
      1 ramp acceleration up        0.800000     1.250000
      2 hold acceleration           1.700000     0.000000
      3 ramp acceleration down      0.800000    -1.250000
      4 cruise                      7.650000     0.000000
      5 ramp braking up             0.400000    -1.250000
      6 hold braking                4.600000     0.000000
      7 ramp braking down           0.400000     1.250000

       Time (s)  Position (m)  Speed (m/s)  Acceleration (m/s²)  Phase
       0.000000      0.000000     0.000000             0.000000      1
       0.800000      0.106667     0.400000             1.000000      2
       2.500000      2.231667     2.100000             1.000000      3
       3.300000      4.125000     2.500000             0.000000      4
      10.950000     23.250000     2.500000             0.000000      5
      11.350000     24.236667     2.400000            -0.500000      6
      15.950000     29.986667     0.100000            -0.500000      7
      16.350000     30.000000     0.000000             0.000000    end

      """
  })
}
