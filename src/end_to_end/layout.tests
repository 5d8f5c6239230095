// Which rows the table has, and how the report is laid out.
import server/scenarios { run_command, write_file }
import ../main { printed, with_tool }

test "the table has a row for each step, each change of phase and the arrival" with scenarios {
  with_tool(() => {
    expect printed("tower Roof G --step 5").ends_with("""
      7 ramp braking down           0.800000    -1.250000

       Time (s)  Position (m)  Speed (m/s)  Acceleration (m/s²)  Phase
       0.000000     30.000000     0.000000             0.000000      1
       0.800000     29.893333    -0.400000            -1.000000      2
       2.500000     27.768333    -2.100000            -1.000000      3
       3.300000     25.875000    -2.500000             0.000000      4
       5.000000     21.625000    -2.500000             0.000000      4
      10.000000      9.125000    -2.500000             0.000000      4
      12.000000      4.125000    -2.500000             0.000000      5
      12.800000      2.231667    -2.100000             1.000000      6
      14.500000      0.106667    -0.400000             1.000000      7
      15.000000      0.005625    -0.056250             0.375000      7
      15.300000      0.000000     0.000000             0.000000    end

      """)
  })
}

test "the rows are a tenth of a second apart by default" with scenarios {
  with_tool(() => {
    expect printed("tower G Roof") == printed("tower G Roof --step 0.1")
  })
}

test "a trip to the same floor isn't an error" with scenarios {
  with_tool(() => {
    expect printed("tower 2 2") == """
      From floor 2 (8 m) to floor 2 (8 m): the car doesn't move.

      Time (s)  Position (m)  Speed (m/s)  Acceleration (m/s²)  Phase
      0.000000      8.000000     0.000000             0.000000    end

      """
  })
}

// Every column is right-aligned, so these are the same in each line of a table that lines up.
fn cell_ends(line: Str) -> List<Int> {
  chars = "{line} ".char_list()
  var ends = List<Int>()
  for at in 1..chars.size - 1 {
    if chars[at] != ' '
        and chars[at + 1] == ' '
        and (at + 2 == chars.size or chars[at + 2] == ' ') {
      ends.push(at)
    }
  }

  ends
}

test "the columns line up, even if their numbers are wider than the headings" with scenarios {
  with_tool(() => {
    write_file(
      "shaft",
      "speed 9000000000000\nacceleration 2000000000000\njerk 9000000000000\n"
        + "floor G 0\nfloor Deep -9000000000000\nfloor High 9000000000000",
    )
    write_file("crawl", "speed 0.001\nacceleration 1\njerk 1\nfloor G 0\nfloor 1 1000")
    arguments = each(
      "shaft G Deep",
      "shaft Deep G",
      "shaft G High",
      "shaft High G",
      "shaft Deep Deep",
      "crawl G 1 --step 100000",
    )
    output = printed(arguments)
    lines = (output.split_text("\n\n").last() else panic("expected a table")).lines()
    expect lines.size > 1 and cell_ends(lines[0]).size == 5
    for line in lines { expect cell_ends(line) == cell_ends(lines[0]) }
  })
}

test "a floor's name can't send control characters to the terminal" with scenarios {
  with_tool(() => {
    floors = "floor A\u{1b}c 0\nfloor B\u{7}\u{202e} 3"
    write_file("site", "speed 1\nacceleration 1\njerk 1\n{floors}")
    expect printed("site A\u{1b}c B\u{7}\u{202e}")
      .starts_with("From floor A\u{fffd}c (0 m) to floor B\u{fffd}\u{fffd} (3 m): ")
    expect run_command("site A\u{1b}c C\u{1b}c").stderr == "ride: site has no floor C\\x1bc\n"

    write_file("twice", "{floors}\n{floors}")
    expect run_command("twice G 1").stderr == "ride: twice: line 3: floor A\\x1bc is given twice\n"
  })
}
