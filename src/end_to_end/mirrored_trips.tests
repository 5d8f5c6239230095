// Reports for files with neither `braking` nor `leveling`.
import server/scenarios { write_file }
import ../main { printed, verdict_and_phases, with_tool, write_site }

test "a long trip has all seven phases" with scenarios {
  with_tool(() => {
    expect printed("tower G Roof").starts_with("""
      From floor G (0 m) to floor Roof (30 m): 30 m up in 15.3 s
      The car reaches full acceleration and cruising speed.
      Peak speed 2.5 m/s, peak acceleration 1 m/s²

      Phase                     Duration (s)  Jerk (m/s³)
      1 ramp acceleration up        0.800000     1.250000
      2 hold acceleration           1.700000     0.000000
      3 ramp acceleration down      0.800000    -1.250000
      4 cruise                      8.700000     0.000000
      5 ramp braking up             0.800000    -1.250000
      6 hold braking                1.700000     0.000000
      7 ramp braking down           0.800000     1.250000
      """)
  })
}

test "the summary gives the trip's own distance and peaks, up or down" with scenarios {
  with_tool(() => {
    expect printed("tower B1 1").starts_with("""
      From floor B1 (-3.5 m) to floor 1 (4.5 m): 8 m up in 6.513144 s
      The trip is too short for cruising speed, but reaches full acceleration.
      Peak speed 2.456571 m/s, peak acceleration 1 m/s²
      """)
    expect printed("tower Dock G").starts_with("""
      From floor Dock (0.6 m) to floor G (0 m): 0.6 m down in 2.485788 s
      The trip is too short for cruising speed, or even full acceleration.
      Peak speed 0.482744 m/s, peak acceleration 0.776807 m/s²
      """)
  })
}

test "a file with neither braking nor leveling gets no braking figures" with scenarios {
  with_tool(() => {
    write_site("", "0", "11.5")
    expect printed("site A B --step 5") == """
      From floor A (0 m) to floor B (11.5 m): 11.5 m up in 7.9 s
      The car reaches full acceleration and cruising speed.
      Peak speed 2.5 m/s, peak acceleration 1 m/s²

      Phase                     Duration (s)  Jerk (m/s³)
      1 ramp acceleration up        0.800000     1.250000
      2 hold acceleration           1.700000     0.000000
      3 ramp acceleration down      0.800000    -1.250000
      4 cruise                      1.300000     0.000000
      5 ramp braking up             0.800000    -1.250000
      6 hold braking                1.700000     0.000000
      7 ramp braking down           0.800000     1.250000

      Time (s)  Position (m)  Speed (m/s)  Acceleration (m/s²)  Phase
      0.000000      0.000000     0.000000             0.000000      1
      0.800000      0.106667     0.400000             1.000000      2
      2.500000      2.231667     2.100000             1.000000      3
      3.300000      4.125000     2.500000             0.000000      4
      4.600000      7.375000     2.500000             0.000000      5
      5.000000      8.361667     2.400000            -0.500000      5
      5.400000      9.268333     2.100000            -1.000000      6
      7.100000     11.393333     0.400000            -1.000000      7
      7.900000     11.500000     0.000000             0.000000    end

      """
  })
}

test "a short trip says what it can't reach, and drops those phases" with scenarios {
  with_tool(() => {
    expect verdict_and_phases("tower G B1")
      == ("The trip is too short for cruising speed, but reaches full acceleration.", "123567")
    expect verdict_and_phases("tower G Dock")
      == ("The trip is too short for cruising speed, or even full acceleration.", "1357")
  })
}

// With these limits, full acceleration takes exactly 1.28 m, and cruising speed 8.25 m.
test "a trip that only just reaches a limit is said to, and one a micrometer shorter isn't"
    with scenarios {
  with_tool(() => {
    write_file(
      "edges",
      "speed 2.5\nacceleration 1\njerk 1.25\nfloor G 0\n"
        + "floor A 1.279999\nfloor B 1.28\nfloor C 8.249999\nfloor D 8.25",
    )
    expect verdict_and_phases("edges G A")
      == ("The trip is too short for cruising speed, or even full acceleration.", "1357")
    expect verdict_and_phases("edges G B")
      == ("The trip is too short for cruising speed, but reaches full acceleration.", "1357")
    expect verdict_and_phases("edges G C")
      == ("The trip is too short for cruising speed, but reaches full acceleration.", "123567")
    expect verdict_and_phases("edges G D")
      == ("The car reaches full acceleration and cruising speed.", "123567")
  })
}

test "a low speed limit isn't blamed on the trip's length" with scenarios {
  with_tool(() => {
    write_file("slow", "speed 0.25\nacceleration 1\njerk 1\nfloor -1 -3\nfloor 0 0\nfloor S 0.1")
    expect verdict_and_phases("slow -1 0")
      == ("The car reaches cruising speed, which is too low to allow full acceleration.", "13457")
    expect verdict_and_phases("slow 0 S")
      == (
        "The trip is too short for cruising speed, which is too low to allow full acceleration.",
        "1357",
      )
  })
}

test "a trip with a low speed limit cruises, and has no hold" with scenarios {
  with_tool(() => {
    write_file("site", "speed 0.2\nacceleration 1\njerk 1.25\nfloor A -3\nfloor B 0\n")
    expect printed("site A B --step 5") == """
      From floor A (-3 m) to floor B (0 m): 3 m up in 15.8 s
      The car reaches cruising speed, which is too low to allow full acceleration.
      Peak speed 0.2 m/s, peak acceleration 0.5 m/s²

      Phase                     Duration (s)  Jerk (m/s³)
      1 ramp acceleration up        0.400000     1.250000
      3 ramp acceleration down      0.400000    -1.250000
      4 cruise                     14.200000     0.000000
      5 ramp braking up             0.400000    -1.250000
      7 ramp braking down           0.400000     1.250000

       Time (s)  Position (m)  Speed (m/s)  Acceleration (m/s²)  Phase
       0.000000     -3.000000     0.000000             0.000000      1
       0.400000     -2.986667     0.100000             0.500000      3
       0.800000     -2.920000     0.200000             0.000000      4
       5.000000     -2.080000     0.200000             0.000000      4
      10.000000     -1.080000     0.200000             0.000000      4
      15.000000     -0.080000     0.200000             0.000000      5
      15.400000     -0.013333     0.100000            -0.500000      7
      15.800000      0.000000     0.000000             0.000000    end

      """
  })
}

test "a short trip with a low speed limit has only its four ramps" with scenarios {
  with_tool(() => {
    write_file("site", "speed 0.2\nacceleration 1\njerk 1.25\nfloor A 0\nfloor B 0.02\n")
    expect printed("site A B") == """
      From floor A (0 m) to floor B (0.02 m): 0.02 m up in 0.8 s
      The trip is too short for cruising speed, which is too low to allow full acceleration.
      Peak speed 0.05 m/s, peak acceleration 0.25 m/s²

      Phase                     Duration (s)  Jerk (m/s³)
      1 ramp acceleration up        0.200000     1.250000
      3 ramp acceleration down      0.200000    -1.250000
      5 ramp braking up             0.200000    -1.250000
      7 ramp braking down           0.200000     1.250000

      Time (s)  Position (m)  Speed (m/s)  Acceleration (m/s²)  Phase
      0.000000      0.000000     0.000000             0.000000      1
      0.100000      0.000208     0.006250             0.125000      1
      0.200000      0.001667     0.025000             0.250000      3
      0.300000      0.005208     0.043750             0.125000      3
      0.400000      0.010000     0.050000             0.000000      5
      0.500000      0.014792     0.043750            -0.125000      5
      0.600000      0.018333     0.025000            -0.250000      7
      0.700000      0.019792     0.006250            -0.125000      7
      0.800000      0.020000     0.000000             0.000000    end

      """
  })
}

test "the jerks are printed with as many places as it takes to be exact" with scenarios {
  with_tool(() => {
    write_file("site", "speed 10\nacceleration 1\njerk 0.7\nfloor A 0\nfloor B 400\n")
    expect printed("site A B --step 20") == """
      From floor A (0 m) to floor B (400 m): 400 m up in 51.428572 s
      The car reaches full acceleration and cruising speed.
      Peak speed 10 m/s, peak acceleration 1 m/s²

      Phase                     Duration (s)  Jerk (m/s³)
      1 ramp acceleration up        1.428572   0.69999972
      2 hold acceleration           8.571428   0.00000000
      3 ramp acceleration down      1.428572  -0.69999972
      4 cruise                     28.571428   0.00000000
      5 ramp braking up             1.428572  -0.69999972
      6 hold braking                8.571428   0.00000000
      7 ramp braking down           1.428572   0.69999972

       Time (s)  Position (m)  Speed (m/s)  Acceleration (m/s²)  Phase
       0.000000      0.000000     0.000000             0.000000      1
       1.428572      0.340136     0.714286             1.000000      2
      10.000000     43.197276     9.285714             1.000000      3
      11.428572     57.142860    10.000000             0.000000      4
      20.000000    142.857140    10.000000             0.000000      4
      40.000000    342.857140    10.000000             0.000000      5
      41.428572    356.802724     9.285714            -1.000000      6
      50.000000    399.659864     0.714286            -1.000000      7
      51.428572    400.000000     0.000000             0.000000    end

      """
  })
}
