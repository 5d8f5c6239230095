// Reports for files with `braking` or `leveling`.
import server/scenarios { write_file }
import ../main { drive, printed, verdict_and_phases, with_tool, write_site }

test "braking may be harder than speeding up, and the summary says where it starts" with scenarios {
  with_tool(() => {
    write_site("braking 1.6", "0", "4.5")
    expect printed("site A B --step 2") == """
      From floor A (0 m) to floor B (4.5 m): 4.5 m up in 5 s
      The trip is too short for cruising speed, but reaches full acceleration.
      Peak speed 1.8 m/s, peak acceleration 1 m/s², peak braking 1.5 m/s²
      Braking starts 2.16 m from the floor.

      Phase                     Duration (s)  Jerk (m/s³)
      1 ramp acceleration up        0.800000     1.250000
      2 hold acceleration           1.000000     0.000000
      3 ramp acceleration down      0.800000    -1.250000
      5 ramp braking up             1.200000    -1.250000
      7 ramp braking down           1.200000     1.250000

      Time (s)  Position (m)  Speed (m/s)  Acceleration (m/s²)  Phase
      0.000000      0.000000     0.000000             0.000000      1
      0.800000      0.106667     0.400000             1.000000      2
      1.800000      1.006667     1.400000             1.000000      3
      2.000000      1.305000     1.575000             0.750000      3
      2.600000      2.340000     1.800000             0.000000      5
      3.800000      4.140000     0.900000            -1.500000      7
      4.000000      4.291667     0.625000            -1.250000      7
      5.000000      4.500000     0.000000             0.000000    end

      """
  })
}

test "a braking limit adds its figures even if it changes nothing, unless the car stays put"
    with scenarios {
  with_tool(() => {
    write_site("braking 1", "30", "0")
    expect printed("site A B").lines()[..4] == [
      "From floor A (30 m) to floor B (0 m): 30 m down in 15.3 s",
      "The car reaches full acceleration and cruising speed.",
      "Peak speed 2.5 m/s, peak acceleration 1 m/s², peak braking 1 m/s²",
      "Braking starts 4.125 m from the floor.",
    ]

    with_braking = printed("site A A")
    write_site("", "30", "0")
    expect with_braking == printed("site A A")
  })
}

test "a trip down brakes to leveling speed, levels and stops" with scenarios {
  with_tool(() => {
    write_site("braking 0.8\nleveling 0.2 0.28", "30", "0")
    expect printed("site A B --step 10") == """
      From floor A (30 m) to floor B (0 m): 30 m down in 16.9549 s
      The car reaches full acceleration and cruising speed.
      Peak speed 2.5 m/s, peak acceleration 1 m/s², peak braking 0.8 m/s²
      Braking starts 5.02525 m from the floor.

      Phase                     Duration (s)  Jerk (m/s³)
      1 ramp acceleration up        0.800000    -1.250000
      2 hold acceleration           1.700000     0.000000
      3 ramp acceleration down      0.800000     1.250000
      4 cruise                      8.339900     0.000000
      5 ramp braking up             0.640000     1.250000
      6 hold braking                2.235000     0.000000
      7 ramp braking down           0.640000    -1.250000
      8 level                       1.000000     0.000000
      9 ramp stopping up            0.400000     1.250000
      11 ramp stopping down         0.400000    -1.250000

       Time (s)  Position (m)  Speed (m/s)  Acceleration (m/s²)  Phase
       0.000000     30.000000     0.000000             0.000000      1
       0.800000     29.893333    -0.400000            -1.000000      2
       2.500000     27.768333    -2.100000            -1.000000      3
       3.300000     25.875000    -2.500000             0.000000      4
      10.000000      9.125000    -2.500000             0.000000      4
      11.639900      5.025250    -2.500000             0.000000      5
      12.279900      3.479863    -2.244000             0.800000      6
      14.514900      0.462613    -0.456000             0.800000      7
      15.154900      0.280000    -0.200000             0.000000      8
      16.154900      0.080000    -0.200000             0.000000      9
      16.554900      0.013333    -0.100000             0.500000     11
      16.954900      0.000000     0.000000             0.000000    end

      """
  })
}

test "a trip that's too short for cruising speed still levels" with scenarios {
  with_tool(() => {
    write_site("braking 0.8\nleveling 0.2 0.28", "0", "5.26")
    expect printed("site A B --step 2") == """
      From floor A (0 m) to floor B (5.26 m): 5.26 m up in 7.04 s
      The trip is too short for cruising speed, but reaches full acceleration.
      Peak speed 1.8 m/s, peak acceleration 1 m/s², peak braking 0.8 m/s²
      Braking starts 2.92 m from the floor.

      Phase                     Duration (s)  Jerk (m/s³)
      1 ramp acceleration up        0.800000     1.250000
      2 hold acceleration           1.000000     0.000000
      3 ramp acceleration down      0.800000    -1.250000
      5 ramp braking up             0.640000    -1.250000
      6 hold braking                1.360000     0.000000
      7 ramp braking down           0.640000     1.250000
      8 level                       1.000000     0.000000
      9 ramp stopping up            0.400000    -1.250000
      11 ramp stopping down         0.400000     1.250000

      Time (s)  Position (m)  Speed (m/s)  Acceleration (m/s²)  Phase
      0.000000      0.000000     0.000000             0.000000      1
      0.800000      0.106667     0.400000             1.000000      2
      1.800000      1.006667     1.400000             1.000000      3
      2.000000      1.305000     1.575000             0.750000      3
      2.600000      2.340000     1.800000             0.000000      5
      3.240000      3.437387     1.544000            -0.800000      6
      4.000000      4.379787     0.936000            -0.800000      6
      4.600000      4.797387     0.456000            -0.800000      7
      5.240000      4.980000     0.200000             0.000000      8
      6.000000      5.132000     0.200000             0.000000      8
      6.240000      5.180000     0.200000             0.000000      9
      6.640000      5.246667     0.100000            -0.500000     11
      7.040000      5.260000     0.000000             0.000000    end

      """
  })
}

test "a trip that's too short to run above leveling speed drops phases 4 to 7" with scenarios {
  with_tool(() => {
    write_site("leveling 0.2 0.28", "0.3", "0")
    expect printed("site A B --step 1") == """
      From floor A (0.3 m) to floor B (0 m): 0.3 m down in 2.3 s
      The trip is too short to run above leveling speed.
      Peak speed 0.2 m/s, peak acceleration 0.5 m/s², peak braking 0.5 m/s²
      Braking starts 0.08 m from the floor.

      Phase                     Duration (s)  Jerk (m/s³)
      1 ramp acceleration up        0.400000    -1.250000
      3 ramp acceleration down      0.400000     1.250000
      8 level                       0.700000     0.000000
      9 ramp stopping up            0.400000     1.250000
      11 ramp stopping down         0.400000    -1.250000

      Time (s)  Position (m)  Speed (m/s)  Acceleration (m/s²)  Phase
      0.000000      0.300000     0.000000             0.000000      1
      0.400000      0.286667    -0.100000            -0.500000      3
      0.800000      0.220000    -0.200000             0.000000      8
      1.000000      0.180000    -0.200000             0.000000      8
      1.500000      0.080000    -0.200000             0.000000      9
      1.900000      0.013333    -0.100000             0.500000     11
      2.000000      0.005625    -0.056250             0.375000     11
      2.300000      0.000000     0.000000             0.000000    end

      """
  })
}

// Getting up to this leveling speed takes exactly 0.08 m.
test "a trip that only just reaches leveling speed in time can't run above it" with scenarios {
  with_tool(() => {
    write_site("leveling 0.2 0.28", "0", "0.36")
    expect verdict_and_phases("site A B")
      == ("The trip is too short to run above leveling speed.", "138911")

    write_site("leveling 0.2 0.28", "0", "0.360001")
    expect verdict_and_phases("site A B")
      == ("The trip is too short for cruising speed, or even full acceleration.", "13578911")
  })
}

test "a leveling distance that's exactly enough leaves no room for phase 8" with scenarios {
  with_tool(() => {
    write_site("braking 0.4\nleveling 0.2 0.082", "-3.5", "30")
    expect printed("site A B --step 100") == """
      From floor A (-3.5 m) to floor B (30 m): 33.5 m up in 18.6294 s
      The car reaches full acceleration and cruising speed.
      Peak speed 2.5 m/s, peak acceleration 1 m/s², peak braking 0.4 m/s²
      Braking starts 8.2765 m from the floor.

      Phase                     Duration (s)  Jerk (m/s³)
      1 ramp acceleration up        0.800000     1.250000
      2 hold acceleration           1.700000     0.000000
      3 ramp acceleration down      0.800000    -1.250000
      4 cruise                      8.439400     0.000000
      5 ramp braking up             0.320000    -1.250000
      6 hold braking                5.430000     0.000000
      7 ramp braking down           0.320000     1.250000
      9 ramp stopping up            0.320000    -1.250000
      10 hold stopping              0.180000     0.000000
      11 ramp stopping down         0.320000     1.250000

       Time (s)  Position (m)  Speed (m/s)  Acceleration (m/s²)  Phase
       0.000000     -3.500000     0.000000             0.000000      1
       0.800000     -3.393333     0.400000             1.000000      2
       2.500000     -1.268333     2.100000             1.000000      3
       3.300000      0.625000     2.500000             0.000000      4
      11.739400     21.723500     2.500000             0.000000      5
      12.059400     22.516673     2.436000            -0.400000      6
      17.489400     29.847173     0.264000            -0.400000      7
      17.809400     29.918000     0.200000             0.000000      9
      18.129400     29.975173     0.136000            -0.400000     10
      18.309400     29.993173     0.064000            -0.400000     11
      18.629400     30.000000     0.000000             0.000000    end

      """
  })
}

test "braking and leveling add 1.7 s to the tower's 3.5 m trip" with scenarios {
  with_tool(() => {
    write_file("drive", drive)
    expect printed("tower B1 G").lines()[0].ends_with("3.5 m up in 4.626226 s")
    expect printed("drive B1 G").starts_with("""
      From floor B1 (-3.5 m) to floor G (0 m): 3.5 m up in 6.311992 s
      The trip is too short for cruising speed, but reaches full acceleration.
      Peak speed 1.42851 m/s, peak acceleration 1 m/s², peak braking 0.8 m/s²
      Braking starts 1.908274 m from the floor.
      """)
  })
}
