// Reports for trips with a --level-time.
import server/scenarios { write_file }
import ../main { drive, printed, with_tool, write_site }

test "a level time sets phase 8, and braking starts sooner for it" with scenarios {
  with_tool(() => {
    write_site("leveling 0.2 0.28", "0", "30")
    expect printed("site A B --level-time 2 --step 10") == """
      From floor A (0 m) to floor B (30 m): 30 m up in 17.684 s
      The car reaches full acceleration and cruising speed.
      Peak speed 2.5 m/s, peak acceleration 1 m/s², peak braking 1 m/s²
      Braking starts 4.665 m from the floor.

      Phase                     Duration (s)  Jerk (m/s³)
      1 ramp acceleration up        0.800000     1.250000
      2 hold acceleration           1.700000     0.000000
      3 ramp acceleration down      0.800000    -1.250000
      4 cruise                      8.484000     0.000000
      5 ramp braking up             0.800000    -1.250000
      6 hold braking                1.500000     0.000000
      7 ramp braking down           0.800000     1.250000
      8 level                       2.000000     0.000000
      9 ramp stopping up            0.400000    -1.250000
      11 ramp stopping down         0.400000     1.250000

       Time (s)  Position (m)  Speed (m/s)  Acceleration (m/s²)  Phase
       0.000000      0.000000     0.000000             0.000000      1
       0.800000      0.106667     0.400000             1.000000      2
       2.500000      2.231667     2.100000             1.000000      3
       3.300000      4.125000     2.500000             0.000000      4
      10.000000     20.875000     2.500000             0.000000      4
      11.784000     25.335000     2.500000             0.000000      5
      12.584000     27.228333     2.100000            -1.000000      6
      14.084000     29.253333     0.600000            -1.000000      7
      14.884000     29.520000     0.200000             0.000000      8
      16.884000     29.920000     0.200000             0.000000      9
      17.284000     29.986667     0.100000            -0.500000     11
      17.684000     30.000000     0.000000             0.000000    end

      """
  })
}

test "a level time allows for a stop that holds its braking, on a trip down" with scenarios {
  with_tool(() => {
    write_site("braking 0.4\nleveling 0.2 0.15", "30", "-3.5")
    expect printed("site A B --level-time 1.5 --step 100") == """
      From floor A (30 m) to floor B (-3.5 m): 33.5 m down in 20.0094 s
      The car reaches full acceleration and cruising speed.
      Peak speed 2.5 m/s, peak acceleration 1 m/s², peak braking 0.4 m/s²
      Braking starts 8.5765 m from the floor.

      Phase                     Duration (s)  Jerk (m/s³)
      1 ramp acceleration up        0.800000    -1.250000
      2 hold acceleration           1.700000     0.000000
      3 ramp acceleration down      0.800000     1.250000
      4 cruise                      8.319400     0.000000
      5 ramp braking up             0.320000     1.250000
      6 hold braking                5.430000     0.000000
      7 ramp braking down           0.320000    -1.250000
      8 level                       1.500000     0.000000
      9 ramp stopping up            0.320000     1.250000
      10 hold stopping              0.180000     0.000000
      11 ramp stopping down         0.320000    -1.250000

       Time (s)  Position (m)  Speed (m/s)  Acceleration (m/s²)  Phase
       0.000000     30.000000     0.000000             0.000000      1
       0.800000     29.893333    -0.400000            -1.000000      2
       2.500000     27.768333    -2.100000            -1.000000      3
       3.300000     25.875000    -2.500000             0.000000      4
      11.619400      5.076500    -2.500000             0.000000      5
      11.939400      4.283327    -2.436000             0.400000      6
      17.369400     -3.047173    -0.264000             0.400000      7
      17.689400     -3.118000    -0.200000             0.000000      8
      19.189400     -3.418000    -0.200000             0.000000      9
      19.509400     -3.475173    -0.136000             0.400000     10
      19.689400     -3.493173    -0.064000             0.400000     11
      20.009400     -3.500000     0.000000             0.000000    end

      """
  })
}

test "on a short trip, the top speed gives way to the level time" with scenarios {
  with_tool(() => {
    write_site("braking 0.8\nleveling 0.2 0.28", "0", "5.56")
    expect printed("site A B --level-time 2.5 --step 2") == """
      From floor A (0 m) to floor B (5.56 m): 5.56 m up in 8.54 s
      The trip is too short for cruising speed, but reaches full acceleration.
      Peak speed 1.8 m/s, peak acceleration 1 m/s², peak braking 0.8 m/s²
      Braking starts 3.22 m from the floor.

      Phase                     Duration (s)  Jerk (m/s³)
      1 ramp acceleration up        0.800000     1.250000
      2 hold acceleration           1.000000     0.000000
      3 ramp acceleration down      0.800000    -1.250000
      5 ramp braking up             0.640000    -1.250000
      6 hold braking                1.360000     0.000000
      7 ramp braking down           0.640000     1.250000
      8 level                       2.500000     0.000000
      9 ramp stopping up            0.400000    -1.250000
      11 ramp stopping down         0.400000     1.250000

      Time (s)  Position (m)  Speed (m/s)  Acceleration (m/s²)  Phase
      0.000000      0.000000     0.000000             0.000000      1
      0.800000      0.106667     0.400000             1.000000      2
      1.800000      1.006667     1.400000             1.000000      3
      2.000000      1.305000     1.575000             0.750000      3
      2.600000      2.340000     1.800000             0.000000      5
      3.240000      3.437387     1.544000            -0.800000      6
      4.000000      4.379787     0.936000            -0.800000      6
      4.600000      4.797387     0.456000            -0.800000      7
      5.240000      4.980000     0.200000             0.000000      8
      6.000000      5.132000     0.200000             0.000000      8
      7.740000      5.480000     0.200000             0.000000      9
      8.000000      5.528338     0.157750            -0.325000      9
      8.140000      5.546667     0.100000            -0.500000     11
      8.540000      5.560000     0.000000             0.000000    end

      """
  })
}

test "a trip with no room for the level time is too short to run above leveling speed"
    with scenarios {
  with_tool(() => {
    write_site("leveling 0.2 0.28", "0.6", "0")
    expect printed("site A B --level-time 3 --step 1") == """
      From floor A (0.6 m) to floor B (0 m): 0.6 m down in 3.8 s
      The trip is too short to run above leveling speed.
      Peak speed 0.2 m/s, peak acceleration 0.5 m/s², peak braking 0.5 m/s²
      Braking starts 0.08 m from the floor.

      Phase                     Duration (s)  Jerk (m/s³)
      1 ramp acceleration up        0.400000    -1.250000
      3 ramp acceleration down      0.400000     1.250000
      8 level                       2.200000     0.000000
      9 ramp stopping up            0.400000     1.250000
      11 ramp stopping down         0.400000    -1.250000

      Time (s)  Position (m)  Speed (m/s)  Acceleration (m/s²)  Phase
      0.000000      0.600000     0.000000             0.000000      1
      0.400000      0.586667    -0.100000            -0.500000      3
      0.800000      0.520000    -0.200000             0.000000      8
      1.000000      0.480000    -0.200000             0.000000      8
      2.000000      0.280000    -0.200000             0.000000      8
      3.000000      0.080000    -0.200000             0.000000      9
      3.400000      0.013333    -0.100000             0.500000     11
      3.800000      0.000000     0.000000             0.000000    end

      """
  })
}

test "a level time may be just what the leveling distance takes" with scenarios {
  with_tool(() => {
    write_site("braking 0.8\nleveling 0.2 0.28", "0", "11.5")
    expect printed("site A B --level-time 1 --step 5") == """
      From floor A (0 m) to floor B (11.5 m): 11.5 m up in 9.5549 s
      The car reaches full acceleration and cruising speed.
      Peak speed 2.5 m/s, peak acceleration 1 m/s², peak braking 0.8 m/s²
      Braking starts 5.02525 m from the floor.

      Phase                     Duration (s)  Jerk (m/s³)
      1 ramp acceleration up        0.800000     1.250000
      2 hold acceleration           1.700000     0.000000
      3 ramp acceleration down      0.800000    -1.250000
      4 cruise                      0.939900     0.000000
      5 ramp braking up             0.640000    -1.250000
      6 hold braking                2.235000     0.000000
      7 ramp braking down           0.640000     1.250000
      8 level                       1.000000     0.000000
      9 ramp stopping up            0.400000    -1.250000
      11 ramp stopping down         0.400000     1.250000

      Time (s)  Position (m)  Speed (m/s)  Acceleration (m/s²)  Phase
      0.000000      0.000000     0.000000             0.000000      1
      0.800000      0.106667     0.400000             1.000000      2
      2.500000      2.231667     2.100000             1.000000      3
      3.300000      4.125000     2.500000             0.000000      4
      4.239900      6.474750     2.500000             0.000000      5
      4.879900      8.020137     2.244000            -0.800000      6
      5.000000      8.283871     2.147920            -0.800000      6
      7.114900     11.037387     0.456000            -0.800000      7
      7.754900     11.220000     0.200000             0.000000      8
      8.754900     11.420000     0.200000             0.000000      9
      9.154900     11.486667     0.100000            -0.500000     11
      9.554900     11.500000     0.000000             0.000000    end

      """
  })
}

test "a level time doesn't change a trip that doesn't move" with scenarios {
  with_tool(() => {
    write_site("leveling 0.2 0.28", "0", "30")
    expect printed("site B B --level-time 2") == """
      From floor B (30 m) to floor B (30 m): the car doesn't move.

      Time (s)  Position (m)  Speed (m/s)  Acceleration (m/s²)  Phase
      0.000000     30.000000     0.000000             0.000000    end

      """
  })
}

test "the example drive levels for 2 s if it's asked to, and never for less than its distance takes"
    with scenarios {
  with_tool(() => {
    write_file("drive", drive)
    timed = printed("drive B1 G --level-time 2")
    expect timed.contains("8 level                       2.000000")
    expect timed.starts_with("""
      From floor B1 (-3.5 m) to floor G (0 m): 3.5 m up in 7.049806 s
      The trip is too short for cruising speed, but reaches full acceleration.
      Peak speed 1.408497 m/s, peak acceleration 0.999999 m/s², peak braking 0.8 m/s²
      Braking starts 1.944669 m from the floor.
      """)
    expect printed("drive B1 G --level-time 1.217157") == printed("drive B1 G")
  })
}

test "a short level time can't let the car into the leveling distance any faster" with scenarios {
  with_tool(() => {
    (height, lasts) = each(("0.3", "0.7"), ("30", "1"))
    write_site("leveling 0.2 0.28", "0", height)
    notice = "Phase 8 lasts {lasts} s, not the 0.5 s asked for, to keep the leveling distance."
    expect printed("site A B --level-time 0.5")
      == printed("site A B").replace("from the floor.\n", "from the floor.\n{notice}\n")
  })
}

test "the summary says so if the leveling distance makes phase 8 longer than was asked"
    with scenarios {
  with_tool(() => {
    write_site("leveling 0.2 0.28", "0", "30")
    expect printed("site A B --level-time 0.5 --step 10") == """
      From floor A (0 m) to floor B (30 m): 30 m up in 16.764 s
      The car reaches full acceleration and cruising speed.
      Peak speed 2.5 m/s, peak acceleration 1 m/s², peak braking 1 m/s²
      Braking starts 4.465 m from the floor.
      Phase 8 lasts 1 s, not the 0.5 s asked for, to keep the leveling distance.

      Phase                     Duration (s)  Jerk (m/s³)
      1 ramp acceleration up        0.800000     1.250000
      2 hold acceleration           1.700000     0.000000
      3 ramp acceleration down      0.800000    -1.250000
      4 cruise                      8.564000     0.000000
      5 ramp braking up             0.800000    -1.250000
      6 hold braking                1.500000     0.000000
      7 ramp braking down           0.800000     1.250000
      8 level                       1.000000     0.000000
      9 ramp stopping up            0.400000    -1.250000
      11 ramp stopping down         0.400000     1.250000

       Time (s)  Position (m)  Speed (m/s)  Acceleration (m/s²)  Phase
       0.000000      0.000000     0.000000             0.000000      1
       0.800000      0.106667     0.400000             1.000000      2
       2.500000      2.231667     2.100000             1.000000      3
       3.300000      4.125000     2.500000             0.000000      4
      10.000000     20.875000     2.500000             0.000000      4
      11.864000     25.535000     2.500000             0.000000      5
      12.664000     27.428333     2.100000            -1.000000      6
      14.164000     29.453333     0.600000            -1.000000      7
      14.964000     29.720000     0.200000             0.000000      8
      15.964000     29.920000     0.200000             0.000000      9
      16.364000     29.986667     0.100000            -0.500000     11
      16.764000     30.000000     0.000000             0.000000    end

      """
  })
}

test "the summary doesn't mention a phase 8 that's exactly a millisecond longer than was asked"
    with scenarios {
  with_tool(() => {
    write_site("leveling 0.2 0.28", "0", "30")
    expect printed("site A B --level-time 0.999 --step 100") == """
      From floor A (0 m) to floor B (30 m): 30 m up in 16.764 s
      The car reaches full acceleration and cruising speed.
      Peak speed 2.5 m/s, peak acceleration 1 m/s², peak braking 1 m/s²
      Braking starts 4.465 m from the floor.

      Phase                     Duration (s)  Jerk (m/s³)
      1 ramp acceleration up        0.800000     1.250000
      2 hold acceleration           1.700000     0.000000
      3 ramp acceleration down      0.800000    -1.250000
      4 cruise                      8.564000     0.000000
      5 ramp braking up             0.800000    -1.250000
      6 hold braking                1.500000     0.000000
      7 ramp braking down           0.800000     1.250000
      8 level                       1.000000     0.000000
      9 ramp stopping up            0.400000    -1.250000
      11 ramp stopping down         0.400000     1.250000

       Time (s)  Position (m)  Speed (m/s)  Acceleration (m/s²)  Phase
       0.000000      0.000000     0.000000             0.000000      1
       0.800000      0.106667     0.400000             1.000000      2
       2.500000      2.231667     2.100000             1.000000      3
       3.300000      4.125000     2.500000             0.000000      4
      11.864000     25.535000     2.500000             0.000000      5
      12.664000     27.428333     2.100000            -1.000000      6
      14.164000     29.453333     0.600000            -1.000000      7
      14.964000     29.720000     0.200000             0.000000      8
      15.964000     29.920000     0.200000             0.000000      9
      16.364000     29.986667     0.100000            -0.500000     11
      16.764000     30.000000     0.000000             0.000000    end

      """
  })
}

test "the summary mentions a phase 8 that's 1.001 milliseconds longer than was asked"
    with scenarios {
  with_tool(() => {
    write_site("braking 0.8\nleveling 0.2 0.28", "30", "0")
    expect printed("site A B --level-time 0.998999 --step 100") == """
      From floor A (30 m) to floor B (0 m): 30 m down in 16.9549 s
      The car reaches full acceleration and cruising speed.
      Peak speed 2.5 m/s, peak acceleration 1 m/s², peak braking 0.8 m/s²
      Braking starts 5.02525 m from the floor.
      Phase 8 lasts 1 s, not the 0.998999 s asked for, to keep the leveling distance.

      Phase                     Duration (s)  Jerk (m/s³)
      1 ramp acceleration up        0.800000    -1.250000
      2 hold acceleration           1.700000     0.000000
      3 ramp acceleration down      0.800000     1.250000
      4 cruise                      8.339900     0.000000
      5 ramp braking up             0.640000     1.250000
      6 hold braking                2.235000     0.000000
      7 ramp braking down           0.640000    -1.250000
      8 level                       1.000000     0.000000
      9 ramp stopping up            0.400000     1.250000
      11 ramp stopping down         0.400000    -1.250000

       Time (s)  Position (m)  Speed (m/s)  Acceleration (m/s²)  Phase
       0.000000     30.000000     0.000000             0.000000      1
       0.800000     29.893333    -0.400000            -1.000000      2
       2.500000     27.768333    -2.100000            -1.000000      3
       3.300000     25.875000    -2.500000             0.000000      4
      11.639900      5.025250    -2.500000             0.000000      5
      12.279900      3.479863    -2.244000             0.800000      6
      14.514900      0.462613    -0.456000             0.800000      7
      15.154900      0.280000    -0.200000             0.000000      8
      16.154900      0.080000    -0.200000             0.000000      9
      16.554900      0.013333    -0.100000             0.500000     11
      16.954900      0.000000     0.000000             0.000000    end

      """
  })
}

test "the summary mentions a long phase 8 on a trip that's too short to run above leveling speed"
    with scenarios {
  with_tool(() => {
    write_site("leveling 0.2 0.28", "0.3", "0")
    expect printed("site A B --level-time 0.250 --step 1") == """
      From floor A (0.3 m) to floor B (0 m): 0.3 m down in 2.3 s
      The trip is too short to run above leveling speed.
      Peak speed 0.2 m/s, peak acceleration 0.5 m/s², peak braking 0.5 m/s²
      Braking starts 0.08 m from the floor.
      Phase 8 lasts 0.7 s, not the 0.25 s asked for, to keep the leveling distance.

      Phase                     Duration (s)  Jerk (m/s³)
      1 ramp acceleration up        0.400000    -1.250000
      3 ramp acceleration down      0.400000     1.250000
      8 level                       0.700000     0.000000
      9 ramp stopping up            0.400000     1.250000
      11 ramp stopping down         0.400000    -1.250000

      Time (s)  Position (m)  Speed (m/s)  Acceleration (m/s²)  Phase
      0.000000      0.300000     0.000000             0.000000      1
      0.400000      0.286667    -0.100000            -0.500000      3
      0.800000      0.220000    -0.200000             0.000000      8
      1.000000      0.180000    -0.200000             0.000000      8
      1.500000      0.080000    -0.200000             0.000000      9
      1.900000      0.013333    -0.100000             0.500000     11
      2.000000      0.005625    -0.056250             0.375000     11
      2.300000      0.000000     0.000000             0.000000    end

      """
  })
}

test "the summary gives a long phase 8 to the microsecond, if its times aren't round"
    with scenarios {
  with_tool(() => {
    write_site("braking 0.8\nleveling 0.1 0.15", "0", "-3.5")
    expect printed("site A B --level-time 0.5 --step 5") == """
      From floor A (0 m) to floor B (-3.5 m): 3.5 m down in 6.311992 s
      The trip is too short for cruising speed, but reaches full acceleration.
      Peak speed 1.42851 m/s, peak acceleration 1 m/s², peak braking 0.8 m/s²
      Braking starts 1.908274 m from the floor.
      Phase 8 lasts 1.217157 s, not the 0.5 s asked for, to keep the leveling distance.

      Phase                     Duration (s)              Jerk (m/s³)
      1 ramp acceleration up        0.800000  -1.24999942410505721196
      2 hold acceleration           0.628511   0.00000000000000000000
      3 ramp acceleration down      0.800000   1.24999942410505721196
      5 ramp braking up             0.640000   1.24999994562273600000
      6 hold braking                1.020638   0.00000000000000000000
      7 ramp braking down           0.640000  -1.24999994562273600000
      8 level                       1.217157   0.00000000000000000000
      9 ramp stopping up            0.282843   1.24999745429955200000
      11 ramp stopping down         0.282843  -1.24999745429955200000

      Time (s)  Position (m)  Speed (m/s)  Acceleration (m/s²)  Phase
      0.000000      0.000000     0.000000             0.000000      1
      0.800000     -0.106667    -0.400000            -1.000000      2
      1.428511     -0.555584    -1.028511            -1.000000      3
      2.228511     -1.591726    -1.428510             0.000000      5
      2.868511     -2.451359    -1.172510             0.800000      6
      3.889149     -3.231387    -0.356000             0.800000      7
      4.529149     -3.350000    -0.100000             0.000000      8
      5.000000     -3.397085    -0.100000             0.000000      8
      5.746306     -3.471716    -0.100000             0.000000      9
      6.029149     -3.495286    -0.050000             0.353553     11
      6.311992     -3.500000     0.000000             0.000000    end

      """
  })
}
