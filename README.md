# ride

`ride` is a command for elevator engineers. It works out a car's quickest trip between two floors, from
rest to rest, within limits on speed, acceleration and jerk. Jerk is how quickly acceleration changes,
which riders feel as a jolt. The drive may also have its own braking limit, and may level into the
floor at a low speed. The command prints a summary, the trip's phases, and a table of its motion.

## Running it
Build it with `stet build`, which writes tmp/main. Give that a file of limits and floor heights, the
floor to leave and the floor to stop at. `--step SECONDS` sets the time between the table's rows,
which is 0.1 by default. `--level-time SECONDS` sets how long the car levels, as described below. An
option that's given twice takes its last value.

```
$ tmp/main examples/tower.txt G Roof --step 5
From floor G (0 m) to floor Roof (30 m): 30 m up in 15.3 s
The car reaches full acceleration and cruising speed.
Peak speed 2.5 m/s, peak acceleration 1 m/s²

Phase                     Duration (s)  Jerk (m/s³)
1 ramp acceleration up        0.800000     1.250000
2 hold acceleration           1.700000     0.000000
3 ramp acceleration down      0.800000    -1.250000
4 cruise                      8.700000     0.000000
5 ramp braking up             0.800000    -1.250000
6 hold braking                1.700000     0.000000
7 ramp braking down           0.800000     1.250000

 Time (s)  Position (m)  Speed (m/s)  Acceleration (m/s²)  Phase
 0.000000      0.000000     0.000000             0.000000      1
 0.800000      0.106667     0.400000             1.000000      2
 2.500000      2.231667     2.100000             1.000000      3
 3.300000      4.125000     2.500000             0.000000      4
 5.000000      8.375000     2.500000             0.000000      4
10.000000     20.875000     2.500000             0.000000      4
12.000000     25.875000     2.500000             0.000000      5
12.800000     27.768333     2.100000            -1.000000      6
14.500000     29.893333     0.400000            -1.000000      7
15.000000     29.994375     0.056250            -0.375000      7
15.300000     30.000000     0.000000             0.000000    end
```

Up is positive. The table also has a row wherever a phase starts, and one for the arrival.

A trip that's too short for cruising speed drops phase 4. One that can't reach full acceleration
drops phases 2 and 6, as `tmp/main examples/tower.txt G Dock` shows.

Durations are rounded up to whole microseconds, and the jerk is eased to match, so a jerk or a peak
is often just under its limit, such as 0.999999 for 1. The phases are printed exactly as they were
planned, so the jerks have as many decimal places as that takes, and six at least. The peaks and the
table are rounded to six places.

**Don't round the jerks,** or the car can miss the floor. With `speed 10`, `acceleration 1`,
`jerk 0.7` and a 400 m trip, the printed jerk is 0.69999972. Keyed in as 0.7, it takes the car 0.16 mm
past the floor.

It exits with 1 for a mistake in the file, an unknown floor or `--level-time` with no `leveling` line,
and with 2 for a wrong command line, a file that can't be read or isn't UTF-8, or a report that can't
be written.

## The file
The file has a line for each limit, and one for each floor:
```
speed 2.5         # m/s
acceleration 1.0  # m/s²
jerk 1.25         # m/s³
braking 0.8       # optional, in m/s²
leveling 0.1 0.15 # optional: 0.1 m/s for the last 0.15 m
floor B1 -3.5     # a one-word name, and a height in meters
floor G 0
```
Lines may come in any order. Each limit is given at most once, and is above 0. A number may be as
large as about 9 trillion. One with more than six decimal places is refused, and not rounded. It may
have an exponent of at most three digits, counting any leading zeros, so `1e001` is 10 and `1e0001` is
refused. The times that `--step` and `--level-time` take have the same limits as the file's numbers,
and have to be above 0.

A comment runs from `#` to the end of its line, and only a line feed or CR LF ends a line. An editor
may also break a line at a lone carriage return, a vertical tab, a form feed, U+0085, U+2028 or
U+2029. So if a comment has one of those six, only spaces, tabs and more of the six may follow it on
that line. Anything else is refused, as "a comment runs on past a line break".

## Braking and leveling
`braking` limits slowing down, and `acceleration` then limits only speeding up. `leveling` is the
speed limit for the last part of every trip. Its speed has to be below `speed`, and its distance has
to be enough to stop in, whatever the options. If it isn't, the message gives the least that would do.

With either line, the summary also gives the peak braking, and where phase 5 starts, or phase 9 if
there's no 5. This example shows only the start of the output, without the two tables:
```
$ tmp/main examples/drive.txt B1 G
From floor B1 (-3.5 m) to floor G (0 m): 3.5 m up in 6.311992 s
The trip is too short for cruising speed, but reaches full acceleration.
Peak speed 1.42851 m/s, peak acceleration 1 m/s², peak braking 0.8 m/s²
Braking starts 1.908274 m from the floor.
```

"Full acceleration" is about speeding up alone, so phase 6 can be there without phase 2, or the
other way round. With leveling, phases 5 to 7 slow the car to leveling speed, and then come
`8 level`, `9 ramp stopping up`, `10 hold stopping` and `11 ramp stopping down`. A trip that's too
short to run above leveling speed says so, and drops phases 4 to 7.

Speeding up, braking and stopping each have their own jerk. Unless the ideal durations are whole
microseconds, those often take about 20 decimal places, so that the car ends exactly at rest.

## Leveling for a set time
`--level-time SECONDS` makes phase 8 last that long, at the file's leveling speed. Braking starts
wherever it has to for that, and on a short trip the top speed gives way. The time has to be above 0,
with the same limits as the file's numbers, and the file needs a `leveling` line. This example also
shows only the start of the output:
```
$ tmp/main examples/drive.txt B1 G --level-time 2
From floor B1 (-3.5 m) to floor G (0 m): 3.5 m up in 7.049806 s
The trip is too short for cruising speed, but reaches full acceleration.
Peak speed 1.408497 m/s, peak acceleration 0.999999 m/s², peak braking 0.8 m/s²
Braking starts 1.944669 m from the floor.
```

The file's leveling distance is still a limit, so the option can lengthen phase 8, and can't shorten
it. This file's 0.15 m takes 1.217157 s, and any shorter time gives the same trip as no option does.
To have the time decide, put a shorter distance in the file. Whenever phase 8 is more than a
millisecond longer than the time, the summary has a fifth line, as with `--level-time 0.5`:
```
Phase 8 lasts 1.217157 s, not the 0.5 s asked for, to keep the leveling distance.
```

If the car can't get above leveling speed and back, and still level for that long, the report says
that the trip is too short to run above leveling speed. Then phase 8 may be shorter, or dropped.
Otherwise it's right to within a millisecond, and exact if the ideal durations are whole microseconds.

## What's proved, and what's tested
You can rely on the planned trip to keep within your limits and to stop at the floor. The program uses
exact integers, and these things are proved for all heights and limits:
- The planner always finds a trip, given enough memory and stack.
- No limit is exceeded at any instant. That includes the braking limit, and the leveling speed within
  the file's leveling distance, whatever the level time.
- The car starts at rest, moves with no jump in position, speed or acceleration, and never turns back
  or passes the floor. It ends exactly at rest, at the floor or less than 0.0001 mm short of it.
- The phases are in order, with the ramps that they need. Phase 8 is at most a millisecond short of
  the level time, unless the trip is said to be too short to run above leveling speed, or doesn't move.
- If the file has neither `braking` nor `leveling`, the trip is within 4 microseconds of the quickest
  seven-phase trip whose braking mirrors its speeding up. It's said to reach cruising speed or full
  acceleration exactly when such a trip can, and has no cruise or hold at a limit that it can't reach.

The report's numbers are proved too, up to the point where they're laid out. The distance, the time
and the jerks are exact. The peaks, where braking starts and the table's rows are right to the nearest
millionth, and no row is left out unless writing fails. The fifth line's times are right, and are
found exactly when that line is due. Of the file, it's proved that a comment that runs on past a line
break is never accepted, and that the least leveling distance is the textbook one, rounded up.

These things are only tested:
- The rest of reading the file and the command line, passing them to the planner, and reporting
  mistakes, including a leveling distance that's too short.
- The report's words and layout, which number is printed where, that the table has no extra rows, and
  that the report is finished without a crash.
- With `braking` or `leveling`, that the trip is within a millisecond of the quickest, that the second
  line and the dropped phases are right, and that phase 8 is at leveling speed and isn't too long.
- How near the car comes to a limit that it's said to reach. It's within 0.1% in the tests, which have
  limits from 0.01 to 30 and neither optional line. A car that speeds up in microseconds can fall short.

That no other kind of trip beats the seven-phase one is a standard result, which isn't proved here.

`stet prove --thorough` checks the proofs, and `stet test --thorough --scripts` runs the tests. Those in
src/end_to_end/ run the whole command. test/follow.py follows the printed phases of extreme and random
trips in exact fractions, and compares them with a plain model, in test/ideal.py. To read the code,
start at `plan` in src/trip.stet.
