# Notes

## Open questions
- SPEC.md asks for the quickest trip, but its exact durations are often irrational, and can't be
  printed. Here they're rounded up to whole microseconds, and the jerk is eased to match. Is a trip
  that's up to 4 microseconds slower than the ideal quick enough? This program assumes so.
- Should the report say which limits the ideal trip reaches, or the printed one? This program uses
  the ideal, since SPEC.md says to tell from the distance and limits. The two are far apart only for
  a car that speeds up in microseconds: with speed 0.0011, acceleration 1000 and jerk 1e12, it's said
  to reach full acceleration, and peaks at 550. Judging the printed trip would need a tolerance,
  since an ordinary one often peaks at 0.999999 for 1.
- Should a very long table be refused? This program prints it all, so a speed that's mistyped as
  0.000025 gives 12 million rows for 30 m. A cap would also refuse a fine `--step` that was meant.
- Should a carriage return with no line feed end a line? Here it counts as a space, though some
  editors show a new line there. So a comment runs on past it and hides what follows, even a second
  speed limit, and a file with no other line ends is refused.

## Rules that must always hold
1. The car never exceeds my limit on speed, acceleration or jerk, at any instant.
2. If I follow the printed phases, up or down, the car ends within 0.1 mm of the floor, with no
   speed or acceleration left.
3. The car never moves away from the floor that I asked for, and never passes it.
4. No trip within my limits is quicker, by more than 4 microseconds.
5. I'm told when a trip is too short for cruising speed or full acceleration, and the phases that
   it has no room for are dropped.
6. The table shows the same trip as the phases do.
7. A mistake in my file is reported, and never guessed at.

## Other rules
- The same limits apply up and down, and to speeding up and braking.
- A trip between two floors at the same height, or from a floor to itself, isn't an error. It has no
  phases, and its table has one row.
- A trip that only just reaches a limit is said to reach it, though it spends no time there, and so
  has no cruise or hold phase.
- If the speed limit is too low for any trip to reach full acceleration, the report says so, and
  doesn't blame the trip's length.
- Which limits a trip reaches is judged before its durations are rounded up. If it speeds up in only
  a few microseconds, it can be said to reach a limit while its peak is well under it.
- A ramp lasts at least a microsecond. If the limits would allow a much shorter one, its jerk is well
  under the limit.
- A floor's name is matched exactly, including its case, and may be given only once.
- A number with more than six decimal places is refused, and not rounded. Zeros at its end don't
  count as places, and it may have a plus sign or an exponent, as in 25e-1.
- The table has no limit on its length. Its rows are printed as they're made.
- A control character in a floor's name is printed as U+FFFD in the report, and escaped in a message.
