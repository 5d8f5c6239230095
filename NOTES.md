# Notes

## Open questions
None.

## Rules that must always hold
1. The car never slows harder than my braking limit, speeds up harder than my acceleration limit, or
   exceeds my speed or jerk limit, at any instant. With no braking limit, acceleration limits both.
2. If I follow the printed phases, up or down, the car ends within 0.1 mm of the floor, with no
   speed or acceleration left.
3. The car never moves away from the floor that I asked for, and never passes it.
4. No trip within my limits is quicker, by more than 4 microseconds. If my file has `braking` or
   `leveling`, the trip is at most a millisecond slower than the ideal one of its form, and is exactly
   that trip if the ideal durations are all whole microseconds. With `--level-time`, the ideal trip
   is the quickest that levels for that long and keeps rule 8.
5. I'm told when a trip is too short for cruising speed, for full acceleration or to run above
   leveling speed, and the phases that it has no room for are dropped.
6. The table shows the same trip as the phases do.
7. A mistake in my file is reported, and never guessed at.
8. Within the leveling distance of the floor that it's going to, the car is never faster than
   leveling speed, at any instant. That holds with `--level-time` too.
9. Phase 8 is never more than a millisecond shorter than my `--level-time`, unless I'm told that the
   trip is too short to run above leveling speed, or that the car doesn't move.
10. A limit that stands after a line break of any kind is never silently taken as part of the comment
    before it.
11. Whenever phase 8 is more than a millisecond longer than my `--level-time`, the summary says so,
    with both times right.

## Other rules
- The same limits apply up and down.
- A trip between two floors at the same height, or from a floor to itself, isn't an error. It has no
  phases, and its table has one row.
- A trip that only just reaches a limit is said to reach it, though it spends no time there, and so
  has no cruise or hold phase.
- If the speed limit is too low for any trip to reach full acceleration, the report says so, and
  doesn't blame the trip's length.
- Which limits a trip reaches is judged before its durations are rounded up. If it speeds up in only
  a few microseconds, it can be said to reach a limit while its peak is well under it.
- A ramp lasts at least a microsecond. If the limits would allow a much shorter one, its jerk is well
  under the limit.
- If the ideal trip is above leveling speed for only a few microseconds, ramps of a whole microsecond
  may have no room. Then phases 4 to 7 are dropped, though the second line describes the ideal trip.
- A trip that's barely above leveling speed may brake a few microseconds early, and so have a phase 8
  that short where the ideal trip has none.
- A mistake in a single line is reported first, then a missing limit, then a leveling speed that's
  too high, and then a leveling distance that's too short. After those comes a `--level-time` with no
  `leveling` line, and then an unknown floor.
- The leveling distance has to be enough to stop in, even if `--level-time` asks for more.
- A comment that runs on past a line break is reported before any other mistake in its line.
- Outside a comment, a form feed or a carriage return with no line feed counts as a space. A vertical
  tab, U+0085, U+2028 or U+2029 is part of a word.
- A floor's name is matched exactly, including its case, and may be given only once.
- A number with more than six decimal places is refused, and not rounded. Zeros at its end don't
  count as places, and it may have a plus sign or an exponent, as in 25e-1.
- The table has no limit on its length. Its rows are printed as they're made.
- A control character in a floor's name is printed as U+FFFD in the report, and escaped in a message.
