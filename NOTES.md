# Notes

## Rules that must always hold
1. The car never slows harder than my braking limit, speeds up harder than my acceleration limit, or
   exceeds my speed or jerk limit, at any instant, up or down. With no braking limit, acceleration
   limits both. Within the leveling distance of the floor that it's going to, the car is never faster
   than leveling speed.
2. If I follow the printed phases, up or down, the car ends within 0.1 mm of the floor, with no
   speed or acceleration left. It never moves away from that floor, and never passes it.
3. No trip within my limits is quicker, by more than 4 microseconds. If my file has `braking` or
   `leveling`, the trip is at most a millisecond slower than the ideal one of its form, and is exactly
   that trip if the ideal durations are all whole microseconds. With `--level-time`, the ideal trip
   is the quickest that levels for that long and keeps rule 1.
4. I'm told when a trip is too short for cruising speed, for full acceleration or to run above
   leveling speed, and the phases that it has no room for are dropped.
5. Phase 8 lasts my `--level-time` to within a millisecond, or the summary tells me why it doesn't.
   If it's shorter, I'm told that the trip is too short to run above leveling speed, or that the car
   doesn't move. If it's longer, the summary says so, with both times right.
6. The table shows the same trip as the phases do.
7. A mistake in my file is reported, and never guessed at. So a limit that stands after a line break
   of any kind is never silently taken as part of the comment before it.

## Other rules
- A trip between two floors at the same height, or from a floor to itself, isn't an error. It has no
  phases, and its table has one row.
- A trip that only just reaches a limit is said to reach it, though it spends no time there, and so
  has no cruise or hold phase.
- If the speed limit is too low for any trip to reach full acceleration, the report says so, and
  doesn't blame the trip's length.
- The summary's second line describes the ideal trip, before its durations are rounded up. So a car
  that speeds up in a few microseconds can be said to reach a limit while its peak is well under it.
  And if it would be above leveling speed for only a few microseconds, phases 4 to 7 may be dropped
  though that line doesn't say so.
- A ramp lasts at least a microsecond. If the limits would allow a much shorter one, its jerk is well
  under the limit.
- A trip that's barely above leveling speed may brake a few microseconds early, and so have a phase 8
  that short where the ideal trip has none.
- Only the first mistake is reported. A mistake in a single line comes first, and within a line, a
  comment that runs on comes before any other. Then come a missing limit, a leveling speed that's too
  high, a leveling distance that's too short, a `--level-time` with no `leveling` line, and an unknown
  floor, in that order.
- Outside a comment, a form feed or a carriage return with no line feed counts as a space. A vertical
  tab, U+0085, U+2028 or U+2029 is part of a word.
- A floor's name is matched exactly, including its case, and may be given only once.
- A number may have a plus sign, and zeros at its end don't count toward its six decimal places.
- The table has no limit on its length. Its rows are printed as they're made.
- A control character in a floor's name is printed as U+FFFD in the report, and escaped in a message.
