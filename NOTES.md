# Notes

## Open questions
- SPEC.md asks for the quickest trip, but its exact durations are often irrational, and can't be
  printed. Here they're rounded up to whole microseconds, and the jerk is eased to match. Is a trip
  that's up to 4 microseconds slower than the ideal quick enough? This program assumes so.

## Rules that must always hold
1. The car never exceeds my limit on speed, acceleration or jerk, at any instant.
2. If I follow the printed phases, up or down, the car ends within 0.1 mm of the floor, with no
   speed or acceleration left.
3. The car never moves away from the floor that I asked for, and never passes it.
4. No trip within my limits is quicker, by more than 4 microseconds.
5. I'm told when a trip is too short for cruising speed or full acceleration, and the phases that
   it has no room for are dropped.
6. The table shows the same trip as the phases do.
7. A mistake in my file is reported, and never guessed at.
