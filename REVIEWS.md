# Reviews

## 2027-01-06, after `--level-time` (6614bf9)
No bug was found.

### For the owner to decide
1. **A short `--level-time` has no effect, and the report doesn't say so.** Take `speed 2.5`,
   `acceleration 1`, `jerk 1.25`, `leveling 0.2 0.28` and a 30 m trip. With `--level-time 0.5`, phase
   8 lasts 1 s, the report is the same as without the option, and the exit code is 0. The ticket says
   that phase 8 "lasts that long", but that would take the car into the leveling distance too fast.
   Keeping the distance is the safe choice, and the help and README.md describe it. Still, an engineer
   who reads only the summary will take its time and braking point for those of 0.5 s. Should the
   report say so, or the time be refused? This is the open question in NOTES.md.

### Known gaps that were tried, and need no decision
- With the same limits, `leveling 1.8 3` and a trip of 5.340001 m, the second line describes a trip
  above leveling speed, but phases 4 to 7 are dropped. That's a micrometer past the threshold, and the
  figures are true of the printed phases.
- With `speed 0.000001`, `acceleration 30` and `jerk 9e12`, the car is said to reach full
  acceleration, and peaks at 1 m/s². No real drive has such limits.
- A `braking` line that follows a comment and a lone carriage return is ignored, as the owner settled.

### What was tried
- All 16 given cases match.
- 40,000 random draws of limits and trips, against a model written for this review, with the printed
  phases followed in exact fractions. They had real, round and extreme limits, went up and down, with
  and without braking, leveling and a level time. Many were within micrometers of a threshold, and
  4,914 had an ideal trip in whole microseconds. The limits, landing, total time, dropped phases,
  phase 8's length and speed, second line, peaks and braking point were all right.
- The command line: 22 odd spellings and sizes of the time, the option missing its value or given
  twice (the last one counts), and floors named `-1`, `-1A`, `-`, `É` or `speed`.
- The file: a byte order mark, CR LF, UTF-16, a no-break space, `#` or an escape code in a name, the
  same content twice, empty, cut short, through a link or a pipe, replaced during a run, and the
  program's own report as input. A full disk and a closed output both give exit code 2.
- Size: 2 million floors take 0.5 s, a table of 7 million rows 8.5 s, and numbers with 20 million
  digits 0.1 s. The largest heights and level time work.
