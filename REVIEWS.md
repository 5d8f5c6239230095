# Reviews

## 2027-01-06, after `--level-time` (6614bf9)
No bug was found.

### For the owner to decide
1. **A short `--level-time` has no effect, and the report doesn't say so.** Take `speed 2.5`,
   `acceleration 1`, `jerk 1.25`, `leveling 0.2 0.28` and a 30 m trip. With `--level-time 0.5`, phase
   8 lasts 1 s, the report is the same as without the option, and the exit code is 0. The ticket says
   that phase 8 "lasts that long", but that would take the car into the leveling distance too fast.
   Keeping the distance is the safe choice, and the help and README.md describe it. Still, an engineer
   who reads only the summary will take its time and braking point for those of 0.5 s. Should the
   report say so, or the time be refused? This is the open question in NOTES.md.

### Known gaps that were tried, and need no decision
- With the same limits, `leveling 1.8 3` and a trip of 5.340001 m, the second line describes a trip
  above leveling speed, but phases 4 to 7 are dropped. That's a micrometer past the threshold, and the
  figures are true of the printed phases.
- With `speed 0.000001`, `acceleration 30` and `jerk 9e12`, the car is said to reach full
  acceleration, and peaks at 1 m/s². No real drive has such limits.
- A `braking` line that follows a comment and a lone carriage return is ignored, as the owner settled.

### What was tried
- All 16 given cases match.
- 40,000 random draws of limits and trips, against a model written for this review, with the printed
  phases followed in exact fractions. They had real, round and extreme limits, went up and down, with
  and without braking, leveling and a level time. Many were within micrometers of a threshold, and
  4,914 had an ideal trip in whole microseconds. The limits, landing, total time, dropped phases,
  phase 8's length and speed, second line, peaks and braking point were all right.
- The command line: 22 odd spellings and sizes of the time, the option missing its value or given
  twice (the last one counts), and floors named `-1`, `-1A`, `-`, `É` or `speed`.
- The file: a byte order mark, CR LF, UTF-16, a no-break space, `#` or an escape code in a name, the
  same content twice, empty, cut short, through a link or a pipe, replaced during a run, and the
  program's own report as input. A full disk and a closed output both give exit code 2.
- Size: 2 million floors take 0.5 s, a table of 7 million rows 8.5 s, and numbers with 20 million
  digits 0.1 s. The largest heights and level time work.

## 2027-01-06, a second look at the same code (a5d5898)
No bug was found. This review looked where the first didn't. The first one's question is still open.

### For the owner to decide
1. **A long trip can miss the floor if its jerks are rounded to six places, and nothing warns of
   that.** With `speed 10`, `acceleration 1`, `jerk 0.7` and a 400 m trip, the printed jerk is
   0.69999972, which lands. An engineer who keys it in as 0.7 passes the floor by 0.16 mm. Over 2,500
   trips of up to 600 m, the worst miss was 0.58 mm. A spreadsheet's 15 digits always kept within
   0.0001 mm. The phases are right as printed, so this isn't a bug. Should README.md say not to round
   them?

### Known gaps that were tried, and need no decision
- README.md says that how near the car comes to a limit is tested only with neither optional line. On
  5,000 drives with both, and jerks from 0.2 to 1,000, cruising and leveling were within 0.001% of
  their speeds, phase 2 within 0.006% of its limit, and phase 6 within 0.31%.
- A comment runs on past U+2028, U+0085, a vertical tab or a form feed, so a `braking` after one is
  ignored. That matches what the owner settled for a lone carriage return.

### What was tried
- Trips built backward from chosen durations: 6,000, with 19 different sets of phases. Each came back
  exactly with `--level-time`. Where the same leveling could be written as a distance, that gave the
  same report.
- Whole tables, where test/follow.py stops at 200 rows: 231,458 rows of 2,500 trips, in exact
  fractions, with steps that fall on a phase's start, on the arrival or a microsecond before it. No
  row was wrong, missing or extra, the columns lined up, and none showed `-0.000000`.
- Changing one thing in those trips. The step doesn't affect the phases, and the way back mirrors
  them. Adding a `braking` equal to `acceleration` moves the time by 2 microseconds at most. The least
  leveling distance is accepted, and a micrometer less is refused.
- The tickets' promises that old answers stay. 1,737 reports without `--level-time` match a build of
  04c142e byte for byte. 485 with neither optional line match one of acabf83, with the phases
  compared by value.
- 12,000 spellings of a height, with signs, exponents and up to 600 digits. None was misread. An
  exponent of four digits, as in `1e0001`, is refused.
- 10,000 shuffled and damaged files, against a model of the order of mistakes in NOTES.md. The mistake
  chosen, its line number, the least leveling distance and the exit code were all right.
- The command line: a folder, a loop of links, an empty path, names that aren't UTF-8, misspelled
  options, an option between the floors, and floors named `help`, `01`, `a=b` or `-h` (after `--`).
- Output to a terminal, to a nonblocking pipe, and to a reader that stalls for 35 s was complete. An
  interrupt ends a long table at once.
