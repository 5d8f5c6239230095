// Which limits a trip reaches. Both planners answer in these terms, for the summary's second line.

// A trip that `only_levels` is too short to run above leveling speed.
pub type Verdict = runs(Shape) | only_levels

// In the `slow` shapes the speed limit is so low that no trip, however long, would reach full
// acceleration.
pub table Shape  | reaches_speed: Bool | reaches_acceleration: Bool {
  full           | true                | true
  short          | false               | true
  very_short     | false               | false
  slow           | true                | false
  slow_and_short | false               | false
}
