// Large examples of polygons that touch. They're too slow for plain tests, so test/large_cases.sh
// runs them, and this checks the counts that it passes in. Their answers are in large_cases.tests.

import io
import ./counts

pub type LargeCase =
  | fan_that_faces_west
  | darts_that_lie_flat
  | darts_that_stand_up
  | saw_under_a_pile
  | chequerboard_under_a_pile

// This is about two seconds' work.
const most_work = 4_000_000_000

fn main() -> u8 {
  found = counts.of_choices(io.read_stdin(), LargeCase.all.map(case => "{case}"))
  for number, case in LargeCase.all {
    Console.print("{case} took {found[number].work} units of work, and may take {most_work}")
  }

  if found.all(count => count.work <= most_work) { 0 } else { 1 }
}
