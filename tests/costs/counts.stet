// Reads what `stet eval --cost --json` prints for one line that has an `each` in it. The counts are
// the same on any machine.

import json { Json }

// A unit of work stands for about a nanosecond.
pub data Count { work: Int, peak_bytes: Int }

pub data Uncounted { reason: Text }

Uncounted is Shown {
  fn text(self) -> Text { @reason }
}

data Printed is Json { lines: List<Line> }
data Line is Json { message: Text, cases: List<Case> }

data Case is Json {
  choices: List<Text>,
  results: List<Text>,
  ending: Text,
  work: Int,
  peak_bytes: Int,
}

// Returns the count for each of the line's choices. It fails unless all of them ran to their end.
pub fn of_choices(printed: [u8], choices: [Text]) -> List<Count> {
  [line] = json.decode<Printed>(printed).lines else fail Uncounted { reason: "expected one line" }
  choices.map(choice => {
    case = line.cases.first_where(case => case.choices == [choice])
      else fail Uncounted { reason: "{choice} didn't run. {line.message}" }
    if case.ending != "finished" {
      fail Uncounted { reason: "{choice} didn't finish. {case.results.join(" ")}" }
    }

    Count { work: case.work, peak_bytes: case.peak_bytes }
  })
}
