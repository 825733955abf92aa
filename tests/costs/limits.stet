// Says how much each cost may grow with the size of the input, and checks the counts that
// test/work.sh passes in. To check another cost, add a limit: its jobs are then run and counted.

import io
import /bench/layouts { Layout }
import /bench/messes { Mess }
import /tests/touches { Facing, Touches }
import ./counts { Count }
import ./jobs { Input, Job, Step }

const small = 4_000
const large = 64_000

// With 16 times the corners, n log n is 21 times as much, and log n is a third more.
const linear = 20.0
const n_log_n = 22.0
const logarithmic = 1.6
const constant = 1.0

// The work of just a job's last step, or the most memory that the whole job holds.
type Cost = work(Job) | memory(Job)

// `cost` may be up to `most` times the `baseline`.
data Limit { name: Text, baseline: Cost, cost: Cost, most: F64 }

fn limits_on(input: Input) -> List<Limit> {
  building: List<Limit> = [work_growth(input, :build, n_log_n), memory_growth(input)]
  building + match input {
    :layout(_) | :zones => [
      work_growth(input, :look_up, logarithmic),
      work_growth(input, :refuse, n_log_n),
    ]
    :mess(mess) => [
      work_growth(input, :look_up, logarithmic * growth_in_rivals(mess)),
      work_growth(input, :toggle, constant),
      Limit {
        name: "{input}: the work of a lookup, once all are closed,",
        baseline: :work(Job { input, size: large, last_step: :look_up }),
        cost: :work(Job { input, size: large, last_step: :look_up_closed }),
        most: 1.05,
      },
    ]
    :touches(_, _) => []
  }
}

// Lookups may slow with the most polygons that any one clashes with, which grows this many times.
table growth_in_rivals(mess: Mess) -> F64 {
  :stack or :contours or :drawing                       => 4.0
  :slips or :simplified or :fan or :blanket or :skewers => 1.0
}

fn work_growth(input: Input, last_step: Step, most: F64) -> Limit {
  Limit {
    name: "{input}: the work of {last_step}",
    baseline: :work(Job { input, size: small, last_step }),
    cost: :work(Job { input, size: large, last_step }),
    most,
  }
}

fn memory_growth(input: Input) -> Limit {
  Limit {
    name: "{input}: the memory of build",
    baseline: :memory(Job { input, size: small, last_step: :build }),
    cost: :memory(Job { input, size: large, last_step: :build }),
    most: linear,
  }
}

fn all_inputs() -> List<Input> {
  var inputs: List<Input> = [:zones]
  for layout in Layout.all { inputs.push(:layout(layout)) }
  for mess in Mess.all { inputs.push(:mess(mess)) }

  // The sweeps go one way, so each of these faces every way.
  for layout in Touches.all {
    for facing in 0..touches.facings { inputs.push(:touches(layout, Facing(facing))) }
  }

  inputs
}

const all_limits = all_inputs().flat_map(limits_on)

// These are what test/work.sh runs.
const all_jobs =
  Set.of(all_limits.flat_map(limit => limit.baseline.jobs() + limit.cost.jobs())).keys()

fn Cost.jobs(self) -> List<Job> {
  match self {
    :work(job) => [job, without_last_step(job)]
    :memory(job) => [job]
  }
}

fn Cost.amount(self, counted: Map<Job, Count>) -> Int {
  match self {
    :work(job) => counted[job].work - counted[without_last_step(job)].work
    :memory(job) => counted[job].peak_bytes
  }
}

fn without_last_step(job: Job) -> Job {
  Job { ..job, last_step: job.last_step.previous else panic("making the input isn't limited") }
}

// A cost of nothing means that the step's work was skipped, and so wasn't measured.
fn Limit.allows(self, baseline: Int, cost: Int) -> Bool {
  baseline > 0 and cost > 0 and F64(cost) <= @most * F64(baseline)
}

fn main() -> u8 {
  found = counts.of_choices(io.read_stdin(), List.filled_by(all_jobs.size, number => "{number}"))
  counted = Map.of_pairs(List.filled_by(all_jobs.size, number => (all_jobs[number], found[number])))
  var is_over = false
  for limit in all_limits {
    (baseline, cost) = (limit.baseline.amount(counted), limit.cost.amount(counted))
    growth = (F64(cost) / F64(baseline)).to_fixed(2)
    line = "{limit.name} grew {growth} times, and may grow {limit.most} times"
    if limit.allows(baseline, cost) {
      Console.print(line)
    } else {
      Log.line("over the limit: {line}")
      is_over = true
    }
  }

  if is_over { 1 } else { 0 }
}
