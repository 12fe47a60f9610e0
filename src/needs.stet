// Works out what one kind of job needs, from its runs.
import json { Json }
import ./amounts { Amounts, Usage, mebibyte, ms_per_second, smallest_table }
import ./cover
import ./runs { Run }

pub type Share = Int where 1 <= it <= 100
pub type Margin = Int where 0 <= it <= 1000
pub type MinRuns = Int where it >= 1, "has to be at least 1"

// `share` and `margin` are percentages.
pub data Policy { share: Share, margin: Margin, min_runs: MinRuns }
pub Policy is Json

// The rules, for claims. They're written from the spec, and the code doesn't use them.

pub spec fn has_margin(peaks: Amounts, limits: Amounts, margin: Int) -> Bool {
  peaks.memory * (100 + margin) <= limits.memory * 100
    and peaks.files * (100 + margin) <= limits.files * 100
    and peaks.cpu * (100 + margin) <= limits.cpu * 100
}

pub spec fn has_enough_history(runs: [Run], policy: Policy) -> Bool {
  runs.count(run => run.outcome is :succeeded) >= policy.min_runs
}

pub spec fn covers_share(runs: [Run], limits: Amounts, policy: Policy) -> Bool {
  runs.count(run => run.outcome is :succeeded and has_margin(run.peaks, limits, policy.margin))
      * 100
    >= runs.count(run => run.outcome is :succeeded) * policy.share
}

// Returns none if the job has too little history.
pub fn need(runs: [Run], policy: Policy) -> Amounts? {
  claim (result is not none) == has_enough_history(runs, policy)
  claim if result is some(limits) { covers_share(runs, limits, policy) }

  successes = runs.filter(run => run.outcome is :succeeded)
  if successes.size < policy.min_runs { return none }

  // Runs that hit a limit get a say of their own, which can only add to what the successes need.
  // Without it, a job that has outgrown its limit would be sized by the runs that were small enough
  // to survive.
  attempts = runs.filter(run => run.outcome is :succeeded | :at_limit(_))
  enough_for_share(successes, policy).join(enough_for_share(attempts, policy))
}

fn enough_for_share(runs: [Run], policy: Policy) -> Amounts {
  demands = runs.map(run => padded(run.demand(), policy.margin))
  cover.cheapest(demands, (demands.size * policy.share).ceil_div(100))
}

// Adds the margin, and rounds up to whole mebibytes and seconds.
fn padded(usage: Usage, margin: Margin) -> Amounts {
  claim has_margin(usage, result, margin)

  Amounts {
    memory: with_margin(usage.memory, margin).round_up(mebibyte),
    files: table_for(with_margin(usage.files, margin)),
    cpu: with_margin(usage.cpu, margin).round_up(ms_per_second),
  }
}

// Linux takes a limit of 0 to mean that nothing can run, so this is at least 1.
fn with_margin(amount: Int, margin: Margin) -> Int {
  max((amount * (100 + margin)).ceil_div(100), 1)
}

// A burst of descriptors can only go unseen if it stays within the table that the kernel had
// already made. A limit that's a whole table so covers those too.
fn table_for(files: Int) -> Int {
  var size = smallest_table
  while size < files { size *= 2 }
  size
}
