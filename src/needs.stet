// Works out what one kind of job needs, from its runs.
import json { Json }
import ./amounts { Amounts, Resource, Usage, mebibyte, ms_per_second, smallest_table }
import ./cover
import ./nearness { stays_clear }
import ./pairs { CountedRun }
import ./replay { is_known_not_to_fit, is_known_to_fit }
import ./runs { Run }

pub type Share = Int where 1 <= it <= 100
pub type Margin = Int where 0 <= it <= 1000
pub type MinRuns = Int where it >= 1, "has to be at least 1"

// `share` and `margin` are percentages.
pub data Policy { share: Share, margin: Margin, min_runs: MinRuns }
pub Policy is Json

// The rules, for claims. They're written from the spec, and the code doesn't use them.

pub spec fn has_margin(peaks: Amounts, limits: Amounts, margin: Int) -> Bool {
  peaks.memory * (100 + margin) <= limits.memory * 100
    and peaks.files * (100 + margin) <= limits.files * 100
    and peaks.cpu * (100 + margin) <= limits.cpu * 100
}

pub spec fn has_enough_history(runs: [CountedRun], policy: Policy) -> Bool {
  runs.count(run => run.last.outcome is :succeeded) >= policy.min_runs
}

spec fn has_margin_over_hit(run: Run, limits: Amounts, margin: Int, resource: Resource) -> Bool {
  if run.outcome is :at_limit(hit)
      and hit.has(resource)
      and run.limits.get(resource) is some(too_low) {
    (too_low + 1) * (100 + margin) <= limits.get(resource) * 100
  } else {
    true
  }
}

// A run isn't covered by limits that it would be recorded as hitting if it ran again.
spec fn covers_attempt(run: Run, limits: Amounts, margin: Int) -> Bool {
  has_margin(run.peaks, limits, margin)
    and stays_clear(run.peaks, limits)
    and has_margin_over_hit(run, limits, margin, :memory)
    and has_margin_over_hit(run, limits, margin, :files)
    and has_margin_over_hit(run, limits, margin, :cpu)
}

pub spec fn covers(run: CountedRun, limits: Amounts, margin: Int) -> Bool {
  covers_attempt(run.last, limits, margin)
    and if run.first is some(first) { covers_attempt(first, limits, margin) } else { true }
}

pub spec fn covers_share(runs: [CountedRun], limits: Amounts, policy: Policy) -> Bool {
  runs.count(run => run.last.outcome is :succeeded and covers(run, limits, policy.margin)) * 100
    >= runs.count(run => run.last.outcome is :succeeded) * policy.share
}

// A run that hit a limit can show that these limits are too low, but never that they're enough.
spec fn is_evidence(run: CountedRun, limits: Amounts) -> Bool {
  was_hit =
    run.last.outcome is :at_limit(_) or (run.first is some(first) and first.outcome is :at_limit(_))
  run.last.outcome is :succeeded or (was_hit and is_known_not_to_fit(run, limits))
}

// The harm to avoid is limits that are already known to kill too many of a job's runs.
pub spec fn spares_share(runs: [CountedRun], limits: Amounts, policy: Policy) -> Bool {
  runs.count(run => is_known_to_fit(run, limits)) * 100
    >= runs.count(run => is_evidence(run, limits)) * policy.share
}

pub spec fn suits(runs: [CountedRun], limits: Amounts, policy: Policy) -> Bool {
  covers_share(runs, limits, policy) and spares_share(runs, limits, policy)
}

// Returns none if the job has too little history.
pub fn need(runs: [CountedRun], policy: Policy) -> Amounts? {
  claim (result is not none) == has_enough_history(runs, policy)
  claim if result is some(limits) { suits(runs, limits, policy) }

  successes = runs.filter(run => run.is_success())
  if successes.size < policy.min_runs { return none }

  for_successes = enough_for_share(successes, policy)
  limits = raised_for_kills(runs, for_successes, policy)
  proof count_in_filter(
    runs,
    run => run.is_success(),
    run => room_for(run, policy.margin).fits_in(for_successes),
    run => run.last.outcome is :succeeded and covers(run, limits, policy.margin),
  )
  limits
}

// Without this, a job that has outgrown its limit would be sized by the runs that were small enough
// to survive. A killed run only has a say until the limits have room for it, or it would count
// toward their share. So once they're raised, the remaining runs are weighed again.
fn raised_for_kills(runs: [CountedRun], lowest: Amounts, policy: Policy) -> Amounts {
  claim lowest.fits_in(result) and spares_share(runs, result, policy)

  var limits = lowest
  loop {
    weighed = runs.filter(run => has_a_say(run, limits, policy.margin))
    wanted = enough_for_share(weighed, policy)
    if wanted.fits_in(limits) {
      proof count_in_filter(
        runs,
        run => has_a_say(run, limits, policy.margin),
        run => room_for(run, policy.margin).fits_in(wanted),
        run => is_known_to_fit(run, limits),
      )
      proof count_in_step(
        runs,
        runs,
        run => is_evidence(run, limits),
        run => has_a_say(run, limits, policy.margin),
      )
      return limits
    }

    limits = limits.join(wanted)
  }
}

fn has_a_say(run: CountedRun, limits: Amounts, margin: Margin) -> Bool {
  run.is_success() or (run.is_hit() and not room_for(run, margin).fits_in(limits))
}

spec fn has_room(run: CountedRun, limits: Amounts, margin: Int) -> Bool {
  covers(run, limits, margin) and not is_known_not_to_fit(run, limits)
}

fn enough_for_share(runs: [CountedRun], policy: Policy) -> Amounts {
  claim runs.count(run => room_for(run, policy.margin).fits_in(result)) * 100
    >= runs.size * policy.share

  demands = runs.map(run => room_for(run, policy.margin))
  cover.cheapest(demands, (demands.size * policy.share).ceil_div(100))
}

fn room_for(run: CountedRun, margin: Margin) -> Amounts {
  claim has_room(run, result, margin)

  padded(run.demand(), margin).join(rounded(nearness.lowest_clear(run.peaks())))
}

fn padded(usage: Usage, margin: Margin) -> Amounts {
  claim has_margin(usage, result, margin)

  rounded(Amounts {
    memory: with_margin(usage.memory, margin),
    files: with_margin(usage.files, margin),
    cpu: with_margin(usage.cpu, margin),
  })
}

fn with_margin(amount: Int, margin: Margin) -> Int { (amount * (100 + margin)).ceil_div(100) }

// Rounds up to whole mebibytes, tables and seconds.
fn rounded(amounts: Amounts) -> Amounts {
  claim amounts.fits_in(result)

  Amounts {
    memory: amounts.memory.round_up(mebibyte),
    files: table_for(amounts.files),
    cpu: amounts.cpu.round_up(ms_per_second),
  }
}

// A burst of descriptors can only go unseen if it stays within the table that the kernel had
// already made. A limit that's a whole table so covers those too.
fn table_for(files: Int) -> Int {
  var size = smallest_table
  while size < files { size *= 2 }
  size
}

// Limits that suit a job still do when they're raised, as they are for the others in its class.
pub proof fn more_still_suits(runs: [CountedRun], low: Amounts, high: Amounts, policy: Policy) {
  require suits(runs, low, policy), low.fits_in(high)
  claim suits(runs, high, policy)

  count_in_step(
    runs,
    runs,
    run => run.last.outcome is :succeeded and covers(run, low, policy.margin),
    run => run.last.outcome is :succeeded and covers(run, high, policy.margin),
  )
  count_in_step(runs, runs, run => is_known_to_fit(run, low), run => is_known_to_fit(run, high))
}

proof fn count_in_step<A: Exact, B: Exact>(xs: [A], ys: [B], f: fn(A) -> Bool, g: fn(B) -> Bool) {
  require xs.size == ys.size,
    every at in 0..xs.size {
      if f(xs[at]) { g(ys[at]) }
    }

  claim xs.count(f) <= ys.count(g)

  if xs.size > 0 { count_in_step(xs[..xs.size - 1], ys[..ys.size - 1], f, g) }
}

proof fn count_in_filter<T: Exact>(
  xs: [T],
  keep: fn(T) -> Bool,
  f: fn(T) -> Bool,
  g: fn(T) -> Bool,
) {
  require every x in xs {
    if keep(x) and f(x) { g(x) }
  }

  claim xs.filter(keep).count(f) <= xs.count(g)

  if xs.size > 0 { count_in_filter(xs[..xs.size - 1], keep, f, g) }
}
