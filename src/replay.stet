// Works out how past runs would have gone under a menu.
import ./amounts { Amounts, Resource }
import ./menus { Menu }
import ./pairs { CountedRun }
import ./runs { Run }

// `unknown` is for a run that stayed within the limits but didn't show what it needed to finish.
pub type Verdict = fits | would_fail | unknown

spec fn goes_over(run: Run, limits: Amounts, resource: Resource) -> Bool {
  run.peaks.get(resource) > limits.get(resource)
    or (run.outcome is :at_limit(hit)
      and hit.has(resource)
      and run.limits.get(resource) is some(too_low)
      and limits.get(resource) <= too_low)
}

spec fn goes_over_any(run: Run, limits: Amounts) -> Bool {
  goes_over(run, limits, :memory) or goes_over(run, limits, :files) or goes_over(run, limits, :cpu)
}

pub spec fn is_known_not_to_fit(run: CountedRun, class: Amounts?) -> Bool {
  if class is some(limits) {
    goes_over_any(run.last, limits) or (run.first is some(first) and goes_over_any(first, limits))
  } else {
    run.last.outcome is :at_limit(_)
  }
}

pub spec fn is_known_to_fit(run: CountedRun, class: Amounts?) -> Bool {
  run.last.outcome is :succeeded and not is_known_not_to_fit(run, class)
}

// With no class, a run has the limits that its last attempt really had.
pub fn verdict(run: CountedRun, class: Amounts?) -> Verdict {
  claim (result is :would_fail) == is_known_not_to_fit(run, class)
  claim (result is :fits) == is_known_to_fit(run, class)

  is_too_large = if class is some(limits) {
    not run.demand().fits_in(limits)
  } else {
    run.last.outcome is :at_limit(_)
  }

  if is_too_large { :would_fail } else if run.is_success() { :fits } else { :unknown }
}

// The runs that would have failed, in their order.
pub fn failures(runs: [CountedRun], menu: Menu) -> List<CountedRun> {
  claim result == runs.filter(run => is_known_not_to_fit(run, menu.limits_for(run.last.kind)))

  runs.filter(run => verdict(run, menu.limits_for(run.last.kind)) is :would_fail)
}

// Totals for one resource. A run with no limit adds to neither.
pub type Waste { allowed: i128 = 0, unused: i128 = 0 }

fn Waste.add(edit self, peak: Int, limit: Int?) {
  allowed = limit else return
  @allowed += allowed

  // A job may have raised its own limit, and then none of the first one went unused.
  @unused += max(allowed - peak, 0)
}

// The share of what was allowed that went unused, to the nearest percent.
pub fn Waste.percent(self) -> i128? {
  if @allowed == 0 { none } else { (@unused * 200 + @allowed) / (@allowed * 2) }
}

pub data Comparison { as_run: Waste = Waste {}, on_menu: Waste = Waste {} }

// `waste` has an item for each Resource. It's only about the runs that fit, since what the others
// would have used is unknown.
pub data Summary { fit: Int = 0, would_fail: Int = 0, unknown: Int = 0, waste: [Comparison; 3] }

pub fn summarize(runs: [CountedRun], menu: Menu) -> Summary {
  claim result.would_fail
    == runs.count(run => is_known_not_to_fit(run, menu.limits_for(run.last.kind)))
  claim result.fit == runs.count(run => is_known_to_fit(run, menu.limits_for(run.last.kind)))
  claim result.fit + result.would_fail + result.unknown == runs.size

  var summary = Summary { waste: [Comparison {}; 3] }
  for run in runs {
    class = menu.limits_for(run.last.kind)
    match verdict(run, class) {
      :would_fail => summary.would_fail += 1
      :unknown => summary.unknown += 1
      :fits => summary.add_fit(run, class)
    }
  }

  summary
}

fn Summary.add_fit(edit self, run: CountedRun, class: Amounts?) {
  @fit += 1
  peaks = if class is none { run.last.peaks } else { run.peaks() }
  for resource in Resource.all {
    (peak, existing) = (peaks.get(resource), run.last.limits.get(resource))
    edit waste = @waste[Int(resource)]
    waste.as_run.add(peak, existing)
    waste.on_menu.add(peak, class?.get(resource) else existing)
  }
}
