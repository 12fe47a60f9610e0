// What's recorded about one run of a job.
import json { Json }
import ./amounts { Amounts, Limit, Limits, Resource, Usage }

// The name that all the runs of a recurring job share.
pub type Kind = Text where not it.is_blank(), "can't be blank"

pub type Outcome =
  | succeeded
  | unmeasured  // It exited with 0, but its peaks may have been missed.
  | failed(Int)
  | killed(Int)
  | interrupted
  | at_limit(List<Resource>)

// Each attempt at a job is recorded by itself. If there are two, the first has an `id`, which is
// the second's `retry_of`.
pub data Run {
  kind: Kind,
  started: Moment,
  outcome: Outcome,
  peaks: Usage,
  limits: Limits,
  id: Text? = none,
  retry_of: Text? = none,
}

pub Run is Json { is_saved = true }

pub fn Outcome.describe(self) -> Text {
  match self {
    :succeeded => "succeeded"
    :unmeasured => "succeeded, not measured"
    :failed(code) => "failed with code {code}"
    :killed(signal) => "killed by signal {signal}"
    :interrupted => "interrupted"
    :at_limit(resources) => "hit its limit on {resources.map(each => each.title).join(" and ")}"
  }
}

pub fn Run.describe_outcome(self) -> Text {
  if @retry_of is none { @outcome.describe() } else { "{@outcome.describe()} (retry)" }
}

// What the run is known to have needed: its peaks, and more than any limit that it hit.
pub fn Run.demand(self) -> Usage {
  Amounts { memory: @demand_for(:memory), files: @demand_for(:files), cpu: @demand_for(:cpu) }
}

fn Run.demand_for(self, resource: Resource) -> Int {
  peak = @peaks.get(resource)
  if @limit_hit(resource) is some(limit) { max(peak, limit + 1) } else { peak }
}

pub fn Run.limit_hit(self, resource: Resource) -> Limit? {
  if @outcome is :at_limit(resources) and resources.has(resource) {
    @limits.get(resource)
  } else {
    none
  }
}
