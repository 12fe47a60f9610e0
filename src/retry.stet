// Decides whether a job that ran in its class gets a second attempt, and under which limits.
import unix
import ./amounts { Limit, Limits, Resource, max_usage, ms_per_second }
import ./job { Finished }
import ./launch { Inherited }
import ./runs { Outcome }

// The rules, for claims. They're written from NOTES.md, and the code doesn't use them.

spec fn ended_by(first: Finished, signal: Int) -> Bool {
  first.ending == :killed(signal) or (first.ending is :exited(code) and code == 128 + signal)
}

pub spec fn must_not_repeat(first: Finished) -> Bool {
  first.ending == :exited(0)
    or first.was_signaled
    or ended_by(first, 1)
    or ended_by(first, 2)
    or ended_by(first, 3)
    or ended_by(first, 13)
    or ended_by(first, 15)
    or (ended_by(first, 9) and first.run.outcome is not :at_limit(_))
}

spec fn gets(asked: Limits, inherited: Inherited, resource: Resource) -> Int {
  ceiling = inherited.hard.get(resource) else max_usage
  limit = asked.or_else(inherited.soft).get(resource) else return ceiling
  min(if resource is :cpu { (limit + 999) / 1000 * 1000 } else { limit }, ceiling)
}

pub spec fn is_no_lower(second: Limits, first: Limits, inherited: Inherited) -> Bool {
  every resource: Resource {
    gets(second, inherited, resource) >= gets(first, inherited, resource)
  }
}

// The soft limit that a job really starts with, if it asks for these. No limit is highest.
fn granted(asked: Limits, inherited: Inherited, resource: Resource) -> Int {
  wanted = asked.get(resource) else inherited.soft.get(resource) else max_usage
  rounded = if resource is :cpu { wanted.round_up(ms_per_second) } else { wanted }
  min(rounded, inherited.hard.get(resource) else max_usage)
}

// The kernel also sends SIGKILL, to a job that goes on past its limit on time.
fn was_stopped(first: Finished) -> Bool {
  signal = unix.SignalKind.of_number(Int(first.ending.exit_code()) - 128) else return false
  signal is :hup | :int | :quit | :pipe | :term
    or (signal is :kill and first.run.outcome is not :at_limit(_))
}

// Whether the first attempt's ending rules out a second, whatever the limits are.
pub fn is_final(first: Finished) -> Bool {
  claim result == must_not_repeat(first)

  first.ending == :exited(0) or first.was_signaled or was_stopped(first)
}

// Returns none if they wouldn't help a job whose first attempt had this outcome. `existing` has the
// limits on the command line.
pub fn second_limits(
  first: Outcome,
  class: Limits,
  existing: Limits,
  inherited: Inherited,
) -> Limits? {
  claim (result is not none) == Resource.all.any(resource => {
    gets(existing, inherited, resource) > gets(class, inherited, resource)
      and not (first is :at_limit(hit) and not hit.has(resource))
  })

  claim if result is some(second) {
    every resource: Resource {
      gets(second, inherited, resource)
        == max(gets(class, inherited, resource), gets(existing, inherited, resource))
    }
  }

  claim if result is some(second) { is_no_lower(second, class, inherited) }

  would_help = Resource.all.any(resource => {
    is_wanted = if first is :at_limit(hit) { hit.has(resource) } else { true }
    is_wanted and granted(existing, inherited, resource) > granted(class, inherited, resource)
  })

  if not would_help { return none }
  Limits {
    memory: higher(class, existing, inherited, :memory),
    files: higher(class, existing, inherited, :files),
    cpu: higher(class, existing, inherited, :cpu),
  }
}

// An inherited limit wins a tie, since the hard limit that comes with it may be higher.
fn higher(class: Limits, existing: Limits, inherited: Inherited, resource: Resource) -> Limit? {
  is_class_higher = granted(class, inherited, resource) > granted(existing, inherited, resource)
  if is_class_higher { class.get(resource) } else { existing.get(resource) }
}
