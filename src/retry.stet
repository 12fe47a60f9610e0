// Decides whether a job that ran in its class gets a second attempt, and under which limits.
import unix
import ./amounts { Limit, Limits, Resource, max_usage, ms_per_second }
import ./job { Finished }
import ./launch { Inherited }
import ./runs { Outcome }

// The soft limit that a job really starts with, if it asks for these. No limit is highest.
fn granted(asked: Limits, inherited: Inherited, resource: Resource) -> Int {
  wanted = asked.get(resource) else inherited.soft.get(resource) else max_usage
  rounded = if resource is :cpu { wanted.round_up(ms_per_second) } else { wanted }
  min(rounded, inherited.hard.get(resource) else max_usage)
}

// The kernel also sends SIGKILL, to a job that goes on past its limit on time.
fn was_stopped(first: Finished) -> Bool {
  signal = unix.SignalKind.of_number(Int(first.ending.exit_code()) - 128) else return false
  signal is :hup | :int | :quit | :pipe | :term
    or (signal is :kill and first.run.outcome is not :at_limit(_))
}

// Whether the first attempt's ending rules out a second, whatever the limits are.
pub fn is_final(first: Finished) -> Bool {
  first.ending == :exited(0) or first.was_signaled or was_stopped(first)
}

// Returns none if they wouldn't help a job whose first attempt had this outcome. `existing` has the
// limits on the command line.
pub fn second_limits(
  first: Outcome,
  class: Limits,
  existing: Limits,
  inherited: Inherited,
) -> Limits? {
  would_help = Resource.all.any(resource => {
    is_wanted = if first is :at_limit(hit) { hit.has(resource) } else { true }
    is_wanted and granted(existing, inherited, resource) > granted(class, inherited, resource)
  })

  if not would_help { return none }
  Limits {
    memory: higher(class, existing, inherited, :memory),
    files: higher(class, existing, inherited, :files),
    cpu: higher(class, existing, inherited, :cpu),
  }
}

// An inherited limit wins a tie, since the hard limit that comes with it may be higher.
fn higher(class: Limits, existing: Limits, inherited: Inherited, resource: Resource) -> Limit? {
  is_class_higher = granted(class, inherited, resource) > granted(existing, inherited, resource)
  if is_class_higher { class.get(resource) } else { existing.get(resource) }
}
