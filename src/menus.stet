// A menu of classes, and which kind of job is in which.
import json { Json }
import ./amounts { Amounts, Limit, Limits, Resource, max_usage }
import ./classes { Job }
import ./needs { Policy }
import ./pairs { CountedRun }

// No job could run under a limit of 0.
pub type Class = Amounts
  where it.memory > 0, "memory_bytes can't be 0",
    it.files > 0, "files can't be 0",
    it.cpu > 0, "cpu_ms can't be 0"

// Classes are numbered from 1. A kind that isn't listed keeps its existing limits.
pub data Menu { policy: Policy, classes: List<Class>, kinds: Map<Text, Int> }
  where kinds.all((_, number) => 1 <= number <= classes.size), "a kind's class isn't on the menu"

pub Menu is Json { is_saved = true }

// Returns none if this kind keeps its existing limits.
pub fn Menu.limits_for(self, kind: Str) -> Amounts? { @classes[(try @kinds.get(kind)) - 1] }

pub fn limits_to_apply(class: Amounts?, existing: Limits) -> Limits {
  claim if class is none { result == existing }
  claim if class is some(amounts) {
    every resource: Resource {
      if result.get(resource) is some(limit) {
        limit == amounts.get(resource)
      } else {
        amounts.get(resource) >= max_usage
      }
    }
  }

  Amounts { memory, files, cpu } = class else return existing

  // An amount that's too high for any run to reach needs no limit.
  Limits { memory: Limit.of(memory), files: Limit.of(files), cpu: Limit.of(cpu) }
}

pub type RunsByKind = Map<Text, List<CountedRun>>

pub fn by_kind(runs: [CountedRun]) -> RunsByKind {
  claim every run in runs { result.has(run.last.kind) }
  claim every kind, group in result { group == runs.filter(run => run.last.kind == kind) }

  runs.group_by(run => Text(run.last.kind))
}

pub fn plan(history: RunsByKind, policy: Policy, most_classes: Int) -> Menu {
  require most_classes >= 1
  claim result.classes.size <= most_classes and result.policy == policy
  claim every kind, _ in result.kinds { history.has(kind) }
  claim every kind, runs in history {
    (result.limits_for(kind) is not none) == needs.has_enough_history(runs, policy)
  }

  claim every kind, runs in history {
    if result.limits_for(kind) is some(limits) { needs.suits(runs, limits, policy) }
  }

  jobs = jobs_to_place(history, policy)
  chosen = classes.choose(jobs.values(), most_classes)
  menu = Menu { policy, classes: chosen.map(limits => Class(limits)), kinds: assign(jobs, chosen) }
  prove every kind, runs in history {
    if menu.limits_for(kind) is some(limits) { needs.suits(runs, limits, policy) }
  } by {
    if menu.limits_for(kind) is some(limits) {
      needs.more_still_suits(runs, jobs[kind].need, limits, policy)
    }
  }

  menu
}

// The kinds that have enough history.
fn jobs_to_place(history: RunsByKind, policy: Policy) -> Map<Text, Job> {
  claim every kind, runs in history { result.has(kind) == needs.has_enough_history(runs, policy) }
  claim every kind, job in result {
    history.has(kind) and needs.suits(history[kind], job.need, policy)
  }

  var jobs = Map<Text, Job>()
  for kind, runs in history {
    if needs.need(runs, policy) is some(need) { jobs[kind] = Job { need, runs: runs.size } }
  }

  jobs
}

// Returns the number of each kind's class.
fn assign(jobs: Map<Text, Job>, chosen: [Amounts]) -> Map<Text, Int> {
  claim every kind, _ in jobs { result.has(kind) }
  claim every kind, number in result {
    jobs.has(kind) and 1 <= number <= chosen.size and jobs[kind].need.fits_in(chosen[number - 1])
  }

  var kinds = Map<Text, Int>()
  for kind, job in jobs {
    kinds[kind] = 1 + (classes.first_fit(chosen, job.need) else panic("every need has a class"))
  }

  kinds
}
