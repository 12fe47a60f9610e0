// A menu of classes, and which kind of job is in which.
import json { Json }
import ./amounts { Amounts, Limit, Limits }
import ./classes { Job }
import ./needs { Policy }
import ./runs { Run }

// Classes are numbered from 1. A kind that isn't listed keeps its existing limits.
pub data Menu { policy: Policy, classes: List<Amounts>, kinds: Map<Text, Int> }
  where kinds.all((_, number) => 1 <= number <= classes.size), "a kind's class isn't on the menu"

pub Menu is Json { is_saved = true }

// Returns none if this kind keeps its existing limits.
pub fn Menu.limits_for(self, kind: Str) -> Amounts? { @classes[(try @kinds.get(kind)) - 1] }

pub fn limits_to_apply(class: Amounts?, existing: Limits) -> Limits {
  claim if class is none { result == existing }

  Amounts { memory, files, cpu } = class else return existing

  // An amount that's too high for any run to reach needs no limit.
  Limits { memory: Limit.of(memory), files: Limit.of(files), cpu: Limit.of(cpu) }
}

pub type RunsByKind = Map<Text, List<Run>>

pub fn by_kind(runs: [Run]) -> RunsByKind { runs.group_by(run => Text(run.kind)) }

pub fn plan(history: RunsByKind, policy: Policy, most_classes: Int) -> Menu {
  require most_classes >= 1
  claim result.classes.size <= most_classes
  claim every kind, runs in history {
    (result.limits_for(kind) is not none) == needs.has_enough_history(runs, policy)
  }

  claim every kind, runs in history {
    if result.limits_for(kind) is some(limits) { needs.covers_share(runs, limits, policy) }
  }

  var jobs = Map<Text, Job>()
  for kind, runs in history {
    if needs.need(runs, policy) is some(need) { jobs[kind] = Job { need, runs: runs.size } }
  }

  chosen = classes.choose(jobs.values(), most_classes)
  var kinds = Map<Text, Int>()
  for kind, job in jobs {
    kinds[kind] = 1 + (classes.first_fit(chosen, job.need) else panic("every need has a class"))
  }

  Menu { policy, classes: chosen, kinds }
}
