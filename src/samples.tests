// Runs for the tests to share.
import ./amounts { Amounts, Limits, mebibyte }
import ./runs { Kind, Outcome, Run }

pub type Modest = Int where 0 <= it <= 100_000

pub fn sized(megabytes: Modest, files: Modest = 64, seconds: Modest = 1) -> Amounts {
  Amounts { memory: megabytes * mebibyte, files, cpu: seconds * 1000 }
}

pub fn ended(outcome: Outcome, megabytes: Modest, kind: Kind = "flow") -> Run {
  peaks = Amounts { memory: megabytes * mebibyte, files: 3, cpu: 100 }
  Run { kind, started: Moment.epoch(), outcome, peaks, limits: Limits {} }
}

pub fn successes(count: Size, megabytes: Modest, kind: Kind = "flow") -> List<Run> {
  List.filled(count, ended(:succeeded, megabytes, kind))
}

// Runs that hit a limit on memory, and were last seen a little below it.
pub fn kills(count: Size, megabytes: Modest, kind: Kind = "flow") -> List<Run> {
  run = ended(:at_limit([:memory]), megabytes * 9 / 10, kind)
  List.filled(count, Run { ..run, limits: Limits { memory: megabytes * mebibyte } })
}
