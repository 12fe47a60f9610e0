import ./amounts { Limits, max_usage }
import ./menus
import ./meter { Meter }
import ./procfs { Snapshot }
import ./samples { alone, ended, kills, pair, sized, successes }

const usual = Policy { share: 90, margin: 20, min_runs: 5 }

test "the share is rounded up to whole runs" {
  expect need(successes(9, 100) + successes(1, 500), usual) == sized(120)
  expect need(successes(8, 100) + successes(1, 500), usual) == sized(600)
}

test "only successes count as history" {
  others = [
    ended(:failed(1), 1),
    ended(:killed(9), 1),
    ended(:interrupted, 1),
    ended(:unmeasured, 1),
  ]
  expect need(successes(4, 100) + kills(50, 200) + others.map(alone), usual) is none
  expect need([], usual) is none
}

test "a job that has outgrown its limit is given more" {
  expect need(successes(5, 100) + kills(5, 200), usual) == sized(241)
  expect need(successes(5, 100) + kills(5, 200), Policy { ..usual, margin: 0 }) == sized(201)
}

test "one runaway doesn't size the job, unless every run has to be covered" {
  runs = successes(19, 100) + kills(1, 8000)
  expect need(runs, usual) == sized(120)
  expect need(runs, Policy { ..usual, share: 100 }) == sized(9601)
}

test "runs that died small don't pull the need down" {
  expect need(successes(5, 100) + kills(500, 10), usual) == sized(120)
}

test "runs that were killed at a low limit aren't evidence that a higher one is enough" {
  outgrown = successes(5, 100) + kills(5, 200)
  expect need(kills(90, 50) + outgrown, usual) == sized(241)
  expect need(kills(90, 150) + outgrown, usual) == sized(241)
}

test "a retried success is one run, and is only covered above the limit that it hit" {
  retried = pair(kills(1, 200)[0].last, ended(:succeeded, 50))
  expect need(successes(3, 100) + [retried], usual) is none
  expect need(successes(4, 100) + [retried], usual) == sized(241)
  expect need(successes(9, 100) + [retried], usual) == sized(120)
}

test "a second attempt that fails doesn't hide the limit that the first hit" {
  retried = pair(kills(1, 200)[0].last, ended(:failed(1), 50))
  expect need(successes(4, 100) + [retried], usual) is none
  expect need(successes(5, 100) + [retried], usual) == sized(241)
}

test "descriptors are rounded up to a whole table" {
  expect padded(Amounts { ..Amounts.zero(), files: 53 }, 20).files == 64
  expect padded(Amounts { ..Amounts.zero(), files: 54 }, 20).files == 128
}

test "the largest peaks take the largest margin" {
  largest = Amounts { memory: max_usage, files: max_usage, cpu: max_usage }
  expect padded(largest, 1000).memory == max_usage * 11
}

test "a small margin still leaves a run clear of its class" {
  policy = Policy { ..usual, margin: each(0, 10, 11) }
  expect need(successes(5, 900), policy) == sized(1001)
  expect need(successes(5, 900), Policy { ..usual, margin: 12 }) == sized(1008)
}

// What's recorded of a script that exits with 0, and whose solver has these peaks.
fn script_run(peaks: Usage, limits: Limits) -> Run {
  var watching = Meter.new()
  for _ in 0..10 { watching.add_main(Snapshot { limits }) }
  watching.add_helper(Snapshot { usage: peaks, open_files: peaks.files, limits })
  watching.finish("flow", Moment.epoch(), :exited(0))
}

fn expect_class_to_last(peaks: Usage, margin: Margin) {
  policy = Policy { share: 100, margin, min_runs: 1 }
  first = script_run(peaks, Limits {})
  class = need([alone(first)], policy)
  again = script_run(peaks, menus.limits_to_apply(class, Limits {}))
  expect again.outcome == :succeeded
  expect need([alone(first), alone(again)], policy) == class
}

test "a script succeeds in the class that was planned for it, and keeps that class" {
  expect_class_to_last(Amounts { ..Amounts.zero(), memory: 309_688 * 1024 }, 10)
  expect_class_to_last(Amounts { ..Amounts.zero(), files: 58 }, 10)
  expect_class_to_last(Amounts { ..Amounts.zero(), cpu: 700 }, 20)
  expect_class_to_last(Amounts.zero(), 0)
}

test "any script succeeds in its class, at any margin" (peaks: Usage, margin: Margin) {
  expect_class_to_last(peaks, margin)
}
