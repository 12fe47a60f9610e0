import ./amounts { max_usage }
import ./samples { ended, kills, sized, successes }

const usual = Policy { share: 90, margin: 20, min_runs: 5 }

test "the share is rounded up to whole runs" {
  expect need(successes(9, 100) + successes(1, 500), usual) == sized(120)
  expect need(successes(8, 100) + successes(1, 500), usual) == sized(600)
}

test "only successes count as history" {
  others = [
    ended(:failed(1), 1),
    ended(:killed(9), 1),
    ended(:interrupted, 1),
    ended(:unmeasured, 1),
  ]
  expect need(successes(4, 100) + kills(50, 200) + copy others[..], usual) is none
  expect need([], usual) is none
}

test "a job that has outgrown its limit is given more" {
  expect need(successes(5, 100) + kills(5, 200), usual) == sized(241)
  expect need(successes(5, 100) + kills(5, 200), Policy { ..usual, margin: 0 }) == sized(201)
}

test "one runaway doesn't size the job, unless every run has to be covered" {
  runs = successes(19, 100) + kills(1, 8000)
  expect need(runs, usual) == sized(120)
  expect need(runs, Policy { ..usual, share: 100 }) == sized(9601)
}

test "runs that died small don't pull the need down" {
  expect need(successes(5, 100) + kills(500, 10), usual) == sized(120)
}

test "descriptors are rounded up to a whole table" {
  expect padded(Amounts { files: 53 }, 20).files == 64
  expect padded(Amounts { files: 54 }, 20).files == 128
}

test "the largest peaks take the largest margin" {
  largest = Amounts { memory: max_usage, files: max_usage, cpu: max_usage }
  expect padded(largest, 1000).memory == max_usage * 11
}
