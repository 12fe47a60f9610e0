import ./meter { Ending }
import ./samples { ended }

const usual_class = Limits { memory: 100, files: 64, cpu: 1500 }
const unlimited = Inherited { soft: Limits {}, hard: Limits {} }

fn finished(ending: Ending, outcome: Outcome = :failed(1)) -> Finished {
  Finished { run: ended(outcome, 1), ending, was_signaled: false }
}

fn is_retried(
  first: Finished,
  existing: Limits = Limits {},
  inherited: Inherited = unlimited,
) -> Bool {
  not is_final(first)
    and second_limits(first.run.outcome, usual_class, existing, inherited) is not none
}

test "every exit code is retried, but for 0 and those of a job that was stopped" {
  for code in 0..=255 {
    is_final = code is 0 | 129 | 130 | 131 | 141 | 143
    expect is_retried(finished(:exited(code), :at_limit([:cpu]))) == not is_final
    expect is_retried(finished(:exited(code), :failed(code))) == not (is_final or code == 137)
  }
}

test "every signal is retried, but for those that stop a job on purpose" {
  for signal in 1..=64 {
    is_final = signal is 1 | 2 | 3 | 13 | 15
    expect is_retried(finished(:killed(signal), :at_limit([:cpu]))) == not is_final
    expect is_retried(finished(:killed(signal), :killed(signal))) == not (is_final or signal == 9)
  }
}

test "a signal to the wrapper rules out a second attempt, even after a hit" {
  expect not is_retried(Finished { ..finished(:exited(1), :at_limit([:cpu])), was_signaled: true })
}

test "each limit is the higher of the class's and the existing one, which may be inherited" {
  expect second_limits(:failed(1), usual_class, Limits { memory: 200, files: 32 }, unlimited)
    == Limits { memory: 200, files: 64 }

  inherited = Inherited { ..unlimited, soft: Limits { memory: 50, files: 1024, cpu: 9000 } }
  expect second_limits(:failed(1), usual_class, Limits { cpu: 1000 }, inherited)
    == Limits { memory: 100, cpu: 1500 }
}

test "a limit that rounds to the same, or is held to the same hard limit, is no more" {
  first = finished(:exited(1))
  expect not is_retried(first, Limits { ..usual_class, cpu: 2000 })
  expect is_retried(first, Limits { ..usual_class, cpu: 2001 })

  files = each(63, 64, 65)
  inherited = Inherited { soft: Limits { files: 10 }, hard: Limits { files } }
  expect is_retried(first, Limits { ..usual_class, files: 900 }, inherited) == (files == 65)
}

test "a job that hit limits has to get more of one of those" {
  existing = Limits { ..usual_class, memory: 200 }
  expect not is_retried(finished(:exited(1), :at_limit([:files, :cpu])), existing)
  expect is_retried(finished(:exited(1), :at_limit([:memory, :cpu])), existing)
}
