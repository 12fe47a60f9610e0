import ./amounts { Amounts, Limits, mebibyte }
import ./runs { Outcome }
import ./samples { alone, ended, kills, pair }

test "a pair is a success if its second attempt is, and otherwise a hit if either was" {
  outcomes: List<Outcome> = [
    :succeeded,
    :at_limit([:cpu]),
    :failed(1),
    :killed(9),
    :interrupted,
    :unmeasured,
  ]
  (first, second) = (each(0..outcomes.size), each(0..outcomes.size))
  run = pair(ended(outcomes[first], 1), ended(outcomes[second], 1))
  expect (run.is_success(), run.is_hit()) == match (first, second) {
    (_, 0) => (true, false)
    (1, _) | (_, 1) => (false, true)
    else => (false, false)
  }
}

test "a pair has the higher of each peak, and needed more than any limit that either hit" {
  second = Run {
    ..ended(:at_limit([:cpu]), 0),
    peaks: Amounts { memory: mebibyte, files: 7, cpu: 950 },
    limits: Limits { cpu: 1000 },
  }

  run = pair(kills(1, 100)[0].last, second)
  expect run.peaks() == Amounts { memory: 90 * mebibyte, files: 7, cpu: 950 }
  expect run.demand() == Amounts { memory: 100 * mebibyte + 1, files: 7, cpu: 1001 }
}

// The ticket's rule, word for word.
fn join_slowly(lines: [Run]) -> List<CountedRun> {
  var counted = List<CountedRun>()
  for line in lines {
    nearest = counted.find_last_where(earlier => {
      earlier.first is none and earlier.last.kind == line.kind and earlier.last.id == line.retry_of
    })

    if line.retry_of is not none and nearest is some(at) {
      first = counted.remove(at).last
      counted.push(pair(first, line))
    } else {
      counted.push(alone(line))
    }
  }

  counted
}

type Name = a | b
type Drawn = List<(Name, Name?, Name?)> where it.size <= 40

test "lines pair as in a plain model, however their kinds and ids repeat" (drawn: Drawn) {
  lines = List.filled_by(drawn.size, at => {
    (kind, id, retry_of) = drawn[at]
    Run { ..ended(:succeeded, at, kind.name), id: id?.name, retry_of: retry_of?.name }
  })

  expect join(lines) == join_slowly(lines)
}

test "a repeated id pairs from the inside out, and a spare second attempt stands alone" {
  firsts = [1, 2].map(size => Run { ..ended(:failed(1), size), id: "a" })
  seconds = [3, 4, 5].map(size => Run { ..ended(:succeeded, size), retry_of: "a" })
  expect join(firsts + seconds)
    == [pair(firsts[1], seconds[0]), pair(firsts[0], seconds[1]), alone(seconds[2])]
  expect join(seconds + firsts).size == 5
}
