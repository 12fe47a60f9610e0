import ./samples { ended }

fn started_at(ms: Int, kind: Kind = "flow") -> Run {
  Run { ..ended(:succeeded, 1, kind), started: Moment.from_ms(ms) }
}

const flow_before_10 = Cutoff { kind: "flow", before: Moment.from_ms(10) }

test "a run goes if it's of exactly that kind and started earlier, wherever it stands" {
  expect select([], flow_before_10) == Selection {}
  expect select([9, 10, 11, -5].map(ms => started_at(ms)), flow_before_10)
    == Selection { is_forgotten: [true, false, false, true], run_count: 2 }
  expect select([started_at(9, each("flow2", "Flow", "flo", "flow "))], flow_before_10)
    == Selection { is_forgotten: [false] }
}

test "a pair goes as one run, or stays whole, even if the clock was set back between its lines" {
  (first, second) = (each(9, 10), each(9, 10))
  lines = [Run { ..started_at(first), id: "a" }, Run { ..started_at(second), retry_of: "a" }]
  expect select(lines, flow_before_10) == match (first, second) {
    (9, 9) => Selection { is_forgotten: [true, true], run_count: 1 }
    else => Selection { is_forgotten: [false, false] }
  }
}

test "an attempt with no partner goes like any other run" {
  lines = [Run { ..started_at(1), id: "a" }, Run { ..started_at(2), retry_of: "b" }]
  expect select(lines, flow_before_10) == Selection { is_forgotten: [true, true], run_count: 2 }
}

test "a running job's first attempt stays until its second is recorded" {
  lines = [Run { ..started_at(1), id: "a" }, Run { ..started_at(2), retry_of: "a" }]
  running_ids = Set.of([Text("a")])
  expect select(lines[..1], flow_before_10, running_ids) == Selection { is_forgotten: [false] }
  expect select(lines, flow_before_10, running_ids).is_forgotten == [true, true]
}

type Name = flow | surge
type Start = Int where 8 <= it <= 11
type Drawn = List<(Name, Start, Name?, Name?)> where it.size <= 40

test "the runs that stay are paired as they were, however kinds and ids repeat" (drawn: Drawn) {
  lines = List.filled_by(drawn.size, at => {
    (kind, ms, id, retry_of) = drawn[at]
    started = Moment.from_ms(ms)
    Run { ..ended(:succeeded, at, kind.name), started, id: id?.name, retry_of: retry_of?.name }
  })

  selection = select(lines, flow_before_10)
  var kept = List<Run>()
  for at, line in lines {
    if not selection.is_forgotten[at] { kept.push(line) }
  }

  counted = pairs.join(lines)
  expected = counted.filter(run => {
    run.last.kind != "flow"
      or run.last.started.ms() >= 10
      or (run.first is some(first) and first.started.ms() >= 10)
  })

  expect pairs.join(kept) == expected
  expect selection.run_count == counted.size - expected.size
}
