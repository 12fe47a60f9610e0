import sim
import system { FakeDisk }
import tasks
import ./samples { ended, kills, numbers_in }

with Fs, Disk, FileInfo, FileControl = FakeDisk.new()

test "any run reads back as it was recorded" (run: Run) {
  record("h", run)
  expect load("h") == History { runs: [run] }
}

// Real records, with every outcome. The last job had no room to start.
const earlier_lines: List<Text> = [
  `{"kind":"flow","started":"2027-01-07T23:55:39.000Z","outcome":"succeeded","peaks":{"memory_bytes":2990080,"files":252,"cpu_ms":10},"limits":{"memory_bytes":1073741824,"files":20000,"cpu_ms":3600000}}`,
  `{"kind":"flow","started":"2027-01-07T23:55:40.000Z","outcome":"unmeasured","peaks":{"memory_bytes":471040,"files":252,"cpu_ms":10},"limits":{"files":20000}}`,
  `{"kind":"flow","started":"2027-01-07T23:55:40.000Z","outcome":{"failed":1},"peaks":{"memory_bytes":417792,"files":252,"cpu_ms":10},"limits":{"files":20000}}`,
  `{"kind":"flow","started":"2027-01-07T23:55:40.000Z","outcome":{"killed":9},"peaks":{"memory_bytes":2555904,"files":252,"cpu_ms":10},"limits":{"files":20000}}`,
  `{"kind":"flow","started":"2027-01-07T23:55:40.000Z","outcome":"interrupted","peaks":{"memory_bytes":2555904,"files":252,"cpu_ms":10},"limits":{"files":20000}}`,
  `{"kind":"flow","started":"2027-01-07T23:55:40.000Z","outcome":{"at_limit":["cpu"]},"peaks":{"memory_bytes":2654208,"files":252,"cpu_ms":1010},"limits":{"files":20000,"cpu_ms":1000}}`,
  `{"kind":"flow","started":"2027-01-07T23:55:41.000Z","outcome":{"at_limit":["memory"]},"peaks":{"memory_bytes":0,"files":0,"cpu_ms":10},"limits":{"memory_bytes":0,"files":64,"cpu_ms":1000}}`,
]

test "a history that an earlier version wrote still reads, and is written the same" {
  io.save("h", earlier_lines.join("\n"))
  expect load("h").runs.map(run => json.encode(run)) == earlier_lines
}

test "a line that was cut anywhere is never taken for a run, and costs no later one" {
  whole = json.encode(kills(1, 200)[0].last)
  io.save("h", whole[..each(1..whole.size)])
  record("h", ended(:succeeded, 7))
  expect load("h") == History { runs: [ended(:succeeded, 7)], damaged_lines: [1] }
}

test "only a run's limits may be missing or null, and no number is made up" (drawn: Run) {
  (id, retry_of) = (drawn.id.map(_ => Text("a")), drawn.retry_of.map(_ => Text("b")))
  for number in numbers_in(json.encode(Run { ..drawn, kind: "flow", id, retry_of })) {
    io.save("h", "{number.left_out()}\n{number.set_to("null")}\n")
    loaded = load("h")
    if number.before.contains(`"limits"`) {
      expect loaded.runs.map(run => json.encode(run)) == List.filled(2, number.left_out())
    } else {
      expect loaded == History { damaged_lines: [1, 2] }
    }
  }
}

test "a run that was recorded survives other writers, a failing disk and a power cut" {
  runs = [ended(:succeeded, 1), ended(:succeeded, 2), ended(:failed(1), 3)]
  prepare("h")
  were_recorded = simulate(() => tasks.map(runs, run => {
    record("h", run) catch _ { return false }
    true
  }))

  Disk.restart(Sim.below(9))

  // If nothing was recorded, the empty file may be gone too.
  found = (load("h") catch io.Error { reason: :missing, .. } { History {} }).runs
  for at, run in runs {
    copies = found.count(other => other == run)
    expect if were_recorded[at] { copies == 1 } else { copies <= 1 }
  }

  expect found.all(run => runs.has(run))
}

const old_flow = Cutoff { kind: "flow", before: Moment.epoch() + 1s }

fn recent(megabytes: samples.Modest) -> Run {
  Run { ..ended(:succeeded, megabytes), started: old_flow.before }
}

type Content = old_run | recent_run | other_kind | edited | cut | not_utf8 | blank

table LineEnd | text: Str {
  lf          | "\n"
  cr_lf       | "\r\n"
  padded      | " \t\n"
}

type Drawn = List<(Content, LineEnd)> where it.size <= 20

fn Content.bytes(self, megabytes: samples.Modest) -> List<u8> {
  old_line = json.encode(ended(:succeeded, megabytes))
  match self {
    :old_run => old_line.into_bytes()
    :recent_run => json.encode(recent(megabytes)).into_bytes()
    :other_kind => old_line.replace("flow", "flow2").into_bytes()
    :edited => concat([` { "note": 1.0, `, json.encode(recent(megabytes))[1..]])
    :cut => copy old_line.bytes[..70]
    :not_utf8 => concat([old_line, [0xff]])
    :blank => []
  }
}

test "forget keeps every other line byte for byte, and reads the lines as load does" (
  drawn: Drawn,
  has_mark: Bool,
  has_last_end: Bool,
) {
  var contents = List<u8>(), expected = List<u8>()
  for at, (content, end) in drawn {
    var line = content.bytes(at)
    if has_mark and at == 0 { line = concat(["\u{feff}", line]) }
    if has_last_end or at < drawn.size - 1 { line.extend(end.text) }
    contents.extend(line)
    if content is not :old_run { expected.extend(line) }
  }

  io.save("h", contents)
  damaged_lines = load("h").damaged_lines
  run_count = drawn.count(((content, _)) => content is :old_run)
  expect forget("h", old_flow) == Forgotten { run_count, damaged_lines }
  expect io.read("h") == expected
}

test "a history with nothing to forget isn't replaced" {
  record("h", recent(1))
  before = io.stat("h")
  expect forget("h", old_flow) == Forgotten {}
  expect io.stat("h") == before
}

test "a reader that waited while the history was replaced reads the new one" {
  record("h", ended(:succeeded, 1))
  _ = tasks.map([true, false], is_writer => if is_writer {
    _lock = open_locked("h", to_change: true)
    _ = tasks.sleep(2s)
    io.save("h", "")
  } else {
    _ = tasks.sleep(1s)
    expect load("h") == History {}
  })
}

type Action = add(Run) | remove(Run)

test "runs that are recorded or forgotten together stay so, despite a failing disk and a power cut" {
  (flow, surge) = (ended(:succeeded, 1), ended(:succeeded, 2, "surge"))
  io.save("h", [flow, recent(3), surge].map(run => "{json.encode(run)}\n").join(""))
  actions: List<Action> = [:remove(flow), :add(recent(4)), :remove(surge), :add(recent(5))]
  were_done = simulate(() => tasks.map(actions, action => {
    {
      match action {
        :add(run) => record("h", run)
        :remove(run) => _ = forget("h", Cutoff { ..old_flow, kind: run.kind })
      }
    } catch _ {
      return false
    }

    true
  }))

  Disk.restart(Sim.below(9))

  found = load("h").runs
  expect found.count(run => run == recent(3)) == 1
  for at, action in actions {
    (run, expected) = match action {
      :add(run) => (run, 1)
      :remove(run) => (run, 0)
    }

    copies = found.count(other => other == run)
    expect if were_done[at] { copies == expected } else { copies <= 1 }
  }
}
