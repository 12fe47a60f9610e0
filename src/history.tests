import sim
import system { FakeDisk }
import tasks
import ./samples { ended, kills, numbers_in }

with Fs, Disk, FileInfo, FileControl = FakeDisk.new()

test "any run reads back as it was recorded" (run: Run) {
  record("h", run)
  expect load("h") == History { runs: [run] }
}

// Real records, with every outcome. The last job had no room to start.
const earlier_lines: List<Text> = [
  `{"kind":"flow","started":"2027-01-07T23:55:39.000Z","outcome":"succeeded","peaks":{"memory_bytes":2990080,"files":252,"cpu_ms":10},"limits":{"memory_bytes":1073741824,"files":20000,"cpu_ms":3600000}}`,
  `{"kind":"flow","started":"2027-01-07T23:55:40.000Z","outcome":"unmeasured","peaks":{"memory_bytes":471040,"files":252,"cpu_ms":10},"limits":{"files":20000}}`,
  `{"kind":"flow","started":"2027-01-07T23:55:40.000Z","outcome":{"failed":1},"peaks":{"memory_bytes":417792,"files":252,"cpu_ms":10},"limits":{"files":20000}}`,
  `{"kind":"flow","started":"2027-01-07T23:55:40.000Z","outcome":{"killed":9},"peaks":{"memory_bytes":2555904,"files":252,"cpu_ms":10},"limits":{"files":20000}}`,
  `{"kind":"flow","started":"2027-01-07T23:55:40.000Z","outcome":"interrupted","peaks":{"memory_bytes":2555904,"files":252,"cpu_ms":10},"limits":{"files":20000}}`,
  `{"kind":"flow","started":"2027-01-07T23:55:40.000Z","outcome":{"at_limit":["cpu"]},"peaks":{"memory_bytes":2654208,"files":252,"cpu_ms":1010},"limits":{"files":20000,"cpu_ms":1000}}`,
  `{"kind":"flow","started":"2027-01-07T23:55:41.000Z","outcome":{"at_limit":["memory"]},"peaks":{"memory_bytes":0,"files":0,"cpu_ms":10},"limits":{"memory_bytes":0,"files":64,"cpu_ms":1000}}`,
]

test "a history that an earlier version wrote still reads, and is written the same" {
  io.save("h", earlier_lines.join("\n"))
  expect load("h").runs.map(run => json.encode(run)) == earlier_lines
}

test "a line that was cut anywhere is never taken for a run, and costs no later one" {
  whole = json.encode(kills(1, 200)[0].last)
  io.save("h", whole[..each(1..whole.size)])
  record("h", ended(:succeeded, 7))
  expect load("h") == History { runs: [ended(:succeeded, 7)], damaged_lines: [1] }
}

test "only a run's limits may be missing or null, and no number is made up" (drawn: Run) {
  (id, retry_of) = (drawn.id.map(_ => Text("a")), drawn.retry_of.map(_ => Text("b")))
  for number in numbers_in(json.encode(Run { ..drawn, kind: "flow", id, retry_of })) {
    io.save("h", "{number.left_out()}\n{number.set_to("null")}\n")
    loaded = load("h")
    if number.before.contains(`"limits"`) {
      expect loaded.runs.map(run => json.encode(run)) == List.filled(2, number.left_out())
    } else {
      expect loaded == History { damaged_lines: [1, 2] }
    }
  }
}

test "a run that was recorded survives other writers, a failing disk and a power cut" {
  runs = [ended(:succeeded, 1), ended(:succeeded, 2), ended(:failed(1), 3)]
  prepare("h")
  were_recorded = simulate(() => tasks.map(runs, run => {
    record("h", run) catch _ { return false }
    true
  }))

  Disk.restart(Sim.below(9))

  // If nothing was recorded, the empty file may be gone too.
  found = (load("h") catch io.Error { reason: :missing, .. } { History {} }).runs
  for at, run in runs {
    copies = found.count(other => other == run)
    expect if were_recorded[at] { copies == 1 } else { copies <= 1 }
  }

  expect found.all(run => runs.has(run))
}
