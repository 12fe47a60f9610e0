import sim
import system { FakeDisk }
import tasks
import ./samples { ended, kills, numbers_in }

with Fs, Disk, FileInfo, FileControl = FakeDisk.new()

test "any run reads back as it was recorded" (run: Run) {
  record("h", run)
  expect load("h") == History { runs: [run] }
}

test "a line that was cut anywhere is never taken for a run, and costs no later one" {
  whole = json.encode(kills(1, 200)[0])
  io.save("h", whole[..each(1..whole.size)])
  record("h", ended(:succeeded, 7))
  expect load("h") == History { runs: [ended(:succeeded, 7)], damaged_lines: [1] }
}

test "only a run's limits may be missing or null, and no number is made up" (drawn: Run) {
  for number in numbers_in(json.encode(Run { ..drawn, kind: "flow" })) {
    io.save("h", "{number.left_out()}\n{number.set_to("null")}\n")
    loaded = load("h")
    if number.before.contains(`"limits"`) {
      expect loaded.runs.map(run => json.encode(run)) == List.filled(2, number.left_out())
    } else {
      expect loaded == History { damaged_lines: [1, 2] }
    }
  }
}

test "a run that was recorded survives other writers, a failing disk and a power cut" {
  runs = [ended(:succeeded, 1), ended(:succeeded, 2), ended(:failed(1), 3)]
  prepare("h")
  were_recorded = simulate(() => tasks.map(runs, run => {
    record("h", run) catch _ { return false }
    true
  }))

  Disk.restart(Sim.below(9))

  // If nothing was recorded, the empty file may be gone too.
  found = (load("h") catch io.Error { reason: :missing, .. } { History {} }).runs
  for at, run in runs {
    copies = found.count(other => other == run)
    expect if were_recorded[at] { copies == 1 } else { copies <= 1 }
  }

  expect found.all(run => runs.has(run))
}
