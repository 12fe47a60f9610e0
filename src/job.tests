import exec { FakeExec, FakeStreams, Script, Scripts }
import sim
import sockets { FakeSignals }
import system { FakeDisk }
import unix { FakeProcess }

with Exec, Scripts = FakeExec.new(), Net = FakeStreams.new(), Signals = FakeSignals.new()
with Process = FakeProcess.new(), Fs, Disk, FileInfo, FileControl = FakeDisk.new()

// Puts a process in /proc, with a limit of 1,000 kB.
fn show(pid: Int, kilobytes: Int, children: Str = "") {
  status = "SigIgn:\t0000000000000000\nFDSize:\t64\nVmPeak:\t{kilobytes} kB\nVmHWM:\t1 kB\n"
  limits = "Max cpu time unlimited\nMax open files 1024\nMax address space 1024000\n"
  Fs.files["/proc/{pid}/limits"] = concat([limits])
  Fs.files["/proc/{pid}/stat"] = concat(["{pid} (sim) S 1 7 7 0 -1 0 5 5 0 0 1 1"])
  Fs.files["/proc/{pid}/status"] = concat([status])
  Fs.files["/proc/{pid}/task/{pid}/status"] = concat([status])
  Fs.files["/proc/{pid}/task/{pid}/children"] = concat([children])
  Fs.files["/proc/{pid}/task/{pid}/fd/0"] = []
}

// Runs a job that heeds no signal, reaches its limit at this age, and fails 5 ms later.
fn run_out_at(age: Duration) -> Run {
  sim.set_max_delay(0ms)  // Or each read of the fake /proc would take 2 ms.
  show(Process.pid(), 1)
  Exec.register("sim", Script { code: 1, steps: [:sleep(age + 5ms)], ignores_signals: true })
  sockets.receive_signals(passed_signals, signals => {
    tasks.all(
      () => run("flow", "sim", [], Limits {}, signals).run,
      () => {
        _ = tasks.sleep(age)
        pid = Exec.pid.calls[0].result else panic("the job has started")
        show(Process.pid(), 1, children: "{pid}")
        show(pid, 1000)
        _ = tasks.sleep(5ms)
        Fs.files["/proc/{pid}/task/{pid}/status"] = []
      },
    ).0
  })
}

test "a job that runs out of memory just after a warning has hit its limit" {
  if each(false, true) { Signals.after(100ms, :usr1) }
  expect run_out_at(107ms).outcome == :at_limit([:memory])
}

// Up to this age, looks are no more than 4 ms apart.
type YoungMs = Int where 0 <= it <= 400
type EarlierMs = Int where 0 <= it <= 60
type Warnings = List<(EarlierMs, Size)> where it.size <= 8

test "no signals hide a hit that a look would have seen" (age: YoungMs, warnings: Warnings) {
  for (earlier, pick) in warnings {
    Signals.after(max(age - earlier, 0) * 1ms, passed_signals[pick % passed_signals.size])
  }

  expect run_out_at(age * 1ms).outcome == :at_limit([:memory])
}

test "a signal is held for 20 ms, however long the pause between looks" {
  Signals.after(each(100ms, 1500ms), :usr1)
  tasks.all(
    () => { _ = run_out_at(2s) },
    () => {
      while not Signals.timed.is_empty() or not Signals.scheduled.is_empty() {
        _ = tasks.sleep(1ms)
      }

      _ = tasks.sleep(18ms)
      expect Exec.signals.is_empty()
      _ = tasks.sleep(3ms)
      expect Exec.signals == [:usr1]
    },
  )

  expect Exec.signals == [:usr1]
}

test "a signal while a launch is being prepared calls off a retry, and no other start" {
  is_retry = each(false, true)
  show(Process.pid(), 1)
  Fs.files["/proc/{Process.pid()}/status"] = concat(["SigIgn:\t0000000000001000\n"])
  Exec.register("/usr/bin/env", Script { code: 125, steps: [:sleep(2s)] })
  Exec.register("sim", Script {})
  Signals.after(1s, each(passed_signals))
  sockets.receive_signals(passed_signals, signals => {
    _ = run("flow", "sim", [], Limits {}, signals, is_retry) catch _ {}
  })

  expect Exec.calls.has(["sim"]) == not is_retry
}
