import exec { FakeExec, FakeStreams, Script, Scripts }
import system { FakeDisk, FakeLog }
import unix { FakeProcess }

with Exec, Scripts = FakeExec.new(), Net = FakeStreams.new(), Log = FakeLog.new()
with Process = FakeProcess.new(), Fs, Disk, FileInfo, FileControl = FakeDisk.new()

// Returns the command that starts `sim -n`, if the wrapper ignores this set of signals.
fn started_ignoring(mask: Str) -> List<Text> {
  Fs.files["/proc/{Process.pid()}/status"] = concat(["SigIgn:\t{mask}\n"])
  Exec.register("sim", Script {})
  _ = start("sim", ["-n"], Limits {}, () => {})
  Exec.calls.last() else []
}

test "a job only goes through env if it has to" {
  Exec.register("/usr/bin/env", Script {})
  expect started_ignoring("0000000000000007") == ["sim", "-n"]
  expect started_ignoring("0000000001001007")
    == ["/usr/bin/env", "--ignore-signal=PIPE,XFSZ", "--", "sim", "-n"]
}

test "a job still runs, with a warning, if env is too old" {
  Exec.register("/usr/bin/env", Script { code: 125 })
  expect started_ignoring("0000000000001000") == ["sim", "-n"]
  expect Log.lines
    == ["rightsize: the job won't ignore PIPE, since that takes GNU env 8.31 or later"]
}

test "the soft limits that a job inherits are a child's, and not the wrapper's" {
  Process.limits[:files] = (500, 500)
  Process.limits[:cpu] = (7, 9)
  shown = "Max cpu time 7 9\nMax open files 300 500\nMax address space unlimited unlimited\n"
  Exec.register("/bin/cat", Script { steps: [:stdout(shown)] })
  expect inherited()
    == Inherited { soft: Limits { files: 300, cpu: 7000 }, hard: Limits { files: 500, cpu: 9000 } }
}
