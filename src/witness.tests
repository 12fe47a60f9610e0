import exec { FakeExec, FakeStreams, Script, Scripts }
import system { FakeDisk }
import tasks

with Exec, Scripts = FakeExec.new(), Net = FakeStreams.new()
with Fs, Disk, FileInfo, FileControl = FakeDisk.new()

test "if env is too old to block signals, a plain process shows them by dying" {
  Exec.register("/usr/bin/env", Script { code: 125 })
  Exec.register("/bin/sleep", Script { steps: [:sleep(1h)] })
  var witness = Witness.new()
  _ = tasks.sleep(1s)
  witness.forget_strays()

  for _ in 0..2 {
    expect witness.process is some(child) and Exec.signal(child, :int, false) is :done
    _ = tasks.sleep(20ms)
    expect witness.confirm([:int, :term]) == [:int]
    expect witness.confirm([:int]).is_empty()
  }
}

test "with no witness, every signal is passed on" {
  var witness = Witness.new()
  expect witness.confirm([:int, :term]).is_empty()
}
