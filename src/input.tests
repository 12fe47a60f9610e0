import exec { FakeExec, FakeStreams, Script, Scripts }
import system { FakeDisk }
import unix { FakeProcess }

with Exec, Scripts = FakeExec.new(), Net = FakeStreams.new()
with Process = FakeProcess.new(), Fs, Disk, FileInfo, FileControl = FakeDisk.new()

// Returns why input that's at this offset can't be put back at byte 6.
fn refusal(offset: Int) -> Text? {
  Fs.files["/proc/{Process.pid()}/fdinfo/0"] = concat(["pos:\t{offset}\nflags:\t0100000\n"])
  Mark.offset(6).restore() catch e { return "{e}" }
  none
}

test "input that hasn't moved needs no perl" { expect refusal(6) is none }

test "input that has moved isn't taken to be back if perl is missing, or does nothing" {
  expect refusal(18) == `standard input wasn't put back: "/usr/bin/perl": no such file or folder`
  Exec.register("/usr/bin/perl", Script {})
  expect refusal(18) == "standard input wasn't put back: it isn't at byte 6"
}
