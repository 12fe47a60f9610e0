import system { FakeDisk }

const limits = """
  Limit                     Soft Limit           Hard Limit           Units
  Max cpu time              60                   65                   seconds
  Max open files            1024                 20000                files
  Max address space         unlimited            unlimited            bytes
  """

// Process 7, whose name tries to pass for the fields that follow it.
fn disk(files: [(Str, Str)]) -> FakeDisk {
  var made = FakeDisk.new()
  made.files["/proc/7/limits"] = copy limits.bytes
  made.files["/proc/7/stat"] = copy "7 (a) S 1 (b) S 1 7 7 0 -1 0 5 5 0 0 120 30 900 900 20".bytes
  for (path, text) in files { made.files["/proc/7/task/{path}"] = copy text.bytes }
  made
}

const running =
  "Name:\tVmPeak: 1\nFDSize:\t64\nVmPeak:\t    3060 kB\nVmSize:\t    2000 kB\nVmHWM:\t900 kB\n"

const exited = "Name:\tsim\nFDSize:\t0\n"

test "a running process"
    with Fs, Disk, FileInfo, FileControl = disk([
      ("7/status", running),
      ("7/children", "11 12 "),
      ("7/fd/0", ""),
      ("7/fd/9", ""),
      ("7/fd/40", ""),
      ("8/children", "13 "),
    ]) {
  expect snapshot(7) == Snapshot {
    usage: Amounts { memory: 3060 * 1024, files: 41, cpu: 1510 },
    resident_peak: 900 * 1024,
    open_files: 3,
    table_size: 64,
    limits: Limits { files: 1024, cpu: 60_000 },
    children: [11, 12, 13],
  }

  expect snapshot(99) is none
  expect group(7) == 7
}

test "a process whose first thread has exited"
    with Fs, Disk, FileInfo, FileControl = disk([
      ("7/status", exited),
      ("7/children", ""),
      ("8/status", running),
      ("8/children", ""),
      ("8/fd/2", ""),
    ]) {
  expect snapshot(7)?.usage == Amounts { memory: 3060 * 1024, files: 3, cpu: 1510 }
}

test "a process that has exited still has its time"
    with Fs, Disk, FileInfo, FileControl = disk([("7/status", exited), ("7/children", "")]) {
  expect snapshot(7)?.usage == Amounts { ..Amounts.zero(), cpu: 1510 }
  expect snapshot(7)?.is_running == false
}

test "a running process whose descriptors can't be listed isn't taken for one that has none"
    with Fs, Disk, FileInfo, FileControl = disk([("7/status", running), ("7/children", "")]) {
  expect snapshot(7) fails io.Error { .. }
}

test "a limit that no run could reach is none" {
  expect soft_limit("Max cpu time 18446744073709551614 unlimited", "Max cpu time", 1000) is none
}

test "a set of signals is read from its lowest bit to its highest"
    with Fs, Disk, FileInfo, FileControl = FakeDisk.new() {
  Fs.files["/proc/7/status"] = copy "SigBlk:\t0000000000000800\nSigIgn:\t8000000001001001\n".bytes
  expect ignored_signals(7) == [:hup, :pipe, :xfsz, :rt30]
}
