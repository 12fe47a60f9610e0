import system { FakeDisk }

test "an id is only running while the process that it names is"
    with Fs, Disk, FileInfo, FileControl = FakeDisk.new() {
  Fs.files["/proc/7/stat"] = copy "7 (a) S 1 7 7 0 -1 0 5 5 0 0 120 30 9 9 20 0 1 0 4321 8".bytes
  Fs.files["/proc/7/status"] = copy "VmPeak:\t3060 kB\n".bytes
  expect is_running("a:7:4321")
  for id in ["a:7:4320", "a:8:4321", "a:-7:4321", "a:7:", "a:8:x", "a", ""] {
    expect not is_running(id)
  }

  Fs.files["/proc/7/status"] = copy "State:\tZ (zombie)\n".bytes
  expect not is_running("a:7:4321")
}
