// The id that links a job's two attempts. It names the wrapper, so that `forget` can tell a second
// attempt that's still running from one that was called off.
import error
import unix
import uuid
import ./procfs

// A process ID may be used again, so the wrapper's start goes with it.
pub fn new() -> Text {
  pid = Process.pid()
  start = procfs.start_ticks(pid) else fail error.other("can't watch a job without /proc")
  "{uuid.v4(Random.bytes(16))}:{pid}:{start}"
}

// An id that an earlier version or a person wrote names no wrapper.
pub fn is_running(id: Str) -> Bool {
  [_, pid_digits, start_digits] = id.split(':').list() else return false
  (some(pid), some(start)) = (pid_digits.to_int(), start_digits.to_int()) else return false
  procfs.start_ticks(pid) == start
}
