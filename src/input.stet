// Puts standard input back for a second attempt. It moves the position that the job and its caller
// share, since a file that was opened again would have its own.
import error
import exec
import io
import system
import unix
import ./procfs

// Where standard input stood. Stet can only move in a file that was at its start, and is only open
// for reading. Any other has an `offset`.
pub type Mark = device | start(io.File) | offset(Size)

// Fails if the input can't be read twice.
pub fn mark() -> Mark {
  kind = io.stat("/dev/stdin")?.kind else fail error.other("--retry needs /dev/stdin")
  if kind is :pipe | :socket {
    fail error.other(
      "--retry can't repeat input from a {kind}. Redirect it from a file, or add < /dev/null"
    )
  }

  if kind is not :file { return :device }
  file = io.open_stdin() else return :offset(procfs.input_offset(Process.pid()))
  go_to_start(file)  // Opening it has used it up.
  :start(file)
}

pub fn Mark.restore(self) {
  match self {
    :device => {}
    :start(file) => go_to_start(file)
    :offset(offset) => if not is_at(offset) { go_to(offset) }
  }
}

fn is_at(offset: Size) -> Bool { procfs.input_offset(Process.pid()) == offset }

fn go_to_start(file: io.File) {
  if Exec.from_file(file.handle, 0) is :failed(reason) { fail not_restored("{reason}") }
}

// Neither sh nor coreutils can move backward in a file.
fn go_to(offset: Size) {
  seek = exec.any_program("/usr/bin/perl", ["-e", "sysseek(STDIN, {offset}, 0)"])
  options = exec.Start { input: :inherit, settings: [exec.unset("*")] }
  _ = exec.run(seek, options, timeout: 30s) catch e { fail not_restored("{e}") }
  if not is_at(offset) { fail not_restored("it isn't at byte {offset}") }
}

fn not_restored(reason: Str) -> error.Error {
  error.other("standard input wasn't put back: {system.unquoted_line(reason)}")
}
