// Tells a signal that was sent to the wrapper alone from one that was sent to its whole process
// group, which the job has had already. The signals themselves look the same, so this keeps an idle
// process in the group, and sees whether that got one too.
import exec
import unix
import ./procfs

// How long a signal that only the witness got is held against a later one, at least.
const memory = 250ms

const sleep_forever: List<Text> = ["/bin/sleep", "2000000000"]

// A process that blocks its signals shows them as pending. An env that's too old to block them
// exits, and then a plain process does nearly as well, by dying of its first one.
pub type Witness {
  process: exec.Child?,
  blocks_signals: Bool = true,
  noticed: Set<unix.SignalKind> = Set(),
  last_forgot: MonotonicTime,
}

// Without a witness, every signal is taken to be for the wrapper alone, so none is lost.
fn start(blocks_signals: Bool) -> exec.Child? {
  command = if blocks_signals {
    exec.any_program("/usr/bin/env", ["--block-signal"] + sleep_forever)
  } else {
    exec.any_program(sleep_forever[0], sleep_forever[1..])
  }

  options = exec.Start {
    group: :inherit,
    settings: [exec.unset("*")],
    limits: [exec.ResourceLimit { resource: :core, soft: 0, hard: 0 }],
  }

  if exec.start(command, options) is :started(child) { child } else { none }
}

// Call this after the job has started, or a signal that came between the two would be lost.
pub fn Witness.new() -> Witness {
  Witness { process: start(true), last_forgot: Clock.monotonic() }
}

pub fn Witness.has_pid(self, pid: Int) -> Bool {
  @process is some(child) and Exec.pid(child) == pid
}

fn pending(child: exec.Child) -> List<unix.SignalKind> {
  procfs.pending_signals(Exec.pid(child)) catch _ { [] }
}

// A pending signal can't be cleared, so a process that has one is replaced.
fn Witness.look(edit self) {
  child = @process.take() else return
  if Exec.has_ended(child) {
    if exec.wait_for_end(child) is :killed(number) {
      if unix.SignalKind.of_number(number) is some(signal) { @noticed.add(signal) }
      @process = start(@blocks_signals)
    } else if @blocks_signals {
      @blocks_signals = false
      @process = start(false)
    }
  } else if pending(child).is_empty() {
    @process = child
  } else {
    @process = start(@blocks_signals)
    @noticed.extend(pending(child))
    _ = exec.stop(child, :kill, 0s)
  }
}

// Returns those of the wrapper's signals that the witness got too.
pub fn Witness.confirm(edit self, received: [unix.SignalKind]) -> List<unix.SignalKind> {
  @look()
  shared = received.filter(signal => @noticed.has(signal))
  @noticed.retain(signal => not received.has(signal))
  shared
}

// Call this often, so that a signal that was meant for another process, as by `killall sleep`,
// can't hide a real one later.
pub fn Witness.forget_strays(edit self) {
  if Clock.monotonic() - @last_forgot < memory { return }
  @last_forgot = Clock.monotonic()
  @noticed.clear()
  @look()
}

// Waits for the process to end, or it might be left for init to reap.
pub fn Witness.dismiss(edit self) {
  if @process.take() is some(child) { _ = exec.stop(child, :kill, 0s) }
}
