// Starts a job under its limits, and watches it until it ends.
import error
import exec
import sockets
import tasks
import unix
import ./amounts { Limit, Limits }
import ./launch
import ./meter { Ending, Meter }
import ./procfs
import ./runs { Kind, Run }
import ./witness { Witness }

const longest_pause = 20ms
const resting_pause = 1s
const leftover_grace = 1s

// A service manager signals a job's processes one at a time, starting with the wrapper.
const sender_grace = 20ms

// A scheduler may warn a job with any signal. One that ended the wrapper would kill the job with
// it.
pub const passed_signals: List<unix.SignalKind> = unix.SignalKind.all.filter(signal => {
  signal.can_be_received and signal is not :chld | :cont | :tstp | :winch
})

// `was_signaled` is true if the wrapper got a signal, which the outcome of a hit doesn't show.
pub data Finished { run: Run, ending: Ending, was_signaled: Bool }

// Any signals that follow it wait in the queue, and are passed on with it.
data HeldSignal { first: unix.SignalKind, until: MonotonicTime }

type Watcher {
  meter: Meter,
  main: Int,
  // The children that this process had before the job, such as a shell's `>(tee log)`.
  bystanders: Set<Int>,
  is_retry: Bool,
  witness: Witness,
  held: HeldSignal? = none,
  last_sample_began: MonotonicTime,
}

// Those of these processes that are still there, and their descendants.
fn families(take waiting: List<Int>) -> Set<Int> {
  var found = Set<Int>()
  while waiting.pop() is some(pid) {
    // One that can't be read is still there, though its children are unknown.
    process = (procfs.snapshot(pid) catch _ { procfs.Snapshot {} }) else continue
    if found.add(pid) { waiting.extend(process.children) }
  }

  found
}

// Shows the meter each of the job's processes. Returns true if any is still running.
fn Watcher.sample(edit self) -> Bool {
  since = replace(edit @last_sample_began, Clock.monotonic())

  // What the first attempt left running may leave orphans, which would pass for this one's.
  if @is_retry { @bystanders = families(@bystanders.keys()) }

  var waiting: List<Int> = [Process.pid()]
  var visited = copy @bystanders, is_running = false
  while waiting.pop() is some(pid) {
    if not visited.add(pid) or @witness.has_pid(pid) { continue }
    found = procfs.snapshot(pid) catch _ {
      @meter.note_gap()
      continue
    }

    process = found else continue
    waiting.extend(process.children)
    if pid == Process.pid() { continue }
    if pid == @main { @meter.add_main(process) } else { @meter.add_helper(process) }
    if process.is_running { is_running = true }
  }

  @meter.add_unseen_time((Clock.monotonic() - since).ms() * Process.cpus().size)
  is_running
}

// Waits for one of the job's processes that has ended, and notes what the kernel says that it used.
fn Watcher.reap(edit self, child: exec.Child) -> exec.StopResult {
  if Exec.resource_usage(child) is :ok(user_micros, kernel_micros, resident_peak) {
    @meter.add_family_time((user_micros + kernel_micros) / 1000)
    if resident_peak is some(bytes) { @meter.add_resident_peak(bytes) }
  }

  exec.wait_for_end(child)
}

// Each orphan that has exited holds a process ID until it's waited for.
fn Watcher.reap_orphans(edit self) {
  :ok(pids) = Exec.unreaped() else return
  for pid in pids {
    :ok(orphan) = Exec.take_adopted(pid) else continue

    // Once a bystander is gone, a helper may be given its process ID.
    _ = if @bystanders.swap_remove(pid) { exec.wait_for_end(orphan) } else { @reap(orphan) }
  }
}

// This doesn't wait, since the job may hit a limit while its signal is held.
fn Watcher.hold_next_signal(edit self, signals: sockets.SignalQueue) {
  first = signals.next(wait: 0s) else return @witness.forget_strays()
  @meter.note_interruption()
  @held = HeldSignal { first, until: Clock.monotonic() + sender_grace }
}

// The job gets each signal once, since a second one could cut its cleanup short.
fn Watcher.pass_on_signals(edit self, signals: sockets.SignalQueue, child: exec.Child) {
  HeldSignal { first, until } = @held else return @hold_next_signal(signals)
  if Clock.monotonic() < until { return }
  @held = none

  var received: List<unix.SignalKind> = [first]
  while signals.next(wait: 0s) is some(signal) { received.push(signal) }

  // A job such as `timeout` leaves the group, and then misses what's sent to it.
  is_in_group = (procfs.group(@main) catch _ { 0 }) == Process.identity().process_group
  sent_to_group = @witness.confirm(received)
  for signal in received {
    if is_in_group and sent_to_group.has(signal) { continue }
    if Exec.signal(child, signal, false) is :failed(reason) {
      Log.line("rightsize: couldn't pass a signal on to the job: {reason}")
    }
  }
}

// A young job is sampled most often, since it may be a short one. However many processes a job has,
// sampling them takes no more than about a twentieth of a core.
fn pause(age: Duration, last_sample_took: Duration) -> Duration {
  max((age / 100).clamp(1ms, longest_pause), last_sample_took * 20)
}

expect pause(0s, 10us) == 1ms
expect pause(1h, 10us) == 20ms
expect pause(1h, 5ms) == 100ms

fn processor_time() -> Duration { Process.read_clock(:thread) / 1000 * 1us }

// The main process isn't reaped until after the last sample, which so has all of its time.
// An inherited limit on processor time binds the wrapper too, and the job would die with it. So it
// stops sampling once it has used half of `own_limit`.
fn Watcher.watch(edit self, child: exec.Child, signals: sockets.SignalQueue, own_limit: Limit?) {
  began = Clock.monotonic()
  loop {
    has_ended = Exec.has_ended(child)
    before = processor_time()
    is_resting = own_limit is some(limit) and before.ms() > limit / 2
    if is_resting { @meter.note_gap() } else { _ = @sample() }
    @reap_orphans()

    took = processor_time() - before
    var wait = if is_resting { resting_pause } else { pause(Clock.monotonic() - began, took) }
    if @held is some(held) { wait = (held.until - Clock.monotonic()).clamp(0s, wait) }
    _ = tasks.limit_waits(wait, () => Exec.wait_without_reaping(child))
    @pass_on_signals(signals, child)
    if has_ended { return }
  }
}

// Helpers that outlast the job for long are left to run, and their peaks stay unknown.
fn Watcher.watch_leftovers(edit self) {
  deadline = Clock.monotonic() + leftover_grace
  while @sample() {
    if Clock.monotonic() >= deadline { return @meter.note_gap() }
    _ = tasks.sleep(longest_pause)
  }
}

pub fn fail_if_signaled(signals: sockets.SignalQueue) {
  if signals.next(wait: 0s) is some(signal) {
    fail error.other("the wrapper got SIG{signal.name.upper_ascii()}")
  }
}

// `signals` has to be receiving `passed_signals`. A retry doesn't start if one has come.
pub fn run(
  kind: Kind,
  program: Setting,
  arguments: [Text],
  limits: Limits,
  signals: sockets.SignalQueue,
  is_retry: Bool = false,
) -> Finished {
  // Any look may find a process gone because of a signal, so signals are read after the last one.
  claim after Watcher.sample(_) returned _ { sockets.SignalQueue.next called }
  claim if is_retry and succeeds { fail_if_signaled returned _ }

  // A helper whose parent exits then stays below this process, where it's still sampled.
  if Exec.adopt_orphans() is :failed(reason) { fail error.other("can't watch a job: {reason}") }
  me = procfs.snapshot(Process.pid()) else fail error.other("can't watch a job without /proc")

  started = Clock.now().round_down(1s)
  launched = Clock.monotonic()
  child = launch.start(program, arguments, limits, () => if is_retry { fail_if_signaled(signals) })
  var watcher = Watcher {
    meter: Meter.new(),
    main: Exec.pid(child),
    bystanders: Set.of(me.children),
    is_retry,
    witness: Witness.new(),
    last_sample_began: launched,
  }

  watcher.watch(child, signals, me.limits.cpu)
  watcher.witness.dismiss()
  watcher.watch_leftovers()
  if signals.next(wait: 0s) is not none { watcher.meter.note_interruption() }
  watcher.reap_orphans()

  ending: Ending = match watcher.reap(child) {
    :exited(code) => :exited(code)
    :killed(signal) => :killed(signal)
    :gone | :timed_out => panic("the job has ended, and nothing else waits for it")
  }

  was_signaled = watcher.meter.was_interrupted
  Finished { run: watcher.meter.finish(kind, started, ending), ending, was_signaled }
}
