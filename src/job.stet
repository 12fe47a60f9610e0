// Starts a job under its limits, and watches it until it ends.
import exec
import system
import tasks
import unix
import ./amounts { Limit, Limits, Resource, ms_per_second }
import ./meter { Ending, Meter }
import ./procfs
import ./runs { Kind, Run }

// How long a job has to save its work between SIGXCPU and SIGKILL, in seconds of processor time.
const cpu_grace = 5

pub type NotStarted = not_runnable | failed(system.FsError)
pub data Finished { run: Run, ending: Ending }

table kernel_name(resource: Resource) -> unix.Resource {
  :memory => :memory
  :files  => :files
  :cpu    => :cpu
}

// A job is held to a hard limit that it inherits, even if it asks for more.
fn kernel_limit(resource: Resource, limit: Limit) -> exec.ResourceLimit {
  name = kernel_name(resource)
  :ok(_, ceiling) = Process.resource_limit(name) else panic("Linux has all three limits")
  (soft, grace) = if resource is :cpu {
    (limit.ceil_div(ms_per_second), cpu_grace)
  } else {
    (limit, 0)
  }

  if soft > ceiling {
    Log.line("rightsize: the job is held to the hard limit on {name} that it inherits")
  }

  exec.ResourceLimit { resource: name, soft: min(soft, ceiling), hard: min(soft + grace, ceiling) }
}

fn start(program: Setting, arguments: [Text], limits: Limits) -> exec.Child {
  options = exec.Start {
    input: :inherit,
    output: :inherit,
    error: :inherit,
    group: :inherit,
    passes_inherited_fds: true,
    limits: Resource.all.filter_map(resource => kernel_limit(resource, try limits.get(resource))),
  }

  match exec.start(exec.any_program(program, arguments), options) {
    :started(child) => child
    :not_runnable => fail NotStarted.not_runnable
    :failed(reason) => fail NotStarted.failed(reason)
  }
}

// Shows the meter every process that's below this one.
fn sample(edit meter: Meter, main: Int) {
  me = Process.pid()
  var waiting: List<Int> = [me]
  var visited = Set<Int>()
  while waiting.pop() is some(pid) {
    if not visited.add(pid) { continue }
    found = procfs.snapshot(pid) catch _ {
      meter.note_gap()
      continue
    }

    process = found else continue
    waiting.extend(process.children)
    if pid == main { meter.add_main(process) } else if pid != me { meter.add_helper(process) }
  }
}

// A young job is sampled most often, since it may be a short one. However many processes a job has,
// sampling them takes no more than about a twentieth of a core.
fn pause(age: Duration, last_sample_took: Duration) -> Duration {
  max((age / 100).clamp(1ms, 20ms), last_sample_took * 20)
}

expect pause(0s, 10us) == 1ms
expect pause(1h, 10us) == 20ms
expect pause(1h, 5ms) == 100ms

fn processor_time() -> Duration { Process.read_clock(:thread) / 1000 * 1us }

// The main process isn't reaped until after the last sample, which so has all of its time.
fn watch(edit meter: Meter, child: exec.Child) {
  main = Exec.pid(child)
  began = Clock.monotonic()
  loop {
    has_ended = Exec.has_ended(child)
    before = processor_time()
    sample(edit meter, main)
    if has_ended { return }
    wait = pause(Clock.monotonic() - began, processor_time() - before)
    _ = tasks.limit_waits(wait, () => Exec.wait_without_reaping(child))
  }
}

pub fn run(kind: Kind, program: Setting, arguments: [Text], limits: Limits) -> Finished {
  started = Clock.now().round_down(1s)
  child = start(program, arguments, limits)
  var meter = Meter.new()
  watch(edit meter, child)
  if Exec.resource_usage(child) is :ok(_, _, some(bytes)) { meter.add_resident_peak(bytes) }

  ending: Ending = match exec.wait_for_end(child) {
    :exited(code) => :exited(code)
    :killed(signal) => :killed(signal)
    :gone | :timed_out => panic("the job has ended, and nothing else waits for it")
  }

  Finished { run: meter.finish(kind, started, ending), ending }
}
