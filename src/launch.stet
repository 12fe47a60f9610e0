// Starts a job under its limits, with as much as possible of what the wrapper inherited.
import error
import exec
import system
import unix
import ./amounts { Limit, Limits, Resource, cpu_grace, ms_per_second }
import ./procfs

// Stet gives these their default action in every child. systemd ignores SIGPIPE in its services.
const reset_signals: List<unix.SignalKind> = [:pipe, :xfsz]

pub type NotStarted = not_runnable | failed(system.FsError)

pub NotStarted is Shown {
  fn text(self) -> LogLine {
    match self {
      :not_runnable => "it isn't a program"
      :failed(cause) => "{cause}"
    }
  }
}

table kernel_name(resource: Resource) -> unix.Resource {
  :memory => :memory
  :files  => :files
  :cpu    => :cpu
}

// The limits that a job gets if it asks for none, and the most that it can get.
pub data Inherited { soft: Limits, hard: Limits }

pub fn inherited() -> Inherited {
  // Stet raises this program's soft limit on descriptors, so only a child shows the original.
  answer = exec.run(exec.any_program("/bin/cat", ["/proc/self/limits"]), timeout: 30s)
  shown = answer.output_if_ok() else fail error.other("can't read the limits that it inherits")
  hard = Limits {
    memory: Limit.of(hard_limit(:memory)),
    files: Limit.of(hard_limit(:files)),
    cpu: Limit.of(i128(hard_limit(:cpu)) * ms_per_second),
  }

  Inherited { soft: procfs.parse_limits(shown), hard }
}

fn hard_limit(name: unix.Resource) -> Int {
  :ok(_, hard) = Process.resource_limit(name) else panic("Linux has all three limits")
  hard
}

// A job is held to a hard limit that it inherits, even if it asks for more.
fn kernel_limit(resource: Resource, limit: Limit) -> exec.ResourceLimit {
  name = kernel_name(resource)
  ceiling = hard_limit(name)
  (soft, grace) = if resource is :cpu {
    (limit.ceil_div(ms_per_second), cpu_grace)
  } else {
    (limit, 0)
  }

  if soft > ceiling {
    Log.line("rightsize: the job is held to the hard limit on {name} that it inherits")
  }

  exec.ResourceLimit { resource: name, soft: min(soft, ceiling), hard: min(soft + grace, ceiling) }
}

// GNU's env has had its options for signals since version 8.31.
fn env_accepts(option: Text) -> Bool {
  answer = exec.run(exec.any_program("/usr/bin/env", [option, "--version"]), timeout: 30s) catch _ {
    return false
  }

  answer.output_if_ok() is not none
}

// Stet can't have a child ignore a signal, so a job that should is started by env, which does that
// and then becomes the job.
fn command_for(program: Setting, arguments: [Text]) -> Command {
  direct = exec.any_program(program, arguments)
  ignored = procfs.ignored_signals(Process.pid()).filter(signal => reset_signals.has(signal))
  if ignored.is_empty() { return direct }

  names = ignored.map(signal => signal.name.upper_ascii()).join(",")
  option = "--ignore-signal={names}"
  if not env_accepts(option) {
    Log.line("rightsize: the job won't ignore {names}, since that takes GNU env 8.31 or later")
    return direct
  }

  through_env([option], program, arguments)
}

fn through_env(options: [Text], program: Setting, arguments: [Text]) -> Command {
  // Once env has started, a missing program would look like a run that failed.
  exec.check_exists(exec.any_program(program, arguments)) catch reason {
    fail NotStarted.failed(reason)
  }

  // env would take such a name for a variable. This nice changes nothing, and runs any name.
  var words: List<Text> = copy options
  words.push("--")
  if program.has('=') { words.append(["/usr/bin/nice", "-n", "0", "--"]) }
  words.push(copy Str(program))
  words.extend(arguments)
  exec.any_program("/usr/bin/env", words)
}

// `last_check` is called once all is ready, and can fail to call the start off.
pub fn start<E>(
  program: Setting,
  arguments: [Text],
  limits: Limits,
  last_check: fn() fails E,
) -> exec.Child {
  options = exec.Start {
    input: :inherit,
    output: :inherit,
    error: :inherit,
    group: :inherit,
    passes_inherited_fds: true,
    limits: Resource.all.filter_map(resource => kernel_limit(resource, try limits.get(resource))),
  }

  command = command_for(program, arguments)
  last_check()
  var attempt = exec.start(command, options)

  // Like a shell, env gives a script with no #! line to sh.
  if attempt is :not_runnable {
    attempt = exec.start(through_env([], program, arguments), options)
  }

  match take attempt {
    :started(child) => child
    :not_runnable => fail NotStarted.not_runnable
    :failed(reason) => fail NotStarted.failed(reason)
  }
}
