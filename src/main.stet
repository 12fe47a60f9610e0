// rightsize records what recurring jobs really use, and derives a few limit classes that fit them.
import cli
import error
import io
import json
import printf
import settings
import sockets
import system
import time
import unix
import ./amounts { Limit, Limits, max_usage }
import ./forgetting { Cutoff }
import ./history
import ./input
import ./job
import ./job_ids
import ./launch
import ./menus { Menu }
import ./meter { Ending }
import ./needs { Margin, MinRuns, Policy, Share }
import ./pairs
import ./reports
import ./retry
import ./runs { Kind, Run }

// Records what recurring jobs really use, and derives a few limit classes that fit them.
data Options {
  history: cli.File?,  // where runs are recorded, if not in your state folder
  command: Command,
}

Options is cli.Cli { history as "--history FILE", command as "COMMAND" }

type Command =
  | run(program: cli.Setting, arguments: cli.Rest, RunOptions)  // run a job, and record its peaks
  | history(kind: Kind?)  // list the recorded runs
  | plan(PlanOptions)  // choose a menu of classes from the history
  | replay(menu: cli.File)  // show how the recorded runs would go under a menu
  | forget(kind: Kind, ForgetOptions)  // take a kind's earlier runs out of the history

data RunOptions {
  kind: Kind,  // which recurring job this is
  menu: cli.File?,  // a menu from plan, whose class for this kind replaces the existing limits
  memory: ByteSize?,  // its existing limit on address space, such as 8G
  files: FileCount?,  // its existing limit on open descriptors
  cpu: CpuTime?,  // its existing limit on processor time, such as 2h
  retry: Bool,  // if it fails in its class, run it once more with at least its existing limits
}

RunOptions is cli.Cli {
  kind as "--kind NAME"
  menu as "--menu MENU"
  memory as "--memory SIZE"
  files as "--files N"
  cpu as "--cpu DURATION"
}

data PlanOptions {
  classes: ClassCount = 3,  // the most classes that the menu may have
  share: Share = 95,        // how many of a kind's successful runs its class has to cover
  margin: Margin = 20,      // the room to leave above their peaks
  min_runs: MinRuns = 5,    // how many successful runs a kind needs before it gets a class
  out: cli.File?,           // where to save the menu
}

PlanOptions is cli.Cli {
  share as "--share PERCENT", margin as "--margin PERCENT", out as "-o --out MENU"
}

data ForgetOptions {
  before: When,  // a day or a time in UTC, such as 2027-01-05 or "2027-01-05 14:30:00"
}

ForgetOptions is cli.Cli { before as "--before WHEN" }

type ClassCount = Int where it >= 1, "has to be at least 1"
type FileCount = Int where 1 <= it < max_usage
type CpuTime = Duration where 1s <= it <= 24h * 365 * 1000, "has to be from 1s to 1,000 years"
data ByteSize { bytes: Limit }

ByteSize is Shown {
  fn text(self) -> Text { "{@bytes}" }
}

ByteSize is FromText {
  misfit = "has to be a size, such as 512M or 8G"

  fn read(text: Str) -> ByteSize? {
    bytes = try Limit.of(try settings.SizeBase.binary.parse_size(text))
    if bytes > 0 { ByteSize { bytes } } else { none }
  }
}

data When { moment: Moment }

When is Shown {
  fn text(self) -> Text { reports.timestamp(@moment) }
}

When is FromText {
  misfit = "has to be a day or a time, such as 2027-01-05 or \"2027-01-05 14:30:00\""

  fn read(text: Str) -> When? {
    (day, rest) = text.cut(' ')
    date = try time.Date.parse(day)
    time_of_day = rest else return When { moment: date.start_of_day() }
    moment = date.at(try time.TimeOfDay.parse(time_of_day))
    if reports.timestamp(moment) == text { When { moment } } else { none }
  }
}

// The exit codes of `run` when the job never started. They're those of env and timeout.
const wrapper_failed: u8 = 125
const cannot_run: u8 = 126
const not_found: u8 = 127

fn state_folder() -> Path {
  settings.path("XDG_STATE_HOME/rightsize")
    else settings.path("HOME/.local/state/rightsize")
    else fail error.other("HOME isn't set, so name a file with --history")
}

// The state folder is the only one that's made if it's missing.
fn history_path(given: cli.File?) -> Path {
  if (given?.path() else settings.path("RIGHTSIZE_HISTORY")) is some(path) { return path }
  folder = state_folder()
  io.make_folders(folder)
  "{folder}/history.jsonl"
}

fn warn(message: Str) { io.print_error("rightsize: {message}") }

fn warn_of_damage(path: Path, damaged_lines: [Int]) {
  first = damaged_lines.first() else return
  count = damaged_lines.size.with_noun("damaged line", "damaged lines")
  warn("skipped {count} of {path.display()}, starting at line {first}")
}

fn load_runs(path: Path) -> List<Run> {
  loaded = history.load(path)
  warn_of_damage(path, loaded.damaged_lines)
  loaded.runs
}

fn load_menu(path: Path) -> Menu {
  json.decode_saved<Menu>(io.read(path)) catch json.Error(e) {
    fail error.other("{path.display()} isn't a menu: {e}")
  }
}

fn RunOptions.existing_limits(self) -> Limits {
  Limits { memory: @memory?.bytes, files: @files, cpu: @cpu?.ms() }
}

spec fn is_line_for(line: Run, run: Run) -> Bool {
  line == Run { ..run, id: line.id, retry_of: line.retry_of }
}

spec fn is_handed_over(run: Run) -> Bool {
  (any history.record(_, line) returned _ { is_line_for(line, run) })
    or (any history.record(_, line) failed _ { is_line_for(line, run) })
}

fn run_job(path: Path, program: cli.Setting, arguments: [Text], options: RunOptions) -> u8 {
  claim job.run.calls.size <= if options.retry { 2 } else { 1 }
  claim if succeeds { job.run called }
  claim before job.run(kind, _, words, _, _, is_retry) {
    kind == options.kind and words == arguments and is_retry == (job.run called)
  }

  // A job starts under its kind's class on the menu that was named, or else its existing limits.
  claim before job.run(kind, _, _, applied, _, is_retry) {
    is_retry
      or if options.menu is none {
        applied == options.existing_limits()
      } else {
        any load_menu(_) returned loaded {
          applied == menus.limits_to_apply(loaded.limits_for(kind), options.existing_limits())
        }
      }
  }

  // It's never started again after it exited with 0 or was stopped, nor with a lower limit.
  claim before job.run(_, _, _, raised, _, _) {
    every job.run(_, _, _, applied, _, _) returned first {
      not retry.must_not_repeat(first) and any launch.inherited() returned inherited {
        retry.is_no_lower(raised, applied, inherited)
      }
    }
  }

  // Between the attempts, the first is recorded and the input is put back.
  claim before job.run(_, _, _, _, _, _) {
    after job.run(_, _, _, _, _, _) returned _ {
      history.record returned _ and input.Mark.restore returned _
    }
  }

  // Each attempt is handed to the history, and the last one's exit code is this program's.
  claim after job.run(_, _, _, _, _, _) returned finished { is_handed_over(finished.run) }
  claim if not options.retry {
    after job.run(_, _, _, _, _, _) returned finished { history.record(_, finished.run) called }
  }

  claim every job.run(_, _, _, _, _, is_retry) returned finished {
    succeeds
      and (result == finished.ending.exit_code()
        or (not is_retry and job.run(is_retry: true) returned _))
  }

  mark = if options.retry { input.mark() } else { none }
  menu = if options.menu is some(file) { load_menu(file.path()) } else { none }
  class = menu?.limits_for(options.kind)
  limits = menus.limits_to_apply(class, options.existing_limits())
  history.prepare(path)

  // Signals are held until the last attempt is recorded.
  ending = sockets.receive_signals(job.passed_signals, signals => {
    first = job.run(options.kind, program.setting(), arguments, limits, signals)
    if class is not none
        and mark is some(start)
        and limits_for_retry(first, limits, options) is some(raised) {
      second = run_again(path, program, arguments, first.run, raised, start, signals)
      return second else first.ending
    }

    if class is not none and first.run.outcome is :failed(_) | :killed(_) {
      // A refused allocation can look like any other failure.
      warn(
        "{options.kind} failed in its class. If it needs more, run it without --menu and plan again"
      )
    }

    _ = record(path, first.run)
    first.ending
  }) catch launch.NotStarted(e) {
    warn("can't run {program.text()}: {e}")
    return if e is :failed(:missing) { not_found } else { cannot_run }
  }

  // A shell only leaves a loop at Ctrl-C if its command ends by the signal.
  if ending == :killed(unix.SignalKind.int.number) { Signals.exit_with_signal(:int) }
  ending.exit_code()
}

// Returns none if there's to be no second attempt.
fn limits_for_retry(first: job.Finished, class: Limits, options: RunOptions) -> Limits? {
  if retry.is_final(first) { return none }
  inherited = launch.inherited() catch e {
    warn_not_retried(options.kind, "{e}")
    return none
  }

  retry.second_limits(first.run.outcome, class, options.existing_limits(), inherited)
}

// Records the first attempt, and then makes and records the second. Returns none if it didn't
// start.
fn run_again(
  path: Path,
  program: cli.Setting,
  arguments: [Text],
  first: Run,
  limits: Limits,
  mark: input.Mark,
  signals: sockets.SignalQueue,
) -> Ending? {
  id = job_ids.new() catch e {
    _ = record(path, first)
    warn_not_retried(first.kind, "{e}")
    return none
  }

  second = {
    // By itself, the second attempt's line would hide any limit that the first hit.
    if not record(path, Run { ..first, id }) { fail error.other("the first isn't recorded") }
    job.fail_if_signaled(signals)
    mark.restore()
    warn("{first.kind} failed in its class, so running it again with more room")
    job.run(first.kind, program.setting(), arguments, limits, signals, is_retry: true)
  } catch e {
    warn_not_retried(first.kind, "{e}")
    return none
  }

  _ = record(path, Run { ..second.run, retry_of: id })
  second.ending
}

fn warn_not_retried(kind: Kind, reason: Str) {
  warn("can't start a second attempt at {kind}: {reason}")
}

// Returns false if the run couldn't be recorded.
fn record(path: Path, run: Run) -> Bool {
  if run.outcome is :at_limit(_) { warn("{run.kind} {run.outcome.describe()}") }

  // The job's work is done whether or not it's recorded, so its exit code stands.
  history.record(path, run) catch e {
    warn("this run wasn't recorded: {e}")
    return false
  }

  true
}

fn list_runs(path: Path, kind: Kind?) {
  var listed = load_runs(path)
  if kind is some(wanted) { listed.retain(run => run.kind == wanted) }
  io.write_stdout(reports.history(listed))
}

fn plan(path: Path, options: PlanOptions) {
  policy = Policy { share: options.share, margin: options.margin, min_runs: options.min_runs }
  runs = menus.by_kind(pairs.join(load_runs(path)))
  menu = menus.plan(runs, policy, options.classes)
  if options.out is some(out) {
    if io.is_same_file(out.path(), path) { fail error.other("--out is the history itself") }
    io.save(out.path(), "{json.pretty(json.encode(menu))}\n")
  }

  io.write_stdout(reports.plan(menu, runs))
}

fn replay(path: Path, menu: Menu) {
  io.write_stdout(reports.replayed(menu, pairs.join(load_runs(path))))
}

fn forget(path: Path, cutoff: Cutoff) {
  forgotten = history.forget(path, cutoff)
  warn_of_damage(path, forgotten.damaged_lines)
  count = forgotten.run_count.with_noun("run", "runs")
  io.write_stdout("Forgot {count} of {printf.replace_control_chars(cutoff.kind)}.\n")
}

fn perform(options: Options) -> u8 {
  path = history_path(options.history)
  match options.command {
    :run(program, arguments, run) => return run_job(path, program, arguments.texts(), run)
    :history(kind) => list_runs(path, kind)
    :plan(choices) => plan(path, choices)
    :replay(menu) => replay(path, load_menu(menu.path()))
    :forget(kind, choices) => forget(path, Cutoff { kind, before: choices.before.moment })
  }

  0
}

fn main() -> u8 {
  options = cli.read<Options>("rightsize") catch e { return cli.report(e) }
  perform(options) catch e {
    warn("{e}")
    if options.command is :run(..) { wrapper_failed } else { 1 }
  }
}
