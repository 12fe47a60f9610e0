// rightsize records what recurring jobs really use, and derives a few limit classes that fit them.
import cli
import error
import io
import settings
import system
import ./history
import ./reports
import ./runs { Kind, Run }

// Records what recurring jobs really use, and derives a few limit classes that fit them.
data Options {
  history: cli.File?,  // where runs are recorded, if not in your state folder
  command: Command,
}

Options is cli.Cli { history as "--history FILE", command as "COMMAND" }

type Command =
  | history(kind: Kind?)  // list the recorded runs

fn history_path(given: cli.File?) -> Path {
  given?.path()
    else settings.path("RIGHTSIZE_HISTORY")
    else settings.path("XDG_STATE_HOME/rightsize/history.jsonl")
    else settings.path("HOME/.local/state/rightsize/history.jsonl")
    else fail error.other("HOME isn't set, so name a file with --history")
}

fn warn(message: Str) { io.print_error("rightsize: {message}") }

fn load_runs(path: Path) -> List<Run> {
  loaded = history.load(path)
  if loaded.damaged_lines.first() is some(first) {
    count = loaded.damaged_lines.size.with_noun("damaged line", "damaged lines")
    warn("skipped {count} of {path.display()}, starting at line {first}")
  }

  loaded.runs
}

fn list_runs(path: Path, kind: Kind?) {
  var listed = load_runs(path)
  if kind is some(wanted) { listed.retain(run => run.kind == wanted) }
  io.write_stdout(reports.history(listed))
}

fn perform(options: Options) -> u8 {
  path = history_path(options.history)
  match options.command {
    :history(kind) => list_runs(path, kind)
  }

  0
}

fn main() -> u8 {
  options = cli.read<Options>("rightsize") catch e { return cli.report(e) }
  perform(options) catch e {
    warn("{e}")
    1
  }
}
