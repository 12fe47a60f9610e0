// The history file, which has a line of JSON for each run.
import io
import json
import ./runs { Run }

// A crash can leave part of a line. That's never valid JSON, so it can't pass for a run.
pub data History { runs: List<Run> = [], damaged_lines: List<Int> = [] }

pub fn load(path: Path) -> History {
  file = io.open(path)
  file.lock(shared: true)  // Waits for a run that's halfway through its line.

  var history = History {}, number = 0
  file.each_line(line => {
    number += 1
    if line.trim().is_empty() { return }
    if line.utf8() is some(text) and json.try_decode<Run>(text) is some(run) {
      history.runs.push(run)
    } else {
      history.damaged_lines.push(number)
    }
  })

  history
}

// Fails unless a run could be recorded, so that a long job doesn't find that out at its end.
pub fn prepare(path: Path) { _ = io.open_appender(path) }

// Takes its turn with other runs, and returns once the line would survive a power cut.
pub fn record(path: Path, run: Run) { io.append_lines(path, "{json.encode(run)}\n") }
