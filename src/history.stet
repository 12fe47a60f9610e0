// The history file, which has a line of JSON for each run.
import io
import json
import ./forgetting { Cutoff }
import ./job_ids
import ./runs { Run }

// A crash can leave part of a line. That's never valid JSON, so it can't pass for a run.
pub data History { runs: List<Run> = [], damaged_lines: List<Int> = [] }

// Returns true if the line is a run.
fn History.add_line(edit self, number: Int, line: [u8]) -> Bool {
  if line.trim().is_empty() { return false }
  if line.utf8() is some(text) and json.try_decode<Run>(text) is some(run) {
    @runs.push(run)
    true
  } else {
    @damaged_lines.push(number)
    false
  }
}

// Waits for a run that's halfway through its line, or for `forget`. That puts a new file at the
// path, and a lock on the old one would keep nobody out.
fn open_locked(path: Path, to_change: Bool) -> io.File {
  loop {
    file = if to_change { io.open_to_write(path, create: false) } else { io.open(path) }
    file.lock(shared: not to_change)
    if io.stat(path) is some(named) and named.is_same_file(file.stat()) { return file }
  }
}

pub fn load(path: Path) -> History {
  file = open_locked(path, to_change: false)
  var history = History {}, number = 0
  file.each_line(line => {
    number += 1
    _ = history.add_line(number, line)
  })

  history
}

// Fails unless a run could be recorded, so that a long job doesn't find that out at its end.
pub fn prepare(path: Path) { _ = io.open_appender(path) }

// Takes its turn with other runs, and returns once the line would survive a power cut.
pub fn record(path: Path, run: Run) { io.append_lines(path, "{json.encode(run)}\n") }

// The damaged lines are numbered as they stood beforehand.
pub data Forgotten { run_count: Int = 0, damaged_lines: List<Int> = [] }

// A crash leaves the old history or the new. A job that ends meanwhile is recorded afterward.
pub fn forget(path: Path, cutoff: Cutoff) -> Forgotten {
  _lock = open_locked(path, to_change: true)  // The update's own lock doesn't keep `record` out.
  var forgotten = Forgotten {}
  io.update(path, contents => {
    (kept, found) = without_runs(contents else fail io.error(path, :missing), cutoff)
    forgotten = found
    kept
  })

  forgotten
}

const byte_order_mark: [u8] = [0xef, 0xbb, 0xbf]

// Reads the lines as `load` does, but keeps every byte of those that stay.
fn without_runs(contents: [u8], cutoff: Cutoff) -> (List<u8>, Forgotten) {
  var lines = contents.split_inclusive('\n')
  var history = History {}, places = List<Int>()
  for at, line in lines {
    bare = if at == 0 { line.strip_prefix(byte_order_mark) else line } else { line }
    if history.add_line(at + 1, bare) { places.push(at) }
  }

  // The history is locked, so no wrapper can record its second attempt and exit unseen.
  ids = history.runs.filter_map(run => if cutoff.matches(run) { run.id } else { none })
  running_ids = Set.of(ids.filter(id => job_ids.is_running(id)))
  selection = forgetting.select(history.runs, cutoff, running_ids)
  for index, at in places {
    if selection.is_forgotten[index] { lines[at] = [] }
  }

  (
    concat(lines),
    Forgotten { run_count: selection.run_count, damaged_lines: history.damaged_lines },
  )
}
