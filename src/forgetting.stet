// Decides which lines of history `forget` takes out.
import ./pairs
import ./runs { Kind, Run }

pub data Cutoff { kind: Kind, before: Moment }

// `is_forgotten` has an entry for each line. `run_count` counts a pair once.
pub data Selection { is_forgotten: List<Bool> = [], run_count: Int = 0 }

pub fn Cutoff.matches(self, line: Run) -> Bool { line.kind == @kind and line.started < @before }

// Rule 12 of NOTES.md, for claims. The code doesn't use it.
spec fn is_asked_for(line: Run, cutoff: Cutoff) -> Bool {
  line.kind == cutoff.kind and line.started.micros() < cutoff.before.micros()
}

spec fn is_whole_job_asked_for(
  lines: [Run],
  line: Run,
  role: pairs.Role,
  cutoff: Cutoff,
  running_ids: Set<Text>,
) -> Bool {
  is_asked_for(line, cutoff) and match role {
    :alone => if line.id is some(id) { not running_ids.has(id) } else { true }
    :first(at) | :second(at) => 0 <= at < lines.size and is_asked_for(lines[at], cutoff)
  }
}

// A pair only goes if both of its lines match, since a second attempt that was left alone would
// hide any limit that the first hit. So a lone first attempt stays too, if its job is still
// running.
pub fn select(lines: [Run], cutoff: Cutoff, running_ids: Set<Text> = Set()) -> Selection {
  claim result.is_forgotten.size == lines.size

  // Only what was asked for goes, and all of that does, unless it's part of a retried job.
  claim every at, line in lines {
    if result.is_forgotten[at] { is_asked_for(line, cutoff) }
  }

  claim every at, line in lines {
    if is_asked_for(line, cutoff) and line.id is none and line.retry_of is none {
      result.is_forgotten[at]
    }
  }

  claim every at, role in pairs.find_roles(lines) {
    result.is_forgotten[at] == is_whole_job_asked_for(lines, lines[at], role, cutoff, running_ids)
  }

  // No second attempt is left without its first, nor a first without its second.
  claim every at, role in pairs.find_roles(lines) {
    if role is :second(earlier) { result.is_forgotten[at] == result.is_forgotten[earlier] }
  }

  roles = pairs.find_roles(lines)
  var selection = Selection {}
  for at, line in lines {
    invariant selection.is_forgotten.size == at
    invariant every done in 0..at {
      selection.is_forgotten[done]
        == is_whole_job_asked_for(lines, lines[done], roles[done], cutoff, running_ids)
    }

    is_forgotten = cutoff.matches(line) and match roles[at] {
      :alone => not (line.id is some(id) and running_ids.has(id))
      :first(partner) | :second(partner) => cutoff.matches(lines[partner])
    }

    selection.is_forgotten.push(is_forgotten)
    if is_forgotten and roles[at] is not :first(_) { selection.run_count += 1 }
  }

  selection
}
