// Decides which lines of history `forget` takes out.
import ./pairs { Role }
import ./runs { Kind, Run }

pub data Cutoff { kind: Kind, before: Moment }

// `is_forgotten` has an entry for each line. `run_count` counts a pair once.
pub data Selection { is_forgotten: List<Bool> = [], run_count: Int = 0 }

pub fn Cutoff.matches(self, line: Run) -> Bool { line.kind == @kind and line.started < @before }

// A pair only goes if both of its lines match, since a second attempt that was left alone would
// hide any limit that the first hit. So a lone first attempt stays too, if its job is still
// running.
pub fn select(lines: [Run], cutoff: Cutoff, running_ids: Set<Text> = Set()) -> Selection {
  roles = pairs.find_roles(lines)
  var selection = Selection {}
  for at, line in lines {
    is_forgotten = cutoff.matches(line) and match roles[at] {
      :alone => not (line.id is some(id) and running_ids.has(id))
      :first(partner) | :second(partner) => cutoff.matches(lines[partner])
    }

    selection.is_forgotten.push(is_forgotten)
    if is_forgotten and roles[at] is not :first(_) { selection.run_count += 1 }
  }

  selection
}
