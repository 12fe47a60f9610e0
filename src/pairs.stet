// Joins the two attempts of a retried job, so that it counts as one run.
import ./amounts { Resource, Usage }
import ./runs { Run }

// What a plan and a replay count as one run: a line of history, or a pair of them.
pub data CountedRun { last: Run, first: Frozen<Run>? = none }

pub fn CountedRun.is_success(self) -> Bool { @last.outcome is :succeeded }

pub fn CountedRun.is_hit(self) -> Bool {
  not @is_success() and (@last.outcome is :at_limit(_) or @first?.outcome is some(:at_limit(_)))
}

pub fn CountedRun.peaks(self) -> Usage {
  if @first is some(first) { @last.peaks.join(first.peaks) } else { @last.peaks }
}

// Even a success needed more than any limit that its first attempt hit.
pub fn CountedRun.demand(self) -> Usage {
  if @first is some(first) { @last.demand().join(first.demand()) } else { @last.demand() }
}

// The attempt that needed more of this resource, or the last in a tie.
pub fn CountedRun.neediest(self, resource: Resource) -> read Run {
  if @first is some(first) and first.demand().get(resource) > @last.demand().get(resource) {
    first.value
  } else {
    @last
  }
}

// A pair takes its second attempt's place.
pub fn join(lines: [Run]) -> List<CountedRun> {
  partners = find_partners(lines)
  var counted = List<CountedRun>()
  counted.reserve(lines.size)
  for at, last in lines {
    match partners[at] {
      none => counted.push(CountedRun { last })
      some(other) => if other < at {
        counted.push(CountedRun { last, first: Frozen.of(lines[other]) })
      }
    }
  }

  counted
}

// Returns the position of each line's partner, if it has one.
fn find_partners(lines: [Run]) -> List<Int?> {
  var partners = List<Int?>()

  // The unpaired lines of each kind and id, in order. A history that was edited may repeat an id.
  var unpaired = Map<(Text, Text), List<Int>>()
  for at, line in lines {
    if line.retry_of is some(id)
        and edit unpaired.get((line.kind, id)) is some(earlier)
        and earlier.pop() is some(first) {
      partners[first] = at
      partners.push(first)
    } else {
      partners.push(none)
      if line.id is some(id) { unpaired.get_or_insert((line.kind, id), []).push(at) }
    }
  }

  partners
}
