// Joins the two attempts of a retried job, so that it counts as one run.
import ./amounts { Resource, Usage }
import ./runs { Run }

// What a plan and a replay count as one run: a line of history, or a pair of them.
pub data CountedRun { last: Run, first: Frozen<Run>? = none }

pub fn CountedRun.is_success(self) -> Bool { @last.outcome is :succeeded }

pub fn CountedRun.is_hit(self) -> Bool {
  not @is_success() and (@last.outcome is :at_limit(_) or @first?.outcome is some(:at_limit(_)))
}

pub fn CountedRun.peaks(self) -> Usage {
  if @first is some(first) { @last.peaks.join(first.peaks) } else { @last.peaks }
}

// Even a success needed more than any limit that its first attempt hit.
pub fn CountedRun.demand(self) -> Usage {
  if @first is some(first) { @last.demand().join(first.demand()) } else { @last.demand() }
}

// The attempt that needed more of this resource, or the last in a tie.
pub fn CountedRun.neediest(self, resource: Resource) -> read Run {
  if @first is some(first) and first.demand().get(resource) > @last.demand().get(resource) {
    first.value
  } else {
    @last
  }
}

// The rules, for claims. They're written from NOTES.md, and the code doesn't use them.

spec fn is_retry_of(second: Run, first: Run) -> Bool {
  second.retry_of is not none and second.retry_of == first.id and second.kind == first.kind
}

spec fn CountedRun.includes(self, line: Run) -> Bool {
  @last == line or (@first is some(first) and first.value == line)
}

// A line's part in a pair, with its partner's position.
pub type Role = alone | first(Int) | second(Int)

// Partners name each other, so no line is in two pairs.
spec fn are_matched(lines: [Run], roles: [Role]) -> Bool {
  roles.size <= lines.size and every at, role in roles {
    match role {
      :alone => true
      :first(later) => at < later < roles.size and roles[later] == :second(at)
      :second(earlier) => 0 <= earlier < at
        and roles[earlier] == :first(at)
        and is_retry_of(lines[at], lines[earlier])
    }
  }
}

spec fn leaves_no_pair(lines: [Run], roles: [Role]) -> Bool {
  roles.size <= lines.size and every later in 0..roles.size {
    every earlier in 0..later {
      if roles[earlier] is :alone and roles[later] is :alone {
        not is_retry_of(lines[later], lines[earlier])
      }
    }
  }
}

// A pair takes its second attempt's place.
pub fn join(lines: [Run]) -> List<CountedRun> {
  claim every run in result {
    if run.first is some(first) { is_retry_of(run.last, first) }
  }

  // No attempt is lost or counted twice, and no job's two attempts are left to count separately.
  claim every line in lines {
    any run in result { run.includes(line) }
  }

  claim result.size + result.count(run => run.first is not none) == lines.size
  claim every later in 0..result.size {
    every earlier in 0..later {
      if result[earlier].first is none and result[later].first is none {
        not is_retry_of(result[later].last, result[earlier].last)
      }
    }
  }

  roles = find_roles(lines)
  var counted = List<CountedRun>()
  spec var places: List<Int> = []
  for at, last in lines {
    invariant places.size == counted.size and is_rising(places)
    invariant every index, place in places {
      0 <= place < at
        and counted[index].last == lines[place]
        and if counted[index].first is some(first) {
          is_retry_of(lines[place], first)
        } else {
          roles[place] is :alone
        }
    }

    invariant every done in 0..at {
      (roles[done] is :first(later) and later >= at)
        or any run in counted { run.includes(lines[done]) }
    }

    invariant counted.size + roles[..at].count(role => role is :first(_)) == at

    first = match roles[at] {
      :alone => none
      :first(_) => continue
      :second(earlier) => Frozen.of(lines[earlier])
    }

    counted.push(CountedRun { last, first })
    spec places = places + [at]
  }

  counted
}

spec fn is_rising(places: [Int]) -> Bool {
  every later in 0..places.size {
    every earlier in 0..later { places[earlier] < places[later] }
  }
}

pub fn find_roles(lines: [Run]) -> List<Role> {
  claim result.size == lines.size and are_matched(lines, result) and leaves_no_pair(lines, result)
  claim result.count(role => role is :first(_)) == result.count(role => role is :second(_))

  var roles = List<Role>()

  // The unpaired lines of each kind and id, in order. A history that was edited may repeat an id.
  var unpaired = Map<(Text, Text), List<Int>>()
  for at, line in lines {
    invariant roles.size == at and are_matched(lines, roles) and leaves_no_pair(lines, roles)
    invariant roles.count(role => role is :first(_)) == roles.count(role => role is :second(_))
    invariant every key, places in unpaired {
      is_rising(places) and every place in places {
        0 <= place < at
          and roles[place] is :alone
          and lines[place].kind == key.0
          and lines[place].id == key.1
      }
    }

    invariant every place in 0..at {
      if roles[place] is :alone and lines[place].id is some(id) {
        unpaired.get((lines[place].kind, id)) is some(places) and places.has(place)
      }
    }

    if line.retry_of is some(id)
        and edit unpaired.get((line.kind, id)) is some(places)
        and places.pop() is some(earlier) {
      roles[earlier] = :first(at)
      roles.push(:second(earlier))
    } else {
      roles.push(:alone)
      if line.id is some(id) { unpaired.get_or_insert((line.kind, id), []).push(at) }
    }
  }

  roles
}
