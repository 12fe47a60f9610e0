// How near a process can come to a limit before it's taken to have hit it. The meter judges runs by
// this, so a class has to leave its own runs that much room, however small the margin.
import ./amounts { Amounts, Limit, Resource, Usage }

// Linux doesn't report a refused allocation or descriptor, so a process that got this near to a
// limit is taken to have hit it, unless it's known to have succeeded.
const near_percent = 90

// How much more a process may have used than it was seen to. On a crowded machine, it may be killed
// this many milliseconds of processor time after the last look.
pub table unseen(resource: Resource) -> Int {
  :cpu              => 250
  :memory or :files => 0
}

// The rule, for claims. It's written from NOTES.md, and the code doesn't use it.
pub spec fn stays_clear(peaks: Amounts, limits: Amounts) -> Bool {
  peaks.memory * 10 < limits.memory * 9
    and peaks.files * 10 < limits.files * 9
    and (peaks.cpu + 250) * 10 < limits.cpu * 9
}

// Returns the limit, if that much use is near it.
pub fn if_near(resource: Resource, used: Int, limit: Limit?) -> Limit? {
  if (used + unseen(resource)) * 100 >= (try limit) * near_percent { limit } else { none }
}

// The lowest limits that these peaks aren't near.
pub fn lowest_clear(peaks: Usage) -> Amounts {
  claim every limits: Amounts { stays_clear(peaks, limits) == result.fits_in(limits) }

  Amounts {
    memory: just_clear(:memory, peaks.memory),
    files: just_clear(:files, peaks.files),
    cpu: just_clear(:cpu, peaks.cpu),
  }
}

fn just_clear(resource: Resource, used: Int) -> Int {
  (used + unseen(resource)) * 100 / near_percent + 1
}
