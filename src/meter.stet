// Turns the snapshots of a job's processes into its peaks and its outcome.
import unix
import ./amounts { Amounts, Limit, Limits, Resource, Usage, max_usage, mebibyte, smallest_table }
import ./nearness { if_near, stays_clear }
import ./procfs { Snapshot }
import ./runs { Kind, Outcome, Run }

// A job that's seen fewer times than this may not even have loaded its libraries yet.
const min_sightings = 5

// A process touches a few more pages just by exiting.
const least_late_growth = mebibyte

pub type Ending = exited(Int) | killed(Int)

// The code that a shell would report.
pub fn Ending.exit_code(self) -> u8 {
  match self {
    :exited(code) => u8(code)
    :killed(signal) => u8(128 + signal)
  }
}

// The *main* process is the one that was started, and its descendants are *helpers*. Only the main
// one's ending is known.
pub type Meter {
  starting_limits: Limits? = none,
  seen: Usage = Amounts.zero(),
  table_size: Size = 0,
  // The highest peak of resident memory that a snapshot saw, and that the kernel reported later.
  seen_resident: Size = 0,
  final_resident: Limit = 0,
  // Two bounds on processor time: the most that could have been used between two looks, and the
  // most that the kernel reported for a process together with its descendants.
  unseen_time: Size = 0,
  family_time: Size = 0,
  // The limit on processor time, if the main process went past it.
  overrun: Limit? = none,
  // The highest limits that were neared. A process may have set its own.
  neared_by_main: Limits = Limits {},
  neared_by_helpers: Limits = Limits {},
  has_helpers: Bool = false,
  sightings: Int = 0,
  has_gap: Bool = false,
  pub readonly was_interrupted: Bool = false,
}
  // Nothing that's seen later lowers a peak, or turns a doubtful run back into a success.
  claim every method { (old @seen).fits_in(@seen) }
  claim every method {
    if (old self).is_in_doubt() { @is_in_doubt() }
  }

spec fn Meter.is_in_doubt(self) -> Bool {
  @was_interrupted or @has_gap or @overrun is not none or @neared_by_helpers != Limits {}
}

spec fn Meter.gives_no_cause_for_doubt(self) -> Bool {
  not @is_in_doubt()
    and @sightings >= 5
    and not (@starting_limits?.cpu is some(time) and @may_have_neared(time))
    and not (@starting_limits?.memory is some(limit) and @final_resident * 10 >= limit * 9)
}

spec fn Meter.may_have_neared(self, time_limit: Int) -> Bool {
  most = min(@seen.cpu + @unseen_time, @family_time)
  most > @seen.cpu + 250 and (most + 250) * 10 >= time_limit * 9
}

pub fn Meter.new() -> Meter { Meter {} }

pub fn Meter.add_main(edit self, process: Snapshot) {
  claim process.usage.fits_in(@seen)

  if @starting_limits is none { @starting_limits = process.limits }
  if process.is_running { @sightings += 1 }
  neared = @neared_by(process)
  time_limit = @neared_by_main.cpu else neared.cpu else @job_time_limit(process)
  @overrun = @overrun else overrun(process, time_limit)
  @neared_by_main = @neared_by_main.highest(neared)
  @add(process)
}

spec fn is_near_its_limits(process: Snapshot) -> Bool {
  (process.limits.memory is some(memory) and process.usage.memory * 10 >= memory * 9)
    or (process.limits.files is some(files) and process.open_files * 10 >= files * 9)
    or (process.limits.cpu is some(cpu) and (process.usage.cpu + 250) * 10 >= cpu * 9)
}

pub fn Meter.add_helper(edit self, process: Snapshot) {
  claim process.usage.fits_in(@seen)
  claim if is_near_its_limits(process) { @is_in_doubt() }

  @has_helpers = true
  @neared_by_helpers = @neared_by_helpers.highest(@neared_by(process))
  @add(process)
}

fn Meter.add(edit self, process: Snapshot) {
  @seen = @seen.join(process.usage)
  @table_size = max(@table_size, process.table_size)
  @seen_resident = max(@seen_resident, process.resident_peak)
}

// The kernel keeps the peak of resident memory after a process is gone, but not of address space.
pub fn Meter.add_resident_peak(edit self, bytes: Int) {
  if Limit.of(bytes) is some(memory) {
    @final_resident = max(@final_resident, memory)
  } else {
    @note_gap()
  }
}

pub fn Meter.add_unseen_time(edit self, ms: Size) { @unseen_time = max(@unseen_time, ms) }
pub fn Meter.add_family_time(edit self, ms: Size) { @family_time = max(@family_time, ms) }

// Notes that part of the job couldn't be watched.
pub fn Meter.note_gap(edit self) { @has_gap = true }

// Notes that the job was warned or asked to stop. It may then exit with 0 and its work undone.
pub fn Meter.note_interruption(edit self) { @was_interrupted = true }

// The kernel enforces a limit by a rougher clock than the one in /proc, so a process may be sent
// SIGXCPU while it seems to have time left. But the kernel then adds a second to its limit. A
// process that has used little of its time has raised the limit itself.
fn overrun(process: Snapshot, earlier_limit: Limit?) -> Limit? {
  limit = try earlier_limit
  was_raised = process.limits.cpu is some(now) and now > limit and process.usage.cpu >= limit / 2
  if was_raised or process.usage.cpu > limit { limit } else { none }
}

// The limit on time that the job started with, unless this process has lifted it. A rise of a few
// seconds may be the kernel's.
fn Meter.job_time_limit(self, process: Snapshot) -> Limit? {
  limit = try @starting_limits?.cpu
  rise = (try process.limits.cpu) - limit
  if rise <= amounts.cpu_grace * amounts.ms_per_second { limit } else { none }
}

fn Meter.neared_by(self, process: Snapshot) -> Limits {
  // A process that runs in a class is suspected exactly when it doesn't stay clear of that class.
  claim if process.limits is Limits { memory: some(memory), files: some(files), cpu: some(cpu) }
      and @starting_limits == process.limits {
    (result == Limits {}) == stays_clear(
      Amounts { ..process.usage, files: process.open_files },
      Amounts { memory, files, cpu },
    )
  }

  time = process.usage.cpu
  Limits {
    memory: if_near(:memory, process.usage.memory, process.limits.memory),
    // A shell keeps its script at the highest number allowed, so only the count shows a shortage.
    files: if_near(:files, process.open_files, process.limits.files),
    cpu: if_near(:cpu, time, @job_time_limit(process)) else if_near(:cpu, time, process.limits.cpu),
  }
}

// How much memory was filled after the last snapshot.
fn Meter.late_growth(self) -> Size {
  growth = @final_resident - @seen_resident
  if growth < least_late_growth { 0 } else { growth }
}

// Returns the limit on memory, if that growth came near it. A process that went past the limit has
// raised its own.
fn Meter.neared_late(self) -> Limit? {
  limit = try @starting_limits?.memory
  if @late_growth() == 0 or @final_resident > limit { return none }
  if_near(:memory, @final_resident, limit)
}

// Returns the limits that the job may have come near between snapshots, going by estimates.
fn Meter.maybe_neared(self) -> Limits {
  Limits { memory, files, cpu } = @starting_limits else return Limits {}
  Limits {
    memory: @if_estimate_nears(:memory, @peak_memory(memory), memory),
    files: @if_estimate_nears(:files, @peak_files(files), files),
    cpu: @if_time_nears(cpu),
  }
}

// Nearness already allows for a short wait between looks, so this is for a longer one.
fn Meter.if_time_nears(self, limit: Limit?) -> Limit? {
  most = min(min(@seen.cpu + @unseen_time, @family_time), try limit)
  if most > @seen.cpu + nearness.unseen(:cpu) { if_near(:cpu, most, limit) } else { none }
}

fn Meter.if_estimate_nears(self, resource: Resource, peak: Int, limit: Limit?) -> Limit? {
  if @seen.get(resource) < peak <= (try limit) { if_near(resource, peak, limit) } else { none }
}

// Returns the limit on time, if the job ended as a shell does when its program gets SIGXCPU. As in
// `overrun`, that counts once half of the time is seen to be used.
fn Meter.reported_overrun(self, ending: Ending) -> Limit? {
  limit = try @starting_limits?.cpu
  is_reported = ending.exit_code() == unix.SignalKind.xcpu.exit_code()
  if is_reported and @seen.cpu >= limit / 2 { limit } else { none }
}

fn Meter.limits_hit(self, ending: Ending) -> Limits {
  // The kernel doesn't say which process grew, so it may have been any helper.
  late = Limits { memory: @neared_late() }
  by_helpers = if @has_helpers { @neared_by_helpers.highest(late) } else { @neared_by_helpers }

  // A program may catch SIGXCPU and exit cleanly, and a script may outlive the program it ran.
  reported = Limits { cpu: @reported_overrun(ending) }
  hit = Limits { cpu: @overrun }.highest(reported).highest(by_helpers)
  if ending == :exited(0) { return hit }
  @neared_by_main.highest(hit).highest(late).highest(@maybe_neared())
}

fn Meter.was_measured(self) -> Bool {
  // All of the main process's time is seen, so any more was a helper's.
  neared = @maybe_neared()
  may_hide_a_kill = neared.cpu is not none or (@has_helpers and neared != Limits {})
  @sightings >= min_sightings and not @has_gap and not may_hide_a_kill
}

fn Meter.outcome(self, ending: Ending) -> Outcome {
  claim if result is :succeeded { ending == :exited(0) and not @is_in_doubt() }

  hit = @limits_hit(ending)
  resources = Resource.all.filter(resource => hit.get(resource) is not none)
  if not resources.is_empty() { return :at_limit(resources) }
  if @was_interrupted { return :interrupted }

  match ending {
    :exited(0) => if @was_measured() { :succeeded } else { :unmeasured }
    :exited(code) => :failed(code)
    :killed(signal) => :killed(signal)
  }
}

// Memory that was filled after the last snapshot may all have been new address space, up to the
// limit. If it was already reserved, this errs on the high side.
fn Meter.peak_memory(self, limit: Limit?) -> Size {
  known = max(@seen.memory, @final_resident)
  max(known, min(@seen.memory + @late_growth(), limit else max_usage))
}

// A table that's larger than any descriptor that was seen called for shows a burst between two
// snapshots. Its size is then the only bound on that burst.
fn Meter.peak_files(self, limit: Limit?) -> Size {
  if @table_size <= smallest_table or @seen.files > @table_size / 2 { return @seen.files }
  max(@seen.files, min(@table_size, limit else @table_size))
}

// Whether a run's record puts it within a tenth of a limit, and higher than any look saw it.
spec fn is_estimated_near(run: Run, seen: Amounts, resource: Resource) -> Bool {
  peak = run.peaks.get(resource)
  run.limits.get(resource) is some(limit)
    and seen.get(resource) < peak <= limit
    and peak * 10 >= limit * 9
}

// Whether all that's known leaves room for a process to have used up its time, well out of sight.
spec fn Meter.may_have_run_out_of_time(self) -> Bool {
  @starting_limits?.cpu is some(limit)
    and @seen.cpu + 250 < limit <= @seen.cpu + @unseen_time
    and limit <= @family_time
}

pub fn Meter.finish(self, kind: Kind, started: Moment, ending: Ending) -> Run {
  claim @seen.fits_in(result.peaks) and @final_resident <= result.peaks.memory
  claim if result.outcome is :succeeded { ending == :exited(0) and not @is_in_doubt() }
  claim if ending == :exited(0) and @gives_no_cause_for_doubt() {
    result.outcome is :succeeded
      or (@has_helpers
        and (is_estimated_near(result, @seen, :memory) or is_estimated_near(result, @seen, :files)))
  }

  // Only a lone process's clean exit shows that a limit was enough for a peak that near to it.
  claim every resource: Resource {
    if is_estimated_near(result, @seen, resource) {
      result.outcome is not :failed(_) | :killed(_)
        and not (result.outcome is :succeeded and @has_helpers)
    }
  }

  claim if @may_have_run_out_of_time() {
    result.outcome is :at_limit(_)
      or (ending == :exited(0) and result.outcome is :unmeasured | :interrupted)
  }

  // A run that's known to have run out of time is known to need more.
  claim if @overrun is some(limit) { result.demand().cpu > limit }
  claim if ending is :exited(152) | :killed(24)
      and @starting_limits?.cpu is some(limit)
      and @seen.cpu * 2 >= limit {
    result.demand().cpu > limit
  }

  // Without the limit that it hit, a run couldn't raise its kind's need or fail a replay.
  claim if result.outcome is :at_limit(resources) {
    not resources.is_empty()
      and every resource in resources { result.limits.get(resource) is not none }
  }

  limits = @limits_hit(ending).or_else(@starting_limits else Limits {})
  peaks = Amounts { ..@seen, memory: @peak_memory(limits.memory), files: @peak_files(limits.files) }
  Run { kind, started, outcome: @outcome(ending), peaks, limits }
}

// Compares a run with and without a signal. It's only here for its claim.
pub fn a_signal_hides_no_hit(meter: Meter, kind: Kind, started: Moment, ending: Ending) -> Bool {
  claim result

  var twin = Meter { ..meter, was_interrupted: false }
  quiet = twin.finish(kind, started, ending)
  twin.note_interruption()
  signaled = twin.finish(kind, started, ending)

  outcome: Outcome = if quiet.outcome is :at_limit(_) { quiet.outcome } else { :interrupted }
  follows_the_rule = signaled == Run { ..quiet, outcome }

  // The harm to avoid is a signal that lowers what a job is known to need, or vouches for a limit.
  does_no_harm = signaled.demand() == quiet.demand() and signaled.outcome is not :succeeded
  follows_the_rule and does_no_harm
}
