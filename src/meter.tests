const limits = Limits { memory: 1000, files: 256, cpu: 10_000 }

fn process(memory: Limit = 100, files: Limit = 3, cpu: Limit = 10) -> Snapshot {
  Snapshot { usage: Amounts { memory, files, cpu }, open_files: files, table_size: 64, limits }
}

// A job whose main process has been seen often enough, and was last seen like this.
fn watched(last: Snapshot = process(), helper: Snapshot? = none) -> Meter {
  var meter = Meter.new()
  for _ in 0..min_sightings { meter.add_main(process()) }
  meter.add_main(last)
  if helper is some(other) { meter.add_helper(other) }
  meter
}

fn Meter.run(self, ending: Ending = :exited(0)) -> Run { @finish("flow", Moment.epoch(), ending) }

test "each peak is that of the hungriest process, and outlasts it" {
  var meter = watched(process(memory: 500, cpu: 70), process(files: 40, cpu: 50))
  meter.add_main(Snapshot {
    is_running: false,
    usage: Amounts { ..Amounts.zero(), cpu: 80 },
    limits,
  })

  expect meter.run().peaks == Amounts { memory: 500, files: 40, cpu: 80 }
  expect meter.run().limits == limits
  expect meter.run().outcome == :succeeded

  meter.add_resident_peak(700)
  expect meter.run().peaks.memory == 700
}

// A solver that was last seen holding 42M, with 2M of that resident.
fn grown_to(resident: Limit, limit: Limit?, is_helper: Bool = false) -> Meter {
  solver = Snapshot {
    usage: Amounts { ..Amounts.zero(), memory: 42 * mebibyte },
    resident_peak: 2 * mebibyte,
    limits: Limits { memory: limit },
  }

  var meter = Meter.new()
  for _ in 0..min_sightings { meter.add_main(solver) }
  if is_helper { meter.add_helper(solver) }
  meter.add_resident_peak(resident)
  meter
}

fn peak_after(resident: Limit, limit: Limit? = none) -> Int {
  grown_to(resident, limit).run().peaks.memory
}

test "memory that's filled after the last snapshot is added to the peak, up to the limit" {
  expect peak_after(22 * mebibyte) == 62 * mebibyte
  expect peak_after(22 * mebibyte, 50 * mebibyte) == 50 * mebibyte
  expect peak_after(3 * mebibyte) == 43 * mebibyte
  expect peak_after(3 * mebibyte - 1) == 42 * mebibyte
}

test "a job that raised its own limit is recorded at no less than it's known to have had" {
  expect peak_after(22 * mebibyte, 30 * mebibyte) == 42 * mebibyte
  expect peak_after(70 * mebibyte, 30 * mebibyte) == 70 * mebibyte
}

test "a solver that runs out of memory after the last snapshot has hit its limit" {
  (limit, near) = (100 * mebibyte, 90 * mebibyte)
  expect grown_to(near, limit).outcome(:exited(1)) == :at_limit([:memory])
  expect grown_to(near, limit, is_helper: true).outcome(:exited(0)) == :at_limit([:memory])

  expect grown_to(near, limit).outcome(:exited(0)) == :succeeded
  expect grown_to(near - 1, limit, is_helper: true).outcome(:exited(0)) == :unmeasured
  expect grown_to(limit + 1, limit, is_helper: true).outcome(:exited(0)) == :succeeded
}

test "a burst of descriptors between snapshots is bounded by the table and the limit" {
  expect watched(Snapshot { ..process(), table_size: 128 }).run().peaks.files == 128
  expect watched(Snapshot { ..process(), table_size: 512 }).run().peaks.files == 256
  expect watched(Snapshot { ..process(files: 65), table_size: 128 }).run().peaks.files == 65
}

// It's seen holding 42M and then fills 48M more, though no more than 50M is ever resident.
test "a solver whose memory may have run out after the last snapshot isn't evidence" {
  (limit, resident) = (100 * mebibyte, 50 * mebibyte)
  expect grown_to(resident, limit).outcome(:exited(1)) == :at_limit([:memory])
  expect grown_to(resident, limit, is_helper: true).outcome(:exited(0)) == :unmeasured

  expect grown_to(resident, limit).outcome(:exited(0)) == :succeeded
  expect grown_to(resident - 1, limit).outcome(:exited(1)) == :failed(1)
  expect grown_to(resident - 1, limit, is_helper: true).outcome(:exited(0)) == :succeeded
}

test "a solver whose descriptors may have run out between snapshots isn't evidence" {
  burst = Snapshot { ..process(), table_size: 256 }
  expect watched(burst).outcome(:exited(1)) == :at_limit([:files])
  expect watched(helper: burst).outcome(:exited(0)) == :unmeasured

  expect watched(burst).outcome(:exited(0)) == :succeeded
  expect watched(helper: Snapshot { ..burst, table_size: 128 }).outcome(:exited(0)) == :succeeded
}

// A job that was seen to use 5 of its 10 seconds.
fn out_of_sight(unseen: Size, family: Size) -> Meter {
  var meter = watched(helper: process(cpu: 5000))
  meter.add_unseen_time(unseen)
  meter.add_family_time(family)
  meter
}

test "a long wait between snapshots only matters if a solver's time could have run out in it" {
  expect out_of_sight(5000, 10_000).outcome(:exited(0)) == :unmeasured
  expect out_of_sight(5000, 10_000).outcome(:exited(152)) == :at_limit([:cpu])
  expect out_of_sight(3000, 99_000).outcome(:exited(0)) == :succeeded
  expect out_of_sight(99_000, 8000).outcome(:exited(0)) == :succeeded
}

test "a failure is put down to a limit only if it came near one" {
  expect watched(process(memory: 899)).outcome(:exited(1)) == :failed(1)
  expect watched(process(memory: 899)).outcome(:killed(11)) == :killed(11)
  expect watched(process(memory: 900)).outcome(:killed(11)) == :at_limit([:memory])
  expect watched(process(files: 256, cpu: 10_010)).outcome(:killed(24)) == :at_limit([:files, :cpu])
}

test "a program that succeeds just inside its limits has succeeded" {
  expect watched(process(1000, 256, 10_000)).outcome(:exited(0)) == :succeeded
}

test "a clean exit after SIGXCPU isn't a success, even if /proc shows time left" {
  cpu = each(8000, 10_000, 10_010)
  last = Snapshot { ..process(cpu: cpu), limits: Limits { ..limits, cpu: 11_000 } }
  expect watched(last).run().outcome == :at_limit([:cpu])
  expect watched(last).run().limits == limits
}

type Seconds = Int where 0 <= it <= 1000

test "a process that has lifted its limit on time is judged by the new one" (
  used: Seconds,
  is_unlimited: Bool,
  is_main: Bool,
) {
  cpu: Limit? = if is_unlimited { none } else { (2 * used + 16) * 1000 }
  lifted = Snapshot { ..process(cpu: used * 1000), limits: Limits { ..limits, cpu } }
  meter = if is_main { watched(lifted) } else { watched(helper: lifted) }
  expect meter.outcome(:exited(0)) == :succeeded
  expect meter.outcome(:exited(1)) == :failed(1)
}

test "a script's clean exit doesn't hide a helper that hit a limit, even one of its own" {
  helper = Snapshot { ..process(memory: 195), limits: Limits { memory: 200 } }
  expect watched(helper: helper).run().outcome == :at_limit([:memory])
  expect watched(helper: helper).run().limits == Limits { ..limits, memory: 200 }
}

test "a step that nears a low limit of its own doesn't hide the solver's" {
  var meter = watched(helper: Snapshot { ..process(memory: 195), limits: Limits { memory: 200 } })
  meter.add_helper(process(memory: 920))
  expect meter.run(:exited(1)).limits == limits
}

type Step = (Limit, Bool)

test "a run needs more than every limit that it hit" (resource: Resource, steps: List<Step>) {
  var meter = Meter.new()
  meter.add_main(Snapshot {})
  for (limit, is_main) in steps {
    full = Snapshot {
      ..process(limit, limit, limit),
      limits: Limits { memory: limit, files: limit, cpu: limit },
    }

    if is_main { meter.add_main(full) } else { meter.add_helper(full) }
  }

  demand = meter.run(:exited(1)).demand().get(resource)
  expect steps.all(((limit, _)) => demand > limit)
}

test "one high descriptor isn't a shortage" {
  shell = Snapshot { ..process(files: 256), open_files: 4 }
  expect watched(shell).outcome(:exited(1)) == :failed(1)
}

test "a run that was too brief, partly hidden or interrupted isn't a success" {
  var brief = Meter.new(), hidden = watched(), stopped = watched()
  brief.add_main(process())
  hidden.note_gap()
  stopped.note_interruption()
  expect brief.outcome(:exited(0)) == :unmeasured
  expect hidden.outcome(:exited(0)) == :unmeasured
  expect stopped.outcome(:exited(0)) == :interrupted
}

test "a job that's warned by a signal, and goes on until its time runs out, has hit its limit" {
  var meter = watched()
  meter.note_interruption()
  meter.add_main(Snapshot { ..process(cpu: 10_010), limits: Limits { ..limits, cpu: 11_000 } })
  expect meter.outcome(:killed(24)) == :at_limit([:cpu])
}

test "a warned script whose solver runs out of time has hit its limit" {
  var meter = watched()
  meter.note_interruption()
  meter.add_helper(process(cpu: 9990))
  expect meter.outcome(:exited(each(0, 152))) == :at_limit([:cpu])
}

test "a job that fails near a limit has hit it, even after a warning or by Ctrl-C" {
  (last, resource) =
    each((process(memory: 900), Resource.memory), (process(files: 231), Resource.files))
  var meter = watched()
  meter.note_interruption()
  expect meter.outcome(:killed(2)) == :interrupted

  meter.add_main(last)
  expect meter.outcome(:exited(1)) == :at_limit([resource])
  expect meter.outcome(:killed(2)) == :at_limit([resource])
  expect meter.outcome(:exited(0)) == :interrupted
}

test "a helper that vanishes just short of a small limit on time has hit it" {
  helper = Snapshot { ..process(cpu: 880), limits: Limits { cpu: 1000 } }
  expect watched(helper: helper).outcome(:exited(0)) == :at_limit([:cpu])
}

test "a script that reports its solver's SIGXCPU has hit its limit, even if /proc shows time left" {
  meter = watched(helper: process(cpu: 8500))
  expect meter.outcome(:exited(152)) == :at_limit([:cpu])
  expect meter.outcome(:exited(1)) == :failed(1)
  expect watched(helper: process(cpu: 4999)).outcome(:exited(152)) == :failed(152)
}
