# Notes

## Open questions
- **Is it acceptable that rules 1 and 2 only hold for what /proc shows?** A solver that reserves 1G in its last few milliseconds is recorded at 12M, and then fails every time in its class, while a replay shows no failures. And a script that ignores its solver's death is still recorded as a success if the solver was refused one large allocation, ran out of descriptors after the last look, or was killed while /proc showed over a tenth of its time left, as happens on a crowded machine. The alternative is to trace the job, which shows each process's last peak and its ending. That takes code in C, and gets in the way of debuggers and set-uid programs.
- **Is it acceptable that rule 6 isn't met in full?** A job starts with no signals blocked, with SIGCHLD not ignored, with no ambient capabilities, and with /dev/null for a standard stream that was closed, whatever the wrapper was started with. Stet's runtime changes these before `main` or as it starts a child. Getting the blocked signals back would take a launcher in C, or passing every run and its environment through a shell, so it's been left. To start a job with a signal blocked, put `env --block-signal=USR2` in front of it, inside the wrapper.
- **What is a job's "existing limit"?** Taken to be whatever its `run` line asks for, or else what it inherits. Limits are Linux's resource limits, which bind each process and not a whole job, so a peak is that of the job's hungriest process.
- **What does a run killed at a limit count as, if not as evidence?** Ignoring it would leave a job that has outgrown its limit stuck there, since only its small runs succeed. So it counts as a run that needed more than that limit, and can only raise a job's need. It counts against a class that has no room for it, and is left out for one that has. So at 95%, one runaway for every 19 successes doesn't size a job.
- **How is a run known to have died at a limit?** Linux only says so for processor time. The rest is inferred from how near the run came. One large allocation that's refused far below the limit looks like any other failure: it's never evidence, but it doesn't raise the need either. If a script ignores such a failure and exits with 0, it's taken at its word, since /proc shows nothing else.
- **Did a script that exits with 0 succeed, if its solver came within 10% of a limit?** The solver's own ending can't be seen, so rule 2 decides: it's recorded as having hit the limit, even if it really finished, and a replay lists it. A class leaves room so that this can't happen to a run that's no larger than those it covers. It can to one that has grown, by 8% at the default margin, or by almost any amount at a margin below 12%. That errs toward a larger class.
- **Should a limit that a helper sets for itself count?** It does, so that `ulimit` in a script can't hide a kill. But a helper that sandboxes itself with a limit of 0 descriptors then makes every run a hit, and its kind never gets a class. The alternative is to count only the job's own limits.
- **Should a class be a hard limit?** It is, so a script that raises its own with `ulimit -n 4096` is refused in a smaller class, which a replay can't foresee. The alternative is a soft limit, which any job can lift.

## Rules that must always hold
1. My job's class covers the requested share of its successful runs, in all three resources at once, with the stated margin on top.
2. A run that was killed at a limit never counts as evidence that the limit was enough: not toward having enough history, not toward the share, and not as a fit in a replay.
3. A job with too little history keeps its existing limits.
4. The menu has no more classes than I asked for, and every job with enough history is in one.
5. A replay names every past run that's known not to fit the menu.
6. Wrapping a job doesn't change it: it keeps its arguments, streams, signals and exit code.
7. No recorded run is lost, even when jobs end together or the machine crashes.
8. A signal to the wrapper never hides that my run hit a limit, and never makes a run a success.
9. No job is limited, and no class is sized, by a number that wasn't in my file.

## Other rules
- A run that doesn't exit with 0 has hit each limit that any of its processes came within 10% of. For processor time, it's given a further quarter of a second, and half of the limit is enough if it ends by SIGXCPU or exits with 152. For descriptors, it's the count of open ones that matters.
- A run that exits with 0 has still hit a limit if a helper process came that near, since a helper's ending can't be seen, or if the main process went past its processor time. A process that has lifted its limit on time by more than 5 s, before nearing it, is judged by the new one.
- If a job's processes hit different limits on one resource, the highest is recorded.
- A job gets SIGXCPU at its limit on processor time, and SIGKILL after 5 more seconds of it. The other two limits are hard. A limit above an inherited hard limit is lowered to that, with a warning.
- SIGTERM, SIGINT, SIGHUP, SIGQUIT, SIGUSR1, SIGUSR2, SIGXCPU, SIGIO, SIGPWR, and the timers' and real-time signals are passed to the job's main process. One that's sent to the whole process group, as Ctrl-C is, isn't passed on, unless the job has left the group. To tell, the wrapper keeps an idle `sleep` beside the job, and holds each signal for 20 ms. A signal that's sent to the wrapper and the job by name, as by `pkill -f`, or in the job's first few milliseconds, may still arrive twice.
- No other signal is passed on, so to suspend a job, signal its group. Under nohup, SIGHUP isn't passed on either.
- A job ignores the signals that the wrapper was started ignoring. For SIGPIPE and SIGXFSZ, it's started through /usr/bin/env, whose own few megabytes may count toward its peak. If that isn't GNU's, from 8.31 on, the job doesn't ignore those two, and the wrapper says so.
- An executable file that the kernel can't run, such as a script with no #! line, is started through /usr/bin/env too, which gives it to sh.
- A job that's killed by a signal gives 128 plus its number, but SIGINT ends the wrapper by SIGINT too. If the wrapper is killed with SIGKILL or SIGABRT, so is the job's main process, and nothing is recorded.
- A run that exits with 0 is "not measured", and isn't evidence, if it was seen fewer than five times (about 5 ms), if one of its processes couldn't be read, or if a helper was still running a second after it ended. That helper is left to run, and a signal to the wrapper in that second counts like an earlier one. It's also not measured if the wrapper has used half of an inherited limit on processor time, since it then stops looking, to stay alive.
- If the kernel shows that a mebibyte or more was filled after the last look, that's added to the peak of address space, up to the limit. It errs high if that space was already reserved. If what's resident then comes within 10% of the limit, that counts as a helper's doing, if the job had any.
- The peak of descriptors is one more than the highest number open, since that's what the limit binds, and includes inherited ones. If the kernel's table shows a burst that no look saw, it's the table's size.
- If either of those two estimates comes within 10% of the limit, a run that doesn't exit with 0 has hit it, and one that does is not measured if it had helpers.
- So it is for processor time, if a helper could have come that near between two looks. That goes by the longest wait between looks on all of the wrapper's cores, and by the time that the kernel counted for the whole job.
- A class has whole mebibytes, whole seconds, and a power of two of descriptors, from 64 up. It replaces all three existing limits, and may be higher than they are.
- A class also keeps the runs that it covers from counting as near a limit, by the first rule above. So a margin below 12% gives just over 11%, and a job of a few seconds may get one more second.
- Waste counts the three resources equally, and weighs each kind by its number of runs. The whole history counts, however old.
- If a run can't be recorded once it has ended, the wrapper says so and keeps the job's exit code.
- The default history can't be a link that leads out of its folder. Name a shared one with RIGHTSIZE_HISTORY. While another program has the history locked, a job waits to start, and to be recorded.
- A damaged line of history is skipped with a warning, which doesn't change the exit code.
- A job doesn't get environment variables whose names begin with STET_.
