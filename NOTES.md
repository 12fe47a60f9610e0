# Notes

## Open questions
- Should `forget` take a retried job whose attempts started on either side of WHEN? The ticket doesn't mention pairs. Taking only the first attempt would let the second hide a limit that it hit, against rule 11, and taking both would take a line that isn't from before WHEN, against rule 12. For now both stay, and a later WHEN takes them.

## Rules that must always hold
1. My job's class covers the requested share of its successful runs, in all three resources at once, with the stated margin on top.
2. A run that was killed at a limit never counts as evidence that the limit was enough: not toward having enough history, not toward the share, and not as a fit in a replay.
3. A job with too little history keeps its existing limits.
4. The menu has no more classes than I asked for, and every job with enough history is in one.
5. A replay names every past run that's known not to fit the menu.
6. Wrapping a job doesn't change it: it keeps its arguments, streams, signals and exit code. The exceptions are that it starts with no signals blocked, with SIGCHLD not ignored, with no ambient capabilities, and with /dev/null for a standard stream that was closed, and those that the other rules give for signals and STET_ variables.
7. No recorded run is lost unless I ask to forget it, even when jobs end together or during a `forget`, or the machine crashes.
8. A signal to the wrapper never hides that my run hit a limit, and never makes a run a success.
9. No job is limited, and no class is sized, by a number that wasn't in my file.
10. My job is only started again if I asked, once at most, with the same input and no lower limit, and never after it exited with 0 or I stopped it.
11. A retried job counts once, and its second attempt never hides a limit that its first one hit.
12. Only runs of the kind that I named, from before the time that I gave, are forgotten.
13. A forgotten run never sizes a class again, nor counts toward having enough history.

Rules 1 and 2 go by what /proc shows, since jobs aren't traced. README.md says what that can miss.

## Other rules
- A run that doesn't exit with 0 has hit each limit that any of its processes came within 10% of. For processor time, it's given a further quarter of a second, and half of the limit is enough if it ends by SIGXCPU or exits with 152. For descriptors, it's the count of open ones that matters.
- A run that exits with 0 has still hit a limit if a helper process came that near, since a helper's ending can't be seen, or if the main process went past its processor time. A process that has lifted its limit on time by more than 5 s, before nearing it, is judged by the new one.
- If a job's processes hit different limits on one resource, the highest is recorded.
- A run that hit a limit needed more than that limit, and can only raise its kind's need. It counts against a class that has no room for it, and is left out for one that has. So at 95%, one runaway for every 19 successes doesn't size a job.
- A job's existing limits are those on its `run` line, or else those that it inherits.
- A job gets SIGXCPU at its limit on processor time, rounded up to a whole second, and SIGKILL after 5 more seconds of it. The other two limits are hard. A limit above an inherited hard limit is lowered to that, with a warning.
- SIGTERM, SIGINT, SIGHUP, SIGQUIT, SIGUSR1, SIGUSR2, SIGXCPU, SIGIO, SIGPWR, and the timers' and real-time signals are passed to the job's main process. One that's sent to the whole process group, as Ctrl-C is, isn't passed on, unless the job has left the group. To tell, the wrapper keeps an idle `sleep` beside the job, and holds each signal for 20 ms. A signal that's sent to the wrapper and the job by name, as by `pkill -f`, or in the job's first few milliseconds, may still arrive twice.
- No other signal is passed on, so to suspend a job, signal its group. Under nohup, SIGHUP isn't passed on either.
- A job ignores the signals that the wrapper was started ignoring. For SIGPIPE and SIGXFSZ, it's started through /usr/bin/env, whose own few megabytes may count toward its peak. If that isn't GNU's, from 8.31 on, the job doesn't ignore those two, and the wrapper says so.
- An executable file that the kernel can't run, such as a script with no #! line, is started through /usr/bin/env too, which gives it to sh.
- A job that's killed by a signal gives 128 plus its number, but SIGINT ends the wrapper by SIGINT too. If the wrapper is killed with SIGKILL or SIGABRT, so is the job's main process, and nothing is recorded.
- A run that exits with 0 is "not measured", and isn't evidence, if it was seen fewer than five times (about 5 ms), if one of its processes couldn't be read, or if a helper was still running a second after it ended. That helper is left to run, and a signal to the wrapper in that second counts like an earlier one. It's also not measured if the wrapper has used half of an inherited limit on processor time, since it then stops looking, to stay alive.
- If the kernel shows that a mebibyte or more was filled after the last look, that's added to the peak of address space, up to the limit. It errs high if that space was already reserved. If what's resident then comes within 10% of the limit, that counts as a helper's doing, if the job had any.
- The peak of descriptors is one more than the highest number open, since that's what the limit binds, and includes inherited ones. If the kernel's table shows a burst that no look saw, it's the table's size.
- If either of those two estimates comes within 10% of the limit, a run that doesn't exit with 0 has hit it, and one that does is not measured if it had helpers.
- So it is for processor time, if a helper could have come that near between two looks. That goes by the longest wait between looks on all of the wrapper's cores, and by the time that the kernel counted for the whole job.
- A class has whole mebibytes, whole seconds, and a power of two of descriptors, from 64 up. It replaces all three existing limits, and may be higher than they are.
- A class also keeps the runs that it covers from counting as near a limit, by the first rule above. So a margin below 12% gives just over 11%, and a job of a few seconds may get one more second. A script's solver that has since grown by 8% at the default margin, or by almost any amount at a margin below 12%, can count as a hit.
- Waste counts the three resources equally, and weighs each kind by its number of runs. Every run counts, however old, until it's forgotten.
- If a run can't be recorded once it has ended, the wrapper says so and keeps the job's exit code.
- The default history can't be a link that leads out of its folder. Name a shared one with RIGHTSIZE_HISTORY. While another program has the history locked, a job waits to start, and to be recorded.
- A damaged line of history is skipped with a warning, which doesn't change the exit code.
- A job doesn't get environment variables whose names begin with STET_.
- A second attempt gets more of a resource if its soft limit is above the one that the first started with, once time is rounded up to a second and both are held to the inherited hard limit. The inherited limits are read through /bin/cat, and without it the second attempt can't start.
- A job that fails in its class and isn't due a second attempt gets the usual advice to run it without `--menu`, even with `--retry`.
- A line only gets an `"id"` if a second attempt is due. If that's then called off or can't start, the line has no partner, and counts as an ordinary run.
- A line with `"retry_of"` pairs with the nearest earlier unpaired line of its kind with that id. So no line is in two pairs, even if it has both fields. A replay shows " (retry)" wherever `history` does, with or without a partner.
- A pair has its second attempt's place in the history, and that one's start, outcome and limits in a replay. Each reason that it would fail comes from the attempt that needed more, or the second in a tie. For a kind with no class, its waste goes by the second attempt's peaks too.
- What the first attempt left running, and its descendants, are no part of the second attempt, unless one is started and orphaned between two looks.
- `forget` takes both lines of a pair or neither, and counts them as one run, by rule 11. So it leaves a first attempt whose wrapper is still running. To tell, an id is a random UUID, the wrapper's process ID and its start in ticks since boot, with colons between.
- WHEN has to be written just as `history` would show it, or as a day. So it needs its seconds, and has three digits of milliseconds unless they're 0.
- `forget` fails on a history that can't be changed, even if nothing matches. Its warning numbers the damaged lines as they stood before it ran.
