# Notes

## Open questions
- **What is a job's "existing limit"?** Taken to be whatever its `run` line asks for, or else what it inherits. Limits are Linux's resource limits, which bind each process and not a whole job, so a peak is that of the job's hungriest process.
- **What does a run killed at a limit count as, if not as evidence?** Ignoring it would leave a job that has outgrown its limit stuck there, since only its small runs succeed. So it counts as a run that needed more than that limit, and can only raise a job's need. It's subject to the requested share like any other run, so one runaway in twenty doesn't size a job at 95%.
- **How is a run known to have died at a limit?** Linux only says so for processor time. The rest is inferred from how near the run came. One large allocation that's refused far below the limit looks like any other failure: it's never evidence, but it doesn't raise the need either.

## Rules that must always hold
1. My job's class covers the requested share of its successful runs, in all three resources at once, with the stated margin on top.
2. A run that was killed at a limit never counts as evidence that the limit was enough: not toward having enough history, not toward the share, and not as a fit in a replay.
3. A job with too little history keeps its existing limits.
4. The menu has no more classes than I asked for, and every job with enough history is in one.
5. A replay names every past run that's known not to fit the menu.
6. Wrapping a job doesn't change it: it keeps its arguments, streams, signals and exit code.
7. No recorded run is lost, even when jobs end together or the machine crashes.
