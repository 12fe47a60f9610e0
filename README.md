# rightsize

A Linux wrapper that records what recurring jobs really use, and derives a few classes of limits that fit them with little waste. It measures peak address space, descriptors and processor time from /proc.

Build it with `stet build`, which writes tmp/main, and put that on your PATH as `rightsize`.

## Using it
Put it in front of each job, with the job's kind and the limits that you ask for today:

    for n in 1 2 3 4 5; do
      rightsize run --kind flow  --memory 8G --files 4096 --cpu 2h -- python3 -c 'x = bytes(90 << 20); sum(range(10**7))'
      rightsize run --kind surge --memory 8G --files 4096 --cpu 2h -- python3 -c 'x = bytes(900 << 20); sum(range(10**8))'
    done
    rightsize history flow

Choose a menu, and see how past runs would have gone under it. These numbers are the defaults:

    rightsize plan --classes 3 --share 95 --margin 20 --min-runs 5 -o menu.json
    rightsize replay menu.json

`plan` prints the classes and each kind's class. `replay` shows each kind's waste, as run and on the menu, and lists each run that would have failed, and why.

Then add `--menu`. A kind that has a class runs under it, and any other keeps its existing limits:

    rightsize run --kind flow --menu menu.json --memory 8G --files 4096 --cpu 2h -- python3 -c 'print("solved")'

The history has a line of JSON for each run. It's in the file that `--history` or RIGHTSIZE_HISTORY names, or else in ~/.local/state/rightsize/history.jsonl (or under XDG_STATE_HOME).

You can edit both files by hand. Every class needs all three of its limits: a menu in which one is missing, null or 0 is refused, and the message names the field. A line of history with a peak that's missing or null is damaged, and is skipped with a warning. A peak may be 0, and a limit that's left out of a run's `limits` means that it had none.

A signal to the wrapper, such as a scheduler's warning or Ctrl-C, reaches the job. The run is still judged by its peaks and its ending, as if the wrapper had got no signal. If that makes it a hit, it's recorded and reported as one. Otherwise it's "interrupted", even if it exits with 0. So a job that's killed by Ctrl-C within 10% of a limit has hit it, like any other that fails there.

`run` exits as its job does. If the job never started, it exits with 125 for a menu, history or standard input that it can't use, 126 for a program that can't be run, and 127 for one that's missing. The other commands exit with 1 if they fail. A wrong command line is 2.

## A second attempt
A job can outgrow its class. If it's safe to repeat, add `--retry`:

    rightsize run --kind flow --menu menu.json --retry --memory 8G --files 4096 --cpu 2h -- python3 -c 'x = bytes(300 << 20)' < /dev/null

If the job fails in its class, the wrapper records that, says "running it again", and starts it once more, with the same arguments, environment and streams. Each limit is then the higher of the class's and the existing one, which is the inherited one if the `run` line gives none. `run` exits as the last attempt does. If the second can't start, or the first can't be recorded, it says so and exits as the first did.

**Nothing that the first attempt wrote is undone.** Its files and output stay, and the second attempt's output follows. A helper that it left running isn't stopped either, and may go on reading and writing.

There's no second attempt if:
- The job had no class, or exited with 0, even after hitting a limit.
- The wrapper got a signal that it passes on, even just a warning.
- The job was stopped: by SIGHUP, SIGINT, SIGQUIT, SIGPIPE or SIGTERM, or by SIGKILL without hitting a limit. Exiting with 128 plus the signal's number counts the same.
- It would get no more of any resource, after rounding and inherited hard limits. If it hit limits, it has to get more of one of those.

Standard input that's a file is put back where it stood before the first attempt. If the file was already partly read, or is open for writing too, that takes /usr/bin/perl, and without it the second attempt can't start. A terminal or other device is left alone. With a pipe or a socket there, `--retry` is always refused with 125, so redirect the input from a file, or add `< /dev/null`.

Each attempt has its own line of history. The first has an `"id"`, and the second has that text as `"retry_of"` and is listed with "(retry)". `plan` and `replay` count the pair as one run, and `plan` shows how many there are under `retried`. A pair is a success if its second attempt is, and otherwise a hit if either was. It needed the higher of each peak, and more than any limit that either attempt hit. For a kind with no class, a replay goes by the second attempt alone.

## When a model changes
Once a model is rebuilt, its old runs mislead `plan`. Forget them, and then **plan again**, since saved menus aren't touched:

    rightsize forget flow --before 2027-01-05
    rightsize plan -o menu.json

That takes the runs of exactly that kind that started earlier out of the history for good, whatever their outcome, and prints how many. Give a day, which means its start, or a time as `history` shows it, such as "2027-01-05 14:30:00". Both are in UTC. A run that started exactly then stays, and every other line stays as it's written, even a damaged one.

A retried job counts as one run. It's only forgotten if both of its attempts started earlier, since the second alone would hide a limit that the first hit.

Jobs can go on running meanwhile. One that hasn't ended isn't forgotten, even if its first attempt is already listed, so forget again once it has. `forget` looks in /proc for that attempt's wrapper. So if it can't see the wrapper, as on another machine, or that's from a version before `forget`, let the second attempt end first.

The history is replaced by a new file, so you have to be able to write its folder. It keeps its mode, group and symbolic links, but not its hard links, and a colleague's file becomes yours.

## What it can miss
It goes by what /proc shows, and doesn't trace jobs.
- Limits bind each process, so a peak is that of the job's hungriest process, and not a total.
- It looks at the job every 1 to 20 ms, or less often if the job has hundreds of processes. The kernel remembers a process's peak address space between looks, but not once it has exited. Memory that's filled after the last look is estimated from the job's peak of resident memory. That misses space that's reserved then and never filled, and growth in a process that has less resident than another of the job's had. Descriptors that are opened after the last look are missed too. A job that ends like that needs a larger `--margin`.
- Linux doesn't report a refused allocation. One that's refused far below the limit is recorded as an ordinary failure, and if a script then ignores the failure and exits with 0, as a success. Begin job scripts with `set -e`.
- On a crowded machine, the kernel can kill a process when /proc shows only 80% of its time used, which takes up the whole default margin. If a script ignores that and exits with 0, it may be recorded as a success too.
- A script's solver that comes within 10% of a limit is recorded as having hit it, even if it finished. A class leaves at least that much room above the runs that it covers, so a margin below 12% gives just over 11%.
- A limit that a helper process sets for itself counts, so that `ulimit` in a script can't hide a kill. This can keep a kind from getting a class: a helper that sandboxes itself with a limit of 0 descriptors makes every run a hit.
- A class is a hard limit. A script's own `ulimit -n 4096` is refused in a smaller class, and a replay can't foresee that. Such a request belongs on the `run` line, as `--files 4096`.
- A wrapped job starts with no signals blocked. To block one, put `env --block-signal=USR2` in front of the job, inside the wrapper. Rule 6 in NOTES.md has the few other things that it doesn't inherit. To keep SIGPIPE and SIGXFSZ ignored, the wrapper needs GNU env 8.31 or later.

## What's proved
**The proofs about classes stop at the recorded peaks and outcomes.** Nothing proves that those are what a job really used, or how it really ended. If a peak was missed, a class can be too small for every run of the job, with all of this still true.

The proofs are about what's decided. Reading the options and files that go into a decision, and saving or printing its answer, are only tested.

For any history, leaving aside its damaged lines:
- No attempt is lost or counted twice. Two lines only count as one run if they have the same kind, and the later is a retry of the earlier. Two such lines are never both left to count alone. Which partner is chosen if an id is repeated, and a pair's place in the order, are only tested.
- `forget` only chooses lines of the kind that you named, from before the time that you gave, and never half of a pair. It chooses all such lines, unless the other attempt started too late, or the job was found to be still running. Finding the running jobs, the count, and taking just the chosen lines out of the file, are only tested.

For `plan` and `replay`, with any options. A run is *known not to fit* a class if it has a peak above the class's limit, or hit a limit at least that high. For a pair, either attempt is enough. If its kind has no class, it means that its last attempt hit a limit.
- Each kind's class covers at least the requested share of its successful runs, in all three resources at once, with the margin on top. Those runs' peaks are also too far below the class to be taken for hitting it. A pair is only covered if both attempts are, with the margin on top of any limit that was hit.
- A kind gets a class exactly when it has enough successful runs. No other run counts toward that. A pair is one success if its second attempt is.
- A run that hit a limit can count against a class, and never for it. The successes that fit still make up the requested share when the hits that are known not to fit are added to the total.
- The menu has no more classes than you asked for.
- A replay lists exactly the runs that are known not to fit, in their order. Its counts of fit, would fail and unknown are exact, and only a successful run counts as a fit.

For judging a run from the looks at it in /proc. Finding the job's processes, passing on every look, measuring the waits between looks, and noticing that a run was interrupted, partly unseen or past its time, are only tested.
- No recorded peak is below what a look saw.
- A run is only a success if it exited with 0, no helper was seen near a limit, and it was never noticed to be interrupted, partly unseen or past its time.
- Such a run is a success if it was also seen five times, its resident memory stayed clear of the limit, and no estimate puts a helper near a limit.
- A run isn't recorded as an ordinary failure, nor as a success if it had helpers, when an estimate raises a peak to within 10% of a limit. It's neither if a helper could have used up its time between looks. **This is only proved for the limits that the job started with.** A kill at a script's own `ulimit` can be missed, as bug 2 in REVIEWS.md shows.
- A run that hit a limit is recorded with a limit on that resource. It's recorded as needing more time if it was noticed to be past its time, or if it ends by SIGXCPU or with 152 after it was seen to use half of the time that it started with.
- A signal to the wrapper doesn't change how a hit is recorded, and makes any other run "interrupted", with the same peaks and limits. That a signal doesn't change what the looks find is only tested.

For `run`. That each attempt launches the job just once, and that the kernel applies the limits that were asked for, are only tested.
- Unless it fails first, it makes an attempt at the job. It makes one at most without `--retry`, and two at most with it, with the same arguments.
- The first attempt asks for the limits of the kind's class, or the existing ones if there's no class.
- There's no second attempt after the job exited with 0, ended in a way that "A second attempt" lists as stopped, or had a signal noticed during the first. It always checks for signals after its last look at the job. That every signal is noticed, and that one between the attempts calls off the second, are only tested.
- Before a second attempt, a line has been added to the history, and the step that puts standard input back has succeeded. That it's then really where it stood is only tested. **No other input is put back**, such as `<(command)` or `3< file`, as bug 1 in REVIEWS.md shows.
- No soft limit of the second attempt is below the first's. The limits that are worked out for it are the higher of the class's and the existing ones, and there are none unless they'd give it more of a resource that counts. That it runs under just those, whenever it's due and only if it had a class, is only tested. So is reading the inherited limits.
- It tries to record every attempt that it watched to the end, and returns the code for the last one's ending, even if recording fails. The ids that link two attempts, and that the code is the one that a shell would give, are only tested.

## What's only tested
- Measuring a job, telling whether it hit a limit, and applying limits. test/run.py tries these on real processes, including ones that grow just before they exit, and runs scripts in the classes that were planned for them. That the looks go on while a signal is held is tried on a simulated job.
- That wrapping doesn't change a job. test/wrapping.py compares what a wrapped and a bare job inherit, and counts the signals that arrive when they're sent to the wrapper or to its group. An unreadable process and an older env are only tried against fakes.
- Second attempts at real jobs. test/retry.py tries inherited limits, each kind of standard input, signals between the attempts, and 30 jobs that are retried together. Each id has a random UUID in it. A missing perl is only tried against a fake.
- That the waste is small. A kind's need is compared with an exhaustive search. The classes come from a local search, which on 200 small random cases allots 0.4% more than the best menu on average, and 15% more at worst.
- Reading and writing the history and the menu, with numbers left out, writers at the same time, failing disks and power cuts. That no class has a limit of 0 is checked whenever a menu is read or planned.
- Rewriting the history for `forget`: that the other lines keep every byte and pair as they did, that a crash leaves the old history or the new, and that no job that ends meanwhile is lost. test/forget.py tries it among real jobs, and test/retry.py during a second attempt.
- The command line, the waste figures and the printed tables. test/large.py checks `plan`, `replay` and `forget` on 100,000 runs, a tenth of them pairs, against the rules. A million runs of 10,000 kinds take about 2 s for each command. Asking for hundreds of classes makes `plan` far slower.
