# rightsize

A Linux wrapper that records what recurring jobs really use, and derives a few classes of limits that fit them with little waste. It measures peak address space, descriptors and processor time from /proc.

Build it with `stet build`, which writes tmp/main, and put that on your PATH as `rightsize`.

## Using it
Put it in front of each job, with the job's kind and the limits that you ask for today:

    for n in 1 2 3 4 5; do
      rightsize run --kind flow  --memory 8G --files 4096 --cpu 2h -- python3 -c 'x = bytes(90 << 20); sum(range(10**7))'
      rightsize run --kind surge --memory 8G --files 4096 --cpu 2h -- python3 -c 'x = bytes(900 << 20); sum(range(10**8))'
    done
    rightsize history flow

Choose a menu, and see how past runs would have gone under it. These numbers are the defaults:

    rightsize plan --classes 3 --share 95 --margin 20 --min-runs 5 -o menu.json
    rightsize replay menu.json

`plan` prints the classes and each kind's class. `replay` shows each kind's waste, as run and on the menu, and lists each run that would have failed, and why.

Then add `--menu`. A kind that has a class runs under it, and any other keeps its existing limits:

    rightsize run --kind flow --menu menu.json --memory 8G --files 4096 --cpu 2h -- python3 -c 'print("solved")'

The history has a line of JSON for each run. It's in the file that `--history` or RIGHTSIZE_HISTORY names, or else in ~/.local/state/rightsize/history.jsonl (or under XDG_STATE_HOME).

`run` exits as its job does. If the job never started, it exits with 125 for a menu or history that it can't use, 126 for a program that can't be run, and 127 for one that's missing. The other commands exit with 1 if they fail. A wrong command line is 2.

## What it can miss
- Limits bind each process, so a peak is that of the job's hungriest process, and not a total.
- It looks at the job every 1 to 20 ms, or less often if the job has hundreds of processes. The kernel remembers a process's peak address space between looks, but a process that lives only between two, or grows just before it exits, can be under-measured.
- Linux doesn't report a refused allocation. One that's refused far below the limit is recorded as an ordinary failure, and if a script then ignores the failure and exits with 0, as a success. Begin job scripts with `set -e`.

## What's proved
For any list of recorded runs, and any options:
- Each kind's class covers at least the requested share of its successful runs, in all three resources at once, with the margin on top.
- A kind gets a class exactly when it has enough successful runs. Runs that hit a limit, or ended any other way, don't count toward that.
- Of a kind's runs that succeeded or hit a limit, no more than the remaining share are known not to fit its class. A run that hit a limit is known not to fit that limit, or any lower one.
- The menu has no more classes than were asked for.
- The limits chosen for a run are those of its class, or its existing ones if it has no class.
- A replay picks out exactly the runs that are known not to fit, and only a successful run is judged to fit.

## What's only tested
- Measuring a job, telling whether it hit a limit, applying limits and passing on signals. test/run.py tries these on real processes.
- That the waste is small. A kind's need is compared with an exhaustive search. The classes come from a local search, which on 200 small random cases allots 0.4% more than the best menu on average, and 15% more at worst.
- Reading and writing the history and the menu, with writers at the same time, failing disks and power cuts.
- The command line, the waste figures and the printed tables. test/large.py checks a plan and a replay of 100,000 runs against the rules. A million runs of 10,000 kinds take about 2 s for each command.
