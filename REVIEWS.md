# Reviews

## 2027-01-08, at c224cb3
Two bugs, worst first.

### 1. `--retry` runs a job again on input that's used up, and reports success
m.json:

    {"policy":{"share":95,"margin":20,"min_runs":5},"classes":[{"memory_bytes":104857600,"files":128,"cpu_ms":2000}],"kinds":{"flow":1}}

solve.py:

    import sys
    rows = open(sys.argv[1]).readlines()
    x = bytes(300 << 20); sum(range(10**7))
    print("solved", len(rows), "pipes")

In bash:

    seq 1000 > net; gzip -k net
    rightsize run --kind flow --menu m.json --retry --memory 8G -- python3 solve.py <(zcat net.gz) < /dev/null

**Right answer:** "solved 1000 pipes", as the bare job prints, or else no second attempt and an exit code that isn't 0. Rule 10 says that a job is only started again "with the same input", and the same pipe on standard input is refused with 125. The ticket only spelled out standard input, but the rule has no exception, and README.md warns of none.

**What it did:** the first attempt read the network and ran out of memory. The second read nothing and printed "solved 0 pipes". `run` exited with 0, said nothing about the input, and recorded "succeeded (retry)", which `plan` takes as evidence.

An ordinary file on another descriptor goes the same way. This prints 0 for 1000, and exits with 0:

    rightsize run --kind flow --menu m.json --retry --memory 8G -- python3 -c 'n=len(open(3).readlines()); x=bytes(300<<20); print(n)' 3< net < /dev/null

### 2. `ulimit` in a script hides a kill that's caught when the same limit is on the `run` line
grow.c, built with `gcc grow.c -o grow`:

    #include <stdlib.h>
    #include <string.h>
    #include <unistd.h>
    int main() { sleep(2); for (char *p; (p = malloc(1 << 18));) memset(p, 1, 1 << 18); abort(); }

burst.py:

    import os, time
    time.sleep(2)
    try:
        for n in range(200): os.open("/dev/null", os.O_RDONLY)
    finally:
        os.closerange(3, 203); time.sleep(0.3)

Each of these was run ten times, after `rightsize run --kind KIND`. The solver died at its limit every time, and all ten outcomes agreed.

| Job | Recorded as |
|-|-|
| `--memory 20M -- bash -c 'sleep 0.1; ./grow; echo done'` | hit its limit on address space |
| `--memory 8G -- bash -c 'sleep 0.1; ulimit -v 20480; ./grow; echo done'` | **succeeded**, with a peak of 19.6M or more |
| `--files 100 -- bash -c 'python3 burst.py; echo done'` | succeeded, not measured |
| `-- bash -c '(ulimit -n 100; python3 burst.py); echo done'` | **succeeded**, with a peak of 128 |
| `--files 100 -- bash -ec 'python3 burst.py; echo done'` | hit its limit on descriptors |
| `-- bash -ec '(ulimit -n 100; python3 burst.py); echo done'` | **failed with code 1**, with a peak of 128 |

**Right answer:** each `ulimit` row has the outcome of the row above it. README.md says "A limit that a helper process sets for itself counts, so that `ulimit` in a script can't hide a kill", and SPEC.md says that a run killed at a limit is never evidence. It isn't one of the things that /proc can't show: the solver's limit was there for two seconds, and the recorded peak is within 2% of it, or above it.

**What it did:** `plan` counted ten successes for each of the second and fourth rows, and gave them classes, with 25M for the one whose solver had never finished. `replay` said that all of those runs fit, and listed none of the last row's as failures.

### For the owner to decide
These follow the written rules, or are gaps that README.md or NOTES.md names. Each was tried, and could hurt a user.
- **`forget` doesn't say when it keeps a run that matches.** It printed just "Forgot 0 runs of flow." for a pair that straddled WHEN (the open question), and for a first attempt whose second was running. That old model's run then still counts. Should it warn?
- **A helper that the first attempt left running can take the second's standard input.** The second attempt read 0 of 1,000 lines, and was recorded as a success. Should there be a second attempt while such a helper is alive?
- **Stopping only the solver can start the job again.** A Python driver whose solver got SIGTERM exited with 1, and was retried.
- **`forget` parts a history from its hard links**, without a warning. The other name kept the forgotten runs.
- **In the smallest class, running out of descriptors between looks goes unseen, even in mid-run.** Under `--files 64`, a solver that ran out and closed them again was an ordinary failure, and a script that ignored it "succeeded", at "3 of 64". README.md only warns of descriptors that are opened after the last look.
- The owner has already accepted these, and they still happen:
  - A job that reserves 1G, or opens 100 files, just before it exits got a class of 3M and 64 descriptors, and failed in it after a clean replay. `--retry` rescues the run, but records the same low peaks.
  - A script that ignores a refused allocation is a success.
  - A helper that gives itself 0 descriptors makes its run a hit, and `ulimit -n 4096` is refused in a smaller class.

### Tried, with nothing wrong
- `plan`, `replay` and `forget` against a separate model, on 1,000 random histories with ties, repeated ids, the same content twice, damaged lines, CR LF and no last newline. What `forget` kept was compared byte for byte.
- Odd days, times, sizes, kinds, arguments and program names, including ones that aren't UTF-8, and hand-edited lines with numbers at their bounds.
- A history that's cut short, moved during a job, linked or piped in; a menu that's linked, piped in or has a byte-order mark; and `forget` killed at 40 moments.
- The wrapper inside itself, thousands of short processes and threads, a four-minute job, a full standard error, and `--retry` with standard input that's partly read, writable or a long here-string.
- A million runs of 10,000 kinds take about 1 s for each command. On 150,000 runs of 10,000 kinds, `plan` takes 3 s for 100 classes and 50 s for 1,000, as README.md warns.

Not tried: anything that needs a second user or machine, such as a refusal for permissions, or a wrapper that `forget` can't see.

## 2027-01-08, a second review, at 0cb467f
Three more bugs, worst first. They're numbered on from the two above, whose code hasn't changed.

### 3. A job that starts with `timeout` loses its terminal, and after Ctrl-Z is a success with false peaks
solve.py:

    import time
    time.sleep(1)
    x = bytes(900 << 20); files = [open("/dev/null") for _ in range(300)]
    time.sleep(2); print("solved")

In an interactive bash, type this, press Ctrl-Z after half a second, and type `fg` 3.5 s later:

    rightsize run --kind flow -- timeout 1h python3 solve.py

**Right answer:** the job stops until `fg`, as the bare one does, by rule 6. It's then recorded at about 918M and 303 descriptors, as it is without Ctrl-Z. If it does run on unwatched, it's no evidence for a class. It held its peaks for two seconds, and README.md promises a look every 20 ms.

**What it did:** bash said "Stopped", but the job ran on and printed "solved". It was recorded as **succeeded, at under 18M and 4 or 5 descriptors**, with no warning, five times of five. From those runs `plan` gave it 22M and 64 descriptors, `replay` found no failure, and the job died in that class.

Such a job can't read the terminal either. Bare, this prints the line that's typed and exits with 0. Wrapped, it hangs until it exits with 124, and the typed line goes to the shell as a command:

    rightsize run --kind ask -- timeout 3 python3 -c 'print("got", input())'

Both cases work with `timeout --foreground`, or with `timeout` in front of the wrapper.

### 4. A script whose helper waits for it to end is never measured, so it never gets a class
job.sh, which shows its solver's log as it goes:

    #!/bin/bash
    : > log; tail -s 0.05 -f --pid=$$ log &
    python3 -c 'sum(range(10**7)); print("solved")' >> log

Run `rightsize run --kind flow -- ./job.sh` ten times, and then `rightsize plan`.

**Right answer:** ten successes and a class, by rules 4 and 6. Bare, `./job.sh | cat` is over in 0.3 s, helper and all. NOTES.md does leave a run unmeasured if a helper outlasts it by a second, but this helper only does so when it's wrapped. One that really outlasts its script by half a second is measured.

**What it did:** the same pipeline took 1.3 s when wrapped, and the run was "succeeded, not measured", with no reason given. After ten runs, `plan` showed 0 successes and "keeps its limits". It's the same with this heartbeat in place of `tail`:

    while kill -0 $$ 2>/dev/null; do touch alive; sleep 0.05; done &

### 5. A job that raises its soft limit on time to the hard one "hits" it with 45% unused
lift.py:

    import resource, time
    hard = resource.getrlimit(resource.RLIMIT_CPU)[1]
    resource.setrlimit(resource.RLIMIT_CPU, (hard, hard))
    while time.process_time() < 5.5: pass

Run `rightsize run --kind lift --cpu 10s -- python3 lift.py`.

**Right answer:** succeeded. It exits with 0, has no helper and gets no signal. By NOTES.md, such a run has only hit a limit if it "went past its processor time", and it's near neither the old limit nor the new.

**What it did:** it reported and recorded "hit its limit on processor time", at 5.5s of 10s, four times of four. Five runs under `--cpu 2h` succeeded, and earned a class of 7s. Every run in that class was then a hit, and planning again after each three runs raised it to 9s, 11s and 14s, for a job that never changed.

### For the owner to decide
These follow the written rules, or are gaps that README.md or NOTES.md names, except for the last. Each was tried.
- **A brief helper that reserves a lot can be missed anywhere in a script**, and not just at its end. With `hi` a Go program that prints one word, `bash -ec './hi; sleep .1'` succeeded five times at about 5M, got a class of 7M, and failed in it three times of three. `hi` reserves 1198M. README.md advises a larger `--margin`, but the largest would give under 60M.
- **A script with hundreds of processes can stop being measured once it's in its class.** One with 300 idle helpers and 15 solves of 0.25 s got a class of 1s. There, three clean runs of three were "not measured", and an `exit 3` was "hit its limit on processor time", at "0.24s of 1s".
- **A script that clears up its helpers with `kill 0` is "interrupted"**, even when it exits with 0, so it can't earn a class.
- **`plan -o` replaces a good menu with an empty one if every line of history is damaged**, as when `--history` names the wrong file. It warns of the lines, but exits with 0.
- Under an inherited `ulimit -v` of 65000 or less, the wrapper stops with "stopped: Memory" and code 102, which README.md doesn't list. The job doesn't start.

### Tried, with nothing wrong
- `sort`, `xz -T0`, `gcc` and a Python pool of workers, each recorded, planned and then run in its class.
- Job arguments that look like the wrapper's options, with and without `--`; 100,000 arguments; odd variables; and a PATH that's unset, relative, or has a folder or a plain file of the program's name.
- An inherited `ulimit -v` from 70000 to 8000000, a large or unlimited stack, and `ulimit -n` down to 12. A menu of 100,000 kinds adds nothing to a small job's peak.
- 200 signals to the wrapper, to its group, and to each in turn, which all arrived once. 21,000 orphans didn't grow the wrapper's memory or descriptors. SIGTERM while the wrapper waited for a locked history didn't lose the run.
- `--retry` with standard input that's deleted, empty, in /proc, 5G in or past its end, or begins with a byte-order mark.
- `forget` keeps a history's access list and extended attributes, and leaves it whole if the new file can't be written.
- Odd names for the history, empty variables, a linked state folder, `--out` as a pipe or a link to the history, and lines with each top-level field missing or null.

Not tried: a second user or machine, a real scheduler, or more than four cores.
