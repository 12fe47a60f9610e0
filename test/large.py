#!/usr/bin/env python3
# Plans and replays a large history, and checks the results against SPEC.md's rules, run by run.
# The numbers of runs and kinds can be given as arguments.
import collections
import datetime
import json
import os
import random
import subprocess
import sys
import time

RUNS, KINDS = map(int, sys.argv[1:] or [100_000, 2000])
SHARE, MARGIN, MIN_RUNS, CLASSES = 95, 20, 20, 6
EXISTING = {"memory_bytes": 64 << 30, "files": 16384, "cpu_ms": 86_400_000}
FIELDS = {"memory": "memory_bytes", "files": "files", "cpu": "cpu_ms"}

rng = random.Random(1)
sizes = [{field: limit / 2 ** rng.uniform(2, 10) for field, limit in EXISTING.items()} for _ in range(KINDS)]
runs = []
for _ in range(RUNS):
    started = datetime.datetime(2027, 1, 1) + datetime.timedelta(seconds=rng.randrange(10**7))
    kind = int(KINDS * rng.random() ** 3)
    peaks = {field: min(int(size * rng.lognormvariate(0, 0.3)), EXISTING[field]) for field, size in sizes[kind].items()}
    limits, outcome = dict(EXISTING), rng.choices(["succeeded", {"failed": 1}, "hit"], [94, 3, 3])[0]
    if outcome == "hit":
        resource = rng.choice(list(FIELDS))
        outcome, limits[FIELDS[resource]] = {"at_limit": [resource]}, peaks[FIELDS[resource]]
    runs.append({"kind": f"k{kind}", "started": f"{started.isoformat()}Z", "outcome": outcome, "peaks": peaks, "limits": limits})

with open("h", "w") as file:
    file.writelines(json.dumps(run) + "\n" for run in runs)


def rightsize(arguments):
    began = time.monotonic()
    output = subprocess.check_output([os.environ["PROGRAM"], "--history", "h", *arguments.split()], text=True)
    print(f"{arguments.split()[0]}: {time.monotonic() - began:.1f} s")
    return output.splitlines()


assert len(rightsize("history")) == RUNS + 1
rightsize(f"plan --share {SHARE} --margin {MARGIN} --min-runs {MIN_RUNS} --classes {CLASSES} -o menu")
with open("menu") as file:
    menu = json.load(file)
assert len(menu["classes"]) <= CLASSES


def class_of(kind):
    return menu["classes"][menu["kinds"][kind] - 1] if kind in menu["kinds"] else None


successes = collections.defaultdict(list)
for run in runs:
    if run["outcome"] == "succeeded":
        successes[run["kind"]].append(run["peaks"])

assert set(menu["kinds"]) == {kind for kind, peaks in successes.items() if len(peaks) >= MIN_RUNS}
for kind in menu["kinds"]:
    limits = class_of(kind)
    covered = sum(all(peaks[f] * (100 + MARGIN) <= limits[f] * 100 for f in limits) for peaks in successes[kind])
    assert covered * 100 >= len(successes[kind]) * SHARE, kind


def would_fail(run):
    hit = [FIELDS[name] for name in run["outcome"]["at_limit"]] if "at_limit" in run["outcome"] else []
    limits = class_of(run["kind"]) or run["limits"]
    return any(run["peaks"][f] > limits[f] for f in limits) or any(limits[f] <= run["limits"][f] for f in hit)


rows = [line.replace("keeps its limits", "-").split() for line in rightsize("replay menu")]
listed = [(f"{row[0]}T{row[1]}Z", row[2]) for row in rows if row and row[0].startswith("2027-")]
assert listed == [(run["started"], run["kind"]) for run in runs if would_fail(run)]

# The columns are fit, would fail and unknown.
counts = collections.defaultdict(lambda: [0, 0, 0])
for run in runs:
    column = 1 if would_fail(run) else 0 if run["outcome"] == "succeeded" else 2
    counts[run["kind"]][column] += 1
    counts["(all)"][column] += 1

*kinds, total = rows[1 : rows.index([])]
assert list(map(int, total[1:4])) == counts.pop("(all)"), total
assert [(row[0], list(map(int, row[2:5]))) for row in kinds] == sorted(counts.items())
