#!/usr/bin/env python3
# Plans, replays and forgets from a large history, and checks the results against the rules, run by run.
# The numbers of runs and kinds can be given as arguments.
import collections
import datetime
import json
import os
import random
import subprocess
import sys
import time

RUNS, KINDS = map(int, sys.argv[1:] or [100_000, 2000])
SHARE, MARGIN, MIN_RUNS, CLASSES = 95, 20, 20, 6
EXISTING = {"memory_bytes": 64 << 30, "files": 16384, "cpu_ms": 86_400_000}
FIELDS = {"memory": "memory_bytes", "files": "files", "cpu": "cpu_ms"}

rng = random.Random(1)
sizes = [{field: limit / 2 ** rng.uniform(2, 10) for field, limit in EXISTING.items()} for _ in range(KINDS)]


def attempt(kind, weights):
    started = datetime.datetime(2027, 1, 1) + datetime.timedelta(seconds=rng.randrange(10**7))
    peaks = {field: min(int(size * rng.lognormvariate(0, 0.3)), EXISTING[field]) for field, size in sizes[kind].items()}
    limits, outcome = dict(EXISTING), rng.choices(["succeeded", {"failed": 1}, "hit"], weights)[0]
    if outcome == "hit":
        resource = rng.choice(list(FIELDS))
        outcome, limits[FIELDS[resource]] = {"at_limit": [resource]}, peaks[FIELDS[resource]]
    return {"kind": f"k{kind}", "started": f"{started.isoformat()}Z", "outcome": outcome, "peaks": peaks, "limits": limits}


# Each run is its last attempt, with a list of them all. A first attempt's line may be far above the second's.
runs, lines = [], []
for at in range(RUNS):
    kind = int(KINDS * rng.random() ** 3)
    attempts = [attempt(kind, [94, 3, 3])]
    if rng.random() < 0.1:
        attempts = [attempt(kind, [0, 1, 1]) | {"id": str(at)}, attempts[0] | {"retry_of": str(at)}]
        lines.append((at - rng.randrange(1, 1000), attempts[0]))
    lines.append((at, attempts[-1]))
    runs.append(attempts[-1] | {"attempts": attempts})

with open("h", "w") as file:
    file.writelines(json.dumps(line) + "\n" for _, line in sorted(lines, key=lambda each: each[0]))


def rightsize(arguments):
    began = time.monotonic()
    output = subprocess.check_output([os.environ["PROGRAM"], "--history", "h", *arguments.split()], text=True)
    print(f"{arguments.split()[0]}: {time.monotonic() - began:.1f} s")
    return output.splitlines()


assert len(rightsize("history")) == len(lines) + 1
planned = rightsize(f"plan --share {SHARE} --margin {MARGIN} --min-runs {MIN_RUNS} --classes {CLASSES} -o menu")
with open("menu") as file:
    menu = json.load(file)
assert len(menu["classes"]) <= CLASSES


def class_of(kind):
    return menu["classes"][menu["kinds"][kind] - 1] if kind in menu["kinds"] else None


def hits(line):
    return [FIELDS[name] for name in line["outcome"]["at_limit"]] if "at_limit" in line["outcome"] else []


def need(lines):
    return {f: max(max(line["peaks"][f], line["limits"][f] + 1 if f in hits(line) else 0) for line in lines) for f in EXISTING}


# The columns are succeeded, hit a limit, other runs and retried.
counts = collections.defaultdict(lambda: [0, 0, 0, 0])
for run in runs:
    column = 0 if run["outcome"] == "succeeded" else 1 if any(map(hits, run["attempts"])) else 2
    counts[run["kind"]][column] += 1
    counts[run["kind"]][3] += len(run["attempts"]) - 1

rows = [line.split() for line in planned[planned.index("") + 2 : -3]]
assert [(row[0], list(map(int, row[-4:]))) for row in rows] == sorted(counts.items())

successes = collections.defaultdict(list)
for run in runs:
    if run["outcome"] == "succeeded":
        successes[run["kind"]].append(need(run["attempts"]))

assert set(menu["kinds"]) == {kind for kind, peaks in successes.items() if len(peaks) >= MIN_RUNS}
for kind in menu["kinds"]:
    limits = class_of(kind)
    covered = sum(all(peaks[f] * (100 + MARGIN) <= limits[f] * 100 for f in limits) for peaks in successes[kind])
    assert covered * 100 >= len(successes[kind]) * SHARE, kind


def would_fail(run):
    needed = need(run["attempts"] if class_of(run["kind"]) else [run])
    limits = class_of(run["kind"]) or run["limits"]
    return any(needed[f] > limits[f] for f in limits)


rows = [line.replace("keeps its limits", "-").split() for line in rightsize("replay menu")]
listed = [(f"{row[0]}T{row[1]}Z", row[2]) for row in rows if row and row[0].startswith("2027-")]
assert listed == [(run["started"], run["kind"]) for run in runs if would_fail(run)]

# The columns are fit, would fail and unknown.
counts = collections.defaultdict(lambda: [0, 0, 0])
for run in runs:
    column = 1 if would_fail(run) else 0 if run["outcome"] == "succeeded" else 2
    counts[run["kind"]][column] += 1
    counts["(all)"][column] += 1

*kinds, total = rows[1 : rows.index([])]
assert list(map(int, total[1:4])) == counts.pop("(all)"), total
assert [(row[0], list(map(int, row[2:5]))) for row in kinds] == sorted(counts.items())

forgotten = [run for run in runs if run["kind"] == "k0" and all(line["started"] < "2027-03" for line in run["attempts"])]
gone = {json.dumps(line) + "\n" for run in forgotten for line in run["attempts"]}
with open("h") as file:
    kept = [line for line in file if line not in gone]
assert rightsize("forget k0 --before 2027-03-01") == [f"Forgot {len(forgotten):,} runs of k0."]
with open("h") as file:
    assert list(file) == kept
