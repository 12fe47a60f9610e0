#!/usr/bin/env python3
# Runs real jobs under the built program, and checks what it records.
import json
import os
import subprocess
import sys

M = 1 << 20
WRAPPER = [os.environ["PROGRAM"], "--history", "h", "run", "--kind", "job"]


def python(code):
    return [sys.executable, "-S", "-c", "import mmap, os, signal, sys, threading, time\n" + code]


def shell(line, command):
    """Runs a line of shell, in which "$@" is the command."""
    return ["sh", "-c", line, "sh", *command]


def history():
    with open("h") as lines:
        return [json.loads(line) for line in lines]


def run(command, *options, code=0, outcome="succeeded", **more):
    done = subprocess.run([*WRAPPER, *options, "--", *command], capture_output=True, timeout=60, **more)
    record = history()[-1]
    assert (done.returncode, record["outcome"]) == (code, outcome), (done, record)
    return record, done


def test_peaks_that_have_passed_are_recorded():
    record, _ = run(python("""
mmap.mmap(-1, 300 << 20).close()
files = [open("/dev/null") for _ in range(97)]
while time.process_time() < 0.5: pass
time.sleep(0.3)
"""))
    assert 300 * M < record["peaks"]["memory_bytes"] < 400 * M, record
    assert record["peaks"]["files"] == 100, record
    assert 500 <= record["peaks"]["cpu_ms"] < 700, record


def test_the_peak_is_the_kernels_own():
    record, done = run(python("""
mmap.mmap(-1, 50 << 20).close()
print(open("/proc/self/status").read().split("VmPeak:")[1].split()[0])
time.sleep(0.3)
"""))
    assert record["peaks"]["memory_bytes"] == int(done.stdout) * 1024, (record, done)


def test_a_helper_that_a_thread_starts_is_measured():
    helper = python("block = mmap.mmap(-1, 900 << 20); time.sleep(0.3)")
    starter = python("threading.Thread(target=os.spawnv, args=(os.P_WAIT, sys.argv[1], sys.argv[1:])).start()")
    record, _ = run(starter + helper)
    assert record["peaks"]["memory_bytes"] > 900 * M, record


def test_the_job_keeps_its_arguments_streams_and_exit_code():
    read, write = os.pipe()
    job = python(f"""
os.write(1, sys.stdin.buffer.read() + os.fsencode("|".join(sys.argv[1:])))
os.write(2, b"warning")
os.write({write}, b"extra")
sys.exit(3)
""")
    words = ["--help", "", "a b", b"\xff"]
    _, done = run(job + words, code=3, outcome={"failed": 3}, input=b"in:", pass_fds=[write])
    assert (done.stdout, done.stderr, os.read(read, 9)) == (b"in:--help||a b|\xff", b"warning", b"extra")


def test_limits_are_applied_and_recorded():
    record, _ = run(["sleep", "0.3"], "--memory", "1G", "--files", "200", "--cpu", "1m")
    assert record["limits"] == {"memory_bytes": 1024 * M, "files": 200, "cpu_ms": 60000}, record


def test_running_out_of_each_resource():
    spin = python("while True: pass")
    run(spin, "--cpu", "1s", code=128 + 24, outcome={"at_limit": ["cpu"]})
    run(shell('"$@"; exit 0', spin), "--cpu", "1s", outcome={"at_limit": ["cpu"]})
    checkpoint = python("signal.signal(signal.SIGXCPU, lambda *_: os._exit(0))\nwhile True: pass")
    run(checkpoint, "--cpu", "1s", outcome={"at_limit": ["cpu"]})

    hoard = "kept = []\ntry:\n  while True: kept.append({})\nfinally: time.sleep(0.3)"
    grow = python(hoard.format("mmap.mmap(-1, 1 << 20)"))
    run(grow, "--memory", "200M", code=1, outcome={"at_limit": ["memory"]})
    leak = python(hoard.format("os.dup(1)"))
    run(leak, "--files", "100", code=1, outcome={"at_limit": ["files"]})


def test_a_job_that_cannot_start_is_not_recorded():
    before = history()
    with open("plain", "w") as file:
        file.write("text")
    for program, code in [("no-such-program", 127), ("./plain", 126)]:
        assert subprocess.run([*WRAPPER, program], capture_output=True).returncode == code
    assert history() == before


def test_jobs_that_end_together_are_all_recorded():
    before = len(history())
    jobs = [subprocess.Popen([*WRAPPER, "sleep", "0.2"]) for _ in range(30)]
    assert [job.wait(60) for job in jobs] == [0] * 30
    assert len(history()) == before + 30


for name, test in list(globals().items()):
    if name.startswith("test_"):
        test()
