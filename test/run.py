#!/usr/bin/env python3
# Runs real jobs under the built program, and checks what it records.
import json
import os
import resource
import signal
import subprocess

from jobs import M, WRAPPER, history, python, rightsize, run, run_tests, shell


def test_peaks_that_have_passed_are_recorded():
    record, _ = run(python("""
mmap.mmap(-1, 300 << 20).close()
files = [open("/dev/null") for _ in range(97)]
while time.process_time() < 0.5: pass
time.sleep(0.3)
"""))
    assert 300 * M < record["peaks"]["memory_bytes"] < 400 * M, record
    assert record["peaks"]["files"] == 100, record
    assert 500 <= record["peaks"]["cpu_ms"] < 700, record


def test_the_peak_is_the_kernels_own():
    record, done = run(python("""
mmap.mmap(-1, 50 << 20).close()
print(open("/proc/self/status").read().split("VmPeak:")[1].split()[0])
time.sleep(0.3)
"""))
    assert record["peaks"]["memory_bytes"] == int(done.stdout) * 1024, (record, done)


def test_memory_that_is_filled_just_before_the_end_is_recorded():
    # Looks are 20 ms apart by then, so most of these runs end with their last block unseen.
    solver = python("""
held = mmap.mmap(-1, 40 << 20)
time.sleep(2.5)
peak = int(open("/proc/self/statm").read().split()[0]) * mmap.PAGESIZE + (20 << 20)
mmap.mmap(-1, 20 << 20, mmap.MAP_PRIVATE | mmap.MAP_POPULATE)
os.write(1, b"%d" % peak)
os._exit(0)
""")
    forms = [solver, shell('set -e; "$@"; true', solver), shell('("$@" &) | cat', solver)] * 3

    def run_all(*options):
        jobs = [
            subprocess.Popen([*WRAPPER[:-1], f"late{at}", *options, *command], stdout=subprocess.PIPE)
            for at, command in enumerate(forms)
        ]
        real_peaks = [int(job.communicate(timeout=60)[0]) for job in jobs]
        records = {record["kind"]: record for record in history()}
        for at, real in enumerate(real_peaks):
            record = records[f"late{at}"]
            peak, limit = record["peaks"]["memory_bytes"], record["limits"].get("memory_bytes")
            # The kernel's count of resident pages is rough, and a look may see the block half filled.
            assert real - 2 * M < peak < real + 22 * M, (real, record)
            may_hide_a_kill = forms[at] != solver and limit and peak * 10 >= limit * 9
            assert record["outcome"] == ("unmeasured" if may_hide_a_kill else "succeeded"), record

    run_all()
    rightsize("plan", "--min-runs", "1", "--classes", "99", "-o", "menu")
    run_all("--menu", "menu")


def test_a_helper_that_a_thread_starts_is_measured():
    helper = python("block = mmap.mmap(-1, 900 << 20); time.sleep(0.3)")
    starter = python("threading.Thread(target=os.spawnv, args=(os.P_WAIT, sys.argv[1], sys.argv[1:])).start()")
    record, _ = run(starter + helper)
    assert record["peaks"]["memory_bytes"] > 900 * M, record


def test_limits_are_applied_and_recorded():
    record, _ = run(["sleep", "0.3"], "--memory", "1G", "--files", "200", "--cpu", "1m")
    assert record["limits"] == {"memory_bytes": 1024 * M, "files": 200, "cpu_ms": 60000}, record


def test_only_the_limit_on_time_leaves_a_grace():
    job = shell("for each in v n t; do ulimit -S$each; ulimit -H$each; done; sleep 0.3", [])
    _, done = run(job, "--memory", "1G", "--files", "200", "--cpu", "1500ms")
    assert done.stdout.split() == [b"1048576", b"1048576", b"200", b"200", b"2", b"7"], done


def test_the_history_is_found_by_the_variables():
    here = os.getcwd()
    variables = {"PATH": os.environ["PATH"]}
    for name, value, path in [
        ("HOME", here, ".local/state/rightsize/history.jsonl"),
        ("XDG_STATE_HOME", f"{here}/state", "state/rightsize/history.jsonl"),
        ("RIGHTSIZE_HISTORY", f"{here}/named", "named"),
    ]:
        variables[name] = value
        subprocess.run([WRAPPER[0], "run", "--kind", name, "true"], env=variables, check=True)
        with open(path) as lines:
            assert [json.loads(line)["kind"] for line in lines] == [name]


def test_inherited_limits_are_kept_and_cannot_be_exceeded():
    inherit = lambda: resource.setrlimit(resource.RLIMIT_NOFILE, (300, 500))
    job = shell("ulimit -Sn; sleep 0.3", [])
    record, done = run(job, preexec_fn=inherit)
    assert (record["limits"]["files"], done.stdout, done.stderr) == (300, b"300\n", b""), (record, done)
    record, done = run(job, "--files", "900", preexec_fn=inherit)
    assert (record["limits"]["files"], done.stdout) == (500, b"500\n"), (record, done)
    assert b"hard limit on files" in done.stderr, done


def test_a_job_that_lifts_its_limit_on_time_has_not_hit_it():
    inherit = lambda: resource.setrlimit(resource.RLIMIT_CPU, (1, 100))
    solver = python("while time.process_time() < 1.2: pass")
    for start in ['"$@"; true', 'exec "$@"']:
        run(shell(f"set -e; sleep 0.2; ulimit -St 100; {start}", solver), preexec_fn=inherit)


def test_running_out_of_each_resource():
    spin = python("while True: pass")
    run(spin, "--cpu", "1s", code=128 + 24, outcome={"at_limit": ["cpu"]})
    run(shell('"$@"; exit 0', spin), "--cpu", "1s", outcome={"at_limit": ["cpu"]})
    checkpoint = python("signal.signal(signal.SIGXCPU, lambda *_: os._exit(0))\nwhile True: pass")
    run(checkpoint, "--cpu", "1s", outcome={"at_limit": ["cpu"]})

    hoard = "kept = []\ntry:\n  while True: kept.append({})\nfinally: time.sleep(0.3)"
    grow = python(hoard.format("mmap.mmap(-1, 1 << 20)"))
    run(grow, "--memory", "200M", code=1, outcome={"at_limit": ["memory"]})
    leak = python(hoard.format("os.dup(1)"))
    run(leak, "--files", "100", code=1, outcome={"at_limit": ["files"]})


def test_running_out_of_memory_just_before_the_end():
    # The last fifth of the limit is usually filled between two looks.
    solver = python("""
def fill(): return mmap.mmap(-1, 1 << 20, mmap.MAP_PRIVATE | mmap.MAP_POPULATE)
kept = [fill() for _ in range(110)]
time.sleep(2)
try:
    while True: kept.append(fill())
finally: os._exit(1)
""")
    run(solver, "--memory", "150M", code=1, outcome={"at_limit": ["memory"]})
    run(shell('"$@"; exit 0', solver), "--memory", "150M", outcome={"at_limit": ["memory"]})


def test_running_out_of_memory_that_is_partly_reserved_just_before_the_end():
    # What's resident never comes near the limit.
    solver = python("""
def fill(): return mmap.mmap(-1, 1 << 20, mmap.MAP_PRIVATE | mmap.MAP_POPULATE)
kept = [mmap.mmap(-1, 40 << 20)] + [fill() for _ in range(70)]
time.sleep(2)
try:
    while True: kept.append(fill())
finally: os._exit(1)
""")
    subprocess.run([*WRAPPER, "--memory", "150M", *shell('"$@"; exit 0', solver)], check=True, timeout=60)
    # It's only known to have hit the limit if a look happened to catch it there.
    assert history()[-1]["outcome"] in ["unmeasured", {"at_limit": ["memory"]}], history()[-1]
    run(solver, "--memory", "150M", code=1, outcome={"at_limit": ["memory"]})


def test_running_out_of_descriptors_between_two_looks():
    solver = python("""
time.sleep(0.5)
try:
    while True: os.dup(1)
except OSError: os.closerange(3, 256)
time.sleep(0.3)
sys.exit(1)
""")
    subprocess.run([*WRAPPER, "--files", "256", *shell('"$@"; exit 0', solver)], check=True, timeout=60)
    # A look that catches the burst halfway hides the rest of it.
    record = history()[-1]
    assert record["outcome"] != "succeeded" or record["peaks"]["files"] < 256 * 0.9, record


def test_running_out_of_time_between_two_looks():
    # Looks are a second apart in a job of 1,500 processes. Stopping the wrapper is a surer way to delay one.
    spin = python("while True: pass")
    for code, outcome in [(0, "unmeasured"), (1, {"at_limit": ["cpu"]})]:
        script = shell(f'sleep 0.3; echo; read _; "$@"; echo; exit {code}', spin)
        pipes = dict(stdin=subprocess.PIPE, stdout=subprocess.PIPE)
        wrapper = subprocess.Popen([*WRAPPER, "--cpu", "1s", *script], **pipes)
        wrapper.stdout.readline()
        wrapper.send_signal(signal.SIGSTOP)
        wrapper.stdin.close()
        wrapper.stdout.readline()
        wrapper.send_signal(signal.SIGCONT)
        assert (wrapper.wait(20), history()[-1]["outcome"]) == (code, outcome), history()[-1]


def test_a_job_that_cannot_start_is_not_recorded():
    before = history()
    with open("plain", "w") as file:
        file.write("text")
    for program, code in [("no-such-program", 127), ("./plain", 126)]:
        assert subprocess.run([*WRAPPER, program], capture_output=True).returncode == code
    assert history() == before


def test_a_menu_that_was_edited_by_hand_only_starts_a_job_if_it_is_whole():
    def write_menu(**limits):
        policy = {"share": 95, "margin": 20, "min_runs": 5}
        with open("menu", "w") as menu:
            json.dump({"policy": policy, "classes": [limits], "kinds": {"job": 1}}, menu)

    write_menu(memory_bytes=123 * M, files=64, cpu_ms=1000)
    _, done = run(shell("ulimit -Hn; sleep 0.3", []), "--menu", "menu", "--files", "4096")
    assert done.stdout == b"64\n", done

    before = history()
    write_menu(files=64, cpu_ms=1000)
    done = subprocess.run([*WRAPPER, "--menu", "menu", "--memory", "8G", "echo", "started"], capture_output=True)
    assert (done.returncode, done.stdout) == (125, b"") and b"memory_bytes" in done.stderr, done
    assert history() == before


def test_jobs_that_end_together_are_all_recorded():
    before = len(history())
    jobs = [subprocess.Popen([*WRAPPER, "sleep", "0.2"]) for _ in range(30)]
    assert [job.wait(60) for job in jobs] == [0] * 30
    assert len(history()) == before + 30


def test_an_orphan_is_measured_and_reaped():
    # The orphan's own parent leads a session, and exits while the orphan runs on.
    orphan = python("""
os.setsid()
time.sleep(0.1)
if os.fork(): os._exit(0)
time.sleep(0.2)
block = mmap.mmap(-1, 700 << 20)
time.sleep(0.3)
""")
    record, done = run(shell('("$@" &) | cat; sleep 0.5; cat /proc/$PPID/task/$PPID/children', orphan))
    assert record["peaks"]["memory_bytes"] > 700 * M, record
    assert len(done.stdout.split()) == 2, done  # The job, and the wrapper's witness of signals.


def test_a_bystander_that_ends_adds_nothing_to_the_peak():
    bystander = python("block = b'x' * (300 << 20)")
    launch = python(f"""
pid = os.spawnv(os.P_NOWAIT, sys.executable, {bystander})
os.waitid(os.P_PID, pid, os.WEXITED | os.WNOWAIT)
os.execv(sys.argv[1], sys.argv[1:])
""")
    subprocess.run([*launch, *WRAPPER, "sleep", "0.3"], check=True)
    assert history()[-1]["peaks"]["memory_bytes"] < 300 * M, history()[-1]


def test_a_helper_that_outlasts_the_job_runs_on_unmeasured():
    _, done = run(shell("sleep 0.2; (sleep 4; echo finished) &", []), outcome="unmeasured")
    assert done.stdout == b"finished\n"


def test_an_earlier_child_of_the_wrapper_is_no_part_of_the_job():
    bystander = python("block = mmap.mmap(-1, 700 << 20); time.sleep(3)")
    launch = python(f"os.spawnv(os.P_NOWAIT, sys.executable, {bystander}); os.execv(sys.argv[1], sys.argv[1:])")
    subprocess.run([*launch, *WRAPPER, "sleep", "0.5"], capture_output=True, check=True)
    record = history()[-1]
    assert record["outcome"] == "succeeded" and record["peaks"]["memory_bytes"] < 700 * M, record


def test_a_job_gets_its_class_once_it_has_enough_history():
    os.remove("h")
    job = python("block = mmap.mmap(-1, 100 << 20); time.sleep(0.3)")
    options = ["--menu", "menu", "--memory", "8G", "--files", "1000", "--cpu", "2h"]
    existing = {"memory_bytes": 8192 * M, "files": 1000, "cpu_ms": 7200_000}
    open("h", "w").close()

    def plan_and_run(command, **expected):
        rightsize("plan", "--min-runs", "2", "-o", "menu")
        return run(command, *options, **expected)

    assert plan_and_run(job)[0]["limits"] == existing
    assert plan_and_run(job)[0]["limits"] == existing
    peak = max(record["peaks"]["memory_bytes"] for record in history())
    limits = plan_and_run(job)[0]["limits"]
    assert 1.2 * peak <= limits["memory_bytes"] < 1.2 * peak + M, (peak, limits)
    assert (limits["files"], limits["cpu_ms"]) == (64, 1000), limits

    _, done = plan_and_run(python("mmap.mmap(-1, 4 << 30)"), code=1, outcome={"failed": 1})
    assert b"without --menu" in done.stderr, done


def test_a_script_succeeds_in_its_class_and_keeps_it():
    # With only the margin on top, these peaks of 302.43M and 0.7 s would be near their classes.
    large = "block = mmap.mmap(-1, (309_688 << 10) - int(open('/proc/self/statm').read().split()[0]) * mmap.PAGESIZE)"
    for margin, work in [("10", large), ("20", "while time.process_time() < 0.7: pass")]:
        os.remove("h")
        script = shell('set -e; "$@"; echo solved', python(work + "\ntime.sleep(0.3)"))

        def plan():
            rightsize("plan", "--min-runs", "2", "--margin", margin, "-o", "menu")
            with open("menu") as menu:
                return json.load(menu)["classes"]

        for _ in range(2):
            run(script)
        classes = plan()
        for _ in range(2):
            record, done = run(script, "--menu", "menu")
            assert ([record["limits"]], done.stderr) == (classes, b""), (record, done)
        assert b"No run is known not to fit." in rightsize("replay", "menu")
        assert plan() == classes


run_tests(globals())
