#!/usr/bin/env python3
# Checks that wrapping a real job doesn't change it.
import contextlib
import os
import pty
import resource
import select
import shutil
import signal
import subprocess
import time

from jobs import WRAPPER, history, python, rightsize, run, run_tests, shell

CATCHABLE = signal.valid_signals() - {signal.SIGKILL, signal.SIGSTOP}
PASSED = [signal.SIGTERM, signal.SIGINT, signal.SIGHUP, signal.SIGQUIT, signal.SIGUSR1, signal.SIGUSR2]
PASSED += [signal.SIGALRM, signal.SIGVTALRM, signal.SIGPROF, signal.SIGXCPU, signal.SIGIO, signal.SIGPWR]
PASSED += [signal.SIGRTMIN, signal.SIGRTMAX]


def test_the_job_keeps_its_arguments_streams_and_exit_code():
    read, write = os.pipe()
    job = python(f"""
os.write(1, sys.stdin.buffer.read() + os.fsencode("|".join(sys.argv[1:])))
os.write(2, b"warning")
os.write({write}, b"extra")
sys.exit(3)
""")
    words = ["--help", "", "a b", b"\xff"]
    _, done = run(job + words, code=3, outcome={"failed": 3}, input=b"in:", pass_fds=[write])
    assert (done.stdout, done.stderr, os.read(read, 9)) == (b"in:--help||a b|\xff", b"warning", b"extra")


def test_the_job_inherits_what_a_bare_one_does():
    def prepare(on_broken_pipe):
        signal.signal(signal.SIGPIPE, on_broken_pipe)
        os.umask(0o027)
        os.nice(3)
        os.sched_setaffinity(0, [max(os.sched_getaffinity(0))])
        for name, soft in [("NOFILE", 300), ("CORE", 0), ("STACK", 4 << 20), ("FSIZE", 1 << 30), ("CPU", 1000)]:
            limit = getattr(resource, f"RLIMIT_{name}")
            resource.setrlimit(limit, (soft, resource.getrlimit(limit)[1]))

    job = python("""
for name in ["cmdline", "environ", "limits"]: print(open(f"/proc/self/{name}", "rb").read())
print([line for line in open("/proc/self/status") if line.startswith(("Umask", "Uid", "Gid", "NoNew", "Cpus"))])
print(os.getcwd(), os.nice(0), os.getpgrp(), os.getsid(0))
print(os.listdir("/proc/self/fd"), [os.get_blocking(stream) for stream in range(3)])
""")
    variables = {b"Z": b"1", b"EMPTY": b"", b"not.a.name": b"\xff", b"BASH_FUNC_module%%": b"() { :\n}", b"PWD": b"/"}
    for action in [signal.SIG_DFL, signal.SIG_IGN]:
        options = dict(preexec_fn=lambda: prepare(action), env=variables, input=b"", pass_fds=os.pipe())
        assert subprocess.check_output([*WRAPPER, *job], **options) == subprocess.check_output(job, **options)


def ignoring(numbers):
    def prepare():
        for number in CATCHABLE:
            signal.signal(number, signal.SIG_IGN if number in numbers else signal.SIG_DFL)

    return prepare


def test_the_job_ignores_the_signals_that_a_bare_one_does():
    os.symlink(shutil.which("grep"), b"run=\xff")
    for program in ["grep", b"./run=\xff"]:
        job = [program, "^Sig[IB]", "/proc/self/status"]
        for numbers in [[], [signal.SIGPIPE], [signal.SIGXFSZ], [signal.SIGHUP], CATCHABLE - {signal.SIGCHLD}]:
            bare = subprocess.check_output(job, preexec_fn=ignoring(numbers))
            assert subprocess.check_output([*WRAPPER, *job], preexec_fn=ignoring(numbers)) == bare, numbers


def test_a_job_that_ignores_sigpipe_is_limited_and_recorded_as_usual():
    prepare = ignoring([signal.SIGPIPE])
    record, _ = run(shell("kill -PIPE $$; sleep 0.3", []), "--files", "200", preexec_fn=prepare)
    assert record["limits"]["files"] == 200, record

    before = history()
    for program, code in [("no-such-program", 127), ("./h", 126)]:
        assert subprocess.run([*WRAPPER, program], preexec_fn=prepare, capture_output=True).returncode == code
    assert history() == before


def test_a_script_that_names_no_interpreter_runs_as_it_does_from_a_shell():
    with open("solve", "w") as script:
        script.write('echo "$1"; ulimit -n; sleep 0.3\n')
    os.chmod("solve", 0o755)
    for numbers in [[], [signal.SIGPIPE]]:
        _, done = run(["./solve", "a b"], "--files", "200", preexec_fn=ignoring(numbers))
        assert done.stdout == b"a b\n200\n", done

    before = history()
    assert subprocess.run([*WRAPPER, ""], capture_output=True).returncode == 126
    assert history() == before


def test_the_two_things_that_a_job_is_known_not_to_inherit_about_signals():
    # These are exceptions to rule 6 in NOTES.md. If this fails because they now get through, take them out.
    def prepare():
        ignoring([signal.SIGCHLD])()
        signal.pthread_sigmask(signal.SIG_BLOCK, [signal.SIGUSR2])

    output = subprocess.check_output([*WRAPPER, "grep", "^Sig[IB]", "/proc/self/status"], preexec_fn=prepare)
    blocked, ignored = (int(word, 16) for word in output.split()[1::2])
    assert (blocked, ignored >> signal.SIGCHLD - 1 & 1) == (0, 0), output


def test_the_job_keeps_its_exit_code_if_its_run_cannot_be_recorded():
    def run_unrecorded(line, **options):
        os.makedirs("folder", exist_ok=True)
        wrapper = [WRAPPER[0], "--history", "folder/h", *WRAPPER[3:]]
        return subprocess.run([*wrapper, *shell(line, [])], timeout=60, **options)

    for ending, code in [("exit 0", 0), ("exit 3", 3), ("kill -KILL $$", 137)]:
        done = run_unrecorded(f"rm -r folder; {ending}", stderr=subprocess.PIPE)
        warning = b'rightsize: this run wasn\'t recorded: "folder/h": no such file or folder\n'
        assert (done.returncode, done.stderr) == (code, warning), done

    # A write that's refused raises SIGXFSZ too.
    no_room = lambda: resource.setrlimit(resource.RLIMIT_FSIZE, (10, 10))
    done = run_unrecorded("exit 3", stderr=subprocess.PIPE, preexec_fn=no_room)
    assert (done.returncode, done.stderr) == (3, b'rightsize: this run wasn\'t recorded: "folder/h": it\'s too large\n'), done

    with open("/dev/full", "w") as full:
        assert run_unrecorded("rm -r folder", stderr=full).returncode == 0


def test_a_warning_that_nobody_reads_costs_neither_the_record_nor_the_exit_code():
    read, write = os.pipe()
    os.close(read)
    job = python("signal.signal(signal.SIGXCPU, lambda *_: os._exit(3))\nwhile True: pass")
    assert subprocess.run([*WRAPPER, "--cpu", "1s", *job], stderr=write, timeout=60).returncode == 3
    assert history()[-1]["outcome"] == {"at_limit": ["cpu"]}


def test_watching_a_job_does_not_use_up_an_inherited_limit_on_time():
    # The wrapper starts with most of its second spent, as it would be after watching for a minute.
    launch = python("""
import resource
resource.setrlimit(resource.RLIMIT_CPU, (1, 1))
while time.process_time() < 0.7: pass
os.execv(sys.argv[1], sys.argv[1:])
""")
    crowd = shell("for each in $(seq 50); do sleep 10 & done; wait", [])
    assert subprocess.run([*launch, *WRAPPER, *crowd], timeout=60).returncode == 0
    assert history()[-1]["outcome"] == "unmeasured"


def test_killing_the_wrapper_kills_the_job_and_records_nothing():
    before = history()
    wrapper = subprocess.Popen([*WRAPPER, *python("os.write(1, b'!'); time.sleep(30)")], stdout=subprocess.PIPE)
    wrapper.stdout.read(1)
    witness = os.pidfd_open(witness_of(wrapper.pid))
    wrapper.kill()
    assert wrapper.wait(20) == -signal.SIGKILL

    # The job's output ends when it does.
    assert select.select([wrapper.stdout], [], [], 10)[0] and wrapper.stdout.read() == b""
    assert select.select([witness], [], [], 10)[0]
    assert history() == before


def test_signals_reach_the_job_and_a_clean_exit_is_then_no_success():
    for number in PASSED:
        job = python(f"signal.signal({int(number)}, lambda *_: os._exit(0)); os.write(1, b'!'); time.sleep(30)")
        heed = lambda: signal.signal(number, signal.SIG_DFL)  # This script may have been started with it ignored.
        wrapper = subprocess.Popen([*WRAPPER, *job], stdout=subprocess.PIPE, preexec_fn=heed)
        wrapper.stdout.read(1)
        wrapper.send_signal(number)
        assert (wrapper.wait(20), history()[-1]["outcome"]) == (0, "interrupted"), number


def test_a_warning_does_not_hide_a_hit_from_a_plan_or_a_replay():
    open("h", "w").close()
    warned = 'trap "" USR1; sleep 0.2; kill -USR1 $PPID; sleep 0.2; '
    script = shell(warned + 'sh -c "while :; do :; done"; exit $?', [])
    _, done = run(script, "--cpu", "1s", code=152, outcome={"at_limit": ["cpu"]})
    assert done.stderr.endswith(b"rightsize: job hit its limit on processor time\n"), done

    grow = python("held = []\nwhile True: held.append(bytearray(1 << 20)); time.sleep(0.02)")
    _, done = run(shell(warned + 'exec "$@"', grow), "--memory", "100M", code=1, outcome={"at_limit": ["memory"]})
    assert done.stderr.endswith(b"rightsize: job hit its limit on address space\n"), done

    _, done = run(shell(warned + "echo solved", []), "--memory", "1G", "--cpu", "1h", outcome="interrupted")
    assert (done.stdout, done.stderr) == (b"solved\n", b""), done

    assert b"job   keeps its limits          0            2           1        0\n" in rightsize("plan", "-o", "menu")
    assert b"2 runs would have failed" in rightsize("replay", "menu")


def test_a_job_that_any_signal_kills_near_a_limit_has_hit_it():
    for number in PASSED:
        solver = python(f"""
signal.signal(signal.SIGINT, signal.SIG_DFL)
while os.dup(1) < 94: pass
time.sleep(0.2)
os.kill(os.getppid(), {int(number)})
time.sleep(30)
""")
        job = shell('ulimit -c 0; exec "$@"', solver)
        code = -number if number == signal.SIGINT else 128 + number
        _, done = run(job, "--files", "100", code=code, outcome={"at_limit": ["files"]}, preexec_fn=ignoring([]))
        assert done.stderr == b"rightsize: job hit its limit on descriptors\n", done


def test_a_signal_that_cuts_the_last_helper_short_makes_the_run_no_success():
    # The helper only speaks once the main process has exited, and the witness is gone.
    job = python("""
time.sleep(0.2)
main = os.getpid()
if os.fork(): os._exit(0)
while os.getppid() == main or len(open("/proc/{0}/task/{0}/children".format(os.getppid())).read().split()) > 2:
    time.sleep(0.001)
os.write(1, b"!")
time.sleep(30)
""")
    for number in PASSED:
        options = dict(stdout=subprocess.PIPE, start_new_session=True, preexec_fn=ignoring([]))
        wrapper = subprocess.Popen([*WRAPPER, *job], **options)
        wrapper.stdout.read(1)
        os.killpg(wrapper.pid, number)
        assert (wrapper.wait(20), history()[-1]["outcome"]) == (0, "interrupted"), (number, history()[-1])


def witness_of(wrapper):
    """Waits for the idle process by which the wrapper knows a signal to its group, and returns its ID."""
    for _ in range(2000):
        with open(f"/proc/{wrapper}/task/{wrapper}/children") as children, contextlib.suppress(OSError):
            for pid in children.read().split():
                with open(f"/proc/{pid}/status") as status:
                    text = status.read()
                if text.startswith("Name:\tsleep\n") and f"ShdPnd:\t{0:016}" in text:
                    return int(pid)
        time.sleep(0.01)
    raise TimeoutError


class Listener:
    """A wrapped job that reports each signal that it gets. The wrapper leads a new process group."""

    def __init__(self, setup="", ignored=()):
        job = python(f"""
{setup}
signal.pthread_sigmask(signal.SIG_BLOCK, signal.valid_signals())
os.write(1, b"!")
while sys.stdin.buffer.raw.read(1):
    got = [signal.sigwaitinfo(signal.valid_signals())]
    while more := signal.sigtimedwait(signal.valid_signals(), 0.3): got.append(more)
    print(*sorted(each.si_signo for each in got), flush=True)
""")
        pipes = dict(stdin=subprocess.PIPE, stdout=subprocess.PIPE, bufsize=0)
        self.wrapper = subprocess.Popen([*WRAPPER, *job], start_new_session=True, preexec_fn=ignoring(ignored), **pipes)
        self.wrapper.stdout.read(1)

    def gets(self, send, *numbers):
        witness_of(self.wrapper.pid)
        self.wrapper.stdin.write(b"?")
        for number in numbers:
            send(self.wrapper.pid, number)
        assert select.select([self.wrapper.stdout], [], [], 20)[0], numbers
        got = list(map(int, self.wrapper.stdout.readline().split()))
        assert got == sorted(numbers), (send, numbers, got)

    def end(self):
        witness = witness_of(self.wrapper.pid)
        self.wrapper.stdin.close()
        assert (self.wrapper.wait(20), history()[-1]["outcome"]) == (0, "interrupted")
        assert not os.path.exists(f"/proc/{witness}")


def test_a_signal_reaches_the_job_once_whether_it_is_sent_to_the_wrapper_or_its_group():
    job = Listener(ignored=[signal.SIGINT, signal.SIGQUIT])  # As after a script's &.
    for send in [os.killpg, os.kill, os.killpg, os.killpg]:
        job.gets(send, signal.SIGTERM)
    for send in [os.killpg, os.kill]:
        job.gets(send, *PASSED)
    job.end()


def test_a_job_can_be_suspended_with_its_group():
    job = Listener()
    witness_of(job.wrapper.pid)
    os.killpg(job.wrapper.pid, signal.SIGSTOP)
    os.waitid(os.P_PID, job.wrapper.pid, os.WSTOPPED)
    job.gets(os.killpg, signal.SIGCONT)
    job.gets(os.killpg, signal.SIGTERM)
    job.end()


def test_a_job_that_has_left_the_group_still_gets_its_signals():
    job = Listener(setup="os.setpgid(0, 0)")
    job.gets(os.killpg, *PASSED)
    job.end()


def test_a_signal_to_the_witness_alone_hides_no_later_one():
    job = Listener()
    for stray in [signal.SIGTERM, signal.SIGKILL]:
        os.kill(witness_of(job.wrapper.pid), stray)
        time.sleep(1.5)
        job.gets(os.kill, signal.SIGTERM)
        job.gets(os.killpg, signal.SIGTERM)
    job.end()


def test_ctrl_c_reaches_the_job_once_and_ends_the_wrapper_too():
    job = python("""
signal.pthread_sigmask(signal.SIG_BLOCK, [signal.SIGINT])
os.write(1, b"!")
signal.sigwait([signal.SIGINT])
if signal.sigtimedwait([signal.SIGINT], 0.5): os._exit(1)
signal.signal(signal.SIGINT, signal.SIG_DFL)
signal.pthread_sigmask(signal.SIG_UNBLOCK, [signal.SIGINT])
signal.raise_signal(signal.SIGINT)
""")
    pid, terminal = pty.fork()
    if pid == 0:
        signal.signal(signal.SIGINT, signal.SIG_DFL)
        os.execv(WRAPPER[0], [*WRAPPER, *job])
    os.read(terminal, 1)
    witness_of(pid)
    os.write(terminal, b"\x03")
    assert os.waitstatus_to_exitcode(os.waitpid(pid, 0)[1]) == -signal.SIGINT
    assert history()[-1]["outcome"] == "interrupted"


run_tests(globals())
