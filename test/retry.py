#!/usr/bin/env python3
# Gives real jobs a second attempt, and checks when they get one, and with what.
import fcntl
import json
import os
import pty
import resource
import signal
import socket
import subprocess
import time

from jobs import M, WRAPPER, history, python, rightsize, run_tests, shell

RETRY = [*WRAPPER, "--menu", "menu", "--retry"]
AGAIN = b"running it again"
IS_FIRST = '[ "$(ulimit -v)" = 102400 ]'


def start_afresh(**limits):
    """Empties the history, and puts the job in a class."""
    open("h", "w").close()
    policy = {"share": 95, "margin": 20, "min_runs": 5}
    limits = {"memory_bytes": 100 * M, "files": 1024, "cpu_ms": 5000} | limits
    with open("menu", "w") as menu:
        json.dump({"policy": policy, "classes": [limits], "kinds": {"job": 1}}, menu)


def run(command, *options, code, attempts, stdin=subprocess.DEVNULL, **more):
    before = len(history())
    done = subprocess.run([*RETRY, *options, "--", *command], stdin=stdin, capture_output=True, timeout=60, **more)
    lines = history()[before:]
    links = [{name: line[name] for name in ["id", "retry_of"] if name in line} for line in lines]
    expected = [{}] if attempts == 1 else [{"id": lines[0].get("id")}, {"retry_of": lines[0].get("id")}]
    assert (done.returncode, links, done.stderr.count(AGAIN)) == (code, expected, attempts - 1), (done, lines)
    assert attempts == 1 or b"--menu" not in done.stderr, done
    return done


def expect_lone_first_attempt(messages, reason):
    assert messages.endswith(b"rightsize: can't start a second attempt at job: " + reason + b"\n"), messages
    assert [("id" in line, line["outcome"]) for line in history()] == [(True, {"failed": 3})], history()


def write_network():
    with open("net.txt", "w") as file:
        file.write("title\nnorth\nsouth\n")


def test_a_refused_allocation_gets_a_second_attempt_with_the_same_input():
    start_afresh()
    write_network()
    job = shell('read zone; echo "$zone $(ulimit -v) $(ulimit -n) $(ulimit -t)"; exec "$@"', python("x = bytes(300 << 20); time.sleep(0.3)"))
    with open("net.txt", "rb", buffering=0) as network:
        network.readline()
        done = run(job, "--memory", "1G", "--files", "512", "--cpu", "1h", code=0, attempts=2, stdin=network)
    assert done.stdout == b"north 102400 1024 5\nnorth 1048576 1024 3600\n", done
    assert b"job   keeps its limits          1            0           0        1\n" in rightsize("plan")


def test_a_job_that_ran_out_of_time_is_only_retried_with_more_time():
    start_afresh(cpu_ms=1000)
    job = shell('echo "cpu $(ulimit -t)"; if [ "$(ulimit -t)" -gt 1 ]; then sleep 0.1; exit 7; fi; while :; do :; done', [])
    assert run(job, "--memory", "1G", "--cpu", "1s", code=152, attempts=1).stdout == b"cpu 1\n"
    assert run(job, "--memory", "1G", "--cpu", "1h", code=7, attempts=2).stdout == b"cpu 1\ncpu 3600\n"
    assert b"job   keeps its limits          0            2           0        1\n" in rightsize("plan")


def test_a_job_that_succeeded_was_signaled_or_was_stopped_runs_once():
    start_afresh()
    for line, code in [
        ("true", 0),
        ("sleep 0.2; kill -USR1 $PPID; sleep 0.2; exit 3", 3),
        ("kill -USR1 $PPID; exit 3", 3),
        ("sleep 0.1; kill -KILL $$", 137),
        ("exit 143", 143),
    ]:
        assert run(shell(f'trap "" USR1; echo once; {line}', []), "--memory", "1G", code=code, attempts=1).stdout == b"once\n"


def test_a_hit_is_retried_after_sigkill_but_not_after_a_warning_or_a_clean_exit():
    start_afresh(files=64)
    hit = "signal.signal(signal.SIGUSR1, signal.SIG_IGN)\nwhile os.dup(1) < 62: pass\ntime.sleep(0.3)\n"
    for ending, code, attempts in [
        ("os.kill(os.getpid(), signal.SIGKILL)", 137, 2),
        ("os.kill(os.getppid(), signal.SIGUSR1); os._exit(1)", 1, 1),
        ("os.wait() if os.fork() else time.sleep(0.3)", 0, 1),
    ]:
        run(python(hit + ending), "--files", "200", code=code, attempts=attempts)
        assert history()[-attempts]["outcome"] == {"at_limit": ["files"]}, history()


def test_a_job_runs_once_without_a_class_or_without_the_option():
    start_afresh()
    for wrapper in [RETRY[:-1], [*WRAPPER, "--retry"], [*WRAPPER[:-1], "surge", "--menu", "menu", "--retry"]]:
        command = [*wrapper, "--memory", "1G", *shell("echo once; exit 3", [])]
        done = subprocess.run(command, stdin=subprocess.DEVNULL, capture_output=True, timeout=60)
        assert (done.returncode, done.stdout) == (3, b"once\n"), done
    assert [list(line) for line in history()] == [["kind", "started", "outcome", "peaks", "limits"]] * 3


def test_inherited_limits_are_existing_ones():
    start_afresh(files=256)
    job = shell("echo $(ulimit -Sn) $(ulimit -Hn); exit 3", [])
    for inherited, options, seen in [
        ((100, 500), "--memory 1G", ["256 256", "256 256"]),
        ((100, 500), "--memory 100M", ["256 256"]),
        ((256, 500), "--memory 100M", ["256 256"]),
        ((300, 500), "--memory 100M", ["256 256", "300 500"]),
        ((100, 500), "--memory 100M --files 900", ["256 256", "500 500"]),
        ((100, 200), "--memory 100M --files 900", ["200 200"]),
    ]:
        inherit = lambda: resource.setrlimit(resource.RLIMIT_NOFILE, inherited)
        done = run(job, "--cpu", "4500ms", *options.split(), code=3, attempts=len(seen), preexec_fn=inherit)
        assert done.stdout.decode().splitlines() == seen, (inherited, done)
        assert len(seen) == 2 or b"without --menu" in done.stderr, done


def test_a_pipe_or_a_socket_is_refused_even_with_no_class():
    start_afresh()
    os.remove("h")
    os.mkfifo("named")
    for stdin in [os.pipe()[0], os.open("named", os.O_RDWR), socket.socketpair()[0]]:
        for wrapper in [RETRY, [*WRAPPER, "--retry"]]:
            done = subprocess.run([*wrapper, "echo", "started"], stdin=stdin, capture_output=True, timeout=60)
            assert (done.returncode, done.stdout) == (125, b"") and b"< /dev/null" in done.stderr, done
    assert not os.path.exists("h")
    assert subprocess.check_output([*RETRY[:-1], "cat"], input=b"south\n") == b"south\n" and len(history()) == 1


def test_the_caller_reads_on_from_where_the_last_attempt_stopped():
    start_afresh()
    # The first attempt reads further than the second, and replaces the file.
    greedy = shell(f'read line; echo "$line"; if {IS_FIRST}; then read _; rm net.txt; echo new > net.txt; exit 3; fi', [])
    for job, attempts in [(greedy, 2), (shell('read line; echo "$line"', []), 1)]:
        for mode in ["rb", "r+b"]:
            for offset, line, rest in [(0, b"title\n", b"north\nsouth\n"), (6, b"north\n", b"south\n")]:
                write_network()
                with open("net.txt", mode, buffering=0) as network:
                    network.seek(offset)
                    done = run(job, code=0, attempts=attempts, stdin=network)
                    assert (done.stdout, network.read()) == (line * attempts, rest), (mode, offset, done)


def test_a_terminal_is_left_alone():
    start_afresh()
    keyboard, terminal = pty.openpty()
    os.write(keyboard, b"north\nsouth\n")
    assert run(shell('read zone; echo "$zone"; exit 3', []), code=3, attempts=2, stdin=terminal).stdout == b"north\nsouth\n"


def test_both_attempts_inherit_what_a_bare_job_does():
    start_afresh()
    write_network()
    job = python("""
for name in ["cmdline", "environ", "fdinfo/0"]: print(open(f"/proc/self/{name}", "rb").read())
print(os.getcwd(), os.getpgrp(), os.listdir("/proc/self/fd"), sys.stdin.read())
sys.exit(3)
""") + ["", "a b", b"\xff"]
    with open("net.txt", "rb", buffering=0) as network:
        fcntl.flock(network, fcntl.LOCK_EX)  # This shows in fdinfo, and has to outlast the wrapper.
        options = dict(stdin=network, env={b"Z": b"\xff"}, pass_fds=os.pipe())
        wrapped = run(job, code=3, attempts=2, **options).stdout
        network.seek(0)
        assert wrapped == subprocess.run(job, capture_output=True, **options).stdout * 2, wrapped


def test_a_signal_while_the_first_attempt_is_being_recorded_calls_off_the_second():
    start_afresh()
    job = shell("echo started; until [ -e locked ]; do sleep 0.01; done; exit 3", [])
    wrapper = subprocess.Popen([*RETRY, *job], stdin=subprocess.DEVNULL, stdout=subprocess.PIPE, stderr=subprocess.PIPE)
    wrapper.stdout.readline()

    def has_history_open():
        return os.path.abspath("h").encode() in subprocess.run(f"readlink /proc/{wrapper.pid}/fd/*", shell=True, capture_output=True).stdout

    with open("h") as file:
        fcntl.flock(file, fcntl.LOCK_EX)
        open("locked", "w").close()
        while wrapper.poll() is None and not has_history_open():
            time.sleep(0.01)
        wrapper.terminate()
        time.sleep(0.1)
    output, messages = wrapper.communicate(timeout=60)
    assert (wrapper.returncode, output) == (3, b"") and AGAIN not in messages, messages
    expect_lone_first_attempt(messages, b"the wrapper got SIGTERM")


def forget_all():
    return rightsize("forget", "job", "--before", "9999-01-01")


def start_a_long_second_attempt():
    start_afresh()
    job = shell(f"{IS_FIRST} && exit 3; echo started; exec sleep 60", [])
    wrapper = subprocess.Popen([*RETRY, *job], stdin=subprocess.DEVNULL, stdout=subprocess.PIPE, stderr=subprocess.DEVNULL)
    assert wrapper.stdout.readline() == b"started\n"
    return wrapper


def test_a_first_attempt_is_not_forgotten_while_the_second_runs():
    wrapper = start_a_long_second_attempt()
    answer = forget_all()
    wrapper.terminate()
    wrapper.wait(timeout=60)
    assert (answer, len(history())) == (b"Forgot 0 runs of job.\n", 2), (answer, history())
    assert (forget_all(), history()) == (b"Forgot 1 run of job.\n", [])


def test_a_first_attempt_can_be_forgotten_once_its_wrapper_is_killed():
    wrapper = start_a_long_second_attempt()
    wrapper.kill()
    os.waitid(os.P_PID, wrapper.pid, os.WEXITED | os.WNOWAIT)  # It's still in /proc.
    assert (forget_all(), history()) == (b"Forgot 1 run of job.\n", [])
    wrapper.wait()


def test_a_signal_reaches_the_second_attempt():
    start_afresh()
    run(shell(f"{IS_FIRST} && exit 3; kill -TERM $PPID; exec sleep 30", []), code=143, attempts=2)
    assert [line["outcome"] for line in history()] == [{"failed": 3}, "interrupted"], history()


def test_a_second_attempt_that_cannot_start_leaves_the_first_exit_code():
    start_afresh()
    with open("once", "w") as script:
        script.write("#!/bin/sh\nrm once; exit 3\n")
    os.chmod("once", 0o755)
    done = subprocess.run([*RETRY, "./once"], stdin=subprocess.DEVNULL, capture_output=True, timeout=60)
    assert done.returncode == 3, done
    expect_lone_first_attempt(done.stderr, b"no such file or folder")


def test_a_first_attempt_that_cannot_be_recorded_is_the_last():
    start_afresh()
    job = shell("echo once; rm h; mkdir h; exit 3", [])
    done = subprocess.run([*RETRY, *job], stdin=subprocess.DEVNULL, capture_output=True, timeout=60)
    os.rmdir("h")
    assert (done.returncode, done.stdout) == (3, b"once\n") and done.stderr.endswith(b"the first isn't recorded\n"), done


def test_what_the_first_attempt_left_running_is_no_part_of_the_second():
    start_afresh()
    # The leftover starts a process during the second attempt, and then leaves it to the wrapper.
    leftover = python("""
while not os.path.exists("second"): time.sleep(0.01)
if os.fork():
    time.sleep(0.5)
    os._exit(0)
block = mmap.mmap(-1, 60 << 20)
time.sleep(1)
open("done", "w")
""")
    job = shell(f'if {IS_FIRST}; then "$@" & exit 3; fi; : > second; until [ -e done ]; do sleep 0.1; done', leftover)
    run(job, code=0, attempts=2)
    assert history()[-1]["peaks"]["memory_bytes"] < 60 * M, history()


def test_jobs_that_are_retried_together_each_count_once():
    start_afresh()
    job = shell(f"sleep 0.2; {IS_FIRST} && exit 3; exit 4", [])
    jobs = [subprocess.Popen([*RETRY, *job], stdin=subprocess.DEVNULL, stderr=subprocess.DEVNULL) for _ in range(30)]
    assert [job.wait(60) for job in jobs] == [4] * 30
    ids, links = (sorted(line[name] for line in history() if name in line) for name in ["id", "retry_of"])
    assert ids == links and len(set(ids)) == 30, history()
    assert b"job   keeps its limits          0            0          30       30\n" in rightsize("plan")


run_tests(globals())
