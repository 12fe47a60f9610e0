#!/usr/bin/env python3
# Checks that wrapping a real job doesn't change it.
import os
import pty
import signal
import subprocess

from jobs import WRAPPER, history, python, run, run_tests


def test_the_job_keeps_its_arguments_streams_and_exit_code():
    read, write = os.pipe()
    job = python(f"""
os.write(1, sys.stdin.buffer.read() + os.fsencode("|".join(sys.argv[1:])))
os.write(2, b"warning")
os.write({write}, b"extra")
sys.exit(3)
""")
    words = ["--help", "", "a b", b"\xff"]
    _, done = run(job + words, code=3, outcome={"failed": 3}, input=b"in:", pass_fds=[write])
    assert (done.stdout, done.stderr, os.read(read, 9)) == (b"in:--help||a b|\xff", b"warning", b"extra")


def test_signals_reach_the_job_and_a_clean_exit_is_then_no_success():
    for number in [signal.SIGTERM, signal.SIGINT, signal.SIGHUP, signal.SIGUSR1]:
        job = python(f"signal.signal({int(number)}, lambda *_: os._exit(0)); os.write(1, b'!'); time.sleep(30)")
        heed = lambda: signal.signal(number, signal.SIG_DFL)  # This script may have been started with it ignored.
        wrapper = subprocess.Popen([*WRAPPER, *job], stdout=subprocess.PIPE, preexec_fn=heed)
        wrapper.stdout.read(1)
        wrapper.send_signal(number)
        assert (wrapper.wait(20), history()[-1]["outcome"]) == (0, "interrupted"), number


def test_ctrl_c_reaches_the_job_once_and_ends_the_wrapper_too():
    job = python("""
signal.pthread_sigmask(signal.SIG_BLOCK, [signal.SIGINT])
os.write(1, b"!")
signal.sigwait([signal.SIGINT])
if signal.sigtimedwait([signal.SIGINT], 0.5): os._exit(1)
signal.signal(signal.SIGINT, signal.SIG_DFL)
signal.pthread_sigmask(signal.SIG_UNBLOCK, [signal.SIGINT])
signal.raise_signal(signal.SIGINT)
""")
    pid, terminal = pty.fork()
    if pid == 0:
        signal.signal(signal.SIGINT, signal.SIG_DFL)
        os.execv(WRAPPER[0], [*WRAPPER, *job])
    os.read(terminal, 1)
    os.write(terminal, b"\x03")
    assert os.waitstatus_to_exitcode(os.waitpid(pid, 0)[1]) == -signal.SIGINT
    assert history()[-1]["outcome"] == "interrupted"


run_tests(globals())
