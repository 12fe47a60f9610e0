#!/usr/bin/env python3
# Forgets runs from real files, while real jobs are being recorded.
import json
import os
import subprocess

from jobs import WRAPPER, history, run_tests

FORGET = ["forget", "job", "--before", "2001-01-01"]


def old_line(kind="job"):
    peaks = {"memory_bytes": 1, "files": 1, "cpu_ms": 1}
    return json.dumps({"kind": kind, "started": "2000-01-01T00:00:00Z", "outcome": "succeeded", "peaks": peaks, "limits": {}}) + "\n"


def write(path, text):
    with open(path, "w") as file:
        file.write(text)


def test_no_job_is_lost_while_several_kinds_are_forgotten():
    kinds = [f"old{at}" for at in range(20)]
    write("h", "".join(map(old_line, kinds)) * 500)
    jobs, forgets = [], []
    for kind in kinds:
        forgets.append(subprocess.Popen([*WRAPPER[:3], "forget", kind, *FORGET[2:]], stdout=subprocess.PIPE, text=True))
        jobs += [subprocess.Popen([*WRAPPER, "sleep", pause]) for pause in ["0", "0.05", "0.1"]]
    assert [each.communicate(timeout=60)[0] for each in forgets] == [f"Forgot 500 runs of {kind}.\n" for kind in kinds]
    assert [job.wait(timeout=60) for job in jobs] == [0] * len(jobs)
    assert [line["kind"] for line in history()] == ["job"] * len(jobs)


def test_a_shared_history_keeps_its_link_and_its_mode():
    os.mkdir("team")
    write("team/h", old_line() + old_line("other"))
    os.chmod("team/h", 0o660)
    os.symlink("team/h", "link")
    assert subprocess.check_output([WRAPPER[0], "--history", "link", *FORGET]) == b"Forgot 1 run of job.\n"
    assert (os.readlink("link"), os.listdir("team"), os.stat("team/h").st_mode & 0o777) == ("team/h", ["h"], 0o660)
    with open("team/h") as file:
        assert file.read() == old_line("other")


def test_the_history_is_found_as_usual_and_never_created():
    here, variables = os.getcwd(), {}
    for name, value, path in [
        ("HOME", here, ".local/state/rightsize/history.jsonl"),
        ("XDG_STATE_HOME", f"{here}/state", "state/rightsize/history.jsonl"),
        ("RIGHTSIZE_HISTORY", f"{here}/named", "named"),
    ]:
        variables[name] = value
        done = subprocess.run([WRAPPER[0], *FORGET], env=variables, capture_output=True, text=True)
        assert (done.returncode, done.stdout, os.path.exists(path)) == (1, "", False) and path in done.stderr, done
        write(path, old_line())
        assert subprocess.check_output([WRAPPER[0], *FORGET], env=variables) == b"Forgot 1 run of job.\n"
        assert os.path.getsize(path) == 0


def test_a_piped_history_can_be_listed_but_not_changed():
    for arguments, code, lines in [(["history"], 0, 2), (FORGET, 1, 0)]:
        done = subprocess.run([WRAPPER[0], "--history", "/dev/stdin", *arguments], input=old_line(), capture_output=True, text=True, timeout=60)
        assert (done.returncode, len(done.stdout.splitlines())) == (code, lines), done


run_tests(globals())
