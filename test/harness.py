"""How the scripts start the built program, $PROGRAM, and measure it."""
import os
import re
import resource
import subprocess
import threading
from subprocess import PIPE

ELM = ["salt 100", "road Elm Yard Mill 500 1", "depot Yard", "truck Ada 500"]


def write_map(name, lines):
    with open(name, "w") as file:
        file.write("\n".join(lines))
    return name


def start(*arguments, stdin=PIPE, stdout=PIPE, stderr=PIPE, text=True, seconds=60):
    """A watchdog kills the program after `seconds`, unless that's None."""
    command = [os.environ["PROGRAM"], *arguments]
    plow = subprocess.Popen(command, stdin=stdin, stdout=stdout, stderr=stderr, text=text)
    if seconds is not None:
        watchdog = threading.Timer(seconds, plow.kill)
        watchdog.daemon = True
        watchdog.start()
    return plow


def run(*arguments, reports=(), exit_codes=(0, 1), may_complain=False, seconds=None, cpu_seconds=None):
    """Runs the program to its end, and returns its output and its complaints."""
    plow = start(*arguments, seconds=seconds)
    if cpu_seconds is not None:
        resource.prlimit(plow.pid, resource.RLIMIT_CPU, (cpu_seconds, cpu_seconds))
    output, complaints = plow.communicate("".join(report + "\n" for report in reports))
    assert plow.returncode in exit_codes, (plow.returncode, complaints)
    assert may_complain or "plow:" not in complaints, complaints
    return output, complaints


def say(plow, lines):
    plow.stdin.write(lines)
    plow.stdin.flush()


def peak_megabytes(plow):
    with open(f"/proc/{plow.pid}/status") as status:
        return int(re.search(r"VmHWM:\s*(\d+)", status.read())[1]) / 1000
