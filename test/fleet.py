#!/usr/bin/env python3
"""Runs `dispatch` on real pipes, a real clock and real signals."""
import os
import queue
import resource
import signal
import subprocess
import threading
import time


def start(map_lines, *options, stdin=subprocess.PIPE, stderr=None):
    with open("county.map", "w") as file:
        file.write("\n".join(["salt 100", *map_lines]))
    command = [os.environ["PROGRAM"], "dispatch", "county.map", *options]
    plow = subprocess.Popen(command, stdin=stdin, stdout=subprocess.PIPE, stderr=stderr, text=True)
    watchdog = threading.Timer(60, plow.kill)
    watchdog.daemon = True
    watchdog.start()
    return plow


def peak_megabytes(plow):
    peak = next(line for line in open(f"/proc/{plow.pid}/status") if line.startswith("VmHWM"))
    return int(peak.split()[1]) / 1000


def trucks_at_work_together():
    """Four trucks, each in a thread of its own. T0 vanishes once it has a job."""
    roads = [f"road R{n} J{n} J{(n + 1) % 12} 1000 {1 + n % 3}" for n in range(12)]
    roads = [road + " wide" * (n % 4 == 1) for n, road in enumerate(roads)]
    radios = {f"T{n}": queue.Queue() for n in range(4)}
    plow = start([*roads, "depot J0", *(f"truck {name} 400" for name in radios)], "--silence", "1s")
    microphone = threading.Lock()

    def drive(name):
        def say(report):
            with microphone:
                try:
                    os.write(plow.stdin.fileno(), f"{name} {report}\n".encode())
                except BrokenPipeError:
                    pass  # The pass has ended.

        at, salt, steps, is_waiting = "J0", 400, [], False
        say(f"ready {at} {salt}")
        while name != "T0":
            can_move = steps and not is_waiting
            try:
                kind, _, rest = radios[name].get(timeout=0.005 if can_move else 0.2).partition(" ")
            except queue.Empty:
                kind = "move" if can_move else "call"

            if kind == "done":
                return
            if kind == "stop:":
                steps, is_waiting = [], False
                if rest == "radio check":
                    say("copy")
            if kind in ("job", "then"):
                origin, route = rest.removeprefix("from ").split(": ")
                if origin == (steps[-1][-1] if steps else at) and not (kind == "job" and steps):
                    steps += [step.split() for step in route.split(", ")]
            elif kind == "move" and steps[0][0] == "meet":
                is_waiting = True
                say(f"arrived {at}")
            elif kind == "move" or kind == "go" and is_waiting:
                step, is_waiting = steps.pop(0), False
                at, lane = step[-1], " ".join(step[-3:])
                salt = {"drive": salt, "refill": 400}.get(step[0], salt - 100)
                assert salt >= 0
                reports = {"drive": f"drove {lane}", "refill": f"refilled {salt}"}
                say(reports.get(step[0], f"cleared {lane} {salt}"))
            else:
                say(f"arrived {at}" if is_waiting else f"ready {at} {salt}")

    drive("T0")
    drivers = [threading.Thread(target=drive, args=[name], daemon=True) for name in list(radios)[1:]]
    for driver in drivers:
        driver.start()

    orders = []
    for line in plow.stdout:
        orders.append(line.strip())
        name, _, order = orders[-1].partition(" ")
        for radio in radios.values() if name == "all" else [radios[name]]:
            radio.put(order)
        if name == "all":
            break

    account = plow.stdout.read()
    assert plow.wait() == 0 and "Cleared: 24 lanes, 24.000 km" in account, account
    assert "T0 stop: fell silent" in orders
    assert sum(" and " in row for row in account.splitlines()) == 6, account


def nobody_reads_the_orders():
    """Far more orders than a pipe holds pile up, while reports and a signal are still handled."""
    plow = start(["road Elm Yard Mill 500 1", "depot Yard", "truck Ada 500"], "--account", "account")
    plow.stdin.write("Ada ready Yard 500\nAda cleared Elm to Mill 450\n")
    plow.stdin.write("Ada copy\nAda ready Mill 450\n" * 50_000)  # Each has the job sent again.
    plow.stdin.flush()
    plow.send_signal(signal.SIGTERM)

    while "it was interrupted" not in open("account").read():
        assert plow.poll() is None
        time.sleep(0.05)
    assert "Cleared: 1 lane," in open("account").read()
    assert plow.stdout.read().endswith("plow Elm to Yard\nall done\n") and plow.wait() == 1


def nobody_reads_the_complaints():
    """Radio noise fills standard error, while deadlines are still kept and the pass still ends."""
    elm = ["road Elm Yard Mill 500 1", "depot Yard", "truck Ada 500"]
    plow = start(elm, "--silence", "1s", "--give-up", "1s", stderr=subprocess.PIPE)
    plow.stdin.write("Ada ready Yard 500\n" + "zzz\n" * 5000)
    plow.stdin.flush()
    assert "Ada stop: fell silent\nall done\n" in plow.stdout.read() and plow.wait() == 1


def noise_with_no_line_ending():
    """A line of 500 MB takes no memory to speak of, and the next one is read."""
    plow = start(["road Elm Yard Mill 500 1", "depot Yard", "truck Ada 500"], stderr=subprocess.PIPE)
    for _ in range(500):
        plow.stdin.write("z" * 1_000_000)
    plow.stdin.write("\nAda ready Yard 500\n")
    plow.stdin.flush()
    assert plow.stdout.readline().startswith("Ada job ")
    assert peak_megabytes(plow) < 100
    assert plow.communicate()[1] == "plow: ignored line 1: it's too long\n"


def millions_of_bad_lines():
    """They come faster than even a file takes their complaints."""
    with open("complaints", "w") as file:
        plow = start(["road Elm Yard Mill 500 1", "depot Yard", "truck Ada 500"], stderr=file)
    plow.stdin.write("x y\n" * 8_000_000 + "Ada ready Yard 500\n")
    plow.stdin.flush()
    assert plow.stdout.readline().startswith("Ada job ")
    peak = peak_megabytes(plow)
    plow.kill()
    assert peak < 100, peak


def noise_that_never_ends():
    """The pass is given up on time, though its input is always ready and never ends a line."""
    with open("/dev/zero") as noise:
        elm = ["road Elm Yard Mill 500 1", "depot Yard", "truck Ada 500"]
        plow = start(elm, "--give-up", "200ms", stdin=noise)
    try:
        assert "no truck could do what remains" in plow.communicate(timeout=5)[0]
    finally:
        plow.kill()


def killed_with_a_journal():
    """The journal outgrows a limit on file sizes, catches up, keeps a rival out, and is resumed."""
    elm = ["road Elm Yard Mill 500 1", "depot Yard", "truck Ada 500"]
    plow = start(elm, "--journal", "night", stderr=subprocess.PIPE)
    _, most = resource.prlimit(plow.pid, resource.RLIMIT_FSIZE)
    resource.prlimit(plow.pid, resource.RLIMIT_FSIZE, (1000, most))
    plow.stdin.write("Ada ready Yard 500\n" + "Ada ping\n" * 100 + "Ada cleared Elm to Mill 450\n")
    plow.stdin.flush()
    assert plow.stdout.readline().startswith("Ada job ")
    assert "can't write the journal" in plow.stderr.readline()
    resource.prlimit(plow.pid, resource.RLIMIT_FSIZE, (most, most))
    assert "caught up" in plow.stderr.readline()

    rival = start(elm, "--journal", "night", "--resume", stderr=subprocess.PIPE)
    assert "another dispatcher" in rival.communicate()[1] and rival.returncode == 2
    plow.kill()
    plow.wait()

    plow = start(elm, "--journal", "night", "--resume")
    output = plow.communicate("Ada cleared Elm to Yard 400\n")[0]
    assert output.startswith("all done\n") and plow.returncode == 0, output


trucks_at_work_together()
nobody_reads_the_orders()
nobody_reads_the_complaints()
noise_with_no_line_ending()
millions_of_bad_lines()
noise_that_never_ends()
killed_with_a_journal()
