#!/usr/bin/env python3
"""Runs `dispatch` on real pipes, a real clock and real signals."""
import os
import queue
import resource
import signal
import threading
import time

from harness import ELM, run, say, start, write_map


def trucks_at_work_together():
    """Four trucks, each in a thread of its own. T0 vanishes once it has a job."""
    roads = [f"road R{n} J{n} J{(n + 1) % 12} 1000 {1 + n % 3}" for n in range(12)]
    roads = [road + " wide" * (n % 4 == 1) for n, road in enumerate(roads)]
    radios = {f"T{n}": queue.Queue() for n in range(4)}
    county = ["salt 100", *roads, "depot J0", *(f"truck {name} 400" for name in radios)]
    plow = start("dispatch", write_map("ring.map", county), "--silence", "1s", stderr=None)
    microphone = threading.Lock()

    def drive(name):
        def call_in(report):
            with microphone:
                try:
                    os.write(plow.stdin.fileno(), f"{name} {report}\n".encode())
                except BrokenPipeError:
                    pass  # The pass has ended.

        at, salt, steps, is_waiting = "J0", 400, [], False
        call_in(f"ready {at} {salt}")
        while name != "T0":
            can_move = steps and not is_waiting
            try:
                kind, _, rest = radios[name].get(timeout=0.005 if can_move else 0.2).partition(" ")
            except queue.Empty:
                kind = "move" if can_move else "call"

            if kind == "done":
                return
            if kind == "stop:":
                steps, is_waiting = [], False
                if rest == "radio check":
                    call_in("copy")
            if kind in ("job", "then"):
                origin, route = rest.removeprefix("from ").split(": ")
                if origin == (steps[-1][-1] if steps else at) and not (kind == "job" and steps):
                    steps += [step.split() for step in route.split(", ")]
            elif kind == "move" and steps[0][0] == "meet":
                is_waiting = True
                call_in(f"arrived {at}")
            elif kind == "move" or kind == "go" and is_waiting:
                step, is_waiting = steps.pop(0), False
                at, lane = step[-1], " ".join(step[-3:])
                salt = {"drive": salt, "refill": 400}.get(step[0], salt - 100)
                assert salt >= 0
                reports = {"drive": f"drove {lane}", "refill": f"refilled {salt}"}
                call_in(reports.get(step[0], f"cleared {lane} {salt}"))
            else:
                call_in(f"arrived {at}" if is_waiting else f"ready {at} {salt}")

    drive("T0")
    drivers = [threading.Thread(target=drive, args=[name], daemon=True) for name in list(radios)[1:]]
    for driver in drivers:
        driver.start()

    orders = []
    for line in plow.stdout:
        orders.append(line.strip())
        name, _, order = orders[-1].partition(" ")
        for radio in radios.values() if name == "all" else [radios[name]]:
            radio.put(order)
        if name == "all":
            break

    account = plow.stdout.read()
    assert plow.wait() == 0 and "Cleared: 24 lanes, 24.000 km" in account, account
    assert "T0 stop: fell silent" in orders
    assert sum(" and " in row for row in account.splitlines()) == 6, account


def nobody_reads_the_orders():
    """Far more orders than a pipe holds pile up, while reports and a signal are still handled."""
    plow = start("dispatch", write_map("elm.map", ELM), "--account", "account", stderr=None)
    say(plow, "Ada ready Yard 500\nAda cleared Elm to Mill 450\n")
    say(plow, "Ada copy\nAda ready Mill 450\n" * 50_000)  # Each has the job sent again.
    plow.send_signal(signal.SIGTERM)

    while "it was interrupted" not in open("account").read():
        assert plow.poll() is None
        time.sleep(0.05)
    assert "Cleared: 1 lane," in open("account").read()
    assert plow.stdout.read().endswith("plow Elm to Yard\nall done\n") and plow.wait() == 1


def killed_with_a_journal():
    """The journal outgrows a limit on file sizes, catches up, keeps a rival out, and is resumed."""
    command = ["dispatch", write_map("elm.map", ELM), "--journal", "night"]
    plow = start(*command)
    _, most = resource.prlimit(plow.pid, resource.RLIMIT_FSIZE)
    resource.prlimit(plow.pid, resource.RLIMIT_FSIZE, (1000, most))
    say(plow, "Ada ready Yard 500\n" + "Ada ping\n" * 100 + "Ada cleared Elm to Mill 450\n")
    assert plow.stdout.readline().startswith("Ada job ")
    assert "can't write the journal" in plow.stderr.readline()
    resource.prlimit(plow.pid, resource.RLIMIT_FSIZE, (most, most))
    assert "caught up" in plow.stderr.readline()

    _, complaints = run(*command, "--resume", exit_codes=[2], may_complain=True, seconds=60)
    assert "another dispatcher" in complaints
    plow.kill()
    plow.wait()

    output, _ = run(*command, "--resume", reports=["Ada cleared Elm to Yard 400"], exit_codes=[0], seconds=60)
    assert output.startswith("all done\n"), output


trucks_at_work_together()
nobody_reads_the_orders()
killed_with_a_journal()
