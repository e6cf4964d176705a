#!/usr/bin/env python3
"""Times a fleet of 700 trucks. The limits are on processor time, since the scripts run side by side."""
import hashlib
import os
import resource
import subprocess

import grid


def run(*arguments, seconds, reports=""):
    def limit():
        resource.setrlimit(resource.RLIMIT_CPU, (seconds, seconds))

    command = [os.environ["PROGRAM"], *arguments]
    done = subprocess.run(command, input=reports, capture_output=True, text=True, preexec_fn=limit)
    assert done.returncode in (0, 1) and "plow:" not in done.stderr, (done.returncode, done.stderr)
    return done.stdout


def a_whole_pass():
    grid.write_map("county.map", trucks=700)
    output = run("rehearse", "county.map", "--radio", seconds=30)
    traffic = [line.split(" ", 1)[1] for line in output.split("\n\n")[0].splitlines()]

    # This is the traffic of the planner that asked every free truck at every report.
    digest = hashlib.sha256("".join(line + "\n" for line in traffic).encode()).hexdigest()
    assert digest == "6f8844d7ff6fced55938745ae07c39a76598a2f83ab82fad8962c2220d03d52d", digest


a_whole_pass()
