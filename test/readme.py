#!/usr/bin/env python3
"""Checks that the first pass in README.md runs as it's shown, apart from its times."""
import pathlib
import re
import textwrap

from harness import run

project = pathlib.Path(__file__).resolve().parent.parent


def examples_under(heading):
    section = (project / "README.md").read_text().split(f"## {heading}\n")[1].split("\n## ")[0]
    blocks = re.findall(r"(?:^    .*\n\n?)+", section, re.M)
    return [textwrap.dedent(block).strip() + "\n" for block in blocks]


def timeless(text):
    return re.sub(r"\d{4}-\d\d-\d\dT\d\d:\d\d:\d\dZ", "TIME", text)


def the_first_pass():
    shown_map, shown_input, shown_output = examples_under("A first pass")
    command, *reports, end = shown_input.splitlines()
    assert (command, end) == ("out/plow dispatch examples/village.map <<EOF", "EOF")

    village = project / "examples/village.map"
    assert shown_map == village.read_text()
    output, _ = run("dispatch", village, reports=reports, exit_codes=[0])
    assert timeless(output) == timeless(shown_output), output


the_first_pass()
