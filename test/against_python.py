#!/usr/bin/env python3
"""Generates small projects that are full of cycles, and compares $PROGRAM with really running them.

Usage: against_python.py [FIRST_SEED [COUNT]]

Where a project uses nothing from outside, the verdict, the error, the stack and the load order all
have to be Python's. The other projects import libraries and test the environment, and there a
script may only be said to fail if it fails in every environment.
"""
import collections
import os
import re
import subprocess
import sys

from projects import SCRIPTS, Writer, path_of
from real_runs import really_run


def read_report(folder, script, report):
    """Returns the same three things as really_run."""
    error = re.search(r"^  (\w+Error): ", report, re.M)
    stack = re.findall(rf"^  {folder}/(\S+:\d+) ", report, re.M)
    order = re.search(r"^  Load order: (.*)", report, re.M)[1].split(", ")
    return error and error[1], stack, [script if module == "__main__" else path_of(module) for module in order]


def check(folder, script, has_switches, report):
    """Returns the kind of case that this was, and fails if the report is wrong."""
    verdict = report.split("\n")[0].partition(": ")[2]
    rehearsed = read_report(folder, script, report)
    assert len(set(rehearsed[2])) == len(rehearsed[2]), "a module started twice"
    is_failure = verdict not in ("ok", "may break")

    if has_switches:
        if is_failure:
            for switches in [(), ("ON",), ("OFF",), ("ON", "OFF")]:
                assert really_run(folder, script, switches)[0], f"it works with {switches}"
        return f"with switches: {verdict}"

    real = really_run(folder, script)
    if "a second time" in report:
        assert len(set(real[2])) < len(real[2]), "Python loads nothing twice"
        assert not is_failure or real[0], "it works"
        return "loaded twice"

    assert is_failure == bool(real[0]) and rehearsed == real, f"Python gives {real}"
    return verdict


def main(first_seed=0, count=600):
    cases = []
    for seed in range(first_seed, first_seed + count):
        folder, has_switches = f"case{seed}", seed % 3 == 0
        for path, text in Writer(seed, has_switches).project().items():
            os.makedirs(os.path.dirname(f"{folder}/{path}"), exist_ok=True)
            with open(f"{folder}/{path}", "w") as file:
                file.write(text)
        cases += [(folder, script, has_switches) for script in SCRIPTS]

    scripts = [f"{folder}/{script}" for folder, script, _ in cases]
    result = subprocess.run([os.environ["PROGRAM"], "--order", ".", *scripts], capture_output=True, text=True)
    assert (result.returncode, result.stderr) == (1, ""), result.stderr

    kinds = collections.Counter()
    for case, report in zip(cases, re.split(r"\n(?=\S)", result.stdout), strict=True):
        try:
            kinds[check(*case, report)] += 1
        except AssertionError as reason:
            kinds["wrong"] += 1
            print(f"{report}\nWRONG: {reason}\n")

    print(dict(kinds))
    assert not kinds["wrong"]
    assert min(kinds["ok"], kinds["broken cycle"]) >= len(cases) // 20, "the cases are too one-sided"


main(*map(int, sys.argv[1:]))
