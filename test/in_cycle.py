#!/usr/bin/env python3
"""Compares $PROGRAM with Python on small pieces of code that run in the middle of one cycle.

Usage: in_cycle.py [SEED [SCALE]]

A failure has to happen in every real run, and "ok" may fail in none. Both have to be the verdict,
with Python's own stack, wherever the code has no unknown condition, and isn't marked as unseen.
"""
import asyncio  # Loaded once here, and not by each real run.
import collections
import random
import sys

from harness import expect, map_in_parallel, run_with_and_without_commands, write_files
from projects import SWITCH, Launch
from real_runs import every_run
from snippets import ENDS, FAMILIES, IN_A, IN_M, IN_P, UNSEEN

LEAST_CASES = 5  # Each family needs this many that break, and this many that can work.


def files_of(code):
    code, has_package, in_p = code.partition(IN_P)
    in_b, _, in_a = code.partition(IN_A)
    files = {"main.py": "import a", "a.py": f"EARLY = 1{in_a}\nimport b\nLATE = 1", "b.py": f"import a, os\n{in_b}"}
    if has_package:
        in_p, _, in_m = in_p.partition(IN_M)
        files |= {"p/__init__.py": f"import os{in_p}", "p/m.py": f"import a{in_m}", "p/other.py": "VALUE = 1"}
    return files


def stack_at_late_name(run):
    """Where it was needed, which leaves out the frame of a __getattr__ that refused it."""
    stack = next(error.stack for error in run.errors if error.name == "LATE")
    return [frame.place() for frame in stack if frame.is_module_body or frame.module != "a"]


def check_ending(code, report, runs):
    """A script is supposed to get as far as it can, so what matters is whether any run needs the name."""
    breaks = any(run.error and run.error.name == "LATE" for run in runs)
    if breaks:
        assert report.verdict != "ok", "it can break"
        assert report.is_failure or UNSEEN in code, "it breaks unless it exits"
    else:
        assert report.verdict == "ok" or (UNSEEN in code and not report.is_failure), "it never gets that far"
    return "breaks" if breaks else "works"


def check_case(family, folder, code, report):
    """Returns how the case went in Python."""
    runs = list(every_run(family, Launch(f"{folder}/main.py", None, [f"{folder}/"])))
    if ENDS in code:
        return check_ending(code, report, runs)

    breaks = [run for run in runs if run.error]
    if any(all(error.name != "LATE" for error in run.errors) for run in breaks):
        return "has another mistake"

    if SWITCH not in code and UNSEEN not in code:
        expect(report.verdict, "broken cycle" if breaks else "ok", "the verdict")
        if breaks:
            expect(report.places, stack_at_late_name(breaks[0]), "the stack")
    assert not report.is_failure or len(breaks) == len(runs), "it can work"
    assert report.verdict != "ok" or not breaks, "it can break"
    return "breaks" if breaks else "works"


def check_family(family, snippets):
    folders = [f"case{number}" for number in range(len(snippets))]
    for folder, code in zip(folders, snippets):
        write_files(f"{family}/{folder}", files_of(code))

    scripts = [f"{family}/{folder}/main.py" for folder in folders]
    reports = run_with_and_without_commands("--order", family, *scripts).reports

    kinds = collections.Counter()
    for folder, code, report in zip(folders, snippets, reports, strict=True):
        try:
            kinds[check_case(family, folder, code, report)] += 1
        except AssertionError as reason:
            kinds["wrong"] += 1
            print(f"{code}\n{report.text}\nWRONG: {reason}\n")

    print(family, dict(sorted(kinds.items())))
    return not kinds["wrong"] and min(kinds["breaks"], kinds["works"]) >= LEAST_CASES


def main(seed=0, scale=1):
    families = {}
    for generate, count in FAMILIES.items():
        chance = random.Random(seed)
        families[generate.__name__] = sorted({generate(chance) for _ in range(count * scale)})

    assert all(map_in_parallel(check_family, families, families.values()))


if __name__ == "__main__":
    main(*map(int, sys.argv[1:]))
