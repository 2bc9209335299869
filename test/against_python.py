#!/usr/bin/env python3
"""Generates small projects that are full of cycles, and compares $PROGRAM with really running them.

Usage: against_python.py [FIRST_SEED [COUNT]]

Where a project uses nothing from outside, the verdict, the error, the stack, the blame, the notes of
caught errors and the load order all have to be Python's. The other projects import libraries and
test the environment, and there a script may only be said to fail if it fails in every environment.
"""
import collections
import concurrent.futures
import os
import re
import subprocess
import sys

from blame import Judge
from projects import SCRIPTS_PER_PROJECT, Writer
from real_runs import really_run

EXIT_CODES = {"ok": 0, "may break": 0, "broken cycle": 1, "fails, but not because of a cycle": 1}

# The test fails if it has too few cases of any of these kinds, as a share of all the scripts.
LEAST_SHARES = {
    "ok": 0.05,
    "broken cycle": 0.05,
    "fails, but not because of a cycle": 0.02,
    "blames a half-loaded module": 0.05,
    "blames a submodule": 0.02,
    "blames an import *": 0.002,
    "notes a caught error": 0.005,
    "started by -m": 0.05,
    "started by --direct": 0.02,
    "has --path": 0.05,
    "has src": 0.05,
}


class Report:
    """What $PROGRAM printed for one script."""

    def __init__(self, text):
        self.text = text
        headline, *lines, order = [line.strip() for line in text.strip().split("\n")]
        self.launch, _, self.verdict = headline.partition(": ")
        self.is_failure = self.verdict not in ("ok", "may break")
        self.order = order.removeprefix("Load order: ").split(", ")
        self.caught = set(re.findall(r"this catches the error from using (\S+) too early", text))
        self.stack, self.explanation = [], []
        for line in lines:
            if frame := re.fullmatch(r"(\S+\.py:\d+) +(\S+) +(.*)", line):
                self.stack.append(frame.groups())
            elif not line.startswith("Note: "):
                self.explanation.append(line)


def expect(actual, expected, what):
    assert actual == expected, f"{what} should be {expected}"


def check_error(judge, report, error):
    expect([place for place, _, _ in report.stack], [frame.place() for frame in error.stack], "the stack")
    for (_, title, code), frame in zip(report.stack, error.stack):
        assert title == frame.module if frame.is_module_body else title.startswith(f"{frame.module}."), title
        expect(code, judge.files[frame.file].split("\n")[frame.line - 1].strip(), "the code")
    expect(report.explanation, judge.explanation(error), "the explanation")


def check_exactly(judge, report, run):
    """Returns the kinds of case that this was."""
    if "a second time" in report.text:
        assert len(set(run.started)) < len(run.started), "Python loads nothing twice"
        assert not report.is_failure or run.error, "it works"
        return ["loaded twice"]

    expect(report.verdict, judge.verdict(run.error), "the verdict")
    expect(report.order, run.started, "the load order")
    expect(report.caught, judge.caught_names(run), "the caught names")
    if run.error:
        check_error(judge, report, run.error)
    else:
        expect(report.stack + report.explanation, [], "the details")

    signs = {
        "is half-loaded, and": "blames a half-loaded module",
        "is half-loaded, so": "blames a submodule",
        "was half-loaded": "blames an import *",
        "this catches": "notes a caught error",
    }
    return [report.verdict, *(kind for sign, kind in signs.items() if sign in report.text)]


def check_with_switches(folder, launch, report):
    if report.is_failure:
        for switches in [(), ("ON",), ("OFF",), ("ON", "OFF")]:
            assert really_run(folder, launch, switches).error, f"it works with {switches}"
    return [f"with switches: {report.verdict}"]


def launch_kinds(project, launch):
    kinds = {
        "started by -m": launch.module,
        "started by --direct": project.is_direct and "p/" in launch.script,
        "has --path": project.extra_folders,
        "has src": "src/p/__init__.py" in project.files,
    }
    return [kind for kind, applies in kinds.items() if applies]


def check_project(seed):
    """Returns the kinds of case that the project's scripts were, and prints each wrong report."""
    folder, has_switches = f"case{seed}", seed % 3 == 0
    project = Writer(seed, has_switches).project()
    for path, text in project.files.items():
        os.makedirs(os.path.dirname(f"{folder}/{path}"), exist_ok=True)
        with open(f"{folder}/{path}", "w") as file:
            file.write(text)

    options = ["--order", *["--direct"] * project.is_direct]
    options += [word for extra in project.extra_folders for word in ("--path", f"{folder}/{extra}")]
    scripts = [f"{folder}/{launch.script}" for launch in project.launches]
    result = subprocess.run([os.environ["PROGRAM"], *options, folder, *scripts], capture_output=True, text=True)
    assert not result.stderr, f"{folder}: {result.stderr}"
    reports = [Report(text) for text in re.split(r"\n(?=\S)", result.stdout)]
    expect(result.returncode, max(EXIT_CODES[report.verdict] for report in reports), f"{folder}'s exit code")

    kinds = []
    for launch, report in zip(project.launches, reports, strict=True):
        try:
            expect(report.launch, launch.script + (f" (python -m {launch.module})" if launch.module else ""), "the launch")
            assert len(set(report.order)) == len(report.order), "a module started twice"
            if has_switches:
                kinds += check_with_switches(folder, launch, report)
            else:
                kinds += check_exactly(Judge(project.files, launch.search_path), report, really_run(folder, launch))
                kinds += launch_kinds(project, launch)
        except AssertionError as reason:
            kinds.append("wrong")
            print(f"{folder}/{report.text}\nWRONG: {reason}\n", flush=True)
    return kinds


def main(first_seed=0, count=1200):
    with concurrent.futures.ProcessPoolExecutor(min(4, os.cpu_count())) as pool:
        checked = pool.map(check_project, range(first_seed, first_seed + count))
        kinds = collections.Counter(kind for project in checked for kind in project)

    print(dict(sorted(kinds.items())))
    assert not kinds["wrong"]
    for kind, share in LEAST_SHARES.items():
        assert kinds[kind] >= share * count * SCRIPTS_PER_PROJECT, f"too few cases of {kind}"


if __name__ == "__main__":
    main(*map(int, sys.argv[1:]))
