#!/usr/bin/env python3
"""Generates small projects that are full of cycles, and compares $PROGRAM with really running them.

Usage: against_python.py [FIRST_SEED [COUNT]]

Where a project uses nothing from outside, the verdict, the error, the stack, the blame, the notes of
caught errors and the load order all have to be Python's. The other projects import libraries and
have unknown conditions, so each script is really run once for each way that those can go.
"""
import collections
import itertools
import re
import sys

from blame import Judge
from harness import expect, map_in_parallel, run_program, write_files
from projects import SCRIPTS_PER_PROJECT, Style, Writer
from real_runs import every_run, really_run

STYLES = [Style.PLAIN, Style.PLAIN, Style.SWITCHED_USES, Style.SWITCHED_IMPORTS]
MAX_RUNS = 200  # Each condition may double the runs, and a few scripts would have thousands.
EXIT_CODES = {"ok": 0, "may break": 0, "broken cycle": 1, "fails, but not because of a cycle": 1}

# The test fails if it has too few cases of any of these kinds, as a share of all the scripts.
LEAST_SHARES = {
    "ok": 0.05,
    "broken cycle": 0.05,
    "fails, but not because of a cycle": 0.02,
    "blames a half-loaded module": 0.05,
    "blames a submodule": 0.02,
    "blames an import *": 0.002,
    "notes a caught error": 0.005,
    "started by -m": 0.05,
    "started by --direct": 0.02,
    "has --path": 0.05,
    "has src": 0.05,
    "with switches: ok, in Python's order": 0.05,
    "with switches: may break, with a real stack": 0.03,
    "with switches: broken cycle, with a real stack": 0.05,
}


def check_stack(judge, report, error):
    expect(report.places, [frame.place() for frame in error.stack], "the stack")
    for (_, title, code), frame in zip(report.stack, error.stack):
        assert title == frame.module if frame.is_module_body else title.startswith(f"{frame.module}."), title
        expect(code, judge.files[frame.file].split("\n")[frame.line - 1].strip(), "the code")


def explains(judge, report, error):
    """Under unknown conditions, a report also counts the names that only may have been defined."""
    def agree(line, real_line):
        if not line.startswith("Defined so far: "):
            return line == real_line
        names, real_names = (set(re.findall(r"\w+", text)) - {"nothing"} for text in (line, real_line))
        return real_names <= names and error.name not in names

    verdict = "broken cycle" if report.verdict == "may break" else report.verdict
    real_lines = judge.explanation(error)
    is_alike = verdict == judge.verdict(error) and len(report.explanation) == len(real_lines)
    return is_alike and all(map(agree, report.explanation, real_lines))


def check_exactly(judge, report, run):
    """Returns the kinds of case that this was."""
    if "a second time" in report.text:
        assert len(set(run.started)) < len(run.started), "Python loads nothing twice"
        assert not report.is_failure or run.error, "it works"
        return ["loaded twice"]

    expect(report.verdict, judge.verdict(run.error), "the verdict")
    expect(report.order, run.started, "the load order")
    expect(report.caught, judge.caught_names(run), "the caught names")
    if run.error:
        check_stack(judge, report, run.error)
        expect(report.explanation, judge.explanation(run.error), "the explanation")
    else:
        expect(report.stack + report.explanation, [], "the details")

    signs = {
        "is half-loaded, and": "blames a half-loaded module",
        "is half-loaded, so": "blames a submodule",
        "was half-loaded": "blames an import *",
        "this catches": "notes a caught error",
    }
    return [report.verdict, *(kind for sign, kind in signs.items() if sign in report.text)]


def check_with_switches(judge, report, runs):
    """`runs` has one for each way that the unknown conditions can go, up to MAX_RUNS."""
    if report.is_failure:
        assert all(run.error for run in runs), "it can work"

    # A rehearsal doesn't load a module twice, and README.md promises no more of runs that do.
    if report.verdict == "ok":
        loaded_once = [run for run in runs if len(set(run.started)) == len(run.started)]
        assert all(judge.verdict(run.error) != "broken cycle" for run in loaded_once), "a cycle can break"

    # It takes both sides of a condition, which can change the order of loading. It also steps over
    # an error in uncertain code, where a real run jumps to a handler.
    in_order = [run for run in runs if run.started == report.order[:len(run.started)]]
    is_followed = len(in_order) == len(runs) < MAX_RUNS and not any(run.caught() for run in runs)
    errors = [error for run in runs for error in run.errors]
    conditional = [error for error in errors if any(map(judge.is_conditional, error.stack))]
    has_sure_loads = not any(judge.is_conditional(frame) for run in runs for frame in run.importers)
    if is_followed and has_sure_loads and len(conditional) < len(errors):
        assert report.is_failure, "it fails whatever the conditions"

    kind = f"with switches: {report.verdict}"
    if report.verdict == "ok":
        return [kind, *["with switches: ok, in Python's order"] * (len(in_order) == len(runs))]

    shown = [error for error in errors if [frame.place() for frame in error.stack] == report.places]
    if shown:
        check_stack(judge, report, shown[0])
        assert any(explains(judge, report, error) for error in shown), f"Python gives {judge.explanation(shown[0])}"
        return [kind, f"{kind}, with a real stack"]

    # An earlier error that isn't reported may keep every run from getting that far.
    if is_followed:
        unreported = conditional if report.is_failure else [error for error in conditional if not judge.blamed_cycle(error)]
        assert unreported, "no run has that stack"
        place, title, _ = report.stack[-1]
        ends = [(error.stack[-1].place(), error.stack[-1].module == "__main__") for error in errors]
        assert (place, title.startswith("__main__")) not in ends, "the stack is wrong"
    return [kind]


def launch_kinds(project, launch):
    kinds = {
        "started by -m": launch.module,
        "started by --direct": project.is_direct and "p/" in launch.script,
        "has --path": project.extra_folders,
        "has src": "src/p/__init__.py" in project.files,
    }
    return [kind for kind, applies in kinds.items() if applies]


def check_project(seed):
    """Returns the kinds of case that the project's scripts were, and prints each wrong report."""
    folder, style = f"case{seed}", STYLES[seed % len(STYLES)]
    project = Writer(seed, style).project()
    write_files(folder, project.files)

    options = ["--order", *["--direct"] * project.is_direct]
    options += [word for extra in project.extra_folders for word in ("--path", f"{folder}/{extra}")]
    scripts = [f"{folder}/{launch.script}" for launch in project.launches]
    output = run_program(*options, folder, *scripts)
    expect(output.exit_code, max(EXIT_CODES[report.verdict] for report in output.reports), f"{folder}'s exit code")

    kinds = []
    for launch, report in zip(project.launches, output.reports, strict=True):
        try:
            expect(report.launch, launch.script + (f" (python -m {launch.module})" if launch.module else ""), "the launch")
            assert len(set(report.order)) == len(report.order), "a module started twice"
            judge = Judge(project.files, launch.search_path)
            if style is Style.PLAIN:
                kinds += check_exactly(judge, report, really_run(folder, launch)) + launch_kinds(project, launch)
            else:
                kinds += check_with_switches(judge, report, list(itertools.islice(every_run(folder, launch), MAX_RUNS)))
        except AssertionError as reason:
            kinds.append("wrong")
            print(f"{folder}/{report.text}\nWRONG: {reason}\n", flush=True)
    return kinds


def main(first_seed=0, count=1600):
    checked = map_in_parallel(check_project, range(first_seed, first_seed + count))
    kinds = collections.Counter(kind for project in checked for kind in project)

    print(dict(sorted(kinds.items())))
    assert not kinds["wrong"]
    for kind, share in LEAST_SHARES.items():
        assert kinds[kind] >= share * count * SCRIPTS_PER_PROJECT, f"too few cases of {kind}"


if __name__ == "__main__":
    main(*map(int, sys.argv[1:]))
