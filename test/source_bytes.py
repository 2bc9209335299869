#!/usr/bin/env python3
"""Compares $PROGRAM with Python on files that have bytes which aren't UTF-8, however they're loaded."""
import collections
import itertools
import subprocess
import sys

from harness import map_in_parallel, run_program, write_files

HEADERS = [
    b"", b"\xef\xbb\xbf", b"# caf\xe9\n", b"# coding: utf-8\n", b"# coding: utf8\n", b"# coding: latin-1 \xe9\n",
    b"# caf\xe9\n# coding: utf-8\n", b"# caf\xe9\n# coding: latin-1\n", b"\n# coding: utf-8\n",
    b"pass\n# coding: latin-1\n", b"\n\n# coding: latin-1\n", b"# coding: cp1252\n",
]
BODIES = [b"pass", b"# \xe9", b"pass  # \xed\xa0\x80", b"[\n# \x81\n]", b"'\xe9'", b"'# \xe9'", b"caf\xe9 = 1"]
NEWLINES = [b"\n", b"\r\n"]

# Each script, with the option that $PROGRAM needs and Python's own arguments.
LAUNCHES = [("main.py", [], ["main.py"]), ("p/m.py", [], ["-m", "p.m"]), ("p/m.py", ["--direct"], ["p/m.py"])]


def reaches_last_line(folder, arguments):
    run = subprocess.run([sys.executable, "-BS", *arguments], cwd=folder, capture_output=True)
    return b"NameError: name 'LAST'" in run.stderr


def main():
    """Each file ends with a missing name, so a report shows whether its lines were counted rightly."""
    cases = {}
    for number, (header, body, newline) in enumerate(itertools.product(HEADERS, BODIES, NEWLINES)):
        cases[f"case{number}"] = (header + body + b"\nLAST\n").replace(b"\n", newline)
        write_files(f"case{number}", {"main.py": b"import p.m", "p/__init__.py": b"", "p/m.py": cases[f"case{number}"]})

    kinds = collections.Counter()
    for script, options, arguments in LAUNCHES:
        reports = run_program("--order", *options, ".", *(f"{folder}/{script}" for folder in cases)).reports
        loads = map_in_parallel(reaches_last_line, cases, itertools.repeat(arguments))

        for contents, report, is_loaded in zip(cases.values(), reports, loads, strict=True):
            if is_loaded:
                is_right = report.verdict.startswith("fails") and report.stack[-1][2] == "LAST"
            else:
                is_right = report.verdict == "can't be rehearsed"
            kinds["wrong" if not is_right else "loaded" if is_loaded else "refused"] += 1
            if not is_right:
                print(f"{contents}\n{report.text}\nWRONG: Python {'loads' if is_loaded else 'refuses'} it\n")

    print(dict(sorted(kinds.items())))
    assert not kinds["wrong"] and kinds["loaded"] and kinds["refused"]


if __name__ == "__main__":
    main()
