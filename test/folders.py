#!/usr/bin/env python3
"""Compares $PROGRAM with Python on every mix of a folder and a module that share a name in a package."""
import collections
import itertools
import sys

from harness import in_fork, run_program, write_files

# What the folder ops/x has. A name that ends with a slash is an empty folder.
FOLDERS = [[], ["x/"], ["x/mail.html"], ["x/inner/"], ["x/inner/site.css"], ["x/inner.py"], ["x/__init__.py"]]
MODULES = [[], ["x.py"]]

# What ops/__init__.py does after it has imported ops.job.
ENDS = ["", "x = 1", "import ops.x"]
USES = [
    "from ops import x", "import ops.x", "import ops.x.inner", "from ops.x import inner", "from ops.x import *",
    "import ops; ops.x", "from . import x; x.NAME", "import ops.y", "import shadowed; shadowed.NAME",
]


def files_of(paths, end, use):
    files = {f"ops/{path}": "NAME = 1" for path in paths}
    return files | {"main.py": "import ops", "ops/__init__.py": f"import ops.job\n{end}", "ops/job.py": use, "shadowed/notes.txt": ""}


def loaded_modules(folder):
    """Returns the project's modules that were loaded, or None if it failed."""
    sys.path[:1], sys.dont_write_bytecode = [folder, "installed"], True
    try:
        import ops
    except (ImportError, AttributeError):
        return None
    return {name for name in sys.modules if name.startswith("ops")}


def main():
    cases = {}
    for number, (folder, module, end, use) in enumerate(itertools.product(FOLDERS, MODULES, ENDS, USES)):
        cases[f"cases/case{number}"] = folder + module, end, use
        write_files(f"cases/case{number}", files_of(folder + module, end, use))
    write_files("installed", {"shadowed.py": "NAME = 1"})

    reports = run_program("--order", "cases", *(f"{folder}/main.py" for folder in cases)).reports
    kinds = collections.Counter()
    for (folder, case), report in zip(cases.items(), reports, strict=True):
        loaded = in_fork(loaded_modules, folder)
        if loaded:
            is_right = report.verdict == "ok" and set(report.order) == {"__main__", *loaded}
        else:
            # A namespace package that has code is taken to have other parts, which may have any name.
            is_right = report.is_failure or (case[0] == ["x/inner.py"] and "x.NAME" in case[2])
        kinds["wrong" if not is_right else "loads" if loaded else "fails"] += 1
        if not is_right:
            print(f"{case}\n{report.text}\nWRONG: Python loads {loaded}\n")

    print(dict(sorted(kinds.items())))
    assert not kinds["wrong"] and kinds["loads"] and kinds["fails"]


if __name__ == "__main__":
    main()
