#!/usr/bin/env python3
"""Generates small projects that are full of cycles, and compares $PROGRAM with really running them.

Usage: against_python.py [FIRST_SEED [COUNT]]

Where a project uses nothing from outside, the verdict, the error, the stack and the load order all
have to be Python's. The other projects import libraries and test the environment, and there a
script may only be said to fail if it fails in every environment.
"""
import ast
import collections
import itertools
import os
import random
import re
import subprocess
import sys
import traceback
import types

MODULES = ["a", "b", "p", "p.c", "p.d", "p.q", "p.q.e"]
PACKAGES = ["p", "p.q"]
SCRIPTS = ["one.py", "two.py", "three.py"]
SWITCHES = ["ON", "OFF"]


def path_of(module):
    return module.replace(".", "/") + ("/__init__.py" if module in PACKAGES else ".py")


def indented(lines):
    return ["    " + line for line in lines]


class Writer:
    """Writes one project. Each module defines the same names, in its own order."""

    def __init__(self, seed, has_switches):
        self.random = random.Random(seed)
        self.has_switches = has_switches
        self.numbers = itertools.count()
        self.package = ""

    def reach(self, name):
        """Returns an import, and an expression for that name of a random module."""
        module = self.random.choice(MODULES)
        parent, _, last = module.rpartition(".")
        alias = f"v{next(self.numbers)}"
        ways = [
            (f"import {module}", f"{module}.{name}"),
            (f"import {module} as {alias}", f"{alias}.{name}"),
            (f"import {module} as {alias}", f"getattr({alias}, '{name}')"),
            (f"from {module} import {name} as {alias}", alias),
        ]
        if parent:
            ways.append((f"from {parent} import {last} as {alias}", f"{alias}.{name}"))
        if parent and (self.package + ".").startswith(parent + "."):
            dots = "." * (1 + self.package.count(".") - parent.count("."))
            ways.append((f"from {dots} import {last} as {alias}", f"{alias}.{name}"))
            ways.append((f"from {dots}{last} import {name} as {alias}", alias))
        return self.random.choice(ways)

    def use(self, may_call):
        uses = [
            ("X", []),
            ("X", ["_ = {}"]),
            ("X", ["def _(x={}): pass"]),
            ("X", ["def _(x: {}): pass"]),
            ("X", ["def _(): return {}"]),
            ("X", ["_ = lambda: {}"]),
            ("X", ["_ = [{} for _ in (1, 2)]"]),
            ("X", ["_ = ({} for _ in (1, 2))"]),
            ("X", ["class _:", "    y = {}"]),
            ("Base", ["class _({}): pass"]),
        ]
        if may_call:
            uses += [("work", ["{}()"]), ("Base", ["{}().run()"]), ("wrap", ["@{}", "def _(): pass"])]
        name, lines = self.random.choice(uses)
        statement, expression = self.reach(name)
        return [statement, *(line.format(expression) for line in lines)]

    def statement(self, may_call, depth=0):
        if depth == 2 or self.random.random() < 0.6:
            return self.use(may_call)

        def block():
            return indented(self.statement(may_call, depth + 1))

        tests = ["TYPE_CHECKING", "not TYPE_CHECKING", "__name__ == '__main__'"]
        if self.has_switches:
            tests += [f"'{switch}' in os.environ" for switch in SWITCHES] * 3
        caught = self.random.choice(["ImportError", "AttributeError", "(NameError, ImportError)", "Exception"])
        forms = [
            lambda: [f"if {self.random.choice(tests)}:", *block()],
            lambda: [f"if {self.random.choice(tests)}:", *block(), "else:", *block()],
            lambda: ["for _ in (1, 2):", *block()],
            lambda: ["try:", *block(), f"except {caught}:", "    " + self.random.choice(["pass", "pass", "raise"])],
            lambda: ["try:", *block(), "finally:", "    pass"],
        ]
        if self.has_switches:
            forms.append(lambda: [f"with suppress({caught}):", *block()])
        return self.random.choice(forms)()

    def body(self):
        return indented(self.statement(may_call=False) if self.random.random() < 0.4 else ["X"])

    def file(self, package, parts):
        self.package = package
        parts = [make() for make in parts]
        self.random.shuffle(parts)
        header = ["TYPE_CHECKING = False"]
        if self.has_switches:
            header = ["import os", "from contextlib import suppress", "from typing import TYPE_CHECKING"]
        return "\n".join(header + [line for part in parts for line in part]) + "\n"

    def module(self, name):
        definitions = [
            lambda: ["X = 1"],
            lambda: ["def work():", *self.body()],
            lambda: ["def wrap(f):", *self.body(), "    return f"],
            lambda: ["class Base:", "    def run(self):", *indented(self.body())],
        ]
        others = [lambda: self.statement(may_call=True)] * self.random.choice([0, 1, 1, 2, 2])
        if self.random.random() < 0.1:
            others.append(lambda: [f"from {self.random.choice(MODULES)} import *"])
        return self.file(name if name in PACKAGES else name.rpartition(".")[0], definitions + others)

    def project(self):
        files = {path_of(module): self.module(module) for module in MODULES}
        for script in SCRIPTS:
            files[script] = self.file("", [lambda: self.statement(may_call=True)] * 2)
        return files


def run_in_this_process(folder, script, switches):
    started = []

    def watch(event, arguments):
        if event == "exec" and arguments[0].co_filename.startswith(folder):
            started.append(os.path.relpath(arguments[0].co_filename, folder))

    os.environ.clear()
    os.environ.update({switch: "1" for switch in switches})
    sys.dont_write_bytecode = True
    sys.path.insert(0, folder)
    sys.addaudithook(watch)
    path = os.path.join(folder, script)
    try:
        with open(path) as file:
            exec(compile(file.read(), path, "exec"), vars(types.ModuleType("__main__")))
    except Exception as error:
        frames = [frame for frame in traceback.extract_tb(error.__traceback__) if frame.filename.startswith(folder)]
        return type(error).__name__, [f"{os.path.relpath(f.filename, folder)}:{f.lineno}" for f in frames], started
    return None, [], started


def really_run(folder, script, switches=()):
    """Returns the error's name or None, its stack, and the files in the order that they started."""
    reading, writing = os.pipe()
    child = os.fork()
    if child == 0:
        try:
            os.write(writing, repr(run_in_this_process(os.path.abspath(folder) + "/", script, switches)).encode())
        finally:
            os._exit(0)
    os.close(writing)
    with open(reading) as pipe:
        answer = ast.literal_eval(pipe.read())
    os.waitpid(child, 0)
    return answer


def read_report(folder, script, report):
    """Returns the same three things as really_run."""
    error = re.search(r"^  (\w+Error): ", report, re.M)
    stack = re.findall(rf"^  {folder}/(\S+:\d+) ", report, re.M)
    order = re.search(r"^  Load order: (.*)", report, re.M)[1].split(", ")
    return error and error[1], stack, [script if module == "__main__" else path_of(module) for module in order]


def check(folder, script, has_switches, report):
    """Returns the kind of case that this was, and fails if the report is wrong."""
    verdict = report.split("\n")[0].partition(": ")[2]
    rehearsed = read_report(folder, script, report)
    assert len(set(rehearsed[2])) == len(rehearsed[2]), "a module started twice"
    is_failure = verdict not in ("ok", "may break")

    if has_switches:
        if is_failure:
            for switches in [(), ("ON",), ("OFF",), ("ON", "OFF")]:
                assert really_run(folder, script, switches)[0], f"it works with {switches}"
        return f"with switches: {verdict}"

    real = really_run(folder, script)
    if "a second time" in report:
        assert len(set(real[2])) < len(real[2]), "Python loads nothing twice"
        assert not is_failure or real[0], "it works"
        return "loaded twice"

    assert is_failure == bool(real[0]) and rehearsed == real, f"Python gives {real}"
    return verdict


def main(first_seed=0, count=600):
    cases = []
    for seed in range(first_seed, first_seed + count):
        folder, has_switches = f"case{seed}", seed % 3 == 0
        for path, text in Writer(seed, has_switches).project().items():
            os.makedirs(os.path.dirname(f"{folder}/{path}"), exist_ok=True)
            with open(f"{folder}/{path}", "w") as file:
                file.write(text)
        cases += [(folder, script, has_switches) for script in SCRIPTS]

    scripts = [f"{folder}/{script}" for folder, script, _ in cases]
    result = subprocess.run([os.environ["PROGRAM"], "--order", ".", *scripts], capture_output=True, text=True)
    assert (result.returncode, result.stderr) == (1, ""), result.stderr

    kinds = collections.Counter()
    for case, report in zip(cases, re.split(r"\n(?=\S)", result.stdout), strict=True):
        try:
            kinds[check(*case, report)] += 1
        except AssertionError as reason:
            kinds["wrong"] += 1
            print(f"{report}\nWRONG: {reason}\n")

    print(dict(kinds))
    assert not kinds["wrong"]
    assert min(kinds["ok"], kinds["broken cycle"]) >= len(cases) // 20, "the cases are too one-sided"


main(*map(int, sys.argv[1:]))
