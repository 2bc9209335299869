"""Generates small Python projects that are full of cycles."""
import itertools
import random

MODULES = ["a", "b", "p", "p.c", "p.d", "p.q", "p.q.e"]
PACKAGES = ["p", "p.q"]
SCRIPTS = ["one.py", "two.py", "three.py"]
SWITCHES = ["ON", "OFF"]


def path_of(module):
    return module.replace(".", "/") + ("/__init__.py" if module in PACKAGES else ".py")


def indented(lines):
    return ["    " + line for line in lines]


class Writer:
    """Writes one project. Each module has the same names, in its own order."""

    def __init__(self, seed, has_switches):
        self.random = random.Random(seed)
        self.has_switches = has_switches
        self.numbers = itertools.count()
        self.package = ""

    def reach(self, name):
        """Returns an import, and an expression for that name of a random module."""
        module = self.random.choice(MODULES)
        parent, _, last = module.rpartition(".")
        alias = f"v{next(self.numbers)}"
        ways = [
            (f"import {module}", f"{module}.{name}"),
            (f"import {module} as {alias}", f"{alias}.{name}"),
            (f"import {module} as {alias}", f"getattr({alias}, '{name}')"),
            (f"from {module} import {name} as {alias}", alias),
        ]
        if parent:
            ways.append((f"from {parent} import {last} as {alias}", f"{alias}.{name}"))
        if parent and (self.package + ".").startswith(parent + "."):
            dots = "." * (1 + self.package.count(".") - parent.count("."))
            ways.append((f"from {dots} import {last} as {alias}", f"{alias}.{name}"))
            ways.append((f"from {dots}{last} import {name} as {alias}", alias))
        return self.random.choice(ways)

    def mistake(self):
        """Returns lines that fail whatever the order of loading."""
        statement, expression = self.reach(self.random.choice(["TYPO", "Y"]))
        return self.random.choice([[statement, expression], ["TYPO"], ["import p.nowhere"]])

    def use(self, may_call):
        if self.random.random() < 0.03:
            return self.mistake()

        uses = [
            ("X", []),
            ("X", ["_ = {}"]),
            ("X", ["def _(x={}): pass"]),
            ("X", ["def _(x: {}): pass"]),
            ("X", ["def _(): return {}"]),
            ("X", ["_ = lambda: {}"]),
            ("X", ["_ = [{} for _ in (1, 2)]"]),
            ("X", ["_ = ({} for _ in (1, 2))"]),
            ("X", ["class _:", "    y = {}"]),
            ("Base", ["class _({}): pass"]),
        ]
        if may_call:
            uses += [("work", ["{}()"]), ("Base", ["{}().run()"]), ("wrap", ["@{}", "def _(): pass"])]
        name, lines = self.random.choice(uses)
        statement, expression = self.reach(name)
        return [statement, *(line.format(expression) for line in lines)]

    def statement(self, may_call, depth=0):
        if depth == 2 or self.random.random() < 0.6:
            return self.use(may_call)

        def block():
            return indented(self.statement(may_call, depth + 1))

        tests = ["TYPE_CHECKING", "not TYPE_CHECKING", "__name__ == '__main__'"]
        if self.has_switches:
            tests += [f"'{switch}' in os.environ" for switch in SWITCHES] * 3
        caught = self.random.choice(["ImportError", "AttributeError", "(NameError, ImportError)", "Exception"])
        forms = [
            lambda: [f"if {self.random.choice(tests)}:", *block()],
            lambda: [f"if {self.random.choice(tests)}:", *block(), "else:", *block()],
            lambda: ["for _ in (1, 2):", *block()],
            lambda: ["try:", *block(), f"except {caught}:", "    " + self.random.choice(["pass", "pass", "raise"])],
            lambda: ["try:", *block(), "finally:", "    pass"],
        ]
        if self.has_switches:
            forms.append(lambda: [f"with suppress({caught}):", *block()])
        return self.random.choice(forms)()

    def body(self):
        return indented(self.statement(may_call=False) if self.random.random() < 0.4 else ["X"])

    def file(self, package, parts):
        self.package = package
        parts = [make() for make in parts]
        self.random.shuffle(parts)
        header = ["TYPE_CHECKING = False"]
        if self.has_switches:
            header = ["import os", "from contextlib import suppress", "from typing import TYPE_CHECKING"]
        return "\n".join(header + [line for part in parts for line in part]) + "\n"

    def idle_definition(self):
        """Returns lines that seem to define a name, but that leave an imported module without it."""
        name = self.random.choice(["X", "X", "X", "Y"])
        return self.random.choice([
            ["Y = 1", "del Y"],
            ["if TYPE_CHECKING:", f"    {name} = 1"],
            ["if not TYPE_CHECKING:", "    pass", "else:", f"    {name} = 1"],
            ["if __name__ == '__main__':", f"    {name} = 1"],
        ])

    def module(self, name):
        definitions = [
            lambda: ["X = 1"],
            lambda: ["def work():", *self.body()],
            lambda: ["def wrap(f):", *self.body(), "    return f"],
            lambda: ["class Base:", "    def run(self):", *indented(self.body())],
        ]
        others = [lambda: self.statement(may_call=True)] * self.random.choice([0, 1, 1, 2, 2])
        if self.random.random() < 0.3:
            others.append(self.idle_definition)
        if self.random.random() < 0.15:
            others.append(lambda: [f"from {self.random.choice(MODULES)} import *"])
            if self.random.random() < 0.6:
                definitions[0] = lambda: ["_ = lambda: X"]  # It relies on the star for X.
        return self.file(name if name in PACKAGES else name.rpartition(".")[0], definitions + others)

    def project(self):
        files = {path_of(module): self.module(module) for module in MODULES}
        for script in SCRIPTS:
            files[script] = self.file("", [lambda: self.statement(may_call=True)] * 2)
        return files
