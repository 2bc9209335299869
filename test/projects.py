"""Generates small Python projects that are full of cycles."""
import dataclasses
import enum
import itertools
import random

MODULES = ["a", "b", "p", "p.c", "p.d", "p.q", "p.q.e"]
PACKAGES = ["p", "p.q"]
SCRIPTS_PER_PROJECT = 3
SWITCH = "'ON' in os.environ"  # In a real run, this may go either way each time.


class Style(enum.Enum):
    PLAIN = "uses nothing from outside"
    SWITCHED_USES = "has libraries, and unknown conditions that have no say in what's loaded"
    SWITCHED_IMPORTS = "has libraries, and unknown conditions anywhere"


@dataclasses.dataclass
class Launch:
    """How README.md says that a script is started. A folder is "" or ends with a slash."""
    script: str
    module: str | None  # Its name for `python -m`.
    search_path: list


@dataclasses.dataclass
class Project:
    files: dict
    extra_folders: list
    is_direct: bool
    launches: list


def path_of(module):
    return module.replace(".", "/") + ("/__init__.py" if module in PACKAGES else ".py")


def indented(lines):
    return ["    " + line for line in lines]


class Writer:
    """Writes one project. Each module has the same names, in its own order."""

    def __init__(self, seed, style):
        self.random = random.Random(seed)
        self.style = style
        self.has_switches = style is not Style.PLAIN
        self.numbers = itertools.count()
        self.package = ""

    def reach(self, name):
        """Returns an import, and an expression for that name of a random module."""
        module = self.random.choice(MODULES)
        parent, _, last = module.rpartition(".")
        alias = f"v{next(self.numbers)}"
        ways = [
            (f"import {module}", f"{module}.{name}"),
            (f"import {module} as {alias}", f"{alias}.{name}"),
            (f"import {module} as {alias}", f"getattr({alias}, '{name}')"),
            (f"from {module} import {name} as {alias}", alias),
        ]
        if parent:
            ways.append((f"from {parent} import {last} as {alias}", f"{alias}.{name}"))
        if parent and (self.package + ".").startswith(parent + "."):
            dots = "." * (1 + self.package.count(".") - parent.count("."))
            ways.append((f"from {dots} import {last} as {alias}", f"{alias}.{name}"))
            ways.append((f"from {dots}{last} import {name} as {alias}", alias))
        return self.random.choice(ways)

    def mistake(self):
        """Returns lines that fail whatever the order of loading, or work only by luck."""
        statement, expression = self.reach(self.random.choice(["TYPO", "Y"]))
        forgotten = ["import p", f"p.{self.random.choice(['c', 'd', 'q', 'run'])}"]  # Something else may import it.
        return self.random.choice([[statement, expression], ["TYPO"], ["import p.nowhere"], forgotten])

    def use(self, may_call):
        if self.random.random() < 0.03:
            return self.mistake()

        uses = [
            ("X", []),
            ("X", ["_ = {}"]),
            ("X", ["def _(x={}): pass"]),
            ("X", ["def _(x: {}): pass"]),
            ("X", ["def _(): return {}"]),
            ("X", ["def _(x: int = 1, y=lambda: {0}) -> int: return {0}"]),
            ("X", ["_ = lambda: {}"]),
            ("X", ["_ = [{} for _ in (1, 2)]"]),
            ("X", ["_ = ({} for _ in (1, 2))"]),
            ("X", ["class _:", "    y = {}"]),
            ("Base", ["class _({}): pass"]),
        ]
        if may_call:
            uses += [("work", ["{}()"]), ("Base", ["{}().run()"]), ("wrap", ["@{}", "def _(): pass"])]
        name, lines = self.random.choice(uses)
        statement, expression = self.reach(name)
        return [statement, *(line.format(expression) for line in lines)]

    def switched_use(self):
        """Imports modules whatever happens, and then uses a name of theirs under a condition."""
        modules = [self.random.choice(MODULES) for _ in range(2)]
        aliases = [f"v{next(self.numbers)}" for _ in modules]
        first, second = (f"{alias}.{self.random.choice(['X', 'Base'])}" for alias in aliases)
        return [f"import {module} as {alias}" for module, alias in zip(modules, aliases)] + self.random.choice([
            [f"if {SWITCH}:", f"    {first}"],
            [f"if {SWITCH}:", f"    {first}", "else:", f"    {second}"],
            [f"if {SWITCH}:", "    pass", f"elif {SWITCH}:", f"    {first}", second],
            [f"{SWITCH} and {first}"],
            [f"{first} if {SWITCH} else {second}"],
            [f"while {SWITCH}:", f"    {first}", "    break"],
            [f"for _ in [1] * ({SWITCH}):", f"    {first}"],
            ["def _():", f"    if {SWITCH}:", "        return", f"    {first}", "_()"],
        ])

    def statement(self, may_call, depth=0):
        if depth == 2 or self.random.random() < 0.6:
            return self.use(may_call)

        def block():
            return indented(self.statement(may_call, depth + 1))

        tests = ["TYPE_CHECKING", "not TYPE_CHECKING", "__name__ == '__main__'"]
        if self.style is Style.SWITCHED_IMPORTS:
            tests += [SWITCH] * 6
        caught = self.random.choice(["ImportError", "AttributeError", "(NameError, ImportError)", "Exception"])
        forms = [
            lambda: [f"if {self.random.choice(tests)}:", *block()],
            lambda: [f"if {self.random.choice(tests)}:", *block(), "else:", *block()],
            lambda: ["for _ in (1, 2):", *block()],
            lambda: ["try:", *block(), f"except {caught}:", "    " + self.random.choice(["pass", "pass", "raise"])],
            lambda: ["try:", *block(), "finally:", "    pass"],
        ]
        if self.has_switches:
            forms.append(lambda: [f"with suppress({caught}):", *block()])
        if self.style is Style.SWITCHED_USES:
            forms += [self.switched_use] * 6
        return self.random.choice(forms)()

    def body(self):
        return indented(self.statement(may_call=False) if self.random.random() < 0.4 else ["X"])

    def file(self, package, parts):
        self.package = package
        parts = [make() for make in parts]
        self.random.shuffle(parts)
        header = ["TYPE_CHECKING = False"]
        if self.has_switches:
            header = ["import os", "from contextlib import suppress", "from typing import TYPE_CHECKING"]
        return "\n".join(header + [line for part in parts for line in part]) + "\n"

    def idle_definition(self):
        """Returns lines that seem to define a name, but that leave an imported module without it."""
        name = self.random.choice(["X", "X", "X", "Y"])
        return self.random.choice([
            ["Y = 1", "del Y"],
            ["if TYPE_CHECKING:", f"    {name} = 1"],
            ["if not TYPE_CHECKING:", "    pass", "else:", f"    {name} = 1"],
            ["if __name__ == '__main__':", f"    {name} = 1"],
        ])

    def module(self, name):
        definitions = [
            lambda: ["X = 1"],
            lambda: ["def work():", *self.body()],
            lambda: ["def wrap(f):", *self.body(), "    return f"],
            lambda: ["class Base:", "    def run(self):", *indented(self.body())],
        ]
        others = [lambda: self.statement(may_call=True)] * self.random.choice([0, 1, 1, 2, 2])
        if self.random.random() < 0.3:
            others.append(self.idle_definition)
        if self.random.random() < 0.15:
            others.append(lambda: [f"from {self.random.choice(MODULES)} import *"])
            if self.random.random() < 0.6:
                definitions[0] = lambda: ["_ = lambda: X"]  # It relies on the star for X.
        return self.file(name if name in PACKAGES else name.rpartition(".")[0], definitions + others)

    def script(self, package):
        return self.file(package, [lambda: self.statement(may_call=True)] * 2)

    def project(self):
        """Half of the projects have all of their scripts and modules at the top."""
        root = self.random.choice(["", "", "", "", "src/", "lib/"])
        files = {root + path_of(module): self.module(module) for module in MODULES}
        if not root and self.random.random() < 0.75:
            scripts = {name: self.script("") for name in ["one.py", "two.py", "three.py"]}
            return Project(files | scripts, [], False, [Launch(script, None, [""]) for script in scripts])

        # Namesakes of a module show which folder is searched first.
        for folder in self.random.sample(["", "bin/", "src/", "lib/", "extra/", root + "p/"], 3):
            files.setdefault(folder + "a.py", self.module("a"))
        extra_folders = ["lib/"] if root == "lib/" else []
        extra_folders += [folder for folder in ["extra/"] if f"{folder}a.py" in files]
        self.random.shuffle(extra_folders)
        is_direct = self.random.random() < 0.3

        launches = []
        for module in [None, *self.random.sample(["p.run", "p.__main__", "p.q.run", "p.c", "p.q.e"], 2)]:
            script = root + path_of(module) if module else self.random.choice(["run.py", "bin/run.py"])
            files.setdefault(script, self.script(module.rpartition(".")[0] if module else ""))
            if module and not is_direct:
                launches.append(Launch(script, module, [root, *extra_folders, "", "src/"]))
            else:
                launches.append(Launch(script, None, [script[:script.rfind("/") + 1], *extra_folders, "", "src/"]))
        return Project(files, extra_folders, is_direct, launches)
