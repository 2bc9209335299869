"""Really runs a generated script, and says what Python did."""
import builtins
import dataclasses
import os
import re
import runpy
import sys
import traceback
import types
import warnings

from harness import in_fork


@dataclasses.dataclass
class Frame:
    file: str
    line: int
    module: str
    is_module_body: bool

    def place(self):
        return f"{self.file}:{self.line}"


@dataclasses.dataclass
class Snapshot:
    """One module at one moment."""
    module: str
    file: str
    names: list
    line: int | None  # How far its body has got, or None if that has ended.


@dataclasses.dataclass
class Error:
    kind: str
    stack: list
    name: str | None  # The name or the module that was missing, or None for a relative import's package.
    owner: Snapshot | None  # The module that lacked the name.
    early_stars: list  # A place and a Snapshot for each `import *` of a half-loaded module that fed the owner.


@dataclasses.dataclass
class Run:
    started: list  # The modules, in the order that their bodies started.
    importers: list  # Each frame that was on the stack as one of them started.
    errors: list  # Whether or not they were caught, in order.
    error: Error | None  # The one that ended the run.
    answers: list  # How each unknown condition went.

    def caught(self):
        return [error for error in self.errors if error is not self.error]


class Environment:
    """Stands in for os.environ. Each test of it gets the next of the answers, or else False."""

    def __init__(self, answers):
        self.unused = iter(answers)
        self.given = []

    def __contains__(self, _):
        self.given.append(next(self.unused, False))
        return self.given[-1]

    def get(self, _, default=None):
        """Only libraries call this."""
        return default


class Watcher:
    """Traces the project's code, so as to see each error before any frame has been left."""

    def __init__(self, folder):
        self.folder = folder
        self.started = []
        self.importers = []
        self.errors = {}
        self.early_stars = {}
        self.first_try = None
        self.plain_import = builtins.__import__

    def run(self, uncaught):
        errors = list(self.errors.values())
        return Run(self.started[:], self.importers[:], errors, uncaught and self.errors[uncaught], os.environ.given[:])

    def trace(self, frame, event, argument):
        if not frame.f_code.co_filename.startswith(self.folder):
            return None
        if event == "call" and frame.f_code.co_name == "<module>":
            self.started.append(frame.f_globals["__name__"])
            self.importers += self.stack(frame)[:-1]
        if event == "exception" and isinstance(argument[1], (Exception, SystemExit)) and argument[1] not in self.errors:
            self.errors[argument[1]] = self.describe(argument[1], frame)
        return self.trace

    def watched_import(self, name, globals=None, locals=None, fromlist=(), level=0):
        try:
            module = self.plain_import(name, globals, locals, fromlist, level)
        except Exception as error:
            # `python -m` swallows some of a package's errors, and then imports the package again.
            # A rehearsal loads each module once, so it's compared with the first try.
            if error in self.errors and not self.stack(sys._getframe()):
                self.first_try = self.first_try or self.run(error)
            raise
        if fromlist == ("*",):
            stack = self.stack(sys._getframe())
            source = self.snapshot(vars(module), stack)
            stars = self.early_stars.setdefault(globals["__name__"], [])
            stars += [(stack[-1].place(), source)] if source.line else []
            stars += self.early_stars.get(source.module, [])
        return module

    def stack(self, innermost):
        return [
            Frame(self.path(frame.f_globals), line, frame.f_globals["__name__"], frame.f_code.co_name == "<module>")
            for frame, line in reversed(list(traceback.walk_stack(innermost)))
            if frame.f_code.co_filename.startswith(self.folder)
        ]

    def path(self, scope):
        return os.path.relpath(scope["__file__"], self.folder)

    def snapshot(self, scope, stack):
        module = scope["__name__"]
        line = next((frame.line for frame in stack if frame.is_module_body and frame.module == module), None)
        return Snapshot(module, self.path(scope), [name for name in scope if not name.startswith("__")], line)

    def describe(self, error, frame):
        stack = self.stack(frame)
        if isinstance(error, NameError):
            name, scope = error.name, frame.f_globals
        elif isinstance(error, AttributeError) and isinstance(error.obj, types.ModuleType):
            name, scope = error.name, vars(error.obj)
        elif imported := re.match(r"cannot import name '(\w+)'", str(error)):
            name, scope = imported[1], vars(sys.modules[error.name])
        else:
            return Error(type(error).__name__, stack, getattr(error, "name", None), None, [])
        stars = list(self.early_stars.get(scope["__name__"], []))
        return Error(type(error).__name__, stack, name, self.snapshot(scope, stack), stars)


def run_in_this_process(folder, launch, answers):
    os.environ = Environment(answers)
    sys.dont_write_bytecode = True
    sys.path[:1] = [folder + entry for entry in launch.search_path]
    warnings.simplefilter("ignore")  # Of a module that's imported and then run as the script.

    watcher = Watcher(folder)
    builtins.__import__ = watcher.watched_import
    sys.settrace(watcher.trace)
    try:
        if launch.module:
            runpy.run_module(launch.module, run_name="__main__", alter_sys=True)
        else:
            runpy.run_path(folder + launch.script, run_name="__main__")
    except (Exception, SystemExit) as uncaught:
        return watcher.first_try or watcher.run(uncaught)
    return watcher.first_try or watcher.run(None)


def really_run(folder, launch, answers=()):
    return in_fork(run_in_this_process, os.path.abspath(folder) + "/", launch, answers)


def every_run(folder, launch, fixed=()):
    """Runs the script once for each way that its unknown conditions can go, after the first few that are fixed."""
    run = really_run(folder, launch, fixed)
    yield run
    for at in range(len(fixed), len(run.answers)):
        yield from every_run(folder, launch, [*run.answers[:at], True])
