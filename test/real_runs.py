"""Really runs a generated script, and says what Python did."""
import builtins
import dataclasses
import os
import pickle
import re
import runpy
import sys
import traceback


@dataclasses.dataclass
class Frame:
    file: str
    line: int
    module: str
    is_module_body: bool

    def place(self):
        return f"{self.file}:{self.line}"


@dataclasses.dataclass
class Snapshot:
    """One module at one moment."""
    module: str
    file: str
    names: list
    line: int | None  # How far its body has got, or None if that has ended.


@dataclasses.dataclass
class Error:
    kind: str
    stack: list
    name: str  # The name or the module that was missing.
    owner: Snapshot | None  # The module that lacked the name.
    early_stars: list  # A place and a Snapshot for each `import *` of a half-loaded module that fed the owner.


@dataclasses.dataclass
class Run:
    started: list  # The modules, in the order that their bodies started.
    caught: list
    error: Error | None


class Watcher:
    """Traces the project's code, so as to see each error before any frame has been left."""

    def __init__(self, folder):
        self.folder = folder
        self.started = []
        self.errors = {}
        self.early_stars = {}
        self.plain_import = builtins.__import__

    def trace(self, frame, event, argument):
        if not frame.f_code.co_filename.startswith(self.folder):
            return None
        if event == "call" and frame.f_code.co_name == "<module>":
            self.started.append(frame.f_globals["__name__"])
        if event == "exception" and isinstance(argument[1], Exception) and argument[1] not in self.errors:
            self.errors[argument[1]] = self.describe(argument[1], frame)
        return self.trace

    def watched_import(self, name, scope=None, local_scope=None, from_list=(), level=0):
        module = self.plain_import(name, scope, local_scope, from_list, level)
        if from_list == ("*",):
            stack = self.stack(sys._getframe())
            source = self.snapshot(vars(module), stack)
            stars = self.early_stars.setdefault(scope["__name__"], [])
            stars += [(stack[-1].place(), source)] if source.line else []
            stars += self.early_stars.get(source.module, [])
        return module

    def stack(self, innermost):
        return [
            Frame(self.path(frame.f_globals), line, frame.f_globals["__name__"], frame.f_code.co_name == "<module>")
            for frame, line in reversed(list(traceback.walk_stack(innermost)))
            if frame.f_code.co_filename.startswith(self.folder)
        ]

    def path(self, scope):
        return os.path.relpath(scope["__file__"], self.folder)

    def snapshot(self, scope, stack):
        module = scope["__name__"]
        line = next((frame.line for frame in stack if frame.is_module_body and frame.module == module), None)
        return Snapshot(module, self.path(scope), [name for name in scope if not name.startswith("__")], line)

    def describe(self, error, frame):
        stack = self.stack(frame)
        if isinstance(error, NameError):
            name, scope = error.name, frame.f_globals
        elif isinstance(error, AttributeError):
            name, scope = error.name, vars(error.obj)
        elif imported := re.match(r"cannot import name '(\w+)'", str(error)):
            name, scope = imported[1], vars(sys.modules[error.name])
        else:
            return Error(type(error).__name__, stack, error.name, None, [])
        stars = list(self.early_stars.get(scope["__name__"], []))
        return Error(type(error).__name__, stack, name, self.snapshot(scope, stack), stars)


def run_in_this_process(folder, script, switches):
    os.environ.clear()
    os.environ.update({switch: "1" for switch in switches})
    sys.dont_write_bytecode = True
    sys.path[0] = folder

    watcher = Watcher(folder)
    builtins.__import__ = watcher.watched_import
    sys.settrace(watcher.trace)
    error = None
    try:
        runpy.run_path(folder + script, run_name="__main__")
    except Exception as uncaught:
        error = watcher.errors.pop(uncaught)
    return Run(watcher.started, list(watcher.errors.values()), error)


def really_run(folder, script, switches=()):
    reading, writing = os.pipe()
    child = os.fork()
    if child == 0:
        try:
            with open(writing, "wb") as pipe:
                pickle.dump(run_in_this_process(os.path.abspath(folder) + "/", script, switches), pipe)
        except BaseException:
            traceback.print_exc()
        finally:
            os._exit(0)
    os.close(writing)
    with open(reading, "rb") as pipe:
        run = pickle.load(pipe)
    os.waitpid(child, 0)
    return run
