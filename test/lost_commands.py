#!/usr/bin/env python3
"""Checks that $PROGRAM --commands never passes a subcommand that breaks without a word.

Each tool's subcommand `sync` breaks a cycle, as really running it shows. Its parser or group is
imported, carried about and run in every combination of the ways below. The report for `sync` has
to be "broken cycle" or "may break", or else the first one has to note that subcommands weren't
rehearsed. Tools that use click are only tried if it's installed.
"""
import argparse  # Loaded once here, and not by each real run.
import collections
import importlib
import importlib.util
import itertools
import runpy
import sys

from harness import in_fork, map_in_parallel, run_program, write_files

FILES = {"jobs.py": "import alerts\nclass Job: pass", "alerts.py": "import jobs\njobs.Job"}

HEADER = """\
import dataclasses, functools, sys
def logged(f):
    @functools.wraps(f)
    def wrapper(*args, **kwargs): return f(*args, **kwargs)
    return wrapper
@dataclasses.dataclass
class Holder: parser: object
"""

# Each of these gives the result of make() to fill(), and then to run().
CARRIERS = [
    "top = make(); fill(top); run(top)",
    "top = make(); logged(fill)(top); run(top)",
    "top = make(); fill(top); logged(run)(top)",
    "top = make(); logged(fill)(top=top); logged(run)(top=top)",
    "class Tool:\n    @classmethod\n    def build(cls): cls.top = make(); fill(cls.top)\nTool.build(); run(Tool.top)",
    "class Tool:\n    top = None\n    @classmethod\n    def get(cls):\n        if cls.top is None: cls.top = make(); fill(cls.top)\n"
    "        return cls.top\nrun(Tool.get())",
    "class Tool:\n    def __init__(self): self.top = make(); fill(self.top)\n    @logged\n    def main(self): run(self.top)\nTool().main()",
    "@dataclasses.dataclass\nclass Tool: top: object\ntool = Tool(make()); fill(tool.top); run(tool.top)",
    "@dataclasses.dataclass\nclass Tool: top: object\ntop = make(); fill(top); run(Tool(top=top).top)",
    "@dataclasses.dataclass\nclass Tool: top: object\ntop = make(); fill(Tool(top).top); run(top)",
    "@dataclasses.dataclass\nclass Tool: top: object = dataclasses.field(default_factory=make)\ntool = Tool(); fill(tool.top); run(tool.top)",
    "tops = {}; tops['top'] = make(); fill(tops['top']); run(tops['top'])",
    "top = make(); fill(top); tops = []; tops.append(top); run(tops[0])",
    "top = make(); fill(top); run(top if sys.argv else make())",
]

# Each has how the library is imported, and what its names begin with.
ARGPARSE_IMPORTS = [
    ("import argparse", "argparse."),
    ("from argparse import *", ""),
    ("try: import missing as argparse\nexcept ImportError: import argparse", "argparse."),
]
CLICK_IMPORTS = [
    ("import click", "click."),
    ("from click import *", ""),
    ("try: import rich_click as click\nexcept ImportError: import click", "click."),
    ("try: from click import Command, CommandCollection, Group\nexcept ImportError: Group = None", ""),
]

ARGPARSE_FILLS = [
    "top.add_subparsers(dest='command').add_parser('sync').set_defaults(func=sync)",
    "Holder(top.add_subparsers(dest='command').add_parser('sync')).parser.set_defaults(func=sync)",
]
ARGPARSE_RUNS = [f"{reading}\n    {use}" for reading in [
    "args = top.parse_args()",
    "argv = []; argv.extend(sys.argv[1:]); args = top.parse_args(argv)",
    "argv = []\n    for word in sys.argv[1:]: argv.append(word)\n    args, _ = top.parse_known_args(argv)",
    "args = top.parse_args() if len(sys.argv) > 1 else top.parse_args(['-h'])",
    "args = top.parse_args([]) if len(sys.argv) < 2 else top.parse_args()",
    "args, _ = top.parse_known_args() if len(sys.argv) > 1 else top.parse_known_args(['--help'])",
    "if len(sys.argv) > 1: args = top.parse_args()\n    else: args = top.parse_args(['-h'])",
    "if len(sys.argv) < 2: args = top.parse_args([])\n    else: args = top.parse_args()",
    "args = None\n    if len(sys.argv) > 1: args = top.parse_args()",
] for use in [
    "args.func(args)", "getattr(args, 'func', print)(args)", "{'sync': sync}[args.command]()",
    "logged(lambda args: args.func())(args)",
]]

CLICK_FILLS = [
    "top.command()(sync)",
    "top.add_command(LIBCommand('sync', callback=sync))",
    "top.commands['sync'] = LIBCommand('sync', callback=sync)",
    "top.commands.update(sync=LIBCommand('sync', callback=sync))",
    "top.commands = {'sync': LIBCommand('sync', callback=sync)}",
]
CLICK_RUNS = [
    "top()",
    "top.main()",
    "argv = []; argv.extend(sys.argv[1:]); top(argv)",
    "LIBCommandCollection(sources=[top])()",
    "both = LIBCommandCollection(); both.add_source(top); both()",
    "found = []; found.append(top.commands['sync']); LIBGroup(commands=found)()",
    "found = {'x': LIBCommand('x')}; other = LIBGroup(commands=found); found['sync'] = top.commands['sync']; other()",
]


def tools(imports, made, fills, runs):
    for (statement, prefix), carrier, fill, run in itertools.product(imports, CARRIERS, fills, runs):
        functions = f"def sync(*_): import jobs\ndef make(): return LIB{made}()\ndef fill(top): {fill}\ndef run(top):\n    {run}"
        yield f"{HEADER}{statement}\n{functions}\n{carrier}".replace("LIB", prefix)


def missing_name(script):
    sys.path[0], sys.argv, sys.dont_write_bytecode = "tools", [script, "sync"], True
    try:
        runpy.run_path(f"tools/{script}", run_name="__main__")
    except AttributeError as error:
        return error.name


def is_broken(script):
    return in_fork(missing_name, script) == "Job"


def main():
    codes = list(tools(ARGPARSE_IMPORTS, "ArgumentParser", ARGPARSE_FILLS, ARGPARSE_RUNS))
    if importlib.util.find_spec("click"):
        importlib.import_module("click")
        codes += tools(CLICK_IMPORTS, "Group", CLICK_FILLS, CLICK_RUNS)

    scripts = {f"tool{number}.py": code for number, code in enumerate(codes)}
    write_files("tools", FILES | scripts)
    assert all(map_in_parallel(is_broken, scripts, chunksize=50)), "a tool has a mistake"

    reports = {report.launch: report for report in run_program("--commands", "tools").reports}

    kinds = collections.Counter()
    for script, code in scripts.items():
        first, chosen = reports[script], reports.get(f"{script} sync")
        verdict = chosen.verdict if chosen else "no report"
        is_noted = "so they weren't rehearsed" in first.text
        kind = verdict if verdict in ("broken cycle", "may break") else "noted" if is_noted else "wrong"
        if kind == "wrong" or first.is_failure:
            kind = "wrong"
            print(f"{code.removeprefix(HEADER)}\n{first.text}\nWRONG: sync got {verdict}\n")
        kinds[kind] += 1

    print(dict(sorted(kinds.items())))
    assert not kinds["wrong"] and kinds["broken cycle"]


if __name__ == "__main__":
    main()
