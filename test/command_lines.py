#!/usr/bin/env python3
"""Generates tools with subcommands, and compares $PROGRAM --commands with really running each command line.

Usage: command_lines.py [FIRST_SEED [COUNT]]

The reports have to be for just the tool's command lines, in order, and each has to have Python's
verdict, stack and load order. Tools that use click are only tried if it's installed.
"""
import argparse  # Loaded once here, and not by each real run.
import collections
import contextlib
import importlib
import importlib.util
import io
import os
import random
import runpy
import sys
import traceback

from harness import expect, in_fork, map_in_parallel, run_program, write_files
from projects import indented

NAMES = ["up", "db", "sync", "run_all", "Zap", "db_cmd"]
CYCLES = 3  # In each, importing jobs breaks it, unless alerts has come first.
LEAST_REPORTS = 50  # Of each kind, for each library.


class Command:
    def __init__(self, chance, numbers, words=()):
        self.words, self.id = words, f"c{next(numbers)}"
        count = chance.choice([[1, 2, 3], [0, 0, 2], [0, 0, 0, 1], [0]][len(words)])
        self.children = [Command(chance, numbers, (*words, name)) for name in chance.sample(NAMES, count)]

    def all(self):
        return [self, *(each for child in self.children for each in child.all())]


def some_module(chance):
    return f"{chance.choice(['jobs', 'alerts'])}{chance.randrange(CYCLES)}"


def some_import(chance):
    return chance.choice(["pass", f"import ops.{some_module(chance)}", f"import ops.{some_module(chance)}"])


def dispatch(chance, command, dest):
    """Code that acts on the choice among a parser's subcommands."""
    names = [child.words[-1] for child in command.children]
    choice = f"args.{dest}"
    some = chance.sample(names, chance.randint(1, len(names)))
    handlers = "{" + ", ".join(f"{child.words[-1]!r}: run_{child.id}" for child in command.children) + "}"
    modules = {name: some_module(chance) for name in some}
    test = chance.choice([
        f"{choice} == {some[0]!r}", f"{choice} != {some[0]!r}", f"{choice} is None", f"{choice} in {some}",
        f"{choice} not in {tuple(some)}", f"{choice} in {handlers}", f"{choice} and {choice} != {some[0]!r}",
    ])
    lines = chance.choice([
        [f"if {test}: {some_import(chance)}", f"else: {some_import(chance)}"],
        [f"if {test}: parser.error('')", some_import(chance)],
        [f"match {choice}:", *indented(
            f"case {pattern}: {some_import(chance)}" for pattern in [" | ".join(map(repr, some)), "None", "_"]
        )],
        [f"handlers = {handlers}", f"if {choice} is not None: handlers[{choice}](args)"],
        [f"{handlers}.get({choice}, run_{command.id})(args)"],
        ["try: handler = " + f"{handlers}[{choice}]", f"except KeyError: {some_import(chance)}", "else: handler(args)"],
        [f"if {choice} in {some}: importlib.import_module('ops.' + {modules}[{choice}])"],
        [f"if {choice}: importlib.import_module(f'ops.do_{{{choice}}}')"],
    ])
    for child in command.children:
        if child.children:
            lines += [f"if {choice} == {child.words[-1]!r}:", *indented(dispatch(chance, child, child.id))]
    return lines


def argparse_tool(chance, top):
    lines, setup = ["import argparse, importlib"], ["parser = c0 = argparse.ArgumentParser()"]
    for command in top.all():
        lines.append(f"def run_{command.id}(args): {some_import(chance)}")
        if chance.random() < 0.6:
            setup.append(f"{command.id}.set_defaults(func=run_{command.id})")
        if command.children:
            setup.append(f"sub = {command.id}.add_subparsers(dest={command.id!r}, required={chance.random() < 0.3})")
        for child in command.children:
            aliases = chance.choice(["", f", aliases=[{child.id!r}]"])
            setup.append(f"{child.id} = sub.add_parser({child.words[-1]!r}{aliases})")

    setup += [some_import(chance)] * (chance.random() < 0.2)
    setup.append(chance.choice(["args = parser.parse_args(argv)", "args, _ = parser.parse_known_args()"]))
    by_default = ["if hasattr(args, 'func'): args.func(args)"], ["getattr(args, 'func', print)(args)"]
    setup += chance.choice([*by_default, dispatch(chance, top, "c0"), dispatch(chance, top, "c0")])
    return [*lines, "def main(argv=None):", *indented([*setup, some_import(chance)])]


def click_tool(chance, top):
    lines = ["import click"]

    def write(command, owner):
        name = command.words[-1] if owner else "main"
        is_added = owner and chance.random() < 0.3
        options = chance.choice([[], [repr(name)], [f"name={name!r}"]])
        function = command.id if options else name
        options += ["invoke_without_command=True"] * (bool(command.children) and chance.random() < 0.4)
        maker = f"{'click' if is_added or not owner else owner}.{'group' if command.children else 'command'}"
        lines.append(f"@{maker}({', '.join(options)})" if options or chance.random() < 0.7 else f"@{maker}")
        lines.extend(chance.sample(["@click.option('--full')", "@click.pass_context"], chance.randint(0, 2)))
        lines.extend([f"def {function}(*args, **options): {some_import(chance)}", f"{command.id} = {function}"])
        if is_added:
            lines.append(f"{owner}.add_command({command.id}{chance.choice(['', f', {command.id!r}'])})")
        for child in command.children:
            write(child, command.id)

    write(top, None)
    return [*lines, "main = c0"]


def files_of(chance, tool):
    files = {"ops/__init__.py": "", "pyproject.toml": "[project.scripts]\nops = 'ops.cli:main'"}
    files["ops/cli.py"] = "\n".join(tool)
    files["tool.py"] = f"from ops.cli import main\nmain()\n{some_import(chance)}"
    files |= {f"ops/do_{name}.py": some_import(chance) for name in NAMES}
    for number in range(CYCLES):
        files[f"ops/jobs{number}.py"] = f"from ops import alerts{number}\nclass Job: pass"
        files[f"ops/alerts{number}.py"] = f"from ops import jobs{number}\nclass Page(jobs{number}.Job): pass"
    return files


def watch_command_line(folder, program, words):
    """Returns the stack of a broken cycle, the load order, and the words that the library would take next."""
    top, order, offered = os.path.abspath(folder) + "/", [], []
    sys.path[0], sys.argv, sys.dont_write_bytecode = top, [program, *words], True

    def watch(frame, *_):
        code, values = frame.f_code, frame.f_locals
        if code.co_name == "<module>" and code.co_filename.startswith(top):
            order.append(frame.f_globals["__name__"])
        elif code.co_name == "main" and frame.f_globals["__name__"] == "click.core":
            group = values["self"]
            for word in words:
                group = group.commands[word]
            offered[:] = getattr(group, "commands", [])
        elif code.co_name == "parse_known_args" and values["self"].prog.split()[1:] == list(words):
            for action in values["self"]._get_positional_actions():
                offered[:] = {parser.prog.split()[-1] for parser in action.choices.values()}

    stack = []
    sys.settrace(watch)
    try:
        with contextlib.redirect_stdout(io.StringIO()), contextlib.redirect_stderr(io.StringIO()):
            if program == "ops":
                importlib.import_module("ops.cli").main()
            else:
                runpy.run_path(top + program, run_name="__main__")
    except SystemExit:
        pass
    except AttributeError as error:
        assert error.name == "Job"
        frames = [frame for frame in traceback.extract_tb(error.__traceback__) if frame.filename.startswith(top)]
        stack = [f"{frame.filename.removeprefix(top)}:{frame.lineno}" for frame in frames]
    return stack, order, sorted(offered)


def real_reports(folder, program, words=()):
    stack, order, offered = in_fork(watch_command_line, folder, program, words)
    launch = " ".join([program, *words]) + " (ops.cli:main)" * (program == "ops")
    yield launch, "broken cycle" if stack else "ok", stack, order
    for word in offered:
        yield from real_reports(folder, program, (*words, word))


def check_tool(seed, write_tool):
    chance, folder = random.Random(seed), f"{write_tool.__name__}{seed}"
    write_files(folder, files_of(chance, write_tool(chance, Command(chance, iter(range(1000))))))
    output = run_program("--commands", "--order", folder)
    assert "Note: " not in output.text, f"{folder}: {output.text}"

    reports = output.reports
    real = [*real_reports(folder, "tool.py"), *real_reports(folder, "ops")]
    expect([report.launch for report in reports], [each[0] for each in real], f"{folder}'s command lines")
    for report, expected in zip(reports, real):
        expect((report.launch, report.verdict, report.places, report.order), expected, f"{folder}/{report.text}\n")
    expect(output.exit_code, int(any(report.is_failure for report in reports)), f"{folder}'s exit code")
    return [report.verdict for report in reports]


def main(first_seed=0, count=150):
    writers = [argparse_tool]
    if importlib.util.find_spec("click"):
        importlib.import_module("click")
        writers.append(click_tool)

    for write_tool in writers:
        checked = map_in_parallel(check_tool, range(first_seed, first_seed + count), [write_tool] * count)
        kinds = collections.Counter(verdict for tool in checked for verdict in tool)
        print(write_tool.__name__, dict(sorted(kinds.items())))
        assert min(kinds["ok"], kinds["broken cycle"]) >= LEAST_REPORTS


if __name__ == "__main__":
    main(*map(int, sys.argv[1:]))
