#!/usr/bin/env python3
"""Compares $PROGRAM with Python on scripts that keep a function in a list, a dict or an object.

Usage: kept_functions.py [SEED [COUNT]]

Each script keeps the function in some way, may call it from there, and then does something that
the function may have had a say in. A script that works may not be said to fail, and one that breaks
a cycle may not be "ok". If the function wasn't called, or had no say, the verdict has to be Python's.
"""
import collections
import dataclasses  # Loaded once here, and not by each real run.
import logging
import random
import sys

from harness import expect, map_in_parallel, run_with_and_without_commands, write_files
from projects import Launch
from real_runs import really_run

LEAST_CASES = 30  # Of each kind.

FILES = {
    "a.py": "import b\nX = 1",
    "b.py": "from a import X",
    "cfg.py": "ON = False\nSAFE = True\ndef handler(): pass",
    "chain.py": "import link",
    "link.py": "import b",
    "idle.py": "import sys\ndef unused():\n    import b\nif __name__ == '__main__': unused()",
    "front.py": "from idle import unused as start",
    "setup.py": "import cfg\ncfg.DB = 1",
    "ops/__init__.py": "",
    "ops/job.py": "class Job:\n    def __init__(self): self.step()\n    def step(self):\n        import b",
}

HEADER = """\
import cfg, collections, dataclasses, functools, importlib, logging, ops, sys, types
def unused():
    import b
def wrapped(f):
    def wrapper(*args): return f(*args)
    return wrapper
"""

# How the script ends, with the bodies that have a say in that.
ENDINGS = {
    "import a": [
        "import b", "import chain", "from b import X", "importlib.import_module('b')", "__import__('B'.lower())",
        "unused()", "import idle; idle.unused()", "from front import start; start()", "from ops.job import Job; Job()",
    ],
    "cfg.DB": [
        "cfg.DB = 1", "setattr(cfg, 'DB', 1)", "setattr(cfg, 'db'.upper(), 1)", "vars(cfg).update(DB=1)",
        "import cfg as c; c.DB = 1", "m = cfg; m.DB = 1", "import setup", "sys.modules['cfg'].DB = 1",
    ],
    "from link import DB": ["import link; link.DB = 1"],
    "DB": ["global DB; DB = 1", "globals()['DB'] = 1"],
    "ops.job": ["import ops.job", "from ops import job", "importlib.import_module('ops.' + 'job')"],
    "if cfg.ON: import a": ["setattr(cfg, 'ON', True)", "cfg.ON = True", "cfg.__dict__['ON'] = True"],
    "if cfg.SAFE: import a": ["setattr(cfg, 'SAFE', False)", "for m in [cfg] * 2: setattr(m, 'SAFE', False)"],
    "if cfg.handler: import a": ["cfg.handler = None"],
}

HARMLESS_BODIES = [
    "pass", "import json", "import idle", "import front", "import ops.job as _", "cfg.OTHER = 1", "cfg.X = 1",
    "setattr(cfg, 'OTHER', 1)", "logging.getLogger().debug('')", "X = DB = 1", "if False: import b",
]

# Each of these defines `load`.
DEFINITIONS = [
    "def load(*_):\n    BODY",
    "def load(*_): helper()\ndef helper():\n    BODY",
    "@wrapped\ndef load(*_):\n    BODY",
    "def helper():\n    BODY\nload = lambda *_: helper()",
    "def load(*_):\n    def inner():\n        BODY\n    inner()",
    "class Helper:\n    def step(self):\n        BODY\ndef load(*_): Helper().step()",
    "def helper():\n    BODY\nINNER = [helper]\ndef load(*_): INNER[0]()",
]

DB = "class Db:\n    def open(self): self.connect()\n    def connect(self): load()\n"
HOOK = "@dataclasses.dataclass\nclass Hook:\n    run: object\n"

# A way to keep it, and the ways to call it from there.
FROM_LIST = ["for hook in H: hook()", "H[0]()", "[hook() for hook in H]", "next(iter(H))()", "first, *_ = H; first()"]
FROM_DICT = ["H['db']()", "H.get('db')()", "H.pop('db')()", "for hook in H.values(): hook()"]
KEEPERS = {
    "H = [load]": FROM_LIST,
    "H = load, dict": FROM_LIST,
    "H = [*[], load]": FROM_LIST,
    "H = []; H.append(load)": FROM_LIST,
    "H = []; H += [load]": FROM_LIST,
    "H = [load for _ in 'x']": FROM_LIST,
    "H = list(load for _ in 'x')": FROM_LIST,
    "H = collections.deque(); H.append(load)": FROM_LIST,
    "H = [functools.partial(load, 1)]": FROM_LIST,
    "def pack(*hooks): return hooks\nH = pack(load)": FROM_LIST,
    "def each(): yield load\nH = list(each())": FROM_LIST,
    "H = [load if sys.argv else None]": FROM_LIST,
    "hook = None\nif sys.argv: hook = load\nH = [hook]": FROM_LIST,
    "H = {load}": ["H.pop()()"],
    "H = {'db': load}": FROM_DICT,
    "H = {**{}, 'db': load}": FROM_DICT,
    "H = dict(db=load)": FROM_DICT,
    "H = {}; H['db'] = load": FROM_DICT,
    "H = {}; H.setdefault('db', load)": FROM_DICT,
    "H = {name: load for name in ['db']}": FROM_DICT,
    "def pack(**hooks): return hooks\nH = pack(db=load)": FROM_DICT,
    "H = types.SimpleNamespace(run=load)": ["H.run()", "run = H.run; run()", "getattr(H, 'RUN'.lower())()"],
    "class App: pass\nH = App(); H.run = load": ["H.run()"],
    "class App: pass\nH = App(); setattr(H, 'RUN'.lower(), load)": ["H.run()"],
    HOOK + "H = Hook(load)": ["H.run()"],
    HOOK.replace("object", "object = dataclasses.field()") + "H = Hook(run=load)": ["H.run()"],
    HOOK + "H = [Hook(run=load)]": ["H[0].run()"],
    "H = collections.namedtuple('Hook', 'run')(load)": ["H.run()"],
    DB + "H = [Db()]": ["for db in H: db.open()"],
    DB + "H = [Db().open]": FROM_LIST,
    DB + "dbs = [Db()]; H = [dbs[0].open]": FROM_LIST,
    DB + "def connect():\n    if sys.argv: return Db()\nH = [connect()]": ["H[0].open()", "getattr(H[0], 'open', None)()"],
    DB + "H = {'db': Db}": ["H['db']().open()"],
    DB + "class App:\n    def __init__(self): self.db = Db()\nH = App()": ["H.db.open()", "getattr(H.db, 'OPEN'.lower())()", "db = H.db; db.open()"],
    DB + "    def __new__(cls): return super().__new__(cls)\nH = [Db()]": ["H[0].open()"],
    DB + "    @property\n    def rows(self): self.connect(); return []\nH = [Db()]": ["H[0].rows.clear()"],
    DB + "    def __getattr__(self, _): return self.connect\nH = [Db()]": ["H[0].anything()"],
    DB + "class App: db = Db()": ["App.db.open()", "App().db.open()"],
    "class Db:\n    def __enter__(self): load()\n    def __exit__(self, *_): pass\nH = [Db()]": ["with H[0]: pass"],
}

# These aren't calls through what the script has kept.
OTHER_CALLS = [
    "pass", "print(end='')", "logging.getLogger(__name__).debug('')", "sys.argv[0].strip().split()", "', '.join([])",
    "rows = []; rows.append(1)", "collections.namedtuple('Point', 'x')(1)", "functools.singledispatch(id)(1)",
    "class Plain:\n    def __init__(self): super().__init__()\nPlain()", "with open(__file__) as file: file.read()",
]


class Case:
    def __init__(self, chance):
        ending, keeper = chance.choice(list(ENDINGS)), chance.choice(list(KEEPERS))
        has_say = chance.random() < 0.7
        body = chance.choice(ENDINGS[ending] if has_say else [body for body in HARMLESS_BODIES if ending not in body])

        # NOTES.md lets any call that isn't followed do these, wherever the function is.
        is_called = chance.random() < 0.8 or body in ("global DB; DB = 1", "cfg.ON = True")
        call = chance.choice(KEEPERS[keeper] if is_called else OTHER_CALLS)
        self.is_in_doubt = has_say and is_called

        start = "\n".join([HEADER, chance.choice(DEFINITIONS).replace("BODY", body), keeper, chance.choice(OTHER_CALLS), ""])
        self.call_line = start.count("\n") + 1
        self.code = f"{start}{call}\n{ending}"
        self.has_condition = ending.startswith("if ")


def check_case(folder, case, report):
    """Returns the kind of case that it was."""
    error = really_run("cases", Launch(f"{folder}/main.py", None, [f"{folder}/"])).error
    real = "ok" if not error else "broken cycle" if error.name == "X" else "fails, but not because of a cycle"
    try:
        if not case.is_in_doubt:
            expect(report.verdict, real, "the verdict")
            return f"no doubt: {real}"

        assert real in ("ok", "broken cycle"), f"the case has a mistake: {error}"
        expect(report.verdict, "may break" if "import a" in case.code.split("\n")[-1] else "ok", "the verdict")
        if report.verdict == "may break" and not case.has_condition:
            assert f"depends on {folder}/main.py:{case.call_line}: " in report.text, "it depends on the call"
        return f"in doubt: {real}"
    except AssertionError as reason:
        print(f"{case.code.removeprefix(HEADER)}\n{report.text}\nWRONG: {reason}\n", flush=True)
        return "wrong"


def main(seed=0, count=1500):
    chance = random.Random(seed)
    cases = {f"case{number}": Case(chance) for number in range(count)}
    for folder, case in cases.items():
        write_files(f"cases/{folder}", FILES | {"main.py": case.code})

    scripts = [f"cases/{folder}/main.py" for folder in cases]
    reports = run_with_and_without_commands("--order", "cases", *scripts).reports
    expect(len(reports), count, "the number of reports")
    kinds = collections.Counter(map_in_parallel(check_case, cases, cases.values(), reports, chunksize=50))

    print(dict(sorted(kinds.items())))
    assert not kinds["wrong"] and len(kinds) == 5 and min(kinds.values()) >= LEAST_CASES


if __name__ == "__main__":
    main(*map(int, sys.argv[1:]))
