"""Generates code for module b, which runs while module a has EARLY and doesn't yet have LATE."""
from projects import SWITCH, indented

SLOT = "SLOT"  # One of these in each snippet needs a.LATE, and the others do nothing.
UNSEEN = "# It's changed by code that isn't followed."  # So "may break" is a right answer too.
ENDS = "# It may end before it needs the name."
IN_A = "# The rest is in a.py, before it imports b."
IN_P = "# The rest is in p/__init__.py."
IN_M = "# The rest is in p/m.py."


def fill_one_slot(random, lines):
    parts = "\n".join(lines).split(SLOT)
    at = random.randrange(1, len(parts))
    return "None".join(parts[:at]) + "a.LATE" + "None".join(parts[at:])


def hierarchy(random):
    """Classes that override each other's methods, of which the last is used."""
    members = [
        ["def __init__(self): SLOT"],
        ["def __init__(self): SLOT; super().__init__()"],
        ["def __post_init__(self): SLOT"],
        ["def run(self): SLOT"],
        ["def run(self): SLOT; super().run()"],
        ["def run(self): self.__step()", "def __step(self): SLOT"],
        ["def __init__(self, __then=lambda: SLOT): __then(); self.__step()", "def __step(self): SLOT"],
    ]
    decorators = [[], [], ["@dataclass"], ["@dataclass(eq=False)"], ["@dataclass(init=False)"]]
    lines, count = ["from dataclasses import dataclass"], random.randint(2, 5)
    for number in range(count):
        bases = [f"K{random.randrange(number)}"] if number else []
        body = [line for member in random.sample(members, 2) for line in member]
        body += [] if bases else ["def run(self): SLOT"]
        lines += [*random.choice(decorators), f"class K{number}({', '.join(bases)}):", *("    " + line for line in body)]
    return fill_one_slot(random, [*lines, f"K{count - 1}().run()"])


def mixins(random):
    """Classes with several bases, whose methods may pass the call on."""
    roots, count = 3, 7
    lines = [f"class K{number}:\n    def run(self): SLOT" for number in range(roots)]
    for number in range(roots, count):
        bases = sorted(random.sample(range(number), random.randint(1, 3)), reverse=True)
        body = random.choice(["pass", "def run(self): SLOT; super().run()"])
        lines += [f"class K{number}({', '.join(f'K{base}' for base in bases)}):", f"    {body}"]
    return fill_one_slot(random, [*lines, f"K{count - 1}().run()"])


def wrapped(random):
    """A function under each standard decorator that suits it, which may or may not be used."""
    accessors = ["", "@x.setter\ndef x(self, value): SLOT", "@x.deleter\ndef x(self): SLOT"]
    caches = ["@cache", "@lru_cache", *(f"@lru_cache({size})" for size in ["", "8", "None", "maxsize=8", "8, True"])]
    decorators, definition, use = random.choice([
        (["", "@classmethod"], "def __init_subclass__(cls): SLOT", "class D(C): pass"),
        (["", "@staticmethod"], "def __new__(cls): SLOT", "C()"),
        (["@property"], "\n".join(["def x(self): SLOT", *random.sample(accessors, 2)]), "C().x"),
        (["@cached_property"], "def x(self): SLOT", "C().x"),
        (["@staticmethod", "@classmethod"], "def f(*_): SLOT", random.choice(["C.f()", "C().f()"])),
        (caches, "def f(self): SLOT", "C().f()"),
    ])
    body = ["    " + line for line in f"{random.choice(decorators)}\n{definition}".split("\n")]
    header = ["from functools import cache, cached_property, lru_cache", "class C:"]
    return fill_one_slot(random, [*header, *body, random.choice([use, use, "C"])])


def cached(random):
    """Calls of a cached function, whose body needs the late name only if the last of them runs it."""
    sizes = ["", "()", "(None)", "(0)", "(1)", "(maxsize=2)", "(2, True)", f"(maxsize=len('ab'))  {UNSEEN}"]
    decorator = random.choice(["@cache", "@cache", f"@lru_cache{random.choice(sizes)}", f"@lru_cache{random.choice(sizes)}"])
    keys = random.choice([
        ["", "None"], ["'p'", "'q'", "k='p'"], ["1", "2", "0"], ["True", "False"], ["a", "Same", "C"], ["one", "two"],
        ["a", f"os  {UNSEEN}\n"],
        ["'p'", "'p', 'q'"], [f"1.5  {UNSEEN}\n", f"2.5  {UNSEEN}\n"], [f"*['p']  {UNSEEN}\n", "'p'"],
    ])
    calls, clear = random.choice([
        *[([f"f({key})" for key in keys], "f.cache_clear()")] * 4,
        (["one.method()", "two.method()", "C.method(one)"], "one.method.cache_clear()"),
        (["one.value", "two.value"], "del one.value"),
        ([f"Same().method()  {UNSEEN}"], "pass"),
    ])
    steps = [random.choice(calls) for _ in range(random.randint(1, 3))]
    if "value" in calls[0]:
        steps.insert(0, "one.value")  # Or it couldn't be deleted.
    steps.insert(random.randint(1, len(steps)), random.choice(["pass", "pass", clear]))
    at = random.randrange(len(steps))
    steps[at] = random.choice([steps[at]] * 4 + [f"if {SWITCH}: {steps[at]}"] * ("value" not in calls[0]))
    return "\n".join([
        "from functools import cache, cached_property, lru_cache",
        decorator, "def f(*_, k=None): ON and a.LATE",
        "class C:",
        *indented([decorator, "def method(self): ON and a.LATE", "@cached_property", "def value(self): ON and a.LATE"]),
        "class Same(C):",
        *indented(["def __eq__(self, other): return True", "def __hash__(self): return 0"]),
        "one = C(); two = C(); ON = False",
        *steps,
        "ON = True",
        random.choice(calls),
    ])


def signature(random):
    """A call that may pass module a to the one parameter that's used, in any way."""
    def value():
        return random.choice(["a", "None"])

    parameters = [f"{name}={value()}" for name in "xyz"]
    slash, star = sorted(random.randint(0, 3) for _ in range(2))
    declared = [*parameters[:slash], *["/"] * bool(slash), *parameters[slash:star], "*_", *parameters[star:], "**__"]
    arguments = [value() for _ in range(random.randint(0, 2))] + [f"{name}={value()}" for name in random.sample("xyz", 2)]
    used = random.choice("xyz")
    return f"def f({', '.join(declared)}): {used} and {used}.LATE\nf({', '.join(arguments)})"


def manager(random):
    """A class that suits both kinds of with, and a body that's left in any way."""
    return fill_one_slot(random, [
        "import asyncio",
        "class C:",
        "    def __enter__(self): SLOT",
        "    def __exit__(self, *error): SLOT",
        "    async def __aenter__(self): SLOT",
        "    async def __aexit__(self, *error): SLOT",
        "async def f():",
        "    try:",
        f"        {random.choice(['with', 'async with'])} C():",
        f"            {random.choice(['SLOT', 'return', 'raise KeyError'])}",
        "    except KeyError:",
        "        SLOT",
        "asyncio.run(f())",
    ])


def swallower(random):
    """Context managers that are built from each other, and that may swallow the late name's error."""
    lines = ["from contextlib import ExitStack, contextmanager, nullcontext, suppress"]

    def error():
        return random.choice(["AttributeError", "KeyError", "KeyError", "KeyError, Exception"])

    def subclass():
        name, arguments = f"K{len(lines)}", error()
        body, arguments = random.choice([
            ("pass", arguments),
            (f"def __init__(self): super().__init__({arguments})", ""),
            ("def __init__(self, *errors): super().__init__(*errors)", arguments),
            (f"def __init__(self): suppress.__init__(self, {arguments})", ""),
            (f"def __init__(self): self._exceptions = ({arguments},)  {UNSEEN}", ""),
            ("def __exit__(self, *error): super().__exit__(*error)", arguments),
            (f"def __exit__(self, *error): return super().__exit__(*error)  {UNSEEN}", arguments),
        ])
        lines.extend([f"class {name}(suppress):", f"    {body}", f"class Sub{name}({name}): pass"])
        lines.extend([f"with {name}({error()}): pass"] if arguments else [])
        return f"{random.choice(['', 'Sub'])}{name}({arguments})"

    def generator(depth):
        body = random.choice([
            lambda: within("yield", depth),
            lambda: [*within("pass", depth), "yield"],
            lambda: [f"if {SWITCH}:", *indented(within("yield", depth)), "else: yield"],
            lambda: ["with suppress(*errors): yield"],
            lambda: ["def inner():", *indented(within("yield", depth)), "yield from inner()"],
        ])()
        name = f"g{len(lines)}"
        lines.extend(["@contextmanager", f"def {name}(*errors):", *indented(body)])
        return f"{name}({error()})"

    def context(depth):
        ways = [lambda: f"suppress({error()})", lambda: "nullcontext()", subclass]
        return random.choice(ways + [lambda: generator(depth - 1)] * 3 * (depth > 0))()

    def within(line, depth):
        chosen = context(depth)
        entry = f"stack.enter_context({chosen})"
        return random.choice([
            *[[f"with {chosen}:", f"    {line}"]] * 4,
            ["with ExitStack() as stack:", *indented([entry, line])],
            ["with ExitStack() as stack:", *indented([line, entry])],
            ["with ExitStack() as stack:", *indented([entry.replace("enter_context(suppress", "push(suppress"), line])],
            ["with ExitStack() as stack:", *indented([f"if {SWITCH}: {entry}", line])],
            ["with ExitStack() as stack:", *indented([entry, "stack.enter_context(suppress(OSError))", line])],
            ["with ExitStack() as stack:", *indented([entry, random.choice(["stack.close()", "stack.pop_all()"]), line])],
            ["stack = ExitStack()", entry, "with stack.pop_all():", f"    {line}"],
            ["stack = ExitStack()", entry, "with ExitStack():", f"    {line}"],
        ])

    use = within(random.choice(["a.LATE", "a.LATE", f"if {SWITCH}: a.LATE"]), 2)
    return "\n".join(lines + use)


def handler(random):
    """A use of the late name, and code after it that may deal with the error or end the script."""
    def guarded(line):
        return random.choice([line, f"if {SWITCH}: {line}"])

    def ending(*choices):
        return "    " + guarded(random.choice(["pass", "log()", "give_up()", "raise KeyError", *choices]))

    caught = random.choice(["AttributeError", "Exception", "ImportError"])
    handling, final = [f"except {caught}:", ending("raise")], ["finally:", ending()]
    lines = ["try:", "    " + guarded("a.LATE"), *random.choice([handling, handling, final])]

    # A finally that ends the script under a condition would do so with no cycle too, so nothing
    # around it may catch the cycle's error.
    if random.random() < 0.3 and not (final[0] in lines and SWITCH in final[1]):
        lines = ["try:", *("    " + line for line in lines), "except AttributeError:", ending("raise")]
    return "\n".join(["def give_up(): raise SystemExit(1)", "def log(): pass", *lines])


def position(random):
    """Each place in a statement where an expression is evaluated, around each place in an expression."""
    expression = random.choice([
        "{}", "[{}]", "({},)", "{{{}}}", "{{{}: 1}}", "{{1: {}}}", "[*[{}]]", "{{**{{1: {}}}}}", "f'{{{}}}'",
        "f'{{1:{{{} or 1}}}}'", "(y := {})", "(not {})", "({} == 1)", "({} in [])", "[1][{}:]", "[1][::{}]",
        "str({})", "dict(k={})", "({} or 1)", "(1 and {})", "(1 if {} else 2)", "(lambda k={}: k)", "[1 for _ in [{}]]",
    ])
    statement = random.choice([
        "{}", "x = {}", "x: int = {}", "x: {} = 1", "x = []; x += [{}]", "x, z = 1, {}", "dict()[str({})] = 1",
        "del [1][id({}) * 0]", "assert [{}]", "if {}: pass", "while [{}]: break", "for _ in [{}]: pass",
        "with suppress(type({})): pass", "match {}:\n    case _: pass", "def f(): return {}\nf()",
        "def f(): yield {}\nlist(f())", "class C(*[{}][:0]): pass", "class C: x = {}",
        "try: raise KeyError({})\nexcept KeyError: pass",
        "try: raise KeyError from KeyError({})\nexcept KeyError: pass",
        "class E(Exception):\n    def __init__(self): {}\ntry: raise E\nexcept E: pass",
        "class E(Exception):\n    def __init__(self, k): {}\ntry: raise E(1)\nexcept E: pass",
    ])
    needed = random.choice(["a.LATE", "a.LATE", "a.EARLY"])
    return "from contextlib import suppress\n" + statement.format(expression.format(needed))


def passes(random):
    """Loops over literal lists, whose passes may be cut short in any way."""
    def jump():
        statement = random.choice(["continue", "continue", "break", "return"])
        return random.choice([
            [statement], ["try:", f"    {statement}", "finally:", "    SLOT"],
            ["try:", "    raise KeyError", "except KeyError:", f"    {statement}"],
        ])

    def loop(name, inner):
        def test():
            unknown = SWITCH if name == "x" else f"x == 'p' and {SWITCH}"  # Each test of it doubles the real runs.
            return f"if {name} == '{random.choice('pqr')}':" if random.random() < 0.9 else f"if {unknown}:"

        parts = [[test(), *indented(jump())], [test(), "    SLOT"], inner]
        random.shuffle(parts)
        body = [line for part in parts for line in part]
        return [f"for {name} in {random.sample('pqr', 3)}:", *indented(body), *random.choice([[], ["else:", "    SLOT"]])]

    body = loop("x", random.choice([[], loop("y", [])]))
    return fill_one_slot(random, ["def f():", *indented([*body, "if x == 'p': SLOT"]), "f()"])


def dead_end(random):
    """Statements that may or may not let the script get to the late name, by any path."""
    def block(depth, jumps):
        if depth == 0 or random.random() < 0.25:
            return [random.choice(["pass", "sys.exit()", "sys.exit()", "raise SystemExit", "leave()", *jumps])]

        def inner(jumps=jumps):
            return indented(block(depth - 1, jumps))

        # Its second pass always exits, so that a real run ends.
        loop = [f"ticks{depth} = iter([0, 1])", "while True:", f"    if next(ticks{depth}): sys.exit()"]
        return random.choice([
            lambda: [f"if {SWITCH}:", *inner()],
            lambda: [f"if {SWITCH}:", *inner(), "else:", *inner()],
            lambda: [f"if {SWITCH}:", *inner(), f"elif {SWITCH}:", *inner(), "else:", *inner()],
            lambda: [f"match {SWITCH}:", *indented(["case True:", *inner(), "case _:", *inner()])],
            lambda: [*loop, *inner([*jumps, "break", "continue"])],
            lambda: [f"for _ in [1] * ({SWITCH}):", *inner([*jumps, "break", "continue"]), "else:", *inner()],
            lambda: [f"sys.exit() if {SWITCH} else {random.choice(['leave()', 'None'])}"],
            lambda: [f"def f{depth}():", *inner(["return"]), f"f{depth}()"],
            lambda: ["class C:", *inner([])],
            lambda: ["with nullcontext():", *inner()],
            lambda: ["with suppress(SystemExit):", *inner([])],
            lambda: ["try:", *inner(), "finally:", "    pass"],
            lambda: ["try:", *inner([]), "except SystemExit:", "    pass"],
            lambda: [f"try:  {UNSEEN}", *inner([]), "except Exception:", "    pass"],
            lambda: [*block(depth - 1, jumps), *block(depth - 1, [f"{jump}  {UNSEEN}" for jump in jumps])],
        ])()

    header = [ENDS, "import sys", "from contextlib import nullcontext, suppress", "def leave(): sys.exit()"]
    return "\n".join([*header, *block(3, []), "a.LATE"])


def condition(random):
    """Any kind of expression, whose value decides whether the late name is used."""
    def expression(depth):
        if depth == 0:
            return random.choice(["None", "0", "1", "''", "'p'", "1.5", "[]", "()", "a", "f", "C", "C()"])
        items = random.choice(["()", "(1, 2)", "range(0)", "range(2)"])
        return random.choice([
            "[X for _ in ITEMS]", "{str(X) for _ in ITEMS}", "{k: X for k in ITEMS}", "(X for _ in ITEMS)",
            "[k for k in ITEMS if X]", "[X]", "(X,)", "{1: X}", "{str(X)}", "[X][0]", "[*ITEMS]", "f'{a.EARLY}'",
            "(not X)", "(X and X)", "(X or X)", "(X if X else X)", "(X == X)", "(X in ITEMS)", "f(X)", "(lambda: X)",
            "(lambda: X)()", "C().same(X)", "bool(X)", "list(generate(X))", "generate(X)", "asyncio.run(wait(X))",
        ]).replace("ITEMS", items).replace("X", expression(depth - 1), 1).replace("X", expression(0))

    test = random.choice(["value", "not value", "value is None", "value is not None", "value == 'p'"])
    return "\n".join([
        UNSEEN, "import asyncio", "def f(x): return x", "def generate(x): yield x", "async def wait(x): return x",
        "class C:", "    def same(self, x): return x",
        f"value = {expression(random.randint(1, 2))}", f"if {test}: a.LATE",
    ])


def flag(random):
    """A flag that's given a second value in any way, and then decides whether the late name is used."""
    first, second = (random.choice(["True", "False", "None", "'text'"]) for _ in range(2))
    seen = [f"ON = {second}", f"b.ON = {second}", f"setattr(b, 'ON', {second})"]
    unseen = [
        f"globals().update(ON={second})",
        f"names['ON'] = {second}",
        f"exec({f'ON = {second}'!r})",
        f"setattr(b, 'on'.upper(), {second})",
        f"vars(b)['ON'] = {second}",
        f"b.__dict__['ON'] = {second}",
        f"import sys; sys.modules[__name__].ON = {second}",
        f"import string; string.ON = {second}; string.__all__ = ['ON']; from string import *",
        f"def change(_):\n    global ON\n    ON = {second}\nlist(map(change, [1]))",
        f"def change(_): b.ON = {second}\nlist(map(change, [1]))",
    ]
    change = random.choice(seen + [f"{line}  {UNSEEN}" for line in unseen])
    setup = "names = globals()" if change.startswith("names") else ""
    return f"import b\n{setup}\nON = {first}\n{change}\nif {random.choice(['ON', 'b.ON', 'not ON'])}: a.LATE"


def reassigned(random):
    """A variable that's assigned after its module's names were reached, and may be changed before it's used."""
    passing = [
        "pass", "globals()[NAME] = None", "locals()['OTHER'] = 1", "setattr(b, 'other'.upper(), 1)",
        "def change(job): job.OTHER = 1",
    ]
    lasting = [
        "names = globals()", "vars(b).update(OTHER=1)", "b.__dict__['OTHER'] = 1", "exec('OTHER = 1')",
        "sys.modules[__name__].OTHER = 1", "def change(job): job.NAME = 1",
    ]
    harmless = ["pass", "NAME in globals()", "f'{NAME}'", "os.OTHER = 1", "globals()['OTHER'] = NAME", "import json"]
    changes = [
        ("pass", "globals()['NAME'] = 'abc'"),
        ("pass", "globals()['name'.upper()] = 'abc'"),
        ("pass", "globals().update(NAME='abc')"),
        ("pass", "exec('NAME = abc.__name__')"),
        ("pass", "setattr(b, 'name'.upper(), 'abc')"),
        ("abc.NAME = 'abc'", "from abc import *"),
        ("names = globals()", "names['NAME'] = 'abc'"),
        ("names = vars(b)", "names |= {'NAME': 'abc'}"),
        ("update = globals().update", "update(NAME='abc')"),
        ("me = sys.modules[__name__]", "me.NAME = 'abc'"),
        ("me = sys.modules[__name__]", "setattr(me, 'NAME', 'abc')"),
        ("def rename(job): job.NAME = 'abc'", "rename([b][0])"),
        ("def rename(job): job.NAME = 'abc'", "list(map(rename, [b]))"),
        ("def rename(job): job.NAME = 'abc'\njobs = map(rename, [b, b])", "for _ in jobs: break"),
        ("names = globals()", f"names['NAME'] = 'abc'\n    if {SWITCH}: NAME = 'csv'"),
    ]
    reach = random.choice(passing + lasting)
    setup, between = random.choice([
        ("pass", random.choice(harmless)),
        ("pass", "print(end='')" + ("" if reach in passing else f"  {UNSEEN}")),
        tuple(f"{line}  {UNSEEN}" for line in random.choice(changes)),
    ])
    load = random.choice(["__import__(NAME)", "importlib.import_module(NAME)", "pass"])
    return "\n".join([
        "import abc, b, importlib, sys",
        random.choice(["pass", "from string import *"]),
        setup,
        "for NAME in ('json', 'csv'):",
        f"    {between}",
        f"    {load}",
        f"    if NAME == '{random.choice(['csv', 'csv', 'abc'])}': a.LATE",
        f"    {reach}",
    ])


def override(random):
    """A definition, perhaps under a condition, that hides a builtin, a global or an inherited method."""
    def defined(line, indent=""):
        return random.choice([f"{indent}{line}", f"{indent}if {SWITCH}:\n{indent}    {line}"])

    method, use = random.choice([("run", "C().run()"), ("run", "C.run(None)"), ("__init__", "C()")])
    return fill_one_slot(random, random.choice([
        [defined("def id(_): SLOT"), "id(SLOT)"],
        [defined("id = lambda _: SLOT"), "def f(): id(1)", "f()"],
        ["def f(): pass", "class C:", defined("def f(): SLOT", "    "), "    f()"],
        ["def f(): SLOT", "class C:", "    def f(): SLOT", "    f()"],
        ["class B:", f"    def {method}(self): pass", "class C(B):", defined(f"def {method}(self): SLOT", "    "), use],
        ["class C:", defined("def run(self): SLOT", "    "), defined("def other(self): SLOT", "    "), "C()"],
    ]))


def supplier(random):
    """Code in module a that may or may not supply the late name early."""
    name = random.choice(["LATE", "OTHER"])
    setter = f"def change(_):\n    global {name}\n    {name} = 1\n"
    hook = "def __getattr__(name):\n    if {}: return 1\n    raise AttributeError(name=name)"
    seen = [hook.format(f"name == '{name}'"), setter, setter + "change(1)"]
    unseen = [
        hook.format(f"name in ['{name}']"),
        hook.format(f"name.startswith('{name}')"),
        f"import types\ndef __getattr__(name): return getattr(types.SimpleNamespace({name}=1), name)",
        setter + "list(map(change, [1]))",
        setter + "str(1)",
        f"globals()['{name}'] = 1",
        f"exec('{name} = 1')",
    ]
    use = random.choice(["a.LATE", "from a import LATE", "getattr(a, 'LATE')", "from a import *\nLATE"])
    return f"{use}\n{IN_A}\n" + random.choice(seen + [f"{code}  {UNSEEN}" for code in unseen])


def lazy_package(random):
    """A package whose __getattr__ may answer for a submodule, load it, or refuse it."""
    name = random.choice("mmn")
    test = random.choice([
        f"name == '{name}'", f"name in ('x', '{name}')", f"name not in {{'x', '{name}'}}", "True",
        "name in TABLE", f"(name in ADDED  {UNSEEN}\n)",
    ])
    answer = random.choice([
        "return Stub", "print(f'{name} is old', end='', file=io.StringIO()); return Stub",
        "return import_module('.' + name, __name__)", "return import_module(f'{__name__}.{name}')",
        "import p.m; return p.m", "from . import other; return other", "raise AttributeError(name)",
        f"return getattr(types.SimpleNamespace({name}=Stub), name)  {UNSEEN}",
    ])
    hook = ["def __getattr__(name):", f"    if name != 'other' and {test}: {answer}", "    raise AttributeError(name)"]
    use, in_m = random.choice([
        ("from p import m", "a.LATE"),
        ("from p import *", "a.LATE"),
        ("from p import m\nm.VALUE\na.LATE", "VALUE = 1"),
        ("from p import m\nm.VALUE", "VALUE = 1"),
        ("from p import m\nm.run()", "def run(): a.LATE"),
        *[("import p.m", "from p import m\na.LATE")] * ("p.m" not in answer),  # Or it would recurse.
    ])
    return "\n".join([
        use, IN_P, "import io, types", "from importlib import import_module", "__all__ = ['m']",
        f"TABLE = {{'{name}': 1}}; ADDED = ['x']; ADDED.append('{name}')",
        "class Stub:", "    VALUE = 1", "    def run(): pass",
        *random.choice([hook, hook, hook, [f"if {SWITCH}:", *indented(hook)]]), IN_M, in_m,
    ])


def deletion(random):
    """The late name is defined early too, and then may be deleted in any way before it's used."""
    def perhaps(line):
        return random.choice([line, line, f"if {SWITCH}: {line}"])

    name = random.choice(["LATE", "LATE", "EARLY"])
    in_a = random.choice(["pass", "pass", perhaps(f"del {name}")])
    in_b = random.choice([
        perhaps(f"del a.{name}"),
        perhaps(f"m = a; x = 1; del x, [m.{name}]"),
        perhaps(f"delattr(a, '{name}')"),
        f"def drop(m): del m.{name}\n{perhaps('drop(a)')}",
        f"def drop(m): del m.{name}",
        f"del a.{name}\na.{name} = 2",
        "class C:\n    x = property(lambda _: a.LATE, None, lambda _: None)\ndel a.LATE, C().x\na.LATE = 2",
    ])
    use = random.choice(["a.LATE", "from a import LATE", "getattr(a, 'LATE')", "a.__name__"])
    return f"{in_b if in_a == 'pass' else ''}\n{use}\n{IN_A}\nimport os\nLATE = 0\n{in_a}"


def exports(random):
    """An __all__ in module a that's built in any way, and may list the late name."""
    first, second = (random.choice(["['EARLY']", "['LATE']", "[]"]) for _ in range(2))
    built = random.choice([
        f"__all__ = {first} + {second}",
        f"__all__ = [*{first}, *{second}]",
        f"__all__ = sorted({first})",
        f"__all__ = {first}\n__all__ += {second}",
        f"__all__ = {first}\n__all__.extend({second})",
        f"__all__: list = {first}\nif EARLY: __all__ = __all__ + {second}",
    ])
    return f"from a import *\n{IN_A}\n" + random.choice([f"__all__ = {first}", f"{built}  {UNSEEN}"])


# Each generator, and how many times to call it.
FAMILIES = {
    hierarchy: 500, mixins: 500, wrapped: 500, cached: 900, signature: 300, manager: 300, swallower: 900,
    handler: 500, position: 600, passes: 300, dead_end: 800, flag: 300, reassigned: 600, override: 300,
    supplier: 500, lazy_package: 900, deletion: 400, exports: 300, condition: 400,
}
