import ./samples { at_risk, broken_at, in_cycle, outcome_of, verdict_of }

test "getattr needs a name unless it has a default, and hasattr guards one" {
  expect in_cycle("getattr(a, 'LATE')") == broken_at([2])
  expect in_cycle(
    each(
      "getattr(a, 'LATE', None)",
      "getattr(a, input())",
      "if hasattr(a, 'LATE'): a.LATE",
      "setattr(a, 'LATE', 1)\na.LATE",
    )
  ) == "ok"
}

test "a module whose names are set indirectly is only a risk" {
  change = each("setattr(a, input(), 1)", "vars(a).update(LATE=1)", "a.__dict__['LATE'] = 1")
  expect in_cycle("{change}\na.LATE") == at_risk([3])
}

test "a name that may have been defined indirectly isn't missing" {
  change = each(
    "globals()['x'] = 1",
    "exec('x = 1')",
    "import sys; sys.modules[__name__].x = 1",
    "from sys import modules; modules[__name__].x = 1",
    "import builtins; builtins.x = 1",
  )
  expect verdict_of("## main.py\n{change}\nx") == "ok"
}

test "import_module is followed when the name is known" {
  package = "## p/__init__.py\n## p/a.py\nimport p.b\nX = 1\n## p/b.py\nfrom p.a import X"
  call = each("load('p.a')", "load('.a', 'p')", "__import__('p.a')", "for n in ['p.a']: load(n)")
  expect verdict_of("## main.py\nfrom importlib import import_module as load\n{call}\n{package}")
    == "cycle: ImportError p.a.X at main.py:2 p/a.py:1 p/b.py:1"
}

test "after an import of a computed name, nothing is certain" {
  expect in_cycle("import importlib\nimportlib.import_module(input())\na.LATE") == at_risk([4])

  notes = outcome_of("## main.py\n__import__({each("input()", "''", "'.'")})").notes
  expect notes.map(note => note.remark) == [:computed_import]
}

fn with_getattr(name: Str) -> Text {
  verdict_of("""
    ## main.py
    import a
    ## a.py
    def __getattr__(name):
      if name == 'LAZY': return 1
      raise AttributeError(name)
    import b
    LAZY = LATE = 1
    ## b.py
    from a import {name}
    """)
}

test "a module's __getattr__ is asked for a name that's absent" {
  expect with_getattr("LAZY") == "ok"
  expect with_getattr("LATE") == "cycle: ImportError a.LATE at main.py:1 a.py:4 b.py:1"
}

test "a flag that may have been changed indirectly isn't relied on" {
  change = each(
    "from local_settings import *",
    "globals().update(input())",
    "import b; setattr(b, input(), None)",
  )
  expect in_cycle("ON = {each("True", "False")}\n{change}\nif ON: a.LATE") == at_risk([4])
}

// The verdict if b needs a.LATE, which a defines after this code and its import of b.
fn after_in_a(code: Str) -> Text {
  verdict_of(
    "## main.py\nimport a\n## a.py\n{code}\nimport b\nLATE = 1\n## b.py\nfrom a import LATE"
  )
}

test "a __getattr__ that may refuse a name doesn't hide a cycle" {
  hook = "def __getattr__(name):\n  if name in input(): return 1\n  raise AttributeError(name)"
  expect after_in_a(hook) == "may: ImportError a.LATE at main.py:1 a.py:4 b.py:1"
}

test "a global that some function could set doesn't hide a cycle" {
  expect after_in_a("def setup():\n  global LATE\n  LATE = 1\nprint()")
    == "may: ImportError a.LATE at main.py:1 a.py:5 b.py:1"
}

test "a loop that imports each name into globals() doesn't hide a later cycle" {
  body = each(
    "globals()[name] = __import__(name)",
    "print(name); locals()[name] = importlib.import_module(name)",
    "setattr(sys.modules[__name__], name, __import__(name))",
  )
  expect in_cycle("import importlib, sys\nfor name in ('json', 'csv'): {body}\na.LATE")
    == broken_at([4])
}

test "a submodule that's still loading doesn't hide what its package's __getattr__ gives" {
  files = """
    ## main.py
    import p.m
    ## p/__init__.py
    import p.other
    def __getattr__(name):
      if TEST: return p.other
      raise AttributeError(name)
    ## p/other.py
    X = 1
    ## p/user.py
    from p import m
    m.X
    ## p/m.py
    import p.user
    X = 1
    """
  stack = "AttributeError p.m.X at main.py:1 p/m.py:1 p/user.py:2"
  expect verdict_of(files.replace("TEST", "name == 'm'")) == "ok"
  expect verdict_of(files.replace("TEST", "name == 'n'")) == "cycle: {stack}"
  expect verdict_of(files.replace("TEST", "input()")) == "may: {stack}"
}

test "a __getattr__ that keeps doubling a text comes to an end" {
  expect after_in_a("def __getattr__(name):\n  if input(): {"name = name + name; ".repeat(60)}")
    .starts_with("may: ")
}

test "a submodule that only may be loaded can be left out of another order" {
  files = """
    ## main.py
    from p import m
    m.X
    import b
    ## p/__init__.py
    def __getattr__(name):
      if input(): return input()
      raise AttributeError(name)
    ## p/m.py
    from a import X
    ## a.py
    X = 1
    from b import Y
    ## b.py
    from a import X
    Y = 1
    """
  expect verdict_of(files) == "may: ImportError b.Y at main.py:3 b.py:1 a.py:2"
}
