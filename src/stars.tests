import ./samples { in_cycle, outcome_of, verdict_of }

test "import * copies only the names that are defined so far" {
  expect in_cycle("from a import *\nEARLY") == "ok"
  expect in_cycle("from a import *\nLATE") == "cycle: NameError a.LATE at main.py:1 a.py:2 b.py:3"
  expect in_cycle("from a import *\nTYPO") == "fails: NameError b.TYPO at main.py:1 a.py:2 b.py:3"
}

test "a name that import * missed is still missing after the cycle has closed" {
  files = """
    ## main.py
    import a, b
    b.f()
    ## a.py
    import b
    X = 1
    ## b.py
    from a import *
    def f(): X
    """
  expect verdict_of(files) == "cycle: NameError a.X at main.py:2 b.py:2"
}

fn with_exports(exports: Str, code: Str) -> Text {
  "## main.py\nfrom p import *\n{code}\n## p/__init__.py\n{exports}\nX = _Y = 1\n## p/m.py"
}

test "__all__ chooses the names, and may load submodules" {
  expect verdict_of(with_exports("__all__ = ['m', '_Y']", "m, _Y")) == "ok"
  expect outcome_of(with_exports("__all__ = ['m']", "")).modules.order == ["__main__", "p", "p.m"]
  expect verdict_of(with_exports("__all__ = ['m']", "X"))
    == "fails: NameError __main__.X at main.py:2"
  expect verdict_of(with_exports("", "_Y")) == "fails: NameError __main__._Y at main.py:2"
  expect verdict_of(with_exports("__all__ = []\n__all__.append('m')", "m, X")) == "ok"
}

test "__all__ needs each of its names at once" {
  files =
    "## main.py\nimport a\n## a.py\n__all__ = ['X']\nimport b\nX = 1\n## b.py\nfrom a import *"
  expect verdict_of(files) == "cycle: AttributeError a.X at main.py:1 a.py:2 b.py:1"
}

test "a name that an initializer will get by import * is half-loaded" {
  files = """
    ## main.py
    import p
    ## p/__init__.py
    from .a import *
    from .b import *
    ## p/a.py
    from p import B
    ## p/b.py
    from p import *
    B = 1
    """
  expect verdict_of(files) == "cycle: ImportError p.B at main.py:1 p/__init__.py:1 p/a.py:1"
}

test "import * from a library may define any name" {
  expect verdict_of("## main.py\nfrom os.path import *\njoin") == "ok"

  files =
    "## main.py\nimport a\n## a.py\nfrom os import *\nimport b\nX = 1\n## b.py\nfrom a import X"
  expect verdict_of(files) == "may: ImportError a.X at main.py:1 a.py:2 b.py:1"
}

test "a name that import * missed may be there if a real run loads the module again" {
  files = """
    ## main.py
    import a
    from b import X
    ## a.py
    try: import b
    except AttributeError: pass
    X = 1
    ## b.py
    from a import *
    import a
    if input(): a.X
    """
  expect verdict_of(files) == "may: ImportError a.X at main.py:2"
  expect verdict_of(files.replace("if input(): a.X", "")) == "cycle: ImportError a.X at main.py:2"
}

test "an __all__ that's added to later may still need a name too early" {
  a = "__all__ = ['X']\n__all__ += ['Y']\nimport b\nX = Y = 1"
  expect verdict_of("## main.py\nimport a\n## a.py\n{a}\n## b.py\nfrom a import *")
    == "may: AttributeError a.X at main.py:1 a.py:3 b.py:1"
}
