import ./samples { at_risk, broken_at, in_cycle, outcome_of, verdict_of }

test "a missing name that's caught isn't a failure" {
  handler = each("", "AttributeError", "Exception as e", "(KeyError, AttributeError)")
  expect in_cycle("try: a.LATE\nexcept {handler}: x = 1\nelse: a.LATE\nx") == "ok"
  expect in_cycle("try: from a import LATE\nexcept ImportError: LATE = None\nLATE") == "ok"
  expect in_cycle("try:\n  if input(): a.LATE\nexcept AttributeError: pass") == "ok"
  expect in_cycle("def f():\n  try: a.LATE\n  finally: return\nf()") == "ok"
}

test "a handler for something else doesn't help" {
  handler = each("except ImportError", "except ModuleNotFoundError", "except SystemExit", "finally")
  expect in_cycle("try: a.LATE\n{handler}: pass") == broken_at([2])
}

test "a handler that raises or exits doesn't help" {
  ending = each("raise", "raise e", "raise RuntimeError('no') from e", "import sys; sys.exit(1)")
  expect in_cycle("try: a.LATE\nexcept Exception as e: {ending}") == broken_at([2])
  expect in_cycle("try: input() and a.LATE\nexcept Exception as e: {ending}") == at_risk([2])
}

test "a handler whose class isn't known may help" {
  expect in_cycle("try: a.LATE\nexcept input(): pass") == at_risk([2])
}

test "a tuple of classes can be kept in a variable" {
  code = "ERRORS = (KeyError, AttributeError)\ntry: a.LATE\nexcept ERRORS: pass"
  expect in_cycle(code) == "ok"
    and in_cycle(code.replace("AttributeError", "OSError")) == broken_at([3])
}

test "making an object of a class with no __init__ can't go wrong" {
  expect in_cycle("class C: pass\ntry:\n  C()\n  a.LATE\nexcept KeyError: pass") == broken_at([5])
}

test "a handler is skipped if nothing can go wrong, and the else and finally run" {
  expect in_cycle("try: a.EARLY\nexcept: a.LATE") == "ok"
  expect in_cycle("try: a.EARLY\nexcept: pass\n{each("else", "finally")}: a.LATE") == broken_at([4])
}

test "a library may be missing, so either side of its import may run" {
  expect in_cycle("try: import yaml\nexcept ImportError: a.LATE") == at_risk([3])
  expect in_cycle("try:\n  import winreg\n  a.LATE\nexcept ImportError: pass") == at_risk([4])
  expect in_cycle("try: import yaml\nexcept ImportError: x = 1\nelse: y = 1\nx, y") == "ok"
}

test "nothing is needed after an exit, unless the exit may not happen" {
  expect in_cycle(each("exit()", "raise SystemExit(2)") + "\na.LATE") == "ok"
  expect in_cycle("if input(): exit()\na.LATE") == broken_at([3])
}

test "the script's own exception is reported, unless it's caught" {
  expect verdict_of("## main.py\nimport a\n## a.py\nraise ImportError('gone')")
    == "raises at main.py:1 a.py:1"
  expect in_cycle("try: raise KeyError\nexcept LookupError: x = 1\nx") == "ok"
}

fn with_failed_import(rest_of_a: Str) -> Text {
  a = "try: import b\nexcept ImportError: pass\n{rest_of_a}"
  "## main.py\nimport a\n## a.py\n{a}\n## b.py\nfrom a import X\nY = 1"
}

test "an error is caught across modules, and noted" {
  outcome = outcome_of(with_failed_import("X = 1"))
  expect outcome.verdict is :ok and outcome.notes.map(note => note.remark) == [:caught("a", "X")]
}

test "a risk that would be caught is noted too" {
  outcome = outcome_of(with_failed_import("X = 1").replace("from a", "if input(): from a"))
  expect outcome.verdict is :ok and outcome.notes.map(note => note.remark) == [:caught("a", "X")]
}

test "a module whose load failed isn't started again, and nothing later is certain" {
  retried = with_failed_import("X = 1\nfrom b import Y")
  expect verdict_of(retried) == "ok" and outcome_of(retried).modules.order == ["__main__", "a", "b"]
  expect outcome_of(retried).notes.last()?.remark == :loaded_again("b")
  expect verdict_of(with_failed_import("import b\nX = 1"))
    == "may: ImportError a.X at main.py:1 a.py:1 b.py:1"
}

fn after_caught_cycle(code: Str) -> Text {
  cycle = "## a.py\nimport b\nX = 1\n## b.py\nfrom a import X"
  verdict_of("## main.py\n{code}\n{cycle}\n## c.py")
}

test "a cycle that was caught may break when its module is imported again" {
  first = each("import a", "import yaml; import a", "input() and __import__('a')")
  caught = "try: {first}\nexcept ImportError: pass\n"
  expect after_caught_cycle(caught.repeat(each(1, 2)) + "import a")
    == "may: ImportError a.X at main.py:1 a.py:1 b.py:1"
  expect after_caught_cycle(caught + caught + "import c") == "ok"
}

test "a submodule that may have failed may break again when it's imported by from" {
  files = """
    ## main.py
    import p
    ## p/__init__.py
    try: import yaml, p.m
    except ImportError: pass
    from p import m
    X = 1
    ## p/m.py
    from p import X
    """
  expect verdict_of(files) == "may: ImportError p.X at main.py:1 p/__init__.py:1 p/m.py:1"
}

test "a package that may have failed may break again when its submodule is imported" {
  files = """
    ## main.py
    try: import yaml, p
    except ImportError: pass
    from p.early import Y
    ## p/__init__.py
    from . import early, late
    X = 1
    ## p/early.py
    Y = 1
    ## p/late.py
    from p import X
    """
  expect verdict_of(files) == "may: ImportError p.X at main.py:1 p/__init__.py:1 p/late.py:1"
}

test "a caught cycle doesn't come back once the name has been defined" {
  files = with_failed_import("X = 1\nimport b").replace("try: import b", "try: import yaml, b")
  expect verdict_of(files) == "ok"
  expect verdict_of(files.replace("X = 1\nimport b", "import b\nX = 1"))
    == "may: ImportError a.X at main.py:1 a.py:1 b.py:1"
}

test "a failure isn't certain if an earlier error may have left the same try" {
  files = """
    ## main.py
    import a
    ## a.py
    if input():
      try: import c
      except ImportError: pass
    try: import b
    except ImportError: pass
    X = 1
    ## b.py
    import c
    import a
    a.X
    ## c.py
    from a import X
    """
  expect verdict_of(files) == "may: AttributeError a.X at main.py:1 a.py:4 b.py:3"
}

test "importing a submodule by from also retries a top package that failed" {
  files = """
    ## main.py
    try: import p
    except NameError: pass
    from p.q import e
    ## p/__init__.py
    import p.q
    typo
    ## p/q/__init__.py
    ## p/q/e.py
    """
  expect outcome_of(files).notes.map(note => note.remark) == [:loaded_again("p")]
}

test "python -m retries a package whose failure was caught by the package above it" {
  files = """
    ## p/__init__.py
    try: import p.q
    except ImportError: pass
    X = 1
    ## p/q/__init__.py
    from p import X
    ## p/q/cli.py
    """
  outcome = outcome_of(files, "p/q/cli.py")
  expect outcome.verdict is :ok
    and outcome.notes.map(note => note.remark) == [:caught("p", "X"), :loaded_again("p.q")]
}

test "a cycle isn't ok if its handler may raise it again, or a finally exits" {
  expect in_cycle("try: a.LATE\nexcept AttributeError as e:\n  if e.name != 'yaml': raise")
    == at_risk([2])
  expect in_cycle("try: input() and a.LATE\nexcept AttributeError:\n  if input(): exit(1)")
    == at_risk([2])
  expect in_cycle("try: a.LATE\nfinally: exit(1)") == broken_at([2])
}

test "a raise needs its cause, and makes its exception" {
  expect in_cycle("try: raise KeyError from a.LATE\nexcept KeyError: pass") == broken_at([2])
  expect in_cycle(
    "class E(Exception):\n  def __init__(self): a.LATE\ntry: raise E()\nexcept E: pass"
  ) == broken_at([4, 3])
}

test "code that raises an exception on every side fails, and a cycle that led to it is still blamed" {
  both = "if input(): raise KeyError\nelse: raise OSError"
  expect in_cycle("{both}\na.LATE") == "raises at main.py:1 a.py:2 b.py:2"
  expect in_cycle("{both.replace("raise OSError", "exit()")}\na.LATE") == "ok"
  expect in_cycle("try: a.LATE\nexcept AttributeError:\n  {both.replace("\n", "\n  ")}")
    == broken_at([2])
}

test "an endless loop can still be left by an error that's caught" {
  expect in_cycle("while True:\n  if input(): raise KeyError\na.LATE") == "ok"
  expect in_cycle("try:\n  while True: input()\nexcept EOFError: pass\na.LATE") == broken_at([5])

  exiting = "try:\n  while True:\n    if input(): exit()\nexcept EOFError: pass\n"
  expect in_cycle(exiting + "a.LATE") == at_risk([6])
  expect in_cycle(exiting + "finally: a.LATE") == broken_at([6])
}

test "a break that only a later pass comes to still leaves a loop" {
  steps = "  if a.N == 'c': break\n  a.N = 'c' if a.N == 'b' else 'b'\n"
  expect in_cycle("a.N = 'a'\nwhile True:\n{steps}a.LATE") == broken_at([6])
  expect in_cycle("a.N = 'a'\nwhile True:\n{steps}  if input(): exit()\na.LATE") == at_risk([7])
}

test "a handler that exits on every side doesn't help, but one that runs a loop may" {
  failing = "try: a.LATE\nexcept AttributeError:\n"
  expect in_cycle(failing + "  if input(): exit(1)\n  else: exit(2)\na.LATE") == broken_at([2])
  expect in_cycle(failing + "  while True:\n    if input(): exit()") == at_risk([2])
  expect in_cycle(failing + "  while True: input()") == "ok"
}
