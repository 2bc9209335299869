import ./samples { broken_at, in_cycle, verdict_of }

test "base classes, decorators, defaults and annotations are needed at once" {
  expect in_cycle(
    each(
      "class C(a.LATE): pass",
      "class C(metaclass=a.LATE): pass",
      "@a.LATE\nclass C: pass",
      "@a.LATE\ndef f(): pass",
      "def f(x=a.LATE): pass",
      "async def f(*, x=a.LATE): pass",
      "f = lambda x=a.LATE: x",
      "def f(*x: a.LATE): pass",
      "def f() -> a.LATE: pass",
      "x: a.LATE",
    )
  ) == broken_at([2])
}

test "a function's body isn't needed until it's called" {
  expect in_cycle(
    each(
      "def f(): return a.LATE",
      "def f():\n  from a import LATE",
      "def f(x=a.EARLY, *, y: a.EARLY = 1) -> int: return a.LATE",
      "f = lambda: a.LATE",
      "f = lambda x=lambda: a.LATE: a.LATE",
      "class C:\n  def __init__(self): a.LATE",
    )
  ) == "ok"
}

test "annotations that are quoted or postponed aren't evaluated" {
  expect in_cycle("def f(x: 'a.LATE'): pass") == "ok"
  expect verdict_of("## main.py\nfrom __future__ import annotations\ndef f(x: Y): pass\nz: Y = 1")
    == "ok"
}

test "an annotation alone defines nothing" {
  expect verdict_of("## main.py\nx: int\nx") == "fails: NameError __main__.x at main.py:2"
}

test "a class's body runs in a frame and a scope of its own" {
  expect in_cycle("class C:\n  x = 1\n  y = x, a.LATE") == broken_at([2, 4])
  expect in_cycle("class C:\n  a = __qualname__\n  a.LATE") == "ok"
  expect in_cycle("class C:\n  global x\n  x = 1\nx") == "ok"
  expect verdict_of("## main.py\nclass C:\n  x = 1\nx")
    == "fails: NameError __main__.x at main.py:3"
}

test "a class isn't defined until its body has finished" {
  files = "## main.py\nimport a\n## a.py\nclass C:\n  import b\n## b.py\nfrom a import C"
  expect verdict_of(files) == "cycle: ImportError a.C at main.py:1 a.py:1 a.py:2 b.py:1"
}
