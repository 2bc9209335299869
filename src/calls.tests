import ./samples { at_risk, broken_at, in_cycle, verdict_of }

test "a function that's called during loading is rehearsed" {
  expect in_cycle(
    each(
      "def f(): a.LATE\nf()",
      "f = lambda: a.LATE\nf()",
      "def f(m): m.LATE\nf(a)",
      "def f(x, *, m=None): m.LATE\nf(1, m=a)",
      "def f(m=a): m.LATE\nf()",
      "def f(g): a.LATE\n@f\ndef g(): pass",
      "def f(eager=False): eager and a.LATE\nf(); f(True)",
    )
  ) == broken_at([3, 2])
}

test "results and enclosing variables are followed" {
  expect in_cycle("def f(): return a\nf().LATE") == broken_at([3])
  expect in_cycle("def f(m):\n  return lambda g: m.LATE\n@f(a)\ndef g(): pass") == broken_at([4, 3])
}

test "a function that isn't called never causes a failure" {
  expect in_cycle(
    each(
      "def f(): a.LATE\ndef g(): f()",
      "def f(): a.LATE\nimport atexit\natexit.register(f)",
      "def keep(g): return g\n@keep\ndef f(): a.LATE",
      "def wrap(g): return lambda: g()\n@wrap\ndef f(): a.LATE",
      "def f(): yield a.LATE\nf()",
      "async def f(): a.LATE\nf()",
      "def f(): a.LATE\ndef f(): pass\nf()",
      "def f():\n  return\n  a.LATE\nf()",
      "x = (a.LATE for _ in [1])",
    )
  ) == "ok"
}

test "a local hides a module of the same name" {
  expect in_cycle(
    each(
      "def f(a): a.LATE\nf(input())",
      "def f(m=a): m.LATE\nf(*input())",
      "def f(*a): a.LATE\nf()",
      "[a.LATE for a in input()]",
      "def f():\n  x: a.LATE = 1\nf()",
    )
  ) == "ok"
}

test "what follows a return that may be taken is only a risk" {
  expect in_cycle("def f():\n  if input(): return\n  a.LATE\nf()") == at_risk([5, 4])
  expect in_cycle("def f():\n  for _ in input(): return\n  a.LATE\nf()") == at_risk([5, 4])
  expect in_cycle("def f():\n  if input(): return\nf()\na.LATE") == broken_at([5])
}

test "a comprehension runs at once, in its own scope" {
  expect in_cycle("[a.LATE for _ in (1, 2)]") == broken_at([2, 2])
  expect in_cycle("(x for x in a.LATE)") == broken_at([2])
  expect in_cycle("\{x: a.LATE for x in input() if x}") == at_risk([2, 2])
  expect in_cycle("[(y := x) for x in input()]\ny") == "ok"
}

test "a comprehension that can't raise an error leaves the rest of a try certain" {
  expect in_cycle("try:\n  [x for x in (1, 2)]\n  a.LATE\nexcept KeyError: pass") == broken_at([4])
}

test "a half-loaded module's function may need that module's later names" {
  files = "## main.py\nimport a\n## a.py\ndef f(): X\nimport b\nX = 1\n## b.py\nimport a\na.f()"
  expect verdict_of(files) == "cycle: NameError a.X at main.py:1 a.py:2 b.py:2 a.py:1"
}

test "an import inside main is rehearsed when main is called" {
  files = """
    ## main.py
    def main():
      import a
    if __name__ == '__main__': main()
    ## a.py
    from b import Y
    X = 1
    ## b.py
    from a import X
    """
  expect verdict_of(files) == "cycle: ImportError a.X at main.py:3 main.py:2 a.py:1 b.py:1"
}

fn with_setter(calls: Str) -> Text {
  setter = "def setup():\n  global X\n  X = 1"
  verdict_of("## main.py\nimport a\n## a.py\n{setter}\n{calls}\n## b.py\nfrom a import X")
}

test "a function defines a global when it's called, and it's a risk if it only may have been" {
  expect with_setter("setup()\nimport b") == "ok"
  expect with_setter("for f in [setup] * 2: f()\nimport b")
    == "may: ImportError a.X at main.py:1 a.py:5 b.py:1"
  expect with_setter("for f in [setup] * 2: f()\nX") == "ok"
  expect with_setter("import b\nsetup()") == "cycle: ImportError a.X at main.py:1 a.py:4 b.py:1"
}

test "a call that's certain is followed however many doubtful ones came before" {
  code = "def f(m): m.LATE\ndef g():\n  if input(): {"f(None); ".repeat(200)}\n  f(a)\ng()"
  expect in_cycle(code) == broken_at([6, 5, 2])
  expect in_cycle(code.replace("if input(): ", "") + "\na.LATE") == at_risk([7])
}

test "recursion and calls that multiply come to an end" {
  expect in_cycle("def f(): f()\nf()") == "ok"

  var code = "def f0(): pass\n"
  for i in 1..=60 {
    code.add("def f{i}(): f{i - 1}() if input() else f{i - 1}()\n")
  }

  expect in_cycle(code + "f60()") == "ok"
}

test "a keyword doesn't fill a parameter that only a position can" {
  expect in_cycle("def f(m=None, /, **rest): m and m.LATE\nf(m=a)") == "ok"

  // It's only kept, but any library that's given a generator may run it.
  expect in_cycle("dict(rows=(a.LATE for _ in [1]))") == at_risk([2, 2])
}
