import ./samples { at_risk, broken_at, in_cycle, outcome_of, verdict_of }

test "a branch that's known not to run is skipped" {
  expect in_cycle(
    each(
      "from typing import TYPE_CHECKING\nif TYPE_CHECKING: a.LATE",
      "import typing as t\nif t.TYPE_CHECKING: a.LATE",
      "if __name__ == '__main__': a.LATE",
      "DEBUG = False\nif DEBUG: a.LATE",
      "x = None\nx is not None and a.LATE",
      "1 or a.LATE",
      "a.LATE if '' else 2",
      "while 0: a.LATE",
      "for x in []: a.LATE",
      "assert a.EARLY, a.LATE",
    )
  ) == "ok"
}

test "a branch that's known to run is rehearsed" {
  expect in_cycle(
    each(
      "if __name__ != '__main__': a.LATE",
      "if a.LATE: pass",
      "(x := 1) and x and a.LATE",
      "while True: a.LATE",
      "for m in (None, a): m and m.LATE",
    )
  ) == broken_at([2])
  expect verdict_of("## main.py\nif __name__ == '__main__': x")
    == "fails: NameError __main__.x at main.py:1"
}

test "code that only may run is a risk, and never a broken cycle" {
  expect in_cycle(
    each(
      "if input(): a.LATE",
      "input() or a.LATE",
      "1 < 0 < a.LATE",
      "if 1 == 2: a.LATE",
      "while input(): a.LATE",
      "for x in input(): a.LATE",
    )
  ) == at_risk([2])
  expect in_cycle("match input():\n  case [x, *y]: x, y, a.LATE") == at_risk([3])
  expect in_cycle("for x in [1]:\n  if input(): continue\n  a.LATE") == at_risk([4])
  expect in_cycle("if input(): unicode") == "ok"
}

test "a certain failure is reported over an earlier risk" {
  expect in_cycle("if input(): a.LATE\na.LATE") == broken_at([3])
  expect in_cycle("for x in input():\n  break\na.LATE") == broken_at([4])
}

test "a name that may be defined isn't missing" {
  expect in_cycle(each("if input(): a.LATE = 1\na.LATE", "x = 1\nif input(): del x\nx")) == "ok"
}

test "a value that may have changed is no longer relied on" {
  expect in_cycle("x = True\nif input(): x = False\nif x: a.LATE") == at_risk([4])
  expect in_cycle("x = False\nfor _ in input():\n  if x: a.LATE = 1\n  x = True\na.LATE") == "ok"
}

test "uncertain code relies on the values that it has set itself, and no other code does" {
  expect in_cycle("m = None\nif input():\n  import a as m\n  m.LATE") == at_risk([5])
  expect in_cycle("f = None\nif input():\n  def f(): a.LATE\n  f()") == at_risk([5, 4])
  after = each("else: m.LATE", "m.LATE", "  if input(): m = None\n  m.LATE")
  expect in_cycle("m = None\nif input():\n  m = a\n{after}") == "ok"
}

test "a module that only may be imported is only a risk" {
  files = "## main.py\nif input(): import a\n## a.py\nimport b\nX = 1\n## b.py\nfrom a import X"
  expect verdict_of(files) == "may: ImportError a.X at main.py:1 a.py:1 b.py:1"
}

test "a module that may really be loaded later may define other names then" {
  files = """
    ## main.py
    import settings
    if input(): import a
    settings.ON = True
    from a import X
    ## settings.py
    ON = False
    ## a.py
    import settings
    if settings.ON: X = 1
    """
  expect verdict_of(files) == "ok"
  expect verdict_of(files.replace("if input(): ", "")) == "fails: ImportError a.X at main.py:4"
}

test "a definition that may not run doesn't surely hide a builtin or an inherited method" {
  expect in_cycle("if input():\n  def open(): a.LATE\nopen()") == at_risk([4, 3])

  base = "class B:\n  def f(self): pass\n"
  expect in_cycle(base + "class C(B):\n  if input():\n    def f(self): a.LATE\nC().f()")
    == at_risk([7, 6])
}

// The verdict for a script whose cycle works if a is loaded first, and breaks if b is.
fn entering_cycle(script: Str) -> Text {
  verdict_of(
    "## main.py\n{script}\n## a.py\nX = 1\nfrom b import Y\n## b.py\nfrom a import X\nY = 1"
  )
}

test "an import that may not happen doesn't hide a cycle that breaks without it" {
  expect entering_cycle(
    each(
      "if input(): import a\nelse: import b",
      "if input(): import a\nimport b",
      "for _ in input(): import a\nimport b",
    )
  ) == "may: ImportError b.Y at main.py:2 b.py:1 a.py:2"
  expect entering_cycle("if input(): import a\nelse: import a\nimport b") == "ok"
}

test "several imports are left out together, and too many orders are noted" {
  expect entering_cycle("if input(): import a\nif input(): import a\nimport b")
    == "may: ImportError b.Y at main.py:3 b.py:1 a.py:2"

  count = each(5, 6)
  var script = "## main.py\n", modules = ""
  for i in 0..count {
    script.add("if input(): import a{i}\n")
    modules.add("## a{i}.py\nimport b{i}\n## b{i}.py\nimport a{i}\n")
  }

  for i in 0..count { script.add("import b{i}\n") }
  outcome = outcome_of(script + modules)
  expect outcome.verdict is :ok
    and outcome.notes.any(note => note.remark is :too_many_orders) == (count == 6)
}

test "loops inside loops come to an end" {
  var code = "if input():\n"
  for depth in 1..=15 {
    code.add("{" ".repeat(depth)}for _ in (0, 1, 2, 3, 4, 5, 6, 7, 8, 9):\n")
  }

  expect in_cycle(code + " ".repeat(16) + "a.EARLY") == "ok"
}

table Nest | opening: Str                               | closing: Str {
  listed   | "for _ in (0, 1, 2, 3, 4, 5, 6, 7, 8, 9):" | "pass"
  endless  | "while True:"                              | "pass"
  unknown  | "while input():"                           | "pass"
  branch   | "if input():"                              | "else: pass"
  attempt  | "try:"                                     | "finally: pass"
  context  | "with input():"                            | "pass"
  function | "def f():"                                 | "f(); f(); f()"
}

// A class comes after every few, since Python lets only 20 blocks nest in one scope.
test "any two statements can nest deeply, and what's inside is still reached" {
  nests = [each(Nest.all), each(Nest.all)]
  var code = "a.LATE"
  for depth in 0..60 {
    nest = nests[depth % 2]
    (opening, closing) = if depth % 10 == 9 {
      ("class C:", "pass")
    } else {
      (nest.opening, nest.closing)
    }

    code = "{opening}\n {code.replace("\n", "\n ")}\n{closing}"
  }

  expect in_cycle("if input():\n {code.replace("\n", "\n ")}")
    .starts_with("may: AttributeError a.LATE")
}
