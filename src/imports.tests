import ./outcome { HalfLoaded }
import ./samples { broken_at, in_cycle, outcome_of, verdict_of }

test "the same cycle works from one script and breaks from another" {
  files = """
    ## one.py
    import a
    ## two.py
    import b
    ## a.py
    X = 1
    from b import Y
    ## b.py
    from a import X
    Y = 2
    """
  expect verdict_of(files, "one.py") == "ok"
  expect verdict_of(files, "two.py") == "cycle: ImportError b.Y at two.py:1 b.py:1 a.py:2"
}

test "a half-loaded module has the names that it has defined so far" {
  expect in_cycle(each("", "a.EARLY", "from a import EARLY", "a.__file__", "a.LATE = 2\na.LATE"))
    == "ok"
  expect in_cycle(each("x = [a.LATE]", "a.LATE += 1", "m = a; m.LATE", "a.LATE.x = 1"))
    == broken_at([2])
  expect in_cycle("x = (1,\n  a.LATE)") == broken_at([3])
}

test "a name that no cycle hides isn't blamed on one" {
  expect in_cycle("a.TYPO") == "fails: AttributeError a.TYPO at main.py:1 a.py:2 b.py:2"
  expect verdict_of("## main.py\ny = x\nx = 1") == "fails: NameError __main__.x at main.py:1"
  expect verdict_of("## main.py\nx = len\ndel x\nx") == "fails: NameError __main__.x at main.py:3"
}

// Where a is said to define X, which b needs while a waits for it, or else "no cycle".
fn blamed_line(code_of_a: Str) -> Text {
  files = "## main.py\nimport a\n## a.py\n{code_of_a}\n## b.py\nfrom a import X"
  :fails_at(finding) = outcome_of(files).verdict else return "no failure"
  :too_early(_, HalfLoaded { definition: some(place), .. }) = finding.problem else return "no cycle"
  "{place.file}:{place.line}"
}

test "a cycle isn't blamed for a name that the module would never go on to define" {
  expect blamed_line(
    each(
      "X = 1\ndel X\nimport b",
      "DEBUG = False\nif DEBUG: X = 1\nimport b",
      "import typing, b\nif typing.TYPE_CHECKING: from c import X",
      "import b\nif __name__ == '__main__': X = 1",
      "import b\nif __name__ != '__main__': pass\nelse: X = 1",
      "import b\nif False: X = 1",
    )
  ) == "no cycle"
}

test "the definition that's shown is the next that may run" {
  expect blamed_line("X = 1\ndel X\nimport b\nX = 2\nX = 3") == "a.py:4"
  expect blamed_line("import b\nif TYPE_CHECKING: X = 1\nelse: X = 2") == "a.py:3"
  expect blamed_line("X = (\n  __import__('b'))") == "a.py:1"
  expect blamed_line("for late in (0, 1):\n  if late: X = 1\n  import b") == "a.py:2"
  expect blamed_line("def f():\n  global X\n  X = 1\nimport b\nf()") == "a.py:3"
}

test "a script does go on to define what's under its main guard" {
  files = "## main.py\nimport a\nif __name__ == '__main__': X = 1\n## a.py\nfrom __main__ import X"
  expect verdict_of(files) == "cycle: ImportError __main__.X at main.py:1 a.py:1"
}

test "initializers load first, and each module loads once" {
  files = """
    ## main.py
    import p.q.m, p.q.m, os.path
    from p.q import m
    ## p/__init__.py
    from . import n
    ## p/n.py
    import p
    ## p/q/__init__.py
    ## p/q/m.py
    from .. import n
    """
  expect outcome_of(files).modules.order == ["__main__", "p", "p.n", "p.q", "p.q.m"]
  expect verdict_of(files) == "ok"
}

fn in_package(code: Str) -> Text {
  verdict_of("## main.py\nimport p.a\n## p/__init__.py\n## p/a.py\nimport p.b\n## p/b.py\n{code}")
}

test "a submodule that's loading can be imported, but isn't yet an attribute of its package" {
  expect in_package(each("from p import a", "from . import a", "import p.a as a", "import p.a"))
    == "ok"
  expect in_package("import p.a\np.a") == "cycle: AttributeError p.a at main.py:1 p/a.py:1 p/b.py:2"
}

test "an import that can't be resolved fails" {
  expect in_package("import p.c") == "fails: ModuleNotFoundError p.c at main.py:1 p/a.py:1 p/b.py:1"
  expect in_package("from .. import c")
    == "fails: ImportError no parent at main.py:1 p/a.py:1 p/b.py:1"
  expect verdict_of("## main.py\nimport space.elsewhere\n## space/here.py") == "ok"
}

test "a script in a package is started after its initializer" {
  files = "## p/__init__.py\nfrom .a import X\nY = 1\n## p/a.py\nfrom p import Y\n## p/cli.py"
  expect verdict_of(files, "p/cli.py") == "cycle: ImportError p.Y at p/__init__.py:1 p/a.py:1"
}

test "a script that's imported by its own name is another module" {
  files = "## main.py\nfrom a import X\nY = 1\n## a.py\nfrom main import Y\nX = 1"
  expect verdict_of(files) == "cycle: ImportError a.X at main.py:1 a.py:1 main.py:1"
  expect outcome_of(files).modules.order == ["__main__", "a", "main"]
}

test "a file that doesn't parse only matters if it's loaded" {
  expect verdict_of("## main.py\nimport a\n## a.py\ndef (") == "cannot read a.py at main.py:1"
  expect verdict_of("## main.py\n## a.py\ndef (") == "ok"
}

test "a file that doesn't parse is never ok, whatever surrounds its import" {
  code = each(
    "try: import a\nexcept: pass",
    "def f():\n  try: import a\n  finally: return\nf()",
    "import contextlib\nwith contextlib.suppress(BaseException): import a",
    "if input(): import a",
    "try: import yaml\nexcept ImportError: import a",
    "__import__(input())\nimport a",
    "def __getattr__(name): import a\nfrom __main__ import x",
  )
  expect outcome_of("## main.py\n{code}\n## a.py\ndef (").verdict is :cannot_read(_, "a.py", _)
}

test "a script that doesn't parse is never ok, whatever its package does" {
  initializer = each("", "import __main__", "exit()")
  files = "## __main__.py\n## p/__init__.py\n{initializer}\n## p/cli.py\ndef ("
  expect verdict_of(files, "p/cli.py") == "cannot read p/cli.py at "
}

test "a package that imports __main__ doesn't keep the script from being rehearsed" {
  files = "## __main__.py\n## p/__init__.py\nimport __main__\n## p/cli.py\nimport a\n## a.py\ndef ("
  expect verdict_of(files, "p/cli.py") == "cannot read a.py at p/cli.py:1"
}

test "a chain of imports that's deeper than Python allows ends the rehearsal" {
  var files = "## main.py\nimport m0\n"
  for i in 0..1_000 { files.add("## m{i}.py\nimport m{i + 1}\n") }
  expect verdict_of(files) == "too deep"
}

test "a plain folder that's named like a library doesn't hide the library's names" {
  code = each(
    "import docker\ndocker.from_env()",
    "from docker import errors",
    "import docker.types as t",
  )
  expect verdict_of("## main.py\n{code}\n## docker/entrypoint.py") == "ok"
}

test "import as goes through each package, which may have failed" {
  files = """
    ## main.py
    try: import p.q
    except NameError: pass
    import p.q.e as e
    ## p/__init__.py
    ## p/q/__init__.py
    from . import e
    typo
    ## p/q/e.py
    """
  expect verdict_of(files) == "fails: ImportError p.q at main.py:3"
}

test "a file in src doesn't hide the standard library from a script that's outside it" {
  files = "## main.py\nimport src.logging\n## src/logging.py\nimport logging\nlogging.getLogger()"
  expect verdict_of(files) == "ok"
}

fn needing_submodule(rest_of_package: Str) -> Text {
  verdict_of("""
    ## main.py
    import p
    ## p/__init__.py
    from . import a
    {rest_of_package}
    ## p/a.py
    import p
    p.m
    ## p/m.py
    ## p/other.py
    import p.m
    """)
}

test "a cycle is blamed for a package's submodule only if something would import that" {
  stack = "AttributeError p.m at main.py:1 p/__init__.py:1 p/a.py:2"
  expect needing_submodule(each("from .m import *", "import p.m", "from . import other"))
    == "cycle: {stack}"
  expect needing_submodule(each("", "if TYPE_CHECKING: import p.m")) == "fails: {stack}"
}

test "a module has the methods of every module" {
  expect in_cycle(each("a.__dir__()", "a.__getattribute__('EARLY')", "from a import __repr__"))
    == "ok"
}
