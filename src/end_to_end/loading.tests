// What's followed as a script loads, and when that's certain.
import server/scenarios { CommandResult }
import ./runs { module_cycle, run_in }

test "a name that another module has deleted is missing" with scenarios {
  files = """
    ## run.py
    import a
    ## a.py
    X = 0
    import b
    X = 1
    ## b.py
    import a
    del a.X
    from a import X
    """
  stdout = """
    run.py: broken cycle
      run.py:1  __main__  import a
      a.py:2    a         import b
      b.py:3    b         from a import X
      ImportError: a is half-loaded, and hasn't defined X yet.
      Defined so far: nothing
      X is defined at a.py:3.

    """
  expect run_in(files, "work work/run.py") == CommandResult { exit_code: 1, stdout }
}

test "a submodule isn't loaded if its package's __getattr__ answers for it" with scenarios {
  files = """
    ## run.py
    from p import m
    ## p/__init__.py
    def __getattr__(name):
        if name == "m":
            return 1
        raise AttributeError(name)
    ## p/m.py
    import a
    """
  expect run_in(module_cycle + files, "work work/run.py")
    == CommandResult { stdout: "run.py: ok\n" }
}

test "a cycle is broken after a module has imported libraries into its globals" with scenarios {
  files = """
    ## run.py
    import compat
    import a
    ## compat.py
    for name in ("json", "csv"):
        globals()[name] = __import__(name)
    """
  stdout = """
    run.py: broken cycle
      run.py:2  __main__  import a
      a.py:1    a         import b
      b.py:1    b         from a import X
      ImportError: a is half-loaded, and hasn't defined X yet.
      Defined so far: nothing
      X is defined at a.py:2.

    """
  expect run_in(module_cycle + files, "work work/run.py") == CommandResult { exit_code: 1, stdout }
}

test "a loop goes on to its next item after continue" with scenarios {
  script = """
    import importlib
    for name in ["b", "a"]:
        if name == "b":
            continue
        importlib.import_module(name)
    """
  stdout = """
    run.py: broken cycle
      run.py:5  __main__  importlib.import_module(name)
      a.py:1    a         import b
      b.py:1    b         from a import X
      ImportError: a is half-loaded, and hasn't defined X yet.
      Defined so far: nothing
      X is defined at a.py:2.

    """
  expect run_in("{module_cycle}## run.py\n{script}", "work work/run.py")
    == CommandResult { exit_code: 1, stdout }
}

test "nothing is imported after code that can only exit" with scenarios {
  both_sides = """
    import os, sys
    if os.environ.get("QUIET"):
        sys.exit(0)
    else:
        print("retired")
        sys.exit(0)
    """
  script = each(both_sides, "while True:\n  if input() == 'q': exit()")
  expect run_in("{module_cycle}## run.py\n{script}\nimport a\n", "work work/run.py")
    == CommandResult { stdout: "run.py: ok\n" }
}

test "a condition on a comprehension is one that only a real run knows" with scenarios {
  files = """
    ## check.py
    hosts = \{h for h in ("web", "db")}
    if not hosts:
        raise ValueError("no hosts")
    import b
    ## ping.py
    import sys
    hosts = [h.strip() for h in sys.argv[1:]]
    if not hosts:
        sys.exit("no hosts")
    import a
    ## ports.py
    import sys
    ports = \{h: 22 for h in sys.argv[1:]}
    if ports:
        import a
    """
  stdout = """
    check.py: ok
    ping.py: broken cycle
      ping.py:5  __main__  import a
      a.py:1     a         import b
      b.py:1     b         from a import X
      ImportError: a is half-loaded, and hasn't defined X yet.
      Defined so far: nothing
      X is defined at a.py:2.
    ports.py: may break
      ports.py:4  __main__  import a
      a.py:1      a         import b
      b.py:1      b         from a import X
      ImportError: a is half-loaded, and hasn't defined X yet.
      Defined so far: nothing
      X is defined at a.py:2.
      Whether it happens depends on ports.py:3: if ports:

    """
  expect run_in(module_cycle + files, "work") == CommandResult { exit_code: 1, stdout }
}

test "a cycle only may break after a call that may have loaded one of its modules" with scenarios {
  files = """
    ## run.py
    def load():
        import b
    HOOKS = [load]
    for hook in HOOKS:
        hook()
    import a
    """
  stdout = """
    run.py: may break
      run.py:6  __main__  import a
      a.py:1    a         import b
      b.py:1    b         from a import X
      ImportError: a is half-loaded, and hasn't defined X yet.
      Defined so far: nothing
      X is defined at a.py:2.
      Whether it happens depends on run.py:5: hook()

    """
  expect run_in(module_cycle + files, "work work/run.py") == CommandResult { stdout }
}

test "a name that a kept function could supply isn't missing, and other cycles stay broken"
    with scenarios {
  files = """
    ## cfg.py
    ## name.py
    import cfg
    def load():
        cfg.DB = 1
    HOOKS = [load]
    for hook in HOOKS:
        hook()
    print(cfg.DB)
    ## other.py
    def unused():
        import b
    def load():
        import json
    HOOKS = [load]
    for hook in HOOKS:
        hook()
    import a
    """
  stdout = """
    name.py: ok
    other.py: broken cycle
      other.py:8  __main__  import a
      a.py:1      a         import b
      b.py:1      b         from a import X
      ImportError: a is half-loaded, and hasn't defined X yet.
      Defined so far: nothing
      X is defined at a.py:2.

    """
  expect run_in(module_cycle + files, "work work/name.py work/other.py")
    == CommandResult { exit_code: 1, stdout }
}
