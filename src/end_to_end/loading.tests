// What's followed as a script loads, and when that's certain.
import server/scenarios { CommandResult }
import ./runs { module_cycle, run_in }

test "a decorator and a default argument are needed as their function is defined" with scenarios {
  files = """
    ## ops/__init__.py
    ## ops/jobs.py
    from ops import alerts
    def retry(f):
        return f
    ## ops/alerts.py
    from ops import jobs
    @jobs.retry
    def page():
        pass
    ## ops/db.py
    HOST = "db"
    from ops import pool
    PORT = 5432
    ## ops/pool.py
    from ops import db
    def size():
        return db.PORT
    def connect(host=db.HOST, port=db.PORT):
        pass
    ## decorator.py
    import ops.jobs
    ## default.py
    import ops.db
    ## works.py
    import ops.alerts, ops.pool
    """
  stdout = """
    decorator.py: broken cycle
      decorator.py:1   __main__    import ops.jobs
      ops/jobs.py:1    ops.jobs    from ops import alerts
      ops/alerts.py:2  ops.alerts  @jobs.retry
      AttributeError: ops.jobs is half-loaded, and hasn't defined retry yet.
      Defined so far: nothing
      retry is defined at ops/jobs.py:2.
    default.py: broken cycle
      default.py:1   __main__  import ops.db
      ops/db.py:2    ops.db    from ops import pool
      ops/pool.py:4  ops.pool  def connect(host=db.HOST, port=db.PORT):
      AttributeError: ops.db is half-loaded, and hasn't defined PORT yet.
      Defined so far: HOST
      PORT is defined at ops/db.py:3.
    works.py: ok

    """
  expect run_in(files, "work") == CommandResult { exit_code: 1, stdout }
}

test "a name can be missed by import *, or be a submodule that's still loading" with scenarios {
  files = """
    ## star.py
    import conf, hosts
    hosts.first()
    ## conf.py
    USER = "ops"
    import hosts
    PORT = 22
    ## hosts.py
    from conf import *
    def first():
        return USER, PORT
    ## sub.py
    import ops.jobs
    ## ops/__init__.py
    ## ops/jobs.py
    import ops.alerts
    ## ops/alerts.py
    import ops.jobs
    QUEUE = ops.jobs
    """
  stdout = """
    star.py: broken cycle
      star.py:2   __main__       hosts.first()
      hosts.py:3  hosts.first()  return USER, PORT
      NameError: conf was half-loaded at the import * in hosts.py:1, and hadn't defined PORT yet.
      Defined so far: USER
      PORT is defined at conf.py:3.
    sub.py: broken cycle
      sub.py:1         __main__    import ops.jobs
      ops/jobs.py:1    ops.jobs    import ops.alerts
      ops/alerts.py:2  ops.alerts  QUEUE = ops.jobs
      AttributeError: ops.jobs is half-loaded, so ops has no attribute jobs yet.

    """
  expect run_in(files, "work work/star.py work/sub.py") == CommandResult { exit_code: 1, stdout }
}

test "a name that another module has deleted is missing" with scenarios {
  files = """
    ## run.py
    import a
    ## a.py
    X = 0
    import b
    X = 1
    ## b.py
    import a
    del a.X
    from a import X
    """
  stdout = """
    run.py: broken cycle
      run.py:1  __main__  import a
      a.py:2    a         import b
      b.py:3    b         from a import X
      ImportError: a is half-loaded, and hasn't defined X yet.
      Defined so far: nothing
      X is defined at a.py:3.

    """
  expect run_in(files, "work work/run.py") == CommandResult { exit_code: 1, stdout }
}

test "a submodule isn't loaded if its package's __getattr__ answers for it" with scenarios {
  files = """
    ## run.py
    from p import m
    ## p/__init__.py
    def __getattr__(name):
        if name == "m":
            return 1
        raise AttributeError(name)
    ## p/m.py
    import a
    """
  expect run_in(module_cycle + files, "work work/run.py")
    == CommandResult { stdout: "run.py: ok\n" }
}

test "a cycle is broken after a module has imported libraries into its globals" with scenarios {
  files = """
    ## run.py
    import compat
    import a
    ## compat.py
    for name in ("json", "csv"):
        globals()[name] = __import__(name)
    """
  stdout = """
    run.py: broken cycle
      run.py:2  __main__  import a
      a.py:1    a         import b
      b.py:1    b         from a import X
      ImportError: a is half-loaded, and hasn't defined X yet.
      Defined so far: nothing
      X is defined at a.py:2.

    """
  expect run_in(module_cycle + files, "work work/run.py") == CommandResult { exit_code: 1, stdout }
}

test "a loop goes on to its next item after continue" with scenarios {
  script = """
    import importlib
    for name in ["b", "a"]:
        if name == "b":
            continue
        importlib.import_module(name)
    """
  stdout = """
    run.py: broken cycle
      run.py:5  __main__  importlib.import_module(name)
      a.py:1    a         import b
      b.py:1    b         from a import X
      ImportError: a is half-loaded, and hasn't defined X yet.
      Defined so far: nothing
      X is defined at a.py:2.

    """
  expect run_in("{module_cycle}## run.py\n{script}", "work work/run.py")
    == CommandResult { exit_code: 1, stdout }
}

test "nothing is imported after code that can only exit" with scenarios {
  both_sides = """
    import os, sys
    if os.environ.get("QUIET"):
        sys.exit(0)
    else:
        print("retired")
        sys.exit(0)
    """
  script = each(both_sides, "while True:\n  if input() == 'q': exit()")
  expect run_in("{module_cycle}## run.py\n{script}\nimport a\n", "work work/run.py")
    == CommandResult { stdout: "run.py: ok\n" }
}

test "a condition on a comprehension is one that only a real run knows" with scenarios {
  files = """
    ## check.py
    hosts = \{h for h in ("web", "db")}
    if not hosts:
        raise ValueError("no hosts")
    import b
    ## ping.py
    import sys
    hosts = [h.strip() for h in sys.argv[1:]]
    if not hosts:
        sys.exit("no hosts")
    import a
    ## ports.py
    import sys
    ports = \{h: 22 for h in sys.argv[1:]}
    if ports:
        import a
    """
  stdout = """
    check.py: ok
    ping.py: broken cycle
      ping.py:5  __main__  import a
      a.py:1     a         import b
      b.py:1     b         from a import X
      ImportError: a is half-loaded, and hasn't defined X yet.
      Defined so far: nothing
      X is defined at a.py:2.
    ports.py: may break
      ports.py:4  __main__  import a
      a.py:1      a         import b
      b.py:1      b         from a import X
      ImportError: a is half-loaded, and hasn't defined X yet.
      Defined so far: nothing
      X is defined at a.py:2.
      Whether it happens depends on ports.py:3: if ports:

    """
  expect run_in(module_cycle + files, "work") == CommandResult { exit_code: 1, stdout }
}

test "a cycle only may break after a call that may have loaded one of its modules" with scenarios {
  files = """
    ## run.py
    def load():
        import b
    HOOKS = [load]
    for hook in HOOKS:
        hook()
    import a
    """
  stdout = """
    run.py: may break
      run.py:6  __main__  import a
      a.py:1    a         import b
      b.py:1    b         from a import X
      ImportError: a is half-loaded, and hasn't defined X yet.
      Defined so far: nothing
      X is defined at a.py:2.
      Whether it happens depends on run.py:5: hook()

    """
  expect run_in(module_cycle + files, "work work/run.py") == CommandResult { stdout }
}

test "a name that a kept function could supply isn't missing, and other cycles stay broken"
    with scenarios {
  files = """
    ## cfg.py
    ## name.py
    import cfg
    def load():
        cfg.DB = 1
    HOOKS = [load]
    for hook in HOOKS:
        hook()
    print(cfg.DB)
    ## other.py
    def unused():
        import b
    def load():
        import json
    HOOKS = [load]
    for hook in HOOKS:
        hook()
    import a
    """
  stdout = """
    name.py: ok
    other.py: broken cycle
      other.py:8  __main__  import a
      a.py:1      a         import b
      b.py:1      b         from a import X
      ImportError: a is half-loaded, and hasn't defined X yet.
      Defined so far: nothing
      X is defined at a.py:2.

    """
  expect run_in(module_cycle + files, "work work/name.py work/other.py")
    == CommandResult { exit_code: 1, stdout }
}

test "a method of a kept object may have run, but a library's isn't one of those" with scenarios {
  files = """
    ## app.py
    import logging
    class Db:
        def open(self):
            import b
    class App:
        def __init__(self):
            self.db = Db()
            self.log = logging.getLogger()
    ## logs.py
    from app import App
    App().log.info("start")
    import a
    ## opens.py
    from app import App
    App().db.open()
    import a
    """
  stdout = """
    logs.py: broken cycle
      logs.py:3  __main__  import a
      a.py:1     a         import b
      b.py:1     b         from a import X
      ImportError: a is half-loaded, and hasn't defined X yet.
      Defined so far: nothing
      X is defined at a.py:2.
    opens.py: may break
      opens.py:3  __main__  import a
      a.py:1      a         import b
      b.py:1      b         from a import X
      ImportError: a is half-loaded, and hasn't defined X yet.
      Defined so far: nothing
      X is defined at a.py:2.
      Whether it happens depends on opens.py:2: App().db.open()

    """
  expect run_in(module_cycle + files, "work") == CommandResult { exit_code: 1, stdout }
}

test "a cached function isn't run again, and an ExitStack only may swallow an error"
    with scenarios {
  files = """
    ## cached.py
    import functools
    @functools.cache
    def load(name):
        if READY:
            import a
    READY = False
    load("db")
    READY = True
    load("db")
    ## quiet.py
    import os
    from contextlib import ExitStack, suppress
    with ExitStack() as stack:
        if os.environ.get("QUIET"):
            stack.enter_context(suppress(ImportError))
        import a
    """
  stdout = """
    cached.py: ok
    quiet.py: may break
      quiet.py:6  __main__  import a
      a.py:1      a         import b
      b.py:1      b         from a import X
      ImportError: a is half-loaded, and hasn't defined X yet.
      Defined so far: nothing
      X is defined at a.py:2.
      Whether it happens depends on quiet.py:3: with ExitStack() as stack:

    """
  expect run_in(module_cycle + files, "work") == CommandResult { stdout }
}
