# Reviews
Since these reviews, bugs 2 and 4 of the first have been fixed, and so have bugs 1, 3, 5 and 7 of the second. So has
its bug 2, apart from `parse_args(namespace=cfg)` and the loop over `MODULES`. The rest are open.

## 2027-01-09, of commit 5bce74d
### What was tried
The built program was compared with real runs of Python 3.11 and click 8.4.
- About 200 small projects written by hand: loading, exceptions, argparse and click, `--exclude`, links, odd file
  names, and one project inside another. `--exclude` did what the ticket asks in each case.
- 259 copies of 16 real packages, each with one inner import moved to the top of its file. Python blamed a cycle
  in 125, and none of those was "ok". 120 were "broken cycle" with Python's exact stack, and two showed bug 3.
- 28 real packages at once, 1.9 million lines, in 110 s. The three reported failures were real.
- Large inputs, such as 1,000 scripts over 2,000 modules, or 50,000 calls. None took over 5 s, and none panicked.

Folders that can't be listed weren't tried, since this review's user could read everything.

### Bugs, worst first
Unless a case says otherwise, the code is in main.py, the command is `tmp/main . main.py`, and these two files
are beside it, so that `import a` breaks a cycle:

    a.py:  import b
           X = 1
    b.py:  from a import X

**1. A script that's found through a link is rehearsed in the wrong folder.** tools/run.py has
`#!/usr/bin/env python3` and `import a`, and tools/a.py has `X = 1`. Then `ln -s tools/run.py run; tmp/main .`
- Right: `run: ok`. Python searches the folder of the link's target, so `python run` works.
- Seen: `run: broken cycle` through the top's a.py, which Python never loads, and exit code 1. That breaks rule 1.
  The reverse happens too: with the cycle in tools, a link bin/run is "ok", with a note. Naming the link works.

**2. `--commands` can leave out every subcommand with no note.** With `tmp/main --commands . main.py`:

    import argparse, sys
    def sync(args):
        import a
    p = argparse.ArgumentParser()
    p.add_subparsers().add_parser("sync").set_defaults(func=sync)
    argv = []
    argv.extend(sys.argv[1:])
    args = p.parse_args(argv)
    args.func(args)

- Right: `main.py sync: broken cycle`, as `python main.py sync` shows, and as is printed with `argv = list()`.
  At the least, README.md promises a note for subcommands that can't be listed.
- Seen: just `main.py: ok`, and exit code 0.
- The same is seen for a click command `sync` with that body, run by `cmds = []; cmds.append(sync);
  click.Group(commands=cmds)()`, or by `click.CommandCollection(sources=[g])()` where the group g has it.

**3. A cycle isn't blamed if the name would come from a `__getattr__` further down.** main.py has `import ops`,
ops/job.py has `from ops import VERSION`, and ops/\_\_init\_\_.py has:

    from . import job
    def __getattr__(name):
        if name == "VERSION": return 1
        raise AttributeError(name)

- Right: "broken cycle", on ops.VERSION. Python blames the circular import, and with the first line moved to the
  end, the script works.
- Seen: "fails, but not because of a cycle". pydantic gives the same if `from .root_model import RootModel` is put
  at the top of its initializer.

**4. A script is missed if its `"__main__"` test is in a function.** The command is `tmp/main .`, main.py has
`print(1)`, ops/\_\_init\_\_.py is empty, and ops/job.py has:

    def init():
        if __name__ == "__main__":
            import a
    init()

- Right: "broken cycle" for ops/job.py, as `python -m ops.job` shows. README.md says that each file that tests for
  `"__main__"` is taken.
- Seen: just `main.py: ok`, and exit code 0.

**5. Replacing a method on one instance gives wrong verdicts, both ways.**

    class Job:
        def run(self):
            import a
    dry = Job()
    dry.run = print
    Job().run()

- Right: "broken cycle", since the second Job is untouched, and README.md says that methods are followed.
- Seen: "ok", with no note.
- Now give Job `def __init__(self, **hooks): self.__dict__.update(hooks)`, and make `Job(run=print).run()` the only
  use of it. Python exits with 0, and never calls the method. The report is "broken cycle", against rule 3.
  A loop of `setattr(self, k, v)` gives the same.

**6. `importlib.import_module(package="ops", name=".job")` doesn't load ops/job.py,** which has `import a`.
ops/\_\_init\_\_.py is empty.
- Right: "broken cycle", as in Python, or else the note on an import that only a real run can tell.
- Seen: "ok", with no note.

**7. Some exits and exceptions are followed wrongly.** These are rare in real code.

| Input | Python | Seen |
|-|-|-|
| `for name in ["x"]:` around an `if len(sys.argv) > 1` whose two sides both call `sys.exit(0)`, and `import a` after the loop | exits with 0 | broken cycle |
| `try: raise KeyboardInterrupt`, `except Exception: import a`, `except KeyboardInterrupt: pass` | exits with 0 | broken cycle |
| `class Done(SystemExit): pass`, `raise Done(0)` | exits with 0 | fails, but not because of a cycle |
| `from ops import job`, where ops/job.py is empty and the package's `__getattr__` raises its own subclass of AttributeError | exits with 0 | fails, but not because of a cycle |
| `try: import a`, `except ImportError: assert False` | AssertionError | ok, with a note |

### For the owner to decide
README.md or NOTES.md allows each of these, or leaves it open. Each was tried, and could hurt.

**The exit code is 0, though Python ends on a broken cycle:**
- A handler logs the error and does `return 1`, under `sys.exit(main())`. That's "ok", with a note. So is a handler
  that calls click's `ctx.fail`.
- `if "-h" in sys.argv: return` comes before the import in `main()`, or a call such as `logging.info` comes before
  it inside `try … except KeyboardInterrupt`. Both are common, and only "may break". No option makes that fail a merge.
  A call of `locals()` in the half-loaded module's code, or an import that's caught and tried again, does the same.
- The import is behind `self.db.open()`, `JOBS["x"]()`, `functools.partial` or a library's decorator on `main`.
  That's "ok", with no note. So is a click command whose shared options are added by `for o in reversed(OPTS)`.
- A name is defined under an unknown condition before the cycle, and surely after it. That's "ok", with no note,
  though it breaks whenever the condition is false.
- Two files outside every package import each other, and have no `"__main__"` test or shebang. Neither gets a report.
- An inner package is named, as in `tmp/main ops/db`. Its imports of `ops.db.x` are taken for a library's, with no note.
- With `--commands`, these get no report and no note: an argparse alias that takes another branch, Poetry's
  `[tool.poetry.scripts]`, and an installed command whose module is excluded. `vars(args).pop("func")()` is "ok",
  and so is a default subcommand that's run by a second `parse_args(["sync"])`.
- A stray `__init__.py`, a test that imports src, or a script outside the named package hides the cycle. That's "ok",
  with a note. So is `import_module(f"{__name__}.m")`.

**The exit code isn't 0, though Python runs the script:**
- Emacs's lock file `.#main.py`, or macOS's `._main.py`, "can't be rehearsed". `--exclude` can't leave out a file.
- A link to a Python 2 file in an excluded folder gets a report, if the link is elsewhere.
- Vendored code imports a Python 2 file under `if sys.version_info[0] < 3`. A script that loads that code
  "can't be rehearsed", even with `--exclude`. So does one that imports a package through a link to a folder in the project.
- A script is in a namespace package, and is really started as `python -m co.ops.run`, with no co/\_\_init\_\_.py.
  It's rehearsed as `ops.run`, which loads files under two names and can give "broken cycle". With no initializer in
  the script's own folder, its relative imports fail. No option gives the module's name.
- `mock.patch.object` replaces the function that has the import, a stub is put in `sys.modules`, or `os.execv` or
  `ctx.exit()` comes first. Each is "broken cycle".
- A package's module is only a .pyc file. That "fails", with "there's no module".

## 2027-01-09, a second review, of commit 30d8177
The code is as it was for the review above, so its bugs are still open. They aren't repeated here.

### What was tried
The built program was compared with real runs of Python 3.11 and click 8.4.
- About 150 small projects written by hand: conditions, what unfollowed code may change, data folders, links,
  encodings, ways to build a parser, and very long or deep code. Nine encodings were read rightly. A project's own
  ast.py or sitecustomize.py wasn't run, even with `PYTHONPATH` set.
- The standard libraries of Python 2.7, 3.11 and 3.13 as projects, with `--commands`. Nothing panicked. 3.11's showed bug 1.
- 88 real packages, with a script for each module, up to 400 each. Each failure that was also run in Python was real.
- 826 copies of 30 real packages, each with one file's imports shuffled, its `TYPE_CHECKING` block turned on or its
  annotations evaluated. Python ran 604, and none of those was reported to fail. It blamed a cycle in 71: none was "ok",
  and 63 were "broken cycle" with Python's exact stack.
- 3,000 random conditions, with no list, set or dict comprehension. About 400 were decided, and one wrongly, after a `nonlocal` as in bug 2.

Folders that can't be listed still weren't tried, since this review's user could read everything.

### Bugs, worst first
As above, the code is in main.py, the command is `tmp/main . main.py`, and `import a` breaks a cycle:

    a.py:  import b
           X = 1
    b.py:  from a import X

**1. A condition on a comprehension's result is decided as if that were None.**

    import sys
    hosts = [h.strip() for h in sys.argv[1:]]
    if not hosts:
        sys.exit("no hosts")
    import a

- Right: "broken cycle", as `python main.py web` shows, and as is printed for `hosts = list(h.strip() for h in …)`.
  NOTES.md says that both sides of such a condition are rehearsed.
- Seen: "ok", with no note, and exit code 0. Nothing after the `if` is checked, and `--commands` finds no subcommands there.
- It goes wrong both ways, and for set and dict comprehensions too. After `hosts = [h for h in ("web", "db")]`:

| Next line | Python | Seen |
|-|-|-|
| `if hosts: import a` | breaks the cycle | ok |
| `if not hosts: import a` | exits with 0 | broken cycle |
| `if not hosts: raise ValueError` | exits with 0 | fails, but not because of a cycle |

With Python 3.11's standard library as the project, 705 of 973 reports stop at such a `raise`, in `functools.total_ordering`.

**2. Code that isn't followed is taken to have changed nothing, so working scripts fail.**

    def load():
        import b
    HOOKS = [load]
    for hook in HOOKS:
        hook()
    import a

- Right: "ok", or at worst "may break". Python exits with 0, since `load` enters the cycle from the side that works.
- Seen: "broken cycle", and exit code 1, against rule 1. README.md only warns that "ok" says nothing of such code.
  It's the same if `import b` is behind `self.db.open()`.
- Names and values go wrong too, though NOTES.md says that a literal decides nothing once it may have been replaced,
  and that a cycle only "may break" if an unfollowed function may have set the name. With `import cfg` at the top:

| cfg.py | `load`'s body | Last line | Python | Seen |
|-|-|-|-|-|
| empty | `cfg.DB = 1` | `print(cfg.DB)` | exits with 0 | fails, but not because of a cycle |
| `ON = False` | `setattr(cfg, "ON", True)` | `if cfg.ON: import a` | breaks the cycle | ok |

- The first row is "broken cycle" if the module is half-loaded, and defines DB again further down. Other cases:
  - `parse_args(namespace=cfg)` gives cfg an option's name, and using that "fails".
  - With `ON = True` in cfg.py, `MODULES = [cfg]`, `for m in MODULES: m.ON = False` and `if cfg.ON: import a`
    are "broken cycle".
  - A function that a hook has replaced by None, through `global`, still counts as true, and is followed.

**3. A package's folder of data files can't be imported.** ops/\_\_init\_\_.py is empty, ops/templates has only
mail.html, and main.py has `from ops import templates`, as is done for `importlib.resources.files(templates)`.
- Right: "ok". Python takes the folder for a namespace package, and exits with 0.
- Seen: "fails, but not because of a cycle", with "ops has no name templates", and exit code 1. `import ops.templates`
  gets "there's no module". It's "ok" once the folder has any .py file.

**4. A link to a folder hides a module or a library of the same name.** main.py has `import logs`, logs.py is empty,
var/logs has only x.txt, and then `ln -s var/logs logs`.
- Right: "ok". The folder has no initializer, so Python loads logs.py, and exits with 0.
- Seen: "can't be rehearsed", with "Can't read logs/\_\_init\_\_.py", and exit code 2, even with `--exclude logs`.
  A link named docker does the same to `import docker`.

**5. A script with no dot in its name is missed unless its shebang says "python".** The command is `tmp/main .`,
main.py has `print(1)`, and the file deploy has:

    #!/usr/bin/env -S uv run --script
    if __name__ == "__main__":
        import a

- Right: `deploy: broken cycle`, as is printed if it's named. README.md says that each file that tests for `"__main__"`
  is taken, and that a file counts if its name has no dot.
- Seen: just `main.py: ok`, and exit code 0. It's the same with no shebang.

**6. Some plain calls aren't followed, and README.md doesn't list them.** In each, the function that's called has
`import a`, and Python breaks the cycle. The right answer is "broken cycle", since README.md says that the functions
and methods that are called are followed. Each is "ok", with no note.
- `getattr(jobs, "setup", None)()`, though it's followed without the default. With `--commands`, so is
  `getattr(Cli(), "do_" + args.command, None)()`, and NOTES.md says that the choice is followed through `getattr`.
- `App().run()`, if App has its own `__new__`, even one that only returns `super().__new__(cls)`.
- `type(self).setup()`.
- `Job().setup()`, where `class Job(threading.Thread, Base)` gets it from the project's Base. So too after `Generic[T]`.
- `hasattr(job, "p")` for a property, or `hasattr(jobs, "x")` for a module's `__getattr__`.

**7. `--commands` loses subcommands or their handlers in more ways, with no note.** In each, `python main.py sync`
breaks the cycle. The right answer is "broken cycle" for `main.py sync`, or else the note on subcommands that can't be listed.
- Seen: just `main.py: ok`, and exit code 0, for each of these:
  - `from argparse import *`, and then `ArgumentParser()`
  - `try: import rich_click as click`, with `except ImportError: import click`
  - `cls.parser = argparse.ArgumentParser()` in a class method, or a parser in a dataclass's field
  - `cli.commands["sync"] = sync`
  - a parser or a group that's passed to a function under a decorator whose wrapper takes `*args`
- Seen: `main.py sync: ok`, and exit code 0, for `args.func(args)` after
  `args = p.parse_args() if len(sys.argv) > 1 else p.parse_args(["-h"])`, or after the same as an `if` statement.

**8. A package whose modules each `import *` from it takes gigabytes.** main.py has `import ops`, and
ops/\_\_init\_\_.py has `from .m0 import *` and so on for each module. Each module has `from ops import *` and ten
one-line functions with names of their own. The verdict, "ok", is right.

| Modules | Python runs it in | The rehearsal takes |
|-|-|-|
| 200 | 0.2 s | 1.3 s and 650 MB, or 34 s for 50 such scripts |
| 400 | 0.5 s | 11 s and 5 GB |
| 600 | 0.8 s | 39 s and 16 GB |

README.md promises a fraction of a second for each script, and the largest of these has about 7,000 lines.

**9. Some rare cases get the wrong verdict or line.** main.py has `import ops`, unless the row says otherwise.

| Input | Python | Seen |
|-|-|-|
| ops has `__all__ = []` and `from .job import f`. ops/job.py defines f, and does `from . import __all__` and `__all__.append("f")`. main.py has `from ops import *` and `f()` | exits with 0 | fails, but not because of a cycle |
| ops assigns `__path__` a list with its folder impl, and main.py has `import ops.x`, for ops/impl/x.py | exits with 0 | fails, but not because of a cycle |
| ops has `try: import winreg`, `except ImportError as error: pass`, `from . import job` and `error = 1`. ops/job.py has `from ops import error` | breaks the cycle | ok |
| ops has `from . import job` and `globals().update(V=1)`. ops/job.py has `from ops import V` | breaks the cycle | fails, but not because of a cycle |
| main.py has `import jobs`, and then `(jobs` with `.go())` on the next line, where go has `import a` | the frame is at line 2 | line 3 |

### For the owner to decide
README.md or NOTES.md allows each of these, or leaves it open. Each was tried, and could hurt.

**It only "may break", with exit code 0, though Python breaks every time:**
- `try: import json; import a`, with `except ImportError: sys.exit(…)`. Without the `import json`, it's "broken cycle".
- The import is in a `@contextmanager` function, before its `yield`. One after the `yield` is rehearsed before the
  `with`'s body, so it can also turn a sure cycle there, or a script that works, into "may break".
- The cycle is imported under a condition, and then again with none.
- The test is `if __name__ in ("__main__", "__mp_main__")`.

**It's "ok", with no note, though Python breaks:**
- A method is under a decorator whose wrapper takes `*args`, as most do, and the import is behind its `self.setup()`.
- The import is in a method of what a `@contextmanager` yields, or in click's `result_callback`.
- With `--commands`, the handler comes through `set_defaults(**kw)`, `args, *_ = p.parse_known_args()` or
  `parse_args(namespace=obj)`.
- A chain of 300 modules each import the next. Python ends with RecursionError, well short of the rehearsal's 1,000 frames.

**Others:**
- Only the first "may break" is shown. Unchanged graphql-core and sympy give one to each script that imports them,
  though they load, and that hides any later one.
- scripts/docker.py gets no report if it has no `"__main__"` test, and another file imports the library docker.
- A link to a folder outside the project prints advice to edit package.stet on stderr, even if nothing imports it.
