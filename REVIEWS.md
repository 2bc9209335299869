# Reviews
## 2027-01-09, of commit 5bce74d
### What was tried
The built program was compared with real runs of Python 3.11 and click 8.4.
- About 200 small projects written by hand: loading, exceptions, argparse and click, `--exclude`, links, odd file
  names, and one project inside another. `--exclude` did what the ticket asks in each case.
- 259 copies of 16 real packages, each with one inner import moved to the top of its file. Python blamed a cycle
  in 125, and none of those was "ok". 120 were "broken cycle" with Python's exact stack, and two showed bug 3.
- 28 real packages at once, 1.9 million lines, in 110 s. The three reported failures were real.
- Large inputs, such as 1,000 scripts over 2,000 modules, or 50,000 calls. None took over 5 s, and none panicked.

Folders that can't be listed weren't tried, since this review's user could read everything.

### Bugs, worst first
Unless a case says otherwise, the code is in main.py, the command is `tmp/main . main.py`, and these two files
are beside it, so that `import a` breaks a cycle:

    a.py:  import b
           X = 1
    b.py:  from a import X

**1. A script that's found through a link is rehearsed in the wrong folder.** tools/run.py has
`#!/usr/bin/env python3` and `import a`, and tools/a.py has `X = 1`. Then `ln -s tools/run.py run; tmp/main .`
- Right: `run: ok`. Python searches the folder of the link's target, so `python run` works.
- Seen: `run: broken cycle` through the top's a.py, which Python never loads, and exit code 1. That breaks rule 1.
  The reverse happens too: with the cycle in tools, a link bin/run is "ok", with a note. Naming the link works.

**2. `--commands` can leave out every subcommand with no note.** With `tmp/main --commands . main.py`:

    import argparse, sys
    def sync(args):
        import a
    p = argparse.ArgumentParser()
    p.add_subparsers().add_parser("sync").set_defaults(func=sync)
    argv = []
    argv.extend(sys.argv[1:])
    args = p.parse_args(argv)
    args.func(args)

- Right: `main.py sync: broken cycle`, as `python main.py sync` shows, and as is printed with `argv = list()`.
  At the least, README.md promises a note for subcommands that can't be listed.
- Seen: just `main.py: ok`, and exit code 0.
- The same is seen for a click command `sync` with that body, run by `cmds = []; cmds.append(sync);
  click.Group(commands=cmds)()`, or by `click.CommandCollection(sources=[g])()` where the group g has it.

**3. A cycle isn't blamed if the name would come from a `__getattr__` further down.** main.py has `import ops`,
ops/job.py has `from ops import VERSION`, and ops/\_\_init\_\_.py has:

    from . import job
    def __getattr__(name):
        if name == "VERSION": return 1
        raise AttributeError(name)

- Right: "broken cycle", on ops.VERSION. Python blames the circular import, and with the first line moved to the
  end, the script works.
- Seen: "fails, but not because of a cycle". pydantic gives the same if `from .root_model import RootModel` is put
  at the top of its initializer.

**4. A script is missed if its `"__main__"` test is in a function.** The command is `tmp/main .`, main.py has
`print(1)`, ops/\_\_init\_\_.py is empty, and ops/job.py has:

    def init():
        if __name__ == "__main__":
            import a
    init()

- Right: "broken cycle" for ops/job.py, as `python -m ops.job` shows. README.md says that each file that tests for
  `"__main__"` is taken.
- Seen: just `main.py: ok`, and exit code 0.

**5. Replacing a method on one instance gives wrong verdicts, both ways.**

    class Job:
        def run(self):
            import a
    dry = Job()
    dry.run = print
    Job().run()

- Right: "broken cycle", since the second Job is untouched, and README.md says that methods are followed.
- Seen: "ok", with no note.
- Now give Job `def __init__(self, **hooks): self.__dict__.update(hooks)`, and make `Job(run=print).run()` the only
  use of it. Python exits with 0, and never calls the method. The report is "broken cycle", against rule 3.
  A loop of `setattr(self, k, v)` gives the same.

**6. `importlib.import_module(package="ops", name=".job")` doesn't load ops/job.py,** which has `import a`.
ops/\_\_init\_\_.py is empty.
- Right: "broken cycle", as in Python, or else the note on an import that only a real run can tell.
- Seen: "ok", with no note.

**7. Some exits and exceptions are followed wrongly.** These are rare in real code.

| Input | Python | Seen |
|-|-|-|
| `for name in ["x"]:` around an `if len(sys.argv) > 1` whose two sides both call `sys.exit(0)`, and `import a` after the loop | exits with 0 | broken cycle |
| `try: raise KeyboardInterrupt`, `except Exception: import a`, `except KeyboardInterrupt: pass` | exits with 0 | broken cycle |
| `class Done(SystemExit): pass`, `raise Done(0)` | exits with 0 | fails, but not because of a cycle |
| `from ops import job`, where ops/job.py is empty and the package's `__getattr__` raises its own subclass of AttributeError | exits with 0 | fails, but not because of a cycle |
| `try: import a`, `except ImportError: assert False` | AssertionError | ok, with a note |

### For the owner to decide
README.md or NOTES.md allows each of these, or leaves it open. Each was tried, and could hurt.

**The exit code is 0, though Python ends on a broken cycle:**
- A handler logs the error and does `return 1`, under `sys.exit(main())`. That's "ok", with a note. So is a handler
  that calls click's `ctx.fail`.
- `if "-h" in sys.argv: return` comes before the import in `main()`, or a call such as `logging.info` comes before
  it inside `try … except KeyboardInterrupt`. Both are common, and only "may break". No option makes that fail a merge.
  A call of `locals()` in the half-loaded module's code, or an import that's caught and tried again, does the same.
- The import is behind `self.db.open()`, `JOBS["x"]()`, `functools.partial` or a library's decorator on `main`.
  That's "ok", with no note. So is a click command whose shared options are added by `for o in reversed(OPTS)`.
- A name is defined under an unknown condition before the cycle, and surely after it. That's "ok", with no note,
  though it breaks whenever the condition is false.
- Two files outside every package import each other, and have no `"__main__"` test or shebang. Neither gets a report.
- An inner package is named, as in `tmp/main ops/db`. Its imports of `ops.db.x` are taken for a library's, with no note.
- With `--commands`, these get no report and no note: an argparse alias that takes another branch, Poetry's
  `[tool.poetry.scripts]`, and an installed command whose module is excluded. `vars(args).pop("func")()` is "ok",
  and so is a default subcommand that's run by a second `parse_args(["sync"])`.
- A stray `__init__.py`, a test that imports src, or a script outside the named package hides the cycle. That's "ok",
  with a note. So is `import_module(f"{__name__}.m")`.

**The exit code isn't 0, though Python runs the script:**
- Emacs's lock file `.#main.py`, or macOS's `._main.py`, "can't be rehearsed". `--exclude` can't leave out a file.
- A link to a Python 2 file in an excluded folder gets a report, if the link is elsewhere.
- Vendored code imports a Python 2 file under `if sys.version_info[0] < 3`. A script that loads that code
  "can't be rehearsed", even with `--exclude`. So does one that imports a package through a link to a folder in the project.
- A script is in a namespace package, and is really started as `python -m co.ops.run`, with no co/\_\_init\_\_.py.
  It's rehearsed as `ops.run`, which loads files under two names and can give "broken cycle". With no initializer in
  the script's own folder, its relative imports fail. No option gives the module's name.
- `mock.patch.object` replaces the function that has the import, a stub is put in `sys.modules`, or `os.execv` or
  `ctx.exit()` comes first. Each is "broken cycle".
- A package's module is only a .pyc file. That "fails", with "there's no module".
