# Notes
## Open questions about the spec
- **What if a failed import is caught, and the module is imported again?** Python would load it a
  second time, but the spec says that a module starts loading at most once. The spec wins. The
  report says that it lost track there, and nothing after that point is called broken.
- **What if `python -m` would try a package twice?** If a name can't be imported from one of the
  script's own packages while that's loading, Python drops the error and imports the package again,
  which on rare occasions works. The rehearsal reports the first try, as a broken cycle.
- **What if the failure depends on something that only a real run knows,** such as an environment
  variable? The spec has only success and failure. Such a script is reported as "may break", with
  its stack, and doesn't change the exit code.
- **What if a name is missing and no cycle is to blame,** as with a typo? The script isn't a success,
  so its stack is printed, but it's reported as "fails" and not as a broken cycle.
- **What if a named script is beside the named package, and imports another file beside it?** The
  command may only read what its arguments name, so that file is taken for a library, and rule 6
  doesn't cover it. Naming the folder above the package, as the project or by `--path`, avoids this.
- **What if a handler could catch an unseen error that comes before a cycle's,** as when `try: import
  plugin` guards a module that imports `winreg` and then breaks a cycle? The rehearsal supposes that
  libraries work, so it's a broken cycle. The alternative is "may break", but then so is nearly every
  cycle under `try: main()`.
- **What if a script's folder has a stray `__init__.py`?** It's started by `python -m`, so its
  neighbors are taken for libraries, and it may be ok with only a note to say so. The alternative is
  to guess `--direct`, which would fail a package that has a module named like a library.
- **Should src be searched if the project imports it as a package?** It is, so src/redis.py hides the
  library redis, and a working script may be said to fail. The alternative is to miss the modules of
  a project that's installed from src.

## Rules that must always hold
1. A cycle is called broken only if a name is needed before it's defined.
2. Each module starts loading at most once per rehearsal.
3. Names used only inside functions that aren't called during loading never cause a failure.
4. The stack that I'm shown is the one that Python would have at the first missing name.
5. None of my code is run, and none of my files is changed.
6. A script is never called ok if a file that it has to load couldn't be read or parsed.

## Other rules
- The rehearsal supposes that a script gets as far as it can: libraries work, and a `raise` or an
  exit under an unknown condition doesn't happen.
- Conditions are decided only from literals, variables that hold them, `__name__`, `TYPE_CHECKING`
  and `hasattr` on a module. Both sides of any other are rehearsed, and what they define counts as
  defined.
- If an import under such a condition loads a cycle that's imported again later, a script that's
  otherwise ok is rehearsed again without that code, and what breaks then "may break". At most 32
  other orders are tried, and a note says if there were more. `--order` shows the first.
- If uncertain code gives a variable a new value, other code knows neither, so a function that has
  a definition on each side of a condition isn't followed when it's called afterward.
  One that only may hide a builtin or a class's member only may be called.
- In a `try`'s own body, what follows a statement that might raise an error is uncertain too.
- A library's context manager is taken to let errors through, unless it's `contextlib.suppress` used
  directly. So is a generator of the project's that has no `except`.
- A cycle is blamed only if the half-loaded module waits for another module's code, and has a line still
  to come that may define the name, or a submodule of that name that a chain of imports leads to from
  the running files. A line that's behind it doesn't count, nor an `import *` from a library, nor one
  that `TYPE_CHECKING`, a literal or a test of `__name__` alone rules out.
- In uncertain code, only cycles are reported, and not other missing names.
- A failure that's certain is reported over an earlier one that's only possible.
- A missing name that's caught is a note, unless the handler then raises an exception or exits. If
  it only may do so, the script "may break".
- If a cycle's error may have been caught, importing a module that it cut short "may break" again,
  unless a module that outlived the error has defined the name since. The stack is that of the first try.
- A script runs as `__main__`, so importing it by its own name loads another module, as in Python.
- After `import *` from a library, `globals()`, `exec`, `sys.modules` or the like, a module may have
  any name, so a cycle through it only "may break". So does any cycle after an import of a computed name.
- A literal in such a module decides no condition, except `TYPE_CHECKING`. Nor does one that a function
  declares global, or that a function in a loaded module assigns to as an attribute.
- A name that a half-loaded module has still to define "may break" if a function that wasn't followed
  may have set it, if the module's `__getattr__` may refuse it, or if a computed `__all__` may list it.
- Loops inside each other are followed pass by pass for at most 1,000 passes. An inner one that would
  go past that is uncertain, and nothing is known of its variable.
- Recursion isn't followed, and one call from a module's body follows each function at most 100
  times. Skipping a call that's sure to happen because of that limit is noted, and nothing later is certain.
- If the rehearsal has lost track and then meets a `raise` that nothing catches, the script "can't be
  rehearsed". So does one that can't be parsed itself, whatever its packages do.
- A rehearsal ends as "can't be rehearsed" at 1,000 frames, which is Python's recursion limit.
- Hidden folders, virtual environments, `site-packages` and `node_modules` aren't read, unless a
  named script or a `--path` is in one. A link is followed only to a file in the project.
  An extension module is taken to have every name.
- A private method's frame has the name that Python looks it up by, such as `_Job__setup`.
- When no script is named, a file that can't be read or parsed counts as one, unless it's an initializer.
