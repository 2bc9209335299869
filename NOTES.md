# Notes
## Rules that must always hold
1. A cycle is called broken only if a name is needed before it's defined.
2. Each module starts loading at most once per rehearsal.
3. Names used only inside functions that aren't called during loading never cause a failure.
4. The stack that I'm shown is the one that Python would have at the first missing name.
5. None of my code is run, and none of my files is changed.
6. A script is never called ok if a file that it has to load couldn't be read or parsed.
7. If a script's own folder wasn't read and an import may have come from it, the report says so.
8. Each command line is rehearsed from a fresh start. What only another subcommand would import or define
   never hides a cycle or causes a failure.
9. Rules 1 to 7 hold of each command line's report, where the chosen command's functions count as called.
10. A file in an excluded folder never gets a report of its own, unless I name it.

## Other rules
These are the finer rules, which neither SPEC.md nor README.md gives.

### Files and the search path
- Hidden folders, virtual environments, `site-packages` and `node_modules` aren't read, unless a named script or a
  `--path` is in one. A link is followed only to a file in the project. An extension module is taken to have every name.
- When no script is named, a file that can't be read or parsed counts as one, unless it's an initializer. In a function,
  comparing just another object's attribute with `"__main__"`, such as `cls.__module__`, doesn't make a script.
- A script that can't be parsed "can't be rehearsed", whatever its packages do. As in Python, a module's comments may have
  bytes that aren't UTF-8, but not before the declaration of its encoding if it's a script that's started by its path.
- For searching, the "own folder" of a script that's started by `python -m` is the one above its outermost package, as in
  Python. For rule 7 it's the one that holds the script, and imports of the standard library don't count.
- Only an absolute import keeps src from being searched, and it's searched anyway as a `--path` or the script's own folder.
  Each module that it would have supplied is noted at its first import.
- Any folder in a package is a namespace package, unless a module has its name. One with no code has no names but its
  own folders. Outside a package, a folder with no code isn't a module, so it hides no library.

### Loading and blame
- A script runs as `__main__`, so importing it by its own name loads another module, as in Python.
- `from p import m` asks p's `__getattr__` before it loads p/m.py, and if that fails to load it, this first try is reported.
  The file only may be loaded if `__getattr__` may refuse the name, or passes it to code that isn't followed. For this, `in`
  is decided if the names are written out, there or in a variable that the file doesn't change. What another file adds to
  that isn't seen. Any module's `__getattr__` can join known texts by `+` or an f-string, up to 4,096 bytes.
- A cycle is blamed only if the half-loaded module waits for another module's code, and has a line still to come that may
  define the name, or a submodule of that name that a chain of imports leads to from the running files. A line that's behind
  it doesn't count, nor an `import *` from a library, nor one that `TYPE_CHECKING`, a literal or a test of `__name__` alone
  rules out.
- A cycle only "may break" if its module may have the name unseen. After `import *` from a library, `globals()`, `exec`,
  `sys.modules` or the like, it may have any name. It may have one that a function that wasn't followed may have set, that a
  `del` only may have removed, that its `__getattr__` only may refuse, or that a computed `__all__` may list.
- A failure that's certain is reported over an earlier one that's only possible.
- A private method's frame has the name that Python looks it up by, such as `_Job__setup`.

### Conditions, loops and calls
- Conditions are decided only from literals, variables that hold them, `__name__`, `TYPE_CHECKING`, `hasattr` on a module
  and the chosen subcommand. Both sides of any other are rehearsed, as for a comprehension's result.
- If an import under such a condition loads a cycle that's imported again later, a script that's otherwise ok is rehearsed
  again without that code, and what breaks then "may break". At most 32 other orders are tried, and a note says if there
  were more. `--order` shows the first.
- If uncertain code gives a variable a new value, other code knows neither, so a function that has a definition on each side
  of a condition isn't followed when it's called afterward. One that only may hide a builtin or a class's member only may
  be called.
- A literal decides no condition and names no import once it may have been replaced, except `TYPE_CHECKING`. A library's
  `import *`, or `setattr` or `globals()[key] =` with an unknown name, may replace those that a module has at that moment. If
  its names have been reached in another way, or a function in a loaded module assigns to an attribute of that name, a
  literal lasts until the next call, loop or assignment that isn't followed. One that a function declares global is never
  relied on.
- A loop over a list that's written out is followed item by item, until a `break` or a `return` may leave it. Loops inside
  each other are followed pass by pass for at most 1,000 passes. An inner one that would go past that is uncertain, and
  nothing is known of its variable.
- A function under `@cache`, `@lru_cache` or `@cached_property` isn't run again for arguments that it surely has. If they
  only may be the same, or may have been dropped, it only may be run. A call from code that isn't followed doesn't fill the
  cache.
- Recursion isn't followed, and one call from a module's body follows each function at most 100 times. If that skips a call
  that's sure to happen, the rehearsal loses track, with a note. At 1,000 frames, which is Python's recursion limit, it ends
  as "can't be rehearsed".

### Exits and exceptions
- A script is supposed to get as far as it can: a `raise` or an exit under an unknown condition doesn't happen, unless
  there's no other way. If every side of a branch exits or raises, or a `while True` has no `break` or `return`, the script
  ends there. It "fails" if it can only raise, or "can't be rehearsed" if the rehearsal had lost track by then.
- If only a handler for an unseen error gets the script past an exit, nothing later is certain. The same holds of a `break`
  that's written but wasn't reached.
- A missing name that's caught still fails the script if the handler then raises an exception or exits. If it only may do
  so, the script "may break".
- If a cycle's error may have been caught, importing a module that it cut short "may break" again, unless a module that
  outlived the error has defined the name since. The stack is that of the first try.
- A library's context manager is taken to let errors through, unless it's `contextlib.suppress`, a subclass of that, or an
  `ExitStack`, which swallows what the managers that it has entered do. A generator of the project's may swallow anything if
  it has an `except`, and otherwise just what the `with` around its `yield` does. A subclass of `ExitStack`, or one that's
  kept in an object, lets errors through.

### Kept functions
- A function, class, instance or module is kept once it's put in a collection or an object's attribute, yielded, passed in
  `*args` or `**kwargs`, or given to an `__init__` that isn't followed. So is one that's passed to a library by keyword, or
  that an unknown condition may have replaced.
- A call with no name, such as `hook()` or `HOOKS[key]()`, may run whatever is kept. `x.name()` only counts if something was
  kept under that name, or a kept object has such a member, and then any of that object's methods may have run. So does
  reading a kept object's property. A call of what a library has made, such as `log.info()`, doesn't count.
- What may have run could do all that's written in it, whatever its conditions. That goes for the functions that it
  mentions, the methods that it names and the bodies of the modules that it imports too. None of that is in the load order,
  or causes a failure.
- A cycle's modules are those that are loading, from the half-loaded one on, and a call can't load one that had started.
  The cycle depends on the first call that may have had a say in it. A value that's assigned after a call is relied on
  until the next one.

### `--commands`
- Subcommands are reported in order of name, each followed by its own. A script that stops before it reads its command line
  gets one report. A parser or a group that's inside itself gets a report there, but its subcommands aren't listed again.
- A subcommand that only may be added is taken to be there when it's chosen. A default that only may be set, a click command
  that only may replace another, and the handler of what only may be argparse's result only may be called.
- A variable that may be argparse's or click's, or else None or another library's such as rich_click, is taken for theirs.
- argparse's subcommands are those of the parser that reads the command line. One that's given a list that's written out
  doesn't read it, unless the list may have changed since. Each `dest` holds the chosen name or None, and the innermost
  `set_defaults` wins. If an option's name can't be worked out, or a parser is passed to code that isn't followed, no
  literal default is relied on.
- A missing subcommand that's required, `parser.error`, `parser.exit` and a written-out list that begins with `-h` or
  `--help` are exits, and no failures. Nothing is rehearsed after a command line turns out to have no handler.
- The choice is also followed through `hasattr`, `getattr` and a dict's `get`. Any value that equals a subcommand's name or
  a known value of the result counts as the choice. Texts are only joined once a script has a place for subcommands.
- A parser, its subparsers or its result, a click command and a collection that's written out are followed through an
  instance's attributes and out of a tuple. So are instances of a subclass of a parser or a group. All but the collection
  are also followed through a class's attributes, `*args` and `**kwargs`.
- A dict that has a subcommand for a key doesn't count as keeping its handlers, until it's used in a way that isn't followed.
  A list that has been changed is no more followed than a dict is. The handlers in either only may be called if it's passed
  to code that isn't followed, or if it's a module's and a function in a loaded module may change one of that name.
- click's commands have the names that 8.2 and later give them, without a function's final `_command`, `_cmd`, `_group` or
  `_grp`.
- Calling a click command runs the outermost body first, and then exits, unless `standalone_mode` may be off. One of click's
  own exceptions is an exit too. With no subcommand, a group's body runs only under `invoke_without_command=True`.
- The note on unlisted subcommands goes in the script's first report, and the verdict stands. It's also given where a group
  or the result of `add_subparsers` is passed to code that isn't followed, and where a group's `commands` is changed, other
  than by assigning to it or to one of its items. It isn't given for reading the command line if another parser or group
  with subcommands does read it.
- Installed commands are sorted by name. Each one's module is imported under its own name, with no script's folder to
  search, and its function is called with no arguments. The launcher has no frame, and isn't in the load order.
- An installed command whose function is missing "fails, but not because of a cycle". One that's malformed, or whose module
  has no file in the project, "can't be rehearsed". So does a pyproject.toml that can't be read or parsed.

### `--exclude`
- A link as DIR stands for the folder that it leads to. A link to a file is excluded by where the link is.
- Rules 1 to 7 hold of excluded files too. Excluding a folder doesn't take it off the search path, or get it read if it
  otherwise wouldn't be. An excluded file's imports have no say even if it's named as a script, or a script loads it.
- An excluded folder that can't be listed counts as a package that can't be read, so it only stops the scripts that import
  it. It still stops the whole run if it's the named folder or src, or has a named script or a `--path`.
