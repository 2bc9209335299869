"""What a report has to say of an error that Python really raised, going by the state of that run."""
import re


def file_of(files, module):
    stem = module.replace(".", "/")
    return next(path for path in (f"{stem}/__init__.py", f"{stem}.py") if path in files)


def definition(files, file, name, start, seen=()):
    """The line, from `start` on, that will give a module the name: by itself, or else by `import *`.

    The generator indents each definition that isn't run when its module is imported.
    """
    lines = list(enumerate(files[file].split("\n"), 1))[start - 1:]
    for number, line in lines:
        if re.match(rf"{name} = |(def|class) {name}\b", line):
            return number
    for number, line in lines:
        if star := re.match(r"from (\S+) import \*", line):
            source = file_of(files, star[1])
            if source not in (file, *seen) and definition(files, source, name, 1, (file, *seen)):
                return number
    return None


def half_loaded_lines(snapshot, name, line):
    lines = [f"Defined so far: {', '.join(snapshot.names) or 'nothing'}"]
    return lines + [f"{name} is defined at {snapshot.file}:{line}."] if line else lines


def waits_for_another(module, stack):
    bodies = [at for at, frame in enumerate(stack) if frame.is_module_body and frame.module == module]
    return bool(bodies) and any(frame.module != module for frame in stack[bodies[0]:])


def blamed_cycle(files, error):
    """Returns the module that a cycle kept from having the name and the words for that, or None."""
    if not error.owner:
        return None
    owner, module, name = error.owner, error.owner.module, error.name

    if any(frame.is_module_body and frame.module == f"{module}.{name}" for frame in error.stack):
        return module, [f"{module}.{name} is half-loaded, so {module} has no attribute {name} yet."]

    if waits_for_another(module, error.stack):
        line = definition(files, owner.file, name, owner.line)
        folder = owner.file.removesuffix("__init__.py")
        if line or f"{folder}{name}.py" in files or f"{folder}{name}/__init__.py" in files:
            words = f"{module} is half-loaded, and hasn't defined {name} yet."
            return module, [words, *half_loaded_lines(owner, name, line)]

    for place, source in error.early_stars:
        if name not in source.names and (line := definition(files, source.file, name, source.line)):
            words = f"{source.module} was half-loaded at the import * in {place}, and hadn't defined {name} yet."
            return source.module, [words, *half_loaded_lines(source, name, line)]
    return None


def explanation(files, error):
    """The lines that follow the stack."""
    if cycle := blamed_cycle(files, error):
        first, *rest = cycle[1]
    elif error.owner:
        first, rest = f"{error.owner.module} has no name {error.name} at this point.", []
    else:
        first, rest = f"there's no module {error.name}.", []
    return [f"{error.kind}: {first}", *rest]


def verdict(files, error):
    if not error:
        return "ok"
    return "broken cycle" if blamed_cycle(files, error) else "fails, but not because of a cycle"


def caught_names(files, run):
    """Each name, with its module, that a cycle hid and whose error was caught."""
    return {f"{cycle[0]}.{error.name}" for error in run.caught if (cycle := blamed_cycle(files, error))}
