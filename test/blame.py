"""What a report has to say of an error that Python really raised, going by the state of that run."""
import re


def definition(files, snapshot, name):
    """The line that will give a half-loaded module the name."""
    for number, line in enumerate(files[snapshot.file].split("\n"), 1):
        if re.match(rf"{name} = |(def|class) {name}\b", line) and number >= snapshot.line:
            return number
    return None


def half_loaded_lines(snapshot, name, line):
    lines = [f"Defined so far: {', '.join(snapshot.names) or 'nothing'}"]
    return lines + [f"{name} is defined at {snapshot.file}:{line}."] if line else lines


def waits_for_another(module, stack):
    bodies = [at for at, frame in enumerate(stack) if frame.is_module_body and frame.module == module]
    return bool(bodies) and any(frame.module != module for frame in stack[bodies[0]:])


def blamed_cycle(files, error):
    """Returns the module that a cycle kept from having the name and the words for that, or None."""
    if not error.owner:
        return None
    owner, module, name = error.owner, error.owner.module, error.name

    if any(frame.is_module_body and frame.module == f"{module}.{name}" for frame in error.stack):
        return module, [f"{module}.{name} is half-loaded, so {module} has no attribute {name} yet."]

    if waits_for_another(module, error.stack):
        line = definition(files, owner, name)
        folder = owner.file.removesuffix("__init__.py")
        if line or f"{folder}{name}.py" in files or f"{folder}{name}/__init__.py" in files:
            words = f"{module} is half-loaded, and hasn't defined {name} yet."
            return module, [words, *half_loaded_lines(owner, name, line)]

    for place, source in error.early_stars:
        if name not in source.names and (line := definition(files, source, name)):
            words = f"{source.module} was half-loaded at the import * in {place}, and hadn't defined {name} yet."
            return source.module, [words, *half_loaded_lines(source, name, line)]
    return None


def explanation(files, error):
    """The lines that follow the stack."""
    if cycle := blamed_cycle(files, error):
        first, *rest = cycle[1]
    elif error.owner:
        first, rest = f"{error.owner.module} has no name {error.name} at this point.", []
    else:
        first, rest = f"there's no module {error.name}.", []
    return [f"{error.kind}: {first}", *rest]


def verdict(files, error):
    if not error:
        return "ok"
    return "broken cycle" if blamed_cycle(files, error) else "fails, but not because of a cycle"


def caught_names(files, run):
    """Each name, with its module, that a cycle hid and whose error was caught."""
    return {f"{cycle[0]}.{error.name}" for error in run.caught if (cycle := blamed_cycle(files, error))}
