"""What a report has to say of an error that Python really raised, going by the state of that run."""
import ast
import functools
import importlib.util
import re

from projects import SWITCH


def half_loaded_lines(snapshot, name, line):
    lines = [f"Defined so far: {', '.join(snapshot.names) or 'nothing'}"]
    return lines + [f"{name} is defined at {snapshot.file}:{line}."] if line else lines


def waits_for_another(module, stack):
    bodies = [at for at, frame in enumerate(stack) if frame.is_module_body and frame.module == module]
    return bool(bodies) and any(frame.module != module for frame in stack[bodies[0]:])


@functools.lru_cache
def conditional_lines(text):
    """The lines of each statement that has an unknown condition in it, or that may catch an error."""
    lines, found = text.split("\n"), set()
    for node in ast.walk(ast.parse(text)):
        if isinstance(node, ast.stmt):
            numbers = range(node.lineno, node.end_lineno + 1)
            may_catch = isinstance(node, ast.With) or getattr(node, "handlers", None)
            if may_catch or any(SWITCH in lines[number - 1] for number in numbers):
                found.update(numbers)
    return found


def live_imports(nodes, is_main):
    """The import statements that aren't ruled out by a test that the generator writes."""
    truths = {"TYPE_CHECKING": False, "not TYPE_CHECKING": True, "__name__ == '__main__'": is_main}
    for node in nodes:
        if isinstance(node, (ast.Import, ast.ImportFrom)):
            yield node
        elif isinstance(node, ast.If) and ast.unparse(node.test) in truths:
            yield from live_imports(node.body if truths[ast.unparse(node.test)] else node.orelse, is_main)
        else:
            yield from live_imports(ast.iter_child_nodes(node), is_main)


class Judge:
    def __init__(self, files, search_path):
        self.files = files
        self.search_path = search_path

    def find(self, folders, module):
        stems = [folder + module.replace(".", "/") for folder in folders]
        return next((path for stem in stems for path in (f"{stem}/__init__.py", f"{stem}.py") if path in self.files), None)

    def definition(self, file, name, start, seen=()):
        """The line, from `start` on, that will give a module the name: by itself, or else by `import *`.

        The generator indents each definition that isn't run when its module is imported.
        """
        lines = list(enumerate(self.files[file].split("\n"), 1))[start - 1:]
        for number, line in lines:
            if re.match(rf"{name} = |(def|class) {name}\b", line):
                return number
        for number, line in lines:
            if star := re.match(r"from (\S+) import \*", line):
                source = self.find(self.search_path, star[1])
                if source not in (file, *seen) and self.definition(source, name, 1, (file, *seen)):
                    return number
        return None

    def imported_by(self, file, module):
        """The modules that a file's imports name, with their packages."""
        root = max((folder for folder in self.search_path if file.startswith(folder)), key=len, default="")
        package = file.removeprefix(root).rpartition("/")[0].replace("/", ".")
        for node in live_imports(ast.parse(self.files[file]).body, module == "__main__"):
            start = ""
            if isinstance(node, ast.ImportFrom):
                try:
                    start = importlib.util.resolve_name("." * node.level + (node.module or ""), package) + "."
                except ImportError:
                    continue
            for alias in node.names:
                parts = (start + alias.name).split(".")
                yield from (".".join(parts[:end + 1]) for end in range(len(parts)))

    def is_ever_imported(self, module, stack):
        """Whether a chain of imports leads to the module from a file that's running."""
        files, modules = [(frame.file, frame.module) for frame in stack], set()
        for file, name in files:
            found = set(self.imported_by(file, name)) - modules
            modules |= found
            files += [(path, each) for each in found if (path := self.find(self.search_path, each))]
        return module in modules and bool(self.find(self.search_path, module))

    def is_conditional(self, frame):
        return frame.line in conditional_lines(self.files[frame.file])

    def blamed_cycle(self, error):
        """Returns the module that a cycle kept from having the name and the words for that, or None."""
        if not error.owner:
            return None
        owner, module, name = error.owner, error.owner.module, error.name

        if any(frame.is_module_body and frame.module == f"{module}.{name}" for frame in error.stack):
            return module, [f"{module}.{name} is half-loaded, so {module} has no attribute {name} yet."]

        if waits_for_another(module, error.stack):
            line = self.definition(owner.file, name, owner.line)
            if line or self.is_ever_imported(f"{module}.{name}", error.stack):
                words = f"{module} is half-loaded, and hasn't defined {name} yet."
                return module, [words, *half_loaded_lines(owner, name, line)]

        for place, source in error.early_stars:
            if name not in source.names and (line := self.definition(source.file, name, source.line)):
                words = f"{source.module} was half-loaded at the import * in {place}, and hadn't defined {name} yet."
                return source.module, [words, *half_loaded_lines(source, name, line)]
        return None

    def explanation(self, error):
        """The lines that follow the stack."""
        if cycle := self.blamed_cycle(error):
            first, *rest = cycle[1]
        elif error.owner:
            first, rest = f"{error.owner.module} has no name {error.name} at this point.", []
        elif error.name:
            first, rest = f"there's no module {error.name}.", []
        else:
            first, rest = "this relative import has no package to start from.", []
        return [f"{error.kind}: {first}", *rest]

    def verdict(self, error):
        if not error:
            return "ok"
        return "broken cycle" if self.blamed_cycle(error) else "fails, but not because of a cycle"

    def caught_names(self, run):
        """Each name, with its module, that a cycle hid and whose error was caught."""
        return {f"{cycle[0]}.{error.name}" for error in run.caught() if (cycle := self.blamed_cycle(error))}
