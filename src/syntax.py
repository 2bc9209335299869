"""The Python side of syntax.stet. It reads code with ast, and never runs any of it."""
import ast
import builtins
import collections
import importlib.util
import io
import re
import sys
import tokenize
import tomllib
import warnings

from stet import (
    Action, Argument, Call, Case, Choice, Class, EntryPoint, EntryTarget, Expression, Function, Handler, Import,
    ImportedName, Interpreter, InvalidSyntax, ListedName, Loop, Origin, Parameter, Passing, Pattern, Site, Source,
    Star, Statement, Target, Try, With,
)

# Warnings about the user's code, such as a bad escape, aren't this tool's business.
warnings.simplefilter("ignore")

# ast counts a level of nesting as a third of a call, and Translator needs a few calls for each.
PARSER_RECURSION_LIMIT = 1000
TRANSLATOR_RECURSION_LIMIT = 20 * PARSER_RECURSION_LIMIT

# Translator knows the nodes of this version, so a later parser mustn't give it others.
GRAMMAR = (3, 11)

# The most passes that loops inside each other may make between them, and still be followed one by one.
MAX_PASSES = 1000

# The parts of each kind of node that name a variable or an attribute.
NAME_FIELDS = {
    ast.Name: ["id"], ast.Attribute: ["attr"], ast.arg: ["arg"], ast.alias: ["name", "asname"],
    ast.Global: ["names"], ast.Nonlocal: ["names"], ast.ExceptHandler: ["name"],
    ast.FunctionDef: ["name"], ast.AsyncFunctionDef: ["name"], ast.ClassDef: ["name"],
    ast.MatchAs: ["name"], ast.MatchStar: ["name"], ast.MatchMapping: ["rest"],
}

CHANGING_METHODS = {
    "add", "append", "clear", "discard", "extend", "insert", "pop", "popitem", "remove", "setdefault", "update",
}

SITE_BUILTINS = {"copyright", "credits", "exit", "help", "license", "quit"}
STARTUP_MODULES = {"abc", "codecs", "encodings", "genericpath", "io", "os", "posixpath", "site", "stat"}


def interpreter():
    return Interpreter(
        builtins=set(dir(builtins)) | SITE_BUILTINS,
        module_methods={name for name in dir(type(sys)) if callable(getattr(sys, name, None))},
        plain_methods={name for kind in (str, bytes, list, dict, set, io.TextIOWrapper) for name in dir(kind)},
        preloaded=set(sys.builtin_module_names) | STARTUP_MODULES,
        standard_library=set(sys.stdlib_module_names),
    )


def parse(contents):
    try:
        sys.setrecursionlimit(PARSER_RECURSION_LIMIT)
        tree = ast.parse(contents, feature_version=GRAMMAR)

        # Some mistakes, such as a return outside a function, are only found by compiling.
        compile(contents, "<source>", "exec", dont_inherit=True)
        lines, undeclared = decode(contents)
    except (SyntaxError, ValueError) as error:
        raise InvalidSyntax(message_of(error))
    except (RecursionError, MemoryError):
        raise InvalidSyntax("it's nested too deeply for Python's parser")

    sys.setrecursionlimit(TRANSLATOR_RECURSION_LIMIT)
    respell_private_names(tree)
    translator = Translator(name_tables(tree) if b"__getattr__" in contents else {})
    body = translator.block(tree.body)
    return Source(
        body=body,
        blocks=translator.blocks,
        expressions=translator.expressions,
        patterns=translator.patterns,
        lines=[as_utf8(line) for line in lines],
        script_refusal=script_refusal(undeclared),
        definitions=translator.definitions,
        has_main_guard=translator.has_main_guard,
        imports=translator.imports,
        stars=translator.stars,
        exports=exports(tree) if "__all__" in translator.definitions else None,
        listed_names=listed_names(tree) if "__all__" in translator.definitions else [],
        shared_names=translator.shared_names,
        late_attributes=translator.late_attributes,
        subcommand_names=translator.subcommand_names,
        idle_blocks=translator.idle_blocks,
        late_changes=translator.late_changes,
    )


def entry_points(pyproject):
    sys.setrecursionlimit(PARSER_RECURSION_LIMIT)
    try:
        project = tomllib.loads(pyproject.decode()).get("project", {})
    except (ValueError, RecursionError):
        raise InvalidSyntax("it isn't valid TOML")

    scripts = project.get("scripts", {}) if isinstance(project, dict) else None
    if not isinstance(scripts, dict):
        raise InvalidSyntax("its project.scripts isn't a table")
    return [entry_point(name, reference) for name, reference in scripts.items()]


def entry_point(name, reference):
    """A reference may end with extras, as in "ops.cli:main [color]", which the launcher ignores."""
    if not isinstance(reference, str):
        return EntryPoint(name, "not a string", None)

    target = None
    if found := re.fullmatch(r"\s*([\w.]+)\s*:\s*([\w.]+)\s*(\[.*\]\s*)?", reference):
        module, (function, *attributes) = found[1], found[2].split(".")
        if all(part.isidentifier() for part in [*module.split("."), function, *attributes]):
            target = EntryTarget(module, function, attributes)
    return EntryPoint(name, reference, target)


def message_of(error):
    if not isinstance(error, SyntaxError):
        return as_utf8(str(error))
    return as_utf8(f"line {error.lineno}: {error.msg}" if error.lineno else error.msg)


def decode(contents):
    """Returns the lines of a file that compiles, and the bytes that come before any declared encoding.

    The compiler doesn't decode the comments of a UTF-8 file, so they may have any bytes.
    """
    raw = contents.splitlines(keepends=True)
    readable = (line.decode("utf-8", "replace").encode() for line in raw)
    encoding, head = tokenize.detect_encoding(readable.__next__)
    if encoding == "utf-8-sig":
        undeclared = b""
    elif head and tokenize.cookie_re.match(head[-1].decode()):
        undeclared = b"".join(raw[:len(head) - 1])
    else:
        undeclared = contents
    text = contents.decode(encoding, "replace" if encoding.startswith("utf-8") else "strict")
    return io.StringIO(text, newline=None).read().split("\n"), undeclared


def script_refusal(undeclared):
    """A file that's started by its path has to be UTF-8 until it declares an encoding, even in its comments."""
    try:
        importlib.util.decode_source(undeclared)
    except (SyntaxError, ValueError) as error:
        return message_of(error)
    return None


def exports(tree):
    if sum(map(is_all, ast.walk(tree))) != 1:
        return None
    for node in tree.body:
        match node:
            case ast.Assign([ast.Name("__all__")], value) | ast.AnnAssign(ast.Name("__all__"), _, value):
                if isinstance(value, (ast.List, ast.Tuple)) and all(map(is_text, value.elts)):
                    return [as_utf8(item.value) for item in value.elts]
    return None


def listed_names(tree):
    simple = [node for node in ast.walk(tree) if isinstance(node, (ast.Assign, ast.AnnAssign, ast.AugAssign, ast.Expr))]
    parts = [part for node in simple if any(map(is_all, ast.walk(node))) for part in ast.walk(node)]
    return [ListedName(as_utf8(part.value), part.lineno) for part in parts if is_text(part)]


def name_tables(tree):
    """The texts of each collection that's written out at the top level, and that the file doesn't change."""
    changes = collections.Counter()
    for node in ast.walk(tree):
        match node:
            case ast.Name(name, ast.Store()) | ast.Subscript(ast.Name(name), _, ast.Store() | ast.Del()):
                changes[name] += 1
            case ast.Attribute(ast.Name(name), method) if method not in ("get", "items", "keys", "values"):
                changes[name] += 1

    tables = {}
    for node in tree.body:
        match node:
            case ast.Assign([ast.Name(name)], value) | ast.AnnAssign(ast.Name(name), _, value) if changes[name] == 1:
                tables[name] = written_texts(value)
    return tables


def written_texts(collection):
    match collection:
        case ast.List(items) | ast.Tuple(items) | ast.Set(items) | ast.Dict(items) if all(map(is_text, items)):
            return [as_utf8(item.value) for item in items]
    return None


def is_all(node):
    return isinstance(node, ast.Name) and node.id == "__all__"


def is_text(node):
    return isinstance(node, ast.Constant) and isinstance(node.value, str)


def is_about_another(test):
    """Whether it asks where some object is from, as in `cls.__module__ == "__main__"`."""
    has_attribute = any(isinstance(part, ast.Attribute) for part in ast.iter_child_nodes(test))
    return has_attribute and not any(getattr(part, "id", None) == "__name__" for part in ast.walk(test))


def is_single_target(node):
    return isinstance(node, (ast.Name, ast.Attribute, ast.Subscript))


def evident_truth(test, is_main):
    """The truth of a test that the module's own state has no say in, or else None."""
    match test:
        case ast.Constant(value):
            return bool(value)
        case ast.Name("TYPE_CHECKING") | ast.Attribute(_, "TYPE_CHECKING"):
            return False
        case ast.Compare(ast.Name("__name__"), [ast.Eq() | ast.NotEq() as operator], [ast.Constant("__main__")]):
            return is_main == isinstance(operator, ast.Eq)
        case ast.UnaryOp(ast.Not(), operand) if (truth := evident_truth(operand, is_main)) is not None:
            return not truth
    return None


def as_utf8(text):
    """Spells out lone surrogates, which a Python string may hold and a Stet text may not."""
    return text.encode("utf-8", "backslashreplace").decode("utf-8")


def respell_private_names(tree):
    """Inside a class C, Python's compiler spells __x as _C__x, except as a call's keyword."""
    pending = [(tree, "")]
    while pending:
        node, owner = pending.pop()
        body = set(node.body) if isinstance(node, ast.ClassDef) else ()
        pending += [(child, node.name.lstrip("_") if child in body else owner) for child in ast.iter_child_nodes(node)]
        for field in NAME_FIELDS.get(type(node), []):
            setattr(node, field, respelled(getattr(node, field), owner))


def respelled(name, owner):
    if isinstance(name, list):
        return [respelled(each, owner) for each in name]
    is_private = owner and name and name.startswith("__") and not name.endswith("__")
    return f"_{owner}{name}" if is_private else name


class Scope:
    """The module, class or function whose body is being translated."""

    def __init__(self, kind):
        self.kind = kind
        self.globals = set()
        self.nonlocals = set()
        self.assigned = []
        self.changed = set()  # The variables whose items it may change.
        self.jumps = set()  # Whether the innermost loop has a "break" or a "return".
        self.is_getattr = False  # A module's, which is called with a name that's known.
        self.yields = False
        self.has_handlers = False
        self.may_return_true = False


class Translator:
    """Turns one file's tree into statements and expressions, in the order that Python runs them."""

    def __init__(self, name_tables):
        self.name_tables = name_tables
        self.blocks = []
        self.expressions = []
        self.patterns = []
        self.definitions = {}
        self.has_main_guard = False
        self.imports = []
        self.stars = []
        self.shared_names = set()
        self.late_attributes = set()
        self.late_changes = set()
        self.subcommand_names = set()
        self.idle_blocks = set()
        self.scopes = [Scope("module")]
        self.evaluates_annotations = True
        self.last_chance = 0
        self.passes = 1
        self.cases_of_main = {True, False}

    def site(self, line):
        return Site(
            line=line,
            last_chance=max(line, self.last_chance) if len(self.scopes) == 1 else None,
            runs_as_main=True in self.cases_of_main,
            runs_on_import=False in self.cases_of_main,
        )

    def define(self, name, line, scope=None):
        scope = scope or self.scopes[-1]
        scope.assigned.append(name)
        if scope.kind == "module" or name in scope.globals:
            self.definitions.setdefault(name, []).append(self.site(line))
        return name

    def note_change(self, collection):
        match collection:
            case ast.Name(name):
                self.scopes[-1].changed.add(name)
            case ast.Attribute(owner, name) if self.is_late(owner):
                self.late_changes.add(name)

    def note_main_guard(self, test):
        if any(is_text(part) and part.value == "__main__" for part in ast.walk(test)):
            self.has_main_guard |= self.scopes[-1].kind == "module" or not is_about_another(test)

    def is_late(self, owner):
        """Whether this may be a module that's changed by a function, which may not be followed."""
        return self.scopes[-1].kind == "function" and getattr(owner, "id", None) not in ("self", "cls")

    # Statements

    def block(self, nodes, first=(), line=None):
        """The `first` actions come before the nodes, and belong to the given line."""
        statements = [Statement(line, action) for action in first]
        statements += [Statement(node.lineno, action) for node in nodes for action in self.actions(node)]
        self.blocks.append(statements)
        return len(self.blocks) - 1

    def side(self, nodes, test, truth):
        """The block that runs if the test has this truth."""
        outer = self.cases_of_main
        self.cases_of_main = {is_main for is_main in outer if evident_truth(test, is_main) in (truth, None)}
        block = self.block(nodes)
        self.idle_blocks.update((block, is_main) for is_main in outer - self.cases_of_main)
        self.cases_of_main = outer
        return block

    def actions(self, node):
        # A loop's last line is the last chance for all that's inside it, since that may run again.
        if len(self.scopes) == 1:
            has_header = isinstance(node, (ast.If, ast.Try, ast.TryStar, ast.With, ast.AsyncWith))
            self.last_chance = max(self.last_chance, node.body[0].lineno if has_header else node.end_lineno)

        if isinstance(node, ast.ImportFrom):
            names = [alias.name for alias in node.names]
            self.imports.append(Import(Origin(node.level, node.module or ""), names, self.site(node.lineno)))

        match node:
            case ast.Import(names):
                return [self.import_module(alias, node.lineno) for alias in names]
            case ast.ImportFrom(module, [ast.alias("*")], level):
                origin = Origin(level, module or "")
                self.stars.append(Star(origin, self.site(node.lineno)))
                return [Action.import_all(origin)]
            case ast.ImportFrom(module, names, level):
                if module == "__future__" and any(alias.name == "annotations" for alias in names):
                    self.evaluates_annotations = False
                imported = [
                    ImportedName(alias.name, self.define(alias.asname or alias.name, node.lineno)) for alias in names
                ]
                return [Action.import_names(Origin(level, module or ""), imported)]
            case ast.Assign([ast.Tuple(parts) | ast.List(parts)], value) if all(map(is_single_target, parts)):
                return [Action.hold(self.expression(value)), Action.unpack(self.targets(parts)[0])]
            case ast.Assign(targets, value):
                return self.assign(targets, self.expression(value))
            case ast.AugAssign(target, operator, value):
                actions = self.assign([target], self.change(target, value))
                if isinstance(operator, ast.BitOr):  # On a dict, it may set any item.
                    actions.append(Action.assign([Target.item(self.other([]), self.other([]))], self.other([])))
                return actions
            case ast.AnnAssign(target, annotation, value):
                actions = self.assign([target], self.expression(value)) if value else []
                if self.scopes[-1].kind == "function":
                    if isinstance(target, ast.Name):
                        self.define(target.id, node.lineno)
                elif self.evaluates_annotations:
                    actions.append(Action.evaluate(self.expression(annotation)))
                return actions
            case ast.FunctionDef() | ast.AsyncFunctionDef():
                return self.definition(node, self.function(node, node.name, node.body))
            case ast.ClassDef():
                return self.definition(node, self.class_(node))
            case ast.If(test, body, otherwise):
                return [Action.branch(self.expression(test), self.side(body, test, True), self.side(otherwise, test, False))]
            case ast.Assert(test, message):
                on_failure = self.block([], [Action.evaluate(self.other([message]))], node.lineno)
                return [Action.branch(self.expression(test), self.block([]), on_failure)]
            case ast.Match(subject, cases):
                return [Action.hold(self.expression(subject)), Action.one_of(self.match_cases(cases))]
            case ast.While(test):
                return [Action.while_loop(self.expression(test), self.loop(node, [], 1))]
            case ast.For(target, items) | ast.AsyncFor(target, items):
                whole, unpacking = self.targets([target])
                listed = len(items.elts) if isinstance(items, (ast.List, ast.Tuple)) else 0
                return [Action.for_loop(self.expression(items), whole, self.loop(node, unpacking, listed))]
            case ast.Try(body, handlers, otherwise, final) | ast.TryStar(body, handlers, otherwise, final):
                parts = self.block(body), [self.handler(each) for each in handlers], self.block(otherwise)
                return [Action.attempt(Try(*parts, self.block(final)))]
            case ast.With(items) | ast.AsyncWith(items):
                return [self.within(node, items)]
            case ast.Raise(exception, cause):
                return [Action.raise_(exception and self.expression(exception), cause and self.expression(cause))]
            case ast.Break():
                self.scopes[-1].jumps.add("break")
                return [Action.leave_loop]
            case ast.Continue():
                return [Action.next_pass]
            case ast.Global(names):
                self.scopes[-1].globals.update(names)
                self.shared_names.update(names)
                return []
            case ast.Nonlocal(names):
                self.scopes[-1].nonlocals.update(names)
                self.shared_names.update(names)
                return []
            case ast.Return(value):
                self.scopes[-1].jumps.add("return")
                if value and not (isinstance(value, ast.Constant) and not value.value):
                    self.scopes[-1].may_return_true = True
                return [Action.give_back(self.expression(value or ast.Constant(None)))]
            case ast.Delete(targets):
                return [action for target in targets for action in self.delete(target)]
            case ast.Expr(value):
                return [Action.evaluate(self.expression(value))]
            case _:
                return []

    def import_module(self, alias, line):
        self.imports.append(Import(Origin(0, alias.name), [], self.site(line)))
        self.define(alias.asname or alias.name.partition(".")[0], line)
        return Action.import_module(alias.name, alias.asname)

    def loop(self, node, first, sure_passes):
        """A doubtful pass may follow the sure ones."""
        assigned, outer_passes = self.scopes[-1].assigned, self.passes
        start, outer_jumps = len(assigned), self.scopes[-1].jumps
        self.scopes[-1].jumps = jumps = set()
        has_too_many_passes = outer_passes > 1 and outer_passes * (sure_passes + 1) > MAX_PASSES
        self.passes *= 1 if has_too_many_passes else sure_passes + 1
        body = self.block(node.body, first, node.lineno)
        self.passes = outer_passes
        outer_jumps |= jumps - {"break"}
        self.scopes[-1].jumps = outer_jumps
        return Loop(
            body=body,
            assigned=set(assigned[start:]),
            otherwise=self.block(node.orelse),
            has_too_many_passes=has_too_many_passes,
            is_endless=isinstance(node, ast.While) and all(evident_truth(node.test, is_main) for is_main in (True, False)),
            has_way_out=bool(jumps),
        )

    def within(self, node, items):
        item, *rest = items
        context = self.expression(item.context_expr)
        whole, unpacking = self.targets([item.optional_vars] if item.optional_vars else [])
        if rest:
            body = self.block([], [*unpacking, self.within(node, rest)], node.lineno)
        else:
            body = self.block(node.body, unpacking, node.lineno)
        return Action.within(With(context, whole, body, isinstance(node, ast.AsyncWith)))

    def handler(self, node):
        self.scopes[-1].has_handlers = True
        classes = node.type.elts if isinstance(node.type, ast.Tuple) else [node.type]
        first = self.assign([ast.Name(node.name, lineno=node.lineno)], self.other([])) if node.name else []
        body = self.block(node.body, first, node.lineno)
        return Handler([self.expression(each) for each in classes if each], body, node.lineno)

    def match_cases(self, cases):
        """An empty case stands for none of them."""
        written, last = [self.match_case(case) for case in cases], cases[-1]
        is_complete = isinstance(last.pattern, ast.MatchAs) and not last.pattern.pattern and not last.guard
        if is_complete:
            return written
        return [*written, Case(self.add_pattern(Pattern.anything), None, self.block([]), 0, last.pattern.lineno)]

    def match_case(self, case):
        self.note_main_guard(case.pattern)
        line = case.pattern.lineno
        first = []
        for part in ast.walk(case.pattern):
            match part:
                case ast.MatchValue(value) | ast.MatchClass(value):
                    first.append(Action.evaluate(self.expression(value)))
                case ast.MatchAs(name=str(name)) | ast.MatchStar(str(name)) | ast.MatchMapping(rest=str(name)):
                    first.append(Action.assign([Target.variable(self.define(name, line))], self.other([])))
        guard = case.guard and self.expression(case.guard)
        first.append(Action.evaluate(self.add(Expression.other([] if guard is None else [guard]))))
        return Case(self.pattern(case.pattern), guard, self.block(case.body, first, line), len(first), line)

    def pattern(self, node):
        match node:
            case ast.MatchValue(value):
                return self.add_pattern(Pattern.equal_to(self.expression(value)))
            case ast.MatchSingleton(value):
                return self.add_pattern(Pattern.equal_to(self.expression(ast.Constant(value))))
            case ast.MatchAs(inner, name):
                pattern = self.pattern(inner) if inner else self.add_pattern(Pattern.anything)
                return self.add_pattern(Pattern.captured(pattern, name)) if name else pattern
            case ast.MatchOr(parts):
                return self.add_pattern(Pattern.alternatives([self.pattern(part) for part in parts]))
            case ast.MatchSequence(parts) if not any(isinstance(part, ast.MatchStar) for part in parts):
                return self.add_pattern(Pattern.sequence([self.pattern(part) for part in parts]))
            case _:
                return self.add_pattern(Pattern.other)

    def add_pattern(self, pattern):
        self.patterns.append(pattern)
        return len(self.patterns) - 1

    def assign(self, targets, value):
        whole, unpacking = self.targets(targets)
        return [Action.assign(whole, value), *unpacking]

    def targets(self, targets):
        """Returns the targets that get the value itself, and actions that give the rest unknown ones."""
        whole, rest = [], []
        for target in targets:
            match target:
                case ast.Name(name):
                    whole.append(Target.variable(self.define(name, target.lineno)))
                case ast.Attribute(owner, name):
                    if self.is_late(owner):
                        self.late_attributes.add(name)
                    whole.append(Target.attribute(self.expression(owner), name))
                case ast.Tuple(parts) | ast.List(parts):
                    rest += self.assign(parts, self.other([]))
                case ast.Starred(part):
                    rest += self.assign([part], self.other([]))
                case ast.Subscript(owner, key):
                    self.note_change(owner)
                    whole.append(Target.item(self.expression(owner), self.expression(key)))
        return whole, rest

    def delete(self, target):
        match target:
            case ast.Name(name):
                return [Action.delete(name)]
            case ast.Attribute(owner, name):
                return [Action.delete_attribute(self.expression(owner), name)]
            case ast.Tuple(parts) | ast.List(parts):
                return [action for part in parts for action in self.delete(part)]
            case ast.Subscript(owner, key):
                return [Action.evaluate(self.change(owner, key))]

    # Functions and classes

    def definition(self, node, value):
        for decorator in reversed(node.decorator_list):
            value = self.call_with(self.expression(decorator), value, decorator.lineno, is_decorator=True)
        return [Action.assign([Target.variable(self.define(node.name, node.lineno))], value)]

    def function(self, node, name, body):
        signature = node.args
        positional = [*signature.posonlyargs, *signature.args]
        defaults = [None] * (len(positional) - len(signature.defaults)) + signature.defaults + signature.kw_defaults
        parameters = [
            Parameter(
                name=parameter.arg,
                is_positional=parameter in positional,
                takes_keyword=parameter not in signature.posonlyargs,
                default=default and self.expression(default),
            )
            for parameter, default in zip(positional + signature.kwonlyargs, defaults)
        ]

        declared = [each for each in [*positional, signature.vararg, *signature.kwonlyargs, signature.kwarg] if each]
        annotations = [each.annotation for each in declared] + [getattr(node, "returns", None)]
        evaluated = [self.expression(each) for each in annotations if each and self.evaluates_annotations]

        self.scopes.append(Scope("function"))
        self.scopes[-1].is_getattr = name == "__getattr__" and len(self.scopes) == 2
        self.scopes[-1].assigned += [each.arg for each in declared]
        rest = [each and each.arg for each in (signature.vararg, signature.kwarg)]
        return self.finish_function(name, parameters, rest, evaluated, body, isinstance(node, ast.AsyncFunctionDef))

    def finish_function(self, name, parameters, rest, annotations, nodes, is_lazy):
        body = self.block(nodes)
        scope = self.scopes.pop()
        local_names = set(scope.assigned) - scope.globals - scope.nonlocals
        if scope.kind == "function":
            self.late_changes |= scope.changed - local_names
        function = Function(
            name=name,
            parameters=parameters,
            rest=rest[0],
            rest_by_name=rest[1],
            annotations=annotations,
            body=body,
            locals=local_names,
            globals=scope.globals,
            is_lazy=is_lazy or scope.yields,
            may_suppress=scope.has_handlers if scope.yields else scope.may_return_true,
        )
        return self.add(Expression.function(function))

    def comprehension(self, node, results):
        """Writes the clauses out as loops in a function, and calls that, as Python's compiler does."""
        line = node.lineno
        first_items = node.generators[0].iter
        is_listed = isinstance(first_items, (ast.List, ast.Tuple)) and all(
            isinstance(item, ast.Constant) for item in first_items.elts
        )

        body = [ast.Expr(ast.List(results), lineno=line)]
        for clause in reversed(node.generators):
            for test in reversed(clause.ifs):
                body = [ast.If(test, body, [], lineno=line)]
            items = ast.Name(".0", lineno=line) if clause.iter is first_items and not is_listed else clause.iter
            body = [ast.For(clause.target, items, body, [], lineno=line)]

        argument = self.expression(first_items)
        self.scopes.append(Scope("comprehension"))
        self.scopes[-1].assigned.append(".0")
        is_lazy = isinstance(node, ast.GeneratorExp)
        call = self.call_with(self.finish_function("<comprehension>", [], [None, None], [], body, is_lazy), argument, line)
        return call if is_lazy else self.add(Expression.comprehension(call))

    def binding(self, name, value, line):
        """In a comprehension, := defines the name outside it."""
        scope = next(scope for scope in reversed(self.scopes) if scope.kind != "comprehension")
        return self.add(Expression.binding(self.define(name, line, scope), self.expression(value)))

    def call_with(self, callee, argument, line, is_decorator=False):
        return self.add(Expression.call(Call(callee, [Argument(Passing.by_position, argument)], line, is_decorator)))

    def argument(self, node):
        match node:
            case ast.Starred(value) | ast.keyword(None, value):
                return Argument(Passing.unpacked, self.expression(value))
            case ast.keyword(name, value):
                return Argument(Passing.by_name(name), self.expression(value))
            case _:
                return Argument(Passing.by_position, self.expression(node))

    def class_(self, node):
        arguments = [self.argument(argument) for argument in [*node.bases, *node.keywords]]
        self.scopes.append(Scope("class"))
        body = self.block(node.body)
        return self.add(Expression.class_(Class(node.name, node.lineno, arguments, body, self.scopes.pop().globals)))

    # Expressions

    def add(self, expression):
        self.expressions.append(expression)
        return len(self.expressions) - 1

    def other(self, nodes):
        return self.add(Expression.other([self.expression(node) for node in nodes if node is not None]))

    def loosely_kept(self, nodes):
        """An unknown value that holds these, among others."""
        items = self.add(Expression.sequence([self.expression(node) for node in nodes if node is not None], False))
        return self.add(Expression.other([items]))

    def change(self, collection, operand):
        self.note_change(collection)
        changed = self.add(Expression.changed(self.expression(collection)))
        return self.add(Expression.other([changed, self.expression(operand)]))

    def equality(self, left, right):
        return self.add(Expression.equality(self.expression(left), self.expression(right)))

    def choice(self, test, then, otherwise):
        return self.add(Expression.choice(Choice(test, then, otherwise)))

    def membership(self, item, table):
        texts = self.name_tables.get(table.id) if isinstance(table, ast.Name) else written_texts(table)
        written = texts if texts and self.scopes[-1].is_getattr else None
        return self.add(Expression.membership(self.expression(item), self.expression(table), written))

    def joined(self, nodes):
        return self.add(Expression.joined([self.expression(node) for node in nodes], self.scopes[-1].is_getattr))

    def expression(self, node):
        if isinstance(node, ast.Compare):
            self.note_main_guard(node)

        match node:
            case ast.Name(name):
                return self.add(Expression.variable(name, node.lineno))
            case ast.Attribute(owner, name):
                if name in CHANGING_METHODS:
                    self.note_change(owner)
                return self.add(Expression.attribute(self.expression(owner), name, node.end_lineno))
            case ast.Call(callee, positional, keywords):
                if getattr(callee, "attr", None) == "add_parser":
                    self.subcommand_names.update(as_utf8(name.value) for name in positional if is_text(name))
                arguments = [self.argument(argument) for argument in [*positional, *keywords]]
                line = callee.end_lineno if isinstance(callee, ast.Attribute) else node.lineno
                return self.add(Expression.call(Call(self.expression(callee), arguments, line, False)))
            case ast.Lambda(_, value):
                return self.function(node, "<lambda>", [ast.Return(value, lineno=value.lineno)])
            case ast.ListComp(item) | ast.SetComp(item) | ast.GeneratorExp(item):
                return self.comprehension(node, [item])
            case ast.DictComp(key, value):
                return self.comprehension(node, [key, value])
            case ast.Yield(value):
                self.scopes[-1].yields = True
                return self.add(Expression.yielded(self.loosely_kept([value])))
            case ast.YieldFrom(value):
                self.scopes[-1].yields = True
                return self.add(Expression.yielded_from(self.expression(value)))
            case ast.Await(value):
                return self.add(Expression.awaited(self.expression(value)))
            case ast.Constant(None):
                return self.add(Expression.nothing)
            case ast.Constant(str(text)):
                return self.add(Expression.text(as_utf8(text)))
            case ast.Constant(int(value)) if value.bit_length() < 64:
                return self.add(Expression.constant(repr(value), bool(value)))
            case ast.Constant(value):
                return self.add(Expression.truth(bool(value)))
            case ast.List(items) | ast.Tuple(items) if not any(isinstance(item, ast.Starred) for item in items):
                return self.add(Expression.sequence([self.expression(item) for item in items], isinstance(node, ast.Tuple)))
            case ast.List(items) | ast.Tuple(items):
                return self.loosely_kept(items)
            case ast.Set(items):
                return self.add(Expression.set([self.expression(item) for item in items]))
            case ast.Subscript(owner, key):
                return self.add(Expression.item(self.expression(owner), self.expression(key)))
            case ast.UnaryOp(ast.Not(), operand):
                return self.add(Expression.negation(self.expression(operand)))
            case ast.Compare(left, [ast.Eq() | ast.Is()], [right]):
                return self.equality(left, right)
            case ast.Compare(left, [ast.NotEq() | ast.IsNot()], [right]):
                return self.add(Expression.negation(self.equality(left, right)))
            case ast.Compare(item, [ast.In()], [table]):
                return self.membership(item, table)
            case ast.Compare(item, [ast.NotIn()], [table]):
                return self.add(Expression.negation(self.membership(item, table)))
            case ast.BinOp(left, ast.Add(), right):
                return self.joined([left, right])
            case ast.JoinedStr(parts):
                return self.joined(parts)
            case ast.FormattedValue(value, conversion=-1, format_spec=None):
                return self.expression(value)
            case ast.Compare(left, _, [right, *rest]) if rest:
                return self.choice(self.other([left, right]), self.other(rest), None)
            case ast.IfExp(test, then, otherwise):
                return self.choice(self.expression(test), self.expression(then), self.expression(otherwise))
            case ast.BoolOp(operator, operands):
                *tests, value = [self.expression(operand) for operand in operands]
                for test in reversed(tests):
                    sides = (value, None) if isinstance(operator, ast.And) else (None, value)
                    value = self.choice(test, *sides)
                return value
            case ast.NamedExpr(ast.Name(name), value):
                return self.binding(name, value, node.lineno)
            case ast.Dict(keys, values) if None not in keys:
                return self.add(Expression.dictionary([self.expression(part) for pair in zip(keys, values) for part in pair]))
            case ast.Dict(keys, values):
                return self.loosely_kept([part for pair in zip(keys, values) for part in pair])
            case _:
                return self.other([child for child in ast.iter_child_nodes(node) if isinstance(child, ast.expr)])
