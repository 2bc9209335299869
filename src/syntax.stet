// What loading needs to know of a Python file. syntax.py reads it with Python's ast.
//
// Expressions and blocks refer to each other by their positions in the Source, since real code can
// nest more deeply than a value that comes from Python may.

pub type ExpressionId = Int
pub type BlockId = Int
pub type PatternId = Int

pub data Source {
  body: BlockId,
  blocks: List<List<Statement>>,
  expressions: List<Expression>,
  patterns: List<Pattern>,
  lines: List<Text>,
  script_refusal: Text?,  // Why Python won't start it by its path, though it can be imported.
  definitions: Map<Text, List<Site>>,  // Where each of the module's names is defined.
  has_main_guard: Bool,  // It compares something with "__main__".
  imports: List<Import>,  // All of them, wherever they are.
  stars: List<Star>,
  exports: List<Text>?,  // Its __all__, if that's written out once and never touched again.
  listed_names: List<ListedName>,  // Each text in a simple statement that has __all__ in it.
  shared_names: Set<Text>,  // The names that are declared global or nonlocal anywhere.
  late_attributes: Set<Text>,  // Those that a function assigns to, on anything but self or cls.
  subcommand_names: Set<Text>,  // The texts that are written in its calls of add_parser.
  idle_blocks: Set<(BlockId, Bool)>,  // Each with whether it's as __main__ that it never runs.
  late_changes: Set<Text>,  // The globals and such attributes whose items a function may change.
}

// A line that may define a name in its module.
pub data Site {
  line: Int,
  // It won't run once the module's body is past this line. One in a function may run at any time.
  last_chance: Int?,
  runs_as_main: Bool,
  runs_on_import: Bool,
}

pub fn Site.is_to_come(self, module: Str, line_reached: Int) -> Bool {
  if @last_chance is some(last) and last < line_reached { return false }
  @may_run(is_main: module == "__main__")
}

pub fn Site.may_run(self, is_main: Bool) -> Bool {
  if is_main { @runs_as_main } else { @runs_on_import }
}

pub data ListedName { name: Text, line: Int }

pub data Statement { line: Int, action: Action }

pub type Action =
  | evaluate(ExpressionId)
  | assign(targets: List<Target>, value: ExpressionId)
  | hold(ExpressionId)  // Evaluates it for the next action, which is `unpack` or `one_of`.
  | unpack(targets: List<Target>)
  | delete(Text)
  | delete_attribute(owner: ExpressionId, name: Text)
  | import_module(path: Text, alias: Text?)
  | import_names(origin: Origin, names: List<ImportedName>)
  | import_all(Origin)
  | branch(test: ExpressionId, then: BlockId, otherwise: BlockId)
  | one_of(List<Case>)  // The cases of a match statement, of which the last matches anything.
  | while_loop(test: ExpressionId, Loop)
  | for_loop(items: ExpressionId, targets: List<Target>, Loop)
  | attempt(Try)
  | within(With)
  | raise(exception: ExpressionId?, cause: ExpressionId?)
  | give_back(ExpressionId)  // A return statement.
  | leave_loop               // A break statement.
  | next_pass                // A continue statement.

// Those that it evaluates, apart from its targets' and its blocks'.
pub fn Action.expressions(self) -> List<ExpressionId> {
  match self {
    :evaluate(part)
      | :assign(_, part)
      | :hold(part)
      | :give_back(part)
      | :branch(part, _, _)
      | :while_loop(part, _)
      | :for_loop(part, _, _) => [part]
    :within(parts) => [parts.context]
    :raise(exception, cause) => [exception, cause].filter_map(part => part)
    else => []
  }
}

pub fn Action.targets(self) -> List<Target> {
  match self {
    :assign(targets, _) | :unpack(targets) | :for_loop(_, targets, _) => targets
    :within(parts) => parts.targets
    else => []
  }
}

pub fn Action.blocks(self) -> List<BlockId> {
  match self {
    :branch(_, then, otherwise) => [then, otherwise]
    :one_of(cases) => cases.map(case => case.block)
    :while_loop(_, parts) | :for_loop(_, _, parts) => [parts.body, parts.otherwise]
    :attempt(parts) =>
      parts.handlers.map(handler => handler.body) + [parts.body, parts.otherwise, parts.finally]
    :within(parts) => [parts.body]
    else => []
  }
}

// Its block begins with `opening` statements, which stand for the pattern and the guard if it isn't
// known whether those match.
pub data Case { pattern: PatternId, guard: ExpressionId?, block: BlockId, opening: Int, line: Int }

pub type Pattern =
  | anything
  | equal_to(ExpressionId)
  | captured(PatternId, name: Text)
  | alternatives(List<PatternId>)
  | sequence(List<PatternId>)
  | other

pub data Loop {
  body: BlockId,
  otherwise: BlockId,
  assigned: Set<Text>,
  // With the loops around it, so that they can't be followed one by one.
  has_too_many_passes: Bool,
  is_endless: Bool,   // As in `while True`.
  has_way_out: Bool,  // A break or a return is written in it.
}

pub data Try { body: BlockId, handlers: List<Handler>, otherwise: BlockId, finally: BlockId }

pub data With { context: ExpressionId, targets: List<Target>, body: BlockId, is_async: Bool }

// An except clause. A bare one has no classes, and catches everything.
pub data Handler { classes: List<ExpressionId>, body: BlockId, line: Int }

pub type Target =
  | variable(Text)
  | attribute(owner: ExpressionId, name: Text)
  | item(owner: ExpressionId, key: ExpressionId)

// The module in `from ..path import`, where the level is the number of dots.
pub data Origin { level: Size, path: Text }

// A plain `import` has no names.
pub data Import { origin: Origin, names: List<Text>, site: Site }

pub data Star { origin: Origin, site: Site }
pub data ImportedName { name: Text, alias: Text }

pub type Expression =
  | variable(name: Text, line: Int)
  | attribute(owner: ExpressionId, name: Text, line: Int)
  | call(Call)
  | awaited(ExpressionId)
  | yielded(ExpressionId)
  | yielded_from(ExpressionId)
  | function(Function)
  | class(Class)
  | text(Text)
  | constant(spelling: Text, is_true: Bool)  // True, False or an integer of up to 63 bits.
  | truth(Bool)                              // Any other literal, of which only its truth is kept.
  | nothing
  | sequence(List<ExpressionId>, is_tuple: Bool)
  | set(List<ExpressionId>)
  | dictionary(keys_and_values: List<ExpressionId>)  // Each key comes just before its value.
  | comprehension(call: ExpressionId)                // The list, set or dict that this call fills.
  | item(owner: ExpressionId, key: ExpressionId)
  | changed(ExpressionId)  // A value that's changed in place, by del or an operator such as +=.
  | negation(ExpressionId)
  | equality(ExpressionId, ExpressionId)
  // In a module's __getattr__, it has the collection's texts if the file doesn't change them.
  | membership(item: ExpressionId, collection: ExpressionId, written: List<Text>?)
  | joined(parts: List<ExpressionId>, is_in_getattr: Bool)  // By + or in an f-string.
  | choice(Choice)
  | binding(name: Text, value: ExpressionId)
  | other(parts: List<ExpressionId>)  // Evaluates its parts in order, and gives an unknown value.

// The expressions inside it, unless it's an attribute, an item or a call.
pub fn Expression.parts(self) -> List<ExpressionId> {
  match self {
    :awaited(part)
      | :yielded(part)
      | :yielded_from(part)
      | :comprehension(part)
      | :changed(part)
      | :negation(part)
      | :binding(_, part) => [part]
    :equality(first, second) | :membership(first, second, _) => [first, second]
    :sequence(parts, _) | :set(parts) | :dictionary(parts) | :joined(parts, _) | :other(parts) =>
      parts
    :choice(choice) => [some(choice.test), choice.then, choice.otherwise].filter_map(part => part)
    :function(function) => function.parameters.filter_map(parameter => parameter.default)
    :class(class) => class.arguments.map(argument => argument.value)
    else => []
  }
}

// `a if test else b`. A side that's none gives the test's own value, as in `and` and `or`.
pub data Choice { test: ExpressionId, then: ExpressionId?, otherwise: ExpressionId? }

pub data Call { callee: ExpressionId, arguments: List<Argument>, line: Int, is_decorator: Bool }
pub data Argument { passing: Passing, value: ExpressionId }
pub type Passing = by_position | by_name(Text) | unpacked

// A def or a lambda. A comprehension is a function too, which is called with its first iterable.
pub data Function {
  name: Text,
  parameters: List<Parameter>,  // These leave out *args and **kwargs, which are just locals.
  rest: Text?,                  // The name of its *args.
  rest_by_name: Text?,          // That of its **kwargs.
  annotations: List<ExpressionId>,
  body: BlockId,
  locals: Set<Text>,
  globals: Set<Text>,
  is_lazy: Bool,       // Calling a generator or a coroutine doesn't run its body.
  may_suppress: Bool,  // As a context manager or an __exit__, it might swallow an exception.
}

pub data Parameter { name: Text, is_positional: Bool, takes_keyword: Bool, default: ExpressionId? }

pub data Class {
  name: Text,
  line: Int,
  arguments: List<Argument>,  // Its bases, and keywords such as metaclass.
  body: BlockId,
  globals: Set<Text>,
}

// What the interpreter has before any script starts.
pub data Interpreter {
  builtins: Set<Text>,
  module_methods: Set<Text>,
  plain_methods: Set<Text>,  // Those of texts, collections and files.
  preloaded: Set<Text>,      // Modules that a project's file of the same name can't hide.
  standard_library: Set<Text>,
}

// An entry of [project.scripts]. If it's malformed, it has no target.
pub data EntryPoint { name: Text, reference: Text, target: EntryTarget? }

// For "ops.cli:App.run", the function is App, and the one attribute is run.
pub data EntryTarget { module: Text, function: Text, attributes: List<Text> }

pub data InvalidSyntax { message: Text }

pub port Python {
  parse(contents: [u8]) readonly -> Source fails InvalidSyntax
  entry_points(pyproject: [u8]) readonly -> List<EntryPoint> fails InvalidSyntax
  interpreter() readonly -> Interpreter
}
