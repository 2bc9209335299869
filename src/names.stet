// The names that a module, a class or a call has defined so far, and what's known of their values.

pub type ScopeId = Int
pub type ClosureId = Int
pub type ClassId = Int
pub type InstanceId = Int
pub type ParserId = Int
pub type NamespaceId = Int
pub type CollectionId = Int
pub type CommandId = Int

// What a method is bound to. An instance has no id if it may be one of several.
pub type Receiver = class(ClassId) | instance(ClassId, InstanceId?)

pub fn Receiver.class_id(self) -> ClassId {
  match self {
    :class(class) | :instance(class, _) => class
  }
}

fn Receiver.blurred(self) -> Receiver {
  if self is :instance(class, _) { :instance(class, none) } else { self }
}

pub type Descriptor = static_method | class_method | property

// A library's decorator that returns the function that it's given, and a function that makes one.
pub table Decorator | maker: Str {
  plain             | "functools.wraps"
  parameter         | "click.option"
}

pub type Value =
  | unknown
  | member(name: Text)   // An attribute of which only the name is known.
  | foreign(name: Text)  // What a library has made, and the last name that led to it.
  | nothing
  | truth(Bool)
  | constant(spelling: Text, is_true: Bool)  // True, False or an integer.
  | text(Text)
  | module(Text)   // One of the project's, by its dotted name.
  | outside(Text)  // A builtin or something from another library, such as "os.path".
  | decorator(Decorator)
  | function(ClosureId)
  | paused(ClosureId, ScopeId)  // A generator or a coroutine, with its arguments bound.
  | classes(List<Value>)        // A tuple or a list of what may be exception classes.
  | maybe_classes(List<Value>)  // Exception classes that only may be caught.
  | suppressor(classes: List<Value>)
  | exit_stack(Int)
  | exit_stack_method(stack: Int, name: Text)
  | suppress_init(Receiver)  // The __init__ that an instance has inherited from suppress.
  | object(Receiver)
  | method(ClosureId, Receiver)
  | descriptor(Descriptor, ClosureId)
  | accessor_adder(getter: ClosureId)  // A property's `setter` or `deleter`.
  | post_init_caller(Receiver?)  // The __init__ of a dataclass that has a __post_init__.
  | cache_maker(size: Int?)  // lru_cache with its options. The size is none if it isn't known.
  | cache_clearer(ClosureId)
  | perhaps(Value)  // Either this or something that isn't known.
  | super(after: ClassId, Receiver)
  | parser(ParserId)      // An argparse parser, or one of its groups of arguments.
  | subparsers(ParserId)  // What that parser's add_subparsers has returned.
  | parser_method(ParserId, name: Text)
  | namespace(NamespaceId)       // What parse_args has returned.
  | namespace_dict(NamespaceId)  // Its vars().
  | command(CommandId)           // A command or a group of click's.
  | command_method(CommandId, name: Text)
  | command_maker(Int)  // The decorator that click's `command` or `group` has returned.
  | given_context(Value)  // A function that click passes one more argument to, before the others.
  | renamer(Text?)  // What functools.wraps has returned, with the name of its function.
  | empty  // An empty tuple, or an empty list whose changes aren't followed.
  | collection(CollectionId)  // One that's written out, and that's followed from there.
  | getter(CollectionId)  // A dict's `get`.

pub fn Value.is_unknown(self) -> Bool { self is :unknown | :member(_) | :foreign(_) }

// Whether it's one known thing of a library's, or a builtin.
pub fn Value.is_outside(self) -> Bool { self is :outside(_) | :decorator(_) }

// Where such a value comes from. A decorator has no name there, so it goes by its maker's.
pub fn Value.outside_path(self) -> Str? {
  match self {
    :outside(path) => path[..]
    :decorator(decorator) => decorator.maker
    else => none
  }
}

// Returns none if only a real run could tell.
pub fn Value.is_true(self) -> Bool? {
  match self {
    :nothing => false
    :truth(truth) | :constant(_, truth) => truth
    :text(text) => not text.is_empty()
    :module(_)
      | :function(_)
      | :method(_, _)
      | :parser(_)
      | :subparsers(_)
      | :namespace(_)
      | :command(_) => true
    else => none
  }
}

// Only texts and None are compared, since a number may be kept as just its truth.
pub fn Value.equals(self, other: Value) -> Bool? {
  if self is :text(a) and other is :text(b) { return a == b }
  are_known = @is_true() is not none and other.is_true() is not none
  if are_known and (self is :nothing or other is :nothing) { self == other } else { none }
}

pub fn Value.as_text(self) -> Text? {
  if self is :text(text) { text } else { none }
}

// Whether it's followed from place to place, so that what's done to it is seen.
pub fn Value.is_tracked(self) -> Bool {
  self is :parser(_)
    | :subparsers(_)
    | :namespace(_)
    | :perhaps(:namespace(_))
    | :namespace_dict(_)
    | :command(_)
    | :collection(_)
}

// The function that a call of it would run.
pub fn Value.closure(self) -> ClosureId? {
  match self {
    :function(closure) | :method(closure, _) => closure
    :given_context(inner) | :perhaps(inner) => inner.closure()
    else => none
  }
}

// Whether it's something of the project's that can be run, or whose attributes can.
pub fn Value.has_code(self) -> Bool {
  match self {
    :function(_) | :method(_, _) | :descriptor(_, _) | :object(_) | :module(_) => true
    :given_context(inner) | :perhaps(inner) => inner.has_code()
    else => false
  }
}

pub fn Value.is_literal(self) -> Bool { self is :nothing | :truth(_) | :constant(_, _) | :text(_) }

// Drops a literal, for places where code that isn't followed could have replaced it.
pub fn Value.unless_literal(self) -> Value {
  if @is_literal() { :unknown } else { self }
}

// Keeps it from deciding a condition, for a variable that may have been given any other value.
pub fn Value.unsettled(take self) -> Value {
  if self is :function(_) | :method(_, _) | :module(_) { :perhaps(self) } else { @unless_literal() }
}

// What's known of a value that may be either of these.
pub fn Value.either(self, other: Value) -> Value {
  if self == other { return self }
  if @blurred() == other.blurred() { return @blurred() }

  // argparse's result may still lead to the chosen handler.
  if self is :namespace(id) | :perhaps(:namespace(id)) { return :perhaps(:namespace(id)) }
  if other is :namespace(id) | :perhaps(:namespace(id)) { return :perhaps(:namespace(id)) }
  if @is_foreign() and other.is_foreign() { :foreign("") } else { :unknown }
}

// Whether it's known not to be the project's.
fn Value.is_foreign(self) -> Bool { @is_literal() or @is_outside() or self is :foreign(_) }

// Drops what tells it from others that act alike.
pub fn Value.blurred(self) -> Value {
  match self {
    :object(receiver) => :object(receiver.blurred())
    :method(closure, receiver) => :method(closure, receiver.blurred())
    :constant(_, truth) => :truth(truth)
    :perhaps(inner) => :perhaps(inner.blurred())
    else => self
  }
}

pub type Names { pub readonly values: Map<Text, Value> = Map() }

// The evidence that a name wasn't defined when it was needed. Only `look_up` can make it, and a
// failure can't be reported without it.
pub type Absent { pub readonly name: Text }

pub type Lookup = found(Value) | absent(Absent)

pub fn Names.new() -> Names { Names {} }

pub fn Names.look_up(self, name: Str) -> Lookup {
  claim (result is :absent(_)) == not @values.has(name)
  claim if result is :absent(absent) { absent.name == name }

  if @values.get(name) is some(value) { :found(value) } else { :absent(Absent { name }) }
}

pub fn Names.define(edit self, name: Str, take value: Value) {
  claim every other: Text {
    @values.has(other) == (other == name or (old @values).has(other))
  }

  @values[name] = value
}

// For code that may not run. The name counts as defined, so that it can't be blamed later.
pub fn Names.maybe_define(edit self, name: Str, value: Value) {
  claim every other: Text {
    @values.has(other) == (other == name or (old @values).has(other))
  }

  @define(name, if @values.get(name) is some(earlier) { earlier.either(value) } else { value })
}

pub fn Names.delete(edit self, name: Str) {
  claim every other: Text {
    @values.has(other) == (other != name and (old @values).has(other))
  }

  @values.retain((other, _) => other != name)
}

test "a name is there from its definition until it's deleted" {
  var names = Names.new()
  expect names.look_up("a") is :absent(_)
  names.define("a", :module("m"))
  expect names.look_up("a") is :found(:module("m")) and names.look_up("b") is :absent(_)
  names.delete("a")
  expect names.look_up("a") is :absent(_)
}

test "a value is only known to be a library's if it is on both sides" {
  expect Value.outside("json").either(each(Value.nothing, Value.foreign("load"))) is :foreign(_)
  expect Value.outside("json").either(each(Value.function(0), Value.member("load"))) is :unknown
}
