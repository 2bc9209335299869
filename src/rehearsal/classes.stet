// Classes: their bodies, the special methods that run as they're defined, and their methods.
//
// A missing attribute of a class or an instance is never reported, since those aren't half-loaded.
part of rehearsal

type DefinedClass {
  scope: ScopeId,
  lineage: List<ClassId?>,  // The order of method lookup. A base that's not the project's is none.
  metaclass: ClassId?,
  library_bases: List<Text>,  // Its own, and those of its ancestors.
}

fn DefinedClass.is_suppress(self) -> Bool { @library_bases.has(suppress_class) }

// The classes from libraries that a class is or inherits from.
fn Rehearsal.library_classes(self, class: Value) -> List<Text> {
  if class.outside_path() is some(path) { return [path] }
  if class is :object(:class(own)) { @classes[own].library_bases } else { [] }
}

// These bases have no methods that would hide those of the project's classes.
const plain_bases: List<Text> = ["builtins.object", "abc.ABC"]

fn Rehearsal.define_class(edit self, code: Source, class: Class) -> Value fails Stop {
  arguments = @evaluate_arguments(code, class.arguments)

  @move_to(class.line)
  parent = @current_scope()
  scope = @add_scope(parent, class.name, :class(parent, class.globals))
  @in_frame(scope, rehearsal => { _ = rehearsal.run_body(code, class.body) })

  id = @classes.size
  lineage = @lineage(id, arguments)
  metaclass = @metaclass(arguments, lineage[1..])
  bases = arguments.filter(argument => argument.passing is not :by_name(_))
  library_bases = Set.of(bases.flat_map(base => @library_classes(base.value))).into_list()
  @classes.push(DefinedClass { scope, lineage, metaclass, library_bases })

  // A call through an instance that's a class's member isn't followed.
  for name, value in copy @scopes[scope].names.values {
    if value is :object(:instance(_, _)) | :unknown | :member(_) {
      @keep(value, Use.of_attribute(name))
    }
  }

  keywords = arguments.filter(argument => argument.passing is not :by_position)
  if metaclass is some(meta) {
    @call_special_method(meta, "__new__", :object(:class(meta)), unknown_arguments())
  }

  if @find_special_method(id, "__init_subclass__", after: id) is some(:function(method)) {
    _ = @call_function(method, preceded_by(:object(:class(id)), keywords))
  }

  if metaclass is some(meta) {
    @call_special_method(meta, "__init__", :object(:class(id)), unknown_arguments())
  }

  :object(:class(id))
}

fn unknown_arguments() -> List<Passed> { [Passed { passing: :unpacked, value: :unknown }] }

fn Rehearsal.lineage(self, class: ClassId, arguments: [Passed]) -> List<ClassId?> {
  var bases = List<ClassId?>(), orders = List<List<ClassId?>>()
  for argument in arguments {
    if argument.passing is :by_name(_) { continue }
    if argument.value is :outside(path) and plain_bases.has(path) { continue }

    base: ClassId? = if argument.value is :object(:class(id)) { id } else { none }
    bases.push(base)
    orders.push(if base is some(id) { @classes[id].lineage } else { [none] })
  }

  orders.push(bases)
  var lineage: List<ClassId?> = [class]
  lineage.append(merged(orders))
  lineage.dedup()
  lineage
}

// Python's C3 merge, which keeps each of the orders. A base that's not the project's may be any
// class, so it's taken as soon as it can be.
fn merged(take orders: List<List<ClassId?>>) -> List<ClassId?> {
  var rests = orders, all = List<ClassId?>()
  loop {
    rests.retain(rest => not rest.is_empty())
    if rests.is_empty() { return all }

    // Python refuses a class whose bases have no such order.
    at = rests.find_where(
      rest => rest[0] is none or rests.all(other => not other[1..].has(rest[0]))
    ) else {
      all.push(none)
      return all
    }

    next = rests[at][0]
    all.push(next)
    for edit rest in rests {
      if rest[0] == next { _ = rest.remove(0) }
    }
  }
}

fn Rehearsal.metaclass(self, arguments: [Passed], ancestors: [ClassId?]) -> ClassId? {
  if arguments.first_where(argument => argument.passing == :by_name("metaclass")) is some(named) {
    return if named.value is :object(:class(meta)) { meta } else { none }
  }

  try ancestors.filter_map(ancestor => @classes[try ancestor].metaclass).first()
}

// With `after`, the search starts past that class, as it does for super(). Returns none if
// no class has the name.
fn Rehearsal.find_member(self, class: ClassId, name: Str, after: ClassId? = none) -> Value? {
  lineage = @classes[class].lineage
  start = if after is none { 0 } else { (lineage.find(after) else return :unknown) + 1 }
  for ancestor in lineage[start..] {
    if ancestor is none and @classes[class].is_suppress() and name == "__init__" {
      return :outside(suppress_init)
    }

    scope = @classes[ancestor else return :unknown].scope
    if @scopes[scope].names.values.get(name) is some(value) { return value.unless_literal() }
  }

  none
}

// Python makes __new__ static and __init_subclass__ a class method, whether or not they say so.
fn Rehearsal.find_special_method(
  self,
  class: ClassId,
  name: Str,
  after: ClassId? = none,
) -> Value? {
  match try @find_member(class, name, after) {
    :descriptor(:static_method, closure) if name == "__new__" => :function(closure)
    :descriptor(:class_method, closure) if name == "__init_subclass__" => :function(closure)
    found => found
  }
}

fn Rehearsal.member(edit self, receiver: Receiver, name: Str, after: ClassId? = none) -> Value
    fails Stop {
  is_instance = receiver is :instance(_, _)
  found = @find_member(receiver.class_id(), name, after) else Value.unknown
  is_unknown = (if found is :perhaps(inner) { inner } else { found }).is_unknown()
  if is_unknown and receiver is :instance(_, some(instance)) {
    if @instance_attribute(instance, name) is some(value) { return value }
    if @tool.library_parts.get(instance) is some(part) { return @attribute(copy part, name) }
  }

  match found {
    :function(closure) if name == "__init_subclass__" =>
      :method(closure, :class(receiver.class_id()))
    :function(closure) if is_instance and name != "__new__" => :method(closure, receiver)
    :descriptor(:static_method, closure) => :function(closure)
    :descriptor(:class_method, closure) => :method(closure, :class(receiver.class_id()))
    :descriptor(:property, closure) if is_instance => @call(:method(closure, receiver), [])
    :perhaps(:function(closure)) if is_instance => :perhaps(:method(closure, receiver))
    :post_init_caller(none) if is_instance => :post_init_caller(receiver)
    :outside(path) if is_instance and path == suppress_init => :suppress_init(receiver)
    :object(:instance(_, _)) => :member(name)  // It may be a descriptor of the project's own.
    :unknown if after is not none => @foreign_step(name)
    :unknown | :member(_) | :foreign(_) => @unknown_member(name)
    :perhaps(_) if is_unknown => :perhaps(:member(name))
    else => found
  }
}

fn Rehearsal.instantiate(edit self, class: ClassId, arguments: [Passed]) -> Value fails Stop {
  if @classes[class].metaclass is some(meta)
      and @find_member(meta, "__call__") is some(:function(method)) {
    return @call_function(method, preceded_by(:object(:class(class)), arguments))
  }

  @instance_count += 1
  instance = Value.object(:instance(class, @instance_count))
  @add_library_part(@instance_count, class, arguments)

  // An __init__ that isn't followed, such as a dataclass's, may keep what it's given.
  if @find_member(class, "__init__") is not some(:function(_)) {
    @keep_arguments(arguments, :any_attribute)
  }

  // A class's own __new__ may return anything, so its __init__ only may run.
  if @find_special_method(class, "__new__") is some(:function(method)) {
    _ = @call_function(method, preceded_by(:object(:class(class)), arguments))
    @maybe_do(rehearsal => rehearsal.call_special_method(class, "__init__", instance, arguments))
    @keep(instance)
    return :unknown
  }

  @call_special_method(class, "__init__", instance, arguments)
  instance
}

// @dataclass writes an __init__ unless the class has its own, and that doesn't call a base's.
fn Rehearsal.write_init(edit self, class: ClassId) {
  scope = @classes[class].scope
  if @scopes[scope].names.values.has("__init__") { return }

  has_post_init = @find_member(class, "__post_init__") is some(:function(_))
  @define_in(scope, "__init__", if has_post_init { :post_init_caller(none) } else { :unknown })
}

fn Rehearsal.call_special_method(
  edit self,
  class: ClassId,
  name: Str,
  first: Value,
  arguments: [Passed],
) fails Stop {
  method = @find_special_method(class, name) else return
  given = preceded_by(first, arguments)
  _ = if method.is_unknown() { @skip_call(given) } else { @call(method, given) }
}

// Without arguments, super() takes the running method's class and its first parameter.
fn Rehearsal.super(self, arguments: [Passed]) -> Value? {
  if arguments is [class, object] {
    :object(:class(after)) = class.value else return none
    :object(receiver) = object.value else return none
    return :super(after, receiver)
  }

  scope = @scopes[@current_scope()]
  :call(closure) = scope.kind else return none
  after = try @classes.find_last_where(class => class.scope == @closures[closure].scope)
  :object(receiver) =
    try scope.names.values.get((try @function_of(closure).parameters.first()).name) else return none
  :super(after, receiver)
}
