// Names and modules that are chosen while the code runs.
part of rehearsal

// Code that reaches for sys.modules or a frame usually changes its own module, or the one that's
// being loaded.
fn Rehearsal.expose_running_modules(edit self) {
  if @stack.is_empty() { return }
  @expose(@module_scope())
  loading =
    @stack.last_where(activation => @scopes[activation.scope].kind is :module(_)) else return
  @expose(loading.scope)
}

// `globals()[key] = value` keeps no way to change other names later.
fn Rehearsal.set_item(edit self, code: Source, owner: ExpressionId, key: ExpressionId, value: Value)
    fails Stop {
  is_global = code.expressions[owner] is :call(call)
    and call.arguments.is_empty()
    and code.expressions[call.callee] is :variable(_, _)
    and @evaluate(code, call.callee) is :outside(path)
    and behavior_of(path) is :reaches_names
  collection = if is_global { Value.unknown } else { @evaluate(code, owner) }
  if collection is not :command_method(_, "commands") { @change(collection) }
  name = @evaluate(code, key)
  if collection is :command_method(group, "commands") { @add_command(group, value, name) }
  @keep(value)
  _ = @unknown_step()
  if not is_global { return @expire_literals(name) }

  scope = @module_scope()
  :text(known) = name else return @open(scope)
  @mark_open(scope)
  @scopes[scope].forget_literal(known)
}

// Returns none if the module has no __getattr__, or if that refuses the name.
fn Rehearsal.ask_getattr(edit self, scope: ScopeId, name: Str) -> Value? fails Stop {
  module_getattr = try @scopes[scope].names.values.get("__getattr__")
  @call(module_getattr, preceded_by(:text(name), [])) catch stop {
    (:raised(exception) | :dead_end(:raises(exception))) = stop else fail stop
    if exception.class != class_of(:attribute_error) { fail stop }
    return none
  }
}

type Answer = given(Value) | refused | unsure

// Python asks a package's __getattr__ for a name before it takes that for a submodule's.
fn Rehearsal.ask_for_submodule(edit self, package: Str, name: Str) -> Answer fails Stop {
  scope = @modules.started(package).scope
  module_getattr = @scopes[scope].names.values.get("__getattr__") else return :refused

  // A __getattr__ that imports from its own package counts on being refused.
  if module_getattr is :function(closure) and @running_calls().has(closure) { return :refused }

  (errors, raises) = (@certainty.possible_errors, @certainty.possible_raises.size)
  outer = replace(edit @imports.asked_name, name)
  answer = @ask_getattr(scope, name) catch stop {
    @imports.asked_name = outer
    fail stop
  }

  @imports.asked_name = outer
  value = answer else return :refused
  may_refuse = @certainty.possible_errors > errors or @certainty.possible_raises.size > raises
  may_lack_getattr = @scopes[scope].latest_in_doubt.has("__getattr__")
  if may_refuse or may_lack_getattr { :unsure } else { :given(value) }
}

// Code that isn't followed may refuse the name that a __getattr__ passes on to it.
fn Rehearsal.hand_over(edit self, arguments: [Passed]) {
  if @imports.asked_name is some(name) and values_of(arguments).has(:text(name)) {
    @possible_error()
  }
}

fn values_of(arguments: [Passed]) -> List<Value> { arguments.map(argument => argument.value) }

fn Rehearsal.call_getattr(edit self, arguments: [Passed]) -> Value fails Stop {
  if arguments is [owner, _] and owner.value is not :module(_) { @hand_over(arguments) }
  match values_of(arguments) {
    [owner, :text(name)] => @attribute(owner, name)
    [:namespace(namespace), :text(name), default] => match @tool.namespaces[namespace].has(name) {
      some(true) => @namespace_attribute(namespace, name)
      some(false) => {
        @add_choice(default)
        default
      }
      none => :perhaps(@namespace_attribute(namespace, name))
    }
    [:perhaps(:namespace(namespace)), :text(name), _] => @possible_attribute(namespace, name)
    [owner, _] if owner.is_outside() => @foreign_step("")
    [_, :text(name), default] if not default.has_code() => @unknown_member(name)
    else => @unknown_member(computed_name)
  }
}

// A name that's there may be one that only may be defined, so the answer is never a sure yes.
fn Rehearsal.call_hasattr(edit self, arguments: [Passed]) -> Value {
  if values_of(arguments) is [:namespace(namespace), :text(attribute)] {
    return as_value(@tool.namespaces[namespace].has(attribute))
  }

  [:module(module), :text(name)] = values_of(arguments) else return :unknown
  scope = @modules.started(module).scope
  names = @scopes[scope].names.values
  may_have = names.has(name)
    or names.has("__getattr__")
    or module_attributes.has(name)
    or @project.interpreter.module_methods.has(name)
  is_unseen = @unseen_definition(scope, name) is not none
    or @is_compiled(scope)
    or @certainty.lost_track_at is not none
  may_run_later = @scopes[@module_scope()].made_in is not :sure
  if may_have or is_unseen or may_run_later { :unknown } else { :truth(false) }
}

fn Rehearsal.call_setattr(edit self, arguments: [Passed]) -> Value {
  if arguments is [_, name, given] and name.value is not :text(_) {
    @keep(given.value, :any_attribute)
  }

  match values_of(arguments) {
    [owner, :text(name), value] => @set_attribute(owner, name, value)
    [:module(module), ..] => @open(@modules.started(module).scope)
    [:namespace(namespace), ..] => @tool.namespaces[namespace].open()
    else => @expire_literals()
  }

  @unknown_step()
}

fn Rehearsal.call_import_module(edit self, arguments: [Passed]) -> Value fails Stop {
  if imported_name(arguments) is some(module) { return @import_module(module) }
  @lose_track(:computed_import)
  :unknown
}

// The module that `import_module` is asked for, if that's known.
fn imported_name(arguments: [Passed]) -> Text? {
  name = try match values_of(arguments) {
    [:text(path), :text(package)] => absolute_name(package, origin_of(path))
    [:text(path), ..] => absolute_name("", origin_of(path))
    else => none
  }

  if name.is_empty() { none } else { name }
}

fn origin_of(dotted: Str) -> Origin {
  level = dotted.bytes.skip(0, ".")
  Origin { level, path: dotted[level..] }
}

fn Rehearsal.call_dunder_import(edit self, arguments: [Passed]) -> Value fails Stop {
  if values_of(arguments) is [:text(path)] and origin_of(path).level == 0 and not path.is_empty() {
    _ = @import_module(path)
    return @import_module(path.cut('.').0)
  }

  @lose_track(:computed_import)
  :unknown
}
