// Functions. Defining one only evaluates its signature, and its body is rehearsed when it's called.
part of rehearsal

// Both sides of a doubtful branch are followed, so without a limit the work could double with each
// level of calls. It's counted afresh for each call that a module's own body makes.
const max_calls_per_function = 100

// Doubtful calls are counted apart, so that they don't use up the calls that are sure to happen.
type Followed { file: Text, body: BlockId, is_certain: Bool }

// A function that has been defined. `defaults` has an item for each of its parameters.
type Closure {
  definition: ExpressionId,
  scope: ScopeId,
  defaults: List<Value>,
  cache: Cache? = none,
  naming: Naming = :own,
}

// Where a function's __name__ comes from. A name that has been set may not be known.
type Naming = own | set_to(Text?)

type Passed { passing: Passing, value: Value }

fn preceded_by(first: Value, arguments: [Passed]) -> List<Passed> {
  var all: List<Passed> = [Passed { passing: :by_position, value: first }]
  all.extend(arguments)
  all
}

fn has_unpacked(arguments: [Passed]) -> Bool {
  arguments.any(argument => argument.passing is :unpacked)
}

fn keyword(arguments: [Passed], name: Str) -> Value? {
  copy (try arguments.first_where(argument => argument.passing == :by_name(name))).value
}

// What a library's parameter is given, by position or by name. Unpacked arguments are left out.
fn argument(arguments: [Passed], position: Int, name: Str) -> Value? {
  if arguments.get(position) is some(passed) and passed.passing is :by_position {
    return passed.value
  }

  keyword(arguments, name)
}

fn Rehearsal.function_of(self, closure: ClosureId) -> read Function {
  code = @code_of(@closures[closure].scope)
  :function(function) =
    code.expressions[@closures[closure].definition] else panic("it's a function")
  function
}

fn Rehearsal.name_of(self, function: Value) -> Text? {
  closure = try function.closure()
  match @closures[closure].naming {
    :own => @function_of(closure).name
    :set_to(name) => name
  }
}

// Returns the function.
fn Rehearsal.rename(edit self, function: Value, take name: Text?) -> Value {
  if function.closure() is some(closure) { @closures[closure].naming = :set_to(name) }
  function
}

fn Rehearsal.define_function(
  edit self,
  code: Source,
  definition: ExpressionId,
  function: Function,
) -> Value fails Stop {
  // Whatever its body needs, a function with nothing in its signature to evaluate does no harm.
  claim if function.annotations.is_empty()
      and every parameter in function.parameters { parameter.default is none } {
    succeeds and identical(@modules, old @modules) and identical(@risks, old @risks)
  }

  // Any other fails, loads and risks just what its defaults and annotations do.
  spec signature = (old self).after_signature(code, function.parameters, function.annotations)
  claim if signature fails stop { fails stop }
  claim if signature succeeds {
    succeeds and identical(self, Rehearsal {
      ..signature,
      closures: @closures,
      unfollowed: Unfollowed { ..signature.unfollowed, global_setters: @unfollowed.global_setters },
    })
  }

  defaults = @evaluate_signature(code, function.parameters, function.annotations)
  closure = @closures.size
  @closures.push(Closure { definition, scope: @current_scope(), defaults })
  if not function.globals.is_empty() { @unfollowed.global_setters.push(closure) }
  :function(closure)
}

// Returns a default for each parameter.
fn Rehearsal.evaluate_signature(
  edit self,
  code: Source,
  parameters: [Parameter],
  annotations: [ExpressionId],
) -> List<Value> fails Stop {
  claim if annotations.is_empty() and every parameter in parameters { parameter.default is none } {
    succeeds and identical(self, old self)
  }

  defaults = parameters.map(parameter => {
    if parameter.default is some(default) { @evaluate(code, default) } else { Value.unknown }
  })

  _ = @evaluate_all(code, annotations)
  defaults
}

// Only claims call this.
fn Rehearsal.after_signature(
  self,
  code: Source,
  parameters: [Parameter],
  annotations: [ExpressionId],
) -> Rehearsal fails Stop {
  var after = copy self
  _ = after.evaluate_signature(code, parameters, annotations)
  after
}

fn Rehearsal.evaluate_arguments(edit self, code: Source, arguments: [Argument]) -> List<Passed>
    fails Stop {
  passed = arguments.map(argument => Passed {
    passing: argument.passing,
    value: @evaluate(code, argument.value),
  })

  if has_unpacked(passed) { passed.flat_map(argument => @spread(argument)) } else { passed }
}

fn Rehearsal.evaluate_call(edit self, code: Source, call: Call) -> Value fails Stop {
  callee = @evaluate(code, call.callee)
  arguments = @evaluate_arguments(code, call.arguments)
  @move_to(call.line)

  // A decorator that isn't known is more likely to be a library's, as in @app.get("/").
  if call.is_decorator and callee is :unknown {
    @keep_arguments(arguments, :bare_call)
    return @skip_call(arguments)
  }

  @call(callee, arguments)
}

fn Rehearsal.call(edit self, callee: Value, arguments: [Passed]) -> Value fails Stop {
  if callee.is_unknown() { @note_stray_call(callee, arguments) }
  match callee {
    :function(closure) => @call_function(closure, arguments)
    :method(closure, receiver) => @call_function(closure, preceded_by(:object(receiver), arguments))
    :object(:class(class)) => @instantiate(class, arguments)
    :object(instance) => @call(@member(instance, "__call__"), arguments)
    :perhaps(inner) => {
      @maybe_do(rehearsal => { _ = rehearsal.call(inner, arguments) })
      @skip_call(arguments)
    }
    :accessor_adder(getter) => :descriptor(:property, getter)
    :post_init_caller(some(receiver)) => {
      method = @member(receiver, "__post_init__")
      if method is :post_init_caller(_) {
        @skip_call([])
      } else {
        @call(method, unknown_arguments())
      }
    }
    :post_init_caller(none) if arguments.first()?.value is some(:object(receiver)) =>
      @call(:post_init_caller(receiver), [])
    :cache_maker(size) => @with_cache(arguments.first()?.value else Value.unknown, Cache {
      size: size else 0,
      is_exact: size is not none,
    })
    :cache_clearer(closure) => {
      @clear_cache(closure)
      :nothing
    }
    :suppress_init(receiver) => @call_suppress_init(preceded_by(:object(receiver), arguments))
    :exit_stack_method(stack, name) => @call_exit_stack(stack, name, arguments)
    :getter(dict) => @call_getter(dict, arguments)
    :command(command) => @call_command(command, "__call__", arguments)
    :command_method(command, name) => @call_command(command, name, arguments)
    :command_maker(maker) => :command(
      @new_command(copy @tool.command_makers[maker], arguments.first()?.value else Value.unknown)
    )
    :given_context(function) => @call(function, preceded_by(:unknown, arguments))
    :renamer(name) => @rename(arguments.first()?.value else Value.unknown, name)
    :parser_method(parser, name) => @call_parser(parser, name, arguments)
    :outside(path) => @call_outside(path, arguments)
    :decorator(decorator) => @call_decorator(decorator, arguments)
    :unknown => @call_through(:bare_call, arguments)
    :member(name) if @may_be_kept(Use.of_attribute(name)) =>
      @call_through(Use.of_attribute(name), arguments)
    :member(name) | :foreign(name) => @call_library(name, arguments)
    else => @skip_call(arguments)
  }
}

// Code that isn't followed may call any of the project's functions, and so set their globals.
fn Rehearsal.skip_call(edit self, arguments: [Passed]) -> Value fails Stop {
  for argument in arguments {
    @maybe_resume(argument.value)
    if argument.passing is not :unpacked { @let_go(argument.value) }
  }

  @hand_over(arguments)

  for closure in replace(edit @unfollowed.global_setters, []) {
    module = @modules.started(@scopes[@closures[closure].scope].module).scope
    for name in @function_of(closure).globals.keys() { @scopes[module].maybe_set[name] = @here() }
  }

  @expire_literals()
  @unknown_step()
}

fn Rehearsal.call_function(edit self, closure: ClosureId, arguments: [Passed]) -> Value fails Stop {
  if @closures[closure].cache is none {
    @call_body(closure, arguments)
  } else {
    @call_cached(closure, arguments)
  }
}

fn Rehearsal.call_body(edit self, closure: ClosureId, arguments: [Passed]) -> Value fails Stop {
  name = @function_of(closure).name
  scope = @add_scope(@closures[closure].scope, "{name}()", :call(closure))
  @scopes[scope].names = bind(@function_of(closure), @closures[closure].defaults, arguments)
  @keep_extra_arguments(closure, arguments)
  @pass_on_extras(closure, scope, arguments)

  if @function_of(closure).is_lazy { :paused(closure, scope) } else { @run_call(closure, scope) }
}

// Runs a generator or a coroutine to its end. It has a result if that's been done already.
fn Rehearsal.resume(edit self, value: Value) -> Value fails Stop {
  :paused(closure, scope) = value else {
    @expire_literals()
    return @unknown_step()
  }

  if @scopes[scope].result is some(result) { result } else { @run_call(closure, scope) }
}

fn Rehearsal.maybe_resume(edit self, value: Value) fails Stop {
  if value is not :paused(_, _) { return }
  @maybe_do(rehearsal => { _ = rehearsal.resume(value) })
}

fn bind(function: Function, defaults: [Value], arguments: [Passed]) -> Names {
  // Unpacked arguments may fill any parameter, and they move the positions that follow them.
  unpacked = arguments.find_where(argument => argument.passing is :unpacked)
  positional =
    arguments[..unpacked else arguments.size].filter(argument => argument.passing is :by_position)

  var names = Names.new()
  for at, parameter in function.parameters {
    value = if parameter.is_positional and at < positional.size {
      positional[at].value
    } else if parameter.takes_keyword
        and arguments.first_where(argument => argument.passing == :by_name(parameter.name))
          is some(named) {
      named.value
    } else if unpacked is none {
      defaults[at]
    } else {
      Value.unknown
    }

    names.define(parameter.name, value)
  }

  named = function.parameters.count(parameter => parameter.is_positional)
  if function.rest is some(rest) and unpacked is none and named < positional.size {
    names.define(rest, as_classes(values_of(positional[named..])) else :unknown)
  }

  names
}

// Those that fill none of its named parameters.
fn extra_arguments(function: Function, arguments: [Passed]) -> List<Passed> {
  named = function.parameters.count(parameter => parameter.is_positional)
  var extra = List<Passed>()
  for at, argument in arguments {
    is_extra = match argument.passing {
      :by_position => at >= named
      :by_name(name) =>
        not function.parameters.any(parameter => parameter.takes_keyword and parameter.name == name)
      :unpacked => false
    }

    if is_extra { extra.push(argument) }
  }

  extra
}

// This is the only function that runs a function's body.
fn Rehearsal.run_call(edit self, closure: ClosureId, scope: ScopeId) -> Value fails Stop {
  project = @project
  code = project.source(@scopes[scope].file) else panic("its code has been run")
  body = @function_of(closure).body
  if not @should_follow(closure, Followed {
    file: @scopes[scope].file,
    body,
    is_certain: @certainty.doubt is none,
  }) {
    for value in @scopes[scope].names.values.values() { @let_go(value) }
    return @skip_call([])
  }

  @in_frame(scope, rehearsal => {
    // A call that may raise an error may leave its caller with an older value.
    flow = rehearsal.run_body(code, body)
    if not flow.never_goes_on or flow.dead_end is not none { rehearsal.add_result(scope, :nothing) }
  })

  @scopes[scope].result else :unknown
}

// The calls that have been started since the innermost module's body was.
fn Rehearsal.running_calls(self) -> List<ClosureId> {
  var calls = List<ClosureId>()
  for activation in reverse @stack {
    match @scopes[activation.scope].kind {
      :module(_) => break
      :class(_, _) => {}
      :call(closure) => calls.push(closure)
    }
  }

  calls
}

// Recursion isn't followed, unless another module has started loading in between.
fn Rehearsal.should_follow(edit self, closure: ClosureId, followed: Followed) -> Bool {
  running = @running_calls()
  if running.has(closure) { return false }

  if running.is_empty() { @times_followed.clear() }
  edit times = @times_followed.get_or_insert(followed, 0)
  times += 1
  if times <= max_calls_per_function { return true }

  if followed.is_certain { @lose_track(:too_many_calls) }
  false
}

fn Rehearsal.add_result(edit self, scope: ScopeId, value: Value) {
  earlier = copy (@scopes[scope].result else value)
  result = @merge(earlier, value)
  @scopes[scope].result = result
}
