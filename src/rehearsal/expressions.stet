part of rehearsal

fn Rehearsal.evaluate(edit self, code: Source, expression: ExpressionId) -> Value fails Stop {
  // An expression runs statements only by a call, a class or an import.
  claim never uses Rehearsal.run_statements except [
    Rehearsal.run_call,
    Rehearsal.define_class,
    Rehearsal.run_module,
  ]

  // A def or a lambda isn't called just by being evaluated.
  claim if code.expressions.get(expression) is some(:function(function))
      and (old self).after_signature(
        code, function.parameters, function.annotations,
      ) returns after {
    succeeds and identical(@modules, after.modules) and identical(@risks, after.risks)
  }

  match code.expressions[expression] {
    :variable(name, line) => {
      @move_to(line)
      @variable(name)
    }
    :attribute(owner, name, line) => {
      value = @evaluate(code, owner)
      @move_to(line)
      @attribute(value, name)
    }
    :call(call) => @evaluate_call(code, call)
    :awaited(operand) => @resume(@evaluate(code, operand))
    :yielded(operand) => {
      _ = @evaluate(code, operand)
      @reach_yield()
      :unknown
    }
    :yielded_from(operand) => {
      delegate = @evaluate(code, operand)
      value = @resume(delegate)
      @reach_yield(delegate)
      value
    }
    :function(function) => @define_function(code, expression, function)
    :class(class) => @define_class(code, class)
    :text(text) => :text(text)
    :constant(spelling, truth) => :constant(spelling, truth)
    :truth(truth) => :truth(truth)
    :nothing => :nothing
    :negation(operand) => as_value(@evaluate(code, operand).is_true().map(truth => not truth))
    :equality(left, right) => {
      first = @evaluate(code, left)
      second = @evaluate(code, right)
      as_value(@compare(first, second))
    }
    // Another module could add to the collection, so this is only trusted to choose a submodule.
    :membership(item, collection, written) => match @evaluate_all(code, [item, collection]) {
      [:text(text), _] if @imports.asked_name is not none and written is some(texts) =>
        :truth(texts.has(text))
      [value, container] if @has_choice(container, value) is some(truth) => :truth(truth)
      else => @unknown_step()
    }
    :joined(parts, is_in_getattr) => match joined(@evaluate_all(code, parts)) {
      some(whole) if is_in_getattr or @tool.may_have_subcommands => whole
      else => @unknown_step()
    }
    :choice(choice) => @choose(code, choice)
    :binding(name, bound) => {
      value = @evaluate(code, bound)
      @define(name, value)
      value
    }
    :sequence(parts, is_tuple) => {
      items = @evaluate_all(code, parts)
      @keep_all(items)
      @new_sequence(if is_tuple { :tuple } else { :list }, items)
    }
    :set(parts) => {
      items = @evaluate_all(code, parts)
      @keep_all(items)
      @hash_keys(items)
      @new_collection(:set, items)
    }
    :dictionary(parts) => @new_dict(@evaluate_all(code, parts))
    :comprehension(call) => {
      _ = @evaluate(code, call)
      :unknown
    }
    :item(owner, key) => {
      collection = @evaluate(code, owner)
      @subscript(collection, @evaluate(code, key))
    }
    :changed(operand) => {
      @change(@evaluate(code, operand))
      :unknown
    }
    :other(parts) => {
      _ = @evaluate_all(code, parts)
      @unknown_step()
    }
  }
}

fn Rehearsal.evaluate_all(edit self, code: Source, expressions: [ExpressionId]) -> List<Value>
    fails Stop {
  claim if expressions.is_empty() { succeeds and identical(self, old self) }

  expressions.map(expression => @evaluate(code, expression))
}

fn as_value(truth: Bool?) -> Value {
  if truth is some(known) { :truth(known) } else { :unknown }
}

fn Rehearsal.new_sequence(edit self, take kind: CollectionKind, take items: List<Value>) -> Value {
  if not items.is_empty() { return as_classes(items) else @new_collection(kind, items) }
  if kind is :tuple { return :empty }

  // A list may be filled later.
  @tool.add_collection(Collection { kind, items, scope: @current_scope() }) else :empty
}

fn as_classes(items: [Value]) -> Value? {
  if items.all(may_be_class) { :classes(copy items) } else { none }
}

fn may_be_class(value: Value) -> Bool { value.is_outside() or value is :object(:class(_)) }

// A longer text can't name a module on Linux, and code could double one until memory ran out.
const max_path_bytes = 4096

fn joined(parts: [Value]) -> Value? {
  var whole = ""
  for part in parts {
    :text(text) = part else return none
    whole.add(text)
  }

  if whole.size > max_path_bytes { none } else { :text(whole) }
}

fn Rehearsal.choose(edit self, code: Source, choice: Choice) -> Value fails Stop {
  test = @evaluate(code, choice.test)
  if test.is_true() is some(is_true) {
    side = (if is_true { choice.then } else { choice.otherwise }) else return test
    return @evaluate(code, side)
  }

  (then, first) = choice.then.map(side => @maybe_evaluate(code, side)) else (test, Flow {})
  (otherwise, second) =
    choice.otherwise.map(side => @maybe_evaluate(code, side)) else (test, Flow {})
  if first.either(second).sure_end() is some(end) { fail Stop.dead_end(end) }

  // Whatever the option is, `args.full and args.command == "a"` is false for other subcommands.
  if not @tool.choices.is_empty() {
    if choice.otherwise is none and then is :truth(false) { return then }
    if choice.then is none and otherwise is :truth(true) { return otherwise }
  }

  if then.is_tracked() and second.sure_end() is not none { return then }
  if otherwise.is_tracked() and first.sure_end() is not none { return otherwise }
  @merge(then, otherwise)
}

fn Rehearsal.attribute(edit self, owner: Value, name: Str) -> Value fails Stop {
  match owner {
    :module(module) => @module_attribute(module, name, :attribute_error)
    :outside("typing" | "typing_extensions") if name == "TYPE_CHECKING" => :truth(false)
    :outside(path) => @outside_attribute(path, name)
    :decorator(decorator) => @outside_attribute(decorator.maker, name)
    :perhaps(:module(module)) => {
      (value, _) =
        @maybe_get(rehearsal => rehearsal.module_attribute(module, name, :attribute_error))
      _ = @unknown_step()
      :perhaps(value)
    }
    :object(receiver) => @member(receiver, name)
    :function(closure) | :method(closure, _)
      if name == "cache_clear" and @closures[closure].cache is not none => :cache_clearer(closure)
    :exit_stack(stack) => :exit_stack_method(stack, name)
    :parser(parser) | :subparsers(parser) => :parser_method(parser, name)
    :namespace(namespace) => @namespace_attribute(namespace, name)
    :perhaps(:namespace(namespace)) => @possible_attribute(namespace, name)
    :command(command) => :command_method(command, name)
    :collection(_) | :namespace_dict(_) => @collection_method(owner, name)
    :text(_) if @tool.text_method(name) is some(method) => method
    :descriptor(:property, getter) if name is "setter" | "deleter" => :accessor_adder(getter)
    :super(after, receiver) => @member(receiver, name, after)
    else => @stray_method(name) else @unknown_attribute(owner, name)
  }
}

fn Rehearsal.outside_attribute(edit self, owner: Str, name: Str) -> Value {
  path = "{owner}.{name}"
  behavior = behavior_of(path)
  if behavior is :reaches_modules { @expose_running_modules() }
  _ = @unknown_step()
  if behavior is :is_decorator(decorator) { :decorator(decorator) } else { :outside(path) }
}

fn Rehearsal.unknown_attribute(edit self, owner: Value, name: Str) -> Value {
  if name is "setdefault" | "update" { @note_new_commands(owner) }
  if owner.is_literal()
      or (owner is :foreign(_) and not @kept.attributes.has(Use.of_attribute(name))) {
    @foreign_step(name)
  } else {
    if @kept.properties.has(name) { @suppose_called(:attribute(name), []) }
    @unknown_member(name)
  }
}
