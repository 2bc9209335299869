part of rehearsal

// How a statement or a block may end, apart from going on to what follows it.
type Flow {
  never_goes_on: Bool = false,
  may_return: Bool = false,
  may_break: Bool = false,
  may_continue: Bool = false,
  dead_end: DeadEnd? = none,  // If it never goes on, how the ways that aren't those jumps end.
  // It exits unless something happens that the rehearsal didn't see.
  may_have_exited: Bool = false,
}

// How code ends whichever way its doubtful parts go. It raises only if it can do nothing else.
type DeadEnd = exits | endless(may_exit: Bool) | raises(Exception)

fn DeadEnd.may_exit(self) -> Bool { self is :exits | :endless(true) }

fn DeadEnd.either(self, other: DeadEnd) -> DeadEnd {
  if other is :raises(_) { return self }
  if self is :raises(_) or self == other {
    other
  } else {
    :endless(@may_exit() or other.may_exit())
  }
}

fn Flow.ending(take dead_end: DeadEnd) -> Flow { Flow { never_goes_on: true, dead_end } }

// How it ends, if there's no way past it at all.
fn Flow.sure_end(self) -> DeadEnd? {
  if @may_leave() { none } else { @dead_end }
}

fn Flow.may_leave(self) -> Bool { @may_return or @may_break or @may_continue }

fn Flow.is_bound_to_exit(self) -> Bool {
  @may_have_exited or @sure_end() is some(end) and end.may_exit()
}

fn Flow.may_be_stuck(self) -> Bool { @may_have_exited or (@never_goes_on and not @may_leave()) }

// The flow of code that does one thing or the other.
fn Flow.either(self, other: Flow) -> Flow {
  never_goes_on = @never_goes_on and other.never_goes_on
  dead_end = @dead_end.map(end => end.either(other.dead_end else end)) else other.dead_end
  Flow {
    never_goes_on,
    dead_end: if never_goes_on { dead_end } else { none },
    may_have_exited: (@may_have_exited and other.may_be_stuck())
      or (other.may_have_exited and @may_be_stuck()),
    may_return: @may_return or other.may_return,
    may_break: @may_break or other.may_break,
    may_continue: @may_continue or other.may_continue,
  }
}

fn Flow.followed_by(self, next: Flow) -> Flow {
  Flow {
    ..@either(next),
    never_goes_on: next.never_goes_on,
    dead_end: next.dead_end,
    may_have_exited: @may_have_exited or (next.may_have_exited and not @may_leave()),
  }
}

// Runs the body of a module, a class or a function. Its dead end is its caller's too.
fn Rehearsal.run_body(edit self, code: Source, block: BlockId) -> Flow fails Stop {
  flow = @run_block(code, block)
  if flow.sure_end() is some(end) { fail Stop.dead_end(end) }
  flow
}

fn Rehearsal.run_block(edit self, code: Source, block: BlockId) -> Flow fails Stop {
  @run_statements(code, code.blocks[block])
}

// Where a handler guards the statements, an unknown step may skip the rest without ending the
// script.
fn Rehearsal.run_statements(
  edit self,
  code: Source,
  statements: [Statement],
  is_guarded: Bool = false,
  manager: read Manager? = none,  // That of the with statement whose body they are.
) -> Flow fails Stop {
  steps = @certainty.unknown_steps
  entered = manager.map(within => @suppressions(within).size)
  for at, statement in statements {
    flow = @run(code, statement) catch :dead_end(end) { Flow.ending(end) }
    if flow.may_have_exited { @doubt_the_rest(statement.line) }
    if flow.never_goes_on { return flow }

    // What an ExitStack guards against can change from one statement to the next.
    if manager is some(within) and @suppressions(within).size != entered and not flow.may_leave() {
      return @run_managed(code, statements[at + 1..], within)
    }

    if flow.may_leave() or (is_guarded and @certainty.unknown_steps != steps) {
      @move_to(statement.line)
      return flow.followed_by(
        @doubtfully(rehearsal => rehearsal.run_statements(code, statements[at + 1..]))
      )
    }
  }

  Flow {}
}

fn Rehearsal.run(edit self, code: Source, statement: Statement) -> Flow fails Stop {
  @move_to(statement.line)
  match statement.action {
    :evaluate(expression) => _ = @evaluate(code, expression)
    :assign(targets, expression) => {
      value = @evaluate(code, expression)
      for target in targets { @assign(code, target, value) }
    }
    :hold(expression) => @held = @evaluate(code, expression)
    :unpack(targets) => @unpack(code, copy @held, targets)
    :delete(name) => @delete_in(@owner_of(name), name)
    :delete_attribute(owner, name) => @delete_attribute(@evaluate(code, owner), name)
    :import_module(path, alias) => @run_import(path, alias)
    :import_names(origin, imported) => @run_import_from(origin, imported)
    :import_all(origin) => @run_import_all(origin)
    :branch(test, then, otherwise) => return match @evaluate(code, test).is_true() {
      some(is_true) => @run_block(code, if is_true { then } else { otherwise })
      none => @run_either(code, then, otherwise, statement.line)
    }
    :one_of(cases) => return @run_match(code, copy @held, cases, statement.line)
    :while_loop(test, loop_parts) => return @run_while(code, test, loop_parts, statement.line)
    :for_loop(items, targets, loop_parts) =>
      return @run_for(code, items, targets, loop_parts, statement.line)
    :attempt(attempt) => return @run_try(code, attempt)
    :within(parts) => return @run_with(code, parts)
    :raise(exception, cause) => {
      class = if exception is some(raised) { @make_exception(code, raised) } else { Value.unknown }
      if cause is some(expression) { _ = @evaluate(code, expression) }
      @move_to(statement.line)
      fail @raised(class)
    }
    :give_back(expression) => {
      @add_result(@current_scope(), @evaluate(code, expression))
      return Flow { never_goes_on: true, may_return: true }
    }
    :leave_loop => return Flow { never_goes_on: true, may_break: true }
    :next_pass => return Flow { never_goes_on: true, may_continue: true }
  }

  Flow {}
}

fn Rehearsal.run_while(edit self, code: Source, test: ExpressionId, parts: Loop, line: Int) -> Flow
    fails Stop {
  first_pass = match @evaluate(code, test).is_true() {
    some(false) => return @run_block(code, parts.otherwise)
    some(true) if not parts.has_too_many_passes => @run_block(code, parts.body)
    else => Flow {}
  }

  @finish_loop(code, [], parts, line, first_pass)
}

// A loop over a list that's written out is followed item by item, until it may be left.
fn Rehearsal.run_for(
  edit self,
  code: Source,
  items: ExpressionId,
  targets: [Target],
  parts: Loop,
  line: Int,
) -> Flow fails Stop {
  :sequence(listed, _) = code.expressions[items] else {
    @maybe_resume(@evaluate(code, items))
    return @finish_loop(code, targets, parts, line, Flow {})
  }

  values = @evaluate_all(code, listed)
  if parts.has_too_many_passes {
    @keep_all(values)
    return @finish_loop(code, targets, parts, line, Flow {})
  }

  for value in values {
    for target in targets { @assign(code, target, value) }
    pass = @run_block(code, parts.body)
    if pass.may_break or pass.may_return {
      @keep_all(values)
      return @finish_loop(code, targets, parts, line, pass)
    }
  }

  @run_block(code, parts.otherwise)
}

// One doubtful pass stands for all that may remain, so it knows nothing of what the loop assigns.
fn Rehearsal.finish_loop(
  edit self,
  code: Source,
  targets: [Target],
  parts: Loop,
  line: Int,
  last_pass: Flow,
) -> Flow fails Stop {
  if last_pass.never_goes_on and not last_pass.may_continue {
    return Flow { ..last_pass, never_goes_on: not last_pass.may_break, may_break: false }
  }

  for name in parts.assigned { @forget(name) }
  @expire_literals()

  @move_to(line)
  first_raise = @certainty.possible_raises.size
  passes = last_pass.either(@doubtfully(rehearsal => {
    for target in targets { rehearsal.assign(code, target, :unknown) }
    rehearsal.run_block(code, parts.body)
  }))

  end = if parts.is_endless {
    _ = @unknown_step()  // It can be interrupted.
    may_exit = @certainty.possible_raises[first_raise..].has(:outside(system_exit))
    Flow.ending(:endless(may_exit))
  } else {
    @maybe_run(code, parts.otherwise, line)
  }

  flow = Flow { may_return: passes.may_return }
  if not parts.has_way_out or (passes.may_return and not passes.may_break) {
    return flow.followed_by(end)
  }

  // A later pass may come to a break that these didn't.
  Flow { ..flow.either(end), may_have_exited: not passes.may_break and end.is_bound_to_exit() }
}

fn Rehearsal.assign(edit self, code: Source, target: Target, value: Value) fails Stop {
  match target {
    :variable(name) => @define(name, value)
    :attribute(owner, name) => @set_attribute(@evaluate(code, owner), name, value)
    :item(owner, key) => @set_item(code, owner, key, value)
  }
}

fn Rehearsal.set_attribute(edit self, owner: Value, name: Str, value: Value) {
  if owner is not :module(_) { @keep(value, Use.of_attribute(name)) }
  match owner {
    :module(module) => @define_in(@modules.started(module).scope, name, value)

    // The attribute becomes unknown for the whole class. What --commands follows is the exception,
    // which the class or the instance remembers.
    :object(receiver) => {
      is_remembered = receiver is :class(_) and @is_about_commands(value)
      @define_in(
        @classes[receiver.class_id()].scope,
        name,
        if is_remembered { value } else { :unknown },
      )
      @tool.set_instance_attribute(receiver, name, @assignment_of(value))
    }
    :function(_) if name == "__name__" => {
      _ = @rename(owner, value.as_text())
      @expire_literals(:text(name))
    }
    :command(group) if name == "commands" => @add_listed_commands(group, value)
    :subparsers(parser) => set_on_subparsers(edit @tool.parsers[parser], name, value)
    :namespace(namespace) => {
      @tool.namespaces[namespace].set(name, value, @stretch())
      @add_choice(value)
    }
    else => {
      if name == "commands" and owner.is_unknown() { @note_stray_commands() }
      @expire_literals(:text(name))
    }
  }
}

fn Rehearsal.delete_attribute(edit self, owner: Value, name: Str) fails Stop {
  if owner is :object(:instance(class, _))
      and @find_member(class, name) is some(:descriptor(:property, getter))
      and @closures[getter].cache is not none {
    @clear_cache(getter, owner)
  }

  :module(module) = owner else {
    _ = @unknown_step()
    return
  }

  scope = @modules.started(module).scope
  _ = @global(scope, name, :attribute_error)
  @delete_in(scope, name)
}
