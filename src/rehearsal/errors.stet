// Exceptions: those that a missing name causes, those that the code raises, and what catches them.
part of rehearsal

type Exception { class: Value, cause: Cause }

type Cause =
  | missing(Finding)
  | own(stack: List<Frame>)
  | no_handler  // A dict or argparse's result has nothing for this command line.

// The outermost try or with that's being run, and that could catch an error.
type Guard { place: Place, errors_before: Int }

// An error of a cycle's that was or may have been caught, and the modules whose loads it ended.
type CaughtCycle { finding: Finding, cut_short: Set<Text> }

const system_exit = "builtins.SystemExit"

fn class_of(error: ErrorKind) -> Value { :outside("builtins.{error.python_name}") }

// Python raises an error if it gets here. Where it may not, the rehearsal notes that and carries
// on.
fn Rehearsal.report(edit self, take finding: Finding) fails Stop {
  claim fails == ((old self).uncertainty() is none)
  claim if fails {
    old @certainty.doubt is none and old @certainty.lost_track_at is none
  }

  if @uncertainty() is some(place) { return @add_risk(finding, place) }
  fail Stop.raised(Exception { class: class_of(finding.error), cause: :missing(finding) })
}

// The line that may keep a real run from getting here, or that may have changed what it finds.
fn Rehearsal.uncertainty(self) -> Place? {
  if (@certainty.doubt?.place else @certainty.lost_track_at) is some(place) { return place }

  guard = try @certainty.guard
  if @certainty.possible_errors > guard.errors_before { guard.place } else { none }
}

fn Rehearsal.possible_error(edit self) {
  @certainty.unknown_steps += 1
  @certainty.possible_errors += 1
}

fn Rehearsal.run_guarded(
  edit self,
  code: Source,
  statements: [Statement],
  manager: read Manager? = none,
) -> Flow fails Stop {
  outer = @certainty.guard
  if outer is none {
    @certainty.guard = Guard { place: @here(), errors_before: @certainty.possible_errors }
  }

  flow = @run_statements(code, statements, is_guarded: true, manager: manager) catch stop {
    @certainty.guard = outer
    fail stop
  }

  @certainty.guard = outer
  flow
}

fn Rehearsal.add_risk(
  edit self,
  take finding: Finding,
  depends_on: Place,
  take replacements: List<Value> = [],
) {
  @possible_error()
  if finding.problem.is_cycle() { @risks.push(Risk { finding, depends_on, replacements }) }
}

fn Rehearsal.verdict_for(self, uncaught: Exception) -> Verdict {
  match uncaught.cause {
    :missing(finding) => :fails_at(finding)
    :no_handler => :ok
    :own(_) if uncaught.class == :outside(system_exit) => :ok
    :own(stack) if @certainty.lost_track_at is not none => :may_raise(stack)
    :own(stack) => :raises(stack)
  }
}

fn Rehearsal.raised(self, take class: Value) -> Stop {
  :raised(Exception { class, cause: :own(@frames()) })
}

// Returns the class of what a raise statement raises.
fn Rehearsal.make_exception(edit self, code: Source, exception: ExpressionId) -> Value fails Stop {
  :call(call) = code.expressions[exception] else {
    class = @evaluate(code, exception)
    if class is :object(:class(own)) { _ = @instantiate(own, []) }
    return class
  }

  callee = @evaluate(code, call.callee)
  arguments = @evaluate_arguments(code, call.arguments)
  if callee.is_outside() { return callee }

  @move_to(call.line)
  _ = @call(callee, arguments)
  if callee is :object(:class(_)) { callee } else { :unknown }
}

// Whether `except handled` catches an exception of this class, or none if that isn't known.
fn catches(handled: Value, class: Value) -> Bool? {
  if handled is :empty { return false }
  if handled is :classes(several) { return any_catches(several, class) }
  if handled is :maybe_classes(several) {
    return if any_catches(several, class) == false { false } else { none }
  }

  if handled is :outside("builtins.BaseException") { return true }
  if not may_be_class(handled) { return none }
  if class == :outside(system_exit) { return handled == class }
  if handled == class or handled is :outside("builtins.Exception") { return true }
  if class == class_of(:module_not_found) and handled == class_of(:import_error) { return true }
  if is_error_kind(class) { return false }

  // No other builtin exception is a kind of those.
  is_builtin = class is :outside(path)
    and path.starts_with("builtins.")
    and path != "builtins.UnboundLocalError"
  if is_builtin and is_error_kind(handled) { false } else { none }
}

fn is_error_kind(class: Value) -> Bool { ErrorKind.all.any(error => class == class_of(error)) }

fn any_catches(handled: [Value], class: Value) -> Bool? {
  is_any_true(handled.map(each_class => catches(each_class, class)))
}

fn Rehearsal.run_try(edit self, code: Source, attempt: Try) -> Flow fails Stop {
  flow = @run_with_handlers(code, attempt) catch :raised(exception) {
    last = @run_block(code, attempt.finally) catch :raised(next) {
      fail Stop.raised(exception.replaced_by(next))
    }

    if last.never_goes_on and last.dead_end is none { return last }
    fail Stop.raised(exception)
  }

  last = @run_block(code, attempt.finally)
  if last.never_goes_on { last } else { last.followed_by(flow) }
}

fn Rehearsal.run_with_handlers(edit self, code: Source, attempt: Try) -> Flow fails Stop {
  if attempt.handlers.is_empty() { return @run_block(code, attempt.body) }

  line = @here().line
  steps = @certainty.unknown_steps
  first_risk = @risks.size
  body = @run_guarded(code, code.blocks[attempt.body]) catch :raised(exception) {
    return @handle(code, attempt.handlers, exception)
  }

  if @certainty.unknown_steps == steps {
    if body.never_goes_on { return body }
    if not body.may_leave() { return @run_block(code, attempt.otherwise) }
    return body.followed_by(@maybe_run(code, attempt.otherwise, line))
  }

  // Something unknown may have raised an error, so each handler may run, and so may the else.
  var risks = @risks.split_off(first_risk), flow = body
  if not body.never_goes_on {
    flow = body.followed_by(@maybe_run(code, attempt.otherwise, line))
  }

  var survived = List<Value>()
  for handler in attempt.handlers {
    (handled, handling) = @maybe_handle(code, handler, edit risks)
    if handling.sure_end() is none { survived.append(handled) }
    flow = flow.either(handling)
  }

  if needs_unseen_error(body, survived) { flow.may_have_exited = true }

  later_risks = @risks.split_off(first_risk)
  @risks.append(risks + later_risks)
  flow
}

// Whether code that catches these classes can only get past an exit by an error that wasn't seen.
fn needs_unseen_error(body: Flow, handled: [Value]) -> Bool {
  body.is_bound_to_exit()
    and not handled.is_empty()
    and any_catches(handled, :outside(system_exit)) == false
}

fn Rehearsal.handled_classes(edit self, code: Source, handler: Handler) -> List<Value> fails Stop {
  if handler.classes.is_empty() { return [:outside("builtins.BaseException")] }
  @evaluate_all(code, handler.classes)
}

// Rehearses a handler that may run, and drops the risks that it would deal with. If it raises an
// error or exits, or only may, they remain. Returns the classes that it catches, and its flow.
fn Rehearsal.maybe_handle(
  edit self,
  code: Source,
  handler: Handler,
  edit risks: List<Risk>,
) -> (List<Value>, Flow) fails Stop {
  @move_to(handler.line)
  first_raise = @certainty.possible_raises.size
  var handled = List<Value>()
  flow = @doubtfully(rehearsal => {
    handled = rehearsal.handled_classes(code, handler)
    rehearsal.run_block(code, handler.body)
  })

  @move_to(handler.line)
  if @certainty.possible_raises.size == first_raise {
    @drop_caught(edit risks, handled)
  } else {
    for edit risk in risks {
      if is_caught(risk, handled) {
        risk.replacements.extend(@certainty.possible_raises[first_raise..])
      }
    }
  }

  (handled, flow)
}

// As with a bare raise, an exception whose class isn't known is taken for the same one again.
fn is_caught(risk: Risk, handled: [Value]) -> Bool {
  any_catches(handled, class_of(risk.finding.error)) == true
    and risk.replacements.all(class => class.is_unknown() or any_catches(handled, class) == true)
}

fn Rehearsal.drop_caught(edit self, edit risks: List<Risk>, handled: [Value]) {
  for risk in replace(edit risks, []) {
    if is_caught(risk, handled) { @note_caught(:missing(risk.finding)) } else { risks.push(risk) }
  }
}

fn Rehearsal.handle(edit self, code: Source, handlers: [Handler], exception: Exception) -> Flow
    fails Stop {
  for at, handler in handlers {
    @move_to(handler.line)
    match any_catches(@handled_classes(code, handler), exception.class) {
      some(false) => {}
      some(true) => return @run_handler(code, handler, exception)
      none => {
        @maybe_caught(exception)
        var flow = Flow {}
        for candidate in handlers[at..] {
          flow = flow.either(@maybe_run(code, candidate.body, candidate.line))
        }

        return flow
      }
    }
  }

  fail Stop.raised(exception)
}

// Code that raises an error or exits hasn't dealt with a missing name, which is still the cause.
fn Exception.replaced_by(self, next: Exception) -> Exception {
  class = if next.class.is_unknown() { @class } else { next.class }
  cause = if @cause is :missing(_) and next.cause is not :missing(_) { @cause } else { next.cause }
  Exception { class, cause }
}

fn Rehearsal.run_handler(edit self, code: Source, handler: Handler, caught: Exception) -> Flow
    fails Stop {
  first_raise = @certainty.possible_raises.size
  flow = @run_block(code, handler.body) catch :raised(next) {
    fail Stop.raised(caught.replaced_by(next))
  }

  @move_to(handler.line)
  if @certainty.possible_raises.size == first_raise {
    @note_caught(caught.cause)
  } else if caught.cause is :missing(finding) {
    @add_risk(finding, @here(), copy @certainty.possible_raises[first_raise..])
  }

  match flow.sure_end() {
    some(:raises(next)) => Flow.ending(:raises(caught.replaced_by(next)))
    some(:exits) if caught.cause is :missing(_) =>
      Flow.ending(:raises(Exception { ..caught, class: :outside(system_exit) }))
    else => flow
  }
}

fn Rehearsal.note_caught(edit self, cause: Cause) {
  :missing(finding) = cause else return
  (module, name) = finding.problem.half_loaded_name() else return
  @note(:caught(module, name))

  if @imports.caught_cycles.any(caught => caught.finding == finding) { return }
  titles = finding.stack.map(frame => frame.title)
  ended = titles.filter(title => @modules.by_name.has(title) and not @modules.is_loading(title))
  if not ended.is_empty() {
    @imports.caught_cycles.push(CaughtCycle { finding, cut_short: Set.of(ended) })
  }
}

// The script only goes on if the exception is caught, so the rehearsal supposes that it is.
fn Rehearsal.maybe_caught(edit self, exception: Exception) {
  @certainty.unknown_steps += 1
  if exception.cause is :missing(finding) { @add_risk(finding, @here()) }
}

fn Rehearsal.run_with(edit self, code: Source, parts: With) -> Flow fails Stop {
  line = @here().line
  value = @evaluate(code, parts.context)
  @maybe_resume(value)
  (enter, exit) = if parts.is_async {
    ("__aenter__", "__aexit__")
  } else {
    ("__enter__", "__exit__")
  }

  entered = @call_manager(value, enter, parts.is_async)
  for target in parts.targets {
    @assign(code, target, if value is :exit_stack(_) { value } else { entered })
  }

  @move_to(line)
  manager = Manager { value, exit }
  scope = @current_scope()
  @scopes[scope].managers.push(manager)
  steps = @certainty.unknown_steps
  first_risk = @risks.size
  flow = @run_managed(code, code.blocks[parts.body], manager) catch :raised(exception) {
    @move_to(line)
    match any_catches(@suppressed_by(manager), exception.class) {
      some(false) => {
        _ = @scopes[scope].managers.pop()
        _ = @call_manager(value, exit, parts.is_async) catch :raised(next) {
          fail Stop.raised(exception.replaced_by(next))
        }

        fail Stop.raised(exception)
      }
      some(true) => @note_caught(exception.cause)
      none => @maybe_caught(exception)
    }

    Flow {}
  }

  _ = @scopes[scope].managers.pop()
  @move_to(line)
  for suppression in @suppressions(manager).reversed() {
    // Some of the risks that came before it may have been dropped since.
    var risks = @risks.split_off(suppression.first_risk.clamp(first_risk, @risks.size))
    @drop_caught(edit risks, suppression.classes)
    @risks.append(risks)
  }

  handled = @suppressed_by(manager)
  _ = @call_manager(value, exit, parts.is_async)
  if handled.is_empty() or @certainty.unknown_steps == steps { return flow }

  Flow { ..flow.either(Flow {}), may_have_exited: needs_unseen_error(flow, handled) }
}

fn Rehearsal.run_managed(edit self, code: Source, statements: [Statement], manager: Manager) -> Flow
    fails Stop {
  if @suppressions(manager).is_empty() {
    @run_statements(code, statements, manager: manager)
  } else {
    @run_guarded(code, statements, manager)
  }
}

fn Rehearsal.call_manager(edit self, manager: Value, method: Str, is_async: Bool) -> Value
    fails Stop {
  result = @call(@attribute(manager, method), unknown_arguments())
  if is_async { @resume(result) } else { result }
}
