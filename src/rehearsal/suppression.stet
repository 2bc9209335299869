// Which errors a context manager swallows. One from a library is taken to let them all through,
// unless it's contextlib's suppress or ExitStack.
part of rehearsal

const suppress_class = "contextlib.suppress"
const suppress_init = "contextlib.suppress.__init__"

// The context managers that remember what they've been told to swallow.
type Suppressors {
  suppress_arguments: Map<InstanceId, List<Value>> = Map(),  // For subclasses of suppress.
  exit_stacks: List<ExitStack> = [],
}

// A with statement's object, and the name of the method that leaves it.
type Manager { value: Value, exit: Text }

// The risks that came before `first_risk` were too early to be swallowed.
type Suppression { classes: List<Value>, first_risk: Int = 0 }

type ExitStack { made_in: Stretch, entered: List<Suppression> = [] }

fn Rehearsal.suppressed_by(self, manager: Manager) -> List<Value> {
  @suppressions(manager).flat_map(suppression => suppression.classes)
}

fn Rehearsal.suppressions(self, manager: Manager) -> List<Suppression> {
  classes: List<Value> = match manager.value {
    :exit_stack(stack) => return @suppressors.exit_stacks[stack].entered
    :suppressor(listed) => listed
    :paused(generator, _) if @function_of(generator).may_suppress => [:unknown]
    :paused(_, scope) => @scopes[scope].suppressed_at_yield else []
    :object(:instance(class, instance)) => match @find_member(class, manager.exit) {
      some(:function(method)) => @suppressed_by_exit(method)
      _ if @classes[class].is_suppress() => @suppressed_by_instance(instance) else [:unknown]
      else => []
    }

    // An ExitStack can be given just the function that leaves it.
    :function(closure) | :method(closure, _) => @suppressed_by_exit(closure)
    else => []
  }

  if classes.is_empty() { [] } else { [Suppression { classes }] }
}

fn Rehearsal.suppressed_by_exit(self, exit: ClosureId) -> List<Value> {
  if @function_of(exit).may_suppress { [:unknown] } else { [] }
}

fn Rehearsal.suppressed_by_instance(self, instance: InstanceId?) -> List<Value>? {
  copy (try @suppressors.suppress_arguments.get(try instance))
}

fn Rehearsal.call_suppress_init(edit self, arguments: [Passed]) -> Value {
  if arguments.first()?.value is some(:object(:instance(_, some(instance)))) {
    classes = values_of(arguments[1..])
    @suppressors.suppress_arguments[instance] =
      one_or_other(@suppressed_by_instance(instance), classes)
  }

  :nothing
}

// A generator that's used as a context manager gets the with's errors at its yield.
fn Rehearsal.reach_yield(edit self, delegate: Value = :unknown) {
  scope = @current_scope()
  var classes = @scopes[scope].managers.flat_map(manager => @suppressed_by(manager))
  if delegate is :paused(_, _) {
    classes.append(@suppressed_by(Manager { value: delegate, exit: "" }))
  }

  @scopes[scope].suppressed_at_yield = one_or_other(@scopes[scope].suppressed_at_yield, classes)
}

// For a step that's come to twice, as on both sides of a branch.
fn one_or_other(earlier: List<Value>?, classes: List<Value>) -> List<Value> {
  if earlier is some(other) and other != classes {
    [:maybe_classes(other + classes)]
  } else {
    classes
  }
}

fn Rehearsal.new_exit_stack(edit self, take entered: List<Suppression> = []) -> Value {
  @suppressors.exit_stacks.push(ExitStack { made_in: @stretch(), entered })
  :exit_stack(@suppressors.exit_stacks.size - 1)
}

fn Rehearsal.call_exit_stack(edit self, stack: Int, method: Str, arguments: [Passed]) -> Value
    fails Stop {
  _ = @skip_call(arguments)
  match method {
    "enter_context" | "push" => @enter_on(stack, arguments, "__exit__")
    "enter_async_context" | "push_async_exit" => @enter_on(stack, arguments, "__aexit__")
    "close" | "aclose" | "__exit__" | "__aexit__" => _ = @empty_out(stack)
    "pop_all" => return @new_exit_stack(@empty_out(stack))
    else => {}
  }

  :unknown
}

fn Rehearsal.enter_on(edit self, stack: Int, arguments: [Passed], exit: Str) {
  classes = @suppressed_by(Manager { value: (arguments.first() else return).value, exit })
  if classes.is_empty() { return }

  is_certain = @stretch().is_certain_given(@suppressors.exit_stacks[stack].made_in)
  @suppressors.exit_stacks[stack].entered.push(Suppression {
    classes: if is_certain { classes } else { [:maybe_classes(classes)] },
    first_risk: @risks.size,
  })
}

// Returns what it had.
fn Rehearsal.empty_out(edit self, stack: Int) -> List<Suppression> {
  entered = replace(edit @suppressors.exit_stacks[stack].entered, [])
  if not @stretch().is_certain_given(@suppressors.exit_stacks[stack].made_in) {
    @suppressors.exit_stacks[stack].entered = entered.map(each_one => Suppression {
      ..each_one,
      classes: [:maybe_classes(each_one.classes)],
    })
  }

  entered
}
