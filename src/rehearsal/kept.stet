// Functions and objects that are kept in a list, a dict or an object, where they're lost sight of.
// A later call through one may have run them, so nothing is certain that they could have changed.
part of rehearsal

// A way in which later code may come to something. What's kept is filed under each that could.
type Use =
  | bare_call  // Such as `hook()` or `HOOKS["db"]()`, which may be of anything.
  | attribute(name: Text)
  | any_attribute            // It comes to what was put in an attribute whose name isn't known.
  | computed_attribute       // A getattr of a name that isn't known, which may be of anything.
  | method_call(name: Text)  // It stands for a call of any method of an object that has this one.
  | variable(module: Text, name: Text)

// The name of the member that getattr gives, if it isn't known which one it was asked for.
const computed_name = "?"

// An identifier is just an attribute. But getattr and setattr take any text, and these few
// spellings are taken for another use. Dropping them would change the reports on such code.
fn Use.of_attribute(name: Str) -> Use {
  if name == computed_name { return :computed_attribute }
  if name == "" { return :bare_call }
  if name == "*" { return :any_attribute }
  if name.strip_suffix("()") is some(method) { return :method_call(method) }
  if name.cut(':') is (module, some(global)) { :variable(module, global) } else { :attribute(name) }
}

// The functions and methods that put their arguments in a collection, or in a callable.
const item_keepers: List<Text> = [
  "add", "append", "appendleft", "defaultdict", "heappush", "insert", "partial", "put",
  "put_nowait", "setdefault",
]

// These make a class that keeps its arguments in fields.
const field_keepers: List<Text> = ["make_dataclass", "namedtuple", "NamedTuple"]

type Kept {
  attributes: Set<Use> = Set(),  // Those that something has been kept in.
  methods: Set<Text> = Set(),  // The names of the members of the objects that have been kept.
  properties: Set<Text> = Set(),  // The methods that are called just by being read.
  values: Set<Value> = Set(),  // All that has been kept.
  withheld: Map<CollectionId, List<Value>> = Map(),  // The values of each dict of handlers.
  effects: Map<Effect, Place> = Map(),  // With the first call that may have had each, in order.
  // Those of modules that haven't been started.
  early_changes: Map<Text, Map<Change, Place>> = Map(),
  survey: Survey = Survey {},
}

fn Rehearsal.keep(edit self, value: Value, use: Use = :bare_call) {
  if @is_group(value) { @lose_group() }
  if value is :collection(id) and @kept.withheld.has(id) {
    if use is :bare_call { @release_handlers(id) } else { @kept.survey.file(use, :seen(value)) }
  }

  // What isn't known may be something that was kept earlier, under another name.
  if not value.has_code() and value is not :unknown | :member(_) { return }

  blurred = value.blurred()
  if use is not :bare_call and (use is not :any_attribute or @is_callable(blurred)) {
    @kept.attributes.add(use)
    @kept.survey.file(use, :seen(blurred))
  }

  if blurred is :unknown or not @kept.values.add(blurred) { return }
  @kept.survey.file(:bare_call, :seen(blurred))
  @kept.survey.file(:computed_attribute, :whole(blurred))
  for name, member in @members_of(blurred) {
    if name == "__init__" { continue }
    if name == "__getattr__" {
      @kept.attributes.add(:any_attribute)
      @kept.survey.file(:any_attribute, :seen(blurred))
    }

    if member is :seen(:descriptor(:property, _)) { @kept.properties.add(name) }
    @kept.methods.add(name)
    @kept.survey.file(Use.of_attribute(name), :seen(blurred))
    @kept.survey.file(:method_call(name), :whole(blurred))
  }
}

fn Rehearsal.is_callable(self, value: Value) -> Bool {
  match value {
    :object(:class(_)) => true
    :object(:instance(class, _)) => @find_member(class, "__call__") is some(:function(_))
    else => value.closure() is not none
  }
}

fn Rehearsal.keep_all(edit self, values: [Value]) {
  for value in values { @keep(value) }
}

// A keyword may name an attribute. Those that are passed by position are kept for `use`.
fn Rehearsal.keep_arguments(edit self, arguments: [Passed], use: Use? = none) {
  for argument in arguments {
    if not argument.value.has_code() { continue }
    if argument.passing is :by_name(name) {
      @keep(argument.value, Use.of_attribute(name))
    } else if argument.passing is :by_position and use is some(by_position) {
      @keep(argument.value, by_position)
    }
  }
}

// What goes into a function's *args or **kwargs is kept in a tuple or a dict.
fn Rehearsal.keep_extra_arguments(edit self, closure: ClosureId, arguments: [Passed]) {
  if not arguments.any(argument => argument.value.has_code()) { return }
  @keep_arguments(extra_arguments(@function_of(closure), arguments), :bare_call)
}

// A dict that has a subcommand for a key holds handlers that this command line doesn't choose. They
// only count as kept once it's used in a way that isn't followed.
fn Rehearsal.keep_dict_values(edit self, dict: Value, keys: [Value], values: [Value]) {
  @keep_all(keys)
  if dict is :collection(id) and keys.any(key => key is :text(name) and @tool.is_subcommand(name)) {
    @kept.withheld[id] = values
  } else {
    @keep_all(values)
  }
}

fn Rehearsal.release_handlers(edit self, id: CollectionId) {
  @keep_all(@kept.withheld.swap_remove(id) else return)
}

// The attributes of a class or a module that may hold code. An instance has its class's.
fn Rehearsal.members_of(self, owner: Value) -> Map<Text, Lead> {
  var members = Map<Text, Lead>()
  if owner is :module(module) {
    file = if module == "__main__" {
      @script
    } else {
      @project.locate(@search_path, module)?.file else ""
    }

    for name, _ in (@project.source(file) else return members).definitions {
      members[name] = :global(module, name)
    }
  }

  :object(receiver) = owner else return members
  for ancestor in @classes[receiver.class_id()].lineage {
    for name, value in @scopes[@classes[ancestor else continue].scope].names.values {
      if value.has_code() { _ = members.get_or_insert(name, :seen(value)) }
    }
  }

  members
}

// Calls a value that may have come out of a list, a dict or an object.
fn Rehearsal.call_through(edit self, use: Use, arguments: [Passed]) -> Value fails Stop {
  @suppose_called(use, values_of(arguments))
  @skip_call(arguments)
}

fn Rehearsal.suppose_called(edit self, use: Use, arguments: [Value]) {
  if @kept.values.is_empty() { return }

  var survey = replace(edit @kept.survey, Survey {})
  survey.use_member(self, use)
  for argument in arguments { survey.see(argument) }

  if use is :attribute(name) and not @is_plain_method(use) { survey.mark_used(:method_call(name)) }

  effects = survey.finish(self)
  @kept.survey = survey
  for effect in effects { @suppose(effect) }
}

fn Rehearsal.may_be_kept(self, use: Use) -> Bool {
  use is :computed_attribute
    or @kept.attributes.has(use)
    or (use is :attribute(name) and @kept.methods.has(name))
    or (@kept.attributes.has(:any_attribute) and not @is_plain_method(use))
}

// Such as `append`, which is more likely to be a list's than something of the project's.
fn Rehearsal.is_plain_method(self, use: Use) -> Bool {
  use is :attribute(name) and @project.interpreter.plain_methods.has(name)
}

fn Rehearsal.suppose(edit self, effect: Effect) {
  place = copy @kept.effects.get_or_insert(effect, @here())
  match effect {
    :changes(module, change) => if @modules.by_name.get(module)?.scope is some(scope) {
      @apply_change(scope, change, place)
    } else {
      @kept.early_changes.get_or_insert(module, Map())[change] = place
    }
    :rebinds(scope, name) => @scopes[scope].unsettle(name)
    :loads(_) | :loads_any(_) => {}
  }
}

// Called once a module has loaded, since a real run may have loaded it earlier, and then changed
// it.
fn Rehearsal.apply_early_changes(edit self, scope: ScopeId) {
  for change, place in @kept.early_changes.swap_remove(@scopes[scope].module) else return {
    @apply_change(scope, change, place)
  }
}

fn Rehearsal.apply_change(edit self, scope: ScopeId, change: Change, place: Place) {
  match change {
    :sets(name) | :adds_submodule(name) => _ = @scopes[scope].maybe_set.get_or_insert(name, place)
    :sets_any => {
      @expose(scope)
      @expire_literals()
    }
  }

  if change is :sets(name) { @scopes[scope].unsettle(name) }
}

// After a call that may have imported anything, a package may have any of its submodules.
fn Rehearsal.may_have_submodule(self, scope: ScopeId, name: Str) -> Bool {
  @find_submodule(@scopes[scope].module, name) is not none
    and @kept.effects.any((effect, _) => effect is :loads_any(_))
}

// The first call that may have kept this cycle from breaking, by loading one of its modules or
// setting the name.
fn Rehearsal.first_kept_call(self, scope: ScopeId, finding: Finding) -> Place? {
  (owner, name) = try finding.problem.half_loaded_name()
  half_loaded = if finding.problem is :too_early(_, _) { owner } else { "{owner}.{name}" }

  var cycle = Set.of([half_loaded]), is_inside = false
  if finding.problem is :too_early(_, _) { cycle.add(@scopes[scope].module) }
  for activation in @stack {
    running = @scopes[activation.scope]
    if running.kind is not :module(_) { continue }
    is_inside = is_inside or running.module == half_loaded
    if is_inside { cycle.add(running.module) }
  }

  for effect, place in @kept.effects {
    has_say = match effect {
      :loads(module) => cycle.has(module)
      :loads_any(since) => cycle.any(module => @modules.started(module).scope >= since)
      :changes(module, :sets_any) => module == @scopes[scope].module
      :changes(module, :sets(set) | :adds_submodule(set)) =>
        module == @scopes[scope].module and set == name
      :rebinds(_, _) => false
    }

    if has_say { return place }
  }

  none
}
