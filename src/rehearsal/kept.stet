// Functions and objects that are kept in a list, a dict or an object, where they're lost sight of.
// A later call through one may have run them, so nothing is certain that they could have changed.
part of rehearsal

// What's kept is filed under each name that it could be called by. These are no attribute's.
const no_name = ""  // For a call such as `hook()` or `HOOKS["db"]()`, which may be of anything.
const any_name = "*"  // For a function that's in an attribute whose name isn't known.
const computed_name = "?"  // For what getattr gives for a name that isn't known.

// The functions and methods that put their arguments in a collection, or in a callable.
const item_keepers: List<Text> = [
  "add", "append", "appendleft", "defaultdict", "heappush", "insert", "partial", "put",
  "put_nowait", "setdefault",
]

// These make a class that keeps its arguments in fields.
const field_keepers: List<Text> = ["make_dataclass", "namedtuple", "NamedTuple"]

type Kept {
  attributes: Set<Text> = Set(),  // The names that something has been kept under.
  methods: Set<Text> = Set(),  // Those of the members of the objects that have been kept.
  properties: Set<Text> = Set(),  // The methods that are called just by being read.
  values: Set<Value> = Set(),  // All that has been kept.
  withheld: Map<CollectionId, List<Value>> = Map(),  // The values of each dict of handlers.
  effects: Map<Effect, Place> = Map(),  // With the first call that may have had each, in order.
  // Those of modules that haven't been started.
  early_changes: Map<Text, Map<Change, Place>> = Map(),
  survey: Survey = Survey {},
}

fn Rehearsal.keep(edit self, value: Value, attribute: Str = no_name) {
  if @is_group(value) { @lose_group() }
  if value is :collection(id) and @kept.withheld.has(id) {
    if attribute == no_name {
      @release_handlers(id)
    } else {
      @kept.survey.file(attribute, :seen(value))
    }
  }

  // What isn't known may be something that was kept earlier, under another name.
  if not value.has_code() and value is not :unknown | :member(_) { return }

  blurred = value.blurred()
  if attribute != no_name and (attribute != any_name or @is_callable(blurred)) {
    @kept.attributes.add(attribute)
    @kept.survey.file(attribute, :seen(blurred))
  }

  if blurred is :unknown or not @kept.values.add(blurred) { return }
  @kept.survey.file(no_name, :seen(blurred))
  @kept.survey.file(computed_name, :whole(blurred))
  for name, member in @members_of(blurred) {
    if name == "__init__" { continue }
    if name == "__getattr__" {
      @kept.attributes.add(any_name)
      @kept.survey.file(any_name, :seen(blurred))
    }

    if member is :seen(:descriptor(:property, _)) { @kept.properties.add(name) }
    @kept.methods.add(name)
    @kept.survey.file(name, :seen(blurred))
    @kept.survey.file("{name}()", :whole(blurred))
  }
}

fn Rehearsal.is_callable(self, value: Value) -> Bool {
  match value {
    :object(:class(_)) => true
    :object(:instance(class, _)) => @find_member(class, "__call__") is some(:function(_))
    else => value.closure() is not none
  }
}

// Returns what's known of a value that may be either of these. One that's lost counts as kept.
fn Rehearsal.merge(edit self, first: Value, second: Value) -> Value {
  if first != second and (@known_args(first) else @known_args(second)) is some(namespace) {
    return @new_collection(:tuple, [:perhaps(:namespace(namespace)), :unknown])
  }

  merged = first.either(second)
  if merged is :unknown { @keep_all([first, second]) }
  merged
}

fn Rehearsal.keep_all(edit self, values: [Value]) {
  for value in values { @keep(value) }
}

// A keyword may name an attribute. Those that are passed by position are kept under `attribute`.
fn Rehearsal.keep_arguments(edit self, arguments: [Passed], attribute: Str? = none) {
  for argument in arguments {
    if not argument.value.has_code() { continue }
    if argument.passing is :by_name(name) {
      @keep(argument.value, name)
    } else if argument.passing is :by_position and attribute is some(name) {
      @keep(argument.value, name)
    }
  }
}

// What goes into a function's *args or **kwargs is kept in a tuple or a dict.
fn Rehearsal.keep_extra_arguments(edit self, closure: ClosureId, arguments: [Passed]) {
  if not arguments.any(argument => argument.value.has_code()) { return }
  @keep_arguments(extra_arguments(@function_of(closure), arguments), no_name)
}

// A dict that has a subcommand for a key holds handlers that this command line doesn't choose. They
// only count as kept once it's used in a way that isn't followed.
fn Rehearsal.keep_dict_values(edit self, dict: Value, keys: [Value], values: [Value]) {
  @keep_all(keys)
  if dict is :collection(id)
      and @words is some(words)
      and keys.any(key => key is :text(name) and (words.has(name) or @subcommand_names.has(name))) {
    @kept.withheld[id] = values
  } else {
    @keep_all(values)
  }
}

fn Rehearsal.release_handlers(edit self, id: CollectionId) {
  @keep_all(@kept.withheld.swap_remove(id) else return)
}

// The attributes of a class or a module that may hold code. An instance has its class's.
fn Rehearsal.members_of(self, owner: Value) -> Map<Text, Lead> {
  var members = Map<Text, Lead>()
  if owner is :module(module) {
    file = if module == "__main__" {
      @script
    } else {
      @project.locate(@search_path, module)?.file else ""
    }

    for name, _ in (@project.source(file) else return members).definitions {
      members[name] = :global(module, name)
    }
  }

  :object(receiver) = owner else return members
  for ancestor in @classes[receiver.class_id()].lineage {
    for name, value in @scopes[@classes[ancestor else continue].scope].names.values {
      if value.has_code() { _ = members.get_or_insert(name, :seen(value)) }
    }
  }

  members
}

// Calls a value that may have come out of a list, a dict or an object, where it had this name.
fn Rehearsal.call_through(edit self, name: Str, arguments: [Passed]) -> Value fails Stop {
  @suppose_called(name, values_of(arguments))
  @skip_call(arguments)
}

fn Rehearsal.suppose_called(edit self, name: Str, arguments: [Value]) {
  if @kept.values.is_empty() { return }

  var survey = replace(edit @kept.survey, Survey {})
  survey.use_attribute(self, name)
  for argument in arguments { survey.see(argument) }

  // A call of one of an object's own methods stands for them all.
  if not @project.interpreter.plain_methods.has(name) { survey.use_name("{name}()") }

  effects = survey.finish(self)
  @kept.survey = survey
  for effect in effects { @suppose(effect) }
}

fn Rehearsal.may_be_kept(self, name: Str) -> Bool {
  name == computed_name
    or @kept.attributes.has(name)
    or @kept.methods.has(name)
    or (@kept.attributes.has(any_name) and not @project.interpreter.plain_methods.has(name))
}

fn Rehearsal.suppose(edit self, effect: Effect) {
  place = copy @kept.effects.get_or_insert(effect, @here())
  match effect {
    :changes(module, change) => if @modules.by_name.get(module)?.scope is some(scope) {
      @apply_change(scope, change, place)
    } else {
      @kept.early_changes.get_or_insert(module, Map())[change] = place
    }
    :rebinds(scope, name) => @unsettle(scope, name)
    :loads(_) | :loads_any(_) => {}
  }
}

// Called once a module has loaded, since a real run may have loaded it earlier, and then changed
// it.
fn Rehearsal.apply_early_changes(edit self, scope: ScopeId) {
  for change, place in @kept.early_changes.swap_remove(@scopes[scope].module) else return {
    @apply_change(scope, change, place)
  }
}

fn Rehearsal.apply_change(edit self, scope: ScopeId, change: Change, place: Place) {
  match change {
    :sets(name) | :adds_submodule(name) => _ = @scopes[scope].maybe_set.get_or_insert(name, place)
    :sets_any => {
      @expose(scope)
      @expire_literals()
    }
  }

  if change is :sets(name) { @unsettle(scope, name) }
}

// The variable may have been given another value.
fn Rehearsal.unsettle(edit self, scope: ScopeId, name: Str) {
  if name == "TYPE_CHECKING" { return }

  edit owner = @scopes[scope]
  if edit owner.latest_in_doubt.get(name) is some(latest) {
    latest.value = latest.value.unsettled()
  }

  if owner.names.values.get(name) is some(value) { owner.names.define(name, value.unsettled()) }
}

// After a call that may have imported anything, a package may have any of its submodules.
fn Rehearsal.may_have_submodule(self, scope: ScopeId, name: Str) -> Bool {
  @find_submodule(@scopes[scope].module, name) is not none
    and @kept.effects.any((effect, _) => effect is :loads_any(_))
}

// The first call that may have kept this cycle from breaking, by loading one of its modules or
// setting the name.
fn Rehearsal.first_kept_call(self, scope: ScopeId, finding: Finding) -> Place? {
  (owner, name) = try finding.problem.half_loaded_name()
  half_loaded = if finding.problem is :too_early(_, _) { owner } else { "{owner}.{name}" }

  var cycle = Set.of([half_loaded]), is_inside = false
  if finding.problem is :too_early(_, _) { cycle.add(@scopes[scope].module) }
  for activation in @stack {
    running = @scopes[activation.scope]
    if running.kind is not :module(_) { continue }
    is_inside = is_inside or running.module == half_loaded
    if is_inside { cycle.add(running.module) }
  }

  for effect, place in @kept.effects {
    has_say = match effect {
      :loads(module) => cycle.has(module)
      :loads_any(since) => cycle.any(module => @modules.started(module).scope >= since)
      :changes(module, :sets_any) => module == @scopes[scope].module
      :changes(module, :sets(set) | :adds_submodule(set)) =>
        module == @scopes[scope].module and set == name
      :rebinds(_, _) => false
    }

    if has_say { return place }
  }

  none
}
